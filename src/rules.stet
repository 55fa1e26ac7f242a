// What a change to the saved data may do. `State.rules` tests each of these after every change.
import ./roles { Role }
import ./state { State }

pub data Change { before: read State, after: read State, user_id: Text, role: Int }

fn Change.is_by_captain(self) -> Bool { @role >= Role.captain.rank() }

pub fn Change.keeps_names(self) -> Bool {
  @is_by_captain() or @after.names.all_changes(@before.names, (id, _, _) => id == @user_id)
}

pub fn Change.is_own_profile(self) -> Bool {
  @after.profiles.all_changes(@before.profiles, (id, _, _) => id == @user_id)
}
