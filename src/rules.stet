// What a change to the saved data may do. `State.rules` tests each of these after every change.
import ./roles { Role }
import ./state { State }

pub data Change { before: read State, after: read State, user_id: Text, role: Int }

fn Change.is_by_captain(self) -> Bool { @role >= Role.captain.rank() }

// Anyone else can only join, which leaves them waiting, or change their own name.
pub fn Change.keeps_membership(self) -> Bool {
  @is_by_captain() or @after.people.all_changes(@before.people, (id, old_person, new_person) => {
    person = new_person else return false
    id == @user_id
      and person.is_let_in == (old_person?.is_let_in else false)
      and person.has_left == (old_person?.has_left else false)
  })
}

pub fn Change.is_own_profile(self) -> Bool {
  @after.profiles.all_changes(@before.profiles, (id, _, _) => id == @user_id)
}

// A list's owner is who may read it, so that has to be its runner too.
pub fn Change.is_own_list(self) -> Bool {
  @after.guide_lists.all_changes(@before.guide_lists, (runner_id, _, list) => {
    runner_id == @user_id and (list is none or list?.owner == runner_id)
  })
}

pub fn Change.keeps_schedule(self) -> Bool {
  @is_by_captain() or @after.runs.all_changes(@before.runs, (_, _, _) => false)
}

pub fn Change.is_own_ticks(self) -> Bool {
  @after.ticks.all_changes(@before.ticks, (key, _, _) => key.1 == @user_id)
}
