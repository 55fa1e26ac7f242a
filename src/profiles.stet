// Whether someone runs or guides, and how fast and how far.
import calls { Edit }
import server/backend { User }
import ../share/effort { Effort }
import ./access
import ./state { Profile, Side, State }

pub data OwnProfile { side: Side, effort: Effort }

fn own_profile(db: State, user: User) -> OwnProfile? {
  Profile { side, effort } = try access.own_profile(db, user)
  OwnProfile { side, effort }
}

export query mine(user: User, db: State) -> OwnProfile? { own_profile(db, user) }

export mutation save(user: User, edit db: State, change: Edit<OwnProfile?>) -> OwnProfile? {
  typed = change.over(own_profile(db, user))
    else fail calls.invalid("Say whether you run or guide, and how fast and how far.")
  db.profiles.put(user.id, Profile { side: typed.side, effort: typed.effort })
  typed
}
