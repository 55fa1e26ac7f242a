// Who may see and do what. Queries and mutations get their rows from these functions, and don't
// test the user themselves.
import server/backend { User }
import ./state { Person, Profile, State }

pub fn own_person(db: State, user: User) -> Person {
  db.people.get(user.id) else panic("every account is saved with a person")
}

pub fn own_profile(db: State, user: User) -> Profile? { db.profiles.get(user.id) }
