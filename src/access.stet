// Who may see and do what. Queries and mutations get their rows from these functions, and don't
// test the user themselves.
import calls
import server/backend { Staff, User }
import ./state { Person, Profile, Run, State }

pub fn own_person(db: State, user: User) -> Person {
  db.people.get(user.id) else panic("every account is saved with a person")
}

pub fn own_profile(db: State, user: User) -> Profile? { db.profiles.get(user.id) }

// ## Captains
// The server only gives a `Staff` to a captain or an admin.

// Every run there has been, by id, with the earliest first.
pub fn runs_for_captain(db: State, _: Staff) -> List<(Text, Run)> {
  db.runs.all_by(it => it.starts).to_list()
}

pub fn run_for_captain(db: State, _: Staff, id: Str) -> Run {
  db.runs.get(id) else fail calls.not_found("There's no such run.")
}
