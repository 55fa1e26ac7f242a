// Runners choose their guides by name, so no two people in the group may have the same one.
import calls
import unicode
import ./state { State }

// Names are the same if they differ only in capitals and spaces.
fn key_of(name: Str) -> Text { unicode.name_key(unicode.words(name).join("")) }

// Whether someone else who has been let in or invited has that name, even if they're disabled.
pub fn is_taken(db: State, id: Str, name: Str) -> Bool {
  claim result == any other_id: Text {
    other_id != id
      and db.people.row(other_id) is some(other)
      and other.is_let_in
      and key_of(other.name) == key_of(name)
  }

  wanted = key_of(name)
  db.people.all()
    .to_list()
    .any(((other_id, other)) => other_id != id and other.is_let_in and key_of(other.name) == wanted)
}

// Call this before giving that name to someone who is in the group, or is being invited.
pub fn check_is_free(db: State, id: Str, name: Str) {
  is_theirs = db.people.get(id) is some(person) and person.is_let_in and person.name == name
  if not is_theirs and is_taken(db, id, name) {
    fail calls.invalid(
      "Someone else in the group has that name. Try adding a surname.",
      field: "name",
    )
  }
}

expect ["g us", "GUS", " Gus\u{a0}", "G\tu\u{2003}s"].all(name => key_of(name) == key_of("Gus"))
expect key_of("ÉLODIE") == key_of("e\u{301}lodie") and key_of("Élodie") != key_of("Elodie")
expect key_of("ΝΊΚΟΣ Π") == key_of("Νίκος Π") and key_of("Gus Hill") != key_of("Gus")
