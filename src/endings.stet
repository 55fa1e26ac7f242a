// Ends a pairing, at someone's wish or because it no longer holds.
import ./bookings { Booking }
import ./state { Pairings, State }

// Ends the pairing that this person is in on that run, if there is one.
pub fn end_on_run(edit db: State, person_id: Str, run_id: Str) {
  claim only_loses_own(old db.pairings, db.pairings, person_id)

  guide_id = db.guide_of(run_id, person_id) else Text(person_id)
  pairing = db.pairings.get((run_id, guide_id)) else return
  if person_id != guide_id and person_id != pairing.runner_id { panic("the index found another's") }
  db.pairings.remove((run_id, guide_id))
}

pub fn end_all(edit db: State, person_id: Str, ending: [Booking]) {
  for booking in ending {
    invariant only_loses_own(old db.pairings, db.pairings, person_id)

    end_on_run(edit db, person_id, booking.run_id)
  }
}

// Each pairing is as it was, or else was this person's and has gone.
spec fn only_loses_own(before: Pairings, after: Pairings, person_id: Str) -> Bool {
  every key: (Text, Text) {
    after.row(key) == before.row(key)
      or (after.row(key) is none
        and (key.1 == person_id or before.row(key)?.runner_id == person_id))
  }
}
