// Ends a pairing, at someone's wish or because it no longer holds.
import server/backend { Tx }
import ./bookings { Booking }
import ./notices
import ./state { Pairings, State }

// Ends the pairing that this person is in on that run, if there is one, and tells the other.
pub fn end_on_run(edit db: State, edit tx: Tx, person_id: Str, run_id: Str) {
  claim only_loses_own(old db.pairings, db.pairings, person_id)

  guide_id = db.guide_of(run_id, person_id) else Text(person_id)
  pairing = db.pairings.get((run_id, guide_id)) else return
  if person_id != guide_id and person_id != pairing.runner_id { panic("the index found another's") }
  db.pairings.remove((run_id, guide_id))

  // The words give no reason, so a guide isn't told that they've been taken off a list.
  run = db.runs.get(run_id) else panic("a run is never removed")
  (name, when) = (db.name_of(person_id), run.details.when())
  (partner_id, news) = if person_id == guide_id {
    (pairing.runner_id, "{name} can no longer guide you on {when}. Please choose another guide.")
  } else {
    (guide_id, "{name} no longer needs you as their guide on {when}.")
  }

  notices.withdraw(edit db, person_id, :pairing(run_id), tx.now)
  notices.tell(edit db, edit tx, partner_id, notices.of_pairing(run_id, run, news))
}

pub fn end_all(edit db: State, edit tx: Tx, person_id: Str, ending: [Booking]) {
  for booking in ending {
    invariant only_loses_own(old db.pairings, db.pairings, person_id)

    end_on_run(edit db, edit tx, person_id, booking.run_id)
  }
}

// Each pairing is as it was, or else was this person's and has gone.
spec fn only_loses_own(before: Pairings, after: Pairings, person_id: Str) -> Bool {
  every key: (Text, Text) {
    after.row(key) == before.row(key)
      or (after.row(key) is none
        and (key.1 == person_id or before.row(key)?.runner_id == person_id))
  }
}
