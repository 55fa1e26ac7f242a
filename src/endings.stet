// Ends a pairing, at someone's wish or because it no longer holds.
import server/backend { Tx }
import ./bookings { Booking }
import ./notices
import ./state { State }

// Ends any pairing that this person is in on that run, whichever side of it they're on.
pub fn end_on_run(edit db: State, edit tx: Tx, person_id: Str, run_id: Str) {
  if db.guide_of(run_id, person_id) is some(guide_id) {
    end(edit db, edit tx, person_id, run_id, guide_id)
  }

  end(edit db, edit tx, person_id, run_id, person_id)
}

pub fn end_all(edit db: State, edit tx: Tx, person_id: Str, ending: [Booking]) {
  for done, booking in ending {
    invariant every key: (Text, Text) {
      db.pairings.row(key)
        == if ending[..done].any(it => it.is_at(key)) { none } else { (old db.pairings).row(key) }
    }

    end(edit db, edit tx, person_id, booking.run_id, booking.guide_id)
  }
}

// Ends the guide's pairing on that run, if they have one, and tells this person's partner in it.
fn end(edit db: State, edit tx: Tx, person_id: Str, run_id: Str, guide_id: Str) {
  claim db.pairings.row((run_id, guide_id)) is none
  claim db.pairings.differs_only_at(old db.pairings, (run_id, guide_id))

  pairing = db.pairings.get((run_id, guide_id)) else return
  db.pairings.remove((run_id, guide_id))

  // The words give no reason, so a guide isn't told that they've been taken off a list.
  run = db.runs.get(run_id) else panic("a run is never removed")
  (name, when) = (db.name_of(person_id), run.details.when())
  (partner_id, news) = if person_id == guide_id {
    (pairing.runner_id, "{name} can no longer guide you on {when}. Please choose another guide.")
  } else {
    (Text(guide_id), "{name} no longer needs you as their guide on {when}.")
  }

  notices.withdraw(edit db, person_id, :pairing(run_id), tx.now)
  notices.tell(edit db, edit tx, partner_id, notices.of_pairing(run_id, run, news))
}
