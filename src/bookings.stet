// A person's pairings, past and future, each with its run.
import ./state { Run, State }
import ./terms

pub data Booking { run_id: Text, run: Run, runner_id: Text, guide_id: Text, did_run: Bool }

// Whether this is the key of the booking's pairing.
pub spec fn Booking.is_at(self, key: (Text, Text)) -> Bool { key == (@run_id, @guide_id) }

// Whether it says just what the saved rows do.
pub spec fn Booking.is_saved_in(self, db: State) -> Bool {
  db.pairings.row((@run_id, @guide_id))?.runner_id == @runner_id
    and db.runs.row(@run_id) == @run
    and @did_run == (db.outings.row((@run_id, @guide_id)) is not none)
}

spec fn is_in(db: State, key: (Text, Text), person_id: Str) -> Bool {
  db.pairings.row(key) is some(pairing) and (pairing.runner_id == person_id or key.1 == person_id)
}

// They may be the runner or the guide.
pub fn of_person(db: State, person_id: Str) -> List<Booking> {
  claim every booking in result {
    booking.is_saved_in(db) and (booking.runner_id == person_id or booking.guide_id == person_id)
  }

  claim every key: (Text, Text) {
    if is_in(db, key, person_id) {
      any booking in result { booking.is_at(key) }
    }
  }

  db.pairings.all_with_key(it => it.person, person_id).to_list().map(((key, pairing)) => Booking {
    run_id: key.0,
    run: db.runs.get(key.0) else panic("a run is never removed"),
    runner_id: pairing.runner_id,
    guide_id: key.1,
    did_run: db.outings.has(key),
  })
}

pub fn of_runner(db: State, runner_id: Str) -> List<Booking> {
  of_person(db, runner_id).filter(booking => booking.runner_id == runner_id)
}

// Those whose run hasn't started, with the earliest first.
pub fn coming(db: State, person_id: Str, now: Moment) -> List<Booking> {
  claim every booking in result {
    booking.is_saved_in(db)
      and (booking.runner_id == person_id or booking.guide_id == person_id)
      and booking.run.status is :planned
      and now < booking.run.starts
  }

  claim every key: (Text, Text) {
    if is_in(db, key, person_id) and terms.is_to_come(db, key.0, now) {
      any booking in result { booking.is_at(key) }
    }
  }

  ahead = of_person(db, person_id).filter(it => it.run.status is :planned and now < it.run.starts)
  ahead.sorted_by(booking => booking.run.starts)
}
