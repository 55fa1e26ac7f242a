// A person's pairings, past and future, each with its run.
import ./state { Run, State }

pub data Booking { run_id: Text, run: Run, runner_id: Text, guide_id: Text, did_run: Bool }

// They may be the runner or the guide.
pub fn of_person(db: State, person_id: Str) -> List<Booking> {
  db.pairings.all_with_key(it => it.person, person_id).to_list().map(((key, pairing)) => Booking {
    run_id: key.0,
    run: db.runs.get(key.0) else panic("a run is never removed"),
    runner_id: pairing.runner_id,
    guide_id: key.1,
    did_run: db.outings.has(key),
  })
}

pub fn of_runner(db: State, runner_id: Str) -> List<Booking> {
  of_person(db, runner_id).filter(booking => booking.runner_id == runner_id)
}

// Those whose run hasn't started, with the earliest first.
pub fn coming(db: State, person_id: Str, now: Moment) -> List<Booking> {
  ahead = of_person(db, person_id).filter(it => it.run.status is :planned and now < it.run.starts)
  ahead.sorted_by(booking => booking.run.starts)
}
