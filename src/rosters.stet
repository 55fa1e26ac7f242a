// What a captain sees of the runs.
import server/backend { Now, Staff }
import ./access
import ./records { Sheet }
import ./schedule { ShownRun }
import ./state { Run, State }

pub type Phase = coming | to_record | recorded | canceled

pub data Roster { run: ShownRun, phase: Phase, sheet: Sheet }

// `past` has the latest run first, and the others have the earliest.
pub data Overview { to_record: List<Roster>, coming: List<Roster>, past: List<Roster> }

const past_runs_shown = 20

export query overview(staff: Staff, db: State, now: Now) -> Overview {
  var overview = Overview { to_record: [], coming: [], past: [] }
  for (id, run) in access.runs_for_captain(db, staff).reversed() {
    if run.starts > now {
      overview.coming.insert(0, roster(db, id, run, now))
    } else if run.status is :planned {
      overview.to_record.insert(0, roster(db, id, run, now))
    } else if overview.past.size < past_runs_shown {
      overview.past.push(roster(db, id, run, now))
    }
  }

  overview
}

export query one(staff: Staff, db: State, now: Now, id: Text) -> Roster {
  roster(db, id, access.run_for_captain(db, staff, id), now)
}

fn roster(db: State, id: Str, run: Run, now: Moment) -> Roster {
  Roster {
    run: ShownRun { id, details: run.details },
    phase: phase_of(run, now),
    sheet: records.sheet(db, id),
  }
}

fn phase_of(run: Run, now: Moment) -> Phase {
  match run.status {
    :planned => if run.starts > now { :coming } else { :to_record }
    :recorded => :recorded
    :canceled => :canceled
  }
}
