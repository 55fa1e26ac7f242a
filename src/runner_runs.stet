// The coming runs, as a runner sees them.
import server/backend { Now, User }
import ../share/run_details { RunDetails }
import ./access
import ./state { State }

pub data RunnerRun { key id: Text, details: RunDetails, is_canceled: Bool, is_coming: Bool }

export query coming(user: User, db: State, now: Now) -> List<RunnerRun> {
  runner = access.runner(db, user)
  access.coming_runs(db, runner.member, now).map(((id, run)) => RunnerRun {
    id,
    details: run.details,
    is_canceled: run.status is :canceled,
    is_coming: db.is_coming(id, runner.id),
  })
}
