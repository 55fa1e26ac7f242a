// The coming runs, as a guide sees them.
import server/backend { Now, User }
import ../share/run_details { RunDetails }
import ./access
import ./state { State }

pub data GuideRun { key id: Text, details: RunDetails, is_canceled: Bool, is_coming: Bool }

export query coming(user: User, db: State, now: Now) -> List<GuideRun> {
  guide = access.guide(db, user)
  access.coming_runs(db, guide.member, now).map(((id, run)) => GuideRun {
    id,
    details: run.details,
    is_canceled: run.status is :canceled,
    is_coming: db.is_coming(id, guide.id),
  })
}
