// The coming runs, as a runner sees them.
import server/backend { Now, User }
import ../share/run_details { RunDetails }
import ./access { Runner }
import ./cards { ShownCard }
import ./state { Run, State }
import ./suggestions { Offer }

pub data ConfirmedGuide { id: Text, name: Text, card: ShownCard }

// If no guide is confirmed, the first offer is the suggestion. Otherwise they're all stand-ins.
pub data RunnerRun {
  key id: Text,
  details: RunDetails,
  is_canceled: Bool,
  is_coming: Bool,
  guide: ConfirmedGuide?,
  offers: List<Offer>,
}

export query coming(user: User, db: State, now: Now) -> List<RunnerRun> {
  runner = access.runner(db, user)
  access.coming_runs(db, runner.member, now).map(((id, run)) => describe(db, runner, id, run, now))
}

fn describe(db: State, runner: Runner, id: Str, run: Run, now: Moment) -> RunnerRun {
  RunnerRun {
    id,
    details: run.details,
    is_canceled: run.status is :canceled,
    is_coming: db.is_coming(id, runner.id),
    guide: db.guide_of(id, runner.id).map(guide_id => ConfirmedGuide {
      id: guide_id,
      name: db.name_of(guide_id),
      card: cards.shown(access.partner_card(db, runner.member, guide_id, id, now)),
    }),
    offers: suggestions.offers(db, runner.id, access.own_list(db, runner), id, run, now),
  }
}
