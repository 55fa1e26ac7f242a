// The coming runs, as a runner sees them.
import server/backend { Now, User }
import ../share/run_details { RunDetails }
import ./access { Runner }
import ./cards { ShownCard }
import ./state { Run, State }
import ./suggestions { Offer }

pub data ConfirmedGuide { id: Text, name: Text, card: ShownCard }

// If no guide is confirmed, the first offer is the suggestion. Otherwise they're all stand-ins.
pub data RunnerRun {
  key id: Text,
  details: RunDetails,
  is_canceled: Bool,
  is_coming: Bool,
  guide: ConfirmedGuide?,
  offers: List<Offer>,
  needed_elsewhere: List<Text>,  // The ids of the offers that are another runner's only one.
}

export query coming(user: User, db: State, now: Now) -> List<RunnerRun> {
  runner = access.runner(db, user)
  access.coming_runs(db, runner.member, now).map(((id, run)) => describe(db, runner, id, run, now))
}

fn describe(db: State, runner: Runner, id: Str, run: Run, now: Moment) -> RunnerRun {
  guide = confirmed_guide(db, runner, id, now)
  offers = suggestions.offers(db, runner.id, access.own_list(db, runner), id, run, now)

  // Someone who has no choice to make needn't hear of another's need.
  choices: List<Text> = if guide is none and offers.size > 1 {
    offers.map(it => copy it.id)
  } else {
    []
  }

  RunnerRun {
    id,
    details: run.details,
    is_canceled: run.status is :canceled,
    is_coming: db.is_coming(id, runner.id),
    guide,
    offers,
    needed_elsewhere: choices.filter(
      guide_id => access.is_needed_elsewhere(db, runner, id, guide_id)
    ),
  }
}

fn confirmed_guide(db: State, runner: Runner, run_id: Str, now: Moment) -> ConfirmedGuide? {
  id = try db.guide_of(run_id, runner.id)
  card = access.partner_card(db, runner.member, id, run_id, now)
  ConfirmedGuide { id, name: db.name_of(id), card: cards.shown(card) }
}
