// The coming runs, as a guide sees them. Nothing here reads a runner's list, so a guide can't tell
// whose they're on.
import server/backend { Now, User }
import ../share/effort { Effort }
import ../share/run_details { RunDetails }
import ./access { Guide }
import ./bookings
import ./cards { ShownCard }
import ./state { Run, State }

pub data GuidedRunner { name: Text, effort: Effort, outing_count: Int, card: ShownCard }

pub data GuideRun {
  key id: Text,
  details: RunDetails,
  is_canceled: Bool,
  is_coming: Bool,
  runner: GuidedRunner?,
  unguided_count: Int,  // How many runners, whom this guide could match, are going with no guide.
}

export query coming(user: User, db: State, now: Now) -> List<GuideRun> {
  claim if succeeds {
    every shown in result { shows_own_runner(db, shown, user.id, now) }
  }

  guide = access.guide(db, user)
  access.coming_runs(db, guide.member, now).map(((id, run)) => describe(db, guide, id, run, now))
}

// A runner is only shown to the guide they've confirmed.
spec fn shows_own_runner(db: State, shown: GuideRun, guide_id: Str, now: Moment) -> Bool {
  runner = shown.runner else return true
  db.pairings.row((shown.id, guide_id)) is some(pairing)
    and runner.name == db.name_of(pairing.runner_id)
    and runner.effort == db.profiles.row(pairing.runner_id)?.effort
    and cards.is_shown_rightly(db, runner.card, pairing.runner_id, guide_id, shown.id, now)
}

fn describe(db: State, guide: Guide, id: Str, run: Run, now: Moment) -> GuideRun {
  GuideRun {
    id,
    details: run.details,
    is_canceled: run.status is :canceled,
    is_coming: db.is_coming(id, guide.id),
    runner: guided_runner(db, guide, id, now),
    unguided_count: db.who_is_coming(id).count(person_id => {
      db.can_guide(guide.id, person_id) and db.guide_of(id, person_id) is none
    }),
  }
}

fn guided_runner(db: State, guide: Guide, run_id: Str, now: Moment) -> GuidedRunner? {
  runner_id = try access.runner_confirmed_with(db, guide, run_id)
  history = bookings.of_runner(db, runner_id)
  GuidedRunner {
    name: db.name_of(runner_id),
    effort: (try db.profiles.get(runner_id)).effort,
    outing_count: history.count(booking => booking.did_run and booking.guide_id == guide.id),
    card: cards.shown(access.partner_card(db, guide.member, runner_id, run_id, now)),
  }
}
