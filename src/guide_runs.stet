// The coming runs, as a guide sees them. Nothing here reads a runner's list, so a guide can't tell
// whose they're on.
import server/backend { Now, User }
import ../share/effort { Effort }
import ../share/run_details { RunDetails }
import ./access { Guide }
import ./bookings
import ./cards { ShownCard }
import ./overlaps
import ./state { Run, State }
import ./terms

// A runner who is disabled once the run has started stays in their pair.
pub data GuidedRunner {
  id: Text,
  name: Text,
  is_in_group: Bool,
  effort: Effort,
  outing_count: Int,
  card: ShownCard,
}

pub data GuideRun {
  key id: Text,
  details: RunDetails,
  is_canceled: Bool,
  is_coming: Bool,
  runner: GuidedRunner?,
  unguided_count: Int,  // How many runners, whom this guide could match, need a guide.
}

export query coming(user: User, db: State, now: Now) -> List<GuideRun> {
  claim if succeeds {
    every shown in result { is_right(db, shown, user.id, now) }
  }

  claim fails == not terms.is_in_group_as(db, :guide, user.id)
  claim if succeeds {
    every id: Text {
      if terms.is_open(db, id, now) {
        any shown in result { shown.id == id }
      }
    }
  }

  guide = access.guide(db, user)
  access.coming_runs(db, guide.member, now).map(((id, run)) => describe(db, guide, id, run, now))
}

spec fn is_right(db: State, shown: GuideRun, guide_id: Str, now: Moment) -> Bool {
  opaque
  run = db.runs.row(shown.id) else return false
  shown.details == run.details
    and shown.is_canceled == (run.status is :canceled)
    and shows_own_runner(db, shown, guide_id, now)
}

// A runner is shown to the guide they've confirmed, and to no other.
spec fn shows_own_runner(db: State, shown: GuideRun, guide_id: Str, now: Moment) -> Bool {
  pairing = db.pairings.row((shown.id, guide_id)) else return shown.runner is none
  runner = shown.runner else return db.profiles.row(pairing.runner_id) is none
  runner.id == pairing.runner_id
    and runner.name == db.name_of(pairing.runner_id)
    and runner.is_in_group == terms.is_in_group_as(db, :runner, pairing.runner_id)
    and runner.effort == db.profiles.row(pairing.runner_id)?.effort
    and cards.is_shown_rightly(db, runner.card, pairing.runner_id, guide_id, shown.id, now)
}

fn describe(db: State, guide: Guide, id: Str, run: Run, now: Moment) -> GuideRun {
  proved require db.runs.row(id) == run and guide.member.id == guide.id
  claim result.id == id and is_right(db, result, guide.id, now)

  slot = overlaps.slot_of(db, id, now)
  GuideRun {
    id,
    details: run.details,
    is_canceled: run.status is :canceled,
    is_coming: db.is_coming(id, guide.id),
    runner: guided_runner(db, guide, id, now),
    unguided_count: db.who_is_coming(id).count(person_id => {
      db.can_guide(guide.id, person_id) and not slot.is_taken(db, person_id)
    }),
  }
}

fn guided_runner(db: State, guide: Guide, run_id: Str, now: Moment) -> GuidedRunner? {
  runner_id = try access.runner_confirmed_with(db, guide, run_id)
  history = bookings.of_runner(db, runner_id)
  GuidedRunner {
    id: runner_id,
    name: db.name_of(runner_id),
    is_in_group: db.effort_as(:runner, runner_id) is not none,
    effort: (try db.profiles.get(runner_id)).effort,
    outing_count: history.count(booking => booking.did_run and booking.guide_id == guide.id),
    card: cards.shown(access.partner_card(db, guide.member, runner_id, run_id, now)),
  }
}
