// The coming runs, as a runner sees them.
import server/backend { Now, User }
import ../share/run_details { RunDetails }
import ./access { Runner }
import ./cards { ShownCard }
import ./hints
import ./introductions { IntroducedGuide }
import ./overlaps
import ./requests { Asking }
import ./state { Run, State }
import ./suggestions { Offer }
import ./terms

// A guide stays confirmed once the run has started, even if they stop being able to guide it.
pub data ConfirmedGuide { id: Text, name: Text, is_able: Bool, card: ShownCard }

// If no guide is confirmed, the first offer is the suggestion. Otherwise they're all stand-ins.
pub data RunnerRun {
  key id: Text,
  details: RunDetails,
  is_canceled: Bool,
  is_coming: Bool,
  guide: ConfirmedGuide?,
  paired_nearby: Text?,  // The day and time of an overlapping run that they're paired on.
  offers: List<Offer>,
  needed_elsewhere: List<Text>,  // The ids of the offers that are another runner's only one.
  asking: Asking,
  introduced: IntroducedGuide?,
}

export query coming(user: User, db: State, now: Now) -> List<RunnerRun> {
  claim fails == not terms.is_in_group_as(db, :runner, user.id)
  claim if succeeds {
    every shown in result { is_right(db, shown, user.id, now) }
  }

  claim if succeeds {
    every id: Text {
      if terms.is_open(db, id, now) {
        any shown in result { shown.id == id }
      }
    }
  }

  runner = access.runner(db, user)
  access.coming_runs(db, runner.member, now).map(((id, run)) => describe(db, runner, id, run, now))
}

// The guide is the one that's saved for this runner, and the offers are from their own list.
spec fn is_right(db: State, shown: RunnerRun, runner_id: Str, now: Moment) -> Bool {
  opaque
  run = db.runs.row(shown.id) else return false
  shows_guide = if shown.guide is some(guide) {
    db.pairings.row((shown.id, guide.id))?.runner_id == runner_id
      and guide.name == (terms.name_of(db, guide.id) else "")
      and guide.is_able == terms.can_match(db, guide.id, runner_id)
      and cards.is_shown_rightly(db, guide.card, guide.id, runner_id, shown.id, now)
  } else {
    not terms.has_guide(db, shown.id, runner_id)
  }

  // All that it says of anyone else's list is whether each guide on offer is their only one.
  has_choice = shown.guide is none and shown.offers.size > 1 and run.status is :planned
  hints_rightly = every id: Text {
    shown.needed_elsewhere.has(id)
      == (has_choice
        and shown.offers.any(offer => offer.id == id)
        and terms.is_needed_elsewhere(db, shown.id, id, runner_id, now))
  }

  saved = db.introductions.row((shown.id, runner_id))
  shows_introduction = shown.introduced?.id == saved?.guide_id
    and if shown.introduced is some(guide) { terms.name_of(db, guide.id) == guide.name }

  shows_guide
    and shows_introduction
    and hints_rightly
    and shown.details == run.details
    and shown.is_canceled == (run.status is :canceled)
    and suggestions.are_right(db, shown.offers, runner_id, shown.id, run, now)
}

fn describe(db: State, runner: Runner, id: Str, run: Run, now: Moment) -> RunnerRun {
  proved require db.runs.row(id) == run and runner.member.id == runner.id
  claim result.id == id and is_right(db, result, runner.id, now)

  guide = confirmed_guide(db, runner, id, now)
  offers = suggestions.offers(db, runner.id, access.own_list(db, runner), id, run, now)

  // Someone who has no choice to make needn't hear of another's need.
  needed_elsewhere: List<Text> = if run.status is :planned and guide is none and offers.size > 1 {
    hints.needed_elsewhere(db, runner, id, offers.map(it => copy it.id), now)
  } else {
    []
  }

  RunnerRun {
    id,
    details: run.details,
    is_canceled: run.status is :canceled,
    is_coming: db.is_coming(id, runner.id),
    guide,
    paired_nearby: overlaps.slot_of(db, id, now).other_run_of(db, runner.id)?.details.when(),
    asking: requests.asking(db, id, run, runner.id, not offers.is_empty(), now),
    offers,
    needed_elsewhere,
    introduced: introductions.shown_to(db, runner, id),
  }
}

fn confirmed_guide(db: State, runner: Runner, run_id: Str, now: Moment) -> ConfirmedGuide? {
  id = try db.guide_of(run_id, runner.id)
  card = access.partner_card(db, runner.member, id, run_id, now)
  ConfirmedGuide {
    id,
    name: db.name_of(id),
    is_able: db.can_guide(id, runner.id),
    card: cards.shown(card),
  }
}
