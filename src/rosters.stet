// What a captain sees of the runs.
import server/backend { Now, Staff }
import ../share/effort { Effort }
import ./access
import ./availability { FreeGuide }
import ./overlaps { Slot }
import ./records { Sheet }
import ./requests
import ./schedule { ShownRun }
import ./state { Pairing, Run, State }
import ./suggestions

pub type Phase = coming | to_record | recorded | canceled

// The text is a guide's name, apart from `when`, which is an overlapping run's day and time.
pub type Guidance = no_guide | suggested(Text) | confirmed(Text) | paired_nearby(when: Text)

pub data NamedGuide { key id: Text, name: Text }

pub data GoingRunner {
  key id: Text,
  name: Text,
  effort: Effort,
  guidance: Guidance,
  is_warned: Bool,  // They have a guide, but one of the two can't count on the other.
  has_asked: Bool,
  introduced: Text?,  // The name of the guide that they're being introduced to.
  turned_down: List<NamedGuide>,
}

// Those who have ticked a run. Runners who need help come first.
pub data Turnout { runners: List<GoingRunner>, free_guides: List<FreeGuide> }

// There's a turnout for as long as the run is open.
pub data Roster { run: ShownRun, phase: Phase, sheet: Sheet, turnout: Turnout? }

// `past` has the latest run first, and the others have the earliest.
pub data Overview { to_record: List<Roster>, coming: List<Roster>, past: List<Roster> }

const past_runs_shown = 20

export query overview(staff: Staff, db: State, now: Now) -> Overview {
  runs = access.runs_for_captain(db, staff)
  started = runs.filter(((_, run)) => run.starts <= now)
  past = started.filter(((_, run)) => run.status is not :planned).reversed()
  Overview {
    to_record: rosters(db, staff, started.filter(((_, run)) => run.status is :planned), now),
    coming: rosters(db, staff, runs[started.size..], now),
    past: rosters(db, staff, past[..min(past.size, past_runs_shown)], now),
  }
}

export query one(staff: Staff, db: State, now: Now, id: Text) -> Roster {
  roster(db, staff, id, access.run_for_captain(db, staff, id), now)
}

fn rosters(db: State, staff: Staff, runs: [(Text, Run)], now: Moment) -> List<Roster> {
  runs.map(((id, run)) => roster(db, staff, id, run, now))
}

fn roster(db: State, staff: Staff, id: Str, run: Run, now: Moment) -> Roster {
  Roster {
    run: ShownRun { id, details: run.details },
    phase: phase_of(run, now),
    sheet: records.sheet(db, id),
    turnout: if run.is_open(now) { turnout(db, staff, id, run, now) } else { none },
  }
}

fn phase_of(run: Run, now: Moment) -> Phase {
  match run.status {
    :planned => if run.starts > now { :coming } else { :to_record }
    :recorded => :recorded
    :canceled => :canceled
  }
}

fn turnout(db: State, staff: Staff, run_id: Str, run: Run, now: Moment) -> Turnout {
  var runners = List<GoingRunner>(), free_guides = List<FreeGuide>()
  slot = overlaps.slot_of(db, run_id, now)
  for id in db.who_is_coming(run_id) {
    if db.effort_as(:runner, id) is some(effort) {
      runners.push(going_runner(db, staff, id, effort, slot, run, now))
    } else if db.effort_as(:guide, id) is some(limits) and not slot.is_taken(db, id) {
      free_guides.push(FreeGuide { id, name: db.name_of(id), limits })
    }
  }

  // A runner who is disabled after the start stays in their pair.
  for Pairing { runner_id } in db.pairings.all().under(run_id).values() {
    if not db.is_in_group(runner_id) and db.profiles.get(runner_id) is some(profile) {
      runners.push(going_runner(db, staff, runner_id, profile.effort, slot, run, now))
    }
  }

  runners.sort_by(runner => (runner.guidance.urgency(), runner.name[..]))
  free_guides.sort_by(guide => guide.name[..])
  Turnout { runners, free_guides }
}

fn going_runner(
  db: State,
  staff: Staff,
  id: Str,
  effort: Effort,
  slot: Slot,
  run: Run,
  now: Moment,
) -> GoingRunner {
  turned_down = access.turned_down_for_captain(db, staff, id)
  GoingRunner {
    id,
    name: db.name_of(id),
    effort,
    guidance: guidance(db, staff, id, slot, run, now),
    is_warned: db.guide_of(slot.run_id, id) is some(guide_id) and not db.can_guide(guide_id, id),
    has_asked: requests.is_standing(db, slot.run_id, run, id, now),
    introduced: db.introductions.get((slot.run_id, id)).map(it => db.name_of(it.guide_id)),
    turned_down: turned_down.map(it => NamedGuide { id: it, name: db.name_of(it) }),
  }
}

fn guidance(
  db: State,
  staff: Staff,
  runner_id: Str,
  slot: Slot,
  run: Run,
  now: Moment,
) -> Guidance {
  if db.guide_of(slot.run_id, runner_id) is some(id) { return :confirmed(db.name_of(id)) }
  if slot.other_run_of(db, runner_id) is some(other) { return :paired_nearby(other.details.when()) }
  listed = access.list_for_captain(db, staff, runner_id)
  offers = suggestions.offers(db, runner_id, listed, slot.run_id, run, now)
  if offers.first() is some(offer) { :suggested(offer.name) } else { :no_guide }
}

table Guidance.urgency(self) -> Int {
  :no_guide         => 0
  :suggested(_)     => 1
  :confirmed(_)     => 2
  :paired_nearby(_) => 3
}
