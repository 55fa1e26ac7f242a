// A captain adds, edits and cancels the group's runs.
import calls { Edit, Seen }
import tzdata
import zone
import server/backend { Now, Staff, Tx }
import ../share/run_details { RunDetails, day_in_words, time_in_words }
import ./access
import ./notices
import ./overlaps
import ./state { Run, State }
import ./terms

pub type Weeks = Int where 1 <= it <= 26, "Choose 1 to 26 weeks."

// A run as a captain saw it when they chose to cancel it.
pub data ShownRun { key id: Text, details: RunDetails }

fn ShownRun.new(id: Str, run: Run) -> ShownRun { ShownRun { id, details: run.details } }

export query to_edit(staff: Staff, db: State, now: Now, id: Text) -> ShownRun {
  ShownRun(id, editable_run(db, staff, id, now))
}

// `usual` is that of the latest-starting run that isn't canceled.
pub data Zones { names: List<Text>, usual: Text? }

export query zones(staff: Staff, db: State) -> Zones {
  latest = access.runs_for_captain(db, staff).last_where(((_, run)) => run.status is not :canceled)
  Zones { names: tzdata.names(), usual: latest.map(((_, run)) => copy run.zone_name) }
}

// Adds the run, and the same again on each following week.
export mutation add(
  _: Staff,
  edit db: State,
  edit tx: Tx,
  zone_name: Text,
  details: RunDetails,
  weeks: Weeks,
) {
  // A slip in the year would otherwise leave a run at the foot of everyone's list.
  if details.day.start_of_day() > tx.now + 24h * 366 {
    fail calls.invalid("Choose a day within the next year.", field: "day")
  }

  for week in 0..weeks {
    day = details.day.plus_days(7 * week) else panic("it's within two years")
    id = tx.new_id()
    db.runs.insert(id, plan(db, id, RunDetails { ..details, day }, zone_name, tx.now))
  }
}

export mutation change(
  staff: Staff,
  edit db: State,
  edit tx: Tx,
  id: Text,
  edited: Edit<RunDetails>,
) -> RunDetails {
  run = editable_run(db, staff, id, tx.now)
  details = edited.over(run.details)

  // People tick a run for its day, and their ticks would say nothing about another.
  if details.day != run.details.day {
    fail calls.invalid("A run can't move to another day. Cancel it, and add a new one.")
  }

  changed = plan(db, id, details, run.zone_name, tx.now)
  overlapped = overlaps.slot_of(db, id, tx.now).other_ids
  db.runs.put(id, changed)

  // Pairs that an earlier release saved on overlapping runs don't stand in the way.
  overlapping = overlaps.slot_of(db, id, tx.now).other_ids
  check_shares_nobody(db, id, overlapping.filter(other_id => not overlapped.has(other_id)))
  if details.time != run.details.time or details.place != run.details.place {
    // A day can have several runs, and people know this one by the time that it had.
    known_as = "{time_in_words(run.details.time)} run on {day_in_words(details.day)}"
    news = "The {known_as} now meets at {time_in_words(details.time)} at {details.place}."
    notices.tell_of_run(edit db, edit tx, id, run, changed, news)
  }

  details
}

fn check_shares_nobody(db: State, run_id: Str, other_ids: [Text]) {
  claim if succeeds {
    every other_id: Text, id: Text {
      not (other_ids.has(other_id)
        and terms.is_in_pair(db, run_id, id)
        and terms.is_in_pair(db, other_id, id))
    }
  }

  pairs = db.pairings.all().under(run_id).to_list()
  paired = pairs.map(((_, pairing)) => copy pairing.runner_id) + pairs.map(((key, _)) => copy key.1)
  shared = paired.filter(id => other_ids.any(other_id => db.is_in_pair(other_id, id)))
  if not shared.is_empty() {
    names = shared.map(id => db.name_of(id)).join(" and ")
    fail calls.invalid(
      "{names} would be paired on two runs that start less than an hour apart.",
      field: "time",
    )
  }
}

export mutation cancel(staff: Staff, edit db: State, edit tx: Tx, seen: Seen<ShownRun>) {
  id = seen.value.id
  run = access.run_for_captain(db, staff, id)
  if run.status is :canceled { return }
  if run.status is :recorded {
    fail calls.invalid("That run has been recorded, so it took place.")
  }

  seen.check_unchanged(ShownRun(id, run))
  canceled = Run { ..run, status: :canceled }
  db.runs.put(id, canceled)
  news = "The run on {run.details.when()} has been canceled."
  notices.tell_of_run(edit db, edit tx, id, run, canceled, news)
}

fn editable_run(db: State, staff: Staff, id: Str, now: Moment) -> Run {
  run = access.run_for_captain(db, staff, id)
  if run.status is :canceled { fail calls.invalid("That run has been canceled.") }

  // A recorded run can seem to be in the future, if the server's clock has been set back.
  if run.status is :recorded or run.starts <= now {
    fail calls.invalid("That run has already started.")
  }

  run
}

// Works out when a run starts, and refuses a time that has passed or is another run's.
fn plan(db: State, id: Str, details: RunDetails, zone_name: Str, now: Moment) -> Run {
  starts = start_of(details, zone_name)
  if starts <= now {
    fail calls.invalid("That time has already passed.", field: "time")
  }

  // A run that was added from another time zone can read the same, and start a day or so apart.
  nearby = db.runs.all_by(it => it.starts).after(starts - 48h).before(starts + 48h).to_list()
  for (other_id, other) in nearby {
    is_same_time = other.starts == starts or other.details.when() == details.when()
    if is_same_time and other_id != id and other.status is not :canceled {
      fail calls.invalid("There's already a run on {details.when()}.", field: "time")
    }
  }

  Run { details, zone_name, starts }
}

fn start_of(details: RunDetails, zone_name: Str) -> Moment {
  local_zone = tzdata.load(zone_name)
    else fail calls.invalid("We don't know that time zone. Choose another.", field: "zone_name")
  match local_zone.to_moment(zone.LocalTime { date: details.day, time: details.time }) {
    :unique(moment) | :ambiguous(moment, _) | :skipped(_, moment) => moment
  }
}
