// What the words in NOTES.md mean, going by the saved rows alone. Claims are written in these
// terms. They call none of the code that they judge, so that one slip can't change both. The one
// exception is `Run.days_ago`, which has a claim of its own.
import server/private_rows
import ./ending_news { Reason }
import ./state { Card, Run, Side, State }

pub spec fn is_in_group_as(db: State, side: Side, id: Str) -> Bool {
  db.people.row(id) is some(person)
    and person.is_let_in
    and not person.is_disabled
    and db.profiles.row(id)?.side == side
}

pub spec fn can_match(db: State, guide_id: Str, runner_id: Str) -> Bool {
  is_able(db, guide_id, runner_id) and is_in_group_as(db, :runner, runner_id)
}

// This is the guide's half of that, so it's no less true while the runner is disabled.
pub spec fn is_able(db: State, guide_id: Str, runner_id: Str) -> Bool {
  limits = db.profiles.row(guide_id)?.effort else return false
  effort = db.profiles.row(runner_id)?.effort else return false
  is_in_group_as(db, :guide, guide_id)
    and (limits.pace.minutes, limits.pace.seconds) <= (effort.pace.minutes, effort.pace.seconds)
    and limits.distance >= effort.distance
}

pub spec fn list_of(db: State, runner_id: Str) -> [Text] {
  stored = db.guide_lists.row(runner_id) else return []
  list = stored.read(private_rows.read_as(runner_id)) else return []
  list.guide_ids
}

pub spec fn turned_down_by(db: State, runner_id: Str) -> [Text] {
  stored = db.guide_lists.row(runner_id) else return []
  list = stored.read(private_rows.read_as(runner_id)) else return []
  list.turned_down
}

pub spec fn card_of(db: State, id: Str) -> Card? {
  (try db.cards.row(id)).read(private_rows.read_as(id))
}

pub spec fn name_of(db: State, id: Str) -> Str? { db.people.row(id)?.name }

pub spec fn has_ticked(db: State, run_id: Str, id: Str) -> Bool {
  db.ticks.row((run_id, id)) is not none
}

pub spec fn is_open(db: State, run_id: Str, now: Moment) -> Bool {
  db.runs.row(run_id) is some(run) and run.status is :planned and now < run.starts + 1h
}

// ## Offers

pub spec fn has_guide(db: State, run_id: Str, runner_id: Str) -> Bool {
  any key: (Text, Text) {
    key.0 == run_id and db.pairings.row(key)?.runner_id == runner_id
  }
}

pub spec fn is_in_pair(db: State, run_id: Str, id: Str) -> Bool {
  db.pairings.row((run_id, id)) is not none or has_guide(db, run_id, id)
}

// Whether they're in a pair on that run, or on one that overlaps it.
pub spec fn is_taken(db: State, run_id: Str, id: Str, now: Moment) -> Bool {
  opaque
  is_in_pair(db, run_id, id) or is_paired_nearby(db, run_id, id, now)
}

pub spec fn is_paired_nearby(db: State, run_id: Str, id: Str, now: Moment) -> Bool {
  opaque
  any other_id: Text {
    overlap(db, run_id, other_id, now) and is_in_pair(db, other_id, id)
  }
}

pub spec fn is_on_offer(
  db: State,
  run_id: Str,
  guide_id: Str,
  runner_id: Str,
  now: Moment,
) -> Bool {
  list_of(db, runner_id).has(guide_id)
    and can_match(db, guide_id, runner_id)
    and has_ticked(db, run_id, guide_id)
    and not is_taken(db, run_id, guide_id, now)
    and not is_paired_nearby(db, run_id, runner_id, now)
}

// Whether some other runner, who is going and has no guide, is offered this guide and nobody else.
pub spec fn is_needed_elsewhere(
  db: State,
  run_id: Str,
  guide_id: Str,
  runner_id: Str,
  now: Moment,
) -> Bool {
  opaque
  any other_id: Text {
    other_id != runner_id and depends_on(db, run_id, guide_id, other_id, now)
  }
}

pub spec fn depends_on(db: State, run_id: Str, guide_id: Str, runner_id: Str, now: Moment) -> Bool {
  opaque
  has_ticked(db, run_id, runner_id)
    and not has_guide(db, run_id, runner_id)
    and is_on_offer(db, run_id, guide_id, runner_id, now)
    and every id in list_of(db, runner_id) {
      id == guide_id or not is_on_offer(db, run_id, id, runner_id, now)
    }
}

// The run that the two had under `id`, if that counts as an outing for a suggestion on `next`.
pub spec fn outing_before(db: State, next: Run, id: Str, guide_id: Str, runner_id: Str) -> Run? {
  run = try db.runs.row(id)
  did_run = db.outings.row((id, guide_id)) is not none
  is_booked = run.status is :planned and run.starts < next.starts
  if db.pairings.row((id, guide_id))?.runner_id == runner_id and (did_run or is_booked) {
    run
  } else {
    none
  }
}

// Whether that run is their last outing. If `last` is none, it's whether they've never had one.
pub spec fn is_last_outing(
  db: State,
  next: Run,
  last: Text?,
  guide_id: Str,
  runner_id: Str,
) -> Bool {
  if last is some(last_id) {
    outing_before(db, next, last_id, guide_id, runner_id) is some(latest) and every id: Text {
      if outing_before(db, next, id, guide_id, runner_id) is some(run) {
        run.starts <= latest.starts
      }
    }
  } else {
    every id: Text { outing_before(db, next, id, guide_id, runner_id) is none }
  }
}

// Whether each outing with the first guide was followed, or matched, by one with the second.
pub spec fn has_waited_as_long(
  db: State,
  next: Run,
  first_id: Str,
  second_id: Str,
  runner_id: Str,
) -> Bool {
  every id: Text {
    if outing_before(db, next, id, first_id, runner_id) is some(earlier) {
      any later_id: Text {
        outing_before(db, next, later_id, second_id, runner_id) is some(later)
          and earlier.starts <= later.starts
      }
    }
  }
}

// ## Finding a guide

pub spec fn needs_guide(db: State, run_id: Str, runner_id: Str, now: Moment) -> Bool {
  is_open(db, run_id, now)
    and has_ticked(db, run_id, runner_id)
    and is_in_group_as(db, :runner, runner_id)
    and not is_taken(db, run_id, runner_id, now)
}

pub spec fn has_offers(db: State, run_id: Str, runner_id: Str, now: Moment) -> Bool {
  any id in list_of(db, runner_id) { is_on_offer(db, run_id, id, runner_id, now) }
}

pub spec fn may_ask(db: State, run_id: Str, runner_id: Str, now: Moment) -> Bool {
  needs_guide(db, run_id, runner_id, now)
    and not has_offers(db, run_id, runner_id, now)
    and db.runs.row(run_id) is some(run)
    and run.starts - 168h <= now < run.starts
}

pub spec fn qualifies(db: State, run_id: Str, guide_id: Str, runner_id: Str, now: Moment) -> Bool {
  needs_guide(db, run_id, runner_id, now)
    and has_ticked(db, run_id, guide_id)
    and not is_taken(db, run_id, guide_id, now)
    and can_match(db, guide_id, runner_id)
    and not list_of(db, runner_id).has(guide_id)
    and not turned_down_by(db, runner_id).has(guide_id)
}

pub spec fn is_introduced(
  db: State,
  run_id: Str,
  guide_id: Str,
  runner_id: Str,
  now: Moment,
) -> Bool {
  db.introductions.row((run_id, runner_id))?.guide_id == guide_id
    and qualifies(db, run_id, guide_id, runner_id, now)
}

pub spec fn introductions_hold(db: State, now: Moment) -> Bool {
  every key: (Text, Text) {
    if db.introductions.row(key) is some(it) { qualifies(db, key.0, it.guide_id, key.1, now) }
  }
}

// Nobody has lost any current news of a pairing or a move.
pub spec fn keeps_news(before: State, after: State, now: Moment) -> Bool {
  every key: (Text, Text) {
    if before.notices.row(key) is some(notice)
        and now < notice.expires
        and notice.topic is :pairing(_) | :run(_) {
      after.notices.row(key) == notice
    }
  }
}

// ## Runs that overlap

pub spec fn overlap(db: State, run_id: Str, other_id: Str, now: Moment) -> Bool {
  run = db.runs.row(run_id) else return false
  other = db.runs.row(other_id) else return false
  run_id != other_id
    and is_open(db, run_id, now)
    and is_open(db, other_id, now)
    and run.starts < other.starts + 1h
    and other.starts < run.starts + 1h
}

pub spec fn is_paired_twice(db: State, id: Str, run_id: Str, other_id: Str, now: Moment) -> Bool {
  overlap(db, run_id, other_id, now) and is_in_pair(db, run_id, id) and is_in_pair(db, other_id, id)
}

// An earlier release may have saved such pairs, and those stay.
pub spec fn pairs_nobody_twice(before: State, after: State, now: Moment) -> Bool {
  every id: Text, run_id: Text, other_id: Text {
    if is_paired_twice(after, id, run_id, other_id, now) {
      is_paired_twice(before, id, run_id, other_id, now)
    }
  }
}

pub spec fn pairings_have_runs(db: State) -> Bool {
  every key: (Text, Text) {
    if db.pairings.row(key) is not none { db.runs.row(key.0) is not none }
  }
}

// ## Familiar guides

// The guide also has to be on the runner's list, which the claims that use this say.
pub spec fn is_familiar(db: State, guide_id: Str, runner_id: Str, now: Moment) -> Bool {
  can_match(db, guide_id, runner_id) and any key: (Text, Text) {
    key.1 == guide_id and is_recent_outing(db, key, runner_id, now)
  }
}

pub spec fn is_recent_outing(db: State, key: (Text, Text), runner_id: Str, now: Moment) -> Bool {
  db.outings.row(key) is not none
    and db.pairings.row(key)?.runner_id == runner_id
    and db.runs.row(key.0) is some(run)
    and run.days_ago(now) <= 90
}

// A guide who was listed twice would be counted as two.
pub spec fn lists_have_no_repeats(db: State) -> Bool {
  every id: Text { list_of(db, id).all_distinct(guide_id => guide_id) }
}

// ## Pairings

pub spec fn are_partners(db: State, run_id: Str, one_id: Str, other_id: Str, now: Moment) -> Bool {
  is_open(db, run_id, now)
    and (db.pairings.row((run_id, one_id))?.runner_id == other_id
      or db.pairings.row((run_id, other_id))?.runner_id == one_id)
}

// Nobody is counting on a guide who has pulled out, is disabled, is unlisted or can't match them.
pub spec fn coming_pairings_hold(db: State, now: Moment) -> Bool {
  every key: (Text, Text) {
    if db.pairings.row(key) is some(pairing) {
      db.runs.row(key.0) is not none
        and if is_to_come(db, key.0, now) { is_suitable(db, key.0, key.1, pairing.runner_id) }
    }
  }
}

pub spec fn is_to_come(db: State, run_id: Str, now: Moment) -> Bool {
  db.runs.row(run_id) is some(run) and run.status is :planned and now < run.starts
}

pub spec fn is_suitable(db: State, run_id: Str, guide_id: Str, runner_id: Str) -> Bool {
  list_of(db, runner_id).has(guide_id)
    and can_match(db, guide_id, runner_id)
    and has_ticked(db, run_id, guide_id)
    and has_ticked(db, run_id, runner_id)
}

// Each page shows the pairs of its own side, so otherwise one of a pair would no longer see it.
pub spec fn open_pairs_keep_sides(db: State, now: Moment) -> Bool {
  every key: (Text, Text) {
    if db.pairings.row(key) is some(pairing) {
      db.runs.row(key.0) is not none
        and if is_open(db, key.0, now) {
          db.profiles.row(key.1)?.side == :guide
            and db.profiles.row(pairing.runner_id)?.side == :runner
        }
    }
  }
}

// Whether the reason is true of what a change did to this person, who was paired on that run.
pub spec fn is_true_reason(
  before: State,
  after: State,
  run_id: Str,
  id: Str,
  reason: Reason,
) -> Bool {
  was = before.profiles.row(id) else return false
  profile = after.profiles.row(id) else return false
  if not is_in_group_as(after, was.side, id) { return reason is :stepped_back }
  if profile.effort != was.effort { return reason is :changed_effort }
  match reason {
    :pulled_out => not has_ticked(after, run_id, id)
    :changed_guide =>
      was.side is :runner and has_ticked(after, run_id, id) == has_ticked(before, run_id, id)
    else => false
  }
}

// Whoever could count on their partner on an open run before a change, and can't now, has a
// warning.
pub spec fn warns_partners(before: State, after: State, now: Moment) -> Bool {
  every key: (Text, Text) {
    if after.pairings.row(key) is some(pairing) and is_open(after, key.0, now) {
      warns_pair(before, after, key.0, key.1, pairing.runner_id, now)
    }
  }
}

pub spec fn warns_pair(
  before: State,
  after: State,
  run_id: Str,
  guide_id: Str,
  runner_id: Str,
  now: Moment,
) -> Bool {
  has_lost_guide = is_able(before, guide_id, runner_id) and not is_able(after, guide_id, runner_id)
  has_lost_runner =
    is_in_group_as(before, :runner, runner_id) and not is_in_group_as(after, :runner, runner_id)
  (not has_lost_guide or has_warning(after, runner_id, run_id, now))
    and (not has_lost_runner or has_warning(after, guide_id, run_id, now))
}

pub spec fn has_warning(db: State, id: Str, run_id: Str, now: Moment) -> Bool {
  opaque
  any key: (Text, Text) {
    key.0 == id
      and db.notices.row(key) is some(notice)
      and notice.topic == :pairing(run_id)
      and now < notice.expires
      and not notice.is_dismissed
      and notice.text.contains("don't count on them")
  }
}

// Outings are found by way of their pairings, so one that lost its pairing would count for nothing.
pub spec fn outings_have_pairings(db: State) -> Bool {
  every key: (Text, Text) {
    if db.outings.row(key) is some(outing) {
      db.pairings.row(key)?.runner_id == outing.runner_id
        and db.runs.row(key.0)?.status == :recorded
    }
  }
}

// `State.rules` proves that each change keeps these five. A new server starts out with them, and
// the time between changes can't break them, unless the clock is set back.
pub proof fn hold_between_changes(db: State, now: Moment, later: Moment) {
  claim coming_pairings_hold(State {}, now) and outings_have_pairings(State {})
  claim lists_have_no_repeats(State {}) and open_pairs_keep_sides(State {}, now)
  claim pairings_have_runs(State {})
  claim if now <= later and coming_pairings_hold(db, now) { coming_pairings_hold(db, later) }
  claim if now <= later and open_pairs_keep_sides(db, now) { open_pairs_keep_sides(db, later) }
}
