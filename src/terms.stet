// What the words in NOTES.md mean, going by the saved rows alone. Claims are written in these
// terms. They call none of the code that they judge, so that one slip can't change both.
import server/private_rows
import ./state { Side, State }

pub spec fn is_in_group_as(db: State, side: Side, id: Str) -> Bool {
  db.people.row(id) is some(person)
    and person.is_let_in
    and not person.has_left
    and db.profiles.row(id)?.side == side
}

pub spec fn can_match(db: State, guide_id: Str, runner_id: Str) -> Bool {
  limits = db.profiles.row(guide_id)?.effort else return false
  effort = db.profiles.row(runner_id)?.effort else return false
  is_in_group_as(db, :guide, guide_id)
    and is_in_group_as(db, :runner, runner_id)
    and (limits.pace.minutes, limits.pace.seconds) <= (effort.pace.minutes, effort.pace.seconds)
    and limits.distance >= effort.distance
}

pub spec fn list_of(db: State, runner_id: Str) -> [Text] {
  stored = db.guide_lists.row(runner_id) else return []
  list = stored.read(private_rows.read_as(runner_id)) else return []
  list.guide_ids
}

pub spec fn has_ticked(db: State, run_id: Str, id: Str) -> Bool {
  db.ticks.row((run_id, id)) is not none
}

// ## Pairings

// Nobody is counting on a guide who has pulled out, has left, is unlisted or can't match them.
pub spec fn coming_pairings_hold(db: State, now: Moment) -> Bool {
  every key: (Text, Text) {
    if db.pairings.row(key) is some(pairing) {
      db.runs.row(key.0) is not none
        and if is_to_come(db, key.0, now) { is_suitable(db, key.0, key.1, pairing.runner_id) }
    }
  }
}

pub spec fn is_to_come(db: State, run_id: Str, now: Moment) -> Bool {
  db.runs.row(run_id) is some(run) and run.status is :planned and now < run.starts
}

pub spec fn is_suitable(db: State, run_id: Str, guide_id: Str, runner_id: Str) -> Bool {
  list_of(db, runner_id).has(guide_id)
    and can_match(db, guide_id, runner_id)
    and has_ticked(db, run_id, guide_id)
    and has_ticked(db, run_id, runner_id)
}

// Outings are found by way of their pairings, so one that lost its pairing would count for nothing.
pub spec fn outings_have_pairings(db: State) -> Bool {
  every key: (Text, Text) {
    if db.outings.row(key) is some(outing) {
      db.pairings.row(key)?.runner_id == outing.runner_id
        and db.runs.row(key.0)?.status == :recorded
    }
  }
}

// `State.rules` proves that each change keeps these two. A new server starts out with them, and the
// time between changes can't break them, unless the clock is set back.
pub proof fn hold_between_changes(db: State, now: Moment, later: Moment) {
  claim coming_pairings_hold(State {}, now) and outings_have_pairings(State {})
  claim if now <= later and coming_pairings_hold(db, now) { coming_pairings_hold(db, later) }
}
