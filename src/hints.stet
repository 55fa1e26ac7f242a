// The hint that a runner gets when one of her offers is another runner's only one.
import ./access { Runner }
import ./availability
import ./overlaps { Slot }
import ./state { State }
import ./terms

// Those of the guides without whom another runner who is going would be left with nobody. It's all
// that a runner learns of anyone else's list, and it doesn't say whose.
pub fn needed_elsewhere(
  db: State,
  runner: Runner,
  run_id: Str,
  guide_ids: [Text],
  now: Moment,
) -> List<Text> {
  claim every id: Text {
    result.has(id)
      == (guide_ids.has(id) and terms.is_needed_elsewhere(db, run_id, id, runner.id, now))
  }

  others = db.who_is_coming(run_id).filter(id => id != runner.id)
  slot = overlaps.slot_of(db, run_id, now)
  needed = others.filter_map(id => only_guide(db, slot, id))
  prove every id: Text {
    needed.has(id) == any other_id in others { terms.depends_on(db, run_id, id, other_id, now) }
  }

  prove every id: Text, other_id: Text {
    if other_id != runner.id and terms.depends_on(db, run_id, id, other_id, now) {
      others.has(other_id) and needed.has(id)
    }
  }

  prove every id: Text {
    needed.has(id) == terms.is_needed_elsewhere(db, run_id, id, runner.id, now)
  } by {
    unfold terms.is_needed_elsewhere(db, run_id, id, runner.id, now)
  }

  guide_ids.filter(id => needed.has(id))
}

fn only_guide(db: State, slot: Slot, runner_id: Str) -> Text? {
  claim every id: Text, now: Moment {
    if slot.is_right(db, now) {
      (result == id) == terms.depends_on(db, slot.run_id, id, runner_id, now)
    }
  }

  if not db.is_coming(slot.run_id, runner_id) or db.guide_of(slot.run_id, runner_id) is not none {
    return none
  }

  if slot.is_paired_nearby(db, runner_id) { return none }
  effort = try db.effort_as(:runner, runner_id)
  listed = access.anyones_list(db, runner_id)
  first = try listed.first_where(id => availability.is_free_for(db, slot, id, effort))
  has_another = listed.any(id => id != first and availability.is_free_for(db, slot, id, effort))
  if has_another { none } else { first }
}
