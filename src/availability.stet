// Whether a guide is free for a runner, and whether a runner needs one. Offers, the hint,
// confirmations and introductions all ask here, and each then applies her list, which this can't
// read.
import ../share/effort { Effort }
import ./overlaps { Slot }
import ./state { State }
import ./terms

// Someone who isn't one of the group's guides can't match anyone. A guide is taken if he's in a
// pair on the run, or on one that overlaps it.
pub type Obstacle = not_coming | cannot_match | taken

pub type Availability = free(limits: Effort) | not_free(Obstacle)

// `runner` is her pace and distance.
pub fn of_guide(db: State, slot: Slot, guide_id: Str, runner: Effort) -> Availability {
  // No runner is sent out with a guide who can't keep up, would stop short, or won't be there.
  claim if result is :free(limits) {
    limits == db.profiles.row(guide_id)?.effort
      and limits.pace.in_seconds() <= runner.pace.in_seconds()
      and limits.distance >= runner.distance
      and terms.has_ticked(db, slot.run_id, guide_id)
  }

  // Nor is one left without a guide who could have taken her.
  claim every now: Moment {
    if slot.is_right(db, now) {
      (result is :free(_))
        == (terms.has_ticked(db, slot.run_id, guide_id)
          and terms.is_in_group_as(db, :guide, guide_id)
          and db.profiles.row(guide_id) is some(profile)
          and profile.effort.covers(runner)
          and not terms.is_taken(db, slot.run_id, guide_id, now))
    }
  }

  if not db.is_coming(slot.run_id, guide_id) { return :not_free(:not_coming) }
  limits = db.effort_as(:guide, guide_id) else return :not_free(:cannot_match)
  if not limits.covers(runner) { return :not_free(:cannot_match) }
  if slot.is_taken(db, guide_id) { :not_free(:taken) } else { :free(limits) }
}

pub fn is_free_for(db: State, slot: Slot, guide_id: Str, runner: Effort) -> Bool {
  of_guide(db, slot, guide_id, runner) is :free(_)
}

// A guide as a captain is shown him, on a run's screen or when introducing one.
pub data FreeGuide { key id: Text, name: Text, limits: Effort }

pub fn needs_guide(db: State, run_id: Str, runner_id: Str, now: Moment) -> Bool {
  claim result == terms.needs_guide(db, run_id, runner_id, now)

  db.runs.get(run_id) is some(run)
    and run.is_open(now)
    and db.is_coming(run_id, runner_id)
    and db.effort_as(:runner, runner_id) is not none
    and not overlaps.slot_of(db, run_id, now).is_taken(db, runner_id)
}
