// A runner confirms a guide for a run, or releases them.
import calls
import server/backend { Tx, User }
import ./access { Runner }
import ./availability { Obstacle }
import ./endings
import ./notices
import ./overlaps { Slot }
import ./state { Pairing, Run, State }
import ./terms
import ./ticks

// The runner's screen may be old, so everything that made the guide a suggestion is tested again.
export mutation confirm(user: User, edit db: State, edit tx: Tx, run_id: Text, guide_id: Text) {
  // The rules on the saved data would all hold if this refused everyone, or saved another guide.
  claim if terms.is_open(old db, run_id, tx.now)
      and terms.is_on_offer(old db, run_id, guide_id, user.id, tx.now)
      and not terms.is_taken(old db, run_id, user.id, tx.now) {
    succeeds
  }

  claim if succeeds { db.pairings.row((run_id, guide_id))?.runner_id == user.id }

  // Accepting an introduction calls this, and its proof needs to know that nobody is paired twice.
  claim db.pairings.differs_only_at(old db.pairings, (run_id, guide_id))
  claim if succeeds and (old db.pairings).row((run_id, guide_id)) is none {
    db.pairings.count_by(it => it.run_and_runner, (run_id, user.id)) == 1
      and db.pairings.count_by(it => it.run_and_runner, (run_id, guide_id)) == 0
      and db.pairings.row((run_id, user.id)) is none
  }

  claim if succeeds { terms.pairs_nobody_twice(old db, db, tx.now) }

  runner = access.runner(db, user)
  run = access.open_run(db, runner.member, run_id, tx.now)
  if db.guide_of(run_id, runner.id) is some(confirmed_id) {
    if confirmed_id == guide_id { return }
    fail calls.invalid("You've already confirmed {db.name_of(confirmed_id)} for this run.")
  }

  // A guide can become a runner once the run is over, and then the server's clock can be set back.
  if db.pairings.get((run_id, runner.id)) is some(guiding) {
    fail calls.invalid(
      "You're guiding {db.name_of(guiding.runner_id)} on this run. To end that, switch back to guiding and pull out."
    )
  }

  check_is_on_offer(db, runner, overlaps.slot_of(db, run_id, tx.now), guide_id)
  ticks.add(edit db, run_id, runner.id, tx.now)
  db.pairings.insert((run_id, guide_id), Pairing { runner_id: runner.id })

  news = "{db.name_of(runner.id)} has confirmed you as their guide on {run.details.when()}."
  notices.withdraw(edit db, runner.id, :pairing(run_id), tx.now)
  notices.tell(edit db, edit tx, guide_id, notices.of_pairing(run_id, run, news))
}

fn check_is_on_offer(db: State, runner: Runner, slot: Slot, guide_id: Str) {
  if not access.own_list(db, runner).has(guide_id) {
    fail calls.invalid("That guide isn't on your list.")
  }

  if availability.of_guide(db, slot, guide_id, runner.effort) is :not_free(obstacle) {
    fail calls.invalid(refusal(db, slot, guide_id, runner.id, obstacle))
  }

  if slot.other_run_of(db, runner.id) is some(other) {
    fail calls.invalid(already_paired("You're", other))
  }
}

// This only chooses the words. That he can't guide her comes ahead of his not coming, and her own
// pairing on an overlapping run ahead of his.
fn refusal(db: State, slot: Slot, guide_id: Str, runner_id: Str, obstacle: Obstacle) -> Text {
  name = db.name_of(guide_id)
  match obstacle {
    :not_coming if db.can_guide(guide_id, runner_id) => "{name} isn't coming to this run."
    :not_coming | :cannot_match if db.effort_as(:guide, guide_id) is none =>
      "{name} is no longer a guide here."
    :not_coming | :cannot_match => "{name} can't match your pace and distance."
    :taken if db.pairings.has((slot.run_id, guide_id)) =>
      "Another runner has just confirmed {name} for this run."
    :taken if db.is_in_pair(slot.run_id, guide_id) => "{name} is already in a pair on this run."
    :taken if slot.other_run_of(db, runner_id) is some(other) => already_paired("You're", other)
    :taken => {
      other = slot.other_run_of(db, guide_id) else panic("he's taken, and not on this run")
      already_paired("{name} is", other)
    }
  }
}

fn already_paired(who_is: Str, other: Run) -> Text {
  "{who_is} already paired on {other.details.when()}, less than an hour from this run."
}

// This names the guide, so that a call that arrives late can't release one who was confirmed since.
export mutation release(user: User, edit db: State, edit tx: Tx, run_id: Text, guide_id: Text) {
  runner = access.runner(db, user)
  _ = access.open_run(db, runner.member, run_id, tx.now)
  if db.guide_of(run_id, runner.id) == guide_id {
    endings.end_on_run(edit db, edit tx, runner.id, run_id, :changed_guide)
  }
}
