// Once a run has started, its pairs stand so that they can be recorded. So someone who can no
// longer count on their partner is warned instead.
import server/backend { Tx }
import ./bookings { Booking }
import ./notices
import ./state { Run, Side, State }
import ./terms

// Call this after changing someone's profile or account. A warning is given as it becomes true, so
// it's only mailed once, and is withdrawn as it stops being true.
pub fn follow_change(before: State, edit db: State, edit tx: Tx, person_id: Str) {
  claim keeps_coming_news(old db, db, tx.now)
  claim every key: (Text, Text) {
    if db.pairings.row(key) is some(pairing)
        and (key.1 == person_id or pairing.runner_id == person_id)
        and terms.is_open(db, key.0, tx.now)
        and not terms.is_to_come(db, key.0, tx.now) {
      terms.warns_pair(before, db, key.0, key.1, pairing.runner_id, tx.now)
    }
  }

  started =
    bookings.of_person(db, person_id).filter(it => it.run.starts <= tx.now < it.run.closing_time())

  for Booking { run_id, runner_id, guide_id, .. } in started {
    if is_able(db, guide_id, runner_id) and not is_able(before, guide_id, runner_id) {
      notices.withdraw(edit db, runner_id, :pairing(run_id), tx.now)
    }

    if is_runner(db, runner_id) and not is_runner(before, runner_id) {
      notices.withdraw(edit db, guide_id, :pairing(run_id), tx.now)
    }
  }

  under_way = started.filter(it => it.run.is_open(tx.now))
  for done, booking in under_way {
    invariant every it in under_way[..done] {
      terms.warns_pair(before, db, it.run_id, it.guide_id, it.runner_id, tx.now)
    }

    warn_pair(before, edit db, edit tx, booking)
  }
}

fn warn_pair(before: State, edit db: State, edit tx: Tx, booking: Booking) {
  proved require booking.is_saved_in(db)
    and booking.run.is_open(tx.now)
    and booking.run.starts <= tx.now
  claim terms.warns_pair(before, db, booking.run_id, booking.guide_id, booking.runner_id, tx.now)
  claim keeps_coming_news(old db, db, tx.now)
  claim every run_id: Text, guide_id: Text, runner_id: Text {
    if terms.warns_pair(before, old db, run_id, guide_id, runner_id, tx.now) {
      terms.warns_pair(before, db, run_id, guide_id, runner_id, tx.now)
    }
  }

  Booking { run_id, run, runner_id, guide_id, .. } = booking
  if is_able(before, guide_id, runner_id) and not is_able(db, guide_id, runner_id) {
    warn(edit db, edit tx, :runner, runner_id, guide_id, run_id, run)
  }

  if is_runner(before, runner_id) and not is_runner(db, runner_id) {
    warn(edit db, edit tx, :guide, guide_id, runner_id, run_id, run)
  }
}

// Unlike `can_guide`, this stays true while the runner is disabled.
fn is_able(db: State, guide_id: Str, runner_id: Str) -> Bool {
  claim result == terms.is_able(db, guide_id, runner_id)

  db.effort_as(:guide, guide_id) is some(limits)
    and db.profiles.get(runner_id) is some(profile)
    and limits.covers(profile.effort)
}

fn is_runner(db: State, id: Str) -> Bool { db.effort_as(:runner, id) is not none }

// `side` is the hearer's.
fn warn(
  edit db: State,
  edit tx: Tx,
  side: Side,
  hearer_id: Str,
  partner_id: Str,
  run_id: Str,
  run: Run,
) {
  proved require db.runs.row(run_id) == run and run.is_open(tx.now) and run.starts <= tx.now
  claim terms.has_warning(db, hearer_id, run_id, tx.now) and keeps_coming_news(old db, db, tx.now)
  claim every id: Text, other_run_id: Text {
    if terms.has_warning(old db, id, other_run_id, tx.now) {
      terms.has_warning(db, id, other_run_id, tx.now)
    }
  }

  text = words_for(side, db.name_of(partner_id), run)
  notices.tell(edit db, edit tx, hearer_id, notices.of_pairing(run_id, run, text))
}

// The words give no reason.
fn words_for(side: Side, partner: Str, run: Run) -> Text {
  advice = "so don't count on them on {run.details.when()}."
  match side {
    :runner => "{partner} can't guide you at present, {advice} You can change guide."
    :guide => "{partner} can't run with you at present, {advice}"
  }
}

// What anyone has been told of a pairing on a run that's still to start stays as it was.
spec fn keeps_coming_news(before: State, after: State, now: Moment) -> Bool {
  every key: (Text, Text), run_id: Text {
    if before.notices.row(key) is some(notice)
        and now < notice.expires
        and notice.topic == :pairing(run_id)
        and terms.is_to_come(before, run_id, now) {
      after.notices.row(key) == notice
    }
  }
}
