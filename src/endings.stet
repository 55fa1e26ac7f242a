// Ends a pairing, at someone's wish or because it no longer holds.
import server/backend { Tx }
import ./bookings { Booking }
import ./notice_mail
import ./notices
import ./state { Notice, Pairing, Run, State }
import ./terms

// Why someone has left a pair, as their partner is told. Taking a guide off a list is
// `changed_guide`, as releasing him is, so that he can't tell the two apart. `stepped_back` is
// switching sides or being disabled.
pub type Reason = pulled_out | changed_guide | changed_effort | stepped_back

// Ends any pairing that this person is in on that run, whichever side of it they're on.
pub fn end_on_run(edit db: State, edit tx: Tx, person_id: Str, run_id: Str, reason: Reason) {
  proved require db.runs.row(run_id) is some(run) and run.is_open(tx.now)

  if db.guide_of(run_id, person_id) is some(guide_id) {
    end(edit db, edit tx, person_id, run_id, guide_id, reason)
  }

  end(edit db, edit tx, person_id, run_id, person_id, reason)
}

pub fn end_all(edit db: State, edit tx: Tx, person_id: Str, ending: [Booking], reason: Reason) {
  proved require every booking in ending {
    booking.is_saved_in(db)
      and booking.run.is_open(tx.now)
      and (booking.runner_id == person_id or booking.guide_id == person_id)
  }

  claim has_ended(old db, db, person_id, ending, reason, tx.user_id, tx.now)

  for done, booking in ending {
    invariant has_ended(old db, db, person_id, ending[..done], reason, tx.user_id, tx.now)

    end(edit db, edit tx, person_id, booking.run_id, booking.guide_id, reason)
  }

  mail_if_disabled(db, edit tx, person_id, ending.map(booking => copy booking.run_id))
}

// Just those pairings have gone, and this person's partner in each has been told why. This
// person has been told too, unless they ended it themselves.
spec fn has_ended(
  before: State,
  after: State,
  person_id: Str,
  ended: [Booking],
  reason: Reason,
  user_id: Str,
  now: Moment,
) -> Bool {
  every key: (Text, Text) {
    if ended.any(it => it.is_at(key)) {
      after.pairings.row(key) is none
        and before.pairings.row(key) is some(pairing)
        and has_told_partner(after, person_id, key, pairing, reason, now)
        and (person_id == user_id or has_heard_of_disabling(after, person_id, key.0, now))
    } else {
      after.pairings.row(key) == before.pairings.row(key)
    }
  }
}

// Ends the guide's pairing on that run, if they have one, and tells this person's partner in it.
fn end(edit db: State, edit tx: Tx, person_id: Str, run_id: Str, guide_id: Str, reason: Reason) {
  proved require db.runs.row(run_id) is some(run) and run.is_open(tx.now)
  proved require if db.pairings.row((run_id, guide_id)) is some(pairing) {
    person_id == guide_id or person_id == pairing.runner_id
  }

  claim db.pairings.row((run_id, guide_id)) is none
  claim db.pairings.differs_only_at(old db.pairings, (run_id, guide_id))
  claim if (old db.pairings).row((run_id, guide_id)) is some(pairing) {
    has_told_partner(db, person_id, (run_id, guide_id), pairing, reason, tx.now)
      and (person_id == tx.user_id or has_heard_of_disabling(db, person_id, run_id, tx.now))
  }

  // What anyone else has been told of this person's other pairings still stands.
  claim every other_id: Text, other_run_id: Text {
    if other_id != person_id
        and has_heard(old db, other_id, person_id, other_run_id, reason, tx.now) {
      has_heard(db, other_id, person_id, other_run_id, reason, tx.now)
    }
  }

  claim every other_run_id: Text {
    if person_id != tx.user_id and has_heard_of_disabling(old db, person_id, other_run_id, tx.now) {
      has_heard_of_disabling(db, person_id, other_run_id, tx.now)
    }
  }

  pairing = db.pairings.get((run_id, guide_id)) else return
  run = db.runs.get(run_id) else panic("a run is never removed")
  if pairing.runner_id == guide_id { panic("nobody guides themselves") }
  db.pairings.remove((run_id, guide_id))

  is_guide = person_id == guide_id
  partner_id = if is_guide { pairing.runner_id } else { Text(guide_id) }
  news = words_for(db.name_of(person_id), is_guide, run, reason)
  if person_id == tx.user_id {
    notices.withdraw(edit db, person_id, :pairing(run_id), tx.now)
  } else {
    notices.tell(
      edit db,
      edit tx,
      person_id,
      notices.of_pairing(run_id, run, words_for_leaver(run)),
    )
  }

  notices.tell(edit db, edit tx, partner_id, notices.of_pairing(run_id, run, news))
  prove has_heard(db, partner_id, person_id, run_id, reason, tx.now)
  mail_if_disabled(db, edit tx, partner_id, [run_id])
}

// Their notices wait until they're enabled, and by then they may have turned up.
fn mail_if_disabled(db: State, edit tx: Tx, person_id: Str, run_ids: List<Text>) {
  if not db.is_in_group(person_id) and not run_ids.is_empty() {
    notice_mail.queue_loss(edit tx, person_id, run_ids)
  }
}

fn words_for(name: Str, is_guide: Bool, run: Run, reason: Reason) -> Text {
  (when, why) = (run.details.when(), "{name} {reason_in_words(reason, is_guide)}.")
  if is_guide {
    "{name} can no longer guide you on {when}. {why} Please choose another guide."
  } else {
    "{name} no longer needs you as their guide on {when}. {why}"
  }
}

table reason_in_words(reason: Reason, is_guide: Bool) -> Str {
  :pulled_out     | _     => "has pulled out of this run"
  :changed_guide  | _     => "has chosen to change guide"
  :changed_effort | true  => "has changed their limits"
  :changed_effort | false => "has changed their pace or distance"
  :stepped_back   | true  => "isn't guiding at present"
  :stepped_back   | false => "isn't running at present"
}

// That's the only time that a pairing is ended on someone's behalf.
fn words_for_leaver(run: Run) -> Text {
  "Your pairing on {run.details.when()} ended when your account was disabled."
}

// Whether the hearer has a current notice that this person has left their pair on that run, with a
// reason.
pub fn was_told(db: State, hearer_id: Str, person_id: Str, run_id: Str, now: Moment) -> Bool {
  // The rules' proofs are much quicker with these spelled out than with `any reason`.
  claim result
    == (has_heard(db, hearer_id, person_id, run_id, :pulled_out, now)
      or has_heard(db, hearer_id, person_id, run_id, :changed_guide, now)
      or has_heard(db, hearer_id, person_id, run_id, :changed_effort, now)
      or has_heard(db, hearer_id, person_id, run_id, :stepped_back, now))

  (name, run) = (db.name_of(person_id), db.runs.get(run_id) else return false)
  for (key, notice) in db.notices.all().under(hearer_id).to_list() {
    prove key.0 == hearer_id and db.notices.row(key) == notice
    if Reason.all.any(reason => is_news_of(notice, name, run_id, run, reason, now)) { return true }
  }

  false
}

pub fn was_told_of_disabling(db: State, person_id: Str, run_id: Str, now: Moment) -> Bool {
  claim result == has_heard_of_disabling(db, person_id, run_id, now)

  run = db.runs.get(run_id) else return false
  for (key, notice) in db.notices.all().under(person_id).to_list() {
    prove key.0 == person_id and db.notices.row(key) == notice
    if is_news_of_disabling(notice, run_id, run, now) { return true }
  }

  false
}

// Each pairing that has gone was left by the user, or by someone who is no longer in the group, and
// the other of the pair has been told a true reason.
pub spec fn says_why(before: State, after: State, user_id: Str, now: Moment) -> Bool {
  every key: (Text, Text) {
    if before.pairings.row(key) is some(pairing) and after.pairings.row(key) is none {
      any reason: Reason {
        any leaver_id in [key.1, pairing.runner_id] {
          (leaver_id == user_id or not after.is_in_group(leaver_id))
            and terms.is_true_reason(before, after, key.0, leaver_id, reason)
            and has_told_partner(after, leaver_id, key, pairing, reason, now)
        }
      }
    }
  }
}

fn is_news_of_disabling(notice: Notice, run_id: Str, run: Run, now: Moment) -> Bool {
  notice.topic == :pairing(run_id)
    and notices.is_shown(notice, now)
    and notice.text == words_for_leaver(run)
}

fn is_news_of(
  notice: Notice,
  name: Str,
  run_id: Str,
  run: Run,
  reason: Reason,
  now: Moment,
) -> Bool {
  notice.topic == :pairing(run_id)
    and notices.is_shown(notice, now)
    and (notice.text == words_for(name, true, run, reason)
      or notice.text == words_for(name, false, run, reason))
}

spec fn has_heard(
  db: State,
  hearer_id: Str,
  person_id: Str,
  run_id: Str,
  reason: Reason,
  now: Moment,
) -> Bool {
  run = db.runs.row(run_id) else return false
  any key: (Text, Text) {
    key.0 == hearer_id
      and db.notices.row(key) is some(notice)
      and is_news_of(notice, db.name_of(person_id), run_id, run, reason, now)
  }
}

spec fn has_heard_of_disabling(db: State, person_id: Str, run_id: Str, now: Moment) -> Bool {
  run = db.runs.row(run_id) else return false
  any key: (Text, Text) {
    key.0 == person_id
      and db.notices.row(key) is some(notice)
      and is_news_of_disabling(notice, run_id, run, now)
  }
}

spec fn has_told_partner(
  db: State,
  person_id: Str,
  key: (Text, Text),
  pairing: Pairing,
  reason: Reason,
  now: Moment,
) -> Bool {
  (runner_id, guide_id) = (pairing.runner_id, key.1)
  runner_id != guide_id
    and ((person_id == guide_id and has_heard(db, runner_id, guide_id, key.0, reason, now))
      or (person_id == runner_id and has_heard(db, guide_id, runner_id, key.0, reason, now)))
}
