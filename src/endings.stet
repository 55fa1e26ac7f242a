// Ends a pairing, at someone's wish or because it no longer holds. ending_news.stet has the words
// that the pair are told.
import server/backend { Tx }
import ./bookings { Booking }
import ./ending_news { News, Reason }
import ./ending_specs
import ./notice_mail
import ./notices
import ./state { State }

// Ends any pairing that this person is in on that run, whichever side of it they're on.
pub fn end_on_run(edit db: State, edit tx: Tx, person_id: Str, run_id: Str, reason: Reason) {
  proved require db.runs.row(run_id) is some(run) and run.is_open(tx.now)

  if db.guide_of(run_id, person_id) is some(guide_id) {
    end(edit db, edit tx, person_id, run_id, guide_id, reason)
  }

  end(edit db, edit tx, person_id, run_id, person_id, reason)
}

pub fn end_all(edit db: State, edit tx: Tx, person_id: Str, ending: [Booking], reason: Reason) {
  proved require every booking in ending {
    booking.is_saved_in(db)
      and booking.run.is_open(tx.now)
      and (booking.runner_id == person_id or booking.guide_id == person_id)
  }

  claim ending_specs.has_ended(old db, db, person_id, ending, reason, tx.user_id, tx.now)

  for done, booking in ending {
    invariant ending_specs.has_ended(
      old db,
      db,
      person_id,
      ending[..done],
      reason,
      tx.user_id,
      tx.now,
    )

    end(edit db, edit tx, person_id, booking.run_id, booking.guide_id, reason)
  }

  mail_if_disabled(db, edit tx, person_id, ending.map(booking => copy booking.run_id))
}

// Ends the guide's pairing on that run, if they have one, and tells this person's partner in it.
fn end(edit db: State, edit tx: Tx, person_id: Str, run_id: Str, guide_id: Str, reason: Reason) {
  proved require db.runs.row(run_id) is some(run) and run.is_open(tx.now)
  proved require if db.pairings.row((run_id, guide_id)) is some(pairing) {
    person_id == guide_id or person_id == pairing.runner_id
  }

  claim db.pairings.row((run_id, guide_id)) is none
  claim db.pairings.differs_only_at(old db.pairings, (run_id, guide_id))
  claim if (old db.pairings).row((run_id, guide_id)) is some(pairing) {
    ending_specs.partner_has_heard(db, person_id, (run_id, guide_id), pairing, reason, tx.now)
      and (person_id == tx.user_id
        or ending_specs.has_heard(db, person_id, run_id, :own_account_disabled, tx.now))
  }

  // What anyone else has been told of this person's other pairings still stands.
  spec leaving = News.partner_left(person_id, reason)
  claim every other_id: Text, other_run_id: Text {
    if other_id != person_id
        and ending_specs.has_heard(old db, other_id, other_run_id, leaving, tx.now) {
      ending_specs.has_heard(db, other_id, other_run_id, leaving, tx.now)
    }
  }

  claim every other_run_id: Text {
    if person_id != tx.user_id
        and ending_specs.has_heard(old db, person_id, other_run_id, :own_account_disabled, tx.now) {
      ending_specs.has_heard(db, person_id, other_run_id, :own_account_disabled, tx.now)
    }
  }

  pairing = db.pairings.get((run_id, guide_id)) else return
  run = db.runs.get(run_id) else panic("a run is never removed")
  if pairing.runner_id == guide_id { panic("nobody guides themselves") }
  db.pairings.remove((run_id, guide_id))

  is_guide = person_id == guide_id
  partner_id = if is_guide { pairing.runner_id } else { Text(guide_id) }
  news = ending_news.words_for_partner(db.name_of(person_id), is_guide, run, reason)
  if person_id == tx.user_id {
    notices.withdraw(edit db, person_id, :pairing(run_id), tx.now)
  } else {
    own_news = ending_news.words_for_disabled(run)
    notices.tell(edit db, edit tx, person_id, notices.of_pairing(run_id, run, own_news))
  }

  notices.tell(edit db, edit tx, partner_id, notices.of_pairing(run_id, run, news))
  prove ending_specs.has_heard(db, partner_id, run_id, leaving, tx.now)
  mail_if_disabled(db, edit tx, partner_id, [run_id])
}

// Their notices wait until they're enabled, and by then they may have turned up.
fn mail_if_disabled(db: State, edit tx: Tx, person_id: Str, run_ids: List<Text>) {
  if not db.is_in_group(person_id) and not run_ids.is_empty() {
    notice_mail.queue_loss(edit tx, person_id, run_ids)
  }
}
