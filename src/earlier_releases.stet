// What only serves the data and the waiting mail of an earlier release. A server may be upgraded
// from any of them, so this has to keep working.
import server/jobs
import server/rules
import ./notice_mail { Letter, Loss, NoticeKey }
import ./notices
import ./state { database }

// A job in the outbox was once just a notice's key.
pub fn read_letter(saved: jobs.SavedJson) -> Letter { :notice(saved.read<NoticeKey>()) }

// Mail to someone who is disabled once had this queue of its own.
data Losses {}

Losses is jobs.Queue {
  name = "losses"
  Value = Loss
}

// Moves what's left in that queue to the outbox, until the server stops.
pub fn forward_losses() {
  Losses {}.run(
    database,
    :exact,
    _ => (),
    (_, tx, loss, _) => {
      notice_mail.queue_loss(edit tx, loss.person_id, loss.run_ids)
    },
  )
}

// Captains' notices of a request once stayed after it had ended. This runs as the server starts.
pub fn withdraw_leftovers() {
  saved = database.state()
  if saved.notices.all().values().any(notice => notices.has_outlived_request(saved, notice)) {
    database.change(rules.no_caller(), (db, _) => notices.withdraw_ended_requests(edit db))
  }
}
