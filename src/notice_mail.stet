// Emails each notice. A runner who doesn't open the app still has to hear that their guide isn't
// coming.
import error
import json { Json }
import smtp
import tasks
import server/backend { Tx }
import server/jobs
import server/mail
import ./earlier_releases
import ./mail_settings { Mailer }
import ./notices
import ./state { database }

pub data NoticeKey { person_id: Text, id: Text }

NoticeKey is Json { is_saved = true }

// Someone who is disabled can't read their notices, but might still turn up for these runs.
pub data Loss { person_id: Text, run_ids: List<Text> }

Loss is Json { is_saved = true }

pub type Letter = notice(NoticeKey) | loss(Loss)

Letter is Json { is_saved = true }

// All of a person's mail is in this one queue, with them as its owner, so that it can take turns.
data Outbox {}

Outbox is jobs.Queue {
  name = "notices"
  Value = Letter

  fn read(saved: jobs.SavedJson) -> Letter {
    saved.read<Letter>() catch _ { earlier_releases.read_letter(saved) }
  }
}

// The job is saved in the same change as the notice, so a crash can't lose one without the other.
pub fn queue(edit tx: Tx, person_id: Str, id: Str) {
  Outbox {}.add(edit tx, person_id, :notice(NoticeKey { person_id, id }))
}

// Sends one mail about all of the runs.
pub fn queue_loss(edit tx: Tx, person_id: Str, run_ids: List<Text>) {
  Outbox {}.add(edit tx, person_id, :loss(Loss { person_id, run_ids }))
}

// Sends mail until the server stops. account_mail.stet logs what's wrong with the settings.
pub fn send_all() {
  (mailer, site_url) = (mail_settings.mailer(), mail_settings.site_url()) catch _ { return }

  // A person's next mail waits for the relay's answer to their last, so it can't overtake that.
  options = jobs.Options { max_concurrent_per_owner: 1 }
  _ = tasks.all(
    () => Outbox {}.run_calls(
      database,
      :one_peer,
      job => match job.value {
        :notice(notice) => send_notice(mailer, site_url, job.idempotency_key, notice)
        :loss(loss) => send_loss(mailer, job.idempotency_key, loss)
      },
      options: options,
    ),
    () => earlier_releases.forward_losses(),
  )
}

// The notice is read afresh at each try, so a mail that was held up never brings old news.
fn send_notice(mailer: Mailer, site_url: Href, key: Str, notice_key: NoticeKey) {
  NoticeKey { person_id, id } = notice_key
  notice = database.state().notices.get((person_id, id)) else return
  member = database.members().get(person_id) else return
  if not notices.is_worth_mailing(notice, Clock.now()) { return }
  if not member.disabled {
    text = "{notice.text}\n\nYour runs: {site_url}\n"
    send(mailer, key, member.name, subject_of(notice.topic), text)
  } else if notice.topic is :pairing(run_id) {
    // They've been disabled since this was queued, and it may be news of an ending.
    send_loss(mailer, key, Loss { person_id, run_ids: [run_id] })
  }
}

// This gives no partner or place, since they're no longer in the group. If they've been enabled
// since, they're mailed their notices instead.
fn send_loss(mailer: Mailer, key: Str, loss: Loss) {
  (db, now) = (database.state(), Clock.now())
  member = database.members().get(loss.person_id) else return
  unpaired = loss.run_ids.filter(id => not db.is_in_pair(id, loss.person_id))
  runs = unpaired.filter_map(id => db.runs.get(id)).filter(run => now < run.closing_time())
  if not member.disabled or runs.is_empty() { return }

  times = runs.map(run => run.details.when()).join(" or on ")
  text = "Your account is disabled, and you're no longer paired on {times}.\n"
  send(mailer, key, member.name, "You're no longer paired", text)
}

fn send(mailer: Mailer, key: Str, to: Str, subject: Str, text: Str) {
  address = smtp.Address.parse_international(to)
    else fail jobs.give_up(error.other("a member's address can't be mailed"))
  message = smtp.Mail {
    sender: smtp.Mailbox { name: "More Than One Guide", address: mailer.sender },
    to: [smtp.Mailbox { name: "", address }],
    subject,
    text,
  }

  jobs.require_sent(mail.try_send_smtp(mailer.relay, key, message))
}

fn subject_of(topic: state.Topic) -> Text {
  match topic {
    :welcome => "You're in the running group"
    :run(_) => "A run that you're going to has changed"
    :pairing(_) => "News about your running partner"
    :guide_wanted(_) => "A runner needs a guide"
    :request(_, _) => "A runner has asked for a guide"
    :guide_free(_) => "One of your guides is free"
    :introduction(_) => "A captain has introduced a guide"
  }
}
