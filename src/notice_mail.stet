// Emails each notice. A runner who doesn't open the app still has to hear that their guide isn't
// coming.
import error
import json { Json }
import smtp
import server/backend { Tx }
import server/jobs
import server/mail
import ./mail_settings { Mailer }
import ./state { database }

data NoticeKey { person_id: Text, id: Text }

NoticeKey is Json { is_saved = true }

data Outbox {}

Outbox is jobs.Queue {
  name = "notices"
  Value = NoticeKey
}

// The job is saved in the same change as the notice, so a crash can't lose one without the other.
pub fn queue(edit tx: Tx, person_id: Str, id: Str) {
  Outbox {}.add(edit tx, person_id, NoticeKey { person_id, id })
}

// Sends mail until the server stops. account_mail.stet logs what's wrong with the settings.
pub fn send_all() {
  (mailer, site_url) = (mail_settings.mailer(), mail_settings.site_url()) catch _ { return }
  Outbox {}.run_calls(database, :one_peer, job => send(mailer, site_url, job))
}

// The notice is read afresh at each try, so a mail that was held up never brings old news.
fn send(mailer: Mailer, site_url: Href, job: jobs.Job<NoticeKey>) {
  notice = database.state().notices.get((job.value.person_id, job.value.id)) else return
  member = database.members().get(job.value.person_id) else return
  if member.disabled or notice.expires <= Clock.now() { return }

  address = smtp.Address.parse_international(member.name)
    else fail jobs.give_up(error.other("a member's address can't be mailed"))
  message = smtp.Mail {
    sender: smtp.Mailbox { name: "More Than One Guide", address: mailer.sender },
    to: [smtp.Mailbox { name: "", address }],
    subject: subject_of(notice.topic),
    text: "{notice.text}\n\nYour runs: {site_url}\n",
  }

  jobs.require_sent(mail.try_send_smtp(mailer.relay, job.idempotency_key, message))
}

fn subject_of(topic: state.Topic) -> Text {
  match topic {
    :welcome => "You're in the running group"
    :run(_) => "A run that you're going to has changed"
    :pairing(_) => "News about your running partner"
  }
}
