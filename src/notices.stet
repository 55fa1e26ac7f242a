// Tells people what others have done to their plans.
import server/backend { Now, Tx, User }
import ./access
import ./notice_mail
import ./state { Notice, Run, State, Topic }

pub data ShownNotice { key id: Text, text: Text }

// The newest is first.
export query mine(user: User, db: State, now: Now) -> List<ShownNotice> {
  current = access.own_notices(db, user).filter(((_, notice)) => notice.is_shown(now))
  current.reversed().map(((id, notice)) => ShownNotice { id, text: notice.text })
}

export mutation dismiss(user: User, edit db: State, id: Text) {
  _ = db.notices.update((user.id, id), notice => { notice.is_dismissed = true })
}

// This takes the place of any earlier notice on the topic, so nobody has to work out which of two
// is still true.
pub fn tell(edit db: State, edit tx: Tx, person_id: Str, take notice: Notice) {
  claim any key: (Text, Text) {
    key.0 == person_id
      and db.notices.row(key) is some(saved)
      and saved == Notice { ..notice, is_correction: saved.is_correction }
  }

  claim every key: (Text, Text) {
    if (old db.notices).row(key) is some(earlier)
        and tx.now < earlier.expires
        and (key.0 != person_id or earlier.topic != notice.topic) {
      db.notices.row(key) == earlier
    }
  }

  is_correction = follows_news(db, person_id, notice.topic)
  withdraw(edit db, person_id, notice.topic, tx.now)
  id = tx.new_id()
  db.notices.insert((person_id, id), Notice { ..notice, is_correction })
  if db.is_in_group(person_id) { notice_mail.queue(edit tx, person_id, id) }
}

fn follows_news(db: State, person_id: Str, topic: Topic) -> Bool {
  topic is :run(id) | :pairing(id)
    and db.notices.all()
      .under(person_id)
      .values()
      .any(it => it.topic == :run(id) or it.topic == :pairing(id))
}

// No notice is mailed to someone who is disabled, so this is for when they come back.
pub fn mail_all(db: State, edit tx: Tx, person_id: Str) {
  for key in db.notices.all().under(person_id).keys() {
    notice_mail.queue(edit tx, person_id, key.1)
  }
}

// Removes the person's notice on a topic, along with any that have expired.
pub fn withdraw(edit db: State, person_id: Str, topic: Topic, now: Moment) {
  claim every key: (Text, Text) {
    if (old db.notices).row(key) is some(notice)
        and now < notice.expires
        and (key.0 != person_id or notice.topic != topic) {
      db.notices.row(key) == notice
    }
  }

  for (key, notice) in db.notices.all().under(person_id).to_list() {
    if notice.topic == topic or notice.expires <= now { db.notices.remove(key) }
  }
}

pub fn about(take topic: Topic, run: Run, text: Str) -> Notice {
  Notice { topic, text, expires: run.closing_time() }
}

pub fn of_pairing(run_id: Str, run: Run, text: Str) -> Notice { about(:pairing(run_id), run, text) }

// Tells everyone who has ticked the run, apart from the captain who changed it. That includes
// anyone who is disabled, since their tick comes back with them.
pub fn tell_of_run(edit db: State, edit tx: Tx, run_id: Str, was: Run, run: Run, text: Str) {
  // These are everyone's, since someone who has unticked the run may still have a notice of it.
  earlier = db.notices.all().keys()
  notice = about(:run(run_id), run, text)
  for (_, person_id) in db.ticks.all().under(run_id).keys() {
    if person_id != tx.user_id { tell(edit db, edit tx, person_id, notice) }
  }

  // This comes last, since `tell` goes by what each person had been told.
  for key in earlier { bring_up_to_date(edit db, key, run_id, was, run) }
}

fn bring_up_to_date(edit db: State, key: (Text, Text), run_id: Str, was: Run, run: Run) {
  notice = db.notices.get(key) else return
  if not notice.topic.is_about(run_id) { return }
  if run.status is :planned and notice.topic is not :run(_) {
    text = notice.text.replace(was.details.when(), run.details.when())
    db.notices.put(key, Notice { ..notice, text, expires: run.closing_time() })
  } else {
    db.notices.remove(key)
  }
}
