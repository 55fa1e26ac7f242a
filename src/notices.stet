// Tells people what others have done to their plans. Only this file changes a notice, and it goes
// through a notice's life in order:
// 1. It's told, in place of any earlier one on its topic, and its mail is queued.
// 2. It's shown, and mailed, until it expires or its reader dismisses it.
// 3. It follows its run if that moves, and goes if that's canceled.
// 4. It's withdrawn if it stops being true. One that has expired is only hidden, until its reader
//    is next told of something or has a notice withdrawn.
import server/backend { Now, Tx, User }
import ./access
import ./notice_mail
import ./state { Notice, Run, State, Topic }

// ## Telling

pub fn about(take topic: Topic, run: Run, text: Str) -> Notice {
  Notice { topic, text, expires: run.closing_time() }
}

pub fn of_pairing(run_id: Str, run: Run, text: Str) -> Notice { about(:pairing(run_id), run, text) }

// This takes the place of any earlier notice on the topic, so nobody has to work out which of two
// is still true.
pub fn tell(edit db: State, edit tx: Tx, person_id: Str, take notice: Notice) {
  claim any key: (Text, Text) {
    key.0 == person_id
      and db.notices.row(key) is some(saved)
      and saved == Notice { ..notice, is_correction: saved.is_correction }
  }

  claim every key: (Text, Text) {
    if (old db.notices).row(key) is some(earlier)
        and tx.now < earlier.expires
        and (key.0 != person_id or earlier.topic != notice.topic) {
      db.notices.row(key) == earlier
    }
  }

  is_correction = follows_news(db, person_id, notice.topic)
  save(edit db, edit tx, person_id, Notice { ..notice, is_correction })
}

// News of a run or its pairing is a correction if the person has had other news of either.
fn follows_news(db: State, person_id: Str, topic: Topic) -> Bool {
  topic is :run(id) | :pairing(id)
    and db.notices.all()
      .under(person_id)
      .values()
      .any(it => it.topic == :run(id) or it.topic == :pairing(id))
}

fn save(edit db: State, edit tx: Tx, person_id: Str, take notice: Notice) {
  withdraw(edit db, person_id, notice.topic, tx.now)
  id = tx.new_id()
  db.notices.insert((person_id, id), notice)
  if db.is_in_group(person_id) { notice_mail.queue(edit tx, person_id, id) }
}

// No notice is mailed to someone who is disabled, so this is for when they come back.
pub fn mail_all(db: State, edit tx: Tx, person_id: Str) {
  for key in db.notices.all().under(person_id).keys() {
    notice_mail.queue(edit tx, person_id, key.1)
  }
}

// ## Showing, mailing and dismissing

pub fn is_shown(notice: Notice, now: Moment) -> Bool {
  now < notice.expires and not notice.is_dismissed
}

// Someone who has dismissed a notice needs no mail of it, unless it's a correction. Otherwise
// their last mail could be the news that it corrects.
pub fn is_worth_mailing(notice: Notice, now: Moment) -> Bool {
  now < notice.expires and (notice.is_correction or not notice.is_dismissed)
}

pub data ShownNotice { key id: Text, text: Text }

// The newest is first.
export query mine(user: User, db: State, now: Now) -> List<ShownNotice> {
  current = access.own_notices(db, user).filter(((_, notice)) => is_shown(notice, now))
  current.reversed().map(((id, notice)) => ShownNotice { id, text: notice.text })
}

// The notice is kept, since it may be a correction that's still to be mailed, or make the next
// news one.
export mutation dismiss(user: User, edit db: State, id: Text) {
  _ = db.notices.update((user.id, id), notice => { notice.is_dismissed = true })
}

// ## When a run moves or is canceled

// Tells everyone who has ticked the run, apart from the captain who changed it. That includes
// anyone who is disabled, since their tick comes back with them.
pub fn tell_of_run(edit db: State, edit tx: Tx, run_id: Str, was: Run, run: Run, text: Str) {
  // Both loops go by the notices that people had before the change. So the new ones aren't taken
  // for old news, and old news that goes still makes them corrections, whichever comes first.
  before = copy db
  notice = about(:run(run_id), run, text)
  for (_, person_id) in before.ticks.all().under(run_id).keys() {
    if person_id != tx.user_id {
      is_correction = follows_news(before, person_id, notice.topic)
      save(edit db, edit tx, person_id, Notice { ..notice, is_correction })
    }
  }

  // These are everyone's, since someone who has unticked the run may still have a notice of it.
  for row in before.notices.all() {
    if row.value().topic.is_about(run_id) { bring_up_to_date(edit db, row.key(), was, run) }
  }
}

// Earlier news of a move is no longer true, and nor is anything about a run that's canceled.
fn bring_up_to_date(edit db: State, key: (Text, Text), was: Run, run: Run) {
  notice = db.notices.get(key) else return  // New news may have taken its place.
  if run.status is :planned and notice.topic is not :run(_) {
    // Only a notice's words are saved, and its names and its reason have to stay as they were
    // written, so it can't be worded afresh. Each of these gives its run's time by `when`, and none
    // gives a place, so this is all that a move changes.
    text = notice.text.replace(was.details.when(), run.details.when())
    db.notices.put(key, Notice { ..notice, text, expires: run.closing_time() })
  } else {
    db.notices.remove(key)
  }
}

// ## Withdrawing
// A mail that's still to be sent goes with its notice.

// Removes the person's notice on a topic, along with any that have expired.
pub fn withdraw(edit db: State, person_id: Str, topic: Topic, now: Moment) {
  claim every key: (Text, Text) {
    if (old db.notices).row(key) is some(notice)
        and now < notice.expires
        and (key.0 != person_id or notice.topic != topic) {
      db.notices.row(key) == notice
    }
  }

  withdraw_where(edit db, person_id, notice => notice.topic == topic or notice.expires <= now)
}

// For someone who is no longer a captain, and so mustn't be told who has asked for a guide.
pub fn withdraw_requests(edit db: State, person_id: Str) {
  withdraw_where(edit db, person_id, notice => notice.topic is :request(_, _))
}

fn withdraw_where(edit db: State, person_id: Str, is_withdrawn: fn(Notice) -> Bool) {
  for (key, notice) in db.notices.all().under(person_id).to_list() {
    if is_withdrawn(notice) { db.notices.remove(key) }
  }
}

// This looks at everyone's notices, since a captain who is disabled keeps theirs.
pub fn withdraw_ended_requests(edit db: State) {
  claim every key: (Text, Text) {
    if (old db.notices).row(key) is some(notice) {
      db.notices.row(key) == if has_outlived_request(old db, notice) { none } else { some(notice) }
    }
  }

  for (key, notice) in db.notices.all().to_list() {
    if has_outlived_request(db, notice) { db.notices.remove(key) }
  }
}

pub fn has_outlived_request(db: State, notice: Notice) -> Bool {
  notice.topic is :request(run_id, runner_id) and not db.requests.has((run_id, runner_id))
}
