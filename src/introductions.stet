// A captain introduces a guide to a runner who needs one, and the runner answers.
import calls
import server/backend { Now, Staff, Tx, User }
import ../share/effort { Effort }
import ./access { Runner }
import ./availability { FreeGuide }
import ./guide_lists
import ./notices
import ./overlaps { Slot }
import ./pairings
import ./state { Introduction, State }
import ./terms

type Obstacle = needs_nobody | not_free(availability.Obstacle) | listed | turned_down

// Returns none if the guide can be introduced to the runner.
fn obstacle(db: State, slot: Slot, guide_id: Str, runner_id: Str, now: Moment) -> Obstacle? {
  proved require slot.is_right(db, now)
  claim (result is none) == terms.qualifies(db, slot.run_id, guide_id, runner_id, now)

  effort = db.effort_as(:runner, runner_id) else return :needs_nobody
  if not availability.needs_guide(db, slot.run_id, runner_id, now) { return :needs_nobody }
  if availability.of_guide(db, slot, guide_id, effort) is :not_free(why) { return :not_free(why) }
  if access.has_listed(db, runner_id, guide_id) { return :listed }
  if access.has_turned_down(db, runner_id, guide_id) { :turned_down } else { none }
}

fn Obstacle.in_words(self, guide: Str, runner: Str) -> Text {
  match self {
    :needs_nobody => "{runner} doesn't need a guide on this run."
    :not_free(:not_coming) => "{guide} isn't coming to this run."
    :not_free(:cannot_match) => "{guide} isn't a guide who can match {runner}."
    :not_free(:taken) => "{guide} is already paired on this run, or less than an hour from it."
    :listed => "{guide} is already on {runner}'s list."
    :turned_down => "{runner} has turned {guide} down."
  }
}

// The guides who can be introduced to that runner, by name.
export query candidates(
  _: Staff,
  db: State,
  now: Now,
  run_id: Text,
  runner_id: Text,
) -> List<FreeGuide> {
  slot = overlaps.slot_of(db, run_id, now)
  ids = db.who_is_coming(run_id).filter(id => obstacle(db, slot, id, runner_id, now) is none)
  guides = ids.map(id => FreeGuide { id, name: db.name_of(id), limits: limits_of(db, id) })
  guides.sorted_by(guide => guide.name[..])
}

fn limits_of(db: State, guide_id: Str) -> Effort {
  db.effort_as(:guide, guide_id) else panic("only a guide in the group can be introduced")
}

export mutation introduce(
  staff: Staff,
  edit db: State,
  edit tx: Tx,
  run_id: Text,
  runner_id: Text,
  guide_id: Text,
) {
  spec is_spoken_for = any key: (Text, Text) {
    key.0 == run_id and key.1 != runner_id and (old db.introductions).row(key)?.guide_id == guide_id
  }

  claim succeeds
    == (terms.qualifies(old db, run_id, guide_id, runner_id, tx.now) and not is_spoken_for)
  claim if succeeds { terms.is_introduced(db, run_id, guide_id, runner_id, tx.now) }

  // The rules on the saved data wouldn't say this of a captain who is the runner herself.
  claim identical(db.guide_lists, old db.guide_lists) and identical(db.pairings, old db.pairings)

  run = access.run_for_captain(db, staff, run_id)
  guide = db.name_of(guide_id)
  slot = overlaps.slot_of(db, run_id, tx.now)
  if obstacle(db, slot, guide_id, runner_id, tx.now) is some(found) {
    fail calls.invalid(found.in_words(guide, db.name_of(runner_id)))
  }

  for ((_, other_id), other) in db.introductions.all().under(run_id).to_list() {
    if other.guide_id == guide_id and other_id != runner_id {
      fail calls.invalid(
        "{guide} is already being introduced to {db.name_of(other_id)} on this run."
      )
    }
  }

  introduction = Introduction { guide_id, captain_id: staff.id }
  if db.introductions.get((run_id, runner_id)) == introduction { return }
  db.introductions.put((run_id, runner_id), introduction)
  text =
    "{db.name_of(staff.id)} has introduced {guide}, who could guide you on {run.details.when()}."
  notices.tell(edit db, edit tx, runner_id, notices.about(:introduction(run_id), run, text))
}

// There's no card, since the two aren't a pair.
pub data IntroducedGuide { id: Text, name: Text, limits: Effort, captain: Text }

pub fn shown_to(db: State, runner: Runner, run_id: Str) -> IntroducedGuide? {
  Introduction { guide_id, captain_id } = try db.introductions.get((run_id, runner.id))
  IntroducedGuide {
    id: guide_id,
    name: db.name_of(guide_id),
    limits: limits_of(db, guide_id),
    captain: db.name_of(captain_id),
  }
}

// After either answer the guide no longer qualifies, so `follow_change` ends the introduction.
export mutation accept(user: User, edit db: State, edit tx: Tx, run_id: Text, guide_id: Text) {
  claim succeeds == terms.is_introduced(old db, run_id, guide_id, user.id, tx.now)
  claim if succeeds {
    terms.list_of(db, user.id).last() == guide_id
      and db.pairings.row((run_id, guide_id))?.runner_id == user.id
  }

  runner = access.runner(db, user)
  check_stands(db, runner, run_id, guide_id, tx.now)
  guide_lists.list_or_turn_down(edit db, runner, guide_id, true)
  proof keeps_taken(old db, db, tx.now)
  pairings.confirm(user, edit db, edit tx, run_id, guide_id)
}

export mutation decline(user: User, edit db: State, edit tx: Tx, run_id: Text, guide_id: Text) {
  claim succeeds == terms.is_introduced(old db, run_id, guide_id, user.id, tx.now)
  claim if succeeds { terms.turned_down_by(db, user.id).has(guide_id) }
  claim identical(db.pairings, old db.pairings) and every id: Text {
    terms.list_of(db, user.id).has(id) == terms.list_of(old db, user.id).has(id)
  }

  runner = access.runner(db, user)
  check_stands(db, runner, run_id, guide_id, tx.now)
  guide_lists.list_or_turn_down(edit db, runner, guide_id, false)
}

// An answer names the guide, so that one from an old screen can't land on his replacement.
fn check_stands(db: State, runner: Runner, run_id: Str, guide_id: Str, now: Moment) {
  _ = access.open_run(db, runner.member, run_id, now)
  if db.introductions.get((run_id, runner.id))?.guide_id != guide_id
      or obstacle(db, overlaps.slot_of(db, run_id, now), guide_id, runner.id, now) is not none {
    fail calls.invalid("That introduction has ended.")
  }
}

// This runs after every change.
pub fn follow_change(edit db: State, now: Moment) {
  claim terms.introductions_hold(db, now) and terms.keeps_news(old db, db, now)
  claim every key: (Text, Text) {
    db.introductions.row(key) is none
      or identical(db.introductions.row(key), (old db.introductions).row(key))
  }

  ended = db.introductions.all().keys().filter(key => has_ended(db, key, now))
  prove every key: (Text, Text) {
    if db.introductions.row(key) is some(it) and not ended.has(key) {
      terms.qualifies(db, key.0, it.guide_id, key.1, now)
    }
  }

  for done, key in ended {
    invariant terms.keeps_news(old db, db, now)
    invariant every other: (Text, Text) {
      if ended[..done].has(other) {
        db.introductions.row(other) is none
      } else {
        identical(db.introductions.row(other), (old db.introductions).row(other))
      }
    }

    (run_id, runner_id) = key
    db.introductions.remove(key)
    notices.withdraw(edit db, runner_id, :introduction(run_id), now)
  }

  proof keeps_taken(old db, db, now)
}

fn has_ended(db: State, key: (Text, Text), now: Moment) -> Bool {
  claim result
    == (db.introductions.row(key) is some(saved)
      and not terms.qualifies(db, key.0, saved.guide_id, key.1, now))

  db.introductions.get(key) is some(it)
    and obstacle(db, overlaps.slot_of(db, key.0, now), it.guide_id, key.1, now) is not none
}

proof fn keeps_taken(before: State, after: State, now: Moment) {
  require identical(before.runs, after.runs) and identical(before.pairings, after.pairings)
  claim every run_id: Text, id: Text {
    terms.is_taken(after, run_id, id, now) == terms.is_taken(before, run_id, id, now)
  }
}
