// The guides that a runner is happy to run with.
import calls
import server/backend { Now, Tx, User }
import server/private_rows { Private }
import ../share/effort { Effort }
import ./access { Runner }
import ./bookings { Booking }
import ./endings
import ./state { GuideList, State }
import ./terms
import ./ties { Tie }

pub data BookedRun { id: Text, when: Text }

// `booked` has the runs to come that the runner has confirmed them for, with the earliest first.
pub data ListedGuide { tie: Tie, limits: Effort, is_listed: Bool, booked: List<BookedRun> }

// Someone on the list who is disabled, or has become a runner. This doesn't say which.
pub data AbsentGuide { key id: Text, name: Text }

pub data Directory { effort: Effort, guides: List<ListedGuide>, absent: List<AbsentGuide> }

spec fn Directory.shows_as_listed(self, id: Str) -> Bool {
  @absent.any(it => it.id == id)
    or any guide in @guides { guide.tie.guide_id == id and guide.is_listed }
}

// Every guide in the group, whether or not they're on this runner's list, and anyone else who is on
// it.
export query directory(user: User, db: State, now: Now) -> Directory {
  // Nobody can be on a runner's list without her seeing it.
  claim if succeeds {
    every id: Text {
      result.shows_as_listed(id) == terms.list_of(db, user.id).has(id)
    }
  }

  runner = access.runner(db, user)
  listed = access.own_list(db, runner)
  booked = bookings.coming(db, runner.id, now)
  limits = access.guides(db, runner)
  guides = ties.of_runner(db, runner.id, limits.keys(), now).map(tie => ListedGuide {
    tie,
    limits: limits.get(tie.guide_id) else panic("each tie is for one of these"),
    is_listed: listed.has(tie.guide_id),
    booked: booked
      .filter(booking => booking.guide_id == tie.guide_id)
      .map(booking => BookedRun { id: booking.run_id, when: booking.run.details.when() }),
  })

  absent =
    listed.filter(id => not limits.has(id)).map(id => AbsentGuide { id, name: db.name_of(id) })
  Directory { effort: runner.effort, guides, absent }
}

// This changes one guide, so that a screen that's out of date can't undo any other change.
// `agreed_run_ids` are the runs on which the runner has agreed to end her pairing with him.
export mutation set_listed(
  user: User,
  edit db: State,
  edit tx: Tx,
  guide_id: Text,
  is_listed: Bool,
  agreed_run_ids: List<Text> = [],
) {
  // No pairing ends but those that she agreed to end.
  claim every key: (Text, Text) {
    if succeeds and (old db.pairings).row(key) is not none and db.pairings.row(key) is none {
      key.1 == guide_id and agreed_run_ids.has(key.0)
    }
  }

  claim if succeeds {
    every id: Text {
      terms.list_of(db, user.id).has(id)
        == if id == guide_id { is_listed } else { terms.list_of(old db, user.id).has(id) }
    }
  }

  // Taking a guide off turns him down, and only listing him undoes that.
  claim if succeeds {
    every id: Text {
      was_turned_down = terms.turned_down_by(old db, user.id).has(id)
      terms.turned_down_by(db, user.id).has(id)
        == if id == guide_id {
          not is_listed and (was_turned_down or terms.list_of(old db, user.id).has(id))
        } else {
          was_turned_down
        }
    }
  }

  runner = access.runner(db, user)
  if is_listed and db.effort_as(:guide, guide_id) is none {
    fail calls.not_found("They aren't one of the group's guides now.")
  }

  if is_listed or access.own_list(db, runner).has(guide_id) {
    list_or_turn_down(edit db, runner, guide_id, is_listed)
  }

  if not is_listed {
    booked = bookings.coming(db, runner.id, tx.now).filter(it => it.guide_id == guide_id)
    check_agreed(db.name_of(guide_id), booked, agreed_run_ids)
    endings.end_all(edit db, edit tx, runner.id, booked, :changed_guide)
  }
}

// Her screen may be old, so she may not know of all of these pairings.
fn check_agreed(name: Str, booked: [Booking], agreed_run_ids: [Text]) {
  unagreed = booked.first_where(booking => not agreed_run_ids.has(booking.run_id)) else return
  fail calls.invalid(
    "{name} is still on your list, because you've confirmed them for {unagreed.run.details.when()}. To end that pairing, take them off again."
  )
}

pub fn list_or_turn_down(edit db: State, runner: Runner, guide_id: Str, is_listed: Bool) {
  claim db.guide_lists.differs_only_at(old db.guide_lists, runner.id)
  claim db.guide_lists.row(runner.id)?.owner == runner.id
  claim if is_listed { terms.list_of(db, runner.id).last() == guide_id }
  claim if terms.lists_have_no_repeats(old db) { terms.lists_have_no_repeats(db) }
  claim every id: Text {
    terms.list_of(db, runner.id).has(id)
      == if id == guide_id { is_listed } else { terms.list_of(old db, runner.id).has(id) }
  }

  claim every id: Text {
    terms.turned_down_by(db, runner.id).has(id)
      == if id == guide_id {
        not is_listed
      } else {
        terms.turned_down_by(old db, runner.id).has(id)
      }
  }

  guide_ids = edited(access.own_list(db, runner), guide_id, is_listed)
  turned_down = edited(access.own_turned_down(db, runner), guide_id, not is_listed)
  db.guide_lists.put(runner.id, Private(runner.id, GuideList { guide_ids, turned_down }))
}

fn edited(guide_ids: [Text], guide_id: Str, is_listed: Bool) -> List<Text> {
  claim every id: Text {
    result.has(id) == if id == guide_id { is_listed } else { guide_ids.has(id) }
  }

  claim if guide_ids.all_distinct(id => id) { result.all_distinct(id => id) }

  var others = guide_ids.filter(id => id != guide_id)
  if is_listed { others.push(guide_id) }
  others
}
