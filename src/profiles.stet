// Whether someone runs or guides, and how fast and how far.
import calls { Edit }
import server/backend { Tx, User }
import ../share/effort { Effort }
import ./access
import ./bookings { Booking }
import ./ending_news { Reason }
import ./ending_specs
import ./endings
import ./state { Profile, Side, State }
import ./terms
import ./warnings

pub data OwnProfile { side: Side, effort: Effort }

fn own_profile(db: State, user: User) -> OwnProfile? {
  Profile { side, effort } = try access.own_profile(db, user)
  OwnProfile { side, effort }
}

export query mine(user: User, db: State) -> OwnProfile? {
  // The access test knows a leak by a name, and a profile has none in it.
  claim succeeds
    and (result?.side, result?.effort)
      == (db.profiles.row(user.id)?.side, db.profiles.row(user.id)?.effort)

  own_profile(db, user)
}

// A slip of the finger shouldn't cost anyone their guide, so a change that would end a pairing is
// refused with a warning. To agree, the person sends that warning back, so they're asked again if
// other runs are at stake by then.
export mutation save(
  user: User,
  edit db: State,
  edit tx: Tx,
  change: Edit<OwnProfile?>,
  agreed_to: Text? = none,
) -> OwnProfile? {
  typed = change.over(own_profile(db, user))
    else fail calls.invalid("Say whether you run or guide, and how fast and how far.")
  check_keeps_side(db, user.id, typed.side, tx.now)
  before = copy db
  db.profiles.put(user.id, Profile { side: typed.side, effort: typed.effort })

  coming = bookings.coming(db, user.id, tx.now)
  mismatched = coming.filter(booking => not db.can_guide(booking.guide_id, booking.runner_id))
  if not mismatched.is_empty() {
    warning = warning_of(mismatched)
    if agreed_to != warning { fail calls.invalid(warning).with_code("ends_pairings") }
  }

  has_switched = before.profiles.get(user.id)?.side != typed.side
  reason: Reason = if has_switched { :stepped_back } else { :changed_effort }
  endings.end_all(edit db, edit tx, user.id, mismatched, reason)
  warnings.follow_change(before, edit db, edit tx, user.id)

  // A warning leaves the news of those endings as it was.
  prove ending_specs.has_ended(before, db, user.id, mismatched, reason, user.id, tx.now)
  typed
}

// A pair outlasts the start of its run, so that it can be recorded, and both have to go on seeing
// it.
fn check_keeps_side(db: State, person_id: Str, side: Side, now: Moment) {
  claim if succeeds {
    every key: (Text, Text) {
      if db.pairings.row(key) is some(pairing)
          and terms.is_open(db, key.0, now)
          and not terms.is_to_come(db, key.0, now) {
        (key.1 != person_id or side is :guide)
          and (pairing.runner_id != person_id or side is :runner)
      }
    }
  }

  for booking in bookings.of_person(db, person_id) {
    other_side_id = if side is :guide { booking.runner_id[..] } else { booking.guide_id[..] }
    if other_side_id == person_id and booking.run.starts <= now and booking.run.is_open(now) {
      fail calls.invalid(
        "You're in a pair on {booking.run.details.when()}, which has started. Switch sides once that run is over, or pull out of it first."
      )
    }
  }
}

fn warning_of(mismatched: [Booking]) -> Text {
  runs = mismatched.map(booking => booking.run.details.when()).join(" and on ")
  "That would end your pairing on {runs}, since you'd no longer match. To go ahead, tick “End those pairings” and save again."
}
