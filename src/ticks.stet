// Runners and guides tick the runs that they can come to.
import calls
import server/backend { Tx, User }
import ./access
import ./endings
import ./notices
import ./state { Mark, Run, State }
import ./terms

// `agreed_partner_id` is the partner whom this person was asked about, and has agreed to leave.
export mutation set(
  user: User,
  edit db: State,
  edit tx: Tx,
  run_id: Text,
  is_coming: Bool,
  agreed_partner_id: Text? = none,
) {
  spec has_agreed = every id: Text {
    if terms.are_partners(old db, run_id, user.id, id, (old tx).now) { agreed_partner_id == id }
  }

  // Someone who can't come is able to say so, once they've agreed to leave any partner, and then
  // isn't anyone's guide on that run.
  claim if not is_coming
      and has_agreed
      and (old db).is_in_group(user.id)
      and terms.is_open(old db, run_id, tx.now) {
    succeeds
      and not terms.has_ticked(db, run_id, user.id)
      and db.pairings.row((run_id, user.id)) is none
  }

  // No pairing ends but the one that they agreed to end.
  claim every key: (Text, Text) {
    if succeeds and (old db.pairings).row(key) is some(pairing) and db.pairings.row(key) is none {
      partner_id = if key.1 == user.id { pairing.runner_id } else { key.1 }
      key.0 == run_id and agreed_partner_id == partner_id
    }
  }

  claim if succeeds and terms.coming_pairings_hold(old db, tx.now) {
    terms.coming_pairings_hold(db, tx.now)
  }

  member = access.member(db, user)
  run = access.open_run(db, member, run_id, tx.now)
  if not is_coming {
    check_agreed(db, run, db.guide_of(run_id, user.id), agreed_partner_id)
    check_agreed(db, run, db.pairings.get((run_id, user.id))?.runner_id, agreed_partner_id)
    if db.is_coming(run_id, user.id) { db.unticks.put((run_id, user.id), Mark {}) }
    db.ticks.remove((run_id, user.id))
    return endings.end_on_run(edit db, edit tx, user.id, run_id, :pulled_out)
  }

  if access.own_profile(db, user) is none {
    fail calls.invalid("Fill in your profile first, so that we know whether you run or guide.")
  }

  add(edit db, run_id, user.id, tx.now)
}

// Their screen may be old, or their call slow, so they may not know that they have this partner.
fn check_agreed(db: State, run: Run, partner_id: Text?, agreed_partner_id: Text?) {
  if partner_id is some(id) and agreed_partner_id != id {
    fail calls.invalid(
      "You're still going on {run.details.when()}, because you're paired with {db.name_of(id)}. To end that pairing, press “I can't make it”."
    )
  }
}

pub fn add(edit db: State, run_id: Str, person_id: Str, now: Moment) {
  db.ticks.put((run_id, person_id), Mark {})
  notices.withdraw(edit db, person_id, :guide_wanted(run_id), now)
}
