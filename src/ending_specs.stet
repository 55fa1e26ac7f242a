// What it means to have been told of an ending, for the claims in endings.stet, rules.stet and
// state.stet. None of this runs. It's apart from terms.stet since it goes by the notices' words,
// which it shares with the code, and which are only tested.
import ./bookings { Booking }
import ./ending_news { News, Reason }
import ./state { Pairing, State }
import ./terms

pub spec fn has_heard(db: State, hearer_id: Str, run_id: Str, news: News, now: Moment) -> Bool {
  run = db.runs.row(run_id) else return false
  any key: (Text, Text) {
    key.0 == hearer_id
      and db.notices.row(key) is some(notice)
      and ending_news.gives(db, notice, news, run_id, run, now)
  }
}

// Whether the other of the pair has heard that this person has left it, and why.
pub spec fn partner_has_heard(
  db: State,
  person_id: Str,
  key: (Text, Text),
  pairing: Pairing,
  reason: Reason,
  now: Moment,
) -> Bool {
  (runner_id, guide_id) = (pairing.runner_id, key.1)
  runner_id != guide_id
    and ((person_id == guide_id
        and has_heard(db, runner_id, key.0, :partner_left(guide_id, reason), now))
      or (person_id == runner_id
        and has_heard(db, guide_id, key.0, :partner_left(runner_id, reason), now)))
}

// Just those pairings have gone, and this person's partner in each has been told why. This
// person has been told too, unless they ended it themselves.
pub spec fn has_ended(
  before: State,
  after: State,
  person_id: Str,
  ended: [Booking],
  reason: Reason,
  user_id: Str,
  now: Moment,
) -> Bool {
  every key: (Text, Text) {
    if ended.any(it => it.is_at(key)) {
      after.pairings.row(key) is none
        and before.pairings.row(key) is some(pairing)
        and partner_has_heard(after, person_id, key, pairing, reason, now)
        and (person_id == user_id or has_heard(after, person_id, key.0, :own_account_disabled, now))
    } else {
      after.pairings.row(key) == before.pairings.row(key)
    }
  }
}

// Each pairing that has gone was left by the user, or by someone who is no longer in the group, and
// the other of the pair has been told a true reason.
pub spec fn says_why(before: State, after: State, user_id: Str, now: Moment) -> Bool {
  every key: (Text, Text) {
    if before.pairings.row(key) is some(pairing) and after.pairings.row(key) is none {
      any reason: Reason {
        any leaver_id in [key.1, pairing.runner_id] {
          (leaver_id == user_id or not after.is_in_group(leaver_id))
            and terms.is_true_reason(before, after, key.0, leaver_id, reason)
            and partner_has_heard(after, leaver_id, key, pairing, reason, now)
        }
      }
    }
  }
}
