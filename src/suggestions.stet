// Gathers what matching.stet needs from the store, and words its answer for the page.
import time
import ../share/effort { Effort }
import ./access
import ./availability
import ./bookings { Booking }
import ./matching { Candidate }
import ./overlaps { Slot }
import ./state { Run, State }
import ./terms

// `booked` is a pairing on an earlier run that hasn't been recorded yet.
pub type LastOuting = none_yet | ran(days_ago: Size) | booked(day: time.Date)

// A guide whom the runner could confirm.
pub data Offer { key id: Text, name: Text, limits: Effort, last_outing: LastOuting }

// The first offer is the suggestion. `listed` is the runner's list, which is private, so the caller
// gets it from access.stet.
pub fn offers(
  db: State,
  runner_id: Str,
  listed: [Text],
  run_id: Str,
  run: Run,
  now: Moment,
) -> List<Offer> {
  proved require listed == terms.list_of(db, runner_id)
  claim are_right(db, result, runner_id, run_id, run, now)

  effort = db.effort_as(:runner, runner_id) else return []
  slot = overlaps.slot_of(db, run_id, now)
  if slot.is_paired_nearby(db, runner_id) { return [] }
  history = history_before(db, runner_id, run)
  candidates = listed.filter_map(guide_id => candidate(db, slot, guide_id, effort, history))
  ranked = matching.rank(candidates)
  prove every id in listed {
    if terms.is_on_offer(db, run_id, id, runner_id, now) {
      any guide in ranked { guide.id == id }
    }
  }

  prove every guide in ranked {
    guide.last_outing == latest_with(guide.id, history)?.run.starts
  }

  prove every i in 0..ranked.size {
    every j in i + 1..ranked.size {
      terms.has_waited_as_long(db, run, ranked[i].id, ranked[j].id, runner_id)
    }
  } by {
    order_follows_rows(db, history, runner_id, run, ranked[i], ranked[j])
  }

  shown = ranked.map(guide => as_offer(db, guide, history, now))
  prove every i in 0..shown.size { shown[i].id == ranked[i].id }
  prove every it in shown { tells_last_outing(db, it, runner_id, run, now) } by {
    words_follow_rows(db, history, runner_id, run, it, now)
  }

  shown
}

// Whether `offers` would have any. It's asked after every change, and of any runner, so it stops at
// the first, and a claim in main.stet says who may call it.
pub fn has_offers(db: State, run_id: Str, runner_id: Str, now: Moment) -> Bool {
  claim result == terms.has_offers(db, run_id, runner_id, now)

  effort = db.effort_as(:runner, runner_id) else return false
  slot = overlaps.slot_of(db, run_id, now)
  not slot.is_paired_nearby(db, runner_id)
    and access.anyones_list(db, runner_id).any(id => availability.is_free_for(db, slot, id, effort))
}

// A pairing on an earlier run is expected to go ahead. If it didn't count, a runner who confirmed
// three weeks at once would be offered the same guide three times.
fn history_before(db: State, runner_id: Str, next: Run) -> List<Booking> {
  claim is_history(db, result, runner_id, next)

  bookings.of_runner(db, runner_id).filter(booking => {
    booking.did_run or (booking.run.status is :planned and booking.run.starts < next.starts)
  })
}

fn candidate(db: State, slot: Slot, id: Str, runner: Effort, history: [Booking]) -> Candidate? {
  :free(limits) = availability.of_guide(db, slot, id, runner) else return none
  Candidate { id, limits, last_outing: latest_with(id, history)?.run.starts }
}

fn as_offer(db: State, guide: Candidate, history: [Booking], now: Moment) -> Offer {
  Offer {
    id: guide.id,
    name: db.name_of(guide.id),
    limits: guide.limits,
    last_outing: describe(latest_with(guide.id, history), now),
  }
}

fn latest_with(guide_id: Str, history: [Booking]) -> Booking? {
  claim if result is some(latest) { history.has(latest) and latest.guide_id == guide_id }
  claim every it in history {
    if it.guide_id == guide_id {
      result is some(latest) and it.run.starts <= latest.run.starts
    }
  }

  history.filter(booking => booking.guide_id == guide_id).max_by(booking => booking.run.starts)
}

fn describe(latest: Booking?, now: Moment) -> LastOuting {
  booking = latest else return :none_yet
  if booking.did_run { :ran(booking.run.days_ago(now)) } else { :booked(booking.run.details.day) }
}

// ## What's claimed

// What rules 1 to 4 of NOTES.md say of offers, going by the saved rows.
pub spec fn are_right(
  db: State,
  offers: [Offer],
  runner_id: Str,
  run_id: Str,
  run: Run,
  now: Moment,
) -> Bool {
  are_all_on_offer = every offer in offers {
    terms.is_on_offer(db, run_id, offer.id, runner_id, now)
  }

  leave_nobody_out = every id in terms.list_of(db, runner_id) {
    if terms.is_on_offer(db, run_id, id, runner_id, now) {
      any offer in offers { offer.id == id }
    }
  }

  are_in_order = every i in 0..offers.size {
    every j in i + 1..offers.size {
      terms.has_waited_as_long(db, run, offers[i].id, offers[j].id, runner_id)
    }
  }

  tell_last_outings = every offer in offers { tells_last_outing(db, offer, runner_id, run, now) }

  // A runner chooses by the name, and never sees the id.
  are_named = every offer in offers { terms.name_of(db, offer.id) == offer.name }
  are_all_on_offer and leave_nobody_out and are_in_order and tell_last_outings and are_named
}

spec fn tells_last_outing(db: State, offer: Offer, runner_id: Str, next: Run, now: Moment) -> Bool {
  opaque
  if offer.last_outing is :none_yet {
    return terms.is_last_outing(db, next, none, offer.id, runner_id)
  }

  any id: Text {
    terms.is_last_outing(db, next, id, offer.id, runner_id)
      and db.runs.row(id) is some(run)
      and if db.outings.row((id, offer.id)) is none {
        offer.last_outing == :booked(run.details.day)
      } else {
        offer.last_outing == :ran(run.days_ago(now))
      }
  }
}

// ## The proof

spec fn is_history(db: State, history: [Booking], runner_id: Str, next: Run) -> Bool {
  are_outings = every it in history {
    it.is_saved_in(db)
      and terms.outing_before(db, next, it.run_id, it.guide_id, runner_id) == it.run
  }

  are_outings and every key: (Text, Text) {
    if terms.outing_before(db, next, key.0, key.1, runner_id) is not none {
      any it in history { it.is_at(key) }
    }
  }
}

proof fn order_follows_rows(
  db: State,
  history: [Booking],
  runner_id: Str,
  next: Run,
  first: Candidate,
  second: Candidate,
) {
  require is_history(db, history, runner_id, next) and not matching.has_waited_longer(second, first)
  require first.last_outing == latest_with(first.id, history)?.run.starts
  require second.last_outing == latest_with(second.id, history)?.run.starts
  claim terms.has_waited_as_long(db, next, first.id, second.id, runner_id)
}

proof fn words_follow_rows(
  db: State,
  history: [Booking],
  runner_id: Str,
  next: Run,
  offer: Offer,
  now: Moment,
) {
  require is_history(db, history, runner_id, next)
  require offer.last_outing == describe(latest_with(offer.id, history), now)
  claim tells_last_outing(db, offer, runner_id, next, now)
}
