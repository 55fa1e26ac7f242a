// Gathers what matching.stet needs from the store, and words its answer for the page.
import time
import ../share/effort { Effort }
import ./bookings { Booking }
import ./matching { Candidate }
import ./state { Run, State }

// `booked` is a pairing on an earlier run that hasn't been recorded yet.
pub type LastOuting = none_yet | ran(days_ago: Size) | booked(day: time.Date)

// A guide whom the runner could confirm.
pub data Offer { key id: Text, name: Text, limits: Effort, last_outing: LastOuting }

// The first offer is the suggestion. `listed` is the runner's list, which is private, so the caller
// gets it from access.stet.
pub fn offers(
  db: State,
  runner_id: Str,
  listed: [Text],
  run_id: Str,
  run: Run,
  now: Moment,
) -> List<Offer> {
  // Going by the saved rows, the offers are just the listed guides who are able, coming and free.
  claim every offer in result {
    listed.has(offer.id) and db.is_free_for(run_id, offer.id, runner_id)
  }

  claim every id in listed {
    if db.is_free_for(run_id, id, runner_id) {
      any offer in result { offer.id == id }
    }
  }

  effort = db.effort_as(:runner, runner_id) else return []
  history = bookings.of_runner(db, runner_id).filter(booking => counts_before(booking, run))
  candidates = listed.filter_map(guide_id => candidate(db, guide_id, run_id, history))
  matching.rank(effort, candidates).map(guide => Offer {
    id: guide.id,
    name: db.name_of(guide.id),
    limits: guide.limits,
    last_outing: describe(latest_with(guide.id, history), now),
  })
}

// A pairing on an earlier run is expected to go ahead. If it didn't count, a runner who confirmed
// three weeks at once would be offered the same guide three times.
fn counts_before(booking: Booking, run: Run) -> Bool {
  booking.did_run or (booking.run.status is :planned and booking.run.starts < run.starts)
}

fn candidate(db: State, guide_id: Str, run_id: Str, history: [Booking]) -> Candidate? {
  Candidate {
    id: guide_id,
    limits: try db.effort_as(:guide, guide_id),
    is_coming: db.is_coming(run_id, guide_id),
    is_taken: db.is_in_pair(run_id, guide_id),
    last_outing: latest_with(guide_id, history)?.run.starts,
  }
}

fn latest_with(guide_id: Str, history: [Booking]) -> Booking? {
  history.filter(booking => booking.guide_id == guide_id).max_by(booking => booking.run.starts)
}

fn describe(latest: Booking?, now: Moment) -> LastOuting {
  booking = latest else return :none_yet
  if booking.did_run { :ran(booking.run.days_ago(now)) } else { :booked(booking.run.details.day) }
}
