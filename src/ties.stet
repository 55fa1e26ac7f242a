// How well a runner knows each guide, from the outings that captains have recorded.
import ../share/closeness { Closeness }
import ./bookings { Booking }
import ./state { State }
import ./terms

pub data Tie {
  key guide_id: Text,
  name: Text,
  closeness: Closeness,
  outing_count: Int,
  days_ago: Size?,  // since their last outing
}

// Leaves out any of `guide_ids` who is no longer one of the group's guides.
pub fn of_runner(db: State, runner_id: Str, guide_ids: [Text], now: Moment) -> List<Tie> {
  claim result.count(it => it.closeness is :familiar)
    == guide_ids.count(id => terms.is_familiar(db, id, runner_id, now))
  claim every it in result {
    guide_ids.has(it.guide_id)
      and (it.closeness is :familiar) == terms.is_familiar(db, it.guide_id, runner_id, now)
  }

  claim every id in guide_ids {
    if terms.is_in_group_as(db, :guide, id) {
      any it in result { it.guide_id == id }
    }
  }

  outings = bookings.of_runner(db, runner_id).filter(booking => booking.did_run)
  var found = List<Tie>()
  for guide_id in guide_ids {
    if db.effort_as(:guide, guide_id) is not none {
      found.push(tie(db, runner_id, guide_id, outings, now))
    }
  }

  found
}

fn tie(db: State, runner_id: Str, guide_id: Str, outings: [Booking], now: Moment) -> Tie {
  proved require are_outings(db, outings, runner_id)
  claim result.guide_id == guide_id
  claim (result.closeness is :familiar) == terms.is_familiar(db, guide_id, runner_id, now)

  together = outings.filter(outing => outing.guide_id == guide_id)
  days_ago = together.map(outing => outing.run.days_ago(now)).min()
  Tie {
    guide_id,
    name: db.name_of(guide_id),
    closeness: closeness.of(db.can_guide(guide_id, runner_id), days_ago),
    outing_count: together.size,
    days_ago,
  }
}

// Whether these are all of the runner's recorded outings, and nothing else.
spec fn are_outings(db: State, outings: [Booking], runner_id: Str) -> Bool {
  are_saved = every it in outings {
    it.is_saved_in(db) and it.did_run and it.runner_id == runner_id
  }

  are_saved and every key: (Text, Text) {
    if db.outings.row(key) is not none and db.pairings.row(key)?.runner_id == runner_id {
      any it in outings { it.is_at(key) }
    }
  }
}
