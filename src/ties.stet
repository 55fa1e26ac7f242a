// How well a runner knows each guide, from the outings that captains have recorded.
import ../share/closeness { Closeness }
import ./bookings { Booking }
import ./state { State }

pub data Tie {
  key guide_id: Text,
  name: Text,
  closeness: Closeness,
  outing_count: Int,
  days_ago: Size?,  // since their last outing
}

// Leaves out any of `guide_ids` who is no longer one of the group's guides.
pub fn of_runner(db: State, runner_id: Str, guide_ids: [Text], now: Moment) -> List<Tie> {
  outings = bookings.of_runner(db, runner_id).filter(booking => booking.did_run)
  guides = guide_ids.filter(id => db.effort_as(:guide, id) is not none)
  guides.map(guide_id => tie(db, runner_id, guide_id, outings, now))
}

fn tie(db: State, runner_id: Str, guide_id: Str, outings: [Booking], now: Moment) -> Tie {
  together = outings.filter(outing => outing.guide_id == guide_id)
  days_ago = together.map(outing => outing.run.days_ago(now)).min()
  Tie {
    guide_id,
    name: db.name_of(guide_id),
    closeness: closeness.of(db.can_guide(guide_id, runner_id), days_ago),
    outing_count: together.size,
    days_ago,
  }
}
