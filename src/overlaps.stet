// Runs have no length, so two open ones overlap if they start less than an hour apart. Nobody can
// be paired on both.
import ./state { Run, State }
import ./terms

const least_gap = 1h

// A run, and the others that overlap it. A screen asks about many people for each run, so it finds
// these once.
pub data Slot { run_id: Text, other_ids: List<Text> }

pub spec fn Slot.is_right(self, db: State, now: Moment) -> Bool {
  every id: Text { @other_ids.has(id) == terms.overlap(db, @run_id, id, now) }
}

pub fn slot_of(db: State, run_id: Str, now: Moment) -> Slot {
  claim result.run_id == run_id and result.is_right(db, now)

  run = db.runs.get(run_id) else return Slot { run_id, other_ids: [] }
  if not run.is_open(now) { return Slot { run_id, other_ids: [] } }
  (earliest, latest) = (run.starts - least_gap, run.starts + least_gap)
  nearby = db.runs.all_by(it => it.starts).from(earliest).before(latest).to_list()
  prove every id: Text {
    if terms.overlap(db, run_id, id, now) {
      any entry in nearby { entry.0 == id and db.runs.row(id) == entry.1 }
    }
  }

  others = nearby.filter(((id, other)) => {
    id != run_id and other.is_open(now) and run.starts < other.starts + least_gap
  })

  Slot { run_id, other_ids: others.map(((id, _)) => copy id) }
}

pub fn Slot.is_taken(self, db: State, person_id: Str) -> Bool {
  claim every now: Moment {
    if @is_right(db, now) { result == terms.is_taken(db, @run_id, person_id, now) }
  }

  db.is_in_pair(@run_id, person_id) or @is_paired_nearby(db, person_id)
}

pub fn Slot.is_paired_nearby(self, db: State, person_id: Str) -> Bool {
  claim every now: Moment {
    if @is_right(db, now) {
      result == terms.is_paired_nearby(db, @run_id, person_id, now)
    }
  }

  @other_ids.any(id => db.is_in_pair(id, person_id))
}

// One of the other runs that they're in a pair on.
pub fn Slot.other_run_of(self, db: State, person_id: Str) -> Run? {
  id = try @other_ids.first_where(id => db.is_in_pair(id, person_id))
  db.runs.get(id) else panic("a run is never removed")
}
