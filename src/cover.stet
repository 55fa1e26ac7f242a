// Shows a captain who depends on a single familiar guide.
import fields
import server/backend { Now, Staff }
import ../share/effort { Effort }
import ./access
import ./state { State }
import ./ties { Tie }

pub data RunnerCover {
  key id: Text,
  name: Text,
  effort: Effort,
  ties: List<Tie>,  // There's one for each guide on their list.
  familiar_count: Int,
  unlisted_able: List<Text>,  // The names of the other guides who could match them.
}

pub RunnerCover is fields.Fields

export query runners(staff: Staff, db: State, now: Now) -> List<RunnerCover> {
  guide_ids = db.everyone_as(:guide).keys()
  db.everyone_as(:runner).map((id, effort) => {
    listed = access.list_for_captain(db, staff, id)
    own_ties = ties.of_runner(db, id, listed, now)
    unlisted = guide_ids.filter(guide_id => not listed.has(guide_id) and db.can_guide(guide_id, id))
    RunnerCover {
      id,
      name: db.name_of(id),
      effort,
      ties: own_ties,
      familiar_count: own_ties.count(tie => tie.closeness is :familiar),
      unlisted_able: unlisted.map(guide_id => db.name_of(guide_id)).sorted(),
    }
  })
}
