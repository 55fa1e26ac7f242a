// Shows a captain who depends on a single familiar guide.
import fields
import server/backend { Now, Staff }
import ../share/effort { Effort }
import ./access
import ./state { State }
import ./terms
import ./ties { Tie }

pub data RunnerCover {
  key id: Text,
  name: Text,
  effort: Effort,
  ties: List<Tie>,  // There's one for each guide on their list.
  familiar_count: Int,
  unlisted_able: List<Text>,  // The names of others who could match them, unless turned down.
}

pub RunnerCover is fields.Fields

export query runners(staff: Staff, db: State, now: Now) -> List<RunnerCover> {
  claim succeeds and every id: Text {
    terms.is_in_group_as(db, :runner, id) == any cover in result { cover.id == id }
  }

  claim succeeds and every cover in result { is_right(db, cover, now) }

  guide_ids = db.everyone_as(:guide).keys()
  db.everyone_as(:runner).map((id, effort) => describe(db, staff, id, effort, guide_ids, now))
}

spec fn is_right(db: State, cover: RunnerCover, now: Moment) -> Bool {
  listed = terms.list_of(db, cover.id)
  cover.familiar_count == listed.count(id => terms.is_familiar(db, id, cover.id, now))
    and every tie in cover.ties {
      listed.has(tie.guide_id)
        and (tie.closeness is :familiar) == terms.is_familiar(db, tie.guide_id, cover.id, now)
    }
}

// The harm would be a runner who looks covered, and yet has nobody if one guide is away.
pub proof fn covered_runner_can_spare_anyone(
  db: State,
  cover: RunnerCover,
  absent_id: Text,
  now: Moment,
) {
  require terms.lists_have_no_repeats(db) and is_right(db, cover, now) and cover.familiar_count > 1
  claim any id in terms.list_of(db, cover.id) {
    id != absent_id and terms.is_familiar(db, id, cover.id, now)
  }
}

fn describe(
  db: State,
  staff: Staff,
  id: Str,
  effort: Effort,
  guide_ids: [Text],
  now: Moment,
) -> RunnerCover {
  claim result.id == id and is_right(db, result, now)

  listed = access.list_for_captain(db, staff, id)
  own_ties = ties.of_runner(db, id, listed, now)
  turned_down = access.turned_down_for_captain(db, staff, id)
  unlisted = guide_ids.filter(guide_id => {
    not listed.has(guide_id) and not turned_down.has(guide_id) and db.can_guide(guide_id, id)
  })

  RunnerCover {
    id,
    name: db.name_of(id),
    effort,
    ties: own_ties,
    familiar_count: own_ties.count(tie => tie.closeness is :familiar),
    unlisted_able: unlisted.map(guide_id => db.name_of(guide_id)).sorted(),
  }
}
