// After a run, a captain records which of its pairs ran. Those are the outings that suggestions and
// familiarity go by.
import calls { Seen }
import server/backend { Staff, Tx }
import ./access
import ./state { Outing, Outings, Pairings, Run, State }

pub data Pair { key guide_id: Text, runner_id: Text, guide: Text, runner: Text, did_run: Bool }

// What a captain was looking at when they recorded a run.
pub data Sheet { run_id: Text, is_recorded: Bool, pairs: List<Pair> }

pub fn sheet(db: State, run_id: Str) -> Sheet {
  pairs = db.pairings.all().under(run_id).to_list().map((((_, guide_id), pairing)) => Pair {
    guide_id,
    runner_id: pairing.runner_id,
    guide: db.name_of(guide_id),
    runner: db.name_of(pairing.runner_id),
    did_run: db.outings.has((run_id, guide_id)),
  })

  is_recorded = db.runs.get(run_id)?.status == :recorded
  Sheet { run_id, is_recorded, pairs: pairs.sorted_by(pair => pair.runner[..]) }
}

// `guides_who_ran` picks from the sheet's pairs. Recording a run again corrects it.
export mutation save(
  staff: Staff,
  edit db: State,
  edit tx: Tx,
  seen: Seen<Sheet>,
  guides_who_ran: List<Text>,
) {
  run_id = seen.value.run_id
  run = access.run_for_captain(db, staff, run_id)
  if run.status is :canceled { fail calls.invalid("That run was canceled.") }
  if tx.now < run.starts { fail calls.invalid("That run hasn't started yet.") }
  seen.check_unchanged(sheet(db, run_id))
  if not guides_who_ran.all(guide_id => db.pairings.has((run_id, guide_id))) {
    fail calls.invalid("Only a pair that the runner confirmed can be recorded.")
  }

  db.runs.put(run_id, Run { ..run, status: :recorded })
  set_outings(edit db.outings, db.pairings, run_id, guides_who_ran)
}

fn set_outings(edit outings: Outings, pairings: Pairings, run_id: Str, guides_who_ran: [Text]) {
  for key in pairings.all().under(run_id).keys() {
    // The proof of "only a confirmed pair is recorded" needs this.
    invariant every other: (Text, Text) {
      if outings.row(other) is some(outing) and (old outings).row(other) != some(outing) {
        pairings.row(other)?.runner_id == outing.runner_id
      }
    }

    pairing = pairings.get(key) else panic("its key was just listed")
    if guides_who_ran.has(key.1) {
      outings.put(key, Outing { runner_id: pairing.runner_id })
    } else {
      outings.remove(key)
    }
  }
}
