// After a run, a captain records which of its pairs ran. Those are the outings that suggestions and
// familiarity go by.
import calls { Seen }
import server/backend { Staff, Tx }
import ./access
import ./state { Outing, Outings, Pairing, Pairings, Run, State }

pub data Pair { key guide_id: Text, runner_id: Text, guide: Text, runner: Text, did_run: Bool }

// What a captain was looking at when they recorded a run.
pub data Sheet { run_id: Text, is_recorded: Bool, pairs: List<Pair> }

pub fn sheet(db: State, run_id: Str) -> Sheet {
  pairs = db.pairings.all().under(run_id).to_list().map((((_, guide_id), pairing)) => Pair {
    guide_id,
    runner_id: pairing.runner_id,
    guide: db.name_of(guide_id),
    runner: db.name_of(pairing.runner_id),
    did_run: db.outings.has((run_id, guide_id)),
  })

  is_recorded = db.runs.get(run_id)?.status == :recorded
  Sheet { run_id, is_recorded, pairs: pairs.sorted_by(pair => pair.runner[..]) }
}

// `guides_who_ran` picks from the sheet's pairs. Recording a run again corrects it.
export mutation save(
  staff: Staff,
  edit db: State,
  edit tx: Tx,
  seen: Seen<Sheet>,
  guides_who_ran: List<Text>,
) {
  // The rules on the saved data would all hold if this saved the wrong pairs, or lost another
  // run's.
  claim if succeeds {
    every key: (Text, Text) {
      if key.0 != seen.value.run_id {
        db.outings.row(key) == (old db.outings).row(key)
      } else if db.pairings.row(key) is not none {
        (db.outings.row(key) is not none) == guides_who_ran.has(key.1)
      }
    }
  }

  run_id = seen.value.run_id
  run = access.run_for_captain(db, staff, run_id)
  if run.status is :canceled { fail calls.invalid("That run was canceled.") }
  if tx.now < run.starts { fail calls.invalid("That run hasn't started yet.") }
  seen.check_unchanged(sheet(db, run_id))
  if not guides_who_ran.all(guide_id => db.pairings.has((run_id, guide_id))) {
    fail calls.invalid("Only a pair that the runner confirmed can be recorded.")
  }

  db.runs.put(run_id, Run { ..run, status: :recorded })
  set_outings(edit db.outings, db.pairings, run_id, guides_who_ran)
}

fn set_outings(edit outings: Outings, pairings: Pairings, run_id: Str, guides_who_ran: [Text]) {
  claim every key: (Text, Text) {
    outings.row(key)
      == if key.0 == run_id and pairings.row(key) is some(pairing) {
        outing_of(pairing, key.1, guides_who_ran)
      } else {
        (old outings).row(key)
      }
  }

  keys = pairings.all().under(run_id).keys()
  for done, key in keys {
    invariant every other: (Text, Text) {
      outings.row(other)
        == if keys[..done].has(other) and pairings.row(other) is some(pairing) {
          outing_of(pairing, other.1, guides_who_ran)
        } else {
          (old outings).row(other)
        }
    }

    pairing = pairings.get(key) else panic("its key was just listed")
    if guides_who_ran.has(key.1) {
      outings.put(key, Outing { runner_id: pairing.runner_id })
    } else {
      outings.remove(key)
    }
  }
}

spec fn outing_of(pairing: Pairing, guide_id: Str, guides_who_ran: [Text]) -> Outing? {
  if guides_who_ran.has(guide_id) { Outing { runner_id: pairing.runner_id } } else { none }
}
