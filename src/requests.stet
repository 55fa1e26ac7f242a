// A runner who is offered nobody asks for a guide.
import calls
import server/backend { Tx, User }
import ./access { Runner }
import ./availability
import ./notices
import ./overlaps
import ./roles { Role }
import ./state { Mark, Run, State }
import ./suggestions
import ./terms

pub type Asking = standing | not_needed | too_early | too_late | possible

const earliest_before_start = 168h

// Whether the runner can ask for a guide on that run, and if not, why.
pub fn asking(
  db: State,
  run_id: Str,
  run: Run,
  runner_id: Str,
  has_offers: Bool,
  now: Moment,
) -> Asking {
  if is_standing(db, run_id, run, runner_id, now) { return :standing }
  if has_offers or not availability.needs_guide(db, run_id, runner_id, now) { return :not_needed }
  if now < run.starts - earliest_before_start { return :too_early }
  if now < run.starts { :possible } else { :too_late }
}

pub fn is_standing(db: State, run_id: Str, run: Run, runner_id: Str, now: Moment) -> Bool {
  db.requests.has((run_id, runner_id)) and now < run.starts
}

export mutation ask(user: User, edit db: State, edit tx: Tx, run_id: Text) {
  claim if (old db.requests).row((run_id, user.id)) is none {
    succeeds == terms.may_ask(old db, run_id, user.id, tx.now)
  }

  claim if succeeds { db.requests.row((run_id, user.id)) is not none }

  runner = access.runner(db, user)
  run = access.open_run(db, runner.member, run_id, tx.now)
  offers = suggestions.offers(db, runner.id, access.own_list(db, runner), run_id, run, tx.now)
  match asking(db, run_id, run, runner.id, not offers.is_empty(), tx.now) {
    :standing => return
    :not_needed => fail calls.invalid(
      "You can only ask if you need a guide for this run, and none of yours is free."
    )
    :too_early => fail calls.invalid("You can only ask for a guide in the week before a run.")
    :too_late => fail calls.invalid("That run has already started.")
    :possible => db.requests.put((run_id, runner.id), Mark {})
  }

  ask_guides(edit db, edit tx, runner.id, run_id, run)
  tell_captains(edit db, edit tx, runner.id, run_id, run)
}

// This doesn't read the runner's list, so being asked tells a guide nothing about it.
fn ask_guides(edit db: State, edit tx: Tx, runner_id: Str, run_id: Str, run: Run) {
  slot = overlaps.slot_of(db, run_id, tx.now)
  text = "A runner needs a guide on {run.details.when()}. If you can come, please tick that run."
  for guide_id in db.profiles.all().keys() {
    key = (Text(run_id), guide_id)
    knows_of_run = db.ticks.has(key) or db.unticks.has(key) or db.asked_guides.has(key)
    if db.can_guide(guide_id, runner_id)
        and not knows_of_run
        and not slot.is_paired_nearby(db, guide_id) {
      db.asked_guides.put(key, Mark {})
      notices.tell(edit db, edit tx, guide_id, notices.about(:guide_wanted(run_id), run, text))
    }
  }
}

fn tell_captains(edit db: State, edit tx: Tx, runner_id: Str, run_id: Str, run: Run) {
  text = "{db.name_of(runner_id)} has asked for a guide on {run.details.when()}."
  accounts = tx.members.list().items.filter(it => not it.disabled and not it.invited)
  for captain in accounts.filter(it => it.role >= Role.captain.rank() and it.id != runner_id) {
    notices.tell(
      edit db,
      edit tx,
      captain.id,
      notices.about(:request(run_id, runner_id), run, text),
    )
  }
}

// This runs after every change.
pub fn follow_change(before: State, edit db: State, edit tx: Tx) {
  claim terms.keeps_news(old db, db, tx.now) and adds_no_request(old db, db)

  asked = db.requests.all().keys()
  for (run_id, runner_id) in asked { follow_request(before, edit db, edit tx, run_id, runner_id) }
  if asked.any(key => not db.requests.has(key)) { notices.withdraw_ended_requests(edit db) }
}

fn follow_request(before: State, edit db: State, edit tx: Tx, run_id: Str, runner_id: Str) {
  claim terms.keeps_news(old db, db, tx.now) and adds_no_request(old db, db)

  is_in_need = availability.needs_guide(db, run_id, runner_id, tx.now)
  if not is_in_need { db.requests.remove((run_id, runner_id)) }
  if not is_in_need or not suggestions.has_offers(db, run_id, runner_id, tx.now) {
    return notices.withdraw(edit db, runner_id, :guide_free(run_id), tx.now)
  }

  run = db.runs.get(run_id) else panic("a run is never removed")
  is_news =
    runner_id != tx.user_id and not suggestions.has_offers(before, run_id, runner_id, tx.now)
  if is_news and is_standing(db, run_id, run, runner_id, tx.now) {
    text = "One of your guides is free on {run.details.when()}. You can confirm them now."
    notices.tell(edit db, edit tx, runner_id, notices.about(:guide_free(run_id), run, text))
  }
}

spec fn adds_no_request(before: State, after: State) -> Bool {
  every key: (Text, Text) {
    after.requests.row(key) is none or identical(after.requests.row(key), before.requests.row(key))
  }
}
