// What a change to the saved data may do. `State.rules` tests each of these after every change.
import server/private_rows
import ./access
import ./bookings
import ./ending_news { News, Reason }
import ./ending_specs
import ./names
import ./roles { Role }
import ./state { State }
import ./terms

pub data Change { before: read State, after: read State, user_id: Text, role: Int, now: Moment }

fn Change.is_by_captain(self) -> Bool { @role >= Role.captain.rank() }

// Anyone else can only join, which leaves them waiting, or change their own name.
pub fn Change.keeps_membership(self) -> Bool {
  @is_by_captain() or @after.people.all_changes(@before.people, (id, old_person, new_person) => {
    person = new_person else return false
    id == @user_id
      and person.is_let_in == (old_person?.is_let_in else false)
      and person.is_disabled == (old_person?.is_disabled else false)
  })
}

// An earlier release may have saved two people with one name, and they can keep it.
pub fn Change.keeps_names_apart(self) -> Bool {
  @after.people.all_changes(@before.people, (id, old_person, new_person) => {
    person = new_person else return true
    had_it = old_person is some(was) and was.is_let_in and was.name == person.name
    not person.is_let_in or had_it or not names.is_taken(@after, id, person.name)
  })
}

pub fn Change.is_own_profile(self) -> Bool {
  @after.profiles.all_changes(@before.profiles, (id, _, _) => id == @user_id)
}

// A private row's owner is who may read it, so this rule and the next test that as well as its key.
pub fn Change.is_own_card(self) -> Bool {
  @after.cards.all_changes(@before.cards, (id, _, card) => {
    id == @user_id and (card is none or card?.owner == id)
  })
}

pub fn Change.is_own_list(self) -> Bool {
  @after.guide_lists.all_changes(@before.guide_lists, (runner_id, _, list) => {
    runner_id == @user_id and (list is none or list?.owner == runner_id)
  })
}

pub fn Change.keeps_schedule(self) -> Bool {
  @is_by_captain() or @after.runs.all_changes(@before.runs, (_, _, _) => false)
}

// A run that could be removed, reopened or moved back into the future would bring back pairings
// that nothing has been keeping up to date.
pub fn Change.keeps_runs_closed(self) -> Bool {
  @after.runs.all_changes(@before.runs, (_, old_run, new_run) => {
    was = old_run else return true
    run = new_run else return false
    if was.status is :planned and @now < was.starts { return run.status is not :recorded }
    run.starts == was.starts and (was.status is :planned or run.status == was.status)
  })
}

// People tick a run for its day.
pub fn Change.keeps_run_days(self) -> Bool {
  @after.runs.all_changes(@before.runs, (_, old_run, new_run) => {
    old_run is none or new_run?.details.day == old_run?.details.day
  })
}

pub fn Change.is_own_ticks(self) -> Bool {
  @after.ticks.all_changes(@before.ticks, (key, _, _) => key.1 == @user_id)
    and @after.unticks.all_changes(@before.unticks, (key, _, _) => key.1 == @user_id)
}

// Someone else's change can end a request, but can't make one.
pub fn Change.is_own_request(self) -> Bool {
  @after.requests.all_changes(
    @before.requests,
    (key, _, request) => request is none or key.1 == @user_id,
  )
}

// ## Introductions

pub fn Change.is_introduced_by_captain(self) -> Bool {
  @is_by_captain()
    or @after.introductions.all_changes(@before.introductions, (_, _, new_one) => new_one is none)
}

pub fn Change.introduces_welcome_guides(self) -> Bool {
  @after.introductions.all_changes(@before.introductions, (key, _, new_one) => {
    guide_id = new_one?.guide_id else return true
    @after.can_guide(guide_id, key.1) and not access.has_turned_down(@after, key.1, guide_id)
  })
}

// ## Pairings

pub fn Change.is_confirmed_by_runner(self) -> Bool {
  @after.pairings.all_new_values(
    @before.pairings,
    pairing => pairing.runner_id,
    id => id == @user_id,
  )
}

pub fn Change.takes_no_guide(self) -> Bool {
  @after.pairings.all_changes(@before.pairings, (_, old_pairing, new_pairing) => {
    old_pairing is none or new_pairing is none or old_pairing?.runner_id == new_pairing?.runner_id
  })
}

// The table's key keeps a guide to one runner. This covers the other ways to be in two pairs.
pub fn Change.pairs_people_once(self) -> Bool {
  @after.pairings.all_changes(@before.pairings, (key, _, new_pairing) => {
    pairing = new_pairing else return true
    @guide_count(key.0, pairing.runner_id) == 1
      and @guide_count(key.0, key.1) == 0
      and not @after.pairings.has((key.0, pairing.runner_id))
  })
}

fn Change.guide_count(self, run_id: Str, runner_id: Str) -> Int {
  @after.pairings.count_by(it => it.run_and_runner, (run_id, runner_id))
}

pub fn Change.confirms_suitable_guides(self) -> Bool {
  @after.pairings.all_changes(@before.pairings, (key, old_pairing, new_pairing) => {
    pairing = new_pairing else return true
    old_pairing is not none or (@is_open(key.0) and @is_suitable(key.0, key.1, pairing.runner_id))
  })
}

pub fn Change.keeps_pairs_of_closed_runs(self) -> Bool {
  @after.pairings.all_changes(@before.pairings, (key, _, _) => @is_open(key.0))
}

pub fn Change.is_ended_by_pair(self) -> Bool {
  @after.pairings.all_changes(@before.pairings, (key, old_pairing, new_pairing) => {
    pairing = old_pairing else return true
    new_pairing is not none or @speaks_for(pairing.runner_id) or @speaks_for(key.1)
  })
}

pub fn Change.tells_partners(self) -> Bool {
  @after.pairings.all_changes(@before.pairings, (key, old_pairing, new_pairing) => {
    pairing = old_pairing else return true
    new_pairing is not none
      or @tells(pairing.runner_id, key.1, key.0)
      or @tells(key.1, pairing.runner_id, key.0)
  })
}

fn Change.tells(self, partner_id: Str, person_id: Str, run_id: Str) -> Bool {
  @speaks_for(person_id) and @finds_any_reason(partner_id, run_id, person_id)
}

// `tells_partners` takes it that the other of the pair knows, which they don't if it was done for
// them.
pub fn Change.tells_leavers(self) -> Bool {
  @after.pairings.all_changes(@before.pairings, (key, old_pairing, new_pairing) => {
    pairing = old_pairing else return true
    new_pairing is not none
      or (@knows_of_ending(pairing.runner_id, key.1, key.0)
        and @knows_of_ending(key.1, pairing.runner_id, key.0))
  })
}

fn Change.knows_of_ending(self, person_id: Str, partner_id: Str, run_id: Str) -> Bool {
  @user_id == person_id
    or @finds_any_reason(person_id, run_id, partner_id)
    or @finds_notice(person_id, run_id, [:own_account_disabled])
}

// Looks for the hearer's notice that their partner has left, whichever reason it gives.
fn Change.finds_any_reason(self, hearer_id: Str, run_id: Str, id: Str) -> Bool {
  // The rules' proofs are much quicker with these spelled out than with `any reason`.
  claim result
    == (ending_specs.has_heard(@after, hearer_id, run_id, :partner_left(id, :pulled_out), @now)
      or ending_specs.has_heard(@after, hearer_id, run_id, :partner_left(id, :changed_guide), @now)
      or ending_specs.has_heard(@after, hearer_id, run_id, :partner_left(id, :changed_effort), @now)
      or ending_specs.has_heard(@after, hearer_id, run_id, :partner_left(id, :stepped_back), @now))

  @finds_notice(hearer_id, run_id, Reason.all.map(reason => :partner_left(id, reason)))
}

// Looks through the hearer's notices for one that gives any of this news of their pairing.
fn Change.finds_notice(self, hearer_id: Str, run_id: Str, wanted: [News]) -> Bool {
  claim result == wanted.any(news => ending_specs.has_heard(@after, hearer_id, run_id, news, @now))

  run = @after.runs.get(run_id) else return false
  for (key, notice) in @after.notices.all().under(hearer_id).to_list() {
    prove key.0 == hearer_id and @after.notices.row(key) == notice
    if wanted.any(news => ending_news.gives(@after, notice, news, run_id, run, @now)) {
      return true
    }
  }

  false
}

// Someone who is disabled can't end their own pairings, so that's done as they're disabled.
fn Change.speaks_for(self, person_id: Str) -> Bool {
  @user_id == person_id or (@is_by_captain() and not @after.is_in_group(person_id))
}

// Whichever profile, list, tick, account or run changes, each of its coming pairings still holds.
pub fn Change.leaves_pairings_suitable(self) -> Bool {
  @after.people.all_changes(@before.people, (id, _, _) => @has_suitable_pairings(id))
    and @after.profiles.all_changes(@before.profiles, (id, _, _) => @has_suitable_pairings(id))
    and @after.guide_lists.all_changes(
      @before.guide_lists,
      (id, _, _) => @has_suitable_pairings(id),
    )
    and @after.ticks.all_changes(@before.ticks, (key, _, _) => @has_suitable_pairings(key.1))
    and @after.runs.all_changes(@before.runs, (id, _, _) => @has_suitable_pairs(id))
}

fn Change.has_suitable_pairs(self, run_id: Str) -> Bool {
  claim if terms.coming_pairings_hold(@after, @now) { result }

  run = @after.runs.get(run_id) else return true
  if run.status is not :planned or run.starts <= @now { return true }
  pairs = @after.pairings.all().under(run_id).to_list()
  pairs.all(((key, pairing)) => @is_suitable(run_id, key.1, pairing.runner_id))
}

fn Change.has_suitable_pairings(self, person_id: Str) -> Bool {
  claim if terms.coming_pairings_hold(@after, @now) { result }

  bookings.coming(@after, person_id, @now)
    .all(it => @is_suitable(it.run_id, it.guide_id, it.runner_id))
}

pub fn Change.keeps_outings(self) -> Bool {
  @is_by_captain() or @after.outings.all_changes(@before.outings, (_, _, _) => false)
}

pub fn Change.records_confirmed_pairs(self) -> Bool {
  @after.outings.all_changes(@before.outings, (key, _, new_outing) => {
    outing = new_outing else return true
    @after.pairings.get(key)?.runner_id == outing.runner_id
      and @after.runs.get(key.0)?.status == :recorded
  })
}

fn Change.is_open(self, run_id: Str) -> Bool {
  claim result == terms.is_open(@after, run_id, @now)

  @after.runs.get(run_id) is some(run) and run.is_open(@now)
}

fn Change.is_suitable(self, run_id: Str, guide_id: Str, runner_id: Str) -> Bool {
  claim result == terms.is_suitable(@after, run_id, guide_id, runner_id)

  stored = @after.guide_lists.get(runner_id) else return false
  list = stored.read(private_rows.read_as(runner_id)) else return false
  list.guide_ids.has(guide_id)
    and @after.can_guide(guide_id, runner_id)
    and @after.is_coming(run_id, guide_id)
    and @after.is_coming(run_id, runner_id)
}
