// Who may see and do what. Queries and mutations get their rows from these functions, and don't
// test the user themselves.
import calls
import server/backend { Now, Staff, User }
import server/private_rows { Private }
import ../share/effort { Effort }
import ./roles { Role }
import ./state { Card, Notice, Person, Profile, Run, Side, State }
import ./terms

// ## Anyone who has joined

pub fn own_person(db: State, user: User) -> Person {
  db.people.get(user.id) else panic("every account is saved with a person")
}

pub fn own_profile(db: State, user: User) -> Profile? { db.profiles.get(user.id) }

pub fn own_card(db: State, user: User) -> Card? {
  claim result == terms.card_of(db, user.id)

  (try db.cards.get(user.id)).read(private_rows.read_as(user.id))
}

// By id, with the oldest first.
pub fn own_notices(db: State, user: User) -> List<(Text, Notice)> {
  db.notices.all().under(user.id).map(row => (row.key().1, row.value()))
}

// How many newcomers are waiting for this user to let them in, which is none unless they're a
// captain.
pub fn waiting_count(db: State, user: User) -> Int {
  if user.role < Role.captain.rank() { return 0 }
  db.people.all().values().count(person => not person.is_let_in and not person.is_disabled)
}

// ## Members of the group

// Only this module can make a Member, a Runner or a Guide, so a query can't skip the check, or ask
// as someone else.
pub check Member { pub readonly id: Text }

pub fn member(db: State, user: User) -> Member {
  claim if succeeds { result.id == user.id and db.is_in_group(user.id) }

  if not db.is_in_group(user.id) { fail calls.forbidden("A captain hasn't let you in yet.") }
  Member { id: user.id }
}

// By id, with the earliest first. A canceled run stays listed, so that nobody turns up for it.
pub fn coming_runs(db: State, _: Member, now: Now) -> List<(Text, Run)> {
  claim every (id, run) in result { db.runs.row(id) == run }
  claim every id: Text {
    if terms.is_open(db, id, now) {
      any entry in result { entry.0 == id }
    }
  }

  runs = db.runs.all_by(it => it.starts).after(now - state.open_after_start).to_list()
  runs.filter(((_, run)) => run.status is not :recorded)
}

pub fn open_run(db: State, _: Member, id: Str, now: Moment) -> Run {
  run = db.runs.get(id) else fail calls.not_found("There's no such run.")
  if run.status is :canceled { fail calls.invalid("That run has been canceled.") }
  if not run.is_open(now) { fail calls.invalid("That run is over.") }
  run
}

// Returns none unless the two are a pair on that run, and it's still open.
pub fn partner_card(db: State, reader: Member, partner_id: Str, run_id: Str, now: Moment) -> Card? {
  claim result
    == if terms.are_partners(db, run_id, reader.id, partner_id, now) {
      terms.card_of(db, partner_id)
    } else {
      none
    }

  is_pair =
    db.is_paired(run_id, reader.id, partner_id) or db.is_paired(run_id, partner_id, reader.id)
  if not is_pair or not (try db.runs.get(run_id)).is_open(now) { return none }
  (try db.cards.get(partner_id)).read(private_rows.read_as(partner_id))
}

fn own_effort(db: State, user: User, side: Side) -> Effort {
  db.effort_as(side, user.id)
    else fail calls.forbidden("That's for {side.name}s, and your profile doesn't say you're one.")
}

// ## Guides

pub check Guide { pub readonly id: Text, pub readonly member: Member }

pub fn guide(db: State, user: User) -> Guide {
  guide_member = member(db, user)
  _ = own_effort(db, user, :guide)
  Guide { id: user.id, member: guide_member }
}

// A guide learns of a runner only by being confirmed.
pub fn runner_confirmed_with(db: State, guide: Guide, run_id: Str) -> Text? {
  db.pairings.get((run_id, guide.id))?.runner_id
}

// ## Runners

pub check Runner { pub readonly id: Text, pub readonly member: Member, pub readonly effort: Effort }

pub fn runner(db: State, user: User) -> Runner {
  claim succeeds == terms.is_in_group_as(db, :runner, user.id)
  claim if succeeds {
    result.id == user.id
      and result.member.id == user.id
      and db.profiles.row(user.id)?.effort == result.effort
  }

  Runner { id: user.id, member: member(db, user), effort: own_effort(db, user, :runner) }
}

// The limits of each guide in the group, by id.
pub fn guides(db: State, _: Runner) -> Map<Text, Effort> {
  claim every id: Text { result.has(id) == terms.is_in_group_as(db, :guide, id) }

  db.everyone_as(:guide)
}

pub fn own_list(db: State, runner: Runner) -> List<Text> {
  claim result == terms.list_of(db, runner.id)

  anyones_list(db, runner.id)
}

pub fn own_turned_down(db: State, runner: Runner) -> List<Text> {
  anyones_turned_down(db, runner.id)
}

// ## The server's own use
// These read anyone's list, so claims in main.stet say which functions may call them.

pub fn anyones_list(db: State, runner_id: Str) -> List<Text> {
  claim result == terms.list_of(db, runner_id)

  stored = db.guide_lists.get(runner_id) else return []
  stored.read(private_rows.read_as(runner_id))?.guide_ids else []
}

fn anyones_turned_down(db: State, runner_id: Str) -> List<Text> {
  claim result == terms.turned_down_by(db, runner_id)

  stored = db.guide_lists.get(runner_id) else return []
  stored.read(private_rows.read_as(runner_id))?.turned_down else []
}

pub fn has_listed(db: State, runner_id: Str, guide_id: Str) -> Bool {
  anyones_list(db, runner_id).has(guide_id)
}

pub fn has_turned_down(db: State, runner_id: Str, guide_id: Str) -> Bool {
  anyones_turned_down(db, runner_id).has(guide_id)
}

// ## Captains
// The server only gives a `Staff` to a captain or an admin.

// Every run there has been, by id, with the earliest first.
pub fn runs_for_captain(db: State, _: Staff) -> List<(Text, Run)> {
  db.runs.all_by(it => it.starts).to_list()
}

pub fn run_for_captain(db: State, _: Staff, id: Str) -> Run {
  db.runs.get(id) else fail calls.not_found("There's no such run.")
}

// A captain may read any runner's list, but `State.rules` doesn't let them change it.
pub fn list_for_captain(db: State, _: Staff, runner_id: Str) -> List<Text> {
  anyones_list(db, runner_id)
}

pub fn turned_down_for_captain(db: State, _: Staff, runner_id: Str) -> List<Text> {
  anyones_turned_down(db, runner_id)
}
