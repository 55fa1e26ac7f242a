// Proves that a member's queries don't give away a list or a card, even by a count, an order or a
// refusal. Each proof asks, changes the secret, and asks again. Nothing calls this code.
import server/backend { Now, User }
import server/private_rows { Private }
import ./account { Me }
import ./cards { ShownCard }
import ./guide_lists { Directory }
import ./guide_runs { GuideRun }
import ./notices { ShownNotice }
import ./profiles { OwnProfile }
import ./runner_runs { RunnerRun }
import ./state { Card, GuideList, Introduction, Mark, State }
import ./terms

type Outcome<T, E> = replied(T) | refused(E)

fn outcome<T, E>(call: fn() -> T fails E) -> Outcome<T, E> {
  :replied(call() catch refusal { return :refused(refusal) })
}

// Every query that doesn't take `Staff`. Add a case for each new one.
pub type Query = me | profile | card | notices | directory | guide_runs | runner_runs

type Reply =
  | me(Me)
  | profile(OwnProfile?)
  | card(ShownCard)
  | notices(List<ShownNotice>)
  | directory(Directory)
  | guide_runs(List<GuideRun>)
  | runner_runs(List<RunnerRun>)

fn reply_to(db: State, user: User, now: Now, query: Query) -> Reply {
  match query {
    :me => :me(account.me(user, db))
    :profile => :profile(profiles.mine(user, db))
    :card => :card(cards.mine(user, db))
    :notices => :notices(notices.mine(user, db, now))
    :directory => :directory(guide_lists.directory(user, db, now))
    :guide_runs => :guide_runs(guide_runs.coming(user, db, now))
    :runner_runs => :runner_runs(runner_runs.coming(user, db, now))
  }
}

// Nobody's list makes any difference to what someone else is told, apart from a runner's coming
// runs. Those have the hint, and a claim on `runner_runs.coming` says just when it's given.
pub fn list_changes_no_reply(
  edit db: State,
  user: User,
  now: Now,
  query: Query,
  owner_id: Str,
  list: GuideList,
) -> ProofOnly<Bool> fails nothing {
  claim result

  if user.id == owner_id or (query is :runner_runs and db.profiles.get(user.id)?.side == :runner) {
    return proof_only(true)
  }

  before = outcome(() => reply_to(db, user, now, query))
  db.guide_lists.put(owner_id, Private(owner_id, list))
  after = outcome(() => reply_to(db, user, now, query))
  proof_only(identical(before, after))
}

// Nor does a card, apart from the coming runs. Claims on those two queries say which card they
// show.
pub fn card_changes_no_reply(
  edit db: State,
  user: User,
  now: Now,
  query: Query,
  owner_id: Str,
  card: Card,
) -> ProofOnly<Bool> fails nothing {
  claim result

  if user.id == owner_id or query is :guide_runs | :runner_runs { return proof_only(true) }
  before = outcome(() => reply_to(db, user, now, query))
  db.cards.put(owner_id, Private(owner_id, card))
  after = outcome(() => reply_to(db, user, now, query))
  proof_only(identical(before, after))
}

// Nor does a runner's request or introduction, even to the guide who is introduced.
pub fn search_changes_no_reply(
  edit db: State,
  user: User,
  now: Now,
  query: Query,
  run_id: Str,
  runner_id: Str,
  introduction: Introduction,
) -> ProofOnly<Bool> fails nothing {
  claim result

  if user.id == runner_id or (query is :runner_runs and db.profiles.get(user.id)?.side == :runner) {
    return proof_only(true)
  }

  before = outcome(() => reply_to(db, user, now, query))
  db.requests.put((run_id, runner_id), Mark {})
  db.introductions.put((run_id, runner_id), introduction)
  after = outcome(() => reply_to(db, user, now, query))
  proof_only(identical(before, after))
}

// A guide can become a runner to see the hint, but it then takes no account of whose lists they're
// on.
pub proof fn hint_ignores_its_reader(
  db: State,
  other: State,
  reader_id: Text,
  run_id: Text,
  guide_id: Text,
  now: Moment,
) {
  require terms.is_in_group_as(db, :runner, reader_id)
  require identical(other, State { ..db, guide_lists: other.guide_lists })
  require every owner_id: Text, id: Text {
    id == reader_id or terms.list_of(db, owner_id).has(id) == terms.list_of(other, owner_id).has(id)
  }

  claim terms.is_needed_elsewhere(db, run_id, guide_id, reader_id, now)
    == terms.is_needed_elsewhere(other, run_id, guide_id, reader_id, now)
}
