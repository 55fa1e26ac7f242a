// What the server saves. rules.stet has the rules that every change has to follow.
import server/members
import server/saved_state
import server/store
import ../share/effort { Effort }
import ../share/run_details { RunDetails }
import ./roles { Role }
import ./rules

// A form shows the message that follows each `where`.
pub type UserName = Text
  where not it.is_blank() and it.char_count() <= 100, "Enter a name of up to 100 characters."

// Anyone can join, but the runs show where blind runners will be, so a captain lets each person in.
// `has_left` follows whether their account is disabled.
pub data Person { name: UserName, is_let_in: Bool = false, has_left: Bool = false }

pub type Side = runner | guide

// A guide's effort is their limits: their fastest pace and their longest distance.
pub data Profile { side: Side, effort: Effort }

pub type RunStatus = planned | canceled | recorded

// `starts` is the moment at which the details' day and time come in that time zone.
pub data Run { details: RunDetails, zone_name: Text, starts: Moment, status: RunStatus = :planned }

pub data RunIndexes { starts: store.Index<Moment> }

pub RunIndexes is store.Indexes<Text, Run> {
  fn add_keys(edit self, _id: Text, run: Run) { @starts.add(run.starts) }
}

pub type State {
  pub people: store.Table<Text, Person> = store.Table(),     // by account id
  pub profiles: store.Table<Text, Profile> = store.Table(),  // by account id
  pub runs: store.Table<Text, Run, store.InMemory, RunIndexes> = store.Table(),
}

pub State is store.Tables

pub fn State.name_of(self, id: Str) -> Text { @people.get(id)?.name else "" }

pub fn State.is_in_group(self, id: Str) -> Bool {
  @people.get(id) is some(person) and person.is_let_in and not person.has_left
}

pub const database = saved_state.Database<State>.new()

// Users sign in with an email address that they've shown is theirs. Their session is in a cookie.
pub const store_options: saved_state.Options = saved_state.Options {
  members: members.Options {
    token_transport: :cookie,
    names: :confirmed_emails,
    top_role: Role.admin.rank(),  // so that an admin who leaves can be removed by another
  },
}

pub State is saved_state.Stored {
  keeps_members = true
  keeps_jobs = true
  staff_role = Role.captain.rank()  // The lowest rank for an export that takes `Staff`.

  // This runs after every change, whichever mutation, job or sign-up made it. If a rule is broken,
  // nothing is saved. `stet prove` shows that no mutation can break one that's `proved`.
  fn rules(before: State, after: State, edit tx: saved_state.Tx) {
    // A new table won't compile until it's listed here, which is a reminder to give it a rule.
    State { people: _, profiles: _, runs: _ } = after
    change = rules.Change { before, after, user_id: copy tx.user_id, role: tx.role }

    tx.guard_rule("only a captain can let someone in", change.keeps_membership())

    own_profile = tx.keeps_rule("only you can change your profile", change.is_own_profile())
    proved require own_profile

    schedule = tx.keeps_rule("only a captain can change a run", change.keeps_schedule())
    proved require schedule
  }
}
