// What the server saves. rules.stet has the rules that every change has to follow.
import time
import server/members
import server/private_rows { Private }
import server/saved_state
import server/store
import ../share/effort { Effort }
import ../share/run_details { Note, RunDetails }
import ./ending_specs
import ./introductions
import ./requests
import ./roles { Role }
import ./rules
import ./terms

// A form shows the message that follows each `where`.
pub type UserName = Text
  where not it.is_blank() and it.char_count() <= 100, "Enter a name of up to 100 characters."

// Anyone can join, but the runs show where blind runners will be, so a captain lets each person in.
// `is_disabled` follows their account.
pub data Person { name: UserName, is_let_in: Bool = false, is_disabled: Bool = false }

// Saved rows have the field under its first name, so that stays here.
pub Person is store.Row { is_disabled as "has_left" }

pub type Side = runner | guide

// A guide's effort is their limits: their fastest pace and their longest distance.
pub data Profile { side: Side, effort: Effort }

pub type Phone = Text
  where it.size <= 30 and it.bytes.all(c => c is '0'..='9' | ' ' | '+' | '-' | '(' | ')' | '.'),
    "Enter a phone number, or leave this blank."

// The notes may be about someone's sight or health.
pub data Card { phone: Phone, notes: Note }

// A guide stays turned down until the runner lists them.
pub data GuideList { guide_ids: List<Text>, turned_down: List<Text> = [] }

pub type RunStatus = planned | canceled | recorded

// `starts` is the moment at which the details' day and time come in that time zone.
pub data Run { details: RunDetails, zone_name: Text, starts: Moment, status: RunStatus = :planned }

// A run stays open for a while after its start, so that a runner whose guide hasn't turned up can
// still confirm another at the meeting point.
pub const open_after_start = 1h

// When it closes, unless it's recorded or canceled first. Its news lasts until then either way.
pub fn Run.closing_time(self) -> Moment { @starts + open_after_start }

// Whether people can still tick the run, and confirm or release a guide.
pub fn Run.is_open(self, now: Moment) -> Bool { @status is :planned and now < @closing_time() }

// Counts days on the calendar where the run was, so last night's run was "yesterday".
pub fn Run.days_ago(self, now: Moment) -> Size {
  // It's how many midnights have passed since the start.
  claim if 2000 <= @details.day.year <= 3000 and (now - @starts).ms().abs() < 1 << 42 {
    of_day = @details.time
    start_ms = ((of_day.hour * 60 + of_day.minute) * 60 + of_day.second) * 1000 + of_day.ms
    result == max(0, (start_ms * 1000 + now.micros() - @starts.micros()) / 86_400_000_000)
  }

  local_now = @details.day.at(@details.time) + (now - @starts)
  max(0, time.days_between(@details.day, time.date(local_now)))
}

pub data RunIndexes { starts: store.Index<Moment> }

pub RunIndexes is store.Indexes<Text, Run> {
  fn add_keys(edit self, _id: Text, run: Run) { @starts.add(run.starts) }
}

// A runner has confirmed a guide. The table's key is the run and the guide, so there's no way to
// save one guide for two people on a run.
pub data Pairing { runner_id: Text }

pub data PairingIndexes { person: store.Index<Text>, run_and_runner: store.Index<(Text, Text)> }

pub PairingIndexes is store.Indexes<(Text, Text), Pairing> {
  fn add_keys(edit self, key: (Text, Text), pairing: Pairing) {
    @person.add(key.1)
    @person.add(pairing.runner_id)

    // Being unique, this gives a runner one guide on a run at most.
    @run_and_runner.add_unique((key.0, pairing.runner_id))
  }
}

// A captain has recorded that a pair ran. It has the same key as their pairing.
pub data Outing { runner_id: Text }

// A captain has proposed a guide who isn't on the runner's list.
pub data Introduction { guide_id: Text, captain_id: Text }

// A row whose key says all that there is to say.
pub data Mark {}

// A run's topics have its id.
pub type Topic =
  | welcome
  | run(Text)
  | pairing(Text)
  | guide_wanted(Text)
  | request(run_id: Text, runner_id: Text)
  | guide_free(Text)
  | introduction(Text)

pub fn Topic.is_about(self, run_id: Str) -> Bool {
  match self {
    :welcome => false
    :run(id)
      | :pairing(id)
      | :guide_wanted(id)
      | :request(id, _)
      | :guide_free(id)
      | :introduction(id) => id == run_id
  }
}

// notices.stet has a notice's life, and what these fields mean for it.
pub data Notice {
  topic: Topic,
  text: Text,
  expires: Moment,
  is_correction: Bool = false,
  is_dismissed: Bool = false,
}

pub type Pairings = store.Table<(Text, Text), Pairing, store.InMemory, PairingIndexes>
pub type Outings = store.Table<(Text, Text), Outing>

pub type State {
  pub people: store.Table<Text, Person> = store.Table(),                   // by account id
  pub profiles: store.Table<Text, Profile> = store.Table(),                // by account id
  pub cards: store.Table<Text, Private<Card>> = store.Table(),             // by account id
  pub guide_lists: store.Table<Text, Private<GuideList>> = store.Table(),  // by runner
  pub runs: store.Table<Text, Run, store.InMemory, RunIndexes> = store.Table(),
  pub ticks: store.Table<(Text, Text), Mark> = store.Table(),  // who is coming, by run and person
  pub pairings: Pairings = store.Table(),
  pub outings: Outings = store.Table(),
  pub notices: store.Table<(Text, Text), Notice> = store.Table(),  // by person and id

  // These are by run and person. A request's row stays while its runner needs a guide, though the
  // request only stands until the run starts.
  pub unticks: store.Table<(Text, Text), Mark> = store.Table(),
  pub asked_guides: store.Table<(Text, Text), Mark> = store.Table(),
  pub requests: store.Table<(Text, Text), Mark> = store.Table(),
  pub introductions: store.Table<(Text, Text), Introduction> = store.Table(),  // by run and runner
}

pub State is store.Tables

pub fn State.name_of(self, id: Str) -> Text { @people.get(id)?.name else "" }

pub fn State.is_in_group(self, id: Str) -> Bool {
  @people.get(id) is some(person) and person.is_let_in and not person.is_disabled
}

// Returns none unless they're in the group, and on that side.
pub fn State.effort_as(self, side: Side, id: Str) -> Effort? {
  claim result
    == if terms.is_in_group_as(self, side, id) { @profiles.row(id)?.effort } else { none }

  profile = try @profiles.get(id)
  if profile.side == side and @is_in_group(id) { profile.effort } else { none }
}

pub fn State.everyone_as(self, side: Side) -> Map<Text, Effort> {
  claim every id: Text { result.has(id) == terms.is_in_group_as(self, side, id) }

  var efforts = Map<Text, Effort>()
  for id in @profiles.all().keys() {
    if @effort_as(side, id) is some(effort) { efforts[id] = effort }
  }

  efforts
}

pub fn State.is_coming(self, run_id: Str, person_id: Str) -> Bool {
  @ticks.has((run_id, person_id))
}

// The runners and guides who have ticked the run, and are still in the group.
pub fn State.who_is_coming(self, run_id: Str) -> List<Text> {
  claim every id: Text {
    result.has(id) == (terms.has_ticked(self, run_id, id) and @is_in_group(id))
  }

  @ticks.all().under(run_id).keys().map(key => copy key.1).filter(id => @is_in_group(id))
}

pub fn State.is_paired(self, run_id: Str, guide_id: Str, runner_id: Str) -> Bool {
  @pairings.get((run_id, guide_id))?.runner_id == runner_id
}

pub fn State.guide_of(self, run_id: Str, runner_id: Str) -> Text? {
  claim (result is not none) == terms.has_guide(self, run_id, runner_id)
  claim if result is some(id) { @pairings.row((run_id, id))?.runner_id == runner_id }

  (key, _) = try @pairings.find(it => it.run_and_runner, (run_id, runner_id))
  key.1
}

// This asks about both sides, since someone who switches once a run is over keeps their pair.
pub fn State.is_in_pair(self, run_id: Str, person_id: Str) -> Bool {
  claim result == terms.is_in_pair(self, run_id, person_id)

  @pairings.has((run_id, person_id)) or @guide_of(run_id, person_id) is not none
}

// Whether they're a guide and a runner in the group, and the guide can match the runner.
pub fn State.can_guide(self, guide_id: Str, runner_id: Str) -> Bool {
  claim result == terms.can_match(self, guide_id, runner_id)

  @effort_as(:guide, guide_id) is some(limits)
    and @effort_as(:runner, runner_id) is some(effort)
    and limits.covers(effort)
}

pub const database = saved_state.Database<State>.new()

// Users sign in with an email address that they've shown is theirs. Their session is in a cookie.
pub const store_options: saved_state.Options = saved_state.Options {
  members: members.Options {
    token_transport: :cookie,
    names: :confirmed_emails,
    top_role: Role.admin.rank(),  // so that an admin who leaves can be removed by another
  },
}

pub State is saved_state.Stored {
  keeps_members = true
  keeps_jobs = true
  staff_role = Role.captain.rank()  // The lowest rank for an export that takes `Staff`.

  // Almost any change can affect a runner who is looking for a guide, so no mutation is left to
  // remember that. This runs just before the rules.
  fn add_to_change(before: State, edit after: State, edit tx: saved_state.Tx) {
    requests.follow_change(before, edit after, edit tx)
    introductions.follow_change(edit after, tx.now)
  }

  // This runs after every change, whichever mutation, job or sign-up made it. If a rule is broken,
  // nothing is saved. `stet prove` shows that no mutation can break one that's `proved`.
  fn rules(before: State, after: State, edit tx: saved_state.Tx) {
    // A new table won't compile until it's listed here, which is a reminder to give it a rule.
    State {
      people: _,
      profiles: _,
      cards: _,
      guide_lists: _,
      runs: _,
      ticks: _,
      pairings: _,
      outings: _,
      notices: _,
      unticks: _,
      asked_guides: _,
      requests: _,
      introductions: _,
    } = after

    change = rules.Change { before, after, user_id: copy tx.user_id, role: tx.role, now: tx.now }

    membership = tx.keeps_rule("only a captain can let someone in", change.keeps_membership())
    proved require membership

    own_name = tx.keeps_rule("nobody in the group takes another's name", change.keeps_names_apart())
    proved require own_name

    own_profile = tx.keeps_rule("only you can change your profile", change.is_own_profile())
    proved require own_profile

    own_card = tx.keeps_rule("only you can change your card", change.is_own_card())
    proved require own_card

    own_list = tx.keeps_rule("only a runner can change their list", change.is_own_list())
    proved require own_list

    schedule = tx.keeps_rule("only a captain can change a run", change.keeps_schedule())
    proved require schedule

    closed = tx.keeps_rule("a run that's over stays over", change.keeps_runs_closed())
    proved require closed

    same_day = tx.keeps_rule("a run stays on its day", change.keeps_run_days())
    proved require same_day

    own_ticks = tx.keeps_rule("only you can change your ticks", change.is_own_ticks())
    proved require own_ticks

    own_request = tx.keeps_rule("only you can ask for your guide", change.is_own_request())
    proved require own_request

    introduced =
      tx.keeps_rule("only a captain can introduce a guide", change.is_introduced_by_captain())
    proved require introduced

    welcome =
      tx.keeps_rule("no unable or unwanted guide is introduced", change.introduces_welcome_guides())
    proved require welcome

    by_runner =
      tx.keeps_rule("only the runner can confirm a pairing", change.is_confirmed_by_runner())
    proved require by_runner

    not_taken = tx.keeps_rule("nobody takes a guide who is confirmed", change.takes_no_guide())
    proved require not_taken

    suitable =
      tx.keeps_rule("only a suitable guide is confirmed", change.confirms_suitable_guides())
    proved require suitable

    one_pair = tx.keeps_rule("nobody is in two pairs on a run", change.pairs_people_once())
    proved require one_pair

    ended_by_pair = tx.keeps_rule("only one of a pair can end it", change.is_ended_by_pair())
    proved require ended_by_pair

    frozen = tx.keeps_rule("a closed run's pairs don't change", change.keeps_pairs_of_closed_runs())
    proved require frozen

    told = tx.keeps_rule("the partner is told when a pairing ends", change.tells_partners())
    proved require told

    known = tx.keeps_rule("nobody's pairing ends without their knowing", change.tells_leavers())
    proved require known

    still_hold = change.leaves_pairings_suitable()
    tx.guard_rule("a pairing that no longer holds is ended", still_hold)

    recorded = tx.keeps_rule("only a captain can record an outing", change.keeps_outings())
    proved require recorded

    confirmed = tx.keeps_rule("only a confirmed pair is recorded", change.records_confirmed_pairs())
    proved require confirmed

    if not tx.skips_proof {
      // Nobody becomes paired on two open runs that start less than an hour apart.
      proved require if terms.pairings_have_runs(before) {
        terms.pairings_have_runs(after) and terms.pairs_nobody_twice(before, after, tx.now)
      }

      // Whoever loses their partner is told why.
      proved require if terms.coming_pairings_hold(before, tx.now)
          and terms.open_pairs_keep_sides(before, tx.now) {
        ending_specs.says_why(before, after, tx.user_id, tx.now)
      }

      // Until a run closes, a pair who can't run together are either parted or warned.
      proved require terms.warns_partners(before, after, tx.now)

      // No runner is left with an introduction to a guide who doesn't qualify.
      proved require terms.introductions_hold(after, tx.now)

      // These are about all of the rows, so each says that what was true before a change still is.
      proved require if terms.lists_have_no_repeats(before) { terms.lists_have_no_repeats(after) }
      proved require if terms.outings_have_pairings(before) { terms.outings_have_pairings(after) }
      proved require if terms.open_pairs_keep_sides(before, tx.now) {
        terms.open_pairs_keep_sides(after, tx.now)
      }

      proved require if terms.coming_pairings_hold(before, tx.now) {
        terms.coming_pairings_hold(after, tx.now) and still_hold
      }
    }
  }
}
