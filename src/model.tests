// Takes random steps on the real server and on a plain model of NOTES.md. After every step it
// compares whether that was accepted, and what each person is shown. The model shares no code with
// the server.
import random
import time
import server/scenarios { TestClient, move_clock }
import ../share/effort { Kilometers }
import ./cover
import ./guide_lists
import ./guide_runs
import ./helpers {
  Member, add_run, cancel_run, force_profile, guide_with, move_run, new_guide, record, runner_with,
  set_profile, signed_in, tick,
}
import ./introductions
import ./main { play }
import ./notices
import ./pairings
import ./people
import ./requests
import ./rosters
import ./runner_runs
import ./ticks

// People and runs are numbered. Time is in minutes from the midnight that began 1 March 2027.
const people_count = 6
const the_captain = people_count
const day = 24 * 60

// The later runs fall on either side of the 90th day after the first few. Some days have two.
const run_days = [1, 1, 2, 3, 30, 30, 60, 60, 91, 92, 93, 94, 150]
const run_minutes = [540, 570, 540, 540, 540, 600, 540, 600, 540, 540, 540, 540, 540]

// `minute` is counted from the run's midnight.
data Meeting { minute: Int, place: Text = "the north gate" }

data Someone { is_guide: Bool, minutes: Int, is_long: Bool }
data Pair { run: Int, runner: Int, guide: Int }

// Whoever takes a `list` or a `tick` step agrees to end any pairing that it would.
type Step =
  | list(runner: Int, guide: Int, is_listed: Bool)
  | tick(run: Int, person: Int, is_coming: Bool)
  | unlist_unasked(runner: Int, guide: Int)
  | untick_unasked(run: Int, person: Int)
  | set_profile(person: Int, Someone)
  | set_disabled(person: Int, is_disabled: Bool)
  | confirm(Pair)
  | release(Pair)
  | ask(run: Int, runner: Int)
  | introduce(Pair)
  | accept(Pair)
  | decline(Pair)
  | move(run: Int, Meeting)
  | cancel(run: Int)
  | record(run: Int, absent_runner: Int)
  | wait_until(Int)

// ## The model

type Event =
  | confirmed(by: Int)
  | released(by: Int, why: Text)
  | pulled_out(by: Int, why: Text)
  | dropped
  | guide_unable(guide: Int)
  | runner_disabled(runner: Int)
  | moved(from_minute: Int)
  | canceled
  | guide_wanted
  | asked(by: Int)
  | guide_free
  | introduced(guide: Int)

// A notice has to say how the run stands now, so the only time in this is the one that a move left.
data News { person: Int, run: Int, event: Event }

fn News.is_of_pairing(self) -> Bool {
  @event is not :moved(_) | :canceled | :guide_wanted | :asked(_) | :guide_free | :introduced(_)
}

const strong_guide = Someone { is_guide: true, minutes: 5, is_long: true }
const easy_runner = Someone { is_guide: false, minutes: 6, is_long: false }

type Model {
  now: Int = 9 * 60,
  people: List<Someone> = List.filled(people_count, strong_guide),
  disabled: List<Int> = [],
  listed: List<(Int, Int)> = [],  // runner and guide, in the order that they were listed
  ticked: List<(Int, Int)> = [],  // run and person
  meetings: List<Meeting> = run_minutes.map(minute => Meeting { minute }),
  canceled: List<Int> = [],
  recorded: List<Int> = [],
  pairs: List<Pair> = [],
  outings: List<Pair> = [],
  news: List<News> = [],
  turned_down: List<(Int, Int)> = [],   // runner and guide
  ever_ticked: List<(Int, Int)> = [],   // run and person
  asked_guides: List<(Int, Int)> = [],  // run and guide
  requests: List<(Int, Int)> = [],      // run and runner
  introductions: List<Pair> = [],
}

fn Model.is_guide(self, person: Int) -> Bool {
  @people[person].is_guide and not @disabled.has(person)
}

fn Model.is_runner(self, person: Int) -> Bool {
  not @people[person].is_guide and not @disabled.has(person)
}

fn Model.start_of(self, run: Int) -> Int { run_days[run] * day + @meetings[run].minute }
fn Model.is_planned(self, run: Int) -> Bool { not @canceled.has(run) and not @recorded.has(run) }
fn Model.is_open(self, run: Int) -> Bool { @is_planned(run) and @now < @start_of(run) + 60 }

fn Model.can_match(self, guide: Int, runner: Int) -> Bool {
  @is_runner(runner) and @is_able(guide, runner)
}

fn Model.is_able(self, guide: Int, runner: Int) -> Bool {
  @is_guide(guide)
    and @people[guide].minutes <= @people[runner].minutes
    and (@people[guide].is_long or not @people[runner].is_long)
}

fn Model.is_acceptable(self, runner: Int, guide: Int) -> Bool {
  @listed.has((runner, guide)) and @can_match(guide, runner)
}

fn Model.pair_of(self, run: Int, person: Int) -> Pair? {
  @pairs.first_where(pair => pair.run == run and (pair.runner == person or pair.guide == person))
}

// Whether they're in a pair on another open run that starts less than an hour from this one.
fn Model.is_elsewhere(self, run: Int, person: Int) -> Bool {
  others = every_run.filter(it => it != run and (@start_of(it) - @start_of(run)).abs() < 60)
  @is_open(run) and others.any(it => @is_open(it) and @pair_of(it, person) is not none)
}

fn Model.may_move(self, run: Int, meeting: Meeting) -> Bool {
  var moved = copy self
  moved.meetings[run] = meeting
  is_taken = every_run.any(
    it => it != run and not @canceled.has(it) and @start_of(it) == moved.start_of(run)
  )
  not is_taken
    and not everyone.any(it => @pair_of(run, it) is not none and moved.is_elsewhere(run, it))
}

// Whether they're in a pair on a run that's under way.
fn Model.is_out(self, person: Int) -> Bool {
  @pairs.any(
    it => @is_open(it.run) and @start_of(it.run) <= @now and [it.runner, it.guide].has(person)
  )
}

fn Model.guide_of(self, run: Int, runner: Int) -> Int? {
  @pairs.first_where(pair => pair.run == run and pair.runner == runner)?.guide
}

fn Model.runner_of(self, run: Int, guide: Int) -> Int? {
  @pairs.first_where(pair => pair.run == run and pair.guide == guide)?.runner
}

// The runners who are going, and aren't paired on it or less than an hour away.
fn Model.unguided(self, run: Int) -> List<Int> {
  everyone.filter(
    it => @is_runner(it)
      and @ticked.has((run, it))
      and @guide_of(run, it) is none
      and not @is_elsewhere(run, it)
  )
}

const everyone = List.filled_by(people_count, i => i)
const every_run = List.filled_by(run_days.size, i => i)

fn Model.last_outing(self, run: Int, runner: Int, guide: Int) -> Int? {
  booked = @pairs.filter(pair => @is_planned(pair.run) and @start_of(pair.run) < @start_of(run))
  together = (@outings + booked).filter(pair => pair.runner == runner and pair.guide == guide)
  together.map(pair => pair.run).max_by(it => @start_of(it))
}

fn Model.is_free(self, run: Int, guide: Int) -> Bool {
  @is_guide(guide)
    and @ticked.has((run, guide))
    and @pair_of(run, guide) is none
    and not @is_elsewhere(run, guide)
}

fn Model.offers(self, run: Int, runner: Int) -> List<Int> {
  if @is_elsewhere(run, runner) { return [] }
  @listed
    .filter(entry => entry.0 == runner)
    .map(entry => entry.1)
    .filter(guide => @can_match(guide, runner) and @is_free(run, guide))
    .sorted_by(guide => @last_outing(run, runner, guide).map(it => @start_of(it)) else -1)
}

fn Model.hints(self, run: Int, runner: Int) -> List<Int> {
  offers = @offers(run, runner)
  if not @is_open(run) or @guide_of(run, runner) is not none or offers.size < 2 { return [] }
  offers.filter(guide => @unguided(run).any(other => @offers(run, other) == [guide]))
}

fn Model.needs_guide(self, run: Int, runner: Int) -> Bool {
  @is_open(run) and @unguided(run).has(runner)
}

fn Model.may_ask(self, run: Int, runner: Int) -> Bool {
  0 < @start_of(run) - @now <= 168 * 60
    and @needs_guide(run, runner)
    and @offers(run, runner).is_empty()
}

fn Model.qualifies(self, pair: Pair) -> Bool {
  Pair { run, runner, guide } = pair
  @needs_guide(run, runner)
    and @is_free(run, guide)
    and @can_match(guide, runner)
    and not (@listed + @turned_down).has((runner, guide))
}

fn Model.introduced_to(self, run: Int, runner: Int) -> Int? {
  @introductions.first_where(it => it.run == run and it.runner == runner)?.guide
}

fn Model.days_since(self, run: Int) -> Int { @now / day - run_days[run] }

fn Model.familiar_count(self, runner: Int) -> Int {
  recent = @outings.filter(pair => pair.runner == runner and @days_since(pair.run) <= 90)
  everyone.count(guide => @is_acceptable(runner, guide) and recent.any(pair => pair.guide == guide))
}

fn Model.shown_runs(self) -> List<Int> {
  every_run
    .filter(run => @now < @start_of(run) + 60 and not @recorded.has(run))
    .sorted_by(run => @start_of(run))
}

fn Model.accepts(self, step: Step) -> Bool {
  match step {
    :list(runner, guide, is_listed) => @is_runner(runner) and (@is_guide(guide) or not is_listed)
    :tick(run, person, _) => not @disabled.has(person) and @is_open(run)
    :unlist_unasked(runner, guide) => @accepts_unasked(:list(runner, guide, false))
    :untick_unasked(run, person) => @accepts_unasked(:tick(run, person, false))
    :set_profile(person, someone) =>
      not @disabled.has(person) and (someone.is_guide == @is_guide(person) or not @is_out(person))
    :confirm(pair) => {
      is_possible = @pair_of(pair.run, pair.runner) is none
        and not @is_elsewhere(pair.run, pair.runner)
        and @offers(pair.run, pair.runner).has(pair.guide)
      @is_runner(pair.runner) and @is_open(pair.run) and (is_possible or @pairs.has(pair))
    }
    :release(pair) => @is_runner(pair.runner) and @is_open(pair.run)
    :ask(run, runner) => @requests.has((run, runner)) or @may_ask(run, runner)
    :introduce(pair) => @qualifies(pair)
      and not @introductions.any(it => it != pair and (it.run, it.guide) == (pair.run, pair.guide))
    :accept(pair) | :decline(pair) => @introductions.has(pair)
    :move(run, meeting) => @is_planned(run)
      and @now < min(@start_of(run), run_days[run] * day + meeting.minute)
      and @may_move(run, meeting)
    :cancel(run) => not @recorded.has(run)
    :record(run, _) => not @canceled.has(run) and @start_of(run) <= @now
    :set_disabled(_, _) | :wait_until(_) => true
  }
}

fn Model.accepts_unasked(self, step: Step) -> Bool {
  var after = copy self
  after.change(step)
  @accepts(step) and after.pairs == @pairs
}

// What each of a pair should have been warned of, in the hour after their run's start.
fn Model.warnings(self) -> List<News> {
  var due = List<News>()
  for Pair { run, runner, guide } in @pairs {
    if @canceled.has(run) or not (@start_of(run) <= @now < @start_of(run) + 60) { continue }
    if not @is_able(guide, runner) {
      due.push(News { person: runner, run, event: :guide_unable(guide) })
    }

    if @disabled.has(runner) {
      due.push(News { person: guide, run, event: :runner_disabled(runner) })
    }
  }

  due
}

fn Model.apply(edit self, step: Step) {
  before = copy self
  @change(step)
  if step is not :wait_until(_) { @warn(before.warnings()) }
  @end_searches()
  for (run, runner) in @requests.sorted() {
    has_new_offers = before.offers(run, runner).is_empty() and not @offers(run, runner).is_empty()
    if has_new_offers and step.taken_by() != runner {
      @news.push(News { person: runner, run, event: :guide_free })
    }
  }
}

fn Step.taken_by(self) -> Int {
  match self {
    :list(person, _, _) | :tick(_, person, _) | :set_profile(person, _) | :ask(_, person) => person
    :unlist_unasked(person, _) | :untick_unasked(_, person) => person
    :confirm(pair) | :release(pair) | :accept(pair) | :decline(pair) => pair.runner
    else => the_captain
  }
}

fn Model.end_searches(edit self) {
  @requests =
    @requests.filter(((run, runner)) => @needs_guide(run, runner) and @now < @start_of(run))
  @introductions = @introductions.filter(it => @qualifies(it))
  @news = @news.filter(it => match it.event {
    :guide_wanted => not @ticked.has((it.run, it.person))
    :asked(runner) => @needs_guide(it.run, runner)
    :guide_free => @needs_guide(it.run, it.person) and not @offers(it.run, it.person).is_empty()
    :introduced(guide) => @introduced_to(it.run, it.person) == guide
    else => true
  })
}

fn Model.ask(edit self, run: Int, runner: Int) {
  @requests.push((run, runner))
  set_entry(edit @news, News { person: the_captain, run, event: :asked(runner) }, true)
  for guide in everyone.filter(it => @can_match(it, runner) and not @is_elsewhere(run, it)) {
    if not (@ever_ticked + @asked_guides).has((run, guide)) {
      @asked_guides.push((run, guide))
      @news.push(News { person: guide, run, event: :guide_wanted })
    }
  }
}

fn Model.warn(edit self, were_due: [News]) {
  due = @warnings()
  @news.retain(it => due.has(it) or not were_due.has(it))
  for warning in due.filter(it => not were_due.has(it) and @is_open(it.run)) {
    @news.retain(
      it => not (it.is_of_pairing() and (it.run, it.person) == (warning.run, warning.person))
    )
    @news.push(warning)
  }
}

fn Model.change(edit self, step: Step) {
  match step {
    :list(runner, guide, is_listed) => {
      if is_listed or @listed.has((runner, guide)) {
        set_entry(edit @turned_down, (runner, guide), not is_listed)
      }

      set_entry(edit @listed, (runner, guide), is_listed)
      @end_unsuitable(runner, "has chosen to change guide")
    }
    :tick(run, person, is_coming) => {
      set_entry(edit @ticked, (run, person), is_coming)
      if is_coming { set_entry(edit @ever_ticked, (run, person), true) }
      if not is_coming and @pair_of(run, person) is some(pair) {
        @end(pair, person, "has pulled out of this run")
      }
    }
    :unlist_unasked(runner, guide) => @change(:list(runner, guide, false))
    :untick_unasked(run, person) => @change(:tick(run, person, false))
    :set_profile(person, someone) => {
      why = match (@people[person].is_guide, someone.is_guide) {
        (true, true) => "has changed their limits"
        (false, false) => "has changed their pace or distance"
        (true, false) => "isn't guiding at present"
        (false, true) => "isn't running at present"
      }

      @people[person] = someone
      @end_unsuitable(person, why)
    }
    :set_disabled(person, is_disabled) => {
      set_entry(edit @disabled, person, is_disabled)
      doing = if @people[person].is_guide { "guiding" } else { "running" }
      @end_unsuitable(person, "isn't {doing} at present")
    }
    :confirm(pair) => if not @pairs.has(pair) {
      @pairs.push(pair)
      @change(:tick(pair.run, pair.runner, true))
      @tell(pair, pair.runner, :confirmed(pair.runner))
    }
    :release(pair) => if @pairs.has(pair) { @end(pair, pair.runner, "has chosen to change guide") }
    :ask(run, runner) => if not @requests.has((run, runner)) { @ask(run, runner) }
    :introduce(pair) => if not @introductions.has(pair) {
      @introductions.retain(it => (it.run, it.runner) != (pair.run, pair.runner))
      @introductions.push(pair)
      @news.push(News { person: pair.runner, run: pair.run, event: :introduced(pair.guide) })
    }
    :accept(pair) => {
      @change(:list(pair.runner, pair.guide, true))
      @change(:confirm(pair))
    }
    :decline(pair) => @turned_down.push((pair.runner, pair.guide))
    :move(run, meeting) => if meeting != @meetings[run] {
      @news.retain(it => it.run != run or it.event is not :moved(_))
      @tell_of_run(run, :moved(@meetings[run].minute))
      @meetings[run] = meeting
    }
    :cancel(run) => if not @canceled.has(run) {
      @canceled.push(run)
      @news.retain(it => it.run != run)
      @tell_of_run(run, :canceled)
    }
    :record(run, absent_runner) => {
      set_entry(edit @recorded, run, true)
      @outings.retain(pair => pair.run != run)
      @outings.append(@pairs.filter(pair => pair.run == run and pair.runner != absent_runner))
    }
    :wait_until(minute) => @now = minute
  }
}

fn Model.end_unsuitable(edit self, person: Int, why: Str) {
  coming = @pairs.filter(it => @is_planned(it.run) and @now < @start_of(it.run))
  for pair in coming.sorted_by(it => @start_of(it.run)) {
    if not @is_acceptable(pair.runner, pair.guide) { @end(pair, person, why) }
  }
}

fn Model.end(edit self, pair: Pair, person: Int, why: Str) {
  @pairs.retain(other => other != pair)
  @tell(
    pair,
    person,
    if person == pair.guide { :pulled_out(person, why) } else { :released(person, why) },
  )
  if @disabled.has(person) { @news.push(News { person, run: pair.run, event: :dropped }) }
}

// Tells this person's partner what they've done, in place of what either had heard of that run's
// pair.
fn Model.tell(edit self, pair: Pair, person: Int, event: Event) {
  partner = if person == pair.guide { pair.runner } else { pair.guide }
  @news.retain(
    it => not (it.is_of_pairing() and it.run == pair.run and [person, partner].has(it.person))
  )
  @news.push(News { person: partner, run: pair.run, event })
}

// Someone who is disabled keeps their ticks, so they'll need to know if they come back.
fn Model.tell_of_run(edit self, run: Int, event: Event) {
  for person in everyone.filter(it => @ticked.has((run, it))) {
    @news.push(News { person, run, event })
  }
}

const day_names: [Str; 7] = [
  "Monday", "Tuesday", "Wednesday", "Thursday", "Friday", "Saturday", "Sunday",
]

// Every run is in the morning.
fn time_of(minute: Int) -> Text { "{minute / 60}:{(minute % 60).zero_pad(2)} am" }

fn Model.words_of(self, news: News) -> Text {
  (meeting, date) = (@meetings[news.run], date_after(run_days[news.run]))
  on = "on {day_names[run_days[news.run] % 7]} {date.day} {time.month_names[date.month - 1]}"
  at = time_of(meeting.minute)
  match news.event {
    :confirmed(by) => "p{by} has confirmed you as their guide {on}, {at}."
    :released(by, why) => "p{by} no longer needs you as their guide {on}, {at}. p{by} {why}."
    :pulled_out(by, why) =>
      "p{by} can no longer guide you {on}, {at}. p{by} {why}. Please choose another guide."
    :dropped => "Your pairing {on}, {at} ended when your account was disabled."
    :guide_unable(guide) => "p{guide} can't guide you at present, so don't count on them {on}, {at}. You can change guide."
    :runner_disabled(runner) =>
      "p{runner} can't run with you at present, so don't count on them {on}, {at}."
    :moved(from_minute) =>
      "The {time_of(from_minute)} run {on} now meets at {at} at {meeting.place}."
    :canceled => "The run {on}, {at} has been canceled."
    :guide_wanted => "A runner needs a guide {on}, {at}. If you can come, please tick that run."
    :asked(by) => "p{by} has asked for a guide {on}, {at}."
    :guide_free => "One of your guides is free {on}, {at}. You can confirm them now."
    :introduced(guide) => "Admin has introduced p{guide}, who could guide you {on}, {at}."
  }
}

fn set_entry<T: Equal + Copy>(edit entries: List<T>, take entry: T, is_there: Bool) {
  entries.retain(other => other != entry)
  if is_there { entries.push(entry) }
}

// ## The server

type Group { captain: TestClient, people: List<Member>, runs: List<Text> }

fn Group.new() -> Group {
  captain = signed_in("admin")
  Group {
    captain,
    people: everyone.map(i => new_guide("p{i}")),
    runs: every_run.map(
      run => add_run(captain, "{date_after(run_days[run])}", clock_at(run_minutes[run]))
    ),
  }
}

fn date_after(days: Int) -> time.Date {
  time.Date { year: 2027, month: 3, day: 1 }.plus_days(days) else panic("it's this year")
}

fn clock_at(minute: Int) -> Text { "{(minute / 60).zero_pad(2)}:{(minute % 60).zero_pad(2)}" }

// `model` is as it was before the step.
fn Group.apply(edit self, step: Step, model: Model) {
  match step {
    :list(runner, guide, is_listed) => @people[runner].client.send(
      Server.guide_lists.set_listed(@people[guide].id, is_listed, agreed_run_ids: @runs)
    )
    :tick(run, person, is_coming) => {
      partner = if model.guide_of(run, person) is some(guide) {
        some(guide)
      } else {
        model.runner_of(run, person)
      }

      agreed = partner.map(it => copy @people[it].id)
      @people[person].client.send(
        Server.ticks.set(@runs[run], is_coming, agreed_partner_id: agreed)
      )
    }
    :unlist_unasked(runner, guide) =>
      @people[runner].client.send(Server.guide_lists.set_listed(@people[guide].id, false))
    :untick_unasked(run, person) => @people[person].client.send(Server.ticks.set(@runs[run], false))
    :set_profile(person, Someone { is_guide, minutes, is_long }) => {
      (pace, distance) = ("{minutes}:00", if is_long { Kilometers(10) } else { Kilometers(5) })
      force_profile(
        @people[person],
        if is_guide { guide_with(pace, distance) } else { runner_with(pace, distance) },
      )
    }
    :set_disabled(person, is_disabled) => {
      @captain.send(Server.people.set_disabled(@people[person].id, is_disabled))
      if not is_disabled and model.disabled.has(person) {
        @people[person].client = signed_in("p{person}")
      }
    }
    :confirm(pair) => @people[pair.runner].client.send(
      Server.pairings.confirm(@runs[pair.run], @people[pair.guide].id)
    )
    :release(pair) => @people[pair.runner].client.send(
      Server.pairings.release(@runs[pair.run], @people[pair.guide].id)
    )
    :ask(run, runner) => @people[runner].client.send(Server.requests.ask(@runs[run]))
    :introduce(Pair { run, runner, guide }) => @captain.send(
      Server.introductions.introduce(@runs[run], @people[runner].id, @people[guide].id)
    )
    :accept(Pair { run, runner, guide }) =>
      @people[runner].client.send(Server.introductions.accept(@runs[run], @people[guide].id))
    :decline(Pair { run, runner, guide }) =>
      @people[runner].client.send(Server.introductions.decline(@runs[run], @people[guide].id))
    :move(run, Meeting { minute, place }) => move_run(@captain, @runs[run], clock_at(minute), place)
    :cancel(run) => cancel_run(@captain, @runs[run])
    :record(run, absent_runner) => {
      ran = model.pairs.filter(it => it.run == run and it.runner != absent_runner)
      record(@captain, @runs[run], ran.map(pair => copy @people[pair.guide].id))
    }
    :wait_until(minute) => {
      move_clock(1m * (minute - model.now))
      if minute - model.now > 7 * day { @sign_in_again(model) }
    }
  }
}

fn Group.sign_in_again(edit self, model: Model) {
  @captain = signed_in("admin")
  for person in everyone.filter(it => not model.disabled.has(it)) {
    @people[person].client = signed_in("p{person}")
  }
}

// Takes the step on both sides.
fn Group.take_step(edit self, edit model: Model, step: Step) {
  @apply(step, model) catch refusal {
    expect refusal.kind is :invalid | :forbidden | :not_found | :signed_out
    expect not model.accepts(step)
    return
  }

  expect model.accepts(step)
  model.apply(step)
}

fn name_of(person: Int) -> Text { "p{person}" }

fn Group.check_against(self, model: Model, run: Int) {
  for person in everyone.filter(it => not model.disabled.has(it)) {
    if model.is_runner(person) { @check_runner(model, person) } else { @check_guide(model, person) }
    check_notices(@people[person].client, model, person)
  }

  check_notices(@captain, model, the_captain)
  covers = @captain.send(Server.cover.runners())
  expect covers.map(it => (copy it.name, it.familiar_count)).sorted()
    == everyone.filter(it => model.is_runner(it)).map(it => (name_of(it), model.familiar_count(it)))

  roster = @captain.send(Server.rosters.one(@runs[run]))
  if roster.turnout is some(turnout) {
    expect turnout.free_guides.map(it => copy it.name)
      == everyone.filter(it => model.is_free(run, it)).map(name_of)
    for runner in model.unguided(run) { check_going(turnout, model, run, runner) }
  }

  pairs = model.pairs.filter(pair => pair.run == run).sorted_by(pair => pair.runner)
  expect roster.sheet.pairs.map(it => (copy it.runner, copy it.guide, it.did_run))
    == pairs.map(it => (name_of(it.runner), name_of(it.guide), model.outings.has(it)))
}

fn check_notices(client: TestClient, model: Model, person: Int) {
  heard = client.send(Server.notices.mine())
  current = model.news.filter(it => it.person == person and model.now < model.start_of(it.run) + 60)
  expect heard.map(notice => copy notice.text) == current.reversed().map(it => model.words_of(it))
}

fn check_going(turnout: rosters.Turnout, model: Model, run: Int, runner: Int) {
  shown =
    turnout.runners.first_where(it => it.name == name_of(runner)) else panic("they aren't listed")
  expect shown.has_asked == model.requests.has((run, runner))
  expect shown.introduced == model.introduced_to(run, runner).map(name_of)
  expect shown.turned_down.map(it => copy it.name)
    == model.turned_down.filter(it => it.0 == runner).map(it => name_of(it.1))
}

fn Group.check_runner(self, model: Model, runner: Int) {
  shown = @people[runner].client.send(Server.runner_runs.coming())
  expect shown.map(it => copy it.id) == model.shown_runs().map(run => copy @runs[run])
  for i, run in model.shown_runs() {
    offers = model.offers(run, runner)
    expect shown[i].is_canceled == model.canceled.has(run)
    expect shown[i].is_coming == model.ticked.has((run, runner))
    expect shown[i].guide?.name == model.guide_of(run, runner).map(name_of)
    expect shown[i].guide?.is_able
      == model.guide_of(run, runner).map(it => model.is_able(it, runner))
    expect (shown[i].paired_nearby is not none) == model.is_elsewhere(run, runner)
    expect shown[i].offers.map(offer => copy offer.name) == offers.map(name_of)
    expect shown[i].needed_elsewhere == model.hints(run, runner).map(it => copy @people[it].id)
    expect (shown[i].asking is :standing) == model.requests.has((run, runner))
    expect (shown[i].asking is :standing | :possible) == model.accepts(:ask(run, runner))
    expect shown[i].introduced?.name == model.introduced_to(run, runner).map(name_of)
    for j, guide in offers {
      expect shown[i].offers[j].last_outing == match model.last_outing(run, runner, guide) {
        none => :none_yet
        some(last) if model.recorded.has(last) => :ran(model.days_since(last))
        some(last) => :booked(date_after(run_days[last]))
      }
    }
  }
}

fn Group.check_guide(self, model: Model, guide: Int) {
  shown = @people[guide].client.send(Server.guide_runs.coming())
  expect shown.map(it => copy it.id) == model.shown_runs().map(run => copy @runs[run])
  for i, run in model.shown_runs() {
    expect shown[i].runner?.name == model.runner_of(run, guide).map(name_of)
    expect shown[i].runner?.is_in_group
      == model.runner_of(run, guide).map(it => model.is_runner(it))
    expect shown[i].unguided_count == model.unguided(run).count(it => model.can_match(guide, it))
  }
}

// ## The tests

// Everyone starts out having listed everyone else and ticked every run, and half of them run.
fn opening_steps() -> List<Step> {
  var steps = List<Step>()
  for person in everyone {
    steps.push(:set_profile(person, easy_runner))
    for other in everyone { steps.push(:list(person, other, true)) }
    steps.push(:set_profile(person, strong_guide))
    for run in 0..run_days.size { steps.push(:tick(run, person, true)) }
  }

  for person in 0..people_count / 2 { steps.push(:set_profile(person, easy_runner)) }
  steps
}

// Most steps add something, so that there are pairings for the others to disturb. `run` is the one
// that's nearest in time.
fn draw_step(edit rng: random.Rng, model: Model, run: Int) -> Step {
  (person, other) = (rng.below(people_count), rng.below(people_count))
  soon = min(run + rng.below(3) / 2, run_days.size - 1)
  runner = draw_from(edit rng, everyone.filter(it => model.is_runner(it)))
  guide = draw_from(edit rng, everyone.filter(it => model.is_guide(it)))
  is_starting = model.is_open(run) and model.start_of(run) <= model.now
  if is_starting and rng.below(4) == 0 { return switch_sides(model, person) }
  if is_starting and rng.below(4) == 0 { return draw_lapse(edit rng, model, person) }
  match rng.below(47) {
    0..=4 => :list(runner, guide, rng.below(3) > 0)
    5..=10 => :tick(soon, person, rng.below(3) > 0)
    11..=13 => {
      // A runner usually gets an easy effort, and a guide usually gets wide limits.
      is_guide = model.people[person].is_guide
      (is_fast, is_long) = (is_guide == (rng.below(4) > 0), is_guide == (rng.below(4) > 0))
      :set_profile(person, Someone { is_guide, minutes: if is_fast { 5 } else { 6 }, is_long })
    }
    14 => switch_sides(model, person)
    15 => :set_disabled(person, true)
    16..=19 => :set_disabled(draw_from(edit rng, model.disabled), false)
    20..=21 => :release(model.pair_of(soon, runner) else Pair { run: soon, runner, guide })
    22 => :release(Pair { run: soon, runner: person, guide: other })
    23..=24 => :record(rng.below(run + 1), rng.below(2 * people_count))
    25 if rng.below(3) == 0 => :cancel(rng.below(soon + 1))
    26..=28 => :confirm(Pair { run: soon, runner: person, guide: other })
    29..=32 => :move(soon, Meeting {
      minute: [8 * 60, 8 * 60 + 45, 9 * 60, 9 * 60 + 45, 11 * 60][rng.below(5)],
      place: "gate {rng.below(2)}",
    })
    33 => :unlist_unasked(runner, guide)
    34..=35 => :untick_unasked(soon, person)
    else => :confirm(Pair { run: soon, runner, guide })
  }
}

// The person becomes unable to run with their partner, or able again.
fn draw_lapse(edit rng: random.Rng, model: Model, person: Int) -> Step {
  if not model.disabled.is_empty() and rng.below(2) == 0 {
    return :set_disabled(draw_from(edit rng, model.disabled), false)
  }

  someone = model.people[person]
  if rng.below(2) == 0 { return :set_disabled(person, true) }
  :set_profile(person, Someone { ..someone, minutes: 4 + rng.below(4) })
}

// Draws anyone if there's nobody to choose from.
fn draw_from(edit rng: random.Rng, people: [Int]) -> Int {
  if people.is_empty() { rng.below(people_count) } else { people[rng.below(people.size)] }
}

fn switch_sides(model: Model, person: Int) -> Step {
  :set_profile(person, if model.people[person].is_guide { easy_runner } else { strong_guide })
}

test "what's accepted, and what each person is shown, agree with a plain model" with scenarios {
  set_time_limit(5m)
  play(() => {
    var rng = random.new(each(1..=8)), model = Model {}, group = Group()
    for step in opening_steps() { group.take_step(edit model, step) }
    for run in 0..run_days.size {
      // Some steps come before the run, some in the hour after its start, and some once it has
      // closed.
      for (minutes, step_count) in [(-30, 14), (20, 12), (90, 3)] {
        group.take_step(edit model, :wait_until(max(model.now, model.start_of(run) + minutes)))
        for _ in 0..step_count {
          group.take_step(edit model, draw_step(edit rng, model, run))
          group.check_against(model, run)
        }
      }

      // A run that's left now may be recorded late.
      if rng.below(6) > 0 {
        group.take_step(edit model, :record(run, rng.below(2 * people_count)))
      }
    }

    expect model.outings.any(pair => model.days_since(pair.run) > 90)
  })
}

fn draw_search_step(edit rng: random.Rng, model: Model, run: Int) -> Step {
  soon = run + rng.below(3) / 2
  runner = draw_from(edit rng, model.unguided(soon))
  guide = draw_from(edit rng, everyone.filter(it => model.is_free(soon, it)))
  pair = Pair { run: soon, runner, guide }
  match rng.below(20) {
    0..=4 => :tick(soon, rng.below(people_count), true)
    5..=7 => :ask(soon, runner)
    8..=10 => :introduce(pair)
    11 => :accept(pair)
    12 => :decline(pair)
    else => draw_step(edit rng, model, run)
  }
}

// Nobody starts out with a list or a tick. The first four runs are close together, and two overlap.
test "requests and introductions agree with the model, in a group that's short of guides"
    with scenarios {
  set_time_limit(5m)
  play(() => {
    var rng = random.new(each(1..=24)), model = Model {}, group = Group()
    for person in 0..people_count / 2 {
      group.take_step(edit model, :set_profile(person, easy_runner))
    }

    for run in 0..4 {
      for (minutes, step_count) in [(-90, 40), (20, 12)] {
        group.take_step(edit model, :wait_until(max(model.now, model.start_of(run) + minutes)))
        for _ in 0..step_count {
          group.take_step(edit model, draw_search_step(edit rng, model, run))
          group.check_against(model, run)
        }
      }
    }
  })
}
