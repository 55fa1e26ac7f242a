// Takes random steps on the real server and on a plain model of NOTES.md, and compares what each
// runner is shown after every step. The model shares no code with the server.
import random
import server/scenarios { TestClient, move_clock }
import ./account { signed_in }
import ./cover
import ./endings { force_profile }
import ./guide_lists
import ./main { play }
import ./pairings
import ./profiles { Member, guide_with, new_guide, new_runner, runner_with }
import ./records { record }
import ./schedule { add_run }
import ./ticks

// People are numbered, with the runners first. There's a run on each of the next few days.
const runner_count = 2
const people_count = 5
const run_count = 8

data Pair { run: Int, runner: Int, guide: Int }

type Step =
  | list(runner: Int, guide: Int, is_listed: Bool)
  | tick(run: Int, person: Int, is_coming: Bool)
  | set_effort(person: Int, minutes: Int, is_long: Bool)
  | confirm(Pair)
  | release(Pair)
  | finish_run(absent_runner: Int)

// ## The model

type Model {
  minutes: List<Int> = [6, 6, 5, 5, 5],
  is_long: List<Bool> = [false, false, true, true, true],
  listed: List<(Int, Int)> = [],  // runner and guide, in the order that they were listed
  ticked: List<(Int, Int)> = [],  // run and person
  pairs: List<Pair> = [],         // on the runs that are still to come
  outings: List<Pair> = [],
  next_run: Int = 0,
}

fn Model.is_acceptable(self, runner: Int, guide: Int) -> Bool {
  @listed.has((runner, guide))
    and @minutes[guide] <= @minutes[runner]
    and (@is_long[guide] or not @is_long[runner])
}

fn Model.guide_of(self, run: Int, runner: Int) -> Int? {
  @pairs.first_where(pair => pair.run == run and pair.runner == runner)?.guide
}

fn Model.offers(self, run: Int, runner: Int) -> List<Int> {
  earlier = (@outings + @pairs).filter(pair => pair.runner == runner and pair.run < run)
  @listed
    .filter(entry => entry.0 == runner)
    .map(entry => entry.1)
    .filter(guide => @is_acceptable(runner, guide) and @ticked.has((run, guide)))
    .filter(guide => not @pairs.any(pair => pair.run == run and pair.guide == guide))
    .sorted_by(guide => earlier.filter(it => it.guide == guide).map(it => it.run).max() else -1)
}

fn Model.familiar_count(self, runner: Int) -> Int {
  met = Set.of(@outings.filter(pair => pair.runner == runner).map(pair => pair.guide))
  var count = 0
  for guide in met {
    if @is_acceptable(runner, guide) { count += 1 }
  }

  count
}

fn Model.apply(edit self, step: Step) {
  match step {
    :list(runner, guide, is_listed) => set_entry(edit @listed, (runner, guide), is_listed)
    :tick(run, person, is_coming) => set_entry(edit @ticked, (run, person), is_coming)
    :set_effort(person, minutes, is_long) =>
      (@minutes[person], @is_long[person]) = (minutes, is_long)
    :confirm(pair) => @confirm(pair)
    :release(pair) => @pairs.retain(other => other != pair)
    :finish_run(absent_runner) => {
      @outings.append(@pairs.filter(it => it.run == @next_run and it.runner != absent_runner))
      @next_run += 1
    }
  }

  @pairs = @pairs.filter(pair => {
    pair.run >= @next_run
      and @is_acceptable(pair.runner, pair.guide)
      and @ticked.has((pair.run, pair.runner))
      and @ticked.has((pair.run, pair.guide))
  })
}

fn Model.confirm(edit self, pair: Pair) {
  if @guide_of(pair.run, pair.runner) is none and @offers(pair.run, pair.runner).has(pair.guide) {
    @pairs.push(pair)
    set_entry(edit @ticked, (pair.run, pair.runner), true)
  }
}

fn set_entry(edit entries: List<(Int, Int)>, entry: (Int, Int), is_there: Bool) {
  entries.retain(other => other != entry)
  if is_there { entries.push(entry) }
}

// ## The server

type Group { captain: TestClient, people: List<Member>, runs: List<Text> }

fn Group.new() -> Group {
  captain = signed_in("admin")
  people = List.filled_by(people_count, i => if i < runner_count {
    new_runner("r{i}")
  } else {
    new_guide("g{i}")
  })

  Group {
    captain,
    people,
    runs: List.filled_by(run_count, i => add_run(captain, "2027-03-0{i + 2}")),
  }
}

// `model` is as it was before the step.
fn Group.apply(self, step: Step, model: Model) {
  match step {
    :list(runner, guide, is_listed) =>
      @people[runner].client.send(Server.guide_lists.set_listed(@people[guide].id, is_listed))
    :tick(run, person, is_coming) =>
      @people[person].client.send(Server.ticks.set(@runs[run], is_coming))
    :set_effort(person, minutes, is_long) => @set_effort(person, "{minutes}:00", is_long)
    :confirm(pair) => {
      call = Server.pairings.confirm(@runs[pair.run], @people[pair.guide].id)
      @people[pair.runner].client.send(call) catch refusal { expect refusal.kind is :invalid }
    }
    :release(pair) => @people[pair.runner].client.send(
      Server.pairings.release(@runs[pair.run], @people[pair.guide].id)
    )
    :finish_run(absent_runner) => {
      move_clock(24h)
      ran = model.pairs.filter(it => it.run == model.next_run and it.runner != absent_runner)
      record(@captain, @runs[model.next_run], ran.map(pair => copy @people[pair.guide].id))
    }
  }
}

fn Group.set_effort(self, person: Int, pace: Str, is_long: Bool) {
  profile = if person < runner_count {
    runner_with(pace, if is_long { 10 } else { 5 })
  } else {
    guide_with(pace, if is_long { 10 } else { 5 })
  }

  force_profile(@people[person], profile)
}

fn Group.check_against(self, model: Model) {
  covers = @captain.send(Server.cover.runners())
  for runner in 0..runner_count {
    shown = @people[runner].client.send(Server.runner_runs.coming())
    expect shown.size == run_count - model.next_run
    for i, run in shown {
      number = model.next_run + i
      expect run.guide?.name == model.guide_of(number, runner).map(guide => "g{guide}")
      expect run.offers.map(offer => copy offer.name)
        == model.offers(number, runner).map(guide => "g{guide}")
    }

    expect covers.first_where(it => it.name == "r{runner}")?.familiar_count
      == model.familiar_count(runner)
  }
}

// ## The test

// Every guide starts out on every list, and has ticked every run.
fn opening_steps() -> List<Step> {
  var steps = List<Step>()
  for guide in runner_count..people_count {
    for runner in 0..runner_count { steps.push(:list(runner, guide, true)) }
    for run in 0..run_count { steps.push(:tick(run, guide, true)) }
  }

  steps
}

// Most steps add something, so that there are pairings for the others to disturb.
fn draw_step(edit rng: random.Rng, next_run: Int) -> Step {
  run = next_run + rng.below(2)
  (runner, guide) = (rng.below(runner_count), runner_count + rng.below(people_count - runner_count))
  match rng.below(20) {
    0..=3 => :list(runner, guide, rng.below(6) > 0)
    4..=9 => :tick(run, rng.below(people_count), rng.below(6) > 0)
    10..=11 => {
      // A runner usually gets an easy effort, and a guide usually gets wide limits.
      person = rng.below(people_count)
      is_guide = person >= runner_count
      (is_fast, is_long) = (is_guide == (rng.below(4) > 0), is_guide == (rng.below(4) > 0))
      :set_effort(person, if is_fast { 5 } else { 6 }, is_long)
    }
    12 => :release(Pair { run, runner, guide })
    else => :confirm(Pair { run, runner, guide })
  }
}

test "suggestions, pairings and cover agree with a plain model" with scenarios {
  set_time_limit(5m)
  play(() => {
    var rng = random.new(each(1..=8)), model = Model {}
    group = Group()
    for step in opening_steps() {
      group.apply(step, model)
      model.apply(step)
    }

    for number in 1..140 {
      step: Step = if number % 20 == 0 {
        :finish_run(rng.below(8))
      } else {
        draw_step(edit rng, model.next_run)
      }

      group.apply(step, model)
      model.apply(step)
      group.check_against(model)
    }

    expect not model.outings.is_empty()
  })
}
