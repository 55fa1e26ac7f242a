import tasks
import test_tabs { css }
import server/backend
import server/private_rows { Private }
import server/scenarios { becomes_true, wait }
import ./clubs { Club, book, small_club }
import ./guide_lists
import ./guide_runs
import ./helpers {
  add_run, cancel_run, confirm_guide, effort_of, list_guides, new_guide, new_runner, offered,
  pairing_count, record, run_on, tick, untick, verdicts,
}
import ./main { play }
import ./runner_runs
import ./state { GuideList, Mark, Person, Profile, Side }

test "a runner is offered the guide they ran with longest ago, and confirms them"
    with scenarios, test_tabs {
  play(() => {
    club = small_club()
    Club { captain, rae, gus, fay, .. } = club

    // Gus has the oldest outing and the most, but also the latest.
    for (day, guide) in [("01", copy gus), ("02", copy fay), ("04", copy gus)] {
      run = book(club, "2027-03-{day}", rae, guide, at: "09:30")
      wait(if day == "04" { 48h } else if day == "02" { 24h } else { 1h })
      record(captain, run, [copy guide.id])
    }

    tab = rae.client.open_tab("/")
    expect verdicts(tab) == ["Suggested guide: Fay"]
    expect tab.is_visible("You last ran together 2 days ago.")
    tab.click(css("summary", text: "1 other guide is free"))
    expect tab.texts(css("details small")) == ["You last ran together today."]

    tab.click("Confirm Fay for Saturday 6 March, 9:00 am")
    expect verdicts(tab) == ["Fay is guiding you"]
    expect tab.is_visible("If they can't make it, Gus could stand in.")
    expect tab.is_focused(css(".run"))
  })
}

test "a runner changes their mind, and picks a guide who wasn't the suggestion"
    with scenarios, test_tabs {
  play(() => {
    tab = small_club().rae.client.open_tab("/")
    tab.click("Confirm Gus for Saturday 6 March, 9:00 am")
    tab.click("Change guide on Saturday 6 March, 9:00 am")
    tab.click("Release")
    expect tab.is_checked("I'm going on Saturday 6 March, 9:00 am")
    tab.click(css("summary"))
    tab.click("Confirm Fay for Saturday 6 March, 9:00 am")
    expect verdicts(tab) == ["Fay is guiding you"] and pairing_count() == 1
  })
}

test "confirming weeks ahead rotates the guides" with scenarios, test_tabs {
  play(() => {
    Club { captain, rae, gus, fay, .. } = small_club()
    for day in ["13", "20"] {
      tick(add_run(captain, "2027-03-{day}"), [copy gus, copy fay])
    }

    tab = rae.client.open_tab("/")
    tab.click("Confirm Gus for Saturday 6 March, 9:00 am")
    tab.click("Confirm Fay for Saturday 13 March, 9:00 am")
    expect verdicts(tab) == ["Gus is guiding you", "Fay is guiding you", "Suggested guide: Gus"]
    expect tab.is_visible("You have an earlier pairing, on Saturday 6 March.")
  })
}

test "a later pairing, a canceled one, a no-show and another runner's don't count as outings"
    with scenarios {
  play(() => {
    club = small_club()
    Club { captain, rae, gus, run, .. } = club
    ron = new_runner("Ron")
    list_guides(ron, [copy gus])
    _ = book(club, "2027-03-13", rae, gus)
    cancel_run(captain, book(club, "2027-03-03", rae, gus))
    missed = book(club, "2027-03-01", rae, gus, at: "09:15")
    rons = book(club, "2027-03-01", ron, gus, at: "10:15")
    wait(90m)
    record(captain, missed, [])
    record(captain, rons, [copy gus.id])

    // Gus was listed first, so he stays ahead only while he ties with Fay.
    expect offered(rae, run) == ["Gus", "Fay"]
  })
}

test "only guides who are listed, able, coming and free are offered" with scenarios, test_tabs {
  play(() => {
    Club { rae, gus, fay, run, .. } = small_club()
    (slow, short) = (new_guide("Sol", "6:01", 20), new_guide("Shay", "4:00", 4.9))
    ron = new_runner("Ron")
    list_guides(rae, [copy slow, copy short, new_guide("Abe")])
    tick(run, [slow, short, new_guide("Una")])
    list_guides(ron, [copy gus])
    confirm_guide(ron, run, gus)
    expect offered(rae, run) == ["Fay"]

    tab = rae.client.open_tab("/")
    untick(run, fay)
    expect becomes_true(15s, () => verdicts(tab) == ["No guide yet"])
  })
}

test "the second of two runners to confirm a guide is told, and offered another"
    with scenarios, test_tabs {
  play(() => {
    Club { rae, gus, .. } = small_club()
    ron = new_runner("Ron")
    list_guides(ron, [copy gus])
    (slow_tab, quick_tab) = (rae.client.open_tab("/"), ron.client.open_tab("/"))
    slow_tab.set_network(:late_request(2s))
    slow_tab.click("Confirm Gus for Saturday 6 March, 9:00 am")
    quick_tab.click("Confirm Gus for Saturday 6 March, 9:00 am")
    wait(10s)
    expect verdicts(quick_tab) == ["Gus is guiding you"]
    expect verdicts(slow_tab) == ["Suggested guide: Fay"]
    expect slow_tab.is_visible("Another runner has just confirmed Gus for this run.")
  })
}

test "a runner with a choice hears when a guide is another runner's only one"
    with scenarios, test_tabs {
  play(() => {
    Club { rae, gus, fay, run, .. } = small_club()
    (ron, hint) = (new_runner("Ron"), "Another runner has nobody but Gus")
    list_guides(ron, [gus])
    expect not rae.client.open_tab("/").has_text(css("main"), hint)

    tick(run, [rae, ron])
    tab = rae.client.open_tab("/")
    expect verdicts(tab) == ["Suggested guide: Gus"] and tab.has_text(css(".run .verdict"), hint)
    expect not ron.client.open_tab("/").has_text(css("main"), "Another runner")

    list_guides(ron, [fay])
    expect not rae.client.open_tab("/").has_text(css("main"), "Another runner")

    // Once Ron has a guide, it doesn't matter that only Gus could stand in.
    una = new_guide("Una")
    list_guides(rae, [una])
    tick(run, [una])
    confirm_guide(ron, run, fay)
    expect not rae.client.open_tab("/").has_text(css("main"), "Another runner")
  })
}

test "a canceled run gives no hint about anyone's list" with scenarios {
  play(() => {
    Club { captain, rae, gus, run, .. } = small_club()
    ron = new_runner("Ron")
    list_guides(ron, [copy gus])
    tick(run, [ron])
    expect rae.client.send(Server.runner_runs.coming())[0].needed_elsewhere == [gus.id]
    cancel_run(captain, run)
    expect rae.client.send(Server.runner_runs.coming())[0].needed_elsewhere.is_empty()
  })
}

// Everyone has ticked every run, and every runner has listed every guide.
fn large_group(runner_count: Int, guide_count: Int, run_count: Int) -> State {
  var db = State {}
  (runner_ids, guide_ids) = (
    List.filled_by(runner_count, i => Text("r{i}")),
    List.filled_by(guide_count, i => Text("g{i}")),
  )
  for id in runner_ids + guide_ids {
    side = if runner_ids.has(id) { Side.runner } else { Side.guide }
    db.people.put(id, Person { name: id, is_let_in: true })
    db.profiles.put(id, Profile { side, effort: effort_of("6:00", 5) })
    if side is :runner { db.guide_lists.put(id, Private(id, GuideList { guide_ids })) }
    for run in 0..run_count { db.ticks.put(("{run}", id), Mark {}) }
  }

  for run in 0..run_count {
    starts = Moment.epoch() + 24h * (run + 1)
    db.runs.put("{run}", Run {
      details: run_on("{time.date(starts)}", "00:00"),
      zone_name: "UTC",
      starts,
    })
  }

  db
}

// A test's CPU time is counted in calls and loop passes, so it's the same on every machine.
const quickly = tasks.Limits { cpu: :total(50ms) }

test "a runner in a large group gets a month of runs quickly" {
  db = large_group(40, 80, 4)
  run_count = tasks.isolated(limits: quickly, () => {
    runner_runs.coming(backend.fake_user("r0"), db, Moment.epoch()).size
  })

  expect run_count == 4
}

// Each group has as many entries on its lists. So this fails if the work grows with the square of
// the runners or of the guides, and not if it's in proportion to the rows.
test "a member's screens take work in proportion to the lists, whatever the group's shape" {
  (runner_count, guide_count) = each((10, 320), (40, 80), (320, 10))
  var db = large_group(runner_count, guide_count, 4)
  free_count = each(0, 2, guide_count)
  for run_id in db.runs.all().keys() {
    for guide in 0..guide_count - free_count { db.ticks.remove((run_id, "g{guide}")) }
  }

  (runner, guide, now) = (backend.fake_user("r0"), backend.fake_user("g0"), Moment.epoch())
  sizes = tasks.isolated(
    limits: quickly,
    () => (
      runner_runs.coming(runner, db, now)[0].offers.size,
      guide_lists.directory(runner, db, now).guides.size,
      guide_runs.coming(guide, db, now)[0].unguided_count,
    ),
  )
  expect sizes == (free_count, guide_count, runner_count)
}
