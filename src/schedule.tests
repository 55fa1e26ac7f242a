import test_tabs { BrowserTab, css, open_blank_tab }
import server/scenarios { move_clock, stored_rows, wait }
import ./helpers { add_run, cancel_run, joined, new_guide, run_on, sign_in_by_form, signed_in }
import ./main { play }
import ./rosters
import ./ticks

fn fill_in(tab: BrowserTab, day: Str, at: Str) {
  tab.type("Day", day)
  tab.type("Start time", at)
  tab.type("Name of the run", "Canal path")
  tab.type("Meeting point", "the lock")
}

test "a captain adds a weekly run, edits one week and cancels another" with scenarios, test_tabs {
  play(() => {
    tab = signed_in("admin").open_tab("/schedule")
    expect tab.has_text(css("main"), "There are no runs coming up.")
    tab.click("Add a run")
    fill_in(tab, "2027-03-06", "09:30")
    tab.type("Repeat", "2")
    tab.click("Add to the schedule")
    expect tab.texts(css(".schedule a"))
      == ["Saturday 6 March, 9:30 am", "Saturday 13 March, 9:30 am"]

    tab.click("Saturday 6 March, 9:30 am")
    tab.click("Edit")
    tab.type("Start time", "14:00")
    tab.click("Save")
    expect tab.texts(css("h1")) == ["Saturday 6 March, 2:00 pm"]

    tab.click("Schedule")
    tab.click("Saturday 13 March, 9:30 am")
    tab.click("Cancel this run")
    tab.click("Cancel the run")
    expect tab.is_visible("This run has been canceled.") and not tab.is_visible("Edit")
  })
}

test "a time that has passed, is taken or is years away is explained" with scenarios, test_tabs {
  play(() => {
    captain = signed_in("admin")
    _ = add_run(captain, "2027-03-13")
    tab = captain.open_tab("/new-run")
    (day, refusal) = each(
      ("2027-03-01", "That time has already passed."),
      ("2027-03-06", "There's already a run on Saturday 13 March, 9:00 am."),
      ("9999-12-31", "Choose a day within the next year."),
    )
    fill_in(tab, day, "09:00")
    tab.type("Repeat", "2")
    tab.click("Add to the schedule")
    expect tab.has_text(css("form"), refusal)
    expect captain.send(Server.rosters.overview()).coming.size == 1
  })
}

test "a weekly run keeps its local time when the clocks change" {
  (winter, summer) = (run_on("2027-03-27"), run_on("2027-04-03"))
  expect "{start_of(winter, "Europe/London")}" == "2027-03-27T09:00:00.000Z"
  expect "{start_of(summer, "Europe/London")}" == "2027-04-03T08:00:00.000Z"
  expect start_of(winter, "Nowhere/Special") fails _
}

test "a run can't move to another day, or be edited once it has started" with scenarios {
  play(() => {
    captain = signed_in("admin")
    (id, saved) = (add_run(captain, "2027-03-01", "10:00"), run_on("2027-03-01", "10:00"))
    expect captain.send(Server.schedule.change(id, Edit.of(saved, run_on("2027-03-02")))) fails e
      and e.message.contains("another day")
    wait(1h)
    later = Edit.of(saved, run_on("2027-03-01", "18:00"))
    expect captain.send(Server.schedule.change(id, later)) fails e
      and e.message == "That run has already started."
  })
}

test "a captain who is abroad can't add Saturday's run a second time" with scenarios {
  play(() => {
    captain = signed_in("admin")
    captain.send(Server.schedule.add("Europe/London", run_on("2027-03-06"), 1))
    expect captain.send(Server.schedule.add("Europe/Paris", run_on("2027-03-06"), 1)) fails e
      and e.message == "There's already a run on Saturday 6 March, 9:00 am."
  })
}

test "a run is refused just if another starts at that moment, or would be shown as doing so"
    with scenarios {
  play(() => {
    captain = signed_in("admin")
    zones: [Text] = ["UTC", "Europe/Paris", "Pacific/Kiritimati", "Pacific/Pago_Pago"]
    (first_zone, first) = (zones[each(0, 2, 3)], run_on("2027-03-06"))
    (zone_name, wanted) =
      (zones[each(0..4)], run_on("2027-03-06", each("09:00", "09:00:30", "10:00")))
    captain.send(Server.schedule.add(first_zone, first, 1))

    // The second is added at that time, or is moved to it.
    reply = if each(true, false) {
      captain.post_call(Server.schedule.add(zone_name, wanted, 1))
    } else {
      early = run_on("2027-03-06", "06:15")
      captain.send(Server.schedule.add(zone_name, early, 1))
      listed = captain.send(Server.rosters.overview()).coming.map(it => copy it.run)
      id = (listed.first_where(it => it.details == early) else panic("it was just added")).id
      captain.post_call(Server.schedule.change(id, Edit.of(early, wanted)))
    }

    is_clash =
      wanted.when() == first.when() or start_of(wanted, zone_name) == start_of(first, first_zone)
    expect reply.contains("There's already a run") == is_clash
    expect (reply.status() == 200) == not is_clash
  })
}

test "a canceled run frees its time" with scenarios {
  play(() => {
    captain = signed_in("admin")
    first = add_run(captain, "2027-03-06")
    cancel_run(captain, first)
    expect add_run(captain, "2027-03-06") != first
  })
}

test "a member can't open the schedule, or add a run" with scenarios, test_tabs {
  play(() => {
    rae = joined("Rae")
    expect rae.open_tab("/schedule").texts(css("h1")) == ["You don't have permission to do that."]
    expect rae.send(Server.schedule.add("UTC", run_on("2027-03-06"), 1)) fails e
      and e.kind is :forbidden
  })
}

test "the first run is in the time zone of the captain's device, and so are its days"
    with scenarios, test_tabs {
  play(() => {
    tab = open_blank_tab()
    tab.set_time_zone("America/Los_Angeles")
    tab.visit("/new-run")
    sign_in_by_form(tab, "admin", "a-password")

    // That has passed in UTC, but it's just after one in the morning there.
    fill_in(tab, "2027-03-01", "07:00")
    tab.click("Add to the schedule")
    expect tab.texts(css("[aria-label='Coming up'] a")) == ["Monday 1 March, 7:00 am"]
  })

  details = run_on("2027-03-01", "07:00")
  run = Run { details, zone_name: "", starts: start_of(details, "America/Los_Angeles") }
  expect run.days_ago(run.starts + 16h) == 0 and run.days_ago(run.starts + 17h) == 1
}

fn form_in(device_zone: Str) -> BrowserTab {
  tab = open_blank_tab()
  tab.set_time_zone(device_zone)
  tab.visit("/new-run")
  sign_in_by_form(tab, "admin", "a-password")
  tab
}

test "a captain in Sydney adds London's run in London's time" with scenarios, test_tabs {
  play(() => {
    (captain, _) = (signed_in("admin"), new_guide("Fay"))
    captain.send(Server.schedule.add("Europe/London", run_on("2027-03-06"), 1))
    tab = form_in("Australia/Sydney")
    fill_in(tab, "2027-03-13", "09:00")
    tab.click("Add to the schedule")
    run = copy captain.send(Server.rosters.overview()).coming[1].run.id

    move_clock(24h * 12 + 59m)
    fay = signed_in("Fay")
    for is_coming in [true, false, true] { fay.send(Server.ticks.set(run, is_coming)) }
    move_clock(2m)
    expect fay.send(Server.ticks.set(run, false)) fails e and e.message == "That run is over."
  })
}

test "a new run is in the zone that its form shows, which starts as the latest run's"
    with scenarios, test_tabs {
  play(() => {
    captain = signed_in("admin")
    (device, london, tokyo) =
      (each("Australia/Sydney", "America/Los_Angeles"), "Europe/London", "Asia/Tokyo")
    schedules: List<(List<(Text, Text)>, Text)> = [
      ([], device),
      ([("06", london)], london),
      ([("06", london), ("07", tokyo)], tokyo),
      ([("07", london), ("06", tokyo)], london),

      // A run on the 9th is canceled, and one on the 2nd is over.
      ([("06", london), ("09", tokyo)], london),
      ([("09", tokyo)], device),
      ([("02", tokyo)], tokyo),
    ]
    (runs, expected) = schedules[each(0..7)]
    for (day, zone_name) in runs {
      captain.send(Server.schedule.add(zone_name, run_on("2027-03-{day}"), 1))
    }

    for it in captain.send(Server.rosters.overview()).coming {
      if it.run.details.day.day == 9 { cancel_run(captain, it.run.id) }
    }

    move_clock(48h)
    tab = form_in(device)
    expect tab.value("Time zone") == expected

    chosen = each(expected[..], "America/New_York")
    if chosen != expected {
      tab.type("Time zone", "new york")
      tab.click(css("[role=option]", text: chosen))
    }

    fill_in(tab, "2027-03-13", "09:00")
    tab.type("Repeat", "2")
    tab.click("Add to the schedule")
    added = stored_rows("runs").filter(row => row.value.contains("Canal path"))
    expect added.size == 2 and added.all(row => row.value.contains(chosen))
    tab.click("Add a run")
    expect tab.value("Time zone") == chosen
  })
}
