import calls { Edit }
import test_tabs { css }
import server/scenarios { move_clock, wait }
import ./clubs { Club, about_to_run, small_club }
import ./helpers {
  cancel_run, confirm_guide, invited, list_guides, new_runner, record, release_guide, run_on,
  sheet_of,
}
import ./main { play }
import ./schedule

test "a captain records who ran, and corrects it" with scenarios, test_tabs {
  play(() => {
    Club { captain, fay, run, .. } = about_to_run()
    ron = new_runner("Ron")
    list_guides(ron, [copy fay])
    confirm_guide(ron, run, fay)
    wait(2h)

    tab = captain.open_tab("/schedule")
    expect tab.texts(css("[aria-label='Waiting to be recorded'] a")) == ["Monday 1 March, 9:30 am"]
    tab.click("Monday 1 March, 9:30 am")
    tab.click("Ron with Fay")
    tab.click("Record the run")
    expect sheet_of(captain, run).pairs.map(pair => pair.did_run) == [true, false]
    tab.click("Schedule")
    expect tab.texts(css("[aria-label='Latest runs'] .badge")) == ["1 pair ran"]

    tab.click("Monday 1 March, 9:30 am")
    expect tab.is_checked("Rae with Gus") and not tab.is_checked("Ron with Fay")
    tab.click("Ron with Fay")
    tab.click("Rae with Gus")
    tab.click("Correct the record")
    expect sheet_of(captain, run).pairs.map(pair => pair.did_run) == [false, true]
  })
}

test "a run with no pairs can be recorded" with scenarios, test_tabs {
  play(() => {
    (run, (cal, _)) = (small_club().run, invited("Cal", :captain))
    expect cal.open_tab("/schedule/{run}").is_visible("No runner has ticked this run yet.")
    move_clock(24h * 5 + 2h)
    office = cal.open_tab("/schedule/{run}")
    expect office.is_visible("No pairs were confirmed for this run.")
    office.click("Record the run")
    office.click("Schedule")
    expect office.texts(css(".schedule .badge")) == ["0 pairs ran"]
  })
}

test "a run that's still to come, or was canceled, can't be recorded" with scenarios {
  play(() => {
    Club { captain, run, .. } = about_to_run()
    expect record(captain, run, []) fails e and e.message == "That run hasn't started yet."
    wait(1h)
    cancel_run(captain, run)
    expect record(captain, run, []) fails e and e.message == "That run was canceled."
  })
}

test "only a captain records a run, and only its confirmed pairs" with scenarios {
  play(() => {
    Club { captain, rae, gus, fay, run } = about_to_run()
    wait(1h)
    saving = Server.records.save(Seen.of(sheet_of(captain, run)), [copy gus.id])
    expect gus.client.send(saving) fails e and e.kind is :forbidden
    expect rae.client.send(saving) fails e and e.kind is :forbidden
    expect record(captain, run, [fay.id]) fails e and e.message.contains("the runner confirmed")
  })
}

test "a swap at the meeting point stops a record that was begun before it" with scenarios {
  play(() => {
    Club { captain, rae, gus, fay, run } = about_to_run()
    wait(35m)
    before_swap = Seen.of(sheet_of(captain, run))
    release_guide(rae, run, gus)
    confirm_guide(rae, run, fay)
    expect captain.send(Server.records.save(before_swap, [])) fails e
      and e.code == "changed_elsewhere"

    // A record closes the run at once.
    record(captain, run, [copy fay.id])
    expect release_guide(rae, run, fay) fails e and e.message == "That run is over."
    expect cancel_run(captain, run) fails e and e.message.contains("has been recorded")
  })
}

test "a record that nobody ran isn't overwritten by a captain who hasn't seen it" with scenarios {
  play(() => {
    Club { captain, gus, run, .. } = about_to_run()
    wait(2h)
    unrecorded = Seen.of(sheet_of(captain, run))
    record(captain, run, [])
    expect captain.send(Server.records.save(unrecorded, [gus.id])) fails e
      and e.code == "changed_elsewhere"
  })
}

test "a record is saved just if no different one was made since its sheet was shown"
    with scenarios {
  play(() => {
    Club { captain, gus, fay, run, .. } = about_to_run()
    ron = new_runner("Ron")
    list_guides(ron, [copy fay])
    confirm_guide(ron, run, fay)
    wait(2h)

    records: List<List<Text>> = [[], [copy gus.id], [copy fay.id], [copy gus.id, copy fay.id]]
    (earlier, since) = (records.get(each(0..=4)), records[each(0..4)])
    if earlier is some(guides) { record(captain, run, guides) }
    seen = Seen.of(sheet_of(captain, run))
    record(captain, run, since)

    is_saved = captain.post_call(Server.records.save(seen, [gus.id])).status() == 200
    expect is_saved == (earlier == since)
  })
}

test "an edit can't reopen a recorded run, even if the server's clock is set back" with scenarios {
  play(() => {
    Club { captain, gus, run, .. } = about_to_run()
    wait(35m)
    record(captain, run, [gus.id])
    move_clock(-20m)
    change = Edit.of(run_on("2027-03-01", "09:30"), run_on("2027-03-01", "10:00"))
    expect captain.send(Server.schedule.change(run, change)) fails e
      and e.message == "That run has already started."
  })
}
