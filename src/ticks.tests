import test_tabs { css }
import server/scenarios { wait }
import ./guide_runs
import ./helpers {
  add_run, cancel_run, guide_with, joined, new_guide, new_runner, set_profile, signed_in, tick,
  untick,
}
import ./main { play }
import ./runner_runs

test "a guide sees the coming runs in order, and ticks those they can make"
    with scenarios, test_tabs {
  play(() => {
    (captain, gus) = (signed_in("admin"), new_guide("Gus"))
    tab = gus.client.open_tab("/")
    expect tab.has_text(css("main"), "There are no runs coming up.")
    _ = (add_run(captain, "2027-03-13"), add_run(captain, "2027-03-06"))
    cancel_run(captain, add_run(captain, "2027-03-09", "18:30"))
    tab.reload()
    expect tab.texts(css(".run h2"))
      == ["Saturday 6 March, 9:00 am", "Tuesday 9 March, 6:30 pm", "Saturday 13 March, 9:00 am"]
    expect tab.count(css(".run input")) == 2 and tab.is_visible("This run has been canceled.")

    tab.click("I can guide on Saturday 13 March, 9:00 am")
    expect gus.client.send(Server.guide_runs.coming()).map(run => run.is_coming)
      == [false, false, true]
    tab.click("I can guide on Saturday 13 March, 9:00 am")
    expect not gus.client.send(Server.guide_runs.coming()).any(run => run.is_coming)
  })
}

test "a tick that can't be saved goes back, and the runner is told" with scenarios, test_tabs {
  play(() => {
    _ = add_run(signed_in("admin"), "2027-03-06")
    tab = new_runner("Rae").client.open_tab("/")
    tab.set_network(:offline)
    tab.click("I'm going on Saturday 6 March, 9:00 am")
    wait(1m)
    expect not tab.is_checked("I'm going on Saturday 6 March, 9:00 am")
    expect tab.has_text(css("body"), "The server can't be reached")
  })
}

test "a run can be ticked until an hour after its start, unless it's canceled" with scenarios {
  play(() => {
    (captain, rae) = (signed_in("admin"), new_runner("Rae"))
    (today, canceled) = (add_run(captain, "2027-03-01", "10:00"), add_run(captain, "2027-03-06"))
    cancel_run(captain, canceled)
    expect rae.client.send(Server.ticks.set(canceled, true)) fails e
      and e.message == "That run has been canceled."

    wait(119m)
    tick(today, [copy rae])
    wait(1m)
    expect untick(today, rae) fails e and e.message == "That run is over."
    expect rae.client.send(Server.runner_runs.coming()).map(run => copy run.id) == [canceled]
  })
}

test "someone who hasn't been let in can't see a run or tick one" with scenarios {
  play(() => {
    (run, wes) = (add_run(signed_in("admin"), "2027-03-06"), joined("Wes"))
    set_profile(wes, guide_with("5:00", 10))
    expect wes.send(Server.guide_runs.coming()) fails e and e.kind is :forbidden
    expect wes.send(Server.ticks.set(run, true)) fails e
      and e.message == "A captain hasn't let you in yet."
  })
}
