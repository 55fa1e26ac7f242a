import test_tabs { BrowserTab, css }
import server/scenarios
import ./helpers { joined, runner_with, set_profile }
import ./main { play }

fn fill_in(tab: BrowserTab, minutes: Str, seconds: Str, distance: Str) {
  tab.type("Minutes", minutes)
  tab.type("Seconds", seconds)
  tab.type("Kilometers", distance)
  tab.click("Save profile")
}

test "a runner enters their pace and distance, and finds them again" with scenarios, test_tabs {
  play(() => {
    rae = joined("Rae")
    tab = rae.open_tab("/profile")
    tab.click("A blind or partially sighted runner")
    fill_in(tab, "6", "30", "7.5")
    expect tab.is_visible("Saved. You run 7.5 km at 6 min 30 sec per km.")
    expect rae.send(Server.profiles.mine()) == runner_with("6:30", 7.5)
    tab.reload()
    expect tab.value("Seconds") == "30" and tab.value("Kilometers") == "7.5"
  })
}

test "a guide's impossible limits are explained, and can be put right" with scenarios, test_tabs {
  play(() => {
    gus = joined("Gus")
    tab = gus.open_tab("/profile")
    tab.click("A sighted guide")
    fill_in(tab, "5", "75", "0")
    expect tab.is_visible("Enter 0 to 59 seconds.")
    expect tab.is_visible("Enter 0.5 to 100 km, such as 5 or 21.1.")
    expect gus.send(Server.profiles.mine()) is none
    fill_in(tab, "5", "15", "10")
    expect tab.is_visible("Saved. You can guide up to 10 km at 5 min 15 sec per km.")
  })
}

test "a profile that was saved on another device isn't overwritten unseen" with scenarios {
  play(() => {
    rae = joined("Rae")
    set_profile(rae, runner_with("6:00", 5))
    expect rae.send(Server.profiles.save(Edit.of(none, runner_with("7:00", 3)))) fails _
    expect rae.send(Server.profiles.mine()) == runner_with("6:00", 5)
  })
}

test "a profile isn't saved until the person says whether they run or guide"
    with scenarios, test_tabs {
  play(() => {
    rae = joined("Rae")
    tab = rae.open_tab("/")
    fill_in(tab, "6", "30", "5")
    expect tab.count(css(".field-error")) == 1 and rae.send(Server.profiles.mine()) is none
    tab.click("A sighted guide")
    tab.click("Save profile")
    expect tab.is_visible("Saved. You can guide up to 5 km at 6 min 30 sec per km.")
  })
}

test "the server refuses an impossible pace or distance from any caller" with scenarios {
  play(() => {
    rae = joined("Rae")
    (minutes, distance, status) = each((6, "5.0", 200), (0, "5.0", 400), (6, "-1.0", 400))
    effort = "\{\"pace\":\{\"minutes\":{minutes}\},\"distance\":{distance}\}"
    body = `{"change":{"was":null,"now":{"side":"runner","effort":` + effort + `}}}`
    expect rae.post("/_calls/profiles/save", body).status() == status
  })
}
