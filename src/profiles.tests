import test_tabs { BrowserTab, css }
import server/scenarios { TestClient }
import ../share/effort { Effort, Kilometers, Pace }
import ./account { joined }
import ./main { play }
import ./people { invited }

// `pace` is written as in "6:30".
pub fn effort_of(pace: Str, distance: Kilometers) -> Effort {
  [minutes, seconds] =
    pace.split(':').list().filter_map(part => part.to_int()) else panic("that isn't a pace")
  Effort { pace: Pace { minutes, seconds }, distance }
}

pub fn runner_with(pace: Str, distance: Kilometers) -> OwnProfile {
  OwnProfile { side: :runner, effort: effort_of(pace, distance) }
}

pub fn guide_with(pace: Str, distance: Kilometers) -> OwnProfile {
  OwnProfile { side: :guide, effort: effort_of(pace, distance) }
}

pub fn set_profile(person: TestClient, profile: OwnProfile) {
  _ = person.send(Server.profiles.save(Edit.of(person.send(Server.profiles.mine()), profile)))
}

// Someone who has been let in.
pub data Member { client: TestClient, id: Text }

// Unless a test says otherwise, every guide can match every runner.
pub fn new_runner(name: Str, pace: Str = "6:00", distance: Kilometers = 5) -> Member {
  new_member(name, runner_with(pace, distance))
}

pub fn new_guide(name: Str, pace: Str = "5:00", distance: Kilometers = 10) -> Member {
  new_member(name, guide_with(pace, distance))
}

fn new_member(name: Str, profile: OwnProfile) -> Member {
  (client, id) = invited(name)
  set_profile(client, profile)
  Member { client, id }
}

fn fill_in(tab: BrowserTab, minutes: Str, seconds: Str, distance: Str) {
  tab.type("Minutes", minutes)
  tab.type("Seconds", seconds)
  tab.type("Kilometers", distance)
  tab.click("Save profile")
}

test "a runner enters their pace and distance, and finds them again" with scenarios, test_tabs {
  play(() => {
    rae = joined("Rae")
    tab = rae.open_tab("/profile")
    tab.click("A blind or partially sighted runner")
    fill_in(tab, "6", "30", "7.5")
    expect tab.is_visible("Saved. You run 7.5 km at 6 min 30 sec per km.")
    expect rae.send(Server.profiles.mine()) == runner_with("6:30", 7.5)
    tab.reload()
    expect tab.value("Seconds") == "30" and tab.value("Kilometers") == "7.5"
  })
}

test "a guide's impossible limits are explained, and can be put right" with scenarios, test_tabs {
  play(() => {
    gus = joined("Gus")
    tab = gus.open_tab("/profile")
    tab.click("A sighted guide")
    fill_in(tab, "5", "75", "0")
    expect tab.is_visible("Enter 0 to 59 seconds.")
    expect tab.is_visible("Enter 0.5 to 100 km, such as 5 or 21.1.")
    expect gus.send(Server.profiles.mine()) is none
    fill_in(tab, "5", "15", "10")
    expect tab.is_visible("Saved. You can guide up to 10 km at 5 min 15 sec per km.")
  })
}

test "a profile that was saved on another device isn't overwritten unseen" with scenarios {
  play(() => {
    rae = joined("Rae")
    set_profile(rae, runner_with("6:00", 5))
    expect rae.send(Server.profiles.save(Edit.of(none, runner_with("7:00", 3)))) fails _
    expect rae.send(Server.profiles.mine()) == runner_with("6:00", 5)
  })
}

test "a profile isn't saved until the person says whether they run or guide"
    with scenarios, test_tabs {
  play(() => {
    rae = joined("Rae")
    tab = rae.open_tab("/")
    fill_in(tab, "6", "30", "5")
    expect tab.count(css(".field-error")) == 1 and rae.send(Server.profiles.mine()) is none
    tab.click("A sighted guide")
    tab.click("Save profile")
    expect tab.is_visible("Saved. You can guide up to 5 km at 6 min 30 sec per km.")
  })
}

test "the server refuses an impossible pace or distance from any caller" with scenarios {
  play(() => {
    rae = joined("Rae")
    (minutes, distance, status) = each((6, "5.0", 200), (0, "5.0", 400), (6, "-1.0", 400))
    effort = "\{\"pace\":\{\"minutes\":{minutes}\},\"distance\":{distance}\}"
    body = `{"change":{"was":null,"now":{"side":"runner","effort":` + effort + `}}}`
    expect rae.post("/_calls/profiles/save", body).status() == status
  })
}
