import test_tabs { css }
import server/scenarios { move_clock }
import ./clubs { Club, paired_club, small_club }
import ./guide_lists
import ./helpers {
  add_run, cancel_run, disable, invited, list_guides, new_guide, new_runner, signed_in, tick,
}
import ./main { play }

test "a captain sees who has a guide for a run, with those who don't first"
    with scenarios, test_tabs {
  play(() => {
    Club { captain, gus, fay, run, .. } = paired_club()
    (ann, zed, leaver) = (new_runner("Ann"), new_runner("Zed"), new_guide("Lee"))
    list_guides(ann, [gus, fay])
    list_guides(zed, [gus, leaver])
    tick(run, [ann, zed, new_runner("Swift", "4:00"), new_guide("Sol", "8:00"), leaver])
    _ = (new_runner("Homebody"), new_guide("Abe"))
    disable(captain, leaver.id)

    tab = captain.open_tab("/schedule")
    expect tab.texts(css(".schedule .badge"))
      == ["2 without a guide", "1 yet to confirm", "1 confirmed", "2 guides free"]
    tab.click("Saturday 6 March, 9:00 am")
    expect tab.texts(css(".going strong")) == ["Swift", "Zed", "Ann", "Rae"]
    expect tab.texts(css(".going .badge"))
      == ["No guide", "No guide", "Yet to confirm Fay", "Confirmed with Gus"]
    expect tab.texts(css(".idea")) == ["Not on their list, but free and able: Fay"]
    expect tab.texts(css(".free strong")) == ["Fay", "Sol"]
  })
}

test "the latest 20 runs are listed, and every one that's still to be recorded" with scenarios {
  play(() => {
    captain = signed_in("admin")
    runs = List.filled_by(23, i => add_run(captain, "2027-03-01", "10:{(i + 1).zero_pad(2)}"))
    for run in runs[2..] { cancel_run(captain, run) }
    move_clock(3h)
    listed = captain.send(Server.rosters.overview())
    expect listed.to_record.map(roster => copy roster.run.id) == runs[..2].list()
    expect listed.past.map(roster => copy roster.run.id) == runs[3..].reversed()
  })
}

test "a captain sees whom a runner has taken off her list, until she lists them again"
    with scenarios, test_tabs {
  play(() => {
    (Club { captain, rae, gus, fay, run }, una) = (small_club(), new_guide("Una"))
    tick(run, [rae, una])

    // Una was never on it.
    for guide in [gus, fay, una] {
      rae.client.send(Server.guide_lists.set_listed(guide.id, false))
    }

    tab = captain.open_tab("/schedule/{run}")
    expect tab.texts(css(".turned-down")) == ["Has turned down Gus and Fay"]
    expect tab.texts(css(".idea")) == ["Not on their list, but free and able: Una"]
    expect captain.open_tab("/cover").has_text(css("main"), "You could introduce Una, who")

    list_guides(rae, [gus])
    tab.reload()
    expect tab.texts(css(".turned-down")) == ["Has turned down Fay"]
  })
}

test "the address of a run that doesn't exist leads back to the first page"
    with scenarios, test_tabs {
  play(() => {
    tab = invited("Cal", :captain).0.open_tab("/schedule/nothing")
    expect tab.texts(css("h1")) == ["There's no such run."]
    tab.click("Go to the first page")
    expect tab.texts(css("h1")) == ["Welcome, Cal"]
  })
}
