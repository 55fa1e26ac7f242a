import test_tabs { css }
import server/scenarios { checkpoint, wait }
import ./clubs { Club, club_under_way }
import ./helpers {
  disable, enable, guide_with, mailed, pairing_count, record, runner_with, set_profile, signed_in,
  told, verdicts,
}
import ./main { play }
import ./rosters

const about_gus = "Gus can't guide you at present, so don't count on them on Saturday 6 March, 9:00 am. You can change guide."

test "a runner is warned when her guide is disabled after the start" with scenarios, test_tabs {
  play(() => {
    (Club { captain, rae, gus, run, .. }, since) = (club_under_way(), checkpoint())
    for _ in 0..2 { disable(captain, gus.id) }
    wait(1m)
    expect told(rae.client) == [about_gus] and mailed("Rae", since) == [about_gus]
    tab = rae.client.open_tab("/")
    expect verdicts(tab) == ["Gus can't guide you at present"]
    expect not tab.has_text(css("main"), "is guiding you")
    expect tab.is_visible("Fay could stand in.")

    if each(true, false) {
      tab.click("Change guide on Saturday 6 March, 9:00 am")
      tab.click("Release")
      tab.click("Confirm Fay for Saturday 6 March, 9:00 am")
      expect verdicts(tab) == ["Fay is guiding you"] and told(rae.client).is_empty()
    } else {
      record(captain, run, [gus.id])
      pairs = captain.send(Server.rosters.one(run)).sheet.pairs
      expect pairs.map(it => (copy it.runner, copy it.guide, it.did_run)) == [("Rae", "Gus", true)]
    }
  })
}

test "a runner is warned for as long as her guide can't match her" with scenarios, test_tabs {
  play(() => {
    (Club { rae, gus, .. }, since) = (club_under_way(), checkpoint())
    tab = rae.client.open_tab("/")
    set_profile(gus.client, guide_with("5:00", 4))
    wait(5m)
    expect verdicts(tab) == ["Gus can't guide you at present"]
    expect tab.texts(css(".notice p")) == [about_gus] and mailed("Rae", since) == [about_gus]

    set_profile(gus.client, guide_with("5:00", 10))
    wait(1m)
    expect verdicts(tab) == ["Gus is guiding you"] and tab.count(css(".notice")) == 0
    expect mailed("Rae", since) == [about_gus] and pairing_count() == 1
  })
}

test "a guide is warned for as long as his runner is disabled" with scenarios, test_tabs {
  play(() => {
    (Club { captain, rae, gus, .. }, since) = (club_under_way(), checkpoint())
    about_rae =
      "Rae can't run with you at present, so don't count on them on Saturday 6 March, 9:00 am."
    tab = gus.client.open_tab("/")
    disable(captain, rae.id)
    wait(1m)
    expect verdicts(tab) == ["Rae can't run with you at present"]
    expect tab.texts(css(".notice p")) == [about_rae] and mailed("Gus", since) == [about_rae]

    enable(captain, rae.id)
    wait(1m)
    expect verdicts(tab) == ["You're guiding Rae"] and tab.count(css(".notice")) == 0
    expect told(signed_in("Rae")).is_empty() and mailed("Rae", since).is_empty()
  })
}

test "a captain sees that a pair is warned, whichever of the two has changed"
    with scenarios, test_tabs {
  play(() => {
    Club { captain, rae, gus, run, .. } = club_under_way()
    office = captain.open_tab("/schedule/{run}")
    expect office.texts(css(".going .badge")) == ["Confirmed with Gus"]
    match each(0..4) {
      0 => disable(captain, gus.id)
      1 => disable(captain, rae.id)
      2 => set_profile(gus.client, guide_with("5:00", 4))
      else => {
        heard = told(gus.client)
        set_profile(rae.client, runner_with("6:00", 11))
        expect told(gus.client) == heard
      }
    }

    wait(1m)
    expect office.texts(css(".going strong")) == ["Rae"]
    expect office.texts(css(".going .badge")) == ["Confirmed with Gus", "Warned"]
  })
}
