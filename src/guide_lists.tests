import test_tabs { css }
import server/scenarios
import ./clubs { Club, paired_club }
import ./helpers {
  disable, enable, force_profile, guide_with, joined, list_guides, listed_names, new_guide,
  new_runner, offered, runner_with, set_profile, signed_in,
}
import ./main { play }

test "a runner sees which guides can match them, and ticks some" with scenarios, test_tabs {
  play(() => {
    rae = new_runner("Rae", "6:00", 10)
    _ = (new_guide("Gus", "6:00", 10), new_guide("Fay", "4:30", 21.1))
    _ = (new_guide("Slow", "6:01", 20), new_guide("Short", "4:00", 9.9), new_runner("Ron"))
    tab = rae.client.open_tab("/guides")
    expect tab.texts(css("main h2, main h3")) == [
      "Can match your 10 km at 6 min per km",
      "Fay",
      "Gus",
      "Can't match you at present, so won't be suggested",
      "Short",
      "Slow",
    ]

    for name in ["Gus", "Fay", "Slow", "Gus"] { tab.click("On my list: {name}") }
    expect listed_names(rae) == ["Fay", "Slow"]
    tab.reload()
    expect tab.is_checked("On my list: Fay") and not tab.is_checked("On my list: Gus")
  })
}

test "only a guide who is in the group can be listed" with scenarios {
  play(() => {
    (rae, ron, gus) = (new_runner("Rae"), new_runner("Ron"), new_guide("Gus"))
    disable(signed_in("admin"), gus.id)
    for id in [copy ron.id, copy rae.id, copy gus.id, "nobody"] {
      expect rae.client.send(Server.guide_lists.set_listed(id, true)) fails e
        and e.message == "They aren't one of the group's guides now."
    }

    expect rae.client.send(Server.guide_lists.directory()).guides.is_empty()
  })
}

test "a guide, or a runner who is still waiting, has no list and sees no guides" with scenarios {
  play(() => {
    (gus, waiting) = (new_guide("Gus"), joined("Wes"))
    set_profile(waiting, runner_with("6:00", 5))
    for caller in [copy gus.client, waiting] {
      expect caller.send(Server.guide_lists.directory()) fails e and e.kind is :forbidden
      expect caller.send(Server.guide_lists.set_listed(gus.id, true)) fails e
        and e.kind is :forbidden
    }
  })
}

test "a runner whose list is empty is sent to fill it" with scenarios, test_tabs {
  play(() => {
    (_, tab) = (new_guide("Gus"), new_runner("Rae").client.open_tab("/"))
    tab.click("Choose guides")
    tab.click("On my list: Gus")
    tab.click("Runs")
    expect tab.texts(css("h1")) == ["Your runs"] and not tab.is_visible("Choose guides")
  })
}

test "a runner can take off a guide who isn't guiding at present" with scenarios, test_tabs {
  play(() => {
    (Club { captain, rae, gus, fay, run }, ron) = (paired_club(), new_runner("Ron"))
    list_guides(ron, [gus, fay])
    is_disabled = each(true, false)
    if is_disabled { disable(captain, gus.id) } else { force_profile(gus, runner_with("6:00", 5)) }

    tab = rae.client.open_tab("/guides")
    expect tab.texts(css("main h2, main h3"))
      == ["Can match your 5 km at 6 min per km", "Fay", "Not guiding at present", "Gus"]
    expect tab.count(css("[aria-label='Not guiding at present'] p")) == 0
    tab.click("Take Gus off my list")
    tab.click("Take off my list")
    expect not tab.has_text(css("main"), "Gus")
    expect list_guides(rae, [gus]) fails e and e.kind is :not_found

    if is_disabled {
      enable(captain, gus.id)
    } else {
      set_profile(gus.client, guide_with("5:00", 10))
    }

    expect offered(rae, run) == ["Fay"] and offered(ron, run) == ["Gus", "Fay"]
    list_guides(rae, [gus])
  })
}

test "a runner whose only guide is away isn't told that her list is empty"
    with scenarios, test_tabs {
  play(() => {
    (rae, gus) = (new_runner("Rae"), new_guide("Gus"))
    list_guides(rae, [gus])
    disable(signed_in("admin"), gus.id)
    tab = rae.client.open_tab("/")
    expect not tab.is_visible("Choose guides")
    tab.click("Guides")
    expect tab.is_visible("Gus") and not tab.is_visible("No guides have joined yet.")
  })
}
