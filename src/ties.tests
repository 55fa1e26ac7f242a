import test_tabs { css }
import server/scenarios { move_clock }
import ./clubs { Club, book, run_together, settled_club, small_club }
import ./helpers { guide_with, list_guides, new_guide, record, set_profile, signed_in, tick }
import ./main { play }

test "a runner sees who is familiar, and that follows their list and a guide's limits"
    with scenarios, test_tabs {
  play(() => {
    club = small_club()
    Club { rae, gus, fay, .. } = club
    tab = rae.client.open_tab("/guides")
    expect tab.is_visible("You have no familiar guide yet.")
    expect tab.texts(css(".tiles .history")) == ["No outings yet", "No outings yet"]

    run_together(club, [(copy rae, copy gus), (copy rae, copy fay), (copy rae, copy gus)])
    tab.reload()
    expect tab.is_visible("You have 2 familiar guides: Fay and Gus.")
    expect tab.texts(css(".tiles .history")) == ["One outing, today", "2 outings, the latest today"]

    tab.click("On my list: Fay")
    expect tab.is_visible("Gus is your only familiar guide.")
    set_profile(gus.client, guide_with("7:00", 10))
    tab.reload()
    expect tab.is_visible("You have no familiar guide yet.")
  })
}

test "a guide is familiar until the end of the 90th day" with scenarios, test_tabs {
  play(() => {
    club = small_club()
    run_together(club, [(copy club.rae, copy club.gus)])
    move_clock(24h * 90 + 8h)
    expect signed_in("Rae").open_tab("/guides").texts(css(".tiles .badge")) == ["New", "Familiar"]
    move_clock(2h)
    expect signed_in("Rae").open_tab("/guides").texts(css(".tiles .badge"))
      == ["New", "Out of practice"]
  })
}

test "a guide is judged by their latest outing, and one who has faded isn't counted"
    with scenarios, test_tabs {
  play(() => {
    club = small_club()
    Club { rae, gus, fay, .. } = club
    run_together(club, [(rae, gus), (rae, fay)])
    later = book(club, "2027-06-01", rae, gus)
    move_clock(24h * 100)
    captain = signed_in("admin")
    record(captain, later, [gus.id])

    tab = signed_in("Rae").open_tab("/guides")
    expect tab.is_visible("Gus is your only familiar guide.")
    expect tab.texts(css(".history"))
      == ["One outing, 14 weeks ago", "2 outings, the latest 8 days ago"]

    office = captain.open_tab("/cover")
    expect office.texts(css(".stats dd")) == ["1", "0", "0"]
    expect office.texts(css(".next-step"))
      == ["One run with Fay, already on their list, would add a familiar guide."]
  })
}

test "both of a pair read that they've run twice, and the runner who could stand in"
    with scenarios, test_tabs {
  play(() => {
    (club, hal) = (settled_club(), new_guide("Hal"))
    Club { captain, rae, gus, run, .. } = club
    earlier = ["02", "03"].map(day => book(club, "2027-03-{day}", rae, gus))
    list_guides(rae, [hal])
    tick(run, [hal])
    move_clock(24h * 3)
    for id in earlier { record(captain, id, [gus.id]) }

    expect gus.client.open_tab("/").texts(css(".verdict p"))
      == ["5 km at 6 min per km. You've run together 2 times."]
    tab = rae.client.open_tab("/")
    expect tab.is_visible("If they can't make it, Fay or Hal could stand in.")
    tab.click("Guides")
    expect tab.texts(css(".tiles h3")) == ["Fay", "Gus", "Hal"]
    expect tab.texts(css(".tiles .history"))
      == ["No outings yet", "2 outings, the latest yesterday", "No outings yet"]
  })
}
