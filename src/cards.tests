import test_tabs { css }
import server/scenarios { anonymous, wait }
import server/two_worlds
import ./clubs { Club, book, paired_club }
import ./guide_runs
import ./helpers {
  add_run, ask_for_guide, cancel_run, confirm_guide, introduce_guide, list_guides, new_guide,
  new_runner, record, release_guide, tick, write_card,
}
import ./main { play }
import ./runner_runs

test "a pair read each other's cards, until the pairing or the run is off"
    with scenarios, test_tabs {
  play(() => {
    Club { captain, rae, gus, run, .. } = paired_club()
    _ = write_card(gus, "+44 7700 900123", "")
    tab = rae.client.open_tab("/profile")
    tab.type("Phone (optional)", "ask me")
    tab.type(css("textarea"), "Short tether, on my left.")
    tab.click("Save card")
    expect tab.has_text(css("main"), "Enter a phone number")
    tab.type("Phone (optional)", "")
    tab.click("Save card")

    tab.click("Runs")
    expect tab.texts(css(".partner")) == ["Call Gus on +44 7700 900123"]
    expect tab.attribute(css(".partner a"), "href") == "tel:+447700900123"
    expect gus.client.open_tab("/").texts(css(".partner"))
      == ["Rae says: Short tether, on my left."]

    if each(true, false) { cancel_run(captain, run) } else { release_guide(rae, run, gus) }

    expect not gus.client.post_call(Server.guide_runs.coming()).contains("tether")
    expect not rae.client.post_call(Server.runner_runs.coming()).contains("7700")
  })
}

test "nobody but a runner's partner can tell what's on their card" with scenarios {
  set_time_limit(5m)
  two_worlds.run(play, worlds => {
    club = paired_club()
    Club { captain, rae, fay, run, .. } = club
    ron = new_runner("Ron")
    list_guides(ron, [fay])
    confirm_guide(ron, run, fay)
    _ = worlds.secretly_either(
      owner: rae.client,
      outsiders: [fay.client, ron.client, captain, anonymous()],
      () => write_card(rae, "0123", "I have epilepsy."),
      () => write_card(rae, "4567", "I have diabetes."),
    )

    // two_worlds can't make up a request, an introduction or a record by itself.
    (sunday, una) = (add_run(captain, "2027-03-07"), new_guide("Una"))
    tick(sunday, [ron, una])
    ask_for_guide(ron, sunday)
    introduce_guide(captain, sunday, una, ron)
    past = book(club, "2027-03-01", ron, fay, at: "09:30")
    wait(35m)
    record(captain, past, [fay.id])
  })
}
