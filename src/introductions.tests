import tasks
import test_tabs { css }
import server/scenarios { TestClient, checkpoint, move_clock, stored_rows, wait }
import ./clubs { Club, ShortClub, club_short_of_guides, small_club }
import ./cover
import ./guide_runs
import ./helpers {
  Member, add_run, ask_for_guide, cancel_run, confirm_guide, disable, enable, force_profile,
  guide_with, introduce_guide, invited, list_guides, mailed, move_run, new_guide, new_runner,
  offered, pairing_count, release_guide, run_seen_by, runner_with, set_profile, signed_in, tick,
  told, untick, verdicts, write_card,
}
import ./main { play }
import ./runner_runs

fn introduced_to(runner: Member, run_id: Str) -> Text? {
  run_seen_by(runner, run_id).introduced?.name
}

// The names are in the list's order.
fn list_of(captain: TestClient, runner: Member) -> List<Text> {
  covers = captain.send(Server.cover.runners()).filter(it => it.id == runner.id)
  covers[0].ties.map(tie => copy tie.name)
}

const accept_hal = "Add Hal and confirm for Saturday 6 March, 9:00 am"
const meet_hal = "Cal has introduced Hal, who could guide you on Saturday 6 March, 9:00 am."

test "only a captain can introduce, and only a guide who qualifies to a runner in need"
    with scenarios {
  play(() => {
    ShortClub { cal, rae, ron, gus, fay, hal, ida, jo, run } = club_short_of_guides()
    tick(run, [jo, ida])
    list_guides(rae, [ida])
    for (guide, runner, refusal) in [
      (gus, rae, "Gus is already paired on this run, or less than an hour from it."),
      (fay, rae, "Fay isn't coming to this run."),
      (jo, rae, "Jo isn't a guide who can match Rae."),
      (rae, rae, "Rae isn't a guide who can match Rae."),
      (ida, rae, "Ida is already on Rae's list."),
      (hal, ron, "Ron doesn't need a guide on this run."),
    ] {
      expect introduce_guide(cal, run, guide, runner) fails e and e.message == refusal
    }

    rae.client.send(Server.guide_lists.set_listed(ida.id, false))
    expect introduce_guide(cal, run, ida, rae) fails e and e.message == "Rae has turned Ida down."
    expect introduce_guide(ron.client, run, hal, rae) fails e and e.kind is :forbidden
    expect stored_rows("introductions").is_empty()
    expect cal.send(Server.introductions.candidates(run, rae.id)).map(it => copy it.name) == ["Hal"]
  })
}

test "a captain introduces a guide on the run's screen, to one runner at a time"
    with scenarios, test_tabs {
  play(() => {
    ShortClub { cal, rae, ron, gus, fay, jo, run, .. } = club_short_of_guides()
    tick(run, [fay, jo])
    office = cal.open_tab("/schedule/{run}")
    expect office.count(css(".going button")) == 1
    office.click("Introduce a guide to Rae")
    expect office.texts(css(".candidates strong")) == ["Fay", "Hal"]
    office.click("Introduce Hal to Rae")
    expect office.texts(css(".introduced")) == ["Being introduced to Hal"]
    expect introduced_to(rae, run) == "Hal"

    release_guide(ron, run, gus)
    office.click("Introduce a guide to Ron")
    office.click("Introduce Hal to Ron")
    expect office.is_visible("Hal is already being introduced to Rae on this run.")
    office.click("Introduce Fay to Ron")
    expect office.texts(css(".introduced"))
      == ["Being introduced to Hal", "Being introduced to Fay"]
  })
}

test "the dialog says if nobody can be introduced, and whom an introduction would replace"
    with scenarios, test_tabs {
  play(() => {
    (Club { rae, run, .. }, (cal, _)) = (small_club(), invited("Cal", :captain))
    tick(run, [rae])
    office = cal.open_tab("/schedule/{run}")
    office.click("Introduce a guide to Rae")
    expect office.is_visible(
      "No free guide can match Rae, apart from any they've listed or turned down."
    )

    tick(run, [new_guide("Hal"), new_guide("Ida")])
    wait(15s)
    expect not office.has_text(css("dialog"), "This replaces")
    office.click("Introduce Hal to Rae")
    office.click("Introduce a guide to Rae")
    expect office.has_text(css("dialog"), "This replaces the introduction to Hal.")
    expect office.texts(css(".candidates strong")) == ["Hal", "Ida"]
  })
}

test "a new introduction replaces the last, and a repeated one sends nothing" with scenarios {
  play(() => {
    (ShortClub { cal, rae, fay, hal, run, .. }, since) = (club_short_of_guides(), checkpoint())
    tick(run, [fay])
    for guide in [fay, hal, hal] {
      introduce_guide(cal, run, guide, rae)
      wait(1m)
    }

    expect introduced_to(rae, run) == "Hal" and told(rae.client) == [meet_hal]
    expect mailed("Rae", since) == [meet_hal.replace("Hal", "Fay"), meet_hal]
    expect since.outgoing_calls("MAIL").size == 2
  })
}

test "two captains introduce one guide to two runners at once, and one is refused" with scenarios {
  play(() => {
    (ShortClub { cal, rae, ron, gus, hal, run, .. }, admin) =
      (club_short_of_guides(), signed_in("admin"))
    release_guide(ron, run, gus)
    simulate(only: [], () => {
      (first, second) = tasks.all(
        () => cal.post_call(Server.introductions.introduce(run, rae.id, hal.id)),
        () => admin.post_call(Server.introductions.introduce(run, ron.id, hal.id)),
      )
      expect (first.status() == 200) != (second.status() == 200)
      expect stored_rows("introductions").size == 1
    })
  })
}

test "an introduction and its notice go, with no email, whatever stops it holding" with scenarios {
  play(() => {
    ShortClub { cal, rae, ron, gus, hal, run, .. } = club_short_of_guides()
    (ann, later) = (new_runner("Ann"), add_run(cal, "2027-03-06", "10:00"))
    introduce_guide(cal, run, hal, rae)
    wait(1m)
    release_guide(ron, run, gus)
    wait(1m)
    list_guides(ann, [hal])
    tick(later, [hal])
    confirm_guide(ann, later, hal)
    expect introduced_to(rae, run) == "Hal"

    since = checkpoint()
    match each(0..11) {
      0 => untick(run, rae)
      1 => untick(run, hal)
      2 => confirm_guide(rae, run, gus)
      3 => list_guides(rae, [hal])
      4 => set_profile(rae.client, runner_with("4:59", 5))
      5 => set_profile(rae.client, guide_with("6:00", 5))
      6 => force_profile(hal, runner_with("5:00", 10))
      7 => disable(cal, rae.id)
      8 => disable(cal, hal.id)
      9 => move_run(cal, later, "09:59", "the north gate")
      else => cancel_run(cal, run)
    }

    enable(cal, rae.id)
    wait(1m)
    expect stored_rows("introductions").is_empty()
    expect (told(signed_in("Rae")) + mailed("Rae", since)).all(
      it => it.ends_with("has been canceled.")
    )
  })
}

test "a runner accepts an introduction, and the guide only hears that he's confirmed"
    with scenarios, test_tabs {
  play(() => {
    (ShortClub { cal, rae, hal, run, .. }, since) = (club_short_of_guides(), checkpoint())
    _ = write_card(hal, "07700 900123", "I wear a green cap.")
    hals_screen = hal.client.open_tab("/").screen()
    introduce_guide(cal, run, hal, rae)
    wait(1m)
    expect told(rae.client) == [meet_hal] and mailed("Rae", since) == [meet_hal]
    tab = rae.client.open_tab("/")
    expect verdicts(tab) == ["No guide yet", "Introduced by Cal"]
    expect tab.has_text(css(".introduced"), "Hal can guide up to 10 km at 5 min per km.")
    expect not rae.client.post_call(Server.runner_runs.coming()).contains("green cap")
    expect hal.client.open_tab("/").screen() == hals_screen

    tab.click(accept_hal)
    wait(1m)
    expect list_of(cal, rae) == ["Gus", "Hal"] and verdicts(tab) == ["Hal is guiding you"]
    news = "Rae has confirmed you as their guide on Saturday 6 March, 9:00 am."
    expect told(hal.client) == [news] and mailed("Hal", since) == [news]
    expect told(rae.client).is_empty()
  })
}

test "a guide who is turned down stays so on every run, until she lists him"
    with scenarios, test_tabs {
  play(() => {
    (ShortClub { cal, rae, ron, gus, hal, run, .. }, since) = (club_short_of_guides(), checkpoint())
    runs = [run, add_run(cal, "2027-03-13")]
    tick(runs[1], [rae, hal])
    for id in runs {
      introduce_guide(cal, id, hal, rae)
      wait(1m)
    }

    tab = rae.client.open_tab("/")
    tab.click("No thanks to Hal on Saturday 13 March, 9:00 am")
    expect verdicts(tab) == ["No guide yet", "No guide yet"] and told(rae.client).is_empty()
    for id in runs {
      expect cal.open_tab("/schedule/{id}").texts(css(".turned-down")) == ["Has turned down Hal"]
      expect introduce_guide(cal, id, hal, rae) fails e and e.message == "Rae has turned Hal down."
    }

    list_guides(rae, [hal])
    expect runs.all(id => offered(rae, id) == ["Hal"])
    rae.client.send(Server.guide_lists.set_listed(hal.id, false))
    expect introduce_guide(cal, run, hal, rae) fails e and e.message == "Rae has turned Hal down."
    release_guide(ron, run, gus)
    wait(1m)
    introduce_guide(cal, run, hal, ron)
    wait(1m)
    expect told(hal.client).is_empty() and mailed("Hal", since).is_empty()
  })
}

test "an introduced guide isn't reserved, and a late answer changes nothing"
    with scenarios, test_tabs {
  play(() => {
    (ShortClub { cal, rae, ron, gus, hal, run, .. }, since) = (club_short_of_guides(), checkpoint())
    introduce_guide(cal, run, hal, rae)
    wait(1m)
    release_guide(ron, run, gus)
    wait(1m)
    tab = rae.client.open_tab("/")
    expect verdicts(tab) == ["Suggested guide: Gus", "Introduced by Cal"]
    expect not tab.has_text(css("main"), "Another runner")
    expect introduce_guide(cal, run, hal, ron) fails e
      and e.message == "Hal is already being introduced to Rae on this run."

    tab.set_network(:late_request(2s))
    tab.click(each(accept_hal, "No thanks to Hal on Saturday 6 March, 9:00 am"))
    list_guides(ron, [hal])
    confirm_guide(ron, run, hal)
    wait(10s)
    expect tab.is_visible("That introduction has ended.") and told(rae.client).is_empty()
    expect list_of(cal, rae) == ["Gus"]

    release_guide(ron, run, hal)
    wait(1m)
    expect introduced_to(rae, run) is none and mailed("Rae", since) == [meet_hal]
    expect rae.client.send(Server.introductions.accept(run, hal.id)) fails e and e.kind is :invalid
    introduce_guide(cal, run, hal, rae)
  })
}

test "an introduction follows a moved run, and can be accepted until it closes" with scenarios {
  play(() => {
    ShortClub { cal, rae, hal, run, .. } = club_short_of_guides()
    introduce_guide(cal, run, hal, rae)
    wait(1m)
    set_profile(hal.client, guide_with("5:00", 4))
    set_profile(hal.client, guide_with("5:00", 10))
    expect introduced_to(rae, run) is none and told(rae.client).is_empty()

    introduce_guide(cal, run, hal, rae)
    wait(1m)
    move_run(cal, run, "10:00", "the north gate")
    move_clock(24h * 5 + 62m)
    expect told(rae.client) == [
      "The 9:00 am run on Saturday 6 March now meets at 10:00 am at the north gate.",
      meet_hal.replace("9:00", "10:00"),
    ]
    expect ask_for_guide(rae, run) fails e and e.message == "That run has already started."

    is_in_time = each(true, false)
    if not is_in_time { move_clock(55m) }
    expect (rae.client.post_call(Server.introductions.accept(run, hal.id)).status() == 200)
      == is_in_time
    expect list_of(cal, rae).has("Hal") == is_in_time and (pairing_count() == 2) == is_in_time
  })
}

test "only its runner can answer an introduction, and only for the guide it has now"
    with scenarios {
  play(() => {
    ShortClub { cal, rae, ron, gus, fay, hal, run, .. } = club_short_of_guides()
    release_guide(ron, run, gus)
    tick(run, [fay])
    for guide in [fay, hal] { introduce_guide(cal, run, guide, rae) }
    for (client, guide) in [(cal, hal), (ron.client, hal), (hal.client, hal), (rae.client, fay)] {
      expect client.send(Server.introductions.accept(run, guide.id)) fails e
        and e.kind is :invalid | :forbidden
      expect client.send(Server.introductions.decline(run, guide.id)) fails e
        and e.kind is :invalid | :forbidden
    }

    expect introduced_to(rae, run) == "Hal" and pairing_count() == 0
  })
}

test "a runner accepts a guide just as another confirms him, and gets both or neither"
    with scenarios {
  play(() => {
    ShortClub { cal, rae, ron, gus, hal, run, .. } = club_short_of_guides()
    introduce_guide(cal, run, hal, rae)
    release_guide(ron, run, gus)
    list_guides(ron, [hal])
    simulate(only: [], () => {
      (accepting, confirming) = tasks.all(
        () => rae.client.post_call(Server.introductions.accept(run, hal.id)),
        () => ron.client.post_call(Server.pairings.confirm(run, hal.id)),
      )
      expect (accepting.status() == 200) != (confirming.status() == 200) and pairing_count() == 1
      expect list_of(cal, rae).has("Hal") == (accepting.status() == 200)
    })
  })
}

test "a runner who is paired half an hour earlier needs no guide" with scenarios, test_tabs {
  play(() => {
    ShortClub { cal, ron, fay, hal, .. } = club_short_of_guides()
    nearby = add_run(cal, "2027-03-06", "09:30")
    tick(nearby, [ron, fay, hal])
    list_guides(ron, [fay])
    expect offered(ron, nearby).is_empty()
    expect fay.client.send(Server.guide_runs.coming()).map(it => it.unguided_count) == [1, 0]
    expect ask_for_guide(ron, nearby) fails e and e.kind is :invalid
    expect introduce_guide(cal, nearby, hal, ron) fails e
      and e.message == "Ron doesn't need a guide on this run."
  })
}
