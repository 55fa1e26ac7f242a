import tasks
import test_tabs { css }
import server/scenarios { Checkpoint, TestClient, checkpoint, move_clock, wait }
import ./clubs { Club, book, paired_club, settled_club, small_club }
import ./guide_lists
import ./helpers {
  Member, confirm_guide, disable, enable, force_profile, guide_with, list_guides, listed_names,
  mailed, move_run, new_guide, new_runner, pairing_count, pull_out, release_guide, run_on,
  runner_with, set_profile, signed_in, take_off_list, tick, told, untick, verdicts,
}
import ./main { play }
import ./pairings
import ./people
import ./rosters
import ./runner_runs
import ./schedule
import ./ticks

test "a pairing ends whenever it stops holding, and no other does" with scenarios {
  play(() => {
    club = paired_club()
    Club { captain, rae, gus, fay, run } = club
    _ = book(club, "2027-03-13", rae, fay)
    match each(0..7) {
      0 => pull_out(run, gus, rae)
      1 => pull_out(run, rae, gus)
      2 => take_off_list(rae, gus, run)
      3 => force_profile(gus, guide_with("6:01", 10))
      4 => force_profile(gus, guide_with("5:00", 4.9))
      5 => force_profile(gus, runner_with("5:00", 10))
      else => disable(captain, gus.id)
    }

    expect rae.client.send(Server.runner_runs.coming()).map(it => it.guide?.name else "nobody")
      == ["nobody", "Fay"]
  })
}

test "a change that leaves the guide able keeps the pairing" with scenarios {
  play(() => {
    Club { rae, gus, fay, run, .. } = paired_club()
    set_profile(gus.client, guide_with("6:00", 5))
    set_profile(rae.client, runner_with("6:30", 4))
    untick(run, fay)
    rae.client.send(Server.guide_lists.set_listed(fay.id, false))
    expect pairing_count() == 1
  })
}

test "a run that has started keeps its pair, for the captain to record" with scenarios {
  play(() => {
    club = small_club()
    _ = book(club, "2027-03-01", club.rae, club.gus, at: "09:30")
    wait(1h)
    club.rae.client.send(Server.guide_lists.set_listed(club.gus.id, false))
    set_profile(club.gus.client, guide_with("9:00", 1))
    disable(club.captain, club.gus.id)
    expect pairing_count() == 1
  })
}

test "a slip in a distance doesn't cost a runner their guide unless they agree"
    with scenarios, test_tabs {
  play(() => {
    tab = paired_club().rae.client.open_tab("/profile")
    tab.type("Kilometers", "50")
    tab.click("Save profile")
    expect tab.has_text(css("form"), "That would end your pairing on Saturday 6 March, 9:00 am")
    expect pairing_count() == 1
    tab.click("End those pairings")
    tab.click("Save profile")
    expect pairing_count() == 0 and not tab.is_visible("End those pairings")
  })
}

test "agreeing to end one pairing doesn't end another that has been made since"
    with scenarios, test_tabs {
  play(() => {
    club = paired_club()
    (tab, ron) = (club.gus.client.open_tab("/profile"), new_runner("Ron"))
    list_guides(ron, [copy club.gus])
    tab.type("Kilometers", "3")
    tab.click("Save profile")
    _ = book(club, "2027-03-13", ron, club.gus)

    tab.click("End those pairings")
    tab.click("Save profile")
    expect pairing_count() == 2
    expect tab.has_text(css("form"), "Saturday 6 March, 9:00 am and on Saturday 13 March, 9:00 am")
    expect not tab.is_checked("End those pairings")

    tab.click("End those pairings")
    tab.click("Save profile")
    expect pairing_count() == 0
  })
}

test "a change of profile ends only pairings that its warning named" with scenarios, test_tabs {
  play(() => {
    club = paired_club()
    Club { captain, rae, gus, run, .. } = club
    ron = new_runner("Ron", "6:00", 2)
    list_guides(ron, [copy gus])
    _ = book(club, "2027-03-13", ron, gus)
    tab = gus.client.open_tab("/profile")
    tab.type("Kilometers", "3")
    tab.click("Save profile")
    warning = tab.texts(css("form"))[0]
    tab.click("End those pairings")

    // Something happens before he saves again.
    match each(0..7) {
      0 => {}
      1 => tab.type("Kilometers", "1")
      2 => tab.type("Minutes", "7")
      3 => tab.click("A blind or partially sighted runner")
      4 => set_profile(ron.client, runner_with("6:00", 4))
      5 => { _ = book(club, "2027-03-20", rae, gus) }
      else => {
        release_guide(rae, run, gus)
        _ = book(club, "2027-03-20", rae, gus)
      }
    }

    before = paired_runs(captain)
    tab.click("Save profile")
    after = paired_runs(captain)
    expect before.all(when => after.has(when) or warning.contains(when))
    expect after != before or tab.has_text(css("form"), "That would end your pairing on")
  })
}

test "a guide can agree to end a year of pairings at once" with scenarios, test_tabs {
  play(() => {
    Club { captain, rae, gus, .. } = small_club()
    for day in ["03", "04"] {
      captain.send(Server.schedule.add("UTC", run_on("2027-03-{day}"), 26))
    }

    for run in rae.client.send(Server.runner_runs.coming()) {
      gus.client.send(Server.ticks.set(run.id, true))
      confirm_guide(rae, run.id, gus)
    }

    tab = gus.client.open_tab("/profile")
    tab.type("Kilometers", "3")
    tab.click("Save profile")
    expect pairing_count() == 53
    tab.click("End those pairings")
    tab.click("Save profile")
    expect pairing_count() == 0
  })
}

fn paired_runs(captain: TestClient) -> List<Text> {
  coming = captain.send(Server.rosters.overview()).coming
  coming.filter(it => not it.sheet.pairs.is_empty()).map(it => it.run.details.when())
}

test "a runner is asked before taking a confirmed guide off their list" with scenarios, test_tabs {
  play(() => {
    tab = paired_club().rae.client.open_tab("/guides")
    tab.click("On my list: Gus")
    expect tab.has_text(
      css("dialog"),
      "They'll be told that you've chosen to change guide, but not that they're off your list.",
    )
    tab.click("Keep Gus")
    expect tab.is_checked("On my list: Gus") and pairing_count() == 1
    tab.click("On my list: Gus")
    tab.click("Take off my list")
    expect not tab.is_checked("On my list: Gus") and pairing_count() == 0
  })
}

test "a runner is shown her pairings with a guide, and one answer ends them all"
    with scenarios, test_tabs {
  play(() => {
    club = paired_club()
    for day in ["13", "04"] { _ = book(club, "2027-03-{day}", club.rae, club.gus) }
    tab = club.rae.client.open_tab("/guides")
    expect tab.texts(css(".booked"))
      == ["Confirmed for Thursday 4 March, 9:00 am, and 2 later runs"]
    tab.click("On my list: Gus")
    tab.click("Take off my list")
    expect pairing_count() == 0 and tab.count(css(".booked")) == 0
  })
}

test "a runner who can't go frees their guide" with scenarios, test_tabs {
  play(() => {
    tab = paired_club().rae.client.open_tab("/")
    tab.click("I can't make it on Saturday 6 March, 9:00 am")
    tab.click("Pull out")
    expect verdicts(tab) == ["Suggested guide: Gus"]
    expect not tab.is_checked("I'm going on Saturday 6 March, 9:00 am")
  })
}

test "answering no to pulling out, changing guide or canceling leaves the pair, and emails nobody"
    with scenarios, test_tabs {
  play(() => {
    (Club { captain, rae, run, .. }, since) = (settled_club(), checkpoint())
    (tab, office) = (rae.client.open_tab("/"), captain.open_tab("/schedule/{run}"))
    tab.click("I can't make it on {saturday}")
    tab.click("Stay in")
    tab.click("Change guide on {saturday}")
    tab.click("Keep Gus")
    office.click("Cancel this run")
    office.click("Keep it")
    wait(1m)
    expect verdicts(tab) == ["Gus is guiding you"] and since.outgoing_calls("MAIL").is_empty()
  })
}

// ## Reasons

const saturday = "Saturday 6 March, 9:00 am"

fn lost_gus(reason: Str, when: Str = saturday) -> Text {
  "Gus can no longer guide you on {when}. {reason} Please choose another guide."
}

fn lost_rae(reason: Str) -> Text {
  "Rae no longer needs you as their guide on {saturday}. {reason}"
}

// After a minute, this is their only notice, and their only email since then.
fn expect_only_news(member: Member, name: Str, since: Checkpoint, news: Str) {
  wait(1m)
  expect told(member.client) == [news] and mailed(name, since) == [news]
}

test "a runner reads that her guide has pulled out, and nobody else is told"
    with scenarios, test_tabs {
  play(() => {
    (Club { captain, rae, gus, fay, run }, hal) = (settled_club(), new_guide("Hal"))
    (since, news) = (checkpoint(), lost_gus("Gus has pulled out of this run."))
    pull_out(run, gus, rae)
    expect_only_news(rae, "Rae", since, news)
    expect since.outgoing_calls("MAIL").size == 1
    expect [captain, gus.client, fay.client, hal.client].all(other => told(other).is_empty())

    tab = rae.client.open_tab("/")
    expect tab.texts(css(".notice p")) == [news] and verdicts(tab) == ["Suggested guide: Fay"]
  })
}

test "a guide reads that he was released, and then only that his runner has pulled out"
    with scenarios {
  play(() => {
    (Club { rae, gus, run, .. }, since) = (settled_club(), checkpoint())
    release_guide(rae, run, gus)
    expect_only_news(gus, "Gus", since, lost_rae("Rae has chosen to change guide."))

    confirm_guide(rae, run, gus)
    wait(1m)
    since_confirmed = checkpoint()
    pull_out(run, rae, gus)
    expect_only_news(gus, "Gus", since_confirmed, lost_rae("Rae has pulled out of this run."))
  })
}

test "a guide who is taken off a list is emailed what a released one is" with scenarios {
  play(() => {
    (Club { rae, gus, run, .. }, since) = (settled_club(), checkpoint())
    take_off_list(rae, gus, run)
    expect_only_news(gus, "Gus", since, lost_rae("Rae has chosen to change guide."))
  })
}

test "each pairing that new limits end gives the reason, which outlasts an undoing and a move"
    with scenarios {
  play(() => {
    club = settled_club()
    Club { captain, rae, gus, run, .. } = club
    _ = book(club, "2027-03-13", rae, gus)
    (since, reason) = (checkpoint(), "Gus has changed their limits.")
    (first, second) = (lost_gus(reason), lost_gus(reason, when: "Saturday 13 March, 9:00 am"))
    for limits in [guide_with("5:00", 4), guide_with("5:00", 10)] {
      force_profile(gus, limits)
      wait(1m)
      expect told(rae.client) == [second, first] and mailed("Rae", since) == [first, second]
    }

    move_run(captain, run, "10:00", "the north gate")
    expect told(rae.client) == [
      "The 9:00 am run on Saturday 6 March now meets at 10:00 am at the north gate.",
      second,
      lost_gus(reason, when: "Saturday 6 March, 10:00 am"),
    ]
  })
}

test "a runner's new distance is the reason, unless she switches sides too" with scenarios {
  play(() => {
    (Club { rae, gus, .. }, since) = (settled_club(), checkpoint())
    (profile, reason) = each(
      (runner_with("6:00", 12), "Rae has changed their pace or distance."),
      (guide_with("6:00", 12), "Rae isn't running at present."),
      (guide_with("6:00", 5), "Rae isn't running at present."),
    )
    force_profile(rae, profile)
    expect_only_news(gus, "Gus", since, lost_rae(reason))
  })
}

const disabled_mail = "Your account is disabled, and you're no longer paired on {saturday}."

fn whole_mails_to_gus(since: Checkpoint) -> List<Text> {
  since.outgoing_calls("MAIL gus@example.com").map(mail => Text(mail.body.trim()))
}

test "a runner reads the same whether her guide is disabled or becomes a runner" with scenarios {
  play(() => {
    (Club { captain, rae, gus, .. }, since) = (settled_club(), checkpoint())
    is_disabled = each(true, false)
    if is_disabled {
      disable(captain, gus.id)
    } else {
      force_profile(gus, runner_with("5:00", each(10, 4)))
    }

    expect_only_news(rae, "Rae", since, lost_gus("Gus isn't guiding at present."))
    expect whole_mails_to_gus(since) == if is_disabled { [disabled_mail] } else { [] }
  })
}

test "a guide reads that a disabled runner isn't running, even once she's enabled" with scenarios {
  play(() => {
    (Club { captain, rae, gus, .. }, since) = (settled_club(), checkpoint())
    for is_disabled in [true, false] {
      captain.send(Server.people.set_disabled(rae.id, is_disabled))
      expect_only_news(gus, "Gus", since, lost_rae("Rae isn't running at present."))
    }
  })
}

test "a disabled guide who is released after the start only reads why once he's enabled"
    with scenarios {
  play(() => {
    (Club { captain, rae, gus, run, .. }, since) = (settled_club(), checkpoint())
    move_clock(24h * 5 + 4m)
    disable(captain, gus.id)
    warning =
      "Gus can't guide you at present, so don't count on them on {saturday}. You can change guide."
    expect_only_news(rae, "Rae", since, warning)

    release_guide(rae, run, gus)
    wait(1m)
    expect whole_mails_to_gus(since) == [disabled_mail]
    enable(captain, gus.id)
    expect told(signed_in("Gus")) == [lost_rae("Rae has chosen to change guide.")]
  })
}

test "a guide pulls out just as he's released, and only the first of those is told" with scenarios {
  play(() => {
    (Club { rae, gus, run, .. }, since) = (settled_club(), checkpoint())
    simulate(only: [], () => {
      (releasing, leaving) = tasks.all(
        () => rae.client.post_call(Server.pairings.release(run, gus.id)),
        () => gus.client.post_call(Server.ticks.set(run, false, agreed_partner_id: rae.id)),
      )
      expect releasing.status() == 200 and leaving.status() == 200
    })

    if told(rae.client).is_empty() {
      expect_only_news(gus, "Gus", since, lost_rae("Rae has chosen to change guide."))
    } else {
      expect_only_news(rae, "Rae", since, lost_gus("Gus has pulled out of this run."))
      expect told(gus.client).is_empty()
    }

    expect since.outgoing_calls("MAIL").size == 1
  })
}

// ## A page that hasn't caught up

fn still_going(partner: Str) -> Text {
  "You're still going on {saturday}, because you're paired with {partner}. To end that pairing, press “I can't make it”."
}

test "a guide who clears his tick by mistake keeps the runner who has just confirmed him"
    with scenarios, test_tabs {
  play(() => {
    Club { rae, gus, run, .. } = small_club()
    (tab, since) = (gus.client.open_tab("/"), checkpoint())
    tab.set_network(:late_request(5s))
    for _ in 0..2 { tab.click("I can guide on {saturday}") }
    confirm_guide(rae, run, gus)
    wait(1m)
    expect pairing_count() == 1 and verdicts(tab) == ["You're guiding Rae"]
    expect tab.has_text(css("body"), still_going("Rae"))
    expect mailed("Gus", since) == ["Rae has confirmed you as their guide on {saturday}."]
    expect mailed("Rae", since).is_empty()

    tab.click("I can't make it on {saturday}")
    tab.click("Pull out")
    expect_only_news(rae, "Rae", since, lost_gus("Gus has pulled out of this run."))
    expect pairing_count() == 0
  })
}

// She's paired with Gus as she's asked. Before she answers, things change on her other device.
test "whatever changes behind a question, agreeing ends no pairing that it didn't name"
    with scenarios, test_tabs {
  play(() => {
    club = paired_club()
    Club { rae, gus, fay, run, .. } = club
    (address, control, answer) = each(
      ("/", "I can't make it on {saturday}", "Pull out"),
      ("/", "Change guide on {saturday}", "Release"),
      ("/guides", "On my list: Gus", "Take off my list"),
    )
    tab = rae.client.open_tab(address)
    tab.click(control)
    tab.set_network(each(:ok, :offline), optional: true)
    if each(true, false) { release_guide(rae, run, gus) }
    (new_run, new_guide) = if pairing_count() == 0 and each(true, false) {
      confirm_guide(rae, run, fay)
      (run, fay)
    } else {
      (book(club, "2027-03-13", rae, gus), gus)
    }

    wait(15s)

    // A question goes with the button that asked it.
    if not tab.has_text(css("body"), "This page changed before you could answer") {
      tab.click(answer)
    }

    tab.set_network(:ok)
    wait(1m)
    runs = rae.client.send(Server.runner_runs.coming())
    expect runs.any(it => it.id == new_run and it.guide?.id == new_guide.id)
  })
}

test "a runner who clears her tick on a device that's behind keeps her guide"
    with scenarios, test_tabs {
  play(() => {
    Club { rae, gus, run, .. } = small_club()
    tick(run, [rae])
    tab = rae.client.open_tab("/")
    tab.set_network(:offline)
    confirm_guide(rae, run, gus)
    tab.click("I'm going on {saturday}")
    tab.set_network(:ok)
    wait(1m)
    expect pairing_count() == 1 and rae.client.send(Server.runner_runs.coming())[0].is_coming
    expect verdicts(tab) == ["Gus is guiding you"] and tab.has_text(css("body"), still_going("Gus"))
  })
}

test "a runner who clears her guide from her list on a device that's behind keeps him"
    with scenarios, test_tabs {
  play(() => {
    Club { rae, gus, run, .. } = small_club()
    tab = rae.client.open_tab("/guides")
    tab.set_network(:offline)
    confirm_guide(rae, run, gus)
    wait(1s)
    since = checkpoint()
    tab.click("On my list: Gus")
    tab.set_network(:ok)
    wait(1m)
    expect pairing_count() == 1 and tab.is_checked("On my list: Gus")
    expect mailed("Gus", since).is_empty()
    expect tab.texts(css(".booked")) == ["Confirmed for {saturday}"]
    expect tab.has_text(
      css("body"),
      "Gus is still on your list, because you've confirmed them for {saturday}. To end that pairing, take them off again.",
    )

    tab.click("On my list: Gus")
    tab.click("Take off my list")
    expect_only_news(gus, "Gus", since, lost_rae("Rae has chosen to change guide."))
    tab.click("On my list: Fay")
    expect tab.count(css("dialog")) == 0 and listed_names(rae).is_empty()
  })
}
