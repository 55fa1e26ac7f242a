import tasks
import test_tabs { css }
import server/scenarios { checkpoint, move_clock, set_peer, wait }
import ./clubs { Club, ShortClub, club_short_of_guides, settled_club }
import ./guide_lists
import ./helpers {
  Member, add_run, ask_for_guide, cancel_run, confirm_guide, disable, dismiss_notices, enable,
  guide_with, id_of, introduce_guide, list_guides, mailed, move_run, new_guide, pull_out, record,
  release_guide, run_seen_by, set_profile, signed_in, take_off_list, tick, told, untick,
}
import ./introductions
import ./main { play }
import ./people

const wanted =
  "A runner needs a guide on Saturday 6 March, 9:00 am. If you can come, please tick that run."

const free = "One of your guides is free on Saturday 6 March, 9:00 am. You can confirm them now."
const rae_asked = "Rae has asked for a guide on Saturday 6 March, 9:00 am."
const ron_asked = "Ron has asked for a guide on Saturday 6 March, 9:00 am."

test "a runner asks, and the captains and each able guide who has never ticked are told once"
    with scenarios, test_tabs {
  play(() => {
    ShortClub { cal, rae, ron, gus, fay, hal, ida, jo, run } = club_short_of_guides()
    untick(run, fay)  // She hadn't ticked it, so this doesn't count.
    (tab, since, guss_news) = (rae.client.open_tab("/"), checkpoint(), told(gus.client))
    tab.click("Ask for a guide on Saturday 6 March, 9:00 am")
    expect tab.is_visible("You've asked for a guide.") and tab.count(css(".run button")) == 0
    expect cal.open_tab("/schedule/{run}").texts(css(".going .badge"))
      == ["No guide", "Asked for a guide", "Confirmed with Gus"]

    wait(1m)
    ask_for_guide(rae, run)
    wait(1m)
    expect ask_for_guide(ron, run) fails e and e.kind is :invalid
    expect told(fay.client) == [wanted] and mailed("Fay", since) == [wanted]
    expect told(cal) == [rae_asked] and told(gus.client) == guss_news
    for name in ["Cal", "admin"] { expect mailed(name, since) == [rae_asked] }

    tick(run, [fay])
    wait(1m)
    for member in [rae, ron, fay, hal, ida, jo] { expect told(member.client).is_empty() }
    expect since.outgoing_calls("MAIL").size == 3
  })
}

test "a runner can only ask in the 168 hours before a run" with scenarios, test_tabs {
  play(() => {
    ShortClub { cal, rae, .. } = club_short_of_guides()
    monday = add_run(cal, "2027-03-08", "09:30")
    tick(monday, [rae])
    wait(28m)
    expect ask_for_guide(rae, monday) fails e
      and e.message == "You can only ask for a guide in the week before a run."
    expect rae.client.open_tab("/")
      .is_visible("You can ask for a guide in the week before the run.")
    wait(2m)
    ask_for_guide(rae, monday)
    wait(1m)

    move_clock(168h - 3m)
    expect run_seen_by(rae, monday).asking is :standing
    wait(2m)
    expect run_seen_by(rae, monday).asking is :too_late
    expect cal.open_tab("/schedule/{monday}").texts(css(".going .badge")) == ["No guide"]
    expect ask_for_guide(rae, monday) fails e and e.message == "That run has already started."
  })
}

test "a runner can't ask if she has an offer, hasn't ticked or is paired nearby" with scenarios {
  play(() => {
    ShortClub { cal, rae, ron, hal, run, .. } = club_short_of_guides()
    nearby = add_run(cal, "2027-03-06", "09:30")
    list_guides(rae, [hal])
    tick(nearby, [ron])
    for (runner, run_id) in [(rae, run), (rae, nearby), (ron, nearby)] {
      expect ask_for_guide(runner, run_id) fails e and e.message.starts_with("You can only ask if")
    }

    expect ask_for_guide(hal, run) fails e and e.kind is :forbidden
  })
}

test "a guide who is paired nearby isn't asked, and one who was taken off her list is"
    with scenarios {
  play(() => {
    ShortClub { cal, rae, gus, fay, .. } = club_short_of_guides()
    (nearby, since) = (add_run(cal, "2027-03-06", "09:30"), checkpoint())
    for is_listed in [true, false] {
      rae.client.send(Server.guide_lists.set_listed(fay.id, is_listed))
    }

    tick(nearby, [rae])
    ask_for_guide(rae, nearby)
    wait(1m)
    expect ["Gus", "Fay", "Hal", "Ida", "Jo"].map(name => mailed(name, since).size)
      == [0, 1, 1, 1, 0]
  })
}

test "a request that has ended doesn't come back, and a new one only tells the captains"
    with scenarios {
  play(() => {
    (ShortClub { rae, fay, run, .. }, since) = (club_short_of_guides(), checkpoint())
    ask_for_guide(rae, run)
    wait(1m)
    dismiss_notices(fay.client)
    untick(run, rae)
    tick(run, [rae])
    expect run_seen_by(rae, run).asking is :possible
    ask_for_guide(rae, run)
    wait(1m)
    expect mailed("Cal", since) == [rae_asked, rae_asked] and mailed("Fay", since) == [wanted]
  })
}

test "a captain's notice goes when the runner confirms a guide, and a guide's stays"
    with scenarios, test_tabs {
  play(() => {
    (Club { captain, rae, gus, fay, run }, hal) = (settled_club(), new_guide("Hal"))
    untick(run, fay)
    pull_out(run, gus, rae)
    since = checkpoint()
    ask_for_guide(rae, run)
    wait(1m)
    tick(run, [gus])
    wait(1m)
    tab = captain.open_tab("/")
    expect tab.texts(css(".notice p")) == [rae_asked] and told(hal.client) == [wanted]

    confirm_guide(rae, run, gus)
    wait(1m)
    expect tab.count(css(".notice")) == 0 and told(hal.client) == [wanted]
    expect mailed("Cal", since) == [rae_asked] and mailed("Hal", since) == [wanted]
  })
}

test "however a runner stops needing a guide, captains lose just that notice" with scenarios {
  play(() => {
    ShortClub { cal, rae, ron, gus, hal, run, .. } = club_short_of_guides()
    (nearby, sunday) = (add_run(cal, "2027-03-06", "09:30"), add_run(cal, "2027-03-07"))
    pull_out(run, gus, ron)
    tick(nearby, [gus])
    tick(sunday, [ron])
    for (runner, run_id) in [(rae, run), (ron, run), (ron, sunday)] {
      ask_for_guide(runner, run_id)
      wait(1m)
    }

    since = checkpoint()
    if each(false, true) { move_clock(24h * 5) }
    expect told(cal).has(rae_asked)
    match each(0..5) {
      0 => untick(run, rae)
      1 => set_profile(rae.client, guide_with("6:00", 5))
      2 => disable(cal, rae.id)
      3 => confirm_guide(rae, nearby, gus)
      else => {
        introduce_guide(cal, run, hal, rae)
        rae.client.send(Server.introductions.accept(run, hal.id))
      }
    }

    wait(1m)
    on_sunday = "Ron has asked for a guide on Sunday 7 March, 9:00 am."
    for captain in [cal, signed_in("admin")] { expect told(captain) == [on_sunday, ron_asked] }
    expect mailed("Cal", since).is_empty()

    // Nobody needs a guide on a run that has been recorded.
    if run_seen_by(ron, run).asking is :too_late {
      record(cal, run, [])
      expect told(cal) == [on_sunday]
    }
  })
}

test "a captain isn't emailed a request that ended while mail was down, or they were disabled"
    with scenarios {
  play(() => {
    (ShortClub { rae, run, .. }, admin) = (club_short_of_guides(), signed_in("admin"))
    (cal_id, is_disabled) = (id_of(admin, "Cal"), each(true, false))
    set_peer("smtp", :down)
    ask_for_guide(rae, run)
    wait(1m)
    admin.send(Server.people.set_disabled(cal_id, is_disabled))
    untick(run, rae)
    enable(admin, cal_id)
    set_peer("smtp", :ok)
    since = checkpoint()
    wait(15m)
    expect told(signed_in("Cal")).is_empty() and mailed("Cal", since).is_empty()
    expect mailed("Fay", since) == [wanted]
  })
}

test "two runners ask at once, and a guide is still asked once" with scenarios {
  play(() => {
    ShortClub { cal, rae, ron, gus, fay, run, .. } = club_short_of_guides()
    pull_out(run, gus, ron)
    since = checkpoint()
    simulate(only: [], () => {
      runners = [rae, ron, rae]
      replies = tasks.map_index(3, i => runners[i].client.post_call(Server.requests.ask(run)))
      expect replies.all(reply => reply.status() == 200)
    })

    wait(1m)
    expect told(cal).sorted() == [rae_asked, ron_asked] and mailed("Cal", since).size == 2
    expect told(fay.client) == [wanted] and mailed("Fay", since) == [wanted]
  })
}

test "a captain isn't told of her own request, and one who is demoted loses the name"
    with scenarios {
  play(() => {
    (ShortClub { rae, fay, run, .. }, admin) = (club_short_of_guides(), signed_in("admin"))
    for member in [rae, fay] { admin.send(Server.people.set_role(member.id, :captain)) }
    ask_for_guide(Member { ..rae, client: signed_in("Rae") }, run)
    expect told(signed_in("Rae")).is_empty() and told(signed_in("Fay")) == [rae_asked, wanted]
    admin.send(Server.people.set_role(fay.id, :member))
    expect told(signed_in("Fay")) == [wanted]
  })
}

test "notices of a request follow a moved run, and go with a canceled one" with scenarios {
  play(() => {
    ShortClub { cal, rae, fay, run, .. } = club_short_of_guides()
    ask_for_guide(rae, run)
    wait(1m)
    move_run(cal, run, "11:00", "the pier")
    move_clock(24h * 5 + 90m)
    expect told(fay.client) == [wanted.replace("9:00", "11:00")]
    expect told(cal) == [rae_asked.replace("9:00", "11:00")]
    expect run_seen_by(rae, run).asking is :standing

    cancel_run(cal, run)
    expect told(fay.client).is_empty() and told(cal).is_empty()
    expect run_seen_by(rae, run).asking is :not_needed
  })
}

test "a runner who has asked is told each time that one of her guides becomes free" with scenarios {
  play(() => {
    (ShortClub { rae, ron, gus, run, .. }, since) = (club_short_of_guides(), checkpoint())
    has_asked = each(true, false)
    news: List<Text> = if has_asked { [free] } else { [] }
    if has_asked {
      ask_for_guide(rae, run)
      wait(1m)
    }

    release_guide(ron, run, gus)
    wait(1m)
    expect told(rae.client) == news and mailed("Rae", since) == news
    expect told(ron.client).is_empty() and mailed("Ron", since).is_empty()

    confirm_guide(ron, run, gus)
    expect told(rae.client).is_empty()
    release_guide(ron, run, gus)
    wait(1m)
    expect mailed("Rae", since) == news + news
    expect (run_seen_by(rae, run).asking is :standing) == has_asked

    confirm_guide(rae, run, gus)
    expect told(rae.client).is_empty() and run_seen_by(rae, run).asking is :not_needed
  })
}

test "a guide who pulled out isn't asked, and both runners hear when he's back" with scenarios {
  play(() => {
    (ShortClub { cal, rae, ron, gus, run, .. }, since) = (club_short_of_guides(), checkpoint())
    ask_for_guide(rae, run)
    wait(1m)
    pull_out(run, gus, ron)
    ask_for_guide(ron, run)
    wait(1m)
    expect told(cal) == [ron_asked, rae_asked] and mailed("Cal", since) == [rae_asked, ron_asked]
    expect mailed("Fay", since) == [wanted] and mailed("Gus", since).is_empty()

    tick(run, [gus])
    expect told(rae.client) == [free]
    expect told(ron.client) == [
      free,
      "Gus can no longer guide you on Saturday 6 March, 9:00 am. Gus has pulled out of this run. Please choose another guide.",
    ]
  })
}

test "a runner is told of a free guide, whatever change has freed him" with scenarios {
  play(() => {
    (ShortClub { cal, rae, ron, gus, fay, jo, run, .. }, since) =
      (club_short_of_guides(), checkpoint())
    nearby = add_run(cal, "2027-03-06", "09:30")
    list_guides(rae, [fay, jo])
    tick(nearby, [rae, gus, fay, jo])
    disable(cal, fay.id)
    ask_for_guide(rae, nearby)
    wait(1m)
    match each(0..8) {
      0 => pull_out(run, ron, gus)
      1 => take_off_list(ron, gus, run)
      2 => disable(cal, ron.id)
      3 => enable(cal, fay.id)
      4 => set_profile(jo.client, guide_with("5:00", 5))
      5 => move_run(cal, run, "08:30", "the north gate")
      6 => cancel_run(cal, run)
      else => {
        move_clock(24h * 5)
        record(cal, run, [])
      }
    }

    wait(1m)
    expect mailed("Rae", since)
        .filter(it => not it.starts_with("The run on") and not it.starts_with("The 9:00 am run on"))
      == [free.replace("9:00", "9:30")]
  })
}

test "her own change, a second offer and asking again tell a runner nothing" with scenarios {
  play(() => {
    (ShortClub { rae, ron, gus, hal, run, .. }, since) = (club_short_of_guides(), checkpoint())
    ask_for_guide(rae, run)
    wait(1m)
    list_guides(rae, [hal])
    release_guide(ron, run, gus)
    wait(1m)
    ask_for_guide(rae, run)
    wait(1m)
    expect told(rae.client).is_empty() and mailed("Rae", since).is_empty()
  })
}

test "after the start, news of a free guide still goes, but no more comes" with scenarios {
  play(() => {
    ShortClub { rae, ron, gus, run, .. } = club_short_of_guides()
    ask_for_guide(rae, run)
    wait(1m)
    release_guide(ron, run, gus)
    wait(1m)
    move_clock(24h * 5)
    expect told(rae.client) == [free]
    confirm_guide(ron, run, gus)
    release_guide(ron, run, gus)
    wait(1m)
    expect told(rae.client).is_empty()
  })
}
