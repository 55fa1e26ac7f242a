import calls { Edit }
import test_tabs { css }
import server/scenarios { becomes_true, checkpoint, wait }
import ../share/run_details { RunDetails }
import ./clubs { Club, book, paired_club, settled_club, small_club }
import ./helpers {
  add_run, cancel_run, confirm_guide, disable, dismiss_notices, force_profile, guide_with, id_of,
  joined, mailed, move_run, new_guide, pull_out, release_guide, run_on, runner_with, set_profile,
  signed_in, take_off_list, tick, told, untick,
}
import ./main { play }
import ./people
import ./schedule
import ./ticks

const saturday = "Saturday 6 March, 9:00 am"

test "a guide's open page says that they've been confirmed, until they dismiss it"
    with scenarios, test_tabs {
  play(() => {
    Club { rae, gus, fay, run, .. } = small_club()
    (tab, news) = (gus.client.open_tab("/"), "Rae has confirmed you as their guide on {saturday}.")
    confirm_guide(rae, run, gus)
    expect becomes_true(15s, () => tab.texts(css(".notice p")) == [copy news])
    expect told(rae.client).is_empty() and told(fay.client).is_empty()

    rae.client.send(Server.notices.dismiss(gus.client.send(Server.notices.mine())[0].id))
    tab.click("Dismiss: {news}")
    expect told(gus.client).is_empty()
  })
}

test "a runner is told however they lose their guide, until they confirm another" with scenarios {
  play(() => {
    Club { captain, rae, gus, fay, run } = paired_club()
    (change, reason) = each(
      (0, "Gus has pulled out of this run."),
      (1, "Gus has changed their limits."),
      (2, "Gus isn't guiding at present."),
    )
    match change {
      0 => pull_out(run, gus, rae)
      1 => force_profile(gus, guide_with("7:00", 10))
      else => disable(captain, gus.id)
    }

    expect told(rae.client)
      == ["Gus can no longer guide you on {saturday}. {reason} Please choose another guide."]
    confirm_guide(rae, run, fay)
    expect told(rae.client).is_empty()
  })
}

test "a captain who disables her own guide is told which run needs another" with scenarios {
  play(() => {
    Club { captain, rae, gus, .. } = paired_club()
    captain.send(Server.people.set_role(rae.id, :captain))
    disable(rae.client, gus.id)
    expect told(rae.client) == [
      "Gus can no longer guide you on {saturday}. Gus isn't guiding at present. Please choose another guide.",
    ]
  })
}

test "a captain who has ticked a run isn't told of her own change to it" with scenarios {
  play(() => {
    Club { captain, rae, gus, run, .. } = paired_club()
    captain.send(Server.people.set_role(rae.id, :captain))
    cancel_run(rae.client, run)
    expect told(rae.client).is_empty() and told(gus.client).size == 1
  })
}

test "a guide is told the runner's reason, but not that he's off her list" with scenarios {
  play(() => {
    Club { captain, rae, gus, run, .. } = paired_club()
    (change, reason) = each(
      (0, "Rae has chosen to change guide."),
      (1, "Rae has pulled out of this run."),
      (2, "Rae has chosen to change guide."),
      (3, "Rae has changed their pace or distance."),
      (4, "Rae isn't running at present."),
    )
    match change {
      0 => release_guide(rae, run, gus)
      1 => pull_out(run, rae, gus)
      2 => take_off_list(rae, gus, run)
      3 => force_profile(rae, runner_with("4:00", 5))
      else => disable(captain, rae.id)
    }

    expect told(gus.client) == ["Rae no longer needs you as their guide on {saturday}. {reason}"]
  })
}

test "everyone who is coming is told if a run moves, and if it's canceled" with scenarios {
  play(() => {
    Club { captain, rae, gus, fay, run } = paired_club()
    (absent, saved) = (new_guide("Abe"), run_on("2027-03-06"))
    renamed = RunDetails { ..saved, title: "Spring loop" }
    _ = captain.send(Server.schedule.change(run, Edit.of(saved, renamed)))
    expect told(fay.client).is_empty()

    moved = each(
      (run_on("2027-03-06", "10:15"), "10:15 am at the north gate"),
      (RunDetails { ..saved, place: "the pier" }, "9:00 am at the pier"),
    )
    _ = captain.send(Server.schedule.change(run, Edit.of(renamed, moved.0)))
    expect told(rae.client) == ["The 9:00 am run on Saturday 6 March now meets at {moved.1}."]

    cancel_run(captain, run)
    for member in [rae, gus, fay] {
      expect told(member.client) == ["The run on {moved.0.when()} has been canceled."]
    }

    expect told(absent.client).is_empty()
  })
}

test "no notice still gives a run's old time or place once it has moved" with scenarios {
  play(() => {
    Club { captain, gus, fay, run, .. } = paired_club()
    move_run(captain, run, "09:00", "the pier")

    // Fay isn't coming when it moves again, but changes her mind.
    untick(run, fay)
    move_run(captain, run, "08:00", "the lock")
    fay.client.send(Server.ticks.set(run, true))

    expect told(gus.client) == [
      "The 9:00 am run on Saturday 6 March now meets at 8:00 am at the lock.",
      "Rae has confirmed you as their guide on Saturday 6 March, 8:00 am.",
    ]
    expect told(fay.client).is_empty()
  })
}

test "news of a lost guide lasts until the run is over, even if it's moved later" with scenarios {
  play(() => {
    club = small_club()
    run = book(club, "2027-03-01", club.rae, club.gus, at: "09:30")
    pull_out(run, club.gus, club.rae)
    move_run(club.captain, run, "18:00", "the pier")
    wait(3h)
    expect told(club.rae.client).last()
      == "Gus can no longer guide you on Monday 1 March, 6:00 pm. Gus has pulled out of this run. Please choose another guide."
  })
}

test "a notice goes once its run is over" with scenarios {
  play(() => {
    club = small_club()
    _ = book(club, "2027-03-01", club.rae, club.gus, at: "09:30")
    wait(89m)
    expect told(club.gus.client).size == 1
    wait(1m)
    expect told(club.gus.client).is_empty()
  })
}

test "a newcomer is told that they've been let in" with scenarios {
  play(() => {
    (wes, captain) = (joined("Wes"), signed_in("admin"))
    captain.send(Server.people.let_in(id_of(captain, "Wes")))
    expect told(wes) == ["A captain has let you in. Welcome to the group!"]
  })
}

test "a newcomer who has no profile yet reads on their first screen that they're in"
    with scenarios, test_tabs {
  play(() => {
    (tab, captain) = (joined("Wes").open_tab("/"), signed_in("admin"))
    captain.send(Server.people.let_in(id_of(captain, "Wes")))
    expect becomes_true(
      15s,
      () => tab.is_visible("A captain has let you in. Welcome to the group!"),
    )
  })
}

test "the first screen shows the notices of every kind of person" with scenarios, test_tabs {
  play(() => {
    (wes, admin) = (joined("Wes"), signed_in("admin"))
    profile = each(none, some(runner_with("6:00", 5)), some(guide_with("5:00", 10)))
    if profile is some(chosen) { set_profile(wes, chosen) }
    admin.send(Server.people.set_role(id_of(admin, "Wes"), each(:member, :captain, :admin)))
    expect told(wes).size == 1
    expect wes.open_tab("/").texts(css("[aria-live] .notice p")) == told(wes)
  })
}

test "the news of a move says which of a day's runs has moved" with scenarios {
  play(() => {
    Club { captain, rae, gus, run, .. } = paired_club()
    later = add_run(captain, "2027-03-06", "11:00")
    tick(later, [rae])
    wait(1m)
    since = checkpoint()
    (moved, at, place, news) = each(
      (
        later,
        "10:00",
        "the north gate",
        "The 11:00 am run on Saturday 6 March now meets at 10:00 am at the north gate.",
      ),
      (
        run,
        "10:00",
        "the north gate",
        "The 9:00 am run on Saturday 6 March now meets at 10:00 am at the north gate.",
      ),
      (
        run,
        "09:00",
        "the pier",
        "The 9:00 am run on Saturday 6 March now meets at 9:00 am at the pier.",
      ),
    )
    move_run(captain, moved, at, place)
    wait(1m)
    expect told(rae.client) == [news] and mailed("Rae", since) == [news]
    if moved == run {
      expect told(gus.client)[0] == news and mailed("Gus", since) == [news]
    } else {
      expect told(gus.client).size == 1 and mailed("Gus", since).is_empty()
    }
  })
}

test "a dismissed notice doesn't come back when its run moves" with scenarios {
  play(() => {
    Club { captain, gus, run, .. } = settled_club()
    dismiss_notices(gus.client)
    since = checkpoint()
    move_run(captain, run, "10:00", "the north gate")
    wait(1m)
    news = "The 9:00 am run on Saturday 6 March now meets at 10:00 am at the north gate."
    expect told(gus.client) == [news] and mailed("Gus", since) == [news]
  })
}
