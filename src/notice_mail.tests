import server/scenarios { checkpoint, kill, move_clock, set_peer, start, wait }
import ./clubs { Club, book, paired_club, small_club }
import ./helpers {
  confirm_guide, disable, dismiss_notices, enable, mailed, move_run, new_runner, pairing_count,
  pull_out, release_guide, run_on,
}
import ./main { play }
import ./people
import ./runner_runs
import ./schedule
import ./ticks

test "a runner is emailed when their guide pulls out" with scenarios {
  play(() => {
    Club { rae, gus, run, .. } = paired_club()
    wait(1m)
    since = checkpoint()
    pull_out(run, gus, rae)
    wait(1m)
    expect mailed("Rae", since) == [
      "Gus can no longer guide you on Saturday 6 March, 9:00 am. Gus has pulled out of this run. Please choose another guide.",
    ]
    expect mailed("Gus", since).is_empty() and mailed("Fay", since).is_empty()
  })
}

test "after a mail outage and a restart, only the news that's still true is sent" with scenarios {
  play(() => {
    Club { rae, gus, run, .. } = small_club()
    set_peer("smtp", :down)
    confirm_guide(rae, run, gus)
    release_guide(rae, run, gus)
    wait(1m)
    kill()
    set_peer("smtp", :ok)
    since = checkpoint()
    start([])
    wait(15m)
    expect mailed("Gus", since) == [
      "Rae no longer needs you as their guide on Saturday 6 March, 9:00 am. Rae has chosen to change guide.",
    ]
  })
}

test "someone who is disabled by mistake is emailed what they missed, once they're enabled"
    with scenarios {
  play(() => {
    Club { captain, rae, run, .. } = paired_club()
    wait(1m)
    disable(captain, rae.id)
    wait(1m)
    since = checkpoint()
    move_run(captain, run, "07:00", "the pier")
    wait(each(0s, 1m))
    expect mailed("Rae", since).is_empty()

    for _ in 0..2 { enable(captain, rae.id) }
    wait(1m)
    expect mailed("Rae", since).sorted() == [
      "The 9:00 am run on Saturday 6 March now meets at 7:00 am at the pier.",
      "Your pairing on Saturday 6 March, 7:00 am ended when your account was disabled.",
    ]
  })
}

test "a runner who is disabled gets one email about all of the pairings she has lost"
    with scenarios {
  play(() => {
    (club, ron) = (paired_club(), new_runner("Ron"))
    _ = book(club, "2027-03-13", club.rae, club.fay)
    wait(1m)
    since = checkpoint()
    for id in [club.rae.id, club.rae.id, ron.id] {
      disable(club.captain, id)
      wait(1m)
    }

    // That's the whole of the mail, so it has no partner or place.
    expect since.outgoing_calls("MAIL rae@example.com").map(mail => Text(mail.body.trim())) == [
      "Your account is disabled, and you're no longer paired on Saturday 6 March, 9:00 am or on Saturday 13 March, 9:00 am.",
    ]
    expect mailed("Ron", since).is_empty()
  })
}

test "however a pairing ends, one of the pair who is disabled is emailed once, with just its time"
    with scenarios {
  play(() => {
    Club { captain, rae, gus, run, .. } = paired_club()
    wait(1m)
    (name, leaver, partner) = each(("Rae", rae, gus), ("Gus", gus, rae))
    (has_started, is_mail_down) = (each(false, true), each(false, true))
    if has_started { move_clock(24h * 5) }
    if is_mail_down { set_peer("smtp", :down) }

    // The partner's own ending comes after the disabling, or before it while mail is held up.
    is_disabled_first = not is_mail_down or each(true, false)
    var since = checkpoint()
    if is_disabled_first { disable(captain, leaver.id) }
    if partner.id == rae.id and each(true, false) {
      release_guide(partner, run, gus)
    } else {
      pull_out(run, partner, leaver)
    }

    disable(captain, leaver.id)
    if is_mail_down {
      wait(1m)
      kill()
      set_peer("smtp", :ok)
      since = checkpoint()
      start([])
    }

    wait(15m)
    expect pairing_count() == 0
    expect mailed(name, since)
      == ["Your account is disabled, and you're no longer paired on Saturday 6 March, 9:00 am."]
  })
}

test "someone who is disabled isn't emailed while their pair stands" with scenarios {
  play(() => {
    Club { captain, rae, gus, run, .. } = small_club()
    move_clock(24h * 5 + 5m)
    set_peer("smtp", :down)
    confirm_guide(rae, run, gus)
    disable(captain, gus.id)
    wait(1m)
    set_peer("smtp", :ok)
    since = checkpoint()
    wait(15m)
    expect pairing_count() == 1 and mailed("Gus", since).is_empty()
  })
}

test "someone who is enabled again while mail is down is only sent their notices" with scenarios {
  play(() => {
    Club { captain, rae, .. } = paired_club()
    wait(1m)
    set_peer("smtp", :down)
    for is_disabled in [true, false] {
      captain.send(Server.people.set_disabled(rae.id, is_disabled))
    }

    wait(1m)
    set_peer("smtp", :ok)
    since = checkpoint()
    wait(15m)
    expect mailed("Rae", since)
      == ["Your pairing on Saturday 6 March, 9:00 am ended when your account was disabled."]
  })
}

test "half a year of lost pairings fit in the one email" with scenarios {
  play(() => {
    Club { captain, rae, gus, .. } = small_club()
    captain.send(Server.schedule.add("UTC", run_on("2027-03-03"), 26))
    captain.send(Server.schedule.add("UTC", run_on("2027-03-04"), 26))
    runs = rae.client.send(Server.runner_runs.coming())
    for run in runs {
      gus.client.send(Server.ticks.set(run.id, true))
      confirm_guide(rae, run.id, gus)
    }

    since = checkpoint()
    disable(captain, rae.id)
    wait(5m)
    mails = mailed("Rae", since)
    expect mails.size == 1 and runs.all(run => mails[0].contains(run.details.when()))
  })
}

test "a notice that's dismissed while mail is down is only mailed if it follows other news"
    with scenarios {
  play(() => {
    Club { captain, gus, fay, run, .. } = paired_club()
    wait(1m)
    set_peer("smtp", :down)
    move_run(captain, run, "10:00", "the pier")
    for member in [gus, fay] { dismiss_notices(member.client) }

    set_peer("smtp", :ok)
    since = checkpoint()
    wait(15m)
    news = "The 9:00 am run on Saturday 6 March now meets at 10:00 am at the pier."
    expect mailed("Gus", since) == [news] and mailed("Rae", since) == [news]
    expect mailed("Fay", since).is_empty()
  })
}
