import tasks
import test_tabs
import server/scenarios { checkpoint, kill, move_clock, start, stored_rows, wait }
import ./clubs { Club, about_to_run, small_club }
import ./helpers {
  Member, add_run, confirm_guide, force_profile, guide_with, list_guides, new_guide, new_runner,
  pairing_count, pull_out, release_guide, runner_with, set_profile, tick,
}
import ./main { play }
import ./profiles { OwnProfile }
import ./rosters
import ./runner_runs

test "a runner has one guide on a run, and can release them for another" with scenarios {
  play(() => {
    Club { rae, gus, fay, run, .. } = small_club()
    confirm_guide(rae, run, gus)
    confirm_guide(rae, run, gus)
    expect confirm_guide(rae, run, fay) fails e
      and e.message == "You've already confirmed Gus for this run."
    release_guide(rae, run, gus)
    confirm_guide(rae, run, fay)

    // This is a late copy of the first release.
    release_guide(rae, run, gus)
    expect pairing_count() == 1
  })
}

test "a guide who is unlisted, slow, short or absent can't be confirmed" with scenarios {
  play(() => {
    Club { rae, run, .. } = small_club()
    (unlisted, absent) = (new_guide("Una"), new_guide("Abe"))
    (slow, short) = (new_guide("Sol", "6:01", 20), new_guide("Shay", "4:00", 4.9))
    list_guides(rae, [copy slow, copy short, copy absent])
    tick(run, [copy slow, copy short, copy unlisted])
    for (guide, refusal) in [
      (unlisted, "That guide isn't on your list."),
      (slow, "Sol can't match your pace and distance."),
      (short, "Shay can't match your pace and distance."),
      (absent, "Abe isn't coming to this run."),
    ] {
      expect confirm_guide(rae, run, guide) fails e and e.message == refusal
    }

    expect pairing_count() == 0
  })
}

test "no guide, captain or other runner can confirm or release for a runner" with scenarios {
  play(() => {
    Club { captain, rae, gus, fay, run } = small_club()
    confirm_guide(rae, run, gus)
    for other in [captain, copy gus.client] {
      expect other.send(Server.pairings.confirm(run, fay.id)) fails e and e.kind is :forbidden
      expect other.send(Server.pairings.release(run, gus.id)) fails e and e.kind is :forbidden
    }

    release_guide(new_runner("Ron"), run, gus)
    expect pairing_count() == 1
  })
}

test "four runners confirm one guide at once, and exactly one gets them" with scenarios {
  play(() => {
    Club { gus, run, .. } = small_club()
    runners = ["Ann", "Bo", "Cy", "Di"].map(name => new_runner(name))
    for runner in runners { list_guides(runner, [copy gus]) }
    simulate(only: [], () => {
      replies = tasks.map_index(
        runners.size,
        i => runners[i].client.post_call(Server.pairings.confirm(run, gus.id)),
      )
      expect replies.count(reply => reply.status() == 200) == 1
      expect replies.count(reply => reply.contains("Another runner has just confirmed Gus")) == 3
      expect pairing_count() == 1
    })
  })
}

test "a guide is still taken after a restart, but only on that run" with scenarios {
  play(() => {
    Club { captain, rae, gus, run, .. } = small_club()
    (ron, next_run) = (new_runner("Ron"), add_run(captain, "2027-03-13"))
    list_guides(ron, [copy gus])
    tick(next_run, [copy gus])
    confirm_guide(rae, run, gus)
    kill()
    start([])
    expect confirm_guide(ron, run, gus) fails e and e.message.contains("Another runner")
    confirm_guide(ron, next_run, gus)
  })
}

test "nothing is confirmed or released once the run is over" with scenarios {
  play(() => {
    Club { captain, rae, gus, fay, .. } = small_club()
    today = add_run(captain, "2027-03-01", "09:30")
    tick(today, [copy gus, copy fay])
    confirm_guide(rae, today, gus)
    wait(90m)
    expect release_guide(rae, today, gus) fails e and e.message == "That run is over."
    expect confirm_guide(rae, today, fay) fails e and e.message == "That run is over."
  })
}

test "neither of a pair can switch sides while their run is under way" with scenarios {
  play(() => {
    Club { rae, gus, .. } = about_to_run()
    wait(35m)
    (member, profile) = each((rae, guide_with("4:00", 21)), (gus, runner_with("6:00", 5)))
    expect force_profile(member, profile) fails e
      and e.message
        == "You're in a pair on Monday 1 March, 9:30 am, which has started. Switch sides once that run is over, or pull out of it first."

    wait(55m)
    set_profile(member.client, profile)
    expect pairing_count() == 1
  })
}

// They switch once the run is over, and then the server's clock is set back, which reopens it.
fn switch_in_pair(member: Member, profile: OwnProfile) {
  wait(1h)
  set_profile(member.client, profile)
  move_clock(-30m)
}

test "a guide who becomes a runner after the start has to leave their pair to join another"
    with scenarios {
  play(() => {
    Club { rae, gus, fay, run, .. } = about_to_run()
    wait(35m)
    switch_in_pair(gus, runner_with("6:00", 5))
    list_guides(gus, [copy fay])
    expect confirm_guide(gus, run, fay) fails e
      and e.message
        == "You're guiding Rae on this run. To end that, switch back to guiding and pull out."

    set_profile(gus.client, guide_with("5:00", 10))
    pull_out(run, gus, rae)
    set_profile(gus.client, runner_with("6:00", 5))
    confirm_guide(gus, run, fay)
    expect pairing_count() == 1 and rae.client.send(Server.notices.mine()).size == 1
  })
}

test "a runner who becomes a guide after the start isn't free while they have a guide"
    with scenarios {
  play(() => {
    Club { captain, rae, run, .. } = about_to_run()
    wait(35m)
    switch_in_pair(rae, guide_with("5:00", 10))
    ron = new_runner("Ron")
    list_guides(ron, [copy rae])
    expect ron.client.send(Server.runner_runs.coming())[0].offers.is_empty()
    expect confirm_guide(ron, run, rae) fails e
      and e.message == "Rae is already in a pair on this run."

    turnout = captain.send(Server.rosters.one(run)).turnout else panic("the run is open")
    expect turnout.free_guides.map(guide => copy guide.name) == ["Fay"]
  })
}

test "a guide unticks just as a runner confirms them, and the later of the two is refused"
    with scenarios {
  play(() => {
    Club { rae, gus, run, .. } = small_club()
    simulate(only: [], () => {
      (confirming, leaving) = tasks.all(
        () => rae.client.post_call(Server.pairings.confirm(run, gus.id)),
        () => gus.client.post_call(Server.ticks.set(run, false)),
      )
      is_paired = confirming.status() == 200
      expect pairing_count() == if is_paired { 1 } else { 0 }
      expect (leaving.status() == 200) == not is_paired
      expect leaving.contains("because you're paired with Rae") == is_paired
      expect rae.client.send(Server.notices.mine()).is_empty()
    })
  })
}

test "a pairing and its notice are saved together, even if the server crashes or its disk fails"
    with scenarios {
  set_time_limit(5m)
  play(() => {
    Club { rae, gus, run, .. } = small_club()
    _ = simulate(() => rae.client.post_call(Server.pairings.confirm(run, gus.id)))
    expect stored_rows("notices").size == pairing_count()
    confirm_guide(rae, run, gus)
    expect pairing_count() == 1 and gus.client.send(Server.notices.mine()).size == 1
  })
}

test "a guide is confirmed and told once, whatever the network does" with scenarios, test_tabs {
  play(() => {
    (tab, since) = (small_club().rae.client.open_tab("/"), checkpoint())
    tab.set_network(each(:lost_request(1), :lost_reply(1), :repeat(5s)))
    tab.click("Confirm Gus for Saturday 6 March, 9:00 am")
    wait(45s)
    expect tab.is_visible("Gus is guiding you") and pairing_count() == 1
    expect since.outgoing_calls("MAIL gus@example.com").size == 1
  })
}
