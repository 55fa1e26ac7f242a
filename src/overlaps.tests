import calls { Edit }
import tasks
import test_tabs { css }
import server/scenarios { checkpoint, move_clock, wait }
import ./clubs { Club, book, paired_club, small_club }
import ./helpers {
  Member, add_run, cancel_run, confirm_guide, list_guides, move_run, new_guide, new_runner, offered,
  pairing_count, release_guide, run_on, tick, verdicts,
}
import ./main { play }
import ./pairings
import ./schedule

// Rae has confirmed Gus at 9:00. Both guides have ticked another run that day, and Ron lists both.
fn with_second_run(at: Str) -> (Club, Member, Text) {
  (club, ron) = (paired_club(), new_runner("Ron"))
  second = add_run(club.captain, "2027-03-06", at)
  list_guides(ron, [club.gus, club.fay])
  tick(second, [club.gus, club.fay])
  (club, ron, second)
}

test "a pair at 9:00 aren't free at 9:59, until it ends" with scenarios, test_tabs {
  play(() => {
    (Club { captain, rae, gus, fay, run }, ron, second) = with_second_run("09:59")
    expect offered(ron, second) == ["Fay"]
    office = captain.open_tab("/schedule")
    expect office.texts(css(".schedule .badge")) == ["1 confirmed", "1 guide free", "1 guide free"]
    office.click("Saturday 6 March, 9:59 am")
    expect office.texts(css(".free strong")) == ["Fay"]

    expect confirm_guide(ron, second, gus) fails e
      and e.message
        == "Gus is already paired on Saturday 6 March, 9:00 am, less than an hour from this run."
    expect confirm_guide(rae, second, fay) fails e
      and e.message
        == "You're already paired on Saturday 6 March, 9:00 am, less than an hour from this run."

    release_guide(rae, run, gus)
    confirm_guide(ron, second, gus)
    expect pairing_count() == 1
  })
}

test "a runner who is paired at 9:00 is offered nobody at 9:59, and isn't counted there"
    with scenarios, test_tabs {
  play(() => {
    (Club { captain, rae, gus, fay, run }, ron, second) = with_second_run("09:59")
    una = new_guide("Una")
    list_guides(ron, [una])
    tick(second, [rae, una])
    expect verdicts(rae.client.open_tab("/"))
      == ["Gus is guiding you", "You're paired on Saturday 6 March, 9:00 am"]
    expect offered(rae, second).is_empty() and fay.client.open_tab("/").count(css(".verdict")) == 0

    // Fay would be Rae's only offer.
    expect offered(ron, second) == ["Fay", "Una"]
    expect not ron.client.open_tab("/").has_text(css("main"), "Another runner")

    office = captain.open_tab("/schedule")
    expect office.texts(css(".schedule .badge")) == ["1 confirmed", "1 guide free", "2 guides free"]
    office.click("Saturday 6 March, 9:59 am")
    expect office.texts(css(".going .badge")) == ["Paired on Saturday 6 March, 9:00 am"]

    release_guide(rae, run, gus)
    expect offered(rae, second) == ["Gus", "Fay"]
  })
}

test "a run can't move to within an hour of another that one of its pairs is on" with scenarios {
  play(() => {
    (Club { captain, gus, run, .. }, ron, second) = with_second_run("10:00")
    confirm_guide(ron, second, gus)
    wait(1m)
    since = checkpoint()
    expect move_run(captain, second, "09:30", "the north gate") fails e
      and e.message == "Gus would be paired on two runs that start less than an hour apart."
    wait(1m)
    expect since.outgoing_calls("MAIL").is_empty()

    cancel_run(captain, run)
    move_run(captain, second, "09:30", "the north gate")
  })
}

test "a run moves just as a runner confirms its guide, and only one of those is accepted"
    with scenarios {
  play(() => {
    (Club { captain, gus, .. }, ron, second) = with_second_run("10:00")
    earlier = Edit.of(run_on("2027-03-06", "10:00"), run_on("2027-03-06", "09:30"))
    simulate(only: [], () => {
      (moving, confirming) = tasks.all(
        () => captain.post_call(Server.schedule.change(second, earlier)),
        () => ron.client.post_call(Server.pairings.confirm(second, gus.id)),
      )
      expect (moving.status() == 200) != (confirming.status() == 200)
    })
  })
}

test "pairs that were saved on overlapping runs stay, and only block a new overlap" with scenarios {
  play(() => {
    club = small_club()
    Club { captain, rae, gus, .. } = club
    first = book(club, "2027-03-01", rae, gus, at: "10:00")
    _ = book(club, "2027-03-01", rae, gus, at: "12:00")

    // Confirming once the first has closed, and setting the clock back, saves what a release once
    // did.
    second = add_run(captain, "2027-03-01", "10:30")
    tick(second, [gus])
    move_clock(2h)
    confirm_guide(rae, second, gus)
    move_clock(-2h)

    confirm_guide(rae, first, gus)
    move_run(captain, second, "10:30", "the pier")
    move_run(captain, second, "10:45", "the pier")
    expect move_run(captain, second, "11:15", "the pier") fails e
      and e.message == "Rae and Gus would be paired on two runs that start less than an hour apart."
    expect pairing_count() == 3
  })
}
