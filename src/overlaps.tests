import test_tabs { css }
import server/scenarios { checkpoint, wait }
import ./guide_lists { list_guides }
import ./endings { paired_club }
import ./main { play }
import ./pairings { Club, confirm_guide, pairing_count }
import ./profiles { Member, new_runner }
import ./schedule { add_run, cancel_run, move_run }
import ./suggestions { offered }
import ./ticks { tick }

// Rae has confirmed Gus at 9:00. Both guides have ticked another run that day, and Ron lists both.
fn with_second_run(at: Str) -> (Club, Member, Text) {
  (club, ron) = (paired_club(), new_runner("Ron"))
  second = add_run(club.captain, "2027-03-06", at)
  list_guides(ron, [club.gus, club.fay])
  tick(second, [club.gus, club.fay])
  (club, ron, second)
}

test "a pair at 9:00 aren't free at 9:59, until it ends" with scenarios, test_tabs {
  play(() => {
    (Club { captain, rae, gus, fay, run }, ron, second) = with_second_run("09:59")
    expect offered(ron, second) == ["Fay"]
    office = captain.open_tab("/schedule")
    expect office.texts(css(".schedule .badge")) == ["1 confirmed", "1 guide free", "1 guide free"]
    office.click("Saturday 6 March, 9:59 am")
    expect office.texts(css(".free strong")) == ["Fay"]

    expect confirm_guide(ron, second, gus) fails e
      and e.message
        == "Gus is already paired on Saturday 6 March, 9:00 am, less than an hour from this run."
    expect confirm_guide(rae, second, fay) fails e
      and e.message
        == "You're already paired on Saturday 6 March, 9:00 am, less than an hour from this run."

    rae.client.send(Server.pairings.release(run, gus.id))
    confirm_guide(ron, second, gus)
    expect pairing_count() == 1
  })
}

test "a run can't move to within an hour of another that one of its pairs is on" with scenarios {
  play(() => {
    (Club { captain, gus, run, .. }, ron, second) = with_second_run("10:00")
    confirm_guide(ron, second, gus)
    wait(1m)
    since = checkpoint()
    expect move_run(captain, second, "09:30", "the north gate") fails e
      and e.message == "Gus would be paired on two runs that start less than an hour apart."
    wait(1m)
    expect since.outgoing_calls("MAIL").is_empty()

    cancel_run(captain, run)
    move_run(captain, second, "09:30", "the north gate")
  })
}
