import server/scenarios
import ./clubs { Club, book, paired_club, run_together, small_club }
import ./helpers {
  confirm_guide, introduce_guide, list_guides, new_guide, new_runner, offered, runner_with,
  set_profile, tick,
}
import ./main { play }

test "a guide exactly at the runner's pace and distance is able" with scenarios {
  play(() => {
    (Club { rae, run, .. }, eve) = (small_club(), new_guide("Eve", "6:00", 5))
    list_guides(rae, [eve])
    tick(run, [eve])
    expect offered(rae, run) == ["Gus", "Fay", "Eve"]
  })
}

test "a longer wait never makes up for being slow, short, absent or taken" with scenarios {
  play(() => {
    (club, ron) = (small_club(), new_runner("Ron"))
    Club { rae, gus, fay, run, .. } = club
    (slow, short) = (new_guide("Sol", "6:01", 50), new_guide("Shay", "3:00", 4.9))
    (absent, taken) = (new_guide("Abe"), new_guide("Tam"))
    for runner in [rae, ron] { list_guides(runner, [slow, short, absent, taken]) }
    tick(run, [slow, short, taken])
    confirm_guide(ron, run, taken)
    run_together(club, [(rae, gus), (rae, fay)])
    expect offered(rae, run) == ["Gus", "Fay"]
  })
}

test "if several things stand in a guide's way, a confirmation and an introduction each name one"
    with scenarios {
  play(() => {
    club = paired_club()
    Club { captain, rae, gus, fay, .. } = club
    (ron, ann) = (new_runner("Ron"), new_runner("Ann", "4:00"))
    (sol, lee, abe) = (new_guide("Sol", "7:00"), new_guide("Lee"), new_guide("Abe"))
    for runner in [rae, ron, ann] { list_guides(runner, [gus, fay, sol, lee, abe]) }
    set_profile(lee.client, runner_with("6:00", 5))

    // Rae and Gus are paired half an hour earlier. Sol, Lee and Abe haven't ticked this run.
    run = book(club, "2027-03-06", ron, fay, at: "09:30")
    tick(run, [ann, gus])
    for (runner, guide, refusal) in [
      (rae, sol, "Sol can't match your pace and distance."),
      (rae, lee, "Lee is no longer a guide here."),
      (rae, abe, "Abe isn't coming to this run."),
      (rae, fay, "Another runner has just confirmed Fay for this run."),
      (
        rae,
        gus,
        "You're already paired on Saturday 6 March, 9:00 am, less than an hour from this run.",
      ),
      (ann, fay, "Fay can't match your pace and distance."),
      (ann, gus, "Gus can't match your pace and distance."),
    ] {
      expect confirm_guide(runner, run, guide) fails e and e.message == refusal
    }

    for (runner, guide, refusal) in [
      (ron, sol, "Ron doesn't need a guide on this run."),
      (ann, sol, "Sol isn't coming to this run."),
      (ann, lee, "Lee isn't coming to this run."),
      (ann, ron, "Ron isn't a guide who can match Ann."),
      (ann, fay, "Fay isn't a guide who can match Ann."),
      (ann, gus, "Gus isn't a guide who can match Ann."),
    ] {
      expect introduce_guide(captain, run, guide, runner) fails e and e.message == refusal
    }
  })
}
