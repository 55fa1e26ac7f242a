// Groups for a scene to start from. A scene starts on Monday 1 March 2027, just after 09:00 UTC.
import server/scenarios { TestClient, move_clock, wait }
import ./helpers {
  Member, add_run, confirm_guide, invited, list_guides, new_guide, new_runner, record, signed_in,
  tick, untick,
}

// Rae has Gus and Fay on her list, and both have ticked the run on Saturday 6 March.
pub data Club { captain: TestClient, rae: Member, gus: Member, fay: Member, run: Text }

pub fn small_club() -> Club {
  (captain, rae) = (signed_in("admin"), new_runner("Rae"))
  guides = [new_guide("Gus"), new_guide("Fay")]
  run = add_run(captain, "2027-03-06")
  list_guides(rae, guides)
  tick(run, guides)
  Club { captain, rae, gus: guides[0], fay: guides[1], run }
}

pub fn paired_club() -> Club {
  club = small_club()
  confirm_guide(club.rae, club.run, club.gus)
  club
}

// Rae has confirmed Gus, and all of the mail about that has been sent. The captain is Cal.
pub fn settled_club() -> Club {
  club = Club { ..paired_club(), captain: invited("Cal", :captain).0 }
  wait(1m)
  club
}

// The club's run is half an hour from now, and Rae has confirmed Gus.
pub fn about_to_run() -> Club {
  var club = small_club()
  club.run = add_run(club.captain, "2027-03-01", "09:30")
  tick(club.run, [copy club.gus, copy club.fay])
  confirm_guide(club.rae, club.run, club.gus)
  club
}

// It's 9:05 on the Saturday, and Rae has confirmed Gus for 9:00.
pub fn club_under_way() -> Club {
  club = paired_club()
  wait(1m)
  move_clock(24h * 5 + 4m)
  club
}

// Has the runner confirm the guide for a new run on that day, and returns the run's id.
pub fn book(club: Club, day: Str, runner: Member, guide: Member, at: Str = "09:00") -> Text {
  run = add_run(club.captain, day, at)
  tick(run, [copy guide])
  confirm_guide(runner, run, guide)
  run
}

// Records an outing for each runner and guide, today.
pub fn run_together(club: Club, pairs: [(Member, Member)]) {
  var runs = List<Text>()
  for i, (runner, guide) in pairs {
    runs.push(book(club, "2027-03-01", runner, guide, at: "{10 + i}:00"))
  }

  move_clock(6h)
  for i, run in runs { record(club.captain, run, [copy pairs[i].1.id]) }
}

// Rae and Ron list only Gus, and have ticked the run on Saturday 6 March. Ron has confirmed him.
// Hal has ticked it too, Ida has ticked and unticked it, and Jo can't go far enough. Cal is a
// captain, and all of the mail so far has been sent.
pub data ShortClub {
  cal: TestClient,
  rae: Member,
  ron: Member,
  gus: Member,
  fay: Member,
  hal: Member,
  ida: Member,
  jo: Member,
  run: Text,
}

pub fn club_short_of_guides() -> ShortClub {
  (cal, rae, ron) = (invited("Cal", :captain).0, new_runner("Rae"), new_runner("Ron"))
  (gus, fay, hal) = (new_guide("Gus"), new_guide("Fay"), new_guide("Hal"))
  (ida, jo, run) = (new_guide("Ida"), new_guide("Jo", "5:00", 4), add_run(cal, "2027-03-06"))
  for runner in [rae, ron] { list_guides(runner, [gus]) }
  tick(run, [rae, ron, gus, hal, ida])
  untick(run, ida)
  confirm_guide(ron, run, gus)
  wait(1m)
  ShortClub { cal, rae, ron, gus, fay, hal, ida, jo, run }
}
