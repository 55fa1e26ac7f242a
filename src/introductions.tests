import tasks
import server/scenarios { TestClient, checkpoint, stored_rows, wait }
import ./account { signed_in }
import ./endings { force_profile }
import ./guide_lists { list_guides }
import ./main { play }
import ./notice_mail { mailed }
import ./notices { told }
import ./pairings { confirm_guide }
import ./people
import ./profiles { Member, guide_with, new_runner, runner_with, set_profile }
import ./requests { ShortClub, club_short_of_guides, release_guide, run_seen_by, untick }
import ./schedule { add_run, cancel_run, move_run }
import ./ticks { tick }

pub fn introduce_guide(captain: TestClient, run_id: Str, guide: Member, runner: Member) {
  captain.send(Server.introductions.introduce(run_id, runner.id, guide.id))
  wait(1m)
}

fn introduced_to(runner: Member, run_id: Str) -> Text? {
  run_seen_by(runner, run_id).introduced?.name
}

const meet_hal = "Cal has introduced Hal, who could guide you on Saturday 6 March, 9:00 am."

test "only a captain can introduce, and only a guide who qualifies to a runner in need"
    with scenarios {
  play(() => {
    ShortClub { cal, rae, ron, gus, fay, hal, ida, jo, run } = club_short_of_guides()
    tick(run, [jo, ida])
    list_guides(rae, [ida])
    for (guide, runner, refusal) in [
      (gus, rae, "Gus is already paired on this run, or less than an hour from it."),
      (fay, rae, "Fay isn't coming to this run."),
      (jo, rae, "Jo isn't a guide who can match Rae."),
      (rae, rae, "Rae isn't a guide who can match Rae."),
      (ida, rae, "Ida is already on Rae's list."),
      (hal, ron, "Ron doesn't need a guide on this run."),
    ] {
      expect introduce_guide(cal, run, guide, runner) fails e and e.message == refusal
    }

    rae.client.send(Server.guide_lists.set_listed(ida.id, false))
    expect introduce_guide(cal, run, ida, rae) fails e and e.message == "Rae has turned Ida down."
    expect introduce_guide(ron.client, run, hal, rae) fails e and e.kind is :forbidden
    expect stored_rows("introductions").is_empty()
    expect cal.send(Server.introductions.candidates(run, rae.id)).map(it => copy it.name) == ["Hal"]
  })
}

test "a new introduction replaces the last, and a repeated one sends nothing" with scenarios {
  play(() => {
    (ShortClub { cal, rae, fay, hal, run, .. }, since) = (club_short_of_guides(), checkpoint())
    tick(run, [fay])
    for guide in [fay, hal, hal] { introduce_guide(cal, run, guide, rae) }
    expect introduced_to(rae, run) == "Hal" and told(rae.client) == [meet_hal]
    expect mailed("Rae", since) == [meet_hal.replace("Hal", "Fay"), meet_hal]
    expect since.outgoing_calls("MAIL").size == 2
  })
}

test "two captains introduce one guide to two runners at once, and one is refused" with scenarios {
  play(() => {
    (ShortClub { cal, rae, ron, gus, hal, run, .. }, admin) =
      (club_short_of_guides(), signed_in("admin"))
    release_guide(ron, run, gus)
    simulate(only: [], () => {
      (first, second) = tasks.all(
        () => cal.post_call(Server.introductions.introduce(run, rae.id, hal.id)),
        () => admin.post_call(Server.introductions.introduce(run, ron.id, hal.id)),
      )
      expect (first.status() == 200) != (second.status() == 200)
      expect stored_rows("introductions").size == 1
    })
  })
}

test "an introduction and its notice go, with no email, whatever stops it holding" with scenarios {
  play(() => {
    ShortClub { cal, rae, ron, gus, hal, run, .. } = club_short_of_guides()
    (ann, later) = (new_runner("Ann"), add_run(cal, "2027-03-06", "10:00"))
    introduce_guide(cal, run, hal, rae)
    release_guide(ron, run, gus)
    list_guides(ann, [hal])
    tick(later, [hal])
    confirm_guide(ann, later, hal)
    expect introduced_to(rae, run) == "Hal"

    since = checkpoint()
    match each(0..11) {
      0 => untick(run, rae)
      1 => untick(run, hal)
      2 => confirm_guide(rae, run, gus)
      3 => list_guides(rae, [hal])
      4 => set_profile(rae.client, runner_with("4:59", 5))
      5 => set_profile(rae.client, guide_with("6:00", 5))
      6 => force_profile(hal, runner_with("5:00", 10))
      7 => cal.send(Server.people.set_disabled(rae.id, true))
      8 => cal.send(Server.people.set_disabled(hal.id, true))
      9 => move_run(cal, later, "09:59", "the north gate")
      else => cancel_run(cal, run)
    }

    cal.send(Server.people.set_disabled(rae.id, false))
    wait(1m)
    expect stored_rows("introductions").is_empty()
    expect (told(signed_in("Rae")) + mailed("Rae", since)).all(
      it => it.ends_with("has been canceled.")
    )
  })
}
