import calls { Edit, Seen }
import server/access_test { Customer }
import server/scenarios { TestClient, anonymous }
import server/two_worlds
import ./clubs { Club, ShortClub, club_short_of_guides, paired_club, small_club }
import ./guide_lists
import ./helpers {
  add_run, ask_for_guide, confirm_guide, guide_with, introduce_guide, invited, joined, list_guides,
  new_guide, new_runner, pull_out, release_guide, run_on, runner_with, set_profile, signed_in, tick,
  write_card,
}
import ./introductions
import ./main { play }
import ./pairings
import ./people
import ./profiles
import ./records { Sheet }
import ./requests
import ./rosters
import ./runner_runs
import ./schedule { ShownRun }
import ./ticks

// This fails if a user can see or change what's another's, or use what's only for captains. It
// finds each export by itself. What the app is meant to share is listed here.
test "each route keeps users apart" with scenarios {
  set_time_limit(5m)
  access_test.run(play_with_runs, set_up_users, [
    :shared("/_calls/account/join"),
    :shared("/_calls/reset/*"),

    // A runner may choose from all of the group's guides.
    :shared_reply("/_calls/guide_lists/directory"),
    :shared_input("/_calls/guide_lists/set_listed", "guide_id"),

    // The runs are the whole group's.
    :shared_reply("/_calls/guide_runs/coming"),
    :shared_reply("/_calls/runner_runs/coming"),
    :shared_input("/_calls/ticks/set", "run_id"),
    :shared_input("/_calls/pairings/*", "run_id"),
    :shared_input("/_calls/requests/ask", "run_id"),
  ])
}

// two_worlds can't make up these writes by itself, so a scene has its outsiders send them.
fn send_awkward_writes(outsider: TestClient, run_id: Str, guide_id: Str) {
  (saved, moved) = (run_on("2027-03-06"), run_on("2027-03-06", "10:00"))
  _ = outsider.post_call(Server.profiles.save(Edit.of(none, runner_with("6:00", 5))))
  _ = outsider.post_call(Server.ticks.set(run_id, true))
  _ = outsider.post_call(Server.requests.ask(run_id))
  _ = outsider.post_call(Server.guide_lists.set_listed(guide_id, true))
  _ = outsider.post_call(Server.pairings.confirm(run_id, guide_id))
  _ = outsider.post_call(Server.introductions.candidates(run_id, guide_id))
  _ = outsider.post_call(Server.introductions.introduce(run_id, guide_id, guide_id))
  _ = outsider.post_call(Server.schedule.add("UTC", run_on("2027-03-20"), 1))
  _ = outsider.post_call(Server.schedule.change(run_id, Edit.of(saved, moved)))
  _ = outsider.post_call(Server.schedule.cancel(Seen.of(ShownRun { id: run_id, details: moved })))
  sheet = Sheet { run_id, is_recorded: false, pairs: [] }
  _ = outsider.post_call(Server.records.save(Seen.of(sheet), [guide_id]))
}

// The test above lets a `:shared` route send anything. This one plays a scene twice, changing only
// a secret, and fails if any route then sends an outsider something different. There's another
// like it below, and one in cards.tests.
test "only a captain can tell what a member's email address is" with scenarios {
  set_time_limit(5m)
  two_worlds.run(play, worlds => {
    (admin, (bo, bo_id)) = (signed_in("admin"), invited("bo"))
    (run, gus) = (add_run(admin, "2027-03-06"), new_guide("Gus"))
    tick(run, [copy gus])
    _ = worlds.secretly_either(
      owner: admin,
      outsiders: [bo, anonymous()],
      () => admin.post_call(Server.people.invite("Ann", "ann@example.com", :member)),
      () => admin.post_call(Server.people.invite("Ann", "amy@example.com", :member)),
    )
    for outsider in [bo, anonymous()] { send_awkward_writes(outsider, run, gus.id) }

    // Nor can it make up an answer to an introduction.
    (una, hal) = (new_guide("Una"), new_guide("Hal"))
    bo.send(Server.pairings.release(run, gus.id))
    tick(run, [una, hal])
    admin.send(Server.introductions.introduce(run, bo_id, una.id))
    bo.send(Server.introductions.decline(run, una.id))
    admin.send(Server.introductions.introduce(run, bo_id, hal.id))
    bo.send(Server.introductions.accept(run, hal.id))
  })
}

test "a guide can't tell whose list they're on" with scenarios {
  set_time_limit(5m)
  two_worlds.run(play, worlds => {
    Club { rae, gus, fay, run, .. } = small_club()
    tick(run, [rae])
    _ = worlds.secretly_either(
      owner: rae.client,
      outsiders: [gus.client, fay.client, anonymous()],
      () => rae.client.post_call(Server.guide_lists.set_listed(gus.id, false)),
      () => rae.client.post_call(Server.guide_lists.set_listed(fay.id, false)),
    )
    for outsider in [gus.client, fay.client, anonymous()] {
      _ = outsider.post_call(Server.introductions.candidates(run, rae.id))
    }
  })
}

// In one world only Ann depends on Gus. In the other Bo does too, and Ann has listed an absent
// guide.
test "the hint doesn't say whose only guide it is, or who else is on their list" with scenarios {
  set_time_limit(5m)
  two_worlds.run(play, worlds => {
    Club { captain, rae, gus, fay, run } = small_club()
    (ann, bo, abe) = (new_runner("Ann"), new_runner("Bo"), new_guide("Abe"))
    tick(run, [copy ann, copy bo])
    _ = worlds.secretly_either(
      owner: captain,
      outsiders: [copy rae.client, copy gus.client, copy fay.client, copy abe.client],
      () => ann.client.post_call(Server.guide_lists.set_listed(gus.id, true)),
      () => {
        list_guides(ann, [copy gus, copy abe])
        bo.client.post_call(Server.guide_lists.set_listed(gus.id, true))
      },
    )
    expect rae.client.send(Server.runner_runs.coming())[0].needed_elsewhere == [copy gus.id]
  })
}

test "a guide who becomes a runner to see the hint still can't tell whose list they're on"
    with scenarios {
  set_time_limit(5m)
  two_worlds.run(play, worlds => {
    Club { rae, gus, fay, run, .. } = small_club()
    una = new_guide("Una")
    tick(run, [copy rae, copy una])
    _ = worlds.secretly(
      owner: rae.client,
      outsiders: [copy gus.client],
      () => rae.client.post_call(Server.guide_lists.set_listed(gus.id, false)),
    )
    set_profile(gus.client, runner_with("6:00", 5))
    list_guides(gus, [copy fay, una])
    expect gus.client.send(Server.runner_runs.coming())[0].needed_elsewhere == [copy fay.id]
    set_profile(gus.client, guide_with("5:00", 10))
  })
}

test "a confirmed guide can't tell being taken off a list from being released" with scenarios {
  set_time_limit(5m)
  two_worlds.run(play, worlds => {
    Club { rae, gus, run, .. } = paired_club()
    _ = worlds.secretly_either(
      owner: rae.client,
      outsiders: [copy gus.client],
      () => rae.client.post_call(Server.guide_lists.set_listed(gus.id, false, agreed_run_ids: [
        run,
      ])),
      () => rae.client.post_call(Server.pairings.release(run, gus.id)),
    )
  })
}

test "a guide can't tell who has asked" with scenarios {
  set_time_limit(5m)
  two_worlds.run(play, worlds => {
    ShortClub { cal, rae, ron, gus, fay, run, .. } = club_short_of_guides()
    pull_out(run, gus, ron)
    _ = worlds.secretly_either(
      owner: cal,
      outsiders: [fay.client],
      () => rae.client.post_call(Server.requests.ask(run)),
      () => ron.client.post_call(Server.requests.ask(run)),
    )
  })
}

test "a guide can't tell that he has been introduced, or turned down" with scenarios {
  set_time_limit(5m)
  two_worlds.run(play, worlds => {
    ShortClub { cal, rae, ron, gus, hal, run, .. } = club_short_of_guides()
    pull_out(run, gus, ron)
    _ = worlds.secretly(owner: cal, outsiders: [hal.client], () => {
      introduce_guide(cal, run, hal, rae)
      rae.client.send(Server.introductions.decline(run, hal.id))
      cal.post_call(Server.introductions.introduce(run, ron.id, hal.id))
    })
  })
}

// List what a lower role may use after `except`, so that a route that's added later is refused too.
const only_for_admins = """
  /_calls/people/* except /_calls/people/list /_calls/people/invite /_calls/people/withdraw
  /_calls/people/set_disabled /_calls/people/let_in
  """

const only_once_let_in = """
  /_calls/* except /_calls/account/* /_calls/cards/* /_calls/notices/* /_calls/profiles/*
  /_calls/reset/* /_calls/live /_calls/session /_calls/sign_out
  """

// There are spare runs, since the test has staff cancel some before the second user is set up.
fn play_with_runs(scene: fn()) {
  play(() => {
    admin = signed_in("admin")
    for day in 2..=7 {
      admin.send(Server.schedule.add("UTC", run_on("2027-03-0{day}"), 1))
    }

    scene()
  })
}

// This is called for each of two users, on one server. If the test can't make an export work, it
// prints a line to add here, and a release waits for that.
fn set_up_users(name: Str) -> Customer {
  (runner, signed_out, admin) = (new_runner(name), joined("old-{name}"), signed_in("admin"))
  (guide, waiting) = (new_guide("guide-{name}"), joined("new-{name}"))
  set_profile(waiting, runner_with("6:00", 5))
  expect signed_out.post("/_calls/sign_out", "").status() == 204

  // Every captain is emailed the name of a runner who asks, so none is named after one user.
  number = if name == access_test.names[0] { 1 } else { 2 }
  ((clerk, _), (leaver, leaver_id)) =
    (invited("clerk-{number}", :captain), invited("left-{number}", :captain))
  for member in [runner, guide] { _ = write_card(member, "", "About {name}") }
  list_guides(runner, [copy guide])

  // The guide pulls out of the second run, so that the runner has a notice too.
  still_on = admin.send(Server.rosters.overview()).coming.filter(it => it.phase is :coming)
  (run, dropped) = (still_on[0].run.id, still_on[1].run.id)
  for id in [run, dropped] {
    tick(id, [copy runner, copy guide])
    confirm_guide(runner, id, guide)
  }

  pull_out(dropped, guide, runner)
  ask_for_guide(runner, dropped)
  release_guide(runner, run, guide)
  confirm_guide(runner, run, guide)

  (unwanted, stranger) = (new_guide("unwanted-{name}"), new_guide("stranger-{name}"))
  tick(dropped, [unwanted, stranger])
  _ = admin.send(Server.introductions.candidates(dropped, runner.id))
  introduce_guide(admin, dropped, unwanted, runner)
  runner.client.send(Server.introductions.decline(dropped, unwanted.id))
  third = still_on[2].run.id
  tick(third, [runner, stranger])
  introduce_guide(admin, third, stranger, runner)
  runner.client.send(Server.introductions.accept(third, stranger.id))

  // This comes last, since it only works once, and the test has everyone else try it first.
  admin.send(
    Server.schedule.add(
      "UTC",
      run_on("2027-03-21", if name == access_test.names[0] { "09:00" } else { "11:00" }),
      1,
    )
  )
  Customer {
    people: [runner.client, guide.client],
    staff: [copy admin, copy clerk],  // They may see every user's data.
    staff_only: [
      "/_calls/cover/*", "/_calls/people/*", "/_calls/records/*", "/_calls/rosters/*",
      "/_calls/schedule/*", "/_calls/introductions/candidates", "/_calls/introductions/introduce",
    ],
    refused: [
      (signed_out, "/_calls/account/me"),
      (waiting, only_once_let_in),
      (clerk, only_for_admins),
    ],
    leavers: [(leaver, admin.new_call(Server.people.set_disabled(leaver_id, true)))],
  }
}
