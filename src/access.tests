import server/access_test { Customer }
import server/scenarios { anonymous }
import server/two_worlds
import ./account { joined, signed_in }
import ./cards { write_card }
import ./endings { paired_club }
import ./guide_lists { list_guides }
import ./main { play }
import ./pairings { Club, confirm_guide, small_club }
import ./people { invited }
import ./profiles { guide_with, new_guide, new_runner, runner_with, set_profile }
import ./runner_runs
import ./schedule { add_run }
import ./ticks { tick }

// This fails if a user can see or change what's another's, or use what's only for captains. It
// finds each export by itself. What the app is meant to share is listed here.
test "each route keeps users apart" with scenarios {
  set_time_limit(5m)
  access_test.run(play, set_up_users, [
    :shared("/_calls/account/join"),
    :shared("/_calls/reset/*"),

    // A runner may choose from all of the group's guides.
    :shared_reply("/_calls/guide_lists/directory"),
    :shared_input("/_calls/guide_lists/set_listed", "guide_id"),

    // The runs are the whole group's.
    :shared_reply("/_calls/guide_runs/coming"),
    :shared_reply("/_calls/runner_runs/coming"),
    :shared_input("/_calls/ticks/set", "run_id"),
    :shared_input("/_calls/pairings/*", "run_id"),
  ])
}

// The test above lets a `:shared` route send anything. This one plays a scene twice, changing only
// a secret, and fails if any route then sends an outsider something different. There's another
// like it below, and one in cards.tests.
test "only a captain can tell what a member's email address is" with scenarios {
  set_time_limit(5m)
  two_worlds.run(play, worlds => {
    (admin, (bo, _)) = (signed_in("admin"), invited("bo"))
    _ = worlds.secretly_either(
      owner: admin,
      outsiders: [bo, anonymous()],
      () => admin.post_call(Server.people.invite("Ann", "ann@example.com", :member)),
      () => admin.post_call(Server.people.invite("Ann", "amy@example.com", :member)),
    )
  })
}

test "a guide can't tell whose list they're on" with scenarios {
  set_time_limit(5m)
  two_worlds.run(play, worlds => {
    Club { rae, gus, fay, run, .. } = small_club()
    tick(run, [rae])
    _ = worlds.secretly_either(
      owner: rae.client,
      outsiders: [gus.client, fay.client, anonymous()],
      () => rae.client.post_call(Server.guide_lists.set_listed(gus.id, false)),
      () => rae.client.post_call(Server.guide_lists.set_listed(fay.id, false)),
    )
  })
}

// In one world only Ann depends on Gus. In the other Bo does too, and Ann has listed an absent
// guide.
test "the hint doesn't say whose only guide it is, or who else is on their list" with scenarios {
  set_time_limit(5m)
  two_worlds.run(play, worlds => {
    Club { captain, rae, gus, fay, run } = small_club()
    (ann, bo, abe) = (new_runner("Ann"), new_runner("Bo"), new_guide("Abe"))
    tick(run, [copy ann, copy bo])
    _ = worlds.secretly_either(
      owner: captain,
      outsiders: [copy rae.client, copy gus.client, copy fay.client, copy abe.client],
      () => ann.client.post_call(Server.guide_lists.set_listed(gus.id, true)),
      () => {
        list_guides(ann, [copy gus, copy abe])
        bo.client.post_call(Server.guide_lists.set_listed(gus.id, true))
      },
    )
    expect rae.client.send(Server.runner_runs.coming())[0].needed_elsewhere == [copy gus.id]
  })
}

test "a guide who becomes a runner to see the hint still can't tell whose list they're on"
    with scenarios {
  set_time_limit(5m)
  two_worlds.run(play, worlds => {
    Club { rae, gus, fay, run, .. } = small_club()
    una = new_guide("Una")
    tick(run, [copy rae, copy una])
    _ = worlds.secretly(
      owner: rae.client,
      outsiders: [copy gus.client],
      () => rae.client.post_call(Server.guide_lists.set_listed(gus.id, false)),
    )
    set_profile(gus.client, runner_with("6:00", 5))
    list_guides(gus, [copy fay, una])
    expect gus.client.send(Server.runner_runs.coming())[0].needed_elsewhere == [copy fay.id]
    set_profile(gus.client, guide_with("5:00", 10))
  })
}

test "a confirmed guide can't tell being taken off a list from being released" with scenarios {
  set_time_limit(5m)
  two_worlds.run(play, worlds => {
    Club { rae, gus, run, .. } = paired_club()
    _ = worlds.secretly_either(
      owner: rae.client,
      outsiders: [copy gus.client],
      () => rae.client.post_call(Server.guide_lists.set_listed(gus.id, false)),
      () => rae.client.post_call(Server.pairings.release(run, gus.id)),
    )
  })
}

// List what a lower role may use after `except`, so that a route that's added later is refused too.
const only_for_admins = """
  /_calls/people/* except /_calls/people/list /_calls/people/invite /_calls/people/withdraw
  /_calls/people/set_disabled /_calls/people/let_in
  """

const only_once_let_in = """
  /_calls/* except /_calls/account/* /_calls/cards/* /_calls/notices/* /_calls/profiles/*
  /_calls/reset/* /_calls/live /_calls/session /_calls/sign_out
  """

// This is called for each of two users, on one server. If the test can't make an export work, it
// prints a line to add here, and a release waits for that.
fn set_up_users(name: Str) -> Customer {
  (runner, signed_out, admin) = (new_runner(name), joined("old-{name}"), signed_in("admin"))
  guide = new_guide("guide-{name}")
  list_guides(runner, [copy guide])
  run = add_run(admin, "2027-03-06", if name == access_test.names[0] { "09:00" } else { "11:00" })
  tick(run, [copy runner, copy guide])
  for member in [runner, guide] { _ = write_card(member, "", "About {name}") }
  confirm_guide(runner, run, guide)
  waiting = joined("new-{name}")
  set_profile(waiting, runner_with("6:00", 5))
  expect signed_out.post("/_calls/sign_out", "").status() == 204
  ((clerk, _), (leaver, leaver_id)) =
    (invited("clerk-{name}", :captain), invited("left-{name}", :captain))
  Customer {
    people: [runner.client, guide.client],
    staff: [copy admin, copy clerk],  // They may see every user's data.
    staff_only: [
      "/_calls/cover/*", "/_calls/people/*", "/_calls/records/*", "/_calls/rosters/*",
      "/_calls/schedule/*",
    ],
    refused: [
      (signed_out, "/_calls/account/me"),
      (waiting, only_once_let_in),
      (clerk, only_for_admins),
    ],
    leavers: [(leaver, admin.new_call(Server.people.set_disabled(leaver_id, true)))],
  }
}
