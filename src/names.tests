import calls { Edit }
import tasks
import test_tabs { css }
import server/scenarios { TestClient, anonymous, checkpoint, start, wait }
import server/two_worlds
import ./account
import ./clubs { Club, small_club }
import ./helpers { disable, id_of, invited, joined, joined_as, runner_with, signed_in }
import ./main { play }
import ./people
import ./profiles

fn rename(person: TestClient, name: Str) {
  _ = person.send(Server.account.rename(Edit.of(person.send(Server.account.me()).name, name)))
}

test "a guide can't take another's name, but can respell their own" with scenarios, test_tabs {
  play(() => {
    Club { gus, fay, .. } = small_club()
    tab = fay.client.open_tab("/account")
    tab.type("Name", "g us")
    tab.click("Save name")
    expect tab.has_text(
      css("main"),
      "Someone else in the group has that name. Try adding a surname.",
    )
    expect fay.client.send(Server.account.me()).name == "Fay"
    rename(gus.client, "GUS")
  })
}

test "a newcomer can join under a name that's taken, but isn't let in under it"
    with scenarios, test_tabs {
  play(() => {
    (captain, newcomer) = (small_club().captain, joined_as("newcomer", "Fay"))
    (id, office) = (id_of(captain, "newcomer"), captain.open_tab("/people"))
    refusal = "Someone else in the group is called Fay. Ask this newcomer to add a surname first."
    office.click("Let Fay in")
    expect office.has_text(css("body"), refusal)
    expect captain.send(Server.people.set_role(id, :captain)) fails e and e.message == refusal
    me = newcomer.send(Server.account.me())
    expect not me.is_let_in and not me.is_captain

    rename(newcomer, "Fay Hill")
    if each(true, false) {
      captain.send(Server.people.let_in(id))
    } else {
      captain.send(Server.people.set_role(id, :captain))
    }

    expect newcomer.send(Server.account.me()).is_let_in
  })
}

test "an invitation holds its name until it's withdrawn, and so does a disabled member"
    with scenarios, test_tabs {
  play(() => {
    Club { captain, gus, fay, .. } = small_club()
    disable(captain, gus.id)
    _ = joined("Wes")

    // Inviting her again sends a new link.
    for _ in 0..2 {
      captain.send(Server.people.invite("Ann", "ann@example.com", :member))
    }

    (name, office, since) = (each("gus", "A nn"), captain.open_tab("/people"), checkpoint())
    expect rename(fay.client, name) fails e and e.message.contains("surname")
    office.click("Invite someone")
    office.type("Their name", name)
    office.type("Their email", "other@example.com")
    office.click("Invite")
    wait(1m)
    expect office.has_text(css("dialog"), "Try adding a surname.")
    expect since.outgoing_calls("MAIL other@example.com").is_empty()

    captain.send(Server.people.withdraw(id_of(captain, "Ann")))
    for free in ["Ann", "Wes"] { rename(fay.client, free) }
  })
}

test "two members take one name at once, and exactly one gets it" with scenarios {
  play(() => {
    Club { gus, fay, .. } = small_club()
    simulate(only: [], () => {
      (first, second) = tasks.all(
        () => gus.client.post_call(Server.account.rename(Edit.of("Gus", "Sam"))),
        () => fay.client.post_call(Server.account.rename(Edit.of("Fay", "sam"))),
      )
      expect (first.status() == 200) != (second.status() == 200)
    })
  })
}

test "each admin that the settings add gets a name of their own" with scenarios {
  play(() => {
    for name in ["second", "third"] { start(["ADMIN_EMAIL={name}@example.com"]) }
    expect ["admin", "second", "third"].map(it => signed_in(it).send(Server.account.me()).name)
      == ["Admin", "Admin 2", "Admin 3"]
  })
}

test "a visitor, or someone who is waiting, can't tell which names are taken" with scenarios {
  set_time_limit(5m)
  two_worlds.run(play, worlds => {
    (bo, _) = invited("bo")
    wes = joined("Wes")
    _ = worlds.secretly_either(
      owner: bo,
      outsiders: [wes, anonymous()],
      () => bo.post_call(Server.account.rename(Edit.of("bo", "Fay"))),
      () => bo.post_call(Server.account.rename(Edit.of("bo", "Gus"))),
    )
    rename(wes, "Fay")
    _ = joined_as("newcomer", "Fay")

    // two_worlds can't make up a profile by itself.
    for outsider in [wes, anonymous()] {
      _ = outsider.post_call(Server.profiles.save(Edit.of(none, runner_with("6:00", 5))))
    }
  })
}
