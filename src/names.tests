import calls { Edit }
import test_tabs { css }
import server/scenarios { TestClient }
import ./account { joined_as }
import ./main { play }
import ./pairings { Club, small_club }
import ./people { id_of }

fn rename(person: TestClient, name: Str) {
  _ = person.send(Server.account.rename(Edit.of(person.send(Server.account.me()).name, name)))
}

test "a guide can't take another's name, but can respell their own" with scenarios, test_tabs {
  play(() => {
    Club { gus, fay, .. } = small_club()
    tab = fay.client.open_tab("/account")
    tab.type("Name", "g us")
    tab.click("Save name")
    expect tab.has_text(
      css("main"),
      "Someone else in the group has that name. Try adding a surname.",
    )
    expect fay.client.send(Server.account.me()).name == "Fay"
    rename(gus.client, "GUS")
  })
}

test "a newcomer can join under a name that's taken, but isn't let in under it"
    with scenarios, test_tabs {
  play(() => {
    (captain, newcomer) = (small_club().captain, joined_as("newcomer", "Fay"))
    (id, office) = (id_of(captain, "newcomer"), captain.open_tab("/people"))
    refusal = "Someone else in the group is called Fay. Ask this newcomer to add a surname first."
    office.click("Let Fay in")
    expect office.has_text(css("body"), refusal)
    expect captain.send(Server.people.set_role(id, :captain)) fails e and e.message == refusal
    me = newcomer.send(Server.account.me())
    expect not me.is_let_in and not me.is_captain

    rename(newcomer, "Fay Hill")
    if each(true, false) {
      captain.send(Server.people.let_in(id))
    } else {
      captain.send(Server.people.set_role(id, :captain))
    }

    expect newcomer.send(Server.account.me()).is_let_in
  })
}
