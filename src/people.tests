import test_tabs { css }
import server/scenarios { TestClient, anonymous, becomes_true, checkpoint, wait }
import ./helpers {
  address_of, disable, guide_with, id_of, invited, joined, mailed_code, set_profile, signed_in,
}
import ./main { play }
import ./people
import ./reset
import ./roles { Role }

test "an admin invites someone as a captain, demotes them, and disables them"
    with scenarios, test_tabs {
  play(() => {
    (office, since) = (signed_in("admin").open_tab("/account"), checkpoint())
    office.click("People")
    office.click("Invite someone")
    office.type("Their name", "ann")
    office.type("Their email", "ann@example.com")
    office.type("Their role", "captain")
    office.click("Invite")
    anonymous().send(Server.reset.set_password(mailed_code("ann", since), "a-password"))

    ann = signed_in("ann")
    expect ann.send(Server.people.list()).size == 2
    office.click("Manage ann")
    office.click("Make member")
    expect ann.send(Server.people.list()) fails e and e.kind is :forbidden
    office.click("Manage ann")
    office.click("Disable account")
    expect ann.send(Server.people.list()) fails e and e.kind is :signed_out
  })
}

test "a captain withdraws an invitation, which ends its link" with scenarios, test_tabs {
  play(() => {
    ((cal, _), _) = (invited("Cal", :captain), invited("Gus"))
    since = checkpoint()
    cal.send(Server.people.invite("Ida", address_of("Ida"), :member))
    (code, office) = (mailed_code("Ida", since), cal.open_tab("/people"))
    office.click("Manage Gus")
    expect office.is_visible("Disable account") and not office.is_visible("Withdraw invitation")
    office.click("Close")

    office.click("Manage Ida")
    office.click("Withdraw invitation")
    expect office.count(css("dialog")) == 0
    expect office.texts(css("tbody strong")) == ["Admin", "Cal", "Gus"]
    expect anonymous().send(Server.reset.set_password(code, "a-password")) fails e
      and e.kind is :invalid
  })
}

test "a captain can't give a role, or change their equals or an admin" with scenarios {
  play(() => {
    ((ann, _), _) = (invited("ann", :captain), invited("bo", :captain))
    inviting = Server.people.invite("cy", "cy@example.com", :captain)
    expect ann.send(inviting) fails e and e.kind is :forbidden
    for person in ann.send(Server.people.list()) {
      expect disable(ann, person.id) fails e and e.kind is :forbidden
    }
  })
}

test "an admin can disable another, even the first, but not themselves" with scenarios {
  play(() => {
    ((ann, ann_id), first) = (invited("ann", :admin), signed_in("admin"))
    disable(ann, id_of(ann, "admin"))
    expect first.send(Server.people.list()) fails e and e.kind is :signed_out
    expect disable(ann, ann_id) fails e and e.kind is :forbidden
  })
}

test "a newcomer waits until a captain, who sees their profile, lets them in"
    with scenarios, test_tabs {
  play(() => {
    (gus, office) = (joined("Gus"), invited("Cat", :captain).0.open_tab("/schedule"))
    set_profile(gus, guide_with("5:00", 10))
    tab = gus.open_tab("/")
    expect tab.is_visible("A captain will let you in")
    expect gus.send(Server.people.let_in(id_of(signed_in("admin"), "Gus"))) fails e
      and e.kind is :forbidden

    expect not tab.has_text(css("main"), "waiting to be let in")
    office.click("1 person is waiting to be let in")
    expect office.texts(css(".newcomers small"))
      == ["gus@example.com", "Guides up to 10 km at 5 min per km"]
    office.click("Let Gus in")
    expect becomes_true(15s, () => not tab.is_visible("A captain will let you in"))
  })
}

test "disabling a newcomer and enabling them again doesn't let them in" with scenarios {
  play(() => {
    (wes, admin) = (joined("wes"), signed_in("admin"))
    for is_disabled in [true, false] {
      admin.send(Server.people.set_disabled(id_of(admin, "wes"), is_disabled))
    }

    expect admin.send(Server.account.me()).waiting_count == 1
    expect not signed_in("wes").send(Server.account.me()).is_let_in
    expect wes.send(Server.account.me()) fails e and e.kind is :signed_out
  })
}

test "two captains set out to disable an account, and then to enable it" with scenarios, test_tabs {
  play(() => {
    (admin, (_, gus_id)) = (signed_in("admin"), invited("Gus"))
    tab = invited("Cal", :captain).0.open_tab("/people")
    signing_in = Server.account.sign_in(address_of("Gus"), "a-password")
    for (button, is_disabled, news) in [
      ("Disable account", true, "Gus's account is disabled."),
      ("Enable account", false, "Gus's account is enabled."),
    ] {
      tab.click("Manage Gus")
      tab.focus(button)
      admin.send(Server.people.set_disabled(gus_id, is_disabled))
      wait(3s)
      tab.press("enter")
      expect (anonymous().post_call(signing_in).status() == 200) == not is_disabled
      expect tab.is_visible(news)
    }
  })
}

type Change = disabled(Bool) | role(Role)

fn Change.button(self) -> Text {
  match self {
    :disabled(is_disabled) => if is_disabled { "Disable account" } else { "Enable account" }
    :role(role) => "Make {role.name}"
  }
}

fn Change.make(self, staff: TestClient, id: Str) {
  match self {
    :disabled(is_disabled) => staff.send(Server.people.set_disabled(id, is_disabled))
    :role(role) => staff.send(Server.people.set_role(id, role))
  }
}

test "whatever others do to an account meanwhile, a button does just what it said when it was chosen"
    with scenarios, test_tabs {
  set_time_limit(2m)
  play(() => {
    (admin, (_, gus_id)) = (signed_in("admin"), invited("Gus"))
    (disable, enable, promote) =
      (Change.disabled(true), Change.disabled(false), Change.role(:captain))
    chosen = each(disable, enable, promote)
    if chosen == enable { disable.make(admin, gus_id) }
    tab = invited("Ann", :admin).0.open_tab("/people")
    tab.click("Manage Gus")
    tab.focus(chosen.button())
    for _ in 0..2 {
      each(disable, enable, promote).make(admin, gus_id)
      wait(3s)
    }

    before = person_of(admin, gus_id)
    tab.press("enter")
    after = person_of(admin, gus_id)
    match chosen {
      :disabled(is_disabled) => {
        expect (after.standing is :disabled) == is_disabled and after.role == before.role
        expect tab.is_visible(
          "Gus's account is {if is_disabled { "disabled" } else { "enabled" }}."
        )
      }
      :role(role) => expect after.role == role and after.standing == before.standing
    }
  })
}

fn person_of(staff: TestClient, id: Str) -> ShownPerson {
  staff.send(Server.people.list()).first_where(it => it.id == id) else panic("not listed")
}
