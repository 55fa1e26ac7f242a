// What captains and admins do to other people's accounts. Each can change those of a lower rank,
// and admins can also demote or disable each other. Nobody can change their own, so an admin is
// always left.
//
// Nothing here sets a password or an address, since whoever can do that can sign in as anyone, and
// read what's private to them. People choose their own passwords, by a link that's mailed to them.
import calls
import fields
import server/backend { After, Staff, Tx }
import server/members
import server/password_reset
import ../share/effort { Effort }
import ./account { UserName }
import ./account_mail
import ./bookings
import ./endings
import ./names
import ./notices
import ./roles
import ./roles { Role }
import ./state { database, Side, State }
import ./warnings

// If the role went to whoever joined first, a stranger could take over a new server. If no admin
// can sign in, a new ADMIN_EMAIL adds another, who can then disable the old ones.
pub fn add_first_admin() {
  members.add_admin_from_env_with(
    "ADMIN_EMAIL",
    "ADMIN_PASSWORD",
    database,
    Role.admin.rank(),
    (draft, admin) => {
      name = free_admin_name(draft.state, admin.id)
      draft.state.people.insert(admin.id, state.Person { name, is_let_in: true })
    },
  )
}

// Refusing a name that's taken would leave no way back in.
fn free_admin_name(db: State, id: Str) -> UserName {
  claim not names.is_taken(db, id, result)

  var name: UserName = "Admin", number = 1
  while names.is_taken(db, id, name) {
    number += 1
    name = "Admin {number}"
  }

  name
}

pub type Standing = waiting | invited | active | disabled

pub data ShownPerson {
  key id: Text,
  name: Text,
  email: Text,
  role: Role,
  side: Side?,
  effort: Effort?,
  standing: Standing,
  may_change: Bool,
}

pub ShownPerson is fields.Fields

export query list(staff: Staff) -> List<ShownPerson> {
  database.members().list().items.map(member => describe(database.state(), staff, member))
}

fn describe(db: State, staff: Staff, member: members.Member) -> ShownPerson {
  profile = db.profiles.get(member.id)
  ShownPerson {
    id: member.id,
    name: db.name_of(member.id),
    email: member.name,
    role: roles.with_rank(member.role),
    side: profile?.side,
    effort: profile?.effort,
    standing: standing(member.disabled, member.invited, db.is_in_group(member.id)),
    may_change: member.role < staff.role
      or (member.role == staff.role and staff.role >= Role.admin.rank() and member.id != staff.id),
  }
}

table standing(is_disabled: Bool, is_invited: Bool, is_in_group: Bool) -> Standing {
  true  | _     | _     => :disabled
  false | true  | _     => :invited
  false | false | true  => :active
  false | false | false => :waiting
}

// Adds a member, and mails them a link. Until they've used it, inviting them again sends a new one.
// Checking the mail settings needs a port, which a transaction can't use. So this returns `After`,
// and Invitation's `save` is the transaction.
export mutation invite(_: Staff, name: UserName, email: Text, role: Role) -> After<Invitation, ()> {
  account_mail.check_can_send()
  After(Invitation { name, email, role })
}

data Invitation { name: UserName, email: Text, role: Role }

Invitation is backend.Change {
  fn save(self, staff: Staff, edit db: State, edit tx: Tx) {
    if @role is not :member { roles.check_at_least(staff.role, :admin) }
    member = password_reset.invite(edit tx, @email, members.as_staff(staff), database)
    members.set_role(edit tx, member.id, @role.rank(), members.as_staff(staff), database)
    names.check_is_free(db, member.id, @name)
    db.people.put(member.id, state.Person { name: @name, is_let_in: true })
  }
}

// Removes someone who hasn't accepted, which ends their link and frees their address.
export mutation withdraw(staff: Staff, edit db: State, edit tx: Tx, id: Text) {
  members.withdraw_invitation(edit tx, id, members.as_staff(staff), database)

  // Nobody without a profile can be in a pair, so this leaves no runner without their guide.
  if db.profiles.has(id) {
    fail calls.invalid("They've already joined, so disable them instead.")
  }

  db.people.remove(id)
}

export mutation let_in(_: Staff, edit db: State, edit tx: Tx, id: Text) {
  admit(edit db, edit tx, id)
}

fn admit(edit db: State, edit tx: Tx, id: Str) {
  person = db.people.get(id) else fail calls.not_found("There's no such person.")
  if person.is_let_in { return }
  if names.is_taken(db, id, person.name) {
    fail calls.invalid(
      "Someone else in the group is called {person.name}. Ask this newcomer to add a surname first."
    )
  }

  db.people.put(id, state.Person { ..person, is_let_in: true })

  text = "A captain has let you in. Welcome to the group!"
  notices.tell(edit db, edit tx, id, state.Notice {
    topic: :welcome,
    text,
    expires: tx.now + 24h * 14,
  })
}

// Giving someone a role lets them in too, so that no captain is left waiting.
export mutation set_role(staff: Staff, edit db: State, edit tx: Tx, id: Text, role: Role) {
  roles.check_at_least(staff.role, :admin)
  admit(edit db, edit tx, id)
  members.set_role(edit tx, id, role.rank(), members.as_staff(staff), database)
  if role.rank() < Role.captain.rank() { notices.withdraw_requests(edit db, id) }
}

// For someone who has left. They're signed out and can't sign in, and their rows stay.
export mutation set_disabled(
  staff: Staff,
  edit db: State,
  edit tx: Tx,
  id: Text,
  is_disabled: Bool,
) {
  if is_disabled {
    members.disable(edit tx, id, members.as_staff(staff), database)
  } else {
    members.enable(edit tx, id, members.as_staff(staff), database)
  }

  before = copy db
  _ = db.people.update(id, person => { person.is_disabled = is_disabled })
  if is_disabled {
    endings.end_all(edit db, edit tx, id, bookings.coming(db, id, tx.now), :stepped_back)
  }

  warnings.follow_change(before, edit db, edit tx, id)
  if not is_disabled and before.people.get(id)?.is_disabled == true {
    notices.mail_all(db, edit tx, id)
  }
}
