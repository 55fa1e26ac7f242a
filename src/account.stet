// Joining, signing in, and a user's own account.
import calls { Edit }
import server/backend { Password, Session, User }
import ./access
import ./account_mail
import ./names
import ./roles { Role }
import ./state { database, Person, Side, State }

pub type UserName = state.UserName

// What the page needs to know about its user, to offer them the right screens.
pub data Me {
  name: UserName,
  is_let_in: Bool,
  side: Side?,
  is_captain: Bool,
  is_admin: Bool,
  waiting_count: Int,
}

export query me(user: User, db: State) -> Me {
  Me {
    name: access.own_person(db, user).name,
    is_let_in: db.is_in_group(user.id),
    side: access.own_profile(db, user)?.side,
    is_captain: user.role >= Role.captain.rank(),
    is_admin: user.role >= Role.admin.rank(),
    waiting_count: access.waiting_count(db, user),
  }
}

export mutation rename(user: User, edit db: State, name: Edit<UserName>) -> UserName {
  var person = access.own_person(db, user)
  person.name = name.over(person.name)

  // Anyone can join, so someone who is still waiting mustn't learn who is in the group.
  if person.is_let_in { names.check_is_free(db, user.id, person.name) }
  db.people.put(user.id, person)
  person.name
}

// The page calls this twice: the first call mails a code, and the second brings it. Without that, a
// stranger could take someone's address, and be given their records by a captain who goes by it.
// The function that's passed last runs in the transaction that adds the user. It can refuse them or
// save rows.
export mutation join(
  edit session: Session,
  name: UserName,
  email: Text,
  password: Password,
  code: Text?,
) by anyone {
  safe to repeat

  account_mail.check_can_send()
  backend.sign_up_with_code(edit session, email, password, code, database, (draft, user) => {
    draft.state.people.insert(user.id, Person { name })
  })
}

export mutation sign_in(edit session: Session, email: Text, password: Password) by anyone {
  safe to repeat

  backend.sign_in(edit session, email, password, database)
}

export mutation change_password(
  edit session: Session,
  user: User,
  old_password: Password,
  new_password: Password,
) {
  backend.change_password(edit session, user, old_password, new_password, database, (_, _) => {})
}
