// Joining, signing in, and a user's own account.
import calls { Edit }
import server/backend { Password, Session, Tx, User }
import ../share/joining { anyone_may_join }
import ./access
import ./account_mail
import ./roles { Role }
import ./state { database, Person, State }

pub type UserName = state.UserName

// What the page needs to know about whoever is using it.
pub data Me { id: Text, name: UserName, is_on_team: Bool, is_chair: Bool, is_admin: Bool }

export query me(user: User, db: State) -> Me {
  person = access.own_person(db, user)
  Me {
    id: user.id,
    name: person.name,
    is_on_team: person.is_on_team(),
    is_chair: user.role >= Role.chair.rank(),
    is_admin: user.role >= Role.admin.rank(),
  }
}

export mutation rename(edit db: State, edit tx: Tx, name: Edit<UserName>) -> UserName {
  saved = db.people.get(tx.user_id) else panic("joining saves a person")
  new_name = name.over(saved.name)
  db.people.put(tx.user_id, Person { ..saved, name: new_name })
  new_name
}

// The page calls this twice: the first call mails a code, and the second brings it. Without that, a
// stranger could take someone's address, and be let in by a chair who goes by it. The
// function that's passed last runs in the transaction that adds the user. It can refuse them or
// save rows.
export mutation join(
  edit session: Session,
  name: UserName,
  email: Text,
  password: Password,
  code: Text?,
) by anyone {
  safe to repeat

  if not anyone_may_join { fail calls.forbidden("You need an invitation to join.") }
  account_mail.check_can_send()
  backend.sign_up_with_code(edit session, email, password, code, database, (draft, _) => {
    draft.state.people.insert(draft.tx.user_id, Person { name, is_let_in: false })
  })
}

export mutation sign_in(edit session: Session, email: Text, password: Password) by anyone {
  safe to repeat

  backend.sign_in(edit session, email, password, database)
}

export mutation change_password(
  edit session: Session,
  user: User,
  old_password: Password,
  new_password: Password,
) {
  backend.change_password(edit session, user, old_password, new_password, database, (_, _) => {})
}
