// Joining, signing in, and a user's own account.
import calls { Edit }
import server/backend { Password, Session, Tx, User }
import server/members { Members }
import ../share/joining { anyone_may_join }
import ./account_mail
import ./names
import ./roles { Role }
import ./state { database, Names, State }

pub type UserName = state.UserName

pub fn name_of(names: Names, user_id: Str) -> Text { names.get(user_id) else "" }

// The page offers only what these say that the server would allow.
pub data Me { name: UserName, role: Role, may_design: Bool, may_keep: Bool }

export query me(user: User, db: State) -> Me {
  Me {
    name: db.names.get(user.id) else panic("every account is given a name"),
    role: roles.with_rank(user.role),
    may_design: state.may(user.role, :design),
    may_keep: state.may(user.role, :keep),
  }
}

export mutation rename(user: User, edit db: State, edit tx: Tx, name: Edit<UserName>) -> UserName {
  new_name = name.over(db.names.get(user.id) else fail calls.not_found())
  set_name(edit db, tx.members, user.id, new_name)
  new_name
}

pub fn set_name(edit db: State, everyone: Members, id: Str, name: UserName) {
  names.check_person(db.names, everyone, id, name)
  db.names.put(id, name)
}

// The page calls this twice: the first call mails a code, and the second brings it. Without that, a
// stranger could take someone's address, and be let in by a keeper who goes by it. The
// function that's passed last runs in the transaction that adds the user. It can refuse them or
// save rows.
export mutation join(
  edit session: Session,
  name: UserName,
  email: Text,
  password: Password,
  code: Text?,
) by anyone {
  safe to repeat

  if not anyone_may_join { fail calls.forbidden("You need an invitation to join.") }
  names.check_joiner(name)
  account_mail.check_can_send()
  backend.sign_up_with_code(edit session, email, password, code, database, (draft, user) => {
    draft.state.names.insert(user.id, name)
  })
}

export mutation sign_in(edit session: Session, email: Text, password: Password) by anyone {
  safe to repeat

  backend.sign_in(edit session, email, password, database)
}

export mutation change_password(
  edit session: Session,
  user: User,
  old_password: Password,
  new_password: Password,
) {
  backend.change_password(edit session, user, old_password, new_password, database, (_, _) => {})
}
