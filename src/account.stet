// Joining, signing in, and a user's own account.
import calls { Edit }
import server/backend { Password, Session, Tx, User }
import server/members { Members }
import ../share/joining { anyone_may_join }
import ../share/naming
import ./account_mail
import ./roles { Role }
import ./state { database, Names, State }

pub type UserName = state.UserName

pub fn name_of(names: Names, user_id: Str) -> Text { names.get(user_id) else "" }

// The page offers only what these say that the server would allow.
pub data Me { name: UserName, role: Role, may_design: Bool, may_keep: Bool }

export query me(user: User, db: State) -> Me {
  Me {
    name: db.names.get(user.id) else panic("every account is given a name"),
    role: roles.with_rank(user.role),
    may_design: state.may(user.role, :design),
    may_keep: state.may(user.role, :keep),
  }
}

export mutation rename(user: User, edit db: State, edit tx: Tx, name: Edit<UserName>) -> UserName {
  new_name = name.over(db.names.get(user.id) else fail calls.not_found())
  naming.check_is_visible(new_name, "name")
  set_name(edit db, tx.members, user.id, new_name)
  new_name
}

// Someone who's waiting may take any name, so that a refusal can't tell them who is on the team.
// Two teammates whom an earlier release let share a name may keep it.
pub fn set_name(edit db: State, everyone: Members, id: Str, name: UserName) {
  if db.names.get(id) != name { naming.check_has_no_override(name) }
  is_new = db.names.get(id).map(was => naming.keys(was)) != naming.keys(name)
  if is_new
      and is_teammate(everyone, id)
      and namesake(db.names, everyone, id, name) is some(taken) {
    fail calls.invalid("There's already a teammate called {taken}.", field: "name")
  }

  db.names.put(id, name)
}

// Whether they've been invited or let in, even if they've since been disabled.
pub fn is_teammate(everyone: Members, id: Str) -> Bool {
  everyone.get(id) is some(member) and state.may(member.role, :review)
}

// The name of a teammate other than `id`, if there's one that reads as this does.
pub fn namesake(names: Names, everyone: Members, id: Str, name: Str) -> Text? {
  for (other_id, other_name) in names.all().to_list() {
    if other_id != id and is_teammate(everyone, other_id) and naming.are_same(name, other_name) {
      return other_name
    }
  }

  none
}

// The page calls this twice: the first call mails a code, and the second brings it. Without that, a
// stranger could take someone's address, and be let in by a keeper who goes by it. The
// function that's passed last runs in the transaction that adds the user. It can refuse them or
// save rows.
export mutation join(
  edit session: Session,
  name: UserName,
  email: Text,
  password: Password,
  code: Text?,
) by anyone {
  safe to repeat

  if not anyone_may_join { fail calls.forbidden("You need an invitation to join.") }
  naming.check_is_visible(name, "name")
  naming.check_has_no_override(name)
  account_mail.check_can_send()
  backend.sign_up_with_code(edit session, email, password, code, database, (draft, user) => {
    draft.state.names.insert(user.id, name)
  })
}

export mutation sign_in(edit session: Session, email: Text, password: Password) by anyone {
  safe to repeat

  backend.sign_in(edit session, email, password, database)
}

export mutation change_password(
  edit session: Session,
  user: User,
  old_password: Password,
  new_password: Password,
) {
  backend.change_password(edit session, user, old_password, new_password, database, (_, _) => {})
}
