// Joining, signing in, and a user's own account.
import calls
import server/backend { Password, Session, User }
import ../share/joining { anyone_may_join }
import ./account_mail
import ./mailbox
import ./roles { Role }
import ./state { database, State }
import ./values { single_spaced }

pub type UserName = state.UserName

// A name is saved as it was typed. This drops the marks and line breaks by which one could reorder
// the words beside it, even from inside a <bdi>.
pub fn name_of(db: State, user_id: Str) -> Text { single_spaced(db.names.get(user_id) else "") }

pub data Me { name: Text, is_keeper: Bool }

// Gives none to a visitor.
export query me(user: User?, db: State) -> Me? by anyone {
  member = try user
  Me { name: name_of(db, member.id), is_keeper: state.is_keeper(member) }
}

export query is_keeper(user: User) -> Bool { state.is_keeper(user) }
export query is_admin(user: User) -> Bool { user.role >= Role.admin.rank() }

// The page calls this twice: the first call mails a code, and the second brings it. Without that, a
// stranger could take someone's address, and be given their records by a keeper who goes by it. The
// function that's passed last runs in the transaction that adds the user. It can refuse them or
// save rows.
export mutation join(
  edit session: Session,
  name: UserName,
  email: Text,
  password: Password,
  code: Text?,
) by anyone {
  safe to repeat

  // No code is mailed, and no account made, for an address that has any character outside ASCII.
  claim before backend.sign_up_with_code(_, address, _, _, _, _) { address.is_ascii() }

  if not anyone_may_join { fail calls.forbidden("You need an invitation to join.") }
  account_mail.check_can_send()
  address = email.trim()
  mailbox.check_is_ascii(address)
  backend.sign_up_with_code(edit session, address, password, code, database, (draft, user) => {
    draft.state.names.insert(user.id, name)
  })
}

export mutation sign_in(edit session: Session, email: Text, password: Password) by anyone {
  safe to repeat

  backend.sign_in(edit session, email, password, database)
}

export mutation change_password(
  edit session: Session,
  user: User,
  old_password: Password,
  new_password: Password,
) {
  backend.change_password(edit session, user, old_password, new_password, database, (_, _) => {})
}
