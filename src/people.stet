// Other people's accounts. A broker can list them and add an insurer, and only an admin can change
// one. Admins can demote or disable each other, but not themselves, so one is always left.
//
// Nothing here sets a password or an address, since whoever can do that can sign in as anyone, and
// read what's private to them. People choose their own passwords, by a link that's mailed to them.
import calls
import server/backend { After, Staff, Tx }
import server/members
import server/password_reset
import ../share/names { UserName }
import ./access
import ./account
import ./account_mail
import ./roles { Role }
import ./state { database, State }

// If the role went to whoever joined first, a stranger could take over a new server. If no admin
// can sign in, a new ADMIN_EMAIL adds another, who can then disable the old ones.
pub fn add_first_admin() {
  members.add_admin_from_env_with(
    "ADMIN_EMAIL",
    "ADMIN_PASSWORD",
    database,
    Role.admin.rank(),
    (draft, admin) => { draft.state.names.insert(admin.id, "Admin") },
  )
}

pub data Person {
  key id: Text,
  name: Text,
  email: Text,
  role: Role,
  is_invited: Bool,
  is_disabled: Bool,
  may_change: Bool,
}

export query list(staff: Staff) -> List<Person> {
  database.members().list().items.map(member => Person {
    id: member.id,
    name: account.name_of(database.state(), member.id),
    email: member.name,
    role: roles.with_rank(member.role),
    is_invited: member.invited,
    is_disabled: member.disabled,
    may_change: access.is_admin(staff) and member.id != staff.id,
  })
}

// Adds a member, and mails them a link. Until they've used it, inviting them again sends a new one,
// and also changes their name and role if an admin does it.
//
// Checking the mail settings needs a port, which a transaction can't use. So this returns `After`,
// and NewAccount's `save` is the transaction.
export mutation invite(_: Staff, name: UserName, email: Text, role: Role) -> After<NewAccount, ()> {
  account_mail.check_can_send()
  After(NewAccount { name, email, role })
}

data NewAccount { name: UserName, email: Text, role: Role }

NewAccount is backend.Change {
  fn save(self, staff: Staff, edit db: State, edit tx: Tx) {
    if @role is not :insurer { roles.check_at_least(staff.role, :admin) }
    member = mail_link(staff, edit tx, @email)
    if access.is_admin(staff) {
      members.set_role(edit tx, member.id, @role.rank(), access.as_admin(staff), database)
    }

    if access.is_admin(staff) or not db.names.has(member.id) { db.names.put(member.id, @name) }
  }
}

// Adds an insurer, unless the address already has an account that hasn't been accepted.
pub fn mail_link(staff: Staff, edit tx: Tx, email: Str) -> members.Member {
  password_reset.invite(edit tx, email, members.as_staff(staff), database)
}

// Removes someone who hasn't accepted, which ends their link and frees their address.
export mutation withdraw(staff: Staff, edit db: State, edit tx: Tx, id: Text) {
  // This refuses a broker, and an account that has been accepted. It comes first, so that neither
  // leads to the refusal below, which says that they're on a panel.
  members.withdraw_invitation(edit tx, id, access.as_admin(staff), database)
  if db.placements.count_by(it => it.insurer, id) > 0 {
    fail calls.invalid("They've been invited to a placement, so disable them instead.")
  }

  db.names.remove(id)
}

export mutation set_role(staff: Staff, edit _db: State, edit tx: Tx, id: Text, role: Role) {
  members.set_role(edit tx, id, role.rank(), access.as_admin(staff), database)
}

// For someone who has left. They're signed out and can't sign in, and their rows stay.
export mutation set_disabled(
  staff: Staff,
  edit _db: State,
  edit tx: Tx,
  id: Text,
  is_disabled: Bool,
) {
  if is_disabled {
    members.disable(edit tx, id, access.as_admin(staff), database)
  } else {
    members.enable(edit tx, id, access.as_admin(staff), database)
  }
}
