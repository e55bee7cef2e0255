// The brigade's roll. A facilitator reads it and records ranks, and the rest is for admins. They
// can demote or disable each other, but not themselves, so an admin is always left.
//
// Nothing here sets a password or an address, since whoever can do that can sign in as anyone, and
// read what's private to them. People choose their own passwords, by a link that's mailed to them.
import calls
import fields
import server/backend { After, Staff, Tx }
import server/members
import server/password_reset
import server/store
import ../share/ranks { Rank }
import ./access
import ./account
import ./account { UserName }
import ./mail_settings
import ./roles
import ./roles { Role }
import ./state { database, State }

// If the role went to whoever joined first, a stranger could take over a new server. If no admin
// can sign in, a new ADMIN_EMAIL adds another, who can then disable the old ones.
pub fn add_first_admin() {
  members.add_admin_from_env_with(
    "ADMIN_EMAIL",
    "ADMIN_PASSWORD",
    database,
    Role.admin.rank(),
    (draft, admin) => { draft.state.names.insert(admin.id, "Admin") },
  )
}

pub data Person {
  key id: Text,
  name: Text,
  email: Text,
  role: Role,
  rank: Rank,
  is_invited: Bool,
  is_disabled: Bool,
  may_change: Bool,
}

pub Person is fields.Fields

export query list(staff: Staff) -> List<Person> {
  database.members().list().items.map(member => Person {
    id: member.id,
    name: account.name_of(database.state(), member.id),
    email: member.name,
    role: roles.with_rank(member.role),
    rank: account.rank_of(database.state(), member.id),
    is_invited: member.invited,
    is_disabled: member.disabled,
    may_change: access.may_change(staff, member.id),
  })
}

// Adds a member, and mails them a link. Until they've used it, inviting them again sends a new one.
// Checking the mail settings needs a port, which a transaction can't use. So this returns `After`,
// and Invitation's `save` is the transaction.
export mutation invite(_: Staff, name: UserName, email: Text, role: Role) -> After<Invitation, ()> {
  mail_settings.check_can_send()
  After(Invitation { name, email, role })
}

data Invitation { name: UserName, email: Text, role: Role }

Invitation is backend.Change {
  fn save(self, staff: Staff, edit db: State, edit tx: Tx) {
    member = password_reset.invite(edit tx, @email, access.as_admin(staff), database)
    members.set_role(edit tx, member.id, @role.rank(), access.as_admin(staff), database)
    db.names.put(member.id, @name)
    db.inviters.put(member.id, tx.user_id)
  }
}

// Removes someone who hasn't accepted, which ends their link and frees their address.
export mutation withdraw(staff: Staff, edit db: State, edit tx: Tx, id: Text) {
  remove_invitees(staff, edit db.names, edit db.ranks, edit db.inviters, edit tx, [id])
}

// This takes only the tables that it edits, so that privacy.stet can tell that it reads no account.
fn remove_invitees(
  staff: Staff,
  edit names: store.Table<Text, UserName>,
  edit ranks: store.Table<Text, Rank>,
  edit inviters: store.Table<Text, Text>,
  edit tx: Tx,
  ids: [Text],
) {
  for id in ids {
    members.withdraw_invitation(edit tx, id, access.as_admin(staff), database)
    names.remove(id)
    ranks.remove(id)
    inviters.remove(id)
  }
}

export mutation set_rank(_: Staff, edit db: State, id: Text, rank: Rank) {
  if not db.names.has(id) { fail calls.not_found("They're no longer in the brigade.") }
  db.ranks.put(id, rank)
}

// This and `set_disabled` return the invitations that were withdrawn.
export mutation set_role(
  staff: Staff,
  edit db: State,
  edit tx: Tx,
  id: Text,
  role: Role,
) -> List<Invitee> {
  members.set_role(edit tx, id, role.rank(), access.as_admin(staff), database)
  if role is :admin { [] } else { withdraw_all_from(staff, edit db, edit tx, id) }
}

// For someone who has left. They're signed out and can't sign in, and their rows stay.
export mutation set_disabled(
  staff: Staff,
  edit db: State,
  edit tx: Tx,
  id: Text,
  is_disabled: Bool,
) -> List<Invitee> {
  if not is_disabled {
    members.enable(edit tx, id, access.as_admin(staff), database)
    return []
  }

  members.disable(edit tx, id, access.as_admin(staff), database)
  withdraw_all_from(staff, edit db, edit tx, id)
}

// This is enough to invite them again.
pub data Invitee { name: Text, email: Text }

// Otherwise someone whom they'd invited could join as an admin, and let them back in.
fn withdraw_all_from(staff: Staff, edit db: State, edit tx: Tx, sender_id: Str) -> List<Invitee> {
  ids = db.inviters.all().keys().filter(id => db.inviters.get(id) == sender_id)
  withdrawn = ids.map(id => Invitee {
    name: account.name_of(db, id),
    email: tx.members.get(id)?.name else panic("an invitee is a member"),
  })

  remove_invitees(staff, edit db.names, edit db.ranks, edit db.inviters, edit tx, ids)
  withdrawn.sorted_by(invitee => invitee.name.lower_ascii())
}
