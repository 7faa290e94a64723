// What coordinators do to other people's accounts. They can demote or disable each other, but
// nobody can change their own, so a coordinator is always left.
//
// Nothing here sets a password or an address, since whoever can do that can sign in as anyone, and
// read what's private to them. People choose their own passwords, by a link that's mailed to them.
import calls { Edit }
import fields
import server/backend { After, Staff, Tx }
import server/members
import server/password_reset
import ./account
import ./account { UserName }
import ./account_mail
import ./roles
import ./roles { Role }
import ./state { database, State }

// If the role went to whoever joined first, a stranger could take over a new server. If no
// coordinator can sign in, a new ADMIN_EMAIL adds another, who can then disable the old ones.
pub fn add_first_coordinator() {
  members.add_admin_from_env_with(
    "ADMIN_EMAIL",
    "ADMIN_PASSWORD",
    database,
    Role.coordinator.rank(),
    (draft, admin) => { draft.state.names.insert(admin.id, "Coordinator") },
  )
}

// What someone does here. A worker or a coordinator may belong to a pantry too.
pub data Placement { role: Role, pantry_id: Text? }

// The table sorts in this order, so that whoever needs attention is at the top.
pub type Status = waiting | invited | active | disabled

pub data Person {
  key id: Text,
  name: Text,
  email: Text,
  placement: Placement,
  pantry: Text,
  status: Status,
  is_you: Bool,
}

pub Person is fields.Fields

export query list(staff: Staff) -> List<Person> {
  db = database.state()
  database.members().list().items.map(member => {
    placement = placement_of(db, member)
    Person {
      id: member.id,
      name: account.name_of(db, member.id),
      email: member.name,
      pantry: placement.pantry_id.map(id => db.pantry_name(id)) else "",
      status: status_of(member, placement),
      placement,
      is_you: member.id == staff.id,
    }
  })
}

fn placement_of(db: State, member: members.Member) -> Placement {
  Placement { role: roles.with_rank(member.role), pantry_id: db.memberships.get(member.id) }
}

fn status_of(member: members.Member, placement: Placement) -> Status {
  if member.disabled { return :disabled }
  if member.invited { return :invited }
  if placement.role is :member and placement.pantry_id is none { :waiting } else { :active }
}

// Adds an account, and mails them a link. Until they've used it, inviting them again sends a new
// one. Checking the mail settings needs a port, which a transaction can't use. So this returns
// `After`, and Invitation's `save` is the transaction.
export mutation invite(
  _: Staff,
  name: UserName,
  email: Text,
  placement: Placement,
) -> After<Invitation, ()> {
  account_mail.check_can_send()
  After(Invitation { name, email, placement })
}

data Invitation { name: UserName, email: Text, placement: Placement }

Invitation is backend.Change {
  fn save(self, staff: Staff, edit db: State, edit tx: Tx) {
    member = password_reset.invite(edit tx, @email, members.as_staff(staff), database)
    db.names.put(member.id, @name)
    save_placement(staff, edit db, edit tx, member.id, @placement)
  }
}

// Removes someone who hasn't accepted, which ends their link and frees their address.
export mutation withdraw(staff: Staff, edit db: State, edit tx: Tx, id: Text) {
  check_not_self(tx, id)
  members.withdraw_invitation(edit tx, id, members.as_staff(staff), database)
  db.names.remove(id)
  db.memberships.remove(id)
}

export mutation place(
  staff: Staff,
  edit db: State,
  edit tx: Tx,
  id: Text,
  change: Edit<Placement>,
) -> Placement {
  member = tx.members.get(id) else fail calls.not_found("That account has been removed.")
  placement = change.over(placement_of(db, member))
  save_placement(staff, edit db, edit tx, id, placement)
  placement
}

fn save_placement(staff: Staff, edit db: State, edit tx: Tx, id: Str, placement: Placement) {
  check_not_self(tx, id)
  members.set_role(edit tx, id, placement.role.rank(), members.as_staff(staff), database)
  if placement.pantry_id is some(pantry_id) {
    if not db.pantries.has(pantry_id) { fail calls.invalid("There's no such pantry.") }
    db.memberships.put(id, pantry_id)
  } else {
    db.memberships.remove(id)
  }
}

fn check_not_self(tx: Tx, id: Str) {
  if id == tx.user_id {
    fail calls.forbidden("Ask another coordinator to change your own role or pantry.")
  }
}

// For someone who has left. They're signed out and can't sign in, and their rows stay.
export mutation set_disabled(
  staff: Staff,
  edit _db: State,
  edit tx: Tx,
  id: Text,
  is_disabled: Bool,
) {
  if is_disabled {
    members.disable(edit tx, id, members.as_staff(staff), database)
  } else {
    members.enable(edit tx, id, members.as_staff(staff), database)
  }
}
