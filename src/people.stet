// What chairs and admins do to other people's accounts. Each can change those of a lower rank, and
// admins can also demote or disable each other. Nobody can change their own, so an admin is always
// left.
//
// Nothing here sets a password or an address, since whoever can do that can sign in as anyone, and
// read what's private to them. People choose their own passwords, by a link that's mailed to them.
import calls
import fields
import server/backend { After, Staff, Tx }
import server/members { Member, Members }
import server/password_reset
import ./account { UserName }
import ./account_mail
import ./roles
import ./roles { Role }
import ./state { database, Person, State }

// If the role went to whoever joined first, a stranger could take over a new server. If no admin
// can sign in, a new ADMIN_EMAIL adds another, who can then disable the old ones.
pub fn add_first_admin() {
  members.add_admin_from_env_with(
    "ADMIN_EMAIL",
    "ADMIN_PASSWORD",
    database,
    Role.admin.rank(),
    (draft, admin) => draft.state.people.insert(admin.id, Person {
      name: "Admin",
      is_let_in: true,
    }),
  )
}

pub data Account {
  key id: Text,
  name: Text,
  email: Text,
  role: Role,
  is_let_in: Bool,
  is_invited: Bool,
  is_disabled: Bool,
  may_change: Bool,
}

pub Account is fields.Fields

export query list(staff: Staff) -> List<Account> {
  accounts_of(database.members().list().items, database.state(), staff)
}

// The two are read one after the other, so someone may have been removed in between.
fn accounts_of(listed: [Member], db: State, staff: Staff) -> List<Account> {
  claim never panics
  claim result.map(it => it.id) == listed.filter(it => db.people.has(it.id)).map(it => it.id)

  listed.filter_map(member => {
    person = try db.people.get(member.id)
    Account {
      id: member.id,
      name: person.name,
      email: member.name,
      role: roles.with_rank(member.role),
      is_let_in: person.is_let_in,
      is_invited: member.invited,
      is_disabled: member.disabled,
      may_change: member.role < staff.role
        or (member.role == staff.role
          and staff.role >= Role.admin.rank()
          and member.id != staff.id),
    }
  })
}

// Adds a member, and mails them a link. Until they've used it, inviting them again sends a new one.
// Checking the mail settings needs a port, which a transaction can't use. So this returns `After`,
// and Invitation's `save` is the transaction.
export mutation invite(_: Staff, name: UserName, email: Text, role: Role) -> After<Invitation, ()> {
  account_mail.check_can_send()
  After(Invitation { name, email, role })
}

data Invitation { name: UserName, email: Text, role: Role }

Invitation is backend.Change {
  fn save(self, staff: Staff, edit db: State, edit tx: Tx) {
    if not roles.with_rank(staff.role).may_invite(@role) {
      fail calls.forbidden("You aren't allowed to do that.")
    }

    member = password_reset.invite(edit tx, @email, members.as_staff(staff), database)
    members.set_role(edit tx, member.id, @role.rank(), members.as_staff(staff), database)
    db.people.put(member.id, Person {
      name: @name,
      is_let_in: true,
      is_disabled: member.disabled,
      invited_by: tx.user_id,
    })
  }
}

// Removes someone who hasn't accepted, which ends their link and frees their address.
export mutation withdraw(staff: Staff, edit db: State, edit tx: Tx, id: Text) {
  claim if succeeds {
    db.people.row(id) is none and db.people.differs_only_at((old db).people, id)
  }

  members.withdraw_invitation(edit tx, id, members.as_staff(staff), database)
  db.people.remove(id)
}

// Withdraws the sender's open invitations, apart from those that someone with `role_left` could
// send. Each goes by the role that it gives now, since that can be changed after it's sent.
fn withdraw_sent_by(staff: Staff, edit db: State, edit tx: Tx, sender_id: Text, role_left: Role) {
  claim if succeeds {
    every id: Text {
      db.people.row(id)
        == if is_open_invitation(old db, (old tx).members, id, sender_id)
            and (old tx).members.get(id) is some(invitee)
            and not role_left.may_invite(roles.with_rank(invitee.role)) {
              none
            } else {
              (old db).people.row(id)
            }
    }
  }

  ended = db.people.all().keys().filter(id => {
    db.people.get(id)?.invited_by == sender_id
      and tx.members.get(id) is some(member)
      and member.invited
      and not role_left.may_invite(roles.with_rank(member.role))
  })

  for done, id in ended {
    invariant every key: Text {
      db.people.row(key) == if ended[..done].has(key) { none } else { (old db).people.row(key) }
    }

    withdraw(staff, edit db, edit tx, id)
  }
}

spec fn is_open_invitation(db: State, accounts: Members, id: Text, sender_id: Text) -> Bool {
  db.people.row(id)?.invited_by == sender_id and accounts.get(id)?.invited == true
}

export mutation let_in(_: Staff, edit db: State, id: Text) {
  claim if succeeds {
    db.people.differs_only_at((old db).people, id)
      and (old db).people.row(id) is some(was)
      and db.people.row(id) == Person { ..was, is_let_in: true }
  }

  is_found = db.people.update(id, person => { person.is_let_in = true })
  if not is_found { fail calls.not_found("That person is no longer here.") }
}

export mutation set_role(staff: Staff, edit db: State, edit tx: Tx, id: Text, role: Role) {
  // Lowering a role withdraws each of their open invitations, unless they're now a chair and it's
  // for a member. Nobody else is touched.
  claim if succeeds {
    every other: Text {
      if other != id {
        db.people.row(other)
          == if (old tx).members.get(id) is some(was)
              and role.rank() < was.role
              and role is not :admin
              and is_open_invitation(old db, (old tx).members, other, sender_id: id)
              and (old tx).members.get(other) is some(invitee)
              and (role is :member or invitee.role >= Role.chair.rank()) {
                none
              } else {
                (old db).people.row(other)
              }
      }
    }
  }

  roles.check_at_least(staff.role, :admin)
  if tx.members.get(id) is some(member) and role.rank() < member.role {
    withdraw_sent_by(staff, edit db, edit tx, id, role_left: role)
  }

  members.set_role(edit tx, id, role.rank(), members.as_staff(staff), database)
  _ = db.people.update(id, person => { person.is_let_in = true })
}

// For someone who has left. They're signed out and can't sign in, and their rows stay.
export mutation set_disabled(
  staff: Staff,
  edit db: State,
  edit tx: Tx,
  id: Text,
  is_disabled: Bool,
) {
  // Enabling a newcomer doesn't let them in, and disabling a member doesn't take them off the
  // chart.
  claim if succeeds and (old db).people.row(id) is some(was) {
    db.people.row(id) == Person { ..was, is_disabled }
  }

  // Disabling someone withdraws each of their open invitations. Nobody else is touched.
  claim if succeeds {
    every other: Text {
      if other != id {
        db.people.row(other)
          == if is_disabled and is_open_invitation(old db, (old tx).members, other, sender_id: id) {
            none
          } else {
            (old db).people.row(other)
          }
      }
    }
  }

  if is_disabled {
    withdraw_sent_by(staff, edit db, edit tx, id, role_left: :member)
    members.disable(edit tx, id, members.as_staff(staff), database)
  } else {
    members.enable(edit tx, id, members.as_staff(staff), database)
  }

  is_found = db.people.update(id, person => { person.is_disabled = is_disabled })
  if not is_found { fail calls.not_found("That person is no longer here.") }
}
