// Inviting someone, which is the only way to join, and withdrawing an invitation.
//
// Nothing here sets a password or changes an address, since whoever can do that can sign in as
// anyone, and read what's private to them. People choose their own passwords, by a mailed link.
part of people

// Adds a member, and mails them a link. Until they've used it, inviting them again sends a new one.
// Checking the mail settings needs a port, which a transaction can't use. So this returns `After`,
// and Invitation's `save` is the transaction.
export mutation invite(_: Staff, name: UserName, email: Text, role: Role) -> After<Invitation, ()> {
  account_mail.check_can_send()
  After(Invitation { name, email, role })
}

data Invitation { name: UserName, email: Text, role: Role }

Invitation is backend.Change {
  fn save(self, staff: Staff, edit db: State, edit tx: Tx) {
    if @role is not :member { roles.check_at_least(staff.role, :admin) }
    member = password_reset.invite(edit tx, @email, members.as_staff(staff), database)
    members.set_role(edit tx, member.id, @role.rank(), members.as_staff(staff), database)
    db.people.put(member.id, state.Person { name: @name })
    db.invitations.put(member.id, tx.user_id)
  }
}

// Removes someone who hasn't accepted, which ends their link and frees their address.
export mutation withdraw(staff: Staff, edit db: State, edit tx: Tx, id: Text) {
  members.withdraw_invitation(edit tx, id, members.as_staff(staff), database)
  db.people.remove(id)
  db.invitations.remove(id)
}

// Otherwise someone could invite an address of their own, and come back with their old role.
fn withdraw_all_from(staff: Staff, edit db: State, edit tx: Tx, sender_id: Str) {
  claim if succeeds { db.invitation_count(sender_id) == 0 }
  claim removes_only_invitees(old db, db, sender_id)

  ids = db.invitations.all_with_key(it => it.sender, sender_id).keys()
  for done, id in ids {
    invariant removes_only_invitees(old db, db, sender_id)
    invariant every earlier in ids[..done] { db.invitations.row(earlier) is none }

    if tx.members.get(id)?.invited == true {
      withdraw(staff, edit db, edit tx, id)
    } else {
      db.invitations.remove(id)
    }
  }
}

// Every profile and invitation is as it was, or else has gone and was one of this sender's.
spec fn removes_only_invitees(before: State, after: State, sender_id: Str) -> Bool {
  every id: Text {
    is_theirs = before.invitations.row(id) == sender_id
    (after.people.row(id) == before.people.row(id) or (is_theirs and after.people.row(id) is none))
      and (after.invitations.row(id) == before.invitations.row(id)
        or (is_theirs and after.invitations.row(id) is none))
  }
}
