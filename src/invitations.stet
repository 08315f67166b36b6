// Staff invite someone by adding their account, and mailing them a link to choose its password.
import server/backend { After, Staff, Tx }
import server/members
import server/password_reset
import ./account_mail
import ./roles { Role }
import ./state { database, Invited, State, UserName }

pub type Invitation { name: UserName, email: Text, role: Role }

// Until they've used their link, inviting them again sends a new one. Checking the mail settings
// needs a port, which a transaction can't use. So this returns `After`, and `save` is the
// transaction.
pub fn send(name: UserName, email: Text, role: Role) -> After<Invitation, ()> {
  account_mail.check_can_send()
  After(Invitation { name, email, role })
}

pub Invitation is backend.Change {
  fn save(self, staff: Staff, edit db: State, edit tx: Tx) {
    if @role is not :member { roles.check_at_least(staff.role, :admin) }
    member = password_reset.invite(edit tx, @email, members.as_staff(staff), database)
    members.set_role(edit tx, member.id, @role.rank(), members.as_staff(staff), database)
    db.names.put(member.id, @name)
    db.invited.put(member.id, Invited { sender_id: tx.user_id })
  }
}

// Removes someone who hasn't accepted, which ends their link and frees their address.
pub fn withdraw(staff: Staff, edit db: State, edit tx: Tx, id: Str) {
  members.withdraw_invitation(edit tx, id, members.as_staff(staff), database)
  db.names.remove(id)
  db.invited.remove(id)
}

// For a sender who is disabled or demoted, who could otherwise come back under an address that they
// had invited. Only an admin can do that to those who may invite, and they may delete any
// invitation.
pub fn withdraw_all_from(staff: Staff, edit db: State, edit tx: Tx, sender_id: Str) {
  claim identical(db, State { ..old db, names: db.names, invited: db.invited })

  for id in db.invited.all_with_key(it => it.sender, sender_id).keys() {
    if tx.members.get(id)?.invited == true { withdraw(staff, edit db, edit tx, id) }
  }
}
