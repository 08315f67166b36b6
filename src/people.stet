// What staff and admins do to other people's accounts. Each can change those of a lower rank, and
// admins can also demote or disable each other. Nobody can change their own, so an admin is always
// left.
//
// Nothing here sets a password or an address, since whoever can do that can sign in as anyone, and
// read what's private to them. People choose their own passwords, by a link that's mailed to them.
//
// This file's name is in each export's address, so they all stay here, and each hands its job to
// a file of its own.
import calls { Seen }
import server/backend { After, Now, Request, Staff, Tx }
import server/jobs
import server/members
import ./account { UserName }
import ./directory { Group, PeoplePage }
import ./disabling
import ./discards
import ./invitations { Invitation }
import ./roles { Role }
import ./state { State }

export query list(
  staff: Staff,
  request: Request,
  search: Text = "",
  group: Group = :everyone,
  after: Text = "",
) -> PeoplePage {
  directory.list(staff, request, search, group, after)
}

export mutation invite(_: Staff, name: UserName, email: Text, role: Role) -> After<Invitation, ()> {
  invitations.send(name, email, role)
}

export mutation withdraw(staff: Staff, edit db: State, edit tx: Tx, id: Text) {
  invitations.withdraw(staff, edit db, edit tx, id)
}

export mutation set_role(staff: Staff, edit db: State, edit tx: Tx, id: Text, role: Role) {
  // Nobody else's invitation is deleted.
  claim before members.withdraw_invitation(_, invitee_id, _, _) {
    (old db).invited.row(invitee_id)?.sender_id == id
  }

  roles.give(staff, edit db, edit tx, id, role)
}

export query open_campaign_count(_: Staff, db: State, now: Now, id: Text) -> Int {
  disabling.open_campaign_count(db, now, id)
}

export mutation set_disabled(
  staff: Staff,
  edit db: State,
  edit tx: Tx,
  id: Text,
  is_disabled: Bool,
) {
  // The store saves nothing of a call that fails.
  claim if succeeds and is_disabled { disabling.leaves_none_open(db, id, old tx.now) }
  claim if succeeds and is_disabled { disabling.calls_off_just_theirs(old db, db, id, old tx.now) }
  claim if not is_disabled { identical(db, old db) }

  // Nobody else's invitation is deleted.
  claim before members.withdraw_invitation(_, invitee_id, _, _) {
    (old db).invited.row(invitee_id)?.sender_id == id
  }

  if is_disabled {
    disabling.disable(staff, edit db, edit tx, id)
  } else {
    disabling.enable(staff, edit tx, id)
  }
}

export query discard_count(staff: Staff, now: Now, id: Text) -> Int {
  discards.count(staff, now, id)
}

export mutation discard_rankings(
  _: Staff,
  edit db: State,
  edit tx: Tx,
  id: Text,
  stated: Seen<Int>,
) {
  spec account = (old tx).members.get(id)
  claim if succeeds { discards.may_discard(old tx.user_id, old tx.role, account) }

  // It's accepted just when they were told the right number.
  claim if discards.rankings_to_discard(
    old db,
    old tx.user_id,
    old tx.role,
    id,
    account,
    old tx.now,
  ) returns going {
    succeeds == (stated.value == going.size)
  }

  claim if succeeds { discards.removes_just_theirs(old db, db, id, old tx.now) }
  claim identical(db, State { ..old db, rankings: db.rankings })
  claim jobs.Queue.add never called

  discards.carry_out(edit db, edit tx, id, stated)
}
