// What staff and admins do to other people's accounts. Each can change those of a lower rank, and
// admins can also demote or disable each other. Nobody can change their own, so an admin is always
// left.
//
// Nothing here sets a password or an address, since whoever can do that can sign in as anyone, and
// read what's private to them. People choose their own passwords, by a link that's mailed to them.
import calls { Seen }
import server/backend { After, Now, Request, Staff, Tx }
import server/jobs
import server/members
import ./access
import ./account { UserName }
import ./directory { Group, PeoplePage }
import ./facts
import ./invitations { Invitation }
import ./roles
import ./roles { Role }
import ./running
import ./schedule
import ./state { CallOff, Campaign, database, RankingKey, Reason, State }

// If the role went to whoever joined first, a stranger could take over a new server. If no admin
// can sign in, a new ADMIN_EMAIL adds another, who can then disable the old ones.
pub fn add_first_admin() {
  members.add_admin_from_env_with(
    "ADMIN_EMAIL",
    "ADMIN_PASSWORD",
    database,
    Role.admin.rank(),
    (draft, admin) => { draft.state.names.insert(admin.id, "Admin") },
  )
}

export query list(
  staff: Staff,
  request: Request,
  search: Text = "",
  group: Group = :everyone,
  after: Text = "",
) -> PeoplePage {
  directory.list(staff, request, search, group, after)
}

export mutation invite(_: Staff, name: UserName, email: Text, role: Role) -> After<Invitation, ()> {
  invitations.send(name, email, role)
}

export mutation withdraw(staff: Staff, edit db: State, edit tx: Tx, id: Text) {
  invitations.withdraw(staff, edit db, edit tx, id)
}

// If that lowers their role, their unused invitations are deleted in the same change.
export mutation set_role(staff: Staff, edit db: State, edit tx: Tx, id: Text, role: Role) {
  claim before members.withdraw_invitation(_, invitee_id, _, _) {
    (old db).invited.row(invitee_id)?.sender_id == id
  }

  roles.check_at_least(staff.role, :admin)
  is_lower = tx.members.get(id) is some(member) and role.rank() < member.role
  members.set_role(edit tx, id, role.rank(), members.as_staff(staff), database)
  if is_lower { invitations.withdraw_all_from(staff, edit db, edit tx, id) }
}

// How many campaigns would be called off if this account were disabled now.
export query open_campaign_count(_: Staff, db: State, now: Now, id: Text) -> Int {
  created = db.campaigns.all_with_key(it => it.creator, id).values()
  created.count(campaign => schedule.is_open(campaign, now))
}

// They're signed out and can't sign in. Their open campaigns are called off and their unused
// invitations deleted in the same change, so that a crash can't leave one. Their other rows stay.
export mutation set_disabled(
  staff: Staff,
  edit db: State,
  edit tx: Tx,
  id: Text,
  is_disabled: Bool,
) {
  // Nobody can go on backing a creator who can't deliver.
  claim if succeeds and is_disabled {
    every campaign_id: Text {
      if db.campaigns.row(campaign_id) is some(campaign) and campaign.creator_id == id {
        not facts.takes_rankings(campaign, old tx.now)
      }
    }
  }

  // Nothing else happens to a campaign or a ranking. The store saves nothing of a call that fails.
  claim if succeeds and is_disabled { calls_off_just_theirs(old db, db, id, old tx.now) }
  claim if not is_disabled { identical(db, old db) }

  // Nobody else's invitation is deleted.
  claim before members.withdraw_invitation(_, invitee_id, _, _) {
    (old db).invited.row(invitee_id)?.sender_id == id
  }

  if is_disabled {
    members.disable(edit tx, id, members.as_staff(staff), database)
    call_off_campaigns_of(edit db, edit tx, id)
    invitations.withdraw_all_from(staff, edit db, edit tx, id)
  } else {
    members.enable(edit tx, id, members.as_staff(staff), database)
  }
}

const disabled_reason: Reason = "Its creator's account was disabled."

fn call_off_campaigns_of(edit db: State, edit tx: Tx, creator_id: Str) {
  claim calls_off_just_theirs(old db, db, creator_id, old tx.now)

  ending = CallOff { at: tx.now, reason: disabled_reason, is_by_staff: true }
  ids = db.campaigns.all_with_key(it => it.creator, creator_id).keys()
  for done, id in ids {
    invariant every any_id: Text {
      if ids[..done].has(any_id) {
        is_called_off_if_open((old db).campaigns.row(any_id), db.campaigns.row(any_id), ending.at)
      } else {
        db.campaigns.row(any_id) == (old db).campaigns.row(any_id)
      }
    }

    if db.campaigns.get(id) is some(campaign) and schedule.is_open(campaign, ending.at) {
      running.save_call_off(edit db, edit tx, id, campaign, ending)
    }
  }
}

spec fn calls_off_just_theirs(before: State, after: State, creator_id: Str, now: Moment) -> Bool {
  identical(after.rankings, before.rankings)
    and (every id: Text {
      if before.campaigns.row(id)?.creator_id == creator_id {
        is_called_off_if_open(before.campaigns.row(id), after.campaigns.row(id), now)
      } else {
        after.campaigns.row(id) == before.campaigns.row(id)
      }
    })
}

spec fn is_called_off_if_open(before: Campaign?, after: Campaign?, now: Moment) -> Bool {
  if before is some(was) and facts.takes_rankings(was, now) {
    ending = CallOff { at: now, reason: disabled_reason, is_by_staff: true }
    after == Campaign { ..was, stage: :called_off(ending) }
  } else {
    after == before
  }
}

// How many of this account's rankings would go if they were discarded now.
export query discard_count(staff: Staff, now: Now, id: Text) -> Int {
  (db, account) = (database.state(), database.members().get(id))
  access.rankings_to_discard(db, staff.id, staff.role, id, account, now).size
}

const count_changed = "The number of their rankings has changed, so none was discarded. Try again."

// `stated` is how many the staff were told would go.
export mutation discard_rankings(
  _: Staff,
  edit db: State,
  edit tx: Tx,
  id: Text,
  stated: Seen<Int>,
) {
  spec account = (old tx).members.get(id)
  claim if succeeds { facts.may_discard(old tx.user_id, old tx.role, account) }

  // It's accepted just when they were told the right number.
  claim if access.rankings_to_discard(
    old db,
    old tx.user_id,
    old tx.role,
    id,
    account,
    old tx.now,
  ) returns going {
    succeeds == (stated.value == going.size)
  }

  // Their rankings of open campaigns all go. Nobody else's changes, and nor does one that's locked.
  claim if succeeds {
    every key: RankingKey {
      if key.1 == id and facts.is_open_in(old db, key.0, old tx.now) {
        db.rankings.row(key) is none
      } else {
        identical(db.rankings.row(key), (old db).rankings.row(key))
      }
    }
  }

  claim identical(db, State { ..old db, rankings: db.rankings })
  claim jobs.Queue.add never called

  keys = access.rankings_to_discard(db, tx.user_id, tx.role, id, tx.members.get(id), tx.now)
  stated.check_unchanged(keys.size, count_changed)
  for key in keys { db.rankings.remove(key) }
}
