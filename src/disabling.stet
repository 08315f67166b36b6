// What disabling an account does. discards.stet has what staff may then do to its rankings.
import server/backend { Staff, Tx }
import server/members
import ./facts
import ./invitations
import ./running
import ./schedule
import ./state { CallOff, Campaign, database, Reason, State }

const disabled_reason: Reason = "Its creator's account was disabled."

// They're signed out and can't sign in. Their open campaigns are called off and their unused
// invitations deleted in the same change, so that a crash can't leave one. Their other rows stay.
pub fn disable(staff: Staff, edit db: State, edit tx: Tx, id: Str) {
  members.disable(edit tx, id, members.as_staff(staff), database)
  call_off_campaigns_of(edit db, edit tx, id)
  invitations.withdraw_all_from(staff, edit db, edit tx, id)
}

// This brings nothing back.
pub fn enable(staff: Staff, edit tx: Tx, id: Str) {
  members.enable(edit tx, id, members.as_staff(staff), database)
}

// How many campaigns would be called off if this account were disabled now.
pub fn open_campaign_count(db: State, now: Moment, id: Str) -> Int {
  created = db.campaigns.all_with_key(it => it.creator, id).values()
  created.count(campaign => schedule.is_open(campaign, now))
}

fn call_off_campaigns_of(edit db: State, edit tx: Tx, creator_id: Str) {
  claim calls_off_just_theirs(old db, db, creator_id, old tx.now)

  ending = CallOff { at: tx.now, reason: disabled_reason, is_by_staff: true }
  ids = db.campaigns.all_with_key(it => it.creator, creator_id).keys()
  for done, id in ids {
    invariant every any_id: Text {
      if ids[..done].has(any_id) {
        is_called_off_if_open((old db).campaigns.row(any_id), db.campaigns.row(any_id), ending.at)
      } else {
        db.campaigns.row(any_id) == (old db).campaigns.row(any_id)
      }
    }

    if db.campaigns.get(id) is some(campaign) and schedule.is_open(campaign, ending.at) {
      running.save_call_off(edit db, edit tx, id, campaign, ending)
    }
  }
}

// ## What's claimed of disabling

// Nobody can go on backing a creator who can't deliver.
pub spec fn leaves_none_open(db: State, creator_id: Str, now: Moment) -> Bool {
  every id: Text {
    if db.campaigns.row(id) is some(campaign) and campaign.creator_id == creator_id {
      not facts.takes_rankings(campaign, now)
    }
  }
}

// Nothing else happens to a campaign or a ranking.
pub spec fn calls_off_just_theirs(
  before: State,
  after: State,
  creator_id: Str,
  now: Moment,
) -> Bool {
  identical(after.rankings, before.rankings)
    and (every id: Text {
      if before.campaigns.row(id)?.creator_id == creator_id {
        is_called_off_if_open(before.campaigns.row(id), after.campaigns.row(id), now)
      } else {
        after.campaigns.row(id) == before.campaigns.row(id)
      }
    })
}

spec fn is_called_off_if_open(before: Campaign?, after: Campaign?, now: Moment) -> Bool {
  if before is some(was) and facts.takes_rankings(was, now) {
    ending = CallOff { at: now, reason: disabled_reason, is_by_staff: true }
    after == Campaign { ..was, stage: :called_off(ending) }
  } else {
    after == before
  }
}
