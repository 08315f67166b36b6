// What can be done to a campaign while it's open.
import calls { Seen }
import server/backend { Tx, User }
import server/jobs
import ../share/rescue { Allowance }
import ./access
import ./announcements
import ./closing
import ./schedule
import ./state { CallOff, Campaign, State }

pub type Reason = state.Reason

// An open campaign, as someone saw it when they chose to postpone or close it.
pub data Deadline { key id: Text, closes_at: Moment }

const allowance_changed = "You've changed your allowance somewhere else. Check it, and try again."

export mutation postpone(edit db: State, edit tx: Tx, seen: Seen<Deadline>, closes_at: Moment) {
  campaign = own_open_campaign(db, tx, seen)
  later = schedule.closing_time(closes_at, tx.now)
  if later <= seen.value.closes_at {
    fail calls.invalid("Choose a time after the current closing time.", field: "closes_at")
  }

  db.campaigns.put(seen.value.id, Campaign { ..campaign, stage: :open(later) })
}

// `stated` is the allowance that its creator was told of.
export mutation close_now(
  user: User,
  edit db: State,
  edit tx: Tx,
  seen: Seen<Deadline>,
  // allow(unchecked-edit): a tab that's open from before allowances tells of none.
  stated: Seen<Allowance> = Seen.of(0),
) {
  claim if succeeds { db.campaigns.row(seen.value.id)?.stage is some(:decided(_)) }

  campaign = own_open_campaign(db, tx, seen)
  stated.check_unchanged(access.own_allowance(db, user, seen.value.id), allowance_changed)
  closing.close(edit db, edit tx, seen.value.id, campaign, tx.now)
}

export mutation call_off(edit db: State, edit tx: Tx, id: Text, reason: Reason) {
  claim jobs.Queue.add.calls.size <= 2  // as for a count, however many backers there are

  campaign = access.campaign_to_call_off(db, tx.user_id, tx.role, id)
  _ = schedule.check_open(campaign, tx.now)
  ending = CallOff { at: tx.now, reason, is_by_staff: tx.user_id != campaign.creator_id }
  save_call_off(edit db, edit tx, id, campaign, ending)
}

// Calls off a campaign that's open, and queues its mail.
pub fn save_call_off(edit db: State, edit tx: Tx, id: Str, campaign: Campaign, ending: CallOff) {
  db.campaigns.put(id, Campaign { ..campaign, stage: :called_off(ending) })
  announcements.add(edit tx, id, campaign)
}

fn own_open_campaign(db: State, tx: Tx, seen: Seen<Deadline>) -> Campaign {
  id = seen.value.id
  campaign = access.own_campaign(db, tx.user_id, id)
  seen.check_unchanged(Deadline { id, closes_at: schedule.check_open(campaign, tx.now) })
  campaign
}
