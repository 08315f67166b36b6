// Staff take a launched campaign down, and put it back. access.stet says who still sees it.
import calls { Seen }
import server/backend { Staff, Tx }
import server/jobs
import ./access
import ./facts
import ./running { Reason }
import ./schedule
import ./state { CallOff, Campaign, State, Takedown }

export mutation take_down(_: Staff, edit db: State, edit tx: Tx, id: Text, reason: Reason) {
  // Nothing that a creator does puts their campaign out of reach.
  claim succeeds
    == ((old db).campaigns.row(id) is some(was)
      and was.stage is not :draft
      and was.takedown is none)

  // One that's open is called off. Any other keeps its stage, and so its order or its coming count.
  claim if succeeds and (old db).campaigns.row(id) is some(was) {
    db.campaigns.row(id) is some(saved)
      and saved.takedown?.reason == reason
      and (if facts.takes_rankings(was, old tx.now) {
        saved.stage is :called_off(ending) and ending.reason == reason and ending.is_by_staff
      } else {
        saved.stage == was.stage
      })
  }

  claim db.campaigns.differs_only_at(old db.campaigns, id)
    and identical(db.rankings, old db.rankings)
  claim jobs.Queue.add.calls.size <= 2

  var campaign = access.visible_campaign(db, tx.user_id, tx.role, id)
  if campaign.stage is :draft { fail calls.forbidden("This campaign hasn't been launched.") }
  if campaign.takedown is not none {
    fail calls.forbidden("This campaign has already been taken down.")
  }

  campaign.takedown = Takedown { reason }
  if schedule.is_open(campaign, tx.now) {
    ending = CallOff { at: tx.now, reason, is_by_staff: true }
    running.save_call_off(edit db, edit tx, id, campaign, ending)
  } else {
    db.campaigns.put(id, campaign)
  }
}

export mutation put_back(_: Staff, edit db: State, edit tx: Tx, id: Text, seen: Seen<Takedown>) {
  claim if succeeds {
    (old db).campaigns.row(id) is some(was)
      and db.campaigns.row(id) == Campaign { ..was, takedown: none }
  }

  claim db.campaigns.differs_only_at(old db.campaigns, id)
    and identical(db.rankings, old db.rankings)
  claim jobs.Queue.add never called

  campaign = access.visible_campaign(db, tx.user_id, tx.role, id)
  takedown = campaign.takedown else fail calls.forbidden("This campaign isn't taken down.")
  seen.check_unchanged(takedown)
  db.campaigns.put(id, Campaign { ..campaign, takedown: none })
}
