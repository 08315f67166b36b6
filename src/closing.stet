// Counts a campaign, when its closing time comes or its creator closes it early.
import server/backend { Tx }
import server/jobs
import server/private_rows
import ../share/rescue
import ./announcements
import ./facts
import ./row_rules
import ./state { Campaign, Decision, State, database }

// Runs until the server stops.
pub fn count_when_due() {
  jobs.when_due(database, db => db.campaigns.times(it => it.closes), count_due)
}

fn count_due(edit db: State, edit tx: Tx, id: Str) {
  // The rules would all hold if nothing were ever counted.
  claim if (old db).campaigns.row(id)?.stage is some(:open(closes_at)) and closes_at <= old tx.now {
    db.campaigns.row(id)?.stage is some(:decided(decision)) and decision.closed_at == closes_at
  }

  campaign = db.campaigns.get(id) else return
  if campaign.stage is :open(closes_at) and closes_at <= tx.now {
    close(edit db, edit tx, id, campaign, closes_at)
  }
}

pub fn close(edit db: State, edit tx: Tx, id: Str, campaign: Campaign, closed_at: Moment) {
  claim db.campaigns.row(id)?.stage is some(:decided(decision)) and decision.closed_at == closed_at

  // The store limits a change, so a campaign could never end if this grew with its backers.
  claim jobs.Queue.add.calls.size <= 2

  rankings = db.rankings.all().under(id).keys().map(key => {
    stored = db.rankings.get(key) else never
    stored.read(private_rows.read_as(stored.owner))?.ranking else never
  })

  saved = db.allowances.get(id)
  allowance = saved.map(it => it.read(private_rows.read_as(it.owner)) else never) else 0
  order = rescue.final_order(campaign.offer.minimums(), rankings, allowance)
  proof facts.walk_finds_each_ballot(db, id)
  prove identical(rankings, facts.rankings_in(db, id))
  prove row_rules.makes_first_choices(campaign.offer, order, rankings)
  db.campaigns.put(id, Campaign { ..campaign, stage: :decided(Decision { closed_at, order }) })
  announcements.add(edit tx, id, campaign)
}
