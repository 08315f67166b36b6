// What rules and claims can say about the saved rows. A route that looked inside a ranking or an
// allowance through these would break the claim in main.stet.
import server/private_rows { Private }
import ../share/rescue { Allowance }
import ./state { Ballot, Campaign, RankingKey, State }

// One campaign's rows of the rankings table, in the order of their keys.
pub spec fn ballots_in(db: State, id: Str) -> [(RankingKey, Private<Ballot>)] {
  db.rankings.entries().filter(row => row.0.0 == id)
}

pub spec fn backer_ids_in(db: State, id: Str) -> [Text] { ballots_in(db, id).map(row => row.0.1) }

pub spec fn ranking_in(stored: Private<Ballot>) -> List<Size> {
  stored.read(private_rows.read_as(stored.owner))?.ranking else []
}

pub spec fn email_in(stored: Private<Ballot>) -> Text? {
  stored.read(private_rows.read_as(stored.owner))?.email
}

pub spec fn rankings_in(db: State, id: Str) -> [List<Size>] {
  opaque
  ballots_in(db, id).map(row => ranking_in(row.1))
}

pub spec fn takes_rankings(campaign: Campaign, now: Moment) -> Bool {
  campaign.stage is :open(closes_at) and now < closes_at
}

pub spec fn is_open_in(db: State, id: Str, now: Moment) -> Bool {
  db.campaigns.row(id) is some(campaign) and takes_rankings(campaign, now)
}

// The versions that are being made, which are none until the campaign has been counted.
pub spec fn made_in(db: State, id: Str) -> [Size] {
  if db.campaigns.row(id)?.stage is some(:decided(decision)) { decision.order.standing } else { [] }
}

// Code finds a campaign's rankings by a walk, and claims find them by `ballots_in`.
pub proof fn walk_finds_each_ballot(db: State, id: Str) {
  claim db.rankings.all().under(id).keys() == ballots_in(db, id).map(row => row.0)

  (walked, ballots) = (db.rankings.all().under(id).keys(), ballots_in(db, id))
  keys = ballots.map(row => row.0)
  prove every key: RankingKey {
    walked.has(key) == (key.0 == id and db.rankings.row(key) is not none)
  }

  prove every j in 0..walked.size {
    every i in 0..j { walked[i].1 < walked[j].1 }
  }

  prove every j in 0..keys.size {
    every i in 0..j { keys[i].1 < keys[j].1 }
  }

  same_members_sorted(walked, keys, (a, b) => a.1 < b.1)
}

pub fn rankings_of(db: State, id: Str) -> List<List<Size>> {
  claim identical(result, rankings_in(db, id))

  proof walk_finds_each_ballot(db, id)
  db.rankings.all().under(id).keys().map(key => {
    stored = db.rankings.get(key) else never
    stored.read(private_rows.read_as(stored.owner))?.ranking else never
  })
}

pub spec fn allowance_in(db: State, id: Str) -> Allowance {
  stored = db.allowances.row(id) else return 0
  stored.read(private_rows.read_as(stored.owner)) else 0
}

pub fn allowance_of(db: State, id: Str) -> Allowance {
  claim result == allowance_in(db, id)

  stored = db.allowances.get(id) else return 0
  stored.read(private_rows.read_as(stored.owner)) else never
}

// Whether a campaign that was counted between these two states has what `rescue.final_order` gives
// for its own minimums, all of its rankings and its allowance. So every claim of that function is
// true of what's saved.
pub spec fn saves_the_count(before: State, after: State, id: Str) -> Bool {
  if before.campaigns.row(id)?.stage is some(:decided(_)) { return true }
  some(Campaign { offer, stage: :decided(decision), .. }) = after.campaigns.row(id) else return true
  rankings = rankings_in(after, id)

  // A proof's lists have no limit, so it has to know that the count could be given these.
  if rankings.size > Size.max_items() { return false }
  if any ranking in rankings { ranking.size > Size.max_items() } { return false }

  decision.order == rescue.final_order(offer.minimums(), rankings, allowance_in(after, id))
}
