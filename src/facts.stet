// What claims can say about the saved rankings. None of this is built into the server.
import server/private_rows
import ../share/count
import ./state { Campaign, RankingKey, State }

// The key of each of a campaign's rankings, once.
pub spec fn ranking_keys(db: State, id: Str) -> List<RankingKey> {
  claim every key: RankingKey {
    result.has(key) == (key.0 == id and db.rankings.row(key) is not none)
  }

  claim result.strictly_sorted((a, b) => a < b)
  claim result.size == db.rankings.count_under(id)

  db.rankings.all().under(id).keys()
}

// It's empty if there's no such row.
pub spec fn ranking_at(db: State, key: RankingKey) -> List<Size> {
  stored = db.rankings.row(key) else return []
  stored.read(private_rows.read_as(stored.owner))?.ranking else []
}

pub spec fn rankings_of(db: State, id: Str) -> [List<Size>] {
  ranking_keys(db, id).map(key => ranking_at(db, key))
}

// Whether a campaign that was counted between these two states has what `count.decide` gives for
// its own minimums and all of its rankings. So every claim of `decide` is true of what's saved.
pub spec fn saves_the_count(before: State, after: State, id: Str) -> Bool {
  if before.campaigns.row(id)?.stage is some(:decided(_)) { return true }
  some(Campaign { offer, stage: :decided(decision), .. }) = after.campaigns.row(id) else return true
  rankings = rankings_of(after, id)
  counted = count.decide(offer.versions.map(version => version.minimum), rankings)
  decision.outcome.order == counted.order
    and (rankings.size < count.backers_to_show_rounds or decision.outcome.rounds == counted.rounds)
}
