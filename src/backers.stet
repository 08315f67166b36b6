// The walks through a campaign's backers. They go in the order of the backers' ids.
import ./facts
import ./state { State }

pub const batch_size = 200

pub fn ids_of(db: State, id: Str) -> List<Text> {
  claim result == facts.backer_ids_in(db, id)

  proof facts.walk_finds_each_ballot(db, id)
  db.rankings.all().under(id).keys().map(key => copy key.1)
}

// The ids of the next backers. Pass "" at first and then the last id, until there are none.
// Rankings can't change once a campaign has ended, so then no backer is missed or repeated between
// batches.
pub fn batch_after(db: State, id: Str, after: Str) -> List<Text> {
  db.rankings.all().under(id).after((id, after)).limit(batch_size).keys().map(key => copy key.1)
}
