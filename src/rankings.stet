// A backer's own ranking. Each call names the ranking that the backer was looking at, which is
// empty if they had none, so that one device can't undo another unawares.
import calls { Seen }
import server/backend { Now, Tx, User }
import server/private_rows { Private }
import ../share/ranking { Ranking }
import ./access
import ./campaigns { Listing }
import ./facts
import ./schedule
import ./state { Ballot, Campaign, State }

const changed_elsewhere = "You've changed your ranking somewhere else. Check it, and try again."

// It's empty for a visitor, and for someone who isn't backing this campaign.
export query mine(user: User?, db: State, id: Text) -> List<Size> by anyone {
  backer = user else return []
  access.own_ranking(db, backer, id)
}

pub data Backed { listing: Listing, ranking: List<Size> }

// The campaigns that the user is backing, newest first.
export query backed(user: User, db: State, now: Now) -> List<Backed> {
  claim if succeeds {
    every shown in result { db.rankings.row((shown.listing.id, user.id)) is not none }
  }

  keys = db.rankings.all_with_key(it => it.backer, user.id).reversed().keys()
  found = keys.map(((id, _)) => (copy id, access.visible_campaign(db, user.id, user.role, id)))
  found.map(((id, campaign)) => Backed {
    listing: campaigns.listing(db, id, campaign, now),
    ranking: access.own_ranking(db, user, id),
  })
}

export mutation save(
  user: User,
  edit db: State,
  edit tx: Tx,
  id: Text,
  seen: Seen<List<Size>>,
  ranking: Ranking,
) {
  // The count only honors a backer's choices if they're saved as they were sent.
  claim if succeeds {
    db.rankings.row((id, old tx.user_id)) is some(saved) and facts.ranking_in(saved) == ranking
  }

  claim if succeeds {
    db.rankings.differs_only_at(old db.rankings, (id, old tx.user_id))
  }

  // A creator is given this address, so it has to be the backer's own.
  claim if succeeds {
    db.rankings.row((id, old tx.user_id)) is some(saved)
      and facts.email_in(saved) == (old tx).members.get(old tx.user_id)?.name
  }

  // This is the one change that's handed a ranking, so it mustn't leave a copy in a public row.
  claim identical(db.campaigns, old db.campaigns) and identical(db.names, old db.names)

  campaign = access.campaign_to_back(db, tx.user_id, tx.role, id)
  check_can_rank(campaign, ranking, tx.now)
  seen.check_unchanged(access.own_ranking(db, user, id), changed_elsewhere)
  email = tx.members.get(tx.user_id)?.name else fail calls.refusal(:signed_out)
  db.rankings.put((id, tx.user_id), Private(tx.user_id, Ballot { ranking, email }))
}

export mutation withdraw(
  user: User,
  edit db: State,
  edit tx: Tx,
  id: Text,
  seen: Seen<List<Size>>,
) {
  claim if succeeds { db.rankings.row((id, old tx.user_id)) is none }
  claim if succeeds {
    db.rankings.differs_only_at(old db.rankings, (id, old tx.user_id))
  }

  _ = schedule.check_open(access.campaign_to_back(db, tx.user_id, tx.role, id), tx.now)
  seen.check_unchanged(access.own_ranking(db, user, id), changed_elsewhere)
  db.rankings.remove((id, tx.user_id))
}

// The rules would all hold if every ranking were refused, so this claims exactly when one passes.
fn check_can_rank(campaign: Campaign, ranking: Ranking, now: Moment) {
  claim succeeds
    == (campaign.stage is :open(closes_at)
      and now < closes_at
      and (every version in ranking { version < campaign.offer.versions.size }))

  _ = schedule.check_open(campaign, now)
  if ranking.any(version => version >= campaign.offer.versions.size) {
    fail calls.invalid("That isn't one of this campaign's versions.")
  }
}
