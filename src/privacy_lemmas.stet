// What privacy.stet's proofs need to know about two states that differ in one ballot. These are
// ordinary code, so that their proofs can take it that the walks return. Nothing runs them.
import extra/data_table { Query }
import server/backend { User }
import server/members { Member }
import ../share/offer { Offer }
import ./access
import ./backers
import ./discards { rankings_to_discard }
import ./facts
import ./recipients
import ./secrets { Secret, changes_award, with_ballot }
import ./state { Ballot, RankingKey, State }

// ## Walks

spec fn has_same_keys(db: State, changed: State) -> Bool {
  every key: RankingKey {
    (db.rankings.row(key) is none) == (changed.rankings.row(key) is none)
  }
}

// Each walk through the rankings finds the same keys in both. `id` is a campaign's or a backer's.
pub fn compare_walks(db: State, changed: State, id: Text) {
  claim if has_same_keys(db, changed) {
    identical(db.rankings.all().under(id).keys(), changed.rankings.all().under(id).keys())
      and identical(
        db.rankings.all_with_key(it => it.backer, id).reversed().keys(),
        changed.rankings.all_with_key(it => it.backer, id).reversed().keys(),
      )
  }

  (keys, new_keys) = (db.rankings.all().under(id).keys(), changed.rankings.all().under(id).keys())
  backed = db.rankings.all_with_key(it => it.backer, id).reversed().keys()
  new_backed = changed.rankings.all_with_key(it => it.backer, id).reversed().keys()
  proof {
    if has_same_keys(db, changed) {
      same_members_sorted(keys, new_keys, (a, b) => a.1 < b.1)
      same_members_sorted(backed, new_backed, (a, b) => a.0 > b.0)
    }
  }
}

// The same rankings would be discarded in both.
pub fn compare_discards(
  db: State,
  key: RankingKey,
  other: Ballot,
  staff_id: Text,
  rank: Int,
  id: Text,
  account: Member?,
  now: Moment,
) {
  claim if rankings_to_discard(db, staff_id, rank, id, account, now) returns keys
      and rankings_to_discard(
        with_ballot(db, key, other),
        staff_id,
        rank,
        id,
        account,
        now,
      ) returns new_keys {
    identical(keys, new_keys)
  }

  changed = with_ballot(db, key, other)
  first = rankings_to_discard(db, staff_id, rank, id, account, now) catch _ { return }
  second = rankings_to_discard(changed, staff_id, rank, id, account, now) catch _ { return }
  proof same_members_sorted(first, second, (a, b) => a.0 < b.0)
}

// ## A creator's list of backers

pub fn compare_pages(
  db: State,
  key: RankingKey,
  other: Ballot,
  user: User,
  id: Text,
  query: Query,
) {
  claim if not Secret.ranking(key, other).shows_in_list_of(db, user.id)
      and recipients.page(user, db, id, query) returns was
      and recipients.page(user, with_ballot(db, key, other), id, query) returns now {
    identical(was, now)
  }

  changed = with_ballot(db, key, other)
  proof { unfold recipients.page }
  compare_awards(db, key, other, id)
  if db.campaigns.get(id) is some(campaign) {
    compare_walks(db, changed, id)
    proof facts.walk_finds_each_ballot(db, id)
    proof facts.walk_finds_each_ballot(changed, id)
    backer_ids = backers.ids_of(db, id)
    new_ids = backers.ids_of(changed, id)
    prove identical(backer_ids, new_ids)
    compare_matches(db, changed, id, campaign.offer, backer_ids, query)
    found = recipients.matches(db, id, campaign.offer, backer_ids, query)
    shown = query.page_of(recipients.ids_in_order(found, query.order("name")))
    compare_recipients(db, changed, user.id, id, shown.rows)
  }
}

spec fn keeps_awards(db: State, changed: State, id: Str) -> Bool {
  identical(changed.campaigns, db.campaigns)
    and identical(changed.names, db.names)
    and (every backer_id: Text {
      if access.award_of(db, id, backer_id) returns was
          and access.award_of(changed, id, backer_id) returns now {
        identical(was, now)
      }
    })
}

pub fn compare_awards(db: State, key: RankingKey, other: Ballot, id: Text) {
  claim if key.0 != id or not changes_award(db, key, other) {
    keeps_awards(db, with_ballot(db, key, other), id)
  }

  changed = with_ballot(db, key, other)
  prove every found: RankingKey {
    found == key or identical(changed.rankings.row(found), db.rankings.row(found))
  }

  prove if db.rankings.row(key) is some(was) {
    changed.rankings.row(key) is some(now)
      and now.owner == was.owner
      and facts.ranking_in(now) == other.ranking
      and facts.email_in(now) == other.email
  }
}

pub fn compare_recipients(
  db: State,
  changed: State,
  user_id: Text,
  id: Text,
  backer_ids: List<Text>,
) {
  claim if keeps_awards(db, changed, id)
      and recipients.among(db, user_id, id, backer_ids) returns was
      and recipients.among(changed, user_id, id, backer_ids) returns now {
    identical(was, now)
  }

  proof { unfold recipients.among }
  first = recipients.among(db, user_id, id, backer_ids) catch _ { return }
  second = recipients.among(changed, user_id, id, backer_ids) catch _ { return }
  prove if keeps_awards(db, changed, id) { identical(first, second) }
}

fn compare_matches(
  db: State,
  changed: State,
  id: Text,
  offer: Offer,
  backer_ids: List<Text>,
  query: Query,
) {
  claim if keeps_awards(db, changed, id) {
    identical(
      recipients.matches(db, id, offer, backer_ids, query),
      recipients.matches(changed, id, offer, backer_ids, query),
    )
  }

  proof { unfold recipients.matches }
  first = recipients.matches(db, id, offer, backer_ids, query)
  second = recipients.matches(changed, id, offer, backer_ids, query)
  prove if keeps_awards(db, changed, id) { identical(first, second) }
}
