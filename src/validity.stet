// What's true of the saved rows at all times. `State.invariants` makes sure of it.
import server/saved_state
import ../share/count
import ./facts { allowance_in, allowance_of, ballots_in, rankings_in, rankings_of }
import ./row_rules
import ./state { Campaign, RankingKey, State }

// Claims about replies rest on this.
pub spec fn is_valid(db: State) -> Bool {
  (every id: Text {
    if db.campaigns.row(id) is some(campaign) {
      is_sound(campaign, rankings_in(db, id), allowance_in(db, id))
    }
  })
    and (every key: RankingKey {
      if db.rankings.row(key) is some(stored) { stored.owner == key.1 }
    })
}

// The order says who gets which by a version's name, so no two may be the same.
pub spec fn is_sound(campaign: Campaign, rankings: [List<Size>], allowance: Int) -> Bool {
  opaque
  versions = campaign.offer.versions
  if not versions.all_distinct(version => version.name) { return false }
  :decided(decision) = campaign.stage else return true
  order = decision.order
  count.is_right(order, versions.size, rankings)
    and (every made in order.standing { order.backers[made] > 0 })
    and order.standing.sum(made => max(0, versions[made].minimum - order.backers[made]))
      <= allowance
}

pub proof fn new_state_is_valid() { claim is_valid(State {}) }

// All that a change has to show. It needn't say anything about the rows that it leaves alone.
pub spec fn changed_rows_pass(before: State, after: State) -> Bool {
  (every id: Text {
    if after.campaigns.row(id) is some(campaign) and before.campaigns.row(id) != campaign {
      is_sound(campaign, rankings_in(after, id), allowance_in(after, id))
    }
  })
    and (every key: RankingKey {
      if after.rankings.row(key) != before.rankings.row(key) {
        before.campaigns.row(key.0)?.stage is not some(:decided(_))
          and (after.rankings.row(key) is none or after.rankings.row(key)?.owner == key.1)
      }
    })
    and (every id: Text {
      if after.allowances.row(id) != before.allowances.row(id) {
        before.campaigns.row(id)?.stage is not some(:decided(_))
      }
    })
}

pub proof fn stays_valid(before: State, after: State) {
  claim if is_valid(before) and changed_rows_pass(before, after) { is_valid(after) }

  if not changed_rows_pass(before, after) { return }
  prove every id: Text {
    if before.campaigns.row(id)?.stage is some(:decided(_)) {
      identical(ballots_in(before, id), ballots_in(after, id))
    }
  } by {
    same_members_sorted(ballots_in(before, id), ballots_in(after, id), (a, b) => a.0 < b.0)
  }
}

// The test that a release makes as it starts.
pub fn check_all_rows(db: State, edit checks: saved_state.Checks) {
  claim if checks.have_passed() { is_valid(db) }

  checks.guard_rule("each order matches its campaign's rankings", all_rows_pass(db))
}

pub fn all_rows_pass(db: State) -> Bool {
  claim if result { is_valid(db) }

  if db.rankings.all().to_list().any(((key, stored)) => stored.owner != key.1) { return false }
  ids = db.campaigns.all().keys()
  for done, id in ids {
    invariant every earlier in ids[..done] {
      db.campaigns.row(earlier) is some(saved)
        and is_sound(saved, rankings_in(db, earlier), allowance_in(db, earlier))
    }

    campaign = db.campaigns.get(id) else never
    if not passes_every_test(campaign, rankings_of(db, id), allowance_of(db, id)) { return false }
  }

  true
}

fn passes_every_test(campaign: Campaign, rankings: [List<Size>], allowance: Int) -> Bool {
  claim result == is_sound(campaign, rankings, allowance)

  offer = campaign.offer
  if not row_rules.names_differ(offer) { return false }
  :decided(decision) = campaign.stage else return true
  row_rules.meets_minimums(offer, decision.order, allowance)
    and row_rules.has_a_unit_for_each(decision.order, offer.versions.size, rankings)
}
