// The rules that `State.rules` asks of each table. row_rules.stet has the longer tests of one row.
// A rule that's given to `keeps_rule` is tested at each change, and its `proved require` has it
// proved of every mutation and job as well.
import server/private_rows
import server/saved_state { Tx }
import ../share/count { Tally }
import ../share/offer { Offer }
import ./facts
import ./roles { Role }
import ./row_rules
import ./state { Campaign, State, max_campaigns_each }

pub fn for_names(before: State, after: State, edit tx: Tx) {
  is_own_name = after.names.all_changes(before.names, (member_id, _, _) => member_id == tx.user_id)
  tx.guard_rule(
    "only staff can set someone else's name",
    is_own_name or tx.role >= Role.staff.rank(),
  )
}

pub fn for_campaigns(before: State, after: State, edit tx: Tx) {
  may_change_it = tx.keeps_rule(
    "only its creator can change a campaign, though staff can call it off or take it down",
    after.campaigns.all_changes(before.campaigns, (_, was, is_now) => {
      row_rules.is_creators_change(was, is_now, tx.user_id)
        or row_rules.is_due_count(was, is_now, tx.now)
        or (tx.role >= Role.staff.rank() and row_rules.is_staffs_change(was, is_now))
    }),
  )
  proved require may_change_it

  takedown_is_by_staff = tx.keeps_rule(
    "only staff can take a campaign down, which stops it, or put it back",
    after.campaigns.all_changes(before.campaigns, (_, was, is_now) => {
      campaign = is_now else return true
      if campaign.takedown == was?.takedown { return true }
      tx.role >= Role.staff.rank()
        and (campaign.takedown is none or row_rules.has_stopped(campaign.stage, tx.now))
    }),
  )
  proved require takedown_is_by_staff

  is_within_limit = tx.keeps_rule(
    "nobody adds more than their share of campaigns",
    after.campaigns.all_new_values(
      before.campaigns,
      campaign => campaign.creator_id,
      creator_id => after.campaigns.count_by(it => it.creator, creator_id) <= max_campaigns_each,
    ),
  )
  proved require is_within_limit

  offer_is_unchanged = tx.keeps_rule(
    "what's offered never changes after launch",
    after.campaigns.all_changes(before.campaigns, (_, was, is_now) => {
      row_rules.keeps_its_offer(was, is_now)
    }),
  )
  proved require offer_is_unchanged

  stages_are_in_order = tx.keeps_rule(
    "a campaign goes through its stages in order",
    after.campaigns.all_changes(before.campaigns, (_, was, is_now) => {
      row_rules.is_next_stage(was?.stage, is_now?.stage, tx.now)
    }),
  )
  proved require stages_are_in_order
}

// An order is part of its campaign's row.
pub fn for_orders(before: State, after: State, edit tx: Tx) {
  meets_minimums = tx.keeps_rule(
    "every version ordered has a backer, and the allowance covers what it's short by",
    all_new_orders(before, after, (id, offer, order) => {
      row_rules.meets_minimums(offer, order, facts.allowance_of(after, id))
    }),
  )
  proved require meets_minimums

  has_a_unit_for_each = tx.keeps_rule(
    "the order has one unit for each backer who gets a version",
    all_new_orders(before, after, (id, offer, order) => {
      row_rules.has_a_unit_for_each(order, offer.versions.size, facts.rankings_of(after, id))
    }),
  )
  proved require has_a_unit_for_each

  makes_first_choices = tx.keeps_rule(
    "the first choice of enough backers is made",
    all_new_orders(before, after, (id, offer, order) => {
      row_rules.makes_first_choices(offer, order, facts.rankings_of(after, id))
    }),
  )
  proved require makes_first_choices
}

// Tests an order only as it's saved. A takedown leaves the stage alone, and mustn't have to read
// every ranking again.
fn all_new_orders(before: State, after: State, passes: fn(Str, Offer, Tally) -> Bool) -> Bool {
  after.campaigns.all_changes(before.campaigns, (id, was, is_now) => {
    if was?.stage == is_now?.stage { return true }
    some(Campaign { offer, stage: :decided(decision), .. }) = is_now else return true
    passes(id, offer, decision.order)
  })
}

pub fn for_rankings(before: State, after: State, edit tx: Tx) {
  is_own_or_discarded = tx.keeps_rule(
    "only its backer can change a ranking, though staff can discard a disabled account's",
    after.rankings.all_changes(before.rankings, (key, _, saved) => {
      if key.1 == tx.user_id { return saved is none or saved?.owner == tx.user_id }
      saved is none and row_rules.may_discard(tx.role, tx.members.get(key.1))
    }),
  )
  proved require is_own_or_discarded

  campaign_takes_it = tx.keeps_rule(
    "rankings lock at closing, and a creator has none",
    after.rankings.all_changes(before.rankings, (key, _, saved) => {
      campaign = after.campaigns.get(key.0)
      row_rules.takes_rankings(campaign, tx.now)
        and (saved is none or campaign?.creator_id != key.1)
    }),
  )
  proved require campaign_takes_it

  lists_only_its_versions = tx.keeps_rule(
    "a ranking only lists its campaign's versions",
    after.rankings.all_changes(before.rankings, (key, _, saved) => {
      stored = saved else return true
      ballot = stored.read(private_rows.read_as(stored.owner)) else return false
      row_rules.lists_only_its_versions(after.campaigns.get(key.0), ballot.ranking)
    }),
  )
  proved require lists_only_its_versions
}

pub fn for_allowances(before: State, after: State, edit tx: Tx) {
  is_by_creator = tx.keeps_rule(
    "only its creator can change an allowance",
    after.allowances.all_changes(before.allowances, (id, _, saved) => {
      before.campaigns.get(id)?.creator_id == tx.user_id
        and (saved is none or saved?.owner == tx.user_id)
    }),
  )
  proved require is_by_creator

  is_unlocked = tx.keeps_rule(
    "an allowance locks at closing, and on a call-off",
    after.allowances.all_changes(before.allowances, (id, _, _) => {
      before.campaigns.get(id) is some(was) and not row_rules.has_stopped(was.stage, tx.now)
    }),
  )
  proved require is_unlocked
}

pub fn for_invitations(before: State, after: State, edit tx: Tx) {
  is_by_its_sender = tx.keeps_rule(
    "an invitation belongs to the staff who sent it",
    after.invited.all_changes(before.invited, (_, _, saved) => {
      tx.role >= Role.staff.rank() and (saved is none or saved?.sender_id == tx.user_id)
    }),
  )
  proved require is_by_its_sender
}
