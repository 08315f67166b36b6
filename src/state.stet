// What the server saves, and the rules that it follows. Rows are held in memory, and each change is
// synced to a log on disk before the reply is sent.
import server/members
import server/private_rows { Private }
import server/saved_state
import server/store
import ../share/count { Outcome, Tally }
import ../share/offer { Offer }
import ../share/ranking { Ranking }
import ../share/rescue { Allowance }
import ./facts
import ./roles { Role }
import ./row_rules
import ./validity

// A form shows the message that follows each `where`.
pub type UserName = Text
  where not it.is_blank() and it.char_count() <= 100, "Enter a name of up to 100 characters."

pub type Reason = Text
  where not it.is_blank() and it.char_count() <= 500, "Give a reason, in up to 500 characters."

// Anyone can read this. So it has the order, and nothing of how the count came to it. A version
// that's made with fewer backers than its minimum has spares for the rest.
pub data Decision { closed_at: Moment, order: Tally }

pub Decision is store.Row {
  version = 2
  fn upgrade(take old: DecisionV1) -> Decision {
    Decision { closed_at: old.closed_at, order: old.outcome.order }
  }
}

data DecisionV1 { closed_at: Moment, outcome: Outcome }

pub DecisionV1 is store.Row

pub data CallOff { at: Moment, reason: Reason, is_by_staff: Bool }

pub type Stage = draft | open(closes_at: Moment) | decided(Decision) | called_off(CallOff)

pub data Takedown { reason: Reason }

// While it has a takedown, only staff, its creator and its backers may see it.
pub data Campaign {
  creator_id: Text,
  offer: Offer,
  stage: Stage = :draft,
  takedown: Takedown? = none,
}

// Rows are held in memory, and anyone can join. This many of the largest offers take about 12 MB.
pub const max_campaigns_each = 500

pub data CampaignIndexes {
  creator: store.Index<Text>,
  closes: store.Due,
  open_until: store.Index<Moment>,
  decided_at: store.Index<Moment>,
}

pub CampaignIndexes is store.Indexes<Text, Campaign> {
  fn add_keys(edit self, _id: Text, campaign: Campaign) {
    @creator.add(campaign.creator_id)
    if campaign.stage is :open(closes_at) { @closes.add(closes_at) }

    // The other two are the public lists.
    if campaign.takedown is not none { return }
    if campaign.stage is :open(closes_at) { @open_until.add(closes_at) }
    if campaign.stage is :decided(decision) { @decided_at.add(decision.closed_at) }
  }
}

// `email` is for the creator, who is only given it if this backer gets a version.
pub data Ballot { ranking: Ranking, email: Text }

// A campaign's id, and then its backer's.
pub type RankingKey = (Text, Text)

pub data RankingIndexes { backer: store.Index<Text> }

pub RankingIndexes is store.Indexes<RankingKey, Private<Ballot>> {
  fn add_keys(edit self, key: RankingKey, _ballot: Private<Ballot>) { @backer.add(key.1) }
}

// Who invited an account last. It says nothing of whether they've accepted.
pub data Invited { sender_id: Text }

pub data InvitedIndexes { sender: store.Index<Text> }

pub InvitedIndexes is store.Indexes<Text, Invited> {
  fn add_keys(edit self, _id: Text, invited: Invited) { @sender.add(invited.sender_id) }
}

pub type State {
  // By user id. Show these to others, and not email addresses.
  pub names: store.Table<Text, UserName> = store.Table(),
  pub campaigns: store.Table<Text, Campaign, store.InMemory, CampaignIndexes> = store.Table(),
  pub rankings: store.Table<RankingKey, Private<Ballot>, store.InMemory, RankingIndexes> =
    store.Table(),
  // By campaign id, and owned by its creator. A campaign with no row has an allowance of 0.
  pub allowances: store.Table<Text, Private<Allowance>> = store.Table(),
  // By user id. An invitation from an earlier release has no row, so it belongs to nobody.
  pub invited: store.Table<Text, Invited, store.InMemory, InvitedIndexes> = store.Table(),
}

pub State is store.Tables

pub const database = saved_state.Database<State>.new()

// Users sign in with an email address that they've shown is theirs. Their session is in a cookie.
pub const store_options: saved_state.Options = saved_state.Options {
  members: members.Options {
    token_transport: :cookie,
    names: :confirmed_emails,
    // This lets one admin remove another who has left.
    top_role: Role.admin.rank(),
  },
  // Each change's reply is held for a day, in case it's sent again, and can be a whole offer.
  max_idempotency_keys_per_caller: 2_000,
}

pub State is saved_state.Stored {
  keeps_members = true
  keeps_jobs = true
  staff_role = Role.staff.rank()  // The lowest rank for an export that takes `Staff`.

  // This runs after every change, whichever mutation, job or sign-up made it. If a rule is broken,
  // nothing is saved.
  fn rules(before: State, after: State, edit tx: saved_state.Tx) {
    // A new table won't compile until it's listed here. Give it a rule, or write `name: _`.
    State { names, campaigns, rankings, allowances, invited } = after

    only_own_name = names.all_changes(before.names, (member_id, _, _) => member_id == tx.user_id)
    tx.guard_rule(
      "only staff can set someone else's name",
      only_own_name or tx.role >= Role.staff.rank(),
    )

    by_sender = invited.all_changes(before.invited, (_, _, saved) => {
      tx.role >= Role.staff.rank() and (saved is none or saved?.sender_id == tx.user_id)
    })

    kept_senders = tx.keeps_rule("an invitation belongs to the staff who sent it", by_sender)
    proved require kept_senders

    by_right = campaigns.all_changes(before.campaigns, (_, was, is_now) => {
      row_rules.is_creators_change(was, is_now, tx.user_id)
        or row_rules.is_due_count(was, is_now, tx.now)
        or (tx.role >= Role.staff.rank() and row_rules.is_staffs_change(was, is_now))
    })

    kept_rights = tx.keeps_rule(
      "only its creator can change a campaign, though staff can call it off or take it down",
      by_right,
    )
    proved require kept_rights

    by_staff = campaigns.all_changes(before.campaigns, (_, was, is_now) => {
      campaign = is_now else return true
      if campaign.takedown == was?.takedown { return true }
      tx.role >= Role.staff.rank()
        and (campaign.takedown is none or row_rules.has_stopped(campaign.stage, tx.now))
    })

    kept_takedowns =
      tx.keeps_rule("only staff can take a campaign down, which stops it, or put it back", by_staff)
    proved require kept_takedowns

    within_limit = campaigns.all_new_values(
      before.campaigns,
      campaign => campaign.creator_id,
      creator_id => campaigns.count_by(it => it.creator, creator_id) <= max_campaigns_each,
    )

    kept_limit = tx.keeps_rule("nobody adds more than their share of campaigns", within_limit)
    proved require kept_limit

    same_offers = campaigns.all_changes(before.campaigns, (_, was, is_now) => {
      row_rules.keeps_its_offer(was, is_now)
    })

    kept_offers = tx.keeps_rule("what's offered never changes after launch", same_offers)
    proved require kept_offers

    in_order = campaigns.all_changes(before.campaigns, (_, was, is_now) => {
      row_rules.is_next_stage(was?.stage, is_now?.stage, tx.now)
    })

    kept_stages = tx.keeps_rule("a campaign goes through its stages in order", in_order)
    proved require kept_stages

    only_own = rankings.all_changes(before.rankings, (key, _, saved) => {
      if key.1 == tx.user_id { return saved is none or saved?.owner == tx.user_id }
      saved is none and row_rules.may_discard(tx.role, tx.members.get(key.1))
    })

    kept_owners = tx.keeps_rule(
      "only its backer can change a ranking, though staff can discard a disabled account's",
      only_own,
    )
    proved require kept_owners

    in_time = rankings.all_changes(before.rankings, (key, _, saved) => {
      campaign = campaigns.get(key.0)
      row_rules.takes_rankings(campaign, tx.now)
        and (saved is none or campaign?.creator_id != key.1)
    })

    kept_locks = tx.keeps_rule("rankings lock at closing, and a creator has none", in_time)
    proved require kept_locks

    on_offer = rankings.all_changes(before.rankings, (key, _, saved) => {
      stored = saved else return true
      ballot = stored.read(private_rows.read_as(stored.owner)) else return false
      row_rules.lists_only_its_versions(campaigns.get(key.0), ballot.ranking)
    })

    kept_choices = tx.keeps_rule("a ranking only lists its campaign's versions", on_offer)
    proved require kept_choices

    by_creator = allowances.all_changes(before.allowances, (id, _, saved) => {
      before.campaigns.get(id)?.creator_id == tx.user_id
        and (saved is none or saved?.owner == tx.user_id)
    })

    kept_payers = tx.keeps_rule("only its creator can change an allowance", by_creator)
    proved require kept_payers

    unlocked = allowances.all_changes(before.allowances, (id, _, _) => {
      before.campaigns.get(id) is some(was) and not row_rules.has_stopped(was.stage, tx.now)
    })

    kept_allowances = tx.keeps_rule("an allowance locks at closing, and on a call-off", unlocked)
    proved require kept_allowances

    // These three test an order as it's saved. A takedown leaves it alone, and mustn't have to read
    // every ranking again.
    big_enough = campaigns.all_changes(before.campaigns, (id, was, campaign) => {
      was?.stage == campaign?.stage
        or row_rules.meets_minimums(campaign, facts.allowance_of(after, id))
    })

    kept_minimums = tx.keeps_rule(
      "every version ordered has a backer, and the allowance covers what it's short by",
      big_enough,
    )
    proved require kept_minimums

    adds_up = campaigns.all_changes(before.campaigns, (id, was, campaign) => {
      if was?.stage == campaign?.stage { return true }
      some(Campaign { offer, stage: :decided(decision), .. }) = campaign else return true
      saved = facts.rankings_of(after, id)
      row_rules.has_a_unit_for_each(decision.order, offer.versions.size, saved)
    })

    kept_units = tx.keeps_rule("the order has one unit for each backer who gets a version", adds_up)
    proved require kept_units

    most_wanted = campaigns.all_changes(before.campaigns, (id, was, campaign) => {
      if was?.stage == campaign?.stage { return true }
      some(Campaign { offer, stage: :decided(decision), .. }) = campaign else return true
      row_rules.makes_first_choices(offer, decision.order, facts.rankings_of(after, id))
    })

    kept_wishes = tx.keeps_rule("the first choice of enough backers is made", most_wanted)
    proved require kept_wishes

    // This one is only proved, since testing it would mean counting everything twice.
    if not tx.skips_proof {
      proved require every id: Text { facts.saves_the_count(before, after, id) }
    }
  }

  // A new release tests all the rows as it starts, when `before` is empty. After that, each change
  // is proved to keep them valid.
  fn invariants(before: State, after: State, edit checks: saved_state.Checks) {
    if before.campaigns.size() == 0 {
      validity.check_all_rows(after, edit checks)
    } else {
      proof validity.stays_valid(before, after)
    }

    proved require if validity.is_valid(before) and checks.have_passed() {
      validity.is_valid(after)
    }
  }
}
