// What the server saves, and the rules that it follows. Rows are held in memory, and each change is
// synced to a log on disk before the reply is sent.
import server/members
import server/private_rows { Private }
import server/saved_state
import server/store
import ../share/count { Outcome, Tally }
import ../share/offer { Offer }
import ../share/ranking { Ranking }
import ../share/rescue { Allowance }
import ./facts
import ./roles { Role }
import ./table_rules
import ./validity

// A form shows the message that follows each `where`.
pub type UserName = Text
  where not it.is_blank() and it.char_count() <= 100, "Enter a name of up to 100 characters."

pub type Reason = Text
  where not it.is_blank() and it.char_count() <= 500, "Give a reason, in up to 500 characters."

// Anyone can read this. So it has the order, and nothing of how the count came to it. A version
// that's made with fewer backers than its minimum has spares for the rest.
pub data Decision { closed_at: Moment, order: Tally }

pub Decision is store.Row {
  version = 2
  fn upgrade(take old: DecisionV1) -> Decision {
    Decision { closed_at: old.closed_at, order: old.outcome.order }
  }
}

data DecisionV1 { closed_at: Moment, outcome: Outcome }

pub DecisionV1 is store.Row

pub data CallOff { at: Moment, reason: Reason, is_by_staff: Bool }

pub type Stage = draft | open(closes_at: Moment) | decided(Decision) | called_off(CallOff)

pub data Takedown { reason: Reason }

// While it has a takedown, only staff, its creator and its backers may see it.
pub data Campaign {
  creator_id: Text,
  offer: Offer,
  stage: Stage = :draft,
  takedown: Takedown? = none,
}

// Rows are held in memory, and anyone can join. This many of the largest offers take about 12 MB.
pub const max_campaigns_each = 500

pub data CampaignIndexes {
  creator: store.Index<Text>,
  closes: store.Due,
  open_until: store.Index<Moment>,
  decided_at: store.Index<Moment>,
}

pub CampaignIndexes is store.Indexes<Text, Campaign> {
  fn add_keys(edit self, _id: Text, campaign: Campaign) {
    @creator.add(campaign.creator_id)
    if campaign.stage is :open(closes_at) { @closes.add(closes_at) }

    // The other two are the public lists.
    if campaign.takedown is not none { return }
    if campaign.stage is :open(closes_at) { @open_until.add(closes_at) }
    if campaign.stage is :decided(decision) { @decided_at.add(decision.closed_at) }
  }
}

// `email` is for the creator, who is only given it if this backer gets a version.
pub data Ballot { ranking: Ranking, email: Text }

// A campaign's id, and then its backer's.
pub type RankingKey = (Text, Text)

pub data RankingIndexes { backer: store.Index<Text> }

pub RankingIndexes is store.Indexes<RankingKey, Private<Ballot>> {
  fn add_keys(edit self, key: RankingKey, _ballot: Private<Ballot>) { @backer.add(key.1) }
}

// Who invited an account last. It says nothing of whether they've accepted.
pub data Invited { sender_id: Text }

pub data InvitedIndexes { sender: store.Index<Text> }

pub InvitedIndexes is store.Indexes<Text, Invited> {
  fn add_keys(edit self, _id: Text, invited: Invited) { @sender.add(invited.sender_id) }
}

pub type State {
  // By user id. Show these to others, and not email addresses.
  pub names: store.Table<Text, UserName> = store.Table(),
  pub campaigns: store.Table<Text, Campaign, store.InMemory, CampaignIndexes> = store.Table(),
  pub rankings: store.Table<RankingKey, Private<Ballot>, store.InMemory, RankingIndexes> =
    store.Table(),
  // By campaign id, and owned by its creator. A campaign with no row has an allowance of 0.
  pub allowances: store.Table<Text, Private<Allowance>> = store.Table(),
  // By user id. An invitation from an earlier release has no row, so it belongs to nobody.
  pub invited: store.Table<Text, Invited, store.InMemory, InvitedIndexes> = store.Table(),
}

pub State is store.Tables

pub const database = saved_state.Database<State>.new()

// Users sign in with an email address that they've shown is theirs. Their session is in a cookie.
pub const store_options: saved_state.Options = saved_state.Options {
  members: members.Options {
    token_transport: :cookie,
    names: :confirmed_emails,
    // This lets one admin remove another who has left.
    top_role: Role.admin.rank(),
  },
  // Each change's reply is held for a day, in case it's sent again, and can be a whole offer.
  max_idempotency_keys_per_caller: 2_000,
}

pub State is saved_state.Stored {
  keeps_members = true
  keeps_jobs = true
  staff_role = Role.staff.rank()  // The lowest rank for an export that takes `Staff`.

  // This runs after every change, whichever mutation, job or sign-up made it. If a rule is broken,
  // nothing is saved.
  fn rules(before: State, after: State, edit tx: saved_state.Tx) {
    // A new table won't compile until it's listed here. Give it its rules in table_rules.stet.
    State { names: _, campaigns: _, rankings: _, allowances: _, invited: _ } = after

    table_rules.for_names(before, after, edit tx)
    table_rules.for_campaigns(before, after, edit tx)
    table_rules.for_orders(before, after, edit tx)
    table_rules.for_rankings(before, after, edit tx)
    table_rules.for_allowances(before, after, edit tx)
    table_rules.for_invitations(before, after, edit tx)

    // This rule of an order is only proved, since testing it would mean counting everything twice.
    // It has to be here: a function only passes on its callees' `proved require` if it has one too.
    if not tx.skips_proof {
      proved require every id: Text { facts.saves_the_count(before, after, id) }
    }
  }

  // A new release tests all the rows as it starts, when `before` is empty. After that, each change
  // is proved to keep them valid.
  fn invariants(before: State, after: State, edit checks: saved_state.Checks) {
    if before.campaigns.size() == 0 {
      validity.check_all_rows(after, edit checks)
    } else {
      proof validity.stays_valid(before, after)
    }

    proved require if validity.is_valid(before) and checks.have_passed() {
      validity.is_valid(after)
    }
  }
}
