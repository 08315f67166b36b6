// Who may see and do what. Queries and mutations get their rows from these functions, and don't
// test the user themselves.
import calls
import server/backend { User }
import server/members { Member }
import server/private_rows
import ../share/count
import ../share/offer { Offer }
import ../share/rescue { Allowance }
import ./facts
import ./roles { Role }
import ./state { Campaign, Decision, State }

// ## Campaigns

// What someone is to a campaign.
pub type Part = visitor | member | creator

pub fn part_in(campaign: Campaign, user_id: Text?) -> Part {
  id = user_id else return :visitor
  if id == campaign.creator_id { :creator } else { :member }
}

pub fn is_public(campaign: Campaign) -> Bool {
  campaign.stage is not :draft and campaign.takedown is none
}

// Someone else's draft gets the same answer as a campaign that doesn't exist.
fn known_campaign(db: State, user_id: Text?, id: Str) -> Campaign {
  claim succeeds
    == (db.campaigns.row(id) is some(saved)
      and (saved.stage is not :draft or user_id == saved.creator_id))

  if db.campaigns.get(id) is some(campaign) {
    if campaign.stage is not :draft or user_id == campaign.creator_id { return campaign }
  }

  fail calls.not_found("There's no campaign at this address.")
}

// One that's taken down is only for staff, its creator and its backers. A visitor's rank is none.
pub fn visible_campaign(db: State, user_id: Text?, rank: Int?, id: Str) -> Campaign {
  claim succeeds
    == (db.campaigns.row(id) is some(saved)
      and (user_id == saved.creator_id
        or (saved.stage is not :draft
          and (saved.takedown is none
            or (rank is some(theirs) and theirs >= Role.staff.rank())
            or (user_id is some(backer_id) and db.rankings.row((id, backer_id)) is not none)))))

  campaign = known_campaign(db, user_id, id)
  if campaign.takedown is none or user_id == campaign.creator_id { return campaign }
  if rank is some(theirs) and may_take_down(theirs) { return campaign }
  if user_id is some(backer_id) and db.rankings.has((id, backer_id)) { return campaign }
  fail calls.forbidden("Staff took this campaign down.")
}

pub fn may_take_down(rank: Int) -> Bool { rank >= Role.staff.rank() }

pub fn own_campaign(db: State, user_id: Str, id: Str) -> Campaign {
  claim succeeds == (db.campaigns.row(id)?.creator_id == user_id)
  claim if succeeds {
    result.creator_id == user_id and result == db.campaigns.row(id)
  }

  campaign = known_campaign(db, user_id, id)
  if campaign.creator_id != user_id {
    fail calls.forbidden("Only this campaign's creator can do that.")
  }

  campaign
}

// For the order and its list of backers, which only a campaign's creator is given.
pub fn own_counted_campaign(db: State, user_id: Str, id: Str) -> (Offer, Decision) {
  campaign = own_campaign(db, user_id, id)
  :decided(decision) = campaign.stage
    else fail calls.forbidden("There's only a factory order once a campaign has been counted.")

  (campaign.offer, decision)
}

// Anyone can publish a campaign, so staff need a way to stop one.
pub fn may_call_off(campaign: Campaign, user_id: Str, rank: Int) -> Bool {
  user_id == campaign.creator_id or rank >= Role.staff.rank()
}

pub fn campaign_to_call_off(db: State, user_id: Str, rank: Int, id: Str) -> Campaign {
  campaign = visible_campaign(db, user_id, rank, id)
  if not may_call_off(campaign, user_id, rank) {
    fail calls.forbidden("Only its creator or staff can call off a campaign.")
  }

  campaign
}

// The campaigns that the user has created, by id, newest first.
pub fn created_by(db: State, user: User) -> List<(Text, Campaign)> {
  db.campaigns.all_with_key(it => it.creator, user.id).reversed().to_list()
}

pub fn campaign_to_back(db: State, user_id: Str, rank: Int, id: Str) -> Campaign {
  campaign = visible_campaign(db, user_id, rank, id)
  if campaign.creator_id == user_id { fail calls.forbidden("You can't back your own campaign.") }
  campaign
}

// ## Private rows
// The first two take a User and not an id. Only signing in can make one, so no caller can pass
// someone else.

// It's empty if the user isn't backing this campaign.
pub fn own_ranking(db: State, user: User, id: Str) -> List<Size> {
  claim result
    == if db.rankings.row((id, user.id)) is some(saved) and saved.owner == user.id {
      facts.ranking_in(saved)
    } else {
      []
    }

  stored = db.rankings.get((id, user.id)) else return []
  stored.read(private_rows.read_as(user.id))?.ranking else []
}

// It's 0 unless this is the user's own campaign.
pub fn own_allowance(db: State, user: User, id: Str) -> Allowance {
  claim result
    == if db.allowances.row(id)?.owner == user.id { facts.allowance_in(db, id) } else { 0 }

  stored = db.allowances.get(id) else return 0
  stored.read(private_rows.read_as(user.id)) else 0
}

pub data Award { version: Size, email: Text }

// What a backer gets, if anything. That's all that anyone else may learn from their ballot.
pub fn award_of(db: State, id: Str, backer_id: Str) -> Award? {
  claim if db.campaigns.row(id)?.stage is some(:decided(counted))
      and db.rankings.row((id, backer_id)) is some(saved)
      and saved.owner == backer_id {
    result?.version == count.first_standing(facts.ranking_in(saved), counted.order.standing)
      and (result is none or result?.email == facts.email_in(saved))
  } else {
    result is none
  }

  :decided(decision) = (try db.campaigns.get(id)).stage else return none
  stored = try db.rankings.get((id, backer_id))
  ballot = try stored.read(private_rows.read_as(backer_id))
  version = try count.best_choice(ballot.ranking, decision.order.standing)
  Award { version, email: ballot.email }
}

// ## Accounts

// Whether one of the staff may disable or enable this account.
pub fn may_change_account(staff_id: Str, rank: Int, account: Member) -> Bool {
  account.role < rank
    or (account.role == rank and rank >= Role.admin.rank() and account.id != staff_id)
}
