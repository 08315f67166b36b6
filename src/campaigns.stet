// What a campaign looks like to whoever may see it.
import server/backend { Now, User }
import ../share/offer { Offer }
import ../share/rescue { Allowance }
import ./access { Part }
import ./account
import ./state { CallOff, Campaign, Decision, State, Takedown }

// A campaign is `counting` from its closing time until the count has been saved.
pub type Phase =
  | draft
  | open(closes_at: Moment)
  | counting
  | decided(Decision)
  | called_off(CallOff)

pub data Listing {
  key id: Text,
  creator: Text,
  offer: Offer,
  phase: Phase,
  backer_count: Int,
  takedown: Takedown?,
}

// Only its creator is sent the `allowance`.
pub data CampaignPage {
  listing: Listing,
  part: Part,
  allowance: Allowance?,
  may_call_off: Bool,
  may_take_down: Bool,
}

pub type Shelf = open | decided

// `next` is what to pass as `after` for the following page, if there is one.
pub data ShelfPage { listings: List<Listing>, next: Text? }

const page_size = 24

pub fn listing(db: State, id: Str, campaign: Campaign, now: Moment) -> Listing {
  Listing {
    id,
    creator: account.name_of(db, campaign.creator_id),
    offer: campaign.offer,
    backer_count: db.rankings.count_under(id),
    takedown: campaign.takedown,
    phase: match campaign.stage {
      :draft => :draft
      :open(closes_at) => if now < closes_at { :open(closes_at) } else { :counting }
      :decided(decision) => :decided(decision)
      :called_off(ending) => :called_off(ending)
    },
  }
}

export query get(user: User?, db: State, now: Now, id: Text) -> CampaignPage by anyone {
  campaign = access.visible_campaign(db, user?.id, user?.role, id)
  part = access.part_in(campaign, user?.id)
  CampaignPage {
    listing: listing(db, id, campaign, now),
    part,
    allowance: if part is :creator and user is some(creator) {
      access.own_allowance(db, creator, id)
    } else {
      none
    },
    may_call_off: user is some(asker) and access.may_call_off(campaign, asker.id, asker.role),
    may_take_down: user is some(asker) and access.may_take_down(asker.role),
  }
}

export query created(user: User, db: State, now: Now) -> List<Listing> {
  claim if succeeds {
    every shown in result { db.campaigns.row(shown.id)?.creator_id == user.id }
  }

  access.created_by(db, user).map(((id, campaign)) => listing(db, id, campaign, now))
}

// Open campaigns come soonest first, and decided ones latest first. Neither index has drafts, or
// those that are taken down.
export query browse(
  _user: User?,
  db: State,
  now: Now,
  shelf: Shelf,
  after: Text,
) -> ShelfPage by anyone {
  claim if succeeds {
    every shown in result.listings {
      db.campaigns.row(shown.id) is some(saved)
        and shown.offer == saved.offer
        and saved.stage is not :draft
        and saved.takedown is none
    }
  }

  walk = match shelf {
    :open => db.campaigns.all_by(it => it.open_until)
    :decided => db.campaigns.all_by(it => it.decided_at).reversed()
  }

  // A proof doesn't know which rows an index puts on a page, so each is tested as well.
  page = walk.page(after, page_size, (id, campaign) => {
    if access.is_public(campaign) { some((copy id, copy campaign)) } else { none }
  })

  // The listings are made afterward, since privacy.stet's proof can't see into a page's closure.
  ShelfPage {
    listings: page.items.map(((id, campaign)) => listing(db, id, campaign, now)),
    next: page.next,
  }
}
