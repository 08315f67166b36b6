// What a creator gets from the count: an order for the factory, and a list of who gets what.
import calls
import fields
import server/backend { User }
import ../share/count { Tally }
import ../share/offer { Amount, Currency, Offer, Version }
import ../share/rescue
import ./access
import ./account
import ./facts
import ./right_order
import ./state { State }
import ./validity

pub data Line { version: Version, backers: Int, spares: Int, quantity: Int }
pub data Recipient { key id: Text, name: Text, email: Text, version: Text }

pub Line is fields.Fields
pub Recipient is fields.Fields

// `sales` is what the backers' units come to at their listed prices, and `left_out` is how many
// backers get nothing.
pub data Order {
  title: Text,
  closed_at: Moment,
  lines: List<Line>,
  currency: Currency,
  sales: Amount,
  recipients: List<Recipient>,
  left_out: Int,
}

export query get(user: User, db: State, id: Text) -> Order { order_for(db, user.id, id) }

pub fn order_for(db: State, user_id: Str, id: Str) -> Order {
  claim succeeds
    == (db.campaigns.row(id) is some(saved)
      and saved.creator_id == user_id
      and saved.stage is :decided(_))
  claim if succeeds and validity.is_valid(db) { right_order.is_right(result, db, id) }

  campaign = access.own_campaign(db, user_id, id)
  :decided(decision) = campaign.stage
    else fail calls.forbidden("There's only a factory order once a campaign has been counted.")

  lines = lines_of(campaign.offer, decision.order)
  recipients = recipients_of(db, id, campaign.offer)
  proof right_order.quantities_agree(recipients, db, id)
  Order {
    title: campaign.offer.title,
    closed_at: decision.closed_at,
    currency: campaign.offer.currency,
    sales: Amount.units(lines.sum(line => line.version.price.units * line.backers)),
    left_out: db.rankings.count_under(id) - recipients.size,
    lines,
    recipients,
  }
}

fn lines_of(offer: Offer, order: Tally) -> List<Line> {
  order.standing.map(made => {
    (version, backers) = (offer.versions[made], order.backers[made])
    spares = rescue.spares_for(backers, version.minimum)
    Line { version, backers, spares, quantity: backers + spares }
  })
}

// This is only public for privacy.stet's proof. The claims in main.stet keep other routes from it.
pub fn recipients_of(db: State, id: Str, offer: Offer) -> List<Recipient> {
  spec ballots = facts.ballots_in(db, id)
  spec made = facts.made_in(db, id)
  claim if validity.is_valid(db) {
    right_order.names_who_gets_which(result, ballots, offer, made)
  }

  found =
    db.rankings.all().under(id).keys().map(((_, backer_id)) => recipient(db, id, backer_id, offer))
  proof facts.walk_finds_each_ballot(db, id)
  prove every place, (key, stored) in ballots {
    if validity.is_valid(db) {
      right_order.says_what_they_get(found[place], key, stored, offer, made)
    }
  }

  proof right_order.leaving_out_the_rest(found, ballots, offer, made)
  found.filter_map(it => it)
}

fn recipient(db: State, id: Str, backer_id: Str, offer: Offer) -> Recipient? {
  award = try access.award_of(db, id, backer_id)
  Recipient {
    id: backer_id,
    name: account.name_of(db, backer_id),
    email: award.email,
    version: offer.versions[award.version].name,
  }
}
