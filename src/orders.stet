// What a creator gets from the count: an order for the factory, and a list of who gets what.
import calls
import fields
import server/backend { User }
import ../share/count { Tally }
import ../share/offer { Amount, Currency, Offer, Version }
import ./access
import ./account
import ./state { State }

pub data Line { version: Version, quantity: Int }
pub data Recipient { key id: Text, name: Text, email: Text, version: Text }

pub Line is fields.Fields
pub Recipient is fields.Fields

// `sales` is what the units come to at their listed prices, and `left_out` is how many backers get
// nothing.
pub data Order {
  title: Text,
  closed_at: Moment,
  lines: List<Line>,
  currency: Currency,
  sales: Amount,
  recipients: List<Recipient>,
  left_out: Int,
}

export query get(user: User, db: State, id: Text) -> Order { order_for(db, user.id, id) }

pub fn order_for(db: State, user_id: Str, id: Str) -> Order {
  campaign = access.own_campaign(db, user_id, id)
  :decided(decision) = campaign.stage
    else fail calls.forbidden("There's only a factory order once a campaign has been counted.")

  lines = lines_of(campaign.offer, decision.outcome.order)
  recipients = recipients_of(db, id, campaign.offer)
  Order {
    title: campaign.offer.title,
    closed_at: decision.closed_at,
    currency: campaign.offer.currency,
    sales: Amount.units(lines.sum(line => line.version.price.units * line.quantity)),
    left_out: db.rankings.count_under(id) - recipients.size,
    lines,
    recipients,
  }
}

fn lines_of(offer: Offer, order: Tally) -> List<Line> {
  order.standing.map(made => Line { version: offer.versions[made], quantity: order.backers[made] })
}

fn recipients_of(db: State, id: Str, offer: Offer) -> List<Recipient> {
  db.rankings.all().under(id).keys().filter_map(((_, backer_id)) => {
    award = try access.award_of(db, id, backer_id)
    Recipient {
      id: backer_id,
      name: account.name_of(db, backer_id),
      email: award.email,
      version: offer.versions[award.version].name,
    }
  })
}
