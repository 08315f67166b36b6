// What a creator gets from the count: an order for the factory. recipients.stet has who gets what.
import fields
import server/backend { User }
import ../share/count { Tally }
import ../share/offer { Amount, Currency, Offer, Version }
import ../share/rescue
import ../share/right_rescue
import ./access
import ./facts
import ./right_order
import ./state { State }
import ./validity

pub data Line { version: Version, backers: Int, spares: Int, quantity: Int }

pub Line is fields.Fields

// `sales` is what the backers' units come to at their listed prices, and `left_out` is how many
// backers get nothing.
pub data Order {
  title: Text,
  closed_at: Moment,
  lines: List<Line>,
  currency: Currency,
  sales: Amount,
  left_out: Int,
}

export query get(user: User, db: State, id: Text) -> Order { order_for(db, user.id, id) }

pub fn order_for(db: State, user_id: Str, id: Str) -> Order {
  claim succeeds == right_order.is_theirs_to_see(db, user_id, id)
  claim if succeeds and validity.is_valid(db) { right_order.is_right(result, db, id) }

  (offer, decision) = access.own_counted_campaign(db, user_id, id)
  lines = lines_of(offer, decision.order)
  proof {
    if validity.is_valid(db) {
      right_rescue.backers_add_up(decision.order, offer.versions.size, facts.rankings_in(db, id))
    }
  }

  Order {
    title: offer.title,
    closed_at: decision.closed_at,
    currency: offer.currency,
    sales: Amount.units(lines.sum(line => line.version.price.units * line.backers)),
    left_out: db.rankings.count_under(id) - decision.order.backers.sum(),
    lines,
  }
}

fn lines_of(offer: Offer, order: Tally) -> List<Line> {
  order.standing.map(made => {
    (version, backers) = (offer.versions[made], order.backers[made])
    spares = rescue.spares_for(backers, version.minimum)
    Line { version, backers, spares, quantity: backers + spares }
  })
}
