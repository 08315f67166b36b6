// What's claimed of the order that a creator is given, and of its list of backers. None of this is
// built into the server.
import extra/data_table { Query }
import ../share/count
import ../share/offer { Offer }
import ../share/right_rescue { served }
import ./facts
import ./orders { Order }
import ./recipients { Recipient }
import ./state { Campaign, State }

pub spec fn is_theirs_to_see(db: State, user_id: Str, id: Str) -> Bool {
  db.campaigns.row(id) is some(saved) and saved.creator_id == user_id and saved.stage is :decided(_)
}

pub spec fn is_right(order: Order, db: State, id: Str) -> Bool {
  some(Campaign { offer, stage: :decided(decision), .. }) = db.campaigns.row(id) else return false
  made = decision.order.standing
  has_a_line_for_each(order, offer, made)
    and adds_up(order, facts.rankings_in(db, id), made)
    and order.left_out == db.rankings.count_under(id) - served(facts.rankings_in(db, id), made)
    and order.lines.sum(line => line.spares) <= facts.allowance_in(db, id)
}

// Each version that's made has one line, and no other has any.
spec fn has_a_line_for_each(order: Order, offer: Offer, made: [Size]) -> Bool {
  order.lines.size == made.size
    and (every place, version in made {
      version < offer.versions.size and order.lines[place].version == offer.versions[version]
    })
    and order.lines.all_distinct(line => line.version.name)
}

// Each line meets its minimum, and has one unit for each backer who gets its version. It only has
// spares to reach that minimum exactly, and is never all spares.
spec fn adds_up(order: Order, rankings: [List<Size>], made: [Size]) -> Bool {
  every place, line in order.lines {
    line.quantity >= line.version.minimum
      and line.backers == count.backers_of(made[place], rankings, made)
      and line.backers > 0
      and line.quantity == line.backers + line.spares
      and (line.spares == 0 or (line.spares > 0 and line.quantity == line.version.minimum))
  }
}

// The highest of this user's choices that's made. It's none if they aren't a backer.
pub spec fn version_for(db: State, id: Str, backer_id: Str) -> Size? {
  stored = try db.rankings.row((id, backer_id))
  count.first_standing(facts.ranking_in(stored), facts.made_in(db, id))
}

pub spec fn lucky_among(db: State, id: Str, backer_ids: [Text]) -> [Text] {
  backer_ids.filter(backer_id => version_for(db, id, backer_id) is not none)
}

pub spec fn asks_for_all(query: Query) -> Bool {
  query.search_words().is_empty() and query.filter_values("version").is_empty()
}

// Each of these backers with a choice that's made is listed, in the same order. Nobody else is, so
// the creator isn't given their address.
pub spec fn names_who_gets_which(
  listed: [Recipient],
  db: State,
  id: Str,
  backer_ids: [Text],
) -> Bool {
  lucky = lucky_among(db, id, backer_ids)
  listed.size == lucky.size
    and (every place, backer in listed {
      backer.id == lucky[place] and says_what_they_get(backer, db, id)
    })
}

// It has the highest of their choices that's made, and their own address.
pub spec fn says_what_they_get(backer: Recipient, db: State, id: Str) -> Bool {
  db.campaigns.row(id) is some(campaign)
    and db.rankings.row((id, backer.id)) is some(stored)
    and backer.email == facts.email_in(stored)
    and version_for(db, id, backer.id) is some(version)
    and version < campaign.offer.versions.size
    and backer.version == campaign.offer.versions[version].name
}
