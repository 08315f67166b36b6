// What's claimed of the order that a creator is given. None of this is built into the server.
import server/private_rows { Private }
import ../share/count
import ../share/offer { Offer }
import ./facts
import ./orders { Order, Recipient }
import ./state { Ballot, Campaign, RankingKey, State }
import ./validity

pub spec fn is_right(order: Order, db: State, id: Str) -> Bool {
  some(Campaign { offer, stage: :decided(decision), .. }) = db.campaigns.row(id) else return false
  made = decision.order.standing
  has_a_line_for_each(order, offer, made)
    and adds_up(order, db.rankings.count_under(id))
    and order.lines.sum(line => line.spares) <= facts.allowance_in(db, id)
    and names_who_gets_which(order.recipients, facts.ballots_in(db, id), offer, made)
}

// Each version that's made has one line, and no other has any.
spec fn has_a_line_for_each(order: Order, offer: Offer, made: [Size]) -> Bool {
  order.lines.size == made.size
    and (every place, version in made {
      version < offer.versions.size and order.lines[place].version == offer.versions[version]
    })
    and order.lines.all_distinct(line => line.version.name)
}

// Each line meets its minimum, and has one unit for each backer who is listed as getting it. It
// only has spares to reach that minimum exactly, and is never all spares.
spec fn adds_up(order: Order, backer_count: Int) -> Bool {
  (every line in order.lines {
    line.quantity >= line.version.minimum
      and line.backers == order.recipients.count(backer => backer.version == line.version.name)
      and line.backers > 0
      and line.quantity == line.backers + line.spares
      and (line.spares == 0 or (line.spares > 0 and line.quantity == line.version.minimum))
  }) and order.recipients.size + order.left_out == backer_count
}

// Each backer with a choice that's made is listed once, with the highest such choice. Nobody else
// is listed, so the creator isn't given their address.
pub spec fn names_who_gets_which(
  recipients: [Recipient],
  ballots: [(RankingKey, Private<Ballot>)],
  offer: Offer,
  made: [Size],
) -> Bool {
  lucky = ballots.filter(row => count.first_standing(facts.ranking_in(row.1), made) is not none)
  recipients.size == lucky.size
    and (every place, (key, stored) in lucky {
      recipients[place].id == key.1
        and recipients[place].email == facts.email_in(stored)
        and count.first_standing(facts.ranking_in(stored), made) is some(version)
        and version < offer.versions.size
        and recipients[place].version == offer.versions[version].name
    })
}

// The same, for one ballot.
pub spec fn says_what_they_get(
  found: Recipient?,
  key: RankingKey,
  stored: Private<Ballot>,
  offer: Offer,
  made: [Size],
) -> Bool {
  version = count.first_standing(facts.ranking_in(stored), made) else return found is none
  found is some(recipient)
    and recipient.id == key.1
    and recipient.email == facts.email_in(stored)
    and version < offer.versions.size
    and recipient.version == offer.versions[version].name
}

// ## Lemmas

// The quantities were saved at closing, and the recipients are worked out for each reply.
pub proof fn quantities_agree(recipients: [Recipient], db: State, id: Text) {
  spec made = facts.made_in(db, id)
  claim if validity.is_valid(db)
      and db.campaigns.row(id) is some(Campaign { offer, stage: :decided(decision), .. })
      and names_who_gets_which(recipients, facts.ballots_in(db, id), offer, made) {
    every version in made {
      decision.order.backers[version]
        == recipients.count(backer => backer.version == offer.versions[version].name)
    }
  }

  campaign = db.campaigns.row(id) else return
  ballots = facts.ballots_in(db, id)
  if not (validity.is_valid(db)
      and names_who_gets_which(recipients, ballots, campaign.offer, made)) {
    return
  }

  prove every version in made {
    recipients.count(backer => backer.version == campaign.offer.versions[version].name)
      == count.backers_of(version, facts.rankings_in(db, id), made)
  } by {
    counts_agree(recipients, ballots, campaign.offer, made, version)
  }
}

proof fn counts_agree(
  recipients: [Recipient],
  ballots: [(RankingKey, Private<Ballot>)],
  offer: Offer,
  made: [Size],
  version: Size,
) {
  require names_who_gets_which(recipients, ballots, offer, made)
  require offer.versions.all_distinct(it => it.name) and version < offer.versions.size
  claim recipients.count(backer => backer.version == offer.versions[version].name)
    == count.backers_of(version, ballots.map(row => facts.ranking_in(row.1)), made)
}

pub proof fn leaving_out_the_rest(
  found: [Recipient?],
  ballots: [(RankingKey, Private<Ballot>)],
  offer: Offer,
  made: [Size],
) {
  claim if found.size == ballots.size
      and (every place, (key, stored) in ballots {
        says_what_they_get(found[place], key, stored, offer, made)
      }) {
    names_who_gets_which(found.filter_map(it => it), ballots, offer, made)
  }

  if found.size == ballots.size and found.size > 0 {
    leaving_out_the_rest(found[..found.size - 1], ballots[..found.size - 1], offer, made)
  }
}
