// A campaign before its launch, when only its creator can see it.
import calls
import unicode
import server/backend { Tx, User }
import ../share/offer { Offer }
import ./access
import ./state { Campaign, State }

export query titles(user: User, db: State) -> List<Text> {
  access.created_by(db, user).map(((_, campaign)) => campaign.offer.title)
}

// Returns the new draft's id.
export mutation create(user: User, edit db: State, edit tx: Tx, offer: Offer) -> Text {
  check_names_differ(offer)
  id = tx.new_id()
  db.campaigns.insert(id, Campaign { creator_id: user.id, offer })
  id
}

// Backers and the factory know a version by its name, so two mustn't look alike.
fn check_names_differ(offer: Offer) {
  names = offer.versions.map(version => unicode.name_key(version.name))
  for position, name in names {
    if names[..position].has(name) {
      fail calls.invalid("Another version has this name.", field: "versions[{position}].name")
    }
  }
}
