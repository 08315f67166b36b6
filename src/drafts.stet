// A campaign before its launch, when only its creator can see it.
import calls { Edit }
import unicode
import server/backend { Tx, User }
import ../share/offer { Offer }
import ./access
import ./state { Campaign, State }

pub data OwnDraft { key id: Text, offer: Offer }

export query mine(user: User, db: State) -> List<OwnDraft> {
  access.created_by(db, user).map(((id, campaign)) => OwnDraft { id, offer: campaign.offer })
}

export query get(user: User, db: State, id: Text) -> Offer { access.own_draft(db, user, id).offer }

// Returns the new draft's id.
export mutation create(user: User, edit db: State, edit tx: Tx, offer: Offer) -> Text {
  check_names_differ(offer)
  id = tx.new_id()
  db.campaigns.insert(id, Campaign { creator_id: user.id, offer })
  id
}

export mutation update(user: User, edit db: State, id: Text, change: Edit<Offer>) -> Offer {
  saved = access.own_draft(db, user, id)
  offer = change.over(saved.offer)
  check_names_differ(offer)
  db.campaigns.put(id, Campaign { ..saved, offer })
  offer
}

// Backers and the factory know a version by its name, so two mustn't look alike.
fn check_names_differ(offer: Offer) {
  names = offer.versions.map(version => unicode.name_key(version.name))
  for position, name in names {
    if names[..position].has(name) {
      fail calls.invalid("Another version has this name.", field: "versions[{position}].name")
    }
  }
}
