// The campaign that the scenes share.
import calls { Seen }
import server/scenarios { TestClient }
import ../share/ranking { Ranking }
import ./rankings
import ./drafts { DraftSeen }
import ../share/offer { Offer, Version }

pub fn stove() -> Offer {
  Offer {
    title: "Trail stove",
    pitch: "Boils a liter in three minutes.",
    versions: [
      Version { id: 1, name: "Ember", color: "#c2410c", price: 89.00, minimum: 3 },
      Version { id: 2, name: "Moss", color: "#4d7c0f", price: 94.50, minimum: 2 },
      Version { id: 3, name: "Slate", color: "#475569", price: 120.00, minimum: 4 },
    ],
  }
}

// Returns the new campaign's id.
pub fn launched(creator: TestClient, offer: Offer = stove(), open_for: Duration = 2h) -> Text {
  id = creator.send(Server.drafts.create(offer))
  creator.send(Server.drafts.launch(Seen.of(DraftSeen { id, offer }), Clock.now() + open_for))
  id
}

pub fn rank(backer: TestClient, id: Str, ranking: Ranking) {
  seen = Seen.of(backer.send(Server.rankings.mine(id)))
  backer.send(Server.rankings.save(id, seen, ranking))
}
