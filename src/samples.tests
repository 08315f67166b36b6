// The campaign that the scenes share.
import calls { Edit, Seen }
import extra/data_table { Query }
import server/scenarios { TestClient, anonymous, wait }
import ../share/ranking { Ranking }
import ../share/rescue { Allowance }
import ./allowances
import ./rankings
import ./recipients { Recipient }
import ../share/count { Tally }
import ./account { joined }
import ./campaigns { Shelf }
import ./drafts { DraftSeen }
import ../share/offer { Offer, Version }

pub fn stove() -> Offer {
  Offer {
    title: "Trail stove",
    pitch: "Boils a liter in three minutes.",
    versions: [
      Version { id: 1, name: "Ember", color: "#c2410c", price: 89.00, minimum: 3 },
      Version { id: 2, name: "Moss", color: "#4d7c0f", price: 94.50, minimum: 2 },
      Version { id: 3, name: "Slate", color: "#475569", price: 120.00, minimum: 4 },
    ],
  }
}

// Two versions. With `eight_and_five`, Moss is made and Ember is 2 short.
pub fn lantern() -> Offer {
  Offer {
    title: "Lantern",
    versions: [
      Version { id: 1, name: "Ember", color: "#c2410c", price: 80.00, minimum: 10 },
      Version { id: 2, name: "Moss", color: "#4d7c0f", price: 100.00, minimum: 5 },
    ],
  }
}

pub const eight_and_five: List<List<Size>> =
  List.filled<List<Size>>(8, [0]) + List.filled<List<Size>>(5, [1])

// Returns the new campaign's id.
pub fn launched(creator: TestClient, offer: Offer = stove(), open_for: Duration = 2h) -> Text {
  id = creator.send(Server.drafts.create(offer))
  creator.send(Server.drafts.launch(Seen.of(DraftSeen { id, offer }), Clock.now() + open_for))
  id
}

pub fn rank(backer: TestClient, id: Str, ranking: Ranking) {
  seen = Seen.of(backer.send(Server.rankings.mine(id)))
  backer.send(Server.rankings.save(id, seen, ranking))
}

// Has a new person save each ranking. Their names are backer0, backer1 and so on.
pub fn backed_by(id: Str, lists: [List<Size>]) -> List<TestClient> {
  var backers = List<TestClient>()
  for number, list in lists {
    backers.push(joined("backer{number}"))
    rank(backers[number], id, list)
  }

  backers
}

pub fn allowance_of(creator: TestClient, id: Str) -> Allowance {
  creator.send(Server.campaigns.get(id)).allowance else panic("it isn't theirs")
}

pub fn allow(creator: TestClient, id: Str, allowance: Allowance) {
  _ = creator.send(Server.allowances.set(id, Edit.of(allowance_of(creator, id), allowance)))
}

pub fn order_of(id: Str) -> Tally {
  :decided(decision) =
    anonymous().send(Server.campaigns.get(id)).listing.phase else panic("it hasn't been counted")
  decision.order
}

// Who gets which, from every page of the creator's list.
pub fn recipients_of(creator: TestClient, id: Str, query: Query = Query {}) -> List<Recipient> {
  var listed = List<Recipient>(), number = 1
  loop {
    page = creator.send(Server.recipients.page(id, query.with_page(number)))
    listed.extend(page.rows)
    if listed.size >= page.total { return listed }
    number += 1
  }
}

// The ids on the first page of a public list.
pub fn shelved(shelf: Shelf) -> List<Text> {
  anonymous().send(Server.campaigns.browse(shelf, "")).listings.map(listing => copy listing.id)
}

// The count begins at the closing time, and takes a moment to save.
pub fn wait_for_the_count() { wait(2h + 1s) }

// The rows of one of a creator's spreadsheets, without its heading or any quotes.
pub fn sheet_rows(creator: TestClient, id: Str, file: Str) -> List<Text> {
  creator.get("/downloads/{id}/{file}").body.replace("\"", "").lines()[1..].map(line => Text(line))
}
