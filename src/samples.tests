// The helpers that the scenes share. main.tests has `play`, which starts the server.
//
// `Server.FILE.NAME(…)` makes the call that the page would. A client's `send` sends it and returns
// the result, or fails as it would on the page. `post_call` returns the whole reply.
import calls { Edit, Seen }
import test_tabs { BrowserTab, css }
import extra/data_table { Query }
import server/scenarios {
  Checkpoint, Reply, TestClient, anonymous, as_user, becomes_true, checkpoint, last_as_reply, wait,
}
import ../share/count { Tally }
import ../share/offer { Minimum, Offer, Version }
import ../share/ranking { Ranking }
import ../share/rescue { Allowance }
import ./account
import ./allowances
import ./campaigns { Shelf }
import ./drafts { DraftSeen }
import ./orders { Order }
import ./people
import ./rankings
import ./recipients { Recipient }
import ./reset
import ./roles { Role }
import ./running { Deadline }
import ./state { Reason, Takedown }
import ./takedowns

// ## Offers

pub fn stove() -> Offer {
  Offer {
    title: "Trail stove",
    pitch: "Boils a liter in three minutes.",
    versions: [
      Version { id: 1, name: "Ember", color: "#c2410c", price: 89.00, minimum: 3 },
      Version { id: 2, name: "Moss", color: "#4d7c0f", price: 94.50, minimum: 2 },
      Version { id: 3, name: "Slate", color: "#475569", price: 120.00, minimum: 4 },
    ],
  }
}

// Two versions. With `eight_and_five`, Moss is made and Ember is 2 short.
pub fn lantern() -> Offer {
  Offer {
    title: "Lantern",
    versions: [
      Version { id: 1, name: "Ember", color: "#c2410c", price: 80.00, minimum: 10 },
      Version { id: 2, name: "Moss", color: "#4d7c0f", price: 100.00, minimum: 5 },
    ],
  }
}

pub fn lantern_with_minimums(ember: Minimum, moss: Minimum) -> Offer {
  var offer = lantern()
  offer.versions[0].minimum = ember
  offer.versions[1].minimum = moss
  offer
}

pub const eight_and_five: List<List<Size>> =
  List.filled<List<Size>>(8, [0]) + List.filled<List<Size>>(5, [1])

// ## Accounts

pub fn joined(name: Str) -> TestClient { joined_as(name, name) }

// `mailbox` is the part of their address before the @.
pub fn joined_as(name: Str, mailbox: Str) -> TestClient {
  since = checkpoint()
  _ = post_join(name, mailbox, none)
  as_user(mailbox).with_login(post_join(name, mailbox, mailed_code(mailbox, since)))
}

pub fn post_join(name: Str, mailbox: Str, code: Text?) -> Reply {
  anonymous().post_call(Server.account.join(name, "{mailbox}@example.com", "a-password", code))
}

// The settings in `play` add an admin, who is `signed_in("admin")`.
pub fn signed_in(name: Str) -> TestClient {
  signing_in = Server.account.sign_in("{name}@example.com", "a-password")
  as_user(name).with_login(anonymous().post_call(signing_in))
}

pub fn join_by_form(tab: BrowserTab, name: Str) {
  tab.click("Create an account")
  tab.type("Email", "{name}@example.com")
  tab.type("Name", name)
  tab.type("Password", "a-password")
  since = checkpoint()
  tab.click("Join")
  tab.type("Code", mailed_code(name, since))
  tab.click("Join")
}

pub fn sign_in_by_form(tab: BrowserTab, name: Str, password: Str) {
  tab.type("Email", "{name}@example.com")
  tab.type("Password", password)
  tab.click("Sign in")
}

// Zoë Park, Zoe Lund and Al Park join, in that order. Their addresses begin z1, z2 and z3.
pub fn zoes_and_parks() -> [TestClient; 3] {
  [joined_as("Zoë Park", "z1"), joined_as("Zoe Lund", "z2"), joined_as("Al Park", "z3")]
}

// Returns the code in their link.
pub fn invite(sender: TestClient, name: Str, role: Role) -> Text {
  since = checkpoint()
  sender.send(Server.people.invite(name, "{name}@example.com", role))
  mailed_code(name, since)
}

// Returns whether the link worked.
pub fn accept(code: Str) -> Bool {
  anonymous().send(Server.reset.set_password(code, "a-password")) catch refusal {
    expect refusal.code == "bad-link"
    return false
  }

  true
}

// Returns someone who has accepted the admin's invitation, and their account's id.
pub fn invited(name: Str, role: Role = :member) -> (TestClient, Text) {
  admin = signed_in("admin")
  expect accept(invite(admin, name, role))
  (signed_in(name), id_of(admin, name))
}

pub fn id_of(staff: TestClient, name: Str) -> Text {
  found = staff.send(Server.people.list("{name}@example.com")).people
  copy (found.first_where(it => it.email == "{name}@example.com") else panic("not listed")).id
}

// ## Mail

// Returns the code in the newest mail to them, which starts with that or with a link that ends in
// it.
pub fn mailed_code(name: Str, since: Checkpoint) -> Text {
  to_them: Text = "MAIL {name.lower_ascii()}@example.com"
  expect becomes_true(20s, () => not since.outgoing_calls(to_them).is_empty())
  line = copy last_as_reply(since.outgoing_calls(to_them)).body.lines()[0]
  Text(line.cut('#').1 else line)
}

pub fn only_mail_to(name: Str, since: Checkpoint) -> Text {
  sent = since.outgoing_calls("MAIL {name}@example.com")
  expect sent.size == 1
  last_as_reply(sent).body
}

// ## Running a campaign

// Returns the new campaign's id.
pub fn launched(creator: TestClient, offer: Offer = stove(), open_for: Duration = 2h) -> Text {
  id = creator.send(Server.drafts.create(offer))
  creator.send(Server.drafts.launch(Seen.of(DraftSeen { id, offer }), Clock.now() + open_for))
  id
}

pub fn rank(backer: TestClient, id: Str, ranking: Ranking) {
  seen = Seen.of(backer.send(Server.rankings.mine(id)))
  backer.send(Server.rankings.save(id, seen, ranking))
}

// Has a new person save each ranking. Their names are backer0, backer1 and so on.
pub fn backed_by(id: Str, lists: [List<Size>]) -> List<TestClient> {
  var backers = List<TestClient>()
  for number, list in lists {
    backers.push(joined("backer{number}"))
    rank(backers[number], id, list)
  }

  backers
}

pub fn allowance_of(creator: TestClient, id: Str) -> Allowance {
  creator.send(Server.campaigns.get(id)).allowance else panic("it isn't theirs")
}

pub fn allow(creator: TestClient, id: Str, allowance: Allowance) {
  _ = creator.send(Server.allowances.set(id, Edit.of(allowance_of(creator, id), allowance)))
}

pub fn deadline_of(id: Str, asker: TestClient = anonymous()) -> Seen<Deadline> {
  :open(closes_at) = asker.send(Server.campaigns.get(id)).listing.phase else panic("not open")
  Seen.of(Deadline { id, closes_at })
}

// The count begins at the closing time, and takes a moment to save.
pub fn wait_for_the_count() { wait(2h + 1s) }

// `reason` is the one that they were shown.
pub fn put_it_back(staff: TestClient, id: Str, reason: Reason) {
  staff.send(Server.takedowns.put_back(id, Seen.of(Takedown { reason })))
}

// ## What people are shown

// The ids on the first page of a public list.
pub fn shelved(shelf: Shelf) -> List<Text> {
  anonymous().send(Server.campaigns.browse(shelf, "")).listings.map(listing => copy listing.id)
}

pub fn notices(tab: BrowserTab) -> List<Text> { tab.texts(css(".takedown .reason")) }

pub fn order_of(id: Str) -> Tally {
  :decided(decision) =
    anonymous().send(Server.campaigns.get(id)).listing.phase else panic("it hasn't been counted")
  decision.order
}

// Each line's version, backers, spares and quantity, as in "Ember 8+2=10".
pub fn lines_in(order: Order) -> List<Text> {
  order.lines.map(line => "{line.version.name} {line.backers}+{line.spares}={line.quantity}")
}

// Who gets which, from every page of the creator's list.
pub fn recipients_of(creator: TestClient, id: Str, query: Query = Query {}) -> List<Recipient> {
  var listed = List<Recipient>(), number = 1
  loop {
    page = creator.send(Server.recipients.page(id, query.with_page(number)))
    listed.extend(page.rows)
    if listed.size >= page.total { return listed }
    number += 1
  }
}

// The rows of one of a creator's spreadsheets, without its heading or any quotes.
pub fn sheet_rows(creator: TestClient, id: Str, file: Str) -> List<Text> {
  creator.get("/downloads/{id}/{file}").body.replace("\"", "").lines()[1..].map(line => Text(line))
}
