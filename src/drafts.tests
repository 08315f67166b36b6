import json
import test_tabs { BrowserTab, css }
import server/saved_state
import server/scenarios { anonymous, kill, start, wait }
import ../share/offer { VersionName }
import ./main { play }
import ./samples { joined, launched, signed_in, stove, wait_for_the_count }
import ./campaigns

with scenarios

test "a draft is created once, even if it's sent again after the server is killed" {
  play(() => {
    ann = joined("ann")
    same_call = ann.with_header("idempotency-key", "k1")
    id = same_call.send(Server.drafts.create(stove()))
    kill()
    start([])
    expect same_call.send(Server.drafts.create(stove())) == id
    expect ann.send(Server.campaigns.created()).size == 1
    expect anonymous().send(Server.drafts.create(stove())) fails e and e.kind is :signed_out
  })
}

// The offer is written as JSON, since its type wouldn't hold the wrong number.
test "an offer has 2 to 24 versions" {
  play(() => {
    (ann, count) = (joined("ann"), each(1, 2, 24, 25))
    versions = List.filled_by(count, id => {
      json.fill(
        `{"id": ?, "name": ?, "color": "#c2410c", "price": 1, "minimum": 1}`,
        id,
        "No. {id}",
      )
    })

    offer = "\{\"title\": \"Stove\", \"versions\": [{versions.join(", ")}]}"
    reply = ann.post("/_calls/drafts/create", "\{\"offer\": {offer}}")
    saved = ann.send(Server.campaigns.created())
    if 2 <= count <= 24 {
      expect saved.size == 1 and saved[0].phase is :draft and saved[0].offer.versions.size == count
    } else {
      expect reply.contains("Offer 2 to 24 versions.") and saved.is_empty()
    }
  })
}

test "two versions can't have names that look alike" {
  play(() => {
    var twins = stove()
    twins.versions[2].name = each("Ember", " EMBER ")
    expect joined("ann").send(Server.drafts.create(twins)) fails e
      and e.message == "Another version has this name."
  })
}

test "a second space or an invisible character doesn't make a name different" {
  play(() => {
    var twins = stove()
    twins.versions[0].name = "Ember Duo"
    twins.versions[2].name = each("Ember  Duo", "Ember\u{a0}Duo", "Ember Duo\u{200b}")
    expect joined("ann").send(Server.drafts.create(twins)) fails e
      and e.message == "Another version has this name."
  })
}

table Misleading | name: Str           | refusal: Str {
  braille        | "Ember\u{2800}"     | "Version 2's name has a blank Braille cell (U+2800). Type it again without that."
  reversed       | "\u{202e}rebmE"     | "Version 2's name has a direction override (U+202E). Type it again without that."
  filled         | "Dark\u{3164}green" | "Version 2's name has a Hangul filler (U+3164). Type it again without that."
  filler         | "\u{3164}"          | "Version 2's name has a Hangul filler (U+3164). Type it again without that."
  selector       | "\u{fe0f}"          | "Version 2's name has nothing visible."
}

test "a name that looks blank, or could pass for another, is refused at its field" with test_tabs {
  play(() => {
    ann = joined("ann")
    tab = ann.open_tab("/campaigns/{ann.send(Server.drafts.create(stove()))}/edit")
    for misleading in Misleading.all {
      tab.type("Name 2", misleading.name)
      tab.click("Save draft")
      expect tab.has_text(css("[aria-label='Version 2']"), misleading.refusal)
    }

    for name in ["Moss", "אדום", "초록", "\u{2764}\u{fe0f}"] {
      var offer = stove()
      offer.versions[1].name = name
      _ = launched(ann, offer: offer)
    }
  })
}

table Word | plain: Str | typed: Str {
  ember    | "Ember"    | "EMBER"
  duo      | "Duo"      | "duo"
  two      | "2"        | "2"
  cafe     | "Café"     | "Cafe\u{301}"
}

table Space | text: Str {
  one       | " "
  two       | "  "
  tab       | "\t"
  new_line  | "\r\n"
  no_break  | "\u{a0}"
  thin      | "\u{2009}"
}

table Unseen  | text: Str {
  nothing     | ""
  zero_width  | "\u{200b}"
  joiner      | "\u{2060}"
  soft_hyphen | "\u{ad}"
  direction   | "\u{200e}"
  byte_order  | "\u{feff}"
  control     | "\u{1}"
}

// A word as it might be typed or pasted, with an unseen character at some place in it.
data Typed { word: Word, unseen: Unseen, place: u8, space: Space }

fn as_typed(typed: Typed) -> Text {
  letters = "{typed.word.typed}{typed.space.text}"
  start = letters.first_bytes(Int(typed.place) % (letters.size + 1))
  "{start}{typed.unseen.text}{letters[start.size..]}"
}

// Each way to save or launch an offer has to check it, since a draft may be older than the check.
type Way = create | update | launch

// Returns "" if it's accepted.
fn refusal_of(offer: Offer, way: Way) -> Text {
  var db = State {}, tx = saved_state.fake_tx("ann", Moment.epoch())
  db.campaigns.insert("1", Campaign { creator_id: "ann", offer })
  {
    match way {
      :create => _ = create(edit db, edit tx, offer)
      :update => _ = update(edit db, edit tx, "1", Edit.of(offer, offer))
      :launch => launch(edit db, edit tx, Seen.of(DraftSeen { id: "1", offer }), tx.now + 1h)
    }

    ""
  } catch calls.CallError(e) {
    e.message
  }
}

test "two names are refused just if they read the same" (typed: [Typed; 2], other: Word) {
  var offer = stove()
  offer.versions[0].name = typed.map(as_typed).join("")
  (first, second) = (typed[0].word, each(typed[1].word, other))
  offer.versions[2].name = "{first.plain} {second.plain}"
  refusal = refusal_of(offer, each(Way.all))
  expect refusal == if second == typed[1].word { "Another version has this name." } else { "" }
}

type Look = visible | unseen | misleading

table Piece       | text: Str   | look: Look {
  letter          | "x"         | :visible
  hebrew          | "א"         | :visible
  hangul          | "초"        | :visible
  heart           | "\u{2764}"  | :visible
  braille_dot     | "\u{2801}"  | :visible
  verse_end       | "\u{6dd}"   | :visible
  space           | " "         | :unseen
  wide_space      | "\u{3000}"  | :unseen
  control         | "\u{7f}"    | :unseen
  soft_hyphen     | "\u{ad}"    | :unseen
  joiner          | "\u{200d}"  | :unseen
  grapheme_joiner | "\u{34f}"   | :unseen
  direction_mark  | "\u{200f}"  | :unseen
  embedding       | "\u{202b}"  | :unseen
  isolate         | "\u{2067}"  | :unseen
  selector        | "\u{fe0f}"  | :unseen
  tag             | "\u{e0041}" | :unseen
  annotation      | "\u{fff9}"  | :unseen
  object          | "\u{fffc}"  | :unseen
  null_note       | "\u{1d159}" | :unseen
  blank_braille   | "\u{2800}"  | :misleading
  initial_filler  | "\u{115f}"  | :misleading
  vowel_filler    | "\u{1160}"  | :misleading
  filler          | "\u{3164}"  | :misleading
  narrow_filler   | "\u{ffa0}"  | :misleading
  left_to_right   | "\u{202d}"  | :misleading
  right_to_left   | "\u{202e}"  | :misleading
}

test "a name is accepted just if something in it shows, and nothing misleads" (
  pieces: [Piece; 3],
  place: u8,
) {
  used = pieces[..each(1..=3)]
  var offer = stove()
  offer.versions[place % 3].name =
    VersionName.of(used.map(piece => Text(piece.text)).join("")) else return  // It's just spaces.
  is_fair = used.any(piece => piece.look is :visible) and not used.any(it => it.look is :misleading)
  refusal = refusal_of(offer, each(Way.all))
  expect if is_fair { refusal == "" } else { refusal.starts_with("Version {place % 3 + 1}'s name") }
}

test "nobody else can see or change a draft, and that goes for an admin too" {
  play(() => {
    id = joined("ann").send(Server.drafts.create(stove()))
    seen = Seen.of(DraftSeen { id, offer: stove() })
    expect anonymous().send(Server.campaigns.get(id)) fails e and e.kind is :not_found
    for other in [joined("bo"), signed_in("admin")] {
      expect other.send(Server.campaigns.get(id)) fails e and e.kind is :not_found
      expect other.send(Server.drafts.get(id)) fails e and e.kind is :not_found
      expect other.send(Server.drafts.update(id, Edit.of(stove(), stove()))) fails e
        and e.kind is :not_found
      expect other.send(Server.drafts.launch(seen, Clock.now() + 1h)) fails e
        and e.kind is :not_found
      expect other.send(Server.drafts.delete(seen)) fails e and e.kind is :not_found
    }
  })
}

test "a launched campaign is public, and can't be edited, deleted or launched again" {
  play(() => {
    ann = joined("ann")
    id = launched(ann)
    seen = Seen.of(DraftSeen { id, offer: stove() })
    expect anonymous().send(Server.campaigns.get(id)).listing.offer == stove()
    refusal = "This campaign has been launched, so what it offers is final."
    expect ann.send(Server.drafts.update(id, Edit.of(stove(), stove()))) fails e
      and e.message == refusal
    expect ann.send(Server.drafts.delete(seen)) fails e and e.message == refusal
    expect ann.send(Server.drafts.launch(seen, Clock.now() + 1h)) fails e and e.message == refusal
  })
}

test "a draft that has changed since it was shown isn't launched or deleted" {
  play(() => {
    ann = joined("ann")
    id = ann.send(Server.drafts.create(stove()))
    seen = Seen.of(DraftSeen { id, offer: Offer { ..stove(), title: "Old stove" } })
    expect ann.send(Server.drafts.launch(seen, Clock.now() + 1h)) fails e
      and e.code == "changed_elsewhere"
    expect ann.send(Server.drafts.delete(seen)) fails e and e.code == "changed_elsewhere"
  })
}

test "a creator can have 500 campaigns, and then has to delete a draft to start another" {
  set_time_limit(5m)
  play(() => {
    ann = joined("ann")
    ids = List.filled_by(499, _ => launched(ann))
    draft = DraftSeen { id: ann.send(Server.drafts.run_again(ids[0])), offer: stove() }
    expect ann.send(Server.drafts.run_again(ids[0])) fails e and e.message.contains("500 campaigns")
    expect ann.send(Server.drafts.create(stove())) fails e and e.message.contains("500 campaigns")
    _ = launched(joined("bo"))

    ann.send(Server.drafts.delete(Seen.of(draft)))
    _ = launched(ann)
    expect ann.send(Server.campaigns.created()).size == 500
  })
}

// The reply to each change is kept for a day, in case it's sent again, and this one is a whole
// offer.
test "someone can make 2,000 changes in a day, and then has to wait" {
  set_time_limit(5m)
  play(() => {
    ann = joined("ann")
    id = ann.send(Server.drafts.create(stove()))
    saving = Server.drafts.update(id, Edit.of(stove(), stove()))
    for _ in 1..2_000 { _ = ann.send(saving) }
    expect ann.post_call(saving).status() == 429
    _ = launched(joined("bo"))

    wait(25h)
    expect ann.post_call(saving).status() == 200
  })
}

// ## Through the page

fn fill_version(tab: BrowserTab, number: Int, name: Str, price: Str, minimum: Str) {
  tab.type("Name {number}", name)
  tab.type("Price {number}", price)
  tab.type("Minimum {number}", minimum)
}

test "a creator writes a draft, and is told of each mistake" with test_tabs {
  play(() => {
    ann = joined("ann")
    tab = ann.open_tab("/new")
    tab.type("Product", "Lantern")
    tab.type("Currency", "EUR")
    fill_version(tab, 1, "Brass", "40", "25")
    fill_version(tab, 2, "Steel", "32.50", "0")
    tab.click("Save draft")
    expect tab.is_visible("Enter 1 to 1,000,000.")

    tab.type("Minimum 2", "60")
    tab.click("Add a version")
    tab.type("Name 3", "brass")
    tab.click("Save draft")
    expect tab.is_visible("Another version has this name.")

    tab.type("Name 3", "Copper")
    tab.click("Save draft")
    offer = copy ann.send(Server.campaigns.created())[0].offer
    expect offer.title == "Lantern" and offer.currency is :eur
    expect offer.versions.map(it => "{it.name} {it.price} {it.minimum}")
      == ["Brass 40.00 25", "Steel 32.50 60", "Copper 32.50 60"]
  })
}

test "edits to a draft from two devices are both kept" with test_tabs {
  play(() => {
    ann = joined("ann")
    id = ann.send(Server.drafts.create(stove()))
    editor = "/campaigns/{id}/edit"
    (laptop, phone) = (ann.open_tab(editor), ann.open_tab(editor, browser: "phone"))
    phone.type("Minimum 3", "7")
    laptop.click("Remove version 1")
    expect laptop.is_disabled("Remove version 1")
    laptop.click("Save draft")

    // The first press only points out the other change.
    phone.click("Save draft")
    phone.click("Save draft")
    expect ann.send(Server.drafts.get(id)).versions.map(it => "{it.name} {it.minimum}")
      == ["Moss 2", "Slate 7"]
  })
}

test "a creator previews a draft, and launches it with a closing time" with test_tabs {
  play(() => {
    ann = joined("ann")
    tab = ann.open_tab("/campaigns/{ann.send(Server.drafts.create(stove()))}")
    expect tab.texts(css(".versions strong")) == ["Ember", "Moss", "Slate"]
    expect tab.texts(css(".terms span")) == ["$89.00", "$94.50", "$120.00"]
    expect tab.texts(css(".terms small")) == ["Minimum 3", "Minimum 2", "Minimum 4"]
    expect tab.value("Closing time") == "2027-03-15T09:00"
    tab.type("Closing time", "2027-02-28T12:00")
    tab.click("Launch")
    expect tab.is_visible("Choose a time in the future.")
    tab.type("Closing time", "9999-12-31T12:00")
    tab.click("Launch")
    expect tab.is_visible("Choose a time within a year.")
    tab.type("Closing time", "2027-03-04T12:00")
    tab.click("Launch")
    expect tab.is_visible("in 3 days") and not tab.is_visible("Edit")
  })
}

test "a creator deletes a draft" with test_tabs {
  play(() => {
    ann = joined("ann")
    tab = ann.open_tab("/campaigns/{ann.send(Server.drafts.create(stove()))}")
    tab.click("Delete draft")
    tab.click("Delete")
    expect tab.is_visible("Your campaigns") and ann.send(Server.campaigns.created()).is_empty()
  })
}

test "a creator copies a finished campaign to a draft, and nobody else can" with test_tabs {
  play(() => {
    ann = joined("ann")
    id = launched(ann)
    wait_for_the_count()
    expect joined("bo").send(Server.drafts.run_again(id)) fails e and e.kind is :forbidden
    tab = ann.open_tab("/campaigns/{id}")
    tab.click("Copy to a new draft")
    tab.click("Remove version 3")
    tab.click("Save draft")
    expect tab.is_visible("Launch") and tab.texts(css(".versions strong")) == ["Ember", "Moss"]
    expect ann.send(Server.campaigns.get(id)).listing.offer == stove()
  })
}
