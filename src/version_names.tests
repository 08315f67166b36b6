import calls { Edit, Seen }
import test_tabs { css }
import server/saved_state
import server/scenarios
import ../share/offer { VersionName }
import ./drafts { DraftSeen }
import ./main { play }
import ./samples { joined, launched, stove }
import ./state { Campaign, State }

with scenarios

test "two versions can't have names that look alike" {
  play(() => {
    var twins = stove()
    twins.versions[2].name = each("Ember", " EMBER ")
    expect joined("ann").send(Server.drafts.create(twins)) fails e
      and e.message == "Another version has this name."
  })
}

test "a second space or an invisible character doesn't make a name different" {
  play(() => {
    var twins = stove()
    twins.versions[0].name = "Ember Duo"
    twins.versions[2].name = each("Ember  Duo", "Ember\u{a0}Duo", "Ember Duo\u{200b}")
    expect joined("ann").send(Server.drafts.create(twins)) fails e
      and e.message == "Another version has this name."
  })
}

table Misleading | name: Str           | refusal: Str {
  braille        | "Ember\u{2800}"     | "Version 2's name has a blank Braille cell (U+2800). Type it again without that."
  reversed       | "\u{202e}rebmE"     | "Version 2's name has a direction override (U+202E). Type it again without that."
  filled         | "Dark\u{3164}green" | "Version 2's name has a Hangul filler (U+3164). Type it again without that."
  filler         | "\u{3164}"          | "Version 2's name has a Hangul filler (U+3164). Type it again without that."
  selector       | "\u{fe0f}"          | "Version 2's name has nothing visible."
}

test "a name that looks blank, or could pass for another, is refused at its field" with test_tabs {
  play(() => {
    ann = joined("ann")
    tab = ann.open_tab("/campaigns/{ann.send(Server.drafts.create(stove()))}/edit")
    for misleading in Misleading.all {
      tab.type("Name 2", misleading.name)
      tab.click("Save draft")
      expect tab.has_text(css("[aria-label='Version 2']"), misleading.refusal)
    }

    for name in ["Moss", "אדום", "초록", "\u{2764}\u{fe0f}"] {
      var offer = stove()
      offer.versions[1].name = name
      _ = launched(ann, offer: offer)
    }
  })
}

// ## Names drawn from pieces

type Look = visible | space | unseen | misleading

table Piece       | text: Str   | look: Look {
  letter          | "x"         | :visible
  hebrew          | "א"         | :visible
  hangul          | "초"        | :visible
  heart           | "\u{2764}"  | :visible
  braille_dot     | "\u{2801}"  | :visible
  verse_end       | "\u{6dd}"   | :visible
  space           | " "         | :space
  two_spaces      | "  "        | :space
  tab             | "\t"        | :space
  new_line        | "\r\n"      | :space
  no_break_space  | "\u{a0}"    | :space
  thin_space      | "\u{2009}"  | :space
  wide_space      | "\u{3000}"  | :space
  nothing         | ""          | :unseen
  first_control   | "\u{1}"     | :unseen
  zero_width      | "\u{200b}"  | :unseen
  word_joiner     | "\u{2060}"  | :unseen
  byte_order      | "\u{feff}"  | :unseen
  left_mark       | "\u{200e}"  | :unseen
  last_control    | "\u{7f}"    | :unseen
  soft_hyphen     | "\u{ad}"    | :unseen
  joiner          | "\u{200d}"  | :unseen
  grapheme_joiner | "\u{34f}"   | :unseen
  right_mark      | "\u{200f}"  | :unseen
  embedding       | "\u{202b}"  | :unseen
  isolate         | "\u{2067}"  | :unseen
  selector        | "\u{fe0f}"  | :unseen
  tag             | "\u{e0041}" | :unseen
  annotation      | "\u{fff9}"  | :unseen
  object          | "\u{fffc}"  | :unseen
  null_note       | "\u{1d159}" | :unseen
  blank_braille   | "\u{2800}"  | :misleading
  initial_filler  | "\u{115f}"  | :misleading
  vowel_filler    | "\u{1160}"  | :misleading
  filler          | "\u{3164}"  | :misleading
  narrow_filler   | "\u{ffa0}"  | :misleading
  left_to_right   | "\u{202d}"  | :misleading
  right_to_left   | "\u{202e}"  | :misleading
}

// Each way to save or launch an offer has to check it, since a draft may be older than the check.
type Way = create | update | launch

// Returns "" if it's accepted.
fn refusal_of(offer: Offer, way: Way) -> Text {
  var db = State {}, tx = saved_state.fake_tx("ann", Moment.epoch())
  db.campaigns.insert("1", Campaign { creator_id: "ann", offer })
  {
    match way {
      :create => _ = drafts.create(edit db, edit tx, offer)
      :update => _ = drafts.update(edit db, edit tx, "1", Edit.of(offer, offer))
      :launch => drafts.launch(edit db, edit tx, Seen.of(DraftSeen { id: "1", offer }), tx.now + 1h)
    }

    ""
  } catch calls.CallError(e) {
    e.message
  }
}

table Word | plain: Str | typed: Str {
  ember    | "Ember"    | "EMBER"
  duo      | "Duo"      | "duo"
  two      | "2"        | "2"
  cafe     | "Café"     | "Cafe\u{301}"
}

type Space = Piece where it.look is :space
type Unseen = Piece where it.look is :unseen

// A word as it might be typed or pasted, with an unseen character at some place in it.
data Typed { word: Word, unseen: Unseen, place: u8, space: Space }

fn as_typed(typed: Typed) -> Text {
  letters = "{typed.word.typed}{typed.space.text}"
  start = letters.first_bytes(Int(typed.place) % (letters.size + 1))
  "{start}{typed.unseen.text}{letters[start.size..]}"
}

test "two names are refused just if they read the same" (typed: [Typed; 2], other: Word) {
  var offer = stove()
  offer.versions[0].name = typed.map(as_typed).join("")
  (first, second) = (typed[0].word, each(typed[1].word, other))
  offer.versions[2].name = "{first.plain} {second.plain}"
  refusal = refusal_of(offer, each(Way.all))
  expect refusal == if second == typed[1].word { "Another version has this name." } else { "" }
}

test "a name is accepted just if something in it shows, and nothing misleads" (
  pieces: [Piece; 3],
  place: u8,
) {
  used = pieces[..each(1..=3)]
  var offer = stove()
  offer.versions[place % 3].name =
    VersionName.of(used.map(piece => Text(piece.text)).join("")) else return  // It's just spaces.
  is_fair = used.any(piece => piece.look is :visible) and not used.any(it => it.look is :misleading)
  refusal = refusal_of(offer, each(Way.all))
  expect if is_fair { refusal == "" } else { refusal.starts_with("Version {place % 3 + 1}'s name") }
}
