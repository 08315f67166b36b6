// A campaign before its launch, when only its creator can see it.
import calls { Edit, Seen }
import unicode
import server/backend { Tx, User }
import ../share/offer { Offer }
import ./access
import ./schedule
import ./state { Campaign, State, max_campaigns_each }

// A draft as its creator saw it when they chose to launch or delete it.
pub data DraftSeen { key id: Text, offer: Offer }

export query get(user: User, db: State, id: Text) -> Offer { own_draft(db, user.id, id).offer }

// Returns the new draft's id.
export mutation create(edit db: State, edit tx: Tx, offer: Offer) -> Text {
  check_names(offer)
  add_draft(edit db, edit tx, offer)
}

// Starts a draft from one of the user's campaigns, for a second run. Returns its id.
export mutation run_again(edit db: State, edit tx: Tx, id: Text) -> Text {
  offer = access.own_campaign(db, tx.user_id, id).offer
  add_draft(edit db, edit tx, offer)
}

export mutation update(edit db: State, edit tx: Tx, id: Text, change: Edit<Offer>) -> Offer {
  saved = own_draft(db, tx.user_id, id)
  offer = change.over(saved.offer)
  check_names(offer)
  db.campaigns.put(id, Campaign { ..saved, offer })
  offer
}

export mutation launch(edit db: State, edit tx: Tx, seen: Seen<DraftSeen>, closes_at: Moment) {
  id = seen.value.id
  saved = own_draft(db, tx.user_id, id)
  seen.check_unchanged(DraftSeen { id, offer: saved.offer })
  check_names(saved.offer)  // An earlier release may have let more through.
  db.campaigns.put(id, Campaign { ..saved, stage: :open(schedule.closing_time(closes_at, tx.now)) })
}

export mutation delete(edit db: State, edit tx: Tx, seen: Seen<DraftSeen>) {
  id = seen.value.id
  seen.check_unchanged(DraftSeen { id, offer: own_draft(db, tx.user_id, id).offer })
  db.campaigns.remove(id)
  db.allowances.remove(id)
}

fn add_draft(edit db: State, edit tx: Tx, offer: Offer) -> Text {
  if db.campaigns.count_by(it => it.creator, tx.user_id) >= max_campaigns_each {
    fail calls.forbidden("You can have up to {max_campaigns_each} campaigns, including drafts.")
  }

  id = tx.new_id()
  db.campaigns.insert(id, Campaign { creator_id: tx.user_id, offer })
  id
}

fn own_draft(db: State, user_id: Str, id: Str) -> Campaign {
  campaign = access.own_campaign(db, user_id, id)
  if campaign.stage is not :draft {
    fail calls.forbidden("This campaign has been launched, so what it offers is final.")
  }

  campaign
}

// Backers and the factory know a version by its name, so none may look blank, and no two alike.
// This isn't a rule of the name's type, since an earlier release's offers have to stay readable.
fn check_names(offer: Offer) {
  claim if succeeds { offer.versions.all_distinct(version => version.name) }

  names = offer.versions.map(version => unicode.name_key(as_it_reads(version.name)))
  for position, name in names {
    field = "versions[{position}].name"

    // This gives the number, since the form that launches a draft has no such field.
    if flaw_in(offer.versions[position].name) is some(flaw) {
      fail calls.invalid("Version {position + 1}'s name has {flaw}", field: field)
    }

    if names[..position].has(name) {
      fail calls.invalid("Another version has this name.", field: field)
    }
  }
}

fn flaw_in(name: Str) -> Text? {
  for letter in name.chars {
    if misleading_kind(letter) is some(kind) {
      return "{kind} (U+{Int(letter).hex(4).upper_ascii()}). Type it again without that."
    }
  }

  if as_it_reads(name).is_blank() { "nothing visible." } else { none }
}

// These can look like a space or like nothing, or turn the letters round.
table misleading_kind(letter: Char) -> Str? {
  '\u{2800}'               => "a blank Braille cell"
  '\u{115f}' or '\u{1160}' or '\u{3164}' or '\u{ffa0}' => "a Hangul filler"
  '\u{202d}' or '\u{202e}' => "a direction override"
  else                     => none
}

// A page shows any run of spaces as one, and some characters not at all.
fn as_it_reads(name: Str) -> Text {
  var shown = ""
  for letter in name.chars {
    if letter.is_space() {
      if not shown.ends_with(" ") { shown.push(' ') }
    } else if not is_unseen(letter) {
      shown.push_char(letter)
    }
  }

  shown
}

// Unicode doesn't count the last few as ignorable, but they're only marks for other programs, and a
// note with no head.
fn is_unseen(letter: Char) -> Bool {
  letter.is_unsafe_to_print()
    or unicode.is_default_ignorable(letter)
    or letter is '\u{fff9}'..='\u{fffc}' | '\u{1d159}'
}
