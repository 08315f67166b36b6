// A campaign before its launch, when only its creator can see it.
import calls { Edit, Seen }
import unicode
import server/backend { Tx, User }
import ../share/offer { Offer }
import ./access
import ./schedule
import ./state { Campaign, State, max_campaigns_each }

// A draft as its creator saw it when they chose to launch or delete it.
pub data DraftSeen { key id: Text, offer: Offer }

export query get(user: User, db: State, id: Text) -> Offer { own_draft(db, user.id, id).offer }

// Returns the new draft's id.
export mutation create(edit db: State, edit tx: Tx, offer: Offer) -> Text {
  check_names_differ(offer)
  add_draft(edit db, edit tx, offer)
}

// Starts a draft from one of the user's campaigns, for a second run. Returns its id.
export mutation run_again(edit db: State, edit tx: Tx, id: Text) -> Text {
  offer = access.own_campaign(db, tx.user_id, id).offer
  add_draft(edit db, edit tx, offer)
}

export mutation update(edit db: State, edit tx: Tx, id: Text, change: Edit<Offer>) -> Offer {
  saved = own_draft(db, tx.user_id, id)
  offer = change.over(saved.offer)
  check_names_differ(offer)
  db.campaigns.put(id, Campaign { ..saved, offer })
  offer
}

export mutation launch(edit db: State, edit tx: Tx, seen: Seen<DraftSeen>, closes_at: Moment) {
  id = seen.value.id
  saved = own_draft(db, tx.user_id, id)
  seen.check_unchanged(DraftSeen { id, offer: saved.offer })
  check_names_differ(saved.offer)  // An earlier release may have let more through.
  db.campaigns.put(id, Campaign { ..saved, stage: :open(schedule.closing_time(closes_at, tx.now)) })
}

export mutation delete(edit db: State, edit tx: Tx, seen: Seen<DraftSeen>) {
  id = seen.value.id
  seen.check_unchanged(DraftSeen { id, offer: own_draft(db, tx.user_id, id).offer })
  db.campaigns.remove(id)
  db.allowances.remove(id)
}

fn add_draft(edit db: State, edit tx: Tx, offer: Offer) -> Text {
  if db.campaigns.count_by(it => it.creator, tx.user_id) >= max_campaigns_each {
    fail calls.forbidden("You can have up to {max_campaigns_each} campaigns, including drafts.")
  }

  id = tx.new_id()
  db.campaigns.insert(id, Campaign { creator_id: tx.user_id, offer })
  id
}

fn own_draft(db: State, user_id: Str, id: Str) -> Campaign {
  campaign = access.own_campaign(db, user_id, id)
  if campaign.stage is not :draft {
    fail calls.forbidden("This campaign has been launched, so what it offers is final.")
  }

  campaign
}

// Backers and the factory know a version by its name, so two mustn't look alike.
fn check_names_differ(offer: Offer) {
  claim if succeeds { offer.versions.all_distinct(version => version.name) }

  names = offer.versions.map(version => unicode.name_key(as_it_reads(version.name)))
  for position, name in names {
    if names[..position].has(name) {
      fail calls.invalid("Another version has this name.", field: "versions[{position}].name")
    }
  }
}

// A page shows any run of spaces as one, and some characters not at all.
fn as_it_reads(name: Str) -> Text {
  var shown = ""
  for letter in name.chars {
    if letter.is_space() {
      if not shown.ends_with(" ") { shown.push(' ') }
    } else if not (letter.is_unsafe_to_print() or unicode.is_default_ignorable(letter)) {
      shown.push_char(letter)
    }
  }

  shown
}
