// A campaign before its launch, when only its creator can see it.
import calls { Edit, Seen }
import server/backend { Tx, User }
import ../share/offer { Offer }
import ./access
import ./schedule
import ./state { Campaign, State, max_campaigns_each }
import ./version_names

// A draft as its creator saw it when they chose to launch or delete it.
pub data DraftSeen { key id: Text, offer: Offer }

export query get(user: User, db: State, id: Text) -> Offer { own_draft(db, user.id, id).offer }

// Returns the new draft's id.
export mutation create(edit db: State, edit tx: Tx, offer: Offer) -> Text {
  version_names.check(offer)
  add_draft(edit db, edit tx, offer)
}

// Starts a draft from one of the user's campaigns, for a second run. Returns its id.
export mutation run_again(edit db: State, edit tx: Tx, id: Text) -> Text {
  offer = access.own_campaign(db, tx.user_id, id).offer
  add_draft(edit db, edit tx, offer)
}

export mutation update(edit db: State, edit tx: Tx, id: Text, change: Edit<Offer>) -> Offer {
  saved = own_draft(db, tx.user_id, id)
  offer = change.over(saved.offer)
  version_names.check(offer)
  db.campaigns.put(id, Campaign { ..saved, offer })
  offer
}

export mutation launch(edit db: State, edit tx: Tx, seen: Seen<DraftSeen>, closes_at: Moment) {
  id = seen.value.id
  saved = own_draft(db, tx.user_id, id)
  seen.check_unchanged(DraftSeen { id, offer: saved.offer })
  version_names.check(saved.offer)  // An earlier release may have let more through.
  db.campaigns.put(id, Campaign { ..saved, stage: :open(schedule.closing_time(closes_at, tx.now)) })
}

export mutation delete(edit db: State, edit tx: Tx, seen: Seen<DraftSeen>) {
  id = seen.value.id
  seen.check_unchanged(DraftSeen { id, offer: own_draft(db, tx.user_id, id).offer })
  db.campaigns.remove(id)
  db.allowances.remove(id)
}

fn add_draft(edit db: State, edit tx: Tx, offer: Offer) -> Text {
  if db.campaigns.count_by(it => it.creator, tx.user_id) >= max_campaigns_each {
    fail calls.forbidden("You can have up to {max_campaigns_each} campaigns, including drafts.")
  }

  id = tx.new_id()
  db.campaigns.insert(id, Campaign { creator_id: tx.user_id, offer })
  id
}

fn own_draft(db: State, user_id: Str, id: Str) -> Campaign {
  campaign = access.own_campaign(db, user_id, id)
  if campaign.stage is not :draft {
    fail calls.forbidden("This campaign has been launched, so what it offers is final.")
  }

  campaign
}
