// Proves that only a creator's replies depend on their allowance. privacy.stet explains the method,
// and proves that a count leaves nothing of an allowance in public but the order.
import calls { Edit, Seen }
import extra/data_table { Query }
import server/backend { Now, Staff, Tx, User }
import server/members { Member }
import server/private_rows { Private }
import ../share/rescue { Allowance }
import ./allowances
import ./announcements
import ./campaigns { Shelf }
import ./discards
import ./drafts
import ./orders
import ./people
import ./privacy { agree, changes_agree }
import ./rankings
import ./recipients
import ./running { Deadline }
import ./state { State }

// Another allowance for a campaign. It's none for one that has never been set.
pub data Secret { campaign_id: Text, allowance: Private<Allowance>? }

// Returns none if the campaign is this user's own.
fn with_secret(db: State, secret: Secret, user_id: Text?) -> State? {
  if db.campaigns.get(secret.campaign_id) is some(campaign) and user_id == campaign.creator_id {
    return none
  }

  var changed = copy db
  if secret.allowance is some(allowance) {
    changed.allowances.put(secret.campaign_id, allowance)
  } else {
    changed.allowances.remove(secret.campaign_id)
  }

  changed
}

// These cover each query about campaigns, and each change that reads an allowance. Add a case for a
// new one.
pub type PublicCall = own_ranking(id: Text) | campaign(id: Text) | shelf(Shelf, after: Text)

pub type MemberCall =
  | created
  | backed
  | draft(id: Text)
  | order(id: Text)
  | recipients(id: Text, Query)

pub type Change = set(id: Text, Edit<Allowance>) | close_now(Seen<Deadline>, Seen<Allowance>)

pub fn public_calls_hide_allowances(
  db: State,
  secret: Secret,
  user: User?,
  now: Now,
  call: PublicCall,
) -> ProofOnly<Bool> fails nothing {
  claim result

  changed = with_secret(db, secret, user?.id) else return proof_only(true)
  match call {
    :own_ranking(id) => agree(db, changed, it => rankings.mine(user, it, id))
    :campaign(id) => agree(db, changed, it => campaigns.get(user, it, now, id))
    :shelf(shelf, after) => agree(db, changed, it => campaigns.browse(user, it, now, shelf, after))
  }
}

pub fn member_calls_hide_allowances(
  db: State,
  secret: Secret,
  user: User,
  now: Now,
  call: MemberCall,
) -> ProofOnly<Bool> fails nothing {
  claim result

  changed = with_secret(db, secret, user.id) else return proof_only(true)
  match call {
    :created => agree(db, changed, it => campaigns.created(user, it, now))
    :backed => agree(db, changed, it => rankings.backed(user, it, now))
    :draft(id) => agree(db, changed, it => drafts.get(user, it, id))
    :order(id) => agree(db, changed, it => orders.get(user, it, id))
    :recipients(id, query) => agree(db, changed, it => recipients.page(user, it, id, query))
  }
}

pub fn changes_hide_allowances(
  db: State,
  secret: Secret,
  user: User,
  tx: Tx,
  call: Change,
) -> ProofOnly<Bool> fails nothing {
  claim result

  changed = with_secret(db, secret, tx.user_id) else return proof_only(true)
  changes_agree(db, changed, tx, (rows, trial) => match call {
    :set(id, change) => allowances.set(user, edit rows, edit trial, id, change)
    :close_now(seen, stated) => {
      running.close_now(user, edit rows, edit trial, seen, stated)
      0
    }
  })
}

pub fn discarding_hides_allowances(
  db: State,
  secret: Secret,
  staff: Staff,
  tx: Tx,
  id: Text,
  account: Member?,
  stated: Seen<Int>,
) -> ProofOnly<Bool> fails nothing {
  claim result

  proof { unfold people.discard_rankings }

  changed = with_secret(db, secret, none) else return proof_only(true)
  same_count = agree(
    db,
    changed,
    it => discards.rankings_to_discard(it, staff.id, staff.role, id, account, tx.now),
  )
  same_reply = changes_agree(
    db,
    changed,
    tx,
    (rows, trial) => people.discard_rankings(staff, edit rows, edit trial, id, stated),
  )

  proof_only(same_count and same_reply)
}

pub fn mail_hides_allowances(
  db: State,
  secret: Secret,
  id: Text,
  addressee_id: Text,
) -> ProofOnly<Bool> fails nothing {
  claim result

  changed = with_secret(db, secret, addressee_id) else return proof_only(true)
  agree(db, changed, it => announcements.letter_for(it, id, addressee_id))
}
