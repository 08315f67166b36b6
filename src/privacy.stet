// Proves that replies don't depend on what their caller may not see: a ranking, an allowance,
// someone else's draft, or a campaign that's taken down. secrets.stet has the method.
//
// Each export has one proof, which is named for its file and itself, and covers every kind of
// secret. A proof begins with its exception, if it has one. For a new export, copy the nearest.
// test/privacy_has_each_export.py fails if one is missing, and lists those about accounts, which
// have none.
import calls { Edit, Seen }
import extra/data_table { Query }
import server/backend { Now, Staff, Tx, User }
import server/members { Member }
import ../share/count { Tally }
import ../share/offer { Offer }
import ../share/ranking { Ranking }
import ../share/rescue { Allowance }
import ./allowances
import ./campaigns { Shelf }
import ./closing
import ./discards
import ./drafts { DraftSeen }
import ./letters
import ./orders
import ./people
import ./privacy_lemmas {
  compare_awards, compare_discards, compare_pages, compare_recipients, compare_walks,
}
import ./rankings
import ./recipients
import ./running { Deadline }
import ./secrets { Secret, with_ballot }
import ./state { Campaign, Reason, State, Takedown }
import ./takedowns

// ## allowances.stet

pub fn allowances_set(
  db: State,
  secret: Secret,
  user: User,
  tx: Tx,
  id: Text,
  change: Edit<Allowance>,
) -> ProofOnly<Bool> fails nothing {
  claim result

  if secret.is_allowance_of(db, tx.user_id) { return proof_only(true) }
  secret.is_kept_by_change(db, tx, id, (rows, trial) => {
    allowances.set(user, edit rows, edit trial, id, change)
  })
}

// ## campaigns.stet
// A list names no campaign. Its own claims keep the hidden ones out of it.

pub fn campaigns_get(db: State, secret: Secret, user: User?, now: Now, id: Text) -> ProofOnly<Bool>
    fails nothing {
  claim result

  if secret.is_allowance_of(db, user?.id) { return proof_only(true) }
  secret.is_kept(db, user, id, it => campaigns.get(user, it, now, id))
}

pub fn campaigns_created(db: State, secret: Secret, user: User, now: Now) -> ProofOnly<Bool>
    fails nothing {
  claim result

  secret.is_kept(db, user, none, it => campaigns.created(user, it, now))
}

pub fn campaigns_browse(
  db: State,
  secret: Secret,
  user: User?,
  now: Now,
  shelf: Shelf,
  after: Text,
) -> ProofOnly<Bool> fails nothing {
  claim result

  secret.is_kept(db, user, none, it => campaigns.browse(user, it, now, shelf, after))
}

// ## drafts.stet
// These leave out a new draft's id, which the store makes up.

pub fn drafts_get(db: State, secret: Secret, user: User, id: Text) -> ProofOnly<Bool>
    fails nothing {
  claim result

  secret.is_kept(db, user, id, it => drafts.get(user, it, id))
}

pub fn drafts_create(db: State, secret: Secret, tx: Tx, offer: Offer) -> ProofOnly<Bool>
    fails nothing {
  claim result

  secret.is_kept_by_change(db, tx, none, (rows, trial) => {
    _ = drafts.create(edit rows, edit trial, offer)
  })
}

pub fn drafts_run_again(db: State, secret: Secret, tx: Tx, id: Text) -> ProofOnly<Bool>
    fails nothing {
  claim result

  secret.is_kept_by_change(db, tx, id, (rows, trial) => {
    _ = drafts.run_again(edit rows, edit trial, id)
  })
}

pub fn drafts_update(
  db: State,
  secret: Secret,
  tx: Tx,
  id: Text,
  change: Edit<Offer>,
) -> ProofOnly<Bool> fails nothing {
  claim result

  secret.is_kept_by_change(db, tx, id, (rows, trial) => {
    drafts.update(edit rows, edit trial, id, change)
  })
}

pub fn drafts_launch(
  db: State,
  secret: Secret,
  tx: Tx,
  seen: Seen<DraftSeen>,
  at: Moment,
) -> ProofOnly<Bool> fails nothing {
  claim result

  secret.is_kept_by_change(db, tx, seen.value.id, (rows, trial) => {
    drafts.launch(edit rows, edit trial, seen, at)
  })
}

pub fn drafts_delete(db: State, secret: Secret, tx: Tx, seen: Seen<DraftSeen>) -> ProofOnly<Bool>
    fails nothing {
  claim result

  secret.is_kept_by_change(db, tx, seen.value.id, (rows, trial) => {
    drafts.delete(edit rows, edit trial, seen)
  })
}

// ## orders.stet

pub fn orders_get(db: State, secret: Secret, user: User, id: Text) -> ProofOnly<Bool>
    fails nothing {
  claim result

  if secret.is_ranking_of(user.id) { return proof_only(true) }
  secret.is_kept(db, user, id, it => orders.get(user, it, id))
}

// ## people.stet

pub fn people_open_campaign_count(
  db: State,
  secret: Secret,
  staff: Staff,
  now: Now,
  id: Text,
) -> ProofOnly<Bool> fails nothing {
  claim result

  secret.is_kept(db, none, none, it => people.open_campaign_count(staff, it, now, id))
}

// The export looks the account up by a port, which a proof can't call twice. So this has the rest
// of it, for any account.
pub fn people_discard_count(
  db: State,
  secret: Secret,
  staff: Staff,
  now: Now,
  id: Text,
  account: Member?,
) -> ProofOnly<Bool> fails nothing {
  claim result

  if secret is :ranking(key, other) {
    compare_discards(db, key, other, staff.id, staff.role, id, account, now)
  }

  secret.is_kept(db, none, none, it => {
    discards.rankings_to_discard(it, staff.id, staff.role, id, account, now)
  })
}

pub fn people_discard_rankings(
  db: State,
  secret: Secret,
  staff: Staff,
  tx: Tx,
  id: Text,
  stated: Seen<Int>,
) -> ProofOnly<Bool> fails nothing {
  claim result

  proof { unfold people.discard_rankings }
  if secret is :ranking(key, other) {
    compare_discards(db, key, other, tx.user_id, tx.role, id, tx.members.get(id), tx.now)
  }

  secret.is_kept_by_change(db, tx, none, (rows, trial) => {
    people.discard_rankings(staff, edit rows, edit trial, id, stated)
  })
}

// ## rankings.stet

pub fn rankings_mine(db: State, secret: Secret, user: User?, id: Text) -> ProofOnly<Bool>
    fails nothing {
  claim result

  if secret.is_ranking_of(user?.id) { return proof_only(true) }
  secret.is_kept(db, user, id, it => rankings.mine(user, it, id))
}

pub fn rankings_backed(db: State, secret: Secret, user: User, now: Now) -> ProofOnly<Bool>
    fails nothing {
  claim result

  if secret.is_ranking_of(user.id) { return proof_only(true) }
  if secret is :ranking(key, other) { compare_walks(db, with_ballot(db, key, other), user.id) }
  secret.is_kept(db, user, none, it => rankings.backed(user, it, now))
}

pub fn rankings_save(
  db: State,
  secret: Secret,
  user: User,
  tx: Tx,
  id: Text,
  seen: Seen<List<Size>>,
  ranking: Ranking,
) -> ProofOnly<Bool> fails nothing {
  claim result

  if secret.is_ranking_of(user.id) { return proof_only(true) }
  secret.is_kept_by_change(db, tx, id, (rows, trial) => {
    rankings.save(user, edit rows, edit trial, id, seen, ranking)
  })
}

pub fn rankings_withdraw(
  db: State,
  secret: Secret,
  user: User,
  tx: Tx,
  id: Text,
  seen: Seen<List<Size>>,
) -> ProofOnly<Bool> fails nothing {
  claim result

  if secret.is_ranking_of(user.id) { return proof_only(true) }
  secret.is_kept_by_change(db, tx, id, (rows, trial) => {
    rankings.withdraw(user, edit rows, edit trial, id, seen)
  })
}

// ## recipients.stet

pub fn recipients_page(
  db: State,
  secret: Secret,
  user: User,
  id: Text,
  query: Query,
) -> ProofOnly<Bool> fails nothing {
  claim result

  if secret is :ranking(key, other) { compare_pages(db, key, other, user, id, query) }
  is_kept = secret.is_kept(db, user, id, it => recipients.page(user, it, id, query))
  proof_only(is_kept or secret.shows_in_list_of(db, user.id))
}

// ## running.stet

pub fn running_postpone(
  db: State,
  secret: Secret,
  tx: Tx,
  seen: Seen<Deadline>,
  at: Moment,
) -> ProofOnly<Bool> fails nothing {
  claim result

  secret.is_kept_by_change(db, tx, seen.value.id, (rows, trial) => {
    running.postpone(edit rows, edit trial, seen, at)
  })
}

pub fn running_close_now(
  db: State,
  secret: Secret,
  user: User,
  tx: Tx,
  seen: Seen<Deadline>,
  stated: Seen<Allowance>,
) -> ProofOnly<Bool> fails nothing {
  claim result

  if secret.is_allowance_of(db, tx.user_id) { return proof_only(true) }
  secret.is_kept_by_change(db, tx, seen.value.id, (rows, trial) => {
    running.close_now(user, edit rows, edit trial, seen, stated)
  })
}

pub fn running_call_off(
  db: State,
  secret: Secret,
  tx: Tx,
  id: Text,
  reason: Reason,
) -> ProofOnly<Bool> fails nothing {
  claim result

  secret.is_kept_by_change(db, tx, id, (rows, trial) => {
    running.call_off(edit rows, edit trial, id, reason)
  })
}

// ## takedowns.stet

pub fn takedowns_take_down(
  db: State,
  secret: Secret,
  staff: Staff,
  tx: Tx,
  id: Text,
  reason: Reason,
) -> ProofOnly<Bool> fails nothing {
  claim result

  secret.is_kept_by_change(db, tx, id, (rows, trial) => {
    takedowns.take_down(staff, edit rows, edit trial, id, reason)
  })
}

pub fn takedowns_put_back(
  db: State,
  secret: Secret,
  staff: Staff,
  tx: Tx,
  id: Text,
  seen: Seen<Takedown>,
) -> ProofOnly<Bool> fails nothing {
  claim result

  secret.is_kept_by_change(db, tx, id, (rows, trial) => {
    takedowns.put_back(staff, edit rows, edit trial, id, seen)
  })
}

// ## What isn't an export

pub fn mail_hides_secrets(
  db: State,
  secret: Secret,
  id: Text,
  addressee_id: Text,
) -> ProofOnly<Bool> fails nothing {
  claim result

  if secret.is_ranking_of(addressee_id) { return proof_only(true) }
  secret.is_kept(db, none, none, it => letters.letter_for(it, id, addressee_id))
}

// The backers' spreadsheet is made of these batches.
pub fn batches_hide_secrets(
  db: State,
  secret: Secret,
  user_id: Text,
  id: Text,
  backer_ids: List<Text>,
) -> ProofOnly<Bool> fails nothing {
  claim result

  if secret is :ranking(key, other) {
    compare_awards(db, key, other, id)
    compare_recipients(db, with_ballot(db, key, other), user_id, id, backer_ids)
  }

  is_kept = secret.is_kept(db, none, none, it => recipients.among(it, user_id, id, backer_ids))
  proof_only(is_kept or secret.shows_in_list_of(db, user_id))
}

// The proofs above change a secret once the count has been saved, so they'd miss what the count
// had copied out of it. This counts a campaign on two different sets of ballots and allowances. If
// both come to the same order, they leave the same rows for everyone to read.
pub fn count_hides_secrets(
  db: State,
  other: State,
  tx: Tx,
  id: Text,
  campaign: Campaign,
  closed_at: Moment,
) -> ProofOnly<Bool> fails nothing {
  claim result

  proof { unfold closing.close }
  first = counted(copy db, copy tx, id, campaign, closed_at)
  second = counted(with_secrets_of(copy db, other), copy tx, id, campaign, closed_at)
  second_but_for_secrets = with_secrets_of(copy second, first)
  proof_only(
    order_in(first, id) != order_in(second, id) or identical(first, second_but_for_secrets)
  )
}

fn counted(take db: State, take tx: Tx, id: Str, campaign: Campaign, closed_at: Moment) -> State {
  // allow(lost-edit): only the rows matter here.
  closing.close(edit db, edit tx, id, campaign, closed_at)
  db
}

fn with_secrets_of(take db: State, other: State) -> State {
  db.rankings = copy other.rankings
  db.allowances = copy other.allowances
  db
}

spec fn order_in(db: State, id: Str) -> Tally? {
  :decided(decision) = (try db.campaigns.row(id)).stage else return none
  decision.order
}
