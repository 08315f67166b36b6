// Proves that replies don't depend on what their caller may not see. Each proof makes a call on the
// saved rows, changes the secret, and makes the same call again. Nothing runs this code.
import calls { Edit, Seen }
import extra/data_table { Query }
import server/backend { Now, Staff, Tx, User }
import server/members { Member }
import server/private_rows { Private }
import ../share/count { Tally }
import ../share/offer { Offer }
import ../share/ranking { Ranking }
import ../share/rescue { Allowance }
import ./access
import ./allowances
import ./announcements
import ./campaigns { Shelf }
import ./closing
import ./discards
import ./drafts
import ./facts
import ./orders
import ./people
import ./rankings
import ./recipients
import ./state { Ballot, Campaign, RankingKey, Reason, State, Takedown }
import ./takedowns

// A refusal can give a secret away too.
type Reply<T, E> = given(T) | refused(E)

fn reply<T, E>(call: fn() -> T fails E) -> Reply<T, E> {
  :given(call() catch refusal { return :refused(refusal) })
}

// That someone backs a campaign is counted in public, so this only replaces a ballot that's there.
fn with_ballot(db: State, key: RankingKey, ballot: Ballot) -> State {
  var changed = copy db
  if db.rankings.get(key) is some(stored) {
    changed.rankings.put(key, Private(stored.owner, ballot))
  }

  changed
}

// Whether a call gives the very same reply or refusal on both states.
pub fn agree<T, E>(db: State, changed: State, call: fn(State) -> T fails E) -> ProofOnly<Bool> {
  (first, second) = (reply(() => call(db)), reply(() => call(changed)))
  proof_only(identical(first, second))
}

// The same for a mutation, which is made on copies.
pub fn changes_agree<T, E>(
  db: State,
  changed: State,
  tx: Tx,
  change: fn(edit State, edit Tx) -> T fails E,
) -> ProofOnly<Bool> {
  agree(db, changed, it => {
    var trial_db = copy it, trial_tx = copy tx

    // allow(lost-edit): only the reply matters here.
    change(edit trial_db, edit trial_tx)
  })
}

// With the proofs below, these cover each query about campaigns, and each change to a ranking. Add
// a case for a new one.
pub type PublicCall = own_ranking(id: Text) | campaign(id: Text) | shelf(Shelf, after: Text)

pub type MemberCall =
  | created
  | draft(id: Text)
  | order(id: Text)
  | set_allowance(id: Text, Edit<Allowance>)
  | save(id: Text, Seen<List<Size>>, Ranking)
  | withdraw(id: Text, Seen<List<Size>>)

pub type StaffCall =
  | open_campaign_count(creator_id: Text)
  | take_down(id: Text, Reason)
  | put_back(id: Text, Seen<Takedown>)

pub fn public_calls_hide_rankings(
  db: State,
  key: RankingKey,
  other: Ballot,
  user: User?,
  now: Now,
  call: PublicCall,
) -> ProofOnly<Bool> fails nothing {
  claim result

  if user?.id == key.1 { return proof_only(true) }
  changed = with_ballot(db, key, other)
  match call {
    :own_ranking(id) => agree(db, changed, it => rankings.mine(user, it, id))
    :campaign(id) => agree(db, changed, it => campaigns.get(user, it, now, id))
    :shelf(shelf, after) => agree(db, changed, it => campaigns.browse(user, it, now, shelf, after))
  }
}

pub fn member_calls_hide_rankings(
  db: State,
  key: RankingKey,
  other: Ballot,
  user: User,
  tx: Tx,
  call: MemberCall,
) -> ProofOnly<Bool> fails nothing {
  claim result

  if user.id == key.1 { return proof_only(true) }
  changed = with_ballot(db, key, other)
  match call {
    :created => agree(db, changed, it => campaigns.created(user, it, tx.now))
    :draft(id) => agree(db, changed, it => drafts.get(user, it, id))
    :order(id) => agree(db, changed, it => orders.get(user, it, id))
    :set_allowance(id, change) => changes_agree(
      db,
      changed,
      tx,
      (rows, trial) => allowances.set(user, edit rows, edit trial, id, change),
    )
    :save(id, seen, ranking) => changes_agree(
      db,
      changed,
      tx,
      (rows, trial) => rankings.save(user, edit rows, edit trial, id, seen, ranking),
    )
    :withdraw(id, seen) => changes_agree(
      db,
      changed,
      tx,
      (rows, trial) => rankings.withdraw(user, edit rows, edit trial, id, seen),
    )
  }
}

pub fn staff_calls_hide_rankings(
  db: State,
  key: RankingKey,
  other: Ballot,
  staff: Staff,
  tx: Tx,
  call: StaffCall,
) -> ProofOnly<Bool> fails nothing {
  claim result

  changed = with_ballot(db, key, other)
  match call {
    :open_campaign_count(id) =>
      agree(db, changed, it => people.open_campaign_count(staff, it, tx.now, id))
    :take_down(id, reason) => changes_agree(
      db,
      changed,
      tx,
      (rows, trial) => takedowns.take_down(staff, edit rows, edit trial, id, reason),
    )
    :put_back(id, seen) => changes_agree(
      db,
      changed,
      tx,
      (rows, trial) => takedowns.put_back(staff, edit rows, edit trial, id, seen),
    )
  }
}

pub fn backed_list_hides_rankings(
  db: State,
  key: RankingKey,
  other: Ballot,
  user: User,
  now: Now,
) -> ProofOnly<Bool> fails nothing {
  claim result

  if user.id == key.1 { return proof_only(true) }
  changed = with_ballot(db, key, other)

  // Both walks find the same keys.
  first = db.rankings.all_with_key(it => it.backer, user.id).reversed().keys()
  second = changed.rankings.all_with_key(it => it.backer, user.id).reversed().keys()
  prove every found: RankingKey {
    first.has(found) == (found.1 == user.id and db.rankings.row(found) is not none)
  }

  prove every found: RankingKey {
    second.has(found) == (found.1 == user.id and db.rankings.row(found) is not none)
  }

  prove every j in 0..first.size {
    every i in 0..j { first[i].0 > first[j].0 }
  }

  prove every j in 0..second.size {
    every i in 0..j { second[i].0 > second[j].0 }
  }

  proof same_members_sorted(first, second, (a, b) => a.0 > b.0)

  agree(db, changed, it => rankings.backed(user, it, now))
}

// `people.discard_count` looks the account up by a port, which a proof can't call twice. So this
// has the rest of it, for any account.
pub fn discard_count_hides_rankings(
  db: State,
  key: RankingKey,
  other: Ballot,
  staff: Staff,
  now: Now,
  id: Text,
  account: Member?,
) -> ProofOnly<Bool> fails nothing {
  claim result

  changed = with_ballot(db, key, other)
  first = reply(() => discards.rankings_to_discard(db, staff.id, staff.role, id, account, now))
  second =
    reply(() => discards.rankings_to_discard(changed, staff.id, staff.role, id, account, now))
  if first is :given(keys) and second is :given(new_keys) {
    proof same_members_sorted(keys, new_keys, (a, b) => a.0 < b.0)
  }

  proof_only(identical(first, second))
}

pub fn discarding_hides_rankings(
  db: State,
  key: RankingKey,
  other: Ballot,
  staff: Staff,
  tx: Tx,
  id: Text,
  stated: Seen<Int>,
) -> ProofOnly<Bool> fails nothing {
  claim result

  changed = with_ballot(db, key, other)
  proof { unfold people.discard_rankings }

  account = tx.members.get(id)
  first = reply(() => discards.rankings_to_discard(db, tx.user_id, tx.role, id, account, tx.now))
  second =
    reply(() => discards.rankings_to_discard(changed, tx.user_id, tx.role, id, account, tx.now))
  if first is :given(keys) and second is :given(new_keys) {
    proof same_members_sorted(keys, new_keys, (a, b) => a.0 < b.0)
  }

  prove identical(first, second)
  changes_agree(
    db,
    changed,
    tx,
    (rows, trial) => people.discard_rankings(staff, edit rows, edit trial, id, stated),
  )
}

pub fn mail_hides_rankings(
  db: State,
  key: RankingKey,
  other: Ballot,
  id: Text,
  addressee_id: Text,
) -> ProofOnly<Bool> fails nothing {
  claim result

  if addressee_id == key.1 { return proof_only(true) }
  first = announcements.letter_for(db, id, addressee_id)
  second = announcements.letter_for(with_ballot(db, key, other), id, addressee_id)
  proof_only(identical(first, second))
}

// The backers' spreadsheet is made of these.
pub fn recipients_hide_rankings(
  db: State,
  key: RankingKey,
  other: Ballot,
  user_id: Text,
  id: Text,
  backer_ids: List<Text>,
) -> ProofOnly<Bool> fails nothing {
  claim result

  changed = with_ballot(db, key, other)
  compare_awards(db, key, other, id)
  compare_recipients(db, changed, user_id, id, backer_ids)
  is_same = agree(db, changed, it => recipients.among(it, user_id, id, backer_ids))
  proof_only(is_same or may_learn_of(db, key, other, user_id))
}

pub fn pages_hide_rankings(
  db: State,
  key: RankingKey,
  other: Ballot,
  user: User,
  id: Text,
  query: Query,
) -> ProofOnly<Bool> fails nothing {
  claim result

  changed = with_ballot(db, key, other)
  proof { unfold recipients.page }
  compare_awards(db, key, other, id)
  if db.campaigns.get(id) is some(campaign) {
    compare_backers(db, key, other, id)
    backer_ids = recipients.backers_of(db, id)
    compare_matches(db, changed, id, campaign.offer, backer_ids, query)
    found = recipients.matches(db, id, campaign.offer, backer_ids, query)
    shown = query.page_of(recipients.ids_in_order(found, query.order("name")))
    compare_recipients(db, changed, user.id, id, shown.rows)
  }

  is_same = agree(db, changed, it => recipients.page(user, it, id, query))
  proof_only(is_same or may_learn_of(db, key, other, user.id))
}

spec fn may_learn_of(db: State, key: RankingKey, other: Ballot, user_id: Str) -> Bool {
  db.campaigns.row(key.0)?.creator_id == user_id and changes_award(db, key, other)
}

// All that a creator may learn from a ballot is the version that it gets, if any, and then its
// backer's address. Before the count it gets none.
spec fn changes_award(db: State, key: RankingKey, other: Ballot) -> Bool {
  stored = db.rankings.row(key) else return false
  made = facts.made_in(db, key.0)
  theirs = count.first_standing(facts.ranking_in(stored), made)
  theirs != count.first_standing(other.ranking, made)
    or (theirs is not none and facts.email_in(stored) != other.email)
}

// The proofs above replace a ballot once the count has been saved, so they'd miss what the count
// had copied out of it. This counts a campaign on two different sets of ballots and allowances. If
// both come to the same order, they leave the same rows for everyone to read.
pub fn count_hides_rankings(
  db: State,
  other: State,
  tx: Tx,
  id: Text,
  campaign: Campaign,
  closed_at: Moment,
) -> ProofOnly<Bool> fails nothing {
  claim result

  proof { unfold closing.close }
  first = counted(copy db, copy tx, id, campaign, closed_at)
  second = counted(with_secrets_of(copy db, other), copy tx, id, campaign, closed_at)
  second_but_for_secrets = with_secrets_of(copy second, first)
  proof_only(
    order_in(first, id) != order_in(second, id) or identical(first, second_but_for_secrets)
  )
}

fn counted(take db: State, take tx: Tx, id: Str, campaign: Campaign, closed_at: Moment) -> State {
  // allow(lost-edit): only the rows matter here.
  closing.close(edit db, edit tx, id, campaign, closed_at)
  db
}

fn with_secrets_of(take db: State, other: State) -> State {
  db.rankings = copy other.rankings
  db.allowances = copy other.allowances
  db
}

spec fn order_in(db: State, id: Str) -> Tally? {
  :decided(decision) = (try db.campaigns.row(id)).stage else return none
  decision.order
}

// ## Lemmas
// These are ordinary code, so that their proofs can take it that the walks return.

spec fn keeps_awards(db: State, changed: State, id: Str) -> Bool {
  identical(changed.campaigns, db.campaigns)
    and identical(changed.names, db.names)
    and (every backer_id: Text {
      if access.award_of(db, id, backer_id) returns was
          and access.award_of(changed, id, backer_id) returns now {
        identical(was, now)
      }
    })
}

fn compare_awards(db: State, key: RankingKey, other: Ballot, id: Text) {
  claim if key.0 != id or not changes_award(db, key, other) {
    keeps_awards(db, with_ballot(db, key, other), id)
  }

  changed = with_ballot(db, key, other)
  prove every found: RankingKey {
    found == key or identical(changed.rankings.row(found), db.rankings.row(found))
  }

  prove if db.rankings.row(key) is some(was) {
    changed.rankings.row(key) is some(now)
      and now.owner == was.owner
      and facts.ranking_in(now) == other.ranking
      and facts.email_in(now) == other.email
  }
}

fn compare_recipients(db: State, changed: State, user_id: Text, id: Text, backer_ids: List<Text>) {
  claim if keeps_awards(db, changed, id)
      and recipients.among(db, user_id, id, backer_ids) returns was
      and recipients.among(changed, user_id, id, backer_ids) returns now {
    identical(was, now)
  }

  proof { unfold recipients.among }
  first = recipients.among(db, user_id, id, backer_ids) catch _ { return }
  second = recipients.among(changed, user_id, id, backer_ids) catch _ { return }
  prove if keeps_awards(db, changed, id) { identical(first, second) }
}

fn compare_matches(
  db: State,
  changed: State,
  id: Text,
  offer: Offer,
  backer_ids: List<Text>,
  query: Query,
) {
  claim if keeps_awards(db, changed, id) {
    identical(
      recipients.matches(db, id, offer, backer_ids, query),
      recipients.matches(changed, id, offer, backer_ids, query),
    )
  }

  proof { unfold recipients.matches }
  first = recipients.matches(db, id, offer, backer_ids, query)
  second = recipients.matches(changed, id, offer, backer_ids, query)
  prove if keeps_awards(db, changed, id) { identical(first, second) }
}

fn compare_backers(db: State, key: RankingKey, other: Ballot, id: Text) {
  claim identical(
    recipients.backers_of(db, id),
    recipients.backers_of(with_ballot(db, key, other), id),
  )

  changed = with_ballot(db, key, other)
  (keys, new_keys) = (db.rankings.all().under(id).keys(), changed.rankings.all().under(id).keys())
  prove every found: RankingKey { keys.has(found) == new_keys.has(found) }
  prove every j in 0..keys.size {
    every i in 0..j { keys[i].1 < keys[j].1 }
  }

  prove every j in 0..new_keys.size {
    every i in 0..j { new_keys[i].1 < new_keys[j].1 }
  }

  proof same_members_sorted(keys, new_keys, (a, b) => a.1 < b.1)
  proof facts.walk_finds_each_ballot(db, id)
  proof facts.walk_finds_each_ballot(changed, id)
  (backer_ids, new_ids) = (recipients.backers_of(db, id), recipients.backers_of(changed, id))
  prove identical(backer_ids, new_ids)
}
