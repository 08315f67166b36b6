// Proves that asking for a hidden campaign gives nothing away. Nobody can tell that someone else's
// draft is there, and an outsider can only tell of a campaign that's taken down that it is.
// privacy.stet explains the method.
import calls { Edit, Seen }
import extra/data_table
import server/backend { Now, Staff, Tx, User }
import ../share/offer { Offer }
import ../share/ranking { Ranking }
import ../share/rescue { Allowance }
import ./allowances
import ./campaigns
import ./drafts { DraftSeen }
import ./orders
import ./privacy { agree, changes_agree }
import ./rankings
import ./recipients
import ./roles { Role }
import ./running { Deadline, Reason }
import ./state { State, Takedown }
import ./takedowns

// With `campaigns.get`, these are the exports that are given a campaign's id. Add a case for a new
// one. They're in groups, since one proof of them all is slow.
pub type Query = draft | order | recipients(data_table.Query) | ranking

pub type DraftChange =
  | run_again
  | update(Edit<Offer>)
  | launch(Seen<DraftSeen>, Moment)
  | delete(Seen<DraftSeen>)

pub type RunningChange =
  | postpone(Seen<Deadline>, Moment)
  | close_now(Seen<Deadline>, Seen<Allowance>)
  | call_off(Reason)
  | set_allowance(Edit<Allowance>)

pub type RankingChange = save(Seen<List<Size>>, Ranking) | withdraw(Seen<List<Size>>)

pub type StaffChange = take_down(Reason) | put_back(Seen<Takedown>)

// Returns rows that this user mustn't be able to tell from `db`, or none if they may see `id`. For
// a campaign that's taken down, that's any rows at all in which it's kept from them too.
fn look_alike(db: State, other: State, id: Str, user_id: Text?, rank: Int) -> State? {
  if is_taken_from(db, id, user_id, rank) and is_taken_from(other, id, user_id, rank) {
    return copy other
  }

  without_draft(db, id, user_id)
}

// Whether `id` is taken down, and the user isn't staff, its creator or one of its backers.
fn is_taken_from(db: State, id: Str, user_id: Text?, rank: Int) -> Bool {
  campaign = db.campaigns.get(id) else return false
  if campaign.takedown is none or campaign.stage is :draft { return false }
  asker_id = user_id else return true
  rank < Role.staff.rank()
    and asker_id != campaign.creator_id
    and not db.rankings.has((id, asker_id))
}

// Returns none unless `id` is a draft, and someone else's.
fn without_draft(db: State, id: Str, user_id: Text?) -> State? {
  draft = try db.campaigns.get(id)
  if draft.stage is not :draft or user_id == draft.creator_id { return none }
  var changed = copy db
  changed.campaigns.remove(id)
  changed
}

pub fn page_hides_campaigns(
  db: State,
  other: State,
  id: Text,
  user: User?,
  now: Now,
) -> ProofOnly<Bool> fails nothing {
  claim result

  changed = look_alike(db, other, id, user?.id, user?.role else 0) else return proof_only(true)
  agree(db, changed, it => campaigns.get(user, it, now, id))
}

pub fn queries_hide_campaigns(
  db: State,
  other: State,
  id: Text,
  user: User,
  query: Query,
) -> ProofOnly<Bool> fails nothing {
  claim result

  changed = look_alike(db, other, id, user.id, user.role) else return proof_only(true)
  match query {
    :draft => agree(db, changed, it => drafts.get(user, it, id))
    :order => agree(db, changed, it => orders.get(user, it, id))
    :recipients(wanted) => agree(db, changed, it => recipients.page(user, it, id, wanted))
    :ranking => agree(db, changed, it => rankings.mine(user, it, id))
  }
}

pub fn drafting_hides_campaigns(
  db: State,
  other: State,
  id: Text,
  tx: Tx,
  call: DraftChange,
) -> ProofOnly<Bool> fails nothing {
  claim result

  changed = look_alike(db, other, id, tx.user_id, tx.role) else return proof_only(true)
  changes_agree(db, changed, tx, (rows, trial) => match call {
    :run_again => _ = drafts.run_again(edit rows, edit trial, id)
    :update(change) => _ = drafts.update(edit rows, edit trial, id, change)
    :launch(seen, at) => if seen.value.id == id { drafts.launch(edit rows, edit trial, seen, at) }
    :delete(seen) => if seen.value.id == id { drafts.delete(edit rows, edit trial, seen) }
  })
}

pub fn running_hides_campaigns(
  db: State,
  other: State,
  id: Text,
  user: User,
  tx: Tx,
  call: RunningChange,
) -> ProofOnly<Bool> fails nothing {
  claim result

  changed = look_alike(db, other, id, tx.user_id, tx.role) else return proof_only(true)
  changes_agree(db, changed, tx, (rows, trial) => match call {
    :postpone(seen, at) => if seen.value.id == id {
      running.postpone(edit rows, edit trial, seen, at)
    }
    :close_now(seen, stated) => if seen.value.id == id {
      running.close_now(user, edit rows, edit trial, seen, stated)
    }
    :call_off(reason) => running.call_off(edit rows, edit trial, id, reason)
    :set_allowance(change) => _ = allowances.set(user, edit rows, edit trial, id, change)
  })
}

pub fn backing_hides_campaigns(
  db: State,
  other: State,
  id: Text,
  user: User,
  tx: Tx,
  call: RankingChange,
) -> ProofOnly<Bool> fails nothing {
  claim result

  changed = look_alike(db, other, id, tx.user_id, tx.role) else return proof_only(true)
  changes_agree(db, changed, tx, (rows, trial) => match call {
    :save(seen, ranking) => rankings.save(user, edit rows, edit trial, id, seen, ranking)
    :withdraw(seen) => rankings.withdraw(user, edit rows, edit trial, id, seen)
  })
}

pub fn takedowns_hide_drafts(
  db: State,
  id: Text,
  staff: Staff,
  tx: Tx,
  call: StaffChange,
) -> ProofOnly<Bool> fails nothing {
  claim result

  changed = without_draft(db, id, tx.user_id) else return proof_only(true)
  changes_agree(db, changed, tx, (rows, trial) => match call {
    :take_down(reason) => takedowns.take_down(staff, edit rows, edit trial, id, reason)
    :put_back(seen) => takedowns.put_back(staff, edit rows, edit trial, id, seen)
  })
}
