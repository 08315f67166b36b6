// Proves that nobody can tell anything about someone else's draft by asking for it, not even that
// it's there. privacy.stet explains the method.
import calls { Edit, Seen }
import server/backend { Now, Tx, User }
import ../share/offer { Offer }
import ../share/ranking { Ranking }
import ./campaigns
import ./drafts { DraftSeen }
import ./orders
import ./privacy { agree, changes_agree }
import ./rankings
import ./running { Deadline, Reason }
import ./state { State }

// With `campaigns.get`, these are the exports that are given a campaign's id. Add a case for a new
// one. They're in groups, since one proof of them all is slow.
pub type Query = draft | order | ranking

pub type DraftChange =
  | run_again
  | update(Edit<Offer>)
  | launch(Seen<DraftSeen>, Moment)
  | delete(Seen<DraftSeen>)

pub type RunningChange =
  | postpone(Seen<Deadline>, Moment)
  | close_now(Seen<Deadline>)
  | call_off(Reason)

pub type RankingChange = save(Seen<List<Size>>, Ranking) | withdraw(Seen<List<Size>>)

// Returns none unless `id` is a draft, and someone else's.
fn without_draft(db: State, id: Str, user_id: Text?) -> State? {
  draft = try db.campaigns.get(id)
  if draft.stage is not :draft or user_id == draft.creator_id { return none }
  var changed = copy db
  changed.campaigns.remove(id)
  changed
}

pub fn page_hides_drafts(db: State, id: Text, user: User?, now: Now) -> ProofOnly<Bool>
    fails nothing {
  claim result

  changed = without_draft(db, id, user?.id) else return proof_only(true)
  agree(db, changed, it => campaigns.get(user, it, now, id))
}

pub fn queries_hide_drafts(db: State, id: Text, user: User, query: Query) -> ProofOnly<Bool>
    fails nothing {
  claim result

  changed = without_draft(db, id, user.id) else return proof_only(true)
  match query {
    :draft => agree(db, changed, it => drafts.get(user, it, id))
    :order => agree(db, changed, it => orders.get(user, it, id))
    :ranking => agree(db, changed, it => rankings.mine(user, it, id))
  }
}

pub fn drafting_hides_drafts(db: State, id: Text, tx: Tx, call: DraftChange) -> ProofOnly<Bool>
    fails nothing {
  claim result

  changed = without_draft(db, id, tx.user_id) else return proof_only(true)
  changes_agree(db, changed, tx, (rows, trial) => match call {
    :run_again => _ = drafts.run_again(edit rows, edit trial, id)
    :update(change) => _ = drafts.update(edit rows, edit trial, id, change)
    :launch(seen, at) => if seen.value.id == id { drafts.launch(edit rows, edit trial, seen, at) }
    :delete(seen) => if seen.value.id == id { drafts.delete(edit rows, edit trial, seen) }
  })
}

pub fn running_hides_drafts(db: State, id: Text, tx: Tx, call: RunningChange) -> ProofOnly<Bool>
    fails nothing {
  claim result

  changed = without_draft(db, id, tx.user_id) else return proof_only(true)
  changes_agree(db, changed, tx, (rows, trial) => match call {
    :postpone(seen, at) => if seen.value.id == id {
      running.postpone(edit rows, edit trial, seen, at)
    }
    :close_now(seen) => if seen.value.id == id { running.close_now(edit rows, edit trial, seen) }
    :call_off(reason) => running.call_off(edit rows, edit trial, id, reason)
  })
}

pub fn backing_hides_drafts(
  db: State,
  id: Text,
  user: User,
  tx: Tx,
  call: RankingChange,
) -> ProofOnly<Bool> fails nothing {
  claim result

  changed = without_draft(db, id, tx.user_id) else return proof_only(true)
  changes_agree(db, changed, tx, (rows, trial) => match call {
    :save(seen, ranking) => rankings.save(user, edit rows, edit trial, id, seen, ranking)
    :withdraw(seen) => rankings.withdraw(user, edit rows, edit trial, id, seen)
  })
}
