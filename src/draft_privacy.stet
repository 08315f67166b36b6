// Proves that nobody can tell anything about someone else's draft by asking for it, not even that
// it's there. privacy.stet explains the method.
import calls { Edit, Seen }
import server/backend { Tx, User }
import ../share/offer { Offer }
import ../share/ranking { Ranking }
import ./campaigns
import ./drafts { DraftSeen }
import ./orders
import ./privacy { agree, reply }
import ./rankings
import ./running { Deadline, Reason }
import ./state { State }

// Every export that's given a campaign's id. Add a case for each new one.
pub type Call =
  | get_draft
  | get_order
  | get_ranking
  | run_again
  | update(Edit<Offer>)
  | launch(Seen<DraftSeen>, Moment)
  | delete(Seen<DraftSeen>)
  | postpone(Seen<Deadline>, Moment)
  | close_now(Seen<Deadline>)
  | call_off(Reason)
  | save(Seen<List<Size>>, Ranking)
  | withdraw(Seen<List<Size>>)

// Returns none unless `id` is a draft, and someone else's.
fn without_draft(db: State, id: Str, user_id: Text?) -> State? {
  draft = try db.campaigns.get(id)
  if draft.stage is not :draft or user_id == draft.creator_id { return none }
  var changed = copy db
  changed.campaigns.remove(id)
  changed
}

pub fn page_hides_drafts(db: State, id: Text, user: User?, tx: Tx) -> ProofOnly<Bool>
    fails nothing {
  claim result

  changed = without_draft(db, id, user?.id) else return proof_only(true)
  agree(db, changed, it => campaigns.get(user, it, tx.now, id))
}

pub fn calls_hide_drafts(db: State, id: Text, user: User, tx: Tx, call: Call) -> ProofOnly<Bool>
    fails nothing {
  claim result

  if tx.user_id != user.id { return proof_only(true) }
  changed = without_draft(db, id, user.id) else return proof_only(true)
  match call {
    :get_draft => agree(db, changed, it => drafts.get(user, it, id))
    :get_order => agree(db, changed, it => orders.get(user, it, id))
    :get_ranking => agree(db, changed, it => rankings.mine(user, it, id))
    else => {
      first = reply(() => attempt(db, tx, user, id, call))
      second = reply(() => attempt(changed, tx, user, id, call))
      prove identical(first, second) by { cases call }
      proof_only(identical(first, second))
    }
  }
}

fn attempt(db: State, tx: Tx, user: User, id: Text, call: Call) {
  var trial_db = copy db, trial_tx = copy tx

  // allow(lost-edit): only the reply matters here.
  mutate(edit trial_db, edit trial_tx, user, id, call)
}

fn mutate(edit db: State, edit tx: Tx, user: User, id: Text, call: Call) {
  match call {
    :run_again => _ = drafts.run_again(edit db, edit tx, id)
    :update(change) => _ = drafts.update(edit db, edit tx, id, change)
    :launch(seen, at) if seen.value.id == id => drafts.launch(edit db, edit tx, seen, at)
    :delete(seen) if seen.value.id == id => drafts.delete(edit db, edit tx, seen)
    :postpone(seen, at) if seen.value.id == id => running.postpone(edit db, edit tx, seen, at)
    :close_now(seen) if seen.value.id == id => running.close_now(edit db, edit tx, seen)
    :call_off(reason) => running.call_off(edit db, edit tx, id, reason)
    :save(seen, ranking) => rankings.save(user, edit db, edit tx, id, seen, ranking)
    :withdraw(seen) => rankings.withdraw(user, edit db, edit tx, id, seen)
    else => {}
  }
}
