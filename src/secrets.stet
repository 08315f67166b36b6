// The method of privacy.stet's proofs. Each makes a call on the saved rows, changes a secret, and
// makes the same call again. Nothing runs this code.
import server/backend { Tx, User }
import server/private_rows { Private }
import ../share/count
import ../share/rescue { Allowance }
import ./facts
import ./roles { Role }
import ./state { Ballot, RankingKey, State }

// Something that's hidden, and what it might have been instead.
pub type Secret =
  | ranking(RankingKey, other: Ballot)
  | allowance(campaign_id: Text, other: Private<Allowance>?)
  | named_campaign(other: State)

pub fn Secret.is_ranking_of(self, user_id: Text?) -> Bool {
  self is :ranking(key, _) and user_id == key.1
}

pub fn Secret.is_allowance_of(self, db: State, user_id: Text?) -> Bool {
  self is :allowance(id, _)
    and db.campaigns.get(id) is some(campaign)
    and user_id == campaign.creator_id
}

// Whether it's a ranking that shows in the list of backers of a campaign that this user created.
pub spec fn Secret.shows_in_list_of(self, db: State, user_id: Str) -> Bool {
  self is :ranking(key, other)
    and db.campaigns.row(key.0)?.creator_id == user_id
    and changes_award(db, key, other)
}

// All that a creator may learn from a ballot is the version that it gets, if any, and then its
// backer's address. Before the count it gets none.
pub spec fn changes_award(db: State, key: RankingKey, other: Ballot) -> Bool {
  stored = db.rankings.row(key) else return false
  made = facts.made_in(db, key.0)
  theirs = count.first_standing(facts.ranking_in(stored), made)
  theirs != count.first_standing(other.ranking, made)
    or (theirs is not none and facts.email_in(stored) != other.email)
}

// Whether a query gives the very same reply or refusal, whatever the secret is. `id` is the
// campaign that it names, if any.
pub fn Secret.is_kept<T, E>(
  self,
  db: State,
  user: User?,
  id: Text?,
  query: fn(State) -> T fails E,
) -> ProofOnly<Bool> {
  changed = @changed_in(db, id, user?.id, user?.role else 0) else return proof_only(true)
  agree(db, changed, query)
}

// The same for a mutation, which is made on copies.
pub fn Secret.is_kept_by_change<T, E>(
  self,
  db: State,
  tx: Tx,
  id: Text?,
  change: fn(edit State, edit Tx) -> T fails E,
) -> ProofOnly<Bool> {
  changed = @changed_in(db, id, tx.user_id, tx.role) else return proof_only(true)
  agree(db, changed, it => {
    var trial_db = copy it, trial_tx = copy tx

    // allow(lost-edit): only the reply matters here.
    change(edit trial_db, edit trial_tx)
  })
}

// ## Comparing two replies

// A refusal can give a secret away too.
type Reply<T, E> = given(T) | refused(E)

fn reply<T, E>(call: fn() -> T fails E) -> Reply<T, E> {
  :given(call() catch refusal { return :refused(refusal) })
}

fn agree<T, E>(db: State, changed: State, call: fn(State) -> T fails E) -> ProofOnly<Bool> {
  (first, second) = (reply(() => call(db)), reply(() => call(changed)))
  proof_only(identical(first, second))
}

// ## Changing a secret

// Returns none if the secret is a campaign, and the call names none that's hidden from this user.
fn Secret.changed_in(self, db: State, id: Text?, user_id: Text?, rank: Int) -> State? {
  match self {
    :ranking(key, other) => with_ballot(db, key, other)
    :allowance(campaign_id, other) => with_allowance(db, campaign_id, other)
    :named_campaign(other) => look_alike(db, other, try id, user_id, rank)
  }
}

// That someone backs a campaign is counted in public, so this only replaces a ballot that's there.
pub fn with_ballot(db: State, key: RankingKey, ballot: Ballot) -> State {
  var changed = copy db
  if db.rankings.get(key) is some(stored) {
    changed.rankings.put(key, Private(stored.owner, ballot))
  }

  changed
}

// An allowance is none if it has never been set.
fn with_allowance(db: State, id: Str, allowance: Private<Allowance>?) -> State {
  var changed = copy db
  if allowance is some(row) {
    changed.allowances.put(id, row)
  } else {
    changed.allowances.remove(id)
  }

  changed
}

// Returns rows that this user mustn't be able to tell from `db`, or none if they may see `id`. For
// someone else's draft, those are the rows without it. For a campaign that's taken down, they're
// any rows at all in which it's kept from them too.
fn look_alike(db: State, other: State, id: Str, user_id: Text?, rank: Int) -> State? {
  if is_taken_from(db, id, user_id, rank) and is_taken_from(other, id, user_id, rank) {
    return copy other
  }

  without_draft(db, id, user_id)
}

// Whether `id` is taken down, and the user isn't staff, its creator or one of its backers.
fn is_taken_from(db: State, id: Str, user_id: Text?, rank: Int) -> Bool {
  campaign = db.campaigns.get(id) else return false
  if campaign.takedown is none or campaign.stage is :draft { return false }
  asker_id = user_id else return true
  rank < Role.staff.rank()
    and asker_id != campaign.creator_id
    and not db.rankings.has((id, asker_id))
}

// Returns none unless `id` is a draft, and someone else's.
fn without_draft(db: State, id: Str, user_id: Text?) -> State? {
  draft = try db.campaigns.get(id)
  if draft.stage is not :draft or user_id == draft.creator_id { return none }
  var changed = copy db
  changed.campaigns.remove(id)
  changed
}
