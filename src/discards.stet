// Staff discard the rankings of a disabled account. They're first told how many would go.
import calls { Seen }
import server/backend { Staff, Tx }
import server/members { Member }
import ./access
import ./facts
import ./roles { Role }
import ./schedule
import ./state { database, RankingKey, State }

// The account's rankings that would go if one of the staff discarded them now. Those that are
// locked stay, or an order could disagree with its campaign's rankings.
pub fn rankings_to_discard(
  db: State,
  staff_id: Str,
  rank: Int,
  id: Str,
  account: Member?,
  now: Moment,
) -> List<RankingKey> {
  claim succeeds == may_discard(staff_id, rank, account)
  claim if succeeds {
    every key: RankingKey {
      result.has(key)
        == (key.1 == id and db.rankings.row(key) is not none and facts.is_open_in(db, key.0, now))
    }
  }

  // So none is counted twice.
  claim if succeeds {
    every j in 0..result.size {
      every i in 0..j { result[i].0 < result[j].0 }
    }
  }

  backer = account else fail calls.not_found()
  if not access.may_change_account(staff_id, rank, backer) {
    fail calls.forbidden("Only someone who may enable this account can discard its rankings.")
  }

  if not backer.disabled { fail calls.forbidden("This account isn't disabled.") }
  db.rankings.all_with_key(it => it.backer, id).keys().filter(key => {
    db.campaigns.get(key.0) is some(campaign) and schedule.is_open(campaign, now)
  })
}

// How many of this account's rankings would go if they were discarded now.
pub fn count(staff: Staff, now: Moment, id: Str) -> Int {
  (db, account) = (database.state(), database.members().get(id))
  rankings_to_discard(db, staff.id, staff.role, id, account, now).size
}

const count_changed = "The number of their rankings has changed, so none was discarded. Try again."

// `stated` is how many the staff were told would go.
pub fn carry_out(edit db: State, edit tx: Tx, id: Str, stated: Seen<Int>) {
  keys = rankings_to_discard(db, tx.user_id, tx.role, id, tx.members.get(id), tx.now)
  stated.check_unchanged(keys.size, count_changed)
  for key in keys { db.rankings.remove(key) }
}

// ## What's claimed of discarding

// Staff may enable those below them, and an admin may also enable another admin.
pub spec fn may_discard(staff_id: Str, rank: Int, account: Member?) -> Bool {
  backer = account else return false
  is_other_admin = backer.role == rank and rank >= Role.admin.rank() and backer.id != staff_id
  backer.disabled and (backer.role < rank or is_other_admin)
}

// Their rankings of open campaigns all go. Nobody else's changes, and nor does one that's locked.
pub spec fn removes_just_theirs(before: State, after: State, id: Str, now: Moment) -> Bool {
  every key: RankingKey {
    if key.1 == id and facts.is_open_in(before, key.0, now) {
      after.rankings.row(key) is none
    } else {
      identical(after.rankings.row(key), before.rankings.row(key))
    }
  }
}
