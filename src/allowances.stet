// How many spare units a creator will buy. It isn't part of the offer, and only they may see it.
import calls { Edit }
import server/backend { Tx, User }
import server/private_rows { Private }
import ../share/rescue { Allowance }
import ./access
import ./facts
import ./schedule
import ./state { State }

export mutation set(
  user: User,
  edit db: State,
  edit tx: Tx,
  id: Text,
  change: Edit<Allowance>,
) -> Allowance {
  claim if succeeds { facts.allowance_in(db, id) == result }

  // This is handed an allowance, so it mustn't leave a copy in a public row.
  claim db.allowances.differs_only_at(old db.allowances, id)
  claim identical(db.campaigns, old db.campaigns) and identical(db.names, old db.names)

  campaign = access.own_campaign(db, tx.user_id, id)
  if campaign.stage is not :draft and not schedule.is_open(campaign, tx.now) {
    fail calls.forbidden("This campaign has ended, and its allowance is locked.")
  }

  allowance = change.over(access.own_allowance(db, user, id))
  db.allowances.put(id, Private(tx.user_id, allowance))
  allowance
}
