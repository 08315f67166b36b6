// What each rule in `State.rules` asks of one row. A row is none before it's added, and after it's
// removed. Only the rules may call these, so that a slip in a mutation can't be shared by its rule.
import ./state { Campaign, Stage }

pub fn is_changed_by_right(before: Campaign?, after: Campaign?, user_id: Str) -> Bool {
  (before is none or before?.creator_id == user_id)
    and (after is none or after?.creator_id == user_id)
}

pub fn keeps_its_offer(before: Campaign?, after: Campaign?) -> Bool {
  was = before else return true
  was.stage is :draft or after?.offer == was.offer
}

pub fn is_next_stage(before: Stage?, after: Stage?, now: Moment) -> Bool {
  match (before else :draft, after else :draft) {
    (:draft, :draft) => true
    (:draft, :open(closes_at)) => now < closes_at
    else => before == after
  }
}

pub fn takes_rankings(campaign: Campaign?, backer_id: Str, now: Moment) -> Bool {
  campaign?.stage is some(:open(closes_at))
    and now < closes_at
    and campaign?.creator_id != backer_id
}
