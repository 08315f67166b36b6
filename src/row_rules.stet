// What each rule in table_rules.stet asks of one row. A row is none before it's added, and after
// it's removed. A mutation's code mustn't call these, so that a slip in it can't be shared by its
// rule.
import server/members { Member }
import ../share/count { Tally }
import ../share/offer { Offer }
import ./roles { Role }
import ./state { Campaign, Stage }

pub fn is_creators_change(before: Campaign?, after: Campaign?, user_id: Str) -> Bool {
  (before is none or before?.creator_id == user_id)
    and (after is none or after?.creator_id == user_id)
}

// The count at the closing time is the one change that has no caller.
pub fn is_due_count(before: Campaign?, after: Campaign?, now: Moment) -> Bool {
  before?.stage is some(:open(closes_at)) and closes_at <= now and after?.stage is some(:decided(_))
}

// A call-off, or a change to nothing but the takedown.
pub fn is_staffs_change(before: Campaign?, after: Campaign?) -> Bool {
  (some(was), some(is_now)) = (before, after) else return false
  is_now.stage is :called_off(_) or is_now == Campaign { ..was, takedown: is_now.takedown }
}

// Whether it has been launched, and takes no more rankings.
pub fn has_stopped(stage: Stage, now: Moment) -> Bool {
  match stage {
    :draft => false
    :open(closes_at) => closes_at <= now
    :decided(_) | :called_off(_) => true
  }
}

pub fn keeps_its_offer(before: Campaign?, after: Campaign?) -> Bool {
  was = before else return true
  was.stage is :draft or (after?.offer == was.offer and after?.creator_id == was.creator_id)
}

pub fn is_next_stage(before: Stage?, after: Stage?, now: Moment) -> Bool {
  match (before else :draft, after else :draft) {
    (:draft, :draft) => true
    (:draft, :open(closes_at)) => now < closes_at
    (:open(closes_at), :open(later)) => later == closes_at or now < closes_at < later
    (:open(closes_at), :called_off(_)) => now < closes_at
    (:open(_), :decided(_)) => true
    else => before == after
  }
}

pub fn takes_rankings(campaign: Campaign?, now: Moment) -> Bool {
  campaign?.stage is some(:open(closes_at)) and now < closes_at
}

// Whether someone of this rank may remove the rankings of an account that isn't their own.
pub fn may_discard(rank: Int, account: Member?) -> Bool {
  backer = account else return false
  backer.disabled
    and rank >= Role.staff.rank()
    and (backer.role < rank or (backer.role == rank and rank >= Role.admin.rank()))
}

pub fn lists_only_its_versions(saved: Campaign?, ranking: [Size]) -> Bool {
  saved is some(campaign) and ranking.all(version => version < campaign.offer.versions.size)
}

// Whatever a version is short by is ordered as spares, so the allowance has to cover all of that.
pub fn meets_minimums(offer: Offer, order: Tally, allowance: Int) -> Bool {
  versions = offer.versions
  order.backers.size == versions.size
    and order.standing.all(made => made < versions.size and order.backers[made] > 0)
    and order.standing.sum(made => max(0, versions[made].minimum - order.backers[made]))
      <= allowance
}

pub fn has_a_unit_for_each(order: Tally, version_count: Size, rankings: [List<Size>]) -> Bool {
  claim result == count.is_right(order, version_count, rankings)

  if not lists_each_once(order.standing, version_count) { return false }
  var units = List<Size>.filled(version_count, 0)
  for done, ranking in rankings {
    invariant every version in 0..version_count {
      units[version] == count.backers_of(version, rankings[..done], order.standing)
    }

    if ranking.first_where(choice => order.standing.has(choice)) is some(version) {
      units[version] += 1
    }
  }

  units == order.backers
}

fn lists_each_once(versions: [Size], version_count: Size) -> Bool {
  claim result
    == (count.is_in_listed_order(versions)
      and (every version in versions { version < version_count }))

  for place, version in versions {
    if version >= version_count or (place > 0 and versions[place - 1] >= version) { return false }
  }

  true
}

pub fn names_differ(offer: Offer) -> Bool {
  claim result == offer.versions.all_distinct(version => version.name)

  for position, version in offer.versions {
    if offer.versions[..position].any(earlier => earlier.name == version.name) { return false }
  }

  true
}

pub fn makes_first_choices(offer: Offer, order: Tally, rankings: [List<Size>]) -> Bool {
  claim result == (every position, version in offer.versions {
    order.standing.has(position)
      or rankings.count(ranking => ranking.first() == position) < version.minimum
  })

  for position, version in offer.versions {
    if order.standing.has(position) { continue }
    if rankings.count(ranking => ranking.first() == position) >= version.minimum { return false }
  }

  true
}
