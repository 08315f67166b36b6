// What's claimed of rescues, in terms of the rankings themselves. None of this is built.
import ./count { Tally, backers_of, first_standing, is_right }
import ./rescue { Rescue }

// How far down their list a backer's version is. If they get none, it's past the end.
pub spec fn place_of(ranking: [Size], made: [Size]) -> Int {
  ranking.find_where(version => made.has(version)) else ranking.size
}

pub spec fn leaves_nobody_worse_off(rankings: [List<Size>], before: [Size], after: [Size]) -> Bool {
  every ranking in rankings { place_of(ranking, after) <= place_of(ranking, before) }
}

pub spec fn served(rankings: [List<Size>], made: [Size]) -> Int {
  rankings.count(ranking => first_standing(ranking, made) is not none)
}

// The backers who get nothing if `before` is made, and a version if `after` is.
pub spec fn newly_served(rankings: [List<Size>], before: [Size], after: [Size]) -> Int {
  rankings.count(ranking => {
    first_standing(ranking, before) is none and first_standing(ranking, after) is not none
  })
}

// What the versions in an order are short by, in all.
pub spec fn shortfall(order: Tally, minimums: [Size]) -> Int {
  order.standing.sum(version => max(0, minimums[version] - order.backers[version]))
}

// The same, if these were made, apart from any that would have no backers.
pub spec fn shortfall_of(made: [Size], minimums: [Size], rankings: [List<Size>]) -> Int {
  range_list(0, minimums.size).sum(version => {
    backers = backers_of(version, rankings, made)
    if backers == 0 { 0 } else { max(0, minimums[version] - backers) }
  })
}

// Whether this order gives every backer their highest choice of `offered`, and makes just the
// versions that then have a backer.
pub spec fn is_order_for(
  offered: [Size],
  order: Tally,
  version_count: Int,
  rankings: [List<Size>],
) -> Bool {
  order.backers.size == version_count
    and count.is_in_listed_order(order.standing)
    and (every version in order.standing { version < version_count })
    and (every version in 0..version_count {
      order.backers[version] == backers_of(version, rankings, offered)
        and order.standing.has(version) == (order.backers[version] > 0)
    })
}

pub spec fn qualifies(
  version: Size,
  order: Tally,
  allowance: Int,
  minimums: [Size],
  rankings: [List<Size>],
) -> Bool {
  added = newly_served(rankings, order.standing, order.standing + [version])
  spares = shortfall_of(order.standing + [version], minimums, rankings)
  not order.standing.has(version)
    and spares <= allowance
    and added >= 1
    and spares - shortfall(order, minimums) <= added
}

// The one that adds more backers goes first, then the one with fewer spares, and then the earlier.
pub spec fn goes_first(
  version: Size,
  other: Size,
  made: [Size],
  minimums: [Size],
  rankings: [List<Size>],
) -> Bool {
  (added, other_added) =
    (newly_served(rankings, made, made + [version]), newly_served(rankings, made, made + [other]))
  spares = shortfall_of(made + [version], minimums, rankings)
  other_spares = shortfall_of(made + [other], minimums, rankings)
  if added != other_added { return added > other_added }
  if spares != other_spares { return spares < other_spares }
  version <= other
}

pub spec fn is_best(
  rescue: Rescue,
  order: Tally,
  allowance: Int,
  minimums: [Size],
  rankings: [List<Size>],
) -> Bool {
  opaque
  rescue.version < minimums.size
    and qualifies(rescue.version, order, allowance, minimums, rankings)
    and is_order_for(order.standing + [rescue.version], rescue.order, minimums.size, rankings)
    and (every other in 0..minimums.size {
      if qualifies(other, order, allowance, minimums, rankings) {
        goes_first(rescue.version, other, order.standing, minimums, rankings)
      }
    })
}

pub spec fn none_qualifies(
  order: Tally,
  allowance: Int,
  minimums: [Size],
  rankings: [List<Size>],
) -> Bool {
  opaque
  every version in 0..minimums.size { not qualifies(version, order, allowance, minimums, rankings) }
}

// The order once the first `done` of these have been carried out.
pub spec fn order_after(done: Int, rescues: [Rescue], counted: Tally) -> Tally {
  if done == 0 { counted } else { rescues[done - 1].order }
}

// What one backer adds to `version`, or takes from it, if `added` is made too.
pub spec fn move_of(ranking: [Size], made: [Size], added: Size, version: Int) -> Int {
  Int(first_standing(ranking, made + [added]) == version)
    - Int(first_standing(ranking, made) == version)
}

// ## Lemmas

// Leaving out the versions that have no backers moves nobody.
pub proof fn empty_ones_move_nobody(
  offered: [Size],
  order: Tally,
  version_count: Size,
  rankings: [List<Size>],
) {
  require is_order_for(offered, order, version_count, rankings)
  require every version in offered { version < version_count }
  claim every ranking in rankings {
    first_standing(ranking, order.standing) == first_standing(ranking, offered)
      and place_of(ranking, order.standing) == place_of(ranking, offered)
  }

  claim is_right(order, version_count, rankings)
}

pub proof fn backers_add_up(order: Tally, version_count: Size, rankings: [List<Size>]) {
  require is_right(order, version_count, rankings)
  claim order.backers.sum() == served(rankings, order.standing)

  totals_add_up(order.standing, version_count, rankings)
}

proof fn totals_add_up(made: [Size], version_count: Size, rankings: [List<Size>]) {
  require every version in made { version < version_count }
  claim range_list(0, version_count).sum(version => backers_of(version, rankings, made))
    == served(rankings, made)

  last = rankings.last() else return
  earlier = rankings[..rankings.size - 1]
  totals_add_up(made, version_count, earlier)
  versions = range_list(0, version_count)

  // The last backer adds one to the version that they get, and nothing to any other.
  prove every version in versions {
    backers_of(version, rankings, made)
      == backers_of(version, earlier, made) + Int(first_standing(last, made) == version)
  }

  if first_standing(last, made) is some(theirs) {
    sum_differs_at(
      versions,
      theirs,
      version => backers_of(version, rankings, made),
      version => backers_of(version, earlier, made),
    )
  } else {
    sum_same(
      versions,
      version => backers_of(version, rankings, made),
      version => backers_of(version, earlier, made),
    )
  }
}

pub proof fn gains_are_newly_served(rankings: [List<Size>], before: [Size], after: [Size]) {
  require leaves_nobody_worse_off(rankings, before, after)
  claim served(rankings, after) - served(rankings, before) == newly_served(rankings, before, after)
}
