// The count that decides which versions are made, and who gets which, before rescue.stet spends any
// spares. A version goes by its position in the campaign's list, and a ranking is a list of those,
// best first.

// `standing` has the versions that haven't been dropped, and `backers[version]` is how many backers
// like that one best of them.
pub data Tally { standing: List<Size>, backers: List<Size> }

pub data Round { tally: Tally, dropped: Size }

// `order` is the tally after the last round. With no allowance, that's made. The rounds can
// spell out a backer's ranking, so they're only shown for the made-up campaign in "How it works".
pub data Outcome { rounds: List<Round>, order: Tally }

// The version that a backer gets if just these are made.
pub fn best_choice(ranking: [Size], made: [Size]) -> Size? {
  // Nobody gets a version that they didn't list, or one that isn't made.
  claim if result is some(version) { ranking.has(version) and made.has(version) }

  // If a choice is being made, the backer gets that or one that they ranked higher.
  claim every place in 0..ranking.size {
    if made.has(ranking[place]) {
      any best in 0..=place { result == ranking[best] }
    }
  }

  claim result == first_standing(ranking, made)

  ranking.first_where(version => made.has(version))
}

pub spec fn backers_of(version: Int, rankings: [List<Size>], standing: [Size]) -> Int {
  rankings.count(ranking => first_standing(ranking, standing) == version)
}

pub spec fn first_standing(ranking: [Size], standing: [Size]) -> Size? {
  ranking.first_where(version => standing.has(version))
}

pub spec fn is_right(tally: Tally, version_count: Int, rankings: [List<Size>]) -> Bool {
  tally.backers.size == version_count
    and (every version in tally.standing { version < version_count })
    and is_in_listed_order(tally.standing)
    and (every version in 0..version_count {
      tally.backers[version] == backers_of(version, rankings, tally.standing)
    })
}

// So no version is there twice, which would put it on two lines of the factory order.
pub spec fn is_in_listed_order(versions: [Size]) -> Bool {
  every later in 0..versions.size {
    every earlier in 0..later { versions[earlier] < versions[later] }
  }
}

fn tally_up(version_count: Size, rankings: [List<Size>], standing: [Size]) -> Tally {
  proved require every version in standing { version < version_count }
  proved require is_in_listed_order(standing)
  claim result.standing == standing and is_right(result, version_count, rankings)

  var backers = List<Size>.filled(version_count, 0)
  for ranking in rankings {
    if best_choice(ranking, standing) is some(version) { backers[version] += 1 }
  }

  Tally { standing, backers }
}

// The version to drop next, or none if all that are standing have met their minimums. Of two that
// are equally short, it's the one with fewer backers, and then the one that's listed later.
fn furthest_short(minimums: [Size], tally: Tally) -> Size? {
  proved require every version in tally.standing { version < minimums.size }
  proved require tally.backers.size == minimums.size
  claim (result is none)
    == (every version in tally.standing { tally.backers[version] >= minimums[version] })
  claim if result is some(dropped) { is_furthest_short(dropped, minimums, tally) }

  tally.standing
    .filter(version => tally.backers[version] < minimums[version])
    .max_by(
      version => (minimums[version] - tally.backers[version], -tally.backers[version], version)
    )
}

spec fn is_furthest_short(dropped: Int, minimums: [Size], tally: Tally) -> Bool {
  if not (tally.standing.has(dropped) and dropped < minimums.size) { return false }
  short_by = minimums[dropped] - tally.backers[dropped]
  short_by > 0
    and (every other in tally.standing { minimums[other] - tally.backers[other] <= short_by })
    and (every other in tally.standing {
      if minimums[other] - tally.backers[other] == short_by { loses_tie(dropped, other, tally) }
    })
}

// The one with fewer backers goes, and then the one that the creator listed later.
spec fn loses_tie(dropped: Int, other: Int, tally: Tally) -> Bool {
  tally.backers[dropped] < tally.backers[other]
    or (tally.backers[dropped] == tally.backers[other] and dropped >= other)
}

// Drops the version that's furthest short, moves its backers down their lists, and repeats.
pub fn decide(minimums: [Size], rankings: [List<Size>]) -> Outcome {
  // The order has one unit for each backer who gets a version, and meets every minimum.
  claim is_right(result.order, minimums.size, rankings)
  claim every version in result.order.standing {
    result.order.backers[version] >= minimums[version]
  }

  // Each round counts the backers correctly, and drops the version that's furthest short.
  claim every round in result.rounds {
    is_right(round.tally, minimums.size, rankings)
      and is_furthest_short(round.dropped, minimums, round.tally)
  }

  // A version is in every round until one drops it.
  claim every number, round in result.rounds {
    every version in 0..minimums.size {
      round.tally.standing.has(version) != result.rounds[..number].any(it => it.dropped == version)
    }
  }

  // Nothing is left out unless a round dropped it.
  claim every version in 0..minimums.size {
    result.order.standing.has(version) != result.rounds.any(round => round.dropped == version)
  }

  // The harm that a count could do is to turn down a version that enough people wanted most.
  claim every version in 0..minimums.size {
    if rankings.count(ranking => ranking.first() == version) >= minimums[version] {
      result.order.standing.has(version)
    }
  }

  claim terminates
  claim never panics

  var rounds = List<Round>()
  var tally = tally_up(minimums.size, rankings, List<Size>.filled_by(minimums.size, i => i))
  while furthest_short(minimums, tally) is some(dropped) {
    decreases tally.standing.size

    standing = tally.standing.filter(version => version != dropped)
    rounds.push(Round { tally, dropped })
    tally = tally_up(minimums.size, rankings, standing)
  }

  Outcome { rounds, order: tally }
}
