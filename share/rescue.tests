import ./count { count_by_hand }

// The rankings of some crowds, each of which is a number of backers and the ranking that they
// share.
pub fn crowds(all: [(Size, List<Size>)]) -> List<List<Size>> {
  all.flat_map(((size, ranking)) => List.filled(size, ranking))
}

// Each version's backers and spares.
fn units(minimums: [Size], rankings: [List<Size>], allowance: Allowance) -> List<(Int, Int)> {
  order = final_order(minimums, rankings, allowance)
  List<(Int, Int)>.filled_by(minimums.size, version => {
    backers = order.backers[version]
    (backers, if order.standing.has(version) { spares_for(backers, minimums[version]) } else { 0 })
  })
}

test "a version is rescued if the allowance covers its spares, and no more are bought" {
  rankings = crowds([(8, [0]), (5, [1])])
  expect units([10, 5], rankings, each(0, 1)) == [(0, 0), (5, 0)]
  expect units([10, 5], rankings, each(2, 50)) == [(8, 2), (5, 0)]
}

test "a rescue also has to pay for a version that it leaves short" {
  rankings = crowds([(7, [0]), (1, [0, 1]), (4, [1])])
  expect units([10, 5], rankings, 2) == [(0, 0), (5, 0)]
  expect units([10, 5], rankings, 3) == [(8, 2), (4, 1)]
}

test "a version that a rescue leaves with no backers isn't made" {
  rankings = crowds([(5, [0]), (2, [0, 1])])
  expect units([10, 2], rankings, 2) == [(0, 0), (2, 0)]
  expect units([10, 2], rankings, each(3, 50)) == [(7, 3), (0, 0)]
}

test "a rescue has to add a backer, and at least as many backers as spares" {
  expect units([10, 5], crowds([(5, [1]), (9, [0, 1])]), 50) == [(0, 0), (14, 0)]
  expect units([10, 5], crowds([(5, [1]), (4, [0])]), 50) == [(0, 0), (5, 0)]
  expect units([10, 5], crowds([(5, [1]), (5, [0])]), 50) == [(5, 5), (5, 0)]
}

test "the rescue that adds the most backers goes first, then the cheaper, then the earlier" {
  rankings = crowds([(7, [0]), (4, [1]), (7, [2])])
  expect units([10, 5, 8], rankings, 0) == [(0, 0), (0, 0), (0, 0)]
  expect units([10, 5, 8], rankings, 3) == [(0, 0), (4, 1), (7, 1)]
  expect units([10, 5, 8], rankings, 4) == [(7, 3), (0, 0), (7, 1)]
  expect units([10, 5, 8], rankings, 5) == [(7, 3), (4, 1), (7, 1)]
  expect units([5, 5], crowds([(4, [0]), (4, [1])]), 1) == [(4, 1), (0, 0)]
}

test "a rescue that needs no spares still needs an allowance" {
  expect units([2, 2, 2], [[0, 2], [1, 2]], 0) == [(0, 0), (0, 0), (0, 0)]
  expect units([2, 2, 2], [[0, 2], [1, 2]], 1) == [(0, 0), (0, 0), (2, 0)]
}

// The second is rescued first, for 5 backers and 3 spares. The first then takes all of those.
test "a rescue gets back the spares of an earlier one that it empties" {
  rankings = crowds([(5, [0, 1]), (1, [0])])
  expect units([10, 8], rankings, 3) == [(0, 0), (5, 3)]
  expect units([10, 8], rankings, 4) == [(6, 4), (0, 0)]
}

test "with no backers there's nothing to rescue" {
  expect final_order([1, 1], [], 1_000_000).standing.is_empty()
}

// Each version's pile of paper ballots, if just these are made.
fn deal(rankings: [List<Size>], is_made: [Bool]) -> List<List<List<Size>>> {
  var piles = is_made.map(_ => List<List<Size>>())
  for ballot in rankings {
    if ballot.first_where(choice => is_made[choice]) is some(choice) { piles[choice].push(ballot) }
  }

  piles
}

// The ballots in all the piles, and the spares that the piles need.
fn totals(minimums: [Size], piles: [List<List<Size>>]) -> (Int, Int) {
  var ballots = 0, spares = 0
  for version, pile in piles {
    ballots += pile.size
    if 0 < pile.size < minimums[version] { spares += minimums[version] - pile.size }
  }

  (ballots, spares)
}

// The whole count as people would do it, dealing every ballot again for each rescue that they try.
pub fn rescue_by_hand(
  minimums: [Size],
  rankings: [List<Size>],
  allowance: Int,
) -> List<List<List<Size>>> {
  var piles = count_by_hand(minimums, rankings)
  if allowance == 0 { return piles }
  loop {
    (ballots, spares) = totals(minimums, piles)
    var best = copy piles, most_added = 0, fewest_spares = 0
    for version, pile in piles {
      if not pile.is_empty() { continue }
      var is_made = piles.map(other => not other.is_empty())
      is_made[version] = true
      trial = deal(rankings, is_made)
      (new_ballots, needed) = totals(minimums, trial)
      added = new_ballots - ballots
      if needed > allowance or added < 1 or needed - spares > added { continue }
      if added > most_added or (added == most_added and needed < fewest_spares) {
        (best, most_added, fewest_spares) = (trial, added, needed)
      }
    }

    if most_added == 0 { return piles }
    piles = best
  }
}

type Small = Int where 0 <= it <= 4
type Choices = List<Small> where it.size <= 3

// The minimums go by the number of backers, so that most runs have versions that fall a little
// short.
test "the rescues agree with ones by hand" (runs: [Small; 5], ballots: List<(Small, Choices)>) {
  rankings = crowds(ballots.map(((size, choices)) => (Size(size), choices.map(it => Size(it)))))
  minimums = runs.map(run => Size(1 + run + rankings.size / 5))
  for allowance in [0, 1, 2, 3, 5, 8, 1_000_000] {
    order = final_order(minimums, rankings, allowance)
    piles = rescue_by_hand(minimums, rankings, allowance)
    expect spares_in(order, minimums) == totals(minimums, piles).1
    for version, pile in piles {
      expect order.backers[version] == pile.size
      expect order.standing.has(version) != pile.is_empty()
    }

    expect final_order(minimums, rankings.reversed(), allowance) == order
  }
}
