fn dropped_in_order(outcome: Outcome) -> List<Size> { outcome.rounds.map(round => round.dropped) }

test "a dropped version's backers move down their lists, and can lift another over its minimum" {
  outcome = decide([3, 2, 4], [[0], [0, 1], [1], [2, 0], [2]])
  expect outcome.rounds.map(round => copy round.tally.backers) == [[2, 1, 2], [3, 1, 0]]
  expect dropped_in_order(outcome) == [2, 1]
  expect outcome.order == Tally { standing: [0], backers: [3, 0, 0] }
}

test "a backer skips a choice that was dropped earlier" {
  outcome = decide([9, 3, 1], [[1, 0, 2]])
  expect dropped_in_order(outcome) == [0, 1] and outcome.order.backers == [0, 0, 1]
}

test "what's dropped is furthest short in units, however many backers it has" {
  expect decide([6, 2], [[0, 1], [0, 1], [0, 1]]).order.backers == [0, 3]
}

test "of two that are equally short, the one with fewer backers goes, and then the later one" {
  expect dropped_in_order(decide([2, 3], [[0, 1], [1, 0], [1, 0]])) == [0]
  expect dropped_in_order(decide([3, 2], [[1, 0], [0, 1], [0, 1]])) == [1]
  expect dropped_in_order(decide([2, 2], [[0, 1], [1, 0]])) == [1]
}

test "a version that just meets its minimum is made, and with no backers nothing is" {
  expect decide([1, 1], [[0], [1]]).rounds.is_empty()
  expect decide([1, 1], []).order == Tally { standing: [], backers: [0, 0] }
}

// Only a rescue can bring it back.
test "a dropped version stays dropped, even if everyone would have taken it" {
  expect decide([2, 2, 2], [[0, 2], [1, 2]]).order.standing.is_empty()
}

// The count as people would do it on a table, by moving paper ballots between piles. Returns each
// version's pile at the end, which is empty if it was dropped.
pub fn count_by_hand(minimums: [Size], rankings: [List<Size>]) -> List<List<List<Size>>> {
  var piles = minimums.map(_ => List<List<Size>>()), is_dropped = minimums.map(_ => false)
  var in_hand = List<List<Size>>()
  in_hand.extend(rankings)
  loop {
    for ballot in in_hand {
      if ballot.first_where(choice => not is_dropped[choice]) is some(choice) {
        piles[choice].push(ballot)
      }
    }

    var worst = -1, worst_gap = 0
    for version, pile in piles {
      gap = minimums[version] - pile.size
      if is_dropped[version] or gap <= 0 or gap < worst_gap { continue }
      if gap > worst_gap or pile.size <= piles[worst].size { (worst, worst_gap) = (version, gap) }
    }

    if worst < 0 { return piles }
    is_dropped[worst] = true
    in_hand = replace(edit piles[worst], [])
  }
}

type Small = Int where 0 <= it <= 4

test "the count agrees with one by hand" (runs: [Small; 5], ballots: List<List<Small>>) {
  minimums = runs.map(run => Size(run + 1))
  rankings = ballots.map(ballot => ballot.map(choice => Size(choice)))
  (order, piles) = (decide(minimums, rankings).order, count_by_hand(minimums, rankings))
  for version, pile in piles {
    expect order.backers[version] == pile.size
    expect order.standing.has(version) != pile.is_empty()
    expect pile.all(ballot => best_choice(ballot, order.standing) == version)
  }

  expect decide(minimums, rankings.reversed()).order == order
}
