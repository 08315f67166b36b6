// The second half of the count, which spends a creator's allowance of spare units on versions that
// the first half dropped. An order is still a Tally of backers, and its spares follow from that.
import ./count { Tally, best_choice }

// The most spares that a creator will buy, over all of a campaign's versions.
pub type Allowance = Int where 0 <= it <= 1_000_000, "Enter a whole number from 0 to 1,000,000."

// `order` is what's made once `version` has been brought back.
pub data Rescue { version: Size, order: Tally }

// Like a count's rounds, `rescues` is only shown for the made-up campaign in "How it works".
pub data Rescued { rescues: List<Rescue>, order: Tally }

// The whole count: what a campaign with these minimums, rankings and allowance orders.
pub fn final_order(minimums: [Size], rankings: [List<Size>], allowance: Allowance) -> Tally {
  spend(allowance, minimums, rankings, count.decide(minimums, rankings).order).order
}

// The spares that a version needs if it's made.
pub fn spares_for(backers: Size, minimum: Size) -> Size { max(0, minimum - backers) }

pub fn spares_in(order: Tally, minimums: [Size]) -> Int {
  order.standing.sum(version => spares_for(order.backers[version], minimums[version]))
}

pub fn units_in(order: Tally, minimums: [Size]) -> Int {
  order.backers.sum() + spares_in(order, minimums)
}

// Carries out the best rescue, and repeats until none qualifies.
pub fn spend(
  allowance: Allowance,
  minimums: [Size],
  rankings: [List<Size>],
  counted: Tally,
) -> Rescued {
  var rescues = List<Rescue>(), order = copy counted
  while allowance > 0 and best_rescue(allowance, minimums, rankings, order) is some(rescue) {
    order = copy rescue.order
    rescues.push(rescue)
  }

  Rescued { rescues, order }
}

// Of those that qualify, it's the one that adds the most backers. In a tie it's the one that needs
// fewer spares, and then the one that's listed earlier.
fn best_rescue(
  allowance: Allowance,
  minimums: [Size],
  rankings: [List<Size>],
  order: Tally,
) -> Rescue? {
  moves = moves_if_added(minimums.size, rankings, order.standing)
  tried = List<Rescue>.filled_by(minimums.size, version => Rescue {
    version,
    order: after_moves(order, moves[version]),
  })

  tried
    .filter(rescue => qualifies(allowance, minimums, order, rescue.order))
    .min_by(it => (-it.order.backers.sum(), spares_in(it.order, minimums), it.version))
}

// A version that's already being made moves nobody, so it never qualifies.
fn qualifies(allowance: Allowance, minimums: [Size], before: Tally, after: Tally) -> Bool {
  added = after.backers.sum() - before.backers.sum()
  spares = spares_in(after, minimums)
  spares <= allowance and added >= 1 and spares - spares_in(before, minimums) <= added
}

// `result[added][version]` is how many backers a version would gain or lose if `added` were made
// too. This reads the rankings once for all of them, since a recount for each would take too long.
fn moves_if_added(version_count: Size, rankings: [List<Size>], made: [Size]) -> List<List<Int>> {
  var moves = List.filled(version_count, List<Int>.filled(version_count, 0))
  for ranking in rankings { add_moves(edit moves, ranking, made) }
  moves
}

// A backer would move to any version that they rank above the one that they get.
fn add_moves(edit moves: List<List<Int>>, ranking: [Size], made: [Size]) {
  theirs = best_choice(ranking, made)
  for place, choice in ranking {
    if choice == theirs { return }
    if choice >= moves.size or ranking[..place].has(choice) { continue }
    moves[choice][choice] += 1
    if theirs is some(left) { moves[choice][left] -= 1 }
  }
}

// A version that's left with no backers isn't made.
fn after_moves(order: Tally, moves: [Int]) -> Tally {
  backers = List<Size>.filled_by(moves.size, version => order.backers[version] + moves[version])
  versions = List<Size>.filled_by(moves.size, version => version)
  Tally { standing: versions.filter(version => backers[version] > 0), backers }
}
