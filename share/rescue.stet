// The second half of the count, which spends a creator's allowance of spare units on versions that
// the first half dropped. An order is still a Tally of backers, and its spares follow from that.
import ./count { Tally, backers_of, best_choice, is_right }
import ./offer { max_versions }
import ./right_rescue {
  is_best, is_order_for, leaves_nobody_worse_off, move_of, newly_served, none_qualifies,
  order_after, served, shortfall, shortfall_of,
}

// The most spares that a creator will buy, over all of a campaign's versions.
pub type Allowance = Int where 0 <= it <= 1_000_000, "Enter a whole number from 0 to 1,000,000."

// `order` is what's made once `version` has been brought back.
pub data Rescue { version: Size, order: Tally }

// Like a count's rounds, `rescues` is only shown for the made-up campaign in "How it works".
pub data Rescued { rescues: List<Rescue>, order: Tally }

// The whole count: what a campaign with these minimums, rankings and allowance orders.
pub fn final_order(minimums: [Size], rankings: [List<Size>], allowance: Allowance) -> Tally {
  proved require minimums.size <= max_versions and every minimum in minimums { minimum >= 1 }
  spec without = count.decide(minimums, rankings).order
  claim result == spend(allowance, minimums, rankings, without).order
  claim if allowance == 0 { result == without }

  // Each backer gets their highest choice that's made, and nothing is made of spares alone.
  claim is_right(result, minimums.size, rankings)
  claim every version in result.standing { result.backers[version] > 0 }

  // The harm that an allowance could do is to cost a backer their version, or a creator too much.
  claim leaves_nobody_worse_off(rankings, without.standing, result.standing)
  claim shortfall(result, minimums) <= allowance
  claim shortfall(result, minimums) <= newly_served(rankings, without.standing, result.standing)
  claim every version in 0..minimums.size {
    if rankings.count(ranking => ranking.first() == version) >= minimums[version] {
      result.standing.has(version)
    }
  }

  claim terminates
  claim never panics

  counted = count.decide(minimums, rankings).order
  order = spend(allowance, minimums, rankings, counted).order
  proof right_rescue.gains_are_newly_served(rankings, counted.standing, order.standing)
  order
}

// The spares that a version needs if it's made.
pub fn spares_for(backers: Size, minimum: Size) -> Int { max(0, minimum - backers) }

pub fn spares_in(order: Tally, minimums: [Size]) -> Int {
  require order.standing.size <= max_versions and order.backers.size == minimums.size
  require order.standing.all(version => version < minimums.size)
  claim result == shortfall(order, minimums)
  claim never panics

  order.standing.sum(version => spares_for(order.backers[version], minimums[version]))
}

pub fn units_in(order: Tally, minimums: [Size]) -> Int {
  order.backers.sum() + spares_in(order, minimums)
}

// Carries out the best rescue, and repeats until none qualifies.
pub fn spend(
  allowance: Allowance,
  minimums: [Size],
  rankings: [List<Size>],
  counted: Tally,
) -> Rescued {
  require minimums.size <= max_versions
  proved require is_right(counted, minimums.size, rankings)
  claim every number, rescue in result.rescues {
    is_best(rescue, order_after(number, result.rescues, counted), allowance, minimums, rankings)
  }

  claim result.order == order_after(result.rescues.size, result.rescues, counted)
  claim if allowance == 0 {
    result.rescues.is_empty()
  } else {
    none_qualifies(result.order, allowance, minimums, rankings)
  }

  claim follows_from(counted, result.order, allowance, minimums, rankings)
  claim terminates
  claim never panics

  var rescues = List<Rescue>(), order = copy counted
  while allowance > 0 and best_rescue(allowance, minimums, rankings, order) is some(rescue) {
    // The prover can do without these, but they say what each rescue keeps true.
    invariant follows_from(counted, order, allowance, minimums, rankings)
    invariant order == order_after(rescues.size, rescues, counted)
    invariant rescues.size <= served(rankings, order.standing)
    invariant allowance > 0 or rescues.is_empty()
    invariant every number, done in rescues {
      is_best(done, order_after(number, rescues, counted), allowance, minimums, rankings)
    }

    decreases rankings.size - served(rankings, order.standing)

    order = copy rescue.order
    rescues.push(rescue)
  }

  Rescued { rescues, order }
}

// What any number of rescues keep to, between an order and a later one.
spec fn follows_from(
  before: Tally,
  after: Tally,
  allowance: Int,
  minimums: [Size],
  rankings: [List<Size>],
) -> Bool {
  is_right(after, minimums.size, rankings)
    and leaves_nobody_worse_off(rankings, before.standing, after.standing)
    and shortfall(after, minimums) - shortfall(before, minimums)
      <= served(rankings, after.standing) - served(rankings, before.standing)
    and (after == before
      or (shortfall(after, minimums) <= allowance
        and every version in after.standing { after.backers[version] > 0 }))
}

// Of those that qualify, it's the one that adds the most backers. In a tie it's the one that needs
// fewer spares, and then the one that's listed earlier.
fn best_rescue(
  allowance: Allowance,
  minimums: [Size],
  rankings: [List<Size>],
  order: Tally,
) -> Rescue? {
  proved require minimums.size <= max_versions and is_right(order, minimums.size, rankings)
  claim if result is none { none_qualifies(order, allowance, minimums, rankings) }
  claim if result is some(rescue) {
    is_best(rescue, order, allowance, minimums, rankings)
      and follows_from(order, rescue.order, allowance, minimums, rankings)
      and served(rankings, rescue.order.standing) > served(rankings, order.standing)
  }

  moves = moves_if_added(minimums.size, rankings, order.standing)
  List<Trial>
    .filled_by(minimums.size, version => trial(version, minimums, rankings, order, moves))
    .filter(it => it.spares <= allowance and it.added >= 1 and it.added_spares <= it.added)
    .min_by(it => (-it.added, it.spares, it.rescue.version))
    .map(it => copy it.rescue)
}

// `added` is how many more backers get a version, and `spares` is for the whole order.
data Trial { rescue: Rescue, added: Int, spares: Int, added_spares: Int }

// A version that's already being made moves nobody, so it never qualifies. `rankings` is only for
// the claims.
fn trial(
  version: Size,
  minimums: [Size],
  rankings: [List<Size>],
  before: Tally,
  moves: [List<Int>],
) -> Trial {
  spec offered = before.standing + [version]
  proved require version < minimums.size <= max_versions
    and is_right(before, minimums.size, rankings)
  proved require are_moves(moves, minimums.size, rankings, before.standing)
  claim result.rescue.version == version
  claim is_order_for(offered, result.rescue.order, minimums.size, rankings)
  claim is_right(result.rescue.order, minimums.size, rankings)
  claim leaves_nobody_worse_off(rankings, before.standing, result.rescue.order.standing)
  claim result.added == newly_served(rankings, before.standing, offered)
  claim result.added
    == served(rankings, result.rescue.order.standing) - served(rankings, before.standing)
  claim if before.standing.has(version) { result.added == 0 }
  claim result.spares == shortfall_of(offered, minimums, rankings)
  claim result.spares == shortfall(result.rescue.order, minimums)
  claim result.added_spares == result.spares - shortfall(before, minimums)
  claim never panics

  // A version that's left with no backers isn't made.
  backers = List<Size>.filled_by(minimums.size, it => before.backers[it] + moves[version][it])
  versions = List<Size>.filled_by(minimums.size, it => it)
  order = Tally { standing: versions.filter(it => backers[it] > 0), backers }
  prove is_order_for(offered, order, minimums.size, rankings)
  proof right_rescue.empty_ones_move_nobody(offered, order, minimums.size, rankings)
  prove leaves_nobody_worse_off(rankings, before.standing, order.standing)
  proof right_rescue.backers_add_up(before, minimums.size, rankings)
  proof right_rescue.backers_add_up(order, minimums.size, rankings)
  proof right_rescue.gains_are_newly_served(rankings, before.standing, order.standing)
  proof pigeonhole_in_range(before.standing, it => it, 0, minimums.size)
  prove before.standing.size <= max_versions and order.standing.size <= max_versions
  spares = spares_in(order, minimums)
  Trial {
    added: order.backers.sum() - before.backers.sum(),
    spares,
    added_spares: spares - spares_in(before, minimums),
    rescue: Rescue { version, order },
  }
}

// `result[added][version]` is how many backers a version would gain or lose if `added` were made
// too. This reads the rankings once for all of them, since a recount for each would take too long.
fn moves_if_added(version_count: Size, rankings: [List<Size>], made: [Size]) -> List<List<Int>> {
  proved require every version in made { version < version_count }
  claim are_moves(result, version_count, rankings, made)

  var moves = List.filled(version_count, List<Int>.filled(version_count, 0))
  for done, ranking in rankings {
    invariant are_moves(moves, version_count, rankings[..done], made)

    add_moves(edit moves, ranking, made)
  }

  moves
}

spec fn is_square(moves: [List<Int>], size: Int) -> Bool {
  moves.size == size and every row in moves { row.size == size }
}

spec fn are_moves(moves: [List<Int>], size: Int, rankings: [List<Size>], made: [Size]) -> Bool {
  is_square(moves, size) and every added in 0..size {
    every version in 0..size {
      moves[added][version]
        == backers_of(version, rankings, made + [added]) - backers_of(version, rankings, made)
    }
  }
}

// A backer would move to any version that they rank above the one that they get.
fn add_moves(edit moves: List<List<Int>>, ranking: [Size], made: [Size]) {
  spec size = (old moves).size
  proved require is_square(moves, moves.size) and every version in made { version < moves.size }
  proved require every row in moves {
    every move in row { move.abs() <= Size.max_items() }
  }

  claim is_square(moves, size)
  claim every added in 0..size {
    every version in 0..size {
      moves[added][version] == (old moves)[added][version] + move_of(ranking, made, added, version)
    }
  }

  theirs = best_choice(ranking, made)
  for place, choice in ranking {
    invariant is_square(moves, size) and every better in ranking[..place] { not made.has(better) }
    invariant every added in 0..size {
      every version in 0..size {
        moves[added][version]
          == (old moves)[added][version]
            + if ranking[..place].has(added) {
              Int(version == added) - Int(theirs == version)
            } else {
              0
            }
      }
    }

    if choice == theirs { return }
    if choice >= moves.size or ranking[..place].has(choice) { continue }
    moves[choice][choice] += 1
    if theirs is some(left) { moves[choice][left] -= 1 }
  }
}
