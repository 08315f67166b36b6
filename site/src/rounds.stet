// Replays a count, a round or a rescue at a time. Each version has a bar for its backers, and a
// mark at its minimum.
import widgets/tabs
import ../../share/count { Outcome, Round, Tally }
import ../../share/offer { Version }
import ../../share/rescue { Rescue, Rescued }
import ./swatches { Paint }
import ./words

// The steps are the rounds, then the rescues, and then the result. Each shows the tally that it
// starts from.
pub view Rounds(versions: [Version], outcome: Outcome, rescued: Rescued, edit chosen: Int) {
  live tallies = outcome.rounds.map(round => copy round.tally)
    + [outcome.order]
    + rescued.rescues.map(it => copy it.order)
  live last = @tallies.size - 1
  live step = min(@chosen, @last)
  live tally = @tallies[@step]
  live previous = @tallies.get(@step - 1)
  live dropping = outcome.rounds.get(@step)?.dropped
  live rescuing = rescued.rescues.get(@step - outcome.rounds.size)

  // Every step has the same scale, so that a bar only grows when it gains backers.
  live scale = max(
    versions.map(version => version.minimum).max() else 1,
    @tallies.flat_map(it => copy it.backers).max() else 1,
  )

  <tabs.Tabs
    id="rounds"
    aria-label="Rounds"
    items={List<Int>.filled_by(@last + 1, number => number)}
    selected={@step}
    on.select={@chosen = value}
  >
    view label(number) {
      if number == @last {
        "Result"
      } else if number < outcome.rounds.size {
        "Round {number + 1}"
      } else {
        "Rescue {number + 1 - outcome.rounds.size}"
      }
    }
  </tabs.Tabs>
  <tabs.Panel id="rounds" class="stack">
    <p class="story">
      if outcome.rounds.get(@step - 1) is some(round) { "{what_moved(versions, round, @tally)} " }
      if rescued.rescues.get(@step - 1 - outcome.rounds.size) is some(done) {
        "{versions[done.version].name} has been rescued. "
      }
      if @rescuing is some(next) {
        {why_rescued(versions, @tally, next)}
      } else {
        {what_happens(versions, @tally, @dropping)}
      }
    </p>
    <ul class="bars">
      for position, version in versions key position {
        count = @tally.backers[position]
        <Bar
          version={version}
          count={count}
          gained={max(0, count - (@previous?.backers.get(position) else count))}
          scale={@scale}
          is_standing={@tally.standing.has(position)}
          is_dropping={@dropping == position}
          is_order={@dropping is none}
        />
      }
    </ul>
  </tabs.Panel>
}

view Bar(
  version: Version,
  count: Int,
  gained: Int,
  scale: Int,
  is_standing: Bool,
  is_dropping: Bool,
  is_order: Bool,
) {
  <li class.out={not is_standing}>
    <span class="name">{version.name}</span>
    <span class="track" aria-hidden="true">
      <Paint color={version.color} class="fill" style.width="{percent(count, scale)}%"/>
      <span class="mark" style.left="{percent(version.minimum, scale)}%"></span>
    </span>
    <span class="figures">
      if is_standing {
        "{count.with_commas()} of {version.minimum.with_commas()}"
        if gained > 0 { <small>" +{gained.with_commas()}"</small> }
      }
    </span>
    <span class="verdict">
      if not is_standing {
        "Dropped"
      } else if count >= version.minimum {
        <span class="status success">"Met"</span>
      } else if is_order {
        <span class="status success">{words.spares(version.minimum - count)}</span>
      } else {
        <span class="status" class.danger={is_dropping}>
          "{(version.minimum - count).with_commas()} short"
        </span>
      }
    </span>
  </li>
}

fn percent(count: Int, scale: Int) -> F64 { (F64(count) * 1000.0 / F64(scale)).round() / 10.0 }

// Says where the backers went when `round` dropped their version.
fn what_moved(versions: [Version], round: Round, next: Tally) -> Text {
  (name, had) = (versions[round.dropped].name, round.tally.backers[round.dropped])
  if had == 0 { return "{name} had no backers to move." }
  left = round.tally.backers.sum() - next.backers.sum()
  start = "{name} had {words.backers(had)}"
  if left == 0 {
    return "{start}, who moved down {if had == 1 { "their list" } else { "their lists" }}."
  }

  if left == had { return "{start}, with no choice left." }
  "{start}: {(had - left).with_commas()} moved to another version, and {left.with_commas()} had no choice left."
}

fn what_happens(versions: [Version], tally: Tally, dropping: Size?) -> Text {
  if dropping is some(version) {
    gap_of_dropped = versions[version].minimum - tally.backers[version]
    tied = tally.standing.count(
      other => versions[other].minimum - tally.backers[other] == gap_of_dropped
    )
    why = if tied > 1 {
      "is tied for furthest short, and loses the tie-break"
    } else {
      "is furthest short"
    }

    return "{versions[version].name} {why}, so it's dropped."
  }

  if tally.standing.is_empty() { return "No version is left, so nothing is made." }
  spares = spares_in(versions, tally)
  if spares == 0 {
    return "Every version that's left has met its minimum, and is made."
  }

  "With {words.spares(spares)}, every version that's left meets its minimum, and is made."
}

fn why_rescued(versions: [Version], tally: Tally, next: Rescue) -> Text {
  added = next.order.backers.sum() - tally.backers.sum()
  "{versions[next.version].name} can be rescued: that gives a version to {words.backers(added)} who had none, and the order then needs {words.spares(spares_in(versions, next.order))}."
}

fn spares_in(versions: [Version], order: Tally) -> Int {
  rescue.spares_in(order, versions.map(version => version.minimum))
}
