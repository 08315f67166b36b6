// Replays a count, a round at a time. Each version has a bar for its backers, and a mark at its
// minimum.
import widgets/tabs
import ../../share/count { Outcome, Round, Tally }
import ../../share/offer { Version }
import ./swatches { Paint }
import ./words

// The steps are the rounds, and then the result.
pub view Rounds(versions: [Version], outcome: Outcome) {
  var chosen = 0
  live last = outcome.rounds.size
  live step = min(@chosen, @last)
  live tally = outcome.rounds.get(@step)?.tally else outcome.order
  live dropping = outcome.rounds.get(@step)?.dropped
  live previous = outcome.rounds.get(@step - 1)

  // Every step has the same scale, so that a bar only grows when it gains backers.
  live scale =
    max(versions.map(version => version.minimum).max() else 1, outcome.order.backers.max() else 1)

  <tabs.Tabs
    id="rounds"
    aria-label="Rounds"
    items={List<Int>.filled_by(@last + 1, number => number)}
    selected={@step}
    on.select={@chosen = value}
  >
    view label(number) {
      if number == @last { "Result" } else { "Round {number + 1}" }
    }
  </tabs.Tabs>
  <tabs.Panel id="rounds" class="stack">
    <p class="story">
      if @previous is some(round) { "{what_moved(versions, round, @tally)} " }
      {what_happens(versions, @tally, @dropping)}
    </p>
    <ul class="bars">
      for position, version in versions key position {
        count = @tally.backers[position]
        <Bar
          version={version}
          count={count}
          gained={max(0, count - (@previous?.tally.backers.get(position) else count))}
          scale={@scale}
          is_standing={@tally.standing.has(position)}
          is_dropping={@dropping == position}
        />
      }
    </ul>
  </tabs.Panel>
}

view Bar(
  version: Version,
  count: Int,
  gained: Int,
  scale: Int,
  is_standing: Bool,
  is_dropping: Bool,
) {
  <li class.out={not is_standing}>
    <span class="name">{version.name}</span>
    <span class="track" aria-hidden="true">
      <Paint color={version.color} class="fill" style.width="{percent(count, scale)}%"/>
      <span class="mark" style.left="{percent(version.minimum, scale)}%"></span>
    </span>
    <span class="figures">
      if is_standing {
        "{count.with_commas()} of {version.minimum.with_commas()}"
        if gained > 0 { <small>" +{gained.with_commas()}"</small> }
      }
    </span>
    <span class="verdict">
      if not is_standing {
        "Dropped"
      } else if count >= version.minimum {
        <span class="status success">"Met"</span>
      } else {
        <span class="status" class.danger={is_dropping}>
          "{(version.minimum - count).with_commas()} short"
        </span>
      }
    </span>
  </li>
}

fn percent(count: Int, scale: Int) -> F64 { (F64(count) * 1000.0 / F64(scale)).round() / 10.0 }

// Says where the backers went when `round` dropped their version.
fn what_moved(versions: [Version], round: Round, next: Tally) -> Text {
  (name, had) = (versions[round.dropped].name, round.tally.backers[round.dropped])
  if had == 0 { return "{name} had no backers to move." }
  left = round.tally.backers.sum() - next.backers.sum()
  start = "{name} had {words.backers(had)}"
  if left == 0 {
    return "{start}, who moved down {if had == 1 { "their list" } else { "their lists" }}."
  }

  if left == had { return "{start}, with no choice left." }
  "{start}: {(had - left).with_commas()} moved to another version, and {left.with_commas()} had no choice left."
}

fn what_happens(versions: [Version], tally: Tally, dropping: Size?) -> Text {
  if dropping is some(version) {
    gap_of_dropped = versions[version].minimum - tally.backers[version]
    tied = tally.standing.count(
      other => versions[other].minimum - tally.backers[other] == gap_of_dropped
    )
    why = if tied > 1 {
      "is tied for furthest short, and loses the tie-break"
    } else {
      "is furthest short"
    }

    return "{versions[version].name} {why}, so it's dropped."
  }

  if tally.standing.is_empty() { return "No version is left, so nothing is made." }
  "Every version that's left has met its minimum, and is made."
}
