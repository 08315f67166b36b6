// Explains the count with a made-up campaign. It runs the same code as a real closing does.
import ../../share/count
import ../../share/offer { Minimum, Version }
import ../../share/rescue { Allowance }
import ./layout { Layout }
import ./rounds { Rounds }
import ./swatches { Swatch }
import ./words

const stoves: List<Version> = [
  Version { id: 0, name: "Ember Solo", color: "#c2410c", price: 89.00, minimum: 40 },
  Version { id: 1, name: "Ember Duo", color: "#7c2d12", price: 119.00, minimum: 30 },
  Version { id: 2, name: "Moss Solo", color: "#65a30d", price: 89.00, minimum: 40 },
  Version { id: 3, name: "Moss Duo", color: "#365314", price: 119.00, minimum: 30 },
  Version { id: 4, name: "Titanium", color: "#94a3b8", price: 159.00, minimum: 50 },
]

// Some backers who all made the same ranking.
data Crowd { size: Size, ranking: List<Size> }

const crowds: List<Crowd> = [
  Crowd { size: 32, ranking: [0, 2] },
  Crowd { size: 5, ranking: [0] },
  Crowd { size: 14, ranking: [1, 3] },
  Crowd { size: 27, ranking: [2, 0] },
  Crowd { size: 21, ranking: [3, 2] },
  Crowd { size: 15, ranking: [4, 2, 0] },
  Crowd { size: 6, ranking: [4] },
]

const rankings: List<List<Size>> = crowds.flat_map(crowd => List.filled(crowd.size, crowd.ranking))

// This counts again, since a proof can't tell that two live values have the same minimums.
fn rescued_with(allowance: Allowance, minimums: [Size]) -> rescue.Rescued {
  rescue.spend(allowance, minimums, rankings, count.decide(minimums, rankings).order)
}

view GuideScreen() at "/how-it-works" in Layout {
  var versions = stoves
  var allowance: Allowance = 0
  var step = 0
  live minimums = @versions.map(version => Size(version.minimum))
  live outcome = count.decide(@minimums, rankings)
  live rescued = rescued_with(@allowance, @minimums)

  <title>"How it works"</title>
  <main class="flow">
    <h1>"How it works"</h1>
    <Steps/>
    <section>
      <hgroup>
        <h2>"Try it on a camping stove"</h2>
        <p>
          "It has {rankings.size} imaginary backers. Step through the rounds, change a minimum, or allow some spares to see a rescue."
        </p>
      </hgroup>
      <div class="with-panel">
        <div class="stack">
          <Rounds versions={@versions} outcome={@outcome} rescued={@rescued} chosen={edit @step}/>
        </div>
        <div class="card minimums">
          <h3>"Factory minimums"</h3>
          for position, version in @versions {
            <label>
              <span>{version.name}</span>
              <input
                type="range"
                aria-label="Minimum for {version.name}"
                min="5"
                max="70"
                step="5"
                value={edit @versions[position].minimum}
              />
              <output>"{version.minimum}"</output>
            </label>
          }
          <h3>"Spare units"</h3>
          <label>
            <span>"Allowance"</span>
            // An allowance changes none of the rounds, so this skips to the result.
            <input
              type="range"
              aria-label="Allowance"
              min="0"
              max="20"
              value={edit @allowance}
              on.input={@step = Int.max_value()}
            />
            <output>"{@allowance}"</output>
          </label>
        </div>
      </div>
    </section>
    <section>
      <hgroup>
        <h2>"Who gets which"</h2>
        <p>"In a real campaign, each backer sees only their own ranking."</p>
      </hgroup>
      <ul class="list">
        for position, crowd in crowds key position {
          <CrowdRow crowd={crowd} made={@rescued.order.standing}/>
        }
      </ul>
    </section>
    <RescueRules/>
  </main>
}

view RescueRules() {
  <section>
    <h2>"How rescues work"</h2>
    <ol class="rules">
      <li>
        "With an allowance of 0 there are none. Otherwise each version that isn't being made is tried, and every backer moves to their highest choice, so nobody is worse off."
      </li>
      <li>
        "A version that's left with no backers isn't made. Any other that's short needs spares, to reach its minimum exactly."
      </li>
      <li>
        "The rescue qualifies if the whole order's spares fit the allowance, at least one more backer gets a version, and it adds no more spares than it adds such backers. Those who only move up from a lower choice don't count."
      </li>
      <li>
        "The one that adds the most backers is carried out. In a tie, it's the one that needs fewer spares, and then the one listed earlier. That repeats until none qualifies."
      </li>
    </ol>
  </section>
}

view Steps() {
  <ol class="steps">
    <li>
      <h2>"The creator lists the versions"</h2>
      <p>"Each has a minimum: the smallest run that the factory will make."</p>
    </li>
    <li>
      <h2>"Backers rank them in private"</h2>
      <p>"List only those that you'd accept. You can change your mind until closing."</p>
    </li>
    <li>
      <h2>"The furthest short is dropped"</h2>
      <p>
        "Its backers move down their lists, and that repeats until all that are left meet their minimums. In a tie, the one with fewer backers goes, and then the one listed later."
      </p>
    </li>
    <li>
      <h2>"Spares can rescue a version"</h2>
      <p>
        "The creator may privately allow some spare units, to fill runs that are short. A dropped version can then come back, if that gives a version to backers who had none."
      </p>
    </li>
  </ol>
}

view CrowdRow(crowd: Crowd, made: [Size]) {
  <li>
    <div>
      {words.backers(crowd.size)}
      <small>{crowd.ranking.map(choice => stoves[choice].name).join(", then ")}</small>
    </div>
    <span class="row gets">
      if count.best_choice(crowd.ranking, made) is some(given) {
        <Swatch color={stoves[given].color}/>
        {stoves[given].name}
      } else {
        <span class="muted">"Nothing"</span>
      }
    </span>
  </li>
}
