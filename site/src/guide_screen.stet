// Explains the count with a made-up campaign. It runs the same code as a real closing does.
import ../../share/count
import ../../share/offer { Minimum, Version }
import ./layout { Layout }
import ./rounds { Rounds }
import ./swatches { Swatch }
import ./words

const stoves: List<Version> = [
  Version { id: 0, name: "Ember Solo", color: "#c2410c", price: 89.00, minimum: 40 },
  Version { id: 1, name: "Ember Duo", color: "#7c2d12", price: 119.00, minimum: 30 },
  Version { id: 2, name: "Moss Solo", color: "#65a30d", price: 89.00, minimum: 40 },
  Version { id: 3, name: "Moss Duo", color: "#365314", price: 119.00, minimum: 30 },
  Version { id: 4, name: "Titanium", color: "#94a3b8", price: 159.00, minimum: 50 },
]

// Some backers who all made the same ranking.
data Crowd { size: Size, ranking: List<Size> }

const crowds: List<Crowd> = [
  Crowd { size: 32, ranking: [0, 2] },
  Crowd { size: 14, ranking: [1, 3] },
  Crowd { size: 27, ranking: [2, 0] },
  Crowd { size: 21, ranking: [3, 2] },
  Crowd { size: 15, ranking: [4, 2, 0] },
  Crowd { size: 6, ranking: [4] },
]

const rankings: List<List<Size>> = crowds.flat_map(crowd => List.filled(crowd.size, crowd.ranking))

view GuideScreen() at "/how-it-works" in Layout {
  var versions = stoves
  live outcome = count.decide(@versions.map(version => version.minimum), rankings)

  <title>"How it works"</title>
  <main class="flow">
    <h1>"How it works"</h1>
    <Steps/>
    <section>
      <hgroup>
        <h2>"Try it on a camping stove"</h2>
        <p>
          "It has {rankings.size} imaginary backers. Step through the rounds, or change a minimum."
        </p>
      </hgroup>
      <div class="with-panel">
        <div class="stack"><Rounds versions={@versions} outcome={@outcome}/></div>
        <div class="card minimums">
          <h3>"Factory minimums"</h3>
          for position, version in @versions {
            <label>
              <span>{version.name}</span>
              <input
                type="range"
                aria-label="Minimum for {version.name}"
                min="5"
                max="70"
                step="5"
                value={edit @versions[position].minimum}
              />
              <output>"{version.minimum}"</output>
            </label>
          }
        </div>
      </div>
    </section>
    <section>
      <hgroup>
        <h2>"Who gets which"</h2>
        <p>"In a real campaign, each backer sees only their own ranking."</p>
      </hgroup>
      <ul class="list">
        for position, crowd in crowds key position {
          <CrowdRow crowd={crowd} made={@outcome.order.standing}/>
        }
      </ul>
    </section>
  </main>
}

view Steps() {
  <ol class="steps">
    <li>
      <h2>"The creator lists the versions"</h2>
      <p>"Each has a minimum: the smallest run that the factory will make."</p>
    </li>
    <li>
      <h2>"Backers rank them in private"</h2>
      <p>"List only those that you'd accept. You can change your mind until closing."</p>
    </li>
    <li>
      <h2>"The furthest short is dropped"</h2>
      <p>
        "Its backers move down their lists, and that repeats until all that are left meet their minimums. In a tie, the one with fewer backers goes, and then the one listed later."
      </p>
    </li>
  </ol>
}

view CrowdRow(crowd: Crowd, made: [Size]) {
  <li>
    <div>
      {words.backers(crowd.size)}
      <small>{crowd.ranking.map(choice => stoves[choice].name).join(", then ")}</small>
    </div>
    <span class="row gets">
      if count.best_choice(crowd.ranking, made) is some(given) {
        <Swatch color={stoves[given].color}/>
        {stoves[given].name}
      } else {
        <span class="muted">"Nothing"</span>
      }
    </span>
  </li>
}
