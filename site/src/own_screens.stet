// The campaigns that the user is backing, and those that they've created.
import ../../share/count { best_choice }
import ../../src/campaigns
import ../../src/rankings { Backed }
import ./cards { Card, CardGrid }
import ./layout { Layout }
import ./swatches { Swatch }

view BackingScreen() at "/backing" in Layout {
  live all_backed = await Server.rankings.backed()

  <title>"What you're backing"</title>
  <main class="flow">
    <h1>"What you're backing"</h1>
    if @all_backed.is_empty() {
      <div class="empty">
        <p>"Campaigns that you rank will be here, with the version that you get."</p>
        <a class="button primary" href="/">"Find a campaign"</a>
      </div>
    }
    <CardGrid>
      for backed in @all_backed key backed.listing.id {
        <Card listing={backed.listing}><p class="stake"><Stake backed={backed}/></p></Card>
      }
    </CardGrid>
  </main>
}

view Stake(backed: Backed) {
  versions = backed.listing.offer.versions

  match backed.listing.phase {
    :decided(decision) => if best_choice(backed.ranking, decision.order.standing) is some(given) {
      <Swatch color={versions[given].color}/>
      <strong>"You're getting {versions[given].name}"</strong>
    } else {
      "None of your choices is being made"
    }
    :called_off(_) => "Nothing is being made"
    else => if backed.ranking.first() is some(favorite) {
      <Swatch color={versions[favorite].color}/>
      "Your 1st choice is {versions[favorite].name}"
    }
  }
}

view CreatingScreen() at "/creating" in Layout {
  live listings = await Server.campaigns.created()

  <title>"Your campaigns"</title>
  <main class="flow">
    <header>
      <h1>"Your campaigns"</h1>
      <a class="button primary" href="/new">"Start a campaign"</a>
    </header>
    if @listings.is_empty() {
      <p class="empty">
        "List your product's versions and their minimums, and backers' rankings will decide which to make."
      </p>
    }
    <CardGrid>
      for listing in @listings { <Card listing={listing}/> }
    </CardGrid>
  </main>
}
