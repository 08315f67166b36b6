// The campaigns that the user has created.
import ../../src/campaigns
import ./layout { Layout }

view StudioScreen() at "/" in Layout {
  live mine = await Server.campaigns.created()

  <title>"Your campaigns"</title>
  <main class="flow">
    <header>
      <h1>"Your campaigns"</h1>
      <a class="button primary" href="/new">"Start a campaign"</a>
    </header>
    <ul class="list">
      for draft in @mine {
        <li><a href="/campaigns/{draft.id}">{draft.offer.title}</a></li>
      }
    </ul>
  </main>
}
