// The public lists of campaigns.
import router
import widgets/tabs
import ../../src/campaigns { Shelf }
import ./cards { Card, CardGrid }
import ./layout { Layout }

view FrontScreen(shelf: Shelf = :open, after: Text = "") at "/" in Layout {
  live page = await Server.campaigns.browse(shelf, after)

  <main class="flow">
    <div class="hero">
      <h1>"Which editions get made?"</h1>
      <p>
        "A factory only makes a version in a minimum run. Rank the ones that you'd accept, and if your favorite isn't made, you move on to your next."
      </p>
      <a class="button primary" href="/new">"Start a campaign"</a>
    </div>
    <tabs.Tabs
      id="shelves"
      aria-label="Campaigns"
      items={Shelf.all}
      selected={shelf}
      on.select={router.replace("/?shelf={value.name}")}
    >
      view label(tab) {
        if tab is :open { "Open now" } else { "Decided" }
      }
    </tabs.Tabs>
    <tabs.Panel id="shelves" class="stack">
      if @page.listings.is_empty() {
        <p class="empty">
          if shelf is :open {
            "No campaign is open right now."
          } else {
            "No campaign has been decided yet."
          }
        </p>
      }
      <CardGrid>
        for listing in @page.listings { <Card listing={listing}/> }
      </CardGrid>
      <div class="row">
        if not after.is_empty() { <a href="/?shelf={shelf.name}">"Back to the first"</a> }
        if @page.next is some(next) {
          <a class="end" href="/?shelf={shelf.name}&after={next}">"More campaigns"</a>
        }
      </div>
    </tabs.Panel>
  </main>
}
