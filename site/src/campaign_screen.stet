// One campaign: what's offered, beside a panel for whatever this person can do about it.
import locale
import widgets/relative_time { RelativeTime }
import ../../src/campaigns { Listing }
import ./draft_panel { DraftPanel }
import ./layout { Layout }
import ./swatches { Cover }
import ./version_list { VersionList }

view CampaignScreen(id: Text) at "/campaigns/{id}" in Layout {
  live page = await Server.campaigns.get(id)
  live listing = @page.listing

  <title>{@listing.offer.title}</title>
  <main class="flow">
    <Heading listing={@listing}/>
    <div class="with-panel">
      <section>
        <h2>"Versions"</h2>
        <VersionList offer={@listing.offer}/>
      </section>
      <aside>
        if @listing.phase is :draft { <DraftPanel listing={@listing}/> }
      </aside>
    </div>
  </main>
}

view Heading(listing: Listing) {
  <div class="heading">
    <div class="stack">
      <hgroup><h1>{listing.offer.title}</h1><p>"by {listing.creator}"</p></hgroup>
      if not listing.offer.pitch.is_blank() { <p class="pitch">{listing.offer.pitch}</p> }
    </div>
    <div class="stack">
      <Cover versions={listing.offer.versions}/>
      <dl class="stats">
        match listing.phase {
          :draft => {}
          :open(closes_at) => <div>
            <dt>"Closes"</dt>
            <dd><RelativeTime at={closes_at}/></dd>
            <dd>{locale.date_time(closes_at)}</dd>
          </div>
          :counting => <div><dt>"Closed"</dt><dd>"Counting…"</dd></div>
        }
      </dl>
    </div>
  </div>
}
