// The top of a campaign's screen: what the product is, and where the campaign stands.
import locale
import widgets/relative_time { RelativeTime }
import ../../src/campaigns { Listing }
import ./swatches { Cover }

pub view Heading(listing: Listing) {
  <div class="heading">
    <div class="stack">
      <hgroup><h1>{listing.offer.title}</h1><p>"by {listing.creator}"</p></hgroup>
      if not listing.offer.pitch.is_blank() { <p class="pitch">{listing.offer.pitch}</p> }
    </div>
    <div class="stack">
      <Cover listing={listing}/>
      <Standing listing={listing}/>
    </div>
  </div>
}

view Standing(listing: Listing) {
  <dl class="stats">
    if listing.phase is not :draft {
      <div>
        <dt>"Backers"</dt><dd class="backer-count">{listing.backer_count.with_commas()}</dd>
      </div>
    }
    match listing.phase {
      :draft => {}
      :open(closes_at) => <div>
        <dt>"Closes"</dt>
        <dd><RelativeTime at={closes_at}/></dd>
        <dd>{locale.date_time(closes_at)}</dd>
      </div>
      :counting => <div><dt>"Closed"</dt><dd>"Counting…"</dd></div>
      :called_off(ending) => <div>
        <dt>"Called off"</dt><dd>{locale.moment_date(ending.at, :month_and_day)}</dd>
      </div>
      :decided(decision) => <div>
        <dt>"Versions made"</dt>
        <dd>"{decision.order.standing.size} of {listing.offer.versions.size}"</dd>
        <dd>"Closed {locale.moment_date(decision.closed_at)}"</dd>
      </div>
    }
  </dl>
}
