// A campaign in a list.
import locale
import widgets/relative_time { RelativeTime }
import ../../src/campaigns { Listing }
import ./swatches { Cover }
import ./takedown { TakedownNotice }
import ./words

pub view CardGrid(children: view()) { <ul class="cards">children()</ul> }

// `children` go at the card's foot.
pub view Card(listing: Listing, children: view()) {
  <li class="card">
    <Cover listing={listing}/>
    <hgroup>
      <h3><a href="/campaigns/{listing.id}">{listing.offer.title}</a></h3>
      <p>"by {listing.creator}"</p>
    </hgroup>
    if listing.takedown is some(takedown) { <TakedownNotice takedown={takedown}/> }
    <div class="row facts">
      <Status listing={listing}/>
      if listing.phase is not :draft {
        <span class="muted end">{words.backers(listing.backer_count)}</span>
      }
    </div>
    children()
  </li>
}

view Status(listing: Listing) {
  match listing.phase {
    :draft => <span class="badge">"Draft"</span>
    :open(closes_at) => <span class="badge primary">
      <span>"Closes "<RelativeTime at={closes_at}/></span>
    </span>
    :counting => <span class="badge warning">"Counting"</span>
    :called_off(ending) => <span class="badge">"Called off {locale.moment_date(ending.at)}"</span>
    :decided(decision) => {
      made = decision.order.standing.size
      <span class="badge" class.success={made > 0}>
        "{made} of {listing.offer.versions.size} made"
      </span>
    }
  }
}
