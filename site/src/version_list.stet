// A campaign's versions, as backers see them.
import locale
import ../../share/offer { Offer, Version }
import ./swatches { Swatch }

pub fn price_of(version: Version, offer: Offer) -> Text {
  locale.money(version.price, offer.currency.code)
}

// `aside` draws what goes at the end of the row for the version at a position.
pub view VersionList(offer: Offer, aside: view(Size)) {
  <ul class="list versions" aria-label="Versions">
    for position, version in offer.versions key position {
      <li>
        <Swatch color={version.color}/>
        <div>
          <strong>{version.name}</strong>
          if not version.detail.is_blank() { <small>{version.detail}</small> }
        </div>
        <p class="terms">
          <span>{price_of(version, offer)}</span>
          <small>"Minimum {version.minimum.with_commas()}"</small>
        </p>
        aside(position)
      </li>
    }
  </ul>
}
