// What the count means for a backer, and for the creator.
import ../../share/count { Tally, best_choice }
import ../../share/offer { Offer }
import ../../share/rescue
import ./swatches { Paint, Swatch }
import ./version_list { price_of }
import ./words { ordinal }

pub view ResultPanel(offer: Offer, creator: Str, order: Tally, ranking: [Size]) {
  live theirs = best_choice(ranking, order.standing)

  <div class="card stack result">
    if @theirs is some(position) {
      version = offer.versions[position]
      <Paint color={version.color} class="banner"/>
      <hgroup>
        <h2>"You're getting {version.name}"</h2>
        <p>
          "It's {price_of(version, offer)}. {creator} has your email address, to arrange the rest."
        </p>
      </hgroup>
    } else {
      <hgroup>
        <h2>"None of your choices is being made"</h2>
        <p>"They didn't reach their minimums, and you never get a version that you didn't list."</p>
      </hgroup>
    }
    <ol class="list" aria-label="Your ranking">
      for place, choice in ranking key choice {
        <li>
          <span class="place">{ordinal(place)}</span>
          <Swatch color={offer.versions[choice].color}/>
          <span class="name">{offer.versions[choice].name}</span>
          if @theirs == choice {
            <span class="badge success">"Yours"</span>
          } else {
            <small class="muted">
              if order.standing.has(choice) { "Also made" } else { "Not made" }
            </small>
          }
        </li>
      }
    </ol>
  </div>
}

pub view OrderPanel(id: Text, offer: Offer, order: Tally) {
  <div class="card stack result">
    if order.standing.is_empty() {
      <h2>"Nothing reached its minimum"</h2>
      <p class="muted">"Another try with fewer versions would spread your backers less thinly."</p>
    } else {
      units = rescue.units_in(order, offer.minimums()).with_noun("unit", "units")
      <h2>"Order {units} in {order.standing.size.with_noun("version", "versions")}"</h2>
      <p class="muted">"Every version in your order meets its minimum."</p>
      <a class="button primary" href="/campaigns/{id}/order">"Open the factory order"</a>
    }
  </div>
}

pub view MadeBadge(order: Tally, version: Size, minimum: Size) {
  <span class="made">
    if order.standing.has(version) {
      spares = rescue.spares_for(order.backers[version], minimum)
      <span class="badge success">"{(order.backers[version] + spares).with_commas()} made"</span>
      if spares > 0 {
        <small class="muted">"incl. {words.spares(spares)}"</small>
      }
    } else {
      <span class="badge">"Not made"</span>
    }
  </span>
}
