// The versions' colors, which stand in for pictures of the product.
import ../../share/offer { Color, red_green_blue }
import ../../src/campaigns { Listing, Phase }

// A patch of one color. Its caller gives it a shape.
pub view Paint(color: Color, ...span) {
  (red, green, blue) = red_green_blue(color) else return
  <span style.background-color="rgb({red} {green} {blue})" ...></span>
}

pub view Swatch(color: Color) { <Paint color={color} class="swatch"/> }

// A stripe for each version, like a fan of paint samples. After the count, just those that are made
// stand tall.
pub view Cover(listing: Listing) {
  <div class="cover" aria-hidden="true">
    for position, version in listing.offer.versions key position {
      <Paint color={version.color} class.dropped={is_out(listing.phase, position)}/>
    }
  </div>
}

fn is_out(phase: Phase, version: Size) -> Bool {
  match phase {
    :draft | :open(_) | :counting => false
    :decided(decision) => not decision.order.standing.has(version)
    :called_off(_) => true
  }
}
