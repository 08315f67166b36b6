// The versions' colors, which stand in for pictures of the product.
import ../../share/offer { Color, Version, red_green_blue }

// A patch of one color. Its caller gives it a shape.
pub view Paint(color: Color, ...span) {
  (red, green, blue) = red_green_blue(color) else return
  <span style.background-color="rgb({red} {green} {blue})" ...></span>
}

pub view Swatch(color: Color) { <Paint color={color} class="swatch"/> }

// A stripe for each version, like a fan of paint samples.
pub view Cover(versions: [Version]) {
  <div class="cover" aria-hidden="true">
    for position, version in versions key position { <Paint color={version.color}/> }
  </div>
}
