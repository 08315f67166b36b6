// The fields of a form that edits an offer.
import editing { Draft }
import icons { Icon }
import ../../share/offer { Color, Currency, Offer, Version, max_versions }
import ./layout { Field }

const first_colors: List<Color> = ["#c2410c", "#4d7c0f", "#475569", "#ca8a04", "#0e7490", "#86198f"]

// A product's versions tend to have the same price and minimum, so a new one starts with the last
// one's.
pub fn add_version(edit offer: Draft<Offer>, id: Int) {
  var version = Draft<Version>.blank()
  version.id.set(id)
  version.color.set(first_colors[offer.versions.size % first_colors.size])
  if offer.versions.last() is some(previous) {
    if previous.price.value() is some(price) { version.price.set(price) }
    if previous.minimum.value() is some(minimum) { version.minimum.set(minimum) }
  }

  offer.versions.push(version)
}

pub view OfferFields(edit offer: Draft<Offer>) {
  <div class="card stack">
    <div class="product-fields">
      <Field label="Product" value={edit @offer.title} placeholder="Trail stove" required/>
      <label>
        "Currency"
        <select value={edit @offer.currency}>
          for currency in Currency.all { <option value={currency.name}>{currency.code}</option> }
        </select>
      </label>
    </div>
    <div>
      <label>
        "Description"
        <textarea
          value={edit @offer.pitch}
          placeholder="What it is, when it ships, and how backers will pay."
        ></textarea>
      </label>
    </div>
  </div>
  <div class="card stack">
    <hgroup>
      <h2>"Versions"</h2>
      <p>
        "A minimum is the smallest run that your factory will make. Every version you add splits your backers further, and one that's dropped only comes back if you allow spares to rescue it."
      </p>
    </hgroup>
    for i, _ in @offer.versions {
      <VersionFields
        version={edit @offer.versions[i]}
        number={i + 1}
        may_remove={@offer.versions.size > 2}
        on.remove={_ = @offer.versions.remove(i)}
      />
    }
    <div>
      <button
        type="button"
        disabled={@offer.versions.size >= max_versions}
        on.click={add_version(edit @offer, Random.below(1 << 50))}
      >
        <Icon name={icons.plus}/>
        "Add a version"
      </button>
    </div>
  </div>
}

view VersionFields(edit version: Draft<Version>, number: Int, may_remove: Bool, on.remove) {
  <div class="version-fields" role="group" aria-label="Version {number}">
    <Field label="Color" aria-label="Color {number}" type="color" value={edit @version.color}/>
    <Field
      label="Name"
      aria-label="Name {number}"
      value={edit @version.name}
      placeholder="Color and size"
      required
    />
    <Field
      label="Details"
      aria-label="Details {number}"
      value={edit @version.detail}
      placeholder="Optional"
    />
    <Field
      label="Price"
      aria-label="Price {number}"
      inputmode="decimal"
      value={edit @version.price}
      required
    />
    <Field
      label="Minimum"
      aria-label="Minimum {number}"
      inputmode="numeric"
      value={edit @version.minimum}
      required
    />
    <button
      type="button"
      class="ghost icon"
      aria-label="Remove version {number}"
      disabled={not may_remove}
      on.click={on.remove()}
    >
      <Icon name={icons.x}/>
    </button>
  </div>
}
