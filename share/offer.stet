// What a creator offers: a product, and the versions that it could be made in. A form shows the
// message that follows each `where`.
import codec
import fields

pub const max_versions = 24

pub type Title = Text
  where not it.is_blank() and it.char_count() <= 80, "Name the product, in up to 80 characters."

pub type Pitch = Text where it.char_count() <= 2_000, "Keep this to 2,000 characters."

pub type VersionName = Text
  where not it.is_blank() and it.char_count() <= 40, "Enter a name of up to 40 characters."

pub type Detail = Text where it.char_count() <= 120, "Keep this to 120 characters."
pub type Color = Text where red_green_blue(it) is not none, "Choose a color, such as #c2410c."
pub type Minimum = Int where 1 <= it <= 1_000_000, "Enter 1 to 1,000,000."

pub type Amount = Decimal(2)
pub type Price = Amount where 0.00 <= it <= 1_000_000.00, "Enter 0 to 1,000,000."

pub table Currency | code: Str {
  usd              | "USD"
  eur              | "EUR"
  gbp              | "GBP"
  cad              | "CAD"
  aud              | "AUD"
  chf              | "CHF"
}

// `id` only tells the editor's rows apart. Everywhere else a version goes by its position, which
// can't change after launch.
pub data Version {
  key id: Int,
  name: VersionName,
  detail: Detail = "",
  color: Color,
  price: Price,
  minimum: Minimum,
}

pub Version is fields.Fields

pub type Versions = List<Version> where 2 <= it.size <= max_versions, "Offer 2 to 24 versions."

pub data Offer { title: Title, pitch: Pitch = "", currency: Currency = :usd, versions: Versions }

pub fn Offer.minimums(self) -> List<Size> { @versions.map(version => version.minimum) }

// Reads a color as a browser's color field writes it.
pub fn red_green_blue(color: Str) -> (u8, u8, u8)? {
  bytes = try codec.from_hex(try color.strip_prefix("#"))
  [red, green, blue] = bytes else return none
  (red, green, blue)
}

expect red_green_blue("#c2410c") == (194, 65, 12)
expect red_green_blue(each("", "c2410c", "#c24", "#c2410c00", "#c2410g", "red")) is none
