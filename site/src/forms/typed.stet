// Reads numbers as people type them. A comma is a decimal mark, as it is in Denmark.
import unicode
import ../rules/source { Frequency, Hertz }
import ../wording { Kilohertz }

// `field` is the id of the field that's wrong, if the mistake is in just one. With `can_insist`,
// the form can be saved all the same.
pub data Mistake { field: Text? = none, message: Text, can_insist: Bool = false }

// A number with more decimals than its type has is refused, and is never rounded.
pub fn number<D: Decimal>(text: Str) -> D? {
  D.read(unicode.trim(text).replace(",", ".").replace("−", "-"))
}

// Reads 250, 250 Hz, 12.5k or 12,5 kHz.
pub fn frequency(text: Str) -> Frequency? {
  lower = unicode.trim(text).lower_ascii()
  digits = unicode.trim(lower.strip_suffix("hz") else lower)
  if digits.strip_suffix("k") is some(thousands) {
    return Frequency.of(Hertz.units((try number<Kilohertz>(thousands)).units))
  }

  // 1,000 and 1.000 are each a thousand in one country and one in another.
  if digits.replace(",", ".").cut('.') is (_, some(decimals)) and decimals.size > 2 { return none }
  Frequency.of(try number<Hertz>(digits))
}

// The items of a list, which has spaces, lines or semicolons between them, or commas with a space.
// A no-break space doesn't end an item, since a spreadsheet may put one between its thousands.
pub fn items(text: Str) -> List<Text> {
  spaced = text.replace(";", " ")
  spaced.words()
    .list()
    .map(word => unicode.trim(word))
    .map(word => Text(word.strip_suffix(",") else word))
    .filter(word => word != "")
}

// A name, with single spaces and nothing invisible, so that neither can tell two names apart.
pub fn name(text: Str) -> Text {
  visible = unicode.split_where(text, unicode.is_default_ignorable).join("")
  unicode.words(visible).join(" ")
}
