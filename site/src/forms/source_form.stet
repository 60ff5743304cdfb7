// A source as it's being typed, and how that's read.
import unicode
import ../rules/source {
  Band, Degrees, Distribution, Frequency, Magnitude, Quantity, Reading, Readings, Sensitivity,
  Source, Spread, Stated,
}
import ../wording
import ./typed { Mistake }

// A band with no distribution has readings instead. It keeps all its texts, so that switching from
// one to the other loses nothing.
pub data BandForm {
  key row: Int,
  from: Text,
  to: Text,
  distribution: Distribution? = Distribution.rectangular,
  size: Text = "",
  degrees: Text = "",
  readings: Text = "",
}

pub data SourceForm { id: Int, name: Text, unit: Text, sensitivity: Text, bands: List<BandForm> }

// A new source starts by covering all of the budget's frequencies.
pub fn blank(id: Int, frequencies: [Frequency]) -> SourceForm {
  (from, to) = (frequencies[0], frequencies[frequencies.size - 1])
  band = BandForm { row: 0, from: wording.plain(from), to: wording.plain(to) }
  SourceForm { id, name: "", unit: "dB", sensitivity: "1", bands: [band] }
}

pub fn of(source: Source) -> SourceForm {
  SourceForm {
    id: source.id,
    name: source.name,
    unit: source.unit,
    sensitivity: wording.plain(source.sensitivity),
    bands: List.filled_by(source.bands.size, row => band_form(row, source.bands[row])),
  }
}

fn band_form(row: Int, band: Band) -> BandForm {
  range = BandForm { row, from: wording.plain(band.from), to: wording.plain(band.to) }
  match band.spread {
    :stated(it) => BandForm {
      ..range,
      distribution: it.distribution,
      size: wording.plain(it.size),
      degrees: it.degrees.map(count => "{count}") else "",
    }
    :readings(all) => BandForm {
      ..range,
      distribution: none,
      readings: all.map(it => wording.plain(it)).join(" "),
    }
  }
}

pub fn SourceForm.add_band(edit self) {
  row = (@bands.map(band => band.row).max() else 0) + 1
  var band = BandForm { row, from: "", to: "" }
  if @bands.last() is some(last) {
    band.from = last.to
    band.distribution = last.distribution
  }

  @bands.push(band)
}

pub fn SourceForm.read(self) -> Source {
  name = typed.name(@name)
  if name.is_empty() {
    fail Mistake { field: "name", message: "Give the source a name." }
  }

  sensitivity = @read_sensitivity()
  Source { id: @id, name, unit: typed.name(@unit), sensitivity, bands: @bands.map(it => it.read()) }
}

pub fn SourceForm.read_sensitivity(self) -> Sensitivity {
  if typed.number<Quantity>(@sensitivity) is some(number)
      and Sensitivity.of(number) is some(valid) {
    return valid
  }

  fail Mistake {
    field: "sensitivity",
    message: "The sensitivity has to be a number from −1000 to 1000, with at most six decimals.",
  }
}

fn BandForm.mistake(self, field: Str, message: Str) -> Mistake {
  Mistake { field: "{field}-{@row}", message }
}

const frequency_hint = "Give a frequency such as 250 or 12.5k, with no thousands separator."

fn BandForm.read(self) -> Band {
  from = typed.frequency(@from) else fail @mistake("from", frequency_hint)
  to = typed.frequency(@to) else fail @mistake("to", frequency_hint)
  if to < from {
    fail @mistake("to", "A range can't end below where it starts.")
  }

  Band { from, to, spread: @read_spread() }
}

pub fn BandForm.read_spread(self) -> Spread {
  distribution = @distribution else return :readings(@read_readings())
  text = unicode.trim(@size)
  if typed.number<Quantity>(text.strip_prefix("±") else text) is some(number)
      and Magnitude.of(number) is some(size) {
    return :stated(Stated { size, distribution, degrees: @read_degrees() })
  }

  fail @mistake(
    "size",
    "The size has to be a number from 0 to a million, with at most six decimals.",
  )
}

// Only digits are taken, since 1.000 is a thousand in one country and one in another.
fn BandForm.read_degrees(self) -> Degrees? {
  text = unicode.trim(@degrees)
  if text.is_empty() { return none }
  if text.bytes.parse_digits(10) is some(number) and Degrees.of(number) is some(degrees) {
    return degrees
  }

  fail @mistake(
    "degrees",
    "The degrees of freedom have to be a whole number from 1 to 1000, or blank for unlimited.",
  )
}

fn BandForm.read_readings(self) -> Readings {
  readings = typed.items(@readings).map(item => {
    reading(item) else fail @mistake(
      "readings",
      "“{item}” isn't a number within a million of zero, with at most six decimals. Leave out any thousands separator.",
    )
  })

  Readings.of(readings)
    else fail @mistake("readings", "Give from 2 to 1000 readings, with spaces between them.")
}

fn reading(text: Str) -> Reading? { Reading.of(try typed.number<Quantity>(text)) }
