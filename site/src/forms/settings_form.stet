// The budget's title, target, coverage factor and frequencies, as they're being typed.
import ../rules/budget { Coverage, Method, Draft, Target }
import ../rules/correlation { Hundredths }
import ../rules/rounding { Decibels }
import ../rules/source { Frequency }
import ../wording
import ./typed { Mistake }

pub data SettingsForm {
  title: Text,
  target: Text,
  method: Method,
  coverage: Text,
  frequencies: Text,
}

// With 95% there's no `coverage`, and the budget keeps the fixed k that it had.
pub data Settings { title: Text, target: Target, coverage: Coverage?, frequencies: List<Frequency> }

// The nominal frequencies of ISO 266.
pub const octaves = "31.5 63 125 250 500 1k 2k 4k 8k 16k"

pub const third_octaves = "20 25 31.5 40 50 63 80 100 125 160 200 250 315 400 500 630 800 "
  + "1k 1.25k 1.6k 2k 2.5k 3.15k 4k 5k 6.3k 8k 10k 12.5k 16k 20k"

pub fn of(draft: Draft) -> SettingsForm {
  SettingsForm {
    title: draft.title,
    target: wording.plain(draft.target),
    method: draft.method,
    coverage: wording.plain(draft.coverage),
    frequencies: draft.frequencies.map(it => wording.short_hertz(it)).join(" "),
  }
}

pub fn SettingsForm.read(self) -> Settings {
  title = typed.name(@title)
  if title.is_empty() {
    fail Mistake { field: "title", message: "Give the budget a title." }
  }

  target = Target.of(typed.number<Decibels>(@target) else fail wrong_target) else fail wrong_target
  coverage: Coverage? = if @method == :fixed { read_coverage(@coverage) } else { none }
  Settings { title, target, coverage, frequencies: read_frequencies(@frequencies) }
}

fn read_coverage(text: Str) -> Coverage {
  Coverage.of(typed.number<Hundredths>(text) else fail wrong_coverage) else fail wrong_coverage
}

const wrong_target = Mistake {
  field: "target",
  message: "The target has to be a number above 0, and at most 100.",
}

const wrong_coverage = Mistake {
  field: "coverage",
  message: "The coverage factor has to be from 1 to 10, with at most two decimals.",
}

// They may be typed in any order, and one that's typed twice is kept once.
fn read_frequencies(text: Str) -> List<Frequency> {
  var frequencies = List<Frequency>()

  // A unit that stands apart, as in "1 kHz", belongs to the number before it.
  for item in typed.items(text.lower_ascii().replace(" k", "k").replace(" hz", "hz")) {
    frequency = typed.frequency(item) else fail Mistake {
      field: "frequency-list",
      message: "“{item}” isn't a frequency such as 250 or 12.5k. Leave out any thousands separator.",
    }

    if not frequencies.has(frequency) { frequencies.push(frequency) }
  }

  frequencies.sorted()
}

pub fn Settings.apply_to(self, edit draft: Draft) {
  (draft.title, draft.target, draft.frequencies) = (@title, @target, @frequencies)
  match @coverage {
    some(k) => (draft.method, draft.coverage) = (:fixed, k)
    none => draft.method = :worked_out
  }
}

expect read_frequencies("2 kHz, 250 Hz; 31,5 2000") == [31.5, 250, 2_000]
expect read_frequencies(third_octaves).size == 31
expect read_frequencies("125,250,500") fails Mistake { .. }
