// A whole budget, and the check that every one has to pass. The page only ever holds a `Budget`, so
// nothing that's typed, opened from a file or found in storage can get round these rules.
import json { Json }
import unicode
import ./correlation { Correlation, Hundredths, coefficient_between, is_possible }
import ./gum
import ./rounding { Decibels }
import ./source { Frequency, Hertz, Source }

pub const max_sources = 60
pub const max_frequencies = 60

pub type Coverage = Hundredths where 1 <= it <= 10
pub type Target = Decibels where 0 < it <= 100

// Whether the factor k is fixed, or is worked out at each frequency to cover 95%. The page and
// README.md call `worked_out` "95%". Saved and downloaded budgets have this name, so it has to
// stay.
pub type Method = fixed | worked_out

// What someone has entered, which may break the rules. One that passes the check is a `Budget`.
// `coverage` is the fixed k, which is kept whichever the method. `target` is the largest expanded
// uncertainty that they would like to report.
pub data Draft {
  title: Text,
  frequencies: List<Frequency>,
  method: Method = :fixed,
  coverage: Coverage,
  target: Target,
  sources: List<Source>,
  correlations: List<Correlation>,
}

pub Method is Json
pub Draft is Json

pub type Budget = Draft where flaw_in(it) is none

pub type Flaw =
  | no_frequencies
  | too_many_frequencies
  | frequencies_out_of_order
  | too_many_sources
  | listed_twice(name: Text)
  | overlap(name: Text, at: Hertz)
  | unknown_source
  | linked_to_itself(id: Int)
  | linked_twice(first: Int, second: Int)
  | limited_and_linked(limited: Text, other: Text)
  | impossible(ids: List<Int>)

pub fn checked(take draft: Draft) -> Budget {
  claim succeeds == keeps_every_rule(draft)
  claim if succeeds { result == draft }

  if flaw_in(draft) is some(flaw) { fail flaw }
  draft
}

pub type Refusal = flawed(Flaw) | changed_elsewhere

// Changes a budget and returns what it was, or else fails with a Refusal. `seen` is the budget that
// the change was typed against, or none if it's meant to apply whatever has happened since.
pub fn revise(edit budget: Budget, seen: Draft?, make_change: pure fn(edit Draft)) -> Budget {
  claim if fails { identical(budget, old budget) } else { identical(result, old budget) }
  claim succeeds == (checked returned _)
  claim every checked(_) returned accepted { identical(budget, accepted) }

  // Nobody's change is lost to someone who hadn't seen it.
  claim if succeeds and seen is some(earlier) { keeps_changes(earlier, old budget, budget) }

  var draft: Draft = budget
  make_change(edit draft)
  if seen is some(earlier) and not keeps_changes(earlier, budget, draft) {
    fail Refusal.changed_elsewhere
  }

  revised = checked(draft) catch flaw { fail Refusal.flawed(flaw) }
  replace(edit budget, revised)
}

// Whether every part that has changed between `seen` and `latest` is still that way in `next`.
fn keeps_changes(seen: Draft, latest: Draft, next: Draft) -> Bool {
  is_kept(seen.title, latest.title, next.title)
    and is_kept(seen.frequencies, latest.frequencies, next.frequencies)
    and is_kept(seen.method, latest.method, next.method)
    and is_kept(seen.coverage, latest.coverage, next.coverage)
    and is_kept(seen.target, latest.target, next.target)
    and is_kept(seen.correlations, latest.correlations, next.correlations)
    and seen.sources.all(
      it => is_kept(seen.source(it.id), latest.source(it.id), next.source(it.id))
    )
    and latest.sources.all(
      it => is_kept(seen.source(it.id), latest.source(it.id), next.source(it.id))
    )
}

fn is_kept<T: Equal>(seen: T, latest: T, next: T) -> Bool { latest == seen or next == latest }

// No source is there twice, whether under one id or under one name in another case.
pub spec fn are_distinct(sources: [Source]) -> Bool {
  every j in 0..sources.size {
    every i in 0..j {
      sources[i].id != sources[j].id
        and unicode.name_key(sources[i].name) != unicode.name_key(sources[j].name)
    }
  }
}

// Each correlation is between two different sources of the budget, and no pair has a second one.
pub spec fn are_well_linked(pairs: [Correlation], sources: [Source]) -> Bool {
  every j, pair in pairs {
    pair.first != pair.second
      and (any source in sources { source.id == pair.first })
      and (any source in sources { source.id == pair.second })
      and (every i in 0..j { not pairs[i].links(pair.first, pair.second) })
  }
}

// The matrix that's judged has just the coefficients that are listed, whichever way a pair is read.
// Those are the ones that the total uses.
pub proof fn every_correlation_is_judged(pairs: [Correlation], sources: [Source]) {
  require are_well_linked(pairs, sources)
  claim every pair in pairs {
    coefficient_between(pairs, pair.first, pair.second) == pair.coefficient
      and coefficient_between(pairs, pair.second, pair.first) == pair.coefficient
  }
}

// No source with limited degrees in any range has a correlation other than 0. The formula for the
// effective degrees doesn't hold for one that has.
pub spec fn suits_the_formula(draft: Draft) -> Bool {
  every pair in draft.correlations {
    pair.coefficient == 0 or every source in draft.sources {
      (source.id != pair.first and source.id != pair.second)
        or every band in source.bands { gum.degrees(band.spread) is none }
    }
  }
}

spec fn are_rising(frequencies: [Frequency]) -> Bool {
  every i in 1..frequencies.size { frequencies[i - 1] < frequencies[i] }
}

// The limits are README's, and are written out so that a slip in a constant can't change the rule.
spec fn keeps_every_rule(draft: Draft) -> Bool {
  1 <= draft.frequencies.size <= 60
    and are_rising(draft.frequencies)
    and draft.sources.size <= 60
    and are_distinct(draft.sources)
    and (every source in draft.sources { source.overlap() is none })
    and are_well_linked(draft.correlations, draft.sources)
    and (draft.method == :fixed or suits_the_formula(draft))
    and is_possible(draft.correlations)
}

pub fn flaw_in(draft: Draft) -> Flaw? {
  claim (result is none) == keeps_every_rule(draft)
  claim if result is some(:impossible(_)) { not is_possible(draft.correlations) }

  if flaw_in_frequencies(draft.frequencies) is some(flaw) { return flaw }
  if flaw_in_sources(draft.sources) is some(flaw) { return flaw }
  if flaw_in_links(draft.correlations, draft.sources) is some(flaw) { return flaw }
  if draft.method == :worked_out and flaw_in_degrees(draft) is some(flaw) { return flaw }
  Flaw.impossible(try correlation.conflict(draft.correlations))
}

fn flaw_in_frequencies(frequencies: [Frequency]) -> Flaw? {
  claim (result is none) == (1 <= frequencies.size <= 60 and are_rising(frequencies))
  claim result is not some(:impossible(_))

  if frequencies.is_empty() { return Flaw.no_frequencies }
  if frequencies.size > max_frequencies { return Flaw.too_many_frequencies }
  for i in 1..frequencies.size {
    if frequencies[i - 1] >= frequencies[i] { return Flaw.frequencies_out_of_order }
  }

  none
}

fn flaw_in_sources(sources: [Source]) -> Flaw? {
  claim (result is none)
    == (sources.size <= 60
      and are_distinct(sources)
      and (every source in sources { source.overlap() is none }))
  claim result is not some(:impossible(_))

  if sources.size > max_sources { return Flaw.too_many_sources }
  names = sources.map(source => unicode.name_key(source.name))
  for j, source in sources {
    for i in 0..j {
      if sources[i].id == source.id or names[i] == names[j] {
        return Flaw.listed_twice(source.name)
      }
    }

    if source.overlap() is some(at) { return Flaw.overlap(source.name, at) }
  }

  none
}

fn flaw_in_links(pairs: [Correlation], sources: [Source]) -> Flaw? {
  claim (result is none) == are_well_linked(pairs, sources)
  claim result is not some(:impossible(_))

  for j, pair in pairs {
    if pair.first == pair.second { return Flaw.linked_to_itself(pair.first) }
    if not sources.any(it => it.id == pair.first) or not sources.any(it => it.id == pair.second) {
      return Flaw.unknown_source
    }

    if pairs[..j].any(it => it.links(pair.first, pair.second)) {
      return Flaw.linked_twice(pair.first, pair.second)
    }
  }

  none
}

// Why k couldn't be worked out for this draft, whichever method it has.
pub fn flaw_in_degrees(draft: Draft) -> Flaw? {
  claim (result is none) == suits_the_formula(draft)
  claim result is not some(:impossible(_))

  limited = draft.sources.filter(it => it.bands.any(band => band.spread.degrees() is not none))
  for pair in draft.correlations {
    if pair.coefficient == 0 { continue }
    source = limited.first_where(it => pair.involves(it.id)) else continue
    other = draft.source(if source.id == pair.first { pair.second } else { pair.first })
      else return Flaw.unknown_source
    return Flaw.limited_and_linked(source.name, other.name)
  }

  none
}

pub fn Draft.source(self, id: Int) -> Source? { @sources.first_where(source => source.id == id) }

// Replaces the source that has this one's id, or else adds it. So saving twice adds just one.
pub fn Draft.put_source(edit self, take source: Source) {
  claim @sources.has(source)
  claim @sources.filter(it => it.id != source.id) == (old @sources).filter(it => it.id != source.id)
  claim @sources.count(it => it.id == source.id)
    == max(1, (old @sources).count(it => it.id == source.id))
  claim identical(self, Draft { ..old self, sources: @sources })

  match @sources.find_where(it => it.id == source.id) {
    some(position) => @sources[position] = source
    none => @sources.push(source)
  }
}

pub fn Draft.remove_source(edit self, id: Int) {
  claim @sources == (old @sources).filter(it => it.id != id)
  claim @correlations == (old @correlations).filter(it => it.first != id and it.second != id)
  claim identical(self, Draft { ..old self, sources: @sources, correlations: @correlations })

  @sources.retain(source => source.id != id)
  @correlations.retain(pair => not pair.involves(id))
}
