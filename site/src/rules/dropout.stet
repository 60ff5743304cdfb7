// The sources that count beside a frequency that has just been added, but not at it.
import ./budget { Draft }
import ./combine { applies }
import ./source { Frequency, Source }

// `frequencies` are the added ones at which the source drops out.
pub data Dropout { source: Source, frequencies: List<Frequency> }

// Whether none of the earlier frequencies lies between `near` and `added`.
spec fn is_nearest(near: Frequency, added: Frequency, earlier: [Frequency]) -> Bool {
  every other in earlier { not (near < other < added) and not (added < other < near) }
}

// The source misses an added frequency, though it counted at the nearest earlier one on each side.
spec fn drops_out(source: Source, added: Frequency, earlier: [Frequency]) -> Bool {
  not earlier.has(added) and not applies(source, added) and every near in earlier {
    if is_nearest(near, added, earlier) { applies(source, near) }
  }
}

fn counts(source: Source, frequency: Frequency) -> Bool {
  claim result == applies(source, frequency)

  source.bands.any(band => band.includes(frequency))
}

fn is_missed(source: Source, frequency: Frequency, earlier: [Frequency]) -> Bool {
  claim result == drops_out(source, frequency, earlier)

  if earlier.has(frequency) or counts(source, frequency) { return false }
  if earlier.filter(it => it < frequency).max() is some(below) and not counts(source, below) {
    return false
  }

  above = earlier.filter(it => it > frequency).min() else return true
  counts(source, above)
}

fn missed(source: Source, frequencies: [Frequency], earlier: [Frequency]) -> List<Frequency> {
  claim result == frequencies.filter(it => drops_out(source, it, earlier))

  frequencies.filter(it => is_missed(source, it, earlier))
}

// `earlier` are the frequencies that the budget had before it was changed.
pub fn dropouts(draft: Draft, earlier: [Frequency]) -> List<Dropout> {
  claim result.map(it => it.source)
    == draft.sources.filter(source => draft.frequencies.any(it => drops_out(source, it, earlier)))
  claim every dropout in result {
    dropout.frequencies == draft.frequencies.filter(it => drops_out(dropout.source, it, earlier))
  }

  draft.sources
    .filter(it => not missed(it, draft.frequencies, earlier).is_empty())
    .map(source => Dropout { source, frequencies: missed(source, draft.frequencies, earlier) })
}
