// The sources that stop counting everywhere when a budget gets new frequencies.
import ./budget { Sheet }
import ./combine { applies }
import ./source { Frequency, Source }

// `frequencies` are those at which the source doesn't count.
pub data Dropout { source: Source, frequencies: List<Frequency> }

fn uncovered(source: Source, frequencies: [Frequency]) -> List<Frequency> {
  claim result == frequencies.filter(it => not applies(source, it))

  frequencies.filter(it => not source.bands.any(band => band.includes(it)))
}

// Whether none of the earlier frequencies lies between `near` and `added`.
spec fn is_nearest(near: Frequency, added: Frequency, earlier: [Frequency]) -> Bool {
  every other in earlier { not (near < other < added) and not (added < other < near) }
}

// The source misses an added frequency, though it counted at the nearest earlier one on each side.
spec fn drops_out(source: Source, added: Frequency, earlier: [Frequency]) -> Bool {
  not earlier.has(added)
    and not applies(source, added)
    and every near in earlier {
      if is_nearest(near, added, earlier) { applies(source, near) }
    }
}

// `earlier` are the frequencies that the budget had before it was changed.
pub fn dropouts(sheet: Sheet, earlier: [Frequency]) -> List<Dropout> {
  claim result.map(it => it.source) == sheet.sources.filter(
    source => sheet.frequencies.any(it => drops_out(source, it, earlier))
  )
  claim every dropout in result {
    dropout.frequencies == sheet.frequencies.filter(it => drops_out(dropout.source, it, earlier))
  }

  sheet.sources
    .filter(
      it => uncovered(it, earlier).is_empty() and not uncovered(it, sheet.frequencies).is_empty()
    )
    .map(source => Dropout { source, frequencies: uncovered(source, sheet.frequencies) })
}
