// The sources that stop counting everywhere when a budget gets new frequencies.
import ./budget { Sheet }
import ./combine { applies }
import ./source { Frequency, Source }

// `frequencies` are those at which the source doesn't count.
pub data Dropout { source: Source, frequencies: List<Frequency> }

fn uncovered(source: Source, frequencies: [Frequency]) -> List<Frequency> {
  claim result == frequencies.filter(it => not applies(source, it))

  frequencies.filter(it => not source.bands.any(band => band.includes(it)))
}

// `earlier` are the frequencies that the budget had before it was changed.
pub fn dropouts(sheet: Sheet, earlier: [Frequency]) -> List<Dropout> {
  claim result.map(it => it.source) == sheet.sources.filter(
    source => earlier.all(it => applies(source, it))
      and sheet.frequencies.any(it => not applies(source, it))
  )
  claim every dropout in result {
    dropout.frequencies == sheet.frequencies.filter(it => not applies(dropout.source, it))
  }

  sheet.sources
    .filter(
      it => uncovered(it, earlier).is_empty() and not uncovered(it, sheet.frequencies).is_empty()
    )
    .map(source => Dropout { source, frequencies: uncovered(source, sheet.frequencies) })
}
