// The correlations as they're being typed. They're edited as a set, since a possible set often
// can't be reached one pair at a time: three sources can all be at 0.9, but two of those pairs
// alone can't.
import ../rules/correlation { Coefficient, Correlation, Hundredths }
import ../wording
import ./typed { Mistake }

pub data PairForm { key row: Int, first: Int? = none, second: Int? = none, coefficient: Text = "" }

pub fn of(pairs: [Correlation]) -> List<PairForm> {
  List.filled_by(pairs.size, row => PairForm {
    row,
    first: pairs[row].first,
    second: pairs[row].second,
    coefficient: wording.plain(pairs[row].coefficient),
  })
}

pub fn add_row(edit forms: List<PairForm>) {
  forms.push(PairForm { row: (forms.map(form => form.row).max() else -1) + 1 })
}

fn PairForm.is_blank(self) -> Bool {
  @first is none and @second is none and @coefficient.is_blank()
}

// A row that was never begun is left out.
pub fn read(forms: [PairForm]) -> List<Correlation> {
  forms.filter(form => not form.is_blank()).map(form => form.read())
}

fn PairForm.read(self) -> Correlation {
  first = @first else fail Mistake { field: "first-{@row}", message: "Choose two sources." }
  second = @second else fail Mistake { field: "second-{@row}", message: "Choose two sources." }
  if typed.number<Hundredths>(@coefficient) is some(number)
      and Coefficient.of(number) is some(coefficient) {
    return Correlation { first, second, coefficient }
  }

  fail Mistake {
    field: "coefficient-{@row}",
    message: "A correlation has to be a number from −1 to 1, with at most two decimals.",
  }
}

// The nearest coefficient for one row that would make the whole set possible.
pub fn remedy(forms: [PairForm], row: Int) -> Coefficient? {
  position = try forms.filter(form => not form.is_blank()).find_where(form => form.row == row)
  correlation.nearest_possible(read(forms) catch _ { return none }, position)
}
