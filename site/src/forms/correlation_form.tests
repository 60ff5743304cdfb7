import ../rules/samples { pair }

test "opening the correlations and saving them changes nothing" (pairs: List<Correlation>) {
  expect read(of(pairs)) == pairs
}

test "a row that was begun is refused, and isn't dropped" {
  (form, field): (PairForm, Text) = each(
    (PairForm { row: 4, coefficient: "0.5" }, "first-4"),
    (PairForm { row: 4, second: 2 }, "first-4"),
    (PairForm { row: 4, first: 1 }, "second-4"),
    (PairForm { row: 4, first: 1, second: 2 }, "coefficient-4"),
    (PairForm { row: 4, first: 1, second: 2, coefficient: "0.505" }, "coefficient-4"),
  )
  expect read([form]) fails Mistake { field: some(wrong), .. } and wrong == field
}

test "the remedy is for the row that was edited, though a blank one comes before it" {
  forms = [PairForm { row: 9 }] + of([pair(2, 3, -0.9), pair(1, 2, 0.9), pair(1, 3, 0.9)])
  expect remedy(forms, 0) == 0.62
}
