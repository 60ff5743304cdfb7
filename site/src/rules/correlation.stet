// Sources that move together, and whether a set of such correlations could all be true at once.
import big { Integer }
import json { Json }
import ./matrix { Triangle }
import ./matrix_proof { is_semidefinite, is_triangle }

pub type Hundredths = Decimal(2)
pub type Coefficient = Hundredths where -1 <= it <= 1

// `first` and `second` are the ids of two sources. Their order means nothing.
pub data Correlation { first: Int, second: Int, coefficient: Coefficient }
pub Correlation is Json

pub fn Correlation.links(self, a: Int, b: Int) -> Bool {
  claim result == (min(@first, @second) == min(a, b) and max(@first, @second) == max(a, b))

  (@first == a and @second == b) or (@first == b and @second == a)
}

pub fn Correlation.involves(self, id: Int) -> Bool {
  claim result == (@links(id, @first) or @links(id, @second))
  claim every other: Int {
    if @links(id, other) { result }
  }

  @first == id or @second == id
}

// Two sources that no correlation links are independent.
pub fn coefficient_between(pairs: [Correlation], a: Int, b: Int) -> Coefficient {
  claim if a == b {
    result == 1
  } else if any pair in pairs { pair.links(a, b) } {
    any pair in pairs { pair.links(a, b) and pair.coefficient == result }
  } else {
    result == 0
  }

  if a == b { return 1 }
  pairs.first_where(pair => pair.links(a, b))?.coefficient else 0
}

// The ids of the sources that take part in some correlation.
fn members(pairs: [Correlation]) -> List<Int> {
  claim every pair in pairs { result.has(pair.first) and result.has(pair.second) }
  claim every id in result {
    any pair in pairs { pair.involves(id) }
  }

  var ids = List<Int>()
  for pair in pairs {
    if not ids.has(pair.first) { ids.push(pair.first) }
    if not ids.has(pair.second) { ids.push(pair.second) }
  }

  ids
}

fn matrix_of(pairs: [Correlation]) -> Triangle {
  spec ids = members(pairs)
  claim is_triangle(result) and result.size == ids.size
  claim every i in 0..ids.size {
    every j in 0..=i {
      result[i][j].value() == coefficient_between(pairs, ids[i], ids[j]).units
    }
  }

  linked = members(pairs)
  List.filled_by(linked.size, i => List.filled_by(i + 1, j => {
    Integer.from_int(coefficient_between(pairs, linked[i], linked[j]).units)
  }))
}

pub spec fn is_possible(pairs: [Correlation]) -> Bool {
  is_semidefinite(matrix_of(pairs), matrix_of(pairs).size)
}

// Returns a weight for each member, such that their sum would have a negative variance.
fn contradiction(pairs: [Correlation]) -> Map<Int, Integer>? {
  claim (result is none) == is_possible(pairs)

  weights = try matrix.contradiction(matrix_of(pairs))
  var by_id = Map<Int, Integer>()
  for i, id in members(pairs) { by_id[id] = weights[i] }
  by_id
}

// Returns the ids of some sources whose correlations can't all be true, if there are any.
pub fn conflict(pairs: [Correlation]) -> List<Int>? {
  claim (result is none) == is_possible(pairs)

  weights = try contradiction(pairs)
  weights.filter((_, weight) => not weight.is_zero()).keys()
}

// Returns the nearest coefficient for one pair that makes the whole set possible, if any does.
//
// The possible values form one interval, and each contradiction shows which side of it a guess is
// on, so this is a binary search.
pub fn nearest_possible(pairs: [Correlation], position: Int) -> Coefficient? {
  pair = pairs[position]
  var trial: List<Correlation> = pairs
  var low = -100, high = 100, guess = pair.coefficient.units
  var nearest: Coefficient? = none
  while low <= high {
    trial[position].coefficient = Hundredths.units(guess)
    direction = match contradiction(trial) {
      some(weights) => weights[pair.first].sign() * weights[pair.second].sign()
      none => {
        nearest = trial[position].coefficient
        (pair.coefficient.units - guess).clamp(-1, 1)
      }
    }

    if direction == 0 { break }
    if direction > 0 { low = guess + 1 } else { high = guess - 1 }
    guess = (low + high).floor_div(2)
  }

  nearest
}
