// Says why a budget was refused.
import ./rules/budget { Flaw, max_frequencies, max_sources }
import ./rules/source { Source }
import ./wording

pub fn explain(flaw: Flaw, sources: [Source]) -> Text {
  match flaw {
    :no_frequencies => "A budget needs at least one frequency."
    :too_many_frequencies => "A budget can have up to {max_frequencies} frequencies."
    :frequencies_out_of_order => "The frequencies have to be in rising order, each listed once."
    :too_many_sources => "A budget can have up to {max_sources} sources."
    :listed_twice(name) => "{name} is in the budget already, and a source counts only once. To give it another size at other frequencies, add a range to it."
    :overlap(name, at) => "Two ranges of {name} overlap, starting at {wording.hertz(at)}. One may start where another ends, unless either is just one frequency."
    :unknown_source => "A correlation names a source that isn't in the budget."
    :linked_to_itself(id) => "{names([id], sources)} can't be correlated with itself."
    :linked_twice(first, second) =>
      "{names([first, second], sources)} have two correlations. Keep one."
    :limited_and_linked(limited, other) => "With 95%, {limited} can't both have limited degrees of freedom and be correlated with {other}, since the formula for k wouldn't hold."
    :impossible(ids) => "These correlations are mathematically impossible. Nothing real could move as {names(ids, sources)} are said to, given that any pair not listed is independent."
  }
}

fn names(ids: [Int], sources: [Source]) -> Text {
  wording.listed(sources.filter(source => ids.has(source.id)).map(source => source.name))
}
