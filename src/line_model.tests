// What each line makes of a cell, in the plainest way. It follows NOTES.md, and calls none of the
// program's rules.
import ./amount { Amount }
import ./lines { Comparison }

pub fn passes(comparison: Comparison, cell: Text?) -> Bool {
  match comparison {
    :equal(expected) => cell == expected
    :at_least(least) => measure(cell, least) is some(held) and held >= least.number
    :at_most(most) => measure(cell, most) is some(held) and held <= most.number
  }
}

// The cell's number, in the unit of the line's amount.
fn measure(cell: Text?, amount: Amount) -> Int? {
  text = cell else return 0
  number = try (try text.strip_suffix(amount.unit)).to_int()
  if 0 <= number < 1_000_000_000 and text == "{number}{amount.unit}" { number } else { none }
}
