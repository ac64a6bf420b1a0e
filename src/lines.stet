// What each of a request's lines makes of one cell. A missing cell is none.
import ./amount { Amount, number_in }

pub type Comparison = equal(Text?) | at_least(Amount) | at_most(Amount)

pub fn Comparison.passes(self, cell: Str?) -> Bool {
  match self {
    :equal(expected) => cell == expected
    :at_least(least) => number_in(cell, least.unit) is some(held) and held >= least.number
    :at_most(most) => number_in(cell, most.unit) is some(held) and held <= most.number
  }
}
