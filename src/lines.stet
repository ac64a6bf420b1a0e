// What each of a request's lines makes of one cell. A missing cell is none.
import ./amount { Amount, Number, Unit, number_in }
import ./queue { Entries, Entry, cell_of, entries_in }

pub type Comparison = equal(Text?) | at_least(Amount) | at_most(Amount)

pub fn Comparison.passes(self, cell: Str?) -> Bool {
  match self {
    :equal(expected) => cell == expected
    :at_least(least) => number_in(cell, least.unit) is some(held) and held >= least.number
    :at_most(most) => number_in(cell, most.unit) is some(held) and held <= most.number
  }
}

// A change is a write whose value the server works out.
pub type Write = put(Text?) | change(Change)

pub type Change =
  | add(Amount)
  | subtract(Amount)
  | append(Entries)
  | remove(Entry?)  // A `take` of this entry, or else of the front one.

// What a yes says of a change. It isn't the cell's new value, since every vote is kept.
pub type Receipt = becomes(Amount) | gains(Entries, place: Int) | gives(Text)

pub data Changed { value: Text?, receipt: Receipt }

// Returns none if the change fails on this cell.
pub fn Change.work_out(self, cell: Str?) -> Changed? {
  match self {
    :add(more) => becomes(try number_in(cell, more.unit) + more.number, more.unit)
    :subtract(less) => becomes(try number_in(cell, less.unit) - less.number, less.unit)
    :append(entries) => append(cell, entries)
    :remove(wanted) => remove(cell, wanted)
  }
}

fn becomes(number: Int, unit: Unit) -> Changed? {
  total = Amount { number: try Number.of(number), unit }
  Changed { value: total.text(), receipt: :becomes(total) }
}

fn append(cell: Str?, entries: Entries) -> Changed? {
  place = (try entries_in(cell)).size + 1
  value: Text = if cell is some(text) { "{text},{entries}" } else { entries }
  Changed { value, receipt: :gains(entries, place) }
}

fn remove(cell: Str?, wanted: Entry?) -> Changed? {
  var entries = try entries_in(cell)
  at = try entries.find_where(entry => wanted is none or wanted == entry)
  taken = entries.remove(at)
  Changed { value: cell_of(entries), receipt: :gives(taken) }
}

// What the cell holds afterward. A change has to have been tried on it first.
pub fn Write.applied_to(self, cell: Str?) -> Text? {
  match self {
    :put(value) => value
    :change(change) => (change.work_out(cell) else panic("the cell was locked since the yes")).value
  }
}
