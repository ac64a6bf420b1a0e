// What each line makes of a cell, in the plainest way. It follows NOTES.md, and calls none of the
// program's rules.
import ./amount { Amount }
import ./lines { Change, Changed, Comparison, Write }

pub fn passes(comparison: Comparison, cell: Text?) -> Bool {
  match comparison {
    :equal(expected) => cell == expected
    :at_least(least) => measure(cell, least) is some(held) and held >= least.number
    :at_most(most) => measure(cell, most) is some(held) and held <= most.number
  }
}

// Returns none if the change fails.
pub fn changed(change: Change, cell: Text?) -> Changed? {
  match change {
    :add(amount) | :subtract(amount) => {
      held = try measure(cell, amount)
      number = if change is :add(_) { held + amount.number } else { held - amount.number }
      if number < 0 or number > 999_999_999 { return none }
      Changed { value: "{number}{amount.unit}", receipt: :becomes(Amount { ..amount, number }) }
    }
    :append(entries) => {
      queue = try fenced(cell)
      Changed { value: unfenced("{queue}{entries},"), receipt: :gains(entries, queue.count(",")) }
    }
    :remove(wanted) => {
      queue = try fenced(cell)
      entry: Text = wanted else queue[1..].cut(',').0
      if not queue.contains(",{entry},") { return none }
      Changed { value: unfenced(queue.replace_first(",{entry},", ",")), receipt: :gives(entry) }
    }
  }
}

pub fn written(write: Write, cell: Text?) -> Text? {
  match write {
    :put(value) => value
    :change(change) => (changed(change, cell) else panic("a change that fails was committed")).value
  }
}

// The cell's number, in the unit of the line's amount.
fn measure(cell: Text?, amount: Amount) -> Int? {
  text = cell else return 0
  number = try (try text.strip_suffix(amount.unit)).to_int()
  if 0 <= number < 1_000_000_000 and text == "{number}{amount.unit}" { number } else { none }
}

// The queue with a comma on each side of every entry, as in `,table,shelf,`.
fn fenced(cell: Text?) -> Text? {
  queue = ",{cell else return ","},"
  if queue.contains(",,") or queue.contains(",-,") { none } else { queue }
}

fn unfenced(queue: Str) -> Text? {
  if queue == "," { none } else { queue[1..queue.size - 1] }
}
