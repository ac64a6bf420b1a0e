// What each of a request's lines makes of one cell. A missing cell is none.
import ./amount { Amount, Number, Unit, holds, number_in }
import ./queue { Entries, Entry, cell_of, entries_in, is_queue, queue_of }

pub type Comparison = equal(Text?) | at_least(Amount) | at_most(Amount)

pub spec fn is_met(comparison: Comparison, cell: Str?) -> Bool {
  opaque
  match comparison {
    :equal(expected) => cell == expected
    :at_least(least) => any held: Int { holds(cell, held, least.unit) and held >= least.number }
    :at_most(most) => any held: Int { holds(cell, held, most.unit) and held <= most.number }
  }
}

pub fn Comparison.passes(self, cell: Str?) -> Bool {
  claim result == is_met(self, cell)

  match self {
    :equal(expected) => cell == expected
    :at_least(least) => number_in(cell, least.unit) is some(held) and held >= least.number
    :at_most(most) => number_in(cell, most.unit) is some(held) and held <= most.number
  }
}

// A change is a write whose value the server works out.
pub type Write = put(Text?) | change(Change)

pub type Change =
  | add(Amount)
  | subtract(Amount)
  | append(Entries)
  | remove(Entry?)  // A `take` of this entry, or else of the front one.

// What a yes says of a change. It isn't the cell's new value, since every vote is kept.
pub type Receipt = becomes(Amount) | gains(Entries, place: Int) | gives(Text)

pub data Changed { value: Text?, receipt: Receipt }

// The change can be made on this cell, and this is what to say of it. An Amount is never below zero
// or above 999999999.
pub spec fn is_receipt(change: Change, cell: Str?, receipt: Receipt) -> Bool {
  opaque
  queue = queue_of(cell)
  match change {
    :add(more) => receipt is :becomes(total)
      and total.unit == more.unit
      and holds(cell, total.number - more.number, more.unit)
    :subtract(less) => receipt is :becomes(left)
      and left.unit == less.unit
      and holds(cell, left.number + less.number, less.unit)
    :append(entries) => is_queue(cell)
      and receipt is :gains(gained, place)
      and gained == entries
      and place == queue.size + 1
    :remove(none) =>
      is_queue(cell) and receipt is :gives(entry) and queue.size > 0 and queue[0] == entry
    :remove(some(wanted)) =>
      is_queue(cell) and receipt is :gives(entry) and entry == wanted and queue.has(entry.bytes)
  }
}

pub spec fn is_possible(change: Change, cell: Str?) -> Bool {
  any receipt: Receipt { is_receipt(change, cell, receipt) }
}

// The cell has changed just as the receipt says.
pub spec fn comes_true(receipt: Receipt, before: Str?, after: Str?) -> Bool {
  opaque
  queue = queue_of(before)
  match receipt {
    :becomes(total) => after is not none and holds(after, total.number, total.unit)
    :gains(entries, place) =>
      queue_of(after) == queue + queue_of(entries) and place == queue.size + 1
    :gives(entry) => queue.find(entry.bytes) is some(at) and queue_of(after) == queue.without(at)
  }
}

// Returns none if the change fails on this cell.
pub fn Change.work_out(self, cell: Str?) -> Changed? {
  claim every receipt: Receipt {
    is_receipt(self, cell, receipt) == (result?.receipt == receipt)
  }

  claim if result is some(changed) {
    is_receipt(self, cell, changed.receipt) and comes_true(changed.receipt, cell, changed.value)
  }

  match self {
    :add(more) => becomes(try number_in(cell, more.unit) + more.number, more.unit)
    :subtract(less) => becomes(try number_in(cell, less.unit) - less.number, less.unit)
    :append(entries) => append(cell, entries)
    :remove(wanted) => remove(cell, wanted)
  }
}

fn becomes(number: Int, unit: Unit) -> Changed? {
  total = Amount { number: try Number.of(number), unit }
  Changed { value: total.text(), receipt: :becomes(total) }
}

fn append(cell: Str?, entries: Entries) -> Changed? {
  claim (result is not none) == is_queue(cell)
  claim if result is some(changed) {
    changed.receipt is :gains(gained, place)
      and gained == entries
      and place == queue_of(cell).size + 1
      and queue_of(changed.value) == queue_of(cell) + queue_of(entries)
  }

  place = (try entries_in(cell)).size + 1
  value: Text = if cell is some(text) { "{text},{entries}" } else { entries }
  Changed { value, receipt: :gains(entries, place) }
}

fn remove(cell: Str?, wanted: Entry?) -> Changed? {
  claim every receipt: Receipt {
    is_receipt(:remove(wanted), cell, receipt) == (result?.receipt == receipt)
  }

  claim if result is some(changed) { comes_true(changed.receipt, cell, changed.value) }

  var entries = try entries_in(cell)
  at = try entries.find_where(entry => wanted is none or wanted == entry)
  taken = entries.remove(at)
  Changed { value: cell_of(entries), receipt: :gives(taken) }
}

pub spec fn is_written(write: Write, before: Str?, after: Str?) -> Bool {
  match write {
    :put(value) => after == value
    :change(change) => is_possible(change, before) and every receipt: Receipt {
      if is_receipt(change, before, receipt) { comes_true(receipt, before, after) }
    }
  }
}

// Returns what the cell holds afterward.
pub fn Write.applied_to(self, cell: Str?) -> Text? {
  proved require if self is :change(change) { is_possible(change, cell) }
  claim is_written(self, cell, result)

  match self {
    :put(value) => value
    :change(change) => (change.work_out(cell) else panic("the cell was locked since the yes")).value
  }
}

// What's cut off was there to cut, and the rest stays in the cell.
pub proof fn nothing_is_overdrawn(cut: Amount, before: Str?, after: Str?) {
  require is_written(:change(:subtract(cut)), before, after)
  claim any had: Int {
    holds(before, had, cut.unit) and had >= cut.number and holds(after, had - cut.number, cut.unit)
  }
}

// New entries go behind the old ones, which all keep their places.
pub proof fn an_append_loses_no_entry(entries: Entries, before: Str?, after: Str?) {
  require is_written(:change(:append(entries)), before, after)
  claim queue_of(after) == queue_of(before) + queue_of(entries)
}

// The entry that's given leaves the queue, so that nobody else can be given it, and all the others
// stay in order.
pub proof fn a_take_removes_just_its_entry(wanted: Entry?, given: Text, before: Str?, after: Str?) {
  require is_written(:change(:remove(wanted)), before, after)
  require is_receipt(:remove(wanted), before, :gives(given))

  spec left = queue_of(after)
  claim any at in 0..=left.size {
    queue_of(before) == left[..at] + [given.bytes] + left[at..] and (wanted is not none or at == 0)
  }

  // The place is that of the first equal entry.
  if queue_of(before).find(given.bytes) is some(at) {
    prove left[..at] == queue_of(before)[..at] and left[at..] == queue_of(before)[at + 1..]
  }
}
