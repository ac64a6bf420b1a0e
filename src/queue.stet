// A queue is a cell whose entries are joined by commas, front first, as in `table,shelf`.

pub type Entry = Text where is_entry(it) and not it.has(',')
pub type Entries = Text where it.split(',').all(is_entry)

fn is_entry(text: Str) -> Bool { not text.is_empty() and text != "-" }

pub spec fn queue_of(cell: Str?) -> [[u8]] {
  if cell is some(text) { text.parts(',') } else { [] }
}

pub spec fn is_queue(cell: Str?) -> Bool {
  every entry in queue_of(cell) { entry.size > 0 and entry != "-" }
}

// Returns none if the cell isn't a queue.
pub fn entries_in(cell: Str?) -> List<Str>? {
  claim (result is not none) == is_queue(cell)
  claim if result is some(entries) {
    entries == queue_of(cell) and every entry in entries { not entry.has(',') }
  }

  text = cell else return []
  entries = text.split(',').list()
  if entries.all(is_entry) { entries } else { none }
}

// An empty queue has no cell.
pub fn cell_of(entries: [Str]) -> Text? {
  proved require every entry in entries { not entry.has(',') }
  claim queue_of(result) == entries

  if entries.is_empty() { none } else { entries.join(",") }
}
