// A queue is a cell whose entries are joined by commas, front first, as in `table,shelf`.

pub type Entry = Text where is_entry(it) and not it.has(',')
pub type Entries = Text where it.split(',').all(is_entry)

fn is_entry(text: Str) -> Bool { not text.is_empty() and text != "-" }

// Returns none if the cell isn't a queue.
pub fn entries_in(cell: Str?) -> List<Str>? {
  text = cell else return []
  entries = text.split(',').list()
  if entries.all(is_entry) { entries } else { none }
}

// An empty queue has no cell.
pub fn cell_of(entries: [Str]) -> Text? {
  if entries.is_empty() { none } else { entries.join(",") }
}
