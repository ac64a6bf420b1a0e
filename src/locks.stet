// Counts the locks on each cell of a server, so that checking a part takes a time that depends only
// on that part.
import ./protocol { Part }

// A cell with no locks of a kind has no entry.
pub data Locks { readers: Map<Text, Int> = Map(), writers: Map<Text, Int> = Map() }

pub spec fn count_of(counts: Map<Text, Int>, key: Text) -> Int { counts.get(key) else 0 }

// A comparison takes the same lock as a read.
pub spec fn looks_at(part: Part, key: Text) -> Bool {
  part.compares.has(key) or part.reads.has(key)
}

pub spec fn is_contested(locks: Locks, part: Part, key: Text) -> Bool {
  is_read = count_of(locks.readers, key) > 0
  is_written = count_of(locks.writers, key) > 0
  (part.writes.has(key) and (is_read or is_written)) or (looks_at(part, key) and is_written)
}

pub fn Locks.has_reader(self, key: Text) -> Bool { is_held(@readers, key) }
pub fn Locks.has_writer(self, key: Text) -> Bool { is_held(@writers, key) }

// Finds a cell that's locked against this part.
pub fn Locks.contested_key(self, part: Part) -> Text? {
  claim if result is some(key) {
    is_contested(self, part, key)
  } else {
    every key: Text { not is_contested(self, part, key) }
  }

  for key, _ in part.writes {
    if is_held(@readers, key) or is_held(@writers, key) { return key }
  }

  for key, _ in part.compares {
    if is_held(@writers, key) { return key }
  }

  for key in part.reads {
    if is_held(@writers, key) { return key }
  }

  none
}

pub fn Locks.acquire(edit self, part: Part) { @adjust(part, 1) }
pub fn Locks.release(edit self, part: Part) { @adjust(part, -1) }

fn Locks.adjust(edit self, part: Part, change: Int) {
  claim every key: Text {
    count_of(@readers, key)
      == count_of(old @readers, key) + if looks_at(part, key) { change } else { 0 }
  }

  claim every key: Text {
    count_of(@writers, key)
      == count_of(old @writers, key) + if part.writes.has(key) { change } else { 0 }
  }

  for key, _ in part.compares {
    invariant every k: Text {
      count_of(@readers, k)
        == count_of(old @readers, k)
          + if part.compares.has(k) and not _rest.has(k) { change } else { 0 }
    }

    add_to(edit @readers, key, change)
  }

  for key in part.reads {
    invariant every k: Text {
      count_of(@readers, k)
        == count_of(old @readers, k)
          + if part.compares.has(k) or (part.reads.has(k) and not _rest.has(k)) {
            change
          } else {
            0
          }
    }

    if not part.compares.has(key) { add_to(edit @readers, key, change) }
  }

  for key, _ in part.writes {
    invariant every k: Text {
      count_of(@writers, k)
        == count_of(old @writers, k)
          + if part.writes.has(k) and not _rest.has(k) { change } else { 0 }
    }

    add_to(edit @writers, key, change)
  }
}

fn is_held(counts: Map<Text, Int>, key: Text) -> Bool {
  counts.get(key) is some(count) and count > 0
}

fn add_to(edit counts: Map<Text, Int>, key: Text, change: Int) {
  count = (counts.get(key) else 0) + change
  if count == 0 { counts.swap_remove(key) } else { counts[key] = count }
}
