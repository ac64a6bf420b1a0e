// Terms for the server's claims about who has locked what, and the lemma that ties those to the
// counts that the server keeps.
part of server

spec fn locked_by(disk: Disk, drafts: Map<Attempt, Draft>, attempt: Attempt) -> Part? {
  if drafts.get(attempt) is some(draft) { draft.locked } else { disk.undecided.get(attempt) }
}

// An undecided attempt has locked this cell for writing.
spec fn is_about_to_change(disk: Disk, drafts: Map<Attempt, Draft>, key: Text) -> Bool {
  any attempt: Attempt {
    locked_by(disk, drafts, attempt) is some(other) and other.writes.has(key)
  }
}

// An undecided attempt has locked this cell for comparing or reading.
spec fn is_looked_at(disk: Disk, drafts: Map<Attempt, Draft>, key: Text) -> Bool {
  any attempt: Attempt {
    locked_by(disk, drafts, attempt) is some(other) and looks_at(other, key)
  }
}

spec fn leaves_alone(writer: Part, other: Part) -> Bool {
  every key, _ in writer.writes {
    not other.compares.has(key) and not other.reads.has(key) and not other.writes.has(key)
  }
}

// An undecided attempt has locked a cell that this part needs, or the other way around.
spec fn is_locked_out(disk: Disk, drafts: Map<Attempt, Draft>, part: Part) -> Bool {
  any attempt: Attempt {
    locked_by(disk, drafts, attempt) is some(other)
      and not (leaves_alone(part, other) and leaves_alone(other, part))
  }
}

// This cell is the reason: the part and an undecided attempt both use it, and one of them writes
// it.
spec fn is_locked_against(disk: Disk, drafts: Map<Attempt, Draft>, part: Part, key: Text) -> Bool {
  any attempt: Attempt {
    locked_by(disk, drafts, attempt) is some(other) and clash(part, other, key)
  }
}

spec fn clash(a: Part, b: Part, key: Text) -> Bool {
  (a.writes.has(key) and (looks_at(b, key) or b.writes.has(key)))
    or (looks_at(a, key) and b.writes.has(key))
}

spec fn are_counted(
  locks: Locks,
  undecided: Map<Attempt, Part>,
  drafts: Map<Attempt, Draft>,
) -> Bool {
  opaque
  every key: Text {
    readers = undecided.values().count(part => looks_at(part, key))
      + drafts.values().count(draft => looks_at(draft.locked, key))
    writers = undecided.values().count(part => part.writes.has(key))
      + drafts.values().count(draft => draft.locked.writes.has(key))
    count_of(locks.readers, key) == readers and count_of(locks.writers, key) == writers
  }
}

proof fn counts_find_the_holders(server: Server, asked: Part, key: Text) {
  claim is_contested(server.locks, asked, key)
    == is_locked_against(server.disk, server.drafts, asked, key)
  claim (count_of(server.locks.writers, key) > 0)
    == is_about_to_change(server.disk, server.drafts, key)
  claim (count_of(server.locks.readers, key) > 0) == is_looked_at(server.disk, server.drafts, key)

  prove (count_of(server.locks.readers, key) > 0)
    == ((any _, part in server.disk.undecided { looks_at(part, key) })
      or any _, draft in server.drafts { looks_at(draft.locked, key) })

  prove (count_of(server.locks.writers, key) > 0)
    == ((any _, part in server.disk.undecided { part.writes.has(key) })
      or any _, draft in server.drafts { draft.locked.writes.has(key) })

  prove every attempt, part in server.disk.undecided {
    locked_by(server.disk, server.drafts, attempt) is some(held) and identical(held, part)
  }

  prove every attempt, draft in server.drafts {
    locked_by(server.disk, server.drafts, attempt) is some(held) and identical(held, draft.locked)
  }
}
