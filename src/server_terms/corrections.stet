// The term for the server's and the cluster's claims about a correction.
part of server

// A correction is refused just if the cell is locked against it, and then nothing changes.
// Otherwise the value is on disk, and nothing else changes.
pub spec fn is_corrected(
  before: Server,
  after: Server,
  key: Text,
  value: Value,
  verdict: Verdict,
) -> Bool {
  is_locked = is_about_to_change(before.disk, before.drafts, key)
    or (is_looked_at(before.disk, before.drafts, key) and value != before.disk.cells.get(key))

  match verdict {
    :locked => is_locked and identical(after, before)
    :made(was) => not is_locked
      and was == before.disk.cells.get(key)
      and identical(after.disk, Disk { ..before.disk, cells: after.disk.cells })
      and identical(after.drafts, before.drafts)
      and every cell: Text {
        after.disk.cells.get(cell) == if cell == key { value } else { before.disk.cells.get(cell) }
      }
  }
}
