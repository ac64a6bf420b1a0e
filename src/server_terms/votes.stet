// Terms for the server's claims about what a vote says, and what its commit then does.
part of server

pub spec fn keeps_votes(before: Disk, after: Disk) -> Bool {
  every attempt, vote in before.votes { after.votes.get(attempt) == vote }
}

// A server sends only votes that are on its disk, and never an outcome.
pub spec fn is_backed_by(disk: Disk, effect: Effect) -> Bool {
  match effect {
    :send(_, :vote(attempt, vote)) => disk.votes.get(attempt) == vote
    :send(_, :stalled(attempt)) => disk.votes.has(attempt)
    :start(_) => true
    else => false
  }
}

// What a vote on this part says about the cells is so.
pub spec fn is_true_vote(cells: Map<Text, Text>, part: Part, vote: Vote) -> Bool {
  match vote {
    :yes(findings) => comparisons_hold(cells, part)
      and changes_are_possible(cells, part)
      and are_findings(cells, part, findings)
    :mismatched(failed) => not failed.is_empty() and are_mismatches(cells, part, failed)
    :busy(_) => true
    :forced => false
  }
}

pub spec fn comparisons_hold(cells: Map<Text, Text>, part: Part) -> Bool {
  every key, expected in part.compares { is_met(expected, cells.get(key)) }
}

spec fn changes_are_possible(cells: Map<Text, Text>, part: Part) -> Bool {
  every key, write in part.writes {
    if write is :change(change) { is_possible(change, cells.get(key)) }
  }
}

spec fn are_findings(cells: Map<Text, Text>, part: Part, findings: Findings) -> Bool {
  are_readings(cells, part, findings.readings)
    and are_receipts(cells, part, findings.receipts)
    and every key, write in part.writes {
      if write is :change(_) {
        any it in findings.receipts { it.key == key }
      }
    }
}

// There's one reading for each cell that the part reads, and it's what that cell holds.
pub spec fn are_readings(cells: Map<Text, Text>, part: Part, readings: [Reading]) -> Bool {
  readings.map(reading => reading.key) == part.reads.keys() and every reading in readings {
    part.reads.has(reading.key) and reading.value == cells.get(reading.key)
  }
}

// Each says what one of the part's changes will do to its cell.
spec fn are_receipts(cells: Map<Text, Text>, part: Part, receipts: [KeyedReceipt]) -> Bool {
  every it in receipts {
    part.writes.get(it.key) is some(:change(change))
      and is_receipt(change, cells.get(it.key), it.receipt)
  }
}

// Each is one of the part's comparisons or changes, which has failed, with what its cell holds.
spec fn are_mismatches(cells: Map<Text, Text>, part: Part, mismatches: [Mismatch]) -> Bool {
  every it in mismatches {
    it.found == cells.get(it.key) and match it.check {
      :compare(expected) => part.compares.get(it.key) == expected and not is_met(expected, it.found)
      :change(change) =>
        part.writes.get(it.key) == :change(change) and not is_possible(change, it.found)
    }
  }
}

// The vote names each of the part's failed comparisons and changes, except just those on a cell
// that may be about to change.
pub spec fn names_the_failures(server: Server, part: Part, vote: Vote) -> Bool {
  comparisons = every key, expected in part.compares {
    is_named = vote is :mismatched(failed)
      and any it in failed { it.key == key and it.check is :compare(_) }
    is_named
      == (not is_met(expected, server.disk.cells.get(key))
        and not is_about_to_change(server.disk, server.drafts, key))
  }

  comparisons and every key, write in part.writes {
    if write is :change(change) {
      is_named = vote is :mismatched(failed)
        and any it in failed { it.key == key and it.check is :change(_) }
      is_named
        == (not is_possible(change, server.disk.cells.get(key))
          and not is_about_to_change(server.disk, server.drafts, key))
    }
  }
}

// Every write of the part has been made, and no other cell has changed.
pub spec fn is_applied(part: Part, before: Map<Text, Text>, after: Map<Text, Text>) -> Bool {
  every key: Text {
    if part.writes.has(key) {
      is_written(part.writes[key], before.get(key), after.get(key))
    } else {
      after.get(key) == before.get(key)
    }
  }
}
