// Works out what each server should have voted and written, from the messages and corrections that
// it was given and the times of its crashes. It follows NOTES.md, and calls none of the nodes'
// rules.
import ./line_model
import ./protocol {
  Attempt, Findings, KeyedReceipt, Message, Mismatch, Outcome, Part, Reading, Vote,
}
import ./server { Disk, Verdict }

const disk_ms = 2

pub data Ballot {
  allowed: List<Vote>,  // There are several only if several cells were locked.
  part: Part,
  on_disk_at: Int,
  outcome: Outcome? = none,
}

pub data ServerModel { cells: Map<Text, Text>, ballots: Map<Attempt, Ballot> = Map() }

pub fn ServerModel.receive(edit self, now: Int, message: Message) {
  match message {
    :prepare(attempt, part) => @cast(now, attempt, @votes_for(part), part)
    :force(attempt) => @cast(now, attempt, [:forced], Part {})
    :decide(attempt, outcome) => @decide(attempt, outcome)
    :vote(_, _) | :stalled(_) => panic("nobody says this to a server")
  }
}

// A scripted crash comes before a write that would finish in the same millisecond.
pub fn ServerModel.crash(edit self, now: Int) {
  @ballots.retain((_, ballot) => ballot.on_disk_at < now)
}

pub fn ServerModel.correct(edit self, key: Text, value: Text?) -> Verdict {
  was: Text? = @cells.get(key)
  for _, ballot in @ballots {
    if ballot.outcome is not none or ballot.allowed[0] is not :yes(_) { continue }
    if ballot.part.writes.has(key) { return :locked }
    if keys_of(ballot.part).has(key) and value != was { return :locked }
  }

  if value is some(text) { @cells[key] = text } else { @cells.swap_remove(key) }
  :made(was)
}

pub fn ServerModel.check_vote(self, now: Int, attempt: Attempt, vote: Vote) {
  expect @ballots[attempt].on_disk_at <= now
  expect @ballots[attempt].allowed.has(vote)
}

pub fn ServerModel.check_disk(self, now: Int, disk: Disk) {
  expect disk.cells == @cells
  for attempt, vote in disk.votes { @check_vote(now, attempt, vote) }
  for attempt, ballot in @ballots {
    is_on_disk = ballot.on_disk_at <= now
    expect disk.votes.has(attempt) == is_on_disk
    expect disk.undecided.has(attempt) == (is_on_disk and ballot.outcome is none)
    expect disk.outcomes.get(attempt) == ballot.outcome
  }
}

fn ServerModel.cast(edit self, now: Int, attempt: Attempt, allowed: List<Vote>, part: Part) {
  if @ballots.has(attempt) { return }
  @ballots[attempt] = Ballot { allowed, part, on_disk_at: now + disk_ms }
}

fn ServerModel.votes_for(self, part: Part) -> List<Vote> {
  var locked = List<Vote>(), changing = Set<Text>()
  for _, other in @ballots {
    if other.outcome is not none or other.allowed[0] is not :yes(_) { continue }
    changing.extend(other.part.writes.keys())
    for key in keys_of(part).intersection(keys_of(other.part)) {
      if part.writes.has(key) or other.part.writes.has(key) { locked.push(:busy(key)) }
    }
  }

  var failed = List<Mismatch>(), receipts = List<KeyedReceipt>()
  for key, expected in part.compares {
    if not line_model.passes(expected, @cells.get(key)) {
      failed.push(Mismatch { key, check: :compare(expected), found: @cells.get(key) })
    }
  }

  for key, write in part.writes {
    :change(change) = write else continue
    if line_model.changed(change, @cells.get(key)) is some(changed) {
      receipts.push(KeyedReceipt { key, receipt: changed.receipt })
    } else {
      failed.push(Mismatch { key, check: :change(change), found: @cells.get(key) })
    }
  }

  failed.retain(it => not changing.has(it.key))
  if not failed.is_empty() { return [:mismatched(failed)] }
  if not locked.is_empty() { return locked }
  readings = part.reads.map(key => Reading { key, value: @cells.get(key) })
  [:yes(Findings { readings, receipts })]
}

fn keys_of(part: Part) -> Set<Text> {
  Set.of(part.compares.keys() + part.reads.keys() + part.writes.keys())
}

fn ServerModel.decide(edit self, attempt: Attempt, outcome: Outcome) {
  edit ballot = @ballots[attempt]
  if ballot.outcome is some(earlier) {
    expect outcome == earlier
    return
  }

  ballot.outcome = outcome
  if outcome == :aborted { return }
  for key, write in ballot.part.writes {
    value = line_model.written(write, @cells.get(key))
    if value is some(text) { @cells[key] = text } else { @cells.swap_remove(key) }
  }
}
