// A server's rules. It votes once on each attempt, and tells nobody until the vote is on disk. The
// terms that its claims use are in the parts.
part server_terms/votes, server_terms/locks, server_terms/corrections

import ./lines { is_met, is_possible, is_receipt, is_written }
import ./locks { Locks, count_of, is_contested, looks_at }
import ./protocol {
  Attempt, Effect, Findings, KeyedReceipt, Message, Mismatch, Node, Outcome, Part, Reading, Timer,
  Value, Vote,
}

// All that survives a crash.
pub data Disk {
  cells: Map<Text, Text>,
  votes: Map<Attempt, Vote> = Map(),
  // Each attempt that has a vote and no outcome, with the part that it locks. A no locks nothing.
  undecided: Map<Attempt, Part> = Map(),
  outcomes: Map<Attempt, Outcome> = Map(),
}

// A vote that's on its way to the disk.
pub data Draft { vote: Vote, locked: Part, asker: Node }

// A server's answer to a correction.
pub type Verdict = made(was: Value) | locked

pub type Server {
  pub readonly disk: Disk,
  pub readonly drafts: Map<Attempt, Draft> = Map(),
  locks: Locks = Locks {},
}
  // No vote on disk ever changes, and a forced no is one of them. Nor does an outcome.
  claim every method { keeps_votes(old @disk, @disk) }
  claim every method {
    every attempt, outcome in (old @disk).outcomes { @disk.outcomes.get(attempt) == outcome }
  }
  claim every attempt, _ in @drafts { not @disk.votes.has(attempt) }

  // Each attempt that has a vote is either undecided or decided, so none is applied twice.
  claim every attempt: Attempt {
    @disk.votes.has(attempt) == (@disk.undecided.has(attempt) or @disk.outcomes.has(attempt))
  }
  claim every attempt, _ in @disk.undecided { not @disk.outcomes.has(attempt) }

  // What a yes compared is still so when it's decided, and its changes can still be made.
  claim every attempt: Attempt {
    if locked_by(@disk, @drafts, attempt) is some(part) { comparisons_hold(@disk.cells, part) }
  }
  claim every attempt: Attempt {
    if locked_by(@disk, @drafts, attempt) is some(part) { changes_are_possible(@disk.cells, part) }
  }

  // So is what it read and what it said of its changes, and it locks each of those cells.
  claim every attempt, part in @disk.undecided {
    if @disk.votes.get(attempt) is some(:yes(findings)) {
      are_findings(@disk.cells, part, findings)
    }
  }
  claim every _, draft in @drafts {
    if draft.vote is :yes(findings) { are_findings(@disk.cells, draft.locked, findings) }
  }

  // No undecided attempt writes a cell that another compares, reads or writes.
  claim every a: Attempt {
    every b: Attempt {
      if a != b and locked_by(@disk, @drafts, a) is some(first) {
        if locked_by(@disk, @drafts, b) is some(second) { leaves_alone(first, second) }
      }
    }
  }

  // `locks` counts the locks of the undecided attempts and the drafts, and no others.
  claim are_counted(@locks, @disk.undecided, @drafts)

pub fn Server.new(take cells: Map<Text, Text>) -> Server { Server { disk: Disk { cells } } }

pub fn Server.receive(edit self, from: Node, message: Message) -> List<Effect> {
  claim every effect in result { is_backed_by(@disk, effect) }

  // Only a commit changes a cell, and it makes all of its part's writes.
  claim if message is :decide(attempt, :committed) and (old @disk).undecided.has(attempt) {
    is_applied((old @disk).undecided[attempt], old @disk.cells, @disk.cells)
  } else {
    identical(@disk.cells, old @disk.cells)
  }

  // It records the outcome that it's told, and no other.
  claim if message is :decide(attempt, outcome) and (old @disk).undecided.has(attempt) {
    @disk.outcomes.get(attempt) == outcome
  }

  claim every attempt, outcome in @disk.outcomes {
    (old @disk).outcomes.get(attempt) == outcome
      or (message is :decide(told, decided) and told == attempt and decided == outcome)
  }

  // No message alters a vote or its part, and a vote reaches the disk only by way of a draft.
  claim identical(@disk.votes, old @disk.votes)
  claim every attempt, part in @disk.undecided { identical(part, (old @disk).undecided[attempt]) }
  claim every attempt, draft in old @drafts { identical(@drafts[attempt], draft) }

  // A new vote on a part tells the truth about its cells. A failed comparison comes first, and
  // otherwise it's busy just if a cell is locked. A yes locks just that part. The only other new
  // vote is a forced no.
  claim every attempt, draft in @drafts {
    if not (old @drafts).has(attempt) {
      match message {
        :prepare(asked, part) => asked == attempt
          and is_true_vote(@disk.cells, part, draft.vote)
          and names_the_failures(old self, part, draft.vote)
          and (draft.vote is :mismatched(_)
            or (draft.vote is :busy(_)) == is_locked_out(old @disk, old @drafts, part))
          and (if draft.vote is :busy(key) { is_locked_against(old @disk, old @drafts, part, key) })
          and identical(draft.locked, if draft.vote is :yes(_) { part } else { Part {} })
        :force(asked) =>
          asked == attempt and draft.vote == :forced and identical(draft.locked, Part {})
        else => false
      }
    }
  }

  // Whoever asks gets the vote on disk. If there's none, one is on its way there, and by the claim
  // above, a force makes that a no.
  claim if message is :prepare(attempt, _) | :force(attempt) {
    if @disk.votes.get(attempt) is some(vote) {
      result.has(:send(from, :vote(attempt, vote)))
    } else if not (old @drafts).has(attempt) {
      @drafts.get(attempt) is some(draft)
        and draft.asker == from
        and result.has(:start(Timer { wait: :disk, attempt }))
    }
  }

  match message {
    :prepare(attempt, part) => @answer(from, attempt, part)
    :force(attempt) => @answer(from, attempt, none)
    :decide(attempt, outcome) => {
      @settle(attempt, outcome)
      []
    }
    :vote(_, _) | :stalled(_) => []
  }
}

pub fn Server.wake(edit self, timer: Timer) -> List<Effect> {
  claim every effect in result { is_backed_by(@disk, effect) }
  claim identical(@disk.cells, old @disk.cells) and identical(@disk.outcomes, old @disk.outcomes)

  // What reaches the disk is a draft, unchanged.
  claim every attempt, draft in @drafts { identical(draft, (old @drafts)[attempt]) }
  claim every attempt, part in old @disk.undecided { identical(@disk.undecided[attempt], part) }
  claim every attempt, vote in @disk.votes {
    if not (old @disk).votes.has(attempt) {
      (old @drafts).get(attempt) is some(draft)
        and vote == draft.vote
        and identical(@disk.undecided[attempt], draft.locked)
    }
  }

  // No draft is dropped on the way.
  claim every attempt, _ in old @drafts { @drafts.has(attempt) or @disk.votes.has(attempt) }

  // A finished write is on disk and is sent to whoever asked, and the wait for the outcome begins.
  claim if timer.wait == :disk and (old @drafts).get(timer.attempt) is some(draft) {
    @disk.votes.get(timer.attempt) == draft.vote
      and result.has(:send(draft.asker, :vote(timer.attempt, draft.vote)))
      and result.has(:start(Timer { wait: :outcome, attempt: timer.attempt }))
  }

  // It keeps asking the recovery node for as long as it has no outcome.
  claim if timer.wait == :outcome and @disk.undecided.has(timer.attempt) {
    result.has(:send(:recovery, :stalled(timer.attempt))) and result.has(:start(timer))
  }

  match timer.wait {
    :disk => @finish_write(timer.attempt)
    :outcome => @ask_for_outcome(timer.attempt)
    :votes | :backoff => []
  }
}

// Comes back from a crash with only what's on disk.
pub fn Server.restart(edit self) -> List<Effect> {
  claim identical(@disk, old @disk) and @drafts.is_empty()
  claim every effect in result { effect is :start(_) }
  claim every attempt, _ in @disk.undecided {
    result.has(:start(Timer { wait: :outcome, attempt }))
  }

  while not @drafts.is_empty() {
    invariant are_counted(@locks, @disk.undecided, @drafts)

    attempt = copy @drafts.key_at(0)
    draft = @drafts.swap_remove(attempt) else panic("the draft was just found")
    @locks.release(draft.locked)
  }

  @disk.undecided.map((attempt, _) => Effect.start(Timer { wait: :outcome, attempt }))
}

// Sets or removes a cell, straight on the disk, unless an undecided attempt relies on that cell.
pub fn Server.correct(edit self, key: Text, value: Value) -> Verdict {
  claim is_corrected(old self, self, key, value, result)

  // No cell that an undecided attempt compared, read or means to write changes under it.
  claim every attempt: Attempt {
    if locked_by(@disk, @drafts, attempt) is some(part) {
      every used: Text {
        if looks_at(part, used) or part.writes.has(used) {
          @disk.cells.get(used) == (old @disk).cells.get(used)
        }
      }
    }
  }

  // Nor is an earlier attempt's write left to land on a correction.
  claim if result is :made(_) { not is_about_to_change(@disk, @drafts, key) }

  // The counts stand for the attempts that hold the locks.
  proof counts_find_the_holders(self, Part {}, key)

  was: Value = @disk.cells.get(key)

  // The same value is no harm to a reader. But a writer may have committed already, and its write
  // would then land on top of the correction.
  if @locks.has_writer(key) or (@locks.has_reader(key) and value != was) { return :locked }
  if value is some(text) { @disk.cells[key] = text } else { @disk.cells.swap_remove(key) }
  :made(was)
}

// Repeats the vote on disk, or starts to write a first one. With no part to check, that's a no.
fn Server.answer(edit self, asker: Node, attempt: Attempt, part: Part?) -> List<Effect> {
  if @disk.votes.get(attempt) is some(vote) { return [:send(asker, :vote(attempt, vote))] }
  if @drafts.has(attempt) { return [] }  // The asker will ask again.

  var draft = Draft { vote: :forced, locked: Part {}, asker }
  if part is some(asked) {
    draft.vote = @judge(asked)
    if draft.vote is :yes(_) { draft.locked = asked }
  }

  @locks.acquire(draft.locked)
  @drafts[attempt] = draft
  [:start(Timer { wait: :disk, attempt })]
}

fn Server.judge(self, part: Part) -> Vote {
  claim is_true_vote(@disk.cells, part, result)
  claim names_the_failures(self, part, result)
  claim result is :mismatched(_) or (result is :busy(_)) == is_locked_out(@disk, @drafts, part)
  claim if result is :busy(key) { is_locked_against(@disk, @drafts, part, key) }

  // The counts stand for the attempts that hold the locks.
  prove every key: Text {
    is_contested(@locks, part, key) == is_locked_against(@disk, @drafts, part, key)
  } by {
    counts_find_the_holders(self, part, key)
  }

  // So the lines that are skipped are just those on a cell that may be about to change.
  prove every key: Text {
    (count_of(@locks.writers, key) > 0) == is_about_to_change(@disk, @drafts, key)
  }

  // A failed comparison or change comes first, since a no for a lock invites another try.
  (receipts, failed_changes) = try_changes(@disk.cells, @locks, part)
  mismatches = failed_comparisons(@disk.cells, @locks, part) + failed_changes
  if not mismatches.is_empty() { return :mismatched(mismatches) }
  if @locks.contested_key(part) is some(key) { return :busy(key) }
  readings = part.reads.map(key => Reading { key, value: @disk.cells.get(key) })
  :yes(Findings { readings, receipts })
}

fn failed_comparisons(cells: Map<Text, Text>, locks: Locks, part: Part) -> List<Mismatch> {
  claim are_mismatches(cells, part, result) and every it in result { it.check is :compare(_) }
  claim every key, expected in part.compares {
    (any it in result { it.key == key })
      == (not is_met(expected, cells.get(key)) and count_of(locks.writers, key) <= 0)
  }

  var mismatches = List<Mismatch>()
  for key, expected in part.compares {
    if locks.has_writer(key) { continue }  // Its value may be about to change.
    found = cells.get(key)
    if not expected.passes(found) {
      mismatches.push(Mismatch { key, check: :compare(expected), found })
    }
  }

  mismatches
}

// Returns a receipt for each change that can be made, and a mismatch for each that can't.
fn try_changes(
  cells: Map<Text, Text>,
  locks: Locks,
  part: Part,
) -> (List<KeyedReceipt>, List<Mismatch>) {
  claim are_receipts(cells, part, result.0)
  claim are_mismatches(cells, part, result.1) and every it in result.1 { it.check is :change(_) }
  claim every key, write in part.writes {
    if write is :change(change) {
      is_judged = count_of(locks.writers, key) <= 0
      (any it in result.0 { it.key == key }) == (is_judged and is_possible(change, cells.get(key)))
        and (any it in result.1 { it.key == key })
          == (is_judged and not is_possible(change, cells.get(key)))
    }
  }

  var receipts = List<KeyedReceipt>(), mismatches = List<Mismatch>()
  for key, write in part.writes {
    :change(change) = write else continue
    if locks.has_writer(key) { continue }  // Its value may be about to change.
    found = cells.get(key)
    if change.work_out(found) is some(changed) {
      receipts.push(KeyedReceipt { key, receipt: changed.receipt })
    } else {
      mismatches.push(Mismatch { key, check: :change(change), found })
    }
  }

  (receipts, mismatches)
}

fn Server.finish_write(edit self, attempt: Attempt) -> List<Effect> {
  draft = @drafts.swap_remove(attempt) else return []
  @disk.votes[attempt] = draft.vote
  @disk.undecided[attempt] = draft.locked
  [:send(draft.asker, :vote(attempt, draft.vote)), :start(Timer { wait: :outcome, attempt })]
}

fn Server.ask_for_outcome(self, attempt: Attempt) -> List<Effect> {
  if not @disk.undecided.has(attempt) { return [] }
  [:send(:recovery, :stalled(attempt)), :start(Timer { wait: :outcome, attempt })]
}

// The outcome, the writes and the release of the locks reach the disk as one change.
fn Server.settle(edit self, attempt: Attempt, outcome: Outcome) {
  part = @disk.undecided.swap_remove(attempt) else return
  @disk.outcomes[attempt] = outcome
  @locks.release(part)
  if outcome == :committed { apply_writes(edit @disk.cells, part) }
}

fn apply_writes(edit cells: Map<Text, Text>, part: Part) {
  proved require changes_are_possible(cells, part)
  claim is_applied(part, old cells, cells)

  for key, write in part.writes {
    invariant every k: Text {
      if part.writes.has(k) and not _rest.has(k) {
        is_written(part.writes[k], (old cells).get(k), cells.get(k))
      } else {
        cells.get(k) == (old cells).get(k)
      }
    }

    value = write.applied_to(cells.get(key))
    if value is some(text) { cells[key] = text } else { cells.swap_remove(key) }
  }
}
