// A server's rules. It votes once on each attempt, and tells nobody until the vote is on disk.
import ./protocol {
  Attempt, Effect, Message, Mismatch, Node, Outcome, Part, Reading, Timer, Value, Vote,
}

// All that survives a crash.
pub data Disk {
  cells: Map<Text, Text>,
  votes: Map<Attempt, Vote> = Map(),
  // Each attempt that has a vote and no outcome, with the part that it locks. A no locks nothing.
  undecided: Map<Attempt, Part> = Map(),
  outcomes: Map<Attempt, Outcome> = Map(),
}

// A vote that's on its way to the disk.
pub data Draft { vote: Vote, locked: Part, asker: Node }

pub type Server { pub readonly disk: Disk, pub readonly drafts: Map<Attempt, Draft> = Map() }
  claim every attempt, _ in @drafts { not @disk.votes.has(attempt) }

pub fn Server.new(take cells: Map<Text, Text>) -> Server { Server { disk: Disk { cells } } }

pub fn Server.receive(edit self, from: Node, message: Message) -> List<Effect> {
  match message {
    :prepare(attempt, part) => @answer(from, attempt, part)
    :force(attempt) => @answer(from, attempt, none)
    :decide(attempt, outcome) => {
      @settle(attempt, outcome)
      []
    }
    :vote(_, _) | :stalled(_) => []
  }
}

pub fn Server.wake(edit self, timer: Timer) -> List<Effect> {
  match timer.wait {
    :disk => @finish_write(timer.attempt)
    :outcome => @ask_for_outcome(timer.attempt)
  }
}

// Comes back from a crash with only what's on disk.
pub fn Server.restart(edit self) -> List<Effect> {
  @drafts.clear()
  @disk.undecided.map((attempt, _) => Effect.start(Timer { wait: :outcome, attempt }))
}

// Repeats the vote on disk, or starts to write a first one. With no part to check, that's a no.
fn Server.answer(edit self, asker: Node, attempt: Attempt, part: Part?) -> List<Effect> {
  if @disk.votes.get(attempt) is some(vote) { return [:send(asker, :vote(attempt, vote))] }
  if @drafts.has(attempt) { return [] }  // The asker will ask again.

  var draft = Draft { vote: :forced, locked: Part {}, asker }
  if part is some(asked) {
    draft.vote = @judge(asked)
    if draft.vote is :yes(_) { draft.locked = asked }
  }

  @drafts[attempt] = draft
  [:start(Timer { wait: :disk, attempt })]
}

fn Server.judge(self, part: Part) -> Vote {
  // Locks come first, since a locked cell may be about to change.
  for _, locked in @disk.undecided {
    if contested_key(part, locked) is some(key) { return :busy(key) }
  }

  for _, draft in @drafts {
    if contested_key(part, draft.locked) is some(key) { return :busy(key) }
  }

  mismatches = failed_comparisons(@disk.cells, part)
  if not mismatches.is_empty() { return :mismatched(mismatches) }
  :yes(part.reads.map(key => Reading { key, value: @disk.cells.get(key) }))
}

// Finds a key that one part writes and the other uses.
fn contested_key(a: Part, b: Part) -> Text? {
  for key, _ in a.writes {
    if uses_key(b, key) { return key }
  }

  for key, _ in b.writes {
    if uses_key(a, key) { return key }
  }

  none
}

fn uses_key(part: Part, key: Text) -> Bool {
  part.compares.has(key) or part.reads.has(key) or part.writes.has(key)
}

fn failed_comparisons(cells: Map<Text, Text>, part: Part) -> List<Mismatch> {
  var mismatches = List<Mismatch>()
  for key, expected in part.compares {
    found: Value = cells.get(key)
    if found != expected { mismatches.push(Mismatch { key, expected, found }) }
  }

  mismatches
}

fn Server.finish_write(edit self, attempt: Attempt) -> List<Effect> {
  draft = @drafts.swap_remove(attempt) else return []
  @disk.votes[attempt] = draft.vote
  @disk.undecided[attempt] = draft.locked
  [:send(draft.asker, :vote(attempt, draft.vote)), :start(Timer { wait: :outcome, attempt })]
}

fn Server.ask_for_outcome(self, attempt: Attempt) -> List<Effect> {
  if not @disk.undecided.has(attempt) { return [] }
  [:send(:recovery, :stalled(attempt)), :start(Timer { wait: :outcome, attempt })]
}

// The outcome, the writes and the release of the locks reach the disk as one change.
fn Server.settle(edit self, attempt: Attempt, outcome: Outcome) {
  part = @disk.undecided.swap_remove(attempt) else return
  @disk.outcomes[attempt] = outcome
  if outcome == :committed { apply_writes(edit @disk.cells, part) }
}

fn apply_writes(edit cells: Map<Text, Text>, part: Part) {
  for key, value in part.writes {
    if value is some(text) { cells[key] = text } else { cells.swap_remove(key) }
  }
}
