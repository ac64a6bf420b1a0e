// What the nodes say to each other, and what they ask of the machine that they run on.
import ./lines { Change, Comparison, Receipt, Write }

pub type Node = counter(Text) | server(Text) | recovery

// What a cell holds, which is none if the cell doesn't exist.
pub type Value = Text?

// The share of a request that falls to one server. Each key names a cell there, such as a board.
pub data Part {
  compares: Map<Text, Comparison> = Map(),
  reads: Set<Text> = Set(),
  writes: Map<Text, Write> = Map(),
}

// Each server's part, by the server's name. No two requests may have the same name.
pub data Request { name: Text, parts: Map<Text, Part> } where not parts.is_empty()

// One try at a request. Every message names all of its servers, so that whoever hears of it can
// collect the votes without the counter.
pub data Attempt { request: Text, number: Int, servers: List<Text> }

pub data Reading { key: Text, value: Value }
pub data KeyedReceipt { key: Text, receipt: Receipt }

// What a yes has read, and what each of its changes will do if it commits.
pub data Findings { readings: List<Reading> = [], receipts: List<KeyedReceipt> = [] }

// A line that can fail.
pub type Check = compare(Comparison) | change(Change)
pub data Mismatch { key: Text, check: Check, found: Value }

pub type Vote =
  | yes(Findings)
  | mismatched(List<Mismatch>)  // No, because these comparisons or changes failed.
  | busy(Text)                  // No, because another request has locked this key.
  | forced                      // No, because the recovery node asked before the request came.

pub type Outcome = committed | aborted

pub type Message =
  | prepare(Attempt, Part)  // Check this part, and vote.
  | force(Attempt)          // Send your vote, and make it a no if you have none.
  | vote(Attempt, Vote)
  | decide(Attempt, Outcome)
  | stalled(Attempt)  // I voted long ago, and haven't heard the outcome.

pub spec fn subject(message: Message) -> Attempt {
  match message {
    :prepare(attempt, _) | :vote(attempt, _) | :decide(attempt, _) => attempt
    :force(attempt) | :stalled(attempt) => attempt
  }
}

// What a node waits for. How long each takes is up to the machine, and no rule depends on it.
pub type Wait =
  | disk     // A server's write is finishing.
  | outcome  // A server has voted.
  | votes    // A counter or the recovery node has asked for votes.
  | backoff  // A counter is backing off before its next attempt.

pub data Timer { wait: Wait, attempt: Attempt }

// An outcome for people to read, with each server's vote.
pub data Report { attempt: Attempt, outcome: Outcome, votes: Map<Text, Vote> }

pub type Effect = send(to: Node, Message) | start(Timer) | report(Report)
