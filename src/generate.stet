// Makes up the text of a busy day with many faults. Every node that crashes comes back.
import random

// The last request has to begin, and its faults end, within a scenario's range of times.
pub type RequestCount = Int where 1 <= it <= 40_000_000

const gap_ms = 100
const servers: List<Text> = ["boards", "offcuts", "queue"]
const counters: List<Text> = ["north", "south", "east"]

pub fn day<E>(seed: u64, request_count: RequestCount, add: fn(Str) fails E) {
  var rng = random.new(seed)
  add("server {servers.join(" ")}\ncounter {counters.join(" ")}\n")
  add("latency 2 to 10\nloss 5\nduplicate 5\n\n")
  for board in 1..=request_count { add("set boards/oak-{board} free\n") }
  for number in 1..=request_count {
    at = number * gap_ms + rng.below(2 * gap_ms)
    counter = pick(edit rng, counters)
    add(order(edit rng, number, counter, at))
    add(mishap(edit rng, counter, at))
  }
}

// Neighboring orders often want the same board, or the same place in the queue.
fn order(edit rng: random.Rng, number: Int, counter: Str, at: Int) -> Text {
  name = "order-{number}"
  board = "oak-{rng.between(max(1, number - 1), number)}"
  slot = rng.between(2 * number - 2, 2 * number)
  """

    request {name} from {counter} at {at}
      compare boards/{board} free
      compare queue/{slot} -
      read queue/last
      write boards/{board} {name}
      write offcuts/{board} {50 * rng.between(1, 20)}mm
      write queue/{slot} {board}
      write queue/last {name}

    """
}

fn mishap(edit rng: random.Rng, counter: Str, at: Int) -> Text {
  server = pick(edit rng, servers)
  window = "from {at} until {at + 1}"
  match rng.below(16) {
    0 | 1 => outage(edit rng, counter, at)
    2 => "delay {counter} to {server} by 600 {window}\n" + outage(edit rng, counter, at)
    3 => "drop {counter} to {server} {window}\n" + outage(edit rng, counter, at)
    4 => outage(edit rng, server, at)
    5 => outage(edit rng, "recovery", at)
    else => ""
  }
}

fn outage(edit rng: random.Rng, node: Str, after: Int) -> Text {
  start = after + rng.between(1, 15)
  "crash {node} at {start}\nrestart {node} at {start + rng.between(1, gap_ms)}\n"
}

fn pick(edit rng: random.Rng, names: [Text]) -> Text { names[rng.below(names.size)] }
