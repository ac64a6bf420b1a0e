// Makes up scenarios for the tests of whole runs. One seed gives one scenario.
import random

pub const scramble_servers: List<Text> = ["a", "b", "c"]
const scramble_counters: List<Text> = ["north", "south"]
const scramble_nodes: List<Text> = scramble_servers + scramble_counters + ["recovery"]

fn pick(edit rng: random.Rng, choices: [Text]) -> Text { choices[rng.below(choices.size)] }

// Whether a scramble's requests have only fixed words, or amounts and queues too. The last has
// corrections as well.
pub type Mix = fixed | with_changes | with_corrections

// Several counters fight over six cells at once, while any node may crash and any link may stall.
pub fn scramble(seed: u64, mix: Mix = :fixed) -> Text {
  var rng = random.new(seed), text = "server {scramble_servers.join(" ")}\n"
  text.add("counter {scramble_counters.join(" ")}\nset a/x 1\n")
  text.add("latency 0 to {rng.below(12)}\nloss {rng.below(40)}\nduplicate {rng.below(40)}\n")
  if mix != :fixed { text.add("set b/x 3\nset a/y 1,2\nset b/y 2,1,2\n") }
  span = 1 + rng.below(2000)
  var corrections = ""
  for number in 0..rng.between(1, 12) {
    counter = pick(edit rng, scramble_counters)
    at = rng.below(span)
    if rng.chance(0.2) {
      server = pick(edit rng, scramble_servers)
      text.add("delay {counter} to {server} by 600 from {at} until {at + 300}\n")
    }

    text.add("request r{number} from {counter} at {at}\n")
    items = ["compare", "read", "write", "write"]
    for cell in rng.sample(["a/x", "a/y", "b/x", "b/y", "c/x", "c/y"], rng.between(1, 3)) {
      // These come while the request may be under way.
      while mix == :with_corrections and rng.chance(0.5) {
        value = pick(edit rng, ["-", "1", "2", "3", "2,1"])
        corrections.add("set {cell} {value} at {at + rng.below(80)}\n")
      }

      if mix != :fixed and rng.chance(0.85) {
        text.add(change_lines(edit rng, cell))
        continue
      }

      for verb in Set.of(rng.sample(items, 2)) {
        value = if verb == "read" { "" } else { pick(edit rng, ["-", "-", "1", "2"]) }
        text.add("{verb} {cell} {value}\n")
      }
    }
  }

  for _ in 0..rng.below(12) {
    node = pick(edit rng, scramble_nodes)
    at = rng.below(span + 100)
    if rng.chance(0.5) {
      text.add("crash {node} at {at}\nrestart {node} at {at + rng.below(200)}\n")
    } else {
      receiver = pick(edit rng, scramble_nodes)
      text.add("delay {node} to {receiver} by 900 from {at} until {at + 400}\n")
    }
  }

  if rng.chance(0.3) { text.add("crash north at {span + 300}\n") }
  text + corrections
}

// An x is mostly used as a count, and a y as a queue.
fn change_lines(edit rng: random.Rng, cell: Str) -> Text {
  number = rng.below(3)
  choices: List<Text> = if cell.ends_with("x") == rng.chance(0.9) {
    ["add {cell} {number}", "subtract {cell} {number}", "compare {cell} at least {number}"]
  } else {
    ["append {cell} {number}", "append {cell} 1,{number}", "take {cell}", "take {cell} {number}"]
  }

  var text = "{pick(edit rng, choices)}\n"
  if not text.starts_with("compare") and rng.chance(0.1) { text.add("compare {cell} at most 2\n") }
  if rng.chance(0.3) { text.add("read {cell}\n") }
  text
}

// Four counters send their requests within moments of each other, while any node may crash.
pub fn rush(seed: u64, stock: Str, requests: [Text]) -> Text {
  var rng = random.new(seed), text = "server a b\ncounter c0 c1 c2 c3\n{stock}\n"
  text.add("latency 0 to 8\nloss {rng.below(20)}\nduplicate {rng.below(100)}\n")
  for number, request in requests {
    text.add("request r{number} from c{number % 4} at {rng.below(40)}\n{request}\n")
  }

  for node in rng.sample(["a", "b", "c0", "c1", "recovery"], rng.below(4)) {
    text.add("restart {node} at {rng.below(200)}\n")
  }

  text
}
