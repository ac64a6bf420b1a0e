const nodes = "server boards queue\ncounter north\n"

const everything = """
  # A comment.
  server boards queue
  counter north
  set boards/oak free  # Another.

  request a from north at 7
    compare boards/oak free
    compare boards/ash at least 600mm
    compare boards/elm at most 0
    read queue/1
    write boards/oak -
    add boards/ash 5mm
    subtract boards/yew 1
    append queue/saw a,b
    take queue/planer
    take queue/sander b
  crash north at 8
  restart recovery at 9
  set boards/oak split at 9
  set queue/1 - at 0
  delay north to queue by 400 from 1 until 2
  drop north to queue from 3 until 4
  latency 1 to 9
  loss 10
  duplicate 20
  attempts 3
  stop at 99
  """

test "every kind of line" {
  var board = Part {}, slot = Part {}
  board.compares["oak"] = :equal("free")
  board.compares["ash"] = :at_least(Amount { number: 600, unit: "mm" })
  board.compares["elm"] = :at_most(Amount { number: 0, unit: "" })
  board.writes["oak"] = :put(none)
  board.writes["ash"] = :change(:add(Amount { number: 5, unit: "mm" }))
  board.writes["yew"] = :change(:subtract(Amount { number: 1, unit: "" }))
  slot.reads.add("1")
  slot.writes["saw"] = :change(:append("a,b"))
  slot.writes["planer"] = :change(:remove(none))
  slot.writes["sander"] = :change(:remove("b"))
  parts = Map.of_pairs<Text, Part>([("boards", board), ("queue", slot)])

  scenario = parse(everything)
  expect scenario.stock["boards"]["oak"] == "free" and scenario.stock["queue"].is_empty()
  expect scenario.events == [
    Event { at: 7, action: :submit("north", Request { name: "a", parts }) },
    Event { at: 8, action: :crash(:counter("north")) },
    Event { at: 9, action: :restart(:recovery) },
    Event { at: 9, action: :correct(Correction { server: "boards", key: "oak", value: "split" }) },
    Event { at: 0, action: :correct(Correction { server: "queue", key: "1", value: none }) },
  ]
  expect scenario.network.faults[(:counter("north"), :server("queue"))] == [
    LinkFault { from: 1, until: 2, harm: :delay(400) },
    LinkFault { from: 3, until: 4, harm: :drop },
  ]
  expect scenario.network.latency == Latency { least: 1, most: 9 }
  expect scenario.network.loss == 10 and scenario.network.duplication == 20
  expect scenario.attempt_limit == 3 and scenario.stop_at == 99
}

// The lines come after two that declare the nodes.
fn problem_in(lines: Str) -> Text {
  _ = parse(nodes + lines) catch e { return "{e.line_number}: {e.problem}" }
  "none"
}

const opening = "request a from north at 0\nwrite boards/oak x\n"

expect problem_in("saw boards") == "3: no line begins with 'saw'"
expect problem_in("crash north") == "3: expected 'crash NODE at MS'"
expect problem_in("crash west at 1") == "3: there's no node named 'west'"
expect problem_in("counter boards") == "3: there's already a node named 'boards'"
expect problem_in("server recovery") == "3: there's already a node named 'recovery'"
expect problem_in("server a/b") == "3: a node's name can't have a slash"
expect problem_in("set boards/oak \u{1b}[2J") == "3: a control character"
expect problem_in("set oak free") == "3: expected SERVER/KEY, and not 'oak'"
expect problem_in("set north/oak free") == "3: there's no server named 'north'"
expect problem_in("set boards/oak -") == "3: a cell that isn't set is missing already"
expect problem_in("set boards/oak a\nset boards/oak b") == "4: 'boards/oak' is set twice"
expect problem_in("request a from queue at 0") == "3: there's no counter named 'queue'"

expect problem_in("set boards/oak {each("", "a b", "a on 5")}")
  == "3: expected 'set SERVER/KEY VALUE'"

expect problem_in("set boards/oak {each("a at", "at 5", "a at 5 ms", "a at #5")}")
  == "3: expected 'set SERVER/KEY VALUE at MS'"

expect problem_in("set boards/oak a at {each("-1", "4294967296")}").starts_with("3: expected milli")
expect problem_in("set oak free at 5") == "3: expected SERVER/KEY, and not 'oak'"
expect problem_in("set north/oak free at 5") == "3: there's no server named 'north'"
expect problem_in("set boards/oak at at 5\nset boards/oak at\nset boards/oak at at 5") == "none"

expect problem_in(opening + "set boards/oak a at 5\nread boards/oak")
  == "6: this line has to follow a request"

expect problem_in(opening + "set {each("boards/ash -", "boards/ash at", "boards/ash", "ash a b")}")
  == "5: a request has 'write', not 'set' (opening stock needs a blank line first)"

expect problem_in(opening + "set boards/ash {each("a at", "at 5")}")
  == "5: expected 'set SERVER/KEY VALUE at MS'"

expect problem_in(opening + "\nread boards/oak\nset boards/ash a").starts_with("7: a request has")
expect problem_in(opening + "set boards/oak a at 5\nset boards/ash a") == "none"

expect problem_in("request a from north at 0\n\nloss 1")
  == "3: the request has nothing to compare, read or write"

expect problem_in(opening + opening) == "5: there's already a request named 'a'"

expect problem_in(opening + "write boards/oak -")
  == "5: the request already has such a line for 'boards/oak'"

expect problem_in(opening + "loss 1\nread boards/oak") == "6: this line has to follow a request"
expect problem_in("stop at -1") == "3: expected milliseconds from 0 to 4294967295, and not '-1'"
expect problem_in("stop at 4294967296").starts_with("3: expected milliseconds")
expect problem_in("loss 101") == "3: expected a percentage from 0 to 100, and not '101'"
expect problem_in("attempts 0") == "3: expected a count of 1 or more, and not '0'"
expect problem_in("latency 9 to 1") == "3: the lower latency has to come first"
expect problem_in("drop north to queue from 5 until 5") == "3: the fault has to end after it begins"

expect problem_in(opening + "compare boards/oak at") == "none"

expect problem_in(opening + "compare boards/oak at noon")
  == "5: expected 'compare SERVER/KEY VALUE'"

expect problem_in(opening + "compare boards/oak at most 6 mm")
  == "5: expected 'compare SERVER/KEY at most AMOUNT'"

expect problem_in(opening + "compare boards/oak at {each("least", "most")} 07")
  == "5: expected an amount such as 12 or 600mm, and not '07'"

expect problem_in(
  opening + "compare boards/oak at least 1\ncompare boards/oak {each("at most 2", "1")}"
) == "6: the request already has such a line for 'boards/oak'"

expect problem_in(opening + "add boards/ash") == "5: expected 'add SERVER/KEY AMOUNT'"

expect problem_in(opening + "{each("add", "subtract")} boards/ash -1")
  == "5: expected an amount such as 12 or 600mm, and not '-1'"

expect problem_in(opening + "append queue/saw") == "5: expected 'append SERVER/KEY ENTRIES'"
expect problem_in(opening + "take queue/saw a b") == "5: expected 'take SERVER/KEY [ENTRY]'"
expect problem_in(opening + "take queue/saw a,b") == "5: expected one entry, and not 'a,b'"
expect problem_in(opening + "append queue/saw --,a-,-b,é\ntake queue/planer --") == "none"

test "an invisible character is a word, so its line isn't blank" {
  word = each("\u{feff}", "\u{a0}", "\u{2003}", "\u{200b}")
  expect problem_in("{word}{each("", "\t# #")}") == "3: no line begins with '{word}'"
}

test "an entry can't be empty or a dash" {
  word = each("-", ",", "a,", ",a", "a,,b", "-,a", "a,-", "a,-,b")
  expect problem_in(opening + "append queue/saw {word}")
    == "5: expected entries such as table,shelf, and not '{word}'"
  expect problem_in(opening + "take queue/saw {word}") == "5: expected one entry, and not '{word}'"
}

test "an appended entry can't begin with a hash, though it may have one" {
  expect problem_in(opening + "append queue/saw {each("a,#5", "a,#", "a,#5,b", "a,b,#5")}")
    == "5: an entry can't begin with '#'"
  expect problem_in(opening + "append queue/saw #5") == "5: expected 'append SERVER/KEY ENTRIES'"
  expect problem_in(opening + "append queue/saw no#6,b# #5,#6") == "none"
  expect problem_in("set queue/saw a,#5\n{opening}write queue/saw b,#6") == "none"
}

test "a change is the request's one write of its cell" {
  change =
    each("add boards/ash 1", "subtract boards/ash 1", "append boards/ash a", "take boards/ash")
  other = each("write boards/ash 1", "add boards/ash 2")
  expect problem_in(opening + each("{change}\n{other}", "{other}\n{change}"))
    == "6: the request already has such a line for 'boards/ash'"
  expect problem_in(opening + "{change}\ncompare boards/ash 1\nread boards/ash") == "none"
  expect problem_in(change) == "3: this line has to follow a request"
}

test "damaged text is read or refused, and never panics" (position: u16, new_byte: u8?) {
  var input = copy everything.bytes
  index = Int(position) % input.size
  if new_byte is some(byte) { input[index] = byte } else { input.truncate(index) }
  text = input.utf8_lossy()
  _ = parse(text) catch e {
    expect 1 <= e.line_number <= text.lines().size
    return
  }
}

// The lines of `everything` with a typo for their first word, and its request's lines with any word
// there that makes them wrong.
fn slips() -> List<Text> {
  lines = everything.lines().filter(line => not line.is_empty())
  first_words = Set.of(lines.map(line => line.trim().cut(' ').0))
  var wrong = List<Text>()
  for line in lines {
    rest = line.trim().cut(' ').1 else panic("each line has two words")
    for typo in ["comapre", "Write", "x"] { wrong.push("{typo} {rest}") }
    if not line.starts_with(" ") { continue }
    for word in first_words {
      if problem_in("request z from north at 0\nread queue/z\n\n{word} {rest}") != "none" {
        wrong.push("{word} {rest}")
      }
    }
  }

  wrong
}

test "one mistyped line in a sound scenario is the one that's named, wherever it is" {
  wrong = slips()
  expect wrong.has("comapre boards/oak free") and wrong.has("drop queue/sander b")
  lines = everything.lines()
  for slip in wrong {
    for at in 3..=lines.size {
      text = "{lines[..at].join("\n")}\n{slip}\n{lines[at..].join("\n")}"
      expect parse(text) fails Invalid { line_number: at + 1, .. }
    }
  }
}

test "a request that really is empty is named, whatever ends it" {
  next = each(
    "",
    "# None.",
    "loss 1\nread boards/oak",
    "loss 101",
    "crash north",
    "set boards/oak a at 5",
    "\nset boards/oak a",
    "request a/b from north at 0\nread boards/oak",
    opening,
  )

  expect problem_in("request z from north at 0\n{next}")
    == "3: the request has nothing to compare, read or write"
}

test "whatever ends a line, the next one is read or the text is refused" (position: u8) {
  ending = each("\n", "\r\n", "\r", "\u{85}", "\u{2028}", "\u{2029}")
  var text = ""
  lines = everything.lines()
  for index, line in lines {
    text.add(line)
    text.add(if index == Int(position) % lines.size { ending } else { "\n" })
  }

  scenario = parse(text) catch e {
    expect not ending.ends_with("\n") and e.line_number == Int(position) % lines.size + 1
    return
  }

  expect scenario == parse(everything)
}

// Unicode's own tables decide, and not a list like the parser's. A line break is any white space
// that's a control character, apart from a tab, or one of the separators that end a paragraph.
fn is_line_break(c: Char) -> Bool {
  (c.is_space() and c.is_unsafe_to_print() and c != '\t') or Int(c) is 0x1c..=0x1e
}

fn every_char() -> List<Char> {
  List.filled_by(0x110000, code => u32(code)).filter_map(code => Char.of(code))
}

test "a comment may hold any character but a line break" {
  for c in every_char() {
    if c == '\n' { continue }
    _ = parse("# check{c}compare boards/oak free") catch e {
      expect is_line_break(c) and e.line_number == 1
      continue
    }

    expect not is_line_break(c)
  }
}

test "a line break that doesn't end a line is refused wherever it is" {
  for c in every_char().filter(c => is_line_break(c) and c != '\n') {
    for at in 0..=everything.size {
      (before, after) = (everything[..at], everything[at..])
      if c == '\r' and after.starts_with("\n") { continue }
      expect parse("{before}{c}{after}") fails Invalid {
        line_number: 1 + before.count("\n"),
        problem: "a control character",
      }
    }
  }
}

table Gap          | text: Str {
  empty            | ""
  spaces           | " \t "
  comment          | "# A comment."
  indented_comment | "  #"
}

test "opening stock never comes from a line that carries on from a request" (gaps: List<Gap>) {
  lines = everything.lines()
  above = lines[..each(5..=lines.size)]
  last = above[above.size - 1]
  is_apart = gaps.any(gap => gap is :empty | :spaces)
  is_in_request = (last.starts_with("request") or last.starts_with(" ")) and not is_apart
  text = above.join("\n") + "\n" + gaps.map(gap => Text("{gap.text}\n")).join("")
  scenario = parse("{text}{each("", "  ")}set queue/offcut 600mm  # Cut.") catch e {
    if is_in_request {
      expect e.line_number == above.size + gaps.size + 1 and e.problem.contains("'write'")
    } else {
      // The request is left with no lines.
      expect last.starts_with("request") and e.line_number == above.size
    }

    return
  }

  expect not is_in_request and scenario.stock["queue"]["offcut"] == "600mm"
  expect scenario.events == parse(text).events
}
