// A scenario is a yard's nodes, its opening stock, its requests and corrections, and the faults
// that befall them. README.md describes the text.
import ./amount { Amount }
import ./counter { AttemptLimit }
import ./lines { Change, Comparison, Write }
import ./protocol { Node, Part, Request, Value }
import ./queue { Entries, Entry }

pub type Millis = Int where 0 <= it <= 0xffff_ffff
pub type Percent = Int where 0 <= it <= 100

// A cell's true value, which is keyed in at its server.
pub data Correction { server: Text, key: Text, value: Value }

pub type Action = submit(counter: Text, Request) | correct(Correction) | crash(Node) | restart(Node)
pub data Event { at: Millis, action: Action }

// What happens to the messages that are sent on one link from `from` until just before `until`.
pub data LinkFault { from: Millis, until: Millis, harm: Harm }
pub type Harm = drop | delay(Millis)

pub data Latency { least: Millis, most: Millis } where least <= most

pub data Network {
  latency: Latency = Latency { least: 5, most: 5 },
  loss: Percent = 0,
  duplication: Percent = 0,
  faults: Map<(Node, Node), List<LinkFault>> = Map(),
}

pub data Scenario {
  stock: Map<Text, Map<Text, Text>> = Map(),  // Each server's opening cells.
  counters: Set<Text> = Set(),
  events: List<Event> = [],
  network: Network = Network {},
  attempt_limit: AttemptLimit = 10,
  stop_at: Millis? = none,
}

pub data Invalid { line_number: Int, problem: Text }

pub fn parse(text: Str) -> Scenario {
  var parser = Parser {}
  for index, line in text.lines() {
    parser.line_number = index + 1
    parser.read_line(line)
  }

  parser.finish_request()
  parser.scenario
}

// A request whose lines are still being read.
data Unfinished {
  line_number: Int,
  name: Text,
  counter: Text,
  at: Millis,
  parts: Map<Text, Part> = Map(),
}

type Parser {
  scenario: Scenario = Scenario {},
  line_number: Int = 0,
  request: Unfinished? = none,
  is_after_blank: Bool = false,  // Lines that hold only a comment are passed over.
  request_names: Set<Text> = Set(),
}

fn Parser.read_line(edit self, line: Str) {
  (content, comment) = split_at_comment(line)
  if content.chars.any(is_control) or comment.chars.any(breaks_line) {
    fail @invalid("a control character")
  }

  words = content.words().list()
  if not words.is_empty() {
    @read_words(words)
    @is_after_blank = false
  } else if comment.is_empty() {
    @is_after_blank = true
  }
}

// A comment runs from the first word that begins with `#`.
fn split_at_comment(line: Str) -> (Str, Str) {
  for at, byte in line.bytes {
    if byte == '#' and (at == 0 or line[at - 1].is_space()) { return (line[..at], line[at..]) }
  }

  (line, "")
}

fn is_control(c: Char) -> Bool { c.is_unsafe_to_print() and c != '\t' }

// An editor or a terminal may show these as ending the line, so not even a comment can have one.
fn breaks_line(c: Char) -> Bool {
  c is '\u{b}' | '\u{c}' | '\r' | '\u{1c}'..='\u{1e}' | '\u{85}' | '\u{2028}' | '\u{2029}'
}

// What a line does to the request above it.
type Role =
  | continues
  | ends
  | ends_after_blank  // Straight after a request's line, it's refused as a slip for `write`.
  // With a cell for its second word, it's a mistyped line of the request, such as `drop queue/saw`.
  // If that ended the request, the error could call the request empty, and not name the typo.
  | ends_unless_cell

// Each kind of line, whether or not it's well formed, with the form that an error asks for. A new
// kind needs a row here, and an arm in `read_words`.
table kind_of(words: [Str]) -> (Role, Str)? {
  ["server", ..]                    => (:ends_unless_cell, "server NAME...")
  ["counter", ..]                   => (:ends_unless_cell, "counter NAME...")
  ["set", _, _, "at", ..]           => (:ends, "set SERVER/KEY VALUE at MS")
  ["set", _, "at", _]               => (:ends, "set SERVER/KEY VALUE at MS")
  ["set", ..]                       => (:ends_after_blank, "set SERVER/KEY VALUE")
  ["request", _, "from", ..]        => (:ends, "request NAME from COUNTER at MS")
  ["request", ..]                   => (:ends_unless_cell, "request NAME from COUNTER at MS")
  ["compare", _, "at", "least", ..] => (:continues, "compare SERVER/KEY at least AMOUNT")
  ["compare", _, "at", "most", ..]  => (:continues, "compare SERVER/KEY at most AMOUNT")
  ["compare", ..]                   => (:continues, "compare SERVER/KEY VALUE")
  ["read", ..]                      => (:continues, "read SERVER/KEY")
  ["write", ..]                     => (:continues, "write SERVER/KEY VALUE")
  ["add", ..]                       => (:continues, "add SERVER/KEY AMOUNT")
  ["subtract", ..]                  => (:continues, "subtract SERVER/KEY AMOUNT")
  ["append", ..]                    => (:continues, "append SERVER/KEY ENTRIES")
  ["take", ..]                      => (:continues, "take SERVER/KEY [ENTRY]")
  ["crash", ..]                     => (:ends_unless_cell, "crash NODE at MS")
  ["restart", ..]                   => (:ends_unless_cell, "restart NODE at MS")
  ["drop", ..]                      => (:ends_unless_cell, "drop NODE to NODE from MS until MS")
  ["delay", ..]                     => (:ends_unless_cell, "delay NODE to NODE by MS from MS until MS")
  ["latency", ..]                   => (:ends_unless_cell, "latency MS to MS")
  ["loss", ..]                      => (:ends_unless_cell, "loss PERCENT")
  ["duplicate", ..]                 => (:ends_unless_cell, "duplicate PERCENT")
  ["attempts", ..]                  => (:ends_unless_cell, "attempts COUNT")
  ["stop", ..]                      => (:ends_unless_cell, "stop at MS")
  else                              => none
}

fn Parser.read_words(edit self, words: [Str]) {
  (role, usage) = kind_of(words) else fail @invalid("no line begins with '{words[0]}'")
  if @request is not none and @ends_request(role, words) { @finish_request() }

  match words {
    ["server", _, ..] => for name in words[1..] { @add_server(name) }
    ["counter", _, ..] => for name in words[1..] { @add_counter(name) }
    ["set", cell, value] => @set(cell, value)
    ["set", cell, value, "at", at] => @add_event(at, :correct(@correction(cell, value)))
    ["request", name, "from", counter, "at", at] => @start_request(name, counter, at)
    ["compare", cell, value] => @add_item(cell, :compare(:equal(value_of(value))))
    ["compare", cell, "at", "least", least] => @add_item(cell, :compare(:at_least(@amount(least))))
    ["compare", cell, "at", "most", most] => @add_item(cell, :compare(:at_most(@amount(most))))
    ["read", cell] => @add_item(cell, :fetch)
    ["write", cell, value] => @add_item(cell, :write(:put(value_of(value))))
    ["add", cell, more] => @add_change(cell, :add(@amount(more)))
    ["subtract", cell, less] => @add_change(cell, :subtract(@amount(less)))
    ["append", cell, entries] => @add_change(cell, :append(@entries(entries)))
    ["take", cell] => @add_change(cell, :remove(none))
    ["take", cell, entry] => @add_change(cell, :remove(@entry(entry)))
    ["crash", node, "at", at] => @add_event(at, :crash(@node(node)))
    ["restart", node, "at", at] => @add_event(at, :restart(@node(node)))
    ["drop", sender, "to", receiver, "from", from, "until", until] =>
      @add_fault(sender, receiver, from, until, :drop)
    ["delay", sender, "to", receiver, "by", extra, "from", from, "until", until] =>
      @add_fault(sender, receiver, from, until, :delay(@millis(extra)))
    ["latency", least, "to", most] => @scenario.network.latency = @latency(least, most)
    ["loss", percent] => @scenario.network.loss = @percent(percent)
    ["duplicate", percent] => @scenario.network.duplication = @percent(percent)
    ["attempts", count] => @scenario.attempt_limit = @attempt_limit(count)
    ["stop", "at", at] => @scenario.stop_at = @millis(at)
    else => fail @invalid("expected '{usage}'")
  }
}

// Fails if the line can neither end the open request nor belong to it.
fn Parser.ends_request(self, role: Role, words: [Str]) -> Bool {
  match role {
    :continues => false
    :ends => true
    :ends_after_blank if @is_after_blank => true
    :ends_after_blank =>
      fail @invalid("a request has 'write', not 'set' (opening stock needs a blank line first)")
    :ends_unless_cell => words.size == 1 or not words[1].has('/')
  }
}

fn Parser.invalid(self, problem: Str) -> Invalid { Invalid { line_number: @line_number, problem } }

fn Parser.add_server(edit self, name: Str) {
  @check_new_name(name)
  @scenario.stock[name] = Map()
}

fn Parser.add_counter(edit self, name: Str) {
  @check_new_name(name)
  @scenario.counters.add(name)
}

fn Parser.check_new_name(self, name: Str) {
  if name.has('/') { fail @invalid("a node's name can't have a slash") }
  if @find_node(name) is not none { fail @invalid("there's already a node named '{name}'") }
}

fn Parser.set(edit self, cell: Str, value: Str) {
  (server, key) = @cell(cell)
  text = value_of(value) else fail @invalid("a cell that isn't set is missing already")
  if @scenario.stock[server].put(key, text) is not none { fail @invalid("'{cell}' is set twice") }
}

fn Parser.start_request(edit self, name: Str, counter: Str, at: Str) {
  if not @scenario.counters.has(counter) { fail @invalid("there's no counter named '{counter}'") }
  if @request_names.has(name) { fail @invalid("there's already a request named '{name}'") }
  @request_names.add(name)
  @request = Unfinished { line_number: @line_number, name, counter, at: @millis(at) }
}

type Item = compare(Comparison) | fetch | write(Write)

fn Parser.add_item(edit self, cell: Str, item: Item) {
  (server, key) = @cell(cell)
  edit request = @request else fail @invalid("this line has to follow a request")
  edit part = request.parts.get_or_insert(server, Part {})
  is_new = match item {
    :compare(comparison) => part.compares.put(key, comparison) is none
    :fetch => part.reads.add(key)
    :write(write) => part.writes.put(key, write) is none
  }

  if not is_new {
    fail @invalid("the request already has such a line for '{cell}'")
  }
}

fn Parser.add_change(edit self, cell: Str, change: Change) {
  @add_item(cell, :write(:change(change)))
}

fn Parser.finish_request(edit self) {
  Unfinished { line_number, name, counter, at, parts } = @request.take() else return
  if parts.is_empty() {
    fail Invalid { line_number, problem: "the request has nothing to compare, read or write" }
  }

  @scenario.events.push(Event { at, action: :submit(counter, Request { name, parts }) })
}

fn Parser.add_event(edit self, at: Str, action: Action) {
  @scenario.events.push(Event { at: @millis(at), action })
}

fn Parser.add_fault(edit self, sender: Str, receiver: Str, from: Str, until: Str, harm: Harm) {
  link = (@node(sender), @node(receiver))
  fault = LinkFault { from: @millis(from), until: @millis(until), harm }
  if fault.until <= fault.from { fail @invalid("the fault has to end after it begins") }
  @scenario.network.faults.get_or_insert(link, []).push(fault)
}

fn value_of(word: Str) -> Value {
  if word == "-" { none } else { word }
}

// Returns the server and the key.
fn Parser.cell(self, word: Str) -> (Text, Text) {
  (server, rest) = word.cut('/')
  key = rest else ""
  if key.is_empty() { fail @invalid("expected SERVER/KEY, and not '{word}'") }
  if not @scenario.stock.has(server) { fail @invalid("there's no server named '{server}'") }
  (server, key)
}

fn Parser.correction(self, cell: Str, value: Str) -> Correction {
  (server, key) = @cell(cell)
  Correction { server, key, value: value_of(value) }
}

fn Parser.find_node(self, name: Str) -> Node? {
  if name == "recovery" { return :recovery }
  if @scenario.stock.has(name) { return :server(name) }
  if @scenario.counters.has(name) { :counter(name) } else { none }
}

fn Parser.node(self, name: Str) -> Node {
  @find_node(name) else fail @invalid("there's no node named '{name}'")
}

fn Parser.amount(self, word: Str) -> Amount {
  amount.parse(word) else fail @invalid("expected an amount such as 12 or 600mm, and not '{word}'")
}

fn Parser.entries(self, word: Str) -> Entries {
  entries =
    Entries.of(word) else fail @invalid("expected entries such as table,shelf, and not '{word}'")

  // A `take` couldn't name such an entry, which would begin a comment there.
  if entries.split(',').any(entry => entry.starts_with("#")) {
    fail @invalid("an entry can't begin with '#'")
  }

  entries
}

fn Parser.entry(self, word: Str) -> Entry {
  Entry.of(word) else fail @invalid("expected one entry, and not '{word}'")
}

fn Parser.millis(self, word: Str) -> Millis {
  if word.to_int() is some(number) and Millis.of(number) is some(millis) { return millis }
  fail @invalid("expected milliseconds from 0 to 4294967295, and not '{word}'")
}

fn Parser.percent(self, word: Str) -> Percent {
  if word.to_int() is some(number) and Percent.of(number) is some(percent) { return percent }
  fail @invalid("expected a percentage from 0 to 100, and not '{word}'")
}

fn Parser.attempt_limit(self, word: Str) -> AttemptLimit {
  if word.to_int() is some(number) and AttemptLimit.of(number) is some(limit) { return limit }
  fail @invalid("expected a count of 1 or more, and not '{word}'")
}

fn Parser.latency(self, least_word: Str, most_word: Str) -> Latency {
  least = @millis(least_word)
  most = @millis(most_word)
  if least > most { fail @invalid("the lower latency has to come first") }
  Latency { least, most }
}
