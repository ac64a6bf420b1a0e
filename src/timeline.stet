// Words for what happens in a run.
import ./cluster { Announcement, Packet }
import ./protocol { Attempt, Check, KeyedReceipt, Message, Node, Value, Vote }
import ./scenario { Correction }
import ./simulation { CorrectionRecord, Happening }

const time_width = 7
const indent = " ".repeat(time_width + 7)

// Returns whole lines. Single messages are left out unless `with_messages` is set.
pub fn describe(at: Int, happening: Happening, with_messages: Bool) -> Text {
  if not with_messages and happening is :delivered(_) | :lost(_) | :undelivered(_) { return "" }
  text = match happening {
    :submitted(counter, request) =>
      "{counter} sends {request.name} to {request.parts.keys().join(", ")}"
    :turned_away(counter, request) => "{counter} is down, and can't send {request.name}"
    :keyed_in(record) => correction_text(record)
    :crashed(node) => "{node_name(node)} crashes"
    :restarted(node) => "{node_name(node)} restarts"
    :announced(announcement) => announcement_text(announcement)
    :delivered(packet) => packet_text(packet)
    :lost(packet) => "{packet_text(packet)} [lost]"
    :undelivered(packet) => "{packet_text(packet)} [{node_name(packet.to)} is down]"
  }

  "{"{at}".pad_start(time_width)} ms  {text}\n"
}

pub fn vote_text(vote: Vote) -> Text {
  match vote {
    :yes(findings) => {
      readings = findings.readings.map(it => ", {it.key} is {value_text(it.value)}")
      receipts = findings.receipts.map(it => ", {receipt_text(it)}")
      "yes{readings.join("")}{receipts.join("")}"
    }
    :mismatched(mismatches) => {
      failures = mismatches.map(it => {
        "{it.key} is {value_text(it.found)} ({failure_text(it.check)})"
      })

      "no, {failures.join(", ")}"
    }
    :busy(key) => "no, {key} is locked"
    :forced => "no, forced"
  }
}

pub fn attempt_name(attempt: Attempt) -> Text {
  if attempt.number == 1 { attempt.request } else { "{attempt.request} (attempt {attempt.number})" }
}

pub fn receipt_text(it: KeyedReceipt) -> Text {
  match it.receipt {
    :becomes(total) => "{it.key} becomes {total.text()}"
    :gains(entries, place) => "{it.key} gains {entries} at place {place}"
    :gives(entry) => "{it.key} gives {entry}"
  }
}

fn failure_text(check: Check) -> Text {
  match check {
    :compare(:equal(value)) => "expected {value_text(value)}"
    :compare(:at_least(least)) => "expected at least {least.text()}"
    :compare(:at_most(most)) => "expected at most {most.text()}"
    :change(:add(more)) => "can't add {more.text()}"
    :change(:subtract(less)) => "can't subtract {less.text()}"
    :change(:append(entries)) => "can't append {entries}"
    :change(:remove(none)) => "can't take"
    :change(:remove(some(entry))) => "can't take {entry}"
  }
}

fn correction_text(record: CorrectionRecord) -> Text {
  Correction { server, key, value } = record.correction
  match record.result {
    :made(was) => "{server} sets {key} to {value_text(value)} (was {value_text(was)})"
    :cell_locked => "{server} has {key} locked, and can't set it"
    :server_down => "{server} is down, and can't set {key}"
  }
}

fn announcement_text(announcement: Announcement) -> Text {
  report = announcement.report
  var text = "{node_name(announcement.from)}: {attempt_name(report.attempt)} {report.outcome.name}"
  for server in report.attempt.servers {
    text.add("\n{indent}{server}: {vote_text(report.votes[server])}")
  }

  text
}

fn packet_text(packet: Packet) -> Text {
  "  {node_name(packet.from)} -> {node_name(packet.to)}: {message_text(packet.message)}"
}

fn message_text(message: Message) -> Text {
  match message {
    :prepare(attempt, _) => "prepare {attempt_name(attempt)}"
    :force(attempt) => "force a vote on {attempt_name(attempt)}"
    :vote(attempt, vote) => "vote on {attempt_name(attempt)}: {vote_text(vote)}"
    :decide(attempt, outcome) => "{attempt_name(attempt)} {outcome.name}"
    :stalled(attempt) => "{attempt_name(attempt)} is stalled"
  }
}

fn node_name(node: Node) -> Text {
  match node {
    :counter(name) | :server(name) => name
    :recovery => "recovery"
  }
}

pub fn value_text(value: Value) -> Text { value else "-" }
