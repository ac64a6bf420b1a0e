// What a link's scripted faults do to a message, by the time that it's sent.
import ./scenario { LinkFault }

// How many faults drop messages, and what the delays add up to, from this time until the next.
data Condition { from: Int, drop_count: Int, delay: Int }

pub type Link { conditions: List<Condition> }

pub fn Link.new(faults: [LinkFault]) -> Link {
  var changes = List<Condition>()
  for fault in faults {
    (drop_count, delay) = if fault.harm is :delay(extra) { (0, Int(extra)) } else { (1, 0) }
    changes.push(Condition { from: fault.from, drop_count, delay })
    changes.push(Condition { from: fault.until, drop_count: -drop_count, delay: -delay })
  }

  var conditions = List<Condition>(), drop_count = 0, delay = 0
  for change in changes.sorted_by(it => it.from) {
    drop_count += change.drop_count
    delay += change.delay
    conditions.push(Condition { from: change.from, drop_count, delay })
  }

  Link { conditions }
}

// Returns none if the link drops the message.
pub fn Link.delay_at(self, now: Int) -> Int? {
  begun = @conditions.partition_point(it => it.from <= now)
  condition = @conditions[..begun].last() else return 0
  if condition.drop_count > 0 { none } else { condition.delay }
}
