type Tick = Int where 0 <= it <= 8

// Short faults in a short time, so that they often overlap, touch and tie.
data Drawn { from: Tick, extra_length: Tick, delay: Tick? }

test "a link acts as its faults do, taken one at a time" (drawn: List<Drawn>) {
  faults = drawn.map(it => LinkFault {
    from: it.from,
    until: it.from + 1 + it.extra_length,
    harm: if it.delay is some(extra) { :delay(extra) } else { :drop },
  })

  link = Link.new(faults)
  for now in 0..20 {
    active = faults.filter(fault => fault.from <= now < fault.until)
    total = active.sum(fault => if fault.harm is :delay(extra) { Int(extra) } else { 0 })
    is_dropped = active.any(fault => fault.harm == :drop)
    expect link.delay_at(now) == if is_dropped { none } else { some(total) }
  }
}
