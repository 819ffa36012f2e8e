test "threads are joined by a stem or a graft, seen from either end" (way: Way) {
  plain = Thread { vigor: 1 }
  for tied in [Thread { vigor: 1, stem: way }, Thread { vigor: 1, graft: way }] {
    expect tied.is_joined(plain, way) and plain.is_joined(tied, lattice.opposite(way))
    expect not tied.is_joined(plain, (way + 1) % 8)
    expect not tied.is_joined(Thread {}, way)
  }

  expect not plain.is_joined(plain, way)
}

fn ticks_to_wither(take thread: Thread) -> Int {
  var ticks = 0
  while thread.is_alive() {
    thread.wither()
    ticks += 1
  }

  ticks
}

test "a loose end withers long before the thread behind it" {
  end = Thread { vigor: 1000 }
  expect ticks_to_wither(end) * 5 < ticks_to_wither(Thread { ..end, is_loose_end: false })
}

test "a thread takes no sugar that isn't there" {
  var thread = Thread {}, sugar: u16 = 3
  thread.feed(edit sugar, 4)
  expect (thread.vigor, sugar) == (0, 3)
  thread.feed(edit sugar, 2)
  expect (thread.vigor, sugar) == (512, 1)
}
