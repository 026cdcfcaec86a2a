expect nested_period(15, 14) is none
expect nested_period(15, 15) == 15
expect nested_period(15, 119) == 60
expect nested_period(15, 120) == 120
expect nested_period(1, 1 << 56) == 1 << 56

// Every drawn period divides this.
const cycle = 48

data Drawn { start: u8, length: u8, doublings: u8 }

fn Drawn.slot(self) -> Slot {
  Slot { start: @start, length: 1 + Int(@length) % 4, period: 6 << (Int(@doublings) % 4) }
}

fn covers(slot: Slot, tick: Int) -> Bool {
  (tick - slot.start).floor_mod(slot.period) < slot.length
}

test "two slots are clear just when they share no tick" (a: Drawn, b: Drawn) {
  ticks = List.filled_by(cycle, tick => tick)
  meet = ticks.any(tick => covers(a.slot(), tick) and covers(b.slot(), tick))
  expect a.slot().is_clear_of(b.slot()) == not meet
}

test "slots whose periods aren't nested are never clear" {
  every_four = Slot { start: 0, length: 1, period: 4 }
  expect not every_four.is_clear_of(Slot { start: 1, length: 1, period: 5 })
}

test "the openings are exactly the free ticks, in whole stretches" (first: Drawn, more: [Drawn]) {
  var taken: List<Slot> = [first.slot()]
  for drawn in more {
    if taken.all(slot => slot.is_clear_of(drawn.slot())) { taken.push(drawn.slot()) }
  }

  free = openings(taken)
  for tick in 0..cycle { expect (taken + free).count(slot => covers(slot, tick)) == 1 }
  for opening in free {
    expect taken.any(slot => covers(slot, opening.start - 1))
    expect taken.any(slot => covers(slot, opening.end()))
  }
}

test "the one free tick in 2^56 is found without visiting the others" {
  taken = List.filled_by(56, n => Slot { start: (1 << n) - 1, length: 1, period: 2 << n })
  expect openings(taken) == [Slot { start: (1 << 56) - 1, length: 1, period: 1 << 56 }]
}
