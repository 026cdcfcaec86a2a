const unlimited = Int.max_value()

// Each pair is a length and a popularity. The items are named "0", "1" and so on.
fn rotation_of(items: [(Int, Int)]) -> Rotation {
  var rotation = Rotation.new()
  for at, (length, popularity) in items { rotation.add("{at}", length, popularity, 0) }
  rotation
}

// Takes some turns, and returns the position of the item that got each.
fn Rotation.run(edit self, edit now: Int, turns: Int, room: Int = unlimited) -> List<Int> {
  var order = List<Int>()
  for _ in 0..turns {
    name = @pick(now, room) else panic("something fits")
    @count_turn(name, now, room)
    now += @shares[name].length
    order.push(@shares.position(name) else panic("it was picked"))
  }

  order
}

fn tally(order: [Int], items: Size) -> List<Int> {
  List.filled_by(items, item => order.count(sent => sent == item))
}

test "four times the popularity, or a quarter of the length, is twice the turns" {
  var rotation = rotation_of([(4, 1), (4, 4), (1, 1)]), now = 0
  expect tally(rotation.run(edit now, 500), 3) == [100, 200, 200]
}

test "a popular item is spread evenly among many unpopular ones" {
  var rotation = rotation_of(List.filled_by(17, at => (1, if at == 0 { 256 } else { 1 }))), now = 0
  _ = rotation.run(edit now, 64)
  for pair in rotation.run(edit now, 320).chunks(2) { expect pair.count(sent => sent == 0) == 1 }
}

test "turns stay in proportion to sqrt(popularity / length)" (drawn: [(u8, u8); 5]) {
  items = drawn.map(((length, popularity)) => (Int(length) % 20 + 1, Int(popularity) + 1))
  var rotation = rotation_of(items), now = 0
  counts = tally(rotation.run(edit now, 2000), items.size)
  scale = F64(now) / items.sum(((length, popularity)) => F64(length * popularity).sqrt())
  for at, (length, popularity) in items {
    // No item gets more than a turn ahead. The channel is full, so that bounds the shortfalls too.
    expect F64(counts[at]) < scale * (F64(popularity) / F64(length)).sqrt() + 1.000001
  }
}

test "only an item that fits is picked" {
  rotation = rotation_of([(9, 1000), (3, 1)])
  expect rotation.pick(0, 9) == "0"
  expect rotation.pick(0, 8) == "1"
  expect rotation.pick(0, 2) is none
}

test "filling short openings follows the rule, and costs no turns afterward" {
  var rotation = rotation_of([(4, 4), (1, 1), (1, 4)]), now = 0
  expect tally(rotation.run(edit now, 900, room: 1), 3) == [0, 300, 600]

  // The long item is owed one turn, and not the hundreds that it sat out.
  expect tally(rotation.run(edit now, 41), 3) == [11, 10, 20]
}

test "slots beyond an item's share don't silence it once they stop" {
  var rotation = rotation_of([(1, 1), (1, 1)]), now = 1000
  for start in 0..1000 { rotation.count_slot("0", start, period: 1) }

  // It's at most two turns above the average, which leaves the other two below.
  expect rotation.run(edit now, 5) == [1, 1, 1, 1, 0]
}

test "a slot takes up a new length, and leaves its item about two of the new turns ahead" {
  var rotation = rotation_of([(100, 1), (1, 1_000_000)]), now = 300
  for start in [0, 100] { rotation.count_slot("0", start, period: 100) }
  rotation.resize("0", 1)
  rotation.count_slot("0", 200, period: 100)

  // It now has one turn in 1,000, and the other item is still owed the two long slots.
  expect rotation.run(edit now, 2300).find(0) is some(at) and 2100 < at
}

// Item "0" starts an opening of 10 ticks with a turn that it kept.
fn Rotation.take_opening(edit self, edit now: Int) {
  @start_waiting("0")
  expect @run(edit now, 1, room: 10) == [0]
}

test "an item joins the queue at each third opening that it loses to a kept turn" {
  var rotation = rotation_of([(1, 1), (10, 1_000_000)]), now = 0
  for _ in 0..3 {
    for _ in 0..3 { rotation.take_opening(edit now) }
    expect rotation.queue.waiting == ["1"] and rotation.run(edit now, 1, room: 10) == [1]
  }
}

test "an opening isn't lost by an item that has had its share" {
  var rotation = rotation_of([(1, 1), (10, 100), (20, 1_000_000)]), now = 0
  expect rotation.run(edit now, 2, room: 10) == [1, 0]
  for _ in 0..10 { rotation.take_opening(edit now) }
  expect rotation.queue.waiting.is_empty()
}

test "an opening is lost by an item that would still fit, but only once it's long overdue" {
  var rotation = rotation_of([(1, 1), (5, 1_000_000)]), now = 0

  // Its ideal interval is 5 ticks, and it's long overdue after 32 of those.
  for _ in 0..160 { rotation.take_opening(edit now) }
  expect rotation.queue.waiting.is_empty()
  while rotation.queue.waiting.is_empty() and now < 170 { rotation.take_opening(edit now) }
  expect rotation.queue.waiting == ["1"]
}
