fn opening_of(length: Int) -> List<Need> {
  if length == 0 { [] } else { [Need { length }] }
}

fn Timetable.taken(self) -> List<Slot> { @promises.map((_, promise) => promise.slot) }

fn Timetable.promise(
  edit self,
  name: Str,
  length: Ticks,
  max_gap: Ticks,
  min_opening: Int = 0,
) -> Bool {
  terms = Terms { length, max_gap, deadline: @now + max_gap }
  self = @with_promise(name, terms, opening_of(min_opening)) else return false
  true
}

fn Timetable.lengthen(edit self, name: Str, length: Ticks, needs: [Need]) -> Bool {
  self = @with_longer_slot(name, @promises[name].terms_for_longer(length), needs) else return false
  true
}

// Uses the next few slots, and returns whose they were and when they started.
fn Timetable.run(edit self, count: Int) -> Text {
  var used = List<Text>()
  for _ in 0..count {
    name = @first() else panic("something was promised")
    used.push("{name}{@promises[name].slot.start}")
    @use_slot(name)
  }

  used.join(" ")
}

test "gaps are rounded down to periods that nest with the first" {
  var timetable = Timetable.new()
  expect timetable.promise("a", 5, 60) and timetable.promise("b", 5, 130)
  expect timetable.promise("c", 5, 45)
  expect timetable.taken().map(slot => slot.period) == [60, 120, 30]
  expect timetable.run(9) == "a0 b5 c10 c40 a60 c70 c100 a120 b125"
}

test "promises can fill the channel, and removing one frees its slot" {
  var timetable = Timetable.new()
  expect timetable.promise("a", 1, 2) and timetable.promise("b", 1, 4)
  expect timetable.promise("c", 1, 4)
  expect not timetable.promise("d", 1, 1 << 56)
  timetable.remove("b")
  expect timetable.promise("d", 1, 8)
  expect timetable.run(8) == "a0 d1 a2 c3 a4 a6 c7 a8"
}

test "an item can't be promised more often than it lasts" {
  var timetable = Timetable.new()
  expect not timetable.promise("a", 11, 10)
  expect timetable.promise("a", 10, 10)
}

test "a promise has to leave the opening that other items need" {
  var timetable = Timetable.new()
  expect not timetable.promise("a", 3, 10, min_opening: 8)
  expect timetable.promise("a", 3, 10, min_opening: 7)
}

test "a promise that's made in the middle of an opening doesn't split it" {
  var timetable = Timetable.new()
  expect timetable.promise("a", 2, 20)
  expect timetable.run(1) == "a0"
  timetable.use_free_time(8)
  expect timetable.promise("b", 2, 20)
  expect timetable.run(2) == "a20 b22"
}

test "slots are spread out to let a frequent promise in between them" {
  var timetable = Timetable.new()
  for name in ["a", "b", "c", "d"] { expect timetable.promise(name, 5, 240) }
  expect timetable.promise("e", 5, 15)
  expect timetable.run(7) == "e0 a5 b10 e15 c20 d25 e30"
}

test "the periods change when a new gap doesn't nest with them" {
  var timetable = Timetable.new()
  expect timetable.promise("a", 5, 97) and timetable.promise("b", 5, 50)
  expect timetable.run(5) == "b0 a5 b48 b96 a101"
}

test "a slot that's due isn't pushed aside" {
  var timetable = Timetable.new()
  expect timetable.promise("a", 5, 61)
  expect timetable.run(1) == "a0"
  timetable.use_free_time(56)
  expect timetable.promise("b", 5, 15)
  expect timetable.run(3) == "a61 b66 b81"
}

test "a promise is refused for as long as moving the others would make one late" {
  var timetable = Timetable.new()
  for name in ["a", "b", "c", "d"] { expect timetable.promise(name, 5, 240) }
  _ = timetable.run(4)
  timetable.use_free_time(220)
  expect not timetable.promise("e", 5, 15)
  expect timetable.run(4) == "a240 b245 c250 d255"
  expect timetable.promise("e", 5, 15)
}

test "slots are closed up to make an opening for a long item" {
  var timetable = Timetable.new()
  for name in ["a", "b", "c"] { expect timetable.promise(name, 5, 20) }
  timetable.remove("b")
  expect timetable.with_openings(opening_of(11)) is none
  timetable = timetable.with_openings(opening_of(10)) else panic("half of the channel is free")
  expect timetable.run(3) == "a0 c5 a20"
}

// Rounding at most doubles what a promise takes, and single ticks pack without waste.
test "one-tick promises that need at most half of the channel are all accepted" (gaps: [u8]) {
  var timetable = Timetable.new(), needed = 0.0
  for at, drawn in gaps {
    gap = Int(drawn) + 2
    if needed + 1.0 / F64(gap) > 0.5 { continue }
    needed += 1.0 / F64(gap)
    expect timetable.promise("{at}", 1, gap)
  }
}

test "no slot is moved or refused while a free place is left" (steps: [(u8, u8, u8)]) {
  var timetable = Timetable.new()
  expect timetable.promise("first", 1, 48)
  for (item, size, doublings) in steps {
    name = "{item % 8}"
    length = Int(size) % 4 + 1
    period = 6 << (Int(doublings) % 4)
    timetable.remove(name)
    _ = timetable.run(1)

    // Every period divides 48, so a tick is known by its remainder.
    before = timetable.taken()
    var is_busy = [false; 48]
    for slot in before {
      for tick in 0..48 {
        if tick % slot.period < slot.length { is_busy[(slot.start + tick) % 48] = true }
      }
    }

    ticks = List.filled_by(48, tick => tick)
    has_place = ticks.any(
      start => ticks.all(tick => tick % period >= length or not is_busy[(start + tick) % 48])
    )
    if has_place {
      expect timetable.promise(name, length, period)
      expect timetable.taken()[..before.size] == before
    }
  }
}

// Slot a has 1 tick in 100, and b grows before each of eight one-tick transmissions. There's room
// for 90 ticks from 101, 201 and 301, and not before.
fn with_held_opening() -> Timetable {
  var timetable = Timetable.new()
  expect timetable.promise("a", 1, 100) and timetable.promise("b", 20, 400)
  expect timetable.run(2) == "a0 b1"
  for length in 21..29 {
    expect timetable.shortage?.held_from is none
    expect timetable.lengthen("b", length, opening_of(90))
    timetable.use_free_time(1)
  }

  timetable
}

test "slots that grow count as changes, and the earliest opening is the one that's held" {
  expect with_held_opening().shortage?.held_from == 101
}

test "a new slot goes in a later round of an opening that's held" {
  var timetable = with_held_opening()
  expect timetable.promise("c", 99, 400, min_opening: 90)
  expect timetable.promise("d", 99, 400, min_opening: 90)
  expect timetable.run(5) == "a100 a200 c201 a300 d301"
}

test "closing the slots up for a long item counts as a change" {
  var timetable = Timetable.new()
  for name in ["a", "b", "c"] { expect timetable.promise(name, 5, 20) }
  timetable.remove("b")
  expect timetable.with_openings(opening_of(5))?.shortage is none
  expect timetable.with_openings(opening_of(10))?.shortage?.length == 10
}

fn Timetable.book(
  edit self,
  name: Str,
  length: Ticks,
  max_gap: Ticks,
  from: Int,
  until: Int,
  needs: [Need] = [],
) -> Bool {
  window = Window { from, until }
  terms = Terms { length, max_gap, deadline: window.limit_start(from + max_gap, length), window }
  self = @with_promise(name, terms, needs) else return false
  true
}

test "slots only compete where their windows overlap" {
  var timetable = Timetable.new()
  expect timetable.book("a", 20, 30, 100, 200) and timetable.book("b", 40, 47, 200, 300)
  expect not timetable.book("c", 20, 30, 0, 101)
  expect timetable.room() == 100
  expect timetable.run(5) == "a100 a130 a160 b200 b247"
  expect timetable.first() is none
}

test "a promise only leaves openings for the needs that it overlaps" {
  var timetable = Timetable.new()
  film = Need { length: 100, window: Window { from: 0, until: 100 } }
  expect not timetable.book("a", 20, 30, 99, 200, [film])
  expect timetable.book("a", 20, 30, 100, 200, [film])
}

test "a slot goes behind one that begins later, and doesn't split its opening" {
  var timetable = Timetable.new()
  expect timetable.book("a", 5, 30, 45, 100) and timetable.promise("b", 5, 30)
  expect timetable.run(3) == "b20 a45 b50"
}

test "a slot that would end past its window comes back with shorter content" {
  var timetable = Timetable.new()
  expect timetable.book("a", 20, 30, 0, 45) and timetable.run(1) == "a0"
  expect timetable.first() is none
  timetable.shorten("a", 15)
  expect not timetable.lengthen("a", 16, [])
  expect timetable.run(1) == "a30"
}

test "rearranging the evening leaves the morning alone" {
  var timetable = Timetable.new()
  expect timetable.book("morning", 47, 47, 0, 100)
  expect timetable.book("a", 5, 97, 100, 300) and timetable.book("b", 5, 50, 100, 300)
  expect timetable.run(5) == "morning0 morning47 b100 a105 b148"
}

test "an all-day promise brings the morning and the evening into step" {
  var timetable = Timetable.new()
  expect timetable.book("morning", 20, 30, 1000, 2000)
  expect timetable.book("evening", 20, 37, each(2000..2030), 3000)
  expect timetable.promise("exits", 5, each(30, 60, 5000))
}

test "slots are moved for a window that only holds one transmission" {
  var timetable = Timetable.new()
  from = each(100..130)
  expect timetable.promise("exits", 5, 30) and timetable.book("late", 20, 30, 500, 600)
  expect timetable.book("chime", 25, 30, from, from + 25)
}

test "each part of the day is closed up for a long item, with its own periods" {
  var timetable = Timetable.new()
  for name in ["a", "b", "c"] { expect timetable.book(name, 5, 20, 0, 30) }
  for name in ["d", "e", "f"] { expect timetable.book(name, 8, 26, 30, 60) }
  for name in ["b", "e"] { timetable.remove(name) }
  timetable = timetable.with_openings(opening_of(10)) else panic("10 ticks of each period are free")
  expect timetable.run(6) == "a0 c5 a20 c25 f30 d38"
}

test "a promise that links periods of 12 and 36 gets them nested" {
  var timetable = Timetable.new()
  expect timetable.book("a", 1, 12, 0, 72) and timetable.book("b", 1, 36, 72, 144)
  expect timetable.promise("c", 1, 12, min_opening: 1)
  expect timetable.promises["b"].slot.period == 24
}
