fn Timetable.promise(
  edit self,
  name: Str,
  length: Ticks,
  max_gap: Ticks,
  min_opening: Int = 0,
) -> Bool {
  terms = Terms { length, max_gap, deadline: @now + max_gap }
  self = @with_promise(name, terms, min_opening) else return false
  true
}

// Uses the next few slots, and returns whose they were and when they started.
fn Timetable.run(edit self, count: Int) -> Text {
  var used = List<Text>()
  for _ in 0..count {
    name = @first() else panic("something was promised")
    used.push("{name}{@promises[name].slot.start}")
    @use_slot(name)
  }

  used.join(" ")
}

test "gaps are rounded down to periods that nest with the first" {
  var timetable = Timetable.new()
  expect timetable.promise("a", 5, 60) and timetable.promise("b", 5, 130)
  expect timetable.promise("c", 5, 45)
  expect timetable.taken().map(slot => slot.period) == [60, 120, 30]
  expect timetable.run(9) == "a0 b5 c10 c40 a60 c70 c100 a120 b125"
}

test "promises can fill the channel, and removing one frees its slot" {
  var timetable = Timetable.new()
  expect timetable.promise("a", 1, 2) and timetable.promise("b", 1, 4)
  expect timetable.promise("c", 1, 4)
  expect not timetable.promise("d", 1, 1 << 56)
  timetable.remove("b")
  expect timetable.promise("d", 1, 8)
  expect timetable.run(8) == "a0 d1 a2 c3 a4 a6 c7 a8"
}

test "an item can't be promised more often than it lasts" {
  var timetable = Timetable.new()
  expect not timetable.promise("a", 11, 10)
  expect timetable.promise("a", 10, 10)
}

test "a promise has to leave the opening that other items need" {
  var timetable = Timetable.new()
  expect not timetable.promise("a", 3, 10, min_opening: 8)
  expect timetable.promise("a", 3, 10, min_opening: 7)
}

test "a promise that's made in the middle of an opening doesn't split it" {
  var timetable = Timetable.new()
  expect timetable.promise("a", 2, 20)
  expect timetable.run(1) == "a0"
  timetable.use_free_time(8)
  expect timetable.promise("b", 2, 20)
  expect timetable.run(2) == "a20 b22"
}
