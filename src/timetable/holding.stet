// Begins, steers and ends the shortage, as the slots and the clock change.

part of timetable

// Counts a change that added, lengthened or moved a slot, and so may have put an opening off.
fn Timetable.count_change(edit self, needs: [Need]) {
  claim @now == old @now and identical(@promises, old @promises)
  claim @keeps_whole_hold(old self)

  longest = openings.longest_at(needs, @now)
  if longest == 0 { return }
  var shortage = @shortage else Shortage(longest, @now)
  shortage.count_change(@now)

  // An opening that's held doesn't shrink with its item, which may be long again when it comes.
  if shortage.held_from is none { shortage.wait_for(needs, @promises, @now) }
  @shortage = shortage
}

// Whether the room that a shortage was waiting for has come.
pub fn Timetable.has_awaited_room(self) -> Bool {
  @shortage is some(shortage) and shortage.length <= @room()
}

fn Timetable.end_shortage(edit self) {
  if @has_awaited_room() { @shortage = none }
}

// Keeps a shortage going if an item has outgrown the room that has come.
pub fn Timetable.extend_shortage(edit self, needs: [Need]) {
  claim @now == old @now and identical(@promises, old @promises)

  var shortage = @shortage else return
  if openings.longest_at(needs, @now) > @room() { shortage.wait_for(needs, @promises, @now) }
  @shortage = shortage
}

// Holds no more than `longest` ticks, which may be 0.
pub fn Timetable.cut_hold(edit self, longest: Size, cut: Cut) {
  claim @now == old @now and identical(@promises, old @promises)
  claim @keeps_hold(old self, longest)

  shortage = @shortage else return
  @shortage = shortage.cut_to(longest, cut)
}

// Holds an opening if the slots have changed too often, and lets no end give it up from now on.
pub fn Timetable.hold_firmly(edit self, needs: [Need]) {
  claim @now == old @now and identical(@promises, old @promises)
  claim @keeps_whole_hold(old self)

  var shortage = @shortage else return
  shortage.make_firm()
  if shortage.held_from is none { shortage.wait_for(needs, @promises, @now) }
  @shortage = shortage
}

fn Timetable.spares_held_opening(self, promise: Promise) -> Bool {
  shortage = @shortage else return true
  start = shortage.held_from else return true
  openings.leaves_free(promise, start, shortage.length)
}

// The start of the opening that's held, if it has at least `length` ticks.
pub spec fn Timetable.held_from(self, length: Int) -> Int? {
  if @shortage is some(shortage) and length <= shortage.length { shortage.held_from } else { none }
}

// Whether an opening that was held still is, for items of up to `longest` ticks.
pub spec fn Timetable.keeps_hold(self, before: Timetable, longest: Int) -> Bool {
  if before.shortage is some(shortage) and shortage.held_from is some(start) and longest > 0 {
    @held_from(min(shortage.length, longest)) == start
  } else {
    true
  }
}

pub spec fn Timetable.keeps_whole_hold(self, before: Timetable) -> Bool {
  @keeps_hold(before, Int.max_value())
}
