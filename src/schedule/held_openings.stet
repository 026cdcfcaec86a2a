// Decides how much of a held opening the items still need, as they go or their ends change.

part of schedule

// An end that cuts into a held opening gives it up, and one that brings an opening back into its
// item's window gets one held. If one is held that's too short for the item, the next will be.
fn Schedule.follow_end_in_shortage(edit self, name: Str, old_window: Window) {
  claim identical(self, Schedule { ..old self, timetable: @timetable })
  claim @timetable.now == old @timetable.now
  claim identical(@timetable.promises, old @timetable.promises)
  claim every other: Text { @keeps_hold(old self, other) }

  shortage = @timetable.shortage else return
  Need { length, window } = @need(name) else return
  if @bookings.upcoming.has(name) { return }
  if window.outlasts(old_window) {
    before = Need { length, window: old_window.left_at(@timetable.now) }
    is_held_short = shortage.held_from is not none and shortage.length < length
    if is_held_short or openings.next_opening(@timetable.promises, before) is none {
      @timetable.hold_firmly(@needs())
    }
  } else if shortage.held_from is some(start) and not shortage.is_firm {
    if not window.holds(start, shortage.length) {
      @timetable.cut_hold(@opening_to_hold(start), :sooner_end)
    }
  }
}

fn Schedule.opening_to_hold(self, start: Int) -> Size {
  claim every name: Text {
    if @rotation.length(name) is some(length) and not @timetable.promises.has(name) {
      length <= result or not windows.is_inside(@bookings.window(name), start, length)
    }
  }

  var longest: Size = 0
  for name, _ in @rotation.shares { longest = max(longest, @held_length(name, start)) }
  longest
}

// An item that has shrunk may be long again when its opening comes, so it counts at its peak. Once
// the shortage is firm, its end may have moved by then too.
fn Schedule.held_length(self, name: Str, start: Int) -> Size {
  if @timetable.promises.has(name) { return 0 }
  share = @rotation.shares.get(name) else return 0
  is_firm = @timetable.shortage?.is_firm else false
  if is_firm or @bookings.window(name).holds(start, share.length) { share.peak_length } else { 0 }
}

pub spec fn Schedule.held_from(self, name: Text) -> Int? {
  if @timetable.promises.has(name) { return none }
  length = try @rotation.length(name)
  start = try @timetable.held_from(length)
  if windows.is_inside(@bookings.window(name), start, length) { start } else { none }
}

pub spec fn Schedule.keeps_hold(self, before: Schedule, name: Text) -> Bool {
  before.held_from(name) is none or @held_from(name) == before.held_from(name)
}
