// Plans and makes a change to when an item ends. ways_back.stet covers taking one back.

part of schedule

// Returns the slots for an item's new window, or says why it can't have that.
fn Schedule.plan_end(self, name: Str, window: Window) -> Timetable fails Refusal {
  proved require @length(name) is not none and window.from == @beginning(name)
  claim if succeeds {
    @is_new_window(name, window) and @is_plan_for_end(name, window, result)
  }

  claim (fails :window_too_short)
    == (@length(name) is some(length)
      and window.until is some(end)
      and end < max(window.from, @timetable.now) + length)
  claim never fails :past_next_start
  claim never fails :name_in_use
  claim never fails :unknown_name
  claim if @timetable.promises.has(name) {
    never fails :too_long
  } else {
    not fails :no_room and not fails :crowds_out(_)
  }

  claim if not window.outlasts(@bookings.window(name)) and not @first_due.has(name) {
    fails :window_too_short or (succeeds and result.keeps_slots(@timetable))
  }

  length = @length(name) else panic("the item is listed")
  if not window.has_time_for(length, @timetable.now) { fail :window_too_short }

  has_promise = @timetable.promises.has(name)
  planned = if has_promise {
    @plan_promised_end(name, window)
  } else {
    @plan_openings(name, Need { length, window })
  }

  if not @may_hurry_slots(planned) {
    fail if has_promise { :no_room } else { :too_long }
  }

  planned
}

// When an item's window begins, or would if it were given an end now.
fn Schedule.beginning(self, name: Str) -> Int {
  @bookings.windows.get(name)?.from else @timetable.now
}

// Returns a timetable in which a promise has this window. Its gap isn't counted afresh.
fn Schedule.plan_promised_end(self, name: Str, window: Window) -> Timetable fails Refusal {
  proved require @timetable.terms(name) is some(terms)
    and window.has_time_for(terms.length, @timetable.now)
    and terms.window.from <= window.from <= max(terms.window.from, @timetable.now)
  proved require window.from == @bookings.window(name).from or @bookings.window(name).until is none
  claim if succeeds { @is_plan_for_end(name, window, result) }
  claim if not window.outlasts(@bookings.window(name)) and not @first_due.has(name) {
    succeeds and result.keeps_slots(@timetable)
  }

  claim succeeds or fails :no_room or fails :crowds_out(_)

  before = @timetable.promises[name].terms
  var terms = Terms { ..before, window }
  if @first_due.get(name) is some(due) {
    terms.deadline = window.limit_start(due, terms.length)
  } else if not window.outlasts(before.window) {
    return @timetable.ending_sooner(name, window)
  }

  change: Change = if @is_next_in_slot(name) { :new_end_while_next } else { :new_end }
  @plan_slot(Request { name, terms, change })
}

// Returns a timetable with openings for an item that has no promise, and a new end.
fn Schedule.plan_openings(self, name: Str, need: Need) -> Timetable fails Refusal {
  proved require @need(name) is some(before)
    and before.length == need.length
    and before.window.from <= need.window.from
  claim if succeeds { @is_plan_for_end(name, need.window, result) }
  claim succeeds or fails :too_long
  claim need.window.outlasts(@bookings.window(name)) or (succeeds and identical(result, @timetable))

  if not need.window.outlasts(@bookings.window(name)) or @timetable.has_openings([need]) {
    return @timetable
  }

  @timetable.with_openings(@needs() + [need]) else fail :too_long
}

// Gives an item a new window, with the slots that were planned for it, and keeps its turn. It stays
// in the rotation, and so keeps what it has earned.
fn Schedule.follow_end(edit self, name: Str, window: Window, take planned: Timetable) {
  proved require @is_new_window(name, window) and @is_plan_for_end(name, window, planned)
  claim @has_new_window(old self, name, window, old planned) and @keeps_turn(old self, name)

  length = @length(name) else panic("the item is listed")
  before = @outlook(name)
  was_next = @peek()?.name == name
  @adopt_plan(name, window, planned, was_next)
  before.keep_turn(name, length, @timetable, edit @rotation, edit @bookings)

  // Without this step, the first claim takes a long search.
  prove @has_new_window(old self, name, window, old planned)

  if was_next { @keep_next(name) }
}

fn Schedule.adopt_plan(
  edit self,
  name: Str,
  window: Window,
  take planned: Timetable,
  is_next: Bool,
) {
  proved require @is_new_window(name, window) and @is_plan_for_end(name, window, planned)
  claim @has_new_window(old self, name, window, old planned)
  claim identical(@rotation, old @rotation)
    and identical(@bookings.upcoming, old @bookings.upcoming)

  old_window = @bookings.window(name)
  periods = @timetable.periods_changed_in(planned)
  if @hurries_slots(planned) { @end_history.count_hurry(@timetable.now) }
  @timetable = planned
  @bookings.set_window(name, window)
  if not @give_periods_back(name, window, is_next) {
    @end_history.add_detour(name, Detour { is_later: window.outlasts(old_window), window, periods })
  }

  @follow_end_in_shortage(name, old_window)
}

// The claims about ends are written in terms of these definitions.

spec fn Schedule.is_new_window(self, name: Text, window: Window) -> Bool {
  window.from == @beginning(name)
    and @length(name) is some(length)
    and windows.is_inside(window, max(window.from, @timetable.now), length)
}

// Whether a timetable has room for an item's new window, and keeps every promise and held opening.
spec fn Schedule.is_plan_for_end(self, name: Text, window: Window, planned: Timetable) -> Bool {
  planned.now == @timetable.now
    and @keeps_openings_in(planned)
    and (every other: Text {
      other == name or planned.terms(other) == @timetable.terms(other)
    })
    and if @timetable.terms(name) is some(before) {
      planned.terms(name) is some(after)
        and after == Terms { ..before, window, deadline: after.deadline }
        and if @first_due.get(name) is some(due) {
          after.deadline <= due and windows.is_inside(window, after.deadline, after.length)
        } else {
          after.deadline == before.deadline
        }
    } else {
      planned.terms(name) is none
        and @length(name) is some(length)
        and planned.meets([Need { length, window }])
    }
}

// Whether an item has this window, with the slots that were planned unless periods were given back.
spec fn Schedule.has_new_window(
  self,
  before: Schedule,
  name: Text,
  window: Window,
  planned: Timetable,
) -> Bool {
  @bookings.windows.get(name) == window
    and @differs_by_end(before, name)
    and (@is_up_to_date() or not before.is_up_to_date())
    and (every other: Text { other == name or @keeps_hold(before, other) })
    and (@timetable.keeps_slots(planned) or before.has_periods_to_give_back(name, window))
}

// Whether two schedules have the same items, on the same terms, apart from when one of them ends.
pub spec fn Schedule.differs_by_end(self, other: Schedule, name: Text) -> Bool {
  @timetable.now == other.timetable.now
    and identical(@rotation.shares, other.rotation.shares)
    and identical(@first_due, other.first_due)
    and @rotation.queue.waiting.filter(item => item != name)
      == other.rotation.queue.waiting.filter(item => item != name)
    and (every item: Text {
      @length(item) == other.length(item) and @popularity(item) == other.popularity(item)
    })
    and (every item: Text {
      item == name
        or (@keeps_item(other, item) and @timetable.terms(item) == other.timetable.terms(item))
    })
    and @beginning(name) == other.beginning(name)
    and @timetable.terms(name)?.max_gap == other.timetable.terms(name)?.max_gap
    and (@first_due.has(name)
      or @timetable.terms(name)?.deadline == other.timetable.terms(name)?.deadline)
}
