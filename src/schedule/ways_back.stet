// Taking an end back, so that an end which was a mistake wins its item nothing.
//
// A new end can move slots and change periods. Planning the old end afresh wouldn't move them back,
// since slots stay where they are if they can. So there are two ways back:
// - An undo applies when the end is put straight back, with nothing else done in between. The
//   schedule from before it is still valid then, and going back to that is exact.
// - A detour applies otherwise: when the clock or the items have moved on, or the end is only taken
//   back in part. The old slots may be past or taken by then, so it only remembers the old periods,
//   which are what would go on costing the other items time. New slots are found for those.
//
// The second way can leave a slot sooner than it was, so there's a limit on how often ends may
// hurry the slots.

part of schedule

// A schedule, and the way straight back from its latest end.
pub type Undoable { pub readonly current: Schedule, undo: Undo? = none }
  // No item is late to arrive, or stays once too little of its window is left.
  claim @current.is_up_to_date()
  claim if @undo is some(undo) {
    undo.schedule.is_up_to_date() and @current.differs_by_end(undo.schedule, undo.name)
  }

// The schedule from before a new end for this item moved anything.
data Undo { name: Text, schedule: Schedule }

pub fn Undoable.new() -> Undoable { Undoable { current: Schedule() } }

// Makes any change but a new end. Unless it's refused, there's then no way straight back.
pub fn Undoable.change<R: Owned, E>(edit self, make: fn(edit Schedule) -> R fails E) -> R fails E {
  outcome = make(edit @current)
  @undo = none
  outcome
}

// Changes when an item ends.
pub fn Undoable.set_until(edit self, name: Str, until: Int?) fails Refusal {
  if @current.length(name) is none { fail :unknown_name }
  if until == @current.bookings.window(name).until { return }
  window = Window { from: @current.beginning(name), until }
  if @is_put_back(name, until) { @put_back(name, window) } else { @move_end(name, window) }
}

pub fn Undoable.is_put_back(self, name: Str, until: Int?) -> Bool {
  @undo is some(undo) and undo.name == name and undo.schedule.bookings.window(name).until == until
}

// Goes back to the schedule from before an end. An item that had no window then still has one now,
// from when it was given that end.
fn Undoable.put_back(edit self, name: Str, window: Window) {
  proved require @is_put_back(name, window.until) and window.from == @current.beginning(name)
  proved require @current.length(name) is not none
  claim @has_new_end(old self, name, window) and (old @current).is_new_window(name, window)

  undo = @undo.take() else panic("there's an end to undo")
  @current = take undo.schedule
  @current.narrow_window(name, window)
}

// Cuts off a part of an item's window that has passed, which moves nothing.
fn Schedule.narrow_window(edit self, name: Str, window: Window) {
  proved require @is_new_window(name, window) and window.until == @bookings.window(name).until
  claim @has_new_window(old self, name, window, old @timetable)

  if @timetable.promises.has(name) { @timetable = @timetable.ending_sooner(name, window) }
  @bookings.set_window(name, window)
}

// Gives an item a new end, and keeps the way straight back if that moves anything.
fn Undoable.move_end(edit self, name: Str, window: Window) fails Refusal {
  proved require @current.length(name) is not none and window.from == @current.beginning(name)
  claim if fails { identical(self, old self) } else { @has_new_end(old self, name, window) }
  claim @current.keeps_turn(old @current, name)

  planned = @current.plan_end(name, window)

  // A large schedule is slow to copy, and most ends move nothing.
  earlier = if @current.could_be_moved_by(name, window, planned) { some(@current) } else { none }
  @current.follow_end(name, window, planned)
  if take earlier is some(schedule) and @current.has_moved_since(schedule) {
    @undo = Undo { name, schedule }
  } else if @undo?.name != name {
    @undo = none
  }
}

fn Schedule.could_be_moved_by(self, name: Str, window: Window, planned: Timetable) -> Bool {
  @timetable.shortage?.held_from is not none
    or @has_periods_to_give_back(name, window)
    or not planned.has_same_room(@timetable)
}

fn Schedule.has_moved_since(self, earlier: Schedule) -> Bool {
  not @timetable.has_same_room(earlier.timetable)
    or @timetable.shortage != earlier.timetable.shortage
}

// The periods that promises had before an item's new end changed them.
data Detour {
  // Which way the end moved.
  is_later: Bool,
  // The window that needed the new periods, or the last one for which the old couldn't be placed.
  window: Window,
  periods: Map<Text, Ticks>,
}

// What earlier ends have done to the slots.
type EndHistory {
  // An item's list ends with its latest.
  detours: Map<Text, List<Detour>> = Map(),
  // The ticks at which new ends have brought a running promise's slot forward or changed its
  // period, since some promised item was last sent for the first time.
  hurried_at: List<Int> = [],
}

fn EndHistory.add_detour(edit self, name: Str, take detour: Detour) {
  if not detour.periods.is_empty() { @detours.get_or_insert(name, []).push(detour) }
}

// The periods to give back, if an item's new window goes back on its latest detour.
fn EndHistory.way_back(self, name: Str, window: Window) -> Map<Text, Ticks>? {
  latest = try @detours.get(name)?.last()
  goes_back = if latest.is_later {
    latest.window.outlasts(window)
  } else {
    window.outlasts(latest.window)
  }

  if goes_back { latest.periods } else { none }
}

// Keeps an item's latest detour until its end goes further back than this window's.
fn EndHistory.put_off_way_back(edit self, name: Str, window: Window) {
  edit detours = @detours.get(name) else return
  edit latest = detours.last() else return
  latest.window = window
}

fn EndHistory.drop_latest_detour(edit self, name: Str) {
  edit detours = @detours.get(name) else return
  _ = detours.pop()
  if detours.is_empty() { @detours.swap_remove(name) }
}

// Forgets an item's detours, and its period in the others'.
fn EndHistory.remove(edit self, name: Str) {
  @detours.swap_remove(name)
  for _, edit detours in @detours {
    for edit detour in detours { detour.periods.swap_remove(name) }
    detours.retain(detour => not detour.periods.is_empty())
  }

  @detours.retain((_, detours) => not detours.is_empty())
}

pub fn Schedule.has_periods_to_give_back(self, name: Str, window: Window) -> Bool {
  @end_history.way_back(name, window) is not none
}

// Gives back the periods that an item's end has changed, as far as it has been taken back and there
// are slots. Returns whether any were.
fn Schedule.give_periods_back(edit self, name: Str, window: Window, is_next: Bool) -> Bool {
  require @length(name) is not none
  claim identical(self, Schedule { ..old self, timetable: @timetable, end_history: @end_history })
  claim @timetable.has_same_terms(old @timetable)
    and every item: Text { @keeps_hold(old self, item) }
  claim (old self).has_periods_to_give_back(name, window) or identical(self, old self)

  var has_given = false
  while @end_history.way_back(name, window) is some(periods) {
    invariant identical(self, Schedule {
      ..old self,
      timetable: @timetable,
      end_history: @end_history,
    })

    invariant @timetable.has_same_terms(old @timetable)
      and every item: Text { @keeps_hold(old self, item) }
    invariant (old self).has_periods_to_give_back(name, window) or identical(self, old self)

    if @plan_way_back(name, periods) is some(planned)
        and not (is_next and @loses_last_opening(name, planned)) {
      @timetable = planned
      @end_history.drop_latest_detour(name)
      has_given = true
    } else {
      @end_history.put_off_way_back(name, window)
    }
  }

  has_given
}

// Returns a timetable with these periods, in which the item's slot isn't put off if it's next.
fn Schedule.plan_way_back(self, name: Str, periods: Map<Text, Ticks>) -> Timetable? {
  claim if result is some(planned) {
    @timetable.has_same_terms(planned) and @keeps_openings_in(planned)
  }

  if @is_next_in_slot(name) {
    @timetable.with_periods_pinning(name, periods, @needs())
  } else {
    @timetable.with_periods(periods, @needs())
  }
}

// Whether an item fits now, but a plan would leave it no unreserved time before its end.
fn Schedule.loses_last_opening(self, name: Str, planned: Timetable) -> Bool {
  length = @length(name) else panic("the item is listed")
  need = Need { length, window: @bookings.window(name).left_at(@timetable.now) }
  planned.room() < length <= @timetable.room()
    and openings.next_opening(planned.promises, need) is none
}

// Any limit keeps ends that go to and fro from winning slots for good. A lower one would refuse
// more of the ends that are only changed once.
const max_times_hurried = 8

// All the ends at one tick count as one.
fn EndHistory.count_hurry(edit self, now: Int) { @hurried_at.push_unique(now) }

fn EndHistory.forget_hurries(edit self) { @hurried_at.clear() }

// A new period counts too, since giving the old one back may bring its slot forward.
fn Schedule.hurries_slots(self, planned: Timetable) -> Bool {
  planned.promises.any((name, promise) => {
    before = @timetable.promises[name].slot
    (promise.slot.start < before.start or promise.slot.period != before.period)
      and not @first_due.has(name)
  })
}

// Two ends can each need the slots where the other can't have them, and by turns they would bring
// those slots forward again and again. Returns false if this plan would do so once too often.
fn Schedule.may_hurry_slots(self, planned: Timetable) -> Bool {
  @end_history.hurried_at.size < max_times_hurried
    or @end_history.hurried_at.has(@timetable.now)
    or not @hurries_slots(planned)
}

// The claims about taking an end back are written in terms of these definitions.

// When the opening starts that's held for an item, if there is one. One that a new end has just got
// held doesn't count while that end can be put straight back.
pub spec fn Undoable.held_from(self, name: Text) -> Int? {
  start = try @current.held_from(name)
  if @undo is some(undo) and undo.schedule.held_from(name) != start { none } else { start }
}

// Whether an item has this window, and the others have their terms and any opening that was held.
spec fn Undoable.has_new_end(self, before: Undoable, name: Text, window: Window) -> Bool {
  @current.bookings.windows.get(name) == window
    and @current.differs_by_end(before.current, name)
    and every other: Text {
      other == name
        or before.held_from(other) is none
        or @held_from(other) == before.held_from(other)
    }
}
