// Taking an end back.

part of schedule

// The periods that promises had before an item's new end changed them.
data Detour {
  // Which way the end moved.
  is_later: Bool,
  // The window that needed the new periods, or the last one for which the old couldn't be placed.
  window: Window,
  periods: Map<Text, Ticks>,
}

// What earlier ends have done to the slots.
type EndHistory {
  // An item's list ends with its latest.
  detours: Map<Text, List<Detour>> = Map(),
  // The ticks at which new ends have brought a running promise's slot forward or changed its
  // period, since some promised item was last sent for the first time.
  hurried_at: List<Int> = [],
}

fn EndHistory.add_detour(edit self, name: Str, take detour: Detour) {
  if not detour.periods.is_empty() { @detours.get_or_insert(name, []).push(detour) }
}

// The periods to give back, if an item's new window goes back on its latest detour.
fn EndHistory.way_back(self, name: Str, window: Window) -> Map<Text, Ticks>? {
  latest = try @detours.get(name)?.last()
  goes_back = if latest.is_later {
    latest.window.outlasts(window)
  } else {
    window.outlasts(latest.window)
  }

  if goes_back { latest.periods } else { none }
}

// Keeps an item's latest detour until its end goes further back than this window's.
fn EndHistory.put_off_way_back(edit self, name: Str, window: Window) {
  edit detours = @detours.get(name) else return
  edit latest = detours.last() else return
  latest.window = window
}

fn EndHistory.drop_latest_detour(edit self, name: Str) {
  edit detours = @detours.get(name) else return
  _ = detours.pop()
  if detours.is_empty() { @detours.swap_remove(name) }
}

// Forgets an item's detours, and its period in the others'.
fn EndHistory.remove(edit self, name: Str) {
  @detours.swap_remove(name)
  for _, edit detours in @detours {
    for edit detour in detours { detour.periods.swap_remove(name) }
    detours.retain(detour => not detour.periods.is_empty())
  }

  @detours.retain((_, detours) => not detours.is_empty())
}

pub fn Schedule.has_periods_to_give_back(self, name: Str, window: Window) -> Bool {
  @end_history.way_back(name, window) is not none
}

// Gives back the periods that an item's end has changed, as far as it has been taken back and there
// are slots. Returns whether any were.
fn Schedule.give_periods_back(edit self, name: Str, window: Window, is_next: Bool) -> Bool {
  require @length(name) is not none
  claim identical(self, Schedule { ..old self, timetable: @timetable, end_history: @end_history })
  claim @timetable.has_same_terms(old @timetable)
    and every item: Text { @keeps_hold(old self, item) }
  claim (old self).has_periods_to_give_back(name, window) or identical(self, old self)

  var has_given = false
  while @end_history.way_back(name, window) is some(periods) {
    invariant identical(self, Schedule {
      ..old self,
      timetable: @timetable,
      end_history: @end_history,
    })

    invariant @timetable.has_same_terms(old @timetable)
      and every item: Text { @keeps_hold(old self, item) }
    invariant (old self).has_periods_to_give_back(name, window) or identical(self, old self)

    if @plan_way_back(name, periods) is some(planned)
        and not (is_next and @loses_last_opening(name, planned)) {
      @timetable = planned
      @end_history.drop_latest_detour(name)
      has_given = true
    } else {
      @end_history.put_off_way_back(name, window)
    }
  }

  has_given
}

// Returns a timetable with these periods, in which the item's slot isn't put off if it's next.
fn Schedule.plan_way_back(self, name: Str, periods: Map<Text, Ticks>) -> Timetable? {
  claim if result is some(planned) {
    @timetable.has_same_terms(planned) and @keeps_openings_in(planned)
  }

  if @is_next_in_slot(name) {
    @timetable.with_periods_pinning(name, periods, @needs())
  } else {
    @timetable.with_periods(periods, @needs())
  }
}

// Whether an item fits now, but a plan would leave it no unreserved time before its end.
fn Schedule.loses_last_opening(self, name: Str, planned: Timetable) -> Bool {
  length = @length(name) else panic("the item is listed")
  need = Need { length, window: @bookings.window(name).left_at(@timetable.now) }
  planned.room() < length <= @timetable.room()
    and openings.next_opening(planned.promises, need) is none
}

// Any limit keeps ends that go to and fro from winning slots for good. A lower one would refuse
// more of the ends that are only changed once.
const max_times_hurried = 8

// A new period counts too, since giving the old one back may bring its slot forward.
fn Schedule.hurries_slots(self, planned: Timetable) -> Bool {
  planned.promises.any((name, promise) => {
    before = @timetable.promises[name].slot
    (promise.slot.start < before.start or promise.slot.period != before.period)
      and not @first_due.has(name)
  })
}

// Two ends can each need the slots where the other can't have them, and by turns they would bring
// those slots forward again and again. Returns false if this plan would do so once too often.
fn Schedule.may_hurry_slots(self, planned: Timetable) -> Bool {
  @end_history.hurried_at.size < max_times_hurried
    or @end_history.hurried_at.has(@timetable.now)
    or not @hurries_slots(planned)
}
