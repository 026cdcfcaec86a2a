// Decides what is sent when, and which changes are accepted. It holds no content, so it's cheap to
// copy and run ahead.

part schedule/held_openings, schedule/kept_turns, schedule/sending, schedule/suspects

import ./bookings { Bookings, Upcoming }
import ./detours { Detour, Detours }
import ./openings { Need }
import ./queue
import ./rotation { Popularity, Rotation }
import ./slots { Ticks }
import ./timetable { Change, Request, Terms, Timetable }
import ./windows { Window }

// Any limit keeps ends that go to and fro from winning slots for good. A lower one would refuse
// more of the ends that are only changed once.
const max_times_hurried = 8

pub type Refusal =
  | name_in_use
  | unknown_name
  // No slot was found that keeps this promise along with the others.
  | no_room
  // There's a slot, but it would leave the named item nowhere to fit, or take an opening that's
  // held for it.
  | crowds_out(Text)
  // The item has no promise, and doesn't fit between the reserved slots.
  | too_long
  // What's left of the item's window can't hold one whole transmission.
  | window_too_short
  // The clock can't be moved past the start of the next transmission.
  | past_next_start

pub Refusal is Shown {
  fn text(self) -> Text {
    match self {
      :name_in_use => "another item has that name"
      :unknown_name => "no item has that name"
      :no_room => "no slot was found that keeps the maximum gap"
      :crowds_out(name) => "the promise would leave no room for {name}"
      :too_long => "the item is too long to fit between the reserved slots"
      :window_too_short => "too little of the item's window is left to send it whole"
      :past_next_start => "the next transmission starts before that tick"
    }
  }
}

// An item is in the rotation from when its window begins. One with a promise is in the timetable
// from when it's booked.
pub type Schedule {
  pub readonly timetable: Timetable,
  pub readonly rotation: Rotation,
  pub readonly bookings: Bookings,
  // For each promised item that has never been sent, when its gap runs out. Its deadline is sooner
  // if its window ends first, but that end can change.
  pub readonly first_due: Map<Text, Int> = Map(),
  // The ticks at which new ends have brought slots forward, since a promise was last first sent.
  hurried_at: List<Int> = [],
  detours: Detours = Detours(),
}
  claim every name: Text {
    if @timetable.terms(name) is some(terms) {
      @bookings.length(@rotation, name) == terms.length and @bookings.window(name) == terms.window
    }
  }
  // A promised item that has never been sent is owed a slot, within its gap and its window.
  claim every name, due in @first_due {
    @timetable.terms(name) is some(terms)
      and terms.deadline <= due
      and windows.is_inside(terms.window, terms.deadline, terms.length)
  }
  // An item without a slot has an opening that it fits, throughout its window.
  claim every name: Text {
    if @bookings.length(@rotation, name) is some(length) and not @timetable.promises.has(name) {
      @timetable.meets([Need { length, window: @bookings.window(name) }])
    }
  }
  claim every name, item in @bookings.upcoming {
    not @rotation.shares.has(name)
      and @bookings.windows.get(name) is some(window)
      and windows.is_inside(window, window.from, item.length)
  }
  claim every name, window in @bookings.windows {
    @bookings.upcoming.has(name) or (@rotation.shares.has(name) and window.from <= @timetable.now)
  }

pub fn Schedule.new() -> Schedule {
  Schedule { timetable: Timetable(), rotation: Rotation(), bookings: Bookings() }
}

pub fn Schedule.names(self) -> List<Text> { @rotation.shares.keys() + @bookings.upcoming.keys() }

pub fn Schedule.length(self, name: Str) -> Ticks? { @bookings.length(@rotation, name) }

pub fn Schedule.popularity(self, name: Str) -> Popularity? {
  @rotation.shares.get(name)?.popularity else @bookings.upcoming.get(name)?.popularity
}

pub fn Schedule.add(
  edit self,
  name: Str,
  length: Ticks,
  popularity: Popularity,
  max_gap: Ticks?,
  from: Int? = none,
  until: Int? = none,
) fails Refusal {
  claim if (old self).is_up_to_date() { @is_up_to_date() }
  claim every other: Text { other == name or @keeps_hold(old self, other) }

  if @length(name) is not none { fail :name_in_use }
  now = @timetable.now
  window = Window { from: from else now, until }.left_at(now)
  if not window.has_time_for(length, now) { fail :window_too_short }

  has_window = from is not none or until is not none
  booked = if has_window { window } else { windows.all_time }
  if max_gap is some(gap) {
    deadline = window.limit_start(window.from + gap, length)
    terms = Terms { length, max_gap: gap, deadline, window: booked }
    @timetable = @plan_slot(Request { name, terms, change: :new_promise })
    @first_due[name] = window.from + gap
  } else {
    @make_opening(Need { length, window: booked })
  }

  if has_window { @bookings.set_window(name, window) }
  if window.from > now {
    @bookings.upcoming[name] = Upcoming { length, popularity }
  } else {
    @rotation.add(name, length, popularity, now)
  }
}

// Changes an item's length without losing its turn.
pub fn Schedule.resize(edit self, name: Str, length: Ticks) fails Refusal {
  claim @timetable.now == old @timetable.now
  claim @timetable.terms(name)?.max_gap == (old @timetable).terms(name)?.max_gap
  claim every other: Text { other == name or @keeps_hold(old self, other) }
  claim every item: Text { @keeps_rank(old self, item) }
  claim if (old self).is_up_to_date() { @is_up_to_date() }

  old_length = @length(name) else fail :unknown_name
  if length == old_length { return }
  window = @bookings.window(name)
  if not window.has_time_for(length, @timetable.now) { fail :window_too_short }

  before = @outlook(name)
  if @timetable.promises.get(name) is some(promise) {
    if length > old_length {
      terms = promise.terms_for_longer(length)
      @timetable = @plan_slot(Request { name, terms, change: :longer_content })
    } else {
      @timetable.shorten(name, length)
    }
  } else if length > old_length {
    @make_opening(Need { length, window })
  }

  prove every other: Text {
    other == name or @timetable.terms(other) == (old @timetable).terms(other)
  }

  prove if @timetable.terms(name) is some(terms) {
    terms.length == length and terms.window == window
  }

  is_upcoming = @bookings.upcoming.has(name)
  if is_upcoming {
    @bookings.upcoming[name].length = length
    prove every other: Text {
      other == name or @bookings.length(@rotation, other) == (old self).length(other)
    }
  }

  before.keep_turn(name, length, @timetable, edit @rotation, edit @bookings)
  if not is_upcoming { @rotation.resize(name, length) }
}

// Changes when an item ends. It stays in the rotation, and so keeps what it has earned. If that
// moves anything, this returns the schedule as it was, for putting the end straight back.
pub fn Schedule.set_until(edit self, name: Str, until: Int?) -> Schedule? fails Refusal {
  proved require @is_up_to_date()
  claim if fails { identical(self, old self) }
  claim @is_up_to_date()
  claim every other: Text { other == name or @keeps_hold(old self, other) }
  claim @keeps_turn(old self, name)

  spec old_until = (old self).bookings.window(name).until
  spec from = (old self).beginning(name)
  claim if until == old_until {
    identical(self, old self) and (fails or result is none)
  } else if succeeds {
    @bookings.windows.get(name) == Window { from, until }
  }

  claim @differs_by_end(old self, name)
  claim if succeeds and result is some(earlier) { earlier.stands_for(old self, name) }

  claim (fails :unknown_name) == ((old self).length(name) is none)
  claim (fails :window_too_short)
    == ((old self).length(name) is some(length)
      and until != old_until
      and until is some(end)
      and end < max(from, (old self).timetable.now) + length)
  claim never fails :past_next_start
  claim never fails :name_in_use
  claim if (old self).timetable.promises.has(name) {
    never fails :too_long
  } else {
    not fails :no_room and not fails :crowds_out(_)
  }

  spec is_sooner =
    until is some(end) and end <= (old_until else end) and not (old @first_due).has(name)
  claim if is_sooner { succeeds or fails :unknown_name or fails :window_too_short }
  claim if is_sooner and not (old self).has_periods_to_give_back(name, Window { from, until }) {
    @timetable.keeps_slots(old @timetable)
  }

  length = @length(name) else fail :unknown_name
  old_window = @bookings.window(name)
  if until == old_window.until { return none }
  window = Window { from: @beginning(name), until }
  if not window.has_time_for(length, @timetable.now) { fail :window_too_short }

  has_promise = @timetable.promises.has(name)
  planned = if has_promise {
    @plan_end(name, window)
  } else {
    @plan_openings(name, Need { length, window })
  }

  if not @may_hurry_slots(planned) {
    fail if has_promise { :no_room } else { :too_long }
  }

  // A large schedule is slow to copy, and most ends move nothing.
  is_held = @timetable.shortage?.held_from is not none
  may_move = @has_periods_to_give_back(name, window) or not planned.has_same_room(@timetable)
  earlier = if is_held or may_move { some(@with_window(name)) } else { none }
  @follow_end(name, window, planned)
  before = try earlier
  is_unmoved =
    @timetable.has_same_room(before.timetable) and @timetable.shortage == before.timetable.shortage
  if is_unmoved { none } else { before }
}

// When an item's window begins, or would if it were given an end now.
fn Schedule.beginning(self, name: Str) -> Int {
  @bookings.windows.get(name)?.from else @timetable.now
}

// Returns a timetable with openings for an item that has no promise, and a new end.
fn Schedule.plan_openings(self, name: Str, need: Need) -> Timetable fails Refusal {
  proved require @need(name) is some(before)
    and before.length == need.length
    and before.window.from <= need.window.from
  claim if succeeds { @is_plan_for_end(name, need.window, result) }
  claim succeeds or fails :too_long
  claim need.window.outlasts(@bookings.window(name)) or (succeeds and identical(result, @timetable))

  if not need.window.outlasts(@bookings.window(name)) or @timetable.has_openings([need]) {
    return @timetable
  }

  @timetable.with_openings(@needs() + [need]) else fail :too_long
}

// The same schedule, but if an item has no window it's given one that begins now and never ends.
pub fn Schedule.with_window(self, name: Str) -> Schedule {
  proved require @length(name) is some(length)
    and @bookings.window(name).has_time_for(length, @timetable.now)
  claim result.stands_for(self, name)

  if @bookings.windows.has(name) { return self }
  var windowed = copy self
  window = Window { from: @timetable.now }
  if @timetable.promises.has(name) { windowed.timetable = @timetable.ending_sooner(name, window) }
  windowed.bookings.set_window(name, window)
  windowed
}

// Gives an item a new window, with the slots that were planned for it, and keeps its turn.
fn Schedule.follow_end(edit self, name: Str, window: Window, take planned: Timetable) {
  proved require @is_new_window(name, window) and @is_plan_for_end(name, window, planned)
  claim @has_new_window(old self, name, window, old planned) and @keeps_turn(old self, name)

  length = @length(name) else panic("the item is listed")
  before = @outlook(name)
  was_next = @peek()?.name == name
  @adopt_plan(name, window, planned, was_next)
  before.keep_turn(name, length, @timetable, edit @rotation, edit @bookings)
  if was_next { @keep_next(name) }
}

fn Schedule.adopt_plan(
  edit self,
  name: Str,
  window: Window,
  take planned: Timetable,
  is_next: Bool,
) {
  proved require @is_new_window(name, window) and @is_plan_for_end(name, window, planned)
  claim @has_new_window(old self, name, window, old planned)
  claim identical(@rotation, old @rotation)
    and identical(@bookings.upcoming, old @bookings.upcoming)

  old_window = @bookings.window(name)
  periods = @timetable.periods_changed_in(planned)
  if @hurries_slots(planned) { @hurried_at.push_unique(@timetable.now) }
  @timetable = planned
  @bookings.set_window(name, window)
  if not @give_periods_back(name, window, is_next) {
    @detours.add(name, Detour { is_later: window.outlasts(old_window), window, periods })
  }

  @follow_end_in_shortage(name, old_window)
}

// Returns a timetable in which a promise has this window. Its gap isn't counted afresh.
fn Schedule.plan_end(self, name: Str, window: Window) -> Timetable fails Refusal {
  proved require @timetable.terms(name) is some(terms)
    and window.has_time_for(terms.length, @timetable.now)
    and terms.window.from <= window.from <= max(terms.window.from, @timetable.now)
  proved require window.from == @bookings.window(name).from or @bookings.window(name).until is none
  claim if succeeds { @is_plan_for_end(name, window, result) }
  claim if not window.outlasts(@bookings.window(name)) and not @first_due.has(name) {
    succeeds and result.keeps_slots(@timetable)
  }

  claim succeeds or fails :no_room or fails :crowds_out(_)

  before = @timetable.promises[name].terms
  var terms = Terms { ..before, window }
  if @first_due.get(name) is some(due) {
    terms.deadline = window.limit_start(due, terms.length)
  } else if not window.outlasts(before.window) {
    return @timetable.ending_sooner(name, window)
  }

  change: Change = if @is_next_in_slot(name) { :new_end_while_next } else { :new_end }
  @plan_slot(Request { name, terms, change })
}

pub fn Schedule.has_periods_to_give_back(self, name: Str, window: Window) -> Bool {
  @detours.way_back(name, window) is not none
}

// Gives back the periods that an item's end has changed, as far as it has been taken back and there
// are slots. Returns whether any were.
fn Schedule.give_periods_back(edit self, name: Str, window: Window, is_next: Bool) -> Bool {
  require @length(name) is not none
  claim identical(self, Schedule { ..old self, timetable: @timetable, detours: @detours })
  claim @timetable.has_same_terms(old @timetable)
    and every item: Text { @keeps_hold(old self, item) }
  claim (old self).has_periods_to_give_back(name, window) or identical(self, old self)

  var has_given = false
  while @detours.way_back(name, window) is some(periods) {
    invariant identical(self, Schedule { ..old self, timetable: @timetable, detours: @detours })
    invariant @timetable.has_same_terms(old @timetable)
      and every item: Text { @keeps_hold(old self, item) }
    invariant (old self).has_periods_to_give_back(name, window) or identical(self, old self)

    if @plan_periods(name, periods) is some(planned)
        and not (is_next and @loses_last_opening(name, planned)) {
      @timetable = planned
      @detours.drop_latest(name)
      has_given = true
    } else {
      @detours.put_off(name, window)
    }
  }

  has_given
}

// Returns a timetable with these periods, in which the item's slot isn't put off if it's next.
fn Schedule.plan_periods(self, name: Str, periods: Map<Text, Ticks>) -> Timetable? {
  claim if result is some(planned) {
    @timetable.has_same_terms(planned) and @keeps_openings_in(planned)
  }

  if @is_next_in_slot(name) {
    @timetable.with_periods_pinning(name, periods, @needs())
  } else {
    @timetable.with_periods(periods, @needs())
  }
}

// Whether an item fits now, but a plan would leave it no unreserved time before its end.
fn Schedule.loses_last_opening(self, name: Str, planned: Timetable) -> Bool {
  length = @length(name) else panic("the item is listed")
  need = Need { length, window: @bookings.window(name).left_at(@timetable.now) }
  planned.room() < length <= @timetable.room()
    and openings.next_opening(planned.promises, need) is none
}

// A new period counts too, since giving the old one back may bring its slot forward.
fn Schedule.hurries_slots(self, planned: Timetable) -> Bool {
  planned.promises.any((name, promise) => {
    before = @timetable.promises[name].slot
    (promise.slot.start < before.start or promise.slot.period != before.period)
      and not @first_due.has(name)
  })
}

// Two ends can each need the slots where the other can't have them, and by turns they would bring
// those slots forward again and again. Returns false if this plan would do so once too often.
fn Schedule.may_hurry_slots(self, planned: Timetable) -> Bool {
  @hurried_at.size < max_times_hurried
    or @hurried_at.has(@timetable.now)
    or not @hurries_slots(planned)
}

// Returns a timetable that grants a request, and has an opening for every item without a promise.
fn Schedule.plan_slot(self, request: Request) -> Timetable fails Refusal {
  proved require @timetable.can_consider(request)
  claim if succeeds {
    result.has_granted(request, @timetable, []) and @keeps_openings_in(result)
  }

  claim succeeds or fails :no_room or fails :crowds_out(_)

  needs = @needs()
  if @timetable.granting(request, needs) is some(planned) { return planned }
  if needs.is_empty() { fail :no_room }
  regardless = @timetable.granting_afresh(request, []) else fail :no_room
  held = (@timetable.shortage?.held_from).map(start => Window.at(start))
  crowded = (regardless.first_crowded_time(needs) else held) else request.terms.window
  fail :crowds_out(@item_in_the_way(request, @suspects(crowded)))
}

// Rearranges the slots, if they leave no opening for this need.
fn Schedule.make_opening(edit self, need: Need) fails Refusal {
  claim if succeeds { @timetable.meets([need]) }
  claim @timetable.keeps_whole_hold(old @timetable)

  if @timetable.has_openings([need]) { return }
  @timetable = @timetable.with_openings(@needs() + [need]) else fail :too_long
}

fn Schedule.needs(self) -> List<Need> {
  claim every name: Text {
    if @need(name) is some(need) { result.has(need) }
  }

  claim every name: Text {
    @held_from(name) is none or (@need(name) is not none and not result.is_empty())
  }

  claim @timetable.meets(result)

  @names().filter_map(name => @need(name))
}

// The openings that an item needs, if it has no promise.
fn Schedule.need(self, name: Str) -> Need? {
  if @timetable.promises.has(name) { return none }
  Need { length: try @length(name), window: @bookings.window(name) }
}

pub fn Schedule.set_popularity(edit self, name: Str, popularity: Popularity) fails Refusal {
  if @rotation.shares.has(name) {
    @rotation.set_popularity(name, popularity)
  } else {
    edit item = @bookings.upcoming.get(name) else fail :unknown_name
    item.popularity = popularity
  }
}

pub fn Schedule.remove(edit self, name: Str) {
  claim every other: Text {
    other == name or (@keeps_item(old self, other) and @keeps_hold(old self, other))
  }

  claim @length(name) is none and @keeps_promises(old self)
  claim every other: Text { @keeps_first_due(old self, other) }

  claim every other: Text { @keeps_place(old self, other) }

  @timetable.remove(name)
  @rotation.remove(name)
  @bookings.remove(name)
  @first_due.swap_remove(name)
  @detours.remove(name)
  proof queue.nobody_overtakes(old @rotation.queue.waiting, name, @rotation.queue.waiting)
  if @timetable.shortage?.held_from is some(start) {
    @timetable.cut_hold(@opening_to_hold(start), :removal)
  }
}

// The claims are written in terms of these definitions.

// Whether every item that should have arrived or left has done so.
pub spec fn Schedule.is_up_to_date(self) -> Bool {
  every name, _ in @bookings.windows { not @bookings.should_move(name, @rotation, @timetable.now) }
}

// Whether an item has arrived, and could start now and end before the next slot.
pub spec fn Schedule.fits(self, name: Text) -> Bool {
  @rotation.length(name) is some(length) and @timetable.fits(length)
}

// Whether an item has the same length, popularity and window.
pub spec fn Schedule.keeps_item(self, before: Schedule, name: Text) -> Bool {
  @length(name) == before.length(name)
    and @popularity(name) == before.popularity(name)
    and @bookings.windows.get(name) == before.bookings.windows.get(name)
}

spec fn Schedule.is_new_window(self, name: Text, window: Window) -> Bool {
  window.from == @beginning(name)
    and @length(name) is some(length)
    and windows.is_inside(window, max(window.from, @timetable.now), length)
}

// Whether an item has this window, with the slots that were planned unless periods were given back.
spec fn Schedule.has_new_window(
  self,
  before: Schedule,
  name: Text,
  window: Window,
  planned: Timetable,
) -> Bool {
  @bookings.windows.get(name) == window
    and @differs_by_end(before, name)
    and (@is_up_to_date() or not before.is_up_to_date())
    and (every other: Text { other == name or @keeps_hold(before, other) })
    and (@timetable.keeps_slots(planned) or before.has_periods_to_give_back(name, window))
}

// Whether a schedule is as good as another for going back to, and has a window for an item.
pub spec fn Schedule.stands_for(self, other: Schedule, name: Text) -> Bool {
  @bookings.windows.has(name)
    and @differs_by_end(other, name)
    and (@is_up_to_date() or not other.is_up_to_date())
    and every item: Text { item == name or @keeps_hold(other, item) }
}

// Whether a timetable has room for an item's new window, and keeps every promise and held opening.
spec fn Schedule.is_plan_for_end(self, name: Text, window: Window, planned: Timetable) -> Bool {
  planned.now == @timetable.now
    and @keeps_openings_in(planned)
    and (every other: Text {
      other == name or planned.terms(other) == @timetable.terms(other)
    })
    and if @timetable.terms(name) is some(before) {
      planned.terms(name) is some(after)
        and after == Terms { ..before, window, deadline: after.deadline }
        and if @first_due.get(name) is some(due) {
          after.deadline <= due and windows.is_inside(window, after.deadline, after.length)
        } else {
          after.deadline == before.deadline
        }
    } else {
      planned.terms(name) is none
        and @length(name) is some(length)
        and planned.meets([Need { length, window }])
    }
}

// Whether two schedules have the same items, on the same terms, apart from when one of them ends.
pub spec fn Schedule.differs_by_end(self, other: Schedule, name: Text) -> Bool {
  @timetable.now == other.timetable.now
    and identical(@rotation.shares, other.rotation.shares)
    and identical(@first_due, other.first_due)
    and @rotation.queue.waiting.filter(item => item != name)
      == other.rotation.queue.waiting.filter(item => item != name)
    and (every item: Text {
      @length(item) == other.length(item) and @popularity(item) == other.popularity(item)
    })
    and (every item: Text {
      item == name
        or (@keeps_item(other, item) and @timetable.terms(item) == other.timetable.terms(item))
    })
    and @beginning(name) == other.beginning(name)
    and @timetable.terms(name)?.max_gap == other.timetable.terms(name)?.max_gap
    and (@first_due.has(name)
      or @timetable.terms(name)?.deadline == other.timetable.terms(name)?.deadline)
}

pub spec fn Schedule.keeps_promises(self, before: Schedule) -> Bool {
  every name: Text {
    @length(name) is none or @timetable.promises.get(name) == before.timetable.promises.get(name)
  }
}

// Whether a promised item that had never been sent has gone, or else is due as it was.
pub spec fn Schedule.keeps_first_due(self, before: Schedule, name: Text) -> Bool {
  @length(name) is none or @first_due.get(name) == before.first_due.get(name)
}

// Whether an item that was waiting has gone, or else is waiting still, and hasn't been overtaken.
pub spec fn Schedule.keeps_place(self, before: Schedule, name: Text) -> Bool {
  @length(name) is none or every other: Text {
    if queue.is_ahead(before.rotation.queue.waiting, name, other) {
      queue.is_ahead(@rotation.queue.waiting, name, other)
    }
  }
}

pub spec fn Schedule.keeps_rank(self, before: Schedule, name: Text) -> Bool {
  identical(@rotation.standing(name), before.rotation.standing(name))
}

// Whether a plan leaves every item without a promise its openings, and any that's held for it.
spec fn Schedule.keeps_openings_in(self, planned: Timetable) -> Bool {
  planned.meets(@needs()) and every item: Text {
    @held_from(item) is none or planned.keeps_whole_hold(@timetable)
  }
}
