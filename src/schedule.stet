// Decides what is sent when, and which changes are accepted. It holds no content, so it's cheap to
// copy and run ahead.

import ./bookings { Bookings, Upcoming }
import ./detours { Detour, Detours }
import ./openings { Need }
import ./queue
import ./rotation { Popularity, Rotation }
import ./slots { Ticks }
import ./timetable { Promise, Terms, Timetable }
import ./windows { Window }

// Any limit keeps ends that go to and fro from winning slots for good. A lower one would refuse
// more of the ends that are only changed once.
const max_times_hurried = 8

pub type Refusal =
  | name_in_use
  | unknown_name
  // No slot was found that keeps this promise along with the others.
  | no_room
  // There's a slot, but it would leave the named item nowhere to fit, or take an opening that's
  // held for it.
  | crowds_out(Text)
  // The item has no promise, and doesn't fit between the reserved slots.
  | too_long
  // What's left of the item's window can't hold one whole transmission.
  | window_too_short
  // The clock can't be moved past the start of the next transmission.
  | past_next_start

pub Refusal is Shown {
  fn text(self) -> Text {
    match self {
      :name_in_use => "another item has that name"
      :unknown_name => "no item has that name"
      :no_room => "no slot was found that keeps the maximum gap"
      :crowds_out(name) => "the promise would leave no room for {name}"
      :too_long => "the item is too long to fit between the reserved slots"
      :window_too_short => "too little of the item's window is left to send it whole"
      :past_next_start => "the next transmission starts before that tick"
    }
  }
}

pub data Turn { name: Text, start: Int, length: Ticks, is_reserved: Bool }

// An item without a promise, and how much of a held opening is kept for its sake.
data Suspect { name: Text, need: Need, held: Size }

// An item is in the rotation from when its window begins. One with a promise is in the timetable
// from when it's booked.
pub type Schedule {
  pub readonly timetable: Timetable,
  pub readonly rotation: Rotation,
  pub readonly bookings: Bookings,
  // For each promised item that has never been sent, when its gap runs out. Its deadline is sooner
  // if its window ends first, but that end can change.
  pub readonly first_due: Map<Text, Int> = Map(),
  // The ticks at which new ends have brought slots forward, since a promise was last first sent.
  hurried_at: List<Int> = [],
  detours: Detours = Detours(),
}
  claim every name: Text {
    if @timetable.terms(name) is some(terms) {
      @bookings.length(@rotation, name) == terms.length and @bookings.window(name) == terms.window
    }
  }
  // A promised item that has never been sent is owed a slot, within its gap and its window.
  claim every name, due in @first_due {
    @timetable.terms(name) is some(terms)
      and terms.deadline <= due
      and windows.is_inside(terms.window, terms.deadline, terms.length)
  }
  // An item without a slot has an opening that it fits, throughout its window.
  claim every name: Text {
    if @bookings.length(@rotation, name) is some(length) and not @timetable.promises.has(name) {
      @timetable.meets([Need { length, window: @bookings.window(name) }])
    }
  }
  claim every name, item in @bookings.upcoming {
    not @rotation.shares.has(name)
      and @bookings.windows.get(name) is some(window)
      and windows.is_inside(window, window.from, item.length)
  }
  claim every name, window in @bookings.windows {
    @bookings.upcoming.has(name) or (@rotation.shares.has(name) and window.from <= @timetable.now)
  }

pub fn Schedule.new() -> Schedule {
  Schedule { timetable: Timetable(), rotation: Rotation(), bookings: Bookings() }
}

pub fn Schedule.names(self) -> List<Text> { @rotation.shares.keys() + @bookings.upcoming.keys() }

pub fn Schedule.length(self, name: Str) -> Ticks? { @bookings.length(@rotation, name) }

pub fn Schedule.popularity(self, name: Str) -> Popularity? {
  @rotation.shares.get(name)?.popularity else @bookings.upcoming.get(name)?.popularity
}

pub fn Schedule.add(
  edit self,
  name: Str,
  length: Ticks,
  popularity: Popularity,
  max_gap: Ticks?,
  from: Int? = none,
  until: Int? = none,
) fails Refusal {
  claim if (old self).is_up_to_date() { @is_up_to_date() }
  claim every other: Text { other == name or @keeps_hold(old self, other) }

  if @length(name) is not none { fail :name_in_use }
  now = @timetable.now
  window = Window { from: from else now, until }.left_at(now)
  if not window.has_time_for(length, now) { fail :window_too_short }

  has_window = from is not none or until is not none
  booked = if has_window { window } else { windows.all_time }
  if max_gap is some(gap) {
    deadline = window.limit_start(window.from + gap, length)
    @timetable = @plan_promise(name, Terms { length, max_gap: gap, deadline, window: booked })
    @first_due[name] = window.from + gap
  } else {
    @make_opening(Need { length, window: booked })
  }

  if has_window { @bookings.set_window(name, window) }
  if window.from > now {
    @bookings.upcoming[name] = Upcoming { length, popularity }
  } else {
    @rotation.add(name, length, popularity, now)
  }
}

// Changes an item's length without losing its turn.
pub fn Schedule.resize(edit self, name: Str, length: Ticks) fails Refusal {
  claim @timetable.now == old @timetable.now
  claim @timetable.terms(name)?.max_gap == (old @timetable).terms(name)?.max_gap
  claim every other: Text { other == name or @keeps_hold(old self, other) }
  claim every item: Text { @keeps_rank(old self, item) }
  claim if (old self).is_up_to_date() { @is_up_to_date() }

  old_length = @length(name) else fail :unknown_name
  if length == old_length { return }
  window = @bookings.window(name)
  if not window.has_time_for(length, @timetable.now) { fail :window_too_short }

  old_room = @timetable.room()
  was_next = @is_next_on_arrival(name)
  if @timetable.promises.get(name) is some(promise) {
    if not @timetable.resize(name, length, @needs()) {
      // The slot has to move, and this deadline only lets it come sooner.
      terms = promise.terms_for(length)
      @timetable =
        @plan_promise(name, Terms { ..terms, deadline: min(terms.deadline, promise.slot.start) })
    }
  } else if length > old_length {
    @make_opening(Need { length, window })
  }

  prove every other: Text {
    other == name or @timetable.terms(other) == (old @timetable).terms(other)
  }

  prove if @timetable.terms(name) is some(terms) {
    terms.length == length and terms.window == window
  }

  if @bookings.upcoming.has(name) {
    @bookings.upcoming[name].length = length
    prove every other: Text {
      other == name or @bookings.length(@rotation, other) == (old self).length(other)
    }

    if was_next and not @is_next_on_arrival(name) { @bookings.keep_turn(name) }
    return
  }

  if is_turn_at_risk(length, @timetable.room(), old_room) {
    @rotation.keep_turn(name, @timetable.now, old_room)
  }

  @rotation.resize(name, length)
}

// Changes when an item ends. It stays in the rotation, and so keeps what it has earned. If that
// moves anything, this returns the schedule as it was, for putting the end straight back.
pub fn Schedule.set_until(edit self, name: Str, until: Int?) -> Schedule? fails Refusal {
  proved require @is_up_to_date()
  claim if fails { identical(self, old self) }
  claim @is_up_to_date()
  claim every other: Text { other == name or @keeps_hold(old self, other) }
  claim @keeps_turn(old self, name)

  spec old_until = (old self).bookings.window(name).until
  spec from = (old self).beginning(name)
  claim if until == old_until {
    identical(self, old self) and (fails or result is none)
  } else if succeeds {
    @bookings.windows.get(name) == Window { from, until }
  }

  claim @differs_by_end(old self, name)
  claim if succeeds and result is some(earlier) { earlier.stands_for(old self, name) }

  claim (fails :unknown_name) == ((old self).length(name) is none)
  claim (fails :window_too_short)
    == ((old self).length(name) is some(length)
      and until != old_until
      and until is some(end)
      and end < max(from, (old self).timetable.now) + length)
  claim never fails :past_next_start
  claim never fails :name_in_use
  claim if (old self).timetable.promises.has(name) {
    never fails :too_long
  } else {
    not fails :no_room and not fails :crowds_out(_)
  }

  spec is_sooner =
    until is some(end) and end <= (old_until else end) and not (old @first_due).has(name)
  claim if is_sooner { succeeds or fails :unknown_name or fails :window_too_short }
  claim if is_sooner and not (old self).has_periods_to_give_back(name, Window { from, until }) {
    @timetable.keeps_slots(old @timetable)
  }

  length = @length(name) else fail :unknown_name
  old_window = @bookings.window(name)
  if until == old_window.until { return none }
  window = Window { from: @beginning(name), until }
  if not window.has_time_for(length, @timetable.now) { fail :window_too_short }

  has_promise = @timetable.promises.has(name)
  planned = if has_promise {
    @plan_end(name, window)
  } else {
    @plan_openings(name, Need { length, window })
  }

  if not @may_hurry_slots(planned) {
    fail if has_promise { :no_room } else { :too_long }
  }

  // A large schedule is slow to copy, and most ends move nothing.
  is_held = @timetable.shortage?.held_from is not none
  may_move = @has_periods_to_give_back(name, window) or not planned.has_same_room(@timetable)
  earlier = if is_held or may_move { some(@with_window(name)) } else { none }
  @follow_end(name, window, planned)
  before = try earlier
  is_unmoved =
    @timetable.has_same_room(before.timetable) and @timetable.shortage == before.timetable.shortage
  if is_unmoved { none } else { before }
}

// When an item's window begins, or would if it were given an end now.
fn Schedule.beginning(self, name: Str) -> Int {
  @bookings.windows.get(name)?.from else @timetable.now
}

// Returns a timetable with openings for an item that has no promise, and a new end.
fn Schedule.plan_openings(self, name: Str, need: Need) -> Timetable fails Refusal {
  proved require @need(name) is some(before)
    and before.length == need.length
    and before.window.from <= need.window.from
  claim if succeeds { @is_plan_for_end(name, need.window, result) }
  claim succeeds or fails :too_long
  claim need.window.outlasts(@bookings.window(name)) or (succeeds and identical(result, @timetable))

  if not need.window.outlasts(@bookings.window(name)) or @timetable.has_openings([need]) {
    return @timetable
  }

  @timetable.with_openings(@needs() + [need]) else fail :too_long
}

// The same schedule, but if an item has no window it's given one that begins now and never ends.
pub fn Schedule.with_window(self, name: Str) -> Schedule {
  proved require @length(name) is some(length)
    and @bookings.window(name).has_time_for(length, @timetable.now)
  claim result.stands_for(self, name)

  if @bookings.windows.has(name) { return self }
  var windowed = copy self
  window = Window { from: @timetable.now }
  if @timetable.promises.has(name) { windowed.timetable = @timetable.ending_sooner(name, window) }
  windowed.bookings.set_window(name, window)
  windowed
}

// Gives an item a new window, with the slots that were planned for it, and keeps its turn.
fn Schedule.follow_end(edit self, name: Str, window: Window, take planned: Timetable) {
  proved require @is_new_window(name, window) and @is_plan_for_end(name, window, planned)
  claim @has_new_window(old self, name, window, old planned) and @keeps_turn(old self, name)

  length = @length(name) else panic("the item is listed")
  old_room = @timetable.room()
  was_next = @peek()?.name == name
  was_next_on_arrival = @is_next_on_arrival(name)
  @adopt_plan(name, window, planned, was_next)
  if @bookings.upcoming.has(name) {
    if was_next_on_arrival and not @is_next_on_arrival(name) { @bookings.keep_turn(name) }
    return
  }

  now = @timetable.now
  room = @timetable.room()
  if is_turn_at_risk(length, room, old_room) { @rotation.keep_turn(name, now, old_room) }

  // If its slot has moved or is past the new end, that lets in items that didn't fit before.
  if was_next and length <= room and @rotation.pick(now, room) != name {
    @rotation.go_first(name, room)
  }
}

fn Schedule.adopt_plan(
  edit self,
  name: Str,
  window: Window,
  take planned: Timetable,
  is_next: Bool,
) {
  proved require @is_new_window(name, window) and @is_plan_for_end(name, window, planned)
  claim @has_new_window(old self, name, window, old planned)
  claim identical(@rotation, old @rotation)
    and identical(@bookings.upcoming, old @bookings.upcoming)

  old_window = @bookings.window(name)
  periods = @timetable.periods_changed_in(planned)
  if @hurries_slots(planned) { @hurried_at.push_unique(@timetable.now) }
  @timetable = planned
  @bookings.set_window(name, window)
  if not @give_periods_back(name, window, is_next) {
    @detours.add(name, Detour { is_later: window.outlasts(old_window), window, periods })
  }

  @follow_end_in_shortage(name, old_window)
}

// Returns a timetable in which a promise has this window. Its gap isn't counted afresh.
fn Schedule.plan_end(self, name: Str, window: Window) -> Timetable fails Refusal {
  proved require @timetable.terms(name) is some(terms)
    and window.has_time_for(terms.length, @timetable.now)
    and terms.window.from <= window.from <= max(terms.window.from, @timetable.now)
  proved require window.from == @bookings.window(name).from or @bookings.window(name).until is none
  claim if succeeds { @is_plan_for_end(name, window, result) }
  claim if not window.outlasts(@bookings.window(name)) and not @first_due.has(name) {
    succeeds and result.keeps_slots(@timetable)
  }

  claim succeeds or fails :no_room or fails :crowds_out(_)

  Promise { terms: before, slot } = @timetable.promises[name]
  var terms = Terms { ..before, window }
  if @first_due.get(name) is some(due) {
    terms.deadline = window.limit_start(due, terms.length)
  } else if not window.outlasts(before.window) {
    return @timetable.ending_sooner(name, window)
  }

  if @timetable.with_end(name, terms, @needs()) is some(planned) { return planned }
  if not @is_next_in_slot(name) { return @plan_promise(name, terms) }
  @plan_promise(name, Terms { ..terms, deadline: min(terms.deadline, slot.start) })
    .with_deadline(name, terms.deadline)
}

pub fn Schedule.has_periods_to_give_back(self, name: Str, window: Window) -> Bool {
  @detours.way_back(name, window) is not none
}

// Gives back the periods that an item's end has changed, as far as it has been taken back and there
// are slots. Returns whether any were.
fn Schedule.give_periods_back(edit self, name: Str, window: Window, is_next: Bool) -> Bool {
  require @length(name) is not none
  claim identical(self, Schedule { ..old self, timetable: @timetable, detours: @detours })
  claim @timetable.has_same_terms(old @timetable)
    and every item: Text { @keeps_hold(old self, item) }
  claim (old self).has_periods_to_give_back(name, window) or identical(self, old self)

  var has_given = false
  while @detours.way_back(name, window) is some(periods) {
    invariant identical(self, Schedule { ..old self, timetable: @timetable, detours: @detours })
    invariant @timetable.has_same_terms(old @timetable)
      and every item: Text { @keeps_hold(old self, item) }
    invariant (old self).has_periods_to_give_back(name, window) or identical(self, old self)

    if @plan_periods(name, periods) is some(planned)
        and not (is_next and @loses_last_opening(name, planned)) {
      @timetable = planned
      @detours.drop_latest(name)
      has_given = true
    } else {
      @detours.put_off(name, window)
    }
  }

  has_given
}

// Returns a timetable with these periods, in which the item's slot isn't put off if it's next.
fn Schedule.plan_periods(self, name: Str, periods: Map<Text, Ticks>) -> Timetable? {
  claim if result is some(planned) {
    @timetable.has_same_terms(planned) and planned.meets(@needs())
  }

  claim if result is some(planned) {
    every item: Text {
      @held_from(item) is none or planned.keeps_whole_hold(@timetable)
    }
  }

  if not @is_next_in_slot(name) { return @timetable.with_periods(periods, @needs()) }
  Promise { terms, slot } = @timetable.promises[name]
  planned = try @timetable.with_deadline(name, slot.start).with_periods(periods, @needs())
  planned.with_deadline(name, terms.deadline)
}

// Whether an item fits now, but a plan would leave it no unreserved time before its end.
fn Schedule.loses_last_opening(self, name: Str, planned: Timetable) -> Bool {
  length = @length(name) else panic("the item is listed")
  need = Need { length, window: @bookings.window(name).left_at(@timetable.now) }
  planned.room() < length <= @timetable.room()
    and openings.next_opening(planned.promises, need) is none
}

// A new period counts too, since giving the old one back may bring its slot forward.
fn Schedule.hurries_slots(self, planned: Timetable) -> Bool {
  planned.promises.any((name, promise) => {
    before = @timetable.promises[name].slot
    (promise.slot.start < before.start or promise.slot.period != before.period)
      and not @first_due.has(name)
  })
}

// Two ends can each need the slots where the other can't have them, and by turns they would bring
// those slots forward again and again. Returns false if this plan would do so once too often.
fn Schedule.may_hurry_slots(self, planned: Timetable) -> Bool {
  @hurried_at.size < max_times_hurried
    or @hurried_at.has(@timetable.now)
    or not @hurries_slots(planned)
}

// An end that cuts into a held opening gives it up, and one that brings an opening back into its
// item's window gets one held. If one is held that's too short for the item, the next will be.
fn Schedule.follow_end_in_shortage(edit self, name: Str, old_window: Window) {
  claim identical(self, Schedule { ..old self, timetable: @timetable })
  claim @timetable.now == old @timetable.now
  claim identical(@timetable.promises, old @timetable.promises)
  claim every other: Text { @keeps_hold(old self, other) }

  shortage = @timetable.shortage else return
  Need { length, window } = @need(name) else return
  if @bookings.upcoming.has(name) { return }
  if window.outlasts(old_window) {
    before = Need { length, window: old_window.left_at(@timetable.now) }
    is_held_short = shortage.held_from is not none and shortage.length < length
    if is_held_short or openings.next_opening(@timetable.promises, before) is none {
      @timetable.hold_firmly(@needs())
    }
  } else if shortage.held_from is some(start) and not shortage.is_firm {
    if not window.holds(start, shortage.length) {
      @timetable.cut_hold(@opening_to_hold(start), :sooner_end)
    }
  }
}

fn Schedule.is_next_in_slot(self, name: Str) -> Bool {
  @rotation.shares.has(name) and @peek() is some(turn) and turn.name == name and turn.is_reserved
}

// A turn is at risk if its item no longer fits, or if a slot has moved and let longer ones in.
fn is_turn_at_risk(length: Ticks, room: Int, old_room: Int) -> Bool {
  length > room or room > old_room
}

fn Schedule.is_next_on_arrival(self, name: Str) -> Bool {
  @bookings.upcoming.has(name)
    and @peek() is some(turn)
    and turn.name == name
    and not turn.is_reserved
}

// Returns a timetable that has this promise, and an opening for every item that has none.
fn Schedule.plan_promise(self, name: Str, terms: Terms) -> Timetable fails Refusal {
  claim if succeeds { result.meets(@needs()) }
  claim if succeeds {
    every item: Text {
      @held_from(item) is none or result.keeps_whole_hold(@timetable)
    }
  }

  claim if succeeds {
    result.now == @timetable.now and every item: Text {
      result.terms(item) == if item == name { some(terms) } else { @timetable.terms(item) }
    }
  }

  claim succeeds or fails :no_room or fails :crowds_out(_)

  needs = @needs()
  if @timetable.with_promise(name, terms, needs) is some(planned) { return planned }
  if needs.is_empty() { fail :no_room }
  regardless = @timetable.with_promise(name, terms, []) else fail :no_room
  held = (@timetable.shortage?.held_from).map(start => Window.at(start))
  crowded = (regardless.first_crowded_time(needs) else held) else terms.window
  fail :crowds_out(@item_in_the_way(name, terms, @suspects(crowded)))
}

// Rearranges the slots, if they leave no opening for this need.
fn Schedule.make_opening(edit self, need: Need) fails Refusal {
  claim if succeeds { @timetable.meets([need]) }
  claim @timetable.keeps_whole_hold(old @timetable)

  if @timetable.has_openings([need]) { return }
  @timetable = @timetable.with_openings(@needs() + [need]) else fail :too_long
}

fn Schedule.needs(self) -> List<Need> {
  claim every name: Text {
    if @need(name) is some(need) { result.has(need) }
  }

  claim every name: Text {
    @held_from(name) is none or (@need(name) is not none and not result.is_empty())
  }

  claim @timetable.meets(result)

  @names().filter_map(name => @need(name))
}

// The openings that an item needs, if it has no promise.
fn Schedule.need(self, name: Str) -> Need? {
  if @timetable.promises.has(name) { return none }
  Need { length: try @length(name), window: @bookings.window(name) }
}

// The items that could be in a promise's way, longest first. Those that overlap the window come
// before any other.
fn Schedule.suspects(self, window: Window) -> List<Suspect> {
  held_from = @timetable.shortage?.held_from
  var unpromised = @names().filter_map(name => {
    held = if held_from is some(start) { @held_length(name, start) } else { 0 }
    Suspect { name, need: try @need(name), held }
  })

  unpromised.sort_by(item => (not item.need.window.overlaps(window), -item.need.length))
  unpromised
}

fn Suspect.needs_all_of(self, other: Suspect) -> Bool {
  @need.length >= other.need.length
    and @held >= other.held
    and @need.window.from <= other.need.window.from
    and not other.need.window.outlasts(@need.window)
}

// Returns a suspect that makes the difference to a promise, which has a place without any of them,
// and none beside them all. Each try can be slow, so this makes few.
fn Schedule.item_in_the_way(self, name: Str, terms: Terms, suspects: [Suspect]) -> Text {
  var neediest = List<Suspect>()
  for item in suspects {
    if not neediest.any(other => other.needs_all_of(item)) { neediest.push(item) }
  }

  var placed = 0, refused = neediest.size
  while placed + 1 < refused {
    count = min(2 * placed + 1, (placed + refused) / 2)
    if @has_place_beside(neediest[..count], name, terms) { placed = count } else { refused = count }
  }

  // The first may be in the way too, along with that one, and it's the best to name if it will do.
  if placed > 0 and @has_place_beside(suspects[1..], name, terms) { return suspects[0].name }
  neediest[placed].name
}

// Whether a promise would have a place if every other item without one were removed.
fn Schedule.has_place_beside(self, kept: [Suspect], name: Str, terms: Terms) -> Bool {
  var trial = copy @timetable
  if trial.shortage?.held_from is not none {
    trial.cut_hold(kept.map(item => item.held).max() else 0, :removal)
  }

  trial.has_place_for(name, terms, kept.map(item => item.need))
}

pub fn Schedule.set_popularity(edit self, name: Str, popularity: Popularity) fails Refusal {
  if @rotation.shares.has(name) {
    @rotation.set_popularity(name, popularity)
  } else {
    edit item = @bookings.upcoming.get(name) else fail :unknown_name
    item.popularity = popularity
  }
}

pub fn Schedule.remove(edit self, name: Str) {
  claim every other: Text {
    other == name or (@keeps_item(old self, other) and @keeps_hold(old self, other))
  }

  claim @length(name) is none and @keeps_promises(old self)
  claim every other: Text { @keeps_first_due(old self, other) }

  claim every other: Text { @keeps_place(old self, other) }

  @timetable.remove(name)
  @rotation.remove(name)
  @bookings.remove(name)
  @first_due.swap_remove(name)
  @detours.remove(name)
  proof queue.nobody_overtakes(old @rotation.queue.waiting, name, @rotation.queue.waiting)
  if @timetable.shortage?.held_from is some(start) {
    @timetable.cut_hold(@opening_to_hold(start), :removal)
  }
}

fn Schedule.opening_to_hold(self, start: Int) -> Size {
  claim every name: Text {
    if @rotation.length(name) is some(length) and not @timetable.promises.has(name) {
      length <= result or not windows.is_inside(@bookings.window(name), start, length)
    }
  }

  var longest: Size = 0
  for name, _ in @rotation.shares { longest = max(longest, @held_length(name, start)) }
  longest
}

// An item that has shrunk may be long again when its opening comes, so it counts at its peak. Once
// the shortage is firm, its end may have moved by then too.
fn Schedule.held_length(self, name: Str, start: Int) -> Size {
  if @timetable.promises.has(name) { return 0 }
  share = @rotation.shares.get(name) else return 0
  is_firm = @timetable.shortage?.is_firm else false
  if is_firm or @bookings.window(name).holds(start, share.length) { share.peak_length } else { 0 }
}

pub fn Schedule.peek(self) -> Turn? {
  claim (result is none) == (@rotation.shares.is_empty() and @bookings.upcoming.is_empty())
    or not @is_up_to_date()
  claim if @is_up_to_date() and result is some(turn) { @allows(turn) }

  claim if @rotation.queue.waiting.first_where(name => @fits(name)) is some(first) {
    result is some(turn) and turn.name == first and turn.start == @timetable.now
  }

  // Nothing could have been sent whole before it.
  claim if @is_up_to_date() {
    every name: Text {
      if @length(name) is some(length) {
        result is some(turn)
          and turn.start < max(@bookings.window(name).from, @timetable.now) + length
      }
    }
  }

  now = @timetable.now
  if @rotation.pick(now, @timetable.room()) is some(name) {
    return Turn { name, start: now, length: @rotation.shares[name].length, is_reserved: false }
  }

  if @bookings.first_to_fit(Window { from: now, until: @timetable.first_start() }) is some(name) {
    start = @bookings.window(name).from
    return Turn { name, start, length: @bookings.upcoming[name].length, is_reserved: false }
  }

  name = try @timetable.first()
  slot = @timetable.promises[name].slot
  Turn { name, start: slot.start, length: slot.length, is_reserved: true }
}

// Takes the next turn. Also returns the items that have gone by its end.
pub fn Schedule.next(edit self) -> (Turn, List<Text>)? {
  proved require @is_up_to_date()
  claim @is_up_to_date() and identical(result?.0, (old self).peek())
  claim if result is none {
    every name: Text { @length(name) is none }
  }

  claim if result is some((_, gone)) {
    @only_loses(old self, gone)
  } else {
    identical(self, old self)
  }

  claim if result is some((turn, _)) { @has_sent(turn, old self) }
  claim if result is some((turn, gone)) and old @bookings.windows.is_empty() {
    gone.is_empty()
      and queue.keeps_order(old @rotation.queue.waiting, turn.name, @rotation.queue.waiting)
  }

  turn = try @peek()
  if turn.start == @timetable.now { return (turn, @send(turn)) }
  gone = @pause_until(turn.start)
  (turn, gone + @send(turn))
}

fn Schedule.send(edit self, turn: Turn) -> List<Text> {
  proved require @is_up_to_date() and @allows(turn) and turn.start == @timetable.now
  claim @is_up_to_date() and @only_loses(old self, result) and @has_sent(turn, old self)
  claim if old @bookings.windows.is_empty() {
    result.is_empty()
      and queue.keeps_order(old @rotation.queue.waiting, turn.name, @rotation.queue.waiting)
  }

  @use_channel(turn)
  @follow_windows(free_from: @timetable.now)
}

fn Schedule.use_channel(edit self, turn: Turn) {
  proved require @is_up_to_date() and @allows(turn) and turn.start == @timetable.now
  claim @has_sent(turn, old self) and identical(@bookings, old @bookings)
  claim every name: Text { @keeps_item(old self, name) }
  claim queue.keeps_order(old @rotation.queue.waiting, turn.name, @rotation.queue.waiting)

  if @timetable.has_awaited_room() { @timetable.extend_shortage(@needs()) }
  if @first_due.swap_remove(turn.name) is not none { @hurried_at.clear() }
  if turn.is_reserved {
    @rotation.count_slot(turn.name, turn.start, @timetable.promises[turn.name].slot.period)
    @timetable.use_slot(turn.name)
  } else {
    @rotation.count_turn(turn.name, turn.start, @timetable.room())
    @timetable.use_free_time(turn.length)
  }

  proof queue.nobody_overtakes(old @rotation.queue.waiting, turn.name, @rotation.queue.waiting)
}

// Moves the clock on without sending, and returns the items that have gone.
pub fn Schedule.idle_until(edit self, tick: Int) -> List<Text> fails Refusal {
  proved require @is_up_to_date()
  claim if succeeds {
    @is_up_to_date()
      and @has_only_followed_windows(old self, result)
      and @passes_no_opening(old self)
  }

  claim if fails { identical(self, old self) }
  claim every name: Text { @keeps_first_due(old self, name) }

  if tick <= @timetable.now { return [] }
  if @peek() is some(turn) and turn.start < tick { fail :past_next_start }
  @pause_until(tick)
}

fn Schedule.pause_until(edit self, tick: Int) -> List<Text> {
  proved require @timetable.now < tick and @timetable.fits(tick - @timetable.now)
  claim @timetable.now == tick and @is_up_to_date() and @has_only_followed_windows(old self, result)
  claim @passes_no_opening(old self)
  claim every name: Text { @keeps_first_due(old self, name) }
  claim every length: Ticks {
    if @timetable.fits(length) { (old @timetable).fits(length) }
  }

  claim every name: Text {
    if @fits(name) and (old @rotation).shares.has(name) { (old self).fits(name) }
  }

  free_from = @timetable.now
  if @timetable.has_awaited_room() { @timetable.extend_shortage(@needs()) }
  @timetable.idle_until(tick)
  @follow_windows(free_from)
}

// Adds the items whose windows have begun, and removes those that have too little left. As with a
// caller's changes, none takes effect before the channel is free.
fn Schedule.follow_windows(edit self, free_from: Int) -> List<Text> {
  claim @is_up_to_date() and @has_only_followed_windows(old self, result) and @keeps_room(old self)
  claim every name: Text { @keeps_first_due(old self, name) }

  var gone = List<Text>()
  while @bookings.next_to_arrive_or_leave(@rotation, @timetable.now) is some(name) {
    invariant @has_only_followed_windows(old self, gone) and @keeps_room(old self)
    invariant every item: Text { @keeps_first_due(old self, item) }

    spec before = self
    if @bookings.upcoming.has(name) {
      @admit(name, max(@bookings.window(name).from, free_from))
      prove @keeps_room(before)
    } else {
      prove @is_over_at(name, @timetable.now)
      @remove(name)
      gone.push(name)
      prove @keeps_room(before)
    }

    prove @keeps_room(old self)
    prove @only_loses(old self, gone)
    prove @keeps_promises(old self)
  }

  gone
}

fn Schedule.admit(edit self, name: Str, arrival: Int) {
  proved require @bookings.window(name).from <= @timetable.now
  claim every other: Text {
    @keeps_item(old self, other) and @keeps_place(old self, other)
  }

  item = @bookings.upcoming.swap_remove(name) else panic("the item is upcoming")
  @rotation.add(name, item.length, item.popularity, arrival)
  if item.kept_turn is not none { @rotation.start_waiting(name) }
  proof queue.nobody_overtakes(old @rotation.queue.waiting, name, @rotation.queue.waiting)
}

// The claims are written in terms of these definitions.

// Whether every item that should have arrived or left has done so.
pub spec fn Schedule.is_up_to_date(self) -> Bool {
  every name, _ in @bookings.windows { not @bookings.should_move(name, @rotation, @timetable.now) }
}

// Whether an item has arrived, and could start now and end before the next slot.
pub spec fn Schedule.fits(self, name: Text) -> Bool {
  @rotation.length(name) is some(length) and @timetable.fits(length)
}

// Whether an item has the same length, popularity and window.
pub spec fn Schedule.keeps_item(self, before: Schedule, name: Text) -> Bool {
  @length(name) == before.length(name)
    and @popularity(name) == before.popularity(name)
    and @bookings.windows.get(name) == before.bookings.windows.get(name)
}

// Whether an item is next in the unreserved time, and isn't just filling a scrap of it.
pub spec fn Schedule.is_due(self, name: Str) -> Bool {
  @peek() is some(turn)
    and turn.name == name
    and not turn.is_reserved
    and @rotation.shares.has(name)
    and not @rotation.has_had_share(name)
}

// Whether an item has only moved up the queue if it was next, is in it still if it was, and has
// joined it if its turn had come and it no longer fits.
pub spec fn Schedule.keeps_turn(self, before: Schedule, name: Text) -> Bool {
  (before.peek()?.name == name or @rotation.queue.waiting == before.rotation.queue.waiting)
    and (@rotation.queue.has(name)
      or not (before.rotation.queue.has(name) or (before.is_due(name) and not @fits(name))))
}

spec fn Schedule.is_new_window(self, name: Text, window: Window) -> Bool {
  window.from == @beginning(name)
    and @length(name) is some(length)
    and windows.is_inside(window, max(window.from, @timetable.now), length)
}

// Whether an item has this window, with the slots that were planned unless periods were given back.
spec fn Schedule.has_new_window(
  self,
  before: Schedule,
  name: Text,
  window: Window,
  planned: Timetable,
) -> Bool {
  @bookings.windows.get(name) == window
    and @differs_by_end(before, name)
    and (@is_up_to_date() or not before.is_up_to_date())
    and (every other: Text { other == name or @keeps_hold(before, other) })
    and (@timetable.keeps_slots(planned) or before.has_periods_to_give_back(name, window))
}

// Whether a schedule is as good as another for going back to, and has a window for an item.
pub spec fn Schedule.stands_for(self, other: Schedule, name: Text) -> Bool {
  @bookings.windows.has(name)
    and @differs_by_end(other, name)
    and (@is_up_to_date() or not other.is_up_to_date())
    and every item: Text { item == name or @keeps_hold(other, item) }
}

// Whether a timetable has room for an item's new window, and keeps every promise and held opening.
spec fn Schedule.is_plan_for_end(self, name: Text, window: Window, planned: Timetable) -> Bool {
  planned.now == @timetable.now
    and planned.meets(@needs())
    and (every item: Text {
      @held_from(item) is none or planned.keeps_whole_hold(@timetable)
    })
    and (every other: Text {
      other == name or planned.terms(other) == @timetable.terms(other)
    })
    and if @timetable.terms(name) is some(before) {
      planned.terms(name) is some(after)
        and after == Terms { ..before, window, deadline: after.deadline }
        and if @first_due.get(name) is some(due) {
          after.deadline <= due and windows.is_inside(window, after.deadline, after.length)
        } else {
          after.deadline == before.deadline
        }
    } else {
      planned.terms(name) is none
        and @length(name) is some(length)
        and planned.meets([Need { length, window }])
    }
}

// Whether two schedules have the same items, on the same terms, apart from when one of them ends.
pub spec fn Schedule.differs_by_end(self, other: Schedule, name: Text) -> Bool {
  @timetable.now == other.timetable.now
    and identical(@rotation.shares, other.rotation.shares)
    and identical(@first_due, other.first_due)
    and @rotation.queue.waiting.filter(item => item != name)
      == other.rotation.queue.waiting.filter(item => item != name)
    and (every item: Text {
      @length(item) == other.length(item) and @popularity(item) == other.popularity(item)
    })
    and (every item: Text {
      item == name
        or (@keeps_item(other, item) and @timetable.terms(item) == other.timetable.terms(item))
    })
    and @beginning(name) == other.beginning(name)
    and @timetable.terms(name)?.max_gap == other.timetable.terms(name)?.max_gap
    and (@first_due.has(name)
      or @timetable.terms(name)?.deadline == other.timetable.terms(name)?.deadline)
}

// Whether these items have gone for want of time, and the rest are as they were.
pub spec fn Schedule.only_loses(self, before: Schedule, gone: [Text]) -> Bool {
  every name: Text {
    if gone.has(name) {
      @length(name) is none and before.is_over_at(name, @timetable.now)
    } else {
      @keeps_item(before, name)
    }
  }
}

// Whether too little of an item's window is left at a tick to send it whole.
pub spec fn Schedule.is_over_at(self, name: Text, tick: Int) -> Bool {
  @length(name) is some(length)
    and @bookings.window(name).until is some(until)
    and until < tick + length
}

pub spec fn Schedule.keeps_promises(self, before: Schedule) -> Bool {
  every name: Text {
    @length(name) is none or @timetable.promises.get(name) == before.timetable.promises.get(name)
  }
}

// Whether a promised item that had never been sent has gone, or else is due as it was.
pub spec fn Schedule.keeps_first_due(self, before: Schedule, name: Text) -> Bool {
  @length(name) is none or @first_due.get(name) == before.first_due.get(name)
}

// Whether an item that was waiting has gone, or else is waiting still, and hasn't been overtaken.
pub spec fn Schedule.keeps_place(self, before: Schedule, name: Text) -> Bool {
  @length(name) is none or every other: Text {
    if queue.is_ahead(before.rotation.queue.waiting, name, other) {
      queue.is_ahead(@rotation.queue.waiting, name, other)
    }
  }
}

// Whether each opening is still to come, and still held if it was, unless there was room already.
pub spec fn Schedule.passes_no_opening(self, before: Schedule) -> Bool {
  (every name: Text { before.fits(name) or @keeps_hold(before, name) })
    and every start: Int, length: Ticks {
      if before.timetable.is_free(start, length) {
        before.timetable.fits(length) or @timetable.is_free(start, length)
      }
    }
}

// Whether a turn is for a whole item, within its window, and in its own slot or clear of them all.
pub spec fn Schedule.allows(self, turn: Turn) -> Bool {
  @length(turn.name) == turn.length
    and @timetable.now <= turn.start
    and windows.is_inside(@bookings.window(turn.name), turn.start, turn.length)
    and if turn.is_reserved {
      @timetable.is_first(turn.name)
        and @timetable.promises.get(turn.name)?.slot.start == turn.start
    } else {
      @timetable.fits(turn.start + turn.length - @timetable.now)
    }
}

pub spec fn Schedule.held_from(self, name: Text) -> Int? {
  if @timetable.promises.has(name) { return none }
  length = try @rotation.length(name)
  start = try @timetable.held_from(length)
  if windows.is_inside(@bookings.window(name), start, length) { start } else { none }
}

pub spec fn Schedule.keeps_hold(self, before: Schedule, name: Text) -> Bool {
  before.held_from(name) is none or @held_from(name) == before.held_from(name)
}

pub spec fn Schedule.keeps_rank(self, before: Schedule, name: Text) -> Bool {
  identical(@rotation.standing(name), before.rotation.standing(name))
}

// Whether the clock, the slots and the queue are as a turn should leave them.
pub spec fn Schedule.has_sent(self, turn: Turn, before: Schedule) -> Bool {
  @timetable.now == turn.start + turn.length
    and @passes_no_opening(before)
    and not @rotation.queue.has(turn.name)
    and not @first_due.has(turn.name)
    and (every name: Text { name == turn.name or @keeps_first_due(before, name) })
    and (every name: Text { name == turn.name or @keeps_place(before, name) })
    and every name: Text { @length(name) is none or @moves_slot_on(turn, before, name) }
}

// Whether an item's slot has moved on by one round if the turn was in it, and otherwise not at all.
pub spec fn Schedule.moves_slot_on(self, turn: Turn, before: Schedule, name: Text) -> Bool {
  if not turn.is_reserved or name != turn.name {
    return @timetable.promises.get(name) == before.timetable.promises.get(name)
  }

  before.timetable.promises.get(name) is some(used)
    and @timetable.promises.get(name) is some(next)
    and next.slot.start == turn.start + used.slot.period
    and next.slot.period == used.slot.period
    and next.terms.deadline == turn.start + used.terms.max_gap
    and next.terms.max_gap == used.terms.max_gap
}

// Whether the only changes to the items are that some have arrived, and these have gone.
pub spec fn Schedule.has_only_followed_windows(self, before: Schedule, gone: [Text]) -> Bool {
  @only_loses(before, gone)
    and @keeps_promises(before)
    and (every name: Text { @keeps_place(before, name) })
    and (every name in @rotation.queue.waiting {
      before.rotation.queue.has(name) or before.bookings.upcoming.has(name)
    })
    and (every name, _ in @bookings.upcoming { before.bookings.upcoming.has(name) })
    and (not before.bookings.windows.is_empty()
      or (gone.is_empty()
        and @bookings.windows.is_empty()
        and identical(@rotation.queue.waiting, before.rotation.queue.waiting)))
}

// Whether all the time that was free or held still is.
spec fn Schedule.keeps_room(self, before: Schedule) -> Bool {
  @timetable.now == before.timetable.now
    and (every name: Text { @keeps_hold(before, name) })
    and every start: Int, length: Ticks {
      if before.timetable.is_free(start, length) { @timetable.is_free(start, length) }
    }
}

pub proof fn what_a_turn_leaves(before: Schedule, turn: Turn, gone: [Text], after: Schedule) {
  require before.allows(turn), after.is_up_to_date()
  require after.only_loses(before, gone), after.has_sent(turn, before)
  claim every name: Text {
    if before.is_over_at(name, after.timetable.now) {
      gone.has(name) and after.length(name) is none
    } else {
      not gone.has(name)
        and after.keeps_item(before, name)
        and after.moves_slot_on(turn, before, name)
    }
  }

  claim every name, promise in before.timetable.promises {
    if promise.has_slot() and name != turn.name { after.timetable.now <= promise.slot.start }
  }
}
