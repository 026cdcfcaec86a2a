// Decides what is sent when, and which changes are accepted. It holds no content, so it's cheap to
// copy and run ahead.

import ./bookings { Bookings, Upcoming }
import ./openings { Need }
import ./rotation { Popularity, Rotation }
import ./slots { Ticks }
import ./timetable { Terms, Timetable }
import ./windows { Window }

pub type Refusal =
  | name_in_use
  | unknown_name
  // No slot was found that keeps this promise along with the others.
  | no_room
  // There's a slot, but it would leave the named item nowhere to fit, or take an opening that's
  // held for it.
  | crowds_out(Text)
  // The item has no promise, and doesn't fit between the reserved slots.
  | too_long
  // What's left of the item's window can't hold one whole transmission.
  | window_too_short
  // The clock can't be moved past the start of the next transmission.
  | past_next_start

pub Refusal is Shown {
  fn text(self) -> Text {
    match self {
      :name_in_use => "another item has that name"
      :unknown_name => "no item has that name"
      :no_room => "no slot was found that keeps the maximum gap"
      :crowds_out(name) => "the promise would leave no room for {name}"
      :too_long => "the item is too long to fit between the reserved slots"
      :window_too_short => "too little of the item's window is left to send it whole"
      :past_next_start => "the next transmission starts before that tick"
    }
  }
}

pub data Turn { name: Text, start: Int, length: Ticks, is_reserved: Bool }

// An item is in the rotation from when its window begins. One with a promise is in the timetable
// from when it's booked.
pub type Schedule {
  pub readonly timetable: Timetable,
  pub readonly rotation: Rotation,
  pub readonly bookings: Bookings,
}
  claim every name: Text {
    if @timetable.terms(name) is some(terms) {
      @bookings.length(@rotation, name) == terms.length and @bookings.window(name) == terms.window
    }
  }
  // An item without a slot has an opening that it fits, throughout its window.
  claim every name: Text {
    if @bookings.length(@rotation, name) is some(length) and not @timetable.promises.has(name) {
      @timetable.meets([Need { length, window: @bookings.window(name) }])
    }
  }

pub spec fn Schedule.held_from(self, name: Text) -> Int? {
  if @timetable.promises.has(name) { return none }
  length = try @rotation.length(name)
  start = try @timetable.held_from(length)
  if @bookings.window(name).holds(start, length) { start } else { none }
}

pub spec fn Schedule.keeps_hold(self, before: Schedule, name: Text) -> Bool {
  before.held_from(name) is none or @held_from(name) == before.held_from(name)
}

pub spec fn Schedule.keeps_rank(self, before: Schedule, name: Text) -> Bool {
  identical(@rotation.standing(name), before.rotation.standing(name))
}

pub fn Schedule.new() -> Schedule {
  Schedule { timetable: Timetable(), rotation: Rotation(), bookings: Bookings() }
}

pub fn Schedule.names(self) -> List<Text> { @rotation.shares.keys() + @bookings.upcoming.keys() }

pub fn Schedule.length(self, name: Str) -> Ticks? { @bookings.length(@rotation, name) }

pub fn Schedule.popularity(self, name: Str) -> Popularity? {
  @rotation.shares.get(name)?.popularity else @bookings.upcoming.get(name)?.popularity
}

pub fn Schedule.add(
  edit self,
  name: Str,
  length: Ticks,
  popularity: Popularity,
  max_gap: Ticks?,
  from: Int? = none,
  until: Int? = none,
) fails Refusal {
  if @length(name) is not none { fail :name_in_use }
  now = @timetable.now
  window = Window { from: from else now, until }.left_at(now)
  if not window.has_time_for(length, now) { fail :window_too_short }

  has_window = from is not none or until is not none
  booked = if has_window { window } else { windows.all_time }
  if max_gap is some(gap) {
    deadline = window.limit_start(window.from + gap, length)
    @timetable = @plan_promise(name, Terms { length, max_gap: gap, deadline, window: booked })
  } else {
    @make_opening(Need { length, window: booked })
  }

  if has_window { @bookings.add(name, window) }
  if window.from > now {
    @bookings.upcoming[name] = Upcoming { length, popularity }
  } else {
    @rotation.add(name, length, popularity, now)
  }
}

// Changes an item's length without losing its turn.
pub fn Schedule.resize(edit self, name: Str, length: Ticks) fails Refusal {
  claim @timetable.now == old @timetable.now
  claim @timetable.terms(name)?.max_gap == (old @timetable).terms(name)?.max_gap
  claim every other: Text { other == name or @keeps_hold(old self, other) }
  claim every item: Text { @keeps_rank(old self, item) }

  old_length = @length(name) else fail :unknown_name
  if length == old_length { return }
  window = @bookings.window(name)
  if not window.has_time_for(length, @timetable.now) { fail :window_too_short }

  old_room = @timetable.room()
  was_next = @is_next_on_arrival(name)
  if @timetable.promises.get(name) is some(promise) {
    if not @timetable.resize(name, length, @needs()) {
      // The slot has to move, and this deadline only lets it come sooner.
      terms = promise.terms_for(length)
      @timetable =
        @plan_promise(name, Terms { ..terms, deadline: min(terms.deadline, promise.slot.start) })
    }
  } else if length > old_length {
    @make_opening(Need { length, window })
  }

  if @bookings.upcoming.has(name) {
    @bookings.upcoming[name].length = length
    if was_next and not @is_next_on_arrival(name) { @bookings.upcoming[name].has_turn = true }
    return
  }

  // The turn is at risk if the item no longer fits, or if a slot has moved and let longer ones in.
  room = @timetable.room()
  if length > room or room > old_room { @rotation.keep_turn(name, @timetable.now, old_room) }
  @rotation.resize(name, length)
}

fn Schedule.is_next_on_arrival(self, name: Str) -> Bool {
  @bookings.upcoming.has(name)
    and @peek() is some(turn)
    and turn.name == name
    and not turn.is_reserved
}

// Returns a timetable that has this promise, and an opening for every item that has none.
fn Schedule.plan_promise(self, name: Str, terms: Terms) -> Timetable fails Refusal {
  claim if succeeds { result.meets(@needs()) }

  needs = @needs()
  if @timetable.with_promise(name, terms, needs) is some(planned) { return planned }
  if needs.is_empty() { fail :no_room }
  regardless = @timetable.with_promise(name, terms, []) else fail :no_room
  held = (@timetable.shortage?.held_from).map(start => Window.at(start))
  crowded = (regardless.first_crowded_time(needs) else held) else terms.window
  fail :crowds_out(@longest_unpromised(crowded))
}

// Rearranges the slots, if they leave no opening for this need.
fn Schedule.make_opening(edit self, need: Need) fails Refusal {
  claim if succeeds { @timetable.meets([need]) }

  if @timetable.has_openings([need]) { return }
  @timetable = @timetable.with_openings(@needs() + [need]) else fail :too_long
}

fn Schedule.needs(self) -> List<Need> { @names().filter_map(name => @need(name)) }

// The openings that an item needs, if it has no promise.
fn Schedule.need(self, name: Str) -> Need? {
  if @timetable.promises.has(name) { return none }
  Need { length: try @length(name), window: @bookings.window(name) }
}

// The longest item without a promise. Those that overlap the window come before any other.
fn Schedule.longest_unpromised(self, window: Window) -> Text {
  unpromised = @names().filter_map(name => (name, try @need(name)))
  longest = unpromised.max_by(((_, need)) => (need.window.overlaps(window), need.length))
  longest?.0 else panic("some item has no promise")
}

pub fn Schedule.set_popularity(edit self, name: Str, popularity: Popularity) fails Refusal {
  if @rotation.shares.has(name) {
    @rotation.set_popularity(name, popularity)
  } else {
    edit item = @bookings.upcoming.get(name) else fail :unknown_name
    item.popularity = popularity
  }
}

pub fn Schedule.remove(edit self, name: Str) {
  @timetable.remove(name)
  @rotation.remove(name)
  @bookings.remove(name)
  if @timetable.shortage?.held_from is some(start) {
    @timetable.limit_shortage(@opening_to_hold(start))
  }
}

// An item that has shrunk may be long again when its opening comes, so it counts at its peak.
fn Schedule.opening_to_hold(self, start: Int) -> Size {
  claim every name: Text {
    if @rotation.length(name) is some(length) and not @timetable.promises.has(name) {
      length <= result or not @bookings.window(name).holds(start, length)
    }
  }

  var longest: Size = 0
  for name, share in @rotation.shares {
    if not @timetable.promises.has(name) and @bookings.window(name).holds(start, share.length) {
      longest = max(longest, share.peak_length)
    }
  }

  longest
}

pub fn Schedule.peek(self) -> Turn? {
  claim (result is none) == (@rotation.shares.is_empty() and @bookings.upcoming.is_empty())

  now = @timetable.now
  room = @timetable.room()
  if @rotation.pick(now, room) is some(name) {
    return Turn { name, start: now, length: @rotation.shares[name].length, is_reserved: false }
  }

  if @bookings.first_to_fit(now, room) is some(name) {
    start = @bookings.window(name).from
    return Turn { name, start, length: @bookings.upcoming[name].length, is_reserved: false }
  }

  name = try @timetable.first()
  slot = @timetable.promises[name].slot
  Turn { name, start: slot.start, length: slot.length, is_reserved: true }
}

// Takes the next turn. Also returns the items that have gone by its end.
pub fn Schedule.next(edit self) -> (Turn, List<Text>)? {
  turn = try @peek()
  var gone = List<Text>()
  if turn.start > @timetable.now { @pause_until(turn.start, edit gone) }
  @send(turn)
  @follow_windows(free_from: @timetable.now, gone: edit gone)
  (turn, gone)
}

fn Schedule.send(edit self, turn: Turn) {
  if @timetable.has_awaited_room() { @timetable.extend_shortage(@needs()) }
  if turn.is_reserved {
    @rotation.count_slot(turn.name, turn.start)
    @timetable.use_slot(turn.name)
  } else {
    @rotation.count_turn(turn.name, turn.start, @timetable.room())
    @timetable.use_free_time(turn.length)
  }
}

// Moves the clock on without sending, and returns the items that have gone.
pub fn Schedule.idle_until(edit self, tick: Int) -> List<Text> fails Refusal {
  if tick <= @timetable.now { return [] }
  if @peek() is some(turn) and turn.start < tick { fail :past_next_start }
  var gone = List<Text>()
  @pause_until(tick, edit gone)
  gone
}

fn Schedule.pause_until(edit self, tick: Int, edit gone: List<Text>) {
  free_from = @timetable.now
  if @timetable.has_awaited_room() { @timetable.extend_shortage(@needs()) }
  @timetable.idle_until(tick)
  @follow_windows(free_from, edit gone)
}

// Adds the items whose windows have begun, and removes those that have too little left. As with a
// caller's changes, none takes effect before the channel is free.
fn Schedule.follow_windows(edit self, free_from: Int, edit gone: List<Text>) {
  while @bookings.next_to_arrive_or_leave(@rotation, @timetable.now) is some(name) {
    if @bookings.upcoming.has(name) {
      @admit(name, max(@bookings.window(name).from, free_from))
    } else {
      @remove(name)
      gone.push(name)
    }
  }
}

fn Schedule.admit(edit self, name: Str, arrival: Int) {
  item = @bookings.upcoming.swap_remove(name) else panic("the item is upcoming")
  @rotation.add(name, item.length, item.popularity, arrival)
  if item.has_turn { @rotation.start_waiting(name) }
}
