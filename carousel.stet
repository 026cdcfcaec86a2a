// Repeats items on one shared channel. An item with a maximum gap gets a regular slot, and the rest
// of the time is shared by the square root of popularity over length.
//
// The package reads no clock and sends nothing. Time is counted in ticks, of any unit that you
// choose, and starts at 0. Call `next` whenever the channel is free, and send what it returns.

pub module

import ./src/forecast
import ./src/openings
import ./src/queue
import ./src/rotation
import ./src/schedule { Turn, Undoable }
import ./src/slots
import ./src/timetable
import ./src/windows

// A length of time, from 1 to 2^56.
pub type Ticks = slots.Ticks

// How much an item is wanted beside the others, from 1 up.
pub type Popularity = rotation.Popularity

// Why a change wasn't made. A change that's refused leaves the carousel as it was.
pub type Refusal = schedule.Refusal

// An item's transmissions start at or after `from`, and end by `until` if there is one.
pub type Window = windows.Window

pub type Wait = forecast.Wait
pub type Waits = forecast.Waits
pub type TooFarAhead = forecast.TooFarAhead

// One sending of an item. No later change to the carousel affects it.
pub data Transmission<Content: Owned> {
  name: Text,
  content: Frozen<Content>,
  // The ticks to wait before starting. It's 0 unless nothing can be sent until then.
  pause: Int,
  start: Int,
  length: Ticks,
}

pub type Carousel<Content: Owned> { schedule: Undoable, contents: Map<Text, Frozen<Content>> }
  claim every name: Text {
    @contents.has(name) == (@schedule.current.length(name) is not none)
  }
  // After every call, each item has a promise, or else an opening that it fits throughout its
  // window.
  claim every name: Text {
    if @contents.has(name) { @next_slot(name) is not none or @has_opening(name) }
  }

pub fn Carousel.new() -> Carousel<Content> { Carousel { schedule: Undoable(), contents: Map() } }

// The tick at which the latest transmission or idle time ends. Changes take effect from then.
pub fn Carousel.now(self) -> Int { @schedule.current.timetable.now }

// The names of all the items, in no particular order.
pub fn Carousel.names(self) -> List<Text> {
  claim every name: Text { result.has(name) == (@length(name) is not none) }

  @contents.keys()
}

pub fn Carousel.content(self, name: Str) -> Frozen<Content>? { @contents.get(name) }

pub fn Carousel.length(self, name: Str) -> Ticks? { @schedule.current.length(name) }

pub fn Carousel.popularity(self, name: Str) -> Popularity? { @schedule.current.popularity(name) }

// The window that an item was booked for, if any. A `from` that was missing or past reads as the
// tick at which the item was added, or at which one that had no window was given an end.
pub fn Carousel.window(self, name: Str) -> Window? { @schedule.current.bookings.windows.get(name) }

// The gap that was promised for an item, if any.
pub fn Carousel.max_gap(self, name: Str) -> Ticks? {
  @schedule.current.timetable.promises.get(name)?.terms.max_gap
}

// How often a promised item's slot comes round, which is its maximum gap rounded down.
pub fn Carousel.period(self, name: Str) -> Ticks? {
  claim if @max_gap(name) is some(gap) {
    result is some(period) and period <= gap < 2 * period
  } else {
    result is none
  }

  @schedule.current.timetable.promises.get(name)?.slot.period
}

// Adds an item. It's only sent between `from`, or now if that's missing or past, and `until`. Once
// too little of that window is left to send it whole, it's gone.
//
// With a `max_gap`, it starts within that many ticks of the window's beginning, and then of each of
// its starts, until a transmission one whole gap later would end past the window.
pub fn Carousel.add(
  edit self,
  name: Str,
  take content: Content,
  length: Ticks,
  popularity: Popularity = 1,
  max_gap: Ticks? = none,
  from: Int? = none,
  until: Int? = none,
) fails Refusal {
  claim if fails { identical(self, old self) }
  claim if succeeds { @length(name) == length and @has_content(name, old content) }
  claim if succeeds {
    @popularity(name) == popularity and @max_gap(name) == max_gap
  }

  spec booked = Window { from: max(from else (old self).now(), (old self).now()), until }
  claim if succeeds {
    @window(name) == if from is none and until is none { none } else { some(booked) }
  }

  claim if succeeds and max_gap is some(gap) {
    @deadline(name) is some(deadline)
      and deadline <= booked.from + gap
      and windows.is_inside(booked, deadline, length)
  }

  claim if succeeds and max_gap is some(gap) { @first_due(name) == booked.from + gap }
  claim @waiting() == (old self).waiting()
  claim @now() == (old self).now()
  claim every other: Text { other == name or @is_alike(old self, other) }
  claim every other: Text { other == name or @keeps_hold(old self, other) }

  // A refusal gives a reason that applies.
  claim (fails :name_in_use) == ((old self).length(name) is not none)
  claim (fails :window_too_short)
    == ((old self).length(name) is none and not windows.is_inside(booked, booked.from, length))
  claim if max_gap is none {
    succeeds or fails :name_in_use or fails :window_too_short or fails :too_long
  }

  claim never fails :past_next_start
  claim if max_gap is not none { not fails :too_long and not fails :unknown_name }

  @schedule.change(current => current.add(name, length, popularity, max_gap, from, until))
  @contents[name] = Frozen.of(content)
}

// Gives an item new content, which is sent from its next turn on. The item keeps its promise and
// its place among the others. If it grows out of its slot, the slot may come sooner but never
// later. If its turn has come and it no longer fits, it starts as soon as there's room.
pub fn Carousel.replace(edit self, name: Str, take content: Content, length: Ticks) fails Refusal {
  claim if fails { identical(self, old self) }
  claim if succeeds { @length(name) == length and @has_content(name, old content) }
  claim @now() == (old self).now()
  claim @popularity(name) == (old self).popularity(name)
  claim @max_gap(name) == (old self).max_gap(name)
  claim @window(name) == (old self).window(name)
  claim @first_due(name) == (old self).first_due(name)
  claim every other: Text { other == name or @is_alike(old self, other) }
  claim every other: Text { other == name or @keeps_hold(old self, other) }

  // Content of the same length is always accepted, and no item's turn changes.
  claim if (old self).length(name) == length {
    succeeds and identical(@schedule.current, old @schedule.current)
  }

  // Shorter content is always accepted too, and no slot moves.
  claim if (old self).length(name) is some(before) and length <= before {
    succeeds and every item: Text { @next_slot(item) == (old self).next_slot(item) }
  }

  // Whatever the length, no item moves up or down in the ranking for unreserved time.
  claim every item: Text { @keeps_rank(old self, item) }

  // Whatever the length, the item's slot isn't put off.
  claim if (old self).next_slot(name) is some(before) {
    @next_slot(name) is some(after) and after <= before
  }

  claim if (old self).deadline(name) is some(before) {
    @deadline(name) is some(after) and after <= before
  }

  // Nor is it pushed out of the window, now or by a later change.
  claim if (old self).has_slot(name) { @has_slot(name) }
  claim if (old self).is_owed(name) { @is_owed(name) }

  // An item whose turn has come waits if it no longer fits, and no waiting item loses its place.
  claim @waiting() == (old self).waiting() or @waiting() == (old self).waiting() + [name]
  claim if succeeds and (old self).is_due(name) and not @fits(name) { @waiting().has(name) }
  claim if not (old self).is_due(name) { @waiting() == (old self).waiting() }

  // A refusal gives a reason that applies.
  claim (fails :unknown_name) == ((old self).length(name) is none)
  claim (fails :window_too_short)
    == ((old self).window(name) is some(window) and not window.has_time_for(length, @now()))
  claim if @max_gap(name) is none {
    succeeds or fails :unknown_name or fails :window_too_short or fails :too_long
  }

  claim never fails :past_next_start
  claim if @max_gap(name) is not none { not fails :too_long and not fails :name_in_use }

  @schedule.change(current => current.resize(name, length))
  @contents[name] = Frozen.of(content)
}

// Changes when an item ends. With none, it runs until it's removed. It keeps its turn, what it has
// earned of its share, and its promise, whose gap still counts from its latest start. Like a new
// booking, an end is refused if there's no room for it.
pub fn Carousel.set_until(edit self, name: Str, until: Int?) fails Refusal {
  claim if fails { identical(self, old self) }
  claim @now() == (old self).now()
  claim every other: Text { other == name or @is_alike(old self, other) }
  claim every other: Text { other == name or @keeps_hold(old self, other) }

  // The end that the item already has changes nothing, and any other can be read back.
  spec is_same = until == (old self).window(name)?.until
  spec wanted = Window { from: (old self).window(name)?.from else (old self).now(), until }
  claim if is_same { identical(self, old self) } else if succeeds { @window(name) == wanted }

  // The item is otherwise as it was.
  claim identical(@content(name), (old self).content(name))
  claim @length(name) == (old self).length(name) and @max_gap(name) == (old self).max_gap(name)
  claim @popularity(name) == (old self).popularity(name)

  // No item gains or loses any of what it has earned, or its place in the queue.
  claim identical(@schedule.current.rotation.shares, old @schedule.current.rotation.shares)
  claim @waiting().filter(other => other != name)
    == (old self).waiting().filter(other => other != name)

  // Only the item that's next can move up, and it waits if its turn has come and it no longer fits.
  spec is_undone = (old @schedule).is_put_back(name, until)
  claim is_undone
    or (old @schedule.current).peek()?.name == name
    or @waiting() == (old self).waiting()
  claim if (old self).waiting().has(name) { is_undone or @waiting().has(name) }
  claim if succeeds and (old self).is_due(name) and not @fits(name) {
    is_undone or @waiting().has(name)
  }

  // The gap isn't counted afresh.
  claim @first_due(name) == (old self).first_due(name)
  claim if (old self).deadline(name) is some(before) {
    @deadline(name) is some(after) and after <= (@first_due(name) else before)
  }

  // A refusal gives a reason that applies.
  claim (fails :unknown_name) == ((old self).length(name) is none)
  claim (fails :window_too_short)
    == ((old self).length(name) is some(length)
      and until is some(end)
      and end < (old self).earliest_start(name) + length)
  claim if @max_gap(name) is none {
    succeeds or fails :unknown_name or fails :window_too_short or fails :too_long
  }

  claim never fails :past_next_start
  claim if @max_gap(name) is not none { not fails :too_long and not fails :name_in_use }

  // A sooner end needs no room, unless a promised item is yet to be sent. It only moves slots to
  // take back what an earlier end did.
  spec is_sooner = until is some(end) and end <= ((old self).window(name)?.until else end)
  claim if is_sooner and (old self).first_due(name) is none {
    succeeds or fails :unknown_name or fails :window_too_short
  }

  spec takes_back = is_undone or (old @schedule.current).has_periods_to_give_back(name, wanted)
  claim if is_sooner and (old self).first_due(name) is none and not takes_back {
    every item: Text { @keeps_slots(old self, item) }
  }

  @schedule.set_until(name, until)
}

// Follows a change in demand. It's only refused if there's no such item.
pub fn Carousel.set_popularity(edit self, name: Str, popularity: Popularity) fails Refusal {
  claim fails == ((old self).length(name) is none)
  claim if fails { identical(self, old self) } else { @popularity(name) == popularity }
  claim @now() == (old self).now()
  claim @waiting() == (old self).waiting()
  claim @is_alike_but_for_popularity(old self, name)
  claim every other: Text { other == name or @is_alike(old self, other) }
  claim every item: Text { @keeps_hold(old self, item) and @keeps_slots(old self, item) }

  @schedule.change(current => current.set_popularity(name, popularity))
}

// Removes an item and its promise. Returns false if there's no such item.
pub fn Carousel.remove(edit self, name: Str) -> Bool {
  claim result == ((old self).length(name) is not none)
  claim @length(name) is none
  claim @waiting() == (old self).waiting().filter(other => other != name)
  claim @now() == (old self).now()
  claim every other: Text { other == name or @is_alike(old self, other) }
  claim every other: Text { other == name or @keeps_hold(old self, other) }
  claim every other: Text { other == name or @keeps_slots(old self, other) }

  @schedule.change(current => current.remove(name))
  @contents.swap_remove(name) is not none
}

// Returns what `next` would, without moving on.
pub fn Carousel.peek(self) -> Transmission<Content>? {
  transmission(@contents, try @schedule.current.peek(), @now())
}

// Returns the next transmission, and moves the clock to its end. If the carousel is empty, it
// returns none and the clock stands still.
pub fn Carousel.next(edit self) -> Transmission<Content>? {
  claim (result is none) == old @contents.is_empty()
  claim identical(result, (old self).peek())
  claim every name: Text { @has_only_aged(old self, name) }
  claim (old self).has_windows() or identical(@contents, old @contents)

  // No item is sent outside its window, even in part.
  claim if result is some(sent) and (old self).window(sent.name) is some(window) {
    window.from <= sent.start
      and if window.until is some(until) { sent.start + sent.length <= until } else { true }
  }

  // The item is sent whole, and after the one before it has ended.
  claim if result is some(sent) {
    (old self).length(sent.name) == sent.length
      and identical((old self).content(sent.name), some(sent.content))
      and sent.pause >= 0
      and sent.start == (old self).now() + sent.pause
      and @now() == sent.start + sent.length
  } else {
    @now() == (old self).now()
  }

  // The channel only pauses when no item fits.
  claim if result is some(sent) {
    every name: Text {
      if (old self).length(name) is some(length) {
        sent.start < (old self).earliest_start(name) + length
      }
    }
  }

  // A deadline is only extended by sending its item, and then by no more than the gap.
  claim every name: Text {
    @length(name) is none
      or @deadline(name) == (old self).deadline(name)
      or (result is some(sent)
        and sent.name == name
        and @max_gap(name) is some(gap)
        and @deadline(name) is some(deadline)
        and deadline == sent.start + gap)
  }

  claim every name: Text {
    @length(name) is none
      or @first_due(name) == if result?.name == name { none } else { (old self).first_due(name) }
  }

  // No other item runs into a slot.
  claim every name: Text {
    if (old self).has_slot(name) and (old self).next_slot(name) is some(slot) {
      result?.name == name or @now() <= slot
    }
  }

  // Nor does a promised item start later than its slot.
  claim if result is some(sent) and (old self).has_slot(sent.name) {
    (old self).next_slot(sent.name) is some(slot) and sent.start <= slot
  }

  // A slot stays where it is until its item is sent in it, and then comes again one period later.
  claim every name: Text {
    if (old self).next_slot(name) is some(slot) and @period(name) is some(period) {
      is_used = result is some(sent) and sent.name == name and sent.start == slot
      @next_slot(name) is some(after) and after == if is_used { slot + period } else { slot }
    }
  }

  // The clock never passes an item's opening without a moment at which that item could start.
  claim every name: Text, start: Int {
    if (old self).has_room_at(name, start) { (old self).fits(name) or @has_room_at(name, start) }
  }

  claim every name: Text { (old self).fits(name) or @keeps_hold(old self, name) }

  // The first waiting item that fits starts at once, and the rest keep their places.
  claim if (old self).waiting().first_where(name => (old self).fits(name)) is some(first) {
    result is some(sent) and sent.name == first and sent.pause == 0
  }

  claim if result is some(sent) { not @waiting().has(sent.name) }
  claim if result is some(sent) {
    every name in (old self).waiting() { name == sent.name or @keeps_place(old self, name) }
  }

  claim if result is some(sent) and not (old self).has_windows() {
    queue.keeps_order((old self).waiting(), sent.name, @waiting())
  }

  free_from = @now()
  (turn, gone) = try @schedule.change(current => current.next())

  // Without this step, the claims take a long search through the schedule's code.
  proof schedule.what_a_turn_leaves(old @schedule.current, turn, gone, @schedule.current)

  sent = transmission(@contents, turn, free_from)
  drop_contents(edit @contents, gone)
  sent
}

// Moves the clock on without sending, so that an item which is added during a long pause can start
// at once. It can go as far as the next transmission's start, and a tick that has passed is
// ignored.
pub fn Carousel.idle_until(edit self, tick: Int) fails Refusal {
  claim fails == ((old self).peek() is some(due) and due.start < tick)
  claim succeeds or fails :past_next_start
  claim if fails or tick <= (old self).now() { identical(self, old self) } else { @now() == tick }
  claim every name: Text {
    if (old self).has_slot(name) { @has_slot(name) }
  }

  claim every name: Text {
    @has_only_aged(old self, name) and @keeps_place(old self, name)
  }

  claim every name: Text {
    @length(name) is none or (@is_alike(old self, name) and @keeps_slots(old self, name))
  }

  claim every name: Text { (old self).fits(name) or @keeps_hold(old self, name) }

  if tick <= @now() { return }
  gone = @schedule.change(current => current.idle_until(tick))
  drop_contents(edit @contents, gone)
}

// Returns the waits of those who tune in during the next `horizon` ticks, if nothing is changed.
// It rehearses each transmission until all of them are served, and gives up after `max_turns`.
pub fn Carousel.expected_waits(self, horizon: Ticks, max_turns: Size = 10_000_000) -> Waits
    fails TooFarAhead {
  forecast.waits(@schedule.current, horizon, max_turns)
}

fn transmission<Content: Owned>(
  contents: Map<Text, Frozen<Content>>,
  take turn: Turn,
  free_from: Int,
) -> Transmission<Content> {
  Turn { name, start, length, .. } = take turn
  Transmission { content: contents[name], name, pause: start - free_from, start, length }
}

fn drop_contents<Content: Owned>(edit contents: Map<Text, Frozen<Content>>, gone: [Text]) {
  claim every name: Text {
    if gone.has(name) {
      not contents.has(name)
    } else {
      identical(contents.get(name), (old contents).get(name))
    }
  }

  claim if gone.is_empty() { identical(contents, old contents) }

  for name in gone { contents.swap_remove(name) }
}

// The claims are written in terms of these definitions.

pub spec fn Carousel.has_content(self, name: Str, content: Content) -> Bool {
  @contents.get(name) is some(kept) and identical(kept.value, content)
}

// Whether an item has the same content, length, window, promise and popularity in both carousels.
pub spec fn Carousel.is_alike(self, other: Carousel<Content>, name: Text) -> Bool {
  @is_alike_but_for_popularity(other, name) and @popularity(name) == other.popularity(name)
}

pub spec fn Carousel.is_alike_but_for_popularity(
  self,
  other: Carousel<Content>,
  name: Text,
) -> Bool {
  identical(@contents.get(name), other.contents.get(name))
    and @length(name) == other.length(name)
    and @window(name) == other.window(name)
    and @schedule.current.timetable.terms(name) == other.schedule.current.timetable.terms(name)
    and @first_due(name) == other.first_due(name)
}

// Whether an item has gone if the clock leaves too little of its window, and is otherwise the same.
pub spec fn Carousel.has_only_aged(self, before: Carousel<Content>, name: Text) -> Bool {
  if before.schedule.current.is_over_at(name, @now()) { return @length(name) is none }
  identical(@contents.get(name), before.contents.get(name))
    and @schedule.current.keeps_item(before.schedule.current, name)
    and @max_gap(name) == before.max_gap(name)
    and @period(name) == before.period(name)
}

pub spec fn Carousel.has_windows(self) -> Bool { not @schedule.current.bookings.windows.is_empty() }

// The beginning of what's left of an item's window.
pub spec fn Carousel.earliest_start(self, name: Str) -> Int {
  if @window(name) is some(window) { max(window.from, @now()) } else { @now() }
}

// Whether a promised item's next slot is within its window, and so will be used.
pub spec fn Carousel.has_slot(self, name: Str) -> Bool {
  @schedule.current.timetable.promises.get(name) is some(promise) and promise.has_slot()
}

// Whether that would be so wherever the slot was moved to.
pub spec fn Carousel.is_owed(self, name: Str) -> Bool {
  @schedule.current.timetable.terms(name) is some(terms)
    and windows.is_inside(terms.window, terms.deadline, terms.length)
}

// When a promised item's next slot starts.
pub spec fn Carousel.next_slot(self, name: Str) -> Int? {
  @schedule.current.timetable.promises.get(name)?.slot.start
}

pub spec fn Carousel.keeps_slots(self, before: Carousel<Content>, name: Text) -> Bool {
  @next_slot(name) == before.next_slot(name) and @period(name) == before.period(name)
}

// The latest that a promised item's next slot may be moved to.
pub spec fn Carousel.deadline(self, name: Str) -> Int? {
  @schedule.current.timetable.promises.get(name)?.terms.deadline
}

// When the gap of a promised item runs out, if it has never been sent.
pub spec fn Carousel.first_due(self, name: Str) -> Int? { @schedule.current.first_due.get(name) }

// The items that are waiting for room, with the one that has waited longest first.
pub spec fn Carousel.waiting(self) -> [Text] { @schedule.current.rotation.queue.waiting }

// Whether an item that was waiting has gone, or else is waiting still, and hasn't been overtaken.
pub spec fn Carousel.keeps_place(self, before: Carousel<Content>, name: Text) -> Bool {
  @schedule.current.keeps_place(before.schedule.current, name)
}

// Whether an item could start now, and end before the next slot.
pub spec fn Carousel.fits(self, name: Text) -> Bool { @schedule.current.fits(name) }

// Whether unreserved time that's long enough for an item comes round again and again.
pub spec fn Carousel.has_opening(self, name: Str) -> Bool {
  @length(name) is some(length) and @schedule.current.timetable.meets([
    openings.Need { length, window: @schedule.current.bookings.window(name) },
  ])
}

// Whether an item whose window has begun could start at a tick that's still to come, and meet no
// slot.
pub spec fn Carousel.has_room_at(self, name: Str, start: Int) -> Bool {
  @length(name) is some(length)
    and @earliest_start(name) == @now()
    and @schedule.current.timetable.is_free(start, length)
    and not @schedule.current.is_over_at(name, start)
}

// Whether an item could start at any of the next `ticks` as far as its window goes, and would be
// over before any other promise began.
pub spec fn Carousel.is_settled(self, name: Str, ticks: Ticks) -> Bool {
  @length(name) is some(length)
    and @earliest_start(name) == @now()
    and not @schedule.current.is_over_at(name, @now() + ticks)
    and every _, promise in @schedule.current.timetable.promises {
      not @now() < promise.terms.window.from < @now() + ticks + length
    }
}

// When the opening starts that's held for an item, if there is one. One that a new end has just got
// held doesn't count while that end can be put straight back.
pub spec fn Carousel.held_from(self, name: Text) -> Int? { @schedule.held_from(name) }

// Whether an opening that was held for an item still is.
pub spec fn Carousel.keeps_hold(self, before: Carousel<Content>, name: Text) -> Bool {
  before.held_from(name) is none or @held_from(name) == before.held_from(name)
}

pub spec fn Carousel.keeps_rank(self, before: Carousel<Content>, name: Text) -> Bool {
  @schedule.current.keeps_rank(before.schedule.current, name)
}

// Whether an item is next in the unreserved time, and isn't just filling a scrap of it.
pub spec fn Carousel.is_due(self, name: Str) -> Bool { @schedule.current.is_due(name) }

// An item without a promise has room within the longest period of those that have one.
pub proof fn room_comes_soon<Content: Owned>(board: Carousel<Content>, name: Str, limit: Ticks) {
  require board.length(name) is not none, board.max_gap(name) is none, board.is_settled(name, limit)
  require every other: Text {
    if board.period(other) is some(period) { period <= limit }
  }

  claim any start in board.now()..board.now() + limit { board.has_room_at(name, start) }

  if board.length(name) is some(length) {
    timetable.opening_comes_soon(board.schedule.current.timetable, length, limit)
  }
}
