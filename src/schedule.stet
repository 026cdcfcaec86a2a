// Decides what is sent when, and which changes are accepted. It holds no content, so it's cheap to
// copy and run ahead.

part schedule/ends, schedule/held_openings, schedule/kept_turns
part schedule/sending, schedule/suspects, schedule/ways_back

import ./bookings { Bookings, Upcoming }
import ./openings { Need }
import ./queue
import ./rotation { Popularity, Rotation }
import ./slots { Ticks }
import ./timetable { Change, Request, Terms, Timetable }
import ./windows { Window }

pub type Refusal =
  | name_in_use
  | unknown_name
  // No slot was found that keeps this promise along with the others.
  | no_room
  // There's a slot, but it would leave the named item nowhere to fit, or take an opening that's
  // held for it.
  | crowds_out(Text)
  // The item has no promise, and doesn't fit between the reserved slots.
  | too_long
  // What's left of the item's window can't hold one whole transmission.
  | window_too_short
  // The clock can't be moved past the start of the next transmission.
  | past_next_start

pub Refusal is Shown {
  fn text(self) -> Text {
    match self {
      :name_in_use => "another item has that name"
      :unknown_name => "no item has that name"
      :no_room => "no slot was found that keeps the maximum gap"
      :crowds_out(name) => "the promise would leave no room for {name}"
      :too_long => "the item is too long to fit between the reserved slots"
      :window_too_short => "too little of the item's window is left to send it whole"
      :past_next_start => "the next transmission starts before that tick"
    }
  }
}

// An item is in the rotation from when its window begins. One with a promise is in the timetable
// from when it's booked.
pub type Schedule {
  pub readonly timetable: Timetable,
  pub readonly rotation: Rotation,
  pub readonly bookings: Bookings,
  // For each promised item that has never been sent, when its gap runs out. Its deadline is sooner
  // if its window ends first, but that end can change.
  pub readonly first_due: Map<Text, Int> = Map(),
  end_history: EndHistory = EndHistory {},
}
  claim every name: Text {
    if @timetable.terms(name) is some(terms) {
      @bookings.length(@rotation, name) == terms.length and @bookings.window(name) == terms.window
    }
  }
  // A promised item that has never been sent is owed a slot, within its gap and its window.
  claim every name, due in @first_due {
    @timetable.terms(name) is some(terms)
      and terms.deadline <= due
      and windows.is_inside(terms.window, terms.deadline, terms.length)
  }
  // An item without a slot has an opening that it fits, throughout its window.
  claim every name: Text {
    if @bookings.length(@rotation, name) is some(length) and not @timetable.promises.has(name) {
      @timetable.meets([Need { length, window: @bookings.window(name) }])
    }
  }
  claim every name, item in @bookings.upcoming {
    not @rotation.shares.has(name)
      and @bookings.windows.get(name) is some(window)
      and windows.is_inside(window, window.from, item.length)
  }
  claim every name, window in @bookings.windows {
    @bookings.upcoming.has(name) or (@rotation.shares.has(name) and window.from <= @timetable.now)
  }

pub fn Schedule.new() -> Schedule {
  Schedule { timetable: Timetable(), rotation: Rotation(), bookings: Bookings() }
}

pub fn Schedule.names(self) -> List<Text> { @rotation.shares.keys() + @bookings.upcoming.keys() }

pub fn Schedule.length(self, name: Str) -> Ticks? { @bookings.length(@rotation, name) }

pub fn Schedule.popularity(self, name: Str) -> Popularity? {
  @rotation.shares.get(name)?.popularity else @bookings.upcoming.get(name)?.popularity
}

pub fn Schedule.add(
  edit self,
  name: Str,
  length: Ticks,
  popularity: Popularity,
  max_gap: Ticks?,
  from: Int? = none,
  until: Int? = none,
) fails Refusal {
  claim if (old self).is_up_to_date() { @is_up_to_date() }
  claim every other: Text { other == name or @keeps_hold(old self, other) }

  if @length(name) is not none { fail :name_in_use }
  now = @timetable.now
  window = Window { from: from else now, until }.left_at(now)
  if not window.has_time_for(length, now) { fail :window_too_short }

  has_window = from is not none or until is not none
  booked = if has_window { window } else { windows.all_time }
  if max_gap is some(gap) {
    deadline = window.limit_start(window.from + gap, length)
    terms = Terms { length, max_gap: gap, deadline, window: booked }
    @timetable = @plan_slot(Request { name, terms, change: :new_promise })
    @first_due[name] = window.from + gap
  } else {
    @make_opening(Need { length, window: booked })
  }

  if has_window { @bookings.set_window(name, window) }
  if window.from > now {
    @bookings.upcoming[name] = Upcoming { length, popularity }
  } else {
    @rotation.add(name, length, popularity, now)
  }
}

// Changes an item's length without losing its turn.
pub fn Schedule.resize(edit self, name: Str, length: Ticks) fails Refusal {
  claim @timetable.now == old @timetable.now
  claim @timetable.terms(name)?.max_gap == (old @timetable).terms(name)?.max_gap
  claim every other: Text { other == name or @keeps_hold(old self, other) }
  claim every item: Text { @keeps_rank(old self, item) }
  claim if (old self).is_up_to_date() { @is_up_to_date() }
  claim if succeeds { @length(name) == length }
  claim every other: Text {
    other == name
      or (@keeps_item(old self, other) and @timetable.terms(other) == (old @timetable).terms(other))
  }

  claim @rotation.queue.only_adds(name, old @rotation.queue)
  claim if succeeds and (old self).is_due(name) and not @fits(name) { @rotation.queue.has(name) }
  claim (old self).is_due(name) or @rotation.queue.waiting == old @rotation.queue.waiting

  old_length = @length(name) else fail :unknown_name
  if length == old_length { return }
  window = @bookings.window(name)
  if not window.has_time_for(length, @timetable.now) { fail :window_too_short }

  before = @outlook(name)
  prove @is_due(name)
    == (before is :running(room)
      and @rotation.pick(@timetable.now, room) == name
      and not @rotation.has_had_share(name))

  if @timetable.promises.get(name) is some(promise) {
    if length > old_length {
      terms = promise.terms_for_longer(length)
      @timetable = @plan_slot(Request { name, terms, change: :longer_content })
    } else {
      @timetable.shorten(name, length)
    }
  } else if length > old_length {
    @make_opening(Need { length, window })
  }

  prove every other: Text {
    other == name or @timetable.terms(other) == (old @timetable).terms(other)
  }

  prove if @timetable.terms(name) is some(terms) {
    terms.length == length and terms.window == window
  }

  is_upcoming = before is not :running(_)
  if is_upcoming {
    @bookings.upcoming[name].length = length
    prove every other: Text {
      other == name or @bookings.length(@rotation, other) == (old self).length(other)
    }
  }

  before.keep_turn(name, length, @timetable, edit @rotation, edit @bookings)
  if not is_upcoming { @rotation.resize(name, length) }
}

// Returns a timetable that grants a request, and has an opening for every item without a promise.
fn Schedule.plan_slot(self, request: Request) -> Timetable fails Refusal {
  proved require @timetable.can_consider(request)
  claim if succeeds {
    result.has_granted(request, @timetable, []) and @keeps_openings_in(result)
  }

  claim succeeds or fails :no_room or fails :crowds_out(_)

  needs = @needs()
  if @timetable.granting(request, needs) is some(planned) { return planned }
  if needs.is_empty() { fail :no_room }
  regardless = @timetable.granting_afresh(request, []) else fail :no_room
  held = (@timetable.shortage?.held_from).map(start => Window.at(start))
  crowded = (regardless.first_crowded_time(needs) else held) else request.terms.window
  fail :crowds_out(@item_in_the_way(request, @suspects(crowded)))
}

// Rearranges the slots, if they leave no opening for this need.
fn Schedule.make_opening(edit self, need: Need) fails Refusal {
  claim if succeeds { @timetable.meets([need]) }
  claim @timetable.keeps_whole_hold(old @timetable)

  if @timetable.has_openings([need]) { return }
  @timetable = @timetable.with_openings(@needs() + [need]) else fail :too_long
}

fn Schedule.needs(self) -> List<Need> {
  claim every name: Text {
    if @need(name) is some(need) { result.has(need) }
  }

  claim every name: Text {
    @held_from(name) is none or (@need(name) is not none and not result.is_empty())
  }

  claim @timetable.meets(result)

  @names().filter_map(name => @need(name))
}

// The openings that an item needs, if it has no promise.
fn Schedule.need(self, name: Str) -> Need? {
  if @timetable.promises.has(name) { return none }
  Need { length: try @length(name), window: @bookings.window(name) }
}

pub fn Schedule.set_popularity(edit self, name: Str, popularity: Popularity) fails Refusal {
  if @rotation.shares.has(name) {
    @rotation.set_popularity(name, popularity)
  } else {
    edit item = @bookings.upcoming.get(name) else fail :unknown_name
    item.popularity = popularity
  }
}

pub fn Schedule.remove(edit self, name: Str) {
  claim every other: Text {
    other == name or (@keeps_item(old self, other) and @keeps_hold(old self, other))
  }

  claim @length(name) is none and @keeps_promises(old self)
  claim every other: Text { @keeps_first_due(old self, other) }

  claim every other: Text { @keeps_place(old self, other) }

  @timetable.remove(name)
  @rotation.remove(name)
  @bookings.remove(name)
  @first_due.swap_remove(name)
  @end_history.remove(name)
  proof queue.nobody_overtakes(old @rotation.queue.waiting, name, @rotation.queue.waiting)
  if @timetable.shortage?.held_from is some(start) {
    @timetable.cut_hold(@opening_to_hold(start), :removal)
  }
}

// The claims are written in terms of these definitions.

// Whether every item that should have arrived or left has done so.
pub spec fn Schedule.is_up_to_date(self) -> Bool {
  every name, _ in @bookings.windows { not @bookings.should_move(name, @rotation, @timetable.now) }
}

// Whether an item has arrived, and could start now and end before the next slot.
pub spec fn Schedule.fits(self, name: Text) -> Bool {
  @rotation.length(name) is some(length) and @timetable.fits(length)
}

// Whether an item has the same length, popularity and window.
pub spec fn Schedule.keeps_item(self, before: Schedule, name: Text) -> Bool {
  @length(name) == before.length(name)
    and @popularity(name) == before.popularity(name)
    and @bookings.windows.get(name) == before.bookings.windows.get(name)
}

pub spec fn Schedule.keeps_promises(self, before: Schedule) -> Bool {
  every name: Text {
    @length(name) is none or @timetable.promises.get(name) == before.timetable.promises.get(name)
  }
}

// Whether a promised item that had never been sent has gone, or else is due as it was.
pub spec fn Schedule.keeps_first_due(self, before: Schedule, name: Text) -> Bool {
  @length(name) is none or @first_due.get(name) == before.first_due.get(name)
}

// Whether an item that was waiting has gone, or else is waiting still, and hasn't been overtaken.
pub spec fn Schedule.keeps_place(self, before: Schedule, name: Text) -> Bool {
  @length(name) is none or every other: Text {
    if queue.is_ahead(before.rotation.queue.waiting, name, other) {
      queue.is_ahead(@rotation.queue.waiting, name, other)
    }
  }
}

pub spec fn Schedule.keeps_rank(self, before: Schedule, name: Text) -> Bool {
  identical(@rotation.standing(name), before.rotation.standing(name))
}

// Whether a plan leaves every item without a promise its openings, and any that's held for it.
spec fn Schedule.keeps_openings_in(self, planned: Timetable) -> Bool {
  planned.meets(@needs()) and every item: Text {
    @held_from(item) is none or planned.keeps_whole_hold(@timetable)
  }
}
