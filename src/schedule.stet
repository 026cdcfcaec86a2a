// Decides what is sent when, and which changes are accepted. It holds no content, so it's cheap to
// copy and run ahead.

import ./openings { Need }
import ./rotation { Popularity, Rotation }
import ./slots { Ticks }
import ./timetable { Terms, Timetable }

pub type Refusal =
  | name_in_use
  | unknown_name
  // No slot was found that keeps this promise along with the others.
  | no_room
  // There's a slot, but it would leave the named item nowhere to fit, or take an opening that's
  // held for it.
  | crowds_out(Text)
  // The item has no promise, and doesn't fit between the reserved slots.
  | too_long
  // The clock can't be moved past the start of the next transmission.
  | past_next_start

pub Refusal is Shown {
  fn text(self) -> Text {
    match self {
      :name_in_use => "another item has that name"
      :unknown_name => "no item has that name"
      :no_room => "no slot was found that keeps the maximum gap"
      :crowds_out(name) => "the promise would leave no room for {name}"
      :too_long => "the item is too long to fit between the reserved slots"
      :past_next_start => "the next transmission starts before that tick"
    }
  }
}

pub data Turn { name: Text, start: Int, length: Ticks, is_reserved: Bool }

// Every item is in the rotation, and those with a promise are in the timetable too.
pub type Schedule { pub readonly timetable: Timetable, pub readonly rotation: Rotation }
  claim every name: Text {
    if @timetable.terms(name) is some(terms) { @rotation.length(name) == terms.length }
  }
  // An item without a slot always has an opening that it fits.
  claim every name: Text {
    if @rotation.length(name) is some(length) and not @timetable.promises.has(name) {
      @timetable.meets([Need { length }])
    }
  }

pub spec fn Schedule.held_from(self, name: Text) -> Int? {
  if @timetable.promises.has(name) { return none }
  @timetable.held_from(try @rotation.length(name))
}

pub spec fn Schedule.keeps_hold(self, before: Schedule, name: Text) -> Bool {
  before.held_from(name) is none or @held_from(name) == before.held_from(name)
}

pub spec fn Schedule.keeps_rank(self, before: Schedule, name: Text) -> Bool {
  identical(@rotation.standing(name), before.rotation.standing(name))
}

pub fn Schedule.new() -> Schedule { Schedule { timetable: Timetable(), rotation: Rotation() } }

pub fn Schedule.add(edit self, name: Str, length: Ticks, popularity: Popularity, max_gap: Ticks?)
    fails Refusal {
  if @rotation.shares.has(name) { fail :name_in_use }
  if max_gap is some(gap) {
    @timetable = @plan_promise(name, Terms { length, max_gap: gap, deadline: @timetable.now + gap })
  } else {
    @make_opening(length)
  }

  @rotation.add(name, length, popularity, @timetable.now)
}

// Changes an item's length without losing its turn.
pub fn Schedule.resize(edit self, name: Str, length: Ticks) fails Refusal {
  claim @timetable.now == old @timetable.now
  claim @timetable.terms(name)?.max_gap == (old @timetable).terms(name)?.max_gap
  claim every other: Text { other == name or @keeps_hold(old self, other) }
  claim every item: Text { @keeps_rank(old self, item) }

  share = @rotation.shares.get(name) else fail :unknown_name
  if length == share.length { return }
  old_room = @timetable.room()
  if @timetable.promises.get(name) is some(promise) {
    if not @timetable.resize(name, length, @needs()) {
      // The slot has to move, and this deadline only lets it come sooner.
      terms = Terms { ..promise.terms, length, deadline: promise.slot.start }
      @timetable = @plan_promise(name, terms)
    }
  } else if length > share.length {
    @make_opening(length)
  }

  // The turn is at risk if the item no longer fits, or if a slot has moved and let longer ones in.
  room = @timetable.room()
  if length > room or room > old_room { @rotation.keep_turn(name, @timetable.now, old_room) }
  @rotation.resize(name, length)
}

// Returns a timetable that has this promise, and an opening for every item that has none.
fn Schedule.plan_promise(self, name: Str, terms: Terms) -> Timetable fails Refusal {
  claim if succeeds { result.meets(@needs()) }

  if @timetable.with_promise(name, terms, @needs()) is some(planned) { return planned }
  if @longest_unpromised() is some(item) and @timetable.with_promise(name, terms, []) is not none {
    fail :crowds_out(item)
  }

  fail :no_room
}

// Rearranges the slots, if they leave no opening for an item of this length.
fn Schedule.make_opening(edit self, length: Ticks) fails Refusal {
  claim if succeeds { @timetable.meets([Need { length }]) }

  need = Need { length }
  if @timetable.has_openings([need]) { return }
  @timetable = @timetable.with_openings(@needs() + [need]) else fail :too_long
}

fn Schedule.needs(self) -> List<Need> {
  name = @longest_unpromised() else return []
  [Need { length: @rotation.shares[name].length }]
}

fn Schedule.longest_unpromised(self) -> Text? {
  unpromised = @rotation.shares.keys().filter(name => not @timetable.promises.has(name))
  unpromised.max_by(name => @rotation.shares[name].length)
}

pub fn Schedule.set_popularity(edit self, name: Str, popularity: Popularity) fails Refusal {
  if not @rotation.shares.has(name) { fail :unknown_name }
  @rotation.set_popularity(name, popularity)
}

pub fn Schedule.remove(edit self, name: Str) {
  @timetable.remove(name)
  @rotation.remove(name)
  if @timetable.shortage?.held_from is not none { @timetable.limit_shortage(@opening_to_hold()) }
}

// An item that has shrunk may be long again when its opening comes, so it counts at its peak.
fn Schedule.opening_to_hold(self) -> Size {
  claim every name: Text {
    if @rotation.length(name) is some(length) and not @timetable.promises.has(name) {
      length <= result
    }
  }

  var longest: Size = 0
  for name, share in @rotation.shares {
    if not @timetable.promises.has(name) { longest = max(longest, share.peak_length) }
  }

  longest
}

pub fn Schedule.peek(self) -> Turn? {
  claim (result is none) == @rotation.shares.is_empty()

  now = @timetable.now
  if @rotation.pick(now, @timetable.room()) is some(name) {
    return Turn { name, start: now, length: @rotation.shares[name].length, is_reserved: false }
  }

  name = try @timetable.first()
  slot = @timetable.promises[name].slot
  Turn { name, start: slot.start, length: slot.length, is_reserved: true }
}

pub fn Schedule.next(edit self) -> Turn? {
  turn = try @peek()
  if @timetable.has_awaited_room() { @timetable.extend_shortage(@needs()) }
  if turn.is_reserved {
    @rotation.count_slot(turn.name, turn.start)
    @timetable.use_slot(turn.name)
  } else {
    @rotation.count_turn(turn.name, turn.start, @timetable.room())
    @timetable.use_free_time(turn.length)
  }

  turn
}

pub fn Schedule.idle_until(edit self, tick: Int) fails Refusal {
  if tick <= @timetable.now { return }
  if @peek() is some(turn) and turn.start < tick { fail :past_next_start }
  if @timetable.has_awaited_room() { @timetable.extend_shortage(@needs()) }
  @timetable.idle_until(tick)
}
