// The channel's clock, and the slots that are reserved on it for promised items.
//
// Searching for a place needs no proof. A place is only used once it's known to be clear and in
// time, and the claims on Timetable hold every change to that.

import ./shortage { Shortage }
import ./slots { Slot, Ticks }
import ./windows { Window }

// Each base that's tried makes a refusal slower, and reserves more of the channel than the last.
const bases_to_try = 4

// What was promised. The item has to start by `deadline`, and then at most `max_gap` apart.
pub data Terms { length: Ticks, max_gap: Ticks, deadline: Int, window: Window = windows.all_time }

pub data Promise { terms: Terms, slot: Slot }

pub type Timetable {
  pub readonly now: Int = 0,
  pub readonly promises: Map<Text, Promise> = Map(),
  pub readonly shortage: Shortage? = none,
}
  // No promise has been missed, or is on course to be.
  claim every _, promise in @promises { is_kept(promise.terms, promise.slot, @now) }
  // No tick is reserved twice.
  claim every name, promise in @promises {
    every other_name, other in @promises {
      name == other_name or slots.never_meet(promise.slot, other.slot)
    }
  }
  // An opening that's held is still to come, and no slot covers it.
  claim if @shortage is some(shortage) and shortage.held_from is some(start) {
    @is_free(start, shortage.length)
  }

pub spec fn is_kept(terms: Terms, slot: Slot, now: Int) -> Bool {
  now <= slot.start <= terms.deadline
    and terms.length == slot.length
    and slot.length <= slot.period <= terms.max_gap < 2 * slot.period
}

pub spec fn Timetable.terms(self, name: Text) -> Terms? { @promises.get(name)?.terms }

// Whether `length` ticks could start now, and end before any slot.
pub spec fn Timetable.fits(self, length: Int) -> Bool {
  every _, promise in @promises { @now + length <= promise.slot.start }
}

// Whether no slot ever covers any of a repeating stretch.
pub spec fn Timetable.is_open(self, opening: Slot) -> Bool {
  every _, promise in @promises { slots.never_meet(promise.slot, opening) }
}

// Whether `length` unreserved ticks in a row come round again and again.
pub spec fn Timetable.leaves_opening(self, length: Int) -> Bool {
  length == 0
    or @promises.is_empty()
    or any opening: Slot { length <= opening.length and @is_open(opening) }
}

// Whether the `length` ticks from `start` are still to come, and no slot covers any of them.
pub spec fn Timetable.is_free(self, start: Int, length: Int) -> Bool {
  @now <= start and every _, promise in @promises { slots.misses(promise.slot, start, length) }
}

// The start of the opening that's held, if it has at least `length` ticks.
pub spec fn Timetable.held_from(self, length: Int) -> Int? {
  if @shortage is some(shortage) and length <= shortage.length { shortage.held_from } else { none }
}

// Whether an opening that was held still is, for items of up to `longest` ticks.
pub spec fn Timetable.keeps_hold(self, before: Timetable, longest: Int) -> Bool {
  if before.shortage is some(shortage) and shortage.held_from is some(start) and longest > 0 {
    @held_from(min(shortage.length, longest)) == start
  } else {
    true
  }
}

pub fn Timetable.new() -> Timetable { Timetable {} }

// The name of the item whose slot comes first.
pub fn Timetable.first(self) -> Text? {
  claim (result is none) == @promises.is_empty()
  claim if result is some(name) { @is_first(name) }

  if @promises.is_empty() { return none }
  var first = 0
  for at in 0..@promises.size {
    if @promises.value_at(at).slot.start < @promises.value_at(first).slot.start { first = at }
  }

  @promises.key_at(first)
}

pub spec fn Timetable.is_first(self, name: Text) -> Bool {
  @promises.get(name) is some(first)
    and every _, promise in @promises { first.slot.start <= promise.slot.start }
}

// The free time before the first slot, which is unlimited if there are no slots.
pub fn Timetable.room(self) -> Int {
  claim every length: Ticks { (length <= result) == @fits(length) }

  if @first() is some(name) { @promises[name].slot.start - @now } else { Int.max_value() }
}

// Moves the clock to the end of the first slot, and that slot on to its next round.
pub fn Timetable.use_slot(edit self, name: Text) {
  proved require @is_first(name)
  claim every start: Int, length: Ticks {
    if (old self).is_free(start, length) and (old @promises)[name].slot.start < start + length {
      @is_free(start, length)
    }
  }

  claim every opening: Slot {
    if (old self).is_open(opening) { @is_open(opening) }
  }

  @end_shortage()
  Promise { terms, slot } = @promises[name]
  next = Slot { ..slot, start: slot.start + slot.period }
  prove every other_name, other in @promises {
    other_name == name or slots.never_meet(next, other.slot)
  } by {
    slots.next_round_stays_apart(slot, next, other.slot)
  }

  prove every start: Int, length: Ticks {
    if slots.misses(slot, start, length) { slots.misses(next, start, length) }
  } by {
    // Moving on by a whole period covers no new ticks.
    slots.next_round_misses(slot, next, start, length)
  }

  @now = slot.end()
  deadline = slot.start + terms.max_gap
  @promises[name] = Promise { terms: Terms { ..terms, deadline }, slot: next }
}

// Moves the clock over time that isn't reserved.
pub fn Timetable.use_free_time(edit self, length: Ticks) {
  proved require @fits(length)

  @end_shortage()
  @now += length
}

// Moves the clock on without a transmission.
pub fn Timetable.idle_until(edit self, tick: Int) {
  proved require @now < tick and @fits(tick - @now)

  @end_shortage()
  if edit @shortage is some(shortage) { shortage.idle(@now, tick) }
  @now = tick
}

// Whether the room that a shortage was waiting for has come.
pub fn Timetable.has_awaited_room(self) -> Bool {
  @shortage is some(shortage) and shortage.length <= @room()
}

fn Timetable.end_shortage(edit self) {
  if @has_awaited_room() { @shortage = none }
}

// Keeps a shortage going if an item has outgrown the room that has come.
pub fn Timetable.extend_shortage(edit self, min_opening: Int) {
  claim @now == old @now and identical(@promises, old @promises)

  var shortage = @shortage else return
  if min_opening > @room() { shortage.wait_for(min_opening, @taken(), @now) }
  @shortage = shortage
}

// Waits for no more than `longest` ticks of room, which is 0 if no item needs any.
pub fn Timetable.limit_shortage(edit self, longest: Size) {
  claim @now == old @now and identical(@promises, old @promises)
  claim @keeps_hold(old self, longest)

  if longest == 0 {
    @shortage = none
    return
  }

  var shortage = @shortage else return
  shortage.limit(longest)
  @shortage = shortage
}

// Counts a change that added, lengthened or moved a slot, and so may have put an opening off.
fn Timetable.count_change(edit self, min_opening: Int) {
  claim @now == old @now and identical(@promises, old @promises)
  claim @keeps_hold(old self, min_opening)

  if min_opening == 0 { return }
  var shortage = @shortage else Shortage(min_opening, @now)
  shortage.count_change(@now)

  // An opening that's held doesn't shrink with its item, which may be long again when it comes.
  if shortage.held_from is none { shortage.wait_for(min_opening, @taken(), @now) }
  @shortage = shortage
}

pub fn Timetable.remove(edit self, name: Str) { @promises.swap_remove(name) }

// Returns what an item's slot has to fit beside.
fn Timetable.without(self, name: Str, min_opening: Int) -> Timetable {
  var others = self
  others.remove(name)
  if min_opening == 0 { others.shortage = none }
  others
}

// Returns a timetable that also has this promise, and a recurring opening of `min_opening` ticks.
// Other slots are only moved if there's no room beside them.
pub fn Timetable.with_promise(self, name: Str, terms: Terms, min_opening: Int) -> Timetable? {
  claim if result is some(planned) {
    planned.now == @now and every other: Text {
      planned.terms(other) == if other == name { some(terms) } else { @terms(other) }
    }
  }

  claim if result is some(planned) { planned.leaves_opening(min_opening) }
  claim if result is some(planned) { planned.keeps_hold(self, min_opening) }

  var planned = @without(name, min_opening)
  if not planned.reserve(name, terms, planned.base() else terms.max_gap, min_opening) {
    var wanted = @all_terms()
    wanted[name] = terms
    planned = try planned.plan(wanted, min_opening)
  }

  planned.count_change(min_opening)
  planned
}

// Changes the length of a slot where it stands. Returns false if that would run into another slot,
// or leave no opening of `min_opening` ticks.
pub fn Timetable.resize(edit self, name: Str, length: Ticks, min_opening: Int) -> Bool {
  require @promises.has(name)
  claim @now == old @now and @keeps_hold(old self, min_opening)
  claim every needed in 1..=min_opening {
    if (old self).leaves_opening(needed) { @leaves_opening(needed) }
  }

  Promise { terms, slot } = @promises[name]
  resized = Promise { terms: Terms { ..terms, length }, slot: Slot { ..slot, length } }
  if length > slot.length {
    others = @without(name, min_opening)
    if not others.can_take(resized, min_opening) { return false }
    @shortage = others.shortage
    @promises[name] = resized
    @count_change(min_opening)

    // Without this step, the claim about openings takes a long search.
    prove every opening: Slot {
      if others.is_open(opening) and slots.never_meet(resized.slot, opening) { @is_open(opening) }
    }
  } else {
    prove every other: Slot {
      if slots.never_meet(slot, other) { slots.never_meet(resized.slot, other) }
    } by {
      // A shorter slot covers no new ticks.
      slots.shorter_stays_apart(slot, resized.slot, other)
    }

    @promises[name] = resized

    // A shorter slot leaves every opening that there was.
    prove every opening: Slot {
      if (old self).is_open(opening) { @is_open(opening) }
    }
  }

  true
}

pub fn Timetable.has_opening(self, length: Ticks) -> Bool {
  claim if result { @leaves_opening(length) }

  has_opening(@taken(), length)
}

// Returns a timetable with the same promises, and a recurring opening of `length` ticks.
pub fn Timetable.with_opening(self, length: Ticks) -> Timetable? {
  claim if result is some(planned) {
    planned.now == @now and every name: Text { planned.terms(name) == @terms(name) }
  }

  claim if result is some(planned) { planned.leaves_opening(length) }
  claim if result is some(planned) { planned.keeps_hold(self, length) }

  if @has_opening(length) { return self }
  var planned = try @plan(@all_terms(), length)
  planned.count_change(length)
  planned
}

fn Timetable.all_terms(self) -> Map<Text, Terms> {
  claim every name: Text { result.get(name) == @terms(name) }

  var all = Map<Text, Terms>()
  for name, promise in @promises { all[name] = promise.terms }
  all
}

// Places every promise afresh. Deciding whether that's possible is as hard as bin packing, so this
// only tries the likeliest ways.
fn Timetable.plan(self, wanted: Map<Text, Terms>, min_opening: Int) -> Timetable? {
  claim if result is some(planned) {
    planned.now == @now
      and planned.shortage == @shortage
      and every name: Text { planned.terms(name) == wanted.get(name) }
  }

  claim if result is some(planned) { planned.leaves_opening(min_opening) }

  // Frequent items first packs best, but can push aside one that's about to be due.
  by_gap = wanted.keys().sorted_by(name => (wanted[name].max_gap, wanted[name].deadline))
  by_deadline = wanted.keys().sorted_by(name => wanted[name].deadline)
  for base in likely_bases(wanted.values()) {
    if @plan_in_order(by_gap, wanted, base, min_opening) is some(planned) { return planned }

    if @plan_in_order(by_deadline, wanted, base, min_opening) is some(planned) { return planned }
  }

  none
}

fn Timetable.plan_in_order(
  self,
  order: [Text],
  wanted: Map<Text, Terms>,
  base: Ticks,
  min_opening: Int,
) -> Timetable? {
  claim if result is some(planned) {
    planned.now == @now and planned.shortage == @shortage and every name: Text {
      planned.terms(name) == if order.has(name) { wanted.get(name) } else { none }
    }
  }

  claim if result is some(planned) { planned.leaves_opening(min_opening) }

  var planned = Timetable { now: @now, shortage: @shortage }
  for at, name in order {
    invariant every other: Text {
      planned.terms(other) == if order[..at].has(other) { wanted.get(other) } else { none }
    }

    if not planned.reserve(name, wanted[name], base, min_opening) { return none }
  }

  planned
}

// Returns the few bases that reserve the least of the channel. The best base is always one of the
// gaps, halved until it's within the shortest.
fn likely_bases(wanted: [Terms]) -> List<Ticks> {
  shortest = wanted.map(terms => terms.max_gap).min() else return []
  var loads = Map<Ticks, F64>()
  for terms in wanted {
    var base = terms.max_gap
    while base > shortest { base /= 2 }
    _ = loads.get_or_insert_by(base, () => reserved_fraction(wanted, base))
  }

  loads.keys().sorted_by(base => loads[base]).first_items(bases_to_try)
}

fn reserved_fraction(wanted: [Terms], base: Ticks) -> F64 {
  wanted.sum(terms => {
    period = slots.nested_period(base, terms.max_gap) else panic("no gap is below the base")
    F64(terms.length) / F64(period)
  })
}

// The shortest period that can be reached by halving those in use.
fn Timetable.base(self) -> Ticks? {
  if @promises.is_empty() { return none }
  period = @promises.value_at(0).slot.period
  period >> period.trailing_zeros()
}

// Reserves the earliest slot that will do, and moves no other. Returns false if there's none.
fn Timetable.reserve(edit self, name: Str, terms: Terms, base: Ticks, min_opening: Int) -> Bool {
  claim @now == old @now and @shortage == old @shortage
  claim if result { @leaves_opening(min_opening) }
  claim every other: Text {
    @terms(other) == if result and other == name { some(terms) } else { (old self).terms(other) }
  }

  period = slots.nested_period(base, terms.max_gap) else return false
  for start in @starts_to_try(terms.length, period) {
    promise = Promise { terms, slot: Slot { start, length: terms.length, period } }
    if @can_take(promise, min_opening) {
      @promises[name] = promise
      return true
    }
  }

  false
}

fn Timetable.taken(self) -> List<Slot> { @promises.map((_, promise) => promise.slot) }

fn Timetable.can_take(self, promise: Promise, min_opening: Int) -> Bool {
  claim if result and min_opening != 0 {
    any opening: Slot {
      min_opening <= opening.length
        and @is_open(opening)
        and slots.never_meet(promise.slot, opening)
    }
  }

  Promise { terms, slot } = promise
  @now <= slot.start <= terms.deadline
    and slot.length <= slot.period
    and @spares_held_opening(slot)
    and @promises.all((_, other) => slot.is_clear_of(other.slot))
    and has_opening(@taken() + [slot], min_opening)
}

fn Timetable.spares_held_opening(self, slot: Slot) -> Bool {
  shortage = @shortage else return true
  start = shortage.held_from else return true
  slot.leaves_free(start, shortage.length)
}

// If an opening is held, the places just after it are tried too.
fn Timetable.starts_to_try(self, length: Ticks, period: Ticks) -> List<Int> {
  var starts = likely_starts(@taken(), length, period, @now)
  if @shortage is some(shortage) and shortage.held_from is some(held_from) {
    end = held_from + shortage.length
    for start in likely_starts(@taken(), length, period, end) + [end] {
      starts.push(Slot { start, length, period }.start_from(@now))
    }
  }

  starts
}

// Returns the starts, in order, that put a new slot right behind another. A slot that fits anywhere
// also fits at one of these, where it doesn't cut an opening in two.
fn likely_starts(taken: [Slot], length: Ticks, period: Ticks, now: Int) -> List<Int> {
  if taken.is_empty() { return [now] }
  slots.openings(taken)
    .filter(opening => opening.length >= length)
    .map(opening => now + (opening.start - now).floor_mod(min(period, opening.period)))
    .sorted()
}

fn has_opening(taken: [Slot], length: Int) -> Bool {
  length == 0 or taken.is_empty() or slots.find_opening(taken, length) is not none
}

pub proof fn opening_comes_soon(timetable: Timetable, length: Ticks, limit: Ticks) {
  require timetable.leaves_opening(length)
  require every _, promise in timetable.promises { promise.slot.period <= limit }
  claim any start in timetable.now..timetable.now + limit { timetable.is_free(start, length) }

  now = timetable.now
  if timetable.promises.values().max_by(promise => promise.slot.period) is some(slowest) {
    cycle = slowest.slot.period
    prove every _, promise in timetable.promises { cycle % promise.slot.period == 0 }
    prove every opening: Slot {
      if length <= opening.length and timetable.is_open(opening) {
        any start in now..now + limit { timetable.is_free(start, length) }
      }
    } by {
      start = now + (opening.start - now).floor_mod(cycle)
      prove every _, promise in timetable.promises {
        slots.misses(promise.slot, start, length)
      } by {
        slots.opening_is_missed(promise.slot, opening, length)
        slots.misses_in_each_cycle(promise.slot, opening.start, length, now, cycle)
      }
    }
  }
}
