// The channel's clock, and the slots that are reserved on it for promised items.

part timetable/changes, timetable/holding, timetable/placing

import ./openings { Need, Promises }
import ./shortage { Cut, Shortage }
import ./slots { Slot, Ticks }
import ./streams
import ./windows { Window }

// What was promised. The item has to start by `deadline`, and then at most `max_gap` apart, for as
// long as that's within its window.
pub data Terms { length: Ticks, max_gap: Ticks, deadline: Int, window: Window = windows.all_time }

fn Terms.earliest(self, now: Int) -> Int { max(@window.from, now) }

pub data Promise { terms: Terms, slot: Slot }

// A slot that would end past its window isn't used, and holds nothing up. It keeps its place, since
// shorter content may fit there.
pub fn Promise.has_slot(self) -> Bool { @terms.window.holds(@slot.start, @slot.length) }

// The terms for longer content, which mustn't push a slot that's still to come out of the window.
pub fn Promise.terms_for_longer(self, length: Ticks) -> Terms {
  if not @has_slot() { return Terms { ..@terms, length } }
  Terms { ..@terms, length, deadline: @terms.window.limit_start(@terms.deadline, length) }
}

pub type Timetable {
  pub readonly now: Int = 0,
  pub readonly promises: Map<Text, Promise> = Map(),
  pub readonly shortage: Shortage? = none,
}
  claim @now >= 0
  // No promise has been missed, or is on course to be.
  claim every _, promise in @promises { is_kept(promise, @now) }
  // No tick is reserved twice.
  claim every name, promise in @promises {
    every other_name, other in @promises { name == other_name or are_apart(promise, other) }
  }
  // An opening that's held is still to come, and no slot covers it.
  claim if @shortage is some(shortage) and shortage.held_from is some(start) {
    @is_free(start, shortage.length)
  }

pub spec fn is_kept(promise: Promise, now: Int) -> Bool {
  Promise { terms, slot } = promise
  (now <= slot.start or not promise.has_slot())
    and terms.window.from <= slot.start <= terms.deadline
    and slot.length <= slot.period
    and suits(slot, terms)
}

// Whether a slot has the length and the period that some terms call for.
pub spec fn suits(slot: Slot, terms: Terms) -> Bool {
  terms.length == slot.length and slot.period <= terms.max_gap < 2 * slot.period
}

pub spec fn are_apart(a: Promise, b: Promise) -> Bool {
  not a.terms.window.overlaps(b.terms.window) or slots.never_meet(a.slot, b.slot)
}

pub spec fn Timetable.terms(self, name: Text) -> Terms? { @promises.get(name)?.terms }

// Whether `length` ticks could start now, and end before any slot.
pub spec fn Timetable.fits(self, length: Int) -> Bool {
  every _, promise in @promises {
    if promise.has_slot() { @now + length <= promise.slot.start }
  }
}

// Whether each need has an opening that comes round, for all that's left of its window.
pub spec fn Timetable.meets(self, needs: [Need]) -> Bool {
  openings.meets(@promises, needs, Window { from: @now })
}

// Whether the `length` ticks from `start` are still to come, and no slot covers any of them.
pub spec fn Timetable.is_free(self, start: Int, length: Int) -> Bool {
  @now <= start and every _, promise in @promises { openings.spares(promise, start, length) }
}

pub spec fn Timetable.keeps_slots(self, before: Timetable) -> Bool {
  every name: Text { @promises.get(name)?.slot == before.promises.get(name)?.slot }
}

pub fn Timetable.new() -> Timetable { Timetable {} }

// The name of the item whose slot comes first.
pub fn Timetable.first(self) -> Text? {
  claim (result is none) == every _, promise in @promises { not promise.has_slot() }
  claim if result is some(name) { @is_first(name) }

  @promises.key_at(try @find_first())
}

fn Timetable.find_first(self) -> Size? {
  claim (result is none) == every _, promise in @promises { not promise.has_slot() }
  claim if result is some(at) { at < @promises.size and @is_first(@promises.key_at(at)) }

  var first: Size? = none, start = 0
  for at in 0..@promises.size {
    invariant if first is some(best) {
      best < at
        and @promises.value_at(best).has_slot()
        and @promises.value_at(best).slot.start == start
    }

    invariant every seen in 0..at {
      if @promises.value_at(seen).has_slot() {
        first is not none and start <= @promises.value_at(seen).slot.start
      }
    }

    promise = @promises.value_at(at)
    if (first is none or promise.slot.start < start) and promise.has_slot() {
      first = at
      start = promise.slot.start
    }
  }

  first
}

pub spec fn Timetable.is_first(self, name: Text) -> Bool {
  @promises.get(name) is some(first) and first.has_slot() and every _, promise in @promises {
    if promise.has_slot() { first.slot.start <= promise.slot.start }
  }
}

pub fn Timetable.first_start(self) -> Int? { @promises.value_at(try @find_first()).slot.start }

// The free time before the first slot, which is unlimited if there are no slots.
pub fn Timetable.room(self) -> Int {
  claim every length: Int { (length <= result) == @fits(length) }

  if @first_start() is some(start) { start - @now } else { Int.max_value() }
}

// Moves the clock to the end of the first slot, and that slot on to its next round.
pub fn Timetable.use_slot(edit self, name: Text) {
  proved require @is_first(name)
  claim every start: Int, length: Ticks {
    if (old self).is_free(start, length) and (old @promises)[name].slot.start < start + length {
      @is_free(start, length)
    }
  }

  claim every length: Ticks, tick: Int {
    if openings.leaves_opening(old @promises, length, tick) {
      openings.leaves_opening(@promises, length, tick)
    }
  }

  @end_shortage()
  Promise { terms, slot } = @promises[name]
  next = Slot { ..slot, start: slot.start + slot.period }
  prove every other: Slot {
    if slots.never_meet(slot, other) { slots.never_meet(next, other) }
  } by {
    slots.next_round_stays_apart(slot, next, other)
  }

  prove every start: Int, length: Ticks {
    if slots.misses(slot, start, length) { slots.misses(next, start, length) }
  } by {
    // Moving on by a whole period covers no new ticks.
    slots.next_round_misses(slot, next, start, length)
  }

  @now = slot.end()
  deadline = slot.start + terms.max_gap
  @promises[name] = Promise { terms: Terms { ..terms, deadline }, slot: next }
}

// Moves the clock over time that isn't reserved.
pub fn Timetable.use_free_time(edit self, length: Ticks) {
  proved require @fits(length)

  @end_shortage()
  @now += length
}

// Moves the clock on without a transmission.
pub fn Timetable.idle_until(edit self, tick: Int) {
  proved require @now < tick and @fits(tick - @now)

  @end_shortage()
  if edit @shortage is some(shortage) { shortage.idle(@now, tick) }
  @now = tick
}

pub fn Timetable.remove(edit self, name: Str) { @promises.swap_remove(name) }

pub proof fn opening_comes_soon(timetable: Timetable, length: Ticks, limit: Ticks) {
  require openings.leaves_opening(timetable.promises, length, timetable.now)
  require every _, promise in timetable.promises { promise.slot.period <= limit }
  require every _, promise in timetable.promises {
    not timetable.now < promise.terms.window.from < timetable.now + limit + length
  }

  claim any start in timetable.now..timetable.now + limit { timetable.is_free(start, length) }

  now = timetable.now
  in_force = timetable.promises.values().filter(promise => promise.terms.window.has(now))
  if in_force.max_by(promise => promise.slot.period) is some(slowest) {
    cycle = slowest.slot.period
    prove every _, promise in timetable.promises {
      if promise.terms.window.has(now) { cycle % promise.slot.period == 0 }
    }

    prove every opening: Slot {
      if length <= opening.length and openings.is_open(timetable.promises, opening, now) {
        any start in now..now + limit { timetable.is_free(start, length) }
      }
    } by {
      start = now + (opening.start - now).floor_mod(cycle)
      prove every _, promise in timetable.promises {
        if promise.terms.window.has(now) { slots.misses(promise.slot, start, length) }
      } by {
        slots.opening_is_missed(promise.slot, opening, length)
        slots.misses_in_each_cycle(promise.slot, opening.start, length, now, cycle)
      }

      prove timetable.is_free(start, length)
    }
  } else {
    prove timetable.is_free(now, length)
  }
}
