// Finds the room that promises leave for the other items, as their windows begin and end.

import ./slots { Slot, Ticks }
import ./timetable { Promise }
import ./windows { Window }

// An item without a promise needs openings of its length to come round, throughout its window.
pub data Need { length: Ticks, window: Window = windows.all_time }

pub type Promises = Map<Text, Promise>

// Whether none of the promises that are in force at a tick ever covers any of a repeating stretch.
pub spec fn is_open(promises: Promises, opening: Slot, tick: Int) -> Bool {
  every _, promise in promises {
    if promise.terms.window.has(tick) { slots.never_meet(promise.slot, opening) }
  }
}

// Whether the promises that are in force at a tick leave `length` ticks in a row, again and again.
pub spec fn leaves_opening(promises: Promises, length: Int, tick: Int) -> Bool {
  (every _, promise in promises { not promise.terms.window.has(tick) }) or any opening: Slot {
    length <= opening.length and is_open(promises, opening, tick)
  }
}

// Whether each need has an opening, wherever it overlaps a window.
pub spec fn meets(promises: Promises, needs: [Need], window: Window) -> Bool {
  every need in needs {
    every tick: Int {
      if window.has(tick) and need.window.has(tick) { leaves_opening(promises, need.length, tick) }
    }
  }
}

// Whether each need would have an opening beside one more promise, for what's left of its window.
pub spec fn meets_with(added: Promise, promises: Promises, needs: [Need], now: Int) -> Bool {
  every need in needs {
    every tick: Int {
      if now <= tick and added.terms.window.has(tick) and need.window.has(tick) {
        any opening: Slot {
          need.length <= opening.length
            and is_open(promises, opening, tick)
            and slots.never_meet(added.slot, opening)
        }
      }
    }
  }
}

pub spec fn spares(promise: Promise, start: Int, length: Int) -> Bool {
  window = promise.terms.window
  from = max(start, window.from)
  until = if window.until is some(end) { min(start + length, end) } else { start + length }
  until <= from or slots.misses(promise.slot, from, until - from)
}

// The slots of the promises that are in force at a tick.
pub fn slots_at(promises: Promises, tick: Int) -> List<Slot> {
  claim every _, promise in promises {
    if promise.terms.window.has(tick) { result.has(promise.slot) }
  }

  var taken = List<Slot>()
  for _, promise in promises {
    if promise.terms.window.has(tick) { taken.push(promise.slot) }
  }

  taken
}

// Returns a tick for each largest set of promises that are in force together, during a window.
pub fn peaks(promises: Promises, window: Window) -> List<Int> {
  var found = List<Int>(), tick = window.from
  while next_promise(promises, tick, opening: none) is some(next) and window.has(next) {
    one_ends = promises.any(
      (_, promise) => promise.terms.window.has(tick) and not promise.terms.window.has(next)
    )
    if one_ends { found.push(tick) }
    tick = next
  }

  found + [tick]
}

// The longest need at a tick, or 0 if there's none.
pub fn longest_at(needs: [Need], tick: Int) -> Size {
  claim every need in needs {
    if need.window.has(tick) { need.length <= result }
  }

  var longest: Size = 0
  for need in needs {
    if need.length > longest and need.window.has(tick) { longest = need.length }
  }

  longest
}

// Returns the first tick of a window at which the promises in force leave some need no opening.
pub fn first_shortfall(promises: Promises, needs: [Need], window: Window) -> Int? {
  claim if result is none { meets(promises, needs, window) }

  var tick = window.from
  while window.ends_after(tick) {
    invariant meets(promises, needs, Window { from: window.from, until: tick })

    taken = slots_at(promises, tick)
    longest = longest_at(needs, tick)
    if taken.is_empty() {
      tick = try next_promise(promises, tick, opening: none)
    } else if longest == 0 {
      tick = try next_need(needs, tick, longer_than: 0)
    } else {
      opening = slots.find_opening(taken, longest) else return tick
      tick =
        try sooner(next_promise(promises, tick, opening), next_need(needs, tick, opening.length))
    }
  }

  none
}

// When the next promise begins, apart from those that leave this opening alone.
fn next_promise(promises: Promises, after: Int, opening: Slot?) -> Int? {
  claim every _, promise in promises {
    promise.terms.window.from <= after
      or (opening is some(kept) and slots.never_meet(promise.slot, kept))
      or (result is some(tick) and tick <= promise.terms.window.from)
  }

  var next: Int? = none
  for _, promise in promises {
    if promise.terms.window.from <= after { continue }
    if opening is some(kept) and promise.slot.is_clear_of(kept) { continue }
    next = sooner(next, promise.terms.window.from)
  }

  next
}

fn next_need(needs: [Need], after: Int, longer_than: Int) -> Int? {
  claim every need in needs {
    need.length <= longer_than
      or need.window.from <= after
      or (result is some(tick) and tick <= need.window.from)
  }

  var next: Int? = none
  for need in needs {
    if need.length > longer_than and need.window.from > after {
      next = sooner(next, need.window.from)
    }
  }

  next
}

// The next tick at which a promise begins or ends.
fn next_edge(promises: Promises, after: Int) -> Int? {
  var next: Int? = none
  for _, promise in promises {
    window = promise.terms.window
    if window.from > after {
      next = sooner(next, window.from)
    } else if window.ends_after(after) {
      next = sooner(next, window.until)
    }
  }

  next
}

// A tick that's none never comes.
fn sooner(a: Int?, b: Int?) -> Int? {
  if a is some(first) and b is some(second) { min(first, second) } else { a else b }
}

// Whether a promise reserves none of the `length` ticks from `start`.
pub fn leaves_free(promise: Promise, start: Int, length: Ticks) -> Bool {
  claim result == spares(promise, start, length)

  window = promise.terms.window
  from = max(start, window.from)
  until = if window.until is some(end) { min(start + length, end) } else { start + length }
  until <= from or promise.slot.leaves_free(from, until - from)
}

pub fn is_unreserved(promises: Promises, start: Int, length: Ticks) -> Bool {
  promises.all((_, promise) => leaves_free(promise, start, length))
}

// Returns when the first opening starts that meets a need, with all the bookings in place. One that
// began between two slots before the need's window may be passed over.
pub fn next_opening(promises: Promises, need: Need) -> Int? {
  claim if result is some(start) {
    windows.is_inside(need.window, start, need.length)
      and every _, promise in promises { spares(promise, start, need.length) }
  }

  Need { length, window } = need
  var tick = window.from
  while window.holds(tick, length) {
    taken = slots_at(promises, tick)
    if (tick > window.from or taken.is_empty()) and is_unreserved(promises, tick, length) {
      return tick
    }

    steady = Window { from: tick, until: next_edge(promises, tick) }
    for start in opening_starts(taken, length, steady) {
      if window.holds(start, length) and is_unreserved(promises, start, length) { return start }
    }

    tick = try steady.until
  }

  none
}

// Returns the starts, in order, of the openings that could be long enough, in a time when no
// promise begins or ends. One that reaches the end of that time may go on beyond it.
fn opening_starts(taken: [Slot], length: Ticks, steady: Window) -> List<Int> {
  if taken.is_empty() { return [] }
  var starts = List<Int>()
  for opening in slots.openings(taken) {
    if opening.length >= length { starts.push(opening.start_from(steady.from)) }
    if steady.until is some(edge) and not opening.leaves_free(edge - 1, 1) {
      starts.push(opening.start_from(edge - opening.period))
    }
  }

  starts.filter(start => steady.has(start)).sorted()
}
