// The stretch of time that an item is booked for.

import ./slots { Ticks }

// The ticks from `from`, up to but not including `until`. Without an `until`, it never ends.
pub data Window { from: Int, until: Int? = none }

// Stands in for the window of an item that has none.
pub const all_time = Window { from: 0 }

pub fn Window.at(tick: Int) -> Window { Window { from: tick, until: tick + 1 } }

pub fn Window.has(self, tick: Int) -> Bool { @from <= tick and @ends_after(tick) }

pub fn Window.ends_after(self, tick: Int) -> Bool {
  if @until is some(until) { tick < until } else { true }
}

pub fn Window.outlasts(self, other: Window) -> Bool {
  other.until is some(end) and @ends_after(end)
}

pub fn Window.overlaps(self, other: Window) -> Bool {
  @ends_after(other.from) and other.ends_after(@from)
}

// Whether the `length` ticks from `start` lie wholly inside a window.
pub spec fn is_inside(window: Window, start: Int, length: Int) -> Bool {
  window.from <= start and if window.until is some(until) { start + length <= until } else { true }
}

pub fn Window.holds(self, start: Int, length: Ticks) -> Bool {
  claim result == is_inside(self, start, length)

  if not @has(start) { return false }
  if @until is some(until) { length <= until - start } else { true }
}

// What's left of the window at a tick.
pub fn Window.left_at(self, now: Int) -> Window { Window { ..self, from: max(@from, now) } }

// Whether what's left of the window can hold one whole transmission.
pub fn Window.has_time_for(self, length: Ticks, now: Int) -> Bool {
  @holds(max(@from, now), length)
}

// Returns `start`, or the last start that ends within the window if that's sooner.
pub fn Window.limit_start(self, start: Int, length: Ticks) -> Int {
  if @until is some(until) { min(start, until - length) } else { start }
}

// Widens a window over all the others that it's linked to by a chain of overlaps. Those that are
// less than `margin` apart count as overlapping.
pub fn Window.reach(self, others: [Window], margin: Size = 0) -> Window {
  claim result.includes(self)

  var reach = self
  loop {
    before = reach
    for other in others {
      if reach.ends_after(other.from - margin) and other.ends_after(reach.from - margin) {
        reach = reach.joined_with(other)
      }
    }

    if reach == before { return reach }
  }
}

fn Window.joined_with(self, other: Window) -> Window {
  until = if @until is some(a) and other.until is some(b) { some(max(a, b)) } else { none }
  Window { from: min(@from, other.from), until }
}

pub spec fn Window.includes(self, other: Window) -> Bool {
  @from <= other.from
    and (@until is none or (other.until is some(end) and is_inside(self, @from, end - @from)))
}
