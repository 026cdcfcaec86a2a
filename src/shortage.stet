// A time in which the slots keep changing, and the longest item without a promise finds no room.
//
// Each change leaves that item an opening, but may put the next one off. A stream of promises could
// do so forever, so after a few changes its next opening is held for it.

import ./slots { Ticks }

// Any limit keeps an item from being shut out. A lower one would get in the way of more promises.
const max_changes = 8

pub type Shortage {
  // The room that ends the shortage.
  pub readonly length: Ticks,
  // The start of the `length` ticks that no slot may cover, once they're held.
  pub readonly held_from: Int? = none,
  // All the changes between two transmissions count as one.
  changes: Int = 1,
  changed_at: Int,
}

pub fn Shortage.new(length: Ticks, now: Int) -> Shortage { Shortage { length, changed_at: now } }

// Asks for no more room than any item still needs. It never asks for more than it did, since longer
// items that came and went could then keep it from ending.
pub fn Shortage.limited_to(self, needed: Int) -> Shortage? {
  if needed <= 0 { none } else { Shortage { ..self, length: min(@length, needed) } }
}

pub fn Shortage.count_change(edit self, now: Int) {
  if now > @changed_at { @changes += 1 }
  @changed_at = now
}

pub fn Shortage.needs_hold(self) -> Bool { @held_from is none and @changes >= max_changes }

pub fn Shortage.hold(edit self, start: Int) { @held_from = start }
