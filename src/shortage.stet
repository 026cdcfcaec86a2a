// A time in which the slots keep changing, and the longest item without a promise finds no room.
//
// Each change leaves that item an opening, but may put the next one off. A stream of promises could
// do so forever, so after a few changes its next opening is held for it.

import ./slots { Slot, Ticks }

// Any limit keeps an item from being shut out. A lower one would get in the way of more promises.
const max_changes = 8

pub type Shortage {
  // The room that's being waited for.
  pub readonly length: Ticks,
  // The start of the `length` ticks that no slot may cover, once they're held.
  pub readonly held_from: Int? = none,
  // All the changes between two transmissions count as one.
  changes: Int = 1,
  changed_at: Int,
}

pub fn Shortage.new(length: Ticks, now: Int) -> Shortage { Shortage { length, changed_at: now } }

pub fn Shortage.count_change(edit self, now: Int) {
  if now > @changed_at { @changes += 1 }
  @changed_at = now
}

// Idle time isn't a transmission, so the changes on either side of it count as one.
pub fn Shortage.idle(edit self, from: Int, until: Int) {
  if @changed_at == from { @changed_at = until }
}

pub fn Shortage.limit(edit self, longest: Ticks) { @length = min(@length, longest) }

// Waits for this much room, which the slots must leave. If they've changed too often, it's held.
pub fn Shortage.wait_for(edit self, length: Ticks, taken: [Slot], now: Int) {
  @length = length
  @held_from = if @changes >= max_changes { slots.next_opening(taken, length, now) } else { none }
}
