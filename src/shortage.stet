// A time in which the slots keep changing, and the longest item without a promise finds no room.
//
// Each change leaves that item an opening, but may put the next one off. A stream of promises could
// do so forever, so after a few changes its next opening is held for it.

import ./openings { Need, Promises }
import ./slots { Ticks }

// Any limit keeps an item from being shut out. A lower one would get in the way of more promises.
pub const max_changes = 8

pub type Shortage {
  // The room that's being waited for.
  pub readonly length: Ticks,
  // The start of the `length` ticks that no slot may cover, once they're held.
  pub readonly held_from: Int? = none,
  // Whether an item has been given a later end while it had no opening before the old one, or was
  // too long for the one that's held. Ends that went to and fro like that could shut it out, so
  // from then on no end gives an opening up.
  pub readonly is_firm: Bool = false,
  // All the changes between two transmissions count as one.
  changes: Int = 1,
  changed_at: Int,
}

pub fn Shortage.new(length: Ticks, now: Int) -> Shortage { Shortage { length, changed_at: now } }

pub fn Shortage.count_change(edit self, now: Int) {
  if now > @changed_at { @changes += 1 }
  @changed_at = now
}

// Idle time isn't a transmission, so the changes on either side of it count as one.
pub fn Shortage.idle(edit self, from: Int, until: Int) {
  if @changed_at == from { @changed_at = until }
}

// Why less of a held opening may be needed.
pub type Cut = removal | sooner_end

// Returns what's left of a shortage when the longest item that can use its opening has this length,
// which is 0 if there's no such item.
pub fn Shortage.cut_to(self, longest: Size, cut: Cut) -> Shortage? {
  if longest > 0 { return Shortage { ..self, length: min(@length, longest) } }
  match cut {
    :removal => none
    // The end may move again. So the changes still count, and the next one gets an opening held.
    :sooner_end => Shortage { ..self, held_from: none }
  }
}

pub fn Shortage.make_firm(edit self) { @is_firm = true }

// Waits for room for the longest item whose window has begun. If the slots have changed too often,
// it's held, for the longest one that has an opening left before its window ends.
pub fn Shortage.wait_for(edit self, needs: [Need], promises: Promises, now: Int) {
  require openings.longest_at(needs, now) > 0
  claim if @held_from is some(start) {
    now <= start and every _, promise in promises { openings.spares(promise, start, @length) }
  }

  @length = openings.longest_at(needs, now)
  @held_from = none
  if @changes < max_changes { return }
  for need in needs.filter(need => need.window.has(now)).sorted_by(need => -need.length) {
    left = Need { ..need, window: need.window.left_at(now) }
    if openings.next_opening(promises, left) is some(start) {
      @length = need.length
      @held_from = start
      return
    }
  }
}
