// Works out how long the audience will wait, by running a copy of the schedule ahead.
//
// The square-root rule has a formula for this, but it assumes that any item can be sent at any
// time. Beside reserved slots it can be wrong many times over, since a long item fits few openings.

import ./schedule { Schedule }
import ./slots { Ticks }

// The ticks from tuning in until an item next starts.
pub data Wait {
  // For someone who tunes in now.
  next: Int,
  // For someone who tunes in at a random moment of the horizon.
  mean: F64,
  // For someone who tunes in at its worst moment.
  longest: Int,
}

pub data Waits {
  items: Map<Text, Wait>,
  // The items' means, weighted by popularity. It's 0 if there are no items.
  mean: F64,
}

// The forecast reached its limit before it knew this item's waits.
pub data TooFarAhead { name: Text, max_turns: Size }

pub TooFarAhead is Shown {
  fn text(self) -> Text {
    "the waits for {@name} aren't known within max_turns, which is {@max_turns} transmissions"
  }
}

// Adds up one item's waits. Its times are counted from the start of the horizon.
type Tally { first_start: Int? = none, last_start: Int = 0, total: F64 = 0.0, longest: Int = 0 }

// Counts those who tuned in since the item last started, and before the horizon ended.
fn Tally.count_start(edit self, start: Int, horizon: Ticks) {
  gap = start - @last_start
  arrivals = F64(min(start, horizon) - @last_start)
  @total += arrivals * (F64(gap) - arrivals / 2.0)
  @longest = max(@longest, gap)
  @first_start = @first_start else start
  @last_start = start
}

pub fn waits(schedule: Schedule, horizon: Ticks, max_turns: Size) -> Waits fails TooFarAhead {
  tallies = run_ahead(schedule, horizon, max_turns)
  var items = Map<Text, Wait>(), weighted = 0.0, audience = 0.0
  for name, tally in tallies {
    if tally.last_start < horizon { fail TooFarAhead { name, max_turns } }
    next = tally.first_start else panic("the item has started")
    mean = tally.total / F64(horizon)
    items[name] = Wait { next, mean, longest: tally.longest }

    popularity = F64(schedule.rotation.shares[name].popularity)
    weighted += popularity * mean
    audience += popularity
  }

  Waits { items, mean: if items.is_empty() { 0.0 } else { weighted / audience } }
}

// Runs until every item has started at or after the horizon, or for `max_turns`.
fn run_ahead(take schedule: Schedule, horizon: Ticks, max_turns: Size) -> Map<Text, Tally> {
  origin = schedule.timetable.now
  var tallies = Map.of(schedule.rotation.shares.keys(), name => (name, Tally {}))
  var unfinished = tallies.size
  for _ in 0..max_turns {
    if unfinished == 0 { break }
    (turn, _) = schedule.next() else panic("a schedule with items always has a next turn")
    edit tally = tallies[turn.name]
    if tally.last_start >= horizon { continue }
    tally.count_start(turn.start - origin, horizon)
    if tally.last_start >= horizon { unfinished -= 1 }
  }

  tallies
}
