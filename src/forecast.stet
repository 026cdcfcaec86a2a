// Works out how long the audience will wait, by running a copy of the schedule ahead.
//
// The square-root rule has a formula for this, but it assumes that any item can be sent at any
// time. Beside reserved slots it can be wrong many times over, since a long item fits few openings.

import ./schedule { Schedule }
import ./slots { Ticks }

// The ticks from tuning in until an item next starts. An item's stretch is the part of the horizon
// from its window's beginning to its last start.
pub data Wait {
  // For someone who tunes in now.
  next: Int,
  // For someone who tunes in at a random moment of the stretch.
  mean: F64,
  // For someone who tunes in at its worst moment.
  longest: Int,
}

pub data Waits {
  // An item whose stretch is empty is left out.
  items: Map<Text, Wait>,
  // The items' means, weighted by popularity times stretch. It's 0 if there are no items.
  mean: F64,
}

// The forecast reached its limit before it knew this item's waits.
pub data TooFarAhead { name: Text, max_turns: Size }

pub TooFarAhead is Shown {
  fn text(self) -> Text {
    "the waits for {@name} aren't known within max_turns, which is {@max_turns} transmissions"
  }
}

// Adds up one item's waits. Its times are counted from the start of the horizon.
type Tally {
  from: Int,
  first_start: Int? = none,
  // It's `from` until the item has started.
  last_start: Int,
  total: F64 = 0.0,
  longest: Int = 0,
}

fn Tally.new(from: Int) -> Tally { Tally { from, last_start: from } }

fn Tally.stretch(self, horizon: Ticks) -> Int { min(@last_start, horizon) - min(@from, horizon) }

// Counts those who tuned in since the item last started, and before the horizon ended.
fn Tally.count_start(edit self, start: Int, horizon: Ticks) {
  gap = start - @last_start
  arrivals = F64(min(start, horizon) - @last_start)
  @total += arrivals * (F64(gap) - arrivals / 2.0)
  @longest = max(@longest, gap)
  @first_start = @first_start else start
  @last_start = start
}

pub fn waits(schedule: Schedule, horizon: Ticks, max_turns: Size) -> Waits fails TooFarAhead {
  proved require schedule.is_up_to_date()

  tallies = run_ahead(schedule, horizon, max_turns).filter((_, tally) => tally.stretch(horizon) > 0)

  // Only the ratios of the stretches matter, and in their lowest terms equal ones add no rounding.
  var unit = 0
  for _, tally in tallies { unit = unit.gcd(tally.stretch(horizon)) }

  var items = Map<Text, Wait>(), weighted = 0.0, audience = 0.0
  for name, tally in tallies {
    next = tally.first_start else panic("the item has started")
    mean = tally.total / F64(tally.stretch(horizon))
    items[name] = Wait { next, mean, longest: tally.longest }

    popularity = schedule.popularity(name) else panic("the item is listed")
    weight = F64(popularity) * F64(tally.stretch(horizon) / unit)
    weighted += weight * mean
    audience += weight
  }

  Waits { items, mean: if items.is_empty() { 0.0 } else { weighted / audience } }
}

// Runs until every item has started at or after the horizon, or has gone.
fn run_ahead(take schedule: Schedule, horizon: Ticks, max_turns: Size) -> Map<Text, Tally>
    fails TooFarAhead {
  proved require schedule.is_up_to_date()

  origin = schedule.timetable.now
  var tallies = Map.of(schedule.names(), name => {
    (name, Tally(schedule.bookings.window(name).left_at(origin).from - origin))
  })

  var unfinished = tallies.count((_, tally) => tally.from < horizon)
  for _ in 0..max_turns {
    if unfinished == 0 { break }
    (turn, gone) = schedule.next() else panic("a schedule with items always has a next turn")
    edit tally = tallies[turn.name]
    if tally.last_start < horizon {
      tally.count_start(turn.start - origin, horizon)
      if tally.last_start >= horizon { unfinished -= 1 }
    }

    unfinished -= gone.count(name => tallies[name].last_start < horizon)
  }

  for name, tally in tallies {
    if tally.last_start < horizon and schedule.length(name) is not none {
      fail TooFarAhead { name, max_turns }
    }
  }

  tallies
}
