// The items' windows, and the items whose windows haven't begun. Those are kept out of the rotation
// until then, so that they earn nothing and change nothing for the others.

import ./rotation { Popularity, Rotation, ideal_spacing }
import ./slots { Ticks }
import ./windows { Window, all_time }

pub data Upcoming {
  length: Ticks,
  popularity: Popularity,
  // If it was next until it was changed, it arrives with a turn to keep. The lowest was kept first.
  kept_turn: Int? = none,
}

pub type Bookings {
  // In the order of booking, which settles ties. An item with no window isn't here.
  pub readonly windows: Map<Text, Window> = Map(),
  pub upcoming: Map<Text, Upcoming> = Map(),
}

pub fn Bookings.new() -> Bookings { Bookings {} }

pub fn Bookings.window(self, name: Str) -> Window { @windows.get(name) else all_time }

pub fn Bookings.length(self, present: Rotation, name: Str) -> Ticks? {
  present.shares.get(name)?.length else @upcoming.get(name)?.length
}

pub fn Bookings.set_window(edit self, name: Str, window: Window) { @windows[name] = window }

pub fn Bookings.remove(edit self, name: Str) {
  @windows.retain((other, _) => other != name)
  @upcoming.swap_remove(name)
}

// Has an item arrive with a turn to keep, behind those that have one already.
pub fn Bookings.keep_turn(edit self, name: Str) {
  require @upcoming.has(name)

  latest = @upcoming.filter_map((_, item) => item.kept_turn).max() else 0
  edit item = @upcoming[name]
  item.kept_turn = item.kept_turn else (latest + 1)
}

// Returns the first item to arrive that then fits in the time that's free. Of those that arrive
// together, it's the one that the rotation would pick.
pub fn Bookings.first_to_fit(self, free: Window) -> Text? {
  claim if result is some(name) { @windows.has(name) and @fits_on_arrival(name, free) }
  claim every other, window in @windows {
    if @fits_on_arrival(other, free) { result is some(name) and @window(name).from <= window.from }
  }

  var first: Size? = none, first_rank = (0, 0, 0.0)
  for at in 0..@windows.size {
    invariant if first is some(best) {
      best < at
        and @fits_on_arrival(@windows.key_at(best), free)
        and first_rank.0 == @windows.value_at(best).from
    }

    invariant every seen in 0..at {
      if @fits_on_arrival(@windows.key_at(seen), free) {
        first is not none and first_rank.0 <= @windows.value_at(seen).from
      }
    }

    from = @windows.value_at(at).from
    if from == free.from or not free.has(from) { continue }
    item = @upcoming[@windows.key_at(at)]
    rank = (from, item.kept_turn else Int.max_value(), ideal_spacing(item.length, item.popularity))
    if free.holds(from, item.length) and (first is none or rank < first_rank) {
      first = at
      first_rank = rank
    }
  }

  @windows.key_at(try first)
}

pub spec fn Bookings.fits_on_arrival(self, name: Text, free: Window) -> Bool {
  from = @window(name).from
  @upcoming.get(name) is some(item)
    and free.from < from
    and windows.is_inside(free, from, item.length)
}

// Returns an item that should have arrived or left by `now`. They come in order of time, so that
// the steps by which the clock moves make no difference. At one tick, those that leave come first,
// and those with turns to keep come last, in the order in which they're to wait.
pub fn Bookings.next_to_arrive_or_leave(self, present: Rotation, now: Int) -> Text? {
  claim if result is some(name) {
    @windows.has(name) and @should_move(name, present, now)
  } else {
    every name, _ in @windows { not @should_move(name, present, now) }
  }

  var first: Size? = none, first_rank = (0, false, 0)
  for at in 0..@windows.size {
    window = @windows.value_at(at)
    if window.from > now { continue }
    var rank = (window.from, true, 0)
    if present.shares.get(@windows.key_at(at)) is some(share) {
      last_start = window.limit_start(now, share.length)
      if last_start == now { continue }
      rank = (last_start + 1, false, 0)
    } else if @upcoming.get(@windows.key_at(at))?.kept_turn is some(turn) {
      rank = (window.from, true, turn)
    }

    if first is none or rank < first_rank {
      first = at
      first_rank = rank
    }
  }

  @windows.key_at(try first)
}

pub spec fn Bookings.should_move(self, name: Text, present: Rotation, now: Int) -> Bool {
  @window(name).from <= now
    and not (present.length(name) is some(length) and windows.is_inside(@window(name), now, length))
}
