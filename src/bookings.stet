// The items' windows, and the items whose windows haven't begun. Those are kept out of the rotation
// until then, so that they earn nothing and change nothing for the others.

import ./rotation { Popularity, Rotation, ideal_spacing }
import ./slots { Ticks }
import ./windows { Window, all_time }

pub data Upcoming {
  length: Ticks,
  popularity: Popularity,
  // Whether it was next until its content was replaced, and so arrives with a turn to keep.
  has_turn: Bool = false,
}

pub type Bookings {
  // In the order of booking, which settles ties. An item with no window isn't here.
  pub readonly windows: Map<Text, Window> = Map(),
  pub upcoming: Map<Text, Upcoming> = Map(),
}

pub fn Bookings.new() -> Bookings { Bookings {} }

pub fn Bookings.window(self, name: Str) -> Window { @windows.get(name) else all_time }

pub fn Bookings.length(self, present: Rotation, name: Str) -> Ticks? {
  present.shares.get(name)?.length else @upcoming.get(name)?.length
}

pub fn Bookings.add(edit self, name: Str, window: Window) { @windows[name] = window }

pub fn Bookings.remove(edit self, name: Str) {
  @windows.retain((other, _) => other != name)
  @upcoming.swap_remove(name)
}

// Returns the first item to arrive that then fits in the `room` that there is from `now`. Of those
// that arrive together, it's the one that the rotation would pick.
pub fn Bookings.first_to_fit(self, now: Int, room: Int) -> Text? {
  var first: Size? = none, first_rank = (0, 0.0)
  for at in 0..@windows.size {
    from = @windows.value_at(at).from
    if from <= now or from - now >= room { continue }
    item = @upcoming[@windows.key_at(at)]
    rank = (from, if item.has_turn { 0.0 } else { ideal_spacing(item.length, item.popularity) })
    if item.length <= room - (from - now) and (first is none or rank < first_rank) {
      first = at
      first_rank = rank
    }
  }

  @windows.key_at(try first)
}

// Returns an item that should have arrived or left by `now`. They come in order of time, so that
// the steps by which the clock moves make no difference. At one tick, those that leave come first.
pub fn Bookings.next_to_arrive_or_leave(self, present: Rotation, now: Int) -> Text? {
  var first: Size? = none, first_rank = (0, false)
  for at in 0..@windows.size {
    window = @windows.value_at(at)
    if window.from > now { continue }
    var rank = (window.from, true)
    if present.shares.get(@windows.key_at(at)) is some(share) {
      last_start = window.limit_start(now, share.length)
      if last_start == now { continue }
      rank = (last_start + 1, false)
    }

    if first is none or rank < first_rank {
      first = at
      first_rank = rank
    }
  }

  @windows.key_at(try first)
}
