// A model that watches a carousel from outside while items are booked and changed at random. What
// it expects is worked out from the transmissions alone. The tests of windows and ends run it.

import carousel { Carousel, Window }
import random
import ./helpers { send, upcoming }

const never_ends = 1 << 40

pub data Listing {
  length: Int,
  max_gap: Int?,
  from: Int,
  until: Int,
  last_start: Int? = none,
  // When an item that was added with no window is given an end, its window begins afresh. Its gap
  // still counts from `from`.
  window_from: Int? = none,
}

pub data Station { board: Carousel<Text>, listings: Map<Text, Listing> = Map(), clock: Int = 0 }

// The tick by which a promised item has to start, unless its promise has run out.
fn Listing.deadline(self) -> Int? {
  gap = try @max_gap
  latest = @last_start else return min(@from + gap, @until - @length)
  if latest + gap + @length <= @until { latest + gap } else { none }
}

pub fn Listing.has_time(self, now: Int) -> Bool { max(@from, now) + @length <= @until }

fn Station.move_clock(edit self, tick: Int) {
  @clock = tick
  for _, listing in @listings {
    if listing.deadline() is some(deadline) { expect tick <= deadline }
  }

  @listings.retain((_, listing) => listing.has_time(tick))
}

fn Station.send(edit self) {
  announced = @board.peek()
  expect (announced is none) == @listings.is_empty()
  sent = @board.next() else return
  expect announced == sent and sent.pause >= 0 and sent.start == @clock + sent.pause

  // Nothing could have been sent in the pause, which only ends for a slot or an arrival.
  for _, listing in @listings {
    expect max(listing.from, @clock) + listing.length > sent.start
  }

  @move_clock(sent.start)
  edit listing = @listings[sent.name]
  expect sent.pause == 0 or listing.max_gap is not none or sent.start == listing.from

  expect sent.length == listing.length
  expect listing.from <= sent.start and sent.start + sent.length <= listing.until
  listing.last_start = sent.start
  @move_clock(sent.start + sent.length)
}

fn Station.idle(edit self, edit rng: random.Rng) {
  limit = @board.peek()?.start else (@clock + 100)
  tick = limit - rng.below(2) * rng.below(limit - @clock + 1)
  expected = upcoming(@board, 8)
  expect @board.idle_until(tick) succeeds
  expect upcoming(@board, 8) == expected
  @move_clock(tick)
  if not @listings.is_empty() { expect @board.idle_until(limit + 1) fails :past_next_start }
}

fn Station.book(edit self, name: Str, length: Int, edit rng: random.Rng) {
  // Round numbers make windows begin and end together.
  begins = (@clock + rng.below(250) - 30) / 20 * 20
  from = if rng.below(4) == 0 { none } else { some(begins) }
  until = if rng.below(8) == 0 { none } else { some(begins + 5 * rng.below([8, 60][rng.below(2)])) }
  max_gap = if rng.below(2) == 0 { some(10 + rng.below(90)) } else { none }
  listing = Listing {
    length,
    max_gap,
    from: max(from else 0, @clock),
    until: until else never_ends,
    window_from: if from is none and until is none { none } else { some(max(from else 0, @clock)) },
  }

  @board.add(name, "", length, 1 << rng.below(6), max_gap, from, until) catch refusal {
    expect (refusal is :name_in_use) == @listings.has(name)
    if not @listings.has(name) { @expect_fair_refusal(name, listing, refusal) }
    fail refusal
  }

  expect listing.has_time(@clock)
  @listings[name] = listing
}

fn Station.replace(edit self, name: Str, length: Int) {
  current = @listings.get(name) else return
  listing = Listing { ..current, length }
  @board.replace(name, "", length) catch refusal {
    expect length > current.length
    @expect_fair_refusal(name, listing, refusal)
    fail refusal
  }

  expect listing.has_time(@clock)
  @listings[name] = listing
}

fn Station.set_until(edit self, name: Str, edit rng: random.Rng) {
  current = @listings.get(name) else {
    expect @board.set_until(name, @clock + 100) fails :unknown_name
    return
  }

  near = max(current.from, @clock) + current.length - 2 + rng.below([10, 300][rng.below(2)])
  until = if rng.below(6) == 0 { none } else { some(near) }
  var listing = Listing { ..current, until: until else never_ends }
  if until is not none { listing.window_from = current.window_from else @clock }
  @board.set_until(name, until) catch refusal {
    is_owed_a_start = current.max_gap is not none and current.last_start is none
    expect listing.until > current.until or is_owed_a_start or refusal is :window_too_short
    @expect_fair_refusal(name, listing, refusal)
    fail refusal
  }

  expect listing.has_time(@clock)
  expect @board.window(name) == listing.window_from.map(from => Window { from, until })
  @listings[name] = listing
}

// Only an item that overlaps can be in the way.
fn Station.expect_fair_refusal(self, name: Str, listing: Listing, refusal: carousel.Refusal) {
  expect (refusal is :window_too_short) == not listing.has_time(@clock)
  rivals = @listings.filter((other_name, other) => {
    other_name != name and other.from < listing.until and listing.from < other.until
  })

  meets_promise = rivals.any((_, rival) => rival.max_gap is not none)
  match refusal {
    :too_long => expect meets_promise
    :no_room => expect meets_promise or (listing.max_gap is some(gap) and gap < listing.length)
    // A promise that has to make way may crowd an item out anywhere in its own window.
    :crowds_out(other) =>
      expect @listings[other].max_gap is none and (rivals.has(other) or meets_promise)
    else => expect refusal is :window_too_short
  }
}

pub fn Station.attempt(edit self, edit rng: random.Rng, names: Int, changes_ends: Bool) {
  name = "{rng.below(names)}"
  length = 1 + rng.below([6, 40][rng.below(2)])
  match rng.below(if changes_ends { 20 } else { 14 }) {
    0..=3 => @book(name, length, edit rng)
    4 => @replace(name, length)
    5 => @replace(@board.peek()?.name else name, length)
    6 => @board.set_popularity(name, 1 << rng.below(6))
    7 => expect @board.remove(name) == (@listings.swap_remove(name) is not none)
    8 | 9 => @idle(edit rng)
    14..=17 => @set_until(name, edit rng)
    18 => @set_until(@board.peek()?.name else name, edit rng)
    else => for _ in 0..rng.below(4) { @send() }
  }
}

pub fn watch(seed: Int, changes_ends: Bool = false) {
  var rng = random.new(seed), station = Station { board: Carousel<Text>.new() }
  names = 2 + rng.below(10)
  for _ in 0..300 {
    before = copy station.board
    station.attempt(edit rng, names, changes_ends) catch _ { expect station.board == before }
    expect station.board.now() == station.clock
    expect station.board.names().sorted() == station.listings.keys().sorted()
  }
}
