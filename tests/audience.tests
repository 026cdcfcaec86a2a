// Watches a carousel from outside while it's changed at random.

import carousel { Carousel }
import random

// What the audience was told about an item, and when it last saw it start.
data Listing { content: Int, length: Int, max_gap: Int?, last_start: Int }

type Station { board: Carousel<Int>, listings: Map<Text, Listing> = Map(), clock: Int = 0 }

type Name = a | b | c | d | e | f | g | h

type Step =
  | send(u8)
  | add(Name, u8, u8, u8?)
  | replace(Name, u8)
  | set_popularity(Name, u8)
  | remove(Name)

fn length_from(drawn: u8) -> Int { Int(drawn) % 12 + 1 }

fn Station.send(edit self) {
  announced = @board.peek()
  sent = @board.next() else {
    expect @listings.is_empty() and announced is none
    return
  }

  expect announced == sent
  expect sent.pause >= 0 and sent.start == @clock + sent.pause
  for _, listing in @listings {
    expect listing.length > sent.pause
    if listing.max_gap is some(gap) { expect sent.start - listing.last_start <= gap }
  }

  edit listing = @listings[sent.name]
  expect sent.length == listing.length and sent.content.value == listing.content
  listing.last_start = sent.start
  @clock = sent.start + sent.length
}

fn Station.attempt(edit self, step: Step, content: Int) {
  match step {
    :send(count) => for _ in 0..count % 16 { @send() }
    :add(item, size, popularity, gap) => {
      length = length_from(size)
      max_gap = gap.map(drawn => Int(drawn) + 1)
      @board.add(item.name, content, length, Int(popularity) + 1, max_gap)
      @listings[item.name] = Listing { content, length, max_gap, last_start: @clock }
    }
    :replace(item, size) => {
      length = length_from(size)
      @board.replace(item.name, content, length)
      @listings[item.name] = Listing { ..@listings[item.name], content, length }
    }
    :set_popularity(item, popularity) => @board.set_popularity(item.name, Int(popularity) + 1)
    :remove(item) => {
      expect @board.remove(item.name) == (@listings.swap_remove(item.name) is not none)
    }
  }
}

fn watch(steps: [Step]) {
  var station = Station { board: Carousel<Int>.new() }
  for at, step in steps {
    before = copy station.board
    station.attempt(step, at) catch _ {
      expect station.board == before

      // Content is only refused if it's longer than what it replaces.
      if step is :replace(item, size) and station.listings.get(item.name) is some(listing) {
        expect length_from(size) > listing.length
      }
    }
  }

  // Once the changes stop, every item keeps coming round.
  for _ in 0..3 {
    from = station.clock
    while station.listings.any((_, listing) => listing.last_start <= from) {
      station.send()
      expect station.clock < from + 20_000
    }
  }
}

test "the rules hold whatever is changed" (steps: [Step]) { watch(steps) }

fn byte(edit rng: random.Rng) -> u8 { u8(rng.below(256)) }

test "the rules hold on a crowded channel, over a long run" {
  var rng = random.new(each(0..40)), steps = List<Step>()
  for _ in 0..500 {
    item = Name.all[rng.below(Name.all.size)]
    steps.push(match rng.below(7) {
      0 => :add(item, byte(edit rng), byte(edit rng), none)
      1 | 2 => :add(item, byte(edit rng), byte(edit rng), byte(edit rng) / 2)
      3 => :replace(item, byte(edit rng))
      4 => :remove(item)
      5 => :set_popularity(item, byte(edit rng))
      else => :send(byte(edit rng))
    })
  }

  watch(steps)
}
