// Times a carousel of 10,000 items, of which 1,000 have promises, and then a booked day.

import carousel { Carousel }
import random

fn timed<E>(label: Str, work: fn() fails E) fails E {
  began = Clock.monotonic()
  work()
  Console.print("{label}: {(Clock.monotonic() - began).ms()} ms")
}

fn book_day() -> Carousel<Int> {
  var board = Carousel<Int>.new(), rng = random.new(1)
  for number in 0..1000 {
    from = rng.below(80_000)
    until = from + 1000 + rng.below(5400)
    max_gap = if number % 10 == 0 { some(120 + rng.below(600)) } else { none }
    board.add("{number}", number, 1 + rng.below(15), 1 + rng.below(100), max_gap, from, until)
  }

  board
}

fn play_out(take board: Carousel<Int>) {
  while board.next() is not none {}
}

fn run_late(edit board: Carousel<Int>) {
  for name in board.names() {
    until = board.window(name)?.until else panic("it was booked")
    board.set_until(name, until + 600)
  }
}

fn main() {
  var board = Carousel<Int>.new(), rng = random.new(1)
  timed("add 9,000 items", () => {
    for rank in 1..=9000 {
      board.add("page {rank}", rank, rng.below(20) + 1, 1_000_000 / rank)
    }
  })

  timed("add 1,000 promises", () => {
    for number in 0..1000 {
      board.add("notice {number}", number, rng.below(20) + 1, max_gap: 1000 + rng.below(200_000))
    }
  })

  timed("refuse a promise", () => {
    board.add("film", 0, 5000, max_gap: 1_000_000) catch refusal { Console.print("{refusal}") }
  })

  timed("resize 1,000 items", () => {
    for rank in 1..=1000 { board.replace("page {rank}", 0, rng.below(20) + 1) }
  })

  timed("send 10,000 items", () => {
    for _ in 0..10_000 { _ = board.next() }
  })

  timed("forecast", () => Console.print("mean wait {board.expected_waits(100_000).mean}"))

  timed("refresh 9,000 popularities before each of 100 items", () => {
    for _ in 0..100 {
      for rank in 1..=9000 {
        board.set_popularity("page {rank}", rng.below(2_000_000 / rank) + 1)
      }

      _ = board.next()
    }
  })

  timed("lengthen the next item before each of 1,000", () => {
    for _ in 0..1000 {
      due = board.peek() else panic("there are items")
      if board.max_gap(due.name) is none { board.replace(due.name, 0, 200) }
      _ = board.next()
    }
  })

  for (kind, until) in [("page", 1_000_000), ("notice", 1_000_000), ("notice", 2_000_000)] {
    timed("end 999 of the {kind}s at {until}", () => {
      for number in 1..1000 { board.set_until("{kind} {number}", until) }
    })
  }

  timed("book and play a day of 1,000 items, with 100 promises", () => play_out(book_day()))

  var day = book_day()
  timed("make every booking of that day end later", () => run_late(edit day))
}
