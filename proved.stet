// The rules that span a run of calls. This file is only here for its proofs.

import ./carousel { Carousel, Popularity, Ticks }

pub type Step =
  | send
  | add(Text, Ticks, Popularity, Ticks?)
  | replace(Text, Ticks)
  | set_popularity(Text, Popularity)
  | remove(Text)

// Asks for a promise, and then takes the steps until its item is removed. Returns the longest that
// the channel went without starting that item, judged only by the transmissions.
pub fn longest_absence(
  edit board: Carousel<Text>,
  watched: Str,
  length: Ticks,
  max_gap: Ticks,
  popularity: Popularity,
  steps: [Step],
) -> Int {
  claim result <= max_gap

  board.add(watched, "", length, popularity, max_gap) catch _ { return 0 }
  var last_start = board.now(), longest = 0
  for step in steps {
    invariant last_start <= board.now()
    invariant longest <= max_gap and board.max_gap(watched) == max_gap
    invariant board.deadline(watched) is some(deadline) and deadline <= last_start + max_gap

    match step {
      :send => if board.next() is some(sent) {
        if sent.name == watched {
          longest = max(longest, sent.start - last_start)
          last_start = sent.start
        }

        longest = max(longest, sent.start + sent.length - last_start)
      }
      :add(name, ticks, demand, gap) => board.add(name, "", ticks, demand, gap) catch _ {}
      :replace(name, ticks) => board.replace(name, "", ticks) catch _ {}
      :set_popularity(name, demand) => board.set_popularity(name, demand) catch _ {}
      :remove(name) => {
        if name == watched { break }
        _ = board.remove(name)
      }
    }
  }

  longest
}

// Sends for as long as the longest period, and returns whether there was a moment at which the
// channel was free and the watched item fitted.
pub fn gets_room(
  edit board: Carousel<Text>,
  watched: Str,
  longest_period: Ticks,
) -> ProofOnly<Bool> {
  proved require board.length(watched) is not none and board.max_gap(watched) is none
  proved require every name: Text {
    if board.period(name) is some(period) { period <= longest_period }
  }

  claim result

  until = board.now() + longest_period
  proof carousel.room_comes_soon(board, watched, longest_period)
  spec var had_room = false
  while board.now() < until {
    invariant had_room or any start: Int { start < until and board.has_room_at(watched, start) }

    spec had_room = had_room or board.fits(watched)
    _ = board.next()
  }

  proof_only(had_room)
}

// Takes the steps until the watched item is replaced or removed. Returns whether it has had room,
// or else the opening that was held for it is still to come.
pub fn gets_held_room(
  edit board: Carousel<Text>,
  watched: Str,
  start: Int,
  steps: [Step],
) -> ProofOnly<Bool> {
  proved require board.held_from(watched) == start
  claim result

  spec var had_room = false
  for step in steps {
    invariant had_room or board.held_from(watched) == start

    match step {
      :send => {
        spec had_room = had_room or (board.fits(watched) and board.now() <= start)
        _ = board.next()
      }
      :add(name, ticks, demand, gap) => board.add(name, "", ticks, demand, gap) catch _ {}
      :set_popularity(name, demand) => board.set_popularity(name, demand) catch _ {}
      :replace(name, _) | :remove(name) if name == watched => break
      :replace(name, ticks) => board.replace(name, "", ticks) catch _ {}
      :remove(name) => { _ = board.remove(name) }
    }
  }

  proof_only(had_room or board.now() <= start)
}
