// Digests of every answer in long runs of drawn calls, so that a change to any of them is noticed.
// One caller uses neither windows nor idle time, and the other uses both but never changes an end.

import carousel { Carousel }
import random

fn answer(edit board: Carousel<Text>, edit rng: random.Rng, is_restless: Bool) -> Text {
  name = "{rng.below(9)}"
  length = 1 + rng.below([6, 50][rng.below(2)])
  popularity = 1 + rng.below(200)
  match rng.below(if is_restless { 40 } else { 12 }) {
    0 => board.add(name, "", length, popularity)
    1 | 2 => board.add(name, "", length, popularity, 10 + rng.below(300))
    3 => board.replace(name, "", length)
    4 => board.replace(board.peek()?.name else name, "", length)
    5 => board.set_popularity(name, popularity)
    6 => return "{board.remove(name)}"
    7 if rng.below(8) == 0 => return "{board.expected_waits(length, max_turns: 100)}"
    7..=22 => {
      sent = board.next() else return "empty"
      return "{sent.name} {sent.pause} {sent.start}"
    }
    else => {
      // Renewing alerts gets openings held.
      alert = "alert {rng.below(2)}"
      _ = board.remove(alert)
      board.add(alert, "", 1 + length % 6, popularity, 40 + rng.below(60))
    }
  }

  "{board.names().map(item => (item, board.period(item) else 0))}"
}

fn booked_answer(edit board: Carousel<Text>, edit rng: random.Rng, is_restless: Bool) -> Text {
  name = "{rng.below(20)}"
  from = board.now() + rng.below(300) - 30
  match rng.below(6) {
    0 => board.idle_until(board.now() + rng.below(10))
    1 | 2 => {
      max_gap = if rng.below(2) == 0 { some(10 + rng.below(200)) } else { none }
      board.add(
        name,
        "",
        1 + rng.below(20),
        1 + rng.below(200),
        max_gap,
        from,
        from + rng.below(300),
      )
    }
    else => return answer(edit board, edit rng, is_restless)
  }

  "{board.now()} {board.names()} {board.period(name) else 0}"
}

fn digest(first_seed: Int) -> u64 { digest_of(first_seed, has_bookings: false) }

fn booked_digest(first_seed: Int) -> u64 { digest_of(first_seed, has_bookings: true) }

fn digest_of(first_seed: Int, has_bookings: Bool) -> u64 {
  var hash: u64 = 0
  for seed in first_seed..first_seed + 10 {
    var board = Carousel<Text>.new(), rng = random.new(seed)
    for _ in 0..1000 {
      said = (if has_bookings {
        booked_answer(edit board, edit rng, is_restless: seed % 2 == 0)
      } else {
        answer(edit board, edit rng, is_restless: seed % 2 == 0)
      }) catch refusal {
        "{refusal}"
      }

      for byte in said.bytes { hash = hash *% 1_000_003 +% u64(byte) }
    }
  }

  hash
}

test digest {
  0  => 1160068898371056396
  10 => 16377464926236350805
  20 => 5364286716404843963
  30 => 13916856451964187042
}

test booked_digest {
  0  => 790760991073869251
  10 => 2776044894385523795
  20 => 13103222308500503725
  30 => 747053157015676054
}
