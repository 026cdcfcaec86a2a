// Every item keeps coming round while the changes never stop.
//
// Changes that are drawn afresh each time soon let an item through by luck. So these repeat a
// habit, which shuts an item out for good if it does so once.

import carousel { Carousel }
import random

// Each item has to be sent again after a habit has had this many turns to set in.
const settling_turns = 1000

// A rare, long item earns a turn for each 77 of a popular, short one, and there can be 10 of those.
// It can be held back for 32 such intervals. That leaves out the turns that slots take, so a very
// long search can find a habit that's slower than this (see "Held openings" in NOTES.md).
const max_turns_away = 32 * 770

type Change =
  | reweigh
  | resize_page
  | swap_guest
  | resize_notice
  | swap_alert
  | book_guest
  | book_alert
  | idle
  | hide_end
  | move_end

const immediate_changes: List<Change> = [
  :reweigh,
  :resize_page,
  :swap_guest,
  :resize_notice,
  :swap_alert,
]

const booking_changes: List<Change> = [:book_guest, :book_alert, :idle]

fn draw_length(edit rng: random.Rng) -> Int { 1 + rng.below([6, 50][rng.below(2)]) }

fn draw_popularity(edit rng: random.Rng) -> Int { [1, 4, 100][rng.below(3)] }

// Notices have promises and pages don't. Neither is ever removed.
fn draw_board(edit rng: random.Rng) -> Carousel<Text> {
  var board = Carousel<Text>.new()
  for at in 0..rng.below(4) {
    board.add(
      "notice {at}",
      "",
      1 + rng.below(6),
      draw_popularity(edit rng),
      10 + rng.below(70),
    ) catch _ {}
  }

  for at in 0..1 + rng.below(4) {
    length = 1 + rng.below(if at == 0 { 60 } else { 12 })
    board.add("page {at}", "", length, draw_popularity(edit rng)) catch _ {}
  }

  board
}

fn attempt(edit board: Carousel<Text>, change: Change, edit rng: random.Rng) {
  // Half of the changes to pages are aimed at the one that's next.
  due = board.peek()?.name else ""
  page = if rng.below(2) == 0 and due.starts_with("page") { due } else { "page {rng.below(4)}" }
  length = draw_length(edit rng)
  popularity = draw_popularity(edit rng)
  match change {
    :reweigh => board.set_popularity(page, popularity)
    :resize_page => board.replace(page, "", length)
    :swap_guest => {
      guest = "guest {rng.below(2)}"
      _ = board.remove(guest)
      if rng.below(4) > 0 { board.add(guest, "", length, popularity) }
    }
    :resize_notice => board.replace("notice {rng.below(3)}", "", length)
    :swap_alert => {
      alert = "alert {rng.below(2)}"
      _ = board.remove(alert)
      if rng.below(4) > 0 {
        board.add(alert, "", length, popularity, 10 + rng.below(100))
      }
    }
    :book_guest | :book_alert => {
      name = "{change.name} {rng.below(4)}"
      if rng.below(2) == 0 { _ = board.remove(name) }
      max_gap = if change is :book_alert { some(10 + rng.below(100)) } else { none }
      from = board.now() + rng.below(100)
      board.add(name, "", length, popularity, max_gap, from, from + length + rng.below(100))
    }
    :idle => board.idle_until(board.now() + rng.below(5))
    :hide_end => {
      board.set_until(page, board.now() + (board.length(page) else 0) + rng.below(10))
      attempt(edit board, :swap_alert, edit rng) catch _ {}
      board.set_until(page, none) catch _ {
        // The page would have to go, so the alerts that took its time do instead.
        for name in board.names().filter(name => name.contains("alert")) { _ = board.remove(name) }
        board.set_until(page, none)
      }
    }
    :move_end => {
      name = "{["alert", "book_alert", "book_guest"][rng.below(3)]} {rng.below(2)}"
      board.set_until(name, board.now() + rng.below(200))
    }
  }
}

// The changes either go round in a short cycle, or are the same whenever the same item has been
// sent.
fn follow_habit(seed: Int, changes: [Change]) {
  var rng = random.new(seed), board = draw_board(edit rng)
  var last_turns = Map.of(board.names(), name => (name, 0)), habits = Map<Text, Int>(), cue = ""
  cycle = 1 + rng.below(6)
  follows_items = rng.below(2) == 0
  var turn = 0
  while last_turns.any((_, last_turn) => last_turn < settling_turns) {
    var habit = random.new(habits.get_or_insert(cue, rng.below(1 << 30)))
    for _ in 0..habit.below(5) {
      change = changes[habit.below(changes.size)]
      attempt(edit board, change, edit habit) catch _ {}
    }

    sent = board.next() else panic("the first item always fits")
    if last_turns.has(sent.name) { last_turns[sent.name] = turn }
    for _, last_turn in last_turns { expect turn - last_turn <= max_turns_away }
    cue = if follows_items { sent.name } else { "{turn % cycle}" }
    turn += 1
  }
}

test "every item keeps coming round under a habit of changes" (seed: Int) {
  follow_habit(seed, immediate_changes)
}

test "every item keeps coming round under a habit that includes bookings" (seed: Int) {
  follow_habit(seed, immediate_changes + booking_changes)
  follow_habit(seed, booking_changes)
}

test "every item keeps coming round under a habit that includes new ends" (seed: Int) {
  set_time_limit(120s)
  follow_habit(seed, Change.all)
  follow_habit(seed, [:hide_end, :move_end, :swap_alert, :book_alert])
}

test "every item keeps coming round under a habit of one kind of change" (
  seed: Int,
  change: Change,
) {
  follow_habit(seed, [change])
}

test "habits that once shut an item out" {
  for seed in [14_182, 16_278, 42_932, 46_509, 56_724] { follow_habit(seed, [:reweigh]) }
  for seed in [5315, 22_956, 122_138] { follow_habit(seed, [:reweigh, :resize_page]) }
  for seed in [8686, 17_559, 28_190, 48_659] { follow_habit(seed, [:reweigh, :swap_guest]) }
  for seed in [16_466, 17_088, 17_447, 18_551] { follow_habit(seed, [:resize_page, :swap_alert]) }
  for seed in [1479, 8521, 14_043] { follow_habit(seed, immediate_changes) }
  follow_habit(32_255, [:resize_page, :resize_notice, :swap_alert])
}

// Each chime has the channel up to its slot, and is then ended while it's still next.
test "last calls don't shut a long item out" {
  var board = Carousel<Text>.new(), last_film = 0
  board.add("film", "", 50, popularity: 1_000_000)
  for turn in 0..5000 {
    _ = board.remove("chime")
    board.add("draft", "", 10, max_gap: 100)
    board.add("chime", "", 1, max_gap: 100)
    expect board.remove("draft")
    if board.next()?.name == "film" { last_film = turn }
    board.set_until("chime", board.now() + 1)
    if board.next()?.name == "film" { last_film = turn }
    expect turn - last_film <= 2000
  }
}

test "an end that cuts a held opening down, and is put back, doesn't shut its item out" {
  follow_habit(7848, [:hide_end, :move_end, :swap_alert, :book_alert])
}
