// Changes a schedule at random, beside a plain list of the turns that are owed.

import random

type Watcher {
  schedule: Schedule,
  waiting: List<Text> = [],
  // How many kept turns have left each item without the room that it had, since it was last sent.
  crowded_out: Map<Text, Int> = Map(),
}

fn Watcher.fits(self, name: Str) -> Bool {
  @schedule.rotation.shares[name].length <= @schedule.timetable.room()
}

fn Watcher.send(edit self) {
  now = @schedule.timetable.now
  fitted = @schedule.rotation.shares.keys().filter(name => @fits(name))
  owed = @waiting.filter(name => fitted.has(name))
  (turn, _) = @schedule.next() else return
  was_shut_out = (@crowded_out.get(turn.name) else 0) >= 3
  if owed.first() is some(name) {
    expect turn.start == now and (turn.name == name or was_shut_out)
  }

  if was_shut_out or not owed.is_empty() {
    for name in fitted.filter(name => not @fits(name)) { @crowded_out.increment(name) }
  }

  @forget(turn.name)
}

fn Watcher.forget(edit self, name: Str) {
  @waiting.retain(other => other != name)
  @crowded_out.swap_remove(name)
}

// Resizes the item that's next, if it plainly isn't filling a scrap: everything else fits too.
fn Watcher.resize_next(edit self, length: Ticks) {
  turn = @schedule.peek() else return
  if not @schedule.rotation.shares.all((name, _) => @fits(name)) { return }
  @schedule.resize(turn.name, length)
  @waiting.push_unique(turn.name)
  if @fits(turn.name) { @send() }
}

fn Watcher.take_step(edit self, edit rng: random.Rng) {
  name = "{rng.below(7)}"
  length = rng.below(if rng.below(3) == 0 { 40 } else { 6 }) + 1
  popularity = 1 << rng.below(10)
  match rng.below(12) {
    0 => @schedule.add(name, length, popularity, none)
    1 => @schedule.add(name, length, popularity, 30 + rng.below(100))
    2 => @schedule.set_popularity(name, popularity)
    3 => {
      @schedule.remove(name)
      @forget(name)
    }
    4 | 5 => if @waiting.has(name) or @schedule.peek()?.name != name {
      @schedule.resize(name, length)
    }
    6 | 7 => @resize_next(rng.below(60) + 1)
    else => @send()
  }
}

test "whatever else changes, the next item goes as soon as its new length fits" (seed: Int) {
  var watcher = Watcher { schedule: Schedule() }, rng = random.new(seed)
  for _ in 0..1000 {
    watcher.take_step(edit rng) catch _ {}
  }
}

// Renews alerts until openings are held, and now and then lengthens the alert that's next.
fn lengthen_alerts(seed: Int) {
  var rng = random.new(seed), schedule = Schedule()
  schedule.add("film", 10 + 5 * rng.below(8), 1, none)
  schedule.add("page", 1 + rng.below(15), 100, none)
  for _ in 0..40 {
    alert = "{rng.below(3)}"
    schedule.remove(alert)
    schedule.add(alert, 1 + rng.below(6), [1, 100][rng.below(2)], 20 + 10 * rng.below(8)) catch _ {}
    due = schedule.peek() else panic("there are items")
    if schedule.timetable.promises.has(due.name) and rng.below(2) == 0 {
      expect_still_next(edit schedule, due, due.length + 1 + rng.below(3))
    }

    _ = schedule.next()
  }
}

fn expect_still_next(edit schedule: Schedule, due: Turn, length: Ticks) {
  has_turn = not due.is_reserved and not schedule.rotation.has_had_share(due.name)
  is_first = has_turn and schedule.rotation.queue.waiting.is_empty()
  schedule.resize(due.name, length) catch _ { return }
  if is_first and length <= schedule.timetable.room() { expect schedule.peek()?.name == due.name }
}

test "the next item stays next if its new length fits, wherever the slots move" (seed: Int) {
  lengthen_alerts(seed)
}

test "slots that move behind a held opening don't let a longer item take the turn" {
  lengthen_alerts(each(515, 3120, 4016))
}

fn Schedule.set_until(edit self, name: Str, until: Int) {
  var undoable = Undoable { current: self }
  undoable.set_until(name, until)
  self = undoable.current
}

// Changes the end of the item that's next, among promises that may have to move for it.
fn change_next_ends(seed: Int) {
  var rng = random.new(seed), schedule = Schedule()
  for _ in 0..200 {
    from = schedule.timetable.now + rng.below(2) * rng.below(150)
    max_gap = if rng.below(2) == 0 { some(40 + 10 * rng.below(8)) } else { none }
    length = 1 + rng.below([8, 40][rng.below(2)])
    popularity = 1 + rng.below(99)
    schedule.add("{rng.below(6)}", length, popularity, max_gap, from, from + 200) catch _ {}
    due = schedule.peek() else continue
    until = due.start + due.length + rng.below([20, 300][rng.below(2)])
    expect_turn_kept(edit schedule, due, until)
    _ = schedule.next()
  }
}

fn expect_turn_kept(edit schedule: Schedule, due: Turn, until: Int) {
  has_begun = schedule.rotation.shares.has(due.name)
  fills_scrap = has_begun and schedule.rotation.has_had_share(due.name)
  is_first = schedule.rotation.queue.waiting.is_empty() and not fills_scrap
  schedule.set_until(due.name, until) catch _ { return }
  next = schedule.peek() else panic("the item is still listed")
  if due.is_reserved {
    if due.start == schedule.timetable.now and has_begun { expect next == due }
  } else if not has_begun {
    expect next.name == due.name or schedule.bookings.upcoming[due.name].kept_turn is not none
  } else if is_first and due.length <= schedule.timetable.room() {
    expect next == due
  } else if is_first {
    expect schedule.rotation.queue.waiting == [due.name]
  }
}

test "the next item keeps its turn when its end changes, wherever the slots move" (seed: Int) {
  change_next_ends(seed)
}

test "an item that's next before its window keeps its turn when its end brings a slot forward" {
  var schedule = Schedule()
  schedule.add("draft", 40, 1, 60, from: 100)
  schedule.add("exits", 5, 1, 60, from: 100)
  schedule.remove("draft")
  schedule.add("sale", 40, 100, none, from: 100, until: 150)
  schedule.add("alarm", 5, 1, 60, from: 230, until: 235)
  expect schedule.peek()?.name == "sale"
  schedule.set_until("sale", 1000)
  expect schedule.peek()?.name == "exits"
    and schedule.bookings.upcoming["sale"].kept_turn is not none
}
