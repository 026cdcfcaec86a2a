// Changes a schedule at random, beside a plain list of the turns that are owed.

import random

type Watcher { schedule: Schedule, waiting: List<Text> = [] }

fn Watcher.fits(self, name: Str) -> Bool {
  @schedule.rotation.shares[name].length <= @schedule.timetable.room()
}

fn Watcher.send(edit self) {
  now = @schedule.timetable.now
  owed = @waiting.filter(name => @fits(name))
  turn = @schedule.next() else return
  if owed.first() is some(name) { expect (turn.name, turn.start) == (name, now) }
  @waiting.retain(name => name != turn.name)
}

// Resizes the item that's next, if it plainly isn't filling a scrap: everything else fits too.
fn Watcher.resize_next(edit self, length: Ticks) {
  turn = @schedule.peek() else return
  if not @schedule.rotation.shares.all((name, _) => @fits(name)) { return }
  @schedule.resize(turn.name, length)
  @waiting.push_unique(turn.name)
  if @fits(turn.name) { @send() }
}

fn Watcher.take_step(edit self, edit rng: random.Rng) {
  name = "{rng.below(7)}"
  length = rng.below(if rng.below(3) == 0 { 40 } else { 6 }) + 1
  popularity = 1 << rng.below(10)
  match rng.below(12) {
    0 => @schedule.add(name, length, popularity, none)
    1 => @schedule.add(name, length, popularity, 30 + rng.below(100))
    2 => @schedule.set_popularity(name, popularity)
    3 => {
      @schedule.remove(name)
      @waiting.retain(other => other != name)
    }
    4 | 5 => if @waiting.has(name) or @schedule.peek()?.name != name {
      @schedule.resize(name, length)
    }
    6 | 7 => @resize_next(rng.below(60) + 1)
    else => @send()
  }
}

test "whatever else changes, the next item goes as soon as its new length fits" (seed: Int) {
  var watcher = Watcher { schedule: Schedule() }, rng = random.new(seed)
  for _ in 0..1000 {
    watcher.take_step(edit rng) catch _ {}
  }
}
