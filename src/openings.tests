import random
import ./timetable { Terms }

// Every drawn window begins, and ends if it does, before this tick.
const last_edge = 200

// Every drawn period divides this.
const cycle = 48

fn draw_window(edit rng: random.Rng) -> Window {
  from = rng.below(100)
  Window { from, until: if rng.below(4) == 0 { none } else { from + 1 + rng.below(100) } }
}

fn draw_need(edit rng: random.Rng) -> Need {
  Need { length: 1 + rng.below(20), window: draw_window(edit rng) }
}

fn draw_promises(edit rng: random.Rng) -> Promises {
  var promises = Promises()
  for at in 0..rng.below(10) {
    window = draw_window(edit rng)
    slot = Slot { start: window.from, length: 1 + rng.below(5), period: 6 << rng.below(4) }
    terms = Terms { length: slot.length, max_gap: slot.period, deadline: slot.start, window }
    rivals = promises.values().filter(other => other.terms.window.overlaps(window))
    if rivals.all(other => other.slot.is_clear_of(slot)) {
      promises["{at}"] = Promise { terms, slot }
    }
  }

  promises
}

fn ticks(from: Int, count: Int) -> List<Int> { List.filled_by(count, at => from + at) }

// Whether a tick is covered by the slots that are in force at another, if they went on for ever.
fn is_covered(promises: Promises, tick: Int, as_at: Int) -> Bool {
  promises.any((_, promise) => {
    slot = promise.slot
    promise.terms.window.has(as_at) and (tick - slot.start).floor_mod(slot.period) < slot.length
  })
}

test "the first shortfall is the one that a search of every tick finds" (seed: Int) {
  var rng = random.new(seed)
  promises = draw_promises(edit rng)
  needs = List.filled_by(rng.below(4), _ => draw_need(edit rng))
  expected = ticks(0, last_edge).find_where(as_at => {
    var widest = 0, width = 0
    for tick in 0..2 * cycle {
      width = if is_covered(promises, tick, as_at) { 0 } else { width + 1 }
      widest = max(widest, width)
    }

    needs.any(need => need.window.has(as_at) and need.length > widest)
  })

  expect first_shortfall(promises, needs, windows.all_time) == expected
}

test "the next opening is the one that a search of every tick finds" (seed: Int) {
  var rng = random.new(seed)
  promises = draw_promises(edit rng)
  need = draw_need(edit rng)
  free = ticks(0, last_edge + cycle).filter(start => {
    ticks(start, need.length)
      .all(tick => need.window.has(tick) and not is_covered(promises, tick, tick))
  })

  found = next_opening(promises, need)
  if found is some(start) { expect free.has(start) }
  if not free.has(need.window.from) { expect found == free.min() }
}
