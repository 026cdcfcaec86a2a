// Promises that are booked one after another.
//
// Each leaves the other items an opening, but its window may end before that comes. So they could
// shut an item out just as a stream of new promises could, and they're held to the same limit.

import ./openings { Need, Promises }
import ./shortage { max_changes }
import ./slots { Ticks }
import ./windows { Window }

// `max_changes` promised windows in a row, and the longest need that lasts through them. It has to
// have room to start between `from` and `until`, or at either.
pub data Stream { from: Int, until: Int, length: Ticks }

// The time in which the stream's opening has to lie.
pub fn Stream.window(self) -> Window { Window { from: @from, until: @until.checked_add(@length) } }

pub fn Stream.find_opening(self, promises: Promises) -> Int? {
  if openings.is_unreserved(promises, @from, @length) { return @from }
  openings.next_opening(promises, Need { length: @length, window: @window() })
}

// Returns the streams that are still to begin, and that a slot in this window could crowd.
pub fn near(window: Window, promises: Promises, needs: [Need], now: Int) -> List<Stream> {
  var booked =
    promises.filter_map((_, promise) => (promise.terms.window.from, try promise.terms.window.until))
  booked.retain(((from, _)) => from >= now)
  booked.sort_by_int(((_, until)) => until)
  if booked.size < max_changes { return [] }

  longest = needs.max_by(need => need.length)?.length else return []
  var found = List<Stream>()
  for at, (from, _) in booked {
    if not window.ends_after(from) { continue }
    until = end_of_stream(from, booked[at..]) else continue
    if until <= window.from - longest { continue }
    length = Ticks.of(longest_throughout(needs, from, until)) else continue
    stream = Stream { from, until, length }
    if stream.window().overlaps(window) { found.push(stream) }
  }

  found
}

// Returns the soonest that enough windows in a row can be over. They're in order of their ends.
fn end_of_stream(start: Int, booked: [(Int, Int)]) -> Int? {
  var end = start, count = 0
  for (from, until) in booked {
    if from < end { continue }
    end = until
    count += 1
    if count == max_changes { return end }
  }

  none
}

fn longest_throughout(needs: [Need], from: Int, until: Int) -> Int {
  var longest = 0
  for need in needs {
    if need.window.has(from) and need.window.has(until - 1) { longest = max(longest, need.length) }
  }

  longest
}
