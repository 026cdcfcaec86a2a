// The rules that span a run of calls. This file is only here for its proofs.

import ./carousel { Carousel, Popularity, Ticks, Transmission, Window }

pub type Step =
  | send
  | idle_until(Int)
  | add(Text, Ticks, Popularity, Ticks?, Int?, Int?)
  | replace(Text, Ticks)
  | set_popularity(Text, Popularity)
  | set_until(Text, Int?)
  | remove(Text)

// Whether a step replaces an item, removes it or gives it a new end.
fn Step.alters(self, item: Str) -> Bool {
  match self {
    :replace(name, _) | :set_until(name, _) | :remove(name) => name == item
    else => false
  }
}

// Books a promise, with a window or without, and then takes the steps until its item is removed or
// has gone. Returns whether the promise was kept, up to whatever end the item had at the time,
// judged only by what a caller can see.
pub fn keeps_booking(
  edit board: Carousel<Text>,
  watched: Str,
  first_length: Ticks,
  max_gap: Ticks,
  popularity: Popularity,
  from: Int?,
  first_until: Int?,
  steps: [Step],
) -> Bool {
  claim result

  board.add(watched, "", first_length, popularity, max_gap, from, first_until) catch _ {
    return true
  }

  beginning = max(from else board.now(), board.now())
  var due_by = beginning + max_gap, was_sent = false, until = first_until
  for step in steps {
    invariant board.window(watched)?.until == until and beginning <= board.earliest_start(watched)
    invariant board.max_gap(watched) == max_gap
    invariant board.first_due(watched) == if was_sent { none } else { some(due_by) }
    invariant board.deadline(watched) is some(deadline) and deadline <= due_by
    invariant due_by - max_gap <= max(beginning, board.now())

    if step is :remove(name) and name == watched { break }
    if step is :set_until(name, end) and name == watched {
      board.set_until(name, end) catch _ { continue }
      until = end
      continue
    }

    length = board.length(watched) else return false
    spec was_owed = board.is_owed(watched)
    prove length <= max_gap
    prove if was_owed { board.has_slot(watched) }
    prove was_owed or (was_sent and until is some(end) and due_by + length > end)
    spec earliest = board.earliest_start(watched)
    if take_step(edit board, step) is some(sent) and sent.name == watched {
      prove earliest <= sent.start
      prove if was_owed { sent.start <= due_by }
      prove if until is some(end) { sent.start + length <= end }
      if sent.start < beginning or sent.start > due_by { return false }
      if until is some(end) and sent.start + sent.length > end { return false }
      due_by = sent.start + max_gap
      was_sent = true
    }

    // The item can't go, or the gap pass, until the promise has run out.
    has_run_out = was_sent and until is some(end) and due_by + length > end
    prove board.length(watched) is not none or (until is some(end) and board.now() + length > end)
    prove if not was_sent and until is some(end) { board.now() + length <= end }
    prove has_run_out or board.now() <= due_by
    prove has_run_out or board.length(watched) is not none
    if board.length(watched) is none { return has_run_out }
    if board.now() > due_by { return false }
  }

  true
}

fn take_step(edit board: Carousel<Text>, step: Step) -> Transmission<Text>? {
  // Without these, its callers take a long search through each kind of step.
  claim board.now() >= (old board).now()
  claim every name: Text {
    if (old board).has_slot(name) and (old board).deadline(name) is some(deadline) {
      result?.name == name or board.now() <= deadline
    }
  }

  claim every name: Text {
    if is_kept_listed(old board, step, board, name) {
      board.window(name) == (old board).window(name)
        and board.max_gap(name) == (old board).max_gap(name)
        and board.first_due(name)
          == if result?.name == name { none } else { (old board).first_due(name) }
    }
  }

  claim every name: Text {
    if is_kept_listed(old board, step, board, name) and (old board).deadline(name) is some(before) {
      board.deadline(name) is some(after)
        and (after <= before
          or (result is some(sent)
            and sent.name == name
            and board.max_gap(name) is some(gap)
            and after == sent.start + gap))
    }
  }

  claim every name: Text {
    step.alters(name)
      or board.keeps_hold(old board, name)
      or (step is :send and (old board).fits(name))
  }

  match step {
    :send => return board.next()
    :idle_until(tick) => board.idle_until(tick) catch _ {}
    :add(name, ticks, demand, gap, begins, ends) => board.add(
      name,
      "",
      ticks,
      demand,
      gap,
      begins,
      ends,
    ) catch _ {}
    :replace(name, ticks) => board.replace(name, "", ticks) catch _ {}
    :set_popularity(name, demand) => board.set_popularity(name, demand) catch _ {}
    :set_until(name, end) => board.set_until(name, end) catch _ {}
    :remove(name) => { _ = board.remove(name) }
  }

  none
}

// Whether an item is listed before and after a step that doesn't change its end.
spec fn is_kept_listed(
  before: Carousel<Text>,
  step: Step,
  after: Carousel<Text>,
  name: Text,
) -> Bool {
  before.length(name) is not none
    and after.length(name) is not none
    and not (step is :set_until(changed, _) and changed == name)
}

// Sends for as long as the longest period, and returns whether there was a moment at which the
// channel was free and the watched item fitted.
pub fn gets_room(
  edit board: Carousel<Text>,
  watched: Str,
  longest_period: Ticks,
) -> ProofOnly<Bool> {
  proved require board.length(watched) is not none and board.max_gap(watched) is none
  proved require board.is_settled(watched, longest_period)
  proved require every name: Text {
    if board.period(name) is some(period) { period <= longest_period }
  }

  claim result

  until = board.now() + longest_period
  proof carousel.room_comes_soon(board, watched, longest_period)
  spec var had_room = false
  while board.now() < until {
    invariant had_room or any start: Int { start < until and board.has_room_at(watched, start) }

    spec had_room = had_room or board.fits(watched)
    _ = board.next()
  }

  proof_only(had_room)
}

// Takes the steps until the watched item is replaced, removed or given a new end. Returns whether
// it has had room, or else the opening that was held for it is still to come.
pub fn gets_held_room(
  edit board: Carousel<Text>,
  watched: Str,
  start: Int,
  steps: [Step],
) -> ProofOnly<Bool> {
  proved require board.held_from(watched) == start
  claim result

  spec var had_room = false
  for step in steps {
    invariant had_room or board.held_from(watched) == start

    if step.alters(watched) { break }
    spec had_room = had_room or (step is :send and board.fits(watched) and board.now() <= start)
    _ = take_step(edit board, step)
  }

  proof_only(had_room or board.now() <= start)
}
