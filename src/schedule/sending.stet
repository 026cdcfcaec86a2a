// Chooses each transmission, moves the clock, and lets items arrive and leave as it moves.

part of schedule

pub data Turn { name: Text, start: Int, length: Ticks, is_reserved: Bool }

pub fn Schedule.peek(self) -> Turn? {
  claim (result is none) == (@rotation.shares.is_empty() and @bookings.upcoming.is_empty())
    or not @is_up_to_date()
  claim if @is_up_to_date() and result is some(turn) { @allows(turn) }

  claim if @rotation.queue.waiting.first_where(name => @fits(name)) is some(first) {
    result is some(turn) and turn.name == first and turn.start == @timetable.now
  }

  // Nothing could have been sent whole before it.
  claim if @is_up_to_date() {
    every name: Text {
      if @length(name) is some(length) {
        result is some(turn)
          and turn.start < max(@bookings.window(name).from, @timetable.now) + length
      }
    }
  }

  next_turn(@timetable, @rotation, @bookings)
}

fn next_turn(timetable: Timetable, rotation: Rotation, bookings: Bookings) -> Turn? {
  now = timetable.now
  if rotation.pick(now, timetable.room()) is some(name) {
    return Turn { name, start: now, length: rotation.shares[name].length, is_reserved: false }
  }

  if bookings.first_to_fit(Window { from: now, until: timetable.first_start() }) is some(name) {
    start = bookings.window(name).from
    return Turn { name, start, length: bookings.upcoming[name].length, is_reserved: false }
  }

  name = try timetable.first()
  slot = timetable.promises[name].slot
  Turn { name, start: slot.start, length: slot.length, is_reserved: true }
}

// Takes the next turn. Also returns the items that have gone by its end.
pub fn Schedule.next(edit self) -> (Turn, List<Text>)? {
  proved require @is_up_to_date()
  claim @is_up_to_date() and identical(result?.0, (old self).peek())
  claim if result is none {
    every name: Text { @length(name) is none }
  }

  claim if result is some((_, gone)) {
    @only_loses(old self, gone)
  } else {
    identical(self, old self)
  }

  claim if result is some((turn, _)) { @has_sent(turn, old self) }
  claim if result is some((turn, gone)) and old @bookings.windows.is_empty() {
    gone.is_empty()
      and queue.keeps_order(old @rotation.queue.waiting, turn.name, @rotation.queue.waiting)
  }

  turn = try @peek()
  if turn.start == @timetable.now { return (turn, @send(turn)) }
  gone = @pause_until(turn.start)
  (turn, gone + @send(turn))
}

fn Schedule.send(edit self, turn: Turn) -> List<Text> {
  proved require @is_up_to_date() and @allows(turn) and turn.start == @timetable.now
  claim @is_up_to_date() and @only_loses(old self, result) and @has_sent(turn, old self)
  claim if old @bookings.windows.is_empty() {
    result.is_empty()
      and queue.keeps_order(old @rotation.queue.waiting, turn.name, @rotation.queue.waiting)
  }

  @use_channel(turn)
  @follow_windows(free_from: @timetable.now)
}

fn Schedule.use_channel(edit self, turn: Turn) {
  proved require @is_up_to_date() and @allows(turn) and turn.start == @timetable.now
  claim @has_sent(turn, old self) and identical(@bookings, old @bookings)
  claim every name: Text { @keeps_item(old self, name) }
  claim queue.keeps_order(old @rotation.queue.waiting, turn.name, @rotation.queue.waiting)

  if @timetable.has_awaited_room() { @timetable.extend_shortage(@needs()) }
  if @first_due.swap_remove(turn.name) is not none { @end_history.forget_hurries() }
  if turn.is_reserved {
    @rotation.count_slot(turn.name, turn.start, @timetable.promises[turn.name].slot.period)
    @timetable.use_slot(turn.name)
  } else {
    @rotation.count_turn(turn.name, turn.start, @timetable.room())
    @timetable.use_free_time(turn.length)
  }

  proof queue.nobody_overtakes(old @rotation.queue.waiting, turn.name, @rotation.queue.waiting)
}

// Moves the clock on without sending, and returns the items that have gone.
pub fn Schedule.idle_until(edit self, tick: Int) -> List<Text> fails Refusal {
  proved require @is_up_to_date()
  claim if succeeds {
    @is_up_to_date()
      and @has_only_followed_windows(old self, result)
      and @passes_no_opening(old self)
  }

  claim if fails { identical(self, old self) }
  claim every name: Text { @keeps_first_due(old self, name) }

  if tick <= @timetable.now { return [] }
  if @peek() is some(turn) and turn.start < tick { fail :past_next_start }
  @pause_until(tick)
}

fn Schedule.pause_until(edit self, tick: Int) -> List<Text> {
  proved require @timetable.now < tick and @timetable.fits(tick - @timetable.now)
  claim @timetable.now == tick and @is_up_to_date() and @has_only_followed_windows(old self, result)
  claim @passes_no_opening(old self)
  claim every name: Text { @keeps_first_due(old self, name) }
  claim every length: Ticks {
    if @timetable.fits(length) { (old @timetable).fits(length) }
  }

  claim every name: Text {
    if @fits(name) and (old @rotation).shares.has(name) { (old self).fits(name) }
  }

  free_from = @timetable.now
  if @timetable.has_awaited_room() { @timetable.extend_shortage(@needs()) }
  @timetable.idle_until(tick)
  @follow_windows(free_from)
}

// Adds the items whose windows have begun, and removes those that have too little left. As with a
// caller's changes, none takes effect before the channel is free.
fn Schedule.follow_windows(edit self, free_from: Int) -> List<Text> {
  claim @is_up_to_date() and @has_only_followed_windows(old self, result) and @keeps_room(old self)
  claim every name: Text { @keeps_first_due(old self, name) }

  var gone = List<Text>()
  while @bookings.next_to_arrive_or_leave(@rotation, @timetable.now) is some(name) {
    invariant @has_only_followed_windows(old self, gone) and @keeps_room(old self)
    invariant every item: Text { @keeps_first_due(old self, item) }

    spec before = self
    if @bookings.upcoming.has(name) {
      @admit(name, max(@bookings.window(name).from, free_from))
      prove @keeps_room(before)
    } else {
      prove @is_over_at(name, @timetable.now)
      @remove(name)
      gone.push(name)
      prove @keeps_room(before)
    }

    prove @keeps_room(old self)
    prove @only_loses(old self, gone)
    prove @keeps_promises(old self)
  }

  gone
}

fn Schedule.admit(edit self, name: Str, arrival: Int) {
  proved require @bookings.window(name).from <= @timetable.now
  claim every other: Text {
    @keeps_item(old self, other) and @keeps_place(old self, other)
  }

  item = @bookings.upcoming.swap_remove(name) else panic("the item is upcoming")
  @rotation.add(name, item.length, item.popularity, arrival)
  if item.kept_turn is not none { @rotation.start_waiting(name) }
  proof queue.nobody_overtakes(old @rotation.queue.waiting, name, @rotation.queue.waiting)
}

// The claims about sending are written in terms of these definitions.

// Whether a turn is for a whole item, within its window, and in its own slot or clear of them all.
pub spec fn Schedule.allows(self, turn: Turn) -> Bool {
  @length(turn.name) == turn.length
    and @timetable.now <= turn.start
    and windows.is_inside(@bookings.window(turn.name), turn.start, turn.length)
    and if turn.is_reserved {
      @timetable.is_first(turn.name)
        and @timetable.promises.get(turn.name)?.slot.start == turn.start
    } else {
      @timetable.fits(turn.start + turn.length - @timetable.now)
    }
}

// Whether the clock, the slots and the queue are as a turn should leave them.
pub spec fn Schedule.has_sent(self, turn: Turn, before: Schedule) -> Bool {
  @timetable.now == turn.start + turn.length
    and @passes_no_opening(before)
    and not @rotation.queue.has(turn.name)
    and not @first_due.has(turn.name)
    and (every name: Text { name == turn.name or @keeps_first_due(before, name) })
    and (every name: Text { name == turn.name or @keeps_place(before, name) })
    and every name: Text { @length(name) is none or @moves_slot_on(turn, before, name) }
}

// Whether an item's slot has moved on by one round if the turn was in it, and otherwise not at all.
pub spec fn Schedule.moves_slot_on(self, turn: Turn, before: Schedule, name: Text) -> Bool {
  if not turn.is_reserved or name != turn.name {
    return @timetable.promises.get(name) == before.timetable.promises.get(name)
  }

  before.timetable.promises.get(name) is some(used)
    and @timetable.promises.get(name) is some(next)
    and next.slot.start == turn.start + used.slot.period
    and next.slot.period == used.slot.period
    and next.terms.deadline == turn.start + used.terms.max_gap
    and next.terms.max_gap == used.terms.max_gap
}

// Whether each opening is still to come, and still held if it was, unless there was room already.
pub spec fn Schedule.passes_no_opening(self, before: Schedule) -> Bool {
  (every name: Text { before.fits(name) or @keeps_hold(before, name) })
    and every start: Int, length: Ticks {
      if before.timetable.is_free(start, length) {
        before.timetable.fits(length) or @timetable.is_free(start, length)
      }
    }
}

// Whether all the time that was free or held still is.
spec fn Schedule.keeps_room(self, before: Schedule) -> Bool {
  @timetable.now == before.timetable.now
    and (every name: Text { @keeps_hold(before, name) })
    and every start: Int, length: Ticks {
      if before.timetable.is_free(start, length) { @timetable.is_free(start, length) }
    }
}

// Whether the only changes to the items are that some have arrived, and these have gone.
pub spec fn Schedule.has_only_followed_windows(self, before: Schedule, gone: [Text]) -> Bool {
  @only_loses(before, gone)
    and @keeps_promises(before)
    and (every name: Text { @keeps_place(before, name) })
    and (every name in @rotation.queue.waiting {
      before.rotation.queue.has(name) or before.bookings.upcoming.has(name)
    })
    and (every name, _ in @bookings.upcoming { before.bookings.upcoming.has(name) })
    and (not before.bookings.windows.is_empty()
      or (gone.is_empty()
        and @bookings.windows.is_empty()
        and identical(@rotation.queue.waiting, before.rotation.queue.waiting)))
}

// Whether these items have gone for want of time, and the rest are as they were.
pub spec fn Schedule.only_loses(self, before: Schedule, gone: [Text]) -> Bool {
  every name: Text {
    if gone.has(name) {
      @length(name) is none and before.is_over_at(name, @timetable.now)
    } else {
      @keeps_item(before, name)
    }
  }
}

// Whether too little of an item's window is left at a tick to send it whole.
pub spec fn Schedule.is_over_at(self, name: Text, tick: Int) -> Bool {
  @length(name) is some(length)
    and @bookings.window(name).until is some(until)
    and until < tick + length
}

pub proof fn what_a_turn_leaves(before: Schedule, turn: Turn, gone: [Text], after: Schedule) {
  require before.allows(turn), after.is_up_to_date()
  require after.only_loses(before, gone), after.has_sent(turn, before)
  claim every name: Text {
    if before.is_over_at(name, after.timetable.now) {
      gone.has(name) and after.length(name) is none
    } else {
      not gone.has(name)
        and after.keeps_item(before, name)
        and after.moves_slot_on(turn, before, name)
    }
  }

  claim every name, promise in before.timetable.promises {
    if promise.has_slot() and name != turn.name { after.timetable.now <= promise.slot.start }
  }
}
