// Plans the slots for each change to the items, by trying what disturbs the others least first.

part of timetable

// Returns a timetable that also has this promise, and a recurring opening for each need.
// Other slots are only moved if there's no room beside them.
pub fn Timetable.with_promise(self, name: Str, terms: Terms, needs: [Need]) -> Timetable? {
  require terms.window.has_time_for(terms.length, @now)
  claim if result is some(planned) { planned.has_changed_only(name, terms, self, needs) }

  var planned = @without(name, needs)
  if not planned.reserve(name, terms, planned.base(terms.window) else terms.max_gap, needs) {
    var wanted = @all_terms()
    wanted[name] = terms
    planned = try planned.rearranged(wanted, terms.window, needs)
  }

  planned.count_change(needs)
  planned
}

// Changes the length of a slot where it stands. Returns false if that would run into another slot,
// or past its window, or leave some need no opening.
pub fn Timetable.resize(edit self, name: Str, length: Ticks, needs: [Need]) -> Bool {
  require @promises.has(name)
  require @promises[name].terms.window.has_time_for(@promises[name].terms.length, @now)
  claim @keeps_openings(old self, needs)
  claim every other: Text {
    other == name or @promises.get(other) == (old @promises).get(other)
  }

  claim if result {
    @terms(name) == (old @promises)[name].terms_for(length)
  } else {
    identical(self, old self)
  }

  slot = @promises[name].slot
  resized = Promise { terms: @promises[name].terms_for(length), slot: Slot { ..slot, length } }
  if length > slot.length {
    others = @without(name, needs)
    if not others.can_take(name, resized, needs) { return false }
    @shortage = others.shortage
    @promises[name] = resized
    @count_change(needs)
  } else {
    prove every other: Slot {
      if slots.never_meet(slot, other) { slots.never_meet(resized.slot, other) }
    } by {
      // A shorter slot covers no new ticks.
      slots.shorter_stays_apart(slot, resized.slot, other)
    }

    @promises[name] = resized

    // A shorter slot leaves every opening that there was.
    prove every opening: Slot, tick: Int {
      if openings.is_open(old @promises, opening, tick) {
        openings.is_open(@promises, opening, tick)
      }
    }
  }

  true
}

// Returns a timetable in which a promise has less of its window. No slot moves.
pub fn Timetable.ending_sooner(self, name: Str, window: Window) -> Timetable {
  proved require @promises.get(name) is some(promise)
    and promise.terms.window.includes(window)
    and window.from <= promise.slot.start
  claim result.now == @now and result.shortage == @shortage
  claim every length: Int, tick: Int {
    if openings.leaves_opening(@promises, length, tick) {
      openings.leaves_opening(result.promises, length, tick)
    }
  }

  var planned = copy self
  planned.promises[name].terms.window = window
  planned
}

// Returns a timetable in which a promise has another deadline, which its slot meets already.
pub fn Timetable.with_deadline(self, name: Str, deadline: Int) -> Timetable {
  proved require @promises.get(name) is some(promise) and promise.slot.start <= deadline
  claim result.now == @now and result.shortage == @shortage
  claim every length: Int, tick: Int {
    if openings.leaves_opening(@promises, length, tick) {
      openings.leaves_opening(result.promises, length, tick)
    }
  }

  var planned = copy self
  planned.promises[name].terms.deadline = deadline
  planned
}

// Returns a timetable in which a promise has a new end, and the same period. A slot that comes
// sooner gives its item more of the channel, so that's tried last, and by as little as will do.
pub fn Timetable.with_end(self, name: Str, terms: Terms, needs: [Need]) -> Timetable? {
  proved require @promises.get(name) is some(promise) and suits(promise.slot, terms)
  claim if result is some(planned) { planned.has_changed_only(name, terms, self, needs) }

  Promise { terms: before, slot } = @promises[name]
  if @with_slot(name, Promise { terms, slot }, needs) is some(planned) { return planned }

  var newly_met = overlapping(@all_terms(), terms.window)
  newly_met.retain((other, met) => other != name and not met.window.overlaps(before.window))
  var planned = try (@making_way(name, Promise { terms, slot }, newly_met, needs)
    else @with_sooner_slot(name, Promise { terms, slot }, needs))
  planned.count_change(needs)
  planned
}

// Returns a timetable in which an item has this promise and slot, with some of the others placed
// afresh around it.
fn Timetable.making_way(
  self,
  name: Str,
  promise: Promise,
  movable: Map<Text, Terms>,
  needs: [Need],
) -> Timetable? {
  proved require every other, terms in movable { other != name and @terms(other) == terms }
  proved require suits(promise.slot, promise.terms)
  claim if result is some(planned) { planned.has_changed_only(name, promise.terms, self, needs) }

  var rest = copy self
  rest.promises.retain((other, _) => not movable.has(other))

  // Fewer slots leave every opening that there was.
  prove if @meets(needs) { rest.meets(needs) }

  placed = try rest.with_slot(name, promise, needs)
  prove if @meets(needs) { placed.meets(needs) }
  placed.place_by_groups(movable, needs)
}

// Returns a timetable in which some promises have other periods, which their gaps must allow. A
// slot that comes sooner gives its item more of the channel, so they're first tried as late as can
// be.
pub fn Timetable.with_periods(self, periods: Map<Text, Ticks>, needs: [Need]) -> Timetable? {
  claim if result is some(planned) {
    planned.has_same_terms(self) and planned.keeps_openings(self, needs)
  }

  wanted = @all_terms().filter((name, _) => periods.has(name))
  var rest = copy self
  rest.promises.retain((name, _) => not wanted.has(name))
  for is_late in [true, false] {
    for order in likely_orders(wanted, @now) {
      var planned = rest.place_at_periods(order, wanted, periods, is_late, needs) else continue
      planned.count_change(needs)
      return planned
    }
  }

  none
}

// Returns a timetable with the same promises, and a recurring opening for each need.
pub fn Timetable.with_openings(self, needs: [Need]) -> Timetable? {
  claim if result is some(planned) {
    planned.has_same_terms(self) and planned.keeps_openings(self, needs) and planned.meets(needs)
  }

  if @has_openings(needs) { return self }
  var planned = copy self
  while planned.first_crowded_time(needs) is some(crowded) {
    planned = try planned.rearranged(@all_terms(), crowded, needs)
  }

  planned.count_change(needs)
  planned
}

// Whether a promise would be placed. One that's already here has a new length or a new end.
pub fn Timetable.has_place_for(self, name: Str, terms: Terms, needs: [Need]) -> Bool {
  require terms.window.has_time_for(terms.length, @now)

  if @promises.get(name)?.terms is some(before) {
    if terms.length == before.length {
      ended = Terms { ..before, window: terms.window, deadline: terms.deadline }
      if @with_end(name, ended, needs) is not none { return true }
    } else {
      var resized = copy self
      if resized.resize(name, terms.length, needs) { return true }
    }
  }

  @with_promise(name, terms, needs) is not none
}

// Whether each slot is where it is in another timetable, and the first leaves as much room.
pub fn Timetable.has_same_room(self, other: Timetable) -> Bool {
  @room() == other.room()
    and @promises.all((name, promise) => other.promises.get(name)?.slot == promise.slot)
}

// This timetable's periods, for the promises that have others in a plan.
pub fn Timetable.periods_changed_in(self, planned: Timetable) -> Map<Text, Ticks> {
  var periods = Map<Text, Ticks>()
  for name, promise in @promises {
    if planned.promises.get(name)?.slot.period != promise.slot.period {
      periods[name] = promise.slot.period
    }
  }

  periods
}

// Whether one promise has these terms, the others have theirs, and no opening has been lost.
pub spec fn Timetable.has_changed_only(
  self,
  name: Text,
  terms: Terms,
  before: Timetable,
  needs: [Need],
) -> Bool {
  @keeps_openings(before, needs) and every other: Text {
    @terms(other) == if other == name { some(terms) } else { before.terms(other) }
  }
}

// Whether the clock hasn't moved, and these needs have lost no opening that they had or that was
// held.
pub spec fn Timetable.keeps_openings(self, before: Timetable, needs: [Need]) -> Bool {
  @now == before.now
    and (@meets(needs) or not before.meets(needs))
    and (needs.is_empty() or @keeps_whole_hold(before))
}

pub spec fn Timetable.has_same_terms(self, other: Timetable) -> Bool {
  @now == other.now and every name: Text { @terms(name) == other.terms(name) }
}
