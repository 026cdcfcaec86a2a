// Plans the slots for each change to the items, by trying what disturbs the others least first.

part of timetable

pub type Change =
  | new_promise
  | longer_content
  | new_end
  // The item's slot is the next transmission.
  | new_end_while_next

// A change that needs a slot for an item, on these terms.
pub data Request { name: Str, terms: Terms, change: Change }

// Returns a timetable that grants a request, and has a recurring opening for each need.
pub fn Timetable.granting(self, request: Request, needs: [Need]) -> Timetable? {
  proved require @can_consider(request)
  claim if result is some(planned) { planned.has_granted(request, self, needs) }

  Request { name, terms, change } = request
  with_same_period = match change {
    :new_promise => none
    :longer_content => @with_longer_slot(name, terms, needs)
    :new_end | :new_end_while_next => @with_end(name, terms, needs)
  }

  with_same_period else @granting_afresh(request, needs)
}

// The same, but the item is placed as a new one would be.
pub fn Timetable.granting_afresh(self, request: Request, needs: [Need]) -> Timetable? {
  proved require @can_consider(request)
  claim if result is some(planned) { planned.has_granted(request, self, needs) }

  Request { name, terms, change } = request
  match change {
    :new_promise | :new_end => @with_promise(name, terms, needs)
    :longer_content => @with_promise(name, @pinned(name, terms), needs)
    :new_end_while_next => {
      planned = try @with_promise(name, @pinned(name, terms), needs)
      planned.with_deadline(name, terms.deadline)
    }
  }
}

// Lowers a deadline so that an item's slot can come sooner, but can't be put off.
//
// For longer content the pin stays until the slot is used, so that no later change can put that
// turn off either. For an end it comes out once the slots are placed, since an end that's taken
// back mustn't leave later changes less room.
fn Timetable.pinned(self, name: Str, terms: Terms) -> Terms {
  require @promises.has(name)

  Terms { ..terms, deadline: min(terms.deadline, @promises[name].slot.start) }
}

// Returns a timetable that also has this promise, and a recurring opening for each need.
// Other slots are only moved if there's no room beside them.
fn Timetable.with_promise(self, name: Str, terms: Terms, needs: [Need]) -> Timetable? {
  require terms.window.has_time_for(terms.length, @now)
  claim if result is some(planned) { planned.has_changed_only(name, terms, self, needs) }

  var planned = @without(name, needs)
  if not planned.reserve(name, terms, planned.base(terms.window) else terms.max_gap, needs) {
    var wanted = @all_terms()
    wanted[name] = terms
    planned = try planned.rearranged(wanted, terms.window, needs)
  }

  planned.count_change(needs)
  planned
}

// Returns a timetable in which a slot has grown where it stands.
fn Timetable.with_longer_slot(self, name: Str, terms: Terms, needs: [Need]) -> Timetable? {
  require @promises.has(name)
  proved require @terms(name)?.max_gap == terms.max_gap
  claim if result is some(planned) { planned.has_changed_only(name, terms, self, needs) }
  claim if result is some(planned) {
    every other: Text {
      other == name or planned.promises.get(other) == @promises.get(other)
    }
  }

  slot = Slot { ..@promises[name].slot, length: terms.length }
  var planned = try @with_slot(name, Promise { terms, slot }, needs)
  planned.count_change(needs)
  planned
}

// Shortens a slot where it stands, which leaves every opening that there was.
pub fn Timetable.shorten(edit self, name: Str, length: Ticks) {
  require @promises.get(name) is some(promise)
    and length <= promise.terms.length
    and promise.terms.window.has_time_for(promise.terms.length, @now)
  claim @now == old @now and @shortage == old @shortage
  claim @terms(name) == Terms { ..(old @promises)[name].terms, length }
  claim every other: Text {
    other == name or @promises.get(other) == (old @promises).get(other)
  }

  claim every needed: Int, tick: Int {
    if openings.leaves_opening(old @promises, needed, tick) {
      openings.leaves_opening(@promises, needed, tick)
    }
  }

  Promise { terms, slot } = @promises[name]
  shorter = Slot { ..slot, length }
  prove every other: Slot {
    if slots.never_meet(slot, other) { slots.never_meet(shorter, other) }
  } by {
    // A shorter slot covers no new ticks.
    slots.shorter_stays_apart(slot, shorter, other)
  }

  @promises[name] = Promise { terms: Terms { ..terms, length }, slot: shorter }
  prove every opening: Slot, tick: Int {
    if openings.is_open(old @promises, opening, tick) { openings.is_open(@promises, opening, tick) }
  }
}

// Returns a timetable in which a promise has less of its window. No slot moves.
pub fn Timetable.ending_sooner(self, name: Str, window: Window) -> Timetable {
  proved require @promises.get(name) is some(promise)
    and promise.terms.window.includes(window)
    and window.from <= promise.slot.start
  claim result.now == @now and result.shortage == @shortage
  claim every length: Int, tick: Int {
    if openings.leaves_opening(@promises, length, tick) {
      openings.leaves_opening(result.promises, length, tick)
    }
  }

  var planned = copy self
  planned.promises[name].terms.window = window
  planned
}

// Returns a timetable in which a promise has another deadline, which its slot meets already.
fn Timetable.with_deadline(self, name: Str, deadline: Int) -> Timetable {
  proved require @promises.get(name) is some(promise) and promise.slot.start <= deadline
  claim result.now == @now and result.shortage == @shortage
  claim every length: Int, tick: Int {
    if openings.leaves_opening(@promises, length, tick) {
      openings.leaves_opening(result.promises, length, tick)
    }
  }

  var planned = copy self
  planned.promises[name].terms.deadline = deadline
  planned
}

// Returns a timetable in which a promise has a new end, and the same period. A slot that comes
// sooner gives its item more of the channel, so that's tried last, and by as little as will do.
fn Timetable.with_end(self, name: Str, terms: Terms, needs: [Need]) -> Timetable? {
  proved require @promises.get(name) is some(promise) and suits(promise.slot, terms)
  claim if result is some(planned) { planned.has_changed_only(name, terms, self, needs) }

  Promise { terms: before, slot } = @promises[name]
  if @with_slot(name, Promise { terms, slot }, needs) is some(planned) { return planned }

  var newly_met = overlapping(@all_terms(), terms.window)
  newly_met.retain((other, met) => other != name and not met.window.overlaps(before.window))
  var planned = try (@making_way(name, Promise { terms, slot }, newly_met, needs)
    else @with_sooner_slot(name, Promise { terms, slot }, needs))
  planned.count_change(needs)
  planned
}

// Returns a timetable in which an item has this promise and slot, with some of the others placed
// afresh around it.
fn Timetable.making_way(
  self,
  name: Str,
  promise: Promise,
  movable: Map<Text, Terms>,
  needs: [Need],
) -> Timetable? {
  proved require every other, terms in movable { other != name and @terms(other) == terms }
  proved require suits(promise.slot, promise.terms)
  claim if result is some(planned) { planned.has_changed_only(name, promise.terms, self, needs) }

  var rest = copy self
  rest.promises.retain((other, _) => not movable.has(other))

  // Fewer slots leave every opening that there was.
  prove if @meets(needs) { rest.meets(needs) }

  placed = try rest.with_slot(name, promise, needs)
  prove if @meets(needs) { placed.meets(needs) }
  placed.place_by_groups(movable, needs)
}

// Returns a timetable in which some promises have other periods, which their gaps must allow. A
// slot that comes sooner gives its item more of the channel, so they're first tried as late as can
// be.
pub fn Timetable.with_periods(self, periods: Map<Text, Ticks>, needs: [Need]) -> Timetable? {
  claim if result is some(planned) {
    planned.has_same_terms(self) and planned.keeps_openings(self, needs)
  }

  wanted = @all_terms().filter((name, _) => periods.has(name))
  var rest = copy self
  rest.promises.retain((name, _) => not wanted.has(name))

  // Fewer slots leave every opening that there was.
  prove if @meets(needs) { rest.meets(needs) }

  for is_late in [true, false] {
    for order in likely_orders(wanted, @now) {
      var planned = rest.place_at_periods(order, wanted, periods, is_late, needs) else continue
      planned.count_change(needs)
      return planned
    }
  }

  none
}

// The same, but one item's slot isn't put off.
pub fn Timetable.with_periods_pinning(
  self,
  name: Str,
  periods: Map<Text, Ticks>,
  needs: [Need],
) -> Timetable? {
  require @promises.has(name)
  claim if result is some(planned) {
    planned.has_same_terms(self) and planned.keeps_openings(self, needs)
  }

  terms = @promises[name].terms
  planned = try @with_deadline(name, @pinned(name, terms).deadline).with_periods(periods, needs)
  planned.with_deadline(name, terms.deadline)
}

// Returns a timetable with the same promises, and a recurring opening for each need.
pub fn Timetable.with_openings(self, needs: [Need]) -> Timetable? {
  claim if result is some(planned) {
    planned.has_same_terms(self) and planned.keeps_openings(self, needs) and planned.meets(needs)
  }

  if @has_openings(needs) { return self }
  var planned = copy self
  while planned.first_crowded_time(needs) is some(crowded) {
    planned = try planned.rearranged(@all_terms(), crowded, needs)
  }

  planned.count_change(needs)
  planned
}

// Whether each slot is where it is in another timetable, and the first leaves as much room.
pub fn Timetable.has_same_room(self, other: Timetable) -> Bool {
  @room() == other.room()
    and @promises.all((name, promise) => other.promises.get(name)?.slot == promise.slot)
}

// This timetable's periods, for the promises that have others in a plan.
pub fn Timetable.periods_changed_in(self, planned: Timetable) -> Map<Text, Ticks> {
  var periods = Map<Text, Ticks>()
  for name, promise in @promises {
    if planned.promises.get(name)?.slot.period != promise.slot.period {
      periods[name] = promise.slot.period
    }
  }

  periods
}

// Whether a request keeps the terms that its kind of change leaves alone.
pub spec fn Timetable.can_consider(self, request: Request) -> Bool {
  request.change is :new_promise
    or (@terms(request.name) is some(before)
      and before.max_gap == request.terms.max_gap
      and (request.change is :longer_content or before.length == request.terms.length))
}

// Whether an item has the terms that were asked for, and nothing else has been lost. For longer
// content, its slot hasn't been put off, and may be pinned.
pub spec fn Timetable.has_granted(
  self,
  request: Request,
  before: Timetable,
  needs: [Need],
) -> Bool {
  Request { name, terms, change } = request
  deadline = @terms(name)?.deadline else return false
  @has_changed_only(name, Terms { ..terms, deadline }, before, needs)
    and if change is :longer_content and before.promises.get(name)?.slot.start is some(start) {
      @promises[name].slot.start <= start
        and (deadline == terms.deadline or deadline == min(terms.deadline, start))
    } else {
      deadline == terms.deadline
    }
}

// Whether one promise has these terms, the others have theirs, and no opening has been lost.
pub spec fn Timetable.has_changed_only(
  self,
  name: Text,
  terms: Terms,
  before: Timetable,
  needs: [Need],
) -> Bool {
  @keeps_openings(before, needs) and every other: Text {
    @terms(other) == if other == name { some(terms) } else { before.terms(other) }
  }
}

// Whether the clock hasn't moved, and these needs have lost no opening that they had or that was
// held.
pub spec fn Timetable.keeps_openings(self, before: Timetable, needs: [Need]) -> Bool {
  @now == before.now
    and (@meets(needs) or not before.meets(needs))
    and (needs.is_empty() or @keeps_whole_hold(before))
}

pub spec fn Timetable.has_same_terms(self, other: Timetable) -> Bool {
  @now == other.now and every name: Text { @terms(name) == other.terms(name) }
}
