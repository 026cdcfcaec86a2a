// The search for places for slots.
//
// Searching needs no proof. A place is only used once `can_take` has found it to be clear and in
// time, and the claims on Timetable hold every change to that.

part of timetable

// Each base that's tried makes a refusal slower, and reserves more of the channel than the last.
const bases_to_try = 4

// Places the promises that overlap a window afresh. If those that they overlap in turn are in the
// way, they're moved too. The rest stay, so that a crowded morning can't cost the evening anything.
fn Timetable.rearranged(
  self,
  wanted: Map<Text, Terms>,
  window: Window,
  needs: [Need],
) -> Timetable? {
  claim if result is some(planned) { planned.follows_on_from(self, needs) }
  claim if result is some(planned) {
    every name: Text {
      if wanted.get(name) is some(terms) {
        planned.terms(name) == terms
          or (planned.terms(name) == @terms(name) and not terms.window.overlaps(window))
      } else {
        planned.terms(name) == @terms(name)
      }
    }
  }

  near = overlapping(wanted, window)
  if @place_by_groups(near, needs) is some(planned) { return planned }

  // Windows that only come close can still be in each other's way, as parts of a stream.
  longest = needs.map(need => need.length).max() else 0
  close = overlapping(wanted, window.reach(windows_of(wanted), margin: longest))
  if close.size == near.size { return none }

  // Most refusals have nothing to do with the others, and this finds those quickly.
  _ = try Timetable { now: @now, shortage: @shortage }.place_by_groups(near, needs)
  linked = overlapping(wanted, window.reach(windows_of(wanted)))
  if near.size < linked.size < close.size and @place_by_groups(linked, needs) is some(planned) {
    return planned
  }

  @place_by_groups(close, needs)
}

fn overlapping(wanted: Map<Text, Terms>, window: Window) -> Map<Text, Terms> {
  claim every name: Text {
    result.get(name)
      == if wanted.get(name) is some(terms) and terms.window.overlaps(window) {
        some(terms)
      } else {
        none
      }
  }

  wanted.filter((_, terms) => terms.window.overlaps(window))
}

fn windows_of(wanted: Map<Text, Terms>) -> List<Window> { wanted.map((_, terms) => terms.window) }

fn Timetable.all_terms(self) -> Map<Text, Terms> {
  claim every name: Text { result.get(name) == @terms(name) }

  var all = Map<Text, Terms>()
  for name, promise in @promises { all[name] = promise.terms }
  all
}

// Places these promises afresh. Each group that's linked by overlaps has periods of its own.
fn Timetable.place_by_groups(self, wanted: Map<Text, Terms>, needs: [Need]) -> Timetable? {
  claim if result is some(planned) {
    planned.follows_on_from(self, needs) and planned.has_placed(wanted, self)
  }

  var planned = copy self, unplaced = copy wanted
  planned.promises.retain((name, _) => not wanted.has(name))
  while windows_of(unplaced).min_by(window => window.from) is some(first) {
    invariant planned.follows_on_from(self, needs)
    invariant every name: Text {
      if unplaced.has(name) {
        unplaced.get(name) == wanted.get(name)
      } else {
        planned.terms(name) == (wanted.get(name) else @terms(name))
      }
    }

    span = first.reach(windows_of(unplaced))
    group = overlapping(unplaced, span)
    planned = try planned.place_by_trial(group, span, needs)
    unplaced.retain((name, _) => not group.has(name))
  }

  planned
}

// Places one group, by trying bases and orders. Deciding whether it can be placed is as hard as bin
// packing, so this only tries the likeliest.
fn Timetable.place_by_trial(
  self,
  wanted: Map<Text, Terms>,
  span: Window,
  needs: [Need],
) -> Timetable? {
  claim if result is some(planned) {
    planned.follows_on_from(self, needs) and planned.has_placed(wanted, self)
  }

  bases: List<Ticks> = if @base(span) is some(base) {
    [base]
  } else {
    likely_bases(wanted.values())
  }

  orders = likely_orders(wanted, @now)
  for base in bases {
    for order in orders {
      if @place_on_base(order, wanted, base, needs) is some(planned) { return planned }
    }
  }

  none
}

// Makes one such try: every period nests with one base, and each slot is as early as it can be.
fn Timetable.place_on_base(
  self,
  order: [Text],
  wanted: Map<Text, Terms>,
  base: Ticks,
  needs: [Need],
) -> Timetable? {
  claim if result is some(planned) {
    planned.follows_on_from(self, needs) and planned.has_placed_each(order, wanted, self)
  }

  var planned = copy self
  for name in order {
    if not planned.reserve(name, wanted[name], base, needs) { return none }
  }

  planned
}

// Places promises in one order, each with a period of its own, and as early or as late as can be.
fn Timetable.place_at_periods(
  self,
  order: [Text],
  wanted: Map<Text, Terms>,
  periods: Map<Text, Ticks>,
  is_late: Bool,
  needs: [Need],
) -> Timetable? {
  claim if result is some(planned) {
    planned.keeps_openings(self, needs) and planned.has_placed_each(order, wanted, self)
  }

  var planned = copy self
  for name in order {
    terms = wanted[name]

    // One that hasn't begun has nothing to gain, and shouldn't be kept waiting.
    if is_late and terms.window.from <= @now {
      period = try slots.nested_period(periods[name], terms.max_gap)
      slot = Slot { start: terms.deadline, length: terms.length, period }
      planned = try planned.with_sooner_slot(name, Promise { terms, slot }, needs)
    } else if not planned.reserve(name, terms, periods[name], needs) {
      return none
    }
  }

  planned
}

// Frequent items first packs best, but can push aside one that's about to be due, or has a short
// window. Going by beginnings lines the later slots up with one that runs through them all.
fn likely_orders(wanted: Map<Text, Terms>, now: Int) -> List<List<Text>> {
  claim every order in result {
    every name: Text { order.has(name) == wanted.has(name) }
  }

  by_gap = wanted.keys().sorted_by(name => (wanted[name].max_gap, wanted[name].deadline))
  by_deadline = wanted.keys().sorted_by(name => wanted[name].deadline)
  by_beginning = by_gap.sorted_by(name => wanted[name].earliest(now))
  by_leeway = by_deadline.sorted_by(name => wanted[name].deadline - wanted[name].earliest(now))
  var orders = List<List<Text>>()
  for order in [by_gap, by_beginning, by_deadline, by_leeway] {
    invariant every kept in orders { is_permutation(kept, wanted.keys()) }

    orders.push_unique(order)
  }

  orders
}

// Returns the few bases that reserve the least of the channel. The best base is always one of the
// gaps, halved until it's within the shortest.
fn likely_bases(wanted: [Terms]) -> List<Ticks> {
  shortest = wanted.map(terms => terms.max_gap).min() else return []
  var loads = Map<Ticks, F64>()
  for terms in wanted {
    var base = terms.max_gap
    while base > shortest { base /= 2 }
    _ = loads.get_or_insert_by(base, () => reserved_fraction(wanted, base))
  }

  loads.keys().sorted_by(base => loads[base]).first_items(bases_to_try)
}

fn reserved_fraction(wanted: [Terms], base: Ticks) -> F64 {
  wanted.sum(terms => {
    period = slots.nested_period(base, terms.max_gap) else panic("no gap is below the base")
    F64(terms.length) / F64(period)
  })
}

// The base of a period that's in use during a window.
fn Timetable.base(self, window: Window) -> Ticks? {
  for _, promise in @promises {
    if promise.terms.window.overlaps(window) { return promise.slot.base() }
  }

  none
}

// Reserves the earliest slot that will do, and moves no other. Returns false if there's none.
fn Timetable.reserve(edit self, name: Str, terms: Terms, base: Ticks, needs: [Need]) -> Bool {
  claim @now == old @now and @shortage == old @shortage
  claim if (old self).meets(needs) { @meets(needs) }
  claim every other: Text {
    @terms(other) == if result and other == name { some(terms) } else { (old self).terms(other) }
  }

  period = slots.nested_period(base, terms.max_gap) else return false
  for start in @starts_to_try(terms, period, needs) {
    promise = Promise { terms, slot: Slot { start, length: terms.length, period } }
    if @can_take(name, promise, needs) {
      @promises[name] = promise
      return true
    }
  }

  false
}

// The places behind other slots come first, then the ends of the window, and then the places just
// after an opening that has to be kept.
fn Timetable.starts_to_try(self, terms: Terms, period: Ticks, needs: [Need]) -> List<Int> {
  length = terms.length
  window = terms.window.left_at(@now)
  var starts = List<Int>()
  for tick in openings.peaks(@promises, window) {
    starts += likely_starts(openings.slots_at(@promises, tick), length, period, window.from)
  }

  if window.until is not none {
    starts += [window.from, terms.deadline]
  } else if not @promises.any((_, other) => other.terms.window.has(window.from)) {
    starts.push(window.from)
  }

  for end in @ends_of_kept_openings(window, needs) {
    for start in likely_starts(openings.slots_at(@promises, end), length, period, end) + [end] {
      starts.push(Slot { start, length, period }.start_from(window.from))
    }
  }

  Set.of(starts).keys()
}

// The openings that a slot may have to go round are one that's held, and those of any streams.
fn Timetable.ends_of_kept_openings(self, window: Window, needs: [Need]) -> List<Int> {
  var ends = streams.near(window, @promises, needs, @now)
    .filter_map(stream => (try stream.find_opening(@promises)) + stream.length)
  if @shortage is some(shortage) and shortage.held_from is some(start) {
    ends.push(start + shortage.length)
  }

  ends.filter(end => end > window.from)
}

// Returns the starts, in order, that put a new slot right behind another. A slot that fits anywhere
// also fits at one of these, where it doesn't cut an opening in two.
fn likely_starts(taken: [Slot], length: Ticks, period: Ticks, now: Int) -> List<Int> {
  if taken.is_empty() { return [] }
  slots.openings(taken)
    .filter(opening => opening.length >= length)
    .map(opening => now + (opening.start - now).floor_mod(min(period, opening.period)))
    .sorted()
}

// Returns what an item's slot has to fit beside.
fn Timetable.without(self, name: Str, needs: [Need]) -> Timetable {
  var others = copy self
  others.remove(name)
  if needs.is_empty() { others.shortage = none }
  others
}

// Returns a timetable in which an item has this promise and slot, if they fit beside the others.
fn Timetable.with_slot(self, name: Str, promise: Promise, needs: [Need]) -> Timetable? {
  proved require suits(promise.slot, promise.terms)
  claim if result is some(planned) { planned.has_changed_only(name, promise.terms, self, needs) }

  others = @without(name, needs)
  if not others.can_take(name, promise, needs) { return none }
  var planned = Timetable { ..copy self, shortage: others.shortage }
  planned.promises[name] = promise
  planned
}

// The same, but with the slot brought forward until it's just in time, or just before another.
fn Timetable.with_sooner_slot(self, name: Str, promise: Promise, needs: [Need]) -> Timetable? {
  proved require suits(promise.slot, promise.terms)
  claim if result is some(planned) { planned.has_changed_only(name, promise.terms, self, needs) }

  Promise { terms, slot } = promise
  others = @without(name, needs).promises
  latest = Slot { ..slot, start: min(slot.start, terms.deadline) }
  var starts: List<Int> = [latest.start]
  for tick in openings.peaks(others, terms.window.left_at(@now)) {
    starts += last_starts(openings.slots_at(others, tick), latest)
  }

  for start in Set.of(starts).keys().sorted().reversed() {
    moved = Promise { terms, slot: Slot { ..slot, start } }
    if @with_slot(name, moved, needs) is some(planned) { return planned }
  }

  none
}

// Returns the starts that put a slot right in front of another, and no later than it is.
fn last_starts(taken: [Slot], slot: Slot) -> List<Int> {
  if taken.is_empty() { return [] }
  slots.openings(taken).filter(opening => opening.length >= slot.length).map(opening => {
    slot.start - (slot.end() - opening.end()).floor_mod(min(slot.period, opening.period))
  })
}

fn Timetable.can_take(self, name: Str, promise: Promise, needs: [Need]) -> Bool {
  require not @promises.has(name)
  claim if result { openings.meets_with(promise, @promises, needs, @now) }

  Promise { terms, slot } = promise
  terms.earliest(@now) <= slot.start <= terms.deadline
    and slot.length <= slot.period
    and @spares_held_opening(promise)
    and @promises.all((_, other) => promise.fits_beside(other))
    and @spares_needs(name, promise, needs)
}

// Openings are only found among slots that have one base, so it isn't enough that 12 divides 36.
fn Promise.fits_beside(self, other: Promise) -> Bool {
  not @terms.window.overlaps(other.terms.window)
    or (@slot.base() == other.slot.base() and @slot.is_clear_of(other.slot))
}

fn Timetable.spares_needs(self, name: Str, promise: Promise, needs: [Need]) -> Bool {
  proved require not @promises.has(name)
  claim if result { openings.meets_with(promise, @promises, needs, @now) }

  var promises = copy @promises
  promises[name] = promise
  crowded_time(promises, needs, promise.terms.window.left_at(@now), @now) is none
}

pub fn Timetable.has_openings(self, needs: [Need]) -> Bool {
  claim if result { @meets(needs) }

  @first_crowded_time(needs) is none
}

// The first time at which the slots leave too little room for some need.
pub fn Timetable.first_crowded_time(self, needs: [Need]) -> Window? {
  claim if result is none { @meets(needs) }

  crowded_time(@promises, needs, Window { from: @now }, @now)
}

fn crowded_time(promises: Promises, needs: [Need], window: Window, now: Int) -> Window? {
  claim if result is none { openings.meets(promises, needs, window) }

  if openings.first_shortfall(promises, needs, window) is some(tick) { return Window.at(tick) }
  streams.near(window, promises, needs, now)
    .first_where(stream => stream.find_opening(promises) is none)
    ?.window()
}

// What every way of placing slots leaves as it was.
spec fn Timetable.follows_on_from(self, before: Timetable, needs: [Need]) -> Bool {
  @now == before.now and @shortage == before.shortage and (@meets(needs) or not before.meets(needs))
}

spec fn Timetable.has_placed(self, wanted: Map<Text, Terms>, before: Timetable) -> Bool {
  every name: Text { @terms(name) == (wanted.get(name) else before.terms(name)) }
}

spec fn Timetable.has_placed_each(
  self,
  names: [Text],
  wanted: Map<Text, Terms>,
  before: Timetable,
) -> Bool {
  every name: Text {
    @terms(name) == if names.has(name) { wanted.get(name) } else { before.terms(name) }
  }
}
