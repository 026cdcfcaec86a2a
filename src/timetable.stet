// The channel's clock, and the slots that are reserved on it for promised items.
//
// Searching for a place needs no proof. A place is only used once it's known to be clear and in
// time, and the claims on Timetable hold every change to that.

import ./openings { Need, Promises }
import ./shortage { Cut, Shortage }
import ./slots { Slot, Ticks }
import ./streams
import ./windows { Window }

// Each base that's tried makes a refusal slower, and reserves more of the channel than the last.
const bases_to_try = 4

// What was promised. The item has to start by `deadline`, and then at most `max_gap` apart, for as
// long as that's within its window.
pub data Terms { length: Ticks, max_gap: Ticks, deadline: Int, window: Window = windows.all_time }

fn Terms.earliest(self, now: Int) -> Int { max(@window.from, now) }

pub data Promise { terms: Terms, slot: Slot }

// A slot that would end past its window isn't used, and holds nothing up. It keeps its place, since
// shorter content may fit there.
pub fn Promise.has_slot(self) -> Bool { @terms.window.holds(@slot.start, @slot.length) }

// Openings are only found among slots that have one base, so it isn't enough that 12 divides 36.
fn Promise.fits_beside(self, other: Promise) -> Bool {
  not @terms.window.overlaps(other.terms.window)
    or (@slot.base() == other.slot.base() and @slot.is_clear_of(other.slot))
}

// The terms for a new length, which mustn't push a slot that's still to come out of the window.
pub fn Promise.terms_for(self, length: Ticks) -> Terms {
  if not @has_slot() or length <= @terms.length { return Terms { ..@terms, length } }
  Terms { ..@terms, length, deadline: @terms.window.limit_start(@terms.deadline, length) }
}

pub type Timetable {
  pub readonly now: Int = 0,
  pub readonly promises: Map<Text, Promise> = Map(),
  pub readonly shortage: Shortage? = none,
}
  claim @now >= 0
  // No promise has been missed, or is on course to be.
  claim every _, promise in @promises { is_kept(promise, @now) }
  // No tick is reserved twice.
  claim every name, promise in @promises {
    every other_name, other in @promises { name == other_name or are_apart(promise, other) }
  }
  // An opening that's held is still to come, and no slot covers it.
  claim if @shortage is some(shortage) and shortage.held_from is some(start) {
    @is_free(start, shortage.length)
  }

pub spec fn is_kept(promise: Promise, now: Int) -> Bool {
  Promise { terms, slot } = promise
  (now <= slot.start or not promise.has_slot())
    and terms.window.from <= slot.start <= terms.deadline
    and slot.length <= slot.period
    and suits(slot, terms)
}

// Whether a slot has the length and the period that some terms call for.
pub spec fn suits(slot: Slot, terms: Terms) -> Bool {
  terms.length == slot.length and slot.period <= terms.max_gap < 2 * slot.period
}

pub spec fn are_apart(a: Promise, b: Promise) -> Bool {
  not a.terms.window.overlaps(b.terms.window) or slots.never_meet(a.slot, b.slot)
}

pub spec fn Timetable.terms(self, name: Text) -> Terms? { @promises.get(name)?.terms }

// Whether `length` ticks could start now, and end before any slot.
pub spec fn Timetable.fits(self, length: Int) -> Bool {
  every _, promise in @promises {
    if promise.has_slot() { @now + length <= promise.slot.start }
  }
}

// Whether each need has an opening that comes round, for all that's left of its window.
pub spec fn Timetable.meets(self, needs: [Need]) -> Bool {
  openings.meets(@promises, needs, Window { from: @now })
}

// Whether the `length` ticks from `start` are still to come, and no slot covers any of them.
pub spec fn Timetable.is_free(self, start: Int, length: Int) -> Bool {
  @now <= start and every _, promise in @promises { openings.spares(promise, start, length) }
}

// The start of the opening that's held, if it has at least `length` ticks.
pub spec fn Timetable.held_from(self, length: Int) -> Int? {
  if @shortage is some(shortage) and length <= shortage.length { shortage.held_from } else { none }
}

// Whether an opening that was held still is, for items of up to `longest` ticks.
pub spec fn Timetable.keeps_hold(self, before: Timetable, longest: Int) -> Bool {
  if before.shortage is some(shortage) and shortage.held_from is some(start) and longest > 0 {
    @held_from(min(shortage.length, longest)) == start
  } else {
    true
  }
}

pub spec fn Timetable.keeps_whole_hold(self, before: Timetable) -> Bool {
  @keeps_hold(before, Int.max_value())
}

pub spec fn Timetable.keeps_slots(self, before: Timetable) -> Bool {
  every name: Text { @promises.get(name)?.slot == before.promises.get(name)?.slot }
}

pub fn Timetable.new() -> Timetable { Timetable {} }

// The name of the item whose slot comes first.
pub fn Timetable.first(self) -> Text? {
  claim (result is none) == every _, promise in @promises { not promise.has_slot() }
  claim if result is some(name) { @is_first(name) }

  var first: Size? = none, start = 0
  for at in 0..@promises.size {
    invariant if first is some(best) {
      best < at
        and @promises.value_at(best).has_slot()
        and @promises.value_at(best).slot.start == start
    }

    invariant every seen in 0..at {
      if @promises.value_at(seen).has_slot() {
        first is not none and start <= @promises.value_at(seen).slot.start
      }
    }

    promise = @promises.value_at(at)
    if (first is none or promise.slot.start < start) and promise.has_slot() {
      first = at
      start = promise.slot.start
    }
  }

  @promises.key_at(try first)
}

pub spec fn Timetable.is_first(self, name: Text) -> Bool {
  @promises.get(name) is some(first) and first.has_slot() and every _, promise in @promises {
    if promise.has_slot() { first.slot.start <= promise.slot.start }
  }
}

pub fn Timetable.first_start(self) -> Int? { @promises[try @first()].slot.start }

// The free time before the first slot, which is unlimited if there are no slots.
pub fn Timetable.room(self) -> Int {
  claim every length: Int { (length <= result) == @fits(length) }

  if @first_start() is some(start) { start - @now } else { Int.max_value() }
}

// Moves the clock to the end of the first slot, and that slot on to its next round.
pub fn Timetable.use_slot(edit self, name: Text) {
  proved require @is_first(name)
  claim every start: Int, length: Ticks {
    if (old self).is_free(start, length) and (old @promises)[name].slot.start < start + length {
      @is_free(start, length)
    }
  }

  claim every length: Ticks, tick: Int {
    if openings.leaves_opening(old @promises, length, tick) {
      openings.leaves_opening(@promises, length, tick)
    }
  }

  @end_shortage()
  Promise { terms, slot } = @promises[name]
  next = Slot { ..slot, start: slot.start + slot.period }
  prove every other: Slot {
    if slots.never_meet(slot, other) { slots.never_meet(next, other) }
  } by {
    slots.next_round_stays_apart(slot, next, other)
  }

  prove every start: Int, length: Ticks {
    if slots.misses(slot, start, length) { slots.misses(next, start, length) }
  } by {
    // Moving on by a whole period covers no new ticks.
    slots.next_round_misses(slot, next, start, length)
  }

  @now = slot.end()
  deadline = slot.start + terms.max_gap
  @promises[name] = Promise { terms: Terms { ..terms, deadline }, slot: next }
}

// Moves the clock over time that isn't reserved.
pub fn Timetable.use_free_time(edit self, length: Ticks) {
  proved require @fits(length)

  @end_shortage()
  @now += length
}

// Moves the clock on without a transmission.
pub fn Timetable.idle_until(edit self, tick: Int) {
  proved require @now < tick and @fits(tick - @now)

  @end_shortage()
  if edit @shortage is some(shortage) { shortage.idle(@now, tick) }
  @now = tick
}

// Whether the room that a shortage was waiting for has come.
pub fn Timetable.has_awaited_room(self) -> Bool {
  @shortage is some(shortage) and shortage.length <= @room()
}

fn Timetable.end_shortage(edit self) {
  if @has_awaited_room() { @shortage = none }
}

// Keeps a shortage going if an item has outgrown the room that has come.
pub fn Timetable.extend_shortage(edit self, needs: [Need]) {
  claim @now == old @now and identical(@promises, old @promises)

  var shortage = @shortage else return
  if openings.longest_at(needs, @now) > @room() { shortage.wait_for(needs, @promises, @now) }
  @shortage = shortage
}

// Holds no more than `longest` ticks, which may be 0.
pub fn Timetable.cut_hold(edit self, longest: Size, cut: Cut) {
  claim @now == old @now and identical(@promises, old @promises)
  claim @keeps_hold(old self, longest)

  shortage = @shortage else return
  @shortage = shortage.cut_to(longest, cut)
}

// Holds an opening if the slots have changed too often, and lets no end give it up from now on.
pub fn Timetable.hold_firmly(edit self, needs: [Need]) {
  claim @now == old @now and identical(@promises, old @promises)
  claim @keeps_whole_hold(old self)

  var shortage = @shortage else return
  shortage.make_firm()
  if shortage.held_from is none { shortage.wait_for(needs, @promises, @now) }
  @shortage = shortage
}

// Counts a change that added, lengthened or moved a slot, and so may have put an opening off.
fn Timetable.count_change(edit self, needs: [Need]) {
  claim @now == old @now and identical(@promises, old @promises)
  claim @keeps_whole_hold(old self)

  longest = openings.longest_at(needs, @now)
  if longest == 0 { return }
  var shortage = @shortage else Shortage(longest, @now)
  shortage.count_change(@now)

  // An opening that's held doesn't shrink with its item, which may be long again when it comes.
  if shortage.held_from is none { shortage.wait_for(needs, @promises, @now) }
  @shortage = shortage
}

pub fn Timetable.remove(edit self, name: Str) { @promises.swap_remove(name) }

// Returns what an item's slot has to fit beside.
fn Timetable.without(self, name: Str, needs: [Need]) -> Timetable {
  var others = copy self
  others.remove(name)
  if needs.is_empty() { others.shortage = none }
  others
}

// Returns a timetable that also has this promise, and a recurring opening for each need.
// Other slots are only moved if there's no room beside them.
pub fn Timetable.with_promise(self, name: Str, terms: Terms, needs: [Need]) -> Timetable? {
  require terms.window.has_time_for(terms.length, @now)
  claim if result is some(planned) { planned.has_changed_only(name, terms, self, needs) }

  var planned = @without(name, needs)
  if not planned.reserve(name, terms, planned.base(terms.window) else terms.max_gap, needs) {
    var wanted = @all_terms()
    wanted[name] = terms
    planned = try planned.rearranged(wanted, terms.window, needs)
  }

  planned.count_change(needs)
  planned
}

// Changes the length of a slot where it stands. Returns false if that would run into another slot,
// or past its window, or leave some need no opening.
pub fn Timetable.resize(edit self, name: Str, length: Ticks, needs: [Need]) -> Bool {
  require @promises.has(name)
  require @promises[name].terms.window.has_time_for(@promises[name].terms.length, @now)
  claim @keeps_openings(old self, needs)
  claim every other: Text {
    other == name or @promises.get(other) == (old @promises).get(other)
  }

  claim if result {
    @terms(name) == (old @promises)[name].terms_for(length)
  } else {
    identical(self, old self)
  }

  slot = @promises[name].slot
  resized = Promise { terms: @promises[name].terms_for(length), slot: Slot { ..slot, length } }
  if length > slot.length {
    others = @without(name, needs)
    if not others.can_take(name, resized, needs) { return false }
    @shortage = others.shortage
    @promises[name] = resized
    @count_change(needs)
  } else {
    prove every other: Slot {
      if slots.never_meet(slot, other) { slots.never_meet(resized.slot, other) }
    } by {
      // A shorter slot covers no new ticks.
      slots.shorter_stays_apart(slot, resized.slot, other)
    }

    @promises[name] = resized

    // A shorter slot leaves every opening that there was.
    prove every opening: Slot, tick: Int {
      if openings.is_open(old @promises, opening, tick) {
        openings.is_open(@promises, opening, tick)
      }
    }
  }

  true
}

// Returns a timetable in which a promise has less of its window. No slot moves.
pub fn Timetable.ending_sooner(self, name: Str, window: Window) -> Timetable {
  proved require @promises.get(name) is some(promise)
    and promise.terms.window.includes(window)
    and window.from <= promise.slot.start
  claim result.now == @now and result.shortage == @shortage
  claim every length: Int, tick: Int {
    if openings.leaves_opening(@promises, length, tick) {
      openings.leaves_opening(result.promises, length, tick)
    }
  }

  var planned = copy self
  planned.promises[name].terms.window = window
  planned
}

// Returns a timetable in which a promise has another deadline, which its slot meets already.
pub fn Timetable.with_deadline(self, name: Str, deadline: Int) -> Timetable {
  proved require @promises.get(name) is some(promise) and promise.slot.start <= deadline
  claim result.now == @now and result.shortage == @shortage
  claim every length: Int, tick: Int {
    if openings.leaves_opening(@promises, length, tick) {
      openings.leaves_opening(result.promises, length, tick)
    }
  }

  var planned = copy self
  planned.promises[name].terms.deadline = deadline
  planned
}

// Whether each slot is where it is in another timetable, and the first leaves as much room.
pub fn Timetable.has_same_room(self, other: Timetable) -> Bool {
  @room() == other.room()
    and @promises.all((name, promise) => other.promises.get(name)?.slot == promise.slot)
}

// Returns a timetable in which a promise has a new end, and the same period. A slot that comes
// sooner gives its item more of the channel, so that's tried last, and by as little as will do.
pub fn Timetable.with_end(self, name: Str, terms: Terms, needs: [Need]) -> Timetable? {
  proved require @promises.get(name) is some(promise) and suits(promise.slot, terms)
  claim if result is some(planned) { planned.has_changed_only(name, terms, self, needs) }

  Promise { terms: before, slot } = @promises[name]
  if @with_slot(name, Promise { terms, slot }, needs) is some(planned) { return planned }

  var newly_met = overlapping(@all_terms(), terms.window)
  newly_met.retain((other, met) => other != name and not met.window.overlaps(before.window))
  var planned = try (@making_way(name, Promise { terms, slot }, newly_met, needs)
    else @with_sooner_slot(name, Promise { terms, slot }, needs))
  planned.count_change(needs)
  planned
}

// Returns a timetable in which an item has this promise and slot, if they fit beside the others.
fn Timetable.with_slot(self, name: Str, promise: Promise, needs: [Need]) -> Timetable? {
  proved require suits(promise.slot, promise.terms)
  claim if result is some(planned) { planned.has_changed_only(name, promise.terms, self, needs) }

  others = @without(name, needs)
  if not others.can_take(name, promise, needs) { return none }
  var planned = Timetable { ..copy self, shortage: others.shortage }
  planned.promises[name] = promise
  planned
}

// The same, but with some of the others placed afresh around it.
fn Timetable.making_way(
  self,
  name: Str,
  promise: Promise,
  movable: Map<Text, Terms>,
  needs: [Need],
) -> Timetable? {
  proved require every other, terms in movable { other != name and @terms(other) == terms }
  proved require suits(promise.slot, promise.terms)
  claim if result is some(planned) { planned.has_changed_only(name, promise.terms, self, needs) }

  var rest = copy self
  rest.promises.retain((other, _) => not movable.has(other))

  // Fewer slots leave every opening that there was.
  prove if @meets(needs) { rest.meets(needs) }

  placed = try rest.with_slot(name, promise, needs)
  prove if @meets(needs) { placed.meets(needs) }
  placed.place_by_groups(movable, needs)
}

// The same, but with the slot brought forward until it's just in time, or just before another.
fn Timetable.with_sooner_slot(self, name: Str, promise: Promise, needs: [Need]) -> Timetable? {
  proved require suits(promise.slot, promise.terms)
  claim if result is some(planned) { planned.has_changed_only(name, promise.terms, self, needs) }

  Promise { terms, slot } = promise
  others = @without(name, needs).promises
  latest = Slot { ..slot, start: min(slot.start, terms.deadline) }
  var starts: List<Int> = [latest.start]
  for tick in openings.peaks(others, terms.window.left_at(@now)) {
    starts += last_starts(openings.slots_at(others, tick), latest)
  }

  for start in Set.of(starts).keys().sorted().reversed() {
    moved = Promise { terms, slot: Slot { ..slot, start } }
    if @with_slot(name, moved, needs) is some(planned) { return planned }
  }

  none
}

// This timetable's periods, for the promises that have others in a plan.
pub fn Timetable.periods_changed_in(self, planned: Timetable) -> Map<Text, Ticks> {
  var periods = Map<Text, Ticks>()
  for name, promise in @promises {
    if planned.promises.get(name)?.slot.period != promise.slot.period {
      periods[name] = promise.slot.period
    }
  }

  periods
}

// Returns a timetable in which some promises have other periods, which their gaps must allow. A
// slot that comes sooner gives its item more of the channel, so they're first tried as late as can
// be.
pub fn Timetable.with_periods(self, periods: Map<Text, Ticks>, needs: [Need]) -> Timetable? {
  claim if result is some(planned) {
    planned.has_same_terms(self) and planned.keeps_openings(self, needs)
  }

  wanted = @all_terms().filter((name, _) => periods.has(name))
  var rest = copy self
  rest.promises.retain((name, _) => not wanted.has(name))
  for is_late in [true, false] {
    for order in likely_orders(wanted, @now) {
      var planned = rest.place_at_periods(order, wanted, periods, is_late, needs) else continue
      planned.count_change(needs)
      return planned
    }
  }

  none
}

// Places promises in one order, each with a period of its own, and as early or as late as can be.
fn Timetable.place_at_periods(
  self,
  order: [Text],
  wanted: Map<Text, Terms>,
  periods: Map<Text, Ticks>,
  is_late: Bool,
  needs: [Need],
) -> Timetable? {
  claim if result is some(planned) {
    planned.keeps_openings(self, needs) and planned.has_placed_each(order, wanted, self)
  }

  var planned = copy self
  for name in order {
    terms = wanted[name]

    // One that hasn't begun has nothing to gain, and shouldn't be kept waiting.
    if is_late and terms.window.from <= @now {
      period = try slots.nested_period(periods[name], terms.max_gap)
      slot = Slot { start: terms.deadline, length: terms.length, period }
      planned = try planned.with_sooner_slot(name, Promise { terms, slot }, needs)
    } else if not planned.reserve(name, terms, periods[name], needs) {
      return none
    }
  }

  planned
}

// Whether a promise would be placed. One that's already here has a new length or a new end.
pub fn Timetable.has_place_for(self, name: Str, terms: Terms, needs: [Need]) -> Bool {
  require terms.window.has_time_for(terms.length, @now)

  if @promises.get(name)?.terms is some(before) {
    if terms.length == before.length {
      ended = Terms { ..before, window: terms.window, deadline: terms.deadline }
      if @with_end(name, ended, needs) is not none { return true }
    } else {
      var resized = copy self
      if resized.resize(name, terms.length, needs) { return true }
    }
  }

  @with_promise(name, terms, needs) is not none
}

pub fn Timetable.has_openings(self, needs: [Need]) -> Bool {
  claim if result { @meets(needs) }

  @first_crowded_time(needs) is none
}

// The first time at which the slots leave too little room for some need.
pub fn Timetable.first_crowded_time(self, needs: [Need]) -> Window? {
  claim if result is none { @meets(needs) }

  crowded_time(@promises, needs, Window { from: @now }, @now)
}

fn crowded_time(promises: Promises, needs: [Need], window: Window, now: Int) -> Window? {
  claim if result is none { openings.meets(promises, needs, window) }

  if openings.first_shortfall(promises, needs, window) is some(tick) { return Window.at(tick) }
  streams.near(window, promises, needs, now)
    .first_where(stream => stream.find_opening(promises) is none)
    ?.window()
}

// Returns a timetable with the same promises, and a recurring opening for each need.
pub fn Timetable.with_openings(self, needs: [Need]) -> Timetable? {
  claim if result is some(planned) {
    planned.has_same_terms(self) and planned.keeps_openings(self, needs) and planned.meets(needs)
  }

  if @has_openings(needs) { return self }
  var planned = copy self
  while planned.first_crowded_time(needs) is some(crowded) {
    planned = try planned.rearranged(@all_terms(), crowded, needs)
  }

  planned.count_change(needs)
  planned
}

fn Timetable.all_terms(self) -> Map<Text, Terms> {
  claim every name: Text { result.get(name) == @terms(name) }

  var all = Map<Text, Terms>()
  for name, promise in @promises { all[name] = promise.terms }
  all
}

// What every way of placing slots leaves as it was.
spec fn Timetable.follows_on_from(self, before: Timetable, needs: [Need]) -> Bool {
  @now == before.now and @shortage == before.shortage and (@meets(needs) or not before.meets(needs))
}

// Whether the clock hasn't moved, and these needs have lost no opening that they had or that was
// held.
pub spec fn Timetable.keeps_openings(self, before: Timetable, needs: [Need]) -> Bool {
  @now == before.now
    and (@meets(needs) or not before.meets(needs))
    and (needs.is_empty() or @keeps_whole_hold(before))
}

pub spec fn Timetable.has_same_terms(self, other: Timetable) -> Bool {
  @now == other.now and every name: Text { @terms(name) == other.terms(name) }
}

// Whether one promise has these terms, the others have theirs, and no opening has been lost.
pub spec fn Timetable.has_changed_only(
  self,
  name: Text,
  terms: Terms,
  before: Timetable,
  needs: [Need],
) -> Bool {
  @keeps_openings(before, needs) and every other: Text {
    @terms(other) == if other == name { some(terms) } else { before.terms(other) }
  }
}

spec fn Timetable.has_placed(self, wanted: Map<Text, Terms>, before: Timetable) -> Bool {
  every name: Text { @terms(name) == (wanted.get(name) else before.terms(name)) }
}

spec fn Timetable.has_placed_each(
  self,
  names: [Text],
  wanted: Map<Text, Terms>,
  before: Timetable,
) -> Bool {
  every name: Text {
    @terms(name) == if names.has(name) { wanted.get(name) } else { before.terms(name) }
  }
}

// Places the promises that overlap a window afresh. If those that they overlap in turn are in the
// way, they're moved too. The rest stay, so that a crowded morning can't cost the evening anything.
fn Timetable.rearranged(
  self,
  wanted: Map<Text, Terms>,
  window: Window,
  needs: [Need],
) -> Timetable? {
  claim if result is some(planned) { planned.follows_on_from(self, needs) }
  claim if result is some(planned) {
    every name: Text {
      if wanted.get(name) is some(terms) {
        planned.terms(name) == terms
          or (planned.terms(name) == @terms(name) and not terms.window.overlaps(window))
      } else {
        planned.terms(name) == @terms(name)
      }
    }
  }

  near = overlapping(wanted, window)
  if @place_by_groups(near, needs) is some(planned) { return planned }

  // Windows that only come close can still be in each other's way, as parts of a stream.
  longest = needs.map(need => need.length).max() else 0
  close = overlapping(wanted, window.reach(windows_of(wanted), margin: longest))
  if close.size == near.size { return none }

  // Most refusals have nothing to do with the others, and this finds those quickly.
  _ = try Timetable { now: @now, shortage: @shortage }.place_by_groups(near, needs)
  linked = overlapping(wanted, window.reach(windows_of(wanted)))
  if near.size < linked.size < close.size and @place_by_groups(linked, needs) is some(planned) {
    return planned
  }

  @place_by_groups(close, needs)
}

fn overlapping(wanted: Map<Text, Terms>, window: Window) -> Map<Text, Terms> {
  claim every name: Text {
    result.get(name)
      == if wanted.get(name) is some(terms) and terms.window.overlaps(window) {
        some(terms)
      } else {
        none
      }
  }

  wanted.filter((_, terms) => terms.window.overlaps(window))
}

fn windows_of(wanted: Map<Text, Terms>) -> List<Window> { wanted.map((_, terms) => terms.window) }

// Places these promises afresh. Each group that's linked by overlaps has periods of its own.
fn Timetable.place_by_groups(self, wanted: Map<Text, Terms>, needs: [Need]) -> Timetable? {
  claim if result is some(planned) {
    planned.follows_on_from(self, needs) and planned.has_placed(wanted, self)
  }

  var planned = copy self, unplaced = copy wanted
  planned.promises.retain((name, _) => not wanted.has(name))
  while windows_of(unplaced).min_by(window => window.from) is some(first) {
    invariant planned.follows_on_from(self, needs)
    invariant every name: Text {
      if unplaced.has(name) {
        unplaced.get(name) == wanted.get(name)
      } else {
        planned.terms(name) == (wanted.get(name) else @terms(name))
      }
    }

    span = first.reach(windows_of(unplaced))
    group = overlapping(unplaced, span)
    planned = try planned.place_by_trial(group, span, needs)
    unplaced.retain((name, _) => not group.has(name))
  }

  planned
}

// Places one group, by trying bases and orders. Deciding whether it can be placed is as hard as bin
// packing, so this only tries the likeliest.
fn Timetable.place_by_trial(
  self,
  wanted: Map<Text, Terms>,
  span: Window,
  needs: [Need],
) -> Timetable? {
  claim if result is some(planned) {
    planned.follows_on_from(self, needs) and planned.has_placed(wanted, self)
  }

  bases: List<Ticks> = if @base(span) is some(base) {
    [base]
  } else {
    likely_bases(wanted.values())
  }

  orders = likely_orders(wanted, @now)
  for base in bases {
    for order in orders {
      if @place_on_base(order, wanted, base, needs) is some(planned) { return planned }
    }
  }

  none
}

// Frequent items first packs best, but can push aside one that's about to be due, or has a short
// window. Going by beginnings lines the later slots up with one that runs through them all.
fn likely_orders(wanted: Map<Text, Terms>, now: Int) -> List<List<Text>> {
  claim every order in result {
    every name: Text { order.has(name) == wanted.has(name) }
  }

  by_gap = wanted.keys().sorted_by(name => (wanted[name].max_gap, wanted[name].deadline))
  by_deadline = wanted.keys().sorted_by(name => wanted[name].deadline)
  by_beginning = by_gap.sorted_by(name => wanted[name].earliest(now))
  by_leeway = by_deadline.sorted_by(name => wanted[name].deadline - wanted[name].earliest(now))
  var orders = List<List<Text>>()
  for order in [by_gap, by_beginning, by_deadline, by_leeway] {
    invariant every kept in orders { is_permutation(kept, wanted.keys()) }

    orders.push_unique(order)
  }

  orders
}

// Makes one such try: every period nests with one base, and each slot is as early as it can be.
fn Timetable.place_on_base(
  self,
  order: [Text],
  wanted: Map<Text, Terms>,
  base: Ticks,
  needs: [Need],
) -> Timetable? {
  claim if result is some(planned) {
    planned.follows_on_from(self, needs) and planned.has_placed_each(order, wanted, self)
  }

  var planned = copy self
  for name in order {
    if not planned.reserve(name, wanted[name], base, needs) { return none }
  }

  planned
}

// Returns the few bases that reserve the least of the channel. The best base is always one of the
// gaps, halved until it's within the shortest.
fn likely_bases(wanted: [Terms]) -> List<Ticks> {
  shortest = wanted.map(terms => terms.max_gap).min() else return []
  var loads = Map<Ticks, F64>()
  for terms in wanted {
    var base = terms.max_gap
    while base > shortest { base /= 2 }
    _ = loads.get_or_insert_by(base, () => reserved_fraction(wanted, base))
  }

  loads.keys().sorted_by(base => loads[base]).first_items(bases_to_try)
}

fn reserved_fraction(wanted: [Terms], base: Ticks) -> F64 {
  wanted.sum(terms => {
    period = slots.nested_period(base, terms.max_gap) else panic("no gap is below the base")
    F64(terms.length) / F64(period)
  })
}

// The base of a period that's in use during a window.
fn Timetable.base(self, window: Window) -> Ticks? {
  for _, promise in @promises {
    if promise.terms.window.overlaps(window) { return promise.slot.base() }
  }

  none
}

// Reserves the earliest slot that will do, and moves no other. Returns false if there's none.
fn Timetable.reserve(edit self, name: Str, terms: Terms, base: Ticks, needs: [Need]) -> Bool {
  claim @now == old @now and @shortage == old @shortage
  claim if (old self).meets(needs) { @meets(needs) }
  claim every other: Text {
    @terms(other) == if result and other == name { some(terms) } else { (old self).terms(other) }
  }

  period = slots.nested_period(base, terms.max_gap) else return false
  for start in @starts_to_try(terms, period, needs) {
    promise = Promise { terms, slot: Slot { start, length: terms.length, period } }
    if @can_take(name, promise, needs) {
      @promises[name] = promise
      return true
    }
  }

  false
}

fn Timetable.can_take(self, name: Str, promise: Promise, needs: [Need]) -> Bool {
  require not @promises.has(name)
  claim if result { openings.meets_with(promise, @promises, needs, @now) }

  Promise { terms, slot } = promise
  terms.earliest(@now) <= slot.start <= terms.deadline
    and slot.length <= slot.period
    and @spares_held_opening(promise)
    and @promises.all((_, other) => promise.fits_beside(other))
    and @spares_needs(name, promise, needs)
}

fn Timetable.spares_needs(self, name: Str, promise: Promise, needs: [Need]) -> Bool {
  proved require not @promises.has(name)
  claim if result { openings.meets_with(promise, @promises, needs, @now) }

  var promises = copy @promises
  promises[name] = promise
  crowded_time(promises, needs, promise.terms.window.left_at(@now), @now) is none
}

fn Timetable.spares_held_opening(self, promise: Promise) -> Bool {
  shortage = @shortage else return true
  start = shortage.held_from else return true
  openings.leaves_free(promise, start, shortage.length)
}

// The places behind other slots come first, then the ends of the window, and then the places just
// after an opening that has to be kept.
fn Timetable.starts_to_try(self, terms: Terms, period: Ticks, needs: [Need]) -> List<Int> {
  length = terms.length
  window = terms.window.left_at(@now)
  var starts = List<Int>()
  for tick in openings.peaks(@promises, window) {
    starts += likely_starts(openings.slots_at(@promises, tick), length, period, window.from)
  }

  if window.until is not none {
    starts += [window.from, terms.deadline]
  } else if not @promises.any((_, other) => other.terms.window.has(window.from)) {
    starts.push(window.from)
  }

  for end in @ends_of_kept_openings(window, needs) {
    for start in likely_starts(openings.slots_at(@promises, end), length, period, end) + [end] {
      starts.push(Slot { start, length, period }.start_from(window.from))
    }
  }

  Set.of(starts).keys()
}

// The openings that a slot may have to go round are one that's held, and those of any streams.
fn Timetable.ends_of_kept_openings(self, window: Window, needs: [Need]) -> List<Int> {
  var ends = streams.near(window, @promises, needs, @now)
    .filter_map(stream => (try stream.find_opening(@promises)) + stream.length)
  if @shortage is some(shortage) and shortage.held_from is some(start) {
    ends.push(start + shortage.length)
  }

  ends.filter(end => end > window.from)
}

// Returns the starts, in order, that put a new slot right behind another. A slot that fits anywhere
// also fits at one of these, where it doesn't cut an opening in two.
fn likely_starts(taken: [Slot], length: Ticks, period: Ticks, now: Int) -> List<Int> {
  if taken.is_empty() { return [] }
  slots.openings(taken)
    .filter(opening => opening.length >= length)
    .map(opening => now + (opening.start - now).floor_mod(min(period, opening.period)))
    .sorted()
}

// Returns the starts that put a slot right in front of another, and no later than it is.
fn last_starts(taken: [Slot], slot: Slot) -> List<Int> {
  if taken.is_empty() { return [] }
  slots.openings(taken).filter(opening => opening.length >= slot.length).map(opening => {
    slot.start - (slot.end() - opening.end()).floor_mod(min(slot.period, opening.period))
  })
}

pub proof fn opening_comes_soon(timetable: Timetable, length: Ticks, limit: Ticks) {
  require openings.leaves_opening(timetable.promises, length, timetable.now)
  require every _, promise in timetable.promises { promise.slot.period <= limit }
  require every _, promise in timetable.promises {
    not timetable.now < promise.terms.window.from < timetable.now + limit + length
  }

  claim any start in timetable.now..timetable.now + limit { timetable.is_free(start, length) }

  now = timetable.now
  in_force = timetable.promises.values().filter(promise => promise.terms.window.has(now))
  if in_force.max_by(promise => promise.slot.period) is some(slowest) {
    cycle = slowest.slot.period
    prove every _, promise in timetable.promises {
      if promise.terms.window.has(now) { cycle % promise.slot.period == 0 }
    }

    prove every opening: Slot {
      if length <= opening.length and openings.is_open(timetable.promises, opening, now) {
        any start in now..now + limit { timetable.is_free(start, length) }
      }
    } by {
      start = now + (opening.start - now).floor_mod(cycle)
      prove every _, promise in timetable.promises {
        if promise.terms.window.has(now) { slots.misses(promise.slot, start, length) }
      } by {
        slots.opening_is_missed(promise.slot, opening, length)
        slots.misses_in_each_cycle(promise.slot, opening.start, length, now, cycle)
      }

      prove timetable.is_free(start, length)
    }
  } else {
    prove timetable.is_free(now, length)
  }
}
