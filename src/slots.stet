// The arithmetic of stretches of channel time that repeat.
//
// Periods are nested: each is one base times a power of two. Two slots then line up the same way in
// every round of the shorter period, so one remainder says whether they will ever meet.

// The limit, which is over two years of nanoseconds, leaves room to add these to a 64-bit clock.
const max_ticks = 1 << 56

pub type Ticks = Int where 1 <= it <= max_ticks

// Covers `length` ticks from `start`, and does so again every `period`.
pub data Slot { start: Int, length: Ticks, period: Ticks }

// Rounds a gap down to the base times a power of two. Returns none if it's below the base.
pub fn nested_period(base: Ticks, gap: Ticks) -> Ticks? {
  claim (result is none) == (gap < base)
  claim if result is some(period) { period <= gap < 2 * period }

  if gap < base { return none }
  var period = base
  while 2 * period <= gap {
    decreases gap - period

    period *= 2
  }

  period
}

pub fn Slot.end(self) -> Int { @start + @length }

// The shortest period that can be reached by halving this one.
pub fn Slot.base(self) -> Ticks { @period >> @period.trailing_zeros() }

// Whether two slots stay apart, however many rounds each of them has moved on.
pub spec fn never_meet(a: Slot, b: Slot) -> Bool {
  opaque

  shorter = min(a.period, b.period)
  a.period % shorter == 0
    and b.period % shorter == 0
    and a.length <= (b.start - a.start).floor_mod(shorter) <= shorter - b.length
}

// Whether the `length` ticks from `start` lie between two rounds of a slot.
pub spec fn misses(slot: Slot, start: Int, length: Int) -> Bool {
  opaque

  slot.length <= (start - slot.start).floor_mod(slot.period) <= slot.period - length
}

// Whether the two periods are nested, and the slots never cover the same tick.
pub fn Slot.is_clear_of(self, other: Slot) -> Bool {
  claim result == never_meet(self, other)

  shorter = min(@period, other.period)
  offset = (other.start - @start).floor_mod(shorter)
  @length <= offset <= shorter - other.length and max(@period, other.period) % shorter == 0
}

pub fn Slot.leaves_free(self, start: Int, length: Ticks) -> Bool {
  claim result == misses(self, start, length)

  @length <= (start - @start).floor_mod(@period) <= @period - length
}

// When the first round from `now` on starts.
pub fn Slot.start_from(self, now: Int) -> Int { now + (@start - now).floor_mod(@period) }

// Returns the widest stretch that the slots leave free in every one of its rounds, if that has at
// least `length` ticks.
pub fn find_opening(taken: [Slot], length: Ticks) -> Slot? {
  require not taken.is_empty()
  claim if result is some(opening) {
    length <= opening.length and every slot in taken { never_meet(slot, opening) }
  }

  opening = try openings(taken).max_by(opening => opening.length)
  if opening.length < length { return none }
  if not taken.all(slot => slot.is_clear_of(opening)) { panic("an opening overlaps a slot") }
  opening
}

// Returns the stretches between some slots, which must be clear of one another. A stretch that
// repeats is listed once, so the work doesn't grow with the ratio of the periods.
pub fn openings(taken: [Slot]) -> List<Slot> {
  require not taken.is_empty()

  first = taken.min_by(slot => slot.period) else panic("there is a slot")
  var found = List<Slot>()
  carve(first.end(), first.period - first.length, first.period, taken, edit found)
  found
}

// Adds to `found` what the slots leave of one repeating stretch. Each slot lies wholly inside or
// outside it, and none inside has a shorter period.
fn carve(start: Int, length: Int, period: Ticks, taken: [Slot], edit found: List<Slot>) {
  claim terminates
  decreases (max_ticks - period, max(length, 0))

  if length == 0 { return }
  inside = taken.filter(slot => (slot.start - start).floor_mod(period) < length)
  if inside.is_empty() {
    found.push(Slot { start, length, period })
    return
  }

  var in_every_round = inside.filter(slot => slot.period == period)
  if in_every_round.is_empty() {
    // The odd and the even rounds differ, so each is a stretch of its own.
    // allow(deep-input): each level doubles the period, or halves the slots that have this one.
    carve(start, length, 2 * period, inside, edit found)
    carve(start + period, length, 2 * period, inside, edit found)
    return
  }

  // Splitting at the middle slot keeps the recursion shallow.
  in_every_round.sort_by_int(slot => (slot.start - start).floor_mod(period))
  middle = in_every_round[in_every_round.size / 2]
  before = (middle.start - start).floor_mod(period)
  after = before + middle.length
  carve(start, before, period, inside, edit found)
  carve(start + after, length - after, period, inside, edit found)
}

pub proof fn meeting_is_mutual(a: Slot, b: Slot) {
  about never_meet(a, b)
  claim if never_meet(a, b) { never_meet(b, a) }
}

pub proof fn one_ends_before_the_other(a: Slot, b: Slot) {
  about never_meet(a, b)
  claim if never_meet(a, b) and a.start <= b.start { a.start + a.length <= b.start }
}

pub proof fn next_round_stays_apart(a: Slot, next: Slot, b: Slot) {
  require next.start == a.start + a.period, next.length == a.length, next.period == a.period
  claim if never_meet(a, b) { never_meet(next, b) }
}

pub proof fn shorter_stays_apart(a: Slot, shorter: Slot, b: Slot) {
  require shorter.start == a.start, shorter.length <= a.length, shorter.period == a.period
  claim if never_meet(a, b) { never_meet(shorter, b) }
}

pub proof fn ends_before_or_starts_after(slot: Slot, start: Int, length: Int) {
  about misses(slot, start, length)
  claim if misses(slot, start, length) {
    slot.start + slot.length <= start or start + length <= slot.start
  }
}

pub proof fn next_round_misses(slot: Slot, next: Slot, start: Int, length: Int) {
  require next.start == slot.start + slot.period,
    next.length == slot.length,
    next.period == slot.period
  claim if misses(slot, start, length) { misses(next, start, length) }
}

pub proof fn shorter_is_missed(slot: Slot, start: Int, length: Int, shorter: Int) {
  about misses(slot, start, length), misses(slot, start, shorter)
  claim if misses(slot, start, length) and shorter <= length { misses(slot, start, shorter) }
}

pub proof fn opening_is_missed(slot: Slot, opening: Slot, length: Int) {
  require never_meet(slot, opening), length <= opening.length
  claim misses(slot, opening.start, length)
}

// What a slot misses once, it misses in every cycle that's a multiple of its period.
pub proof fn misses_in_each_cycle(slot: Slot, start: Int, length: Int, now: Int, cycle: Ticks) {
  require misses(slot, start, length), cycle % slot.period == 0
  claim misses(slot, now + (start - now).floor_mod(cycle), length)

  rounds = (start - now).floor_div(cycle) * (cycle / slot.period)
  whole_rounds_are_alike(start - slot.start, rounds, slot.period)
}

proof fn whole_rounds_are_alike(offset: Int, rounds: Int, period: Ticks) {
  claim (offset - rounds * period).floor_mod(period) == offset.floor_mod(period)
}

// The code works out the same remainders as `never_meet` and `misses`, so a slip in those would be
// shared. The lemmas below say what they mean tick by tick.
pub spec fn covers_in_round(slot: Slot, round: Int, tick: Int) -> Bool {
  0 <= tick - (slot.start + round * slot.period) < slot.length
}

pub proof fn missed_ticks_are_free(slot: Slot, round: Int, start: Int, length: Int, tick: Int) {
  require misses(slot, start, length), start <= tick < start + length
  claim not covers_in_round(slot, round, tick)
}

pub proof fn no_tick_is_shared(a: Slot, a_round: Int, b: Slot, b_round: Int, tick: Int) {
  require never_meet(a, b)
  claim not (covers_in_round(a, a_round, tick) and covers_in_round(b, b_round, tick))

  shorter = min(a.period, b.period)
  rounds = a_round * (a.period / shorter) - b_round * (b.period / shorter)
  whole_rounds_are_alike(b.start - a.start, rounds, shorter)
}
