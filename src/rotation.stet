// Shares out the time that isn't reserved, by the square-root rule: the audience waits least when
// each item is sent in proportion to sqrt(popularity / length), at even intervals.
//
// The proportion comes from holding back any item that has had more than its share. The even
// intervals come from choosing, among the others, the one that has waited the most for its spacing.

part rotation/repairs, rotation/shares

import ./backlogs { Backlogs, level }
import ./queue { Queue }
import ./slots { Ticks }

pub type Rotation {
  pub readonly shares: Map<Text, Share> = Map(),
  pub readonly queue: Queue = Queue(),
  backlogs: Backlogs = Backlogs(),
  // For each item whose popularity has been set since the last transmission, what it was then.
  last_in_force: Map<Text, Popularity> = Map(),
  // The time that won't be repaid, because the content that had it was removed or cut short. The
  // next transmission takes it off what the items are owed.
  ticks_gone: F64 = 0.0,
  // When that content last started. If there's more than one, it's the earliest.
  gone_start: Int? = none,
  // The items that have been away far too long, and the turns that each has earned since that was
  // seen.
  overdue: Map<Text, F64> = Map(),
  // The position of the item that's next to be checked for that.
  next_to_check: Size = 0,
}
  claim every name in @queue.waiting { @shares.has(name) }
  // Only a caller's change alters an item's length or popularity.
  claim every method except [add, remove, resize, set_popularity] {
    every item: Text {
      @length(item) == (old self).length(item) and @popularity(item) == (old self).popularity(item)
    }
  }

pub spec fn Rotation.length(self, name: Text) -> Ticks? { @shares.get(name)?.length }

pub spec fn Rotation.popularity(self, name: Text) -> Popularity? { @shares.get(name)?.popularity }

// All that an item's rank depends on.
pub spec fn Rotation.standing(self, name: Text) -> (F64, Int, F64)? {
  share = try @shares.get(name)
  (share.lead, share.last_start, share.spacing)
}

pub fn Rotation.new() -> Rotation { Rotation {} }

pub fn Rotation.add(edit self, name: Str, length: Ticks, popularity: Popularity, now: Int) {
  spacing = ideal_spacing(length, popularity)
  @shares[name] = Share {
    length,
    popularity,
    peak_length: length,
    last_start: now,
    spacing,
    spaced_length: length,
    steady_since: now,
  }
}

pub fn Rotation.remove(edit self, name: Str) {
  @queue.leave(name)
  if @shares.swap_remove(name) is some(share) {
    @count_gone(-share.ticks_behind(), share.last_start)
  }

  @backlogs.remove(name)
  @last_in_force.swap_remove(name)
  @overdue.swap_remove(name)
}

// If it's the item's turn at this time and room, keeps that turn until the item is sent.
pub fn Rotation.keep_turn(edit self, name: Str, now: Int, room: Int) {
  claim identical(@shares, old @shares)
  claim @queue.waiting.filter(other => other != name)
    == (old @queue.waiting).filter(other => other != name)

  if @pick(now, room) == name and not @has_had_share(name) { @start_waiting(name) }
}

pub fn Rotation.start_waiting(edit self, name: Str) {
  require @shares.has(name)

  @queue.join(name)
}

// Keeps an item's turn, ahead of the waiting items that fit this room if the queue allows that.
pub fn Rotation.go_first(edit self, name: Str, room: Int) {
  require @shares.has(name)
  claim identical(@shares, old @shares) and @queue.has(name)
  claim @queue.waiting.filter(other => other != name)
    == (old @queue.waiting).filter(other => other != name)

  overtaken = @queue.waiting.filter(other => other != name and @shares[other].length <= room)
  @queue.go_first(name, overtaken)
}

// The item keeps its spacing, and so its rank, until it has had its next turn.
pub fn Rotation.resize(edit self, name: Str, length: Ticks) {
  proved require @shares.has(name)

  edit share = @shares[name]
  share.peak_length = max(share.peak_length, length)
  share.length = length
}

// The item stays the same number of turns ahead or behind. Any gain or loss here would add up over
// many changes.
pub fn Rotation.set_popularity(edit self, name: Str, popularity: Popularity) {
  require @shares.has(name)

  edit share = @shares[name]
  _ = @last_in_force.get_or_insert(name, share.popularity)
  spacing = ideal_spacing(share.spaced_length, popularity)
  share.lead *= spacing / share.spacing
  share.spacing = spacing
  share.popularity = popularity
}

// Returns the item whose turn it is, among those no longer than `room`.
pub fn Rotation.pick(self, now: Int, room: Int) -> Text? {
  claim if result is some(name) {
    @shares.get(name) is some(share) and share.length <= room
  } else {
    every _, share in @shares { share.length > room }
  }

  if @queue.waiting.first_where(name => @shares[name].length <= room) is some(name) { return name }
  @pick_by_rank(now, room)
}

fn Rotation.pick_by_rank(self, now: Int, room: Int) -> Text? {
  var best: Size? = none, best_rank = (0.0, 0.0, 0.0)
  for at in 0..@shares.size {
    share = @shares.value_at(at)
    if share.length <= room and (best is none or share.rank(now) < best_rank) {
      best = at
      best_rank = share.rank(now)
    }
  }

  @shares.key_at(try best)
}

// Counts the turn that `pick` gave for this time and room.
pub fn Rotation.count_turn(edit self, name: Str, now: Int, room: Int) {
  require @shares.has(name)
  claim not @queue.has(name)
  claim every other in old @queue.waiting { other == name or @queue.has(other) }
  claim queue.keeps_order(old @queue.waiting, name, @queue.waiting)

  if not @queue.has(name) {
    @forgive_scrap(name, room)
  } else if @crowded_out_by(name, now, room) is some(loser) {
    @queue.count_lost_opening(loser)
  }

  @settle_backlogs(now)
  @shares[name].take_up_length(now)
  @queue.leave(name)
  _ = @charge(name, now, room)
}

// The item that was due instead of a kept turn, if that turn leaves it no room.
fn Rotation.crowded_out_by(self, kept: Str, now: Int, room: Int) -> Text? {
  claim if result is some(loser) { @shares.has(loser) and not @queue.has(loser) }

  loser = @pick_by_rank(now, room) else panic("the item that kept its turn fits")
  still_fits = @shares[loser].length <= room - @shares[kept].length

  // New slots could take the rest of each opening, so an item that's long overdue can't count on
  // it.
  if still_fits and not @is_long_overdue(loser) { return none }
  if @queue.has(loser) or @has_had_share(loser) { none } else { loser }
}

// Counts a reserved slot toward its item's share.
pub fn Rotation.count_slot(edit self, name: Str, start: Int, period: Ticks) {
  require @shares.has(name)
  claim not @queue.has(name)
  claim every other in old @queue.waiting { other == name or @queue.has(other) }
  claim queue.keeps_order(old @queue.waiting, name, @queue.waiting)

  @settle_backlogs(start)
  @forgive_slots(name, start)
  @queue.leave(name)
  total_weight = @charge(name, start, room: 0)
  @shares[name].judge_slot_use(period, total_weight)
}

// Charges an item for a transmission, which any item no longer than `room` could have had.
// Returns the total weight.
fn Rotation.charge(edit self, name: Str, start: Int, room: Int) -> F64 {
  claim @queue.waiting == old @queue.waiting

  @write_off_ticks_gone()
  @shares[name].charge(start)
  total_weight = @center_leads()
  @overdue.swap_remove(name)
  @look_for_overdue(start, total_weight)
  @release_overdue(@shares[name], room, total_weight)
  total_weight
}
