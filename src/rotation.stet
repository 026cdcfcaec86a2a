// Shares out the time that isn't reserved, by the square-root rule: the audience waits least when
// each item is sent in proportion to sqrt(popularity / length), at even intervals.
//
// The proportion comes from holding back any item that has had more than its share. The even
// intervals come from choosing, among the others, the one that has waited the most for its spacing.

import ./backlogs { Backlogs, level }
import ./queue { Queue }
import ./slots { Ticks }

// A lead of less than this part of a turn is a rounding error.
const negligible_turns = 1e-9

// How far ahead an item can be put when time is taken back. With a lower limit, frequent removals
// would bend the proportions of the items whose popularities change.
const max_turns_ahead = 2.0

// An item is seldom really this far ahead, even with backlogs set aside.
const overdue_turns = 16.0

// An item's use of slots is light if its share is at least this many turns for each of them.
const many_turns_per_slot = 16.0

// A count or a weight. Only its ratio to the others matters.
pub type Popularity = Int where it >= 1

// How much of an item's share comes from its slots, as of the latest one.
type SlotUse =
  | no_slots
  // The item owes little of its lead to them.
  | light
  // They're a large part of its share, or more than all of it.
  | heavy

pub type Share {
  pub readonly length: Ticks,
  pub readonly popularity: Popularity,
  // The longest that the item has been, from its last turn on.
  pub readonly peak_length: Ticks,
  last_start: Int,
  // The ideal interval between turns, on a scale that's common to all the items.
  spacing: F64,
  // The length that the spacing is for. It catches up with a new length at the item's next turn.
  spaced_length: Ticks,
  // How far the item's turns have run ahead of the average, on that scale.
  lead: F64 = 0.0,
  slot_use: SlotUse = :no_slots,
  // Every transmission from this tick on has counted at the item's present spacing.
  steady_since: Int,
}
  claim @length <= @peak_length

pub type Rotation {
  pub readonly shares: Map<Text, Share> = Map(),
  pub readonly queue: Queue = Queue(),
  backlogs: Backlogs = Backlogs(),
  // For each item whose popularity has been set since the last transmission, what it was then.
  last_in_force: Map<Text, Popularity> = Map(),
  // The time that won't be repaid, because the content that had it was removed or cut short. The
  // next transmission takes it off what the items are owed.
  ticks_gone: F64 = 0.0,
  // When that content last started. If there's more than one, it's the earliest.
  gone_start: Int? = none,
  // The items that have been away far too long, and the turns that each has earned since that was
  // seen.
  overdue: Map<Text, F64> = Map(),
  // The position of the item that's next to be checked for that.
  next_to_check: Size = 0,
}
  claim every name in @queue.waiting { @shares.has(name) }
  // Only a caller's change alters an item's length or popularity.
  claim every method except [add, remove, resize, set_popularity] {
    every item: Text {
      @length(item) == (old self).length(item) and @popularity(item) == (old self).popularity(item)
    }
  }

pub spec fn Rotation.length(self, name: Text) -> Ticks? { @shares.get(name)?.length }

pub spec fn Rotation.popularity(self, name: Text) -> Popularity? { @shares.get(name)?.popularity }

// All that an item's rank depends on.
pub spec fn Rotation.standing(self, name: Text) -> (F64, Int, F64)? {
  share = try @shares.get(name)
  (share.lead, share.last_start, share.spacing)
}

pub fn Rotation.new() -> Rotation { Rotation {} }

pub fn ideal_spacing(length: Ticks, popularity: Popularity) -> F64 {
  (F64(length) / F64(popularity)).sqrt()
}

pub fn Rotation.add(edit self, name: Str, length: Ticks, popularity: Popularity, now: Int) {
  spacing = ideal_spacing(length, popularity)
  @shares[name] = Share {
    length,
    popularity,
    peak_length: length,
    last_start: now,
    spacing,
    spaced_length: length,
    steady_since: now,
  }
}

pub fn Rotation.remove(edit self, name: Str) {
  @queue.leave(name)
  if @shares.swap_remove(name) is some(share) {
    @count_gone(-share.ticks_behind(), share.last_start)
  }

  @backlogs.remove(name)
  @last_in_force.swap_remove(name)
  @overdue.swap_remove(name)
}

fn Rotation.count_gone(edit self, ticks: F64, last_start: Int) {
  @ticks_gone += ticks
  if ticks > 0.0 { @gone_start = min(@gone_start else last_start, last_start) }
}

// If it's the item's turn at this time and room, keeps that turn until the item is sent.
pub fn Rotation.keep_turn(edit self, name: Str, now: Int, room: Int) {
  claim identical(@shares, old @shares)
  claim @queue.waiting.filter(other => other != name)
    == (old @queue.waiting).filter(other => other != name)

  if @pick(now, room) == name and not @has_had_share(name) { @start_waiting(name) }
}

pub fn Rotation.start_waiting(edit self, name: Str) {
  require @shares.has(name)

  @queue.join(name)
}

// Keeps an item's turn, ahead of the waiting items that fit this room if the queue allows that.
pub fn Rotation.go_first(edit self, name: Str, room: Int) {
  require @shares.has(name)
  claim identical(@shares, old @shares) and @queue.has(name)
  claim @queue.waiting.filter(other => other != name)
    == (old @queue.waiting).filter(other => other != name)

  overtaken = @queue.waiting.filter(other => other != name and @shares[other].length <= room)
  @queue.go_first(name, overtaken)
}

// An item that has had its share is only picked to fill time that's too short for the others.
pub fn Rotation.has_had_share(self, name: Str) -> Bool {
  require @shares.has(name)

  // A removal can leave every lead above 0, until the next turn centers them.
  share = @shares[name]
  (average, _) = @weigh_leads()
  share.lead - max(average, 0.0) > negligible_turns * share.spacing
}

// The item keeps its spacing, and so its rank, until it has had its next turn.
pub fn Rotation.resize(edit self, name: Str, length: Ticks) {
  require @shares.has(name)

  edit share = @shares[name]
  share.peak_length = max(share.peak_length, length)
  share.length = length
}

// The item stays the same number of turns ahead or behind. Any gain or loss here would add up over
// many changes.
pub fn Rotation.set_popularity(edit self, name: Str, popularity: Popularity) {
  require @shares.has(name)

  edit share = @shares[name]
  _ = @last_in_force.get_or_insert(name, share.popularity)
  spacing = ideal_spacing(share.spaced_length, popularity)
  share.lead *= spacing / share.spacing
  share.spacing = spacing
  share.popularity = popularity
}

// Sets aside the backlogs of items that have fallen, and restores those of items that have risen.
// This waits for a transmission, so that a popularity which is in force for no time has no effect.
fn Rotation.settle_backlogs(edit self, now: Int) {
  var changed = replace(edit @last_in_force, Map())
  for name, before in changed {
    edit share = @shares[name]
    if before != share.popularity { share.steady_since = now }
  }

  changed.retain((name, before) => level(before) != level(@shares[name].popularity))
  if changed.is_empty() { return }

  var total_weight = 0.0, total_length = 0.0, total_reach = 0.0, total_turns = 0.0
  for _, share in @shares {
    total_weight += share.weight()
    total_length += F64(share.spaced_length)
    total_reach += share.max_ticks_ahead()
  }

  // Each of the others gets the same part of a turn. Shares by popularity would add up to a gain or
  // a loss, as popularities can differ by the time that the turns are taken back.
  for name, before in changed {
    edit share = @shares[name]
    round = total_length - F64(share.spaced_length)
    reach = total_reach - share.max_ticks_ahead()

    var turns = 0.0
    if share.popularity > before {
      turns = -@backlogs.restore(name, share.popularity, round)
    } else if share.ticks_behind() > reach and @ticks_gone > 0.0 {
      // The time went to content that has gone, so nobody owes it.
      share.lead *= ideal_spacing(share.spaced_length, before) / share.spacing
    } else if share.ticks_behind() > F64(share.spaced_length) and round > 0.0 {
      // Without the limit, a backlog would grow each time that it's restored and set aside again.
      turns = min(share.ticks_no_longer_owed(before, total_weight), reach) / round
      @backlogs.set_aside(name, before, turns, round)
    }

    // This includes the item's own part, which the last loop takes off again.
    share.lead += turns * total_length / share.weight()
    total_turns += turns
  }

  for _, edit share in @shares { share.lead -= total_turns * share.spacing }
}

// A turn can put an item one turn ahead, and a slot two.
fn Share.max_ticks_ahead(self) -> F64 {
  F64(@spaced_length) * if @slot_use is :no_slots { 1.0 } else { 2.0 }
}

fn Share.ticks_behind(self) -> F64 { -@lead * @weight() }

// An item that has fallen is still owed what its new share of the channel would have earned.
fn Share.ticks_no_longer_owed(self, fell_from: Popularity, total_weight: F64) -> F64 {
  old_weight = F64(fell_from) * ideal_spacing(@spaced_length, fell_from)
  old_part = old_weight / (total_weight - @weight() + old_weight)
  new_part = @weight() / total_weight
  @ticks_behind() * (1.0 - new_part / old_part)
}

// In proportion to the item's share of the channel.
fn Share.weight(self) -> F64 { F64(@popularity) * @spacing }

// The lowest rank goes first.
fn Share.rank(self, now: Int) -> (F64, F64, F64) {
  (max(@lead, 0.0), F64(@last_start - now) / @spacing, @spacing)
}

// Returns the item whose turn it is, among those no longer than `room`.
pub fn Rotation.pick(self, now: Int, room: Int) -> Text? {
  claim if result is some(name) {
    @shares.get(name) is some(share) and share.length <= room
  } else {
    every _, share in @shares { share.length > room }
  }

  if @queue.waiting.first_where(name => @shares[name].length <= room) is some(name) { return name }
  @pick_by_rank(now, room)
}

fn Rotation.pick_by_rank(self, now: Int, room: Int) -> Text? {
  var best: Size? = none, best_rank = (0.0, 0.0, 0.0)
  for at in 0..@shares.size {
    share = @shares.value_at(at)
    if share.length <= room and (best is none or share.rank(now) < best_rank) {
      best = at
      best_rank = share.rank(now)
    }
  }

  @shares.key_at(try best)
}

// Counts the turn that `pick` gave for this time and room.
pub fn Rotation.count_turn(edit self, name: Str, now: Int, room: Int) {
  require @shares.has(name)
  claim not @queue.has(name)
  claim every other in old @queue.waiting { other == name or @queue.has(other) }
  claim queue.keeps_order(old @queue.waiting, name, @queue.waiting)

  if not @queue.has(name) {
    @forgive_scrap(name, room)
  } else if @crowded_out_by(name, now, room) is some(loser) {
    @queue.count_lost_opening(loser)
  }

  @settle_backlogs(now)
  @shares[name].take_up_length(now)
  @queue.leave(name)
  _ = @charge(name, now, room)
}

// If the item that was picked is ahead, so is everything that fits, and the time is of no use to
// the rest. Forgiving that lead keeps short items from running up a debt that would silence them
// later.
fn Rotation.forgive_scrap(edit self, name: Str, room: Int) {
  lead = @shares[name].lead
  if lead <= 0.0 { return }

  // An item that was cut short counts as its old length until it's sent.
  for other, edit share in @shares {
    if max(share.length, share.spaced_length) <= room or other == name { share.lead -= lead }
  }

  if @shares[name].spaced_length > room {
    @count_gone(lead * @shares[name].weight(), @shares[name].last_start)
  }
}

// The item that was due instead of a kept turn, if that turn leaves it no room.
fn Rotation.crowded_out_by(self, kept: Str, now: Int, room: Int) -> Text? {
  claim if result is some(loser) { @shares.has(loser) and not @queue.has(loser) }

  loser = @pick_by_rank(now, room) else panic("the item that kept its turn fits")
  still_fits = @shares[loser].length <= room - @shares[kept].length

  // New slots could take the rest of each opening, so an item that's long overdue can't count on
  // it.
  is_long_overdue = @overdue.get(loser) is some(turns) and turns > overdue_turns
  if still_fits and not is_long_overdue { return none }
  if @queue.has(loser) or @has_had_share(loser) { none } else { loser }
}

// Counts a reserved slot toward its item's share.
pub fn Rotation.count_slot(edit self, name: Str, start: Int, period: Ticks) {
  require @shares.has(name)
  claim not @queue.has(name)
  claim every other in old @queue.waiting { other == name or @queue.has(other) }
  claim queue.keeps_order(old @queue.waiting, name, @queue.waiting)

  @settle_backlogs(start)
  @forgive_slots(name, start)
  @queue.leave(name)
  total_weight = @charge(name, start, room: 0)
  @shares[name].judge_slot_use(period, total_weight)
}

// Takes up an item's length as it's sent in a slot, and lets it off what its slots have given it
// beyond its share. Otherwise it would run up a debt that silenced it once they stopped.
fn Rotation.forgive_slots(edit self, name: Str, start: Int) {
  edit share = @shares[name]
  was_cut_short = share.length < share.spaced_length
  share.take_up_length(start)
  if was_cut_short {
    // The lead was the longer content's, so nobody is left to repay it.
    ticks = share.surplus() * share.weight()
    share.forgive_surplus()
    @count_gone(ticks, @shares[name].last_start)
  } else if share.has_had_turns_early() {
    // Letting it off those turns would bend the shares, so only this slot is free.
    share.lead -= share.spacing
  } else {
    share.forgive_surplus()
  }
}

// The item's lead beyond the one turn that any item can be ahead.
fn Share.surplus(self) -> F64 { max(@lead - @spacing, 0.0) }

fn Share.forgive_surplus(edit self) { @lead = min(@lead, @spacing) }

// Whether the item is further ahead than its slots could have put it.
fn Share.has_had_turns_early(self) -> Bool { @slot_use is :light and @surplus() > @spacing }

fn Share.judge_slot_use(edit self, period: Ticks, total_weight: F64) {
  interval = @spacing * total_weight
  @slot_use = if F64(period) < many_turns_per_slot * interval { :heavy } else { :light }
}

// Charges an item for a transmission, which any item no longer than `room` could have had.
// Returns the total weight.
fn Rotation.charge(edit self, name: Str, start: Int, room: Int) -> F64 {
  claim @queue.waiting == old @queue.waiting

  @write_off_ticks_gone()
  @shares[name].charge(start)
  total_weight = @center_leads()
  @overdue.swap_remove(name)
  @look_for_overdue(start, total_weight)
  @release_overdue(@shares[name], room, total_weight)
  total_weight
}

// Takes back the time that won't be repaid, as far as the items are still owed it.
fn Rotation.write_off_ticks_gone(edit self) {
  var ticks = replace(edit @ticks_gone, 0.0)
  gone_start = @gone_start.take() else return
  if ticks <= 0.0 { return }
  limits = @lead_limits(gone_start)
  (average, total_weight) = @weigh_leads()
  ticks = min(ticks, -average * total_weight)

  // A pass only leaves something over if another item has reached its limit.
  for _ in 0..@shares.size {
    if ticks <= 0.0 { break }
    ticks = @take_back(ticks, limits)
  }
}

// How far ahead each item can be put. One that's new, or newly popular, was never given its part of
// the time, and would fall silent while it repaid it. The steady items were given theirs, and to
// let one of them off would bend their proportions. So they all reach their limits together.
fn Rotation.lead_limits(self, gone_start: Int) -> List<F64> {
  var steady_ticks = 0.0, steady_weight = 0.0
  for _, share in @shares {
    if not share.is_steady_since(gone_start) { continue }
    steady_ticks += (share.max_lead() - share.lead) * share.weight()
    steady_weight += share.weight()
  }

  @shares.map((_, share) => {
    if share.is_steady_since(gone_start) {
      share.lead + steady_ticks / steady_weight
    } else {
      share.max_lead()
    }
  })
}

// Whether the item's lead has followed only its turns and its share, from a tick on.
fn Share.is_steady_since(self, tick: Int) -> Bool {
  @steady_since <= tick and @slot_use is not :heavy
}

// Takes time from the items by their shares, up to their limits, and returns the rest.
fn Rotation.take_back(edit self, ticks: F64, limits: [F64]) -> F64 {
  var paying_weight = 0.0, ticks_left = 0.0
  for at, limit in limits {
    share = @shares.value_at(at)
    if share.lead < limit { paying_weight += share.weight() }
  }

  for at, limit in limits {
    edit share = @shares.value_at(at)
    if share.lead >= limit { continue }
    lead = share.lead + ticks / paying_weight
    share.lead = min(lead, limit)
    ticks_left += (lead - share.lead) * share.weight()
  }

  ticks_left
}

fn Share.max_lead(self) -> F64 { max_turns_ahead * @spacing }

// Checking just one item at each transmission keeps this from slowing a large carousel.
fn Rotation.look_for_overdue(edit self, now: Int, total_weight: F64) {
  at = if @next_to_check < @shares.size { @next_to_check } else { 0 }
  @next_to_check = at + 1
  share = @shares.value_at(at)
  if F64(now - share.last_start) > overdue_turns * share.spacing * total_weight {
    _ = @overdue.get_or_insert(@shares.key_at(at), 0.0)
  }
}

// Time that's taken back falls on the items by their popularities at that moment, so one that's
// always popular just then would stay ahead for good. This writes its lead off. Only openings that
// it fitted count, since slots and scraps can rightly keep an item away for long.
fn Rotation.release_overdue(edit self, sent: Share, room: Int, total_weight: F64) {
  for name, edit turns in @overdue {
    edit share = @shares[name]
    if share.length <= room and not sent.is_catching_up_with(share) {
      ticks_lost = if share.length <= room - sent.length { sent.length } else { room }
      turns += F64(ticks_lost) / (share.spacing * total_weight)
    }

    if turns > overdue_turns { share.lead = min(share.lead, 0.0) }
  }
}

// Whether an item that was sent is only getting back turns that another had early. It can't be let
// off anything that the other isn't, so that comes to an end.
fn Share.is_catching_up_with(self, other: Share) -> Bool {
  other.lead > 0.0
    and @length >= other.length
    and @slot_use is :no_slots
    and max(@steady_since, other.steady_since) <= other.last_start
}

// The item stays the same number of ticks ahead or behind, as it does when its popularity changes.
// If either change made up time, the two by turns could do so without limit.
fn Share.take_up_length(edit self, now: Int) {
  spacing = ideal_spacing(@length, @popularity)
  if @length != @spaced_length { @steady_since = now }
  @lead *= @spacing / spacing
  @spacing = spacing
  @spaced_length = @length
}

fn Share.charge(edit self, start: Int) {
  @last_start = start
  @peak_length = @length
  @lead += @spacing
}

// Moves the average lead down to 0, weighting each item by its share of the channel. That also
// keeps the numbers small, so they lose no precision however long the carousel runs.
// Returns the total weight.
fn Rotation.center_leads(edit self) -> F64 {
  (average, total_weight) = @weigh_leads()

  // Forgiving a lead can leave the average below 0, and later turns make that up. Moving the leads
  // up would take back time at popularities other than those that earned it.
  for _, edit share in @shares { share.lead -= max(average, 0.0) }
  total_weight
}

// Returns the average lead, and the total weight.
fn Rotation.weigh_leads(self) -> (F64, F64) {
  var total_lead = 0.0, total_weight = 0.0
  for _, share in @shares {
    weight = share.weight()
    total_lead += weight * share.lead
    total_weight += weight
  }

  (total_lead / total_weight, total_weight)
}
