// Repairs the leads where plain counting would silence an item, or leave one owed too much:
// - What scraps and slots give an item beyond its share is forgiven.
// - What an item was owed when it fell out of favor is set aside.
// - Time that was had by content which has gone is written off.
// - An item that's long overdue, whatever the cause, stops counting as ahead.

part of rotation

// Scraps and slots.

// If the item that was picked is ahead, so is everything that fits, and the time is of no use to
// the rest. Forgiving that lead keeps short items from running up a debt that would silence them
// later.
fn Rotation.forgive_scrap(edit self, name: Str, room: Int) {
  lead = @shares[name].lead
  if lead <= 0.0 { return }

  // An item that was cut short counts as its old length until it's sent.
  for other, edit share in @shares {
    if max(share.length, share.spaced_length) <= room or other == name { share.lead -= lead }
  }

  if @shares[name].spaced_length > room {
    @count_gone(lead * @shares[name].weight(), @shares[name].last_start)
  }
}

// Takes up an item's length as it's sent in a slot, and lets it off what its slots have given it
// beyond its share. Otherwise it would run up a debt that silenced it once they stopped.
fn Rotation.forgive_slots(edit self, name: Str, start: Int) {
  edit share = @shares[name]
  was_cut_short = share.length < share.spaced_length
  share.take_up_length(start)
  if was_cut_short {
    // The lead was the longer content's, so nobody is left to repay it.
    ticks = share.surplus() * share.weight()
    share.forgive_surplus()
    @count_gone(ticks, @shares[name].last_start)
  } else if share.has_had_turns_early() {
    // Letting it off those turns would bend the shares, so only this slot is free.
    share.lead -= share.spacing
  } else {
    share.forgive_surplus()
  }
}

// The item's lead beyond the one turn that any item can be ahead.
fn Share.surplus(self) -> F64 { max(@lead - @spacing, 0.0) }

fn Share.forgive_surplus(edit self) { @lead = min(@lead, @spacing) }

// Whether the item is further ahead than its slots could have put it.
fn Share.has_had_turns_early(self) -> Bool { @slot_use is :light and @surplus() > @spacing }

// Items that fall out of favor.

// Sets aside the backlogs of items that have fallen, and restores those of items that have risen.
// This waits for a transmission, so that a popularity which is in force for no time has no effect.
fn Rotation.settle_backlogs(edit self, now: Int) {
  var changed = replace(edit @last_in_force, Map())
  for name, before in changed {
    edit share = @shares[name]
    if before != share.popularity { share.steady_since = now }
  }

  changed.retain((name, before) => level(before) != level(@shares[name].popularity))
  if changed.is_empty() { return }

  var total_weight = 0.0, total_length = 0.0, total_reach = 0.0, total_turns = 0.0
  for _, share in @shares {
    total_weight += share.weight()
    total_length += F64(share.spaced_length)
    total_reach += share.max_ticks_ahead()
  }

  // Each of the others gets the same part of a turn. Shares by popularity would add up to a gain or
  // a loss, as popularities can differ by the time that the turns are taken back.
  for name, before in changed {
    edit share = @shares[name]
    round = total_length - F64(share.spaced_length)
    reach = total_reach - share.max_ticks_ahead()

    var turns = 0.0
    if share.popularity > before {
      turns = -@backlogs.restore(name, share.popularity, round)
    } else if share.ticks_behind() > reach and @ticks_gone > 0.0 {
      // The time went to content that has gone, so nobody owes it.
      share.lead *= ideal_spacing(share.spaced_length, before) / share.spacing
    } else if share.ticks_behind() > F64(share.spaced_length) and round > 0.0 {
      // Without the limit, a backlog would grow each time that it's restored and set aside again.
      turns = min(share.ticks_no_longer_owed(before, total_weight), reach) / round
      @backlogs.set_aside(name, before, turns, round)
    }

    // This includes the item's own part, which the last loop takes off again.
    share.lead += turns * total_length / share.weight()
    total_turns += turns
  }

  for _, edit share in @shares { share.lead -= total_turns * share.spacing }
}

// An item that has fallen is still owed what its new share of the channel would have earned.
fn Share.ticks_no_longer_owed(self, fell_from: Popularity, total_weight: F64) -> F64 {
  old_weight = F64(fell_from) * ideal_spacing(@spaced_length, fell_from)
  old_part = old_weight / (total_weight - @weight() + old_weight)
  new_part = @weight() / total_weight
  @ticks_behind() * (1.0 - new_part / old_part)
}

// Content that has gone.

// How far ahead an item can be put when time is taken back. With a lower limit, frequent removals
// would bend the proportions of the items whose popularities change.
const max_turns_ahead = 2.0

fn Rotation.count_gone(edit self, ticks: F64, last_start: Int) {
  @ticks_gone += ticks
  if ticks > 0.0 { @gone_start = min(@gone_start else last_start, last_start) }
}

// Takes back the time that won't be repaid, as far as the items are still owed it.
fn Rotation.write_off_ticks_gone(edit self) {
  var ticks = replace(edit @ticks_gone, 0.0)
  gone_start = @gone_start.take() else return
  if ticks <= 0.0 { return }
  limits = @lead_limits(gone_start)
  (average, total_weight) = @weigh_leads()
  ticks = min(ticks, -average * total_weight)

  // A pass only leaves something over if another item has reached its limit.
  for _ in 0..@shares.size {
    if ticks <= 0.0 { break }
    ticks = @take_back(ticks, limits)
  }
}

// How far ahead each item can be put. One that's new, or newly popular, was never given its part of
// the time, and would fall silent while it repaid it. The steady items were given theirs, and to
// let one of them off would bend their proportions. So they all reach their limits together.
fn Rotation.lead_limits(self, gone_start: Int) -> List<F64> {
  var steady_ticks = 0.0, steady_weight = 0.0
  for _, share in @shares {
    if not share.is_steady_since(gone_start) { continue }
    steady_ticks += (share.max_lead() - share.lead) * share.weight()
    steady_weight += share.weight()
  }

  @shares.map((_, share) => {
    if share.is_steady_since(gone_start) {
      share.lead + steady_ticks / steady_weight
    } else {
      share.max_lead()
    }
  })
}

fn Share.max_lead(self) -> F64 { max_turns_ahead * @spacing }

// Whether the item's lead has followed only its turns and its share, from a tick on.
fn Share.is_steady_since(self, tick: Int) -> Bool {
  @steady_since <= tick and @slot_use is not :heavy
}

// Takes time from the items by their shares, up to their limits, and returns the rest.
fn Rotation.take_back(edit self, ticks: F64, limits: [F64]) -> F64 {
  var paying_weight = 0.0, ticks_left = 0.0
  for at, limit in limits {
    share = @shares.value_at(at)
    if share.lead < limit { paying_weight += share.weight() }
  }

  for at, limit in limits {
    edit share = @shares.value_at(at)
    if share.lead >= limit { continue }
    lead = share.lead + ticks / paying_weight
    share.lead = min(lead, limit)
    ticks_left += (lead - share.lead) * share.weight()
  }

  ticks_left
}

// Items that are overdue.

// An item is seldom really this far ahead, even with backlogs set aside.
const overdue_turns = 16.0

// Checking just one item at each transmission keeps this from slowing a large carousel.
fn Rotation.look_for_overdue(edit self, now: Int, total_weight: F64) {
  at = if @next_to_check < @shares.size { @next_to_check } else { 0 }
  @next_to_check = at + 1
  share = @shares.value_at(at)
  if F64(now - share.last_start) > overdue_turns * share.spacing * total_weight {
    _ = @overdue.get_or_insert(@shares.key_at(at), 0.0)
  }
}

// Time that's taken back falls on the items by their popularities at that moment, so one that's
// always popular just then would stay ahead for good. This writes its lead off. Only openings that
// it fitted count, since slots and scraps can rightly keep an item away for long.
fn Rotation.release_overdue(edit self, sent: Share, room: Int, total_weight: F64) {
  for name, edit turns in @overdue {
    edit share = @shares[name]
    if share.length <= room and not sent.is_catching_up_with(share) {
      ticks_lost = if share.length <= room - sent.length { sent.length } else { room }
      turns += F64(ticks_lost) / (share.spacing * total_weight)
    }

    if turns > overdue_turns { share.lead = min(share.lead, 0.0) }
  }
}

// Whether an item that was sent is only getting back turns that another had early. It can't be let
// off anything that the other isn't, so that comes to an end.
fn Share.is_catching_up_with(self, other: Share) -> Bool {
  other.lead > 0.0
    and @length >= other.length
    and @slot_use is :no_slots
    and max(@steady_since, other.steady_since) <= other.last_start
}

fn Rotation.is_long_overdue(self, name: Str) -> Bool {
  @overdue.get(name) is some(turns) and turns > overdue_turns
}
