// Keeps each item's account: how far it is ahead of its share, and how long it has waited.

part of rotation

// A lead of less than this part of a turn is a rounding error.
const negligible_turns = 1e-9

// An item's use of slots is light if its share is at least this many turns for each of them.
const many_turns_per_slot = 16.0

// A count or a weight. Only its ratio to the others matters.
pub type Popularity = Int where it >= 1

// How much of an item's share comes from its slots, as of the latest one.
type SlotUse =
  | no_slots
  // The item owes little of its lead to them.
  | light
  // They're a large part of its share, or more than all of it.
  | heavy

pub type Share {
  pub readonly length: Ticks,
  pub readonly popularity: Popularity,
  // The longest that the item has been, from its last turn on.
  pub readonly peak_length: Ticks,
  last_start: Int,
  // The ideal interval between turns, on a scale that's common to all the items.
  spacing: F64,
  // The length that the spacing is for. It catches up with a new length at the item's next turn.
  spaced_length: Ticks,
  // How far the item's turns have run ahead of the average, on that scale.
  lead: F64 = 0.0,
  slot_use: SlotUse = :no_slots,
  // Every transmission from this tick on has counted at the item's present spacing.
  steady_since: Int,
}
  claim @length <= @peak_length

pub fn ideal_spacing(length: Ticks, popularity: Popularity) -> F64 {
  (F64(length) / F64(popularity)).sqrt()
}

// In proportion to the item's share of the channel.
fn Share.weight(self) -> F64 { F64(@popularity) * @spacing }

// The lowest rank goes first.
fn Share.rank(self, now: Int) -> (F64, F64, F64) {
  (max(@lead, 0.0), F64(@last_start - now) / @spacing, @spacing)
}

fn Share.ticks_behind(self) -> F64 { -@lead * @weight() }

// A turn can put an item one turn ahead, and a slot two.
fn Share.max_ticks_ahead(self) -> F64 {
  F64(@spaced_length) * if @slot_use is :no_slots { 1.0 } else { 2.0 }
}

// The item stays the same number of ticks ahead or behind, as it does when its popularity changes.
// If either change made up time, the two by turns could do so without limit.
fn Share.take_up_length(edit self, now: Int) {
  spacing = ideal_spacing(@length, @popularity)
  if @length != @spaced_length { @steady_since = now }
  @lead *= @spacing / spacing
  @spacing = spacing
  @spaced_length = @length
}

fn Share.charge(edit self, start: Int) {
  @last_start = start
  @peak_length = @length
  @lead += @spacing
}

fn Share.judge_slot_use(edit self, period: Ticks, total_weight: F64) {
  interval = @spacing * total_weight
  @slot_use = if F64(period) < many_turns_per_slot * interval { :heavy } else { :light }
}

// An item that has had its share is only picked to fill time that's too short for the others.
pub fn Rotation.has_had_share(self, name: Str) -> Bool {
  require @shares.has(name)

  // A removal can leave every lead above 0, until the next turn centers them.
  share = @shares[name]
  (average, _) = @weigh_leads()
  share.lead - max(average, 0.0) > negligible_turns * share.spacing
}

// Moves the average lead down to 0, weighting each item by its share of the channel. That also
// keeps the numbers small, so they lose no precision however long the carousel runs.
// Returns the total weight.
fn Rotation.center_leads(edit self) -> F64 {
  (average, total_weight) = @weigh_leads()

  // Forgiving a lead can leave the average below 0, and later turns make that up. Moving the leads
  // up would take back time at popularities other than those that earned it.
  for _, edit share in @shares { share.lead -= max(average, 0.0) }
  total_weight
}

// Returns the average lead, and the total weight.
fn Rotation.weigh_leads(self) -> (F64, F64) {
  var total_lead = 0.0, total_weight = 0.0
  for _, share in @shares {
    weight = share.weight()
    total_lead += weight * share.lead
    total_weight += weight
  }

  (total_lead / total_weight, total_weight)
}
