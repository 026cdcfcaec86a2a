// The periods that promises had before an item's new end changed them.
//
// A period that's shortened for a later end costs the other items time for as long as it lasts. So
// it's given back when that end is taken back, if slots can be found.

import ./slots { Ticks }

// `is_later` says which way the end moved.
pub data Detour { is_later: Bool, periods: Map<Text, Ticks> }

// An item's list ends with its latest.
pub type Detours { by_name: Map<Text, List<Detour>> = Map() }

pub fn Detours.new() -> Detours { Detours {} }

pub fn Detours.add(edit self, name: Str, take detour: Detour) {
  if not detour.periods.is_empty() { @by_name.get_or_insert(name, []).push(detour) }
}

// The periods to give back, if an item's end is moving back from its latest detour.
pub fn Detours.way_back(self, name: Str, is_later: Bool) -> Map<Text, Ticks>? {
  latest = try @by_name.get(name)?.last()
  if latest.is_later != is_later { latest.periods } else { none }
}

pub fn Detours.drop_latest(edit self, name: Str) {
  edit detours = @by_name.get(name) else return
  _ = detours.pop()
  if detours.is_empty() { @by_name.swap_remove(name) }
}

// Forgets an item's detours, and its period in the others'.
pub fn Detours.remove(edit self, name: Str) {
  @by_name.swap_remove(name)
  for _, edit detours in @by_name {
    for edit detour in detours { detour.periods.swap_remove(name) }
    detours.retain(detour => not detour.periods.is_empty())
  }

  @by_name.retain((_, detours) => not detours.is_empty())
}
