// The periods that promises had before an item's new end changed them.
//
// A period that's shortened for a later end costs the other items time for as long as it lasts. So
// it's given back when that end is taken back, if slots can be found.

import ./slots { Ticks }
import ./windows { Window }

pub data Detour {
  // Which way the end moved.
  is_later: Bool,
  // The window that needed the new periods, or the last one for which the old couldn't be placed.
  window: Window,
  periods: Map<Text, Ticks>,
}

// An item's list ends with its latest.
pub type Detours { by_name: Map<Text, List<Detour>> = Map() }

pub fn Detours.new() -> Detours { Detours {} }

pub fn Detours.add(edit self, name: Str, take detour: Detour) {
  if not detour.periods.is_empty() { @by_name.get_or_insert(name, []).push(detour) }
}

// The periods to give back, if an item's new window goes back on its latest detour.
pub fn Detours.way_back(self, name: Str, window: Window) -> Map<Text, Ticks>? {
  latest = try @by_name.get(name)?.last()
  goes_back = if latest.is_later {
    latest.window.outlasts(window)
  } else {
    window.outlasts(latest.window)
  }

  if goes_back { latest.periods } else { none }
}

// Keeps an item's latest detour until its end goes further back than this window's.
pub fn Detours.put_off(edit self, name: Str, window: Window) {
  edit detours = @by_name.get(name) else return
  edit latest = detours.last() else return
  latest.window = window
}

pub fn Detours.drop_latest(edit self, name: Str) {
  edit detours = @by_name.get(name) else return
  _ = detours.pop()
  if detours.is_empty() { @by_name.swap_remove(name) }
}

// Forgets an item's detours, and its period in the others'.
pub fn Detours.remove(edit self, name: Str) {
  @by_name.swap_remove(name)
  for _, edit detours in @by_name {
    for edit detour in detours { detour.periods.swap_remove(name) }
    detours.retain(detour => not detour.periods.is_empty())
  }

  @by_name.retain((_, detours) => not detours.is_empty())
}
