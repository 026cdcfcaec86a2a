// The turns that items were owed when they fell out of favor.
//
// A popular item can be many turns behind, as it is just after a long one. If its popularity then
// falls, most of that time goes to the others. But writing it off would cost an item turns whenever
// its popularity dipped, so it's set aside until the popularity is back.

import ./rotation { Popularity }

// Each of the other items was given `turns`, at a time when their lengths added up to `round`.
type Backlog { level: Int, turns: F64, round: F64 }

// An item's list runs from the highest level down. It has at most one backlog from each, which
// limits what the item can be short of, however often it falls.
pub type Backlogs { by_name: Map<Text, List<Backlog>> = Map() }

pub fn Backlogs.new() -> Backlogs { Backlogs {} }

// Each level is twice as popular as the one below.
pub fn level(popularity: Popularity) -> Int { popularity.bit_width() }

pub fn Backlogs.set_aside(edit self, name: Str, fell_from: Popularity, turns: F64, round: F64) {
  @by_name.get_or_insert(name, []).push(Backlog { level: level(fell_from), turns, round })
}

// Returns the turns that each of the other items has to give back.
pub fn Backlogs.restore(edit self, name: Str, rose_to: Popularity, round: F64) -> F64 {
  edit backlogs = @by_name.get(name) else return 0.0
  var turns = 0.0
  while backlogs.last() is some(backlog) and backlog.level <= level(rose_to) {
    // Items that were added in the meantime don't make the backlog any larger.
    turns += backlog.turns * (backlog.round / max(round, backlog.round))
    _ = backlogs.pop()
  }

  if backlogs.is_empty() { @remove(name) }
  turns
}

pub fn Backlogs.remove(edit self, name: Str) { @by_name.swap_remove(name) }
