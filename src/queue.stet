// The items whose turn has come, but which are waiting for room.
//
// A waiting item goes before those that aren't, and a last call before those that are. Either could
// keep another item out for good, so each has a limit. Any limit would do for that.

// A lower limit would hold up more of the kept turns.
const max_openings_lost = 3

// A lower limit would cost more items their last calls.
const max_times_overtaken = 3

pub type Queue {
  // The first that fits is sent first.
  pub readonly waiting: List<Text> = [],
  // How often each waiting item has fitted, but had an item put in front of it.
  times_overtaken: Map<Text, Int> = Map(),
  // How often a kept turn has crowded each item out, since it was last sent.
  openings_lost: Map<Text, Int> = Map(),
}
  // No item has two places.
  claim every name in @waiting { @waiting.count_of(name) == 1 }

pub fn Queue.new() -> Queue { Queue {} }

pub fn Queue.has(self, name: Str) -> Bool { @waiting.has(name) }

pub fn Queue.join(edit self, name: Str) { @waiting.push_unique(name) }

pub fn Queue.leave(edit self, name: Str) {
  @waiting.retain(other => other != name)
  @times_overtaken.swap_remove(name)
  @openings_lost.swap_remove(name)
}

// Puts an item at the front, ahead of the others that could be sent now. If one of those has been
// overtaken too often, it joins at the back instead.
pub fn Queue.go_first(edit self, name: Str, overtaken: [Text]) {
  if overtaken.any(other => @times_overtaken.get(other) == max_times_overtaken) {
    @join(name)
    return
  }

  for other in overtaken { @times_overtaken.increment(other) }
  @waiting = [name] + @waiting.filter(other => other != name)
}

// An item that keeps losing its openings to kept turns joins at the back.
pub fn Queue.count_lost_opening(edit self, name: Str) {
  @openings_lost.increment(name)
  if @openings_lost[name] >= max_openings_lost { @join(name) }
}

// Whether a queue has lost only the item that was sent, and has the rest in the same order. One
// that was crowded out may have joined at the back.
pub spec fn keeps_order(before: [Text], sent: Text, after: [Text]) -> Bool {
  rest = before.filter(other => other != sent)
  rest.is_prefix_of(after) and after.size <= rest.size + 1
}

// Whether a queue is as it was, except that one item may have joined at the back.
pub spec fn Queue.only_adds(self, name: Text, before: Queue) -> Bool {
  @waiting == before.waiting or @waiting == before.waiting + [name]
}

// Whether an item is in a queue, and another isn't in front of it.
pub spec fn is_ahead(queue: [Text], name: Text, other: Text) -> Bool {
  claim if result { queue.has(name) }
  claim if name == other { result == queue.has(name) }

  first = queue.first() else return false
  first == name or (first != other and is_ahead(queue[1..], name, other))
}

proof fn stays_ahead_as_one_leaves(queue: [Text], leaver: Text, name: Text, other: Text) {
  require is_ahead(queue, name, other), name != leaver
  claim is_ahead(queue.filter(item => item != leaver), name, other)

  if queue[0] != name { stays_ahead_as_one_leaves(queue[1..], leaver, name, other) }
}

proof fn stays_ahead_as_more_join(queue: [Text], longer: [Text], name: Text, other: Text) {
  require is_ahead(queue, name, other), queue.is_prefix_of(longer)
  claim is_ahead(longer, name, other)

  if queue[0] != name {
    stays_ahead_as_more_join(queue[1..], longer[1..], name, other)
  }
}

pub proof fn nobody_overtakes(before: [Text], leaver: Text, after: [Text]) {
  require keeps_order(before, leaver, after)
  claim every name: Text, other: Text {
    if name != leaver and is_ahead(before, name, other) { is_ahead(after, name, other) }
  } by {
    stays_ahead_as_one_leaves(before, leaver, name, other)
    stays_ahead_as_more_join(before.filter(item => item != leaver), after, name, other)
  }
}
