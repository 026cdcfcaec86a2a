// Finds the item to name when a promise is refused for crowding one out.

part of schedule

// An item without a promise, and how much of a held opening is kept for its sake.
data Suspect { name: Text, need: Need, held: Size }

fn Suspect.needs_all_of(self, other: Suspect) -> Bool {
  @need.length >= other.need.length
    and @held >= other.held
    and @need.window.from <= other.need.window.from
    and not other.need.window.outlasts(@need.window)
}

// The items that could be in a promise's way, longest first. Those that overlap the window come
// before any other.
fn Schedule.suspects(self, window: Window) -> List<Suspect> {
  held_from = @timetable.shortage?.held_from
  var unpromised = @names().filter_map(name => {
    held = if held_from is some(start) { @held_length(name, start) } else { 0 }
    Suspect { name, need: try @need(name), held }
  })

  unpromised.sort_by(item => (not item.need.window.overlaps(window), -item.need.length))
  unpromised
}

// Returns a suspect that makes the difference to a request, which has a place without any of them,
// and none beside them all. Each try can be slow, so this makes few.
fn Schedule.item_in_the_way(self, request: Request, suspects: [Suspect]) -> Text {
  proved require @timetable.can_consider(request)

  var neediest = List<Suspect>()
  for item in suspects {
    if not neediest.any(other => other.needs_all_of(item)) { neediest.push(item) }
  }

  var placed = 0, refused = neediest.size
  while placed + 1 < refused {
    count = min(2 * placed + 1, (placed + refused) / 2)
    if @has_place_beside(neediest[..count], request) { placed = count } else { refused = count }
  }

  // The first may be in the way too, along with that one, and it's the best to name if it will do.
  if placed > 0 and @has_place_beside(suspects[1..], request) { return suspects[0].name }
  neediest[placed].name
}

// Whether a request would be granted if every other item without a promise were removed.
fn Schedule.has_place_beside(self, kept: [Suspect], request: Request) -> Bool {
  proved require @timetable.can_consider(request)

  var trial = copy @timetable
  if trial.shortage?.held_from is not none {
    trial.cut_hold(kept.map(item => item.held).max() else 0, :removal)
  }

  trial.granting(request, kept.map(item => item.need)) is not none
}
