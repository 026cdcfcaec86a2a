// Keeps the turn of the item that's next, when its length or its end changes.

part of schedule

// How an item stood before such a change.
type Outlook =
  // Its window had begun, and there was this much room.
  | running(Int)
  | next_on_arrival
  | not_next_on_arrival

fn Schedule.outlook(self, name: Str) -> Outlook {
  if not @bookings.upcoming.has(name) { return :running(@timetable.room()) }
  if is_unreserved_turn_of(@peek(), name) { :next_on_arrival } else { :not_next_on_arrival }
}

// Keeps an item's turn, if the change has put that at risk. It's called partway through the change,
// since the rotation needs the item's old length to tell whose turn it was.
fn Outlook.keep_turn(
  self,
  name: Str,
  length: Ticks,
  timetable: Timetable,
  edit rotation: Rotation,
  edit bookings: Bookings,
) {
  claim identical(rotation.shares, old rotation.shares)
  claim rotation.queue.waiting.filter(other => other != name)
    == (old rotation.queue.waiting).filter(other => other != name)
  claim rotation.queue.only_adds(name, old rotation.queue)
  claim every item: Text {
    bookings.upcoming.get(item)?.length == (old bookings).upcoming.get(item)?.length
      and bookings.upcoming.get(item)?.popularity == (old bookings).upcoming.get(item)?.popularity
  }

  claim if self is :running(old_room) and (old rotation).pick(timetable.now, old_room) == name {
    timetable.fits(length) or (old rotation).has_had_share(name) or rotation.queue.has(name)
  }

  match self {
    :running(old_room) => {
      // The item may no longer fit, or a slot may have moved and let longer ones in.
      room = timetable.room()
      if length > room or room > old_room { rotation.keep_turn(name, timetable.now, old_room) }
    }
    :next_on_arrival => {
      is_still_next = is_unreserved_turn_of(next_turn(timetable, rotation, bookings), name)
      if not is_still_next { bookings.keep_turn(name) }
    }
    :not_next_on_arrival => {}
  }
}

fn is_unreserved_turn_of(turn: Turn?, name: Str) -> Bool {
  turn is some(due) and due.name == name and not due.is_reserved
}

// Keeps an item that was next in front, if it fits. A new end may have moved its slot or left that
// out of the window, which lets in items that didn't fit before.
fn Schedule.keep_next(edit self, name: Str) {
  length = @rotation.shares.get(name)?.length else return
  room = @timetable.room()
  if length <= room and @rotation.pick(@timetable.now, room) != name {
    @rotation.go_first(name, room)
  }
}

fn Schedule.is_next_in_slot(self, name: Str) -> Bool {
  // These come first because `peek` looks at every item.
  if not @rotation.shares.has(name) or @timetable.first() != name { return false }
  @peek() is some(turn) and turn.is_reserved
}

// Whether an item is next in the unreserved time, and isn't just filling a scrap of it.
pub spec fn Schedule.is_due(self, name: Str) -> Bool {
  @peek() is some(turn)
    and turn.name == name
    and not turn.is_reserved
    and @rotation.shares.has(name)
    and not @rotation.has_had_share(name)
}

// Whether an item has only moved up the queue if it was next, is in it still if it was, and has
// joined it if its turn had come and it no longer fits.
pub spec fn Schedule.keeps_turn(self, before: Schedule, name: Text) -> Bool {
  (before.peek()?.name == name or @rotation.queue.waiting == before.rotation.queue.waiting)
    and (@rotation.queue.has(name)
      or not (before.rotation.queue.has(name) or (before.is_due(name) and not @fits(name))))
}
