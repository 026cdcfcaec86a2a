# Notes

README.md explains the terms, and gives the rules that aren't here.

## Rules that must always hold
1. An accepted promise is kept throughout its window, whatever else begins, ends or changes. Its gap
   counts from the window's beginning, and its item is sent at least once. It only runs out when a
   transmission one whole gap after the latest start would end past the window. A new end doesn't
   start the count of its gap again, and a later one brings back a promise that had run out.
2. A promise that can't be placed is refused up front, and a refusal changes nothing.
3. One item is sent at a time, whole. No change interrupts a transmission.
4. Replacing an item's content keeps its turn, and an item that's waiting for room never makes a
   promise late or keeps another item from coming round.
5. Every accepted item keeps coming round within its window. One without a promise may miss a short
   window altogether.
6. The time that isn't reserved is shared by the square root of popularity over length, at the
   popularities in force while it's spent. Changing one, however often, earns no more and no less.
   An item earns nothing before its window. Items that are left alone keep their shares relative to
   each other, however promises come and go beside them.
7. The next item and the waits that are reported are what then happens, if nothing is changed.
8. No item is sent outside the window that it has at the time, even in part, or reserves any time
   outside it.
9. Changing an end keeps the item's turn and what it has earned. However often it's done, it wins the
   item no extra share, and an end that's put straight back wins it nothing.

## Other rules

### Refusals
- A name that's taken is refused before a window that's too short, and that before a want of room.
- Longer content is refused if it can't be fitted without putting off its slot or breaking a promise.
  If its next slot would end past the window, that slot comes sooner, or the content is refused.
- A new end is refused for want of room where rule 1, 2 or 5 would break otherwise, with the refusals
  that `add` gives. A sooner one is only refused for a promise that hasn't been sent yet: if no slot is
  left for its one transmission, or if it would become one of eight windows in a row that leave an item
  no room.
- `crowds_out` names an item that's really in the way: with some of the others or none, the promise has
  a place without that item and none beside it. If several are, it may name any of them.

### Slots and periods
- A promise has one period for its whole window, and periods nest wherever windows overlap. So a
  morning and an evening promise that both overlap an all-day one have to nest with it, and one may be
  refused that would fit without the other.
- Slots are placed back to back, to leave the widest openings for long items, or else as early or as
  late as their window allows, or straight after an opening that's held.
- When its end changes, a promise's slots stay where they are if they can. If a later end runs into
  promises that begin after the old one, those make way first. Failing that, its own slot comes as
  little sooner as it can, and only then are all the slots rearranged.
- Once its window has begun, an item's new end doesn't put off its slot if that's the next
  transmission. The end is refused instead.
- A promise runs out by its item's current length, so shorter content can bring it back.

### Turns and the queue
- Other items may use the time that's too short for one that's waiting. Of the waiting items that fit,
  the one that has waited longest goes first, and that turn counts toward its share.
- A waiting item keeps its place if it's replaced again, and loses it if it's removed. If its own slot
  comes first, that's the turn that it was waiting for.
- An item that had had its share, and was only next to fill a scrap, has no turn to keep.
- An item that's next before its window begins keeps that turn when its content or its end changes. If
  it has to wait, it joins the queue when its window begins, and those that begin together join in the
  order in which their turns were kept. Any other arrives as if it had been booked with its latest
  content.
- Kept turns can't crowd an item out. One that was due, and has lost three openings to them, joins the
  back of the queue. Only items that begin to wait after that are held up by it.
- An item that stays next after a new end, as for a last call, goes ahead of the waiting items, unless
  one that fits has been overtaken like that three times in its wait. Rule 5 comes first.

### Held openings
- Once slots have been added, lengthened or moved before eight transmissions, with no room in between
  for the longest item without a promise, its next opening is held. New slots go round it, and a change
  that can't is refused (`crowds_out` or `too_long`) until that room has come. Idle time doesn't count
  as a transmission, and a later end that moves no slot doesn't count as a change.
- If eight promised windows in a row are still to begin, an item that lasts through them has room to
  start by the end of the eighth. Slots go round that room too, or are refused in the same way,
  although those promises don't overlap each other.
- An opening is only held for an item whose window has begun, and inside that window, so an end that
  cuts into one gives up the item's part in it. But once a later end has brought an opening back into an
  item's window, while changes keep putting its room off, no end gives up the opening that's then held.
  The same goes after a later end for an item that's too long for the held opening. That bends rule 8
  until the opening has come or the item has gone, so an item can cause the refusal of a booking that
  begins after its end. Ends that went to and fro could otherwise break rule 5.
- A held opening doesn't shrink when its item does. A removal cuts it down to what the items without
  a promise still need, counting each at its longest from its last turn on. If an item has outgrown
  the opening when it comes, the next one that's long enough is held.
- A held opening isn't given to its item outright, so there's no limit on how long an item is away
  while changes keep coming. Very rarely, renewing promises at nearly every transmission keeps one away
  for some 20,000 transmissions.
- An item whose end is always moved on, but never as far as its next opening, may miss them all.

### Shares
- Promised items share the unreserved time too, and their slots count toward their shares.
- What slots or scraps give an item beyond its share is forgiven, and a short item may be repeated to
  fill a scrap. The others keep the turns that they earned in that time, and then earn none for as long
  again. So beside slots, a popularity that changes within a period earns between its low and its high,
  and not exactly their mean.
- A new length counts toward the shares from the item's next turn. The item is still owed the same
  number of ticks as before.
- An item that becomes popular is sent more often at once.
- An item that falls out of favor while it's more than a turn behind is only owed what its new share
  would have earned. The rest goes to the other items, and is owed again if its popularity comes
  back. Both are judged in powers of two, so a fall from 1,000 to 600 sets nothing aside, and what a
  fall from 1,000 to 10 sets aside is restored at 512. Time that went to an item which has just
  been removed isn't restored.
- If lengths change while that time is set aside, each of the other items gives back the same part of a
  turn, at its new length, and never more time in all than was set aside. With lengths and
  popularities both swinging widely at every transmission, that mostly misplaces under 0.2% of the
  channel's time, but it can be 20%.
- When an item that has had more than its share goes, the others are no longer owed that time. The same
  goes for content that's cut short, if it's next sent in a slot or a scrap.
  - The items that have been there unchanged since it last started give the time up in their exact
    proportions, so one that had turns early then waits for the rest. They end no more than two turns
    each ahead on average.
  - An item that's new or changed, or that has a slot for every 16 turns of its share or fewer, is never
    put more than two turns ahead.
  - They give it up by their popularities at that moment. If this keeps happening in step with an item's
    changes of popularity, it bends rule 6. That's rare, but can leave the item a fourteenth of what its
    lowest popularity earns.
- An item that has been away for 16 of its ideal intervals, and is then passed over for 16 more in
  openings that it fits, stops counting as ahead of its share, and any kept turn that goes before it
  counts as an opening lost. Openings don't count if they go to an item that's only catching up with
  it: one with no promise, that's at least as long, when neither has changed since its last turn.

### Windows and the clock
- A `from` that's missing or past reads back as the tick at which the item was added. An item that was
  given neither end has no window to read. One that's then given an end keeps its `from` when that end
  is taken away again.
- An item whose window begins during a transmission joins the others at the end of it.
- The channel only pauses when no item that's in its window fits before the next slot. So a slot may
  cause a pause just before its own window.
- The clock stands still while the carousel is empty, unless the caller moves it on. Moving it on
  changes no later transmission.

### Taking an end back
- *Straight back* means with no transmission, idle time or other accepted change in between, apart from
  other ends for that item which move nothing. That undoes all that the end moved: slots, periods, the
  queue, a held opening and the count toward the limit of eight. If it was only that end which made the
  item next, it undoes the turn too.
- When an end is taken back later, wholly or in part, every period that it changed is given back, if
  slots can be found for them all at that moment. Those slots come as late as they can. If none are
  found, as when a promise that was added since needs the new periods, the end is still accepted. The
  periods then stay until an end that goes further back tries again.
