# Notes

## Open questions
- **Should a promised item's slot be brought forward at every renewal of another promise?** If each
  renewal needs the slots rearranged, an item that's left alone can get a slot each time. In 1,000
  generated habits, four bent its share by over a fifth, and one gave it seven times its due. Taken as:
  a limit, since a slot that has to move isn't extra share. Placing moved slots as late as they can be
  would change many other answers.

## Rules that must always hold
1. An accepted promise is kept throughout its window, whatever else begins, ends or changes. Its gap
   counts from the window's beginning, and its item is sent at least once. It only runs out when a
   transmission one whole gap after the latest start would end past the window. A new end doesn't
   start the count of its gap again, and a later one brings back a promise that had run out.
2. A promise that can't be placed is refused up front, and a refusal changes nothing.
3. One item is sent at a time, whole. No change interrupts a transmission.
4. Replacing an item's content keeps its turn, and an item that's waiting for room never makes a
   promise late or keeps another item from coming round.
5. Every accepted item keeps coming round within its window. One without a promise may miss a short
   window altogether.
6. The time that isn't reserved is shared by the square root of popularity over length, at the
   popularities in force while it's spent. Changing one, however often, earns no more and no less.
   An item earns nothing before its window. Items that are left alone keep their shares relative to
   each other, however promises come and go beside them.
7. The next item and the waits that are reported are what then happens, if nothing is changed.
8. No item is sent outside the window that it has at the time, even in part, or reserves any time
   outside it.
9. Windows and idle time change no answer for a caller who uses neither, and nor does `set_until` for
   one who never changes an end.
10. Changing an end keeps the item's turn and what it has earned. However often it's done, it wins the
    item no extra share, and an end that's put straight back wins it nothing.

## Other rules

### The limits of rules 4 to 6
- A stream of new promises can't shut an item out. Once slots have been added, lengthened or moved
  before eight transmissions, with no room in between for the longest item without a promise, its next
  opening is held. New slots go round it, and a change that can't is refused (`crowds_out` or
  `too_long`) until that room has come.
- Nor can promises that are booked one after another. If eight such windows in a row are still to
  begin, an item that lasts through them has room to start by the end of the eighth. Slots go round
  that room, and a change that can't is refused (`crowds_out` or `too_long`), although those promises
  don't overlap each other.
- There's no limit on how long an item is away while changes keep coming, since a held opening isn't
  given to its item outright. In 400,000 generated habits that renew promises at nearly every
  transmission, every item came round, but in two one was away for 17,000 to 23,000 transmissions.
- Kept turns can't crowd an item out. One that was due, and has lost three openings to them, joins the
  back of the queue. Only items that begin to wait after that are held up by it.
- What slots or scraps give an item beyond its share is forgiven. The others keep the turns that they
  earned in that time, and then earn none for as long again. So beside slots, a popularity that changes
  within a period earns between its low and its high, and not exactly their mean.
- When an item goes, or is cut short, after it has had more than its share, the others give that time
  up by their popularities at that moment. If this keeps happening in step with an item's changes of
  popularity, it bends rule 6. Under one such habit in a hundred did, and the worst left an item a
  fourteenth of what its lowest popularity earns.
- If lengths change while a backlog is set aside, each of the other items gives back the same part of a
  turn, at its new length, and never more time in all than was set aside. With lengths and
  popularities both swinging widely at every transmission, nine runs in ten misplaced under 0.2% of the
  channel's time, and the worst of 2,000 misplaced 20%.

### Windows and idle time
- A `from` that's missing or past reads back as the tick at which the item was added. An item that was
  given neither end has no window to read.
- A name that's taken is refused before a window that's too short, and that before a want of room.
- An item whose window begins during a transmission joins the others at the end of it.
- A promise runs out by its item's current length, so shorter content can bring it back. Longer content
  never costs an item its next slot: if that would end past the window, it comes sooner, or the
  content is refused.
- An item that's next before its window begins keeps that turn when it's replaced, and waits for room
  if it has to. It joins the queue when its window begins, and those that begin together join in the
  order in which their turns were kept. Any other arrives as if it had been booked with its latest
  content.
- An opening is only held for an item whose window has begun, and inside that window.
- Moving the clock on changes no later transmission, and doesn't count as one toward a held opening.
- An item whose stretch is empty is left out of the list of waits, as well as the audience's mean.
- A slot may cause a pause just before its window, but only if nothing could be sent without running
  into that slot.
- A promise has one period for its whole window, and periods nest wherever windows overlap. So a
  morning and an evening promise that both overlap an all-day one have to nest with it, and one may be
  refused that would fit without the other.

### Changing an end
- A new end is refused for want of room where rule 1, 2 or 5 would break otherwise, with the refusals
  that `add` gives. That's mostly a later end, which meets other bookings. A sooner one is only refused
  for a promise that hasn't been sent yet: if no slot is left for its one transmission, or if it would
  become one of eight windows in a row that leave an item no room.
- A slot that has to come sooner for a later end, or a period that has to change, isn't extra share,
  within the limits below.
- An item that was given an end keeps its `from` when that end is taken away again.
- A promise's slots stay where they are if they can. If a later end runs into promises that begin after
  the old one, those make way first. Failing that, its own slot comes as little sooner as it can, and
  only then are all the slots rearranged.
- An end that's put straight back undoes all that it moved: slots, periods, the queue, a held opening
  and the count below. Straight back means with no transmission, idle time or other change in between,
  apart from other ends for that item which move nothing.
- When an end is taken back later, wholly or in part, every period that it changed is given back, if
  slots can be found for them all at that moment. Those slots come as late as they can. If none are
  found, the end is still accepted, and the next one that goes further back tries again.
- Ends that go to and fro can't keep winning slots. Once new ends have brought a running promise's slot
  forward, or changed its period, at eight different ticks, one that would do so again is refused
  (`no_room` or `too_long`) until some promised item has been sent for the first time. Giving a period
  back doesn't count, and is never refused.
- A slot that's the next transmission isn't put off once its window has begun. The end is refused
  instead. An item that was next for unreserved time waits for room, as it does when it's replaced.
- An item that was next, and fits once its end has changed, is still next. So one whose slot is past its
  new end makes a last call at once, in unreserved time. It goes ahead of the items that are waiting,
  unless one that fits has been overtaken like that three times in its wait, since rule 5 comes first.
- A later end that moves no slot doesn't count as a change toward a held opening.
- An end that cuts into a held opening gives up the item's part in it. But once a later end has brought
  an opening back into an item's window, while changes keep putting its room off, no end gives up the
  opening that's then held. The same goes after a later end for an item that's too long for the held
  opening. That bends rule 8 until the opening has come or the item has gone, but ends that went to and
  fro could otherwise break rule 5.
- An item whose end is always moved on, but never as far as its next opening, may miss them all, as
  it may miss a short window.

### The rest
- Promised items share the unreserved time too, and their slots count toward their shares.
- New content that can't be fitted without putting off its slot or breaking a promise is refused,
  and the old content stays.
- `crowds_out` names an item that's really in the way: with some of the others or none, the promise has
  a place without that item and none beside it. If several are, it may name any of them.
- Popularity is a whole number from 1 up, and is 1 if it's left out. Lengths, gaps and horizons are
  from 1 to 2^56 ticks. A number outside those is the caller's mistake, and panics, so check one
  from outside with `Popularity.of` or `Ticks.of`.
- The channel only pauses when no item that's in its window fits before the next slot. A short item
  may be repeated to fill such time, which doesn't count against its share.
- The clock stands still while the carousel is empty, unless the caller moves it on.
- A period is always more than half of its gap. It can change when the slots are rearranged.
- Slots are placed back to back, to leave the widest openings for long items, or else as early or as
  late as their window allows, or straight after an opening that's held.
- A held opening doesn't shrink when its item does. A removal cuts it down to what the items without
  a promise still need, counting each at its longest from its last turn on. If an item has outgrown
  the opening when it comes, the next one that's long enough is held.
- Content that's no longer than what it replaces is never refused.
- When the item that's next grows too long for the opening at hand, it waits, and starts at the first
  unreserved moment at which it fits. Other items may use the time that's too short for it.
  - Replacing it again doesn't cost it that place. Removing it does.
  - Of the waiting items that fit, the one that has waited longest goes first.
  - If its own slot comes first, that's the turn that it was waiting for.
  - The turn counts toward its share.
  - An item that had had its share, and was only next to fill a scrap of time, has no turn to keep.
- A new length counts toward the shares from the item's next turn. The item is still owed the same
  number of ticks as before.
- An item that becomes popular is sent more often at once.
- When an item that has had more than its share is removed, the others are no longer owed that time.
  The same goes for content that's cut short, if it's next sent in a slot or a scrap. The items that have
  been there unchanged since it last started give that time up in their exact proportions, so one that
  had turns early then waits for the rest. They end no more than two turns each ahead on average.
  An item that's new or changed, or that has a slot for every 16 turns of its share or fewer, is never
  put more than two turns ahead.
- An item that falls out of favor while it's more than a turn behind is only owed what its new share
  would have earned. The rest goes to the other items, and is owed again if its popularity comes
  back. Both are judged in powers of two, so a fall from 1,000 to 600 sets nothing aside, and what a
  fall from 1,000 to 10 sets aside is restored at 512. Time that went to an item which has just
  been removed isn't restored.
- An item that has been away for 16 of its ideal intervals, and is then passed over for 16 more in
  openings that it fits, stops counting as ahead of its share, and any kept turn that goes before it
  counts as an opening lost. Openings don't count if they go to an item that's only catching up with
  it: one with no promise, that's at least as long, when neither has changed since its last turn.
- `expected_waits` fails with `TooFarAhead` if it would have to rehearse more than `max_turns`
  transmissions, which is 10 million unless the caller says otherwise.
