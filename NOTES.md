# Notes

## Open questions
- **May a stream of new promises shut an item out?** Each one leaves the item an opening, but can put
  the next one off. Taken as: no, by rule 5. Once slots have been added, lengthened or moved before
  eight transmissions, with no room in between for the longest item without a promise, its next
  opening is held. New slots go round it, and a change that can't is refused (`crowds_out` or
  `too_long`) until that room has come. The other choice is to let promises win, and weaken rule 5.
- **How long may an item be away while changes keep coming?** Rule 5 gives no limit. When promises are
  renewed at nearly every transmission, room is rare. In 400,000 generated habits of that kind every
  item came round, but in two one was away for 17,000 to 23,000 transmissions. The other choice is to
  give a held opening to its item outright, at the cost of the other items' shares.
- **How often may kept turns crowd an item out?** Replacements can put a waiting item at the start
  of every opening, so that a long item never fits again. Rules 4 and 5 outrank "the first moment at
  which it fits". So an item that was due, and has lost three openings that way, joins the back of
  the queue. Only items that begin to wait after that are held up by it.
- **Which moments count, when slots override the square-root rule?** What slots or scraps give an
  item beyond its share is forgiven. Taken as: the others keep the turns that they earned in that time,
  and then earn none for as long again. So beside slots, a popularity that changes within a period
  earns between its low and its high, and not exactly their mean.
- **Whose turns pay for content that has gone?** An item may be removed, or cut short, after it has
  had more than its share. Taken as: the others give that time up by their popularities at that
  moment, and not those at which it was spent. If this keeps happening in step with an item's changes
  of popularity, it bends rule 6. Under one such habit in a hundred did, but the worst left an item a
  fourteenth of what its lowest popularity earns. Exact books would need an entry for each pair of
  items.
- **Who repays a backlog, if lengths changed while it was set aside?** Taken as: each of the other
  items gives back the same part of a turn, at its new length, and never more time in all than was
  set aside. Exact books would need an entry for each pair of items. With lengths and popularities
  both swinging widely at every transmission, nine runs in ten misplaced under 0.2% of the channel's
  time, and the worst of 2,000 misplaced 20%.

## Rules that must always hold
1. An accepted maximum gap is never exceeded, whatever else is added, removed or replaced.
2. A promise that can't be placed is refused up front, and a refusal changes nothing.
3. One item is sent at a time, whole. No change interrupts a transmission.
4. Replacing an item's content keeps its turn, and an item that's waiting for room never makes a
   promise late or keeps another item from coming round.
5. Every accepted item keeps coming round.
6. The time that isn't reserved is shared by the square root of popularity over length, at the
   popularities in force while it's spent. Changing one, however often, earns no more and no less.
7. The next item and the waits that are reported are what then happens, if nothing is changed.

## Other rules
- Promised items share the unreserved time too, and their slots count toward their shares.
- New content that can't be fitted without putting off its slot or breaking a promise is refused,
  and the old content stays.
- Popularity is a whole number from 1 up, and is 1 if it's left out. Lengths, gaps and horizons are
  from 1 to 2^56 ticks. A number outside those is the caller's mistake, and panics, so check one
  from outside with `Popularity.of` or `Ticks.of`.
- The channel only pauses when no item fits before the next slot. A short item may be repeated to
  fill such time, which doesn't count against its share.
- The clock stands still while the carousel is empty.
- A period is always more than half of its gap. It can change when the slots are rearranged.
- Slots are placed back to back, to leave the widest openings for long items, or else straight after
  an opening that's held.
- A held opening doesn't shrink when its item does. A removal cuts it down to what the items without
  a promise still need, counting each at its longest from its last turn on. If an item has outgrown
  the opening when it comes, the next one that's long enough is held.
- Content that's no longer than what it replaces is never refused.
- When the item that's next grows too long for the opening at hand, it waits, and starts at the first
  unreserved moment at which it fits. Other items may use the time that's too short for it.
  - Replacing it again doesn't cost it that place. Removing it does.
  - Of the waiting items that fit, the one that has waited longest goes first.
  - If its own slot comes first, that's the turn that it was waiting for.
  - The turn counts toward its share.
  - An item that had had its share, and was only next to fill a scrap of time, has no turn to keep.
- A new length counts toward the shares from the item's next turn. The item is still owed the same
  number of ticks as before.
- An item that becomes popular is sent more often at once.
- When an item that has had more than its share is removed, the others are no longer owed that time.
  The same goes for content that's cut short, if it's next sent in a slot or a scrap. That leaves no
  item, even a new one, more than two turns ahead of its share.
- An item that falls out of favor while it's more than a turn behind is only owed what its new share
  would have earned. The rest goes to the other items, and is owed again if its popularity comes
  back. Both are judged in powers of two, so a fall from 1,000 to 600 sets nothing aside, and what a
  fall from 1,000 to 10 sets aside is restored at 512. Time that went to an item which has just
  been removed isn't restored.
- An item that has been away for 16 of its ideal intervals, and is then passed over for 16 more in
  openings that it fits, stops counting as ahead of its share, and any kept turn that goes before it
  counts as an opening lost.
- `expected_waits` fails with `TooFarAhead` if it would have to rehearse more than `max_turns`
  transmissions, which is 10 million unless the caller says otherwise.
