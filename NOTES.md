# Notes

## Open questions
- **Where does a gap begin and end?** Taken as from one start of an item to its next start, since
  someone who tunes in halfway has to wait for the start. A new promise counts from the end of the
  transmission that's on the air, which can't be interrupted.
- **May an item be sent in pieces?** Taken as no, since a screen can't show half of one. So an item
  that fits nowhere between the reserved slots is refused, and so is a promise that would leave an
  accepted item nowhere to fit.
- **Does "the rest" include promised items?** Taken as yes, or a promise would make a popular item
  rarer. Its reserved slots count toward its share.
- **May new content have another length?** Taken as yes. If it can't be fitted without losing its
  turn or breaking a promise, it's refused and the old content stays.

## Rules that must always hold
1. An accepted maximum gap is never exceeded, whatever else is added, removed or replaced.
2. A promise that can't be placed is refused up front, and a refusal changes nothing.
3. One item is sent at a time, whole. No change interrupts a transmission.
4. Replacing an item's content keeps its turn.
5. Every accepted item keeps coming round.
6. The time that isn't reserved is shared by the square root of popularity over length.
7. The next item and the waits that are reported are what then happens, if nothing is changed.

## Other rules
- Popularity is a whole number from 1 up, and is 1 if it's left out. Lengths, gaps and horizons are
  from 1 to 2^56 ticks. A number outside those is the caller's mistake, and panics, so check one
  from outside with `Popularity.of` or `Ticks.of`.
- The channel only pauses when no item fits before the next slot. A short item may be repeated to
  fill such time, which doesn't count against its share.
- The clock stands still while the carousel is empty.
- A period is always more than half of its gap. It can change when the slots are rearranged.
- Slots are placed back to back, to leave the widest openings for long items.
- Content that's no longer than what it replaces is never refused.
- An item without a promise that grows too long for the opening at hand keeps its place, and waits
  for one that it fits.
- `expected_waits` fails with `TooFarAhead` if it would have to rehearse more than `max_turns`
  transmissions, which is 10 million unless the caller says otherwise.
