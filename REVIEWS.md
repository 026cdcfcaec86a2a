# Reviews

Bugs 1 to 6 have since been fixed. README.md gives the limits that remain.

## 2027-01-08, after `set_until`

Three bugs, all in changing an end. None breaks a promised gap or sends an item outside its window.
Each input begins with a new carousel, and popularity is 1 unless it's given.

### Bugs, worst first

**1. An end that's taken away and put straight back wins 67% more transmissions.**
- Input: add train (length 10, gap 100, until 50,000), page (length 1, popularity 1,000,000) and show
  (length 45, gap 60, from 100,000, until 101,000). Call `next` once. Set train's end to none, and then
  to 50,000 again. Count train's transmissions from there until the clock reads 50,000.
- Right answer: 499, as when the end is left alone. Every item's terms are what they were, and train
  doesn't overlap show. The ticket and rule 10 say that changing an end wins no extra share.
- What it did: 833. Train's period reads 60, not 100, and the gain lasts for the rest of its window.
  The second open question in NOTES.md excuses a new period only "so long as it can't go on forever".
  This gain has no limit, and outlasts the end that needed it.

**2. Ends that go to and fro win slots without limit, if new promised items keep being sent.**
- Input: add train (length 10, gap 100, until 50,000) and page (length 1, popularity 1,000,000), and
  send until the clock reads 20. Then repeat these steps until it reaches 40,000, ignoring refusals:
  1. Add chime (length 1, gap 100, until now + 1), and call `next` once.
  2. For k from 0 to 9: remove alarm, add alarm (length 10, gap 100, from now + 100,100 - 10k, for 10
     ticks), set train's end to none, and set it back to 50,000.
  3. Send until the clock has moved on by at least 20.
- Right answer: about 401 transmissions of train, which is what it gets with the same calls but no
  `set_until`. That's rule 10 again, and NOTES.md says that such ends "can't keep winning slots".
- What it did: 1,905. Without the chimes it gets 407. NOTES.md does say that a new promise lifts the
  limit of eight, but at a station new promises never stop coming.

**3. A sooner end drops the item that's next, although there's time to send it.**
- Input: add train (length 10, gap 60, until 1,000) and news (length 11, popularity 1,000). Call `next`
  five times. The clock reads 54, and `peek` gives train at 60. Set train's end to 69.
- Right answer: train is still next, and runs from 54 to 64, or else the end is refused. The ticket
  says that the item keeps its turn, and README.md that the next item stays next. NOTES.md says that a
  slot which is the next transmission isn't put off, and "the end is refused instead".
- What it did: accepted the end, and sent news at 54. Train was then gone, without being sent again.

### Gaps for the owner to decide

NOTES.md allows each of these, but they could hurt a user.
- **The limit of eight is shared by all the items, so it refuses ends that never go to and fro.** Add
  page (length 1, popularity 1,000,000), then s0 to s8 (length 5, gap 600, until 50,000), then a0 to a8
  (length 5, gap 600, from 60,000 + 605i, for 5 ticks). At tick 100 + 3,600i, set si's end to 70,000.
  The ninth is `no_room`, and still is at 49,000, although under a tenth of the channel is reserved.
  If all nine are set at one tick, they're accepted.
- **An item can refuse a booking that begins after its end.** Add film (length 50, popularity 100).
  Eight times, with one `next` in between: set its end to now + 55, remove alert and siren, add both
  again (length 5, gap 60), and take its end away. Then set its end to 85. A chime (length 1, gap 60,
  from 90, until 91) is refused with `crowds_out("film")`.
- **A "short" window that's missed can be seven times the item's length.** Add film (length 50,
  popularity 1,000, until 420) and a0 to a6 (length 5, gap 60, from 54i, for 54 ticks), and set film's
  end to 375. Every call is accepted, and film is never sent.

### What was tried

All of it was through callers that aren't committed.
- 100,000 random runs of 80 steps, asking whether the next item stays next, whether an end can be put
  back, whether idle time changes what follows, and whether every item without an end comes round.
  They found bug 3. Idle time changed nothing, and every such item came round.
- 15,000 runs of 400 steps, with promises booked back to back or renewed, and ends changed often. There
  was no panic or hang, and the waits matched a listener who tunes in at every tick.
- 250,000 late trains among two to four short promises. None was refused. In a day of 1,000 trains,
  about five at a time with gaps of 60, 90 and 120, between 4% and 9% of the delays were refused.
- Ends at 0 and at the largest and smallest Int, with a gap of 2^56.
- Taking an end away among 1,000 promised trains, and among 10,000 bookings, in seconds and in
  milliseconds. The slowest call took 2.2 s.
- An end that's always moved on, which NOTES.md says may miss every opening. In both habits that I
  tried, the item was sent. I didn't measure the settled limits of rules 4 to 6 again.

## 2027-01-08, second review: shares, bookings and refusals

Three more bugs, numbered on from those above. None uses `set_until`, breaks a promised gap or sends an
item outside its window. Each input begins with a new carousel, and popularity is 1 unless it's given.

### Bugs, worst first

**4. Renewing a long promise bends the other items' shares for good, although no popularity changes.**
- Input: add news (length 10, popularity 10,000), advert (length 10, popularity 100) and show (length
  280, gap 300). Send until the clock reads 300,000. At every multiple of 300, remove show and add it
  again on the same terms.
- Right answer: about 1,818 of news and 182 of advert. Rule 6 gives them ten to one, and they're the
  same length, so there are no scraps. With `replace` in place of the renewal they get 1,813 and 187.
  NOTES.md only excuses removals that come "in step with an item's changes of popularity".
- What it did: 1,000 each. With a show of length 840 every 900 ticks, it's 5,000 and 1,000.
- A day that's booked ahead and then left alone goes wrong too, the other way. Add news (length 5,
  popularity 900), advert (length 5, popularity 100) and video (length 30, popularity 10,000). For i
  from 0 to 143, add si (length 240, gap 600, from 600i, for 300 ticks) and ti (length 280, gap 1,800,
  from 600i, for 900 ticks), both of popularity 100. By 86,400, news has gone 499 times and advert 75.
  Three to one would give advert about 143 of those turns.

**5. Two booked items that are replaced while they're next swap places, and one may never be sent.**
- Input: add notice (length 5, gap 60, from 110, until 115), advert (length 10, from 100) and sale
  (length 10, popularity 100, from 100, until 150). `peek` gives sale, so replace it with length 20.
  `peek` then gives advert, so replace that with length 20. Then send.
- Right answer: notice at 110, sale at 115 and advert at 135. NOTES.md says that an item which is next
  before its window keeps that turn, and that the one that has waited longest goes first. That's what
  happens if `idle_until(100)` is called before the replacements.
- What it did: notice at 110, and advert at 115. Sale was then gone, without ever being sent.

**6. `crowds_out` can name an item that isn't in the way.**
- Input: add safety (length 5, gap 100), logo (length 10) and film (length 50, from 1,000, until 2,000).
  Then add alert (length 20, gap 30).
- Right answer: `crowds_out("film")`. README.md says that the promise would leave the named item nowhere
  to fit. If film alone is removed, alert is accepted, and logo is sent 50 times in 3,000 ticks.
- What it did: `crowds_out("logo")`. A caller who removes logo to make room is refused again, for film.

### Gaps for the owner to decide

- **A promise that has run out still refuses others until its item goes.** Add page (length 5,
  popularity 1,000,000) and talk (length 60, gap 3,600, until 3,600). Talk is sent at 0, and has no slot
  left. Yet an alert (length 5, gap 60) is `no_room` after every transmission until tick 3,545, with
  nothing reserved. The ticket on windows allows it, as the windows overlap.
- **A forecast can take far longer than README.md's 1 to 2 s, however short its horizon.** Add 10,000
  items of length 10, with popularities 1 to 10,000. `expected_waits(60)` took 35 s, and 100 s if each
  had an end at 10^9. With the benchmark's popularities, 1,000,000 / i, and no ends, it took 1.2 s.

### What was tried

All of it was through callers that aren't committed.
- 51,000 habits of bookings, renewals, lengths and popularities, beside two pages of one length that
  were never changed, and 8,600 days booked ahead. In 66 the two pages' ratio was off by over a fifth,
  which led to bug 4. Every habit's pages were back at their shares once the other items were removed.
- Steady carousels beside long slots, with many ties. Over a long run, pages of one length kept their
  ratio. Over the first day it can be five to one in place of ten, beside a slot of 1,740 in 1,800.
- 154,000 random runs of bookings, replacements and removals, with the largest popularity and end. None
  panicked or hung. Trying each refusal again without the item that it named found bug 6. A few sets
  of tight windows, even pairs, are only accepted in another order, which README.md allows.
- Replacing the next item before its window, and after idling up to it (bug 5).
- Adding a film or an all-day promise to six different days of 1,000 promises. Each took under 1 s.
