# Reviews

## 2027-01-06, at dc41114
I found one bug, in large cancellations. I saw no wrong placement, oversale, leak or lost data, and no bug in delays.

### Bug: a disruption of 20,000 cars on large ferries runs for 2 minutes and fails
**Input,** on an empty database under `stet run`, with four cores:
1. Add 20 vessels, each with 2,000 seats and four decks of `{"max_height_cm": 450, "max_weight_kg": 1000000000, "lane_cm": 62500}`. Each takes 500 cars.
2. Give each vessel its own origin, and 100 hourly sailings from there to MULL.
3. Fill each vessel's first two sailings with 500 bookings of one car (450 cm long, 150 cm high, 1,500 kg) and its driver.
4. Preview and then declare a disruption that cancels those 40 sailings, with no relief.

**The right answer** is 201, with everyone rebooked. README.md says that 20,000 cars take 25 to 80 seconds, and rule 13 says that declaring gives the counts that the preview did.

**What it did.** The preview answered 200 in 11 s. Declaring answered 503 after 121 s, with "it may have been done, so check before you try again", and none of it had been. A second try, after a `vacuum analyze`, ended the same way.

During that second try, a car's booking and a walker's between ports outside the disruption each got 503 after 31 s. With 20 car bookings waiting there, `GET /sailings/:id` took 28 s. NOTES.md only warns of delays to vehicle bookings.

Smaller ones on that database succeed, but take about eight times as long as stated:

| Request | Stated | Seen |
|-|-|-|
| A disruption of 4 of those sailings (2,000 cars) | About 3 s (README.md) | 27 s |
| A car's booking between other ports, while one sailing (500 cars) is canceled | Delayed by under 1 s (NOTES.md) | 8 s |

The machine isn't just slow. On another empty database, 20,000 cars laid out as in slow/largest_disruption.py, with 100 to a sailing, took 29 s.

### For the owner to decide
These follow the ticket, README.md or NOTES.md, so they aren't bugs. I saw each, and each could hurt someone.
1. **A mistyped delay can't be put right.** I delayed the 08:00 to 09:00 of the next year. Delaying it to the right time got `not_later`. Canceling it with relief at the right time left its party waiting, beside three empty sailings that day, since it can now only have one after the mistyped date. Such a delay also books waiting parties onto the sailing, and they're then stuck in the same way. Should a delay have a limit, or a way back?
2. **The highest priority can get the worst sailing.** After a cancellation, priority 1000 got the only seat, 90 days later. A sailing was then added an hour after the canceled one, and priority 0 got it. Should there be a limit on how far a party is moved?
3. **Canceling one at a time ignores priority between the sailings.** Priority 0 from the 08:00 took the last seat, and priority 1000 from the 10:00 waited.
4. **A party can be stranded though everyone would fit.** Vehicles of 550, 350, 550 and 350 cm filled two decks of 1,000 cm. With the short ones at a higher priority, a cancellation left one party waiting, though the same vessel's next sailing was empty. Likewise a van got `no_room` while a car had the high deck and the low one was free.
5. **A convoy that fits can wait while a lower priority travels.** Twenty mixed vehicles that exactly fill three decks got `no_plan_found`. Stranded at priority 1000, they held the empty 10:00, closing it to other vehicles, and a car of priority 0 got the 12:00, where they'd also have fitted. A dispatcher can't supply the arrangement.
6. **A party waits though another vessel has room at the very time that it lost.**
7. **A sailing that has left can still be changed.** Canceling one gave its passenger the last seat on a later sailing. An agent can also withdraw a booking after it has left.
8. **A vessel can leave two different ports a second apart.**

### What I tried
- 40 random days of 100 requests, checked after each against a brute-force model of my own, for room, decks, priority order, the earliest sailing, previews and delays. On 40 more, eight requests went at once, and I checked that nothing was oversold, nobody lost a place and nobody waited beside room.
- Holds with delays: past another held sailing, to exactly the time that was lost, and after the held sailing had left.
- Odd times (offsets, a leap second, parts of a microsecond, the year 9999), names, ids and paging, the largest party, and canceling 3,000 walkers.
- A stranger, another agency, a revoked token, and idempotency keys that were repeated, raced, reused and replayed after a restart.
- Killing the server during a cancellation of 500 cars. They were all still aboard afterward, and the retry succeeded.
