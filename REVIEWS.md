# Reviews

## 2027-01-07, at b3d7fe3
I found no new bug. The code hasn't changed since the review below, so its bug and its eight questions are still open. I didn't repeat them.

### For the owner to decide
None of these breaks README.md or NOTES.md. I saw each, and each could hurt someone.
1. **A stranded party can drop off the report without having traveled.** A car was waiting, and another party withdrew about a second before its own sailing left. The car was booked on that sailing and vanished from `GET /stranded`. It didn't get a sailing that was then added an hour later, and only its booking shows that it was moved. Should a party need some notice before it's given a sailing?
2. **One convoy can leave another waiting beside an empty sailing that it fits.** A convoy of 30 cars was in doubt on 121 sailings, which spent the rebooking's 2 million tries. The next party, of 18 mixed vehicles, was left waiting with a hold on an empty sailing that had 5% to spare on each deck. An identical new booking got 201 on that vessel's next sailing. Without the convoy the party was rebooked at once, and setting its priority to what it already was also got it a place. This happened to 2 of 35 such parties, and to none of 50 with 10% to spare. Should a party that was cut short be tried again without being asked?
3. **A convoy that can never fit keeps closing sailings to vehicles.** Its 30 cars miss three decks by centimeters. It held an empty sailing until that left. Adding a sailing weeks ahead then had it hold the next empty one, where a car got `held`. A dispatcher can only end this by withdrawing the party or laying on a larger vessel. Should there be a way to release a hold?
4. **Withdrawing and canceling ignore a body,** though a booking with an unknown field gets 400. `POST /bookings/:id/withdraw` with `{"vehicles": [1]}` withdrew the whole party, and `POST /sailings/:id/cancel` with `{"preview": true}` canceled the sailing. `POST /disruptions?preview=true` declared the disruption, too. None can be undone. Should they be refused?

### What I tried
- **Two copies on one database,** for 60 random days of 300 requests, ten at once, on four routes that share vessels, with convoys, holds, delays, disruptions and previews. On 30 of them I kept cutting database connections, and retried about 500 503s, the writes with their idempotency keys. No booking, sailing or disruption was lost or made twice, and no read showed half a party. The holds and the stranded report agreed with the bookings, and nobody waited beside seats and a single deck that would take them.
- **Upgrades and backups.** I opened databases written by the builds at 09e5cbb and 226e7e2, starting two copies at once, and then booked, delayed and disrupted there. I restored a `pg_dump` of 5,000 bookings, and its bookings, sailings, disruptions and stranded report read the same.
- **Years of history:** 2 million bookings and 260,000 sailings, loaded by SQL. Ordinary requests took about a tenth of a second or less. A disruption that left a truck waiting on each of 19 routes took 9 s, and adding a vessel with 20 decks took 6 s.
- **Other large inputs.** Canceling 1,500 cars took 7 to 9 s, or 13 s with that history. A disruption of 200 sailings took 10 s with 20,000 walkers, and 75 s with 200,000. I also booked 350 tight parties of up to 50 vehicles on up to 20 decks, and listed pages of the largest parties, with no timeout.
- **Odd input:** names that look like SQL arrays or have control characters, unknown and repeated fields, empty filters, and paging through sailings that leave microseconds apart.

## 2027-01-06, at dc41114
I found one bug, in large cancellations. I saw no wrong placement, oversale, leak or lost data, and no bug in delays.

### Bug: a disruption of 20,000 cars on large ferries runs for 2 minutes and fails
**Input,** on an empty database under `stet run`, with four cores:
1. Add 20 vessels, each with 2,000 seats and four decks of `{"max_height_cm": 450, "max_weight_kg": 1000000000, "lane_cm": 62500}`. Each takes 500 cars.
2. Give each vessel its own origin, and 100 hourly sailings from there to MULL.
3. Fill each vessel's first two sailings with 500 bookings of one car (450 cm long, 150 cm high, 1,500 kg) and its driver.
4. Preview and then declare a disruption that cancels those 40 sailings, with no relief.

**The right answer** is 201, with everyone rebooked. README.md says that 20,000 cars take 25 to 80 seconds, and rule 13 says that declaring gives the counts that the preview did.

**What it did.** The preview answered 200 in 11 s. Declaring answered 503 after 121 s, with "it may have been done, so check before you try again", and none of it had been. A second try, after a `vacuum analyze`, ended the same way.

During that second try, a car's booking and a walker's between ports outside the disruption each got 503 after 31 s. With 20 car bookings waiting there, `GET /sailings/:id` took 28 s. NOTES.md only warns of delays to vehicle bookings.

Smaller ones on that database succeed, but take about eight times as long as stated:

| Request | Stated | Seen |
|-|-|-|
| A disruption of 4 of those sailings (2,000 cars) | About 3 s (README.md) | 27 s |
| A car's booking between other ports, while one sailing (500 cars) is canceled | Delayed by under 1 s (NOTES.md) | 8 s |

The machine isn't just slow. On another empty database, 20,000 cars laid out as in slow/largest_disruption.py, with 100 to a sailing, took 29 s.

### For the owner to decide
These follow the ticket, README.md or NOTES.md, so they aren't bugs. I saw each, and each could hurt someone.
1. **A mistyped delay can't be put right.** I delayed the 08:00 to 09:00 of the next year. Delaying it to the right time got `not_later`. Canceling it with relief at the right time left its party waiting, beside three empty sailings that day, since it can now only have one after the mistyped date. Such a delay also books waiting parties onto the sailing, and they're then stuck in the same way. Should a delay have a limit, or a way back?
2. **The highest priority can get the worst sailing.** After a cancellation, priority 1000 got the only seat, 90 days later. A sailing was then added an hour after the canceled one, and priority 0 got it. Should there be a limit on how far a party is moved?
3. **Canceling one at a time ignores priority between the sailings.** Priority 0 from the 08:00 took the last seat, and priority 1000 from the 10:00 waited.
4. **A party can be stranded though everyone would fit.** Vehicles of 550, 350, 550 and 350 cm filled two decks of 1,000 cm. With the short ones at a higher priority, a cancellation left one party waiting, though the same vessel's next sailing was empty. Likewise a van got `no_room` while a car had the high deck and the low one was free.
5. **A convoy that fits can wait while a lower priority travels.** Twenty mixed vehicles that exactly fill three decks got `no_plan_found`. Stranded at priority 1000, they held the empty 10:00, closing it to other vehicles, and a car of priority 0 got the 12:00, where they'd also have fitted. A dispatcher can't supply the arrangement.
6. **A party waits though another vessel has room at the very time that it lost.**
7. **A sailing that has left can still be changed.** Canceling one gave its passenger the last seat on a later sailing. An agent can also withdraw a booking after it has left.
8. **A vessel can leave two different ports a second apart.**

### What I tried
- 40 random days of 100 requests, checked after each against a brute-force model of my own, for room, decks, priority order, the earliest sailing, previews and delays. On 40 more, eight requests went at once, and I checked that nothing was oversold, nobody lost a place and nobody waited beside room.
- Holds with delays: past another held sailing, to exactly the time that was lost, and after the held sailing had left.
- Odd times (offsets, a leap second, parts of a microsecond, the year 9999), names, ids and paging, the largest party, and canceling 3,000 walkers.
- A stranger, another agency, a revoked token, and idempotency keys that were repeated, raced, reused and replayed after a restart.
- Killing the server during a cancellation of 500 cars. They were all still aboard afterward, and the retry succeeded.
