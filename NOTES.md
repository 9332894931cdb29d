# Notes

## Open questions about the spec
None.

## Rules that must always hold
1. A sailing is never oversold on lane space, weight or passengers, even when two agents grab the last spot at once.
2. No vehicle gets a deck that's too low for it.
3. My party is never split or lost. All of us and our vehicles are on one sailing that's running, or all of us are on the waiting list.
4. After a cancellation, nobody with a lower priority gets a place that my party could have had, and nor does a new booking.
5. We're only ever moved to a later sailing between the same ports.
6. No other agency sees or changes our bookings, and only dispatchers set priorities, schedule, delay or cancel sailings, and declare or preview disruptions.
7. We're never left waiting while a sailing that we could take has room for us on sale.
8. No party ever keeps more than one sailing from other people.
9. While a sailing is held for my party, nobody behind us and no new booking takes its deck space or the seats that we need.
10. Nobody on foot is refused or left waiting for the sake of seats that the holder doesn't need.
11. Whichever of a disruption's sailings my party was on, nobody with a lower priority, and no new booking, gets a place that we could have had.
12. A disruption happens whole or not at all. Nobody sees half of one, or books into the middle of one.
13. A preview changes nothing, and if nothing else changes, declaring the disruption gives just the counts that the preview did.
14. A delay never costs my party its place, or moves our vehicles to another deck.
15. A sailing never leaves earlier than we were last told.
16. A write with a field or parameter that the service doesn't understand changes nothing.
17. We're never moved to a sailing without 15 minutes' notice.
18. No check against overselling a sailing or splitting a party is given up for speed.

In rules 4, 7 and 11, a sailing that leaves in under 15 minutes isn't one that a waiting party could take. They have one exception, for a party whose fit can't be settled, which README.md gives under Holds.

## Other rules
- A deck's weight limit is for all of its vehicles together.
- Each vehicle takes 50 cm of lane space beyond its length. A deck's lanes count as one, so a vehicle isn't fitted to a particular lane.
- A party's tallest vehicle is parked first, and each gets the lowest deck that leaves room for the rest, unless the search gives up on finding that.
- Booked vehicles don't change decks. So a van can be refused because a car has the last place on the high deck, though the low deck has since been freed.
- The search for a way to park a party gives up after 20,000 tries and then 20 guesses, which may use any decks. A new booking then gets `no_plan_found`. Once a rebooking has spent 2 million tries, a party of over 6 vehicles gets just 200, and no guesses.
- Holds that an earlier build stored, even several for one party, stay until their route's next rebooking. Their spare seats are on sale meanwhile, but if a waiting party on foot could have some, a new booking for them has the route rebooked first.
- Drivers count as passengers. A vehicle may travel with nobody, but a party can't be empty.
- Priority only orders the parties that are waiting, and never displaces one that's booked. So when sailings are canceled one after another, and not in one disruption, priority 0 from the first can take the last place ahead of priority 1000 from the second.
- A small party may go ahead of a larger one that doesn't fit, whatever their priorities.
- Of parties with the same priority, the one that booked first goes first.
- A party gets the earliest sailing with room that leaves strictly after the one it last lost, since that's the time that its people were given, and is at least 15 minutes away. If it loses that one too, it's reported as stranded from that one.
- A waiting party waits until it fits or is withdrawn. It's booked without being asked, and isn't moved again if an earlier sailing gains room.
- Changes between the same two ports take turns, so a booking waits while a cancellation there is rebooked. Saving a very large one also delays bookings between other ports, by under a second for 500 or 1,500 cars, about a second for 20,000 and about five for 100,000.
- A request that's waiting for its ports keeps one of its server's database connections, of which there are 16 unless SQL_POOL says otherwise. So if over a dozen wait for a disruption, bookings between other ports wait for it too, and get 503 if that takes over 30 seconds.
- Disruptions and previews take turns with each other, whatever their ports, and with other changes between any ports that they name. So a booking there waits for a preview too.
- A preview, like a refused request, may leave a gap in the ids of sailings and disruptions.
- A preview ignores an `idempotency-key`, so it's always worked out afresh, and the declaration may use the same key.
- In a disruption, each pair of ports has a rebooking of its own, with its own 2 million tries. The 15 minutes count from when that one starts, after any wait for its turn.
- Every agent can read a disruption's reason.
- Booking closes at the departure time, and opens again if the sailing is then delayed. A booking can be withdrawn at any time, and is kept as a record.
- A sailing may be canceled after its departure time, and everyone who was booked on it is then rebooked.
- A sailing that an earlier build delayed by over 24 hours keeps its time.
- A delayed sailing's new time is the one that counts everywhere. So if it's then canceled, its parties only get sailings that leave after that, and the stranded report shows that time.
- A delay offers the sailing's room to the waiting list before any new booking, since it may now be late enough for a party, or no longer be too near.
- If a held sailing is delayed past another that's in doubt for its holder, the hold moves to that one, which is now the earliest.
- A sailing that's delayed while someone pages through the timetable may be on two of their pages.
- A vessel can't have two sailings that leave at the same moment. Nothing else about its timetable is checked.
- Vessels can't be edited, a sailing can only be delayed, and neither a delay nor a cancellation can be undone. To change a sailing in any other way, declare a disruption that cancels it and has the new one as relief. Its parties only follow if the new one is later.
- Agents may infer totals about other agencies, from a sailing's room, whether it's held, and gaps in the ids. That includes the size of a party, though not whose it is.
- A path or a method that has no route gets 404 or 405, whoever calls and whatever its query. A `?` with nothing after it isn't a parameter.
- Dispatchers add vessels, agencies and accounts.
- Agencies and vessels have unique names, as do one vessel's decks.
