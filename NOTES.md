# Notes

## Open questions about the spec
None.

## Rules that must always hold
1. A sailing is never oversold on lane space, weight or passengers, even when two agents grab the last spot at once.
2. No vehicle gets a deck that's too low for it.
3. My party is never split or lost. All of us and our vehicles are on one sailing that's running, or all of us are on the waiting list.
4. After a cancellation or a disruption, whichever of its sailings my party was on, nobody with a lower priority and no new booking gets a place that we could have had.
5. We're only ever moved to a later sailing between the same ports, and never without 15 minutes' notice.
6. No other agency sees or changes our bookings, and only dispatchers set priorities, schedule, delay or cancel sailings, and declare or preview disruptions.
7. We're never left waiting while a sailing that we could take has room for us on sale.
8. No party ever keeps more than one sailing from other people.
9. While a sailing is held for my party, nobody behind us and no new booking takes its deck space or the seats that we need. Nobody on foot is refused or left waiting for the sake of its other seats.
10. A disruption happens whole or not at all. Nobody sees half of one, or books into the middle of one.
11. A preview changes nothing, and if nothing else changes, declaring the disruption gives just the counts that the preview did.
12. A delay never costs my party its place, or moves our vehicles to another deck.
13. A sailing never leaves earlier than we were last told.
14. A write with a field or parameter that the service doesn't understand changes nothing.

In rules 4 and 7, a sailing that leaves in under 15 minutes isn't one that a waiting party could take. They have one exception, for a party whose fit can't be settled, which README.md gives under Holds.

## Other rules
### Parking
- A deck's weight limit is for all of its vehicles together.
- Each vehicle takes 50 cm of lane space beyond its length. A deck's lanes count as one, so a vehicle isn't fitted to a particular lane.
- A party's tallest vehicle is parked first, and each gets the lowest deck that leaves room for the rest, unless the search gives up on finding that.
- Booked vehicles don't change decks. So a van can be refused because a car has the last place on the high deck, though the low deck has since been freed.
- The search for a way to park a party gives up after 20,000 tries and then 20 guesses, which may use any decks. Once a rebooking has spent 2 million tries, a party of over 6 vehicles gets just 200, and no guesses.

### Bookings and the waiting list
- Drivers count as passengers. A vehicle may travel with nobody, but a party can't be empty.
- Booking closes at the departure time, and opens again if the sailing is then delayed. A booking can be withdrawn at any time, and is kept as a record.
- Priority only orders the parties that are waiting, and never displaces one that's booked. So when sailings are canceled one after another, and not in one disruption, priority 0 from the first can take the last place ahead of priority 1000 from the second.
- Of parties with the same priority, the one that booked first goes first. A small party may go ahead of a larger one that doesn't fit, whatever their priorities.
- A party's new sailing has to leave strictly after the one that it last lost, since that's the time that its people were given. If it loses the new one too, it's reported as stranded from that one.
- A waiting party waits until it fits or is withdrawn. It's booked without being asked, and isn't moved again if an earlier sailing gains room.
- Holds that an earlier build stored, even several for one party, stay until the next rebooking between their ports. Their spare seats are on sale meanwhile, but if a waiting party on foot could have some, a new booking for them sets off that rebooking first.

### The fleet and the timetable
- Agencies and vessels have unique names, as do one vessel's decks.
- A vessel can't have two sailings that leave at the same moment. Nothing else about its timetable is checked.
- Vessels can't be edited, a sailing can only be delayed, and neither a delay nor a cancellation can be undone. To change a sailing in any other way, declare a disruption that cancels it and has the new one as relief. Its parties only follow if the new one is later.
- A sailing may be canceled after its departure time, and everyone who was booked on it is then rebooked.
- A sailing that's delayed while someone pages through the timetable may be on two of their pages.

### Disruptions
- In a disruption, each pair of ports has a rebooking of its own, with its own 2 million tries. The 15 minutes count from when that one starts, after any wait for its lock.
- Every agent can read a disruption's reason.
- A preview, like a refused request, may leave a gap in the ids of sailings and disruptions.
- A preview ignores an `idempotency-key`, so it's always worked out afresh, and the declaration may use the same key.

### Requests
- Changes between the same two ports run one at a time, so a booking waits while a cancellation there is rebooked. Saving a very large one also delays bookings between other ports, by under a second for 500 or 1,500 cars, about a second for 20,000 and about five for 100,000.
- Disruptions and previews run one at a time, whatever their ports, and lock every pair of ports that they name. So a booking there waits for a preview too.
- A request that's waiting for its ports keeps one of its server's database connections, of which there are 16 unless SQL_POOL says otherwise. So if over a dozen wait for a disruption, bookings between other ports wait for it too, and get 503 if that takes over 30 seconds.
- A path or a method that has no route gets 404 or 405, whoever calls and whatever its query. A `?` with nothing after it isn't a parameter.
