# Notes

## Open questions about the spec
- **Is a deck's weight limit for each vehicle or for all of them?** It's taken as the total, since the spec speaks of overselling weight.
- **May a party with a high priority take a place that someone already has?** No. Priority only orders the parties that are waiting. So when several sailings are canceled one after another, each is rebooked into the room that the ones before it left.
- **May a small party go ahead of a larger one that doesn't fit?** Yes, whatever their priorities, so that one coach can't hold up everyone behind it.
- **What should happen if nobody can tell whether a party fits?** Parking is bin packing, so for a large party that would only just fit, the search may give up. If no other sailing takes that party, the sailing is held for it, and may leave with room unsold. If a later one does, the party goes there and nothing is held. That's the one way in which a party with a lower priority can leave sooner in room that the other could have used. Holding it anyway would strand people for nobody's good.
- **May a sailing be canceled after its departure time?** Yes, since a delayed sailing often is. The service doesn't know which vessels have left, so it trusts the dispatcher.
- **How much may an agent infer about other agencies?** Only totals. Anyone signed in sees a sailing's room and whether it's held, so an agent who keeps looking can work out a new party's size, though not whose it is. Gaps in the ids of bookings and vehicles count other agencies' too.
- **Who adds vessels, agencies and accounts?** Dispatchers, as the spec names no other staff.

## Rules that must always hold
1. A sailing is never oversold on lane space, weight or passengers, even when two agents grab the last spot at once.
2. No vehicle gets a deck that's too low for it.
3. My party is never split or lost. All of us and our vehicles are on one sailing that's running, or all of us are on the waiting list.
4. After a cancellation, nobody with a lower priority gets a place that my party could have had, and nor does a new booking. (The open question about the search says what happens when a fit can't be settled.)
5. We're only ever moved to a later sailing between the same ports.
6. No other agency sees or changes our bookings, and only dispatchers set priorities, and schedule or cancel sailings.
7. We're never left waiting while a sailing that we could take has room for us on sale.

## Other rules
- Each vehicle takes 50 cm of lane space beyond its length. A deck's lanes count as one, so a vehicle isn't fitted to a particular lane.
- A party's tallest vehicle is parked first, and each gets the lowest deck that leaves room for the rest, unless the search gives up on finding that. It keeps that deck, even if moving it would make room for another party.
- The search for a way to park a party gives up after 20,000 tries and then 20 guesses, which may use any decks. A new booking then gets `no_plan_found`. Once a rebooking has spent 2 million tries, a party of over 6 vehicles gets just 200, and no guesses.
- A held sailing takes no new booking, even on foot, and no waiting party that ranks below the one that holds it. The hold ends when that party is rebooked or withdrawn, or when a change to the room settles whether it fits.
- Drivers count as passengers. A vehicle may travel with nobody, but a party can't be empty.
- Of parties with the same priority, the one that booked first goes first.
- A party gets the earliest sailing with room that leaves after the one it last lost, and hasn't left yet. If it loses that one too, it's reported as stranded from that one.
- A waiting party waits until it fits or is withdrawn. It's booked without being asked, and isn't moved again if an earlier sailing gains room.
- Changes between the same two ports take turns, so a booking waits while a cancellation there is rebooked.
- Booking closes at the departure time. A booking can be withdrawn at any time, and is kept as a record.
- A vessel can't have two sailings that leave at the same moment. Nothing else about its timetable is checked.
- Vessels and sailings can't be edited, and a cancellation can't be undone. To change a sailing, schedule the new one and then cancel the old. Its parties only follow if the new one is later.
- Agencies and vessels have unique names, as do one vessel's decks.
