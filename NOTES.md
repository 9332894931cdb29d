# Notes

## Open questions about the spec
- **Is a deck's weight limit for each vehicle or for all of them?** It's taken as the total, since the spec speaks of overselling weight.
- **May a party with a high priority take a place that someone already has?** No. Priority only orders the parties that are waiting. So when several sailings are canceled one after another, each is rebooked into the room that the ones before it left, and priority 0 from the first can take the last place ahead of priority 1000 from the second.
- **May a small party go ahead of a larger one that doesn't fit?** Yes, whatever their priorities, so that one coach can't hold up everyone behind it.
- **What should happen if nobody can tell whether a party fits?** Parking is bin packing, so the search may give up on a large party, usually one that only just fits or only just misses. If a later sailing takes that party, it goes there, and a lower priority may leave sooner in room that it could have used. If none does, every sailing that's in doubt is held for it.
- **Should one party be able to close a whole route?** Today it can. A held sailing takes nobody else, even on foot, so if one vessel runs them all, they may all leave empty. A dispatcher can't lift a hold, except by withdrawing the party or scheduling a sailing that takes it. The alternatives are to hold only the first such sailing, or none, and either would weaken rule 4.
- **Is "later" measured from the sailing that a party booked, or the one that it last lost?** The one that it last lost. So a party that's moved from 10:00 to 18:00, and loses that too, waits even if a 12:00 has since been added, and is reported as stranded from the 18:00. Nor does a party move to another vessel that leaves at the very same time.
- **May a sailing be canceled after its departure time?** Yes, since a delayed sailing often is. The service doesn't know which vessels have left, so it trusts the dispatcher. Canceling last week's sailing by mistake would rebook everyone who traveled on it, and can't be undone.
- **How much may an agent infer about other agencies?** Only totals. Anyone signed in sees a sailing's room and whether it's held, so an agent who keeps looking can work out a new party's size, though not whose it is. Gaps in the ids of bookings and vehicles count other agencies' too.
- **May vehicles that are already booked be moved between decks?** No. So a van can be refused because a car has the last place on the high deck, though the low deck has since been freed.
- **Who adds vessels, agencies and accounts?** Dispatchers, as the spec names no other staff.

## Rules that must always hold
1. A sailing is never oversold on lane space, weight or passengers, even when two agents grab the last spot at once.
2. No vehicle gets a deck that's too low for it.
3. My party is never split or lost. All of us and our vehicles are on one sailing that's running, or all of us are on the waiting list.
4. After a cancellation, nobody with a lower priority gets a place that my party could have had, and nor does a new booking. (The open questions about the search say what happens when a fit can't be settled.)
5. We're only ever moved to a later sailing between the same ports.
6. No other agency sees or changes our bookings, and only dispatchers set priorities, and schedule or cancel sailings.
7. We're never left waiting while a sailing that we could take has room for us on sale.

## Other rules
- Each vehicle takes 50 cm of lane space beyond its length. A deck's lanes count as one, so a vehicle isn't fitted to a particular lane.
- A party's tallest vehicle is parked first, and each gets the lowest deck that leaves room for the rest, unless the search gives up on finding that.
- The search for a way to park a party gives up after 20,000 tries and then 20 guesses, which may use any decks. A new booking then gets `no_plan_found`. Once a rebooking has spent 2 million tries, a party of over 6 vehicles gets just 200, and no guesses.
- A held sailing takes no new booking, even on foot, and no waiting party that ranks below the one that holds it. The hold ends when that party is rebooked or withdrawn, or when a change to the room settles whether it fits.
- Drivers count as passengers. A vehicle may travel with nobody, but a party can't be empty.
- Of parties with the same priority, the one that booked first goes first.
- A party gets the earliest sailing with room that leaves after the one it last lost, and hasn't left yet. If it loses that one too, it's reported as stranded from that one.
- A waiting party waits until it fits or is withdrawn. It's booked without being asked, and isn't moved again if an earlier sailing gains room.
- Changes between the same two ports take turns, so a booking waits while a cancellation there is rebooked. Saving a very large one also delays vehicle bookings between other ports, by under a second for 500 cars and several seconds for 1,500.
- Booking closes at the departure time. A booking can be withdrawn at any time, and is kept as a record.
- A vessel can't have two sailings that leave at the same moment. Nothing else about its timetable is checked.
- Vessels and sailings can't be edited, and a cancellation can't be undone. To change a sailing, schedule the new one and then cancel the old. Its parties only follow if the new one is later.
- Agencies and vessels have unique names, as do one vessel's decks.
