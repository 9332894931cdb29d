# Notes

## Open questions about the spec
- **Is a deck's weight limit for each vehicle or for all of them?** It's taken as the total, since the spec speaks of overselling weight.
- **May a party with a high priority take a place that someone already has?** No. Priority only orders the parties that are waiting. So when several sailings are canceled one after another, each is rebooked into the room that the ones before it left.
- **May a small party go ahead of a larger one that doesn't fit?** Yes, whatever their priorities, so that one coach can't hold up everyone behind it.
- **May a sailing be canceled after its departure time?** Yes, since a delayed sailing often is. The service doesn't know which vessels have left, so it trusts the dispatcher.
- **Who adds vessels, agencies and accounts?** Dispatchers, as the spec names no other staff.

## Rules that must always hold
1. A sailing is never oversold on lane space, weight or passengers, even when two agents grab the last spot at once.
2. No vehicle gets a deck that's too low for it.
3. My party is never split or lost. All of us and our vehicles are on one sailing that's running, or all of us are on the waiting list.
4. After a cancellation, nobody with a lower priority gets a place that my party could have had, and nor does a new booking.
5. We're only ever moved to a later sailing between the same ports.
6. No other agency sees or changes our bookings, and only dispatchers set priorities, and schedule or cancel sailings.
