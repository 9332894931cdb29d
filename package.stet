stet 55 sha384:26ddffcae810c9e652173bd82c143449b901fbec22662ef3d37be99e9c436ea6b13803723d2f2c6d0cbd96cded67af8a

// All that this program may access. If its code needs more, stet check says what to add.
limits src/main.stet
  may listen on ($HOST or 127.0.0.1):($PORT or 8080)
  may connect to $DATABASE_URL

  // One file says which rows a statement can reach. Plain SQL can reach any.
  only src/access may use server/tables
  only src/capacity, src/rebooking, src/sales may use src/access.every_booking
  nobody may use db.unchecked

  // Only `NoFields` reads a request by hand, since no typed body may be left out.
  only src/common may use http.Request.any_sent

  // A stored hold may have ended, so routes have to ask src/sales what's held and what's on sale.
  only src/rebooking, src/sales may use src/access.holds_of, src/access.View.holds
  only src/rebooking, src/sales may use src/capacity.room_on

  // So no route can free room, or reorder the waiting list, and forget to offer that list the room.
  only src/timetable may use src/access.sailings_to_change
  only src/changes, src/timetable may use src/access.View.bookings_to_change
  only src/changes may use src/timetable.stet except src/timetable.running_sailing
  only src/changes, src/sales may use src/rebooking.rebook, src/rebooking.offer_room
