// The rules that the database checks today, before any commit, whoever writes to it. The routes
// never mean to break one, and if they did, the transaction would be rolled back. The tables' own
// constraints are with the tables, in src/database.stet.
//
// Each is a step of the migrations there, so never edit one that has run. To change it, add another
// under a new name, drop the old one, and move that to the end of src/database.stet.
import server/db_rules

// ## No sailing is oversold

pub const passengers_within_certificate = db_rules.always(
  "passengers_within_certificate",
  "sailing",
  """
    (select coalesce(sum(passenger_count), 0) from booking
      where booking.sailing_id = sailing.id and booking.status = 'booked')
    <= (select max_passengers from vessel where vessel.id = sailing.vessel_id)
    """,
)

// It goes by the vehicle's copy of its booking's sailing. So it's checked once for a sailing, and
// not again for each party that moves.
pub const decks_within_limits_by_sailing = db_rules.always(
  "decks_within_limits_by_sailing",
  "sailing",
  """
    not exists (
      select 1 from vehicle join deck on deck.id = vehicle.deck_id
      where vehicle.sailing_id = sailing.id
      group by deck.id
      having deck.vessel_id <> sailing.vessel_id
        or max(vehicle.height_cm) > deck.max_height_cm
        or sum(vehicle.lane_cm) > deck.lane_cm
        or sum(vehicle.weight_kg) > deck.max_weight_kg)
    """,
)

pub const every_passenger_is_counted = db_rules.always(
  "every_passenger_is_counted",
  "booking",
  """
    passenger_count = cardinality(foot_passengers) + (
      select coalesce(sum(cardinality(passengers)), 0) from vehicle
      where vehicle.booking_id = booking.id)
    """,
)

// ## No party is split or lost

pub const party_is_whole = db_rules.always(
  "party_is_whole",
  "booking",
  """
    not exists (
      select 1 from vehicle where vehicle.booking_id = booking.id
        and (vehicle.deck_id is not null) <> (booking.status = 'booked'))
    """,
)

pub const waiting_exactly_when_canceled = db_rules.always(
  "waiting_exactly_when_canceled",
  "sailing",
  """
    not exists (
      select 1 from booking where booking.sailing_id = sailing.id
        and booking.status <> 'withdrawn'
        and (booking.status = 'waiting') <> sailing.is_canceled)
    """,
)

pub const moves_later_on_same_route = db_rules.on_update(
  "moves_later_on_same_route",
  "booking",
  """
    new.sailing_id = old.sailing_id or exists (
      select 1 from sailing lost, sailing given
      where lost.id = old.sailing_id and given.id = new.sailing_id and lost.is_canceled
        and given.origin = lost.origin and given.destination = lost.destination
        and given.departs_at > lost.departs_at)
    """,
)

// ## Holds
// A hold keeps the decks and its party's seats. People on foot may have the other seats.

pub const held_for_a_waiting_party = db_rules.always(
  "held_for_a_waiting_party",
  "hold",
  "exists (select 1 from booking where booking.id = hold.booking_id and status = 'waiting')",
)

// This isn't a unique index, since a party may still have several holds from an earlier build.
// Deleting those would put their room on sale before the waiting list was offered it.
pub const party_holds_one_sailing = db_rules.on_insert(
  "party_holds_one_sailing",
  "hold",
  "(select count(*) from hold where hold.booking_id = new.booking_id) <= 1",
)

pub const held_decks_are_not_sold = db_rules.on_insert(
  "held_decks_are_not_sold",
  "vehicle",
  """
    not exists (
      select 1 from booking join hold on hold.sailing_id = booking.sailing_id
      where booking.id = new.booking_id)
    """,
)

pub const held_seats_are_not_sold = db_rules.always(
  "held_seats_are_not_sold",
  "hold",
  """
    (select coalesce(sum(passenger_count), 0) from booking
      where booking.sailing_id = hold.sailing_id and booking.status = 'booked')
    + (select passenger_count from booking where booking.id = hold.booking_id)
    <= (select vessel.max_passengers from sailing join vessel on vessel.id = sailing.vessel_id
      where sailing.id = hold.sailing_id)
    """,
)

// ## Delays

// A canceled sailing keeps its time, since its waiting parties may take any that's later.
pub const sailing_only_runs_later = db_rules.on_update(
  "sailing_only_runs_later",
  "sailing",
  "new.departs_at = old.departs_at or (new.departs_at > old.departs_at and not old.is_canceled)",
)

pub const delay_is_at_most_a_day = db_rules.on_update(
  "delay_is_at_most_a_day",
  "sailing",
  "new.departs_at <= old.departs_at + interval '24 hours'",
)
