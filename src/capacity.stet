// Adds up what every agency has booked on a sailing. Only totals leave this module.
import server/db { Tx }
import server/row
import ./access
import ./stowage { DeckRoom, Room }

// What's left on the sailing, with its lowest deck first. Some of it may be held, so
// src/sales.stet says what's on sale.
pub fn room_on(edit tx: Tx, sailing_id: Int, vessel_id: Int) -> Room {
  aboard = access.every_booking().where("sailing_id = {sailing_id} and status = 'booked'")
  passengers = row.required(tx.one<Size>("""
    select max_passengers - (select coalesce(sum(passenger_count), 0)::bigint from {aboard})
    from {access.vessels()} where id = {vessel_id}
    """))

  // Only the vehicles that are aboard have a deck.
  decks = tx.all<DeckRoom>("""
    select deck.id, deck.max_height_cm as height_cm,
      deck.lane_cm - coalesce(sum(vehicle.lane_cm), 0)::bigint as lane_cm,
      deck.max_weight_kg - coalesce(sum(vehicle.weight_kg), 0)::bigint as weight_kg
    from {access.decks()} left join {access.vehicles_in(access.every_booking())}
      on vehicle.deck_id = deck.id and vehicle.sailing_id = {sailing_id}
    where deck.vessel_id = {vessel_id}
    group by deck.id, deck.max_height_cm, deck.lane_cm, deck.max_weight_kg
    order by deck.max_height_cm, deck.id
    """)

  Room { passengers, decks }
}
