// The history of the database, as the steps that build it. src/rules.stet has the rules that are in
// force today.
import server/db
import server/db_rules
import server/idempotency_sql
import ./rules

// Each of the next three lists is all that some earlier build ran, so a test can upgrade from it.
pub const before_one_hold_per_party: List<db.Step> = [
  // Another app has another id, so neither starts on the other's database.
  db.app_id("8a28a2ab2e9adf58"),
  idempotency_sql.create_table,
  db.step(
    "create_account",
    """
      create table account (
        id bigserial primary key,
        name text not null,
        role text not null check (role in ('agent', 'dispatcher')),
        token_hash bytea unique);
      insert into account (name, role) values ('admin', 'dispatcher')
      """,
  ),
  db.step(
    "create_agency",
    """
      create table agency (id bigserial primary key, name text not null unique);
      alter table account
        add agency_id bigint references agency,
        add constraint only_agents_have_agencies check ((role = 'agent') = (agency_id is not null))
      """,
  ),
  db.step(
    "create_vessel",
    """
      create table vessel (
        id bigserial primary key,
        name text not null unique,
        max_passengers bigint not null check (max_passengers >= 0));
      create table deck (
        id bigserial primary key,
        vessel_id bigint not null references vessel,
        name text not null,
        max_height_cm bigint not null check (max_height_cm > 0),
        max_weight_kg bigint not null check (max_weight_kg > 0),
        lane_cm bigint not null check (lane_cm > 0),
        unique (vessel_id, name))
      """,
  ),
  db.step(
    "create_sailing",
    """
      create table sailing (
        id bigserial primary key,
        vessel_id bigint not null references vessel,
        origin text not null,
        destination text not null check (destination <> origin),
        departs_at timestamptz not null,
        is_canceled boolean not null default false);
      create unique index sailing_by_vessel on sailing (vessel_id, departs_at)
        where not is_canceled;
      create index sailing_by_route on sailing (origin, destination, departs_at, id);
      create index sailing_by_time on sailing (departs_at, id)
      """,
  ),
  // Only the booking is given a sailing, so a party can't be split. While it's waiting, that's
  // the canceled sailing that it was last on. `first_sailing_id` is the one that its agent chose.
  db.step(
    "create_booking",
    """
      create table booking (
        id bigserial primary key,
        agency_id bigint not null references agency,
        first_sailing_id bigint not null references sailing,
        sailing_id bigint not null references sailing,
        status text not null default 'booked' check (status in ('booked', 'waiting', 'withdrawn')),
        priority bigint not null default 0,
        foot_passengers text[] not null,
        passenger_count bigint not null);
      create index booking_by_agency on booking (agency_id, id);
      create index booking_by_sailing on booking (sailing_id, id);
      create table vehicle (
        id bigserial primary key,
        booking_id bigint not null references booking,
        length_cm bigint not null check (length_cm > 0),
        height_cm bigint not null check (height_cm > 0),
        weight_kg bigint not null check (weight_kg > 0),
        lane_cm bigint not null check (lane_cm >= length_cm),
        passengers text[] not null,
        deck_id bigint references deck);
      create index vehicle_by_booking on vehicle (booking_id)
      """,
  ),
  rules.passengers_within_certificate,
  dropped_decks_within_limits,
  rules.every_passenger_is_counted,
  rules.party_is_whole,
  rules.waiting_exactly_when_canceled,
  rules.moves_later_on_same_route,
  db.step(
    "index_waiting_list",
    "create index booking_waiting on booking (sailing_id) where status = 'waiting'",
  ),

  // A waiting party may fit on the sailing, but the search for a way to park it gave up.
  db.step(
    "create_hold",
    """
      create table hold (
        sailing_id bigint primary key references sailing,
        booking_id bigint not null references booking);
      create index hold_by_booking on hold (booking_id)
      """,
  ),
  rules.held_for_a_waiting_party,
  dropped_held_room_is_not_sold,

  // The admin signs in by a setting alone, so changing that ends all of their access.
  db.step(
    "admin_has_no_stored_token",
    """
      update account set token_hash = null where id = 1;
      alter table account
        add constraint admin_has_no_stored_token check (id <> 1 or token_hash is null)
      """,
  ),
]

pub const before_delays: List<db.Step> = before_one_hold_per_party + [
  rules.party_holds_one_sailing,
  db_rules.drop("held_room_is_not_sold"),
  rules.held_decks_are_not_sold,
  rules.held_seats_are_not_sold,

  // What a disruption did at the time. A party that it left waiting was given no sailing.
  db.step(
    "create_disruption",
    """
      create table disruption (
        id bigserial primary key,
        reason text not null,
        canceled_ids bigint[] not null);
      create table disrupted_party (
        disruption_id bigint not null references disruption,
        booking_id bigint not null references booking,
        lost_sailing_id bigint not null references sailing,
        given_sailing_id bigint references sailing,
        passengers bigint not null,
        vehicles bigint not null,
        primary key (disruption_id, booking_id))
      """,
  ),

  // A party that was already waiting, and that a relief sailing took, lost none of its sailings.
  db.step(
    "add_relief",
    """
      alter table disruption add relief_ids bigint[] not null default array[]::bigint[];
      alter table disrupted_party alter lost_sailing_id drop not null
      """,
  ),
]

pub const before_vehicle_sailing: List<db.Step> = before_delays + [
  // It's null until the sailing is delayed, so rows that an earlier build adds need no filling.
  db.step("add_first_departs_at", "alter table sailing add first_departs_at timestamptz"),
  rules.sailing_only_runs_later,
]

pub type Migrations {}

// At startup the server runs any of these that it hasn't run before. To change a table, add a step
// at the end, and never edit one that has run.
pub Migrations is db.Schema {
  steps = before_vehicle_sailing + [
    // The database copies each booking's sailing to its vehicles, and keeps the two the same.
    db.step(
      "index_booking_on_sailing",
      "create unique index concurrently if not exists booking_on_sailing on booking (sailing_id, id)",
    ),
    db.step("drop_booking_by_sailing", "drop index concurrently if exists booking_by_sailing"),
    db.step(
      "add_vehicle_sailing",
      """
        alter table vehicle add sailing_id bigint,
          add constraint vehicle_sails_with_its_party foreign key (sailing_id, booking_id)
            references booking (sailing_id, id) match full on update cascade not valid;
        create function copy_sailing_id() returns trigger language plpgsql as $$
          begin
            new.sailing_id := (select sailing_id from booking where id = new.booking_id);
            return new;
          end $$;
        create trigger copy_sailing_id before insert or update on vehicle
          for each row when (new.sailing_id is null) execute function copy_sailing_id()
        """,
    ),
    db.step(
      "index_vehicle_by_sailing",
      "create index concurrently if not exists vehicle_by_sailing on vehicle (sailing_id, booking_id)",
    ),
    db.step(
      "fill_vehicle_sailing",
      """
        update vehicle set sailing_id = (select sailing_id from booking where id = vehicle.booking_id)
        where id = any(array(
          select id from vehicle where sailing_id is null order by sailing_id, booking_id limit 1000))
        """,
    ).repeat_until_done(),
    db.step(
      "validate_vehicle_sailing",
      "alter table vehicle validate constraint vehicle_sails_with_its_party",
    ),
    rules.decks_within_limits_by_sailing,
    db_rules.drop("decks_within_limits"),

    // Without this, the decks' rule reads every vehicle ever booked whenever a deck is added.
    db.step(
      "index_vehicle_by_deck",
      "create index concurrently if not exists vehicle_by_deck on vehicle (deck_id, sailing_id)",
    ),
    rules.delay_is_at_most_a_day,
  ]
}

// ## Rules that are no longer in force
// They have shipped, so the steps still add each one, and then drop it.

// `rules.decks_within_limits_by_sailing` replaced this.
const dropped_decks_within_limits = db_rules.always(
  "decks_within_limits",
  "sailing",
  """
    not exists (
      select 1 from booking
        join vehicle on vehicle.booking_id = booking.id
        join deck on deck.id = vehicle.deck_id
      where booking.sailing_id = sailing.id
      group by deck.id
      having deck.vessel_id <> sailing.vessel_id
        or max(vehicle.height_cm) > deck.max_height_cm
        or sum(vehicle.lane_cm) > deck.lane_cm
        or sum(vehicle.weight_kg) > deck.max_weight_kg)
    """,
)

// `rules.held_decks_are_not_sold` and `rules.held_seats_are_not_sold` replaced this.
const dropped_held_room_is_not_sold = db_rules.on_insert(
  "held_room_is_not_sold",
  "booking",
  "not exists (select 1 from hold where hold.sailing_id = new.sailing_id)",
)
