// The tables.
import server/db
import server/idempotency_sql

pub type Migrations {}

// At startup the server runs any of these that it hasn't run before. To change a table, add a step
// at the end, and never edit one that has run.
pub Migrations is db.Schema {
  steps = [
    db.app_id("291d0636f49138ee"),
    idempotency_sql.create_table,
    db.step(
      "create_account",
      """
        create table account (
          id bigserial primary key,
          name text not null,
          role text not null,
          token_hash bytea unique);
        insert into account (name, role) values ('admin', 'admin')
        """,
    ),
    db.step(
      "create_district",
      """
        create table district (name text primary key)
        """,
    ),
    db.step(
      "create_offer",
      """
        create table offer (
          id bigserial primary key,
          name text not null,
          districts text[] not null,
          exclusive_group text,
          starts_at timestamptz not null,
          ends_at timestamptz not null,
          terms jsonb not null,
          check (starts_at < ends_at and ends_at - starts_at <= interval '168 hours'));
        create index offer_by_start on offer (starts_at, id);
        create index offer_by_group on offer (exclusive_group)
        """,
    ),
    db.step(
      "create_orders_and_online_periods",
      """
        create table delivery_order (
          id bigserial primary key,
          rider_id bigint not null references account,
          reference text not null,
          district text not null references district,
          accepted_at timestamptz not null,
          ended_at timestamptz not null,
          outcome text not null,
          fare bigint not null check (fare >= 0),
          check (ended_at - accepted_at between interval '0 hours' and interval '24 hours'),
          unique (rider_id, reference));
        create index order_by_acceptance on delivery_order (rider_id, accepted_at, id);
        create table online_period (
          id bigserial primary key,
          rider_id bigint not null references account,
          district text not null references district,
          starts_at timestamptz not null,
          ends_at timestamptz not null,
          check (starts_at < ends_at and ends_at - starts_at <= interval '24 hours'));
        create index period_by_start on online_period (rider_id, starts_at, id)
        """,
    ),
    db.step(
      "create_payout",
      """
        alter table delivery_order add unique (rider_id, id);
        create table payout (
          id bigserial primary key,
          rider_id bigint not null references account,
          day date not null,
          amount bigint not null check (amount > 0),
          order_id bigint,
          offer_id bigint references offer on delete set null,
          foreign key (rider_id, order_id) references delivery_order (rider_id, id),
          check (order_id is null or offer_id is null));
        create index payout_by_day on payout (rider_id, day, id);
        create index payout_by_order on payout (rider_id, order_id);
        create index payout_by_offer on payout (offer_id)
        """,
    ),
    db.step(
      "store_no_token_for_the_first_admin",
      """
        update account set token_hash = null where id = 1;
        alter table account add check (id <> 1 or token_hash is null)
        """,
    ),

    // These two aren't unique, since rows that were saved before them may differ only in case.
    db.step(
      "index_offer_by_lower_group",
      """
        create index concurrently if not exists offer_by_lower_group
          on offer (lower(exclusive_group))
        """,
    ),
    db.step(
      "index_order_by_lower_reference",
      """
        create index concurrently if not exists order_by_lower_reference
          on delivery_order (rider_id, lower(reference))
        """,
    ),
    db.step(
      "index_guarantee_by_group",
      """
        create index concurrently if not exists guarantee_by_group
          on offer (exclusive_group) where terms ? 'guarantee'
        """,
    ),
    db.step(
      "add_payout_fares",
      """
        alter table payout
          add column fares boolean not null default false,
          add check (not fares or (order_id is null and offer_id is null))
        """,
    ),
    db.step(
      "add_payout_last_day",
      """
        alter table payout
          add column last_day date,
          add check (last_day - day between 0 and 15),
          add check (last_day is null or last_day = day or order_id is null)
        """,
    ),
  ]
}
