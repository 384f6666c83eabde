// The tables.
import server/db
import server/idempotency_sql

pub type Migrations {}

// At startup the server runs any of these that it hasn't run before. To change a table, add a step
// at the end, and never edit one that has run.
pub Migrations is db.Schema {
  steps = [
    db.app_id("291d0636f49138ee"),
    idempotency_sql.create_table,
    db.step(
      "create_account",
      """
        create table account (
          id bigserial primary key,
          name text not null,
          role text not null,
          token_hash bytea unique);
        insert into account (name, role) values ('admin', 'admin')
        """,
    ),
    db.step(
      "create_district",
      """
        create table district (name text primary key)
        """,
    ),
    db.step(
      "create_offer",
      """
        create table offer (
          id bigserial primary key,
          name text not null,
          districts text[] not null,
          exclusive_group text,
          starts_at timestamptz not null,
          ends_at timestamptz not null,
          terms jsonb not null,
          check (starts_at < ends_at and ends_at - starts_at <= interval '168 hours'));
        create index offer_by_start on offer (starts_at, id);
        create index offer_by_group on offer (exclusive_group)
        """,
    ),
  ]
}
