// The tables, and the rules that the database keeps whichever route writes to it.
import server/db
import server/db_rules
import server/idempotency_sql

pub type Migrations {}

// At startup the server runs any of these that it hasn't run before. To change a table, add a step
// at the end, and never edit one that has run.
pub Migrations is db.Schema {
  steps = [
    // Another app has another id, so neither starts on the other's database.
    db.app_id("abe411f26dc88476"),
    idempotency_sql.create_table,
    db.step(
      "create_account",
      """
        create table account (
          id bigserial primary key,
          name text not null,
          role text not null,
          token_hash bytea unique);
        insert into account (name, role) values ('admin', 'manager')
        """,
    ),
    db.step(
      "create_scheme",
      """
        create table scheme (
          id bigserial primary key,
          name text not null unique,
          threshold numeric(18, 2) not null);
        create table stage (
          id bigserial primary key,
          scheme_id bigint not null references scheme,
          name text not null,
          fixed_fee numeric(18, 2) not null check (fixed_fee >= 0),
          hourly_rate numeric(18, 2) not null check (hourly_rate > 0));
        create index on stage (scheme_id)
        """,
    ),
    db_rules.always(
      "threshold_covers_fixed_fees",
      "scheme",
      "threshold >= (select coalesce(sum(fixed_fee), 0) from stage where scheme_id = scheme.id)",
    ),
    db.step(
      "create_case",
      """
        create table legal_case (
          id bigserial primary key,
          reference text not null unique,
          client text not null,
          scheme_id bigint not null references scheme)
        """,
    ),
  ]
}
