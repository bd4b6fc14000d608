// The tables.
import server/db
import server/idempotency_sql

pub type Migrations {}

// At startup the server runs any of these that it hasn't run before. To change a table, add a step
// at the end, and never edit one that has run.
pub Migrations is db.Schema {
  steps = [
    db.app_id("8a4e7dd16bede5de"),
    idempotency_sql.create_table,
    db.step(
      "create_account",
      """
        create table account (
          id bigserial primary key,
          name text not null,
          role text not null check (role in ('reviewer', 'engineer', 'admin')),
          token_hash bytea unique)
        """,
    ),
    db.step(
      "create_catalog",
      """
        create table catalog_lock (id integer primary key check (id = 1));
        insert into catalog_lock values (1);
        create table operation (
          name text collate "C" primary key,
          moves_money boolean not null,
          work_ms bigint not null check (work_ms >= 0));
        create table operation_call (
          caller text collate "C" not null references operation on delete cascade,
          step integer not null,
          place integer not null,
          callee text collate "C" not null references operation deferrable initially deferred,
          timeout_ms bigint not null check (timeout_ms >= 1),
          attempts integer not null check (attempts >= 1),
          backoff_ms bigint not null check (backoff_ms >= 0),
          key text not null check (key in ('forward', 'new', 'drop')),
          primary key (caller, step, place));
        create index operation_call_by_callee on operation_call (callee)
        """,
    ),
    // The reference is deferred, since an operation is replaced by deleting its row and adding
    // another. An older build would save changes that break limits, so it mustn't start.
    db.step(
      "create_limits",
      """
        create table operation_limit (
          operation text collate "C" not null references operation deferrable initially deferred,
          kind text not null check (kind in ('max_runs', 'max_wait_ms', 'max_busy_ms')),
          allowed bigint not null check (allowed between 1 and 1000000000000),
          primary key (operation, kind))
        """,
    ).block_rollback(),
  ]
}
