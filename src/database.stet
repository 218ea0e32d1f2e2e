// The tables, and the rules that Postgres checks whichever route writes to them.
import server/db
import server/db_rules
import server/idempotency_sql

pub type Migrations {}

// At startup the server runs any of these that it hasn't run before. To change a table, add a step
// at the end, and never edit one that has run.
pub Migrations is db.Schema {
  steps = [
    db.app_id("6474270d05e3dc94"),
    idempotency_sql.create_table,
    db.step(
      "create_member",
      """
        create table member (
          id bigserial primary key,
          name text not null unique,
          token_hash bytea unique)
        """,
    ),
    db.step(
      "create_segment",
      """
        create table segment (
          id bigserial primary key,
          name text not null unique,
          kind text not null);
        create table share (
          segment_id bigint not null references segment,
          member_id bigint not null references member,
          percent numeric(9, 6) not null check (percent > 0),
          primary key (segment_id, member_id));
        create index share_by_member on share (member_id, segment_id)
        """,
    ),
    db_rules.always(
      "shares_are_whole",
      "segment",
      """
        100 = (select sum(percent) from share where segment_id = segment.id)
        """,
    ),
    // Every call works out the owners' portions of earlier budget lines again, from these shares.
    db_rules.on_update("share_is_fixed", "share", "false"),
    db.step(
      "create_budget_line",
      """
        create table budget_line (
          id bigserial primary key,
          segment_id bigint not null references segment,
          description text not null,
          amount numeric(18, 2) not null check (amount >= 0),
          needed_on date not null,
          is_closed boolean not null default false,
          unique (segment_id, id))
        """,
    ),
  ]
}
