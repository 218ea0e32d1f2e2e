// The tables, and the rules that Postgres checks whichever route writes to them.
import server/db
import server/idempotency_sql

pub type Migrations {}

// At startup the server runs any of these that it hasn't run before. To change a table, add a step
// at the end, and never edit one that has run.
pub Migrations is db.Schema {
  steps = [
    db.app_id("6474270d05e3dc94"),
    idempotency_sql.create_table,
    db.step(
      "create_member",
      """
        create table member (
          id bigserial primary key,
          name text not null unique,
          token_hash bytea unique)
        """,
    ),
  ]
}
