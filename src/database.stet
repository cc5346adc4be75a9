// The tables, and the rules that the database keeps.
import server/db
import server/idempotency_sql

pub type Migrations {}

// At startup the server runs any of these that it hasn't run before. To change a table, add a step
// at the end, and never edit one that has run.
pub Migrations is db.Schema {
  steps = [
    db.app_id("9f2da1f96d3789d0"),
    idempotency_sql.create_table,
    db.step(
      "create_account",
      """
        create table account (
          id bigserial primary key,
          name text not null,
          role text not null,
          token_hash bytea unique);
        insert into account (name, role) values ('admin', 'inspector')
        """,
    ),
    db.step(
      "create_meeting",
      "create table meeting (id bigserial primary key, name text not null)",
    ),
    db.step(
      "create_resolution",
      """
        create table resolution (
          meeting_id bigint not null references meeting,
          number bigint not null,
          title text not null,
          threshold text not null,
          primary key (meeting_id, number))
        """,
    ),
    db.step(
      "create_holding",
      """
        create table holding (
          id bigserial primary key,
          meeting_id bigint not null references meeting,
          broker_id bigint not null references account,
          entitlement bigint not null check (entitlement >= 0),
          unique (meeting_id, broker_id));
        create index holding_by_broker on holding (broker_id)
        """,
    ),
  ]
}
