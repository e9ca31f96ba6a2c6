// The tables. Every statement in the program is checked against them.
import server/db

pub type Migrations {}

// At startup the server runs any of these that it hasn't run before. To change a table, add a step
// at the end, and never edit one that has run.
pub Migrations is db.Schema {
  steps = [
    db.app_id("aa63e2ef74854ae7"),
    db.step("create_app", "create table app (id bigserial primary key, name text not null unique)"),
    db.step(
      "create_account",
      """
        create table account (
          name text primary key,
          role text not null,
          token_hash bytea unique)
        """,
    ),
    db.step(
      "create_build",
      """
        create table build (
          id bigserial primary key,
          app_id bigint not null references app,
          name text not null,
          platforms text[] not null,
          function_count integer not null,
          call_count integer not null,
          uploaded_by text not null references account,
          uploaded_at timestamptz not null default now(),
          graph bytea not null,
          unique (app_id, name));
        create index build_by_app on build (app_id, id)
        """,
    ),
    db.step(
      "create_excuse",
      """
        create table excuse (
          id bigserial primary key,
          app_id bigint not null references app,
          steps text not null,
          slow text not null,
          platforms text[] not null check (cardinality(platforms) > 0),
          reason text not null,
          build text not null,
          excused_by text not null references account,
          excused_at timestamptz not null default now());
        create index excuse_by_app on excuse (app_id, id)
        """,
    ),
    db.step(
      "create_baseline",
      """
        create table baseline (
          app_id bigint primary key references app,
          build text not null,
          reason text not null,
          set_by text not null references account,
          set_at timestamptz not null default now(),
          foreign key (app_id, build) references build (app_id, name))
        """,
    ),
    db.step("add_build_locations", "alter table build add column locations bytea"),
  ]
}
