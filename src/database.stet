// The tables, and the rules that the database itself keeps.
import server/db
import server/idempotency_sql

pub type Migrations {}

// At startup the server runs any of these that it hasn't run before. To change a table, add a step
// at the end, and never edit one that has run.
pub Migrations is db.Schema {
  steps = [
    db.app_id("180f5b748188f3be"),
    idempotency_sql.create_table,
    db.step(
      "create_account",
      """
        create table account (
          id bigserial primary key,
          name text not null,
          role text not null,
          token_hash bytea unique);
        insert into account (name, role) values ('admin', 'admin')
        """,
    ),
    db.step(
      "create_station",
      "create table station (id bigserial primary key, name text not null unique)",
    ),
    db.step(
      "create_catalog",
      """
        create table product (
          id bigserial primary key,
          name text not null unique,
          keeps_days integer not null check (keeps_days >= 1));
        create table package (
          id bigserial primary key,
          product_id bigint not null references product,
          size_g numeric(8, 2) not null check (size_g > 0),
          price_baht numeric(9, 2) not null check (price_baht >= 0),
          is_on_sale boolean not null default true);
        create index package_by_product on package (product_id, id)
        """,
    ),
  ]
}
