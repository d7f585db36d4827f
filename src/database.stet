// The tables, and the rules that the database itself keeps.
import server/db
import server/db_rules
import server/idempotency_sql

pub type Migrations {}

// At startup the server runs any of these that it hasn't run before. To change a table, add a step
// at the end, and never edit one that has run.
pub Migrations is db.Schema {
  steps = [
    db.app_id("180f5b748188f3be"),
    idempotency_sql.create_table,
    db.step(
      "create_account",
      """
        create table account (
          id bigserial primary key,
          name text not null,
          role text not null,
          token_hash bytea unique);
        insert into account (name, role) values ('admin', 'admin')
        """,
    ),
    db.step(
      "create_station",
      "create table station (id bigserial primary key, name text not null unique)",
    ),
    db.step(
      "create_catalog",
      """
        create table product (
          id bigserial primary key,
          name text not null unique,
          keeps_days integer not null check (keeps_days >= 1));
        create table package (
          id bigserial primary key,
          product_id bigint not null references product,
          size_g numeric(8, 2) not null check (size_g > 0),
          price_baht numeric(9, 2) not null check (price_baht >= 0),
          is_on_sale boolean not null default true);
        create index package_by_product on package (product_id, id)
        """,
    ),
    db.step(
      "create_container",
      """
        alter table product add unique (id, keeps_days);
        create table container (
          id bigserial primary key,
          product_id bigint not null,
          package_id bigint not null references package,
          station_id bigint not null references station,
          printed_expiry date not null,
          keeps_days integer not null,
          opened_on date,
          contents_g numeric(8, 2) not null,
          logged_g numeric(18, 2) not null,
          used_g numeric(8, 2) not null check (used_g >= 0),
          binned_g numeric(8, 2) not null check (binned_g >= 0),
          missing_g numeric(8, 2) not null check (missing_g >= 0),
          remaining_g numeric(8, 2) not null check (remaining_g >= 0),
          tare_g numeric(8, 2),
          is_discarded boolean not null,
          foreign key (product_id, keeps_days) references product (id, keeps_days) on update cascade,
          constraint contents_add_up
            check (contents_g = used_g + binned_g + missing_g + remaining_g));
        create index container_by_product on container (product_id, id)
        """,
    ),
    db_rules.on_update(
      "dates_are_never_reset",
      "container",
      """
        new.printed_expiry = old.printed_expiry
        and (old.opened_on is null or new.opened_on = old.opened_on)
        """,
    ),
    db.step(
      "create_timetable",
      """
        create table class (
          id bigserial primary key,
          title text not null,
          station_id bigint not null references station,
          day date not null,
          starts_at time not null);
        create index class_by_time on class (day, starts_at, id);
        create table need (
          class_id bigint not null references class on delete cascade,
          product_id bigint not null references product,
          grams numeric(8, 2) not null check (grams > 0),
          primary key (class_id, product_id))
        """,
    ),
    db.step(
      "create_entry",
      """
        create table entry (
          id bigserial primary key,
          container_id bigint not null references container on delete cascade,
          kind text not null,
          account_id bigint not null references account,
          at timestamptz not null default now(),
          class_id bigint references class,
          contents_g numeric(8, 2) not null,
          used_g numeric(8, 2) not null,
          wasted_g numeric(8, 2) not null,
          logged_g numeric(8, 2) not null,
          binned_g numeric(8, 2) not null,
          constraint use_names_its_class check (logged_g = 0 or class_id is not null));
        create index entry_by_container on entry (container_id, id);
        create index entry_by_class on entry (class_id)
        """,
    ),
    db_rules.on_update("entries_are_final", "entry", "false"),
    db_rules.always(
      "totals_match_entries",
      "container",
      """
        (contents_g, logged_g, binned_g, used_g, remaining_g) = (
          select sum(contents_g), sum(logged_g), sum(binned_g), sum(used_g),
            sum(contents_g - used_g - wasted_g)
          from entry where container_id = container.id)
        """,
    ),
    db.step(
      "add_poured_from",
      """
        alter table container add poured_from bigint references container;
        create index container_by_source on container (poured_from)
        """,
    ),
    db_rules.on_insert(
      "pots_keep_their_source_dates",
      "container",
      """
        new.poured_from is null or exists (
          select 1 from container source where source.id = new.poured_from
          and source.printed_expiry = new.printed_expiry and source.opened_on = new.opened_on
          and source.product_id = new.product_id)
        """,
    ),
    db.step(
      "add_corrections",
      """
        alter table entry add corrects bigint references entry;
        create index entry_by_corrected on entry (corrects)
        """,
    ),
    db.step(
      "create_term_break",
      """
        create table term_break (
          id bigserial primary key,
          first_day date not null,
          last_day date not null check (last_day >= first_day))
        """,
    ),
    db.step("add_spilled_on", "alter table entry add spilled_on date"),
    db.step("add_redating", "alter table entry add old_opened_on date, add new_opened_on date"),

    // Changing a jar's day changes all of its pots, however many pourings away, in one statement.
    db.step(
      "pots_follow_their_source_dates",
      """
        alter table container add unique (id, printed_expiry, opened_on);
        alter table container add constraint pots_share_their_source_dates
          foreign key (poured_from, printed_expiry, opened_on)
          references container (id, printed_expiry, opened_on) on update cascade
        """,
    ),
    db_rules.on_update(
      "only_a_correction_moves_a_date",
      "container",
      """
        new.printed_expiry = old.printed_expiry
        and (old.opened_on is null or new.opened_on = old.opened_on
          or (new.poured_from = old.poured_from and new.opened_on is not null)
          or (old.opened_on, new.opened_on) = (
            select old_opened_on, new_opened_on from entry
            where container_id = new.id and kind = 'redated' order by id desc limit 1))
        """,
    ),
    db_rules.drop("dates_are_never_reset"),
    db.step(
      "add_is_delivered",
      """
        alter table container add is_delivered boolean not null default false,
          add constraint pots_are_not_delivered check (not is_delivered or poured_from is null)
        """,
    ),

    // A `poured_in` entry names the `poured_out` that's the other half of its pouring.
    db.step(
      "add_poured_out_id",
      """
        alter table entry add poured_out_id bigint references entry;
        create unique index entry_by_poured_out on entry (poured_out_id)
          where poured_out_id is not null
        """,
    ),
  ]
}
