// Containers as they're stored and shown.
import error
import json { Json }
import sql { Row }
import server/db { Tx }
import server/http { SignedIn }
import server/row
import server/row_ids { Id }
import ./access { Containers }
import ./amounts { Grams, Weight }
import ./container { Container, Discard, History, Refusal }
import ./days { Day }
import ./expiry { is_within_limits }
import ./ledger { Reason }
import ./plan { Stock }
import ./usage

// What a container holds, where that came from, and where it is. A pot has its first jar's package.
pub data Labels is Row {
  product_id: Int,
  package_id: Int,
  poured_from: Int? = none,
  station_id: Int,
  is_delivered: Bool = false,
}

pub data Shelved is Row { id: Id<Containers>, labels: Labels, container: Container }

// Reads a container in order to change it. Others who want to change it wait their turn.
pub fn lock(edit tx: Tx, caller: SignedIn<Text>, id: Int) -> Shelved {
  error.found(tx.find_for_update<Shelved>(access.containers_for(caller), id))
}

// Reads both containers of a pouring, though the second may not exist. They're locked in the order
// of their numbers, so that two people who pour opposite ways don't wait for each other.
pub fn lock_both(
  edit tx: Tx,
  caller: SignedIn<Text>,
  id: Int,
  other_id: Int,
) -> (Shelved, Shelved?) {
  locked = tx.all<Shelved>("""
    select * from {access.containers_for(caller)} where id in ({id}, {other_id})
    order by id for no key update
    """)
  first = error.found(locked.first_where(each => each.id.value == id))
  (first, locked.first_where(each => each.id.value == other_id))
}

// The jar that a pot came from, however many pourings away. A jar is its own.
pub fn jar_of(edit tx: Tx, id: Int) -> Int {
  row.required(tx.one<Int>("""
    with recursive line (id, source_id) as (
      select id, poured_from from {access.containers()} where id = {id}
      union all
      select container.id, poured_from from {access.containers()}
      join line on container.id = source_id)
    select id from line where source_id is null
    """))
}

// This adds up all of the container's uses, so a route that needs less of its past reads just that.
pub fn history_of(edit tx: Tx, shelved: Shelved) -> History {
  id = shelved.id.value
  latest = ledger.latest_weighing(edit tx, id)
  History {
    latest,
    unweighed_g: usage.unweighed_g(ledger.uses_of(edit tx, id), latest),
    discard: discard_of(edit tx, shelved),
  }
}

pub fn discard_of(edit tx: Tx, shelved: Shelved) -> Discard? {
  if shelved.container.is_discarded { ledger.discard_of(edit tx, shelved.id.value) } else { none }
}

// Every container that has some of the product left, even if it has expired.
pub fn stock_of(edit tx: Tx, product_id: Int) -> List<Stock> {
  tx.all<Stock>("""
    select * from {access.containers()} where product_id = {product_id} and remaining_g > 0
    order by id
    """)
}

// Names for the arrays below, in the order of the columns that they fill.
const names: Sql = """
  product, package, source, station, delivered, printed, keeps, opened, contents, logged, used,
  binned, missing, remaining, tare, discarded
  """

// Adds sealed jars, or a pot that was just filled, each with the entry that starts its history.
// They're numbered in this order, which is the one that plans open a delivery in. They're saved
// together, since a transaction that adds them one by one keeps conflicting with a class's logging.
// Each array is in a subquery, or else Postgres would plan the statement afresh for every single
// jar.
pub fn add_all(
  edit tx: Tx,
  caller: SignedIn<Text>,
  new: [(Labels, Container)],
  reason: Reason,
) -> List<Shelved> {
  (labels, containers) = (new.map(each => each.0), new.map(each => each.1))
  added = tx.execute_all<Shelved>("""
    insert into {access.containers_for(caller)} (
      product_id, package_id, poured_from, station_id, is_delivered, printed_expiry, keeps_days,
      opened_on, contents_g, logged_g, used_g, binned_g, missing_g, remaining_g, tare_g, is_discarded)
    select {names} from unnest(
      (select {labels.map(each => each.product_id)}::bigint[]),
      (select {labels.map(each => each.package_id)}::bigint[]),
      (select {labels.map(each => each.poured_from)}::bigint[]),
      (select {labels.map(each => each.station_id)}::bigint[]),
      (select {labels.map(each => each.is_delivered)}::boolean[]),
      (select {containers.map(each => each.life.printed_expiry)}::date[]),
      (select {containers.map(each => each.life.keeps_days)}::bigint[]),
      (select {containers.map(each => each.life.opened_on)}::date[]),
      (select {containers.map(each => each.contents_g)}::numeric[]),
      (select {containers.map(each => each.logged_g)}::numeric[]),
      (select {containers.map(each => each.used_g)}::numeric[]),
      (select {containers.map(each => each.binned_g)}::numeric[]),
      (select {containers.map(each => each.missing_g)}::numeric[]),
      (select {containers.map(each => each.remaining_g)}::numeric[]),
      (select {containers.map(each => each.tare_g)}::numeric[]),
      (select {containers.map(each => each.is_discarded)}::boolean[]))
      with ordinality as new ({names}, position)
    order by position
    returning *
    """)
  contents = added.map(each => (each.id.value, each.container.contents_g))
  ledger.add_first(edit tx, caller, reason, contents)
  added.sorted_by(each => each.id.value)
}

pub fn add(
  edit tx: Tx,
  caller: SignedIn<Text>,
  labels: Labels,
  container: Container,
  reason: Reason,
) -> Shelved {
  add_all(edit tx, caller, [(labels, container)], reason)[0]
}

pub data Logged is Json { entry_id: Int, container: ContainerView }

// Saves a container that has changed, with the entry that says why. `discard_moved_g` is what a use
// or a correction returned, which is 0 unless the container has been thrown away.
pub fn record(
  edit tx: Tx,
  caller: SignedIn<Text>,
  before: Shelved,
  container: Container,
  reason: Reason,
  discard_moved_g: Grams = 0,
) -> Logged {
  after = Shelved { ..before, container }
  tx.save(access.containers_for(caller), before, after)
  change = ledger.change_between(before.container, container)
  entry_id = ledger.add(edit tx, caller, before.id.value, reason, change, discard_moved_g)
  Logged { entry_id, container: after.view(days.today()) }
}

pub fn refused(refusal: Refusal) -> error.Error {
  match refusal {
    :sealed => error.conflict("the container has to be opened first", code: "sealed")
    :already_open => error.conflict("the container has been opened", code: "already_open")
    :not_yet_open => error.conflict("the container was opened after that day", code: "not_yet_open")
    :handled_earlier => error.conflict("the jar was in use before that day", code: "not_yet_open")
    :expired => error.conflict("the container had expired by that day", code: "expired")
    :not_enough => error.conflict("the container doesn't hold that much", code: "not_enough")
    :discarded => error.conflict("the container has been thrown away", code: "discarded")
    :tare_unknown => error.conflict("the empty container's weight is needed", code: "tare_unknown")
    :too_light => error.conflict("the container can't weigh that little", code: "too_light")
    :too_heavy => error.conflict("the container can't weigh that much", code: "too_heavy")
    :does_not_fit => error.conflict("the container can't account for that", code: "does_not_fit")
    :other_jar => error.conflict("that pot is another jar's, so fill a new one", code: "other_jar")
  }
}

pub type Status = sealed | open | expired | empty | discarded

fn status_of(container: Container, today: Day) -> Status {
  if container.is_discarded { return :discarded }
  if container.remaining_g == 0 { return :empty }
  if not container.life.is_good_on(today) { return :expired }
  if container.life.is_open() { :open } else { :sealed }
}

pub data ContainerView {
  id: Id<Containers>,
  product_id: Int,
  package_id: Int,
  poured_from: Int?,
  station_id: Int,
  is_delivered: Bool,
  status: Status,
  printed_expiry: Day,
  opened_on: Day?,
  use_by: Day,
  contents_g: Grams,
  used_g: Grams,
  wasted_g: Grams,
  remaining_g: Grams,
  tare_g: Weight?,
}

pub ContainerView is Json { writes_null = true }

pub fn Shelved.view(self, today: Day) -> ContainerView {
  claim result.contents_g == result.used_g + result.wasted_g + result.remaining_g
  claim result.use_by == @container.life.use_by()

  // An expired container is never shown as fit to use, and a good one never as expired.
  claim (result.status is :sealed | :open)
    == (@container.remaining_g > 0 and is_within_limits(@container.life, today))

  ContainerView {
    id: @id,
    product_id: @labels.product_id,
    package_id: @labels.package_id,
    poured_from: @labels.poured_from,
    station_id: @labels.station_id,
    is_delivered: @labels.is_delivered,
    status: status_of(@container, today),
    printed_expiry: @container.life.printed_expiry,
    opened_on: @container.life.opened_on,
    use_by: @container.life.use_by(),
    contents_g: @container.contents_g,
    used_g: @container.used_g,
    wasted_g: @container.wasted_g(),
    remaining_g: @container.remaining_g,
    tare_g: @container.tare_g,
  }
}
