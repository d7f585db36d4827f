// Each container's history. The database holds a container's totals to the sums of its entries.
import json { Json }
import sql { Row, Rows, Statement }
import server/db { Tx }
import server/http { SignedIn }
import server/row
import ./access { Entries }
import ./amounts { Grams, Weight }
import ./container { Container, Discard, Weighing }
import ./days { Day }
import ./usage { Use }

pub type Kind =
  | received
  | opened
  | used
  | spilled
  | discarded
  | poured_out
  | poured_in
  | weighed
  | corrected
  | redated

pub Kind is Json, Row

// What an entry adds to its container's totals. The remainder follows from these.
pub data Change is Json, Row {
  contents_g: Grams = 0,
  used_g: Grams = 0,
  wasted_g: Grams = 0,
  logged_g: Grams = 0,
  binned_g: Grams = 0,  // the part of the waste that was spilled or thrown away
}

pub fn change_between(before: Container, after: Container) -> Change {
  claim after.remaining_g - before.remaining_g
    == result.contents_g - result.used_g - result.wasted_g

  Change {
    contents_g: after.contents_g - before.contents_g,
    used_g: after.used_g - before.used_g,
    wasted_g: after.wasted_g() - before.wasted_g(),
    logged_g: after.logged_g - before.logged_g,
    binned_g: after.binned_g - before.binned_g,
  }
}

fn Change.plus_binned(self, grams: Grams) -> Change {
  Change { ..self, wasted_g: @wasted_g + grams, binned_g: @binned_g + grams }
}

// Why a container changed. A use or its correction names the class, and a spill or its correction,
// the day. `entry_id` is the entry that's corrected.
pub type Reason =
  | received
  | opened
  | redated(from: Day, to: Day)
  | used(class_id: Int)
  | use_corrected(entry_id: Int, class_id: Int)
  | spilled(on: Day)
  | spill_corrected(entry_id: Int, on: Day)
  | poured_out
  | poured_in(poured_out_id: Int)  // the source's entry for the same pouring
  | pouring_corrected(entry_id: Int)
  | weighed
  | discarded

// A reason as the table has it.
data Columns {
  kind: Kind,
  class_id: Int? = none,
  spilled_on: Day? = none,
  corrects: Int? = none,
  poured_out_id: Int? = none,
  old_opened_on: Day? = none,
  new_opened_on: Day? = none,
}

fn Reason.columns(self) -> Columns {
  match self {
    :received => Columns { kind: :received }
    :opened => Columns { kind: :opened }
    :redated(from, to) => Columns { kind: :redated, old_opened_on: from, new_opened_on: to }
    :used(class_id) => Columns { kind: :used, class_id }
    :use_corrected(corrects, class_id) => Columns { kind: :corrected, corrects, class_id }
    :spilled(spilled_on) => Columns { kind: :spilled, spilled_on }
    :spill_corrected(corrects, spilled_on) => Columns { kind: :corrected, corrects, spilled_on }
    :poured_out => Columns { kind: :poured_out }
    :poured_in(poured_out_id) => Columns { kind: :poured_in, poured_out_id }
    :pouring_corrected(corrects) => Columns { kind: :corrected, corrects }
    :weighed => Columns { kind: :weighed }
    :discarded => Columns { kind: :discarded }
  }
}

pub data Entry is Row {
  id: Int,
  container_id: Int,
  kind: Kind,
  account_id: Int,
  at: Moment,
  class_id: Int?,
  spilled_on: Day?,
  corrects: Int?,
  old_opened_on: Day?,
  new_opened_on: Day?,
  change: Change,
}

pub Entry is Json

// A spill that an older build recorded has no day of its own, and goes by when it was logged.
pub fn Entry.day_of_spill(self) -> Day { @spilled_on else days.day_at(@at) }

// Returns the entry's id. A late use or a correction may also change what the container's discard
// binned, by `discard_moved_g`. That part of `change` is a second entry, which corrects the
// discard.
pub fn add(
  edit tx: Tx,
  caller: SignedIn<Text>,
  container_id: Int,
  reason: Reason,
  change: Change,
  discard_moved_g: Grams = 0,
) -> Int {
  own = (container_id, change.plus_binned(-discard_moved_g))
  id = row.required(tx.execute_one<Int>(insertion(caller, reason.columns(), [own])))
  if discard_moved_g != 0 {
    knock_on = Columns { kind: :corrected, corrects: discard_entry(edit tx, container_id).id }
    tx.execute(insertion(caller, knock_on, [
      (container_id, Change {}.plus_binned(discard_moved_g)),
    ]))
  }

  id
}

// Starts the history of new containers, given as their ids and contents.
pub fn add_first(edit tx: Tx, caller: SignedIn<Text>, reason: Reason, new: [(Int, Weight)]) {
  changes = new.map(((container_id, contents_g)) => (container_id, Change { contents_g }))
  tx.execute(insertion(caller, reason.columns(), changes))
}

// Adds an entry for each container and its change, and returns their ids. Each array is in a
// subquery, or else Postgres would plan the statement afresh for every single entry.
fn insertion<R: Row>(
  caller: SignedIn<Text>,
  reason: Columns,
  changes: [(Int, Change)],
) -> Statement<R> {
  """
    insert into {access.entries_for(caller)} (
      account_id, kind, class_id, spilled_on, corrects, poured_out_id, old_opened_on, new_opened_on,
      container_id, contents_g, used_g, wasted_g, logged_g, binned_g)
    select
      {access.account_id(caller)}, {reason.kind}, {reason.class_id}, {reason.spilled_on}::date,
      {reason.corrects}, {reason.poured_out_id}, {reason.old_opened_on}::date,
      {reason.new_opened_on}::date, *
    from unnest(
      (select {changes.map(each => each.0)}::bigint[]),
      (select {changes.map(each => each.1.contents_g)}::numeric[]),
      (select {changes.map(each => each.1.used_g)}::numeric[]),
      (select {changes.map(each => each.1.wasted_g)}::numeric[]),
      (select {changes.map(each => each.1.logged_g)}::numeric[]),
      (select {changes.map(each => each.1.binned_g)}::numeric[]))
    returning id
    """
}

pub fn find(edit tx: Tx, id: Int) -> Entry? { tx.find<Entry>(access.entries(), id) }

pub fn names_class(edit tx: Tx, class_id: Int) -> Bool {
  tx.one<Int>("select id from {access.entries()} where class_id = {class_id} limit 1") is not none
}

fn discard_entry(edit tx: Tx, container_id: Int) -> Entry {
  row.required(tx.one<Entry>("""
    select * from {access.entries()} where container_id = {container_id} and kind = {Kind.discarded}
    """))
}

// The container has to have been thrown away.
pub fn discard_of(edit tx: Tx, container_id: Int) -> Discard {
  entry = discard_entry(edit tx, container_id)
  Discard { day: days.day_at(entry.at), grams: amount_of(edit tx, entry) }
}

// The other container's entry for the same pouring. Older builds didn't record which that is.
pub fn other_half(edit tx: Tx, entry: Entry) -> Entry? {
  tx.one<Entry>("""
    select * from {access.entries()}
    where poured_out_id = {entry.id}
      or id = (select own.poured_out_id from {access.entries()} own where own.id = {entry.id})
    """)
}

// What a use, a spill, a discard or half of a pouring comes to, after any corrections. What was
// poured out is below zero.
pub fn amount_of(edit tx: Tx, entry: Entry) -> Grams {
  row.required(tx.one<Grams>("""
    select coalesce(sum(logged_g + binned_g + contents_g), 0) from {access.entries()}
    where id = {entry.id} or corrects = {entry.id}
    """))
}

// All of a container's uses, in the order that they were logged.
pub fn uses_of(edit tx: Tx, container_id: Int) -> List<Use> {
  tx.all<Use>("""
    select coalesce(entry.corrects, entry.id) as entry_id, class.day, sum(entry.logged_g) as grams
    from {access.entries()} join {access.classes()} on class.id = entry.class_id
    where entry.container_id = {container_id}
    group by entry_id, class.day order by entry_id
    """)
}

data Stamp is Row { id: Int, at: Moment }

// A container's entries since it was opened, or as a pot, filled. Pouring opens a jar too.
fn since_opening(container_id: Int) -> Rows<Entries> {
  history = access.entries().where("container_id = {container_id}")
  history.where("""
    id >= (
      select min(id) from {history}
      where kind in ({Kind.opened}, {Kind.poured_out}, {Kind.poured_in}))
    """)
}

// A sealed jar's weighing only finds its tare, so it doesn't count. An entry's time is when its
// transaction began, so the last of two that raced may have the earlier time.
pub fn latest_weighing(edit tx: Tx, container_id: Int) -> Weighing? {
  latest = try tx.one<Stamp>("""
    select id, max(at) over () as at from {since_opening(container_id)}
    where kind = {Kind.weighed} order by id desc limit 1
    """)
  Weighing { entry_id: latest.id, day: days.day_at(latest.at) }
}

// The earliest of the entries that have a day of their own, and of those that go by their time.
data Earliest is Row { day: Day?, at: Moment? }

// The first day on which a jar or any of its pots was used, spilled, poured from, weighed or thrown
// away, since the jar was opened. A use or a spill counts even if it has been corrected to nothing.
pub fn first_handled(edit tx: Tx, jar_id: Int) -> Day? {
  earliest = row.required(tx.one<Earliest>("""
    with recursive family (id) as (
      select {jar_id}::bigint
      union all
      select container.id from {access.containers()} join family on poured_from = family.id)
    select min(coalesce(class.day, spilled_on)) as day,
      min(at) filter (where class.day is null and spilled_on is null) as at
    from family join {access.entries()} on container_id = family.id
    left join {access.classes()} on class.id = class_id
    where entry.id >= (select min(id) from {since_opening(jar_id)})
      and kind in ({Kind.used}, {Kind.spilled}, {Kind.poured_out}, {Kind.weighed}, {Kind.discarded})
    """))
  [earliest.day, earliest.at.map(at => days.day_at(at))].filter_map(day => day).min()
}
