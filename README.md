# Before the Jar Goes Off

An HTTP service for a vocational center's beauty courses. It tracks opened creams, tints and gels
across training stations, sends each class to jars that are already open, predicts what will spoil
over a term break, and tells the purchaser which size or mix of packages costs least once spoilage
is counted.

## Running it
It needs Postgres 14 or later, and makes its own tables. Build it with `stet build`, and then:

    export ADMIN_TOKEN=$(openssl rand -hex 16)
    kit/bin/with-database tmp/main &

That starts a development database. For a real one, set `DATABASE_URL` and run the program itself.
It listens on `HOST` and `PORT`, which are 127.0.0.1 and 8080 unless you set them.

    api() { path=$1; shift; curl -s "127.0.0.1:8080$path" -H "Authorization: Bearer $ADMIN_TOKEN" "$@"; echo; }
    day() { TZ=Asia/Bangkok date -d "$1 days" +%F; }

    api /stations --json '{"name": "Facials"}'
    api /products --json '{"name": "Massage cream", "keeps_days": 30}'
    api /products/1/packages --json '{"size_g": 500, "price_baht": 600}'
    api /products/1/packages --json '{"size_g": 100, "price_baht": 200}'
    api /containers --json '{"package_id": 1, "station_id": 1, "printed_expiry": "'$(day 400)'"}'
    api /classes --json '{"title": "Massage", "station_id": 1, "day": "'$(day 0)'",
      "starts_at": "09:00", "needs": [{"product_id": 1, "grams": 60}]}'
    api /classes/1/plan                     # open jar 1, since no jar is open
    api /containers/1/open -X POST
    api /containers/1/uses --json '{"class_id": 1, "grams": 60}'
    api /containers/1/weighings --json '{"gross_g": 475, "tare_g": 40}'  # 5 g are missing
    api /breaks --json '{"first_day": "'$(day 7)'", "last_day": "'$(day 60)'"}'
    api /breaks/1/forecast                  # 435 g will spoil, worth 522 baht
    api "/products/1/sizes?from=$(day 0)&to=$(day 60)"                   # buy the 100 g jar
    api "/order?to=$(day 60)"               # nothing, since jar 1 covers the class
    api /containers/1/decant --json '{"grams": 50, "tare_g": 20}'        # fills pot 2
    api /containers/1/decant --json '{"grams": 40, "into": 2}'           # tops it up to 90 g

## Routes
Everyone sends a bearer token. The admin may do all that the other roles may, and "staff" is anyone
but a trainee. Amounts are grams and baht, to two places. Days are YYYY-MM-DD, in Thai time.

| Route | Who | Input (`?` is optional) |
|-|-|-|
| `GET`, `POST /accounts` | admin | `name`, `role`: trainee, instructor, purchaser or admin |
| `POST`, `DELETE /accounts/:id/token` | admin | Issues a token in place of the last, or revokes it |
| `POST /stations` | instructor | `name` |
| `POST /products`, `PUT /products/:id` | purchaser | `name`, `keeps_days` after opening |
| `POST /products/:id/packages` | purchaser | `size_g`, `price_baht` |
| `PATCH /packages/:id` | purchaser | `is_on_sale` |
| `POST /containers` | staff | `package_id`, `station_id`, `printed_expiry` |
| `POST /deliveries` | staff | `station_id`, and `lines` of `package_id`, `jars` and `printed_expiry` |
| `DELETE /containers/:id` | staff | Takes a sealed jar off the record |
| `PATCH /containers/:id` | all | `station_id` |
| `POST /containers/:id/open` | all | `on?`, if it was opened before today |
| `PUT /containers/:id/opening` | instructor | The day `on` which the jar was really opened |
| `POST /containers/:id/uses` | all | `class_id`, `grams` |
| `POST /containers/:id/spills` | all | `grams`, and `on?` if it was spilled before today |
| `POST /containers/:id/decant` | all | `grams`, and a new pot's `station_id?` and `tare_g?`, or the pot to top up, `into?` |
| `POST /containers/:id/weighings` | instructor | `gross_g`, `tare_g?`. Weighing a sealed jar finds its tare |
| `POST /containers/:id/discard` | instructor | Takes no amount: all that's left becomes waste |
| `POST /entries/:id/corrections` | its author, instructor | The `grams` that a use, a spill or a pouring should have been |
| `POST /classes`, `PUT`, `DELETE /classes/:id` | instructor | `title`, `station_id`, `day`, `starts_at`, and up to 100 `needs` of `product_id` and `grams` for the whole class |
| `POST /breaks`, `DELETE /breaks/:id` | instructor | `first_day`, `last_day` |
| `GET /classes/:id/plan` | all | Which containers to use, and what's short |
| `GET /breaks/:id/forecast` | all | What spoils before and over the break, and what runs short |
| `GET /products/:id/sizes` | staff | Query: `from`, `to`, `basis?`: used (the default) or planned |
| `GET /order` | staff | Query: `to`, `product_id?` |
| `GET /containers` | all | Query: `product_id?`, `station_id?`, `in_stock?` |
| `GET /classes` | all | Query: `from?`, `to?` |
| `GET /stations`, `/products`, `/products/:id/packages`, `/containers/:id`, `/containers/:id/entries`, `/breaks` | all | |

A list has up to 200 `items`, or `limit`. If it has a `next`, pass that as `after`. A write that's
sent again with the same `Idempotency-Key` header is done once. A refusal has an `error`, and often
a `code` such as `expired`, or the `field` at fault. `/healthz` needs no token.

An opening, a use, a spill, a pouring, a weighing, a discard and a correction get 400, and change
nothing, for a name that they don't take in the body, or for any name but `on` in the query.

An opening and a spill take `on` in the JSON body or the query, and are today's if there's none. A
future day, two different days, or a body that's neither empty nor a JSON object gets 400. A spill
from before the opening gets `not_yet_open`. A spill's entry shows its day as `spilled_on`. One
without that is older, and goes by the day that it was logged.
A weighing and a discard are always today's, and any other `on` gets 400.

## Topping up a pot
Pour with `into`, the pot's number, as in the last line of the example above. The grams leave the
source's contents and join the pot's contents and remainder, and the reply is 201 with the pot. The
source gets a `poured_out` entry, and the pot a `poured_in`. The pot may be empty. It keeps its
number, station, tare, dates, use and waste, and its latest weighing still counts.

**The source has to be the pot's own jar, or another pot from that jar,** however many pourings
away. A pot has its jar's dates and follows their corrections, and it can't do that for two jars.
So when you start another jar, fill a new pot.

| If `into` is | The reply is |
|-|-|
| No container, the source itself, or sent with `station_id` or `tare_g` | 400 |
| A jar | 409 `not_a_pot` |
| A pot of another product | 409 `other_product` |
| A pot that has been thrown away | 409 `discarded` |
| A pot from another jar, even if it's empty or has the same dates | 409 `other_jar` |

The source is refused as in any pouring, and a top-up can't be backdated.

## Correcting a pouring
Send the `grams` that it should have been, even 0, to `POST /entries/:id/corrections`. Name either
the source's `poured_out` entry or the pot's `poured_in`, which `GET /containers/:id/entries` lists.
It may have filled a new pot or topped one up. The difference moves between the two containers'
contents, each gets a `corrected` entry, and the reply has the named entry's container.

- Each one's remainder moves too, unless it has been weighed since the pouring. Then the remainder
  stays, and missing product and use are worked out again, as in a weighing.
- Where a container has been thrown away, what the discard binned stands in for its remainder.
- It gets `does_not_fit`, and changes neither, if a total would fall below zero, or a latest
  weighing would then have been `too_heavy`.
- No date changes. A pot stays on the books, and the pouring still holds back an opening.

**A pouring that was entered before this was possible gets `not_correctable`,** since older builds
didn't record which two entries belong together.

## Ordering, and taking in a delivery
An order says what to buy for the classes from today through `to`. Stock in hand goes first, as in a
forecast, and the rest is covered by the cheapest mix of packages on sale. New jars are opened one at
a time, and their printed dates are taken to be far off. A tie in cost goes to fewer grams, and then
to fewer jars. The reply has the total `cost_baht`, and the `products` that run short, by id:

| Field | What it is |
|-|-|
| `product_id`, `cost_baht` | The product, and what its jars cost |
| `short_g` | What the stock in hand can't cover |
| `lines` | `package_id`, `jars` and `open_on`, in the order of opening |
| `buy` | For the supplier: `package_id`, `size_g`, `jars` and `cost_baht`, by package |
| `spoiled_g`, `left_g` | What the new jars will hold on the day after `to`, that's no good or still good |
| `problem` | Null, or why none is ordered: `none_on_sale`, or `too_large` if it's over 100 kg short |

**Enter the delivery from `lines`, in their order, and not from `buy`.** Its jars are numbered in
that order, and show `is_delivered`. Plans and forecasts open them after all other usable sealed
jars, lowest number first, whatever their size, station or printed date. Once it's open, such a jar
is like any other, and anyone may open one out of turn. A delivery has 1 to 1,000 jars, so enter a
larger order in parts. If any jar is refused, none is made.

**Enter a short-dated jar singly,** by `POST /containers`, so that it goes first. In a delivery it
waits its turn, and may expire before that comes.

A term's order takes a fraction of a second. The hardest product is 100 kg short, and has tiny
sizes, or odd ones at the same price per gram. That takes 400 MB, and about a second for four sizes
or 15 s for 200. A request gets 504 after 30 s, so ask for such products singly, by `product_id`.

## Correcting the day of an opening
The jar and every pot that came from it take the new day together, even those that are empty or
thrown away. Amounts and printed dates stay. The jar gets a `redated` entry, with the instructor's
`account_id`, `old_opened_on` and `new_opened_on`. Sending the day that it has changes nothing.

A pot gets `is_a_pot`, and a jar that was never opened gets `sealed`. A future day gets 400, and one
after the printed date gets `expired`. The day may always move earlier, and use that then falls
after the last good day stays on the books. Moving it later gets `not_yet_open` if it would fall
after any use, spill, pouring, weighing or discard of the jar or its pots. A use goes by its class's
day and a spill by its own. What's corrected to 0 still counts, but a sealed jar's weighing doesn't.

## Use and spills that are logged after a weighing
A use is *already weighed* if its class's day is earlier than the day of the container's latest
weighing. A sealed jar's weighing only finds its tare, and doesn't count. Logging or correcting such
a use leaves the remainder alone. It turns missing product into use, as far as any is missing, and
beyond that the scale is believed and the log is kept. Logging it gets `not_enough` only if the
container's logged use would then exceed its contents. Raising any use that a weighing has seen has
the same limit, and gets `does_not_fit`.

A spill is already weighed if its own day is earlier than that weighing's. It leaves the remainder
alone, and counts, and is corrected, as if it had been logged just before the weighing. It gets
`not_enough` only if the spills before that weighing would then come to more than it found to be
gone.

**When a class or a spill shares its day with the latest weighing,** nobody can tell which came
first. A use or a spill that's logged after that weighing comes off the remainder. If it really came
first, its grams count twice until the next weighing, once as logged and once as missing, or get
`not_enough` if less than that is left. So on the day of a class or a spill, log first and then
weigh.

**Log use on the container that it really came from.** A pot takes use from before its pouring was
entered, since that may have been entered late. If the class really used the source, and that has
been weighed since, the grams count as both the pot's use and the source's waste.

## Use that's logged after a discard
If the class's day is no later than the discard's, a use comes to the same, or gets the same
refusal, as if it had been logged just before the discard. The container stays `discarded`, with
nothing left. A later day's class, a jar that was thrown away sealed, and any spill get `discarded`.

## What's proved
These hold for every input that gets an answer. A panic gets 500, and is only ruled out in a
container's own arithmetic, as below.

No proof sees the SQL or the JSON. Each starts from the rows that were read, and takes it that
they're the right ones, with no container twice. "Recorded" means that a change is handed over to
be saved. Reading the right rows, locking them and saving the change are only tested.

**Containers**
- A container's last day is the earlier of its printed date and its limit after opening. After
  that it's never shown as open or sealed. No new use is accepted for a later day, though one that's
  already logged can still be corrected.
- A new pot has its source's dates. Decanting moves neither date later, and makes and loses nothing.
- A top-up moves just its grams from the source's contents and remainder to the pot's, and both
  halves are recorded once. It's only accepted if the two have the same dates, are still good, and
  were found to come from one jar. Finding that jar is only tested.
- A pouring's correction that succeeds is recorded once for each container. The named entry comes to
  what was sent, and what one container's contents gain, the other's lose. No date or logged use
  changes, and nor does a remainder that has been weighed since. Finding the other entry, and that a
  refusal changes neither container, are only tested.
- Correcting a top-up to an amount that could have been poured comes to the same as having typed
  that, if all that happened in between is that the pot was weighed or thrown away. It's refused
  just when that weighing would have been.
- Contents equal use, waste and remainder exactly, after every kind of change.
- No amount makes a container's own arithmetic panic, unless its log comes to billions of tonnes, or
  what its discard binned is read wrongly.
- A container accepts a change exactly when its dates, amounts and history allow. A route's other
  refusals, such as for a role or a class that hasn't met, are only tested.
- A right weighing that gives its tare undoes a wrong one, if nothing has happened in between.
- Raising a use is the same as logging the extra grams, if the container hasn't been weighed since
  the use was logged, and would still take use for that day.
- A correction of a use or a spill can be taken back if nothing has happened since, unless that
  would raise the logged use past the contents, or a spill past what the scale found to be gone.
- Such a correction comes to the same whether it's made before or after a discard, and correcting
  a spill never takes away what was used since the latest weighing.
- A use of an open container comes to the same, or gets the same refusal, just before a discard or
  just after, if its class is no later than the discard.
- On every route, logging or correcting a use or a spill from a day before the latest weighing never
  changes what's left.
- Logging such a use turns missing product into use, as far as any is missing.
- If such a spill could have been logged just before the weighing, logging it late gives the same
  totals, even with a use in between. It's refused just when that weighing would then have been.
- A use, a spill or a correction of either that succeeds is recorded once, for the amount that was
  sent. If a day was read from a spill's request, it's recorded for that day.
- Every recorded change starts from the container as the same transaction read it under a lock, and
  follows a check of the query's names. What that check refuses is only tested.

**The day of an opening**
- Of the changes that routes record, only a jar's correction moves that day, and it's recorded with
  the old day and the new. It changes no amount or printed date.
- The day may always move earlier. It moves later exactly when it passes neither the printed date
  nor the first day on which the jar or its pots were handled. Finding that day is only tested.

**The plan that's sent**
- It has no new jar when the usable open ones hold enough, and is short only by what the shelf can't
  cover.
- No container is picked when it has expired, or twice, or for more than it holds.

The planner behind it only picks an open or a sealed container once those of its kind that go before
it are emptied. NOTES.md gives that order. Which sealed jars it picks, and how much from each, is
the same whatever the class's station.

**The forecast**
- Each class follows its plan, from what the one before it left of that product. What goes from the
  shelf is just what the classes need, less the shortage, and no date is reset.
- It lists exactly the containers that are then left and expire by the end of the break, once each,
  as spoiling before or over it. Each is valued at its share of its package's price, and the totals
  add up.
- It lists each product that runs short, and none does unless a class took all that was good.

**Package sizes**
- If a weighing reduced a container's use, its entries' shares add up to that use exactly. Which
  entry gets how much is only tested.
- A replay spoils each jar when its limit after opening ends, and its jars add up to what was used,
  spoiled and left.
- For every run of classes, the jars that are open and good during it hold what it needs. No way of
  opening fewer jars of that size does that.
- Each size is shown with its own replay's jars, cost, spoilage and remainder, and the one that's
  named costs no more than any other that was replayed.

**The mix in an order,** given what each class is short of
- Opened one at a time, and each used until it's empty or past its limit, its jars cover every class.
- No other run of packages on sale does that for less, or for the same with fewer grams, or with the
  same grams in fewer jars.
- Its jars hold exactly what's short, spoiled and left. How the last two divide is only tested.

Each class's shortage is worked out as in a forecast. The rest of an order is only tested: that the
mix is given those shortages, the reply's days and costs, and that plans open delivered jars as the
mix assumes.

## What's checked as it runs
Postgres checks at each commit that contents add up, that a container's totals match its history,
and that a pot has its source's printed date and day of opening. It lets no printed date change, and
a jar's day of opening only as its latest `redated` entry says. It lets no pot be `is_delivered`.
The server checks that a replay's or an order's days are in order, and that none is past its end.

## What's only tested
- The SQL: loading the right containers, classes and packages, putting classes in order of time,
  adding up what was used, what's still needed and what an entry comes to, and saving a change.
- Finding a container's latest weighing and a class's or a spill's day, against drawn weeks of late
  logs and corrections. The server's clock and the database's have to agree on the day.
- Finding the first day on which a jar or its pots were handled, against drawn histories.
- Reading `on` from a request, by trying each kind of query with each kind of body, and refusing
  other names, by sending each route the others' names in both places.
- Finding a discard's day and what it binned, and what was used since a weighing. A model draws
  wrong logs, readings and pourings.
- That an opening, its correction, a weighing, a discard and both halves of a pouring into a new pot
  are saved.
- That a top-up is refused for a jar or another product's pot, and for an `into` that gets 400.
- That the routes hand the proved functions the rest of what they need, such as a forecast's and a
  replay's rows, a reading, or which entry is being corrected, and that they let a valid request in.
- That a delivered order leaves no class short, that no other delivery does so for less, and that
  its jars open and spoil as it says. Drawn shelves and classes are run through the real plans, with
  a day's classes asking in every order.
- Turning a mix into the reply's lines, totals and `problem`, and that a delivery is saved whole and
  in order.
- Roles, retries, and many people logging, correcting, pouring, topping up, weighing, discarding or
  delivering at once.
- The order in which a reply lists containers, and how sizes that cost the same are ranked.

NOTES.md has the open questions, and the smaller rules.
