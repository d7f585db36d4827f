# Before the Jar Goes Off

This is an HTTP service for the beauty courses at a Thai vocational center, where creams, tints and
gels keep for only a limited time once they're opened. Trainees log what they use, and instructors
weigh containers and enter the timetable. The service sends each class to jars that are already
open, predicts what will spoil over a term break, and tells the purchaser which packages cost least
once spoilage is counted.

A *container* is a jar that was bought, or a pot that was poured from one. It expires at the earlier
of its printed date and its limit after opening, and pouring resets neither. Its contents always
equal its use, waste and remainder, and each change to them is an *entry* in its history.

## Running it
You need Stet and Postgres 14 or later, and the example also uses bash, OpenSSL, GNU date and curl
7.82 or later. This builds the service, starts it on a new, empty database, and waits until it's up:

    stet build
    export ADMIN_TOKEN=$(openssl rand -hex 16)
    DATA=$(mktemp -d) kit/bin/with-database tmp/main 2> server.log &
    curl -s --retry 60 --retry-delay 1 --retry-connrefused 127.0.0.1:8080/healthz; echo

Leave out `DATA` for a development database that lasts from run to run. For a real one, set
`DATABASE_URL` and run the program itself, which makes its own tables. It listens on `HOST` and
`PORT`, which are 127.0.0.1 and 8080 unless you set them.

The example counts on that empty database, where ids start from 1. It enters a cream, a jar and a
class, follows the class's plan, and asks what will spoil and what to buy.

    api() { curl -s -H "Authorization: Bearer $ADMIN_TOKEN" "127.0.0.1:8080$1" "${@:2}"; echo; }
    day() { TZ=Asia/Bangkok date -d "$1 days" +%F; }

    api /stations --json '{"name": "Facials"}'
    api /products --json '{"name": "Massage cream", "keeps_days": 30}'
    api /products/1/packages --json '{"size_g": 500, "price_baht": 600}'
    api /products/1/packages --json '{"size_g": 100, "price_baht": 200}'
    api /containers --json '{"package_id": 1, "station_id": 1, "printed_expiry": "'$(day 400)'"}'
    api /classes --json '{"title": "Massage", "station_id": 1, "day": "'$(day 0)'",
      "starts_at": "09:00", "needs": [{"product_id": 1, "grams": 60}]}'
    api /classes/1/plan                                  # Open jar 1, and take 60 g.
    api /containers/1/open -X POST
    api /containers/1/uses --json '{"class_id": 1, "grams": 60}'
    api /containers/1/weighings --json '{"gross_g": 475, "tare_g": 40}'  # 5 g are missing.
    api /breaks --json '{"first_day": "'$(day 7)'", "last_day": "'$(day 60)'"}'
    api /breaks/1/forecast                               # 435 g will spoil, worth 522 baht.
    api "/products/1/sizes?from=$(day 0)&to=$(day 60)"   # Package 2, of 100 g, is the cheapest.
    api "/order?to=$(day 60)"                            # No class is short, so buy nothing.
    kill $!                                              # This stops the service.

`ADMIN_TOKEN` signs you in as the first account, which adds everyone else and issues their tokens.
**Revoking or replacing the first account's token doesn't end `ADMIN_TOKEN`.** To end it, change
that setting and restart the service.

## Reading the answers
Amounts are grams and baht, to two places. Days are written YYYY-MM-DD, and go by Thai time.

### A class's plan
For each product, `needed_g` is what the class needs and hasn't logged yet. Take the `grams` that
are listed from each container in `use_open`, and then open the jars in `open_new`. Each is shown
with its station, and with `use_by`, its last good day once it's open. `short_g` is what the whole
shelf can't cover. A plan sets nothing aside, so two classes can be sent to the same jar, and each
should ask again as it starts.

### A break's forecast
A forecast has every class follow its plan, from today to the end of the break, and buys nothing. It
then lists each container that has something left and won't be good on the first day back, under
`spoils_before_break` or `spoils_over_break`. Each has the `grams` that will be lost, and their
`value_baht` at the price of their package. `shortages` has the grams that the classes will lack of
each product.

### A comparison of sizes
A comparison replays one product's use between `from` and `to`, once for each package on sale. It
starts with an empty shelf, and buys a jar of that size whenever the last is empty or has expired.
It replays what was really used, or with `basis=planned`, what the timetable says is needed.

`cheapest_package_id` is the size to buy, and `sizes` lists them all, cheapest first. Each has the
`jars` that were bought, their `cost_baht` and `baht_per_gram_used`, the `spoiled_g` that went off,
and the `left_g` that's still good at the end. What's left earns no credit, so a short period can
favor a small jar. In the example, 60 g cost 200 baht in the small size and 600 in the large.

### An order, and its delivery
An order says what to buy for the classes from today through `to`. Stock in hand goes first, and the
rest is covered by the cheapest mix of packages on sale. **An order has no margin, and overlooks a
past class that hasn't logged its use yet.** The reply has the total `cost_baht`, and these for each
of the `products` that run short:

| Field | What it is |
|-|-|
| `product_id`, `cost_baht` | The product, and what its jars cost |
| `short_g` | What the stock in hand can't cover |
| `lines` | `package_id`, `jars` and `open_on`, in the order of opening |
| `buy` | For the supplier: `package_id`, `size_g`, `jars` and `cost_baht`, by package |
| `spoiled_g`, `left_g` | What the new jars will hold on the day after `to` that's no good, or still good |
| `problem` | Null, or why none is ordered: `none_on_sale`, or `too_large` if it's over 100 kg short |

**Enter the delivery from `lines`, in their order, and not from `buy`.** Plans open delivered jars
in the order that they were entered, after all other sealed jars. A delivery has 1 to 1,000 jars, so
enter a larger order in parts. **Enter a short-dated jar singly,** by `POST /containers`, since in a
delivery it may expire before its turn comes.

A term's order takes a fraction of a second. But a product that's 100 kg short, and has tiny sizes
or odd ones at the same price per gram, takes 400 MB, and about a second for four sizes or 15 s for
200. A request gets 504 after 30 s, so ask for such products singly, by `product_id`.

## Keeping the books right
**A weighing is believed over the log.** It sets the container's remainder, and what has gone
without being logged is *missing*, which counts as waste. Weighing a sealed jar only finds its tare.

**A pot can only be topped up from its own jar,** or from another pot of that jar, since it has that
jar's dates. When you start another jar, fill a new pot.

### Late entries
A use is dated by its class, and an opening or a spill by `on`, so those can be entered late. If a
weighing from a later day has already seen a use or a spill, logging it accounts for missing product
and leaves the remainder alone. A use can even be logged after a discard, if its class was no later
than that. But the order of some entries matters:

- **Enter a jar's opening before weighing it,** if any has been taken, or its tare is wrong.
- **Enter a pouring before weighing either container,** or its grams move twice until both are
  weighed again.
- **On the day of a class or a spill, log first and then weigh.** Otherwise its grams count twice
  until the next weighing, as logged and as missing, or get `not_enough` if less than that is left.
- **Log use on the container that it really came from.** If it's logged on a pot but came from the
  source, which has been weighed since, it counts as both the pot's use and the source's waste.

### Mistyped entries
To correct a use, a spill or a pouring, send the `grams` that it should have been, even 0, to
`POST /entries/:id/corrections`. `GET /containers/:id/entries` lists the entries, and either of a
pouring's two will do. **A pouring that an older build recorded gets `not_correctable`,** since its
entries aren't linked. To correct a reading, weigh again, and give the tare if that was wrong.

An instructor can correct the day of a jar's opening, and its pots follow. The day may always move
earlier, but can't move past the printed date, or any use, spill, pouring, weighing or discard of
the jar or its pots. **An opening and a discard can't be undone, and an open jar's printed date
can't be changed.** A sealed jar that was entered wrongly can be deleted, and entered again.

## Routes
Everyone sends a bearer token. The admin may do all that the other roles may, and "staff" is anyone
but a trainee.

| Route | Who | Input (`?` is optional) |
|-|-|-|
| `GET`, `POST /accounts` | admin | `name`, `role`: trainee, instructor, purchaser or admin |
| `POST`, `DELETE /accounts/:id/token` | admin | Issues a token in place of the last, or revokes it |
| `POST /stations` | instructor | `name` |
| `POST /products`, `PUT /products/:id` | purchaser | `name`, `keeps_days` after opening |
| `POST /products/:id/packages` | purchaser | `size_g`, `price_baht` |
| `PATCH /packages/:id` | purchaser | `is_on_sale` |
| `POST /containers` | staff | `package_id`, `station_id`, `printed_expiry` |
| `POST /deliveries` | staff | `station_id`, and `lines` of `package_id`, `jars` and `printed_expiry` |
| `DELETE /containers/:id` | staff | Takes a sealed jar off the record |
| `PATCH /containers/:id` | all | `station_id` |
| `POST /containers/:id/open` | all | `on?`, if it was opened before today |
| `PUT /containers/:id/opening` | instructor | The day `on` which the jar was really opened |
| `POST /containers/:id/uses` | all | `class_id`, `grams` |
| `POST /containers/:id/spills` | all | `grams`, and `on?` if it was spilled before today |
| `POST /containers/:id/decant` | all | `grams`, and a new pot's `station_id?` and `tare_g?`, or the pot to top up, `into?` |
| `POST /containers/:id/weighings` | instructor | `gross_g`, `tare_g?`. Weighing a sealed jar finds its tare |
| `POST /containers/:id/discard` | instructor | Takes no amount: all that's left becomes waste |
| `POST /entries/:id/corrections` | its author, instructor | The `grams` that a use, a spill or a pouring should have been |
| `POST /classes`, `PUT`, `DELETE /classes/:id` | instructor | `title`, `station_id`, `day`, `starts_at`, and up to 100 `needs` of `product_id` and `grams` for the whole class |
| `POST /breaks`, `DELETE /breaks/:id` | instructor | `first_day`, `last_day` |
| `GET /classes/:id/plan` | all | Which containers to use, and what's short |
| `GET /breaks/:id/forecast` | all | What spoils before and over the break, and what runs short |
| `GET /products/:id/sizes` | staff | Query: `from`, `to`, `basis?`: used (the default) or planned |
| `GET /order` | staff | Query: `to`, `product_id?` |
| `GET /containers` | all | Query: `product_id?`, `station_id?`, `in_stock?` |
| `GET /classes` | all | Query: `from?`, `to?` |
| `GET /stations`, `/products`, `/products/:id/packages`, `/containers/:id`, `/containers/:id/entries`, `/breaks` | all | |

A list has up to 200 `items`, or `limit`. If it has a `next`, pass that as `after`. A write that's
sent again with the same `Idempotency-Key` header is done once. A refusal has an `error`, and often
a `code` such as `expired`, or the `field` at fault. `/healthz` needs no token. NOTES.md has the
rules that must always hold, and the finer ones, such as when a change is refused.

## What's proved, and what's only tested
`stet prove` proves the following for every input that gets an answer. No proof sees the SQL or the
JSON, so each takes it that the rows that were read are the right ones, with no container twice.
"Recorded" means that a change is handed over to be saved. A panic gets 500, and is only ruled out
where this says so.

**A container**
- Its last day is the earlier of its two limits. After that it's never shown as open or sealed, and
  takes no new use for a later day.
- Its contents equal its use, waste and remainder after every kind of change. It accepts a change
  exactly when its dates, amounts and history allow.
- Its arithmetic never panics, unless its log comes to billions of tonnes or its discard is misread.
- A pouring makes and loses nothing, and moves no date later. A new pot has its source's dates, and
  a top-up is only accepted between good containers that have the same dates and were found to come
  from one jar.
- Of the changes that are recorded, only a jar's correction moves the day of its opening. That
  changes no amount or printed date, and is recorded with the old day and the new.
- Every recorded change starts from the container as its transaction read it under a lock, and
  follows a check of the query's names. A use, a spill, a top-up or a correction of an amount that
  succeeds is recorded once for each container, for the amount that was sent. A spill is recorded
  for any day that was read from its request.

**Late and mistyped entries**
- Logging or correcting a use or a spill from a day before the latest weighing never changes what's
  left. Logging such a use turns missing product into use, as far as any is missing. If such a spill
  could have been logged just before the weighing, logging it late gives the same totals, and is
  refused just when that reading would then have been.
- A use of an open container comes to the same just before a discard or just after, if its class is
  no later than the discard. So does a correction of a use or a spill.
- If nothing has happened in between, a right weighing that gives its tare undoes a wrong one. A
  correction of a use or a spill can then be taken back too, unless that would raise the logged use
  past the contents, or a spill past what the scale found to be gone.
- Raising a use is like logging the extra grams, if the container hasn't been weighed since and
  would still take use for that day. Correcting a spill never takes away use since the latest
  weighing.
- When a pouring is corrected, what one container's contents gain, the other's lose. No date or
  logged use changes, and nor does a remainder that has been weighed since. Correcting a top-up to
  an amount that could have been poured is like having typed that, if all that happened in between
  is that the pot was weighed or thrown away. It's refused just when that reading would have been.

**A plan and a forecast**
- A plan has no new jar when the usable open ones hold enough, and is short only by what the shelf
  can't cover. It picks no container that has expired, or twice, or for more than it holds.
- The planner empties containers in the order that NOTES.md gives, and which jars it opens doesn't
  depend on the class's station.
- In a forecast, each class follows its plan from what the one before it left, and no date is reset.
  It lists exactly the containers that are then left and expire by the end of the break, each valued
  at its share of its package's price, and exactly the products that run short.

**A comparison and an order**
- A replay spoils each jar when its limit ends, and its jars add up to what was used, spoiled and
  left. They cover every class, and no fewer jars of that size would. Each size is shown with its
  own replay's figures, and the one that's named costs no more than any other that was replayed.
- If a weighing reduced a container's use, its entries' shares add up to that use exactly.
- Given what each class is short of, an order's mix covers every class, and its jars hold exactly
  what's short, spoiled and left. No other run of packages on sale, opened one at a time, covers the
  classes for less, or for the same with fewer grams, or with the same grams in fewer jars.

**These are checked as it runs.** At each commit, Postgres checks that contents add up, that a
container's totals match its entries, and that a pot has its source's dates and isn't marked as
delivered. It lets no printed date change, and a jar's day of opening only as its latest correction
says. The server checks that a replay's or an order's days are in order, and that none is past its
end.

**The rest is only tested,** by `stet test --scripts`. That includes:
- All of the SQL, which reads, locks, adds up and saves rows. It finds a container's latest
  weighing, its discard, its jar and the first day that it was handled, and a pouring's other entry.
  The server's clock and the database's have to agree on the day.
- Reading `on`, refusing unknown names, a route's own refusals, such as for a role or a class that
  hasn't met, and that it lets a valid request in and hands the proved functions the right values.
- That an opening, its correction, a weighing, a discard, a new pot and a delivery are saved, and
  that a refused correction of a pouring changes neither container.
- That a delivered order leaves no class short, in whatever order a day's classes ask, and that no
  other delivery does so for less.
- An order's days and costs, how much of it spoils, and that its mix is given the right shortages.
- Which entry gets what share of a reduced use, how sizes that cost the same are ranked, and the
  order in which a reply lists containers.
- Retries, and many people logging, correcting, pouring, weighing, discarding or delivering at once.
