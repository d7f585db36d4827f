# Reviews

## 2027-01-08, of d95f60c
One small bug was found. No data was lost.

### Bug: a very large top-up from another jar panics
- **Input.** Add a 60,000 g package, and two jars of it with the same printed date, 1 and 2. Send
  `POST /containers/1/decant` with `{"grams": 60000}`, which fills pot 3. Then send
  `POST /containers/2/decant` with `{"grams": 40000.01, "into": 3}`.
- **Right answer.** 409 `other_jar`, which README.md gives for a pot from another jar, even one with
  the same dates. Every amount is within the limit of 100 kg, and 40,000 g does get that answer.
- **What it did.** 500 `{"error": "it failed"}`, with a panic in the log ("not a valid Weight").
  Neither container changed, and the server went on.

### For the owner to decide
These follow the written rules, but could hurt a user. Each was run, and the worst come first. The
jar holds 500 g and keeps 30 days.

1. **A pot can't be refilled from the next jar.** Even an empty pot, or a jar with the same dates,
   gets `other_jar`. The ticket asks for "whichever container of that product is at hand". This is
   the open question in NOTES.md.
2. **A mistyped pouring can never be mended.** A jar has 450 g, and a top-up of 40 g is typed as 400.
   Weighing the jar's true 410 g gets `too_heavy`, and pouring back gets `not_a_pot`. Weighing the
   pot books 360 g of waste, and a class of 200 g is then told to open a new jar.
3. **A trainee can expire a fresh jar for good.** Open it as of a year ago, and spill 1 g on that
   day. An instructor's correction to today gets `not_yet_open`, even once the spill is set to 0.
4. **A mistyped limit brings expired jars back.** A purchaser's 300 days for 30 shows a jar that was
   opened 100 days ago as `open`, and its entries show no change.
5. **A pouring that's entered after a weighing moves its grams twice.** Use up a 50 g pot, refill it
   with 40 g, weigh it and its jar, and then enter the top-up. The pot shows 80 g left for 40, and
   10 g used for 50. The jar shows 40 g of waste. Weighing both again mends it. README.md warns of
   this only for uses and spills.
6. **Yesterday's use can't be logged after a discard.** It gets `discarded`, so the grams stay waste,
   and are left out when sizes are compared.
7. **A class that has ended still counts until midnight.** Today's class planned 400 g and logged
   200, and tomorrow's needs the 300 that are left. The order buys another jar, for 600 baht.
8. **Weighing a jar whose opening wasn't entered sets a wrong tare.** With 30 g gone, a tare of 40 g
   is found as 10. Enter the opening and the 30 g of use, and the next weighing sets the use to 0.
9. **Use can count twice,** as 30 g used and 30 g wasted, if it's logged after the same day's
   weighing, or on a pot when it came from the weighed jar. README.md warns of both.
10. **A second weighing spreads one class's mistake.** Log 90 g for a true 10, and weigh. Log a true
    50 g for the next day's class, and weigh. That class is replayed as 21.43 g.
11. **Two classes can be promised the same grams.** Two at the same hour are each sent for 400 g of
    one jar, and neither is shown as short.
12. **A short-dated jar in a delivery waits its turn.** One with three days left is passed over for
    one with 400. README.md warns of it.

### What else was tried, and held
All of it went through the running server, on Postgres.
- 300 drawn histories of late and mistyped logs, corrections, weighings, top-ups and discards,
  against what was really in the containers.
- 200 drawn shelves and timetables, against a separate model of the order's cost, and of the
  forecast once the order was delivered.
- Each role, a stranger and a revoked token. Odd numbers, names, times and queries, and paging.
- Repeats with one `Idempotency-Key`, including a delivery of 1,000 jars. The server was killed
  during 500 top-ups, and all were sent again after a restart. Each counted once.
- Up to 100 trainees topping up, pouring or logging on one jar at once: all succeeded. With 30 to 200
  people at work while the opening and the product's limit were corrected over and over, 29 of 2,900
  requests got 503, and the totals were still exact.
- A year of 38,000 logs and 1,500 classes to come: no plan, forecast, comparison or order took a
  second. With 20,000 more jars and 1,000 more classes, the slowest took 2.2 s.

Midnight, and two copies of the server, weren't tried.
