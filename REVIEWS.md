# Reviews

## 2027-01-08, of d95f60c
One small bug was found. No data was lost.

### Bug: a very large top-up from another jar panics
- **Input.** Add a 60,000 g package, and two jars of it with the same printed date, 1 and 2. Send
  `POST /containers/1/decant` with `{"grams": 60000}`, which fills pot 3. Then send
  `POST /containers/2/decant` with `{"grams": 40000.01, "into": 3}`.
- **Right answer.** 409 `other_jar`, which README.md gives for a pot from another jar, even one with
  the same dates. Every amount is within the limit of 100 kg, and 40,000 g does get that answer.
- **What it did.** 500 `{"error": "it failed"}`, with a panic in the log ("not a valid Weight").
  Neither container changed, and the server went on.

### For the owner to decide
These follow the written rules, but could hurt a user. Each was run, and the worst come first. The
jar holds 500 g and keeps 30 days.

1. **A pot can't be refilled from the next jar.** Even an empty pot, or a jar with the same dates,
   gets `other_jar`. The ticket asks for "whichever container of that product is at hand". This is
   the open question in NOTES.md.
2. **A mistyped pouring can never be mended.** A jar has 450 g, and a top-up of 40 g is typed as 400.
   Weighing the jar's true 410 g gets `too_heavy`, and pouring back gets `not_a_pot`. Weighing the
   pot books 360 g of waste, and a class of 200 g is then told to open a new jar.
3. **A trainee can expire a fresh jar for good.** Open it as of a year ago, and spill 1 g on that
   day. An instructor's correction to today gets `not_yet_open`, even once the spill is set to 0.
4. **A mistyped limit brings expired jars back.** A purchaser's 300 days for 30 shows a jar that was
   opened 100 days ago as `open`, and its entries show no change.
5. **A pouring that's entered after a weighing moves its grams twice.** Use up a 50 g pot, refill it
   with 40 g, weigh it and its jar, and then enter the top-up. The pot shows 80 g left for 40, and
   10 g used for 50. The jar shows 40 g of waste. Weighing both again mends it. README.md warns of
   this only for uses and spills.
6. **Yesterday's use can't be logged after a discard.** It gets `discarded`, so the grams stay waste,
   and are left out when sizes are compared.
7. **A class that has ended still counts until midnight.** Today's class planned 400 g and logged
   200, and tomorrow's needs the 300 that are left. The order buys another jar, for 600 baht.
8. **Weighing a jar whose opening wasn't entered sets a wrong tare.** With 30 g gone, a tare of 40 g
   is found as 10. Enter the opening and the 30 g of use, and the next weighing sets the use to 0.
9. **Use can count twice,** as 30 g used and 30 g wasted, if it's logged after the same day's
   weighing, or on a pot when it came from the weighed jar. README.md warns of both.
10. **A second weighing spreads one class's mistake.** Log 90 g for a true 10, and weigh. Log a true
    50 g for the next day's class, and weigh. That class is replayed as 21.43 g.
11. **Two classes can be promised the same grams.** Two at the same hour are each sent for 400 g of
    one jar, and neither is shown as short.
12. **A short-dated jar in a delivery waits its turn.** One with three days left is passed over for
    one with 400. README.md warns of it.

### What else was tried, and held
All of it went through the running server, on Postgres.
- 300 drawn histories of late and mistyped logs, corrections, weighings, top-ups and discards,
  against what was really in the containers.
- 200 drawn shelves and timetables, against a separate model of the order's cost, and of the
  forecast once the order was delivered.
- Each role, a stranger and a revoked token. Odd numbers, names, times and queries, and paging.
- Repeats with one `Idempotency-Key`, including a delivery of 1,000 jars. The server was killed
  during 500 top-ups, and all were sent again after a restart. Each counted once.
- Up to 100 trainees topping up, pouring or logging on one jar at once: all succeeded. With 30 to 200
  people at work while the opening and the product's limit were corrected over and over, 29 of 2,900
  requests got 503, and the totals were still exact.
- A year of 38,000 logs and 1,500 classes to come: no plan, forecast, comparison or order took a
  second. With 20,000 more jars and 1,000 more classes, the slowest took 2.2 s.

Midnight, and two copies of the server, weren't tried.

## 2027-01-08, a second review, of efeedad
This looked where the first didn't, and found one more bug. No data was lost. The code is the same,
and the very large top-up still gets 500.

### Bug: a delivered order leaves a class short, if two earlier classes start at the same time
- **Input.** A product keeps 30 days, and is sold as 100 g for 200 baht and 500 g for 600. Enter two
  sealed jars singly, both printed D+400: 100 g at station 1, and 500 g at station 2. Enter class A
  at station 1 and then B at station 2, each today at 09:00 and needing 40 g. Class C needs 600 g on
  D+40. The order to D+40 is one 100 g jar. Deliver it. Now B asks for its plan, opens that jar and
  logs its 40 g. Then A asks for its plan and follows it.
- **Right answer.** C isn't short. By rule 11 in NOTES.md, no class is if the order is delivered as
  listed and classes follow their plans. Neither class went out of turn, and each asked as it
  started. Nothing tells a user that classes at one hour must ask in the order they were entered.
- **What it did.** B was told to open the 500 g jar, which spoils before C. C's plan has `short_g`
  400. If A and B both ask before either opens a jar, it's 500. It's 0 only if A goes first.

This isn't gap 11 above: no grams were promised twice, and A and B both got all that they needed.

### For the owner to decide
These follow the written rules, but could hurt a user. Each was run, and the worst come first. The
jar holds 500 g and keeps 30 days, unless it says otherwise.

13. **A mistyped printed date can't be mended once the jar is open.** With D+368 typed for D+3, a
    class on D+10 is sent to a jar that has really expired. The jar can't be edited or deleted.
14. **A discard can't be taken back, and ignores an amount.** `{"grams": 5}` gets 201 and bins all
    500 g. A correction then gets `not_correctable`, and a weighing gets `discarded`.
15. **Revoking the first account's token gets 204, but `ADMIN_TOKEN` still works.** Only NOTES.md
    says so. README.md says that the route revokes the token.
16. **An over-logged use turns later waste into use.** Log 300 g for a true 30, and weigh: 30 g are
    used. Lose 200 g with nothing logged, and weigh: 230 g are used, and none wasted. Sizes are then
    compared for 230 g.
17. **A plan goes by the log, even when the scale has overruled it.** Today's class needs 200 g and
    logs 300 for a true 30. After a weighing the jar shows 30 g used, but the plan needs nothing.
18. **The size that's named can be dearer, though nothing spoils.** A product keeps 365 days, and
    200 g were used last month. The purchaser is told to buy 100 g at 2 baht a gram, and not 500 g
    at 1.20, since the 300 g that are left earn no credit.
19. **An order overlooks a past class that hasn't logged yet.** Yesterday's class planned 400 g of
    the only jar, and tomorrow's needs 400 g. The order is empty, with no warning.
20. **Opening the wrong jar can't be undone.** It spoils on the books while it's really sealed, and
    the order for a class on D+40 buys another, for 600 baht.
21. **A pouring ignores other names in its query,** and can't be corrected. `?into=` makes a new
    pot. With `?day=` for `?on=`, a sealed jar is opened as of today, and not the day that was sent.

### What else was tried, and held
- **Two copies of the server.** Sixty people opened, logged, poured and weighed at once, each on
  their own jar. One `Idempotency-Key` was sent to both at once, for a use and for a delivery.
  Deleting a jar raced with pouring from it, and canceling a class with logging for it. A token that
  was revoked on one copy was refused by the other.
- **Midnight in Thailand,** on a test's clock, a minute before and after: expiry, a top-up, a plan, a
  forecast, an order, a use and a spill after a weighing, and a repeat of the day before's pouring.
- **An upgrade and a restore.** The build of f869388 took 1,000 drawn requests, and this one took
  2,000 more on that database, and 500 after `pg_dump` and `pg_restore`. Neither step moved a
  balance, and nothing got 500.
- **Database connections cut** during 400 top-ups. 24 got 503. All were sent again, and counted once.
- **Sizes,** for 200 drawn products on both bases, against a separate model. They had corrections,
  weighings, pots, discards, ties and free packages.
- **Large inputs.** With 100,000 jars, a plan for 100 products, a forecast and an order each took
  under a second. Correcting the opening above a line of 4,000 pots took 1.8 s, and so did eight
  orders of 100 kg at once.
- **Odd input.** Times such as 24:00, Thai and invisible names, a day that's sent twice, a chunked
  body, another list's `next`, and a key that's reused by another person or for another request.

Not tried: a request that's under way at midnight, and clocks that disagree on the day.
