# Notes

## Rules that must always hold
1. A container expires at the earlier of its printed date and its limit after opening.
2. Decanting never resets either date. A jar and all of its pots have the same dates, even if
   someone pours during a correction.
3. Nothing but an instructor's correction of the jar moves an opening's day.
4. A container's contents equal its use, waste and remainder exactly, and none is below zero.
5. No logged amount is lost or counted twice, and no pouring or correction of one makes or loses
   anything, even when many people log, pour and correct at once.
6. Logging or correcting a use or a spill from a day before a weighing never changes what's left.
7. Logging a use just before a discard or just after it gives the same totals.
8. A new jar is never recommended when usable open ones can cover the class.
9. No class is sent to an expired container, or for more than a container holds.
10. The size that the purchaser is told to buy costs least for the product used, spoilage included.
11. If an order's lines are delivered as listed, good through its last day, and classes follow their
    plans, no class through that day is short of a product that was ordered, in whatever order a
    day's classes ask. No cheaper delivery of packages on sale does that.
12. A delivery is made whole or not at all.

## Other rules

### Requests
- Years run from 2000 to 2199, so a Buddhist year such as 2570 is refused. Everything is weighed,
  including liquids, and a container or a class's need is at most 100 kg.
- An opening, its correction and a spill take `on` in the body or the query. A null or empty `on` is
  no day, which means today, except that a correction needs one. A pouring, a weighing and a discard
  can only be today, and a pouring takes `on` only in its query. A future day, two different days or
  two in one place get 400. A use and a correction of an amount ignore an `?on=`.
- Those routes also get 400 for any name but `on` in the query, a name that they don't take in the
  body, or a body that isn't a JSON object. An opening and a discard may have no body.

### Products and jars
- A container is good through its printed date, and its day of opening is day one of its limit,
  which is at most 3,650 days. Once it has expired, it keeps its remainder until it's discarded.
- Correcting a product's limit corrects all of its containers, so a longer one can bring a jar back.
- A package's size and price never change. For a new price, add a package and take the old one off
  sale. A jar may be entered with a package that's off sale, or a printed date that's past.
- A delivered jar shows `is_delivered`, and its pots don't. Anyone may open one out of turn.
- Correcting an opening gets `is_a_pot` for a pot, `sealed` for a sealed jar, `expired` past the
  printed date, and `not_yet_open` past an entry. Otherwise all of the jar's pots follow, even those
  that are empty or thrown away, and the jar gets a `redated` entry unless the day is the same. Use
  that then falls after the last good day stays, and can still be corrected.
- An entry holds back an opening for good, even once it's corrected to 0. So a jar whose opening and
  spill were both typed as last year's stays expired. A sealed jar's weighing doesn't count.

### Uses and spills
- A use is refused if its class is on a later day than today, or the container wasn't open and good
  on that day. A class with logged use can't change its day or be canceled, even if that use has
  been corrected to 0.
- A spill is refused for a day before the opening. One that an older build recorded has no
  `spilled_on`, and goes by the day that it was logged.
- A pot takes use and spills from before its pouring was entered, back to its jar's opening.
- A container that has been thrown away takes no spill, and no use at all if it was sealed.

### Pourings
- What's poured leaves the source's contents and becomes the pot's. It opens a sealed jar as of
  today, so for an earlier day, open the jar first. A new pot is at its source's station unless
  another is given.
- A pot that's topped up may be empty, and keeps all else that it had, including its `poured_from`.
- A top-up gets 400 if `into` is no container or the source itself, or comes with a `station_id` or
  a `tare_g` that isn't null. It gets `not_a_pot` for a jar, `other_product` for another product's
  pot, and `discarded` for one that has been thrown away. If nothing else refuses it, it gets
  `other_jar` for another jar's pot, even one that's empty or has the same dates.

### Weighings
- A reading is refused if it's less than the tare, or leaves more than the contents less what was
  spilled. If more is left than the log implies, missing product is found first, and then use is
  reduced, though the log itself is kept.
- Only a container's own latest weighing counts, since any reading may be wrong. It has *seen* the
  entries that came before it, and any use or spill from an earlier day. If it reduced the use, the
  uses that it has seen are scaled down alike in a comparison, so one class's excess is spread over
  the others.
- A use that it has seen may be logged or raised until the container's logged use comes to its
  contents, including any top-up since. The spills that it has seen may come to no more than it
  found to be gone. Past those limits, logging gets `not_enough` and correcting gets `does_not_fit`.

### Corrections of amounts
- A correction moves the remainder unless the latest weighing has seen the entry, and then missing
  product and use are worked out again. It gets `does_not_fit` if a total would fall below zero, or
  that reading would have been `too_heavy`.
- Once a container has been thrown away, what the discard binned stands in for its remainder. A late
  use or a correction that changes that amount corrects the discard too, by a second entry.
- A pouring's correction gives each container an entry, and replies with the named entry's. It's
  allowed even if they have expired, and whatever they held in between. A pot stays on the books
  even if its pouring is corrected to 0.

### Plans, comparisons and orders
- A plan takes from any station, and a past day's class has none. Open containers go by soonest to
  expire, then the class's own station, then the emptiest, then the lowest number. Sealed jars that
  were entered singly go by soonest printed date, then the smallest, then the lowest number.
- A comparison and an order open one new jar at a time for all stations, and take printed dates to
  be far off.
- A comparison doesn't replay spills or missing product. Sizes that cost the same are ranked by less
  spoilage, and then by the smaller size. If nothing was used, no size is named.
- Of two orders that cost the same, the one with fewer grams is chosen, and then the one with fewer
  jars.
