# Notes

## Open questions about the spec
None.

## Rules that must always hold
1. A container expires at the earlier of its printed date and its limit after opening.
2. Decanting never resets either date.
3. A container's contents equal its use, waste and remainder exactly, and none is below zero.
4. A new jar is never recommended when usable open ones can cover the class.
5. No class is sent to an expired container, or for more than a container holds.
6. The size that the purchaser is told to buy costs least for the product used, spoilage included.
7. No logged amount is lost or counted twice, even when a whole class logs at once.
8. Logging or correcting a use or a spill from a day before a weighing never changes what's left.
9. A jar and all of its pots have the same dates, even if someone pours during a correction.
10. Nothing but an instructor's correction of the jar moves an opening's day.
11. If an order's lines are delivered as listed, good through its last day, and classes follow their
    plans, no class through that day is short of a product that was ordered, in whatever order a
    day's classes ask.
12. No cheaper delivery of packages on sale does that.
13. A delivery is made whole or not at all.
14. A top-up, or a correction of any pouring, makes and loses nothing, even when many people pour,
    log and correct at once.
15. Logging a use just before a discard or just after it gives the same totals.

## Other rules
- Years run from 2000 to 2199, so a Buddhist year such as 2570 is refused.
- Everything is weighed, including liquids. A container or a class's need is at most 100 kg.
- A limit after opening is in days, up to 3,650. Correcting a product's limit corrects all of its
  containers, even open or expired ones, so a longer limit can bring a jar back.
- A container is good through its printed date, and its day of opening is day one of its limit.
- A package's size and price never change. For a new price, add a package and take the old one off
  sale. Only packages on sale are replayed.
- A jar has to be opened before use is logged, and an opening can't be undone. Decanting opens a
  sealed jar.
- A correction of an opening reads `on` as an opening does, but gets 400 if there's no day.
- A use or a spill with a mistyped day holds back an opening for good, even once it's corrected to 0.
  So a jar whose opening and spill were both typed as last year's stays expired.
- A weighing or a discard with any `on` but today, in its query or its body, gets 400. So does a
  discard whose body is neither empty nor a JSON object, since that could hide a day.
- A use goes by its class, and a correction of an amount by its entry. Both ignore an `?on=`.
- A route that README.md doesn't list as refusing other names ignores those in its query.
- Decanting fills a new pot or tops one up. What's poured leaves the source's contents and becomes
  the pot's.
- A pouring can be corrected even if its containers have expired. Only today's totals and each
  container's latest weighing limit that, and not what a container held in between.
- A pot that's topped up keeps its `poured_from`. A null `station_id` or `tare_g` counts as not sent.
- A top-up gets `other_jar` only if nothing else refuses it.
- A pouring can't be backdated, so an `?on=` that isn't today gets 400. To date a sealed jar's
  opening, open it before pouring.
- An `on` that's null, or empty in a query, is no day. One that's sent twice in one place gets 400.
- A pot takes use and spills from before its pouring was entered, back to its jar's opening. So the
  contents that limit an already weighed use include any top-up since that weighing.
- Use is dated by its class. It's refused if the class is on a later day than today, or if the
  container wasn't open and good on that day. A class with logged use can't change its day or be
  canceled, even if that use has been corrected to 0.
- A use that a corrected opening leaves after the last good day can still be raised or lowered.
- A weighing sets the remainder. If more is left than the log implies, missing product is found
  first, and then use is reduced. The log itself is kept, so a right reading undoes a wrong one.
- Only the latest weighing decides which classes over-logged, since any reading may be wrong. So a
  later one spreads one class's excess over the classes since.
- Missing product, which a weighing can't find and nobody has logged, is waste.
- A pot goes by its own weighings, and not by its source's.
- A correction changes a container's remainder only if that hasn't been weighed or thrown away since
  the entry that it corrects, and that entry wasn't already weighed.
- A discard bins what the books have left. A later use or correction that would have changed that
  amount corrects the discard too, by a second entry.
- A class that hasn't met gets `class_not_held`, even for a container that has been thrown away.
- A reading is refused if it's less than the tare, or leaves more than the contents less what was
  spilled. A correction is refused if it would take any of a container's totals below zero, or
  raise the spills before the latest weighing to more than it found to be gone.
- An expired container keeps its remainder until an instructor discards it.
- A plan takes from any station. Open containers go by soonest to expire, then the class's own
  station, then the emptiest, then the lowest number. Sealed jars that were entered singly go by
  soonest printed date, then the smallest, then the lowest number, whatever the class's station.
  Sealed jars from a delivery come after all others, lowest number first.
- A plan covers what the class hasn't logged yet, and a past day's class has none.
- A plan sets nothing aside for other classes. Two classes can be pointed at the same jar, and
  should ask again as they start.
- A forecast runs the classes from today to the end of the break, and buys nothing. It lists what
  won't be good on the day after the break, valued at the price of its package.
- A replay buys one size only, starts with an empty shelf, shares one open jar among the stations,
  and assumes that printed dates are far off. Spills and missing product aren't replayed. If a
  weighing reduced a container's use, the uses that its latest weighing has seen are scaled down
  alike.
- What's left after a replay earns no credit. Sizes are ranked by the money spent, and what's left
  is shown beside that.
- Sizes that cost the same are ranked by less spoilage, and then by the smaller size. If nothing was
  used, no size is named.
- An order may have more jars than a delivery takes. It's then entered as several, in its order.
- A delivery, like a single jar, may have a package that's off sale or a printed date that's past.
- A pot isn't `is_delivered`, even if its jar is.
- Revoking or replacing the first account's token doesn't end `ADMIN_TOKEN`. Change that setting.
