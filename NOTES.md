# Notes

## Open questions about the spec
- **Should a class's plan set product aside for earlier classes?** It doesn't. A plan goes by what's
  on the shelf now, so that it never sends for a new jar while open ones hold enough. Two classes
  can therefore be pointed at the same jar, and should ask again as they start. The forecast does
  take the classes in turn, and reports what will run short.
- **Does product that's left when a replay ends count as a cost?** It does: sizes are ranked by the
  money spent, and what's left is shown beside that. Crediting it would favor a large tub that goes
  off a week later. A replay of a whole term and its break is the fairest.
- **Is product that a weighing can't find use or waste?** Waste, since nobody logged it.
- **Is a container good on its last day?** It's good through its printed date. The day that it's
  opened is the first day of its limit, so it's never used for longer than the limit.

## Rules that must always hold
1. A container expires at the earlier of its printed date and its limit after opening.
2. Decanting never resets either date.
3. A container's contents equal its use, waste and remainder exactly, and none is below zero.
4. A new jar is never recommended when usable open ones can cover the class.
5. No class is sent to an expired container, or for more than a container holds.
6. The size that the purchaser is told to buy costs least for the product used, spoilage included.
7. No logged amount is lost or counted twice, even when a whole class logs at once.
