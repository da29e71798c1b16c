# Notes

## Open questions about the spec
Each has been decided for now, and each changes how much a builder owes.

1. **Does a rejected village connection cut off the villages beyond it?** Here it does, as does a
   connection that isn't accepted yet. Where the fiber only passes a village, the map has to show a
   junction with a spur.
2. **Does a repair in time also win back upkeep?** Here it doesn't. The spec only preserves the
   milestone date, and the village had no service on those days.
3. **When does the allowed period start?** Here, on the day of the audit finding, with one length
   for the whole program. A repair on its last day is in time.
4. **What is a late milestone worth?** Here, the `late_amount` in its terms, or nothing without one.
5. **Is money owed while a repair could still be made in time?** Here it is. The report says how
   much of it repairs would restore.
6. **Does a later outage undo a milestone?** Here it doesn't, if the target was truly met before it.
   It only costs upkeep.
7. **What if the map doesn't support a payment, even with no findings?** Here it's clawed back too,
   and the report shows that part separately.

## Rules that must always hold
1. A village counts as connected on exactly the days when it has an accepted, working route to an
   exchange. Any route will do.
2. No rupee is clawed back twice, and nobody owes more than they were paid.
3. A repair within the allowed period keeps the original milestone date.
4. A builder keeps a milestone's full amount only if enough of the district's villages were
   connected, on the same day, by the due date. One who did that loses none of it.
5. Upkeep is lost only for the days when the village had no route.
6. A repair restores what the report said it would, and never makes a builder owe more.
