# Notes

## Open questions about the spec
None.

## Rules that must always hold
1. A village counts as connected on exactly the days when it has an accepted, working route to an
   exchange. Any route will do.
2. No rupee is clawed back, demanded or refunded twice. Nobody owes, or is asked for, more than they
   were paid.
3. A repair within the allowed period keeps the original milestone date.
4. A builder keeps a milestone's full amount only if enough of the district's villages were
   connected, on the same day, by the due date. One who did that loses none of it.
5. Upkeep is lost only for the days when the village had no route. The first payment for a village's
   day is never treated as a duplicate for that day.
6. Entering an outstanding repair on the report's date is never refused. It restores the clawback
   that the report said it would, and never makes a builder owe more.
7. No report is given for a case with a *misdated* repair: one that's dated before an acceptance that
   came on or before its finding. Neither `as_of` nor `failed_from` makes a difference.
8. Where no refund is dated later, entering every `to_recover` and `to_refund` on the report's date is
   never refused, and settles every account.
9. The builders' shares add up exactly to the totals, which no builder's name, recovery or refund
   changes.
10. A statement agrees with the full report on everything that it lists. It shows no other builder's
    money or warnings, and another's recoveries and refunds never change it.
11. Every possible repeat gets a warning, and nothing else does. A warning changes no date, amount or
    refusal.

## Other rules
These are the ones that neither SPEC.md nor README.md gives.

### Routes and repairs
- A link or a village counts from the day that it's accepted, and works again on the day of its
  repair. One with no acceptance date never counts.
- A village connection that's rejected, or isn't accepted yet, cuts off the villages beyond it. Where
  the fiber only passes a village, the map has to show a junction with a spur.
- Each finding has its own repair period, which starts on the day that it's found, so a second finding
  on a link doesn't extend the first's. A repair on the period's last day is in time.
- A repair in time keeps the milestone even if the part fails again that day. It doesn't win back
  upkeep, since the village had no service on those days.
- Money is owed even while a repair could still be made in time.
- A finding lists a village if, on a day of the fault, fiber that was cut off that day ran from the
  rejected part to the village without going upstream. So a village can be listed under several
  findings.
  - Fiber that wasn't accepted yet isn't cut off, so it joins nothing.
  - A site or a link is *upstream* on a day when every route to the rejected part passes it, on the
    map as accepted by that day.

### Milestones
- A percentage is of all the district's villages on the map, accepted or not, and is rounded up.
- A village counts for its own district, whichever districts its route crosses.
- A late milestone with no `late_amount` earns nothing. One that was paid but isn't reached is clawed
  back in full, even before its due date.
- A later outage doesn't undo a milestone whose target was truly met before it. It only costs upkeep.
- A milestone that was underpaid isn't set against what's owed on others.

### Upkeep
- Upkeep is spread evenly over its period, and days after `as_of` aren't lost yet.
- A day of a payment is duplicated if an earlier payment for the same village covers it, even if that
  day hasn't come yet. Earlier is by `paid_on`, and then by order in the case. A payment of zero, or
  one made after `as_of`, neither covers a day nor is a duplicate. A payment owes its duplicated days
  and can lose only its others, so a day with no route is lost by the first payment and duplicated by
  any later one. Each of the two shares is rounded down, so together they can leave the builder a
  paisa. A duplicate is listed even if its share rounds down to nothing.

### Accounts and statements
- A builder answers for its districts' milestones and its villages' upkeep, wherever the fault lay.
  Its `restorable` supposes that every outstanding repair is made, in anyone's district.
- Recoveries and refunds after `as_of` are listed last among the later payments, recoveries first.
- A statement lists recoveries and then refunds, each in the case's order, and no later payments.
- If a finding rejects another builder's village, a statement says "another builder's village" and
  doesn't name it.
- The summary groups the digits of a count of further villages as it does amounts: "1,29,219 more".

### Refusals
A case is refused whole, even if the record at fault is dated after `as_of`, and that's reported before
an unknown `--builder`. It's refused for any of these:
- An unknown field, id or builder, or a repeated id. Sites and links share one set of ids, and so do
  all four kinds of payment.
- A link from a site to itself, a finding on an exchange or a junction, or a builder on only some
  districts.
- A failure dated after its finding or its repair, or a period that ends before it starts.
- A negative amount, a `late_amount` above its `amount`, or a target above the district's number of
  villages.
- A builder whose refunds so far exceed its recoveries so far, at the end of any day. Of several, the
  refusal names the first on the map.
- A misdated repair. Of several, it names the first in the case. Any problem above is named instead.
- Recoveries by `as_of` that, with all that's still to recover, are too much to add up, at over
  9 × 10^16 rupees. That's checked last.
