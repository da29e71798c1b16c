# Notes

## Open questions about the spec
None.

## Rules that must always hold
1. A village counts as connected on exactly the days when it has an accepted, working route to an
   exchange. Any route will do.
2. No rupee is clawed back twice, and nobody owes more than they were paid.
3. A repair within the allowed period keeps the original milestone date.
4. A builder keeps a milestone's full amount only if enough of the district's villages were
   connected, on the same day, by the due date. One who did that loses none of it.
5. Upkeep is lost only for the days when the village had no route.
6. A repair restores the clawback that the report said it would, and never makes a builder owe more.
7. No report is given for a case with a *misdated* repair: one that's dated before an acceptance that
   came on or before its finding. Neither `as_of` nor `failed_from` makes a difference.
8. Entering an outstanding repair on the report's date never makes a case refused.
9. No rupee is demanded or refunded twice. Where no refund is dated later, entering every
   `to_recover` and `to_refund` on the report's date is never refused, and settles every account.
   Nobody is asked for more than they were paid.
10. The builders' shares add up exactly to the totals. A statement shows no other builder's money,
    and another's recoveries and refunds never change it.
11. Builders, recoveries and refunds change no date or amount outside `accounts`. A case without
    them has no `accounts`, and its summary says nothing of them.
12. The first payment for a village's day is never treated as a duplicate for that day.
13. The rule on duplicates changes no date or amount in a case with no duplicated day.
14. Every possible repeat gets a warning, nothing else does, and a statement never shows another
    builder's. A warning changes no date, amount or refusal.
15. A statement agrees with the full report on everything that it lists.

## Other rules
- A link or a village counts from the day that it's accepted, and works again on the day of its
  repair. One with no acceptance date never counts.
- A village connection that's rejected, or isn't accepted yet, cuts off the villages beyond it. Where
  the fiber only passes a village, the map has to show a junction with a spur.
- The allowed period starts on the day of the finding, with one length for the whole program. A
  repair on its last day is in time.
- A repair in time doesn't win back upkeep, since the village had no service on those days.
- Money is owed even while a repair could still be made in time. The report says how much of it
  repairs would restore.
- A late milestone earns the `late_amount` in its terms, or nothing without one.
- A later outage doesn't undo a milestone whose target was truly met before it. It only costs upkeep.
- A payment that the map doesn't support, even with no findings, is clawed back too. The report shows
  that part separately.
- A percentage is of all the district's villages on the map, accepted or not, and is rounded up.
- A village counts for its own district, whichever districts its route crosses.
- A milestone that was paid but isn't reached is clawed back in full, even before its due date.
- A milestone that was underpaid isn't set against what's owed on others.
- Each finding has its own repair period, so a second finding on a link doesn't extend the first's.
- A repair closes only the finding that it's entered on, since two findings on one link may be two
  different defects.
- A repair in time keeps the milestone even if the part fails again that day.
- A link or a village has one acceptance date, so accepting it again replaces the original.
- An outstanding repair is listed once for a link or a village, and its amounts suppose that all of
  its open findings are closed. They cover milestones only, and no upkeep.
- Upkeep is spread evenly over its period, and days after `as_of` aren't lost yet.
- A day of an upkeep payment is *duplicated* if an earlier payment for the same village covers it,
  even if that day hasn't come yet. Earlier is by `paid_on`, and then by order in the case. A payment
  of zero covers no days, and one made after `as_of` is left out.
- A payment's share for its duplicated days is owed, even without the findings. It can lose only its
  other days. Each of the two shares is rounded down, so together they can leave the builder a paisa.
- A duplicated day on which the village had no route is owed by the later payment only as
  duplicated. The first payment still loses it.
- A payment of zero is never listed as a duplicate, even if an earlier one covers its period.
- A payment with a duplicated day is listed even if its share rounds down to nothing. A summary or a
  statement mentions duplicates only if it has one to list.
- A finding lists a village if, on a day of the fault, fiber that was cut off that day ran from the
  rejected part to the village without going upstream. So a village can be listed under several
  findings.
  - A site or a link is *cut off* on a day when it has a route on paper, but none that works. Fiber
    that wasn't accepted yet isn't cut off, so it joins nothing.
  - It's *upstream* on a day when every route to the rejected part passes it, on the map as accepted
    by that day.
- A case is refused whole for an unknown field or id, a repeated id, a link from a site to itself, a
  finding on an exchange or a junction, a failure dated after its finding or its repair, a target
  above the district's number of villages, a negative amount, a `late_amount` above its `amount`, or
  a period that ends before it starts.
- A repair that isn't misdated can come before its finding, and is then in time.
- Of several misdated repairs, the refusal names the first in the case. If the case has another
  problem too, it names that instead.
- Ids and builders' names are compared exactly. Sites and links share one set of ids, and so do all
  four kinds of payment.
- A builder answers for its districts' milestones and its villages' upkeep, wherever the fault lay.
  Its `restorable` supposes that every outstanding repair is made, in anyone's district.
- A district that changes builder takes its payments and debts along. Recoveries and refunds stay
  with the builder that they name.
- One builder's refund is never set against another's debt.
- Recovering too much isn't refused, even if it's more than was paid. It shows as money to refund.
- Whatever the report's date, a case is refused if only some districts name a builder, if a recovery
  or a refund names an unknown one, or if at the end of any day a builder's refunds so far exceed its
  recoveries so far. Of several such builders, the refusal names the first on the map.
- Recoveries and refunds after `as_of` are listed last among the later payments, recoveries first. A
  statement doesn't list later payments.
- A case is refused if its recoveries by `as_of` and all that's still to recover are too much to add
  up, at over 9 × 10^16 rupees. That's checked last, even after misdated repairs.
- A recovery is never a possible repeat of a refund, or the other way round.
- The summary groups the digits of a count of further villages as it does amounts: "1,29,219 more".
- A statement lists recoveries and then refunds, each in the case's order. If the case is refused,
  that's reported before an unknown `--builder`.
- A statement lists only the findings that cut off one of the builder's villages.
- If a finding rejects another builder's village, a statement says "another builder's village" and
  doesn't name it. It names any link.
