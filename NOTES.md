# Notes

## Rules that must always hold
1. A host's capacity never leaves its pool before its replacement has arrived, nor before every
   migration off it has finished.
2. Each workload's load for the day, growth included, is counted in exactly one pool every day,
   however late its migrations run. It's never lost or doubled.
3. The exhaustion day is the earliest day on which some resource's use exceeds its limit. If no day
   is reported, there's no such day within the horizon.
4. The cause that's named really did push that resource over on that day. Growth is only blamed on a
   pool or a workload whose demand for that resource rose on that day.
5. A swap that doesn't lower a resource's capacity is never the cause of its shortage. Nor does a
   swap for as much capacity leave its pool with less on any day than it would have with no swap, by
   more than a float's error.
6. A plan, a forecast or an offer that makes no sense is refused. It never turns into an "all
   clear".
7. Doing as an overdue refusal advises gives the answer for the plan as it really stands.
8. Projecting the plan with the orders added gives the projection that came with them, which is
   short on just the days of its gaps.
9. Nothing is bought early or in excess. With one pack fewer in any order, and counting only the
   orders before it, a helped resource is short in that order's period.
10. The time grows only in step with the plan's size times the number of days. A purchase's orders
    count as part of its plan's size.

## Other rules
These are the ones that neither SPEC.md nor README.md gives.

### Days
- A day's figures come after all of that day's changes, today's included. So a host can go on the
  day that its last migration finishes, and hardware that arrives on a day prevents a shortage on
  it.
- A workload is in the pool that it's leaving until the day its migration finishes. No room is
  reserved for a second copy.
- A workload's migrations are listed by due day. One that's late or stalled holds up those after it,
  and so their hosts too.
- A decommission with no replacement, whose day has passed, happens today, or as soon as its
  migrations have finished. One with a replacement waits for it, even beyond the last day.

### Causes
- A swap is even if its hosts add up to no more than its arrival, once each side is rounded to six
  decimals, or if a float's error could explain the excess. That's 2^-52 of the arrival for each of
  those hosts, and for eight more. An even swap counts at the start of the day. But if it's only even
  once it's rounded, and the pool is then short though its use hasn't risen (or today, though its
  current use fits), rule 4 comes first, and that swap's hosts are taken like any others.
- Rises in demand are compared to six decimals, and ties go to the pool, and then by the plan's
  order. Only something that did rise is named, even if every rise rounds to zero. A rise in the
  pool's remaining demand that's within the allowance only counts if no workload rose.
- A workload can rise by going back to the plan's load, on a day for which it has no forecast. That
  cause reads "the growth of search (no forecast)".

### Rounding and the allowance
- Use and the limit are each rounded before they're compared, so an excess of less than a millionth
  may not count as a shortage.
- A pool's allowance is 2^-52 of its totals for each of its changes, and for eight more. Its totals
  are its capacity with all arrivals so far, plus the highest load so far of the workloads that
  start in it. If an excess is within that, the limit is reported as equal to the use. Removals that
  slightly exceed the capacity get the same allowance, and workloads that slightly exceed the
  current use get a like one, which goes by that use.
- Each order is one arrival, which adds to the allowance, and later orders don't count in judging
  it. So a pack can be bought for an excess that's so slight that the finished plan would have let
  it pass.

### Refusals
- Pools, arrivals, workloads and hosts each need names that are unique among their kind.
- A pool's workloads can't add up to more than it uses now.
- Each host that a migration names has to be one that's decommissioned from the pool it leaves.
- A replacement has to be one of the plan's arrivals, so an order can only be named once it's added.
- Removing more than a pool has is only refused if it would happen by the last day.
- Of a workload's overdue migrations, the first is named.
- A projection is refused first for a flaw in the plan, then for a workload's forecast, and then
  pool by pool, for its forecast and then its totals.
- A purchase is refused first for whatever a projection refuses without the orders, even if they'd
  have made up for it. Next comes the first bad offer in the list, and last a total that overflows,
  or figures that are too far apart in size, once the orders are counted.

### Orders and gaps
- Nothing is ordered that would arrive after the last day.
- Orders are listed by order day, and then by the plan's order of pools. `first_needed` is the first
  day of an order's period on which a helped resource would be short with only the earlier orders,
  and `needed_for` lists those that would be.
- A gap is a longest run of days that are short for one reason, which is the first that applies, in
  the order that README.md lists them. Gaps are listed by pool, and then by day.
- The orders' arrivals count after the plan's own, in the order that they're listed. Adding them to
  the plan in another order can move a figure by a float's error.
- An order's arrival is named like "order for web on day 90". If the plan has anything of that name,
  of any kind, it gets " (2)" or the next number that's free.
- The room is for one answer. Arrivals that are in the plan don't use it up, even if they came from
  an earlier answer.
