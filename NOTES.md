# Notes

## Open questions
The spec and the ticket leave this open. It has the answer that the package goes by today.

- **Should a purchase with daily orders take time in step with the plan as it was given?** Today its
  orders count as part of the plan (rule 13), since each is an arrival that's added up on every later
  day. So with an order for each pool on every day, twice the days take three to four times as long.

## Rules that must always hold
1. A host's capacity never leaves its pool before every migration off it has finished. If one runs
   late, the removal waits, even if the host's replacement has arrived.
2. Each workload's load for the day, growth included, is counted in exactly one pool every day,
   however late its migrations run. It's never lost or doubled.
3. The exhaustion day is the earliest day on which some resource's use exceeds its limit. If no day
   is reported, there's no such day within the horizon.
4. The cause that's named really did push that resource over on that day.
5. Growth is only blamed on a pool or a workload whose demand for that resource rose on that day.
6. A plan, a forecast or an offer that makes no sense is refused. It never turns into an "all clear".
7. Projecting the plan with the orders added gives the projection that came with them, which is short
   on just the days of its gaps.
8. Nothing is bought early or in excess. With one pack fewer in any order, and counting only the
   orders before it, a helped resource is short in that order's period.
9. A host never leaves before its replacement has arrived.
10. Swapping a host for as much capacity in the same pool never lowers that pool's capacity on any
    day, below what it would be with no swap, by more than a float's error.
11. Doing as an overdue refusal advises gives the answer for the plan as it really stands.
12. A swap that doesn't lower a resource's capacity is never the cause of its shortage.
13. The time grows only in step with the plan's size times the number of days. A purchase's orders
    count as part of its plan.

## Other rules
- A headroom is an amount or a percentage. A percentage is of that day's capacity, so it moves as
  hardware comes and goes. An amount counts, in each resource, as at most that day's capacity.
- A pool's forecast is its whole demand as if nothing migrated, so it includes the growth of the
  workloads that start there. Its remaining demand is that forecast less those workloads' loads for
  the day, and never below zero. Its use is that plus the day's load of each workload that's in it.
- A workload's load is the plan's today, and on any day for which it has no forecast. Its lookup is
  asked at most once for each workload and day. A load that's negative or not finite is refused.
- A workload is in the pool that it's leaving until the day its migration finishes. No room is
  reserved for a second copy.
- The cause is whatever tips the resource over, taking the day in this order: even swaps and whatever
  makes room, growth, incoming workloads with that day's load, and other removed hosts. Changes of
  one kind go in the plan's order.
- A swap's hosts and its arrival are each rounded to six decimals before they're compared. It's also
  even if a float's error could explain the excess, which is 2^-52 of the arrival for each of those
  hosts, and for eight more.
- A swap that's only even once it's rounded can still tip a full pool over. If the pool is short from
  the start of the day, though its use hasn't risen (or today, though its current use fits), then
  rules 4 and 5 come first, and that swap's hosts are taken like any others.
- Where growth is the cause, what's named is whatever rose most in that resource since the day
  before, with each rise rounded to six decimals. That's the pool's remaining demand, or a workload
  that was in the pool on both days. Ties go to the pool, and then by the plan's order.
- Only something that did rise is named, even if every rise is zero to six decimals. A rise in the
  pool's remaining demand that a float's error could explain only counts if no workload rose.
- A workload can rise by going back to the plan's load, on a day for which it has no forecast. No
  model is named then, which reads "the growth of search (no forecast)".
- A day's figures come after all of that day's changes, today's included. So a host can go on the
  day that its last migration finishes, and hardware that arrives on a day prevents a shortage
  on it.
- Use and the limit are each rounded to six decimals before they're compared, so an excess of less
  than a millionth may not count as a shortage.
- Nor does an excess that a float's error could explain, and the limit is then reported as equal to
  the use. That allowance is 2^-52 of the pool's totals for each of its changes, and for eight more.
  Its totals are its capacity with all arrivals so far, plus the highest load so far of the workloads
  that start in it. Removals that slightly exceed the capacity get the same allowance, and workloads
  that slightly exceed the current use get a like one, which goes by that use.
- A workload's migrations are listed by due day. One that's late or stalled holds up those after it,
  and so their hosts too.
- An arrival or a migration that should have finished before today is refused, since there's no
  telling whether the pools' figures include it. A migration can be marked late or stalled instead.
- Of a workload's overdue migrations, the first is named. One that's listed before it, as late or
  stalled, must have finished if this one has, so the advice is to leave that out too.
- A decommission with no replacement, whose day has passed, happens today, or as soon as its
  migrations have finished.
- A decommission with a replacement goes by that arrival's day, and its own day has no effect.
- A swap's figures are added up like any other arrival's and decommission's. So swapping 7e11 + 0.3
  out of 1e12 + 0.1 leaves 0.0001 less, which the allowance covers.
- A replacement has to be the name of one of the plan's arrivals, and not of an order that a purchase
  has yet to make.
- Removing more than a pool has is only refused if it would happen by the last day.
- Each host that a migration names has to be one that's decommissioned from the pool it leaves.
- Pools, arrivals, workloads and hosts each need names that are unique among their kind.
- A pool's workloads can't add up to more than it uses now.
- An order is the fewest packs that, with the earlier orders, leave no helped resource short in its
  period, or as many whole packs as the room still allows. Decommissions don't add to the room.
- Later orders don't count in judging an order. Each adds to the allowance for a float's error, so a
  pack can be bought for an excess that's so slight that the finished plan would have let it pass.
- A purchase is refused first for whatever a projection refuses without the orders, even if they'd
  have made up for it. Next comes the first bad offer in the list, and last a total that overflows,
  or figures that are too far apart in size, once the orders are counted.
- Each order is one arrival, and they count after the plan's own, in the order that they're listed.
  Adding them to the plan in another order can move a figure by a float's error.
- An order's arrival is named like "order for web on day 90". If the plan has anything of that name,
  of any kind, it gets " (2)" or the next number that's free.
- The room is for one answer. Arrivals that are in the plan don't use it up, even if they came from
  an earlier answer.
