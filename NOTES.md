# Notes

## Open questions
The spec leaves these open. Each has the answer that the package goes by today.

- **Is the headroom margin an amount or a percentage?** A pool may give either. A percentage is of
  that day's capacity, so it moves as hardware comes and goes.
- **Does the lookup's demand allow for the planned migrations?** No. It's the pool's whole demand as
  if no workload moved, and the package does the moving.
- **Does a migrating workload grow?** No. It carries a fixed load, and all growth stays in the pool
  whose model predicts it. So a fast-growing workload's destination needs that growth in its own
  model, or it can get a false "all clear". A load of 50 that doubles in a year, and moves to an empty
  pool with a limit of 80, is never reported. And if its old pool is retired, that one is reported as
  exhausted by the growth that was left behind. The alternative is a forecast for each workload.
- **Where is a workload while it's being migrated?** In the pool that it's leaving, until the day
  the migration finishes. No room is reserved for a second copy.
- **Which cause is named when several things happen on the exhaustion day?** The one that tips the
  resource over, taking the day in this order: whatever makes room, growth, incoming workloads, and
  removed hosts. Changes of one kind go in the plan's order.
- **Is a pool that's retired altogether exhausted?** With a fixed headroom it is, since it can't keep
  that much free, and so it ranks among the pools that need hardware. With a percentage, it isn't.
  The alternative is that a pool with no use and no capacity is never short.
- **Is a removal after the last day checked against the capacity?** No. Removing more than a pool has
  is only refused if it would happen by the last day, so a short projection can miss that mistake.

## Rules that must always hold
1. A host's capacity never leaves its pool before every migration off it has finished. If one runs
   late, the removal waits.
2. A migrating workload is counted in exactly one pool every day. It's never lost or doubled.
3. The exhaustion day is the earliest day on which some resource's use exceeds capacity minus
   headroom. If no day is reported, there's no such day within the horizon.
4. The cause that's named really did push that resource over on that day.
5. A plan or a forecast that makes no sense is refused. It never turns into an "all clear".

## Other rules
- A day's figures come after all of that day's changes, today's included. So a host can go on the
  day that its last migration finishes, and hardware that arrives on a day prevents a shortage
  on it.
- Use and the limit are each rounded to six decimals before they're compared, so an excess of less
  than a millionth may not count as a shortage.
- Nor does an excess that a float's error could explain, and the limit is then reported as equal to
  the use. That allowance is 2^-52 of the pool's totals for each of its changes, and for eight more.
  Its totals are its capacity with all arrivals so far, plus the load of the workloads that start in
  it. Removals that slightly exceed the capacity get the same allowance, and workloads that slightly
  exceed the current use get a like one, which goes by that use.
- A workload's migrations are listed by due day. One that's late or stalled holds up those after it,
  and so their hosts too.
- An arrival or a migration that should have finished before today is refused, since there's no
  telling whether the pools' figures include it. A migration can be marked late or stalled instead.
- A decommission whose day has passed happens today, or as soon as its migrations have finished.
- Each host that a migration names has to be one that's decommissioned from the pool it leaves.
- Pools, arrivals, workloads and hosts each need names that are unique among their kind.
- A pool's workloads can't add up to more than it uses now. If its forecast later falls below their
  load, they still count in full, and the rest of its demand counts as zero.
