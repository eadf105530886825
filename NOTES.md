# Notes

## Open questions
The spec leaves these open. Each has the answer that the package goes by today.

- **Is the headroom margin an amount or a percentage?** A pool may give either. A percentage is of
  that day's capacity, so it moves as hardware comes and goes.
- **Does the lookup's demand allow for the planned migrations?** No. It's the pool's whole demand as
  if no workload moved, and the package does the moving.
- **Does a migrating workload grow?** No. It carries a fixed load, and all growth stays in the pool
  whose model predicts it. So a fast-growing workload's destination needs that growth in its own
  model.
- **Where is a workload while it's being migrated?** In the pool that it's leaving, until the day the
  migration finishes. No room is reserved for a second copy.
- **Which cause is named when several things happen on the exhaustion day?** The one that tips the
  resource over, taking the day in this order: whatever makes room, growth, incoming workloads, and
  removed hosts. Changes of one kind go in the plan's order.

## Rules that must always hold
1. A host's capacity never leaves its pool before every migration off it has finished. If one runs
   late, the removal waits.
2. A migrating workload is counted in exactly one pool every day. It's never lost or doubled.
3. The exhaustion day is the earliest day on which some resource's use exceeds capacity minus
   headroom. If no day is reported, there's no such day within the horizon.
4. The cause that's named really did push that resource over on that day.
5. A plan or a forecast that makes no sense is refused. It never turns into an "all clear".
