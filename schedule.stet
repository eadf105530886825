// Works out what a plan does to one pool on each day.

part of headroom

// The parts of a plan that touch one pool. Each day's figures are worked out afresh from these, and
// not from the day before, so that rounding errors can't build up.
type Schedule {
  pool: Pool,
  arrivals: List<Arrival>,
  removals: List<Removal>,
  // Those that are in the pool at any time.
  workloads: List<Workload>,
  // The load of the workloads that start here, which every forecast for the pool includes.
  starting_load: Resources,
}
  claim every arrival in @arrivals { arrival.pool == @pool.name }

fn Plan.schedule_for(self, pool: Pool, removals: [Removal]) -> Schedule {
  Schedule {
    pool,
    arrivals: @arrivals.filter(arrival => arrival.pool == pool.name),
    removals: removals.filter(removal => removal.decommission.pool == pool.name),
    workloads: @workloads.filter(workload => workload.visits(pool.name)),
    starting_load: @starting_load(pool.name),
  }
}

fn Plan.starting_load(self, pool: Str) -> Resources {
  claim identical(result, load_at_start(@workloads, pool))

  var load = Resources {}
  for workload in @workloads {
    if workload.pool == pool { load += workload.load }
  }

  load
}

fn Schedule.capacity_on(self, day: Day) -> Resources {
  claim identical(
    result,
    @pool.capacity + arrived_capacity(@arrivals, @pool.name, day) - done_capacity(@removals, day),
  )

  var removed = Resources {}
  for at, removal in @removals {
    invariant identical(removed, done_capacity(@removals[..at], day))

    if removal.is_done_by(day) { removed += removal.decommission.capacity }
  }

  @pool.capacity + @arrived_by(day) - removed
}

fn Schedule.arrived_by(self, day: Day) -> Resources {
  claim identical(result, arrived_capacity(@arrivals, @pool.name, day))

  var arrived = Resources {}
  for arrival in @arrivals {
    if arrival.day <= day { arrived += arrival.capacity }
  }

  arrived
}

// Takes the plan's workloads out of the demand, and adds back those that are here on this day. If
// the demand has fallen below their load, nothing else is left, and they still count in full.
fn Schedule.used_on(self, day: Day, demand: Resources) -> Resources {
  claim identical(result, demand.beyond(@starting_load) + load_on_day(@workloads, @pool.name, day))

  var load = Resources {}
  for at, workload in @workloads {
    invariant identical(load, load_on_day(@workloads[..at], @pool.name, day))

    if workload.pool_on(day) == @pool.name { load += workload.load }
  }

  demand.beyond(@starting_load) + load
}

// The one pool in which a workload's load is counted on a day.
pub fn Workload.pool_on(self, day: Day) -> Str {
  claim is_in(self, result, day)
  claim every pool: Text {
    if is_in(self, pool, day) { pool == result }
  }

  finished = @finished_count(day)
  if finished == 0 { @pool } else { @migrations[finished - 1].to }
}

// How many migrations have finished by a day. One that's unfinished holds up all those after it.
fn Workload.finished_count(self, day: Day) -> Int {
  @migrations.find_where(migration => not migration.can_finish_by(day)) else @migrations.size
}

fn Workload.visits(self, pool: Str) -> Bool {
  @pool == pool or @migrations.any(migration => migration.to == pool)
}

// When a migration finishes, if no earlier one holds it up. It's none if it's stalled.
fn Migration.expected_day(self) -> Day? {
  match @progress {
    :on_time => @due
    :late_until(day) => day
    :stalled => none
  }
}

fn Migration.can_finish_by(self, day: Day) -> Bool {
  @expected_day() is some(expected) and expected <= day
}
