// Works out what a plan does to one pool on each day.

part of headroom

// The parts of a plan that touch one pool. Each day's figures are worked out afresh from these, and
// not from the day before, so that rounding errors can't build up.
type Schedule {
  pool: Pool,
  arrivals: List<Arrival>,
  removals: [Removal],
  // One for each of those removals.
  losses: List<Loss>,
  // Those that are in the pool at any time.
  workloads: List<read Workload>,
  // Each of those workloads' stays here.
  stays: List<[Stay]>,
  answers: read Answers,
  // Each of those workloads' loads, so that they needn't be found in `answers` every day.
  loads: List<[Resources]>,
  // Each day's load of the workloads that start here, which the pool's own forecast includes.
  starting_loads: List<Resources>,
  // The highest of those by each day.
  peak_loads: List<Resources>,
  // The claims are about the whole plan, which the code doesn't need.
  plan: ProofOnly<Plan>,
  all_removals: ProofOnly<List<Removal>>,
}
  claim reports_removals(@plan, @all_removals)
  claim identical(@arrivals, arrivals_to(@plan.arrivals, @pool.name))
  claim identical(@removals, removals_from(@all_removals, @pool.name))
  claim identical(@workloads, visitors(@plan.workloads, @pool.name))
  claim lists_losses(@losses, @removals)
  claim lists_stays(@stays, @workloads, @pool.name)
  claim lists_loads(@loads, @workloads, @answers)
  claim every day, load in @starting_loads {
    identical(load, starters_load(@workloads, @answers, @pool.name, day))
  }
  claim @peak_loads.size == @starting_loads.size
  claim every day, load in @peak_loads {
    identical(load, peak_load(@workloads, @answers, @pool.name, day))
  }

fn Schedule.capacity_on(self, day: Day) -> Resources {
  claim identical(
    result,
    @pool.capacity + arrived_capacity(@arrivals, @pool.name, day) - done_capacity(@removals, day),
  )

  @pool.capacity + @arrived_by(day) - @removed_by(day)
}

fn Schedule.removed_by(self, day: Day) -> Resources {
  claim identical(result, done_capacity(@removals, day))

  var removed = Resources {}
  for loss in @losses {
    if loss.is_done_by(day) { removed += loss.capacity }
  }

  removed
}

fn Schedule.arrived_by(self, day: Day) -> Resources {
  claim identical(result, arrived_capacity(@arrivals, @pool.name, day))

  var arrived = Resources {}
  for arrival in @arrivals {
    if arrival.day <= day { arrived += arrival.capacity }
  }

  arrived
}

fn Schedule.allowance_on(self, day: Day) -> Resources {
  claim identical(result, scheduled_allowance(self, day))

  @pool.allowance(@arrived_by(day), @peak_loads[day], @change_count())
}

fn Schedule.change_count(self) -> Int { @arrivals.size + @removals.size + @workloads.size }

// The pool's demand without the workloads that start here. If it's below their load, nothing else
// is left, and they still count in full.
fn Schedule.remaining_on(self, day: Day, demand: Resources) -> Resources {
  demand.beyond(@starting_loads[day])
}

fn Schedule.used_on(self, day: Day, demand: Resources) -> Resources {
  claim identical(
    result,
    remaining_demand(@workloads, @answers, @pool.name, day, demand)
      + load_on_day(@workloads, @answers, @pool.name, day),
  )

  // Without growth, reading `loads` would only slow a large plan down.
  has_growth = not @answers.is_empty()
  var load = Resources {}
  for at, workload in @workloads {
    invariant identical(load, load_on_day(@workloads[..at], @answers, @pool.name, day))

    if not @is_here(at, day) { continue }
    load += if has_growth { workload.load_on(day, @loads[at]) } else { workload.load }
  }

  @remaining_on(day, demand) + load
}

// Whether the workload at this position is in the pool on a day.
fn Schedule.is_here(self, at: Int, day: Day) -> Bool {
  proved require 0 <= at < @workloads.size
  claim result == is_in(@workloads[at], @pool.name, day)

  @stays[at].any(stay => stay.includes(day))
}
