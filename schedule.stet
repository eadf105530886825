// Works out what a plan does to one pool on each day.

part of headroom

// One pool's forecasts, and the parts of a plan that touch it. Each day's figures are worked out
// afresh from these, and not from the day before, so that rounding errors can't build up.
type Schedule {
  pool: Pool,
  // One for each day, from today through the last.
  forecasts: [Forecast],
  arrivals: [Arrival],
  removals: [Removal],
  // Those removals again, for speed. They're added up on every day, and without their names a large
  // pool's are far less memory to read.
  losses: List<Loss>,
  visitors: [Visitor],
  answers: read Answers,
  // Each day's load of the workloads that are here on that day.
  hosted_loads: List<Resources>,
  // Each day's load of the workloads that start here, which the pool's own forecast includes.
  starting_loads: List<Resources>,
  // The highest of those by each day.
  peak_loads: List<Resources>,
  // The claims are about the whole plan, which the code doesn't need.
  plan: ProofOnly<Plan>,
  all_removals: ProofOnly<List<Removal>>,
}
  claim reports_removals(@plan, @all_removals)
  claim identical(@arrivals, arrivals_to(@plan.arrivals, @pool.name))
  claim identical(@removals, removals_from(@all_removals, @pool.name))
  claim lists_losses(@losses, @removals)
  claim lists_visitors(@visitors, @plan.workloads, @answers, @pool.name)
  claim are_hosted_loads(@hosted_loads, @plan.workloads, @answers, @pool.name)
  claim are_starting_loads(@starting_loads, @plan.workloads, @answers, @pool.name)
  claim @forecasts.size == @hosted_loads.size == @starting_loads.size == @peak_loads.size
  claim every day, load in @peak_loads {
    identical(
      load,
      peak_load(workloads_visiting(@plan.workloads, @pool.name), @answers, @pool.name, day),
    )
  }

// When a removal happens, and how much it takes.
type Loss { capacity: Resources, day: Day? }

fn Loss.is_done_by(self, day: Day) -> Bool { is_by(@day, day) }

// A workload that's ever meant to be in the pool, and its stays there. Its loads are those in the
// answers, and are kept here so that they needn't be looked up by name on every day.
type Visitor { workload: read Workload, stays: List<Stay>, loads: [Resources] }

fn Visitor.is_here(self, day: Day) -> Bool {
  claim result == is_staying(@stays, day)

  @stays.any(stay => stay.includes(day))
}

fn Visitor.load_on(self, day: Day) -> Resources { @workload.load_on(day, @loads) }

// Adds its load to the total for each day on which it's here.
fn Visitor.add_load(self, edit totals: [Resources]) {
  proved require are_apart(@stays)
  claim every day, total in totals {
    before = (old totals)[day]
    identical(total, if is_staying(@stays, day) { before + @load_on(day) } else { before })
  }

  for stay in @stays {
    first = max(stay.from else continue, 0)
    end = min(stay.until else totals.size, totals.size)
    for day in first..end { totals[day] += @load_on(day) }
  }
}

fn Schedule.capacity_on(self, day: Day) -> Resources {
  claim identical(
    result,
    @pool.capacity + arrived_capacity(@arrivals, @pool.name, day) - done_capacity(@removals, day),
  )

  @pool.capacity + @arrived_by(day) - @removed_by(day)
}

fn Schedule.removed_by(self, day: Day) -> Resources {
  claim identical(result, done_capacity(@removals, day))

  var removed = Resources {}
  for loss in @losses {
    if loss.is_done_by(day) { removed += loss.capacity }
  }

  removed
}

fn Schedule.arrived_by(self, day: Day) -> Resources {
  claim identical(result, arrived_capacity(@arrivals, @pool.name, day))

  var arrived = Resources {}
  for arrival in @arrivals {
    if arrival.day <= day { arrived += arrival.capacity }
  }

  arrived
}

fn Schedule.allowance_on(self, day: Day) -> Resources {
  claim identical(result, scheduled_allowance(self, day))

  @pool.allowance(@arrived_by(day), @peak_loads[day], @change_count())
}

fn Schedule.change_count(self) -> Int { @arrivals.size + @removals.size + @visitors.size }

// The pool's demand without the workloads that start here. If it's below their load, nothing else
// is left, and they still count in full.
fn Schedule.remaining_on(self, day: Day) -> Resources {
  @forecasts[day].demand.beyond(@starting_loads[day])
}

fn Schedule.used_on(self, day: Day) -> Resources {
  claim identical(
    result,
    remaining_demand(@workloads(), @answers, @pool.name, day, @forecasts[day].demand)
      + load_on_day(@workloads(), @answers, @pool.name, day),
  )

  @remaining_on(day) + @hosted_loads[day]
}
