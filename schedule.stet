// Works out what a plan does to one pool on each day.

part of headroom

// The parts of a plan that touch one pool. Each day's figures are worked out afresh from these, and
// not from the day before, so that rounding errors can't build up.
type Schedule {
  pool: Pool,
  arrivals: List<Arrival>,
  removals: [Removal],
  // One for each of those removals.
  losses: List<Loss>,
  // Those that are in the pool at any time.
  workloads: List<read Workload>,
  // Each of those workloads' stays here.
  stays: List<[Stay]>,
  answers: read Answers,
  // Each of those workloads' loads, so that they needn't be found in `answers` every day.
  loads: List<[Resources]>,
  // Each day's load of the workloads that start here, which the pool's own forecast includes.
  starting_loads: List<Resources>,
  // The highest of those by each day.
  peak_loads: List<Resources>,
}
  claim every arrival in @arrivals { arrival.pool == @pool.name }
  claim lists_losses(@losses, @removals)
  claim lists_stays(@stays, @workloads, @pool.name)
  claim lists_loads(@loads, @workloads, @answers)
  claim every day, load in @starting_loads {
    identical(load, starters_load(@workloads, @answers, @pool.name, day))
  }
  claim @peak_loads.size == @starting_loads.size
  claim every day, load in @peak_loads {
    identical(load, peak_load(@workloads, @answers, @pool.name, day))
  }

// A plan's changes by the name of each pool that they touch, in the plan's order.
type Changes {
  arrivals: Map<Text, List<Arrival>>,
  removals: Map<Text, List<Removal>>,
  visitors: Map<Text, List<Visitor>>,
}
  claim every pool, group in @arrivals {
    every arrival in group { arrival.pool == pool }
  }
  claim every pool, group in @visitors {
    every visitor in group { are_stays(visitor.stays, visitor.workload, pool) }
  }

fn Plan.changes(self, removals: [Removal]) -> Changes {
  claim lists_changes(result, self, removals)

  Changes {
    arrivals: @arrivals.group_by(arrival => arrival.pool),
    removals: removals.group_by(removal => removal.decommission.pool),
    visitors: @visitors_by_pool(),
  }
}

fn Plan.visitors_by_pool(self) -> Map<Text, List<Visitor>> {
  claim every pool: Text { lists_visitors(result.get(pool) else [], @workloads, pool) }

  var groups = Map<Text, List<Visitor>>()
  for at, workload in @workloads {
    invariant every pool: Text {
      lists_visitors(groups.get(pool) else [], @workloads[..at], pool)
    }

    by_pool = workload.stays()
    for pool, stays in by_pool {
      invariant every name: Text {
        lists_visitors(
          groups.get(name) else [],
          @workloads[..if by_pool.has(name) and not _rest.has(name) { at + 1 } else { at }],
          name,
        )
      }

      groups.get_or_insert(pool, []).push(Visitor { workload, stays })
    }
  }

  groups
}

fn Changes.schedule_for(self, pool: Pool, answers: Answers, day_count: Size) -> Schedule {
  own: [Visitor] = @visitors.get(pool.name) else []
  workloads: List<read Workload> = own.map(visitor => visitor.workload)
  loads: List<[Resources]> = workloads.map(workload => answers.get(workload.name)?.loads else [])
  starting = starting_loads(workloads, answers, loads, pool.name, day_count)
  peak_loads = peaks(starting)
  prove every day, peak in peak_loads {
    identical(peak, peak_load(workloads, answers, pool.name, day))
  }

  removals: [Removal] = @removals.get(pool.name) else []
  Schedule {
    pool,
    arrivals: @arrivals.get(pool.name) else [],
    removals,
    losses: removals.map(removal => Loss {
      capacity: removal.decommission.capacity,
      day: removal.day,
    }),
    starting_loads: starting,
    peak_loads,
    workloads,
    stays: own.map(visitor => visitor.stays[..]),
    answers,
    loads,
  }
}

// The answers are only here for the claims.
fn starting_loads(
  workloads: [read Workload],
  answers: Answers,
  loads: [[Resources]],
  pool: Str,
  day_count: Size,
) -> List<Resources> {
  proved require lists_loads(loads, workloads, answers)
  claim result.size == day_count
  claim every day, load in result {
    identical(load, starters_load(workloads, answers, pool, day))
  }

  if loads.all(own => own.is_empty()) {
    prove every day in 0..day_count {
      identical(starters_load(workloads, answers, pool, day), load_at_start(workloads, pool))
    } by {
      fixed_loads_stay(workloads, answers, pool, day)
    }

    return List.filled(day_count, starting_load(workloads, pool))
  }

  var totals = List.filled(day_count, Resources {})
  for at, workload in workloads {
    if workload.pool != pool { continue }
    for day in 0..day_count { totals[day] += workload.load_on(day, loads[at]) }
  }

  totals
}

fn peaks(loads: [Resources]) -> List<Resources> {
  claim are_peaks(result, loads)

  var highest = List<Resources>()
  highest.reserve(loads.size)
  for load in loads {
    highest.push((highest.last() else Resources {}).at_least(load))
  }

  highest
}

fn starting_load(workloads: [read Workload], pool: Str) -> Resources {
  claim identical(result, load_at_start(workloads, pool))

  var load = Resources {}
  for workload in workloads {
    if workload.pool == pool { load += workload.load }
  }

  load
}

fn Schedule.capacity_on(self, day: Day) -> Resources {
  claim identical(
    result,
    @pool.capacity + arrived_capacity(@arrivals, @pool.name, day) - done_capacity(@removals, day),
  )

  @pool.capacity + @arrived_by(day) - @removed_by(day)
}

fn Schedule.removed_by(self, day: Day) -> Resources {
  claim identical(result, done_capacity(@removals, day))

  var removed = Resources {}
  for loss in @losses {
    if loss.is_done_by(day) { removed += loss.capacity }
  }

  removed
}

fn Schedule.arrived_by(self, day: Day) -> Resources {
  claim identical(result, arrived_capacity(@arrivals, @pool.name, day))

  var arrived = Resources {}
  for arrival in @arrivals {
    if arrival.day <= day { arrived += arrival.capacity }
  }

  arrived
}

fn Schedule.allowance_on(self, day: Day) -> Resources {
  claim identical(result, scheduled_allowance(self, day))

  @pool.allowance(@arrived_by(day), @peak_loads[day], @change_count())
}

fn Schedule.change_count(self) -> Int { @arrivals.size + @removals.size + @workloads.size }

// The pool's demand without the workloads that start here. If it's below their load, nothing else
// is left, and they still count in full.
fn Schedule.remaining_on(self, day: Day, demand: Resources) -> Resources {
  demand.beyond(@starting_loads[day])
}

fn Schedule.used_on(self, day: Day, demand: Resources) -> Resources {
  claim identical(
    result,
    remaining_demand(@workloads, @answers, @pool.name, day, demand)
      + load_on_day(@workloads, @answers, @pool.name, day),
  )

  // Without growth, reading `loads` would only slow a large plan down.
  has_growth = not @answers.is_empty()
  var load = Resources {}
  for at, workload in @workloads {
    invariant identical(load, load_on_day(@workloads[..at], @answers, @pool.name, day))

    if not @is_here(at, day) { continue }
    load += if has_growth { workload.load_on(day, @loads[at]) } else { workload.load }
  }

  @remaining_on(day, demand) + load
}

// Whether the workload at this position is in the pool on a day.
fn Schedule.is_here(self, at: Int, day: Day) -> Bool {
  proved require 0 <= at < @workloads.size
  claim result == is_in(@workloads[at], @pool.name, day)

  @stays[at].any(stay => stay.includes(day))
}
