// Sorts a plan's changes out by pool, and makes each pool's schedule from them.

part of headroom

// A plan, with its removal days worked out and its changes grouped by the name of each pool that
// they touch. Every list is in the plan's order.
type Timetable {
  plan: read Plan,
  answers: read Answers,
  removals: List<Removal>,
  arrivals_by_pool: Map<Text, List<Arrival>>,
  removals_by_pool: Map<Text, List<Removal>>,
  visitors_by_pool: Map<Text, List<Visitor>>,
}
  claim reports_removals(@plan, @removals) and waits_for_replacements(@plan, @removals)
  claim every pool: Text {
    identical(@arrivals_by_pool.get(pool) else [], arrivals_to(@plan.arrivals, pool))
      and identical(@removals_by_pool.get(pool) else [], removals_from(@removals, pool))
      and lists_visitors(@visitors_by_pool.get(pool) else [], @plan.workloads, @answers, pool)
  }

fn Timetable.new(plan: Plan, answers: Answers) -> Timetable {
  proved require have_unique_arrival_names(plan.arrivals)
  claim identical(result.plan, plan) and identical(result.answers, answers)

  removals = plan.removals()
  Timetable {
    plan,
    answers,
    arrivals_by_pool: plan.arrivals.group_by(arrival => arrival.pool),
    removals_by_pool: removals.group_by(removal => removal.decommission.pool),
    visitors_by_pool: plan.visitors_by_pool(answers),
    removals,
  }
}

fn Plan.visitors_by_pool(self, answers: Answers) -> Map<Text, List<Visitor>> {
  claim every pool: Text {
    lists_visitors(result.get(pool) else [], @workloads, answers, pool)
  }

  var groups = Map<Text, List<Visitor>>()
  for at, workload in @workloads {
    invariant every pool: Text {
      lists_visitors(groups.get(pool) else [], @workloads[..at], answers, pool)
    }

    loads: [Resources] = answers.get(workload.name)?.loads else []
    by_pool = workload.stays()
    for pool, stays in by_pool {
      invariant every name: Text {
        lists_visitors(
          groups.get(name) else [],
          @workloads[..if by_pool.has(name) and not _rest.has(name) { at + 1 } else { at }],
          answers,
          name,
        )
      }

      groups.get_or_insert(pool, []).push(Visitor { workload, stays, loads })
    }
  }

  groups
}

// A schedule has figures for every day, so each is made when it's needed, and isn't kept.
fn Timetable.schedule_for(self, pool: Pool, forecasts: [Forecast]) -> Schedule {
  starting_loads = @starting_loads(pool.name, forecasts.size)
  peak_loads = peaks(starting_loads)
  removals: [Removal] = @removals_by_pool.get(pool.name) else []
  Schedule {
    pool,
    forecasts,
    arrivals: @arrivals_by_pool.get(pool.name) else [],
    removals,
    losses: removals.map(removal => Loss {
      capacity: removal.decommission.capacity,
      day: removal.day,
    }),
    visitors: @visitors_by_pool.get(pool.name) else [],
    answers: @answers,
    hosted_loads: @hosted_loads(pool.name, forecasts.size),
    starting_loads,
    peak_loads,
    plan: proof_only(@plan),
    all_removals: proof_only(@removals),
  }
}

// Each day's load of the workloads that are in a pool. It takes one workload at a time, since a
// large pool's are too much memory to read again for every day.
fn Timetable.hosted_loads(self, pool: Str, day_count: Size) -> List<Resources> {
  spec workloads = workloads_visiting(@plan.workloads, pool)

  claim result.size == day_count and are_hosted_loads(result, @plan.workloads, @answers, pool)

  visitors: [Visitor] = @visitors_by_pool.get(pool) else []
  var totals = List.filled(day_count, Resources {})
  for at, visitor in visitors {
    invariant totals.size == day_count
    invariant every day, total in totals {
      identical(total, load_on_day(workloads[..at], @answers, pool, day))
    }

    visitor.add_load(edit totals)
  }

  totals
}

// Each day's load of the workloads that start in a pool.
fn Timetable.starting_loads(self, pool: Str, day_count: Size) -> List<Resources> {
  spec workloads = workloads_visiting(@plan.workloads, pool)

  claim result.size == day_count and are_starting_loads(result, @plan.workloads, @answers, pool)

  visitors: [Visitor] = @visitors_by_pool.get(pool) else []
  has_growth = visitors.any(visitor => not visitor.loads.is_empty())

  // Without growth, every day's total is today's.
  var totals = List.filled(if has_growth { day_count } else { 1 }, Resources {})
  for at, visitor in visitors {
    invariant totals.size == if has_growth { day_count } else { 1 }
    invariant every day, total in totals {
      identical(total, starters_load(workloads[..at], @answers, pool, day))
    }

    if visitor.workload.pool != pool { continue }
    for day, edit total in totals { total += visitor.load_on(day) }
  }

  if has_growth { return totals }
  prove every day in 0..day_count {
    identical(starters_load(workloads, @answers, pool, day), totals[0])
  } by {
    fixed_loads_stay(workloads, @answers, pool, day)
    fixed_loads_stay(workloads, @answers, pool, 0)
  }

  List.filled(day_count, totals[0])
}

fn peaks(loads: [Resources]) -> List<Resources> {
  claim are_peaks(result, loads)

  var highest = List<Resources>()
  highest.reserve(loads.size)
  for load in loads {
    highest.push((highest.last() else Resources {}).at_least(load))
  }

  highest
}
