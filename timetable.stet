// Sorts a plan's changes out by pool, and makes each pool's schedule from them.

part of headroom

// A plan, with its removal days worked out and its changes grouped by the name of each pool that
// they touch. Every list is in the plan's order.
type Timetable {
  plan: read Plan,
  answers: read Answers,
  removals: List<Removal>,
  arrivals_by_pool: Map<Text, List<Arrival>>,
  removals_by_pool: Map<Text, List<Removal>>,
  visitors_by_pool: Map<Text, List<Visitor>>,
}
  claim reports_removals(@plan, @removals) and waits_for_replacements(@plan, @removals)
  claim every pool: Text {
    identical(@arrivals_by_pool.get(pool) else [], arrivals_to(@plan.arrivals, pool))
      and identical(@removals_by_pool.get(pool) else [], removals_from(@removals, pool))
      and lists_visitors(@visitors_by_pool.get(pool) else [], @plan.workloads, pool)
  }

fn Timetable.new(plan: Plan, answers: Answers) -> Timetable {
  proved require are_named_apart(plan.arrivals)
  claim identical(result.plan, plan) and identical(result.answers, answers)

  removals = plan.removals()
  Timetable {
    plan,
    answers,
    arrivals_by_pool: plan.arrivals.group_by(arrival => arrival.pool),
    removals_by_pool: removals.group_by(removal => removal.decommission.pool),
    visitors_by_pool: plan.visitors_by_pool(),
    removals,
  }
}

fn Plan.visitors_by_pool(self) -> Map<Text, List<Visitor>> {
  claim every pool: Text { lists_visitors(result.get(pool) else [], @workloads, pool) }

  var groups = Map<Text, List<Visitor>>()
  for at, workload in @workloads {
    invariant every pool: Text {
      lists_visitors(groups.get(pool) else [], @workloads[..at], pool)
    }

    by_pool = workload.stays()
    for pool, stays in by_pool {
      invariant every name: Text {
        lists_visitors(
          groups.get(name) else [],
          @workloads[..if by_pool.has(name) and not _rest.has(name) { at + 1 } else { at }],
          name,
        )
      }

      groups.get_or_insert(pool, []).push(Visitor { workload, stays })
    }
  }

  groups
}

// A schedule has figures for every day, so each is made when it's needed and not kept.
fn Timetable.schedule_for(self, pool: Pool, day_count: Size) -> Schedule {
  answers = @answers
  own: [Visitor] = @visitors_by_pool.get(pool.name) else []
  workloads: List<read Workload> = own.map(visitor => visitor.workload)
  loads: List<[Resources]> = workloads.map(workload => answers.get(workload.name)?.loads else [])
  starting = starting_loads(workloads, answers, loads, pool.name, day_count)
  peak_loads = peaks(starting)
  prove every day, peak in peak_loads {
    identical(peak, peak_load(workloads, answers, pool.name, day))
  }

  removals: [Removal] = @removals_by_pool.get(pool.name) else []
  Schedule {
    pool,
    arrivals: @arrivals_by_pool.get(pool.name) else [],
    removals,
    losses: removals.map(removal => Loss {
      capacity: removal.decommission.capacity,
      day: removal.day,
    }),
    starting_loads: starting,
    peak_loads,
    workloads,
    stays: own.map(visitor => visitor.stays[..]),
    answers,
    loads,
    plan: proof_only(@plan),
    all_removals: proof_only(@removals),
  }
}

// The answers are only here for the claims.
fn starting_loads(
  workloads: [read Workload],
  answers: Answers,
  loads: [[Resources]],
  pool: Str,
  day_count: Size,
) -> List<Resources> {
  proved require lists_loads(loads, workloads, answers)
  claim result.size == day_count
  claim every day, load in result {
    identical(load, starters_load(workloads, answers, pool, day))
  }

  if loads.all(own => own.is_empty()) {
    prove every day in 0..day_count {
      identical(starters_load(workloads, answers, pool, day), load_at_start(workloads, pool))
    } by {
      fixed_loads_stay(workloads, answers, pool, day)
    }

    return List.filled(day_count, starting_load(workloads, pool))
  }

  var totals = List.filled(day_count, Resources {})
  for at, workload in workloads {
    if workload.pool != pool { continue }
    for day in 0..day_count { totals[day] += workload.load_on(day, loads[at]) }
  }

  totals
}

fn peaks(loads: [Resources]) -> List<Resources> {
  claim are_peaks(result, loads)

  var highest = List<Resources>()
  highest.reserve(loads.size)
  for load in loads {
    highest.push((highest.last() else Resources {}).at_least(load))
  }

  highest
}

fn starting_load(workloads: [read Workload], pool: Str) -> Resources {
  claim identical(result, load_at_start(workloads, pool))

  var load = Resources {}
  for workload in workloads {
    if workload.pool == pool { load += workload.load }
  }

  load
}
