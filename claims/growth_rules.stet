// Whose growth an exhaustion has to name, as terms for the claims.

part of headroom

// How demand for one resource in one pool has changed since the day before `day`.
spec data Rises { answers: Answers, pool: Text, resource: Resource, day: Int }

spec fn Rises.of_workload(self, workload: Workload) -> F64 {
  amount_of(load_of(workload, @answers, @day), @resource)
    - amount_of(load_of(workload, @answers, @day - 1), @resource)
}

// The rise in the pool's remaining demand, given its whole demand on each of the two days.
spec fn Rises.of_pool(self, workloads: [Workload], earlier: Resources, later: Resources) -> F64 {
  amount_of(remaining_demand(workloads, @answers, @pool, @day, later), @resource)
    - amount_of(remaining_demand(workloads, @answers, @pool, @day - 1, earlier), @resource)
}

spec fn Rises.rounded(self, workload: Workload) -> F64 { to_millionths(@of_workload(workload)) }

// Whether a workload was in the pool on both days, and its load rose.
spec fn Rises.has(self, workload: Workload) -> Bool {
  is_in(workload, @pool, @day) and is_in(workload, @pool, @day - 1) and @of_workload(workload) > 0.0
}

// Of those workloads, the first that rose most.
spec fn Rises.top(self, workloads: [Workload]) -> Workload? {
  claim if result is some(top) {
    @has(top) and any workload in workloads { identical(workload, top) }
  }

  claim every workload in workloads {
    if @has(workload) { result is some(top) and @rounded(top) >= @rounded(workload) }
  }

  last = workloads.last() else return none
  others = @top(workloads[..workloads.size - 1])
  if not @has(last) { return others }
  if others is some(leader) and @rounded(leader) >= @rounded(last) { others } else { last }
}

// The pool's growth is named if no workload rose, or if its own rise is more than the allowance
// and as large as any. Otherwise it's the top workload's, with that day's model.
spec fn rose_most(
  cause: Cause,
  rises: Rises,
  workloads: [Workload],
  own_rise: F64,
  allowance: Resources,
) -> Bool {
  top = rises.top(workloads) else return cause is not :workload_growth(_, _)
  pool_wins = own_rise > amount_of(allowance, rises.resource)
    and to_millionths(own_rise) >= rises.rounded(top)
  match cause {
    :growth(_) => pool_wins
    :workload_growth(name, model) =>
      not pool_wins and name == top.name and model == model_of(top, rises.answers, rises.day)
    :already_short | :migration(_) | :decommission(_) => true
  }
}

spec fn names_risers(
  plan: Plan,
  answers: Answers,
  pool: Pool,
  exhaustion: Exhaustion,
  earlier: Resources,
  later: Resources,
) -> Bool {
  every shortfall in exhaustion.shortfalls {
    rises = Rises { answers, pool: pool.name, resource: shortfall.resource, day: exhaustion.day }
    rose_most(
      shortfall.cause,
      rises,
      plan.workloads,
      rises.of_pool(plan.workloads, earlier, later),
      planned_allowance(plan, answers, pool, exhaustion.day),
    )
  }
}

// The pool's demands are those from `forecasts_for`, which is proved to list the tool's answers.
spec fn reports_risers(plan: Plan, answers: Answers, pool: Pool, exhaustion: Exhaustion) -> Bool {
  exhaustion.day == 0 or any forecasts_for(asked) returned forecasts {
    day = exhaustion.day
    identical(asked, pool)
      and 0 < day < forecasts.size
      and names_risers(
        plan,
        answers,
        pool,
        exhaustion,
        forecasts[day - 1].demand,
        forecasts[day].demand,
      )
  }
}
