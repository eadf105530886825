// Which plans and forecasts make sense, as terms for the claims. They follow the rules in NOTES.md.

part of headroom

spec fn is_sensible_headroom(headroom: Headroom) -> Bool {
  match headroom {
    :fixed(amount) => is_real_amount(amount)
    :fraction(part) => 0.0 <= part.cpu <= 1.0
      and 0.0 <= part.memory <= 1.0
      and 0.0 <= part.disk <= 1.0
      and 0.0 <= part.network <= 1.0
  }
}

spec fn are_sensible_pools(pools: [Pool]) -> Bool {
  every at, pool in pools {
    is_real_amount(pool.used)
      and is_real_amount(pool.capacity)
      and is_sensible_headroom(pool.headroom)
      and every earlier in 0..at { pools[earlier].name != pool.name }
  }
}

spec fn are_sensible_arrivals(arrivals: [Arrival], pools: [Pool]) -> Bool {
  every at, arrival in arrivals {
    is_real_amount(arrival.capacity)
      and has_pool(pools, arrival.pool)
      and arrival.day >= 0
      and every earlier in 0..at { arrivals[earlier].name != arrival.name }
  }
}

spec fn are_sensible_hosts(hosts: [Decommission], pools: [Pool]) -> Bool {
  every at, host in hosts {
    is_real_amount(host.capacity)
      and has_pool(pools, host.pool)
      and every earlier in 0..at { hosts[earlier].host != host.host }
  }
}

spec fn are_known_replacements(hosts: [Decommission], arrivals: [Arrival]) -> Bool {
  every host in hosts {
    if host.replacement is some(name) { has_arrival(arrivals, name) }
  }
}

spec fn stays_within(pools: [Pool], workload: Workload) -> Bool {
  has_pool(pools, workload.pool)
    and every migration in workload.migrations { has_pool(pools, migration.to) }
}

// Migrations are listed by due day. None finishes before it's due, or before today.
spec fn has_sensible_days(workload: Workload) -> Bool {
  every at, migration in workload.migrations {
    (at == 0 or workload.migrations[at - 1].due <= migration.due) and match migration.progress {
      :on_time => migration.due >= 0
      :late_until(day) => day >= migration.due and day >= 0
      :stalled => true
    }
  }
}

spec fn has_host(hosts: [Decommission], name: Str, pool: Str) -> Bool {
  any host in hosts { host.host == name and host.pool == pool }
}

// Each host that a migration names is decommissioned from the pool that it leaves.
spec fn leaves_known_hosts(workload: Workload, hosts: [Decommission]) -> Bool {
  every at, migration in workload.migrations {
    every name in migration.off_hosts { has_host(hosts, name, source(workload, at)) }
  }
}

spec fn are_sensible_workloads(
  workloads: [Workload],
  pools: [Pool],
  hosts: [Decommission],
) -> Bool {
  every at, workload in workloads {
    is_real_amount(workload.load)
      and stays_within(pools, workload)
      and has_sensible_days(workload)
      and leaves_known_hosts(workload, hosts)
      and every earlier in 0..at { workloads[earlier].name != workload.name }
  }
}

spec fn loads_fit_use(plan: Plan, pool: Pool) -> Bool {
  spare = pool.used - load_at_start(plan.workloads, pool.name)
  count = plan.workloads.filter(workload => workload.pool == pool.name).size
  is_real_amount(spare.rounded_to_meet(Resources {}, allowance_in(pool.used, count)))
}

spec fn is_sensible(plan: Plan) -> Bool {
  are_sensible_pools(plan.pools)
    and are_sensible_arrivals(plan.arrivals, plan.pools)
    and are_sensible_hosts(plan.decommissions, plan.pools)
    and are_known_replacements(plan.decommissions, plan.arrivals)
    and are_sensible_workloads(plan.workloads, plan.pools, plan.decommissions)
    and every pool in plan.pools { loads_fit_use(plan, pool) }
}

// The allowance is at most a millionth of one of these: 1, the limit, or both the day's demand and
// any current use. That doesn't matter if the resource is short anyway, or if there's no call for
// it.
spec fn is_slight_in(
  resource: Resource,
  pool: Pool,
  demand: Resources,
  used: Resources,
  limit: Resources,
  allowance: Resources,
) -> Bool {
  least = amount_of(allowance, resource) * 1e6
  current = amount_of(pool.used, resource)
  amount_of(used, resource) > amount_of(limit, resource)
    or (amount_of(used, resource) == 0.0 and amount_of(demand, resource) == 0.0)
    or least <= 1.0
    or least <= amount_of(limit, resource)
    or (least <= amount_of(demand, resource) and not (0.0 < current < least))
}

spec fn is_slight(
  pool: Pool,
  demand: Resources,
  used: Resources,
  limit: Resources,
  allowance: Resources,
) -> Bool {
  opaque

  every resource: Resource { is_slight_in(resource, pool, demand, used, limit, allowance) }
}

// What can still go wrong on one day: a demand that isn't an amount, a total that overflows, more
// capacity removed than there is, or an allowance that could hide a shortage.
spec fn adds_up(plan: Plan, answers: Answers, pool: Pool, day: Int, demand: Resources) -> Bool {
  used = planned_use(plan, answers, pool, day, demand)
  capacity = planned_capacity(plan, pool, day)
  allowance = planned_allowance(plan, answers, pool, day)
  is_real_amount(demand)
    and is_finite_mix(used)
    and is_finite_mix(allowance)
    and is_real_amount(capacity.rounded_to_meet(Resources {}, allowance))
    and is_slight(pool, demand, used, limit_for(pool, capacity, used, allowance), allowance)
}

spec fn every_day_adds_up(plan: Plan, answers: Answers, pool: Pool, last_day: Int) -> Bool {
  adds_up(plan, answers, pool, 0, pool.used) and every day in 1..last_day + 1 {
    any ask_pool(asked, when) returned answer {
      identical(asked, pool) and when == day and adds_up(plan, answers, pool, day, answer.demand)
    }
  }
}

// Either a day that was asked for doesn't add up, or the planning tool failed on it.
spec fn has_bad_day(plan: Plan, answers: Answers, pool: Pool, last_day: Int) -> Bool {
  not adds_up(plan, answers, pool, 0, pool.used)
    or (any ask_pool(asked, day) failed _ { identical(asked, pool) and 1 <= day <= last_day })
    or any ask_pool(asked, day) returned answer {
      identical(asked, pool)
        and 1 <= day <= last_day
        and not adds_up(plan, answers, pool, day, answer.demand)
    }
}

// The planning tool failed on one of a workload's days, or gave a load that isn't an amount.
spec fn has_bad_answer(workload: Workload, last_day: Int) -> Bool {
  (any ask_workload(asked, day) failed _ { identical(asked, workload) and 1 <= day <= last_day })
    or any ask_workload(asked, day) returned answer {
      identical(asked, workload)
        and 1 <= day <= last_day
        and answer is some(forecast)
        and not is_real_amount(forecast.demand)
    }
}
