// The search for a cause numbers a day's steps within a pool's schedule, and the rule numbers them
// within the whole plan. These show that the two agree.

part of headroom

spec fn is_schedule_for(schedule: Schedule, plan: Plan, removals: [Removal]) -> Bool {
  pool = schedule.pool.name
  reports_removals(plan, removals)
    and identical(schedule.arrivals, plan.arrivals.filter(arrival => arrival.pool == pool))
    and identical(schedule.removals, removals_from(removals, pool))
    and identical(schedule.workloads, visitors(plan.workloads, pool))
}

spec fn visitors(workloads: [Workload], pool: Str) -> [Workload] {
  workloads.filter(workload => workload.visits(pool))
}

spec fn removals_from(removals: [Removal], pool: Str) -> [Removal] {
  removals.filter(removal => removal.decommission.pool == pool)
}

spec fn done_partway(removals: [Removal], day: Int, count: Int) -> Resources {
  claim if count >= removals.size { identical(result, done_capacity(removals, day)) }

  last = removals.last() else return Resources {}
  others = done_partway(removals[..removals.size - 1], day, count)
  if last.day is some(removed) and removed <= if removals.size > count { day - 1 } else { day } {
    others + last.decommission.capacity
  } else {
    others
  }
}

spec fn is_short_after(
  schedule: Schedule,
  resource: Resource,
  day: Int,
  demand: Resources,
  steps: Int,
) -> Bool {
  pool = schedule.pool
  used = remaining_demand(schedule.workloads, schedule.answers, pool.name, day, demand)
    + load_partway(schedule.workloads, schedule.answers, pool.name, day, steps)
  capacity = pool.capacity
    + arrived_capacity(schedule.arrivals, pool.name, day)
    - done_partway(schedule.removals, day, steps - schedule.workloads.size)
  limit = limit_for(pool, capacity, used.rounded(), scheduled_error(schedule, day))
  amount_of(used.rounded(), resource) > amount_of(limit, resource)
}

// The same as `is_cause`, but in a schedule's own steps.
spec fn is_tipping_step(
  cause: Cause,
  schedule: Schedule,
  resource: Resource,
  day: Int,
  forecast: Forecast,
) -> Bool {
  demand = forecast.demand
  match cause {
    :already_short => day == 0 and is_short_after(schedule, resource, day, demand, 0)
    :growth(name) =>
      day > 0 and name == forecast.model and is_short_after(schedule, resource, day, demand, 0)
    :workload_growth(_, _) => day > 0 and is_short_after(schedule, resource, day, demand, 0)
    :migration(name) => any at, workload in schedule.workloads {
      workload.name == name
        and not is_short_after(schedule, resource, day, demand, at)
        and is_short_after(schedule, resource, day, demand, at + 1)
    }
    :decommission(name) => any at, removal in schedule.removals {
      step = schedule.workloads.size + at
      removal.decommission.host == name
        and not is_short_after(schedule, resource, day, demand, step)
        and is_short_after(schedule, resource, day, demand, step + 1)
    }
  }
}

// Where a pool's visitor number `at` is among all of the workloads.
spec fn workload_position(workloads: [Workload], pool: Str, at: Int) -> Int {
  if workloads.size == 0 { return 0 }
  others = workloads[..workloads.size - 1]
  if at < visitors(others, pool).size { workload_position(others, pool, at) } else { others.size }
}

spec fn removal_position(removals: [Removal], pool: Str, at: Int) -> Int {
  if removals.size == 0 { return 0 }
  others = removals[..removals.size - 1]
  if at < removals_from(others, pool).size {
    removal_position(others, pool, at)
  } else {
    others.size
  }
}

proof fn same_load_at_dawn(workloads: [Workload], answers: Answers, pool: Str, day: Int) {
  claim identical(
    load_partway(visitors(workloads, pool), answers, pool, day, 0),
    load_partway(workloads, answers, pool, day, 0),
  )

  if workloads.size > 0 {
    same_load_at_dawn(workloads[..workloads.size - 1], answers, pool, day)
  }
}

proof fn same_workload_step(workloads: [Workload], answers: Answers, pool: Str, day: Int, at: Int) {
  spec own = visitors(workloads, pool)
  spec position = workload_position(workloads, pool, at)

  require 0 <= at < visitors(workloads, pool).size

  claim 0 <= position < workloads.size and identical(workloads[position], own[at])
  claim identical(
    load_partway(own, answers, pool, day, at),
    load_partway(workloads, answers, pool, day, position),
  )
  claim identical(
    load_partway(own, answers, pool, day, at + 1),
    load_partway(workloads, answers, pool, day, position + 1),
  )

  others = workloads[..workloads.size - 1]
  if at < visitors(others, pool).size {
    same_workload_step(others, answers, pool, day, at)
  } else {
    other_workloads_add_nothing(others, answers, pool, day)
  }
}

proof fn only_moving_in_adds_load(
  workloads: [Workload],
  answers: Answers,
  pool: Str,
  day: Int,
  at: Int,
) {
  require 0 <= at < workloads.size
  claim moves_in(workloads[at], pool, day)
    or identical(
      load_partway(workloads, answers, pool, day, at),
      load_partway(workloads, answers, pool, day, at + 1),
    )

  if at < workloads.size - 1 {
    only_moving_in_adds_load(workloads[..workloads.size - 1], answers, pool, day, at)
  }
}

proof fn same_hosts_at_dawn(
  plan: Plan,
  removals: [Removal],
  size: Int,
  pool: Str,
  day: Day,
  count: Int,
) {
  require reports_removals(plan, removals), 0 <= size <= removals.size, day >= 0, count <= 0
  decreases size
  claim identical(
    done_partway(removals_from(removals[..size], pool), day, count),
    removed_partway(plan, plan.decommissions[..size], pool, day, 0),
  )

  if size > 0 {
    same_hosts_at_dawn(plan, removals, size - 1, pool, day, count)
  }
}

proof fn all_hosts_by_dusk(plan: Plan, hosts: [Decommission], pool: Str, day: Int, count: Int) {
  require count >= hosts.size
  claim identical(
    removed_partway(plan, hosts, pool, day, count),
    removed_capacity(plan, hosts, pool, day),
  )
}

proof fn same_host_step(plan: Plan, removals: [Removal], size: Int, pool: Str, day: Day, at: Int) {
  require reports_removals(plan, removals), 0 <= size <= removals.size, day >= 0
  require 0 <= at < removals_from(removals[..size], pool).size
  decreases size

  spec own = removals_from(removals[..size], pool)
  spec hosts = plan.decommissions[..size]
  spec position = removal_position(removals[..size], pool, at)
  claim 0 <= position < size and identical(removals[position], own[at])
  claim identical(done_partway(own, day, at), removed_partway(plan, hosts, pool, day, position))
  claim identical(
    done_partway(own, day, at + 1),
    removed_partway(plan, hosts, pool, day, position + 1),
  )

  if at < removals_from(removals[..size - 1], pool).size {
    same_host_step(plan, removals, size - 1, pool, day, at)
  } else {
    done_hosts_are_gone(plan, removals, size - 1, pool, day)
    all_hosts_by_dusk(plan, hosts[..size - 1], pool, day, size - 1)
    all_hosts_by_dusk(plan, hosts[..size - 1], pool, day, size)
  }
}

proof fn only_leaving_takes_capacity(
  plan: Plan,
  hosts: [Decommission],
  pool: Str,
  day: Int,
  at: Int,
) {
  require 0 <= at < hosts.size
  claim (hosts[at].pool == pool
      and is_gone(plan, hosts[at], day)
      and not was_gone(plan, hosts[at], day))
    or identical(
      removed_partway(plan, hosts, pool, day, at),
      removed_partway(plan, hosts, pool, day, at + 1),
    )

  others = hosts[..hosts.size - 1]
  if at < others.size {
    only_leaving_takes_capacity(plan, others, pool, day, at)
  } else {
    all_hosts_by_dusk(plan, others, pool, day, at)
  }
}

spec fn is_search_for(schedule: Schedule, removals: [Removal], shortage: Shortage) -> Bool {
  is_schedule_for(schedule, shortage.plan, removals)
    and identical(schedule.pool, shortage.pool)
    and identical(schedule.answers, shortage.answers)
    and 0 <= shortage.day <= Int.max_value()
}

spec fn is_short_at(schedule: Schedule, shortage: Shortage, steps: Int) -> Bool {
  is_short_after(schedule, shortage.resource, shortage.day, shortage.forecast.demand, steps)
}

proof fn same_totals_same_verdict(
  schedule: Schedule,
  removals: [Removal],
  shortage: Shortage,
  steps: Int,
  workloads: Int,
  hosts: Int,
) {
  spec plan = shortage.plan
  spec pool = shortage.pool.name
  spec day = shortage.day

  require is_search_for(schedule, removals, shortage)
  require identical(
    load_partway(schedule.workloads, shortage.answers, pool, day, steps),
    load_partway(plan.workloads, shortage.answers, pool, day, workloads),
  )
  require identical(
    done_partway(schedule.removals, day, steps - schedule.workloads.size),
    removed_partway(plan, plan.decommissions, pool, day, hosts),
  )

  claim is_short_at(schedule, shortage, steps) == has_begun(shortage, workloads, hosts)

  other_arrivals_add_nothing(plan.arrivals, pool, day)
  only_visitors_have_starting_load(plan.workloads, shortage.answers, pool, day)
  same_error(schedule, plan, removals, day)
}

proof fn workload_is_cause(schedule: Schedule, removals: [Removal], shortage: Shortage, at: Int) {
  require is_search_for(schedule, removals, shortage), 0 <= at < schedule.workloads.size
  require not is_short_at(schedule, shortage, at), is_short_at(schedule, shortage, at + 1)
  claim is_cause(:migration(schedule.workloads[at].name), shortage)

  Shortage { plan, answers, pool, day, .. } = shortage
  position = workload_position(plan.workloads, pool.name, at)
  same_workload_step(plan.workloads, answers, pool.name, day, at)
  same_hosts_at_dawn(plan, removals, removals.size, pool.name, day, at - schedule.workloads.size)
  same_hosts_at_dawn(
    plan,
    removals,
    removals.size,
    pool.name,
    day,
    at + 1 - schedule.workloads.size,
  )
  same_totals_same_verdict(schedule, removals, shortage, at, position, 0)
  same_totals_same_verdict(schedule, removals, shortage, at + 1, position + 1, 0)
  only_moving_in_adds_load(plan.workloads, answers, pool.name, day, position)
}

proof fn host_is_cause(schedule: Schedule, removals: [Removal], shortage: Shortage, at: Int) {
  spec step = schedule.workloads.size + at

  require is_search_for(schedule, removals, shortage), 0 <= at < schedule.removals.size
  require not is_short_at(schedule, shortage, step), is_short_at(schedule, shortage, step + 1)

  claim is_cause(:decommission(schedule.removals[at].decommission.host), shortage)

  Shortage { plan, answers, pool, day, .. } = shortage
  position = removal_position(removals, pool.name, at)
  same_host_step(plan, removals, removals.size, pool.name, day, at)
  other_workloads_add_nothing(plan.workloads, answers, pool.name, day)
  same_totals_same_verdict(schedule, removals, shortage, step, plan.workloads.size, position)
  same_totals_same_verdict(
    schedule,
    removals,
    shortage,
    step + 1,
    plan.workloads.size,
    position + 1,
  )
  only_leaving_takes_capacity(plan, plan.decommissions, pool.name, day, position)
  prove identical(plan.decommissions[position], schedule.removals[at].decommission)
}

proof fn tipping_step_is_cause(
  cause: Cause,
  schedule: Schedule,
  removals: [Removal],
  shortage: Shortage,
) {
  require is_search_for(schedule, removals, shortage)
  require is_tipping_step(cause, schedule, shortage.resource, shortage.day, shortage.forecast)
  claim is_cause(cause, shortage)

  Shortage { plan, answers, pool, day, .. } = shortage
  moves = schedule.workloads.size
  match cause {
    :already_short | :growth(_) | :workload_growth(_, _) => {
      same_load_at_dawn(plan.workloads, answers, pool.name, day)
      same_hosts_at_dawn(plan, removals, removals.size, pool.name, day, -moves)
      same_totals_same_verdict(schedule, removals, shortage, 0, 0, 0)
    }
    :migration(_) => prove every at, workload in schedule.workloads {
      if not is_short_at(schedule, shortage, at) and is_short_at(schedule, shortage, at + 1) {
        is_cause(:migration(workload.name), shortage)
      }
    } by {
      workload_is_cause(schedule, removals, shortage, at)
    }
    :decommission(_) => prove every at, removal in schedule.removals {
      if not is_short_at(schedule, shortage, moves + at)
          and is_short_at(schedule, shortage, moves + at + 1) {
        is_cause(:decommission(removal.decommission.host), shortage)
      }
    } by {
      host_is_cause(schedule, removals, shortage, at)
    }
  }
}

// The same as `rose_most`, but from a schedule's own figures.
spec fn is_scheduled_riser(
  cause: Cause,
  schedule: Schedule,
  resource: Resource,
  day: Int,
  forecasts: [Forecast],
) -> Bool {
  Schedule { pool, workloads, answers, .. } = schedule
  rises = Rises { answers, pool: pool.name, resource, day }
  0 < day < forecasts.size
    and rose_most(
      cause,
      rises,
      workloads,
      rises.of_pool(workloads, forecasts[day - 1].demand, forecasts[day].demand),
      scheduled_error(schedule, day),
    )
}

spec fn is_top_riser(riser: Riser?, rises: Rises, workloads: [Workload]) -> Bool {
  top = rises.top(workloads) else return riser is none
  riser is some(found) and found.name == top.name and identical(found.rise, rises.rounded(top))
}

proof fn only_visitors_rise(rises: Rises, workloads: [Workload]) {
  claim identical(rises.top(visitors(workloads, rises.pool)), rises.top(workloads))

  if workloads.size > 0 { only_visitors_rise(rises, workloads[..workloads.size - 1]) }
}

proof fn same_riser(
  cause: Cause,
  schedule: Schedule,
  plan: Plan,
  removals: [Removal],
  resource: Resource,
  day: Int,
  forecasts: [Forecast],
) {
  require is_schedule_for(schedule, plan, removals), 0 < day < forecasts.size
  require is_scheduled_riser(cause, schedule, resource, day, forecasts)

  spec pool = schedule.pool
  spec rises = Rises { answers: schedule.answers, pool: pool.name, resource, day }
  claim rose_most(
    cause,
    rises,
    plan.workloads,
    rises.of_pool(plan.workloads, forecasts[day - 1].demand, forecasts[day].demand),
    allowed_error(plan, schedule.answers, pool, day),
  )

  only_visitors_rise(rises, plan.workloads)
  only_visitors_have_starting_load(plan.workloads, schedule.answers, pool.name, day)
  only_visitors_have_starting_load(plan.workloads, schedule.answers, pool.name, day - 1)
  same_error(schedule, plan, removals, day)
}
