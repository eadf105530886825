// The search for a cause numbers a day's steps within a pool's schedule, and the rule numbers them
// within the whole plan. These show that the two agree.

part of headroom

spec fn done_partway(removals: [Removal], day: Int, swaps: Set<Text>, count: Int) -> Resources {
  claim if count >= removals.size { identical(result, done_capacity(removals, day)) }

  last = removals.last() else return Resources {}
  others = done_partway(removals[..removals.size - 1], day, swaps, count)
  is_to_come = removals.size > count and not last.decommission.is_in_one_of(swaps)
  if last.day is some(removed) and removed <= if is_to_come { day - 1 } else { day } {
    others + last.decommission.capacity
  } else {
    others
  }
}

// The same as `leaving_with`, but of a schedule's own removals.
spec fn done_with(removals: [Removal], name: Str, day: Int) -> Hosts {
  last = removals.last() else return Hosts { capacity: Resources {}, count: 0 }
  others = done_with(removals[..removals.size - 1], name, day)
  leaves = last.day is some(removed) and removed == day
  if not (last.decommission.replacement == name and leaves) { return others }
  Hosts { capacity: others.capacity + last.decommission.capacity, count: others.count + 1 }
}

spec fn is_total(outgoing: Outgoing, hosts: Hosts) -> Bool {
  identical(outgoing.capacity, hosts.capacity) and outgoing.hosts == hosts.count
}

// The same as `is_even_swap` for each name, but from a schedule's own changes.
spec fn are_even_swaps(
  swaps: Set<Text>,
  schedule: Schedule,
  resource: Resource,
  day: Int,
  precision: Precision,
) -> Bool {
  every name: Text {
    swaps.has(name) == any arrival in schedule.arrivals {
      arrival.name == name
        and arrival.day == day
        and is_even(done_with(schedule.removals, name, day), arrival.capacity, resource, precision)
    }
  }
}

// A swap that lowers nothing is even, whatever the precision, so it's never blamed. README.md
// promises that. No other proof needs this one, and it's public so that it's still proved and kept.
pub proof fn no_loss_is_even(
  hosts: Hosts,
  arrival: Resources,
  resource: Resource,
  precision: Precision,
) {
  require is_real_amount(arrival), 0 <= hosts.count <= Int.max_value()
  require amount_of(hosts.capacity, resource) <= amount_of(arrival, resource)
  claim is_even(hosts, arrival, resource, precision)

  amount = amount_of(arrival, resource)
  factor = (F64(hosts.count) + 8.0) * 2.220446049250313e-16
  prove 0.0 <= F64(hosts.count) <= 1e19
  prove 0.0 <= factor <= 1e4
  prove amount * factor >= 0.0
  prove amount + amount * factor >= amount
  prove identical(
    amount_of(arrival + allowance_in(arrival, hosts.count), resource),
    amount + amount * factor,
  ) by {
    cases resource
  }
}

spec fn lists_swaps(swaps: Set<Text>, shortage: Shortage) -> Bool {
  every name: Text { swaps.has(name) == is_even_swap(shortage, name) }
}

proof fn same_hosts_leave(
  plan: Plan,
  removals: [Removal],
  size: Int,
  pool: Str,
  name: Str,
  day: Day,
) {
  require reports_removals(plan, removals), 0 <= size <= removals.size, day >= 0
  decreases size
  claim identical(
    done_with(removals_from(removals[..size], pool), name, day),
    leaving_with(plan, plan.decommissions[..size], pool, name, day),
  )

  if size > 0 { same_hosts_leave(plan, removals, size - 1, pool, name, day) }
}

spec fn Schedule.shortage(self, resource: Resource, day: Int) -> Shortage {
  require 0 <= day < @forecasts.size

  Shortage { plan: @plan, answers: @answers, pool: @pool, resource, day, forecast: @forecasts[day] }
}

spec fn DaySteps.shortage(self) -> Shortage {
  Shortage { ..@schedule.shortage(@resource, @day), precision: @precision }
}

proof fn same_swaps(steps: DaySteps) {
  spec schedule = steps.schedule
  spec removals = schedule.all_removals

  claim every name: Text {
    steps.swaps.has(name) == is_even_swap(steps.shortage(), name)
  } by {
    same_hosts_leave(schedule.plan, removals, removals.size, schedule.pool.name, name, steps.day)
  }
}

// The same as `has_begun`, but after the first `count` of a schedule's own steps.
spec fn is_short_partway(steps: DaySteps, count: Int) -> Bool {
  DaySteps { schedule, resource, day, swaps, .. } = steps
  Schedule { pool, forecasts, answers, .. } = schedule
  used = remaining_demand(schedule.workloads(), answers, pool.name, day, forecasts[day].demand)
    + load_partway(schedule.workloads(), answers, pool.name, day, count)
  capacity = pool.capacity
    + arrived_capacity(schedule.arrivals, pool.name, day)
    - done_partway(schedule.removals, day, swaps, count - schedule.visitors.size)
  limit = limit_for(pool, capacity, used.rounded(), scheduled_allowance(schedule, day))
  amount_of(used.rounded(), resource) > amount_of(limit, resource)
}

// After all of a day's steps, whichever order they came in.
spec fn ends_day_short(schedule: Schedule, resource: Resource, day: Int) -> Bool {
  Schedule { pool, answers, .. } = schedule
  demand = schedule.forecasts.get(day)?.demand else return false
  workloads = schedule.workloads()
  used = remaining_demand(workloads, answers, pool.name, day, demand)
    + load_on_day(workloads, answers, pool.name, day)
  capacity = pool.capacity
    + arrived_capacity(schedule.arrivals, pool.name, day)
    - done_capacity(schedule.removals, day)
  limit = limit_for(pool, capacity, used.rounded(), scheduled_allowance(schedule, day))
  amount_of(used.rounded(), resource) > amount_of(limit, resource)
}

// A level that follows the whole plan is short just when the schedule's own figures are.
proof fn same_end_of_day(schedule: Schedule, level: Level, resource: Resource, day: Day) {
  spec plan = schedule.plan
  spec answers = schedule.answers
  spec pool = schedule.pool
  spec allowance = planned_allowance(plan, answers, pool, day)

  require 0 <= day < schedule.forecasts.size
  require identical(
    level.used,
    planned_use(plan, answers, pool, day, schedule.forecasts[day].demand),
  )
  require identical(
    level.limit,
    limit_for(pool, planned_capacity(plan, pool, day), level.used, allowance),
  )

  claim ends_day_short(schedule, resource, day)
    == (amount_of(level.used, resource) > amount_of(level.limit, resource))

  other_arrivals_add_nothing(plan.arrivals, pool.name, day)
  done_hosts_are_gone(plan, schedule.all_removals, schedule.all_removals.size, pool.name, day)
  only_visitors_have_starting_load(plan.workloads, answers, pool.name, day)
  other_workloads_add_nothing(plan.workloads, answers, pool.name, day)
  same_allowance(schedule, day)
}

// Where a pool's visitor number `at` is among all of the workloads.
spec fn workload_position(workloads: [Workload], pool: Str, at: Int) -> Int {
  if workloads.size == 0 { return 0 }
  others = workloads[..workloads.size - 1]
  if at < workloads_visiting(others, pool).size {
    workload_position(others, pool, at)
  } else {
    others.size
  }
}

spec fn removal_position(removals: [Removal], pool: Str, at: Int) -> Int {
  if removals.size == 0 { return 0 }
  others = removals[..removals.size - 1]
  if at < removals_from(others, pool).size {
    removal_position(others, pool, at)
  } else {
    others.size
  }
}

proof fn same_load_at_dawn(workloads: [Workload], answers: Answers, pool: Str, day: Int) {
  claim identical(
    load_partway(workloads_visiting(workloads, pool), answers, pool, day, 0),
    load_partway(workloads, answers, pool, day, 0),
  )

  if workloads.size > 0 {
    same_load_at_dawn(workloads[..workloads.size - 1], answers, pool, day)
  }
}

proof fn same_workload_step(workloads: [Workload], answers: Answers, pool: Str, day: Int, at: Int) {
  spec own = workloads_visiting(workloads, pool)
  spec position = workload_position(workloads, pool, at)

  require 0 <= at < workloads_visiting(workloads, pool).size

  claim 0 <= position < workloads.size and identical(workloads[position], own[at])
  claim identical(
    load_partway(own, answers, pool, day, at),
    load_partway(workloads, answers, pool, day, position),
  )
  claim identical(
    load_partway(own, answers, pool, day, at + 1),
    load_partway(workloads, answers, pool, day, position + 1),
  )

  others = workloads[..workloads.size - 1]
  if at < workloads_visiting(others, pool).size {
    same_workload_step(others, answers, pool, day, at)
  } else {
    other_workloads_add_nothing(others, answers, pool, day)
  }
}

proof fn only_moving_in_adds_load(
  workloads: [Workload],
  answers: Answers,
  pool: Str,
  day: Int,
  at: Int,
) {
  require 0 <= at < workloads.size
  claim moves_in(workloads[at], pool, day)
    or identical(
      load_partway(workloads, answers, pool, day, at),
      load_partway(workloads, answers, pool, day, at + 1),
    )

  if at < workloads.size - 1 {
    only_moving_in_adds_load(workloads[..workloads.size - 1], answers, pool, day, at)
  }
}

spec fn are_hosts_of(removals: [Removal], swaps: Set<Text>, shortage: Shortage) -> Bool {
  reports_removals(shortage.plan, removals)
    and lists_swaps(swaps, shortage)
    and 0 <= shortage.day <= Int.max_value()
}

proof fn same_hosts_at_dawn(
  removals: [Removal],
  swaps: Set<Text>,
  shortage: Shortage,
  size: Int,
  count: Int,
) {
  require are_hosts_of(removals, swaps, shortage), 0 <= size <= removals.size, count <= 0
  decreases size
  claim identical(
    done_partway(removals_from(removals[..size], shortage.pool.name), shortage.day, swaps, count),
    removed_partway(shortage, shortage.plan.decommissions[..size], 0),
  )

  if size > 0 {
    same_hosts_at_dawn(removals, swaps, shortage, size - 1, count)
  }
}

proof fn all_hosts_by_dusk(shortage: Shortage, hosts: [Decommission], count: Int) {
  require count >= hosts.size
  claim identical(
    removed_partway(shortage, hosts, count),
    removed_capacity(shortage.plan, hosts, shortage.pool.name, shortage.day),
  )
}

proof fn same_host_step(
  removals: [Removal],
  swaps: Set<Text>,
  shortage: Shortage,
  size: Int,
  at: Int,
) {
  spec pool = shortage.pool.name
  spec day = shortage.day

  require are_hosts_of(removals, swaps, shortage), 0 <= size <= removals.size
  require 0 <= at < removals_from(removals[..size], pool).size
  decreases size

  spec own = removals_from(removals[..size], pool)
  spec hosts = shortage.plan.decommissions[..size]
  spec position = removal_position(removals[..size], pool, at)
  claim 0 <= position < size and identical(removals[position], own[at])
  claim identical(done_partway(own, day, swaps, at), removed_partway(shortage, hosts, position))
  claim identical(
    done_partway(own, day, swaps, at + 1),
    removed_partway(shortage, hosts, position + 1),
  )

  if at < removals_from(removals[..size - 1], pool).size {
    same_host_step(removals, swaps, shortage, size - 1, at)
  } else {
    done_hosts_are_gone(shortage.plan, removals, size - 1, pool, day)
    all_hosts_by_dusk(shortage, hosts[..size - 1], size - 1)
    all_hosts_by_dusk(shortage, hosts[..size - 1], size)
  }
}

proof fn only_leaving_takes_capacity(shortage: Shortage, hosts: [Decommission], at: Int) {
  require 0 <= at < hosts.size
  claim (hosts[at].pool == shortage.pool.name
      and is_gone(shortage.plan, hosts[at], shortage.day)
      and not was_gone(shortage.plan, hosts[at], shortage.day)
      and not is_swapped(shortage, hosts[at]))
    or identical(removed_partway(shortage, hosts, at), removed_partway(shortage, hosts, at + 1))

  others = hosts[..hosts.size - 1]
  if at < others.size {
    only_leaving_takes_capacity(shortage, others, at)
  } else {
    all_hosts_by_dusk(shortage, others, at)
  }
}

proof fn same_totals_same_verdict(steps: DaySteps, count: Int, workloads: Int, hosts: Int) {
  spec schedule = steps.schedule
  spec shortage = steps.shortage()
  spec plan = schedule.plan
  spec pool = schedule.pool.name
  spec day = steps.day

  require identical(
    load_partway(schedule.workloads(), schedule.answers, pool, day, count),
    load_partway(plan.workloads, schedule.answers, pool, day, workloads),
  )
  require identical(
    done_partway(schedule.removals, day, steps.swaps, count - schedule.visitors.size),
    removed_partway(shortage, plan.decommissions, hosts),
  )

  claim is_short_partway(steps, count) == has_begun(shortage, workloads, hosts)

  other_arrivals_add_nothing(plan.arrivals, pool, day)
  only_visitors_have_starting_load(plan.workloads, schedule.answers, pool, day)
  same_allowance(schedule, day)
  forecast = shortage.forecast
  prove identical(
    remaining_demand(schedule.workloads(), schedule.answers, pool, day, forecast.demand),
    remaining_demand(plan.workloads, shortage.answers, pool, day, forecast.demand),
  )
  prove identical(
    scheduled_allowance(schedule, day),
    planned_allowance(plan, shortage.answers, shortage.pool, day),
  )
}

proof fn workload_is_cause(steps: DaySteps, at: Int) {
  spec schedule = steps.schedule
  spec shortage = steps.shortage()

  require 0 <= at < schedule.visitors.size
  require not is_short_partway(steps, at), is_short_partway(steps, at + 1)

  claim is_cause(:migration(schedule.visitors[at].workload.name), shortage)

  Shortage { plan, answers, pool, day, .. } = shortage
  removals = schedule.all_removals
  position = workload_position(plan.workloads, pool.name, at)
  same_swaps(steps)
  same_workload_step(plan.workloads, answers, pool.name, day, at)
  same_hosts_at_dawn(removals, steps.swaps, shortage, removals.size, at - schedule.visitors.size)
  same_hosts_at_dawn(
    removals,
    steps.swaps,
    shortage,
    removals.size,
    at + 1 - schedule.visitors.size,
  )
  same_totals_same_verdict(steps, at, position, 0)
  same_totals_same_verdict(steps, at + 1, position + 1, 0)
  only_moving_in_adds_load(plan.workloads, answers, pool.name, day, position)
}

proof fn host_is_cause(steps: DaySteps, at: Int) {
  spec schedule = steps.schedule
  spec shortage = steps.shortage()
  spec count = schedule.visitors.size + at

  require 0 <= at < schedule.removals.size
  require not is_short_partway(steps, count), is_short_partway(steps, count + 1)

  claim is_cause(:decommission(schedule.removals[at].decommission.host), shortage)

  Shortage { plan, answers, pool, day, .. } = shortage
  removals = schedule.all_removals
  position = removal_position(removals, pool.name, at)
  same_swaps(steps)
  same_host_step(removals, steps.swaps, shortage, removals.size, at)
  other_workloads_add_nothing(plan.workloads, answers, pool.name, day)
  same_totals_same_verdict(steps, count, plan.workloads.size, position)
  same_totals_same_verdict(steps, count + 1, plan.workloads.size, position + 1)
  only_leaving_takes_capacity(shortage, plan.decommissions, position)
  prove identical(plan.decommissions[position], schedule.removals[at].decommission)
}

proof fn same_dawn(steps: DaySteps) {
  spec shortage = steps.shortage()

  claim is_short_partway(steps, 0) == has_begun(shortage, 0, 0)

  Shortage { plan, answers, pool, day, .. } = shortage
  removals = steps.schedule.all_removals
  same_swaps(steps)
  same_load_at_dawn(plan.workloads, answers, pool.name, day)
  same_hosts_at_dawn(removals, steps.swaps, shortage, removals.size, -steps.schedule.visitors.size)
  same_totals_same_verdict(steps, 0, 0, 0)
}

// If the step after the first `count` tips the resource over, its workload or its host is the
// cause.
proof fn step_is_cause(steps: DaySteps, count: Int) {
  spec visitors = steps.schedule.visitors
  spec removals = steps.schedule.removals
  spec tips = 0 <= count < visitors.size + removals.size
    and not is_short_partway(steps, count)
    and is_short_partway(steps, count + 1)

  claim if tips and count < visitors.size {
    is_cause(:migration(visitors[count].workload.name), steps.shortage())
  }

  claim if tips and count >= visitors.size {
    is_cause(:decommission(removals[count - visitors.size].decommission.host), steps.shortage())
  }

  if not tips { return }
  if count < visitors.size {
    workload_is_cause(steps, count)
  } else {
    host_is_cause(steps, count - visitors.size)
  }
}
