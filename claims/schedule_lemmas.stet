// A pool's schedule holds only part of the plan. These show that its totals are the whole plan's.

part of headroom

spec fn Schedule.workloads(self) -> [Workload] { workloads_visiting(@plan.workloads, @pool.name) }

// Whether there's a visitor for each workload that visits a pool, with its stays and its loads.
spec fn lists_visitors(
  visitors: [Visitor],
  workloads: [Workload],
  answers: Answers,
  pool: Str,
) -> Bool {
  identical(visitors.map(visitor => visitor.workload), workloads_visiting(workloads, pool))
    and every visitor in visitors {
      are_stays(visitor.stays, visitor.workload, pool)
        and identical(visitor.loads, answers.get(visitor.workload.name)?.loads else [])
    }
}

spec fn lists_losses(losses: [Loss], removals: [Removal]) -> Bool {
  losses.size == removals.size and every at, removal in removals {
    identical(losses[at].capacity, removal.decommission.capacity) and losses[at].day == removal.day
  }
}

spec fn are_hosted_loads(
  loads: [Resources],
  workloads: [Workload],
  answers: Answers,
  pool: Str,
) -> Bool {
  every day, load in loads {
    identical(load, load_on_day(workloads_visiting(workloads, pool), answers, pool, day))
  }
}

spec fn are_starting_loads(
  loads: [Resources],
  workloads: [Workload],
  answers: Answers,
  pool: Str,
) -> Bool {
  every day, load in loads {
    identical(load, starters_load(workloads_visiting(workloads, pool), answers, pool, day))
  }
}

spec fn are_peaks(highest: [Resources], loads: [Resources]) -> Bool {
  highest.size == loads.size and every day, peak in highest {
    identical(peak, (if day == 0 { Resources {} } else { highest[day - 1] }).at_least(loads[day]))
  }
}

spec fn done_capacity(removals: [Removal], day: Int) -> Resources {
  last = removals.last() else return Resources {}
  others = done_capacity(removals[..removals.size - 1], day)
  if last.day is some(removed) and removed <= day {
    others + last.decommission.capacity
  } else {
    others
  }
}

spec fn scheduled_allowance(schedule: Schedule, day: Int) -> Resources {
  Schedule { pool, arrivals, removals, answers, .. } = schedule
  workloads = schedule.workloads()
  count = arrivals.size + removals.size + workloads.size
  allowance_in(pool.capacity + arrived_capacity(arrivals, pool.name, day), count)
    + allowance_in(peak_load(workloads, answers, pool.name, day), count)
}

proof fn other_arrivals_add_nothing(arrivals: [Arrival], pool: Str, day: Int) {
  claim identical(
    arrived_capacity(arrivals.filter(arrival => arrival.pool == pool), pool, day),
    arrived_capacity(arrivals, pool, day),
  )

  if arrivals.size > 0 {
    other_arrivals_add_nothing(arrivals[..arrivals.size - 1], pool, day)
  }
}

proof fn done_hosts_are_gone(plan: Plan, removals: [Removal], count: Int, pool: Str, day: Day) {
  require reports_removals(plan, removals), 0 <= count <= removals.size, day >= 0
  decreases count
  claim identical(
    done_capacity(removals[..count].filter(removal => removal.decommission.pool == pool), day),
    removed_capacity(plan, plan.decommissions[..count], pool, day),
  )

  if count > 0 { done_hosts_are_gone(plan, removals, count - 1, pool, day) }
}

proof fn other_workloads_add_nothing(workloads: [Workload], answers: Answers, pool: Str, day: Int) {
  claim identical(
    load_on_day(workloads.filter(workload => workload.visits(pool)), answers, pool, day),
    load_on_day(workloads, answers, pool, day),
  )

  if workloads.size > 0 {
    other_workloads_add_nothing(workloads[..workloads.size - 1], answers, pool, day)
  }
}

proof fn only_visitors_have_starting_load(
  workloads: [Workload],
  answers: Answers,
  pool: Str,
  day: Int,
) {
  claim identical(
    starters_load(workloads_visiting(workloads, pool), answers, pool, day),
    starters_load(workloads, answers, pool, day),
  )

  if workloads.size > 0 {
    only_visitors_have_starting_load(workloads[..workloads.size - 1], answers, pool, day)
  }
}

proof fn only_visitors_have_peak_load(
  workloads: [Workload],
  answers: Answers,
  pool: Str,
  day: Int,
) {
  decreases max(day + 1, 0)
  claim identical(
    peak_load(workloads_visiting(workloads, pool), answers, pool, day),
    peak_load(workloads, answers, pool, day),
  )

  if day >= 0 {
    only_visitors_have_peak_load(workloads, answers, pool, day - 1)
    only_visitors_have_starting_load(workloads, answers, pool, day)
  }
}

proof fn fixed_loads_stay(workloads: [Workload], answers: Answers, pool: Str, day: Int) {
  require every workload in workloads { identical(load_of(workload, answers, day), workload.load) }
  claim identical(starters_load(workloads, answers, pool, day), load_at_start(workloads, pool))

  if workloads.size > 0 {
    fixed_loads_stay(workloads[..workloads.size - 1], answers, pool, day)
  }
}

proof fn same_host_count(plan: Plan, removals: [Removal], count: Int, pool: Str) {
  require reports_removals(plan, removals), 0 <= count <= removals.size
  decreases count
  claim removals_from(removals[..count], pool).size
    == plan.decommissions[..count].filter(host => host.pool == pool).size

  if count > 0 { same_host_count(plan, removals, count - 1, pool) }
}

proof fn same_allowance(schedule: Schedule, day: Int) {
  spec plan = schedule.plan

  claim identical(
    scheduled_allowance(schedule, day),
    planned_allowance(plan, schedule.answers, schedule.pool, day),
  )

  other_arrivals_add_nothing(plan.arrivals, schedule.pool.name, day)
  only_visitors_have_peak_load(plan.workloads, schedule.answers, schedule.pool.name, day)
  same_host_count(plan, schedule.all_removals, schedule.all_removals.size, schedule.pool.name)
}
