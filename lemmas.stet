// A pool's schedule holds only part of the plan. These show that its totals are the whole plan's.

part of headroom

spec fn done_capacity(removals: [Removal], day: Int) -> Resources {
  last = removals.last() else return Resources {}
  others = done_capacity(removals[..removals.size - 1], day)
  if last.day is some(removed) and removed <= day {
    others + last.decommission.capacity
  } else {
    others
  }
}

proof fn other_arrivals_add_nothing(arrivals: [Arrival], pool: Str, day: Int) {
  claim identical(
    arrived_capacity(arrivals.filter(arrival => arrival.pool == pool), pool, day),
    arrived_capacity(arrivals, pool, day),
  )

  if arrivals.size > 0 {
    other_arrivals_add_nothing(arrivals[..arrivals.size - 1], pool, day)
  }
}

proof fn done_hosts_are_gone(plan: Plan, removals: [Removal], count: Int, pool: Str, day: Day) {
  require reports_removals(plan, removals), 0 <= count <= removals.size, day >= 0
  decreases count
  claim identical(
    done_capacity(removals[..count].filter(removal => removal.decommission.pool == pool), day),
    removed_capacity(plan, plan.decommissions[..count], pool, day),
  )

  if count > 0 { done_hosts_are_gone(plan, removals, count - 1, pool, day) }
}

proof fn other_workloads_add_nothing(workloads: [Workload], answers: Answers, pool: Str, day: Int) {
  claim identical(
    load_on_day(workloads.filter(workload => workload.visits(pool)), answers, pool, day),
    load_on_day(workloads, answers, pool, day),
  )

  if workloads.size > 0 {
    other_workloads_add_nothing(workloads[..workloads.size - 1], answers, pool, day)
  }
}

// Whether a set holds just the names of these pools.
spec fn names_pools(names: Set<Text>, pools: [Pool]) -> Bool {
  every name: Text { names.has(name) == has_pool(pools, name) }
}

spec fn names_arrivals(names: Set<Text>, arrivals: [Arrival]) -> Bool {
  every name: Text { names.has(name) == has_arrival(arrivals, name) }
}

// Whether a replacement's name can only mean one arrival.
spec fn are_named_apart(arrivals: [Arrival]) -> Bool {
  every at, arrival in arrivals {
    every earlier in 0..at { arrivals[earlier].name != arrival.name }
  }
}

// Whether a map holds just these hosts, each with its pool.
spec fn places_hosts(host_pools: Map<Text, Text>, hosts: [Decommission]) -> Bool {
  (every host in hosts { host_pools.get(host.host) == host.pool })
    and every name, pool in host_pools { has_host(hosts, name, pool) }
}

proof fn has_one_pool(pools: [Pool], workload: Workload, day: Day) {
  require are_sensible_pools(pools), stays_within(pools, workload)
  claim is_in_one_pool(pools, workload, day)

  prove is_in(workload, workload.pool_on(day), day)
}

spec fn has_come(day: Day?, by: Int) -> Bool { day is some(due) and due <= by }

spec fn are_finish_days(days: [Day?], workload: Workload) -> Bool {
  every at, finish in days {
    every day: Day { has_come(finish, day) == has_finished(workload, at, day) }
  }
}

spec fn is_clear(waits: Waits, host: Str, day: Int) -> Bool { has_come(waits.day_clear(host), day) }

proof fn only_starters_have_starting_load(workloads: [Workload], pool: Str) {
  claim identical(
    load_at_start(workloads.filter(workload => workload.pool == pool), pool),
    load_at_start(workloads, pool),
  )

  if workloads.size > 0 {
    only_starters_have_starting_load(workloads[..workloads.size - 1], pool)
  }
}

proof fn only_visitors_have_starting_load(
  workloads: [Workload],
  answers: Answers,
  pool: Str,
  day: Int,
) {
  claim identical(
    starters_load(workloads_visiting(workloads, pool), answers, pool, day),
    starters_load(workloads, answers, pool, day),
  )

  if workloads.size > 0 {
    only_visitors_have_starting_load(workloads[..workloads.size - 1], answers, pool, day)
  }
}

proof fn only_visitors_have_peak_load(
  workloads: [Workload],
  answers: Answers,
  pool: Str,
  day: Int,
) {
  decreases max(day + 1, 0)
  claim identical(
    peak_load(workloads_visiting(workloads, pool), answers, pool, day),
    peak_load(workloads, answers, pool, day),
  )

  if day >= 0 {
    only_visitors_have_peak_load(workloads, answers, pool, day - 1)
    only_visitors_have_starting_load(workloads, answers, pool, day)
  }
}

spec fn are_hosted_loads(
  loads: [Resources],
  workloads: [Workload],
  answers: Answers,
  pool: Str,
) -> Bool {
  every day, load in loads {
    identical(load, load_on_day(workloads_visiting(workloads, pool), answers, pool, day))
  }
}

spec fn are_starting_loads(
  loads: [Resources],
  workloads: [Workload],
  answers: Answers,
  pool: Str,
) -> Bool {
  every day, load in loads {
    identical(load, starters_load(workloads_visiting(workloads, pool), answers, pool, day))
  }
}

spec fn is_staying(stays: [Stay], day: Int) -> Bool {
  any stay in stays { has_come(stay.from, day) and not has_come(stay.until, day) }
}

// Whether these stays cover just the days on which a workload is in a pool.
spec fn are_stays(stays: [Stay], workload: Workload, pool: Str) -> Bool {
  opaque

  every day: Day { is_staying(stays, day) == is_in(workload, pool, day) }
}

// Whether there's a visitor for each workload that visits a pool, with its stays and its loads.
spec fn lists_visitors(
  visitors: [Visitor],
  workloads: [Workload],
  answers: Answers,
  pool: Str,
) -> Bool {
  identical(visitors.map(visitor => visitor.workload), workloads_visiting(workloads, pool))
    and every visitor in visitors {
      are_stays(visitor.stays, visitor.workload, pool)
        and identical(visitor.loads, answers.get(visitor.workload.name)?.loads else [])
    }
}

spec fn Schedule.workloads(self) -> [Workload] { workloads_visiting(@plan.workloads, @pool.name) }

spec fn lists_losses(losses: [Loss], removals: [Removal]) -> Bool {
  losses.size == removals.size and every at, removal in removals {
    identical(losses[at].capacity, removal.decommission.capacity) and losses[at].day == removal.day
  }
}

spec fn scheduled_allowance(schedule: Schedule, day: Int) -> Resources {
  Schedule { pool, arrivals, removals, answers, .. } = schedule
  workloads = schedule.workloads()
  count = arrivals.size + removals.size + workloads.size
  allowance_in(pool.capacity + arrived_capacity(arrivals, pool.name, day), count)
    + allowance_in(peak_load(workloads, answers, pool.name, day), count)
}

proof fn same_host_count(plan: Plan, removals: [Removal], count: Int, pool: Str) {
  require reports_removals(plan, removals), 0 <= count <= removals.size
  decreases count
  claim removals_from(removals[..count], pool).size
    == plan.decommissions[..count].filter(host => host.pool == pool).size

  if count > 0 { same_host_count(plan, removals, count - 1, pool) }
}

proof fn same_allowance(schedule: Schedule, day: Int) {
  spec plan = schedule.plan

  claim identical(
    scheduled_allowance(schedule, day),
    planned_allowance(plan, schedule.answers, schedule.pool, day),
  )

  other_arrivals_add_nothing(plan.arrivals, schedule.pool.name, day)
  only_visitors_have_peak_load(plan.workloads, schedule.answers, schedule.pool.name, day)
  same_host_count(plan, schedule.all_removals, schedule.all_removals.size, schedule.pool.name)
}

spec fn have_unique_names(workloads: [Workload]) -> Bool {
  every at, workload in workloads {
    every earlier in 0..at { workloads[earlier].name != workload.name }
  }
}

// The same as `keeps_answers`, but of one workload's growth.
spec fn lists_answers(growth: Growth, workload: Workload, last_day: Int) -> Bool {
  is_answer(none, workload, workload.load_on(0, growth.loads), growth.model_on(0))
    and every day in 1..last_day + 1 {
      any ask_workload(asked, when) returned answer {
        identical(asked, workload)
          and when == day
          and is_answer(answer, workload, workload.load_on(day, growth.loads), growth.model_on(day))
      }
    }
}

proof fn fixed_loads_stay(workloads: [Workload], answers: Answers, pool: Str, day: Int) {
  require every workload in workloads { identical(load_of(workload, answers, day), workload.load) }
  claim identical(starters_load(workloads, answers, pool, day), load_at_start(workloads, pool))

  if workloads.size > 0 {
    fixed_loads_stay(workloads[..workloads.size - 1], answers, pool, day)
  }
}

spec fn are_peaks(highest: [Resources], loads: [Resources]) -> Bool {
  highest.size == loads.size and every day, peak in highest {
    identical(peak, (if day == 0 { Resources {} } else { highest[day - 1] }).at_least(loads[day]))
  }
}
