// The rules in SPEC.md, as terms for the claims. They're written apart from the code that they
// judge, and are never compiled.

part of headroom

// Rounding can't hide a bad number, or make a good one negative. It moves a figure by about half a
// millionth at most, though the float's own error adds to that in the billions.
spec fn is_close(rounded: F64, exact: F64) -> Bool {
  rounded.is_finite() == exact.is_finite()
    and (if exact >= 0.0 { rounded >= 0.0 })
    and (if exact.abs() <= 1e6 { (rounded - exact).abs() <= 0.501e-6 })
    and (if exact.is_finite() { (rounded - exact).abs() <= 3e-6 })
}

spec fn exceeds_limit(level: Level) -> Bool {
  level.used.cpu > level.limit.cpu
    or level.used.memory > level.limit.memory
    or level.used.disk > level.limit.disk
    or level.used.network > level.limit.network
}

// The day that's reported is over the limit, and no earlier one is. If there's none, no day is.
spec fn reports_earliest_day(outlook: Outlook) -> Bool {
  days = outlook.days
  match outlook.exhaustion {
    none => every level in days { not exceeds_limit(level) }
    some(Exhaustion { day, .. }) => 0 <= day < days.size
      and exceeds_limit(days[day])
      and every earlier in 0..day { not exceeds_limit(days[earlier]) }
  }
}

// The allowance for a float's error, in a total of `count` amounts. The factor is 2^-52.
spec fn allowance_in(total: Resources, count: Int) -> Resources {
  total * ((F64(count) + 8.0) * 2.220446049250313e-16)
}

// A pool's allowance goes by its own changes, all the capacity it has had, and its workloads'
// highest load.
spec fn planned_allowance(plan: Plan, answers: Answers, pool: Pool, day: Int) -> Resources {
  opaque

  count = plan.arrivals.filter(arrival => arrival.pool == pool.name).size
    + plan.decommissions.filter(host => host.pool == pool.name).size
    + plan.workloads.filter(workload => workload.visits(pool.name)).size
  allowance_in(pool.capacity + arrived_capacity(plan.arrivals, pool.name, day), count)
    + allowance_in(peak_load(plan.workloads, answers, pool.name, day), count)
}

// The limit is whatever capacity there is beyond the headroom, or the use if that's above it by no
// more than the allowance.
spec fn limit_for(
  pool: Pool,
  capacity: Resources,
  used: Resources,
  allowance: Resources,
) -> Resources {
  opaque

  match pool.headroom {
    :fixed(amount) => capacity.beyond(amount).rounded_to_meet(used, allowance)
    :fraction(fraction) => capacity.beyond(capacity * fraction).rounded_to_meet(used, allowance)
  }
}

// Whether a workload's migration number `at` has finished by a day, as have all those before it.
spec fn has_finished(workload: Workload, at: Int, day: Int) -> Bool {
  every earlier, migration in workload.migrations {
    earlier > at or match migration.progress {
      :on_time => migration.due <= day
      :late_until(until) => until <= day
      :stalled => false
    }
  }
}

spec fn has_left_host(workload: Workload, host: Str, day: Int) -> Bool {
  every at, migration in workload.migrations {
    if migration.off_hosts.has(host) { has_finished(workload, at, day) }
  }
}

spec fn has_arrived(arrivals: [Arrival], name: Str, day: Int) -> Bool {
  any arrival in arrivals { arrival.name == name and arrival.day <= day }
}

// A host is due to leave once its replacement has arrived, or if it has none, from its own day.
spec fn is_due(arrivals: [Arrival], decommission: Decommission, day: Int) -> Bool {
  match decommission.replacement {
    none => decommission.day <= day
    some(name) => has_arrived(arrivals, name, day)
  }
}

// A host is gone once it's due and every migration off it has finished, and not before.
spec fn is_gone(plan: Plan, decommission: Decommission, day: Int) -> Bool {
  is_due(plan.arrivals, decommission, day)
    and every workload in plan.workloads { has_left_host(workload, decommission.host, day) }
}

// Each removal's day is the first, from today on, on which its host is gone.
spec fn reports_removals(plan: Plan, removals: [Removal]) -> Bool {
  removals.size == plan.decommissions.size and every at, removal in removals {
    identical(removal.decommission, plan.decommissions[at]) and every day: Day {
      (removal.day is some(removed) and removed <= day)
        == (day >= 0 and is_gone(plan, removal.decommission, day))
    }
  }
}

// No host leaves before its replacement has arrived.
spec fn waits_for_replacements(plan: Plan, removals: [Removal]) -> Bool {
  every removal in removals {
    if removal.decommission.replacement is some(name) and removal.day is some(removed) {
      any arrival in plan.arrivals { arrival.name == name and arrival.day <= removed }
    }
  }
}

// Floats have to be added in a set order, so each of these totals follows the plan's.
spec fn arrived_capacity(arrivals: [Arrival], pool: Str, day: Int) -> Resources {
  last = arrivals.last() else return Resources {}
  others = arrived_capacity(arrivals[..arrivals.size - 1], pool, day)
  if last.pool == pool and last.day <= day { others + last.capacity } else { others }
}

spec fn removed_capacity(plan: Plan, hosts: [Decommission], pool: Str, day: Int) -> Resources {
  last = hosts.last() else return Resources {}
  others = removed_capacity(plan, hosts[..hosts.size - 1], pool, day)
  if last.pool == pool and is_gone(plan, last, day) { others + last.capacity } else { others }
}

spec fn planned_capacity(plan: Plan, pool: Pool, day: Int) -> Resources {
  pool.capacity
    + arrived_capacity(plan.arrivals, pool.name, day)
    - removed_capacity(plan, plan.decommissions, pool.name, day)
}

spec fn follows_capacity(plan: Plan, answers: Answers, pool: Pool, days: [Level]) -> Bool {
  every day, level in days {
    capacity = planned_capacity(plan, pool, day)
    allowance = planned_allowance(plan, answers, pool, day)
    identical(level.capacity, capacity.rounded_to_meet(Resources {}, allowance))
      and identical(level.limit, limit_for(pool, capacity, level.used, allowance))
  }
}

// A workload is in the pool where it starts until its first migration has finished, and then in
// each migration's destination until the next has finished.
spec fn is_in(workload: Workload, pool: Str, day: Int) -> Bool {
  count = workload.migrations.size
  (workload.pool == pool and (count == 0 or not has_finished(workload, 0, day)))
    or any at, migration in workload.migrations {
      migration.to == pool
        and has_finished(workload, at, day)
        and (at + 1 == count or not has_finished(workload, at + 1, day))
    }
}

// Nothing is lost, since some pool in the plan has it, and nothing is doubled, since no other does.
spec fn is_in_one_pool(pools: [Pool], workload: Workload, day: Int) -> Bool {
  (any pool in pools { is_in(workload, pool.name, day) }) and every at, pool in pools {
    every earlier in 0..at {
      not (is_in(workload, pool.name, day) and is_in(workload, pools[earlier].name, day))
    }
  }
}

spec fn load_at_start(workloads: [Workload], pool: Str) -> Resources {
  last = workloads.last() else return Resources {}
  others = load_at_start(workloads[..workloads.size - 1], pool)
  if last.pool == pool { others + last.load } else { others }
}

// A workload's load is its forecast for the day, or the plan's if there's none.
spec fn load_of(workload: Workload, answers: Answers, day: Int) -> Resources {
  growth = answers.get(workload.name) else return workload.load
  if 0 <= day < growth.loads.size { growth.loads[day] } else { workload.load }
}

spec fn model_of(workload: Workload, answers: Answers, day: Int) -> Text? {
  growth = try answers.get(workload.name)
  if 0 <= day <= Int.max_value() { growth.model_on(day) } else { none }
}

spec fn is_answer(answer: Forecast?, workload: Workload, load: Resources, model: Text?) -> Bool {
  match answer {
    none => identical(load, workload.load) and model is none
    some(forecast) =>
      identical(load, forecast.demand) and is_real_amount(load) and model == forecast.model
  }
}

// A workload has no forecast today. On a later day, its load and its model are what the planning
// tool answered, and that was a real amount.
spec fn keeps_answers(answers: Answers, workload: Workload, last_day: Int) -> Bool {
  is_answer(none, workload, load_of(workload, answers, 0), model_of(workload, answers, 0))
    and every day in 1..last_day + 1 {
      any ask_workload(asked, when) returned answer {
        identical(asked, workload)
          and when == day
          and is_answer(
            answer,
            workload,
            load_of(workload, answers, day),
            model_of(workload, answers, day),
          )
      }
    }
}

// One day's load of the workloads that start in a pool, wherever they are by then.
spec fn starters_load(workloads: [Workload], answers: Answers, pool: Str, day: Int) -> Resources {
  last = workloads.last() else return Resources {}
  others = starters_load(workloads[..workloads.size - 1], answers, pool, day)
  if last.pool == pool { others + load_of(last, answers, day) } else { others }
}

spec fn peak_load(workloads: [Workload], answers: Answers, pool: Str, day: Int) -> Resources {
  if day < 0 { return Resources {} }
  peak_load(workloads, answers, pool, day - 1)
    .at_least(starters_load(workloads, answers, pool, day))
}

spec fn remaining_demand(
  workloads: [Workload],
  answers: Answers,
  pool: Str,
  day: Int,
  demand: Resources,
) -> Resources {
  demand.beyond(starters_load(workloads, answers, pool, day))
}

spec fn load_on_day(workloads: [Workload], answers: Answers, pool: Str, day: Int) -> Resources {
  last = workloads.last() else return Resources {}
  others = load_on_day(workloads[..workloads.size - 1], answers, pool, day)
  if is_in(last, pool, day) { others + load_of(last, answers, day) } else { others }
}

// A pool uses its remaining demand, plus that day's load of each workload that's in it.
spec fn planned_use(
  plan: Plan,
  answers: Answers,
  pool: Pool,
  day: Int,
  demand: Resources,
) -> Resources {
  remaining = remaining_demand(plan.workloads, answers, pool.name, day, demand)
  (remaining + load_on_day(plan.workloads, answers, pool.name, day)).rounded()
}

spec fn follows_use(
  plan: Plan,
  answers: Answers,
  pool: Pool,
  forecasts: [Forecast],
  days: [Level],
) -> Bool {
  days.size <= forecasts.size and every day, level in days {
    identical(level.used, planned_use(plan, answers, pool, day, forecasts[day].demand))
  }
}

// Today's demand is the pool's current use, and a later day's is what the planning tool answered.
spec fn follows_lookup(plan: Plan, answers: Answers, pool: Pool, day: Int, level: Level) -> Bool {
  (day == 0 and identical(level.used, planned_use(plan, answers, pool, 0, pool.used)))
    or any ask_pool(asked, when) returned answer {
      identical(asked, pool)
        and when == day
        and identical(level.used, planned_use(plan, answers, pool, day, answer.demand))
    }
}
