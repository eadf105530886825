// What an exhaustion's shortfalls have to say, as terms for the claims.

part of headroom

// Each resource that's over its limit is listed once, with its figures, and no other is.
spec fn lists_shortfalls(level: Level, shortfalls: [Shortfall]) -> Bool {
  (every resource: Resource {
    (amount_of(level.used, resource) > amount_of(level.limit, resource))
      == any shortfall in shortfalls { shortfall.resource == resource }
  })
    and every at, shortfall in shortfalls {
      identical(shortfall.used, amount_of(level.used, shortfall.resource))
        and identical(shortfall.limit, amount_of(level.limit, shortfall.resource))
        and every earlier in 0..at { shortfalls[earlier].resource != shortfall.resource }
    }
}

spec fn reports_shortfalls(outlook: Outlook) -> Bool {
  Exhaustion { day, shortfalls } = outlook.exhaustion else return true
  0 <= day < outlook.days.size and lists_shortfalls(outlook.days[day], shortfalls)
}

spec fn moves_in(workload: Workload, pool: Str, day: Int) -> Bool {
  is_in(workload, pool, day) and not is_in(workload, pool, day - 1)
}

// The pools' capacities include every host, so none was gone before today, even if it was due.
spec fn was_gone(plan: Plan, decommission: Decommission, day: Int) -> Bool {
  day > 0 and is_gone(plan, decommission, day - 1)
}

// The load in a pool partway through a day, when only the first `count` workloads can have moved
// in.
spec fn load_partway(
  workloads: [Workload],
  answers: Answers,
  pool: Str,
  day: Int,
  count: Int,
) -> Resources {
  claim if count >= workloads.size {
    identical(result, load_on_day(workloads, answers, pool, day))
  }

  last = workloads.last() else return Resources {}
  others = load_partway(workloads[..workloads.size - 1], answers, pool, day, count)
  is_to_come = workloads.size > count and moves_in(last, pool, day)
  if is_in(last, pool, day) and not is_to_come {
    others + load_of(last, answers, day)
  } else {
    others
  }
}

// One resource in one pool, on a day for which there's this forecast.
spec data Shortage {
  plan: Plan,
  answers: Answers,
  pool: Pool,
  resource: Resource,
  day: Int,
  forecast: Forecast,
  precision: Precision = :six_decimals,
}

// Some hosts' capacity, and how many they are.
spec data Hosts { capacity: Resources, count: Int }

// The hosts that an arrival replaces, and that leave the pool on the day.
spec fn leaving_with(plan: Plan, hosts: [Decommission], pool: Str, name: Str, day: Int) -> Hosts {
  last = hosts.last() else return Hosts { capacity: Resources {}, count: 0 }
  others = leaving_with(plan, hosts[..hosts.size - 1], pool, name, day)
  leaves = is_gone(plan, last, day) and not was_gone(plan, last, day)
  if not (last.pool == pool and last.replacement == name and leaves) { return others }
  Hosts { capacity: others.capacity + last.capacity, count: others.count + 1 }
}

// They add up to no more than the arrival, but for its allowance and any rounding.
spec fn is_even(
  hosts: Hosts,
  arrival: Resources,
  resource: Resource,
  precision: Precision,
) -> Bool {
  opaque

  if not fits_int(hosts.count) { return false }
  most = arrival + allowance_in(arrival, hosts.count)
  amount_of(hosts.capacity, resource) <= amount_of(most, resource)
    or (precision is :six_decimals
      and amount_of(hosts.capacity.rounded(), resource) <= amount_of(most.rounded(), resource))
}

// Whether an arrival comes to the pool on the day, and its swap is even in the resource.
spec fn is_even_swap(shortage: Shortage, name: Str) -> Bool {
  opaque

  Shortage { plan, pool, resource, day, precision, .. } = shortage
  any arrival in plan.arrivals {
    arrival.name == name
      and arrival.pool == pool.name
      and arrival.day == day
      and is_even(
        leaving_with(plan, plan.decommissions, pool.name, name, day),
        arrival.capacity,
        resource,
        precision,
      )
  }
}

spec fn is_swapped(shortage: Shortage, host: Decommission) -> Bool {
  host.replacement is some(name) and is_even_swap(shortage, name)
}

// The capacity that's gone partway through a day, when only the first `count` hosts and those in
// even swaps can have left.
spec fn removed_partway(shortage: Shortage, hosts: [Decommission], count: Int) -> Resources {
  Shortage { plan, pool, day, .. } = shortage
  last = hosts.last() else return Resources {}
  others = removed_partway(shortage, hosts[..hosts.size - 1], count)
  is_to_come = hosts.size > count and not is_swapped(shortage, last)
  has_left = if is_to_come { was_gone(plan, last, day) } else { is_gone(plan, last, day) }
  if last.pool == pool.name and has_left { others + last.capacity } else { others }
}

// Whether it has begun once the day has brought its growth, its new hardware, its even swaps and
// its departing workloads, and then whatever the plan's first so many workloads and hosts do on
// that day.
spec fn has_begun(shortage: Shortage, workloads: Int, hosts: Int) -> Bool {
  Shortage { plan, answers, pool, resource, day, forecast, .. } = shortage
  used = remaining_demand(plan.workloads, answers, pool.name, day, forecast.demand)
    + load_partway(plan.workloads, answers, pool.name, day, workloads)
  capacity = pool.capacity
    + arrived_capacity(plan.arrivals, pool.name, day)
    - removed_partway(shortage, plan.decommissions, hosts)
  limit = limit_for(pool, capacity, used.rounded(), planned_allowance(plan, answers, pool, day))
  amount_of(used.rounded(), resource) > amount_of(limit, resource)
}

// A change is only blamed if it happens to that pool on that day, and the resource fits just before
// it and is short just after. Growth or the current use is only blamed if it's short without any.
// A host in an even swap is never blamed.
spec fn is_cause(cause: Cause, shortage: Shortage) -> Bool {
  Shortage { plan, pool, day, forecast, .. } = shortage
  match cause {
    :already_short => day == 0 and has_begun(shortage, 0, 0)
    :growth(name) => day > 0 and name == forecast.model and has_begun(shortage, 0, 0)
    :workload_growth(_, _) => day > 0 and has_begun(shortage, 0, 0)
    :migration(name) => any at, workload in plan.workloads {
      workload.name == name
        and moves_in(workload, pool.name, day)
        and not has_begun(shortage, at, 0)
        and has_begun(shortage, at + 1, 0)
    }
    :decommission(name) => any at, host in plan.decommissions {
      host.host == name
        and host.pool == pool.name
        and is_gone(plan, host, day)
        and not was_gone(plan, host, day)
        and not is_swapped(shortage, host)
        and not has_begun(shortage, plan.workloads.size, at)
        and has_begun(shortage, plan.workloads.size, at + 1)
    }
  }
}

// Swaps are judged to six decimals. Only if it's then short from the start of the day can one be
// blamed, for what the rounding let pass.
spec fn explains(cause: Cause, shortage: Shortage) -> Bool {
  is_cause(cause, shortage)
    or (has_begun(shortage, 0, 0)
      and is_cause(cause, Shortage { ..shortage, precision: :unrounded }))
}

spec fn names_causes(
  plan: Plan,
  answers: Answers,
  pool: Pool,
  exhaustion: Exhaustion,
  forecast: Forecast,
) -> Bool {
  every shortfall in exhaustion.shortfalls {
    explains(shortfall.cause, Shortage {
      plan,
      answers,
      pool,
      resource: shortfall.resource,
      day: exhaustion.day,
      forecast,
    })
  }
}

// Today's causes are judged by the pool's current use, and a later day's by the tool's answer.
spec fn reports_causes(plan: Plan, answers: Answers, pool: Pool, exhaustion: Exhaustion) -> Bool {
  (exhaustion.day == 0
      and names_causes(plan, answers, pool, exhaustion, Forecast { model: "", demand: pool.used }))
    or any ask_pool(asked, when) returned answer {
      identical(asked, pool)
        and when == exhaustion.day
        and names_causes(plan, answers, pool, exhaustion, answer)
    }
}
