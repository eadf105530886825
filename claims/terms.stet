// The terms that many of the rules and lemmas share. Like those, they're never compiled.

part of headroom

// A claim's numbers have no limit, but only one that the code could hold can become a float.
spec fn fits_int(number: Int) -> Bool { Int.min_value() <= number <= Int.max_value() }

spec fn amount_of(mix: Resources, resource: Resource) -> F64 {
  match resource {
    :cpu => mix.cpu
    :memory => mix.memory
    :disk => mix.disk
    :network => mix.network
  }
}

spec fn is_never_negative(mix: Resources) -> Bool {
  not (mix.cpu < 0.0 or mix.memory < 0.0 or mix.disk < 0.0 or mix.network < 0.0)
}

spec fn is_finite_mix(mix: Resources) -> Bool {
  mix.cpu.is_finite()
    and mix.memory.is_finite()
    and mix.disk.is_finite()
    and mix.network.is_finite()
}

spec fn is_real_amount(mix: Resources) -> Bool {
  is_finite_mix(mix)
    and mix.cpu >= 0.0
    and mix.memory >= 0.0
    and mix.disk >= 0.0
    and mix.network >= 0.0
}

// A day that's none never comes.
spec fn has_come(day: Day?, by: Int) -> Bool { day is some(due) and due <= by }

spec fn has_pool(pools: [Pool], name: Str) -> Bool {
  any pool in pools { pool.name == name }
}

spec fn has_arrival(arrivals: [Arrival], name: Str) -> Bool {
  any arrival in arrivals { arrival.name == name }
}

// The pool that a workload's migration number `at` leaves.
spec fn source(workload: Workload, at: Int) -> Str {
  workload.migrations.get(at - 1)?.to else workload.pool
}

spec fn Workload.visits(self, pool: Str) -> Bool {
  @pool == pool or @migrations.any(migration => migration.to == pool)
}

// These three pick out one pool's changes, in the plan's order.
spec fn workloads_visiting(workloads: [Workload], pool: Str) -> [Workload] {
  workloads.filter(workload => workload.visits(pool))
}

spec fn arrivals_to(arrivals: [Arrival], pool: Str) -> [Arrival] {
  arrivals.filter(arrival => arrival.pool == pool)
}

spec fn removals_from(removals: [Removal], pool: Str) -> [Removal] {
  removals.filter(removal => removal.decommission.pool == pool)
}
