// What the checks of a plan keep track of, and what follows once it has passed them.

part of headroom

// Whether a set holds just the names of these pools.
spec fn names_pools(names: Set<Text>, pools: [Pool]) -> Bool {
  every name: Text { names.has(name) == has_pool(pools, name) }
}

spec fn names_arrivals(names: Set<Text>, arrivals: [Arrival]) -> Bool {
  every name: Text { names.has(name) == has_arrival(arrivals, name) }
}

// Whether a map holds just these hosts, each with its pool.
spec fn places_hosts(host_pools: Map<Text, Text>, hosts: [Decommission]) -> Bool {
  (every host in hosts { host_pools.get(host.host) == host.pool })
    and every name, pool in host_pools { has_host(hosts, name, pool) }
}

// Replacements and answers are looked up by name, so each name has to mean just one thing.
spec fn have_unique_arrival_names(arrivals: [Arrival]) -> Bool {
  every at, arrival in arrivals {
    every earlier in 0..at { arrivals[earlier].name != arrival.name }
  }
}

spec fn have_unique_workload_names(workloads: [Workload]) -> Bool {
  every at, workload in workloads {
    every earlier in 0..at { workloads[earlier].name != workload.name }
  }
}

proof fn has_one_pool(pools: [Pool], workload: Workload, day: Day) {
  require are_sensible_pools(pools), stays_within(pools, workload)
  claim is_in_one_pool(pools, workload, day)

  prove is_in(workload, workload.pool_on(day), day)
}

proof fn only_starters_have_starting_load(workloads: [Workload], pool: Str) {
  claim identical(
    load_at_start(workloads.filter(workload => workload.pool == pool), pool),
    load_at_start(workloads, pool),
  )

  if workloads.size > 0 {
    only_starters_have_starting_load(workloads[..workloads.size - 1], pool)
  }
}
