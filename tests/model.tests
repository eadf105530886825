// Compares the package with the simulation on drawn plans, and checks the rules that any projection
// of one has to keep.

import headroom {
  Arrival, Decommission, Exhaustion, Level, Outlook, Plan, Projection, Resource, Shortfall,
}
import ./drawn { Drawn, Mix, When, host_count, last_day, mix, pool_count, workload_index }
import ./simulation { Simulated, limit_of, remaining, reported, simulate_pool }

test "every figure, exhaustion day and cause agrees with the simulation" (drawn: Drawn) {
  projection = drawn.projection()
  unit = drawn.unit
  expect projection.pools.size == pool_count
  for pool, outlook in projection.pools {
    runs = Resource.all.map(resource => simulate_pool(drawn, pool, resource))
    var first_short: Int? = none
    for day in reverse 0..last_day + 1 {
      expect outlook.days[day] == Level {
        used: mix(resource => reported(unit, 100 * runs[Int(resource)][day].used)),
        capacity: mix(resource => reported(unit, 100 * runs[Int(resource)][day].capacity)),
        limit: mix(resource => reported(unit, runs[Int(resource)][day].limit)),
      }

      if runs.any(run => run[day].cause is not none) { first_short = day }
    }

    expect outlook.exhaustion?.day == first_short
    exhaustion = outlook.exhaustion else continue
    expect exhaustion.shortfalls == Resource.all.filter_map(resource => {
      Simulated { used, limit, cause, .. } = runs[Int(resource)][exhaustion.day]
      Shortfall {
        resource,
        used: reported(unit, 100 * used),
        limit: reported(unit, limit),
        cause: try cause,
      }
    })
  }
}

test "every removal day agrees with the simulation" (drawn: Drawn) {
  removals = drawn.projection().removals
  expect removals.size == pool_count * host_count
  for pool in 0..pool_count {
    for day, simulated in simulate_pool(drawn, pool, :cpu) {
      for host, is_removed in simulated.is_removed {
        expect is_removed == (removals[pool * host_count + host].day is some(from) and from <= day)
      }
    }
  }
}

test "pool_on agrees with the simulation on every day" (drawn: Drawn) {
  workloads = drawn.plan().workloads
  for day, simulated in simulate_pool(drawn, 0, :cpu) {
    for at, workload in workloads { expect workload.pool_on(day) == "{simulated.places[at]}" }
  }
}

// A host that's set by hand isn't part of a swap, so only the causes can differ.
fn without_causes(take projection: Projection) -> List<Outlook> {
  var pools = projection.pools
  for edit outlook in pools {
    if edit outlook.exhaustion is some(exhaustion) {
      for edit shortfall in exhaustion.shortfalls { shortfall.cause = :already_short }
    }
  }

  pools
}

test "a replacement gives just the figures that setting the host's day by hand does" (
  drawn: Drawn,
) {
  var by_hand = drawn.plan()
  for edit host in by_hand.decommissions {
    arrival = by_hand.arrivals.first_where(each => each.name == host.replacement) else continue
    host.day = arrival.day
    host.replacement = none
  }

  expect without_causes(drawn.project(drawn.plan())) == without_causes(drawn.project(by_hand))
}

test "no host leaves before its replacement has arrived" (drawn: Drawn) {
  arrivals = drawn.plan().arrivals
  for removal in drawn.projection().removals {
    replacement = removal.decommission.replacement else continue
    day = removal.day else continue
    expect arrivals.any(arrival => arrival.name == replacement and arrival.day <= day)
  }
}

// The hosts keep their own days, and the migrations off them.
test "swapping every host for as much capacity leaves no pool with less on any day" (
  drawn: Drawn,
  days: [When; pool_count * host_count],
) {
  var plan = drawn.plan()
  without_swaps = Plan { pools: plan.pools, arrivals: plan.arrivals }
  for at, edit host in plan.decommissions {
    name = "new {host.host}"
    plan.arrivals.push(Arrival { name, pool: host.pool, day: days[at], capacity: host.capacity })
    host.replacement = name
  }

  before = drawn.project(without_swaps).pools
  for at, outlook in drawn.project(plan).pools {
    for day, level in outlook.days {
      least = before[at].days[day].capacity
      expect Resource.all.all(resource => level.capacity.get(resource) >= least.get(resource))
    }
  }
}

// Each pool gets one more swap, of two hosts for just what they add up to. On the day that a pool
// runs short is when it could be blamed.
test "an even swap changes neither when a pool is short nor why" (
  drawn: Drawn,
  sizes: [Mix; 2],
  is_listed_first: Bool,
) {
  var plan = drawn.plan()
  before = drawn.project(plan).pools
  for Outlook { pool, exhaustion, .. } in before {
    name = "rack for {pool}"
    capacity = drawn.unit.given(resource => sizes.sum(size => Int(size[Int(resource)])))
    plan.arrivals.push(Arrival { name, pool, day: exhaustion?.day else 3, capacity })
    for at, size in sizes {
      plan.decommissions.insert(
        if is_listed_first { 0 } else { plan.decommissions.size },
        Decommission {
          host: "{name}/{at}",
          pool,
          day: 0,
          capacity: drawn.unit.resources(size),
          replacement: name,
        },
      )
    }
  }

  expect drawn.project(plan).pools == before
}

// Workloads count in full, so a forecast that's below their load is taken to be their load.
test "the pools together use just what's forecast, wherever the workloads are" (drawn: Drawn) {
  pools = drawn.projection().pools
  for day in 0..=last_day {
    for resource in Resource.all {
      var difference = 0
      for at, outlook in pools {
        units = outlook.days[day].used.get(resource) * F64(drawn.unit.per_whole)
        difference += units.round().to_int() else panic("the figures are small")
        difference -= max(drawn.demand(at, resource, day), drawn.starting_load(at, resource, day))
      }

      expect difference == 0
    }
  }
}

// This doesn't depend on the order in which a day is taken to go.
test "nothing is blamed for a shortage that it didn't add to" (drawn: Drawn) {
  plan = drawn.plan()
  for pool, outlook in drawn.projection().pools {
    Exhaustion { day, shortfalls } = outlook.exhaustion else continue
    for Shortfall { resource, cause, .. } in shortfalls {
      match cause {
        :already_short => expect day == 0
          and 100 * drawn.used(pool, resource)
            > limit_of(drawn.pools[pool], resource, drawn.capacity(pool, resource))
        :growth(_) => expect day > 0
          and remaining(drawn, pool, resource, day) > remaining(drawn, pool, resource, day - 1)
        :workload_growth(name, _) => expect day > 0
          and drawn.load(workload_index(name), resource, day)
            > drawn.load(workload_index(name), resource, day - 1)
        :migration(name) => expect drawn.load(workload_index(name), resource, day) > 0
        :decommission(host) => expect plan.decommissions.any(
          each => each.host == host and each.capacity.get(resource) > 0.0
        )
      }
    }
  }
}
