// A pool can't keep more free than it has, so no limit is below zero.

import headroom { Forecast, Headroom, Plan, Pool, Resource, Resources, Shortfall, project }
import ./helpers { arrival, cpu, decommission, exhaustion_days, only, outlooks, pool }

test "a pool that's waiting for its hardware isn't short until it really runs out" {
  plan = Plan {
    pools: [pool("new", 0, 0, margin: 10)],
    arrivals: [arrival("new", 10, 5), arrival("new", 20, 105)],
  }

  outlook = project(plan, 365, (_, day) => Forecast {
    model: "ramp",
    demand: cpu(F64(max(day - 20, 0))),
  }).pools[0]

  expect outlook.days.map(level => level.limit.cpu)
    == List.filled(20, 0.0) + List.filled(346, 100.0)
  expect outlook.exhaustion?.day == 121
  expect outlook.exhaustion?.shortfalls
    == [Shortfall { resource: :cpu, used: 101, limit: 100, cause: :growth("ramp") }]
}

test "any use of a pool that's smaller than its headroom is short" {
  exhaustion = outlooks(Plan { pools: [pool("a", 1, 5, margin: 10)] })[0].exhaustion
  expect exhaustion?.day == 0
  expect exhaustion?.shortfalls
    == [Shortfall { resource: :cpu, used: 1, limit: 0, cause: :already_short }]
}

test "a pool that's empty and retired isn't short" {
  plan = Plan {
    pools: [pool("old", 0, 300, margin: 10)],
    decommissions: [decommission("h", "old", 3, 300)],
  }

  expect exhaustion_days(plan) == [none]
}

test "each resource's headroom is held to its own capacity" {
  resource = each(Resource.all)
  capacity = Resources {} + 4 + only(resource, 26)
  headroom = Headroom.fixed(Resources {} + 10)
  outlook =
    outlooks(Plan { pools: [Pool { name: "a", used: Resources {}, capacity, headroom }] })[0]
  expect outlook.days[0].limit == only(resource, 20) and outlook.exhaustion is none
}

// These hosts add up to a few millionths more than the pool's capacity.
test "a float's error doesn't take a percentage's limit below zero" {
  plan = Plan {
    pools: [Pool { ..pool("a", 1, 16_763.8 * 2000), headroom: Headroom.percent(20) }],
    decommissions: List.filled_by(2000, at => decommission("{at}", "a", 3, 16_763.8)),
  }

  expect outlooks(plan)[0].days[3].limit == cpu(0)
}
