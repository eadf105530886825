// One huge figure mustn't hide a shortage, and a plan whose figures are all large gets its answer.

import headroom { Day, Forecast, Headroom, Plan, Pool, Projection, plan_purchases, project }
import ./helpers {
  arrival, cpu, decommission, move, pool, web_forecast, web_offer, web_plan, workload,
}

// When the first pool is short, or why the plan is refused.
fn verdict<E: Shown>(answer: fn() -> Projection fails E) -> Text {
  projection = answer() catch problem { return "{problem}" }
  exhaustion = projection.pools[0].exhaustion else return "never short"
  "short on day {exhaustion.day}"
}

fn too_far_apart(name: Str, day: Day) -> Text {
  "the figures for {name} are too far apart in size to tell whether it's short on day {day}"
}

fn with_cloud(size: F64) -> Plan {
  Plan {
    ..web_plan(),
    arrivals: [arrival("web", 10, size)],
    decommissions: [decommission("cloud", "web", 20, size)],
  }
}

test "large capacity that comes and goes doesn't move a later shortage" {
  plan = with_cloud(each(1e6, 1e9))
  expect verdict(() => project(plan, 365, web_forecast)) == "short on day 51"
}

test "huge capacity that comes and goes is refused, by a projection and by a purchase" {
  plan = with_cloud(each(1e15, 1e18, 1e300))
  expect verdict(() => project(plan, 365, web_forecast)) == too_far_apart("web", 20)
  expect verdict(() => plan_purchases(plan, 365, [web_offer()], web_forecast).projection)
    == too_far_apart("web", 20)
}

// The workload moves out of old on day 30, and has a forecast for day 40 alone.
fn with_forecast(load: F64) -> Projection {
  plan = Plan {
    pools: [pool("old", 100, 300), pool("new", 0, 200)],
    workloads: [workload("search", "old", 100, [move("new", 30)])],
  }

  project(
    plan,
    365,
    (each_pool, day) => Forecast {
      model: "linear",
      demand: each_pool.used * (1.0 + F64(day) / 50),
    },
    (_, day) => if day == 40 { Forecast { model: "wild", demand: cpu(load) } } else { none },
  )
}

test "one wild forecast for a workload is refused, in the pool that it left" {
  expect verdict(() => with_forecast(1e9)) == "short on day 151"
  expect verdict(() => with_forecast(1e18)) == too_far_apart("old", 40)
}

test "a pool whose figures are all large gets its answer, even if it's empty today" {
  (plan, first_day) = each(
    (Plan { pools: [Pool { ..pool("web", 7e17, 1e18), headroom: Headroom.percent(20) }] }, 0),
    (
      Plan {
        pools: [Pool { ..pool("web", 0, 0), headroom: Headroom.percent(20) }],
        arrivals: [arrival("web", 10, 1e18)],
      },
      10,
    ),
  )

  expect verdict(() => project(plan, 365, (_, day) => Forecast {
    model: "linear",
    demand: cpu(if day < first_day { 0 } else { 7e17 + 2e15 * F64(day) }),
  })) == "short on day 51"
}
