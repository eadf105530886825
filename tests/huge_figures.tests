// One huge figure mustn't hide a shortage, and a plan whose figures are all large gets its answer.

import headroom {
  Arrival, Day, Decommission, Forecast, Headroom, Plan, Pool, Projection, Resource, Resources,
  Workload, plan_purchases, project,
}
import ./helpers {
  arrival, cpu, decommission, flat, move, only, pool, web_forecast, web_plan, workload,
}
import ./drawn { Drawn, last_day }
import ./purchase_plans { web_offer }

fn with_cloud(size: F64) -> Plan {
  Plan {
    ..web_plan(),
    arrivals: [arrival("web", 10, size)],
    decommissions: [decommission("cloud", "web", 20, size)],
  }
}

test "large capacity that comes and goes doesn't move a later shortage" {
  plan = with_cloud(each(1e6, 1e9))
  expect project(plan, 365, web_forecast).pools[0].exhaustion?.day == 51
}

test "huge capacity that comes and goes is refused, by a projection and by a purchase" {
  plan = with_cloud(each(1e15, 1e18, 1e300))
  expect project(plan, 365, web_forecast) fails :too_far_apart("web", 20)
  expect plan_purchases(plan, 365, [web_offer()], web_forecast) fails :too_far_apart("web", 20)
}

// The workload moves out of old on day 30, and has a forecast for day 40 alone.
fn with_forecast(load: F64) -> Projection {
  plan = Plan {
    pools: [pool("old", 100, 300), pool("new", 0, 200)],
    workloads: [workload("search", "old", 100, [move("new", 30)])],
  }

  project(
    plan,
    365,
    (each_pool, day) => Forecast {
      model: "linear",
      demand: each_pool.used * (1.0 + F64(day) / 50),
    },
    (_, day) => if day == 40 { Forecast { model: "wild", demand: cpu(load) } } else { none },
  )
}

test "one wild forecast for a workload is refused, in the pool that it left" {
  expect with_forecast(1e9).pools[0].exhaustion?.day == 151
  expect with_forecast(1e18) fails :too_far_apart("old", 40)
}

test "a pool whose figures are all large gets its answer, even if it's empty today" {
  (plan, first_day) = each(
    (Plan { pools: [Pool { ..pool("web", 7e17, 1e18), headroom: Headroom.percent(20) }] }, 0),
    (
      Plan {
        pools: [Pool { ..pool("web", 0, 0), headroom: Headroom.percent(20) }],
        arrivals: [arrival("web", 10, 1e18)],
      },
      10,
    ),
  )

  projection = project(plan, 365, (_, day) => Forecast {
    model: "linear",
    demand: cpu(if day < first_day { 0 } else { 7e17 + 2e15 * F64(day) }),
  })

  expect projection.pools[0].exhaustion?.day == 51
}

// With two changes, the allowance is 10 x 2^-52 of the cloud. Web's limit is 800.
test "a plan is refused once the allowance is more than a millionth of the pool's size" {
  expect project(with_cloud(3.6e11), 365, web_forecast).pools[0].exhaustion?.day == 51
  expect project(with_cloud(3.7e11), 365, web_forecast) fails :too_far_apart("web", 20)
}

test "huge capacity that stays, or that's of a resource with no demand, is let through" {
  var plan = with_cloud(1e18)
  expect project(Plan { ..plan, decommissions: [] }, 365, web_forecast).pools[0].exhaustion is none

  plan.arrivals[0].capacity = only(:disk, 1e18)
  plan.decommissions[0].capacity = only(:disk, 1e18)
  expect project(plan, 365, web_forecast).pools[0].exhaustion?.day == 51
}

test "a pool that's short despite the allowance gets its answer, but no orders that go by it" {
  plan = Plan { ..with_cloud(1e18), pools: [pool("web", 1e6, 1000)] }
  expect project(plan, 365, flat).pools[0].exhaustion?.day == 0
  expect plan_purchases(plan, 365, [web_offer()], flat) fails :too_far_apart("web", 30)
}

// Taking the two loads out of old's use leaves a float's error, and it has no capacity for that.
test "a pool that counts bytes can be retired" {
  (one, other) = (1e18 / 3, 1e18 / each(7.0, 11.0, 13.0))
  plan = Plan {
    pools: [pool("old", (one + other) * (1.0 + F64.epsilon()), 1e18), pool("new", 0, 1e18)],
    workloads: [
      workload("one", "old", one, [move("new", 5)]),
      workload("other", "old", other, [move("new", 5)]),
    ],
    decommissions: [decommission("h", "old", 5, 1e18)],
  }

  projection = project(plan, 365, flat)
  expect projection.pools[0].days[5].used.cpu > 0.0 and projection.soonest_first().is_empty()
}

// Where a huge figure goes. A workload that has one moves out today, and the last has it for good,
// with its old pool's forecast to match. The others are over by day 2.
type Place = arrival | current_capacity | current_use | one_forecast | every_forecast

type Exponent = Int where 0 <= it <= 20

// A generated plan, with a huge figure that makes no difference to pool 0 from day 2.
data Outlier { drawn: Drawn, place: Place, resource: Resource, exponent: Exponent? }

fn Outlier.size(self) -> Resources { only(@resource, 10.0.pow(F64(@exponent else 300))) }

fn Outlier.plan(self) -> Plan {
  var plan = @drawn.plan()
  plan.pools.push(pool("elsewhere", 0, 0))
  var wild = workload("wild", "0", 0, [move("elsewhere", 0)])
  match @place {
    :arrival => plan.arrivals.push(Arrival { name: "cloud", pool: "0", day: 1, capacity: @size() })
    :current_capacity => plan.pools[0].capacity += @size()
    :current_use => {
      plan.pools[0].used += @size()
      wild.load = @size()
    }
    :one_forecast | :every_forecast => {}
  }

  if @place is :arrival | :current_capacity {
    plan.decommissions.push(Decommission { host: "cloud", pool: "0", day: 2, capacity: @size() })
  }

  plan.workloads.push(wild)
  plan
}

fn Outlier.forecast(self, each_pool: Pool, day: Day) -> Forecast {
  if each_pool.name == "elsewhere" { return Forecast { model: "none", demand: Resources {} } }
  var forecast = @drawn.forecast(each_pool, day)
  if each_pool.name == "0" and @place is :every_forecast { forecast.demand += @size() }
  forecast
}

fn Outlier.workload_forecast(self, each_workload: Workload, day: Day) -> Forecast? {
  if each_workload.name != "wild" { return none }
  is_huge = @place is :every_forecast or (@place is :one_forecast and day == 1)
  Forecast { model: "wild", demand: if is_huge { @size() } else { Resources {} } }
}

test "whatever its size and place, a huge figure leaves each later day right or is refused" (
  outlier: Outlier,
) {
  drawn = outlier.drawn
  right = drawn.project(drawn.plan())
  projection = project(
    outlier.plan(),
    last_day,
    (each_pool, day) => outlier.forecast(each_pool, day),
    (each_workload, day) => outlier.workload_forecast(each_workload, day),
  ) catch problem {
    expect "{problem}".starts_with("the figures for 0 are too far apart in size")
    expect (outlier.exponent else 300) > 6
    return
  }

  for day in 2..=last_day {
    expect projection.pools[0].days[day].is_short_of(outlier.resource)
      == right.pools[0].days[day].is_short_of(outlier.resource)
  }
}
