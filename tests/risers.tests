// Where growth is the cause, whatever rose most is named, and never something that didn't rise.

import headroom { Cause, Forecast, Plan, Pool, Resources, Workload, project }
import ./helpers { cpu, move, pool, workload }

// Pool a is just full. It has 50 of its own, and 10 in each of x, y and z.
fn full() -> Plan {
  Plan {
    pools: [pool("a", 80, 80), pool("b", 100, 9999)],
    workloads: ["x", "y", "z"].map(name => workload(name, "a", 10, [])),
  }
}

// Why pool a runs short, if its own demand and each workload's load rise by so much a day.
fn cause(plan: Plan, own_rise: F64, rises: [F64]) -> Cause? {
  rise_of = Map.of_pairs(List.filled_by(rises.size, at => (plan.workloads[at].name, rises[at])))
  projection = project(
    plan,
    200,
    (each_pool, day) => {
      starters = plan.workloads.filter(each => each.pool == each_pool.name)
      var demand = each_pool.used + cpu(own_rise * F64(day))
      for starter in starters { demand += cpu(rise_of[starter.name] * F64(day)) }
      Forecast { model: "own", demand }
    },
    (each_workload, day) => Forecast {
      model: "day {day}",
      demand: each_workload.load + cpu(rise_of[each_workload.name] * F64(day)),
    },
  )

  (try projection.pools[0].exhaustion).shortfalls[0].cause
}

test "the workload that rose most is named with that day's model, and the first if they tie" {
  expect cause(full(), 1, [1.0, 2.0, 3.0]) == :workload_growth("z", "day 1")
  expect cause(full(), 1, [1.0, 3.0, 3.0]) == :workload_growth("y", "day 1")
  expect cause(full(), 3, [1.0, 3.0, 3.0]) == :growth("own")
}

test "rises are compared to six decimals" {
  expect cause(full(), 0.1, [0.1000004, 0.0, 0.0]) == :growth("own")
  expect cause(full(), 0.1, [0.100001, 0.0, 0.0]) == :workload_growth("x", "day 1")
  expect cause(full(), 0, [0.1, 0.1000004, 0.0]) == :workload_growth("x", "day 1")
}

// These rises round to zero. Taking y out of the pool's forecast leaves a float's error, which goes
// up on some days.
test "what didn't rise doesn't tie with the slightest rise" {
  rise = 1e-8 * F64(each(1..45))
  expect cause(full(), 0, [0.0, rise, 0.0]) is some(:workload_growth("y", _))
  expect cause(full(), rise, [0.0, 0.0, 0.0]) == :growth("own")
  expect cause(full(), rise, [0.0, 4e-7, 0.0]) == :growth("own")
}

test "a workload that's leaving or arriving isn't named for its growth" {
  var plan = full()
  plan.workloads[0].migrations = [move("b", 1)]
  plan.workloads.push(workload("incoming", "b", 1, [move("a", 1)]))
  expect cause(plan, 0, [50.0, 0.0, 11.0, 50.0]) == :workload_growth("z", "day 1")
  expect cause(plan, 0, [50.0, 0.0, 10.0, 50.0]) == :migration("incoming")
}

test "each resource has its own riser" {
  ten = Resources {} + 10
  plan = Plan {
    pools: [Pool { ..pool("a", 0, 0), used: ten * 2, capacity: ten * 2 }],
    workloads: ["x", "y"].map(name => Workload { name, pool: "a", load: ten, migrations: [] }),
  }

  projection = project(
    plan,
    1,
    (_, _) => Forecast { model: "own", demand: ten * 2 + Resources { network: 1 } },
    (each_workload, _) => Forecast {
      model: "step",
      demand: ten + if each_workload.name == "x" { Resources { disk: 1 } } else { cpu(1) },
    },
  )

  exhaustion = projection.pools[0].exhaustion else panic("pool a was full")
  expect exhaustion.shortfalls.map(each => "{each.resource.name}: {each.cause}")
    == ["cpu: the growth of y (step)", "disk: the growth of x (step)", "network: growth (own)"]
}

test "a workload that rises back to the plan's load has no model" {
  plan = Plan {
    pools: [pool("a", 0, 5), pool("b", 10, 99)],
    workloads: [workload("x", "b", 10, [move("a", 1)])],
  }

  projection = project(
    plan,
    5,
    (each_pool, _) => Forecast { model: "flat", demand: each_pool.used },
    (_, day) => if day == 3 { none } else { Forecast { model: "quiet", demand: cpu(1) } },
  )

  exhaustion = projection.pools[0].exhaustion else panic("10 is over 5")
  expect exhaustion.day == 3 and exhaustion.shortfalls[0].cause == :workload_growth("x", none)
  expect "{exhaustion.shortfalls[0].cause}" == "the growth of x (no forecast)"
}
