// A workload's growth moves with it.

import headroom {
  Day, Forecast, Migration, Plan, Progress, Projection, Resource, Workload, project,
}
import ./helpers { cpu, decommission, move, only, pool, short_on, workload }

// Search is all that the pool old uses, and h is its only host.
fn retiring_old(progress: Progress = :on_time) -> Plan {
  migration = Migration { to: "new", due: 30, off_hosts: ["h"], progress }
  Plan {
    pools: [pool("old", 100, 300, margin: 10), pool("new", 0, 210, margin: 10)],
    workloads: [workload("search", "old", 100, [migration])],
    decommissions: [decommission("h", "old", 30, 300)],
  }
}

fn linear(each_workload: Workload, day: Day) -> Forecast? {
  Forecast { model: "linear", demand: each_workload.load + cpu(F64(day)) }
}

// Projects a year, in which each pool's own forecast grows by so much a day.
fn with_lookup<E>(
  plan: Plan,
  lookup: readonly fn(Workload, Day) -> Forecast? fails E,
  old_growth: F64 = 1.0,
  new_growth: F64 = 0.0,
) -> Projection {
  project(plan, 365, (each_pool, day) => {
    growth = if each_pool.name == "old" { old_growth } else { new_growth }
    Forecast { model: "{each_pool.name}'s own", demand: each_pool.used + cpu(growth * F64(day)) }
  }, lookup)
}

test "a workload takes its growth along, even if its old pool's forecast leaves that out" {
  [old_pool, new_pool] =
    with_lookup(retiring_old(), linear, old_growth: each(1.0, 0.0)).pools else panic("two pools")
  expect old_pool.days[29].used == cpu(129) and new_pool.days[29].used == cpu(0)
  expect old_pool.days[30..].all(level => level.used == cpu(0) and level.limit == cpu(0))
  expect old_pool.exhaustion is none
  expect new_pool.days[30].used == cpu(130)
  expect new_pool.exhaustion == short_on(101, 201, 200, :workload_growth("search", "linear"))
}

test "a late workload brings the load that it has by then" {
  projection = with_lookup(retiring_old(:late_until(120)), linear)
  expect projection.removals[0].day == 120
  expect projection.pools.map(outlook => outlook.exhaustion)
    == [none, short_on(120, 220, 200, :migration("search"))]
}

test "a stalled workload grows where it is" {
  pools = with_lookup(retiring_old(:stalled), linear).pools
  expect pools.map(outlook => outlook.exhaustion)
    == [short_on(191, 291, 290, :workload_growth("search", "linear")), none]
}

test "whatever rose most is named, and a tie goes to the pool" {
  (new_growth, expected) = each(
    (2.0, short_on(34, 202, 200, :growth("new's own"))),
    (1.0, short_on(51, 202, 200, :growth("new's own"))),
    (0.5, short_on(67, 200.5, 200, :workload_growth("search", "linear"))),
  )

  expect with_lookup(retiring_old(), linear, new_growth: new_growth).pools[1].exhaustion == expected
}

test "without a forecast of its own, a workload leaves the growth behind" {
  pools = with_lookup(retiring_old(), (_, _) => none).pools
  expect pools.map(outlook => outlook.exhaustion) == [short_on(30, 30, 0, :decommission("h")), none]
  expect pools[1].days[30..].all(level => level.used == cpu(100))
}

test "on a day without a forecast, the load is the plan's" {
  pools = with_lookup(retiring_old(), (search, day) => {
    if day == 31 or day == 33 { linear(search, day) } else { none }
  }).pools

  expect pools[1].days[30..35].map(level => level.used.cpu) == [100.0, 131.0, 100.0, 133.0, 100.0]
  expect pools[0].days[30..35].map(level => level.used.cpu) == [30.0, 0.0, 32.0, 0.0, 34.0]
}

test "a load that's negative or not finite is refused" {
  demand = only(each(Resource.all), each(-1.0, F64.infinity(), 0.0 / 0.0))
  bad_day = each(1, 7, 365)
  expect with_lookup(retiring_old(), (search, day) => {
    if day == bad_day { Forecast { model: "broken", demand } } else { linear(search, day) }
  }) fails :bad_forecast("search", bad_day)
}

test "loads that are too large to add up are refused" {
  plan = Plan {
    pools: [pool("a", 0, 9)],
    workloads: ["x", "y"].map(name => workload(name, "a", 0, [])),
  }

  huge = Forecast { model: "huge", demand: cpu(1e308) }
  expect with_lookup(plan, (_, _) => huge) fails :overflow("a", 1)
}

// The allowance for a float's error was then infinite, so pool a was all clear.
test "loads that are too large to add up are refused, even if they're in different pools" {
  plan = Plan {
    pools: [pool("a", 0, 9), pool("b", 0, 9)],
    workloads: [workload("x", "a", 0, []), workload("y", "a", 0, [move("b", 1)])],
  }

  huge = Forecast { model: "huge", demand: cpu(1e308) }
  expect with_lookup(plan, (_, _) => huge) fails :overflow("a", 1)
}

port LoadHistory {
  load(workload: Str, day: Day) readonly -> F64?
}

type RecordedLoads { days: Int }

RecordedLoads is LoadHistory {
  fn load(self, _workload: Str, day: Day) -> F64? {
    if day <= @days { 1.0 } else { none }
  }
}

data NoLoad { workload: Text, day: Day }

fn as_recorded(each_workload: Workload, day: Day) -> Forecast? {
  load = LoadHistory.load(each_workload.name, day)
    else fail NoLoad { workload: each_workload.name, day }
  Forecast { model: "as recorded", demand: cpu(load) }
}

test "the lookup's failure reaches the caller" with LoadHistory = RecordedLoads { days: 6 } {
  expect with_lookup(retiring_old(), as_recorded) fails NoLoad { workload: "search", day: 7 }
}

test "the lookup is asked once for each workload and day, however many pools it visits"
    with LoadHistory = RecordedLoads { days: 365 } {
  plan = Plan {
    pools: [pool("a", 0, 0), pool("b", 2, 2), pool("c", 0, 0)],
    workloads: [
      workload("x", "b", 1, [move("a", 2), move("c", 4), move("b", 6)]),
      workload("y", "b", 1, []),
    ],
  }

  _ = with_lookup(plan, as_recorded)
  expect LoadHistory.load.calls.map(call => "{call.args.workload} {call.args.day}")
    == ["x", "y"].flat_map(name => List.filled_by(365, at => "{name} {at + 1}"))
}

data NoDemand {}

test "the two lookups can fail in different ways" with LoadHistory = RecordedLoads { days: 6 } {
  expect project(retiring_old(), 6, (_, _) => fail NoDemand {}, as_recorded) fails NoDemand {}
}
