// Puts one flaw in a generated plan. The claims say that such a plan is refused, and these check
// that the problem names the right fault, wherever in the plan it is.

import headroom {
  Arrival, Decommission, Forecast, Migration, Plan, Pool, Problem, Resource, Resources, Workload,
  project,
}
import ./helpers { decommission, move, only, workload }
import ./drawn { Drawn, last_day }

table BadNumber   | value: F64 {
  barely_negative | -1e-9
  infinite        | F64.infinity()
  not_a_number    | 0.0 / 0.0
}

fn problem_with(plan: Plan, drawn: Drawn) -> Problem? {
  _ = drawn.project(plan) catch e { return e }
  none
}

test "a flawed pool is named" (drawn: Drawn, place: u8, resource: Resource, bad: BadNumber) {
  var plan = drawn.plan()
  at = Int(place) % plan.pools.size
  pool = plan.pools[at]
  amount = only(resource, bad.value)
  (flawed, problem) = each(
    (Pool { ..pool, used: amount }, Problem.bad_amount(pool.name)),
    (Pool { ..pool, capacity: amount }, Problem.bad_amount(pool.name)),
    (Pool { ..pool, headroom: :fixed(amount) }, Problem.bad_headroom(pool.name)),
    (Pool { ..pool, headroom: :fraction(amount) }, Problem.bad_headroom(pool.name)),
    (
      Pool { ..pool, headroom: :fraction(only(resource, 1.000001)) },
      Problem.bad_headroom(pool.name),
    ),
  )

  expect problem_with(Plan { ..plan, pools: plan.pools + [pool] }, drawn)
    == :duplicate_name(pool.name)
  plan.pools[at] = flawed
  expect problem_with(plan, drawn) == problem
}

test "a flawed arrival is named" (drawn: Drawn, place: u8, resource: Resource, bad: BadNumber) {
  var plan = drawn.plan()
  rack = Arrival { name: "rack", pool: "1", day: 3, capacity: Resources {} }
  plan.arrivals.push(rack)
  other = Arrival { ..rack, name: "other" }
  (flawed, problem) = each(
    (rack, Problem.duplicate_name("rack")),
    (Arrival { ..other, capacity: only(resource, bad.value) }, Problem.bad_amount("other")),
    (Arrival { ..other, pool: "lost" }, Problem.unknown_pool("other", "lost")),
    (Arrival { ..other, day: -1 }, Problem.overdue("other")),
  )

  plan.arrivals.insert(Int(place) % (plan.arrivals.size + 1), flawed)
  expect problem_with(plan, drawn) == problem
}

test "a flawed decommission is named" (
  drawn: Drawn,
  place: u8,
  resource: Resource,
  bad: BadNumber,
) {
  var plan = drawn.plan()
  host = decommission("old", "1", 3, 0)
  (flawed, problem) = each(
    (Decommission { ..host, host: "2/0" }, Problem.duplicate_name("2/0")),
    (Decommission { ..host, capacity: only(resource, bad.value) }, Problem.bad_amount("old")),
    (Decommission { ..host, pool: "lost" }, Problem.unknown_pool("old", "lost")),
    (Decommission { ..host, capacity: only(resource, 1e6) }, Problem.removes_too_much("1", 3)),
  )

  plan.decommissions.insert(Int(place) % (plan.decommissions.size + 1), flawed)
  expect problem_with(plan, drawn) == problem
}

test "a flawed workload is named" (drawn: Drawn, place: u8, resource: Resource, bad: BadNumber) {
  var plan = drawn.plan()
  plan.workloads.push(workload("twin", "0", 0, []))
  first = move("2", 3)
  job = workload("job", "1", 0, [first])
  off_first_pool = Migration { to: "0", due: 4, off_hosts: ["2/0", "1/0"] }
  (flawed, problem) = each(
    (Workload { ..job, name: "twin" }, Problem.duplicate_name("twin")),
    (Workload { ..job, load: only(resource, bad.value) }, Problem.bad_amount("job")),
    (Workload { ..job, load: only(resource, 13) }, Problem.loads_exceed_use("1")),
    (Workload { ..job, pool: "lost" }, Problem.unknown_pool("job", "lost")),
    (Workload { ..job, migrations: [first, move("lost", 4)] }, Problem.unknown_pool("job", "lost")),
    (Workload { ..job, migrations: [first, move("0", 2)] }, Problem.days_out_of_order("job")),
    (Workload { ..job, migrations: [first, off_first_pool] }, Problem.unknown_host("job", "1/0")),
    (
      Workload { ..job, migrations: [move("2", -2, :stalled), move("0", -1)] },
      Problem.overdue_migration("job", "0", -1),
    ),
  )

  plan.workloads.insert(Int(place) % (plan.workloads.size + 1), flawed)
  expect problem_with(plan, drawn) == problem
}

test "a bad forecast is named, even after the pool has run short" (
  drawn: Drawn,
  place: u8,
  resource: Resource,
  bad: BadNumber,
) {
  plan = drawn.plan()
  name = plan.pools[Int(place) % plan.pools.size].name
  bad_day = 1 + Int(place) / plan.pools.size % last_day
  expect project(plan, last_day, (pool, day) => {
    if pool.name != name or day != bad_day { return drawn.forecast(pool, day) }
    Forecast { model: "broken", demand: only(resource, bad.value) }
  }) fails :bad_forecast(name, bad_day)
}
