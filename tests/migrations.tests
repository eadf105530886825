import headroom { Migration, Plan, Workload }
import ./helpers { decommission, exhaustion_days, move, outlooks, pool, short_on, workload, year }

fn three_pools(workloads: [Workload]) -> Plan {
  Plan { pools: [pool("a", 10, 99), pool("b", 20, 99), pool("c", 0, 99)], workloads }
}

// The CPU that each pool uses on one day.
fn used(plan: Plan, day: Int, growth: F64 = 0.0) -> List<F64> {
  outlooks(plan, growth).map(outlook => outlook.days[day].used.cpu)
}

test "a load changes pools on the day that its migration finishes" {
  plan = three_pools([workload("search", "a", 4, [move("b", 3)])])
  expect used(plan, 2) == [10.0, 20.0, 0.0]
  expect used(plan, 3) == [6.0, 24.0, 0.0]
  expect used(plan, 10, growth: 1) == [16.0, 34.0, 10.0]
}

test "a late migration leaves the load where it is until it finishes" {
  plan = three_pools([workload("search", "a", 4, [move("b", 3, :late_until(8))])])
  expect used(plan, 7) == [10.0, 20.0, 0.0]
  expect used(plan, 8) == [6.0, 24.0, 0.0]
}

test "a stalled migration never moves its load, and nor do those after it" {
  plan = three_pools([workload("search", "a", 4, [move("b", -3, :stalled), move("c", 5)])])
  expect used(plan, each(0..11)) == [10.0, 20.0, 0.0]
}

test "a workload's second migration waits for its first" {
  plan = three_pools([workload("search", "a", 4, [move("b", 2, :late_until(7)), move("c", 5)])])
  expect used(plan, 6) == [10.0, 20.0, 0.0]
  expect used(plan, 7) == [6.0, 20.0, 4.0]
}

test "a workload can move today, within its pool, and back to where it began" {
  plan = three_pools([workload("search", "a", 4, [move("b", 0), move("b", 2), move("a", 4)])])
  expect used(plan, each(0..4)) == [6.0, 24.0, 0.0]
  expect used(plan, 4) == [10.0, 20.0, 0.0]
}

test "a late migration holds up the next and its host, and pool_on agrees with the projection" {
  off_h = Migration { to: "c", due: 15, off_hosts: ["h"] }
  search = workload("search", "a", 100, [move("b", 10, :late_until(20)), off_h, move("a", 30)])
  expect [0, 19, 20, 29, 30].map(day => copy search.pool_on(day)) == ["a", "a", "c", "c", "a"]

  projection = year(Plan {
    pools: [pool("a", 100, 200), pool("b", 0, 30), pool("c", 0, 50)],
    workloads: [search],
    decommissions: [decommission("h", "b", 5, 30)],
  })

  expect projection.removals[0].day == 20
  expect projection.pools.map(outlook => outlook.exhaustion)
    == [none, none, short_on(20, 100, 50, :migration("search"))]
}

test "a falling forecast doesn't eat into the load of a workload that moved" {
  plan = Plan {
    pools: [pool("a", 10, 99), pool("b", 20, 99)],
    workloads: [workload("out", "a", 8, [move("b", 1)]), workload("in", "b", 3, [move("a", 1)])],
  }

  expect used(plan, 10, growth: -1) == [3.0, 15.0]
}

test "two full pools can swap workloads on one day" {
  plan = Plan {
    pools: [pool("a", 0.3, 0.3), pool("b", 0.3, 0.3)],
    workloads: [
      workload("x", "a", 0.1, [move("b", 4)]),
      workload("y", "a", 0.2, [move("b", 4)]),
      workload("z", "b", 0.3, [move("a", 4)]),
    ],
  }

  expect exhaustion_days(plan) == [none, none]
}

test "a workload that makes no sense is refused" {
  job = workload("job", "a", 6, [])
  expect outlooks(three_pools([job, job])) fails :duplicate_name("job")
  expect outlooks(three_pools([workload("job", "a", -1, [])])) fails :bad_amount("job")
  expect outlooks(three_pools([Workload { ..job, pool: "z" }])) fails :unknown_pool("job", "z")
  expect outlooks(three_pools([job, Workload { ..job, name: "other" }])) fails :loads_exceed_use(
    "a"
  )
}

fn project_migrations(migrations: [Migration]) {
  _ = outlooks(three_pools([workload("job", "a", 1, migrations)]))
}

test "a migration that makes no sense is refused" {
  expect project_migrations([move("z", 1)]) fails :unknown_pool("job", "z")
  expect project_migrations([move("b", -1)]) fails :overdue_migration("job", "b", -1)
  expect project_migrations([move("b", -5, :late_until(-1))]) fails :overdue_migration(
    "job",
    "b",
    -5,
  )
  expect project_migrations([move("b", 5, :late_until(4))]) fails :days_out_of_order("job")
  expect project_migrations([move("b", 5), move("c", 4)]) fails :days_out_of_order("job")
}
