import headroom { Day, Decommission, Migration, Plan, Progress, Workload }
import ./helpers {
  arrival, cpu, decommission, exhaustion_days, move, outlooks, pool, projection, workload,
}

// The host "old" is 30 of pool a's 100, and is to be removed on day 4.
fn retiring(workloads: [Workload]) -> Plan {
  Plan {
    pools: [pool("a", 10, 100), pool("b", 10, 100)],
    workloads,
    decommissions: [decommission("old", "a", 4, 30)],
  }
}

fn off_old(due: Day, progress: Progress = :on_time) -> Migration {
  Migration { to: "b", due, progress, off_hosts: ["old"] }
}

// Returns the day that's reported for the host, after checking that the capacity falls just then.
fn removal_day(plan: Plan) -> Day? {
  result = projection(plan)
  removed = result.removals[0].day
  for day, level in result.pools[0].days {
    expect level.capacity == cpu(if removed is some(from) and day >= from { 70 } else { 100 })
  }

  expect result.pools[1].days.all(level => level.capacity == cpu(100))
  removed
}

test "a host that's clear in time is removed on its day" {
  expect removal_day(retiring([])) == 4
  expect removal_day(retiring([workload("x", "a", 1, [off_old(each(0, 3, 4))])])) == 4
}

test "a removal waits for the last migration off its host" {
  late = workload("late", "a", 1, [off_old(2, :late_until(7))])
  expect removal_day(retiring([late])) == 7
  expect removal_day(retiring([late, workload("x", "a", 1, [off_old(5)])])) == 7
  expect removal_day(retiring([late, workload("x", "a", 1, [off_old(9)])])) == 9
  expect removal_day(retiring([late, workload("x", "a", 1, [off_old(999)])])) == 999
}

test "a stalled migration keeps its host for good" {
  expect removal_day(retiring([workload("x", "a", 1, [off_old(2, :stalled)])])) is none
}

test "a removal waits for a migration that's held up by an earlier one" {
  route: List<Migration> = [move("a", 1, :late_until(8)), off_old(3)]
  expect removal_day(retiring([workload("x", "b", 1, route)])) == 8
}

test "a removal doesn't wait for migrations off other hosts" {
  unrelated = workload("x", "a", 1, [move("b", 1, :stalled)])
  onward = workload("y", "a", 1, [off_old(2), move("a", 3, :stalled)])
  expect removal_day(retiring([unrelated, onward])) == 4
}

test "a host whose day has passed goes as soon as it's clear" {
  decommissions: List<Decommission> = [decommission("old", "a", -7, 30)]
  late = workload("x", "a", 1, [off_old(-9, :late_until(2))])
  expect removal_day(Plan { ..retiring([]), decommissions }) == 0
  expect removal_day(Plan { ..retiring([late]), decommissions }) == 2
}

test "one migration can hold up several hosts" {
  migration = Migration { to: "b", due: 6, off_hosts: ["one", "two"] }
  plan = Plan {
    ..retiring([workload("x", "a", 1, [migration])]),
    decommissions: ["one", "two", "three"].map(host => decommission(host, "a", 4, 10)),
  }

  expect projection(plan).removals.map(removal => removal.day) == [6, 6, 4]
}

test "a pool can be emptied and retired, even if its figures have fractions" {
  migration = Migration { to: "b", due: 3, off_hosts: ["one", "two"] }
  plan = Plan {
    pools: [pool("a", 0.3, 0.3), pool("b", 0, 1)],
    workloads: [workload("x", "a", 0.3, [migration])],
    decommissions: [decommission("one", "a", 1, 0.1), decommission("two", "a", 1, 0.2)],
  }

  expect exhaustion_days(plan) == [none, none]
}

fn project_hosts(decommissions: [Decommission]) {
  _ = outlooks(Plan { ..retiring([]), decommissions })
}

test "a decommission that makes no sense is refused" {
  host = decommission("old", "a", 4, 30)
  expect project_hosts([host, host]) fails :duplicate_name("old")
  expect project_hosts([decommission("old", "z", 4, 30)]) fails :unknown_pool("old", "z")
  expect project_hosts([decommission("old", "a", 4, -1)]) fails :bad_amount("old")
  expect project_hosts([host, decommission("big", "a", 6, 71)]) fails :removes_too_much("a", 6)
}

test "hardware can be removed after it arrives, but not before" {
  plan = Plan { pools: [pool("a", 0, 0)], decommissions: [decommission("loan", "a", 4, 5)] }
  expect exhaustion_days(Plan { ..plan, arrivals: [arrival("a", 4, 5)] }) == [none]
  expect outlooks(Plan { ..plan, arrivals: [arrival("a", 5, 5)] }) fails :removes_too_much("a", 4)
}

test "a migration off a misspelled host, or one in another pool, is refused" {
  misspelled = Migration { to: "b", due: 6, off_hosts: ["Old"] }
  expect outlooks(retiring([workload("x", "a", 1, [misspelled])])) fails :unknown_host("x", "Old")
  expect outlooks(retiring([workload("x", "b", 1, [off_old(6)])])) fails :unknown_host("x", "old")
}
