import headroom { Forecast, Migration, Plan, Pool, Resources, Workload, project }
import ./helpers { arrival, cpu, decommission, move, outlooks, pool, verdict, workload }

// Pool a has room for 10 more, and b has plenty.
fn tight() -> Plan { Plan { pools: [pool("a", 90, 100), pool("b", 500, 1000)] } }

fn incoming(name: Str, load: F64, day: Int) -> Workload {
  workload(name, "b", load, [move("a", day)])
}

test "growth is reported with the model that applies on that day" {
  projection = project(tight(), 10, (each_pool, day) => Forecast {
    model: "{each_pool.name} on day {day}",
    demand: each_pool.used + cpu(3) * F64(day),
  })

  exhaustion = projection.pools[0].exhaustion else panic("102 is over 100")
  expect exhaustion.shortfalls[0].cause == :growth("a on day 4")
}

test "a pool that's short now isn't blamed on today's changes, but one that isn't can be" {
  plan = Plan { ..tight(), workloads: [incoming("x", 11, 0)] }
  expect verdict(outlooks(plan)[0]) == (0, :migration("x"))
  expect verdict(outlooks(Plan { ..plan, pools: [pool("a", 101, 100), pool("b", 11, 99)] })[0])
    == (0, :already_short)
}

test "an earlier change that left room isn't the cause" {
  plan = Plan {
    ..tight(),
    workloads: [incoming("x", 3, 1)],
    decommissions: [decommission("old", "a", 1, 3)],
  }

  expect verdict(outlooks(plan, growth: 1)[0]) == (5, :growth("linear"))
}

test "a change isn't blamed on a day when growth would have been enough" {
  plan = Plan { ..tight(), workloads: [incoming("x", 50, 4)] }
  expect verdict(outlooks(plan, growth: 3)[0]) == (4, :growth("linear"))
  expect verdict(outlooks(plan, growth: 2)[0]) == (4, :migration("x"))
}

test "of several changes on one day, the one that crosses the limit is blamed" {
  plan = Plan {
    ..tight(),
    workloads: [incoming("x", 4, 1), incoming("y", 4, 1)],
    decommissions: [decommission("one", "a", 1, 4), decommission("two", "a", 1, 4)],
  }

  expect verdict(outlooks(plan, growth: 7)[0]) == (1, :migration("x"))
  expect verdict(outlooks(plan, growth: 3)[0]) == (1, :migration("y"))
  expect verdict(outlooks(plan)[0]) == (1, :decommission("one"))
  expect verdict(outlooks(Plan { ..plan, arrivals: [arrival("a", 1, 2)] })[0])
    == (1, :decommission("two"))
}

test "a removal that waited is blamed on the day that it happens" {
  late = Migration { to: "b", due: 2, off_hosts: ["old"], progress: :late_until(7) }
  plan = Plan {
    ..tight(),
    workloads: [workload("x", "a", 5, [late])],
    decommissions: [decommission("old", "a", 3, 20)],
  }

  expect verdict(outlooks(plan)[0]) == (7, :decommission("old"))
}

test "a move within the pool isn't blamed" {
  plan = Plan { ..tight(), workloads: [workload("x", "a", 50, [move("a", 4)])] }
  expect verdict(outlooks(plan, growth: 3)[0]) == (4, :growth("linear"))
}

test "each resource has its own cause" {
  full = Resources { cpu: 10, disk: 10 }
  plan = Plan {
    pools: [
      Pool { ..pool("a", 0, 0), used: full, capacity: full },
      Pool { ..pool("b", 0, 0), used: full, capacity: full },
    ],
    workloads: [Workload { ..incoming("x", 0, 2), load: Resources { disk: 1 } }],
    decommissions: [decommission("old", "a", 2, 1)],
  }

  exhaustion = outlooks(plan)[0].exhaustion else panic("pool a was full")
  expect exhaustion.shortfalls.map(each => "{each.resource.name}: {each.cause}")
    == ["cpu: the decommission of old", "disk: the migration of x"]
}

// Undoing a change on the day's rounded figures left a millionth over, which was blamed on growth.
test "a change is blamed even if its size has more than six decimals" {
  third = 1.0 / 3
  day = each(0, 2)
  pools: List<Pool> = [pool("a", third, third), pool("b", 1, 1)]
  expect verdict(outlooks(Plan { pools, workloads: [incoming("x", third, day)] })[0])
    == (day, :migration("x"))

  full = pool("a", 2 * third, 2 * third)
  plan = Plan { pools: [full], decommissions: [decommission("old", "a", day, third)] }
  expect verdict(outlooks(plan)[0]) == (day, :decommission("old"))
}

test "a workload is blamed even if it dwarfs the pool" {
  pools: List<Pool> = [pool("a", 0.3, 0.3), pool("b", 1e12, 1e12)]
  expect verdict(outlooks(Plan { pools, workloads: [incoming("x", 1e12, 2)] })[0])
    == (2, :migration("x"))
}
