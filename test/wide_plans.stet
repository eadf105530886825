// Apart from stepping through the days, the work has to grow with a plan's size and not with its
// square. Each of these plans takes about a second, and would take minutes if any of its lists were
// searched once for each item of another.

import headroom {
  Arrival, Decommission, Forecast, Migration, Plan, Pool, Resources, Workload, project,
}
import tasks

const host_count = 200_000
const core = Resources { cpu: 1 }

// The hosts are shared evenly among the pools, and among the workloads.
table Shape       | pools: Int | workloads: Int | names_replacements: Bool {
  one_pool        | 1          | host_count     | false
  pool_per_host   | host_count | host_count     | false
  single_workload | 1          | 1              | false
  swap_per_host   | 1          | 1              | true
}

// Today each host is replaced, and each workload moves to the next pool. Every pool stays just
// full.
fn Shape.plan(self) -> Plan {
  var plan = Plan { pools: [] }
  for number in 0..@pools {
    full = core * F64(host_count / @pools)
    plan.pools.push(Pool {
      name: "{number}",
      used: full,
      capacity: full,
      headroom: :fixed(core * 0),
    })
  }

  hosts_each = host_count / @workloads
  for number in 0..@workloads {
    pool = "{number % @pools}"
    off_hosts = List.filled_by(hosts_each, at => "{number}/{at}")
    for host in off_hosts {
      plan.arrivals.push(Arrival { name: host, pool, day: 0, capacity: core })
      today = Decommission { host, pool, day: 0, capacity: core }
      plan.decommissions.push(
        if @names_replacements {
          Decommission { ..today, day: 9, replacement: host }
        } else {
          today
        }
      )
    }

    plan.workloads.push(Workload {
      name: "{number}",
      pool,
      load: core * F64(hosts_each),
      migrations: [Migration { to: "{(number + 1) % @pools}", due: 0, off_hosts }],
    })
  }

  plan
}

fn main() {
  for shape in Shape.all {
    plan = shape.plan()
    projection = tasks.isolated(
      limits: tasks.Limits { cpu: :total(15s) },
      () => project(plan, 1, (pool, _) => Forecast { model: "flat", demand: pool.used }),
    ) catch tasks.StopReport(_) {
      panic("{shape.name} took too long")
    }

    if not projection.pools.all(outlook => outlook.days[1].used == outlook.days[1].limit) {
      panic("in {shape.name}, every pool should be just full")
    }

    if projection.removals.count(removal => removal.day == 0) != host_count {
      panic("in {shape.name}, every host should leave today")
    }
  }
}
