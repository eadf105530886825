// Projects five years in which thirty workloads each tour 1,000 pools. That should take about a
// second. The time limit is for a build that isn't optimized.

import headroom { Forecast, Migration, Plan, Pool, Resources, Workload, project }
import tasks

const pool_count = 1000
const last_day = 1825
const core = Resources { cpu: 1 }

fn fleet() -> Plan {
  migrations = List.filled_by(pool_count, at => Migration {
    to: "{(at + 1) % pool_count}",
    due: 1 + at * (last_day - 1) / pool_count,
    off_hosts: [],
  })

  Plan {
    pools: List.filled_by(pool_count, number => Pool {
      name: "{number}",
      used: core * 100,
      capacity: core * 1000,
      headroom: :fixed(core * 0),
    }),
    workloads: List.filled_by(30, at => Workload {
      name: "{at}",
      pool: "0",
      load: core,
      migrations,
    }),
  }
}

fn main() {
  plan = fleet()
  projection = tasks.isolated(
    limits: tasks.Limits { cpu: :total(25s) },
    () => project(plan, last_day, (pool, _) => Forecast { model: "flat", demand: pool.used }),
  )

  if not projection.soonest_first().is_empty() { panic("no pool should be short") }
  if projection.pools[501].days[913].used != core * 130 {
    panic("the workloads should be halfway round on day 913")
  }
}
