// Projects a year in which 40,000 growing workloads pass through three pools, and the first two are
// retired behind them. That should take a second or two.

import headroom { Decommission, Forecast, Migration, Plan, Pool, Resources, Workload, project }
import tasks

const workload_count = 40_000
const core = Resources { cpu: 1 }
const all_workloads = core * F64(workload_count)

fn fleet() -> Plan {
  Plan {
    pools: ["first", "second", "third"].map(name => Pool {
      name,
      used: if name == "first" { all_workloads } else { Resources {} },
      capacity: all_workloads * 4 + core * 10,
      headroom: :fixed(core * 10),
    }),
    workloads: List.filled_by(workload_count, at => Workload {
      name: "job {at}",
      pool: "first",
      load: core,
      migrations: [
        Migration { to: "second", due: at % 100, off_hosts: ["first"] },
        Migration { to: "third", due: 100 + at % 100, off_hosts: ["second"] },
      ],
    }),
    decommissions: ["first", "second"].map(pool => Decommission {
      host: pool,
      pool,
      day: 0,
      capacity: all_workloads * 4 + core * 10,
    }),
  }
}

// Everything has grown fourfold, and just fills a pool, on day 300.
fn grown(load: Resources, day: Int) -> Forecast {
  Forecast { model: "1% a day", demand: load * (1.0 + F64(day) / 100) }
}

fn main() {
  plan = fleet()
  projection = tasks.isolated(
    limits: tasks.Limits { cpu: :total(20s) },
    () => project(
      plan,
      365,
      (pool, day) => grown(pool.used, day),
      (job, day) => grown(job.load, day),
    ),
  )

  [(pool, exhaustion)] = projection.soonest_first() else panic("only one pool should run short")
  if pool != "third" or exhaustion.day != 301 { panic("the third pool should be short on day 301") }
  if exhaustion.shortfalls[0].cause != :workload_growth("job 0", "1% a day") {
    panic("the first of the workloads that tie should be named")
  }
}
