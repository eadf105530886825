// Projects a year in which 20,000 hosts are retired, each once its 20 virtual machines have moved
// to the next pool. That should take seconds, and not minutes.

import headroom { Decommission, Forecast, Migration, Plan, Pool, Resources, Workload, project }
import tasks

const pool_count = 20

fn fleet() -> Plan {
  core = Resources { cpu: 1 }
  var plan = Plan { pools: [] }
  for number in 0..pool_count {
    pool = "pool {number}"
    next = "pool {(number + 1) % pool_count}"
    plan.pools.push(Pool {
      name: pool,
      used: core * 20_000,
      capacity: core * 50_000,
      headroom: :fixed(core * 1000),
    })

    for at in 0..1000 {
      host = "{pool}, host {at}"
      day = at / 4
      plan.decommissions.push(Decommission { host, pool, day, capacity: core * 20 })
      for machine in 0..20 {
        plan.workloads.push(Workload {
          name: "{host}, machine {machine}",
          pool,
          load: core,
          migrations: [Migration { to: next, due: day + machine, off_hosts: [host] }],
        })
      }
    }
  }

  plan
}

fn main() {
  plan = fleet()
  projection = tasks.isolated(
    limits: tasks.Limits { cpu: :total(45s) },
    () => project(plan, 365, (pool, _) => Forecast { model: "flat", demand: pool.used }),
  )

  if not projection.soonest_first().is_empty() { panic("every pool should keep its headroom") }
  if projection.removals.count(removal => removal.day == removal.decommission.day + 19)
      != 1000 * pool_count {
    panic("every host should wait for its last machine")
  }
}
