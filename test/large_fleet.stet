// Projects five years for a large fleet, in which every answer is known.
//
// Each pool loses ten hosts, passes ten workloads to the next pool, and gets ten new hosts. Then it
// has 1,000 cores to spare, and grows by one a day.

import headroom {
  Arrival, Decommission, Forecast, Migration, Plan, Pool, Resources, Workload, project,
}

const pool_count = 1000
const last_day = 1826

fn fleet() -> Plan {
  size = Resources { cpu: 10 }
  var plan = Plan { pools: [] }
  for number in 0..pool_count {
    pool = "pool {number}"
    plan.pools.push(Pool {
      name: pool,
      used: size * 100,
      capacity: size * 210,
      headroom: :fixed(size * 10),
    })

    for at in 0..10 {
      host = "{pool}, host {at}"
      day = 50 * at
      migration = Migration {
        to: "pool {(number + 1) % pool_count}",
        due: day,
        off_hosts: [host],
        progress: :late_until(day + 7),
      }

      plan.arrivals.push(Arrival { name: "new {host}", pool, day, capacity: size })
      plan.workloads.push(Workload {
        name: "job on {host}",
        pool,
        load: size,
        migrations: [migration],
      })

      plan.decommissions.push(Decommission { host, pool, day, capacity: size })
    }
  }

  plan
}

fn main() {
  projection = project(fleet(), last_day, (pool, day) => Forecast {
    model: "linear",
    demand: pool.used + Resources { cpu: F64(day) },
  })

  if projection.pools.count(outlook => outlook.exhaustion?.day == 1001) != pool_count {
    panic("every pool should be exhausted on day 1001")
  }

  if projection.removals.count(removal => removal.day == removal.decommission.day + 7)
      != 10 * pool_count {
    panic("every removal should wait a week")
  }
}
