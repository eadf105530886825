// However 200,000 migrations are shared among workloads and pools, a purchase over a few days takes
// about a second. It would take minutes if each pool read the migrations that go to the others.

import headroom { Forecast, Migration, Offer, Plan, Pool, Resources, Workload, plan_purchases }
import tasks

const migration_count = 200_000
const last_day = 2
const core = Resources { cpu: 1 }

table Shape      | pools: Size | workloads: Size {
  one_long_tour  | 50_000      | 1
  many_tours     | 500         | 100
  back_and_forth | 2           | 1
  one_move_each  | 2           | migration_count
}

// Each workload goes round the pools from the first. Half of its migrations are due on day 1, and
// the rest on day 2. Every pool grows too much on day 2, so that orders and causes are worked out
// too.
fn Shape.plan(self) -> Plan {
  length = migration_count / @workloads
  migrations = List.filled_by(length, at => Migration {
    to: "{(at + 1) % @pools}",
    due: 1 + 2 * at / length,
    off_hosts: [],
  })

  full = core * F64(@workloads)
  Plan {
    pools: List.filled_by(@pools, number => Pool {
      name: "{number}",
      used: full,
      capacity: full * 2,
      headroom: :fixed(core * 0),
    }),
    workloads: List.filled_by(@workloads, at => Workload {
      name: "{at}",
      pool: "0",
      load: core,
      migrations,
    }),
  }
}

fn main() {
  for shape in Shape.all {
    plan = shape.plan()
    offers = plan.pools.map(pool => Offer { pool: pool.name, host: core, lead_time: 0, room: 1 })
    purchases = tasks.isolated(
      limits: tasks.Limits { cpu: :total(20s) },
      () => plan_purchases(plan, last_day, offers, (pool, day) => Forecast {
        model: "step",
        demand: if day < last_day { pool.used } else { pool.used * 5 },
      }),
    ) catch tasks.StopReport(_) {
      panic("{shape.name} took too long")
    }

    if purchases.orders.size != shape.pools or purchases.gaps.size != shape.pools {
      panic("in {shape.name}, every pool should order a host and still be short")
    }

    used = purchases.projection.pools.sum(outlook => outlook.days[1].used.cpu)
    if used != F64(shape.pools * shape.workloads) {
      panic("in {shape.name}, every load should be counted once")
    }
  }
}
