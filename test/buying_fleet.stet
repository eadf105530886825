// Five years of monthly orders for 1,000 pools should take seconds, however many hosts they come
// to. The time limit is for a build that isn't optimized, which is seven times slower.
//
// Each pool is just full, and keeps half of its capacity free. So it needs two hosts for each one
// that its demand grows by, and every order is known.

import headroom { Forecast, Headroom, Offer, Plan, Pool, Resources, plan_purchases }
import tasks

const pool_count = 1000
const last_day = 1829
const month = 30
const host = Resources { cpu: 64, memory: 512, disk: 8, network: 25 }

// In hosts. Every other pool needs billions of them.
fn daily_growth(pool: Str) -> Int {
  number = pool.to_int() else panic("a pool is named by its number")
  if number % 2 == 0 { 1 } else { 1_000_000_000 }
}

fn main() {
  plan = Plan {
    pools: List.filled_by(pool_count, number => Pool {
      name: "{number}",
      used: host,
      capacity: host * 2,
      headroom: Headroom.percent(50),
    }),
  }

  offers = plan.pools.map(pool => Offer {
    pool: pool.name,
    host,
    lead_time: month,
    days_between_orders: month,
    room: Int.max_value(),
  })

  purchases = tasks.isolated(
    limits: tasks.Limits { cpu: :total(90s) },
    () => plan_purchases(plan, last_day, offers, (pool, day) => Forecast {
      model: "linear",
      demand: pool.used + host * F64(daily_growth(pool.name) * max(day - month + 1, 0)),
    }),
  )

  if purchases.orders.count(order => order.hosts == 2 * month * daily_growth(order.pool))
      != 60 * pool_count {
    panic("every pool should order a month's growth, 60 times")
  }

  if not purchases.gaps.is_empty() { panic("the orders should keep up") }
}
