// The purchases that the tests of offers, orders and gaps have in common.

import headroom {
  Forecast, Headroom, Migration, Offer, Plan, Pool, Progress, Purchases, Resources, plan_purchases,
}
import ./helpers { cpu, decommission, flat, pool, web_forecast, web_plan, workload }

pub fn web_offer() -> Offer {
  Offer { pool: "web", host: cpu(50), lead_time: 30, days_between_orders: 90 }
}

pub fn web_purchases(offers: [Offer], plan: Plan = web_plan()) -> Purchases {
  plan_purchases(plan, 365, offers, web_forecast)
}

// Web also uses 700 of 1,000 of memory, which grows by 1 a day.
pub fn memory_purchases(host_memory: F64, headroom: Headroom = Headroom.percent(20)) -> Purchases {
  used = Resources { cpu: 700, memory: 700 }
  web = Pool { name: "web", used, capacity: Resources { cpu: 1000, memory: 1000 }, headroom }
  offer = Offer { ..web_offer(), host: Resources { cpu: 50, memory: host_memory } }
  plan_purchases(Plan { pools: [web] }, 365, [offer], (_, day) => Forecast {
    model: "linear",
    demand: used + Resources { cpu: 2, memory: 1 } * F64(day),
  })
}

// Search is all that old uses, and is due to move to new so that old's only host can go.
pub fn search_purchases(progress: Progress) -> Purchases {
  move = Migration { to: "new", due: 100, off_hosts: ["h"], progress }
  plan = Plan {
    pools: [pool("old", 100, 300, margin: 10), pool("new", 0, 0, margin: 10)],
    workloads: [workload("search", "old", 100, [move])],
    decommissions: [decommission("h", "old", 100, 300)],
  }

  plan_purchases(
    plan,
    365,
    ["old", "new"].map(name => Offer { ..web_offer(), pool: name, host: cpu(100) }),
    (each_pool, day) => Forecast {
      model: "linear",
      demand: cpu(if each_pool.name == "old" { 100 + F64(day) } else { 0 }),
    },
    (_, day) => Forecast { model: "linear", demand: cpu(100 + F64(day)) },
  )
}

pub fn flat_purchases(only_pool: Pool, host: F64, room: Int = 1_000_000) -> Purchases {
  offer = Offer { pool: only_pool.name, host: cpu(host), lead_time: 0, room }
  plan_purchases(Plan { pools: [only_pool] }, 365, [offer], flat)
}

// Each order's day, arrival day, hosts and first day needed.
pub fn figures(purchases: Purchases) -> List<(Int, Int, Int, Int)> {
  purchases.orders.map(
    order => (order.order_day, order.arrival_day, order.hosts, order.first_needed)
  )
}
