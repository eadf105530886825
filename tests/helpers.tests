// Shorthand for plans in which only one resource matters, which is usually CPU.

import headroom {
  Arrival, Cause, Day, Decommission, Exhaustion, Forecast, Headroom, Migration, Outlook, Plan, Pool,
  Progress, Projection, Resource, Resources, Shortfall, Workload,
}

pub fn cpu(amount: F64) -> Resources { Resources { cpu: amount } }

pub fn only(resource: Resource, amount: F64) -> Resources {
  match resource {
    :cpu => Resources { cpu: amount }
    :memory => Resources { memory: amount }
    :disk => Resources { disk: amount }
    :network => Resources { network: amount }
  }
}

pub fn pool(name: Str, used: F64, capacity: F64, margin: F64 = 0.0) -> Pool {
  Pool { name, used: cpu(used), capacity: cpu(capacity), headroom: :fixed(cpu(margin)) }
}

pub fn arrival(into: Str, day: Day, capacity: F64) -> Arrival {
  Arrival { name: "{into} on {day}", pool: into, day, capacity: cpu(capacity) }
}

pub fn workload(name: Str, from: Str, load: F64, migrations: [Migration]) -> Workload {
  Workload { name, pool: from, load: cpu(load), migrations }
}

pub fn move(to: Str, due: Day, progress: Progress = :on_time) -> Migration {
  Migration { to, due, progress, off_hosts: [] }
}

pub fn decommission(host: Str, from: Str, day: Day, capacity: F64) -> Decommission {
  Decommission { host, pool: from, day, capacity: cpu(capacity) }
}

pub fn flat(each_pool: Pool, _day: Day) -> Forecast {
  Forecast { model: "flat", demand: each_pool.used }
}

// Every pool's CPU demand grows by the same amount each day.
pub fn projection(plan: Plan, growth: F64 = 0.0, last_day: Size = 10) -> Projection {
  headroom.project(plan, last_day, (each_pool, day) => Forecast {
    model: "linear",
    demand: each_pool.used + cpu(growth) * F64(day),
  })
}

pub fn year(plan: Plan, growth: F64 = 0.0) -> Projection { projection(plan, growth, 365) }

pub fn outlooks(plan: Plan, growth: F64 = 0.0) -> List<Outlook> { projection(plan, growth).pools }

pub fn exhaustion_days(plan: Plan, growth: F64 = 0.0) -> List<Day?> {
  outlooks(plan, growth).map(outlook => outlook.exhaustion?.day)
}

// When a pool runs short, and the cause of its first shortfall.
pub fn verdict(outlook: Outlook) -> (Day, Cause)? {
  exhaustion = try outlook.exhaustion
  (exhaustion.day, exhaustion.shortfalls[0].cause)
}

// The exhaustion of a pool that's short of just CPU.
pub fn short_on(day: Day, used: F64, limit: F64, cause: Cause) -> Exhaustion {
  Exhaustion { day, shortfalls: [Shortfall { resource: :cpu, used, limit, cause }] }
}

// Web uses 700 of 1,000, and keeps 20% free. With `web_forecast`, it's short on day 51.
pub fn web_plan() -> Plan {
  Plan { pools: [Pool { ..pool("web", 700, 1000), headroom: Headroom.percent(20) }] }
}

pub fn web_forecast(_pool: Pool, day: Day) -> Forecast {
  Forecast { model: "linear", demand: cpu(700 + 2 * F64(day)) }
}

// One of web's hosts, whose own day is 100.
pub fn replaced(host: Str, capacity: F64, take replacement: Text? = "rack") -> Decommission {
  Decommission { ..decommission(host, "web", 100, capacity), replacement }
}

// Web loses these hosts, and gets an arrival called rack.
pub fn web_swap(hosts: [Decommission], rack_size: F64 = 500.0, rack_day: Day = 51) -> Plan {
  rack = Arrival { name: "rack", pool: "web", day: rack_day, capacity: cpu(rack_size) }
  Plan { ..web_plan(), arrivals: [rack], decommissions: hosts }
}
