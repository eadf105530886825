// Projects a year for three pools, and then again with one migration running late.
//
// CPU is in cores, memory in GiB, disk in TiB and network in Gbit/s.

import headroom {
  Arrival, Day, Decommission, Forecast, Headroom, Migration, Plan, Pool, Progress, Resources,
  Workload, project,
}

const host = Resources { cpu: 64, memory: 512, disk: 8, network: 25 }

// The planning tool's lookup. A real one might fit these rates to the history in its database.
fn forecast(pool: Pool, day: Day) -> Forecast {
  match pool.name {
    "web" => Forecast { model: "3% a month", demand: pool.used * 1.03.pow(F64(day) / 30.0) }
    "batch" => Forecast {
      model: "0.5 TiB a day",
      demand: pool.used + Resources { disk: 0.5 } * F64(day),
    }
    else => Forecast { model: "flat", demand: pool.used }
  }
}

// Search moves from legacy to web, so that a rack of old hosts can be retired.
fn plan(search_progress: Progress) -> Plan {
  margin = Headroom.percent(20)
  Plan {
    pools: [
      Pool {
        name: "web",
        used: Resources { cpu: 1750, memory: 9000, disk: 90, network: 400 },
        capacity: host * 40,
        headroom: margin,
      },
      Pool {
        name: "batch",
        used: Resources { cpu: 900, memory: 8000, disk: 120, network: 100 },
        capacity: host * 30,
        headroom: margin,
      },
      Pool {
        name: "legacy",
        used: Resources { cpu: 700, memory: 6200, disk: 40, network: 90 },
        capacity: host * 20,
        headroom: margin,
      },
    ],
    arrivals: [Arrival { name: "spring order", pool: "web", day: 45, capacity: host * 10 }],
    workloads: [
      Workload {
        name: "search",
        pool: "legacy",
        load: Resources { cpu: 300, memory: 1800, disk: 15, network: 40 },
        migrations: [
          Migration { to: "web", due: 50, off_hosts: ["rack 7"], progress: search_progress },
        ],
      },
    ],
    decommissions: [Decommission { host: "rack 7", pool: "legacy", day: 60, capacity: host * 10 }],
  }
}

fn report(title: Str, search_progress: Progress) {
  projection = project(plan(search_progress), 365, forecast)
  Console.print(title)
  for (pool, exhaustion) in projection.soonest_first() {
    for shortfall in exhaustion.shortfalls {
      figures = "{shortfall.used.to_fixed(1)} of {shortfall.limit.to_fixed(1)}"
      what = "{pool} is short of {shortfall.resource.name} ({figures})"
      Console.print("  day {exhaustion.day}: {what}, from {shortfall.cause}")
    }
  }

  for removal in projection.removals {
    outcome = if removal.day is some(day) { "is removed on day {day}" } else { "has to stay" }
    Console.print("  {removal.decommission.host} {outcome}")
  }
}

fn main() {
  report("As planned", :on_time)
  report("If search isn't moved until day 280", :late_until(280))
}
