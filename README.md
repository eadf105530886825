# headroom

A Stet package for planning hardware purchases. Give it your resource pools, the changes that you've
planned and a growth forecast. It steps forward a day at a time, and reports the first day on which
each pool's CPU, memory, disk or network falls inside its headroom, and what caused that.

## Using it
Add this folder to your program with `stet add PATH/TO/headroom ops/headroom`.

```stet
import ops/headroom { Decommission, Forecast, Headroom, Migration, Plan, Pool, Resources, Workload }

fn main() {
  host = Resources { cpu: 64, memory: 512, disk: 8, network: 25 }
  old_use = Resources { cpu: 190, memory: 900, disk: 10, network: 40 }
  margin = Headroom.percent(20)
  move = Migration { to: "new", due: 30, off_hosts: ["old-1"], progress: :late_until(45) }
  plan = Plan {
    pools: [
      Pool { name: "old", used: old_use, capacity: host * 4, headroom: margin },
      Pool { name: "new", used: host * 6, capacity: host * 10, headroom: margin },
    ],
    workloads: [Workload { name: "search", pool: "old", load: host / 2, migrations: [move] }],
    decommissions: [Decommission { host: "old-1", pool: "old", day: 35, capacity: host }],
  }

  projection = headroom.project(plan, 365, (pool, day) => Forecast {
    model: "20 TiB a year",
    demand: pool.used + Resources { disk: 20 } * F64(day) / 365,
  })

  for (pool, exhaustion) in projection.soonest_first() {
    for shortfall in exhaustion.shortfalls {
      resource = shortfall.resource.name
      Console.print("day {exhaustion.day}: {pool} is short of {resource}, from {shortfall.cause}")
    }
  }
}
```

That prints:

    day 45: old is short of cpu, from the decommission of old-1
    day 220: new is short of disk, from growth (20 TiB a year)

demo/main.stet is a longer example, which `stet run demo/main.stet` builds and runs.

## What goes in
Days are counted from today, which is day 0. The units are yours, and figures are rounded to six
decimal places. Past about a billion a float can't hold those, so count in GiB and not in bytes.

| In a `Plan` | What it says |
|-|-|
| `Pool` | Current use and capacity, and a headroom: `:fixed(amount)`, `:fraction(of_capacity)` or `Headroom.percent(20)`. |
| `Arrival` | New capacity, which counts from its day. |
| `Workload` | A fixed load that's part of a pool's current use, and its migrations in order. |
| `Migration` | Where a workload goes, when it's due, and which decommissioned hosts wait for it. It's `:on_time`, `:late_until(day)` or `:stalled`. |
| `Decommission` | A host's capacity, and the earliest day on which it leaves its pool. |

`project(plan, last_day, forecast)` calls your `forecast` for each pool and each day after today.
Return the pool's **whole demand, as if no workload migrated**, and the name of the growth model.
It may read your history through `readonly` port operations, but can't change anything. If it fails,
`project` passes the failure on. A plan or a forecast that makes no sense fails with a `Problem`,
which says what's wrong. NOTES.md has the finer rules.

## What comes out
| In a `Projection` | What it says |
|-|-|
| `pools[i].exhaustion` | The first day on which use exceeds capacity minus headroom, or none. Each resource that's short has a cause: `:growth(model)`, `:migration(workload)`, `:decommission(host)` or `:already_short`. |
| `pools[i].days[day]` | Use, capacity and limit for every day, even after the exhaustion. |
| `removals[i].day` | When a host really leaves, or none if it's waiting for a stalled migration. |
| `soonest_first()` | The pools that run short, in order of urgency. |

Five years of 1,000 pools with 30,000 changes takes about 2 seconds and 250 MB.

## What's proved
For every plan that's accepted:
- A host's capacity is taken from its pool on just those days when its own day has come and every
  migration off it has finished. The removal day that's reported is the first of them.
- On every day, each workload is in exactly one of the plan's pools. Its load is added to that
  pool's use, and to no other's.
- The exhaustion day is the earliest on which some resource's use exceeds capacity minus headroom.
  If none is reported, there's no such day up to the last one that you asked for.

The terms of those claims are in rules.stet. They hold for any list of forecasts, but share the
code's arithmetic on `Resources`, including its rounding.

These are only tested: that arithmetic, collecting the forecasts from your function, which
shortfalls and causes are listed, the order of `soonest_first`, and which plans are refused. The
tests compare each day's figures and the causes with a separate simulation, on generated plans.
Bad numbers, and totals that overflow or go below zero, are checked for on every call.
