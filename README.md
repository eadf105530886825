# headroom

A Stet package for planning hardware purchases. Give it your resource pools, the changes that you've
planned and a growth forecast. It steps forward a day at a time, and reports the first day on which
each pool's CPU, memory, disk or network falls inside its headroom, and what caused that.

## Using it
Add this folder to your program with `stet add PATH/TO/headroom ops/headroom`.

```stet
import ops/headroom { Decommission, Forecast, Headroom, Migration, Plan, Pool, Resources, Workload }

fn main() {
  host = Resources { cpu: 64, memory: 512, disk: 8, network: 25 }
  old_use = Resources { cpu: 190, memory: 900, disk: 10, network: 40 }
  margin = Headroom.percent(20)
  move = Migration { to: "new", due: 30, off_hosts: ["old-1"], progress: :late_until(45) }
  plan = Plan {
    pools: [
      Pool { name: "old", used: old_use, capacity: host * 4, headroom: margin },
      Pool { name: "new", used: host * 6, capacity: host * 10, headroom: margin },
    ],
    workloads: [Workload { name: "search", pool: "old", load: host / 2, migrations: [move] }],
    decommissions: [Decommission { host: "old-1", pool: "old", day: 35, capacity: host }],
  }

  projection = headroom.project(plan, 365, (pool, day) => Forecast {
    model: "20 TiB a year",
    demand: pool.used + Resources { disk: 20 } * F64(day) / 365,
  })

  for (pool, exhaustion) in projection.soonest_first() {
    for shortfall in exhaustion.shortfalls {
      resource = shortfall.resource.name
      Console.print("day {exhaustion.day}: {pool} is short of {resource}, from {shortfall.cause}")
    }
  }
}
```

That prints:

    day 45: old is short of cpu, from the decommission of old-1
    day 220: new is short of disk, from growth (20 TiB a year)

demo/main.stet is a longer example, which `stet run demo/main.stet` builds and runs.

## What goes in
Days are counted from today, which is day 0. The units are yours, and figures are rounded to six
decimal places. Past about a billion a float can't hold those, so count in GiB and not in bytes.

| In a `Plan` | What it says |
|-|-|
| `Pool` | Current use and capacity, and a headroom: `:fixed(amount)`, `:fraction(of_capacity)` or `Headroom.percent(20)`. |
| `Arrival` | New capacity, which counts from its day. |
| `Workload` | A fixed load that's part of a pool's current use, and its migrations in order. |
| `Migration` | Where a workload goes, when it's due, and which decommissioned hosts wait for it. It's `:on_time`, `:late_until(day)` or `:stalled`. |
| `Decommission` | A host's capacity, and the earliest day on which it leaves its pool. |

A pool can't keep more free than it has, so a fixed headroom counts, in each resource, as at most
that day's capacity. A resource that isn't used is then never short, and any use beyond the limit
still is. So **a standby pool's reserve has to be given as use**, and not as headroom.

`project(plan, last_day, forecast)` calls your `forecast` for each pool and each day after today.
Return the pool's **whole demand, as if no workload migrated**, and the name of the growth model.
A workload's load is fixed, so **its growth doesn't move with it**. To count that growth in the pool
that it moves to, put it in that pool's forecast, and leave it out of the old one's.

`forecast` may read your history through `readonly` port operations, but can't change anything. If
it fails, `project` passes the failure on. A plan or a forecast that makes no sense fails with a
`Problem`, which says what's wrong. NOTES.md has the finer rules.

## What comes out
| In a `Projection` | What it says |
|-|-|
| `pools[i].exhaustion` | The first day on which use exceeds capacity minus headroom, or none. Each resource that's short has a cause: `:growth(model)`, `:migration(workload)`, `:decommission(host)` or `:already_short`. |
| `pools[i].days[day]` | Use, capacity and limit for every day, even after the exhaustion. |
| `removals[i].day` | When a host really leaves, or none if it's waiting for a stalled migration. |
| `soonest_first()` | The pools that run short, in order of urgency. |

The time grows with the plan's size times the number of days. Five years of 1,000 pools with 30,000
changes takes about half a second and 250 MB, and a year with 400,000 workloads about 5 seconds.

## What's proved
These are proved of `project` itself, for any plan and whatever your `forecast` answers:
- **Removals.** A host's capacity is taken from its pool on just those days when its own day has
  come and every migration off it has finished. The removal day that's reported is the first of them.
- **Use.** On every day, each workload is in exactly one of the plan's pools. A pool's use is the
  load of the workloads that are in it, plus whatever its forecast for that day has beyond the load
  of those that started there.
- **The exhaustion day** is the earliest on which some resource's use exceeds capacity minus
  headroom. If none is reported, there's no such day up to the last one that you asked for.
- **The shortfalls** are just the resources that are short on that day, each listed once, with that
  day's use and limit.
- **Causes.** A migration or a decommission that's named happens to that pool on that day, and the
  resource fits just before it and is short just after, taking the day in the order that NOTES.md
  gives. Growth, or today the current use, is named only if the resource is short before any of that
  day's workloads move in or hosts leave. Growth has the name of that day's model.
- **Refusals.** It fails if, and only if, the plan breaks one of the rules in refusal_rules.stet,
  your `forecast` fails or gives a bad number, or by the last day a total overflows or a pool loses
  more capacity than it has.

It's also proved that `soonest_first` lists just the pools that run short, in order of day, and
that `Headroom.percent` gives every resource that percentage.

The claims' terms are in rules.stet, cause_rules.stet and refusal_rules.stet.

### Where the proofs stop
- They're about floats, added in the plan's order and then rounded, and not about exact sums.
  Rounding is proved to move a figure by little more than half a millionth up to a million, and by
  three millionths at most beyond that.
- An excess that a float's error could explain isn't a shortage, or a reason to refuse a plan. With
  1,000 changes to a pool, that's under a trillionth of its totals (NOTES.md has the rule). That
  this is enough to cover the error is only tested.
- They follow your `forecast` from a one-line helper, `ask`. That it passes on the right pool and day
  is proved for the forecasts in the demo and the scripts, and only tested for one that reads a port.
- They don't rule out a panic. Six run-time guards remain, on indexes and subtractions in
  causes.stet and schedule.stet, and no input should reach them.

### Only tested
- Which `Problem` a refusal gives, and that your `forecast`'s own failure is passed on unchanged.
- That `forecast` is asked just once for each pool and day.
- That growth is only blamed when demand rose, and that the pools' use adds up to what was forecast.
- The order of shortfalls, and of pools that tie in `soonest_first`.

The tests compare every figure, removal day and cause with a separate simulation in whole numbers.
Its generated plans have fractions, percentages, late and stalled migrations, days before today, and
forecasts that fall below the workloads' load. Other plans, of up to thousands of hosts, are built to
fit exactly or to be just over.
