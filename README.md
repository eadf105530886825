# headroom

This is a Stet package for planning hardware purchases. You give it your resource pools, the changes
that you've planned and a growth forecast. It reports the first day on which each pool runs short of
CPU, memory, disk or network, and what caused that. A pool is *short* when its use exceeds its
*limit*, which is its capacity less the *headroom* that you want to keep free. The package can also
say how many hosts to order, and when.

## Finding out when a pool runs short
Add this folder to your program with `stet add PATH/TO/headroom ops/headroom`. Then save this
example as main.stet, and run it with `stet run main.stet`.

```stet
import ops/headroom { Decommission, Forecast, Headroom, Migration, Plan, Pool, Resources, Workload }

fn main() {
  host = Resources { cpu: 64, memory: 512, disk: 8, network: 25 }
  old_use = Resources { cpu: 190, memory: 900, disk: 10, network: 40 }
  margin = Headroom.percent(20)
  move = Migration { to: "new", due: 30, off_hosts: ["old-1"], progress: :late_until(45) }
  plan = Plan {
    pools: [
      Pool { name: "old", used: old_use, capacity: host * 5, headroom: margin },
      Pool { name: "new", used: host * 6, capacity: host * 10, headroom: margin },
    ],
    workloads: [Workload { name: "search", pool: "old", load: host / 2, migrations: [move] }],
    decommissions: [Decommission { host: "old-1", pool: "old", day: 35, capacity: host * 2 }],
  }

  // Search grows by a core a day. It starts in old, so that pool's forecast includes its growth.
  core = Resources { cpu: 1 }
  projection = headroom.project(
    plan,
    365,
    (pool, day) => if pool.name == "old" {
      Forecast { model: "linear", demand: pool.used + core * F64(day) }
    } else {
      Forecast { model: "flat", demand: pool.used }
    },
    (workload, day) => Forecast { model: "linear", demand: workload.load + core * F64(day) },
  )

  for (pool, exhaustion) in projection.soonest_first() {
    for shortfall in exhaustion.shortfalls {
      resource = shortfall.resource.name
      Console.print("day {exhaustion.day}: {pool} is short of {resource}, from {shortfall.cause}")
    }
  }
}
```

That prints:

    day 45: old is short of cpu, from the decommission of old-1
    day 97: new is short of cpu, from the growth of search (linear)

Host old-1 was due to go on day 35, but it waits for search, which is late until day 45. For a
longer example, run `stet run demo/main.stet` in this folder.

### What goes in
Days are counted from today, which is day 0. The units are yours, and figures are rounded to six
decimal places. Past about a billion a float can't hold those, so prefer GiB to bytes.

| In a `Plan` | What it says |
|-|-|
| `Pool` | It has a current use, a capacity and a headroom. That's `:fixed(amount)`, or a share of each day's capacity, such as `Headroom.percent(20)` or `:fraction(shares)`. |
| `Arrival` | New capacity counts from its day. |
| `Workload` | Its load today is part of a pool's current use. Any migrations are listed in order. |
| `Migration` | It says where a workload goes, when it's due, and which decommissioned hosts wait for it. It's `:on_time`, `:late_until(day)` or `:stalled`. |
| `Decommission` | A host's capacity leaves its pool on its day, or later if the migrations off it haven't finished. |

`project(plan, last_day, forecast)` calls your `forecast` once for each pool and each day after
today. Return the name of the growth model, and the pool's **whole demand, as if no workload
migrated**. That includes the growth of the workloads that start in the pool.

To have a workload's growth move with it, pass a second lookup, as the example does. It's called
once for each workload and each day after today. Return the workload's **whole load** and its model,
or none for the load that's in the plan. A pool then uses the day's load of each workload that's in
it, plus its *remaining demand*. That's its forecast less the day's load of the workloads that
started there, and is never below zero.

A lookup may read your history through `readonly` port operations, but can't change anything. If it
fails, `project` passes the failure on. A plan or a forecast that makes no sense, such as one with a
negative or infinite amount, fails with a `Problem` that says what's wrong.

### What comes out
| In a `Projection` | What it says |
|-|-|
| `soonest_first()` | It lists the pools that run short, in order of urgency. |
| `pools[i].exhaustion` | This is the first day on which the pool is short, or none. Each resource that's short has a cause, which is `:growth(model)`, `:workload_growth(workload, model)`, `:migration(workload)`, `:decommission(host)` or `:already_short`. |
| `pools[i].days[day]` | Every day has its use, capacity and limit, even after the exhaustion. |
| `removals[i].day` | This is when a host really leaves, or none if it's waiting for a stalled migration. |

The cause is whatever tips the resource over. Within a day, hardware arrives and workloads leave
first. Then demand grows, then workloads move in, and hosts leave last, each in the plan's order.
Growth is put down to whatever rose most since the day before, which is the pool's remaining demand
or a workload that was there on both days. To see where a workload is on a day, call its
`pool_on(day)`.

## Finding out what to buy
`plan_purchases` takes what `project` does, with a list of offers before the lookups.

```stet
import ops/headroom { Forecast, Headroom, Offer, Plan, Pool, Resources }

fn main() {
  core = Resources { cpu: 1 }
  web = Pool {
    name: "web",
    used: core * 700,
    capacity: core * 1000,
    headroom: Headroom.percent(20),
  }

  offer = Offer { pool: "web", host: core * 50, lead_time: 60, days_between_orders: 90, room: 14 }
  purchases = headroom.plan_purchases(Plan { pools: [web] }, 365, [offer], (pool, day) => Forecast {
    model: "linear",
    demand: pool.used + core * F64(2 * day),
  })

  for order in purchases.orders {
    what = "order {order.hosts} hosts for {order.pool}"
    Console.print("day {order.order_day}: {what}, needed from day {order.first_needed}")
  }

  for gap in purchases.gaps {
    Console.print("{gap.pool} is short on days {gap.first_day} to {gap.last_day}: {gap.reason}")
  }
}
```

That prints:

    day 0: order 5 hosts for web, needed from day 60
    day 90: order 5 hosts for web, needed from day 151
    day 180: order 4 hosts for web, needed from day 251
    web is short on days 51 to 59: too soon
    web is short on days 331 to 365: no room

A pool has at most one `Offer`, which gives one `host`'s capacity and the `lead_time` from an order
to its arrival. You can order today and on every day, unless you set `first_order_day` and
`days_between_orders`. Hosts come in multiples of `pack`, which is 1 by default. The `room` is the
most to buy in all, which is a million by default, and decommissions don't add to it. An offer that
makes no sense fails with a `BadOffer`.

An order's *period* runs from its arrival until the day before the next order could arrive, or the
last day. A host *helps* a resource if it has some of it, and the pool's headroom for it isn't 100%.
Each order is the fewest packs that, with the earlier orders, leave no helped resource short in its
period, or else as many whole packs as the room allows.

| In the `Purchases` | What it says |
|-|-|
| `orders` | Each says how many hosts to order and when, and what would be short without it. |
| `projection` | This is the projection with the orders counted. |
| `gaps` | These are the days that are still short. The reason is `:no_offer`, `:too_soon` (no order could have arrived), `:wrong_host` (a short resource isn't helped) or `:no_room`. |
| `arrivals` | These are the orders as arrivals, which you can add to the end of the plan's own. |

## Finer points
NOTES.md has the rules that are finer still.

### Standby pools and retired pools
A fixed headroom counts, in each resource, as at most that day's capacity, so a resource that isn't
used is never short. That means that **a standby pool's reserve has to be given as use**.

**Give a pool that's being retired no offer.** It can be left with demand, from rounded loads, or
from forecasts that stop early or disagree, and hosts would be ordered for that.

### Replacing a host
To pull a host on the visit that installs its replacement, name that arrival. The host then goes by
the arrival's day, and its own has no effect.

```stet
import ops/headroom { Arrival, Decommission, Forecast, Plan, Pool, Resources }

fn main() {
  host = Resources { cpu: 100 }
  plan = Plan {
    pools: [Pool { name: "web", used: host * 7, capacity: host * 10, headroom: :fixed(host) }],
    arrivals: [Arrival { name: "rack", pool: "web", day: 107, capacity: host }],
    decommissions: [
      Decommission { host: "h", pool: "web", day: 100, capacity: host, replacement: "rack" },
    ],
  }

  year = headroom.project(plan, 365, (pool, _) => Forecast { model: "flat", demand: pool.used })
  if year.removals[0].day is some(day) { Console.print("h leaves on day {day}") }
}
```

That prints:

    h leaves on day 107

- **The host still waits for the migrations off it.** Until they've finished, both it and its
  replacement count, and that's for good if one is stalled.
- The replacement may be in any pool and of any size, and several hosts may name the same one.
- A *swap* is an arrival, with the hosts that name it and leave that same pool on the day that it
  arrives. One that takes none of a resource away is *even*, and isn't blamed for a shortage of it.

### When a change is overdue
The pools' figures are today's, so an arrival or a migration that should have finished before today
is refused. If it hasn't happened, give the arrival a new day, or mark the migration late or
stalled.

If a migration has finished, leave out only that one and any before it. **Keep the workload**, and
put it in the pool that it went to, whose use and forecast then include it.

If an arrival has come, leave it out. **Each host that it replaces and that's still there then needs
a day of 0 and no replacement**, or it would go back to its own day. So if the rack above came
yesterday, and h is still waiting for a migration, the plan becomes this one.

```stet
import ops/headroom { Decommission, Forecast, Migration, Plan, Pool, Resources, Workload }

fn main() {
  host = Resources { cpu: 100 }
  off_h = Migration { to: "web", due: 12, off_hosts: ["h"] }
  plan = Plan {
    pools: [Pool { name: "web", used: host * 7, capacity: host * 11, headroom: :fixed(host) }],
    workloads: [Workload { name: "search", pool: "web", load: host / 2, migrations: [off_h] }],
    decommissions: [Decommission { host: "h", pool: "web", day: 0, capacity: host }],
  }

  year = headroom.project(plan, 365, (pool, _) => Forecast { model: "flat", demand: pool.used })
  if year.removals[0].day is some(day) { Console.print("h leaves on day {day}") }
}
```

That prints:

    h leaves on day 12

### Figures that are far apart in size
Floats can't add 1,000 to 1e18, so **don't use a huge figure to mean "unlimited"**. Each pool has an
*allowance* for a float's error, and an excess within it isn't a shortage. It grows with the largest
figures that the pool has had so far.

A resource is only said to fit if its allowance is at most a millionth of the pool's size that day.
Otherwise the plan fails with `:too_far_apart(pool, day)`. The size is the largest of 1, that day's
limit, and that day's forecast, which counts for no more than the current use if there is any. So a
pool of 1,000 can have 1e9 come and go, but not 1e12, and a pool that counts bytes is fine.

That still lets through an excess of up to a millionth of the size. So very slow growth can be
reported late, and a pool whose forecast stays huge can hide a small shortage once its load has
moved out. The rule is also skipped for a resource that's short anyway, or has no use and no
forecast. Its figures and cause can then be out by as much as the allowance.

### Time and memory
The time grows with the plan's size times the number of days. Five years of 1,000 pools with 30,000
changes takes about half a second and up to 350 MB, and a year with 400,000 workloads about a second.

Each workload that has a forecast also keeps about 40 bytes for each day, as long as its model's
name stays the same. A year of forecasts for 20,000 workloads takes about 240 MB, but with a new
name on each day it takes 765 MB. A workload that never migrates only needs a forecast if you want
it named as a cause.

A purchase's orders count as part of its plan's size. Five years of monthly orders for 1,000 pools
takes a few seconds and 450 MB, however many hosts they come to. With an order for each pool on
every day, it's about 15 seconds and 1.5 GB, and twice the days take three to four times as long.

## What's proved and what's only tested
### Proved
These hold of `project` for any plan, whatever your lookups answer.
- A host's capacity is gone on just those days when it's due and every migration off it has
  finished. It's due once its replacement has arrived, or if it has none, from its own day. The
  first such day is the one that's reported.
- On every day, each workload is in exactly one pool, and `pool_on` names it. A pool's use is its
  remaining demand plus the day's load of the workloads that are in it.
- The limit is the capacity less the headroom, or zero if that's negative. `Headroom.percent` gives
  every resource that percentage.
- The exhaustion day is the earliest on which a pool is short, and if none is reported, there's no
  such day. Its shortfalls are just the resources that are short, with their figures.
  `soonest_first` lists just the pools that run short, in order of day.
- The cause is the step of that day after which the resource no longer fits, where a swap that's
  only even once it's rounded may be taken first or last. A swap that lowers nothing is never
  blamed. Growth is put down to whatever rose most, by the rules in NOTES.md, and a workload only if
  its load rose.
- It fails if, and only if, the plan makes no sense, a lookup fails or gives a bad number, or by the
  last day a total overflows, a pool loses more than it has, or its figures are too far apart in
  size.

These hold of `plan_purchases` in the same way.
- Each order keeps its offer's terms, a pool has at most one on a day, and they're listed by order
  day. Their `first_needed` and `needed_for` are right.
- With one pack fewer in an order, a helped resource is short in its period. Once an order could
  have arrived, a helped resource is only short if there's no room for another pack. Both count each
  order and the earlier ones, but not the later ones, which slightly raise the allowance.
- The arrivals are just the orders, with new and unique names. The projection has the removals,
  figures, exhaustions and causes that are described above for the plan with those added, and the
  orders move no removal.
- The gaps cover just the days on which that projection is short. Each is a longest run with one
  reason, and a pool's are in order of day. "No room" is given just when no other reason applies.
- It fails if `project` would refuse the plan, if an offer makes no sense, or if with the orders a
  total overflows or figures are too far apart in size.

The proofs are about floats, added in the plan's order and then rounded, and not about exact sums.
Rounding is proved to move a figure by three millionths at most. An excess within the allowance
isn't a shortage or a removal of too much, and the allowance is proved to keep to the rule above.
The proofs don't rule out a panic. About thirty run-time guards remain, and no input should reach
them.

### Only tested
- The allowance is enough to cover a float's error, and a huge figure leaves the later days right or
  is refused.
- A lookup is asked just once for each pool or workload and day, and its failure is passed on
  unchanged. That it's asked about the right ones is proved only for the lookups in demo/ and test/.
- A refusal gives the right `Problem` or `BadOffer`, a purchase is refused for nothing else, and
  doing as an overdue refusal advises gives the true answer.
- When a pool's growth is blamed and none of its workloads rose, its remaining demand did.
- Swapping a host for as much capacity doesn't make its pool short, or lower its capacity by more
  than a float's error. A swap that's only even once it's rounded is blamed just when NOTES.md says.
- The pools' use adds up to what was forecast, unless a forecast is below its workloads' load.
- An order with two or more packs fewer wouldn't do either, and a day stays covered once the later
  orders are counted. The room has really run out in a "no room" gap.
- Calling `project` with the arrivals added gives an equal projection.
- Shortfalls, ties in `soonest_first`, and the pools among gaps and among a day's orders are in the
  right order, and the time grows as described.

The tests compare every figure, removal day and cause in generated plans with a separate simulation
in whole numbers. They compare orders and gaps with a plain buyer, who adds one pack at a time.

## Working on the package
Start with `project` in headroom.stet, and `plan_purchases` in purchases.stet. The terms that the
claims use are in claims/, the tests are in tests/, and test/ has scripts that run large plans and
this page's examples. Run `stet prove --thorough`, and then `stet test --thorough --scripts`.
