# headroom

A Stet package for planning hardware purchases. Give it your resource pools, the changes that you've
planned and a growth forecast. It steps forward a day at a time, and reports the first day on which
each pool's CPU, memory, disk or network falls inside its headroom, and what caused that. Given what
you can buy, it also says how many hosts to order, and when.

## Using it
Add this folder to your program with `stet add PATH/TO/headroom ops/headroom`.

```stet
import ops/headroom { Decommission, Forecast, Headroom, Migration, Plan, Pool, Resources, Workload }

fn main() {
  host = Resources { cpu: 64, memory: 512, disk: 8, network: 25 }
  old_use = Resources { cpu: 190, memory: 900, disk: 10, network: 40 }
  margin = Headroom.percent(20)
  move = Migration { to: "new", due: 30, off_hosts: ["old-1"], progress: :late_until(45) }
  plan = Plan {
    pools: [
      Pool { name: "old", used: old_use, capacity: host * 5, headroom: margin },
      Pool { name: "new", used: host * 6, capacity: host * 10, headroom: margin },
    ],
    workloads: [Workload { name: "search", pool: "old", load: host / 2, migrations: [move] }],
    decommissions: [Decommission { host: "old-1", pool: "old", day: 35, capacity: host * 2 }],
  }

  // Search grows by a core a day. It starts in old, so that pool's forecast includes its growth.
  core = Resources { cpu: 1 }
  projection = headroom.project(
    plan,
    365,
    (pool, day) => if pool.name == "old" {
      Forecast { model: "linear", demand: pool.used + core * F64(day) }
    } else {
      Forecast { model: "flat", demand: pool.used }
    },
    (workload, day) => Forecast { model: "linear", demand: workload.load + core * F64(day) },
  )

  for (pool, exhaustion) in projection.soonest_first() {
    for shortfall in exhaustion.shortfalls {
      resource = shortfall.resource.name
      Console.print("day {exhaustion.day}: {pool} is short of {resource}, from {shortfall.cause}")
    }
  }
}
```

That prints:

    day 45: old is short of cpu, from the decommission of old-1
    day 97: new is short of cpu, from the growth of search (linear)

demo/main.stet is a longer example, which `stet run demo/main.stet` builds and runs.

## What goes in
Days are counted from today, which is day 0. The units are yours, and figures are rounded to six
decimal places. Past about a billion a float can't hold those, so GiB are more exact than bytes.

| In a `Plan` | What it says |
|-|-|
| `Pool` | Current use and capacity, and a headroom: `:fixed(amount)`, `:fraction(of_capacity)` or `Headroom.percent(20)`. |
| `Arrival` | New capacity, which counts from its day. |
| `Workload` | Its load today, which is part of a pool's current use, and its migrations in order. |
| `Migration` | Where a workload goes, when it's due, and which decommissioned hosts wait for it. It's `:on_time`, `:late_until(day)` or `:stalled`. |
| `Decommission` | A host's capacity, and the earliest day on which it leaves its pool. If it names a `replacement`, that arrival's day counts instead. |

A pool can't keep more free than it has, so a fixed headroom counts, in each resource, as at most
that day's capacity. A resource that isn't used is then never short, and any use beyond the limit
still is. So **a standby pool's reserve has to be given as use**, and not as headroom.

`project(plan, last_day, forecast)` calls your `forecast` for each pool and each day after today.
Return the pool's **whole demand, as if no workload migrated**, and the name of the growth model.
That includes the growth of the workloads that start in the pool.

To have **a workload's growth move with it**, pass a second lookup, as the example does. It's called
once for each workload and each day after today. Return the workload's **whole load** and the name of
its model, or none for the load that's in the plan. A pool then uses its *remaining demand*, which is
its forecast less that day's load of the workloads that started there and is never below zero, plus
that day's load of each workload that's in it.

A lookup may read your history through `readonly` port operations, but can't change anything. If
it fails, `project` passes the failure on. A plan or a forecast that makes no sense fails with a
`Problem`, which says what's wrong. NOTES.md has the finer rules.

### Replacing a host
To pull a host on the visit that installs its replacement, name that arrival. If the delivery slips,
you only have to change the arrival's day.

```stet
plan = Plan {
  pools: [web],
  arrivals: [Arrival { name: "rack", pool: "web", day: 107, capacity: host }],
  decommissions: [
    Decommission { host: "h", pool: "web", day: 100, capacity: host, replacement: "rack" },
  ],
}
```

Here h leaves on day 107, and web's capacity never changes.
- The host leaves on the day that its replacement arrives, whether that's before or after its own
  `day`, and even if it's after the last day. Purchases go by the same day.
- **It still waits for the migrations off it.** Until they've finished, both it and its replacement
  count, and that's for good if one is stalled.
- The replacement may be in any pool and of any size, and several hosts may name the same one. It
  counts like any other arrival, so a shortage from a smaller one is put down to the decommission.
- **An even swap isn't blamed.** A *swap* is an arrival, with the hosts that name it and leave that
  same pool on the day that it arrives. It's *even* in a resource if those hosts add up to no more
  than the arrival, to six decimals. It then counts at the start of the day. If the sliver that
  rounding lets pass tips over a pool whose use hasn't risen, its host is still named.
- A name that isn't one of the plan's arrivals fails with `:unknown_replacement(host, replacement)`.
  An order can only be named once you've added its arrival to the plan.

### When a change is overdue
The pools' figures are today's, so they include whatever has happened. An arrival whose day has passed
is refused. If it hasn't come, give it a new day. If it has, leave it out.

A replacement fails with `:overdue_replacement(arrival, host)`, which names the first host that it
replaces. Once it has come, **each such host that's still there needs a day of 0 and no replacement**,
or it would go back to its own day. Leave out those that have gone. So if the rack above came
yesterday, and h is still waiting for a migration, the plan becomes:

```stet
plan = Plan {
  pools: [Pool { ..web, capacity: web.capacity + host }],
  workloads: [search],
  decommissions: [Decommission { host: "h", pool: "web", day: 0, capacity: host }],
}
```

A migration that should have finished fails with `:overdue_migration(workload, to, due)`. If it hasn't
finished, mark it stalled, or late until today or after. If it has, leave out only that migration and
any before it, and put the workload in the pool that it went to, whose use and forecast then include
it. **Keep the workload**, since hosts may be waiting for its later migrations.

### Figures that are far apart in size
Floats can't add 1,000 to 1e18, so **don't use a huge figure to mean "unlimited"**. Each pool has an
*allowance* for a float's error, and an excess within it isn't a shortage. It's 2^-52 of all the
capacity that the pool has had so far, plus the highest load of the workloads that start in it, times
eight more than its number of changes.

**The rule: a resource is only said to fit if its allowance is at most a millionth of the pool's size
that day.** Otherwise the plan fails with `:too_far_apart(pool, day)`. The size is the largest of 1,
that day's limit, and that day's forecast, which counts for no more than the current use if there is
any. So a pool of 1,000 can have 1e9 come and go, but not 1e12, and a pool that counts bytes is fine.

It still lets these through:
- An excess of up to a millionth of that size, which can put a shortage late if growth is that slow.
- So a pool whose own forecast stays huge, and whose current use is huge or zero, can still hide a small
  shortage once its load has moved out.
- A day on which the resource is short despite the allowance, or has no use and no forecast. Whether
  it's short is then right, but its figures and cause can be out by as much as the allowance.

## What comes out
| In a `Projection` | What it says |
|-|-|
| `pools[i].exhaustion` | The first day on which use exceeds the limit, or none. Each resource that's short has a cause: `:growth(model)`, `:workload_growth(workload, model)`, `:migration(workload)`, `:decommission(host)` or `:already_short`. |
| `pools[i].days[day]` | Use, capacity and limit for every day, even after the exhaustion. The limit is capacity minus headroom, and never below zero. |
| `removals[i].day` | When a host really leaves, or none if it's waiting for a stalled migration. |
| `soonest_first()` | The pools that run short, in order of urgency. |

Where growth is the cause, it names whatever rose most since the day before: the pool's remaining
demand, or a workload that was there on both days. A workload's model is none if it has no forecast
for that day.

The time grows with the plan's size times the number of days, however many pools a workload visits.
Five years of 1,000 pools with 30,000 changes takes about half a second and up to 350 MB, and a year
with 400,000 workloads about 3 seconds.

Each workload that has a forecast also keeps about 40 bytes for each day, until `project` returns. So
a year of forecasts for 40,000 workloads takes 550 MB, and for 400,000 over 5 GB and up to 15
seconds. A workload that never migrates only needs a forecast if you want it named as a cause.

## What to buy
`plan_purchases` takes what `project` does, with a list of offers before the lookups.

```stet
import ops/headroom { Forecast, Headroom, Offer, Plan, Pool, Resources }

fn main() {
  core = Resources { cpu: 1 }
  web = Pool {
    name: "web",
    used: core * 700,
    capacity: core * 1000,
    headroom: Headroom.percent(20),
  }

  offer = Offer { pool: "web", host: core * 50, lead_time: 60, days_between_orders: 90, room: 14 }
  purchases = headroom.plan_purchases(Plan { pools: [web] }, 365, [offer], (pool, day) => Forecast {
    model: "linear",
    demand: pool.used + core * F64(2 * day),
  })

  for order in purchases.orders {
    what = "order {order.hosts} hosts for {order.pool}"
    Console.print("day {order.order_day}: {what}, needed from day {order.first_needed}")
  }

  for gap in purchases.gaps {
    Console.print("{gap.pool} is short on days {gap.first_day} to {gap.last_day}: {gap.reason}")
  }
}
```

That prints:

    day 0: order 5 hosts for web, needed from day 60
    day 90: order 5 hosts for web, needed from day 151
    day 180: order 4 hosts for web, needed from day 251
    web is short on days 51 to 59: too soon
    web is short on days 331 to 365: no room

| In an `Offer` | What it says |
|-|-|
| `pool` | Which pool it's for. A pool has at most one offer. |
| `host` | One host's capacity. |
| `lead_time` | The days from an order to its arrival. Nothing is ordered that would arrive after the last day. |
| `first_order_day`, `days_between_orders` | When you can order, which is today and every day unless you say. |
| `pack` | Hosts come in multiples of this, which is 1 unless you say. |
| `room` | The most hosts to buy in all, which is a million unless you say. Decommissions don't add to it. |

An order's *period* runs from its arrival until the day before the next order could arrive, or the
last day. A host *helps* a resource if it has some of it, and the pool's headroom for it isn't 100%.
Each order is the fewest packs that, with the earlier orders, leave no helped resource short in its
period, or else as many whole packs as the room allows.

| In the `Purchases` | What it says |
|-|-|
| `orders` | By order day, and then by the plan's order of pools. Each has its `pool`, `order_day`, `arrival_day` and `hosts`. `first_needed` is the first day of its period on which a helped resource would be short with only the earlier orders, and `needed_for` lists those that would be. |
| `projection` | The projection with the orders counted. |
| `gaps` | By pool and then by day, each longest run of days that's still short for one reason. That's the first to apply of `:no_offer`, `:too_soon` (no order could have arrived), `:wrong_host` (a short resource isn't helped) and `:no_room`. |
| `arrivals` | The orders as arrivals, to add to the end of the plan's own. Their names clash with nothing in it. |

**Give a pool that's being retired no offer.** It can be left with demand, from rounded loads, or from
forecasts that stop early or disagree, and hosts would be ordered for that.

Whatever `project` refuses without the orders is refused in the same way. After that, an offer that
makes no sense fails with a `BadOffer`, which names its pool and its flaw, and a plan that overflows or
is too far apart in size once the orders are counted fails with a `Problem`.

Five years of monthly orders for 1,000 pools takes 2 to 3 seconds and 450 MB, however many hosts they
come to. With an order for each pool on every day, it's about 12 seconds and 1.5 GB.

## What's proved
These are proved of `project` itself, for any plan and whatever your lookups answer:
- **Removals.** A host's capacity is taken from its pool on just those days when it's due and every
  migration off it has finished. It's due once its replacement has arrived, or if it has none, from
  its own day. The removal day that's reported is the first of those days, so it's never before the
  replacement's.
- **Use.** On every day, each workload is in exactly one of the plan's pools. A pool's use is the
  day's load of the workloads that are in it, plus whatever its forecast for that day has beyond the
  day's load of those that started there. A workload's load is what your lookup answered, or the
  plan's today and whenever it has no forecast.
- **The limit** is capacity minus headroom, or zero if that's negative.
- **The exhaustion day** is the earliest on which some resource's use exceeds its limit. If none is
  reported, there's no such day up to the last one that you asked for.
- **The shortfalls** are just the resources that are short on that day, each listed once, with that
  day's use and limit.
- **The cause** is the step of that day after which the resource no longer fits. Hardware arrives, even
  swaps are made and workloads leave first. Then demand grows, then workloads move in, and other hosts
  leave last. Today, the current use takes the place of growth. If it's short from the start of the
  day, a swap that's only even once it's rounded may be taken last instead.
- **A swap whose hosts add up to no more of a resource than its arrival** is never the cause of that
  resource's shortage.
- **Whose growth.** If growth is the cause, it names whichever rose most since the day before, to six
  decimals, with that day's model: the pool's remaining demand, or a workload that was there on both
  days. Ties go to the pool, and then by the plan's order. A workload is only named if its load rose,
  and if one did, the pool is only named for a rise that's more than a float's error.
- **Refusals.** It fails if, and only if, the plan makes no sense (as with a repeated or unknown name,
  a negative amount or an overdue arrival), a lookup fails or gives a bad number, or by the last day
  a total overflows, a pool loses more capacity than it has, or its figures are too far apart in size.

It's also proved that `soonest_first` lists just the pools that run short, in order of day, and
that `Headroom.percent` gives every resource that percentage.

These are proved of `plan_purchases`, in the same way:
- **The terms are kept.** An order is for whole packs, on one of its offer's order days, and arrives
  by the last day. A pool has at most one on a day, they fit its room, and they're listed by order day.
- **Nothing is bought in excess.** With one pack fewer in an order, a helped resource is short in its
  period. Its `first_needed` and `needed_for` are right.
- **Enough is bought.** From the first day on which an order could arrive, a helped resource is only
  short if there's no room for another pack.
- **The arrivals** are just the orders, and their names are unique and not in the plan.
- **The projection** has the removals, use, limits, exhaustion days, shortfalls and causes that are
  described above, for the plan with those arrivals added. Its removal days are also those of the
  plan without them.
- **The gaps** cover just the days on which that projection is short. Each is a longest run with one
  reason, and a pool's are in order of day. "No room" is given just when no other reason applies.
- **Refusals.** It fails if `project` would refuse the plan, an offer makes no sense, or with the
  orders a total overflows or figures are too far apart in size. That it refuses nothing else is only
  tested.

The claims' terms are in rules.stet, and the files whose names end in _rules.stet.

### Where the proofs stop
- They're about floats, added in the plan's order and then rounded, and not about exact sums.
  Rounding is proved to move a figure by little more than half a millionth up to a million, and by
  three millionths at most beyond that.
- An excess within the allowance isn't a shortage, or a removal of too much. On a day when a resource
  has use or a forecast and is said to fit, the allowance is proved to be at most a millionth of the
  pool's size. That it's enough to cover the error is only tested, and so is that a huge figure leaves
  the later days right or is refused.
- Buying enough, and nothing in excess, are proved counting each order and the earlier ones, but not
  the later ones. Those slightly raise the allowance. That a covered day stays covered once they're
  counted is only tested, and so is that the room has really run out in a "no room" gap.
- That your lookups are asked about the right pool or workload and day is proved for those in the
  demo and the scripts, and only tested for one that reads a port.
- They don't rule out a panic. About thirty run-time guards remain, mostly on indexes and
  arithmetic, and no input should reach them.

### Only tested
- Which `Problem` or `BadOffer` a refusal gives, and that a lookup's own failure is passed on unchanged.
- That a lookup is asked just once for each pool or workload and day.
- That a pool's remaining demand rose, when its growth is blamed and none of its workloads rose.
- That swapping a host for as much capacity doesn't lower its pool's, or make it short. The figure can
  still move by a float's error.
- That a swap that's only even once it's rounded is blamed just when it tips over a pool whose use
  hasn't risen.
- That doing as an overdue refusal advises gives the true answer, and how the time grows.
- That the pools' use adds up to what was forecast, unless a pool's forecast is below its workloads'
  load.
- The order of shortfalls, and of pools that tie in `soonest_first`.
- That calling `project` with the arrivals added gives an equal projection.
- That an order with two or more packs fewer wouldn't do either.
- The order of pools, among gaps and among orders on one day.

The tests compare every figure, removal day and cause with a separate simulation in whole numbers.
Its generated plans have fractions, percentages, late and stalled migrations, days before today,
replacements, workloads that grow, shrink or miss a day's forecast, and pools whose forecasts fall
below their workloads' load. Other plans, of up to thousands of hosts, are built to fit exactly or to
be just over, or are given one huge figure.
Orders and gaps are compared with a plain buyer, who adds one pack at a time to that simulation.
