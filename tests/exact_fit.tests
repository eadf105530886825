// Plans that are built to fit exactly, from one host to thousands and in awkward units. A float's
// error mustn't make one short or get it refused, and a slight real excess mustn't be missed.

import headroom {
  Arrival, Cause, Day, Decommission, Forecast, Headroom, Migration, Offer, Outlook, Plan, Pool,
  Resource, Resources, Workload, plan_purchases, project,
}
import ./helpers { only, verdict }

// With the last two, many figures lie halfway between two millionths. In bytes, all are huge.
table Unit   | per_whole: F64 {
  whole      | 1
  bytes      | 3e-11
  third      | 3
  tenth      | 10
  tie        | 640
  gib_in_tib | 1024
}

table Count | hosts: Size {
  one       | 1
  few       | 3
  hundreds  | 300
  thousands | 3000
}

type HostSize = Int where 1 <= it <= 200_000
type Percent = Int where 0 <= it < 100

// On day 1 each host of the pool "old" is replaced by one in "new", and its workload follows. Some
// more hosts may stay behind with their load. Both pools are just at their limit on every day.
data Fleet {
  resource: Resource,
  unit: Unit,
  size: HostSize,
  moved: Count,
  kept: Count?,
  percent: Percent,
  // Whether the planner's totals come from adding up an inventory, or from multiplying.
  is_summed: Bool,
}

fn Fleet.host(self) -> Resources { only(@resource, F64(@size) / @unit.per_whole) }

fn Fleet.load(self) -> Resources {
  only(@resource, F64(@size * (100 - @percent)) / (100 * @unit.per_whole))
}

fn Fleet.total(self, each_host: Resources) -> Resources {
  kept = each_host * F64(@kept?.hosts else 0)
  if not @is_summed { return kept + each_host * F64(@moved.hosts) }
  var total = kept
  for _ in 0..@moved.hosts { total += each_host }
  total
}

// Two millionths, and a ten-billionth of the fleet's capacity.
fn Fleet.slight_excess(self) -> Resources { only(@resource, 2e-6) + @total(@host()) * 1e-10 }

fn Fleet.plan(self) -> Plan {
  margin = Headroom.percent(F64(@percent))
  names = List.filled_by(@moved.hosts, at => "{at}")
  Plan {
    pools: [
      Pool { name: "old", used: @total(@load()), capacity: @total(@host()), headroom: margin },
      Pool { name: "new", used: Resources {}, capacity: Resources {}, headroom: margin },
    ],
    arrivals: names.map(name => Arrival { name, pool: "new", day: 1, capacity: @host() }),
    workloads: names.map(name => Workload {
      name,
      pool: "old",
      load: @load(),
      migrations: [Migration { to: "new", due: 1, off_hosts: [name] }],
    }),
    decommissions: names.map(host => Decommission { host, pool: "old", day: 1, capacity: @host() }),
  }
}

// Demand is flat until it grows on day 2.
fn step(pool: Pool, day: Day, growth: Resources) -> Forecast {
  Forecast { model: "step", demand: if day < 2 { pool.used } else { pool.used + growth } }
}

fn three_days(plan: Plan, growth: Resources = Resources {}) -> List<Outlook> {
  project(plan, 2, (pool, day) => step(pool, day, growth)).pools
}

test "a plan that fits exactly is accepted, and no pool is short" (fleet: Fleet) {
  expect three_days(fleet.plan()).map(verdict) == [none, none]
}

test "slight growth after an exact fit exhausts both pools" (fleet: Fleet) {
  from_growth = (2, Cause.growth("step"))
  expect three_days(fleet.plan(), growth: fleet.slight_excess()).map(verdict)
    == [from_growth, from_growth]
}

test "a slight workload after an exact fit is blamed" (fleet: Fleet) {
  var plan = fleet.plan()
  load = fleet.slight_excess()
  plan.pools.push(Pool { name: "spare", used: load, capacity: load, headroom: :fixed(load * 0) })
  move = Migration { to: "new", due: 1, off_hosts: [] }
  plan.workloads.push(Workload { name: "straw", pool: "spare", load, migrations: [move] })
  expect three_days(plan).map(verdict) == [none, (1, Cause.migration("straw")), none]
}

test "slightly more than a pool has can't be taken from it" (fleet: Fleet) {
  whole_pool = Fleet { ..fleet, kept: none }
  var plan = whole_pool.plan()
  plan.decommissions[0].capacity += whole_pool.slight_excess()
  expect three_days(plan) fails :removes_too_much("old", 1)
  plan.workloads[0].load += whole_pool.slight_excess()
  expect three_days(plan) fails :loads_exceed_use("old")
}

// The new pool's hosts are left for a purchase to find.
fn Fleet.hosts_bought(self, growth: Resources) -> List<Int> {
  offer = Offer { pool: "new", host: @host(), lead_time: 0 }
  plan = Plan { ..@plan(), arrivals: [] }
  purchases = plan_purchases(plan, 2, [offer], (pool, day) => step(pool, day, growth))
  expect purchases.gaps.all(gap => gap.pool == "old")
  purchases.orders.map(order => order.hosts)
}

test "just the hosts that fit exactly are bought, and one more for slight growth" (fleet: Fleet) {
  expect fleet.hosts_bought(Resources {}) == [fleet.moved.hosts]
  expect fleet.hosts_bought(fleet.slight_excess()) == [fleet.moved.hosts, 1]
}
