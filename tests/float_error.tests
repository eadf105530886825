// A float's error must never be taken for a shortage, or for a flaw in the plan.

import headroom {
  Day, Forecast, Headroom, Offer, Plan, Pool, Projection, Purchases, plan_purchases, project,
}
import ./helpers { arrival, cpu, decommission, exhaustion_days, flat, move, pool, workload }
import ./purchase_plans { figures }

// 4,680 GiB is 4.5703125 TiB, which is halfway between two millionths.
test "a pool that's just at its limit isn't short, even if that's a tie to round" {
  full = Pool { ..pool("a", 4680.0 / 1024, 10_400.0 / 1024), headroom: Headroom.percent(55) }
  expect exhaustion_days(Plan { pools: [full] }) == [none]
}

// Adding these up one at a time comes to a few millionths more than multiplying does.
const disk = 16_763.8
const disk_count = 2000
const all_disks = disk * F64(disk_count)

test "a pool of thousands of hosts can be retired" {
  hosts = List.filled_by(disk_count, at => decommission("{at}", "a", 3, disk))
  expect exhaustion_days(Plan { pools: [pool("a", 0, all_disks)], decommissions: hosts }) == [none]
}

test "thousands of workloads can be all that a pool uses, and just fill another" {
  plan = Plan {
    pools: [pool("a", all_disks, all_disks), pool("b", 0, 0)],
    arrivals: [arrival("b", 2, all_disks)],
    workloads: List.filled_by(disk_count, at => workload("{at}", "a", disk, [move("b", 2)])),
  }

  expect exhaustion_days(plan) == [none, none]
}

test "thousands of workloads can just fill a pool, coming from one that has room" {
  plan = Plan {
    pools: [pool("a", 2 * all_disks, 3 * all_disks), pool("b", 0, all_disks)],
    workloads: List.filled_by(disk_count, at => workload("{at}", "a", disk, [move("b", 2)])),
  }

  expect exhaustion_days(plan) == [none, none]
}

test "thousands of workloads can grow far beyond the pool that they left" {
  plan = Plan {
    pools: [pool("a", F64(disk_count), F64(disk_count)), pool("b", 0, 2 * all_disks)],
    workloads: List.filled_by(disk_count, at => workload("{at}", "a", 1, [move("b", 1)])),
    decommissions: [decommission("old", "a", 1, F64(disk_count))],
  }

  size = disk * F64(each(1..=20)) / 10
  projection = project(
    plan,
    2,
    (each_pool, _) => Forecast { model: "step", demand: each_pool.used * size },
    (_, _) => Forecast { model: "step", demand: cpu(size) },
  )

  expect projection.soonest_first().is_empty()
}

// X moves from a to b on day 1. Its load is a trillion on that day, and then shrinks.
fn spiking() -> Plan {
  Plan {
    pools: [pool("a", 0, 0), pool("b", 0, 1e12)],
    workloads: [workload("x", "a", 0, [move("b", 1)])],
  }
}

fn spike(day: Day, last_load: F64) -> Forecast {
  Forecast { model: "spike", demand: cpu(if day == 1 { 1e12 } else { last_load }) }
}

// Pool a's forecast is x's, and an excess that stays behind.
fn with_excess(each_pool: Pool, day: Day, last_load: F64, excess: F64) -> Forecast {
  if each_pool.name != "a" { return flat(each_pool, day) }
  Forecast { model: "spike", demand: spike(day, last_load).demand + cpu(excess) }
}

// Pool a is left with 2^-10, which a float's error in a trillion could explain.
fn shrinking_to(load: F64) -> Projection {
  project(
    spiking(),
    2,
    (each_pool, day) => with_excess(each_pool, day, load, 1.0 / 1024),
    (_, day) => spike(day, load),
  )
}

test "a workload that shrinks elsewhere doesn't make its old pool short" {
  projection = shrinking_to(10_000)
  expect projection.pools[0].days[1].used == projection.pools[0].days[2].used
  expect projection.soonest_first().is_empty()
  expect shrinking_to(1) fails :too_far_apart("a", 2)
}

fn purchases_for_excess(excess: F64) -> Purchases {
  plan_purchases(
    spiking(),
    2,
    [Offer { pool: "a", host: cpu(1), lead_time: 0 }],
    (each_pool, day) => with_excess(each_pool, day, 10_000, excess),
    (_, day) => spike(day, 10_000),
  )
}

test "a host is only bought for its old pool if what's left there is beyond the allowance" {
  within = purchases_for_excess(1.0 / 1024)
  expect within.orders.is_empty() and within.gaps.is_empty()

  beyond = purchases_for_excess(1)
  expect figures(beyond) == [(1, 1, 1, 1)] and beyond.gaps.is_empty()
}

// At 2^52, the allowance is 8, and 1 more for each arrival. The first order's own makes it 9. The
// second's makes it 10, with which the first could have been a host smaller (see NOTES.md).
test "an order is sized with the allowance that it and the earlier orders give" {
  full = 2.0.powi(52)
  excess: List<F64> = [8, 20, 21, 22]
  offer = Offer { pool: "a", host: cpu(1), lead_time: 0 }
  purchases = plan_purchases(
    Plan { pools: [pool("a", full + 8, full)] },
    3,
    [offer],
    (_, day) => Forecast { model: "step", demand: cpu(full + excess[day]) },
  )

  expect figures(purchases) == [(1, 1, 11, 1), (2, 2, 1, 2)]
  expect purchases.gaps.is_empty()
}
