// A swap that brings as much as it takes away isn't the cause of a shortage.

import headroom {
  Arrival, Cause, Day, Decommission, Exhaustion, Forecast, Migration, Plan, Shortfall, project,
}
import ./helpers {
  arrival, cpu, decommission, move, pool, replaced, short_on, web_forecast, web_swap, workload,
  year,
}

fn web_exhaustion(plan: Plan, growth: F64 = 2.0) -> Exhaustion {
  year(plan, growth).pools[0].exhaustion else panic("web should be short")
}

const from_growth = short_on(51, 802, 800, :growth("linear"))

test "growth is blamed on the day of an even swap" {
  expect web_exhaustion(web_swap([replaced("h", 500)])) == from_growth
  expect web_exhaustion(web_swap([replaced("h1", 250), replaced("h2", 250)])) == from_growth
}

test "whatever rose most is named on the day of an even swap" {
  (rise, cause) =
    each((1.5, Cause.workload_growth("search", "linear")), (1.0, Cause.growth("linear")))
  plan = Plan { ..web_swap([replaced("h", 500)]), workloads: [workload("search", "web", 100, [])] }
  projection = project(plan, 365, web_forecast, (search, day) => Forecast {
    model: "linear",
    demand: search.load + cpu(rise * F64(day)),
  })

  expect projection.pools[0].exhaustion == short_on(51, 802, 800, cause)
}

test "a pool that's short already isn't blamed on today's swap" {
  (rack, limit) = each((500.0, 800.0), (550.0, 840.0))
  var plan = web_swap([replaced("h", 500)], rack, rack_day: 0)
  plan.pools[0].used = cpu(900)
  expect web_exhaustion(plan) == short_on(0, 900, limit, :already_short)
}

test "a workload that moves in on the day of an even swap is blamed" {
  var plan = web_swap([replaced("h", 500)])
  plan.pools.push(pool("b", 150, 150))
  plan.workloads.push(workload("search", "b", 150, [move("web", 51)]))
  expect web_exhaustion(plan, growth: 0) == short_on(51, 850, 800, :migration("search"))
}

test "another host that leaves on the day of an even swap is blamed" {
  plan = web_swap([decommission("g", "web", 51, 200), replaced("h", 500)])
  expect web_exhaustion(plan, growth: 0) == short_on(51, 700, 640, :decommission("g"))
}

test "of two swaps on one day, the uneven one is blamed, whichever is listed first" {
  (h, g) = (replaced("h", 500), replaced("g", 300, "shelf"))
  var plan = web_swap(each([h, g], [g, h]))
  plan.arrivals.push(Arrival { ..arrival("web", 51, 100), name: "shelf" })
  expect web_exhaustion(plan, growth: 0) == short_on(51, 700, 640, :decommission("g"))
}

test "a swap can be even in one resource and not in another" {
  var plan = web_swap([replaced("h", 500)])
  plan.pools[0].used.memory = 700
  plan.pools[0].capacity.memory = 1000
  plan.decommissions[0].capacity.memory = 500
  plan.arrivals[0].capacity.memory = 300
  memory = Shortfall { resource: :memory, used: 700, limit: 640, cause: :decommission("h") }
  expect web_exhaustion(plan)
    == Exhaustion { day: 51, shortfalls: from_growth.shortfalls + [memory] }
}

test "hosts that add up to more than their replacement are taken one at a time" {
  expect web_exhaustion(web_swap([replaced("h1", 300), replaced("h2", 300)]))
    == short_on(51, 802, 720, :decommission("h2"))
}

test "a host that only happens to leave with an arrival isn't part of a swap" {
  expect web_exhaustion(web_swap([decommission("h", "web", 51, 500)]))
    == short_on(51, 802, 800, :decommission("h"))
}

test "nor is one whose replacement is in another pool" {
  var plan = web_swap([replaced("h", 500)])
  plan.pools.push(pool("b", 0, 0))
  plan.arrivals[0].pool = "b"
  plan.arrivals.push(arrival("web", 51, 500))
  expect web_exhaustion(plan) == short_on(51, 802, 800, :decommission("h"))
}

// H2 waits for a migration until day 60.
test "nor is one that leaves after its replacement has arrived" {
  var plan = web_swap([replaced("h1", 500), replaced("h2", 100)], rack_day: each(40, 51))
  plan.workloads.push(workload("x", "web", 0, [
    Migration { to: "web", due: 60, off_hosts: ["h2"] },
  ]))
  expect web_exhaustion(plan) == from_growth

  plan.arrivals[0].capacity = cpu(600)
  expect web_exhaustion(plan) == short_on(60, 820, 800, :decommission("h2"))
}

test "a swap is even if it is to six decimals" {
  expect web_exhaustion(web_swap([replaced("h", 500.0000004)])) == from_growth
  expect web_exhaustion(web_swap([replaced("h", 500.000001)])).shortfalls[0].cause
    == :decommission("h")
}

// Adding these hosts up comes to a few millionths more than multiplying does.
test "a swap of thousands of hosts is even despite a float's error" {
  all = 16_763.8 * 2000
  hosts = List.filled_by(2000, at => replaced("{at}", 16_763.8))
  plan = Plan { ..web_swap(hosts, all), pools: [pool("web", all - 100, all)] }
  expect web_exhaustion(plan).shortfalls[0].cause == :growth("linear")
}

// Web's limit rounds to 1,000.000001 before the swap, and to 1,000 after it.
fn barely_smaller(day: Day, used: F64 = 1000.000001) -> Plan {
  Plan {
    ..web_swap([replaced("h", 500.0000004)], rack_day: day),
    pools: [pool("web", used, 1000.0000008)],
  }
}

test "a swap that's only even once it's rounded is blamed if nothing else made the pool short" {
  day = each(0, 1, 51)
  var plan = barely_smaller(day)
  expect web_exhaustion(plan, growth: 0) == short_on(day, 1000.000001, 1000, :decommission("h"))

  plan.arrivals.push(Arrival { ..arrival("web", day, 64), name: "shelf" })
  plan.decommissions.push(Decommission { ..replaced("same size", 64), replacement: "shelf" })
  expect web_exhaustion(plan, growth: 0) == short_on(day, 1000.000001, 1000, :decommission("h"))
}

test "it isn't blamed if the use has risen, or is too much already" {
  expect web_exhaustion(barely_smaller(1)) == short_on(1, 1002.000001, 1000, :growth("linear"))
  expect web_exhaustion(barely_smaller(1, used: 998.000001))
    == short_on(1, 1000.000001, 1000, :growth("linear"))
  expect web_exhaustion(barely_smaller(0, used: 1001)) == short_on(0, 1001, 1000, :already_short)
}
