import headroom {
  Arrival, Day, Decommission, Migration, Offer, Outlook, Plan, Progress, Projection, Purchases,
  plan_purchases,
}
import ./helpers { cpu, decommission, flat, pool, replaced, short_on, web_swap, workload, year }
import ./purchase_plans { figures, web_offer }

fn purchases(plan: Plan) -> Purchases { plan_purchases(plan, 365, [web_offer()], flat) }

fn removal_days(projection: Projection) -> List<Day?> {
  projection.removals.map(removal => removal.day)
}

fn has_capacity(outlook: Outlook, on_day: fn(Day) -> F64) -> Bool {
  outlook.days.map(level => level.capacity) == List.filled_by(366, day => cpu(on_day(day)))
}

// Web uses 700 of 1,000. Its host h is 500 of that, and is decommissioned on day 100.
const h = replaced("h", 500)
const unreplaced_h = replaced("h", 500, none)

test "a host leaves on the day that its replacement arrives, early or late" {
  rack_day = each(107, 100, 60, 0, 400, Int.max_value())
  projection = year(web_swap([h], rack_day: rack_day))
  expect removal_days(projection) == [rack_day]
  expect has_capacity(projection.pools[0], _ => 1000)
  expect projection.pools[0].exhaustion is none
}

test "a host with no replacement doesn't wait for an arrival" {
  projection = year(web_swap([unreplaced_h], rack_day: 107))
  expect removal_days(projection) == [100]
  expect projection.pools[0].exhaustion == short_on(100, 700, 400, :decommission("h"))
}

test "a smaller replacement can leave the pool short, from the decommission" {
  web = year(web_swap([h], rack_size: 300, rack_day: 107)).pools[0]
  expect has_capacity(web, day => if day <= 106 { 1000 } else { 800 })
  expect web.exhaustion == short_on(107, 700, 640, :decommission("h"))
}

test "several hosts can share a replacement" {
  h1 = Decommission { ..replaced("h1", 250), day: -5 }
  h2 = Decommission { ..replaced("h2", 250), day: 200 }
  projection = year(web_swap([h1, h2], rack_day: 107))
  expect removal_days(projection) == [107, 107]
  expect has_capacity(projection.pools[0], _ => 1000)
}

// Search moves off h, which is all of the pool old. Its replacement comes to new on day 50.
fn moving_out(due: Day, progress: Progress = :on_time) -> Plan {
  migration = Migration { to: "new", due, progress, off_hosts: ["h"] }
  Plan {
    pools: [pool("old", 100, 300), pool("new", 0, 200)],
    arrivals: [Arrival { name: "rack", pool: "new", day: 50, capacity: cpu(400) }],
    workloads: [workload("search", "old", 100, [migration])],
    decommissions: [Decommission { ..decommission("h", "old", 40, 300), replacement: "rack" }],
  }
}

test "a replacement can be in another pool" {
  projection = year(moving_out(30))
  expect removal_days(projection) == [50]
  expect has_capacity(projection.pools[0], day => if day < 50 { 300 } else { 0 })
  expect has_capacity(projection.pools[1], day => if day < 50 { 200 } else { 600 })
  expect projection.soonest_first().is_empty()
}

test "a host whose replacement has arrived still waits for the migrations off it" {
  projection = year(each(moving_out(70), moving_out(30, :late_until(70))))
  expect removal_days(projection) == [70]
  expect has_capacity(projection.pools[0], day => if day < 70 { 300 } else { 0 })
  expect has_capacity(projection.pools[1], day => if day < 50 { 200 } else { 600 })
  expect projection.soonest_first().is_empty()
}

test "a stalled migration keeps its host, even once it's replaced" {
  projection = year(moving_out(30, :stalled))
  expect removal_days(projection) == [none]
  expect has_capacity(projection.pools[0], _ => 300)
}

test "purchases go by the same removal days" {
  expect figures(purchases(web_swap([h], rack_day: 107))).is_empty()
  expect figures(purchases(web_swap([unreplaced_h], rack_day: 107))) == [(0, 30, 8, 100)]
  expect figures(purchases(web_swap([h], rack_size: 300, rack_day: 107))) == [(0, 30, 2, 107)]

  plan = each(
    web_swap([h], rack_day: 107),
    web_swap([unreplaced_h], rack_day: 107),
    web_swap([h], rack_size: 300, rack_day: 107),
  )
  expect purchases(plan).gaps.is_empty()
  expect purchases(plan).projection.removals == year(plan).removals
}

// H's replacement is smaller, and comes on day 50. Search is due to move off h on day 40.
fn waiting_for_search(progress: Progress) -> Purchases {
  var plan = web_swap([h], rack_size: 300, rack_day: 50)
  migration = Migration { to: "b", due: 40, off_hosts: ["h"], progress }
  plan.pools.push(pool("b", 0, 100))
  plan.workloads.push(workload("search", "web", 10, [migration]))
  purchases(plan)
}

test "nothing is bought for a smaller replacement until its host can leave" {
  late = waiting_for_search(:late_until(140))
  expect removal_days(late.projection) == [140]
  expect figures(late) == [(90, 120, 2, 140)] and late.gaps.is_empty()

  stalled = waiting_for_search(:stalled)
  expect removal_days(stalled.projection) == [none] and stalled.orders.is_empty()
}

test "a replacement that isn't one of the plan's arrivals is refused" {
  name: Text = each("nothing", "Rack", "", "web", "h")
  plan = web_swap([replaced("h", 500, name)])
  expect year(plan) fails :unknown_replacement("h", name)
  expect purchases(plan) fails :unknown_replacement("h", name)
  expect year(Plan { ..web_swap([h]), arrivals: [] }) fails :unknown_replacement("h", "rack")
}

test "an order can only be a replacement once it's in the plan" {
  order = purchases(web_swap([unreplaced_h], rack_day: 107)).arrivals[0]
  plan = web_swap([replaced("h", 500, order.name)], rack_day: 107)
  expect purchases(plan) fails :unknown_replacement("h", order.name)
  expect removal_days(year(Plan { ..plan, arrivals: plan.arrivals + [order] })) == [30]
}

// Adding the rack and taking the host away doesn't always give just the same float back.
test "a swap for as much capacity never makes a full pool short, whatever its size" (
  size: u32,
  share: u8,
) {
  full = F64(size) / 7 * each(1e-6, 1.0, 1e6, 1e100)
  part = full * F64(share) / 256
  plan = Plan {
    pools: [pool("web", full, full)],
    arrivals: [Arrival { name: "rack", pool: "web", day: 2, capacity: cpu(part) }],
    decommissions: [Decommission { ..decommission("h", "web", 1, part), replacement: "rack" }],
  }

  bought = plan_purchases(plan, 3, [Offer { ..web_offer(), lead_time: 0 }], flat)
  expect bought.orders.is_empty() and bought.gaps.is_empty()
}
