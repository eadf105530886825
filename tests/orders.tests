import headroom { Arrival, Headroom, Offer, Plan, Pool, Purchases, Resources, project }
import ./helpers { arrival, cpu, decommission, pool, web_forecast, web_plan, workload }
import ./purchase_plans {
  figures, flat_purchases, memory_purchases, search_purchases, web_offer, web_purchases,
}

test "each order covers its period, with the headroom's share of the new hosts" {
  purchases = web_purchases([web_offer()])
  expect figures(purchases)
    == [(0, 30, 4, 51), (90, 120, 4, 131), (180, 210, 5, 211), (270, 300, 3, 311)]
  expect purchases.orders.all(order => order.pool == "web" and order.needed_for == [:cpu])
  last = purchases.projection.pools[0].days[365]
  expect last.used == cpu(1430) and last.limit == cpu(1440)
}

test "with the arrivals added, the plan projects the same and needs nothing more" {
  purchases = web_purchases([web_offer()])
  expect purchases.arrivals[1]
    == Arrival { name: "order for web on day 90", pool: "web", day: 120, capacity: cpu(200) }
  supplied = Plan { ..web_plan(), arrivals: purchases.arrivals }
  expect project(supplied, 365, web_forecast) == purchases.projection
  expect web_purchases([web_offer()], supplied).orders.is_empty()
}

test "hosts come in whole packs, while there's room" {
  expect figures(web_purchases([Offer { ..web_offer(), pack: 10 }]))
    == [(0, 30, 10, 51), (180, 210, 10, 251)]
  expect figures(web_purchases([Offer { ..web_offer(), pack: 10, room: 15 }])) == [(0, 30, 10, 51)]
  expect figures(web_purchases([Offer { ..web_offer(), room: 6 }]))
    == [(0, 30, 4, 51), (90, 120, 2, 131)]
}

test "a late first arrival leaves the shortage before it" {
  slow = web_purchases([Offer { ..web_offer(), lead_time: 60 }])
  expect figures(slow)
    == [(0, 60, 5, 60), (90, 150, 5, 151), (180, 240, 4, 251), (270, 330, 2, 331)]
  exhaustion = slow.projection.pools[0].exhaustion else panic("nothing arrives until day 60")
  expect exhaustion.day == 51
  expect exhaustion.shortfalls.map(it => (it.used, it.limit, it.cause))
    == [(802.0, 800.0, :growth("linear"))]

  delayed = web_purchases([Offer { ..web_offer(), first_order_day: 30 }])
  expect figures(delayed)
    == [(30, 60, 5, 60), (120, 150, 5, 151), (210, 240, 4, 251), (300, 330, 2, 331)]
  expect delayed.projection == slow.projection
}

test "an order covers every resource that its host helps" {
  purchases = memory_purchases(10)
  expect figures(purchases)
    == [(0, 30, 4, 51), (90, 120, 10, 131), (180, 210, 11, 213), (270, 300, 9, 301)]
  expect purchases.orders.map(order => order.needed_for) == [[:cpu], [:cpu], [:memory], [:memory]]
}

test "nothing is bought for a resource that the host lacks, or that's all headroom" {
  for_cpu = web_purchases([web_offer()]).orders
  expect memory_purchases(0).orders == for_cpu
  expect memory_purchases(10, :fraction(Resources { cpu: 0.2, memory: 1 })).orders == for_cpu
}

fn pools_of(purchases: Purchases) -> List<Text> { purchases.orders.map(order => order.pool) }

test "orders follow a growing workload, however late it moves" {
  on_time = search_purchases(:on_time)
  expect figures(on_time) == [(0, 30, 3, 100), (90, 120, 1, 191), (180, 210, 1, 291)]
  expect pools_of(on_time) == ["new", "new", "new"]
  late = search_purchases(:late_until(220))
  expect figures(late) == [(90, 120, 1, 191), (180, 210, 5, 220)]
  expect pools_of(late) == ["old", "new"]
  stalled = search_purchases(:stalled)
  expect figures(stalled) == [(90, 120, 1, 191), (180, 210, 1, 291)]
  expect pools_of(stalled) == ["old", "old"]
}

test "an empty pool has to buy its fixed headroom too" {
  purchases = flat_purchases(pool("a", 5, 0, margin: 10), 8)
  expect figures(purchases) == [(0, 0, 2, 0)]
  expect purchases.projection.pools[0].days[0].limit == cpu(6)
}

test "a float's error doesn't buy a host" {
  purchases = flat_purchases(pool("a", 0.8, 0.1), 0.1)
  expect figures(purchases) == [(0, 0, 7, 0)]
  expect purchases.projection.pools[0].days[0].limit == cpu(0.8)
}

test "orders on one day go by the plan's order of pools, and not the offers'" {
  plan = Plan { pools: ["z", "a", "m"].map(name => Pool { ..web_plan().pools[0], name }) }
  offers = ["a", "m", "z"].map(name => Offer { ..web_offer(), pool: name, pack: 10 })
  expect web_purchases(offers, plan).orders.map(order => "{order.order_day} {order.pool}")
    == ["0 z", "0 a", "0 m", "180 z", "180 a", "180 m"]
}

test "an arrival's name clashes with nothing in the plan" {
  name = "order for web on day 0"
  plan = Plan {
    pools: web_plan().pools + [pool("{name} (2)", 700, 2000)],
    arrivals: [Arrival { ..arrival("web", 1, 0), name }],
    workloads: [workload("{name} (3)", "web", 0, [])],
    decommissions: [decommission("{name} (4)", "web", 1, 0)],
  }

  expect web_purchases([web_offer()], plan).arrivals[0].name == "{name} (5)"
}

test "an order can arrive on the last day, and no later" {
  expect figures(web_purchases([Offer { ..web_offer(), lead_time: 365 }])) == [(0, 365, 16, 365)]
  far = each(366, Int.max_value())
  expect web_purchases([Offer { ..web_offer(), lead_time: far }]).orders.is_empty()
  expect web_purchases([Offer { ..web_offer(), first_order_day: far }]).orders.is_empty()
}

test "the room, the pack and the days between orders can be as large as any number" {
  most = Int.max_value()
  once = Offer { ..web_offer(), days_between_orders: most, room: most }
  expect figures(web_purchases([once])) == [(0, 30, 16, 51)]
  expect figures(web_purchases([Offer { ..once, pack: most }])) == [(0, 30, most, 51)]
  expect figures(flat_purchases(pool("a", 1e12, 0), 1, room: most))
    == [(0, 0, 1_000_000_000_000, 0)]
}

test "a total that overflows is refused, but only if it has to be bought" {
  headroom = each(Headroom.percent(0), Headroom.percent(20), Headroom.fixed(cpu(1)))
  needy = Pool { ..pool("a", 1e308, 0), headroom }
  expect figures(flat_purchases(needy, 1.5e308)) == [(0, 0, 1, 0)]
  expect flat_purchases(needy, 0.95e308) fails :overflow("a", 0)
}
