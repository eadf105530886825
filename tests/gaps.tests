import headroom { Forecast, Gap, Offer, Plan, Progress, Purchases, Resources, plan_purchases }
import ./helpers { cpu, pool }
import ./purchase_plans {
  flat_purchases, memory_purchases, search_purchases, web_offer, web_purchases,
}

fn runs(purchases: Purchases) -> List<Text> {
  purchases.gaps.map(gap => "{gap.pool} {gap.first_day} to {gap.last_day}, {gap.reason}")
}

test "there are no gaps where the orders keep up" {
  expect web_purchases([Offer { ..web_offer(), pack: each(1, 10) }]).gaps.is_empty()
  expect memory_purchases(10).gaps.is_empty()
  expect search_purchases(each(Progress.on_time, Progress.late_until(220), Progress.stalled)).gaps
    .is_empty()
  expect flat_purchases(pool("a", 5, 0, margin: 10), 8).gaps.is_empty()
  expect flat_purchases(pool("a", 0.8, 0.1), 0.1).gaps.is_empty()
}

test "a pool with no offer has a gap wherever it's short" {
  purchases = web_purchases([])
  expect purchases.orders.is_empty() and purchases.arrivals.is_empty()
  expect purchases.gaps == [Gap { pool: "web", first_day: 51, last_day: 365, reason: :no_offer }]
}

test "it's too soon until the first order could have arrived" {
  expect runs(web_purchases([Offer { ..web_offer(), lead_time: 60 }])) == ["web 51 to 59, too soon"]
  expect runs(web_purchases([Offer { ..web_offer(), first_order_day: 30 }]))
    == ["web 51 to 59, too soon"]
  expect runs(web_purchases([Offer { ..web_offer(), first_order_day: each(336, Int.max_value()) }]))
    == ["web 51 to 365, too soon"]
}

test "it's the wrong host if a short resource isn't helped" {
  expect runs(memory_purchases(0)) == ["web 101 to 365, wrong host"]
  expect runs(memory_purchases(10, :fraction(Resources { cpu: 0.2, memory: 1 })))
    == ["web 0 to 29, too soon", "web 30 to 365, wrong host"]
}

test "there's no room once not even a whole pack fits" {
  expect runs(web_purchases([Offer { ..web_offer(), pack: 10, room: 15 }]))
    == ["web 251 to 365, no room"]
  expect runs(web_purchases([Offer { ..web_offer(), room: 6 }])) == ["web 171 to 365, no room"]
}

test "a gap ends when the shortage does, or its reason changes, and never spans two pools" {
  // From day 1, CPU is short except on day 5. So is memory on day 3, and a's host has none.
  plan = Plan { pools: [pool("b", 0, 0), pool("a", 0, 0)] }
  offer = Offer { pool: "a", host: cpu(1), lead_time: 2, room: 0 }
  purchases = plan_purchases(plan, 6, [offer], (_, day) => Forecast {
    model: "spiky",
    demand: Resources { cpu: if day == 5 { 0 } else { 1 }, memory: if day == 3 { 1 } else { 0 } },
  })

  expect runs(purchases) == [
    "b 1 to 4, no offer",
    "b 6 to 6, no offer",
    "a 1 to 1, too soon",
    "a 2 to 2, no room",
    "a 3 to 3, wrong host",
    "a 4 to 4, no room",
    "a 6 to 6, no room",
  ]
}
