// Says what to buy for each pool, and when to order it.

part of headroom

pub data Purchases {
  // By order day, and then by the plan's order of pools.
  orders: List<Order>,
  // This counts the orders.
  projection: Projection,
  // By the plan's order of pools, and then by day.
  gaps: List<Gap>,
  // One for each order, ready to add to the end of the plan's own.
  arrivals: List<Arrival>,
}

// Takes what `project` does, and asks the lookups just as it does. Whatever `project` refuses
// without the orders is refused in the same way, before any offer is looked at.
pub fn plan_purchases<E>(
  plan: Plan,
  last_day: Size,
  offers: [Offer],
  forecast: readonly fn(Pool, Day) -> Forecast fails E,
  workload_forecast: readonly fn(Workload, Day) -> Forecast? fails E = no_forecast,
) -> Purchases fails Problem | BadOffer | E {
  plan.check()

  answers = answers_for(plan.workloads, last_day, workload_forecast)
  forecasts = checked_forecasts(plan, answers, last_day, forecast)
  offers_by_pool = check_offers(offers, plan.pools)
  orders = plan.orders(answers, forecasts, offers_by_pool)
  arrivals = plan.arrivals_for(orders, offers_by_pool)
  supplied = Plan { ..plan, arrivals: plan.arrivals + arrivals }
  projection = project_again(supplied, answers, forecasts)
  gaps = plan.gaps(projection, offers_by_pool)
  Purchases { orders, projection, gaps, arrivals }
}

// Returns each pool's forecasts, so that the planning tool needn't be asked again. A pool is
// projected before the next is asked about, so that the first refusal is the one `project` gives.
fn checked_forecasts<E>(
  plan: Plan,
  answers: Answers,
  last_day: Size,
  forecast: readonly fn(Pool, Day) -> Forecast fails E,
) -> List<List<Forecast>> fails Problem | E {
  removals = plan.removals()
  changes = plan.changes(removals)
  var forecasts = List<List<Forecast>>()
  for pool in plan.pools {
    own = forecasts_for(pool, last_day, forecast)
    _ = project_pool(plan, removals, changes.schedule_for(pool, answers, own.size), own)
    forecasts.push(own)
  }

  forecasts
}

fn Plan.orders(
  self,
  answers: Answers,
  forecasts: [List<Forecast>],
  offers: Map<Text, Offer>,
) -> List<Order> {
  changes = @changes(@removals())
  var orders = List<Order>()
  for at, pool in @pools {
    offer = offers.get(pool.name) else continue
    schedule = changes.schedule_for(pool, answers, forecasts[at].size)
    orders.append(schedule.orders(offer, forecasts[at]))
  }

  orders.sort_by(order => order.order_day)
  orders
}

fn Plan.arrivals_for(self, orders: [Order], offers: Map<Text, Offer>) -> List<Arrival> {
  var names = @names(), arrivals = List<Arrival>()
  for order in orders {
    offer = offers.get(order.pool) else panic("only a pool with an offer has orders")
    name = unused_name("order for {order.pool} on day {order.order_day}", names)
    names.add(name)
    arrivals.push(Arrival {
      name,
      pool: order.pool,
      day: order.arrival_day,
      capacity: offer.capacity_of(order.hosts),
    })
  }

  arrivals
}

fn Plan.names(self) -> Set<Text> {
  var names = Set.of(@pools.map(pool => pool.name))
  names.extend(@arrivals.map(arrival => arrival.name))
  names.extend(@workloads.map(workload => workload.name))
  names.extend(@decommissions.map(decommission => decommission.host))
  names
}

fn unused_name(wanted: Str, taken: Set<Text>) -> Text {
  var name: Text = wanted, number = 1
  while taken.has(name) {
    number += 1
    name = "{wanted} ({number})"
  }

  name
}

// Projects a plan from the answers and the forecasts that the planning tool has already given.
fn project_again(plan: Plan, answers: Answers, forecasts: [List<Forecast>]) -> Projection
    fails Problem {
  removals = plan.removals()
  changes = plan.changes(removals)
  var pools = List<Outlook>()
  for at, pool in plan.pools {
    schedule = changes.schedule_for(pool, answers, forecasts[at].size)
    pools.push(project_pool(plan, removals, schedule, forecasts[at]))
  }

  Projection { pools, removals }
}
