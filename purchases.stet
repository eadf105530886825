// Says what to buy for each pool, and when to order it.

part of headroom

pub data Purchases {
  // By order day, and then by the plan's order of pools.
  orders: List<Order>,
  // This counts the orders.
  projection: Projection,
  // By the plan's order of pools, and then by day.
  gaps: List<Gap>,
  // One for each order, ready to add to the end of the plan's own.
  arrivals: List<Arrival>,
}

// Takes what `project` does, and asks the lookups just as it does. Whatever `project` refuses
// without the orders is refused in the same way, before any offer is looked at.
pub fn plan_purchases<E>(
  plan: Plan,
  last_day: Size,
  offers: [Offer],
  forecast: readonly fn(Pool, Day) -> Forecast fails E,
  workload_forecast: readonly fn(Workload, Day) -> Forecast? fails E = no_forecast,
) -> Purchases fails Problem | BadOffer | E {
  // The claims go by one set of answers and forecasts, which are the planning tool's.
  claim answers_for.calls.size <= 1 and Timetable.checked_forecasts.calls.size <= 1
  claim if succeeds {
    (any answers_for returned answers {
      every workload in plan.workloads { keeps_answers(answers, workload, last_day) }
    })
      and any Timetable.checked_forecasts returned forecasts {
        forecasts.size == plan.pools.size
          and every at, pool in plan.pools { lists_forecasts(forecasts[at], pool, last_day) }
      }
  }

  claim if succeeds {
    any project_again(supplied, answers, forecasts) returned _ {
      is_from_tool(answers, forecasts)
        and adds_arrivals(supplied, plan, result.arrivals)
        and is_projection_of(result.projection, supplied, answers, forecasts)
    }
  }

  // The orders don't move any host's removal.
  claim if succeeds { reports_removals(plan, result.projection.removals) }

  claim if succeeds {
    any check_offers returned by_pool {
      lists_offers(by_pool, offers)
        and lists_arrivals(result.arrivals, result.orders, plan, by_pool)
        and lists_gaps(result.gaps, plan.pools, result.projection.pools, by_pool)
        and any Timetable.orders(ordered, forecasts) returned _ {
          is_from_tool(ordered.answers, forecasts)
            and lists_orders(result.orders, plan, ordered.answers, forecasts, by_pool)
        }
    }
  }

  claim if succeeds {
    every at in 1..result.orders.size {
      result.orders[at - 1].order_day <= result.orders[at].order_day
    }
  }

  // The plan has to add up without the orders.
  claim if succeeds {
    is_sensible(plan)
      and are_sensible_offers(offers, plan.pools)
      and any Timetable.checked_forecasts(checked) returned forecasts {
        is_from_tool(checked.answers, forecasts) and all_add_up(plan, checked.answers, forecasts)
      }
  }

  claim if fails and is_sensible(plan) and are_sensible_offers(offers, plan.pools) {
    (any workload in plan.workloads { has_bad_answer(workload, last_day) })
      or (any answers_for returned answers {
        any pool in plan.pools { has_bad_day(plan, answers, pool, last_day) }
      })
      or any project_again(supplied, answers, forecasts) failed _ {
        not all_add_up(supplied, answers, forecasts)
      }
  }

  plan.check()

  answers = answers_for(plan.workloads, last_day, workload_forecast)
  timetable = Timetable(plan, answers)
  forecasts = timetable.checked_forecasts(last_day, forecast)
  offers_by_pool = check_offers(offers, plan.pools)
  orders = timetable.orders(forecasts, offers_by_pool)

  // A large plan shouldn't have two timetables in memory.
  _ = take timetable

  arrivals = plan.arrivals_for(orders, offers_by_pool)
  supplied = Plan { ..plan, arrivals: plan.arrivals + arrivals }
  proof same_hosts_are_due(plan, arrivals)
  projection = project_again(supplied, answers, forecasts)
  gaps = plan.gaps(projection, offers_by_pool)
  Purchases { orders, projection, gaps, arrivals }
}

// Returns each pool's forecasts, so that the planning tool needn't be asked again. A pool is
// projected before the next is asked about, so that the first refusal is the one `project` gives.
fn Timetable.checked_forecasts<E>(
  self,
  last_day: Size,
  forecast: readonly fn(Pool, Day) -> Forecast fails E,
) -> List<List<Forecast>> fails Problem | E {
  proved require are_sensible_pools(@plan.pools)
  claim if succeeds {
    are_real_forecasts(result, @plan.pools) and all_add_up(@plan, @answers, result)
  }

  claim if succeeds {
    every at, pool in @plan.pools { lists_forecasts(result[at], pool, last_day) }
  }

  claim if fails {
    any pool in @plan.pools { has_bad_day(@plan, @answers, pool, last_day) }
  }

  var forecasts = List<List<Forecast>>()
  for at, pool in @plan.pools {
    invariant are_real_forecasts(forecasts, @plan.pools[..at])
    invariant every earlier, own in forecasts {
      lists_forecasts(own, @plan.pools[earlier], last_day)
        and pool_adds_up(@plan, @answers, @plan.pools[earlier], own)
    }

    own = forecasts_for(pool, last_day, forecast)
    _ = @schedule_for(pool, own).outlook()
    forecasts.push(own)
  }

  forecasts
}

fn Timetable.orders(self, forecasts: [List<Forecast>], offers: Map<Text, Offer>) -> List<Order> {
  proved require are_sensible_pools(@plan.pools),
    are_sensible_terms(offers),
    forecasts.size == @plan.pools.size
  claim lists_orders(result, @plan, @answers, forecasts, offers)
  claim every at in 1..result.size { result[at - 1].order_day <= result[at].order_day }

  var orders = List<Order>()
  for at, pool in @plan.pools {
    invariant every order in orders {
      offers.has(order.pool) and has_pool(@plan.pools[..at], order.pool)
    }

    invariant every earlier in 0..at {
      has_right_orders(orders, @plan, @answers, @plan.pools[earlier], forecasts[earlier], offers)
    }

    offer = offers.get(pool.name) else continue
    orders.append(@schedule_for(pool, forecasts[at]).orders(offer))
  }

  spec unsorted = orders
  orders.sort_by(order => order.order_day)
  prove every pool in @plan.pools {
    if offers.has(pool.name) {
      identical(orders_of(orders, pool.name), orders_of(unsorted, pool.name))
    }
  } by {
    sorting_keeps_orders(orders, unsorted, pool.name)
  }

  orders
}

fn Plan.arrivals_for(self, orders: [Order], offers: Map<Text, Offer>) -> List<Arrival> {
  claim lists_arrivals(result, orders, self, offers)

  var names = @names(), arrivals = List<Arrival>()
  for order in orders {
    invariant every name: Text {
      if has_name(self, name) { names.has(name) }
    }

    invariant every arrival in arrivals { names.has(arrival.name) }

    offer = offers.get(order.pool) else panic("only a pool with an offer has orders")
    name = unused_name("order for {order.pool} on day {order.order_day}", names)
    names.add(name)
    arrivals.push(Arrival {
      name,
      pool: order.pool,
      day: order.arrival_day,
      capacity: offer.capacity_of(order.hosts),
    })
  }

  arrivals
}

fn Plan.names(self) -> Set<Text> {
  claim every name: Text {
    if has_name(self, name) { result.has(name) }
  }

  var names = Set.of(@pools.map(pool => pool.name))
  names.extend(@arrivals.map(arrival => arrival.name))
  names.extend(@workloads.map(workload => workload.name))
  names.extend(@decommissions.map(decommission => decommission.host))
  names
}

fn unused_name(wanted: Str, taken: Set<Text>) -> Text {
  claim not taken.has(result)

  var name: Text = wanted, number = 1
  while taken.has(name) {
    number += 1
    name = "{wanted} ({number})"
  }

  name
}

// Projects a plan from the answers and the forecasts that the planning tool has already given.
fn project_again(plan: Plan, answers: Answers, forecasts: [List<Forecast>]) -> Projection
    fails Problem {
  proved require are_real_forecasts(forecasts, plan.pools), have_unique_arrival_names(plan.arrivals)
  claim succeeds == all_add_up(plan, answers, forecasts)
  claim if succeeds { is_projection_of(result, plan, answers, forecasts) }

  timetable = Timetable(plan, answers)
  var pools = List<Outlook>()
  for at, pool in plan.pools {
    invariant pools.size == at
    invariant every earlier, outlook in pools {
      is_outlook_of(outlook, plan, answers, plan.pools[earlier], forecasts[earlier])
        and pool_adds_up(plan, answers, plan.pools[earlier], forecasts[earlier])
    }

    pools.push(timetable.schedule_for(pool, forecasts[at]).outlook())
  }

  Projection { pools, removals: take timetable.removals }
}
