// What the rest of a purchase has to say, as terms for the claims.

part of headroom

// Today's forecast is the pool's current use, and a later day's is what the planning tool answered.
spec fn lists_forecasts(forecasts: [Forecast], pool: Pool, last_day: Int) -> Bool {
  forecasts.size == last_day + 1
    and forecasts.size > 0
    and identical(forecasts[0], Forecast { model: "", demand: pool.used })
    and every day in 1..last_day + 1 {
      any ask_pool(asked, when) returned answer {
        identical(asked, pool) and when == day and identical(answer, forecasts[day])
      }
    }
}

spec fn is_from_tool(answers: Answers, forecasts: [List<Forecast>]) -> Bool {
  (any answers_for returned given { identical(given, answers) })
    and any Timetable.checked_forecasts returned given { identical(given, forecasts) }
}

spec fn are_real_forecasts(forecasts: [List<Forecast>], pools: [Pool]) -> Bool {
  forecasts.size == pools.size and every own in forecasts {
    every forecast in own { is_real_amount(forecast.demand) }
  }
}

spec fn pool_adds_up(plan: Plan, answers: Answers, pool: Pool, forecasts: [Forecast]) -> Bool {
  every day, forecast in forecasts { adds_up(plan, answers, pool, day, forecast.demand) }
}

spec fn all_add_up(plan: Plan, answers: Answers, forecasts: [List<Forecast>]) -> Bool {
  forecasts.size == plan.pools.size
    and every at, pool in plan.pools { pool_adds_up(plan, answers, pool, forecasts[at]) }
}

// What's claimed of each pool in a plain projection.
spec fn is_outlook_of(
  outlook: Outlook,
  plan: Plan,
  answers: Answers,
  pool: Pool,
  forecasts: [Forecast],
) -> Bool {
  outlook.pool == pool.name
    and outlook.days.size == forecasts.size
    and reports_earliest_day(outlook)
    and reports_shortfalls(outlook)
    and follows_capacity(plan, answers, pool, outlook.days)
    and follows_use(plan, answers, pool, forecasts, outlook.days)
    and if outlook.exhaustion is some(exhaustion) {
      day = exhaustion.day
      0 <= day < forecasts.size
        and names_causes(plan, answers, pool, exhaustion, forecasts[day])
        and (day == 0
          or names_risers(
            plan,
            answers,
            pool,
            exhaustion,
            forecasts[day - 1].demand,
            forecasts[day].demand,
          ))
    } else {
      true
    }
}

spec fn is_projection_of(
  projection: Projection,
  plan: Plan,
  answers: Answers,
  forecasts: [List<Forecast>],
) -> Bool {
  reports_removals(plan, projection.removals)
    and projection.pools.size == plan.pools.size
    and forecasts.size == plan.pools.size
    and every at, outlook in projection.pools {
      is_outlook_of(outlook, plan, answers, plan.pools[at], forecasts[at])
    }
}

spec fn adds_arrivals(supplied: Plan, plan: Plan, arrivals: [Arrival]) -> Bool {
  identical(supplied.arrivals, plan.arrivals + arrivals)
    and identical(supplied.pools, plan.pools)
    and identical(supplied.workloads, plan.workloads)
    and identical(supplied.decommissions, plan.decommissions)
}

spec fn orders_of(orders: [Order], pool: Str) -> [Order] {
  orders.filter(order => order.pool == pool)
}

// Each pool with an offer has the right orders, and there are no others.
spec fn lists_orders(
  orders: [Order],
  plan: Plan,
  answers: Answers,
  forecasts: [List<Forecast>],
  offers: Map<Text, Offer>,
) -> Bool {
  forecasts.size == plan.pools.size
    and (every order in orders { offers.has(order.pool) })
    and every at, pool in plan.pools {
      has_right_orders(orders, plan, answers, pool, forecasts[at], offers)
    }
}

spec fn has_right_orders(
  orders: [Order],
  plan: Plan,
  answers: Answers,
  pool: Pool,
  forecasts: [Forecast],
  offers: Map<Text, Offer>,
) -> Bool {
  offer = offers.get(pool.name) else return true
  Buyer { plan, answers, pool, offer, forecasts }.buys_right(orders_of(orders, pool.name))
}

spec fn has_name(plan: Plan, name: Str) -> Bool {
  has_pool(plan.pools, name)
    or has_arrival(plan.arrivals, name)
    or (any workload in plan.workloads { workload.name == name })
    or any host in plan.decommissions { host.host == name }
}

spec fn is_arrival_of(arrival: Arrival, order: Order, offer: Offer) -> Bool {
  arrival.pool == order.pool
    and arrival.day == order.arrival_day
    and identical(arrival.capacity, offer.host * F64(order.hosts))
}

spec fn lists_arrivals(
  arrivals: [Arrival],
  orders: [Order],
  plan: Plan,
  offers: Map<Text, Offer>,
) -> Bool {
  arrivals.size == orders.size and every at, arrival in arrivals {
    offers.get(orders[at].pool) is some(offer)
      and is_arrival_of(arrival, orders[at], offer)
      and not has_name(plan, arrival.name)
      and every earlier in 0..at { arrivals[earlier].name != arrival.name }
  }
}

// Why a pool is short on a day, or none if it isn't.
spec fn reason_on(pool: Pool, days: [Level], offer: Offer?, day: Int) -> GapReason? {
  level = try days.get(day)
  if not exceeds_limit(level) { return none }
  terms = offer else return :no_offer
  if day < terms.first_order_day + terms.lead_time { return :too_soon }
  is_wrong_host = any resource: Resource {
    amount_of(level.used, resource) > amount_of(level.limit, resource)
      and not is_helped(terms, pool, resource)
  }

  if is_wrong_host { :wrong_host } else { :no_room }
}

// Each gap is a longest run of days with one reason. They're in order, and every short day is in
// one.
spec fn are_gaps_of(gaps: [Gap], pool: Pool, days: [Level], offer: Offer?) -> Bool {
  (every at, gap in gaps {
    gap.pool == pool.name
      and gap.first_day <= gap.last_day
      and (every day in gap.first_day..gap.last_day + 1 {
        reason_on(pool, days, offer, day) == gap.reason
      })
      and reason_on(pool, days, offer, gap.first_day - 1) != gap.reason
      and reason_on(pool, days, offer, gap.last_day + 1) != gap.reason
      and (at == 0 or gaps[at - 1].last_day < gap.first_day)
  })
    and every day, level in days {
      exceeds_limit(level) == any gap in gaps { gap.first_day <= day <= gap.last_day }
    }
}

spec fn gaps_of(gaps: [Gap], pool: Str) -> [Gap] { gaps.filter(gap => gap.pool == pool) }

spec fn lists_gaps(
  gaps: [Gap],
  pools: [Pool],
  outlooks: [Outlook],
  offers: Map<Text, Offer>,
) -> Bool {
  outlooks.size == pools.size
    and (every gap in gaps { has_pool(pools, gap.pool) })
    and every at, pool in pools {
      are_gaps_of(gaps_of(gaps, pool.name), pool, outlooks[at].days, offers.get(pool.name))
    }
}
