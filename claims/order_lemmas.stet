// The search for an order goes by a day's totals, and the rule by the whole plan. These show that
// the two agree.

part of headroom

spec fn are_totals(totals: Totals, buyer: Buyer, day: Int, supply: Supply) -> Bool {
  Buyer { plan, answers, pool, forecasts, .. } = buyer
  0 <= day < forecasts.size
    and identical(
      totals.load.rounded(),
      planned_use(plan, answers, pool, day, forecasts[day].demand),
    )
    and identical(totals.arrived, supply.capacity)
    and identical(totals.removed, removed_capacity(plan, plan.decommissions, pool.name, day))
    and identical(totals.peak_load, peak_load(plan.workloads, answers, pool.name, day))
    and totals.change_count == change_count(plan, pool.name) + supply.orders
}

// The same as `Buyer.needs`, but of a day's totals with an order for so many more hosts.
spec fn Totals.need(self, offer: Offer, pool: Pool, hosts: Int, resource: Resource) -> Bool {
  count = if hosts > 0 { @change_count + 1 } else { @change_count }
  if not (fits_int(hosts) and fits_int(count)) { return false }
  used = @load.rounded()
  supplied = pool.capacity + if hosts > 0 { @arrived + offer.host * F64(hosts) } else { @arrived }
  allowance = allowance_in(supplied, count) + allowance_in(@peak_load, count)
  is_helped(offer, pool, resource)
    and amount_of(used, resource)
      > amount_of(limit_for(pool, supplied - @removed, used, allowance), resource)
}

spec fn Totals.need_any(self, offer: Offer, pool: Pool, hosts: Int) -> Bool {
  @need(offer, pool, hosts, :cpu)
    or @need(offer, pool, hosts, :memory)
    or @need(offer, pool, hosts, :disk)
    or @need(offer, pool, hosts, :network)
}

proof fn same_need(totals: Totals, buyer: Buyer, day: Int, supply: Supply, hosts: Int) {
  require are_totals(totals, buyer, day, supply), 0 <= hosts <= Int.max_value()
  claim every resource: Resource {
    totals.need(buyer.offer, buyer.pool, hosts, resource)
      == buyer.needs(resource, day, supply.plus(buyer.offer, hosts))
  }

  claim totals.need_any(buyer.offer, buyer.pool, hosts)
    == buyer.needs_any(day, supply.plus(buyer.offer, hosts))
}

spec fn are_period_totals(period: [Totals], buyer: Buyer, start: Int, orders: [Order]) -> Bool {
  every at, totals in period {
    are_totals(totals, buyer, start + at, buyer.supply(orders, start + at))
  }
}

proof fn same_needs(period: [Totals], buyer: Buyer, start: Int, orders: [Order], hosts: Int) {
  require are_period_totals(period, buyer, start, orders), 0 <= hosts <= Int.max_value()
  claim every day in start..start + period.size {
    period[day - start].need_any(buyer.offer, buyer.pool, hosts)
      == buyer.needs_any(day, buyer.supply(orders, day).plus(buyer.offer, hosts))
  } by {
    same_need(period[day - start], buyer, day, buyer.supply(orders, day), hosts)
  }
}

proof fn all_have_arrived(buyer: Buyer, orders: [Order], day: Int) {
  require every order in orders { order.arrival_day <= day and order.hosts > 0 }
  claim buyer.supply(orders, day).hosts == orders.sum(order => order.hosts)

  if orders.size > 0 { all_have_arrived(buyer, orders[..orders.size - 1], day) }
}

proof fn one_more_order(buyer: Buyer, orders: [Order], order: Order) {
  require buyer.justifies(orders), buyer.keeps_terms(order), buyer.reports_need(order, orders)
  require buyer.has_no_spare_pack(order, orders)
  require every earlier in orders { earlier.order_day < order.order_day }
  claim buyer.justifies(orders + [order])
}

// What an order has to be, in terms of its period's totals.
spec fn fits_period(
  order: Order,
  offer: Offer,
  pool: Pool,
  start: Int,
  period: [Totals],
  room: Int,
) -> Bool {
  first = order.first_needed - start
  order.pool == pool.name
    and order.arrival_day == start
    and order.order_day == start - offer.lead_time
    and offer.pack <= order.hosts <= room
    and is_multiple(order.hosts, offer.pack)
    and 0 <= first < period.size
    and period[first].need_any(offer, pool, 0)
    and (every at in 0..first { not period[at].need_any(offer, pool, 0) })
    and (every resource: Resource {
      order.needed_for.has(resource) == period[first].need(offer, pool, 0, resource)
    })
    and (any totals in period { totals.need_any(offer, pool, order.hosts - offer.pack) })
    and (order.hosts + offer.pack > room
      or every totals in period { not totals.need_any(offer, pool, order.hosts) })
}

proof fn order_is_right(
  buyer: Buyer,
  orders: [Order],
  order: Order,
  start: Int,
  period: [Totals],
  room: Int,
) {
  spec offer = buyer.offer

  require is_sensible_offer(offer), are_period_totals(period, buyer, start, orders)
  require fits_period(order, offer, buyer.pool, start, period, room)
  require start + period.size == buyer.period_end(order)
  require start >= offer.first_order_day + offer.lead_time
  require is_multiple(start - offer.lead_time - offer.first_order_day, offer.days_between_orders)
  require room == offer.room - orders.sum(earlier => earlier.hosts)
  require every earlier in orders { earlier.arrival_day < start and earlier.hosts > 0 }
  require buyer.justifies(orders), every day in 0..start { buyer.is_covered(orders, day) }

  claim buyer.justifies(orders + [order])
  claim every day in 0..start + period.size { buyer.is_covered(orders + [order], day) }

  same_needs(period, buyer, start, orders, 0)
  same_needs(period, buyer, start, orders, order.hosts - offer.pack)
  same_needs(period, buyer, start, orders, order.hosts)
  first = order.first_needed
  same_need(period[first - start], buyer, first, buyer.supply(orders, first), 0)
  one_more_order(buyer, orders, order)
  prove every day in start..start + period.size { buyer.is_covered(orders + [order], day) } by {
    all_have_arrived(buyer, orders, day)
  }
}

proof fn sorting_keeps_orders(sorted: [Order], orders: [Order], pool: Str) {
  spec own = orders_of(orders, pool)

  require is_permutation(sorted, orders), sorted.sorted((a, b) => a.order_day < b.order_day)
  require every at in 1..own.size { own[at - 1].order_day < own[at].order_day }

  claim identical(orders_of(sorted, pool), own)

  permutation_sorted(orders_of(sorted, pool), own, (a, b) => a.order_day < b.order_day)
}

spec fn are_arrivals_of(arrivals: [Arrival], orders: [Order], buyer: Buyer, day: Int) -> Bool {
  arrivals.size == orders.size and every at, order in orders {
    is_arrival_of(arrivals[at], order, buyer.offer)
      and order.pool == buyer.pool.name
      and order.hosts > 0
      and order.arrival_day <= day
  }
}

// "Short" means to a buyer just what it does in a projection of the plan with its orders so far.
// The claims about orders would say little without that. No other proof needs this one, and it's
// public so that it's still proved and kept.
pub proof fn short_as_projected(
  buyer: Buyer,
  orders: [Order],
  arrivals: [Arrival],
  supplied: Plan,
  days: [Level],
  day: Int,
) {
  require are_arrivals_of(arrivals, orders, buyer, day),
    adds_arrivals(supplied, buyer.plan, arrivals)
  require follows_capacity(supplied, buyer.answers, buyer.pool, days)
  require follows_use(supplied, buyer.answers, buyer.pool, buyer.forecasts, days),
    0 <= day < days.size
  require are_known_replacements(buyer.plan.decommissions, buyer.plan.arrivals),
    are_new_to(buyer.plan, arrivals)
  claim every resource: Resource {
    buyer.is_short_of(resource, day, buyer.supply(orders, day))
      == (amount_of(days[day].used, resource) > amount_of(days[day].limit, resource))
  }

  same_supply(buyer, orders, arrivals, day)
  same_removed_capacity(buyer.plan, supplied, supplied.decommissions, buyer.pool.name, day)
  filter_join(buyer.plan.arrivals, arrivals, arrival => arrival.pool == buyer.pool.name)
  filter_all(arrivals, arrival => arrival.pool == buyer.pool.name)
}

proof fn same_supply(buyer: Buyer, orders: [Order], arrivals: [Arrival], day: Int) {
  require are_arrivals_of(arrivals, orders, buyer, day)
  claim buyer.supply(orders, day).orders == orders.size
  claim identical(
    buyer.supply(orders, day).capacity,
    arrived_capacity(buyer.plan.arrivals + arrivals, buyer.pool.name, day),
  )

  if orders.size > 0 {
    same_supply(buyer, orders[..orders.size - 1], arrivals[..orders.size - 1], day)
  }
}

spec fn are_new_to(plan: Plan, arrivals: [Arrival]) -> Bool {
  every arrival in arrivals { not has_arrival(plan.arrivals, arrival.name) }
}

// An order's name is new, so it isn't any host's replacement.
proof fn same_hosts_are_due(plan: Plan, arrivals: [Arrival]) {
  require are_known_replacements(plan.decommissions, plan.arrivals), are_new_to(plan, arrivals)
  claim every host in plan.decommissions {
    every day: Int {
      is_due(plan.arrivals + arrivals, host, day) == is_due(plan.arrivals, host, day)
    }
  }
}

proof fn same_removed_capacity(
  plan: Plan,
  other: Plan,
  hosts: [Decommission],
  pool: Str,
  day: Int,
) {
  require every host in hosts { is_gone(plan, host, day) == is_gone(other, host, day) }
  claim identical(
    removed_capacity(plan, hosts, pool, day),
    removed_capacity(other, hosts, pool, day),
  )

  if hosts.size > 0 {
    same_removed_capacity(plan, other, hosts[..hosts.size - 1], pool, day)
  }
}
