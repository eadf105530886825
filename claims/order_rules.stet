// Which offers make sense, and what a pool's orders have to be, as terms for the claims.

part of headroom

spec fn is_sensible_offer(offer: Offer) -> Bool {
  is_real_amount(offer.host)
    and (offer.host.cpu > 0.0
      or offer.host.memory > 0.0
      or offer.host.disk > 0.0
      or offer.host.network > 0.0)
    and offer.lead_time >= 0
    and offer.first_order_day >= 0
    and offer.room >= 0
    and offer.pack >= 1
    and offer.days_between_orders >= 1
}

spec fn are_sensible_offers(offers: [Offer], pools: [Pool]) -> Bool {
  every at, offer in offers {
    is_sensible_offer(offer)
      and has_pool(pools, offer.pool)
      and every earlier in 0..at { offers[earlier].pool != offer.pool }
  }
}

// Whether a map holds just these offers, each by its pool.
spec fn lists_offers(by_pool: Map<Text, Offer>, offers: [Offer]) -> Bool {
  (every offer in offers { identical(by_pool.get(offer.pool), offer) })
    and every pool, _ in by_pool {
      any offer in offers { offer.pool == pool }
    }
}

spec fn is_helped(offer: Offer, pool: Pool, resource: Resource) -> Bool {
  amount_of(offer.host, resource) > 0.0 and match pool.headroom {
    :fixed(_) => true
    :fraction(part) => amount_of(part, resource) != 1.0
  }
}

// One pool, with its offer and its forecast for each day.
spec data Buyer { plan: Plan, answers: Answers, pool: Pool, offer: Offer, forecasts: [Forecast] }

// What has arrived in a pool by some day, and how many orders and hosts that includes.
spec data Supply { capacity: Resources, orders: Int, hosts: Int }

// An order of nothing isn't placed.
spec fn Supply.plus(self, offer: Offer, hosts: Int) -> Supply {
  if hosts <= 0 or not fits_int(hosts) { return self }
  Supply {
    capacity: @capacity + offer.host * F64(hosts),
    orders: @orders + 1,
    hosts: @hosts + hosts,
  }
}

spec fn Buyer.supply(self, orders: [Order], day: Int) -> Supply {
  last = orders.last() else return Supply {
    capacity: arrived_capacity(@plan.arrivals, @pool.name, day),
    orders: 0,
    hosts: 0,
  }

  others = @supply(orders[..orders.size - 1], day)
  if last.arrival_day <= day { others.plus(@offer, last.hosts) } else { others }
}

// Whether a projection would find a resource short on a day, given that supply.
spec fn Buyer.is_short_of(self, resource: Resource, day: Int, supply: Supply) -> Bool {
  opaque

  Buyer { plan, answers, pool, .. } = self
  forecast = @forecasts.get(day) else return false
  used = planned_use(plan, answers, pool, day, forecast.demand)
  supplied = pool.capacity + supply.capacity
  capacity = supplied - removed_capacity(plan, plan.decommissions, pool.name, day)
  count = change_count(plan, pool.name) + supply.orders
  if not fits_int(count) { return false }
  allowance = allowance_in(supplied, count)
    + allowance_in(peak_load(plan.workloads, answers, pool.name, day), count)
  amount_of(used, resource) > amount_of(limit_for(pool, capacity, used, allowance), resource)
}

spec fn change_count(plan: Plan, pool: Str) -> Int {
  plan.arrivals.filter(arrival => arrival.pool == pool).size
    + plan.decommissions.filter(host => host.pool == pool).size
    + plan.workloads.filter(workload => workload.visits(pool)).size
}

spec fn Buyer.needs(self, resource: Resource, day: Int, supply: Supply) -> Bool {
  is_helped(@offer, @pool, resource) and @is_short_of(resource, day, supply)
}

spec fn Buyer.needs_any(self, day: Int, supply: Supply) -> Bool {
  @needs(:cpu, day, supply)
    or @needs(:memory, day, supply)
    or @needs(:disk, day, supply)
    or @needs(:network, day, supply)
}

// The day after an order's period.
spec fn Buyer.period_end(self, order: Order) -> Int {
  min(order.arrival_day + @offer.days_between_orders, @forecasts.size)
}

// It's placed on an order day, for whole packs, and arrives by the last day.
spec fn Buyer.keeps_terms(self, order: Order) -> Bool {
  order.pool == @pool.name
    and order.order_day >= @offer.first_order_day
    and is_multiple(order.order_day - @offer.first_order_day, @offer.days_between_orders)
    and order.arrival_day == order.order_day + @offer.lead_time
    and order.arrival_day < @forecasts.size
    and order.hosts > 0
    and is_multiple(order.hosts, @offer.pack)
}

spec fn is_multiple(number: Int, step: Int) -> Bool { step > 0 and number % step == 0 }

// It gives the first day of its period that the earlier orders leave in need, and of what.
spec fn Buyer.reports_need(self, order: Order, earlier: [Order]) -> Bool {
  first = order.first_needed
  order.arrival_day <= first < @period_end(order)
    and @needs_any(first, @supply(earlier, first))
    and (every day in order.arrival_day..first { not @needs_any(day, @supply(earlier, day)) })
    and every resource: Resource {
      order.needed_for.has(resource) == @needs(resource, first, @supply(earlier, first))
    }
}

spec fn Buyer.has_no_spare_pack(self, order: Order, earlier: [Order]) -> Bool {
  any day in order.arrival_day..@period_end(order) {
    @needs_any(day, @supply(earlier, day).plus(@offer, order.hosts - @offer.pack))
  }
}

spec fn Buyer.justifies(self, orders: [Order]) -> Bool {
  every at, order in orders {
    @keeps_terms(order)
      and @reports_need(order, orders[..at])
      and @has_no_spare_pack(order, orders[..at])
      and every earlier in 0..at { orders[earlier].order_day < order.order_day }
  }
}

// Once an order could have arrived, a day is only left in need if there's no room for another pack.
spec fn Buyer.is_covered(self, orders: [Order], day: Int) -> Bool {
  supply = @supply(orders, day)
  day < @offer.first_order_day + @offer.lead_time
    or not @needs_any(day, supply)
    or supply.hosts + @offer.pack > @offer.room
}

spec fn Buyer.buys_right(self, orders: [Order]) -> Bool {
  @justifies(orders)
    and orders.sum(order => order.hosts) <= @offer.room
    and every day in 0..@forecasts.size { @is_covered(orders, day) }
}

spec fn are_sensible_terms(offers: Map<Text, Offer>) -> Bool {
  every _, offer in offers { is_sensible_offer(offer) }
}
