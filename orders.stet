// Works out how many hosts to order for one pool, on each of its order days.

part of headroom

// An order counts from its arrival day, just as a planned arrival does. Its period lasts until the
// day before the next order could arrive, or the last day.
pub data Order {
  pool: Text,
  order_day: Day,
  arrival_day: Day,
  hosts: Int,
  // The first day of its period that's short with only the earlier orders, and what's short then.
  // Both go by just the resources that the host helps.
  first_needed: Day,
  needed_for: List<Resource>,
}

fn Schedule.orders(self, offer: Offer) -> List<Order> {
  spec buyer = Buyer { plan: @plan, answers: @answers, pool: @pool, offer, forecasts: @forecasts }

  proved require is_sensible_offer(offer)
  claim buyer.buys_right(result)

  var orders = List<Order>(), room = offer.room
  var start = offer.first_arrival_day() else return orders
  while start < @forecasts.size and room >= offer.pack {
    invariant start >= offer.first_order_day + offer.lead_time
    invariant start >= @forecasts.size
      or is_multiple(start - offer.lead_time - offer.first_order_day, offer.days_between_orders)
    invariant room >= 0 and room == offer.room - orders.sum(order => order.hosts)
    invariant every order in orders { order.arrival_day < start and order.hosts > 0 }
    invariant buyer.justifies(orders)
    invariant every day in 0..start { buyer.is_covered(orders, day) }
    decreases @forecasts.size - start

    length = min(offer.days_between_orders, @forecasts.size - start)
    period = List.filled_by(length, at => @totals_on(start + at, offer, orders))
    prove are_period_totals(period, buyer, start, orders)
    if offer.order_for(@pool, start, period, room) is some(order) {
      proof order_is_right(buyer, orders, order, start, period, room)
      room -= order.hosts
      orders.push(order)
    } else {
      proof same_needs(period, buyer, start, orders, 0)
    }

    start += length
  }

  prove every day in start..@forecasts.size { buyer.is_covered(orders, day) } by {
    all_have_arrived(buyer, orders, day)
  }

  orders
}

// The order that arrives on the day `start`, or none if its period doesn't need one.
fn Offer.order_for(self, pool: Pool, start: Day, period: [Totals], room: Int) -> Order? {
  proved require room >= @pack >= 1
  claim match result {
    none => every totals in period { not totals.need_any(self, pool, 0) }
    some(order) => fits_period(order, self, pool, start, period, room)
  }

  at = try period.find_where(totals => @is_needed(pool, totals))
  level = period[at].level(pool)
  Order {
    pool: pool.name,
    order_day: start - @lead_time,
    arrival_day: start,
    hosts: @pack * @fewest_packs(pool, period, room / @pack),
    first_needed: start + at,
    needed_for: Resource.all.filter(
      resource => level.is_short_of(resource) and @helps(pool, resource)
    ),
  }
}

// The period has to be short without an order. Returns `most` if even that isn't enough. Dividing
// the shortage by a pack's size wouldn't do, as only a projection's own sums say what's short.
fn Offer.fewest_packs(self, pool: Pool, period: [Totals], most: Int) -> Int {
  proved require most >= 1, @pack >= 1
  claim 1 <= result <= most
  claim result == 1 or any totals in period { totals.need_any(self, pool, (result - 1) * @pack) }
  claim result == most or every totals in period { not totals.need_any(self, pool, result * @pack) }

  var too_few = 0, packs = most
  while packs - too_few > 1 {
    invariant 0 <= too_few < packs <= most
    invariant too_few == 0 or any totals in period { totals.need_any(self, pool, too_few * @pack) }
    invariant packs == most
      or every totals in period { not totals.need_any(self, pool, packs * @pack) }

    middle = too_few + (packs - too_few) / 2
    capacity = @capacity_of(middle * @pack)
    if period.any(totals => @is_needed(pool, totals.with_arrival(capacity))) {
      too_few = middle
    } else {
      packs = middle
    }
  }

  packs
}

// Whether a resource that the host helps is short.
fn Offer.is_needed(self, pool: Pool, totals: Totals) -> Bool {
  claim result == totals.need_any(self, pool, 0)

  level = totals.level(pool)
  Resource.all.any(resource => level.is_short_of(resource) and @helps(pool, resource))
}

// What one day's level is worked out from. With these, trying an order of another size doesn't mean
// adding up the pool's changes again.
type Totals {
  load: Resources,
  arrived: Resources,
  removed: Resources,
  peak_load: Resources,
  change_count: Int,
}

// The orders all have to have arrived by then.
fn Schedule.totals_on(self, day: Day, offer: Offer, orders: [Order]) -> Totals {
  spec plan = @plan
  spec buyer = Buyer { plan, answers: @answers, pool: @pool, offer, forecasts: @forecasts }

  proved require every order in orders { order.arrival_day <= day and order.hosts > 0 }
  claim are_totals(result, buyer, day, buyer.supply(orders, day))

  var totals = Totals {
    load: @used_on(day),
    arrived: @arrived_by(day),
    removed: @removed_by(day),
    peak_load: @peak_loads[day],
    change_count: @change_count(),
  }

  proof done_hosts_are_gone(plan, @all_removals, @all_removals.size, @pool.name, day)
  proof same_host_count(plan, @all_removals, @all_removals.size, @pool.name)
  proof other_arrivals_add_nothing(plan.arrivals, @pool.name, day)
  proof other_workloads_add_nothing(plan.workloads, @answers, @pool.name, day)
  proof only_visitors_have_starting_load(plan.workloads, @answers, @pool.name, day)
  proof only_visitors_have_peak_load(plan.workloads, @answers, @pool.name, day)
  for at, order in orders {
    invariant are_totals(totals, buyer, day, buyer.supply(orders[..at], day))

    totals = totals.with_arrival(offer.capacity_of(order.hosts))
  }

  totals
}

fn Totals.with_arrival(self, capacity: Resources) -> Totals {
  Totals { ..self, arrived: @arrived + capacity, change_count: @change_count + 1 }
}

// A resource whose capacity overflows isn't short, since its allowance is infinite too. So the
// search goes on to smaller orders, and the projection refuses the one that's chosen if it still
// overflows.
fn Totals.level(self, pool: Pool) -> Level {
  allowance = pool.allowance(@arrived, @peak_load, @change_count)
  pool.level(@load, pool.capacity + @arrived - @removed, allowance)
}
