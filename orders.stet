// Works out how many hosts to order for one pool, on each of its order days.

part of headroom

// An order counts from its arrival day, just as a planned arrival does. Its period lasts until the
// day before the next order could arrive, or the last day.
pub data Order {
  pool: Text,
  order_day: Day,
  arrival_day: Day,
  hosts: Int,
  // The first day of its period that's short with only the earlier orders, and what's short then.
  // Both go by just the resources that the host helps.
  first_needed: Day,
  needed_for: List<Resource>,
}

fn Schedule.orders(self, offer: Offer, forecasts: [Forecast]) -> List<Order> {
  var orders = List<Order>(), room = offer.room
  var start = offer.first_arrival_day() else return orders
  while start < forecasts.size and room >= offer.pack {
    length = min(offer.days_between_orders, forecasts.size - start)
    period = List.filled_by(length, at => @totals_on(start + at, forecasts, offer, orders))
    if period.find_where(totals => offer.is_needed(@pool, totals)) is some(at) {
      hosts = offer.pack * offer.fewest_packs(@pool, period, room / offer.pack)
      level = period[at].level(@pool)
      orders.push(Order {
        pool: @pool.name,
        order_day: start - offer.lead_time,
        arrival_day: start,
        hosts,
        first_needed: start + at,
        needed_for: Resource.all.filter(
          resource => offer.helps(@pool, resource) and level.is_short_of(resource)
        ),
      })

      room -= hosts
    }

    start += length
  }

  orders
}

// The period has to be short without an order. Returns `most` if even that isn't enough. Dividing
// the shortage by a pack's size wouldn't do, as only a projection's own sums say what's short.
fn Offer.fewest_packs(self, pool: Pool, period: [Totals], most: Int) -> Int {
  var too_few = 0, packs = most
  while packs - too_few > 1 {
    middle = too_few + (packs - too_few) / 2
    capacity = @capacity_of(middle * @pack)
    if period.any(totals => @is_needed(pool, totals.with_arrival(capacity))) {
      too_few = middle
    } else {
      packs = middle
    }
  }

  packs
}

// Whether a resource that the host helps is short.
fn Offer.is_needed(self, pool: Pool, totals: Totals) -> Bool {
  level = totals.level(pool)
  Resource.all.any(resource => level.is_short_of(resource) and @helps(pool, resource))
}

// What one day's level is worked out from. With these, trying an order of another size doesn't mean
// adding up the pool's changes again.
type Totals {
  load: Resources,
  arrived: Resources,
  removed: Resources,
  peak_load: Resources,
  change_count: Int,
}

// The orders all have to have arrived by then.
fn Schedule.totals_on(
  self,
  day: Day,
  forecasts: [Forecast],
  offer: Offer,
  orders: [Order],
) -> Totals {
  var totals = Totals {
    load: @used_on(day, forecasts[day].demand),
    arrived: @arrived_by(day),
    removed: @removed_after(@removals.size, day),
    peak_load: @peak_loads[day],
    change_count: @arrivals.size + @removals.size + @workloads.size,
  }

  for order in orders { totals = totals.with_arrival(offer.capacity_of(order.hosts)) }
  totals
}

fn Totals.with_arrival(self, capacity: Resources) -> Totals {
  Totals { ..self, arrived: @arrived + capacity, change_count: @change_count + 1 }
}

// A resource whose capacity overflows isn't short, since its error is infinite too. So the search
// goes on to smaller orders, and the projection refuses the one that's chosen if it still
// overflows.
fn Totals.level(self, pool: Pool) -> Level {
  supplied = pool.capacity + @arrived
  error = supplied.float_error(@change_count) + @peak_load.float_error(@change_count)
  pool.level(@load, supplied - @removed, error)
}
