// Compares purchases with a plain buyer, who adds one pack at a time to the simulation's whole
// numbers. The two rules that must hold are also checked through `project` alone.

import headroom { Gap, GapReason, Offer, Order, Purchases, Resource, plan_purchases }
import ./drawn { Drawn, Mix, last_day, pool_count }
import ./simulation { Simulated, limit_of, simulate_pool }

type Few = Int where 0 <= it <= 4
type Step = Int where 1 <= it <= 5
type Room = Int where 0 <= it <= 12

data DrawnOffer { host: Mix, lead_time: Few, first: Few, between: Step, pack: Step, room: Room? }

data Market { drawn: Drawn, offers: [DrawnOffer?; pool_count] }

// A host has to have some capacity, so one that's drawn with none stands for no offer.
fn Market.offer(self, pool: Int) -> DrawnOffer? {
  offer = try @offers[pool]
  if offer.host == [0; 4] { none } else { offer }
}

fn Market.purchases(self) -> Purchases {
  var offers = List<Offer>()
  for pool in reverse 0..pool_count {
    offer = @offer(pool) else continue
    offers.push(Offer {
      pool: "{pool}",
      host: @drawn.unit.resources(offer.host),
      lead_time: offer.lead_time,
      first_order_day: offer.first,
      days_between_orders: offer.between,
      pack: offer.pack,
      room: offer.room else 1_000_000,
    })
  }

  plan_purchases(
    @drawn.plan(),
    last_day,
    offers,
    (pool, day) => @drawn.forecast(pool, day),
    (workload, day) => @drawn.workload_forecast(workload, day),
  )
}

// One pool's simulated days for each resource, and the orders that have been placed for it.
data Buyer { market: Market, pool: Int, runs: List<List<Simulated>>, orders: List<Order> = [] }

fn Buyer.host(self, resource: Resource) -> Int {
  offer = @market.offer(@pool) else return 0
  offer.host[Int(resource)]
}

fn Buyer.hosts_by(self, day: Int) -> Int {
  @orders.filter(order => order.arrival_day <= day).sum(order => order.hosts)
}

fn Buyer.short_of(self, day: Int, more_hosts: Int = 0) -> List<Resource> {
  Resource.all.filter(resource => {
    Simulated { used, capacity, .. } = @runs[Int(resource)][day]
    bought = (@hosts_by(day) + more_hosts) * @host(resource)
    100 * used > limit_of(@market.drawn.pools[@pool], resource, capacity + bought)
  })
}

// No drawn headroom is 100%, so a host helps with whatever it has.
fn Buyer.needs(self, day: Int, more_hosts: Int = 0) -> List<Resource> {
  @short_of(day, more_hosts).filter(resource => @host(resource) > 0)
}

fn DrawnOffer.period(self, arrival_day: Int) -> List<Int> {
  List.filled_by(@between, at => arrival_day + at).filter(day => day <= last_day)
}

fn Buyer.shop(edit self, order_day: Int) {
  offer = @market.offer(@pool) else return
  if order_day < offer.first or (order_day - offer.first) % offer.between != 0 { return }
  arrival_day = order_day + offer.lead_time
  period = offer.period(arrival_day)
  room = (offer.room else 1_000_000) - @hosts_by(last_day)
  var hosts = 0
  while hosts + offer.pack <= room and period.any(day => not @needs(day, hosts).is_empty()) {
    hosts += offer.pack
  }

  if hosts == 0 { return }
  first_needed = period.filter(day => not @needs(day).is_empty())[0]
  needed_for = @needs(first_needed)
  @orders.push(Order { pool: "{@pool}", order_day, arrival_day, hosts, first_needed, needed_for })
}

fn Buyer.reason(self, day: Int) -> GapReason? {
  if not (0 <= day <= last_day) or @short_of(day).is_empty() { return none }
  offer = @market.offer(@pool) else return :no_offer
  if day < offer.first + offer.lead_time { return :too_soon }
  if @short_of(day) != @needs(day) { :wrong_host } else { :no_room }
}

fn Buyer.gaps(self) -> List<Gap> {
  var gaps = List<Gap>()
  for first_day in 0..=last_day {
    reason = @reason(first_day) else continue
    if @reason(first_day - 1) == reason { continue }
    var end = first_day
    while @reason(end + 1) == reason { end += 1 }
    gaps.push(Gap { pool: "{@pool}", first_day, last_day: end, reason })
  }

  gaps
}

test "every order and gap agrees with the plain buyer" (market: Market) {
  var buyers = List.filled_by(pool_count, pool => Buyer {
    market,
    pool,
    runs: Resource.all.map(resource => simulate_pool(market.drawn, pool, resource)),
  })

  var orders = List<Order>()
  for day in 0..=last_day {
    for edit buyer in buyers {
      buyer.shop(day)
      orders.append(buyer.orders.filter(order => order.order_day == day))
    }
  }

  purchases = market.purchases()
  expect purchases.orders == orders
  expect purchases.gaps == buyers.flat_map(buyer => buyer.gaps())
}

test "the plan with its orders gives the same projection, short on just the days of the gaps" (
  market: Market,
) {
  purchases = market.purchases()
  expect market.drawn.projection(purchases.arrivals) == purchases.projection
  for outlook in purchases.projection.pools {
    for day, level in outlook.days {
      expect purchases.gaps.count(
        gap => gap.pool == outlook.pool and gap.first_day <= day <= gap.last_day
      ) == if level.is_short() { 1 } else { 0 }
    }
  }
}

test "with one pack fewer in any order, a helped resource is short in its period" (market: Market) {
  purchases = market.purchases()
  for at, order in purchases.orders {
    pool = order.pool.to_int() else panic("a pool is named by its index")
    offer = market.offer(pool) else panic("it was ordered from")
    host = market.drawn.unit.resources(offer.host)
    var fewer = copy purchases.arrivals
    fewer[at].capacity = host * F64(order.hosts - offer.pack)
    days = market.drawn.projection(fewer).pools[pool].days
    expect offer.period(order.arrival_day).any(
      day => Resource.all.any(
        resource => host.get(resource) > 0.0 and days[day].is_short_of(resource)
      )
    )
  }
}
