// The hardware that can be bought for a pool, and on what terms.

part of headroom

// A pool has at most one offer.
pub data Offer {
  pool: Text,
  // One host's capacity.
  host: Resources,
  // The days from an order to its arrival.
  lead_time: Int,
  first_order_day: Day = 0,
  days_between_orders: Int = 1,
  // Hosts come in multiples of this.
  pack: Int = 1,
  // The most hosts to buy in all. Decommissions don't add to it.
  room: Int = 1_000_000,
}

// Why an offer is refused. It's apart from `Problem`, since a plain projection can't fail with it.
pub data BadOffer { pool: Text, flaw: OfferFlaw }

pub table OfferFlaw       | complaint: Str {
  unknown_pool            | "is for a pool that isn't in the plan"
  duplicate               | "isn't the only one for that pool"
  empty_host              | "has a host with no capacity"
  bad_amount              | "has a host with an amount that's negative or not finite"
  bad_lead_time           | "has a negative lead time"
  bad_first_order_day     | "has a first order day before today"
  bad_room                | "has a negative room"
  bad_pack                | "needs a pack of at least 1"
  bad_days_between_orders | "needs at least 1 day between orders"
}

BadOffer is Shown {
  fn text(self) -> Text { "the offer for {@pool} {@flaw.complaint}" }
}

// Returns each offer by the name of its pool.
fn check_offers(offers: [Offer], pools: [Pool]) -> Map<Text, Offer> fails BadOffer {
  claim succeeds == are_sensible_offers(offers, pools)
  claim if succeeds { lists_offers(result, offers) and are_sensible_terms(result) }

  names = Set.of(pools.map(pool => pool.name))
  var by_pool = Map<Text, Offer>()
  for at, offer in offers {
    invariant are_sensible_offers(offers[..at], pools) and lists_offers(by_pool, offers[..at])

    pool = offer.pool
    if not names.has(pool) { fail BadOffer { pool, flaw: :unknown_pool } }
    if by_pool.has(pool) { fail BadOffer { pool, flaw: :duplicate } }
    if offer.flaw() is some(flaw) { fail BadOffer { pool, flaw } }
    by_pool[pool] = offer
  }

  by_pool
}

fn Offer.flaw(self) -> OfferFlaw? {
  claim (result is none) == is_sensible_offer(self)

  if @host == Resources {} { return :empty_host }
  if not @host.is_amount() { return :bad_amount }
  if @lead_time < 0 { return :bad_lead_time }
  if @first_order_day < 0 { return :bad_first_order_day }
  if @room < 0 { return :bad_room }
  if @pack < 1 { return :bad_pack }
  if @days_between_orders < 1 { return :bad_days_between_orders }
  none
}

fn Offer.helps(self, pool: Pool, resource: Resource) -> Bool {
  claim result == is_helped(self, pool, resource)

  is_all_headroom = pool.headroom is :fraction(fraction) and fraction.get(resource) == 1.0
  @host.get(resource) > 0.0 and not is_all_headroom
}

fn Offer.capacity_of(self, hosts: Int) -> Resources { @host * F64(hosts) }

// It's none if it's too far off to count.
fn Offer.first_arrival_day(self) -> Day? { @first_order_day.checked_add(@lead_time) }
