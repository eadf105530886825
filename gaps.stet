// Finds the days on which a pool is still short once its orders are counted, and says why.

part of headroom

// A longest run of days on which a pool is short for one reason. It includes both of those days.
pub data Gap { pool: Text, first_day: Day, last_day: Day, reason: GapReason }

// A day has the first of these that applies. It's too soon if no order could have arrived, and the
// wrong host if a resource is short that the host doesn't help.
pub table GapReason | words: Str {
  no_offer          | "no offer"
  too_soon          | "too soon"
  wrong_host        | "wrong host"
  no_room           | "no room"
}

GapReason is Shown {
  fn text(self) -> Text { @words }
}

fn Plan.gaps(self, projection: Projection, offers: Map<Text, Offer>) -> List<Gap> {
  proved require are_sensible_pools(@pools),
    are_sensible_terms(offers),
    projection.pools.size == @pools.size
  claim lists_gaps(result, @pools, projection.pools, offers)

  var gaps = List<Gap>()
  for at, pool in @pools {
    invariant lists_gaps(gaps, @pools[..at], projection.pools[..at], offers)

    gaps.append(pool.gaps(projection.pools[at].days, offers.get(pool.name)))
  }

  gaps
}

fn Pool.gaps(self, days: [Level], offer: Offer?) -> List<Gap> {
  proved require if offer is some(terms) { is_sensible_offer(terms) }
  claim are_gaps_of(result, self, days, offer)

  var gaps = List<Gap>()
  for day, level in days {
    invariant every gap in gaps { 0 <= gap.first_day <= gap.last_day < day }
    invariant are_gaps_of(gaps, self, days[..day], offer)

    if not level.is_short() { continue }
    reason = @gap_reason(day, level, offer)
    prove reason_on(self, days, offer, day) == reason
    if edit gaps.last() is some(gap) and gap.last_day == day - 1 and gap.reason == reason {
      gap.last_day = day
    } else {
      gaps.push(Gap { pool: @name, first_day: day, last_day: day, reason })
    }
  }

  gaps
}

fn Pool.gap_reason(self, day: Day, level: Level, offer: Offer?) -> GapReason {
  proved require if offer is some(terms) { is_sensible_offer(terms) }

  terms = offer else return :no_offer
  if not (terms.first_arrival_day() is some(first) and first <= day) { return :too_soon }
  if Resource.all.any(resource => level.is_short_of(resource) and not terms.helps(self, resource)) {
    return :wrong_host
  }

  :no_room
}
