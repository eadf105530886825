// The allowance for a float's error: how large it is, what it lets pass, and when it's too large.
// An excess that's within it isn't a shortage.

part of headroom

// The most that floats can be out by, when `count` amounts come to this total. It's 2^-52 of the
// total for each of them, which covers our sum and the caller's, and for eight more, which cover
// the rest of the arithmetic.
fn Resources.allowance_for(self, count: Int) -> Resources {
  claim identical(result, allowance_in(self, count))

  self * ((F64(count) + 8.0) * F64.epsilon())
}

// A pool's allowance on one day. Subtracting leaves the error of a large total in a small result,
// so this goes by the totals from before any host or workload has left. It never shrinks, or a pool
// could run short on a day when nothing rose.
fn Pool.allowance(self, arrived: Resources, peak_load: Resources, change_count: Int) -> Resources {
  (@capacity + arrived).allowance_for(change_count) + peak_load.allowance_for(change_count)
}

// Rounds what's available. If it misses `need` by no more than the allowance, it's
// taken to be just enough. Rounding alone won't do, since a long sum can be out by more than a
// millionth, and the least error decides which way a tie goes.
fn Resources.rounded_to_meet(self, need: Resources, allowance: Resources) -> Resources {
  claim every resource: Resource {
    needed = amount_of(need, resource)
    nearest = amount_of(@rounded(), resource)
    most = amount_of((self + allowance).rounded(), resource)
    identical(amount_of(result, resource), if nearest < needed <= most { needed } else { nearest })
  }

  claim if is_never_negative(self) { is_never_negative(result) }

  nearest = @rounded()
  if Resource.all.all(resource => nearest.get(resource) >= need.get(resource)) { return nearest }

  most = (self + allowance).rounded()
  Resources {
    cpu: raised(nearest.cpu, need.cpu, most.cpu),
    memory: raised(nearest.memory, need.memory, most.memory),
    disk: raised(nearest.disk, need.disk, most.disk),
    network: raised(nearest.network, need.network, most.network),
  }
}

fn raised(amount: F64, need: F64, most: F64) -> F64 {
  if amount < need <= most { need } else { amount }
}

// A figure that dwarfs the rest leaves an allowance that could hide a real shortage, long after
// it's gone. So a resource that's in demand is only said to fit if its allowance is at most a
// millionth of the pool's size.
fn Level.check_allowance(self, pool: Pool, day: Day, demand: Resources, allowance: Resources)
    fails Problem {
  claim succeeds == is_slight(pool, demand, @used, @limit, allowance)

  for resource in Resource.all {
    (limit, forecast) = (@limit.get(resource), demand.get(resource))
    current_use = pool.used.get(resource)
    if is_within_millionth(allowance.get(resource), limit, forecast, current_use) { continue }

    is_in_demand = forecast != 0.0 or @used.get(resource) != 0.0
    if is_in_demand and not @is_short_of(resource) { fail :too_far_apart(pool.name, day) }
  }
}

// Whether an allowance is at most a millionth of a pool's size, which is the largest of 1, the
// day's limit and its forecast. The forecast counts for no more than the current use, if there is
// any, since it includes the workloads' forecasts, and one of those may be wild.
fn is_within_millionth(allowance: F64, limit: F64, forecast: F64, current_use: F64) -> Bool {
  counted_forecast = if 0.0 < current_use < forecast { current_use } else { forecast }
  [1.0, limit, counted_forecast].any(size => allowance * 1e6 <= size)
}
