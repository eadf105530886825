// Steps one pool through the days, and finds the first on which it's short.

part of headroom

pub data Outlook {
  pool: Text,
  // Indexed by day. It carries on past the exhaustion, to show how large the gap becomes.
  days: List<Level>,
  // This is none if the pool keeps its headroom through the last day.
  exhaustion: Exhaustion?,
}

// A pool's figures after all of one day's changes. The limit is the capacity minus the headroom,
// and is never below zero.
pub data Level { used: Resources, capacity: Resources, limit: Resources }

// The first day on which a pool is short, with every resource that's short on that day.
pub data Exhaustion { day: Day, shortfalls: List<Shortfall> }

pub data Shortfall { resource: Resource, used: F64, limit: F64, cause: Cause }

pub fn Level.is_short_of(self, resource: Resource) -> Bool {
  claim result == (amount_of(@used, resource) > amount_of(@limit, resource))

  @used.get(resource) > @limit.get(resource)
}

pub fn Level.is_short(self) -> Bool { Resource.all.any(resource => @is_short_of(resource)) }

// Each figure is rounded just once. A limit from the rounded capacity could be a millionth too low.
fn Pool.level(self, load: Resources, capacity: Resources, allowance: Resources) -> Level {
  claim identical(result.used, load.rounded())
  claim identical(result.capacity, capacity.rounded_to_meet(Resources {}, allowance))
  claim identical(result.limit, limit_for(self, capacity, result.used, allowance))
  claim is_never_negative(result.limit)

  used = load.rounded()
  Level {
    used,
    capacity: capacity.rounded_to_meet(Resources {}, allowance),
    limit: @headroom.limit(capacity).rounded_to_meet(used, allowance),
  }
}

// Most of a projection's time goes on this loop over the days, which is slower without `simd`.
simd fn Schedule.outlook(self) -> Outlook fails Problem {
  spec plan = @plan
  spec answers = @answers
  spec forecasts = @forecasts

  proved require every forecast in forecasts { is_real_amount(forecast.demand) }
  claim succeeds
    == every day, forecast in forecasts { adds_up(plan, answers, @pool, day, forecast.demand) }

  claim if succeeds {
    result.pool == @pool.name and result.days.size == forecasts.size
  }

  claim if succeeds { reports_earliest_day(result) and reports_shortfalls(result) }
  claim if succeeds {
    every level in result.days { is_never_negative(level.limit) }
  }

  claim if succeeds { follows_capacity(plan, answers, @pool, result.days) }
  claim if succeeds { follows_use(plan, answers, @pool, forecasts, result.days) }

  claim if succeeds and result.exhaustion is some(exhaustion) {
    0 <= exhaustion.day < forecasts.size
      and names_causes(plan, answers, @pool, exhaustion, forecasts[exhaustion.day])
  }

  claim if succeeds and result.exhaustion is some(exhaustion) and exhaustion.day > 0 {
    exhaustion.day < forecasts.size
      and names_risers(
        plan,
        answers,
        @pool,
        exhaustion,
        forecasts[exhaustion.day - 1].demand,
        forecasts[exhaustion.day].demand,
      )
  }

  pool = @pool
  var days = List<Level>()
  days.reserve(@forecasts.size)
  for day, forecast in @forecasts {
    // The days so far have the plan's capacity and its use.
    invariant days.size == day and follows_capacity(plan, answers, pool, days)
    invariant follows_use(plan, answers, pool, forecasts, days)
    invariant every level in days { is_never_negative(level.limit) }

    proof done_hosts_are_gone(plan, @all_removals, @all_removals.size, pool.name, day)
    allowance = @allowance_on(day)
    level = pool.level(@used_on(day), @capacity_on(day), allowance)
    prove identical(level.used, planned_use(plan, answers, pool, day, forecast.demand))
    prove identical(
      level.capacity,
      planned_capacity(plan, pool, day)
        .rounded_to_meet(Resources {}, planned_allowance(plan, answers, pool, day)),
    )
    proof same_allowance(self, day)
    prove identical(
      level.limit,
      limit_for(pool, planned_capacity(plan, pool, day), level.used, allowance),
    )
    level.check(pool.name, day, allowance)
    level.check_allowance(pool, day, forecast.demand, allowance)
    days.push(level)
  }

  day = days.find_where(level => level.is_short())
    else return Outlook { pool: pool.name, days, exhaustion: none }

  shortfalls = @shortfalls(day, days[day])
  prove every shortfall in shortfalls { ends_day_short(self, shortfall.resource, day) } by {
    same_end_of_day(self, days[day], shortfall.resource, day)
  }

  prove every shortfall in shortfalls {
    explains(shortfall.cause, Shortage {
      plan,
      answers,
      pool,
      resource: shortfall.resource,
      day,
      forecast: forecasts[day],
    })
  } by {
    prove identical(@shortage(shortfall.resource, day), Shortage {
      plan,
      answers,
      pool,
      resource: shortfall.resource,
      day,
      forecast: forecasts[day],
    })
  }

  prove every shortfall in shortfalls {
    if day > 0 {
      rises = Rises { answers, pool: pool.name, resource: shortfall.resource, day }
      rose_most(
        shortfall.cause,
        rises,
        plan.workloads,
        rises.of_pool(plan.workloads, forecasts[day - 1].demand, forecasts[day].demand),
        planned_allowance(plan, answers, pool, day),
      )
    }
  } by {
    same_riser(shortfall.cause, self, shortfall.resource, day)
  }

  Outlook { pool: pool.name, days, exhaustion: Exhaustion { day, shortfalls } }
}

fn Schedule.shortfalls(self, day: Day, level: Level) -> List<Shortfall> {
  require 0 <= day < @forecasts.size
  claim lists_shortfalls(level, result)
  claim every shortfall in result {
    Shortfall { resource, cause, .. } = shortfall
    if ends_day_short(self, resource, day) { explains(cause, @shortage(resource, day)) }
  }

  claim every shortfall in result {
    if day > 0 {
      is_scheduled_riser(shortfall.cause, self, shortfall.resource, day)
    }
  }

  var shortfalls = List<Shortfall>()
  for resource in Resource.all {
    if not level.is_short_of(resource) { continue }
    shortfalls.push(Shortfall {
      resource,
      used: level.used.get(resource),
      limit: level.limit.get(resource),
      cause: @cause(resource, day),
    })
  }

  shortfalls
}
