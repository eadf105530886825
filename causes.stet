// Works out what pushed a resource inside its headroom.

part of headroom

// `already_short` means that the pool's current use was enough. The other cases name the pool's
// growth model, the workload that moved in, the host that was removed, or the workload that grew
// and its model. It has none if it rose by going back to the plan's load, on a day without a
// forecast.
pub type Cause =
  | already_short
  | growth(Text)
  | migration(Text)
  | decommission(Text)
  | workload_growth(Text, Text?)

Cause is Shown {
  fn text(self) -> Text {
    match self {
      :already_short => "its current use"
      :growth(model) => "growth ({model})"
      :migration(workload) => "the migration of {workload}"
      :decommission(host) => "the decommission of {host}"
      :workload_growth(workload, model) => "the growth of {workload} ({model else "no forecast"})"
    }
  }
}

// The pool has to be short of the resource at the end of the day.
fn Schedule.cause(self, resource: Resource, day: Day) -> Cause {
  require 0 <= day < @forecasts.size

  spec removals = @all_removals
  spec shortage = Shortage {
    plan: @plan,
    answers: @answers,
    pool: @pool,
    resource,
    day,
    forecast: @forecasts[day],
  }

  claim if is_short_by_dusk(self, resource, day, @forecasts[day].demand) {
    explains(result, shortage)
  }

  claim if day > 0 { is_scheduled_riser(result, self, resource, day) }

  var swaps = @even_swaps(resource, day, :six_decimals)
  spec var judged = shortage
  proof same_swaps(swaps, self, removals, shortage)
  if @is_tipped_by(swaps, resource, day) {
    proof same_dawn(self, removals, swaps, shortage)
    swaps = @even_swaps(resource, day, :unrounded)
    spec judged = Shortage { ..shortage, precision: :unrounded }
    proof same_swaps(swaps, self, removals, judged)
  }

  cause = @tipping_step(resource, day, swaps)
  prove if is_short_by_dusk(self, resource, day, @forecasts[day].demand) {
    is_cause(cause, judged)
  } by {
    tipping_step_is_cause(cause, self, removals, swaps, judged)
  }

  cause
}

// A swap that's even to six decimals can still take a sliver away, and that can tip a full pool
// over. Growth mustn't be blamed for it if the use hasn't risen, nor the current use if that fits.
fn Schedule.is_tipped_by(self, swaps: Set<Text>, resource: Resource, day: Day) -> Bool {
  require 0 <= day < @forecasts.size
  claim if result {
    is_short_after(self, resource, day, @forecasts[day].demand, swaps, 0)
  }

  dawn = @level_after(0, day, swaps)
  if not dawn.is_short_of(resource) { return false }
  if day == 0 {
    return not @pool.level(@pool.used, @pool.capacity, @allowance_on(0)).is_short_of(resource)
  }

  dawn.used.get(resource) <= @used_on(day - 1).rounded().get(resource)
}

// A day is taken to go in this order: the swaps and whatever makes room, growth, a step for each
// workload, and a step for each other removal. No step makes room, so a binary search finds the one
// that began the shortage.
fn Schedule.tipping_step(self, resource: Resource, day: Day, swaps: Set<Text>) -> Cause {
  require 0 <= day < @forecasts.size
  claim if is_short_by_dusk(self, resource, day, @forecasts[day].demand) {
    is_tipping_step(result, self, resource, day, @forecasts[day], swaps)
  }

  claim if day > 0 { is_scheduled_riser(result, self, resource, day) }

  spec forecast = @forecasts[day]
  if @level_after(0, day, swaps).is_short_of(resource) {
    return if day == 0 { :already_short } else { @growth_cause(resource, day) }
  }

  var fits = 0, short = @visitors.size + @removals.size
  while short - fits > 1 {
    invariant not is_short_after(self, resource, day, forecast.demand, swaps, fits)
    invariant short == @visitors.size + @removals.size
      or is_short_after(self, resource, day, forecast.demand, swaps, short)

    middle = fits + (short - fits) / 2
    if @level_after(middle, day, swaps).is_short_of(resource) {
      short = middle
    } else {
      fits = middle
    }
  }

  if fits < @visitors.size { return :migration(@visitors[fits].workload.name) }
  :decommission(@removals[fits - @visitors.size].decommission.host)
}

// Names what rose most since the day before. Rises that round to zero tie with no rise at all, so
// the pool only takes part if it rose, and by more than the allowance.
fn Schedule.growth_cause(self, resource: Resource, day: Day) -> Cause {
  require 0 < day < @forecasts.size
  claim result is :workload_growth(_, _) or result == :growth(@forecasts[day].model)
  claim is_scheduled_riser(result, self, resource, day)

  own = Cause.growth(@forecasts[day].model)
  Riser { name, rise } = @top_riser(resource, day) else return own
  own_rise = @remaining_on(day).get(resource) - @remaining_on(day - 1).get(resource)
  if own_rise > @allowance_on(day).get(resource) and to_millionths(own_rise) >= rise { return own }
  :workload_growth(name, @answers.get(name)?.model_on(day))
}

// A workload, and how much its load rose, to six decimals.
type Riser { name: Str, rise: F64 }

// Of the workloads that were here yesterday too, the first that rose most, or none if none rose.
fn Schedule.top_riser(self, resource: Resource, day: Day) -> Riser? {
  spec rises = Rises { answers: @answers, pool: @pool.name, resource, day }

  proved require day > 0
  claim is_top_riser(result, rises, @workloads())

  var top: Riser? = none
  for at, visitor in @visitors {
    invariant is_top_riser(top, rises, @workloads()[..at])

    rise = visitor.load_on(day).get(resource) - visitor.load_on(day - 1).get(resource)
    if rise > 0.0 and visitor.is_here(day) and visitor.is_here(day - 1) {
      riser = Riser { name: visitor.workload.name, rise: to_millionths(rise) }
      if top is some(leader) and leader.rise >= riser.rise { continue }
      top = riser
    }
  }

  top
}

// The pool's figures after some of a day's steps. They're added up afresh, since taking a change
// back out of a rounded total doesn't always give the figure from before it.
fn Schedule.level_after(self, steps: Int, day: Day, swaps: Set<Text>) -> Level {
  claim every resource: Resource {
    result.is_short_of(resource)
      == is_short_after(self, resource, day, @forecasts[day].demand, swaps, steps)
  }

  used = @remaining_on(day) + @load_after(steps, day)
  removed = @removed_after(steps - @visitors.size, day, swaps)
  @pool.level(used, @pool.capacity + @arrived_by(day) - removed, @allowance_on(day))
}

// A workload that moves in on this day only counts if it's among the first `count`.
fn Schedule.load_after(self, count: Int, day: Day) -> Resources {
  claim identical(result, load_partway(@workloads(), @answers, @pool.name, day, count))

  var load = Resources {}
  for at, visitor in @visitors {
    if visitor.is_here(day) and (at < count or visitor.is_here(day - 1)) {
      load += visitor.load_on(day)
    }
  }

  load
}

// A host that leaves on this day only counts if it's among the first `count`, or in one of the
// swaps.
fn Schedule.removed_after(self, count: Int, day: Day, swaps: Set<Text>) -> Resources {
  claim identical(result, done_partway(@removals, day, swaps, count))

  var removed = Resources {}
  for at, loss in @losses {
    if not loss.is_done_by(day) { continue }
    if at < count or loss.is_done_by(day - 1) or @removals[at].decommission.is_in_one_of(swaps) {
      removed += loss.capacity
    }
  }

  removed
}
