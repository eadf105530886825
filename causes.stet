// Works out what pushed a resource inside its headroom.

part of headroom

// `already_short` means that the pool's current use was enough. The other cases name the growth
// model, the workload that moved in, or the host that was removed.
pub type Cause = already_short | growth(Text) | migration(Text) | decommission(Text)

Cause is Shown {
  fn text(self) -> Text {
    match self {
      :already_short => "its current use"
      :growth(model) => "growth ({model})"
      :migration(workload) => "the migration of {workload}"
      :decommission(host) => "the decommission of {host}"
    }
  }
}

// The pool has to be short of the resource at the end of the day. A day is taken to go in this
// order: whatever makes room, growth, a step for each workload, and a step for each removal. No
// step makes room, so a binary search finds the one that began the shortage.
fn Schedule.cause(self, resource: Resource, day: Day, forecast: Forecast) -> Cause {
  proved require day >= 0
  claim if is_short_after(self, resource, day, forecast.demand, @workloads.size + @removals.size) {
    is_tipping_step(result, self, resource, day, forecast)
  }

  if @level_after(0, day, forecast.demand).is_short_of(resource) {
    return if day == 0 { :already_short } else { :growth(forecast.model) }
  }

  var fits = 0, short = @workloads.size + @removals.size
  while short - fits > 1 {
    invariant not is_short_after(self, resource, day, forecast.demand, fits)
    invariant short == @workloads.size + @removals.size
      or is_short_after(self, resource, day, forecast.demand, short)

    middle = fits + (short - fits) / 2
    if @level_after(middle, day, forecast.demand).is_short_of(resource) {
      short = middle
    } else {
      fits = middle
    }
  }

  if fits < @workloads.size { return :migration(@workloads[fits].name) }
  :decommission(@removals[fits - @workloads.size].decommission.host)
}

// The pool's figures after some of a day's steps. They're added up afresh, since taking a change
// back out of a rounded total doesn't always give the figure from before it.
fn Schedule.level_after(self, steps: Int, day: Day, demand: Resources) -> Level {
  claim every resource: Resource {
    result.is_short_of(resource) == is_short_after(self, resource, day, demand, steps)
  }

  used = @remaining_on(day, demand) + @load_after(steps, day)
  removed = @removed_after(steps - @workloads.size, day)
  @pool.level(used, @pool.capacity + @arrived_by(day) - removed, @error_on(day))
}

// A workload that moves in on this day only counts if it's among the first `count`.
fn Schedule.load_after(self, count: Int, day: Day) -> Resources {
  claim identical(result, load_partway(@workloads, @answers, @pool.name, day, count))

  var load = Resources {}
  for at, workload in @workloads {
    is_here = workload.pool_on(day) == @pool.name
    if is_here and (at < count or workload.pool_on(day - 1) == @pool.name) {
      load += workload.load_on(day, @loads[at])
    }
  }

  load
}

// A host that leaves on this day only counts if it's among the first `count`.
fn Schedule.removed_after(self, count: Int, day: Day) -> Resources {
  claim identical(result, done_partway(@removals, day, count))

  var removed = Resources {}
  for at, removal in @removals {
    if removal.is_done_by(if at < count { day } else { day - 1 }) {
      removed += removal.decommission.capacity
    }
  }

  removed
}
