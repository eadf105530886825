// Takes one day in steps, in the order that `Schedule.cause` gives, to see when a resource runs
// short.

part of headroom

// After dawn, there's a step for each of the schedule's visitors, and then one for each of its
// removals. A step changes nothing unless its workload moves in or its host leaves on this day.
type DaySteps {
  schedule: read Schedule,
  resource: Resource,
  day: Day,
  precision: Precision,
  // The arrivals whose swaps are even, to that precision. Their hosts leave at dawn.
  swaps: Set<Text>,
}
  claim 0 <= @day < @schedule.forecasts.size
  claim are_even_swaps(@swaps, @schedule, @resource, @day, @precision)

fn DaySteps.new(
  schedule: Schedule,
  resource: Resource,
  day: Day,
  precision: Precision,
) -> DaySteps {
  proved require 0 <= day < schedule.forecasts.size

  swaps = schedule.even_swaps(resource, day, precision)
  DaySteps { schedule, resource, day, precision, swaps }
}

fn DaySteps.is_short_at_dawn(self) -> Bool {
  claim result == is_short_partway(self, 0) and result == has_begun(@shortage(), 0, 0)

  proof same_dawn(self)
  @is_short_after(0)
}

// Whether it's short at dawn though its use hasn't risen, or today, though its current use fits.
// Only a swap that was rounded to even can do that.
fn DaySteps.is_tipped_by_sliver(self) -> Bool {
  claim if result { has_begun(@shortage(), 0, 0) }

  if not @is_short_at_dawn() { return false }
  if @day == 0 {
    pool = @schedule.pool
    return not pool.level(pool.used, pool.capacity, @schedule.allowance_on(0))
      .is_short_of(@resource)
  }

  @used_after(0).rounded().get(@resource) <= @schedule.used_on(@day - 1).rounded().get(@resource)
}

// The migration or the decommission that began the shortage. No step makes room, so a binary search
// finds it.
fn DaySteps.tipping_change(self) -> Cause {
  proved require not is_short_partway(self, 0)
  claim result is :migration(_) | :decommission(_)
  claim if ends_day_short(@schedule, @resource, @day) { is_cause(result, @shortage()) }

  Schedule { visitors, removals, .. } = @schedule
  var fits = 0, short = visitors.size + removals.size
  while short - fits > 1 {
    invariant not is_short_partway(self, fits)
    invariant short == visitors.size + removals.size or is_short_partway(self, short)

    middle = fits + (short - fits) / 2
    if @is_short_after(middle) { short = middle } else { fits = middle }
  }

  proof step_is_cause(self, fits)
  if fits < visitors.size { return :migration(visitors[fits].workload.name) }
  :decommission(removals[fits - visitors.size].decommission.host)
}

// The figures after `count` steps are added up afresh, since taking a change back out of a rounded
// total doesn't always give the figure from before it.
fn DaySteps.is_short_after(self, count: Int) -> Bool {
  claim result == is_short_partway(self, count)

  pool = @schedule.pool
  capacity = pool.capacity + @schedule.arrived_by(@day) - @removed_after(count)
  pool.level(@used_after(count), capacity, @schedule.allowance_on(@day)).is_short_of(@resource)
}

fn DaySteps.used_after(self, count: Int) -> Resources {
  spec workloads = @schedule.workloads()
  spec answers = @schedule.answers
  spec pool = @schedule.pool.name

  claim identical(
    result,
    remaining_demand(workloads, answers, pool, @day, @schedule.forecasts[@day].demand)
      + load_partway(workloads, answers, pool, @day, count),
  )

  var load = Resources {}
  for at, visitor in @schedule.visitors {
    invariant identical(load, load_partway(workloads[..at], answers, pool, @day, count))

    if visitor.is_here(@day) and (at < count or visitor.is_here(@day - 1)) {
      load += visitor.load_on(@day)
    }
  }

  @schedule.remaining_on(@day) + load
}

fn DaySteps.removed_after(self, count: Int) -> Resources {
  claim identical(
    result,
    done_partway(@schedule.removals, @day, @swaps, count - @schedule.visitors.size),
  )

  host_steps = count - @schedule.visitors.size
  var removed = Resources {}
  for at, loss in @schedule.losses {
    if not loss.is_done_by(@day) { continue }
    if at < host_steps
        or loss.is_done_by(@day - 1)
        or @schedule.removals[at].decommission.is_in_one_of(@swaps) {
      removed += loss.capacity
    }
  }

  removed
}
