// Works out what pushed a resource inside its headroom.

part of headroom

// `already_short` means that the pool's current use was enough. The other cases name the pool's
// growth model, the workload that moved in, the host that was removed, or the workload that grew
// and its model. It has none if it rose by going back to the plan's load, on a day without a
// forecast.
pub type Cause =
  | already_short
  | growth(Text)
  | migration(Text)
  | decommission(Text)
  | workload_growth(Text, Text?)

Cause is Shown {
  fn text(self) -> Text {
    match self {
      :already_short => "its current use"
      :growth(model) => "growth ({model})"
      :migration(workload) => "the migration of {workload}"
      :decommission(host) => "the decommission of {host}"
      :workload_growth(workload, model) => "the growth of {workload} ({model else "no forecast"})"
    }
  }
}

// The cause is whatever tips the resource over, with the day taken to go in this order:
// 1. At dawn, hardware arrives, even swaps are made, workloads leave, and demand grows.
// 2. Workloads move in, one at a time.
// 3. The other hosts leave, one at a time.
//
// The pool has to be short of the resource at the end of the day.
fn Schedule.cause(self, resource: Resource, day: Day) -> Cause {
  require 0 <= day < @forecasts.size
  claim if ends_day_short(self, resource, day) { explains(result, @shortage(resource, day)) }
  claim if day > 0 { is_scheduled_riser(result, self, resource, day) }

  steps = @steps_of(resource, day)
  if steps.is_short_at_dawn() {
    return if day == 0 { :already_short } else { @growth_cause(resource, day) }
  }

  steps.tipping_change()
}

// Swaps are judged to six decimals, with one exception. If the sliver that the rounding lets pass
// is what tips the pool over, they're judged unrounded, so that the swap's host can be named.
fn Schedule.steps_of(self, resource: Resource, day: Day) -> DaySteps {
  require 0 <= day < @forecasts.size
  claim identical(result.schedule, self) and result.resource == resource and result.day == day
  claim result.precision is :six_decimals or has_begun(@shortage(resource, day), 0, 0)

  steps = DaySteps(self, resource, day, :six_decimals)
  if steps.is_tipped_by_sliver() { DaySteps(self, resource, day, :unrounded) } else { steps }
}

// Names what rose most since the day before. Rises that round to zero tie with no rise at all, so
// the pool only takes part if it rose, and by more than the allowance.
fn Schedule.growth_cause(self, resource: Resource, day: Day) -> Cause {
  require 0 < day < @forecasts.size
  claim result is :workload_growth(_, _) or result == :growth(@forecasts[day].model)
  claim is_scheduled_riser(result, self, resource, day)

  own = Cause.growth(@forecasts[day].model)
  Riser { name, rise } = @top_riser(resource, day) else return own
  own_rise = @remaining_on(day).get(resource) - @remaining_on(day - 1).get(resource)
  if own_rise > @allowance_on(day).get(resource) and to_millionths(own_rise) >= rise { return own }
  :workload_growth(name, @answers.get(name)?.model_on(day))
}

// A workload, and how much its load rose, to six decimals.
type Riser { name: Str, rise: F64 }

// Of the workloads that were here yesterday too, the first that rose most, or none if none rose.
fn Schedule.top_riser(self, resource: Resource, day: Day) -> Riser? {
  spec rises = Rises { answers: @answers, pool: @pool.name, resource, day }

  proved require day > 0
  claim is_top_riser(result, rises, @workloads())

  var top: Riser? = none
  for at, visitor in @visitors {
    invariant is_top_riser(top, rises, @workloads()[..at])

    rise = visitor.load_on(day).get(resource) - visitor.load_on(day - 1).get(resource)
    if rise > 0.0 and visitor.is_here(day) and visitor.is_here(day - 1) {
      riser = Riser { name: visitor.workload.name, rise: to_millionths(rise) }
      if top is some(leader) and leader.rise >= riser.rise { continue }
      top = riser
    }
  }

  top
}
