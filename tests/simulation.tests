// A plain simulation of a drawn plan. It keeps running totals in whole numbers, follows one
// resource at a time, and shares no code with the package.

import headroom { Cause, Resource }
import ./drawn { Drawn, DrawnPool, Unit, host_count, last_day }

pub fn remaining(drawn: Drawn, pool: Int, resource: Resource, day: Int) -> Int {
  max(drawn.demand(pool, resource, day) - drawn.starting_load(pool, resource, day), 0)
}

// In hundredths of a unit, which makes a percentage exact.
pub fn limit_of(pool: DrawnPool, resource: Resource, capacity: Int) -> Int {
  if pool.is_percent { return capacity * (100 - pool.percent(resource)) }
  100 * (capacity - min(pool.margin[Int(resource)], capacity))
}

// The figure that should be reported for some hundredths of a unit, which is the nearest millionth.
pub fn reported(unit: Unit, hundredths: Int) -> F64 {
  F64((20_000 * hundredths + unit.per_whole).floor_div(2 * unit.per_whole)) / 1e6
}

// `finished` counts each workload's finished moves.
fn Drawn.is_clear(self, pool: Int, host: Int, finished: [Int]) -> Bool {
  for at, workload in @workloads {
    for move in finished[at]..workload.moves.size {
      if workload.source(move) == pool and workload.moves[move].is_off[host] { return false }
    }
  }

  true
}

// The cause is none on a day that isn't short.
pub data Simulated {
  used: Int,
  capacity: Int,
  limit: Int,
  is_removed: [Bool; host_count],
  // Which pool each workload is in.
  places: List<Int>,
  cause: Cause?,
}

pub fn simulate_pool(drawn: Drawn, pool: Int, resource: Resource) -> List<Simulated> {
  column = Int(resource)
  own = drawn.pools[pool]
  var other_demand = drawn.used(pool, resource) - drawn.starting_load(pool, resource)
  var used = drawn.used(pool, resource), capacity = drawn.capacity(pool, resource)
  var finished = List.filled(drawn.workloads.size, 0), is_removed = [false; host_count]
  var has_arrived = List.filled(drawn.arrivals.size, false), days = List<Simulated>()
  for day in 0..=last_day {
    for at, arrival in drawn.arrivals {
      if arrival.day != day { continue }
      has_arrived[at] = true
      if arrival.pool == pool { capacity += arrival.capacity[column] }
    }

    var incoming = List<Int>()
    var top_rise = remaining(drawn, pool, resource, day) - other_demand
    var top_riser = Cause.growth("{pool} on day {day}")
    used += top_rise
    other_demand += top_rise
    for at, workload in drawn.workloads {
      was_here = workload.source(finished[at]) == pool
      while workload.expected(finished[at]) is some(expected) and expected <= day {
        finished[at] += 1
      }

      is_here = workload.source(finished[at]) == pool
      earlier_load = drawn.load(at, resource, max(day - 1, 0))
      if was_here and not is_here { used -= earlier_load }
      if is_here and not was_here { incoming.push(at) }
      if was_here and is_here {
        rise = drawn.load(at, resource, day) - earlier_load
        used += rise
        if rise > top_rise {
          top_rise = rise
          top_riser = :workload_growth("{at}", drawn.model(at, day))
        }
      }
    }

    for at, arrival in drawn.arrivals {
      if arrival.day != day or arrival.pool != pool { continue }
      swapped = List
        .filled_by(host_count, number => number)
        .filter(
          number => drawn.replacement(own.hosts[number]) == at
            and drawn.is_clear(pool, number, finished)
        )

      outgoing = swapped.sum(number => Int(own.hosts[number].capacity[column]))
      if outgoing > arrival.capacity[column] { continue }
      capacity -= outgoing
      for number in swapped { is_removed[number] = true }
    }

    var cause: Cause? = none
    if 100 * used > limit_of(own, resource, capacity) {
      cause = if day == 0 { :already_short } else { top_riser }
    }

    for at in incoming {
      used += drawn.load(at, resource, day)
      if cause is none and 100 * used > limit_of(own, resource, capacity) {
        cause = :migration("{at}")
      }
    }

    for number, host in own.hosts {
      is_due = if drawn.replacement(host) is some(at) { has_arrived[at] } else { day >= host.due() }
      if is_removed[number] or not is_due or not drawn.is_clear(pool, number, finished) { continue }

      is_removed[number] = true
      capacity -= host.capacity[column]
      if cause is none and 100 * used > limit_of(own, resource, capacity) {
        cause = :decommission("{pool}/{number}")
      }
    }

    days.push(Simulated {
      used,
      capacity,
      limit: limit_of(own, resource, capacity),
      is_removed,
      places: List.filled_by(finished.size, at => drawn.workloads[at].source(finished[at])),
      cause,
    })
  }

  days
}
