// Compares the package with a plain simulation on generated plans. The simulation keeps running
// totals in whole numbers, follows one resource at a time, and shares no code with the package.

import headroom {
  Arrival, Cause, Decommission, Forecast, Migration, Plan, Pool, Progress, Resource, Resources,
  Workload, project,
}

const last_day = 12
const pool_count = 3
const host_count = 2  // in each pool

// The ranges are small, so that changes often meet in one pool on one day.
type PoolIndex = Int where 0 <= it < pool_count
type When = Int where 0 <= it <= 6
type Amount = Int where 0 <= it <= 6
type Mix = [Amount; 4]

data DrawnHost { day: When, capacity: Mix }
data DrawnPool { spare: Mix, margin: Mix, growth: Mix, hosts: [DrawnHost; host_count] }
data DrawnArrival { pool: PoolIndex, day: When, capacity: Mix }
data DrawnMove { to: PoolIndex, gap: When, delay: When?, is_off: [Bool; host_count] }
data DrawnWorkload { pool: PoolIndex, load: Mix, moves: List<DrawnMove> }

data Drawn {
  pools: [DrawnPool; pool_count],
  arrivals: List<DrawnArrival>,
  workloads: List<DrawnWorkload>,
}

fn Drawn.used(self, pool: Int, resource: Resource) -> Int {
  @workloads.filter(workload => workload.pool == pool).sum(workload => workload.load[Int(resource)])
    + 12
}

fn Drawn.capacity(self, pool: Int, resource: Resource) -> Int {
  @used(pool, resource) + 4 * @pools[pool].spare[Int(resource)] + 5
}

// Demand may fall as well as rise.
fn Drawn.daily_growth(self, pool: Int, resource: Resource) -> Int {
  @pools[pool].growth[Int(resource)] / 2 - 1
}

fn DrawnWorkload.due(self, move: Int) -> Int { @moves[..move + 1].sum(each => each.gap) }

fn DrawnWorkload.source(self, move: Int) -> Int {
  if move == 0 { @pool } else { @moves[move - 1].to }
}

fn mix(amount: fn(Resource) -> Int) -> Resources {
  Resources {
    cpu: F64(amount(:cpu)),
    memory: F64(amount(:memory)),
    disk: F64(amount(:disk)),
    network: F64(amount(:network)),
  }
}

fn resources(amounts: Mix) -> Resources { mix(resource => amounts[Int(resource)]) }

fn DrawnWorkload.migration(self, at: Int) -> Migration {
  move = @moves[at]
  progress: Progress = match move.delay {
    none => :stalled
    some(0) => :on_time
    some(days) => :late_until(@due(at) + days)
  }

  var off_hosts = List<Text>()
  for host, is_off in move.is_off {
    if is_off { off_hosts.push("{@source(at)}/{host}") }
  }

  Migration { to: "{move.to}", due: @due(at), off_hosts, progress }
}

fn Drawn.plan(self) -> Plan {
  var plan = Plan { pools: [] }
  for at, pool in @pools {
    used = mix(resource => @used(at, resource))
    capacity = mix(resource => @capacity(at, resource))
    plan.pools.push(Pool { name: "{at}", used, capacity, headroom: :fixed(resources(pool.margin)) })
    for number, host in pool.hosts {
      plan.decommissions.push(Decommission {
        host: "{at}/{number}",
        pool: "{at}",
        day: host.day,
        capacity: resources(host.capacity),
      })
    }
  }

  for at, arrival in @arrivals {
    plan.arrivals.push(Arrival {
      name: "{at}",
      pool: "{arrival.pool}",
      day: arrival.day,
      capacity: resources(arrival.capacity),
    })
  }

  for at, workload in @workloads {
    migrations = List.filled_by(workload.moves.size, move => workload.migration(move))
    plan.workloads.push(Workload {
      name: "{at}",
      pool: "{workload.pool}",
      load: resources(workload.load),
      migrations,
    })
  }

  plan
}

// `finished` counts each workload's finished moves.
fn Drawn.is_clear(self, pool: Int, host: Int, finished: [Int]) -> Bool {
  for at, workload in @workloads {
    for move in finished[at]..workload.moves.size {
      if workload.source(move) == pool and workload.moves[move].is_off[host] { return false }
    }
  }

  true
}

// The cause is none on a day that isn't short.
data Simulated { used: Int, capacity: Int, cause: Cause? }

fn Drawn.simulate_pool(self, pool: Int, resource: Resource) -> List<Simulated> {
  column = Int(resource)
  margin = @pools[pool].margin[column]
  var used = @used(pool, resource), capacity = @capacity(pool, resource)
  var finished = List.filled(@workloads.size, 0), is_removed = [false; host_count]
  var days = List<Simulated>()
  for day in 0..=last_day {
    for arrival in @arrivals {
      if arrival.pool == pool and arrival.day == day { capacity += arrival.capacity[column] }
    }

    var incoming = List<Int>()
    for at, workload in @workloads {
      was_here = workload.source(finished[at]) == pool
      while workload.moves.get(finished[at])?.delay is some(delay)
          and workload.due(finished[at]) + delay <= day {
        finished[at] += 1
      }

      is_here = workload.source(finished[at]) == pool
      if was_here and not is_here { used -= workload.load[column] }
      if is_here and not was_here { incoming.push(at) }
    }

    var cause: Cause? = none
    if day > 0 { used += @daily_growth(pool, resource) }
    if used > capacity - margin {
      cause = if day == 0 { :already_short } else { :growth("linear") }
    }

    for at in incoming {
      used += @workloads[at].load[column]
      if cause is none and used > capacity - margin { cause = :migration("{at}") }
    }

    for number, host in @pools[pool].hosts {
      if is_removed[number] or day < host.day or not @is_clear(pool, number, finished) { continue }
      is_removed[number] = true
      capacity -= host.capacity[column]
      if cause is none and used > capacity - margin { cause = :decommission("{pool}/{number}") }
    }

    days.push(Simulated { used, capacity, cause })
  }

  days
}

fn Drawn.forecast(self, pool: Pool, day: Int) -> Forecast {
  at = pool.name.to_int() else panic("a pool is named by its index")
  growth = mix(resource => @daily_growth(at, resource))
  Forecast { model: "linear", demand: pool.used + growth * F64(day) }
}

test "every figure, exhaustion day and cause agrees with the simulation" (drawn: Drawn) {
  projection = project(drawn.plan(), last_day, (pool, day) => drawn.forecast(pool, day))
  expect projection.pools.size == pool_count
  for pool, outlook in projection.pools {
    runs = Resource.all.map(resource => drawn.simulate_pool(pool, resource))
    var first_short: Int? = none
    for day in reverse 0..last_day + 1 {
      expect outlook.days[day].used == mix(resource => runs[Int(resource)][day].used)
      expect outlook.days[day].capacity == mix(resource => runs[Int(resource)][day].capacity)
      if runs.any(run => run[day].cause is not none) { first_short = day }
    }

    expect outlook.exhaustion?.day == first_short
    exhaustion = outlook.exhaustion else continue
    expect exhaustion.shortfalls.map(each => (each.resource, each.cause))
      == Resource.all.filter_map(
        resource => (resource, try runs[Int(resource)][exhaustion.day].cause)
      )
  }
}

test "the pools together use just what's forecast, wherever the workloads are" (drawn: Drawn) {
  plan = drawn.plan()
  projection = project(plan, last_day, (pool, day) => drawn.forecast(pool, day))
  for day in 0..=last_day {
    var difference = Resources {}
    for at, pool in plan.pools {
      difference += projection.pools[at].days[day].used - drawn.forecast(pool, day).demand
    }

    expect difference == Resources {}
  }
}
