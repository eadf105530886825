// Compares the package with a plain simulation on generated plans. The simulation keeps running
// totals in whole numbers, follows one resource at a time, and shares no code with the package.
// The package is given those numbers as wholes, thirds, sevenths or tenths.

import headroom {
  Arrival, Cause, Decommission, Exhaustion, Forecast, Headroom, Level, Migration, Outlook, Plan,
  Pool, Progress, Projection, Resource, Resources, Shortfall, Workload, project,
}

pub const last_day = 12
pub const pool_count = 3
const host_count = 2  // in each pool

// The ranges are small, so that changes often meet in one pool on one day.
type PoolIndex = Int where 0 <= it < pool_count
type When = Int where 0 <= it <= 6
type Amount = Int where 0 <= it <= 6
pub type Mix = [Amount; 4]

pub table Unit | per_whole: Int {
  whole        | 1
  third        | 3
  seventh      | 7
  tenth        | 10
}

// Its replacement is picked from among the arrivals, if there are any.
data DrawnHost { day: When, is_past: Bool, capacity: Mix, pick: When? }

// On the day of a slump there's no demand at all.
pub data DrawnPool {
  spare: Mix,
  margin: Mix,
  is_percent: Bool,
  growth: Mix,
  slump: When?,
  includes_workload_growth: Bool,
  hosts: [DrawnHost; host_count],
}

data DrawnArrival { pool: PoolIndex, day: When, capacity: Mix }
data DrawnMove { to: PoolIndex, gap: When, delay: When?, is_off: [Bool; host_count] }

// The first move's gap is counted from `days_ago`, so moves may have been due before today. There's
// no forecast for a workload without growth, or on its blank day.
data DrawnWorkload {
  pool: PoolIndex,
  load: Mix,
  days_ago: When,
  moves: List<DrawnMove>,
  growth: Mix?,
  blank_day: When?,
}

pub data Drawn {
  unit: Unit,
  pools: [DrawnPool; pool_count],
  arrivals: List<DrawnArrival>,
  workloads: List<DrawnWorkload>,
  has_workload_lookup: Bool,
}

// The model that a workload has on a day, if it has a forecast.
fn Drawn.model(self, at: Int, day: Int) -> Text? {
  DrawnWorkload { growth, blank_day, .. } = @workloads[at]
  if not @has_workload_lookup or day == 0 or growth is none or blank_day == day { return none }
  "workload {at}, phase {day / 3 % 2}"
}

fn Drawn.load(self, at: Int, resource: Resource, day: Int) -> Int {
  load = @workloads[at].load[Int(resource)]
  growth = @workloads[at].growth else return load
  if @model(at, day) is none { return load }
  max(load + [0, 1, -1, 2, 1, 0, 3][growth[Int(resource)]] * day, 0)
}

fn Drawn.starting_load(self, pool: Int, resource: Resource, day: Int = 0) -> Int {
  var total = 0
  for at, workload in @workloads {
    if workload.pool == pool { total += @load(at, resource, day) }
  }

  total
}

fn Drawn.used(self, pool: Int, resource: Resource) -> Int { @starting_load(pool, resource) + 12 }

fn Drawn.capacity(self, pool: Int, resource: Resource) -> Int {
  @used(pool, resource) + 4 * @pools[pool].spare[Int(resource)] + 5
}

// Demand may fall as well as rise, and may fall below the load of the pool's workloads.
fn Drawn.demand(self, pool: Int, resource: Resource, day: Int) -> Int {
  if day > 0 and @pools[pool].slump == day { return 0 }
  daily_growth = [-1, -1, 0, 0, 1, -2, 2][@pools[pool].growth[Int(resource)]]
  load_day = if @pools[pool].includes_workload_growth { day } else { 0 }
  max(12 + @starting_load(pool, resource, load_day) + daily_growth * day, 0)
}

fn Drawn.remaining(self, pool: Int, resource: Resource, day: Int) -> Int {
  max(@demand(pool, resource, day) - @starting_load(pool, resource, day), 0)
}

fn DrawnPool.percent(self, resource: Resource) -> Int { 3 * @margin[Int(resource)] }

// In hundredths of a unit, which makes a percentage exact.
pub fn DrawnPool.limit(self, resource: Resource, capacity: Int) -> Int {
  if @is_percent { return capacity * (100 - @percent(resource)) }
  100 * (capacity - min(@margin[Int(resource)], capacity))
}

fn DrawnHost.due(self) -> Int {
  if @is_past { -@day } else { @day }
}

// The position of the arrival that replaces a host.
fn Drawn.replacement(self, host: DrawnHost) -> Int? {
  if @arrivals.is_empty() { none } else { host.pick.map(pick => pick % @arrivals.size) }
}

fn DrawnWorkload.due(self, move: Int) -> Int {
  @moves[..move + 1].sum(each => each.gap) - @days_ago
}

// A move that was due before today is late until today at least.
fn DrawnWorkload.expected(self, move: Int) -> Int? {
  delay = try @moves.get(move)?.delay
  max(@due(move) + delay, 0)
}

fn DrawnWorkload.source(self, move: Int) -> Int {
  if move == 0 { @pool } else { @moves[move - 1].to }
}

fn mix(amount: fn(Resource) -> F64) -> Resources {
  Resources {
    cpu: amount(:cpu),
    memory: amount(:memory),
    disk: amount(:disk),
    network: amount(:network),
  }
}

fn Unit.given(self, units: fn(Resource) -> Int) -> Resources {
  mix(resource => F64(units(resource)) / F64(@per_whole))
}

pub fn Unit.resources(self, amounts: Mix) -> Resources {
  @given(resource => amounts[Int(resource)])
}

// The figure that should be reported for some hundredths of a unit, which is the nearest millionth.
fn Unit.reported(self, hundredths: Int) -> F64 {
  F64((20_000 * hundredths + @per_whole).floor_div(2 * @per_whole)) / 1e6
}

fn DrawnPool.headroom(self, unit: Unit) -> Headroom {
  if not @is_percent { return :fixed(unit.resources(@margin)) }
  :fraction(mix(resource => F64(@percent(resource)) / 100))
}

fn DrawnWorkload.migration(self, at: Int) -> Migration {
  move = @moves[at]
  progress: Progress = match @expected(at) {
    none => :stalled
    some(day) if day == @due(at) => :on_time
    some(day) => :late_until(day)
  }

  var off_hosts = List<Text>()
  for host, is_off in move.is_off {
    if is_off { off_hosts.push("{@source(at)}/{host}") }
  }

  Migration { to: "{move.to}", due: @due(at), off_hosts, progress }
}

pub fn Drawn.plan(self) -> Plan {
  var plan = Plan { pools: [] }
  for at, pool in @pools {
    used = @unit.given(resource => @used(at, resource))
    capacity = @unit.given(resource => @capacity(at, resource))
    plan.pools.push(Pool { name: "{at}", used, capacity, headroom: pool.headroom(@unit) })
    for number, host in pool.hosts {
      plan.decommissions.push(Decommission {
        host: "{at}/{number}",
        pool: "{at}",
        day: host.due(),
        capacity: @unit.resources(host.capacity),
        replacement: @replacement(host).map(arrival => "{arrival}"),
      })
    }
  }

  for at, arrival in @arrivals {
    plan.arrivals.push(Arrival {
      name: "{at}",
      pool: "{arrival.pool}",
      day: arrival.day,
      capacity: @unit.resources(arrival.capacity),
    })
  }

  for at, workload in @workloads {
    migrations = List.filled_by(workload.moves.size, move => workload.migration(move))
    plan.workloads.push(Workload {
      name: "{at}",
      pool: "{workload.pool}",
      load: @unit.resources(workload.load),
      migrations,
    })
  }

  plan
}

// `finished` counts each workload's finished moves.
fn Drawn.is_clear(self, pool: Int, host: Int, finished: [Int]) -> Bool {
  for at, workload in @workloads {
    for move in finished[at]..workload.moves.size {
      if workload.source(move) == pool and workload.moves[move].is_off[host] { return false }
    }
  }

  true
}

// The cause is none on a day that isn't short.
pub data Simulated {
  used: Int,
  capacity: Int,
  limit: Int,
  is_removed: [Bool; host_count],
  cause: Cause?,
}

pub fn Drawn.simulate_pool(self, pool: Int, resource: Resource) -> List<Simulated> {
  column = Int(resource)
  drawn = @pools[pool]
  var other_demand = @used(pool, resource) - @starting_load(pool, resource)
  var used = @used(pool, resource), capacity = @capacity(pool, resource)
  var finished = List.filled(@workloads.size, 0), is_removed = [false; host_count]
  var has_arrived = List.filled(@arrivals.size, false), days = List<Simulated>()
  for day in 0..=last_day {
    for at, arrival in @arrivals {
      if arrival.day != day { continue }
      has_arrived[at] = true
      if arrival.pool == pool { capacity += arrival.capacity[column] }
    }

    var incoming = List<Int>()
    var top_rise = @remaining(pool, resource, day) - other_demand
    var top_riser = Cause.growth("{pool} on day {day}")
    used += top_rise
    other_demand += top_rise
    for at, workload in @workloads {
      was_here = workload.source(finished[at]) == pool
      while workload.expected(finished[at]) is some(expected) and expected <= day {
        finished[at] += 1
      }

      is_here = workload.source(finished[at]) == pool
      earlier_load = @load(at, resource, max(day - 1, 0))
      if was_here and not is_here { used -= earlier_load }
      if is_here and not was_here { incoming.push(at) }
      if was_here and is_here {
        rise = @load(at, resource, day) - earlier_load
        used += rise
        if rise > top_rise {
          top_rise = rise
          top_riser = :workload_growth("{at}", @model(at, day))
        }
      }
    }

    for at, arrival in @arrivals {
      if arrival.day != day or arrival.pool != pool { continue }
      swapped = List
        .filled_by(host_count, number => number)
        .filter(
          number => @replacement(drawn.hosts[number]) == at and @is_clear(pool, number, finished)
        )

      outgoing = swapped.sum(number => Int(drawn.hosts[number].capacity[column]))
      if outgoing > arrival.capacity[column] { continue }
      capacity -= outgoing
      for number in swapped { is_removed[number] = true }
    }

    var cause: Cause? = none
    if 100 * used > drawn.limit(resource, capacity) {
      cause = if day == 0 { :already_short } else { top_riser }
    }

    for at in incoming {
      used += @load(at, resource, day)
      if cause is none and 100 * used > drawn.limit(resource, capacity) {
        cause = :migration("{at}")
      }
    }

    for number, host in drawn.hosts {
      is_due = if @replacement(host) is some(at) { has_arrived[at] } else { day >= host.due() }
      if is_removed[number] or not is_due or not @is_clear(pool, number, finished) { continue }

      is_removed[number] = true
      capacity -= host.capacity[column]
      if cause is none and 100 * used > drawn.limit(resource, capacity) {
        cause = :decommission("{pool}/{number}")
      }
    }

    days.push(Simulated {
      used,
      capacity,
      limit: drawn.limit(resource, capacity),
      is_removed,
      cause,
    })
  }

  days
}

pub fn Drawn.forecast(self, pool: Pool, day: Int) -> Forecast {
  at = pool.name.to_int() else panic("a pool is named by its index")
  demand = @unit.given(resource => @demand(at, resource, day))
  Forecast { model: "{pool.name} on day {day}", demand }
}

fn workload_index(name: Str) -> Int { name.to_int() else panic("a workload is named by its index") }

pub fn Drawn.workload_forecast(self, workload: Workload, day: Int) -> Forecast? {
  at = workload_index(workload.name)
  Forecast { model: try @model(at, day), demand: @unit.given(resource => @load(at, resource, day)) }
}

fn Drawn.projection(self) -> Projection {
  if not @has_workload_lookup {
    return project(@plan(), last_day, (pool, day) => @forecast(pool, day))
  }

  project(
    @plan(),
    last_day,
    (pool, day) => @forecast(pool, day),
    (workload, day) => @workload_forecast(workload, day),
  )
}

test "every figure, exhaustion day and cause agrees with the simulation" (drawn: Drawn) {
  projection = drawn.projection()
  unit = drawn.unit
  expect projection.pools.size == pool_count
  for pool, outlook in projection.pools {
    runs = Resource.all.map(resource => drawn.simulate_pool(pool, resource))
    var first_short: Int? = none
    for day in reverse 0..last_day + 1 {
      expect outlook.days[day] == Level {
        used: mix(resource => unit.reported(100 * runs[Int(resource)][day].used)),
        capacity: mix(resource => unit.reported(100 * runs[Int(resource)][day].capacity)),
        limit: mix(resource => unit.reported(runs[Int(resource)][day].limit)),
      }

      if runs.any(run => run[day].cause is not none) { first_short = day }
    }

    expect outlook.exhaustion?.day == first_short
    exhaustion = outlook.exhaustion else continue
    expect exhaustion.shortfalls == Resource.all.filter_map(resource => {
      Simulated { used, limit, cause, .. } = runs[Int(resource)][exhaustion.day]
      Shortfall {
        resource,
        used: unit.reported(100 * used),
        limit: unit.reported(limit),
        cause: try cause,
      }
    })
  }
}

test "every removal day agrees with the simulation" (drawn: Drawn) {
  removals = drawn.projection().removals
  expect removals.size == pool_count * host_count
  for pool in 0..pool_count {
    for day, simulated in drawn.simulate_pool(pool, :cpu) {
      for host, is_removed in simulated.is_removed {
        expect is_removed == (removals[pool * host_count + host].day is some(from) and from <= day)
      }
    }
  }
}

// A host that's set by hand isn't part of a swap, so only the causes can differ.
fn without_causes(take projection: Projection) -> List<Outlook> {
  var pools = projection.pools
  for edit outlook in pools {
    if edit outlook.exhaustion is some(exhaustion) {
      for edit shortfall in exhaustion.shortfalls { shortfall.cause = :already_short }
    }
  }

  pools
}

test "a replacement gives just the figures that setting the host's day by hand does" (
  drawn: Drawn,
) {
  var by_hand = drawn.plan()
  for edit host in by_hand.decommissions {
    arrival = by_hand.arrivals.first_where(each => each.name == host.replacement) else continue
    host.day = arrival.day
    host.replacement = none
  }

  expect without_causes(project(drawn.plan(), last_day, (pool, day) => drawn.forecast(pool, day)))
    == without_causes(project(by_hand, last_day, (pool, day) => drawn.forecast(pool, day)))
}

test "no host leaves before its replacement has arrived" (drawn: Drawn) {
  arrivals = drawn.plan().arrivals
  for removal in drawn.projection().removals {
    replacement = removal.decommission.replacement else continue
    day = removal.day else continue
    expect arrivals.any(arrival => arrival.name == replacement and arrival.day <= day)
  }
}

// The hosts keep their own days, and the migrations off them.
test "swapping every host for as much capacity leaves no pool with less on any day" (
  drawn: Drawn,
  days: [When; pool_count * host_count],
) {
  var plan = drawn.plan()
  without_swaps = Plan { pools: plan.pools, arrivals: plan.arrivals }
  for at, edit host in plan.decommissions {
    name = "new {host.host}"
    plan.arrivals.push(Arrival { name, pool: host.pool, day: days[at], capacity: host.capacity })
    host.replacement = name
  }

  before = project(without_swaps, last_day, (pool, day) => drawn.forecast(pool, day)).pools
  for at, outlook in project(plan, last_day, (pool, day) => drawn.forecast(pool, day)).pools {
    for day, level in outlook.days {
      least = before[at].days[day].capacity
      expect Resource.all.all(resource => level.capacity.get(resource) >= least.get(resource))
    }
  }
}

// Each pool gets one more swap, of two hosts for just what they add up to. On the day that a pool
// runs short is when it could be blamed.
test "an even swap changes neither when a pool is short nor why" (
  drawn: Drawn,
  sizes: [Mix; 2],
  is_listed_first: Bool,
) {
  var plan = drawn.plan()
  before = project(plan, last_day, (pool, day) => drawn.forecast(pool, day)).pools
  for Outlook { pool, exhaustion, .. } in before {
    name = "rack for {pool}"
    capacity = drawn.unit.given(resource => sizes.sum(size => Int(size[Int(resource)])))
    plan.arrivals.push(Arrival { name, pool, day: exhaustion?.day else 3, capacity })
    for at, size in sizes {
      plan.decommissions.insert(
        if is_listed_first { 0 } else { plan.decommissions.size },
        Decommission {
          host: "{name}/{at}",
          pool,
          day: 0,
          capacity: drawn.unit.resources(size),
          replacement: name,
        },
      )
    }
  }

  expect project(plan, last_day, (pool, day) => drawn.forecast(pool, day)).pools == before
}

// Workloads count in full, so a forecast that's below their load is taken to be their load.
test "the pools together use just what's forecast, wherever the workloads are" (drawn: Drawn) {
  pools = drawn.projection().pools
  for day in 0..=last_day {
    for resource in Resource.all {
      var difference = 0
      for at, outlook in pools {
        units = outlook.days[day].used.get(resource) * F64(drawn.unit.per_whole)
        difference += units.round().to_int() else panic("the figures are small")
        difference -= max(drawn.demand(at, resource, day), drawn.starting_load(at, resource, day))
      }

      expect difference == 0
    }
  }
}

// This doesn't depend on the order in which a day is taken to go.
test "nothing is blamed for a shortage that it didn't add to" (drawn: Drawn) {
  plan = drawn.plan()
  for pool, outlook in drawn.projection().pools {
    Exhaustion { day, shortfalls } = outlook.exhaustion else continue
    for Shortfall { resource, cause, .. } in shortfalls {
      match cause {
        :already_short => expect day == 0
          and 100 * drawn.used(pool, resource)
            > drawn.pools[pool].limit(resource, drawn.capacity(pool, resource))
        :growth(_) => expect day > 0
          and drawn.remaining(pool, resource, day) > drawn.remaining(pool, resource, day - 1)
        :workload_growth(name, _) => expect day > 0
          and drawn.load(workload_index(name), resource, day)
            > drawn.load(workload_index(name), resource, day - 1)
        :migration(name) => expect drawn.load(workload_index(name), resource, day) > 0
        :decommission(host) => expect plan.decommissions.any(
          each => each.host == host and each.capacity.get(resource) > 0.0
        )
      }
    }
  }
}
