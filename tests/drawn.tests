// Generates small plans in whole numbers. The package is given those numbers as wholes, thirds,
// sevenths or tenths.

import headroom {
  Arrival, Decommission, Forecast, Headroom, Migration, Plan, Pool, Progress, Projection, Resource,
  Resources, Workload, project,
}

pub const last_day = 12
pub const pool_count = 3
pub const host_count = 2  // in each pool

// The ranges are small, so that changes often meet in one pool on one day.
type PoolIndex = Int where 0 <= it < pool_count
pub type When = Int where 0 <= it <= 6
type Amount = Int where 0 <= it <= 6
pub type Mix = [Amount; 4]

pub table Unit | per_whole: Int {
  whole        | 1
  third        | 3
  seventh      | 7
  tenth        | 10
}

// Its replacement is picked from among the arrivals, if there are any.
pub data DrawnHost { day: When, is_past: Bool, capacity: Mix, pick: When? }

// On the day of a slump there's no demand at all.
pub data DrawnPool {
  spare: Mix,
  margin: Mix,
  is_percent: Bool,
  growth: Mix,
  slump: When?,
  includes_workload_growth: Bool,
  hosts: [DrawnHost; host_count],
}

pub data DrawnArrival { pool: PoolIndex, day: When, capacity: Mix }
pub data DrawnMove { to: PoolIndex, gap: When, delay: When?, is_off: [Bool; host_count] }

// The first move's gap is counted from `days_ago`, so moves may have been due before today. There's
// no forecast for a workload without growth, or on its blank day.
pub data DrawnWorkload {
  pool: PoolIndex,
  load: Mix,
  days_ago: When,
  moves: List<DrawnMove>,
  growth: Mix?,
  blank_day: When?,
}

pub data Drawn {
  unit: Unit,
  pools: [DrawnPool; pool_count],
  arrivals: List<DrawnArrival>,
  workloads: List<DrawnWorkload>,
  has_workload_lookup: Bool,
}

// The model that a workload has on a day, if it has a forecast.
pub fn Drawn.model(self, at: Int, day: Int) -> Text? {
  DrawnWorkload { growth, blank_day, .. } = @workloads[at]
  if not @has_workload_lookup or day == 0 or growth is none or blank_day == day { return none }
  "workload {at}, phase {day / 3 % 2}"
}

pub fn Drawn.load(self, at: Int, resource: Resource, day: Int) -> Int {
  load = @workloads[at].load[Int(resource)]
  growth = @workloads[at].growth else return load
  if @model(at, day) is none { return load }
  max(load + [0, 1, -1, 2, 1, 0, 3][growth[Int(resource)]] * day, 0)
}

pub fn Drawn.starting_load(self, pool: Int, resource: Resource, day: Int = 0) -> Int {
  var total = 0
  for at, workload in @workloads {
    if workload.pool == pool { total += @load(at, resource, day) }
  }

  total
}

pub fn Drawn.used(self, pool: Int, resource: Resource) -> Int {
  @starting_load(pool, resource) + 12
}

pub fn Drawn.capacity(self, pool: Int, resource: Resource) -> Int {
  @used(pool, resource) + 4 * @pools[pool].spare[Int(resource)] + 5
}

// Demand may fall as well as rise, and may fall below the load of the pool's workloads.
pub fn Drawn.demand(self, pool: Int, resource: Resource, day: Int) -> Int {
  if day > 0 and @pools[pool].slump == day { return 0 }
  daily_growth = [-1, -1, 0, 0, 1, -2, 2][@pools[pool].growth[Int(resource)]]
  load_day = if @pools[pool].includes_workload_growth { day } else { 0 }
  max(12 + @starting_load(pool, resource, load_day) + daily_growth * day, 0)
}

pub fn DrawnPool.percent(self, resource: Resource) -> Int { 3 * @margin[Int(resource)] }

pub fn DrawnHost.due(self) -> Int {
  if @is_past { -@day } else { @day }
}

// The position of the arrival that replaces a host.
pub fn Drawn.replacement(self, host: DrawnHost) -> Int? {
  if @arrivals.is_empty() { none } else { host.pick.map(pick => pick % @arrivals.size) }
}

fn DrawnWorkload.due(self, move: Int) -> Int {
  @moves[..move + 1].sum(each => each.gap) - @days_ago
}

// A move that was due before today is late until today at least.
pub fn DrawnWorkload.expected(self, move: Int) -> Int? {
  delay = try @moves.get(move)?.delay
  max(@due(move) + delay, 0)
}

pub fn DrawnWorkload.source(self, move: Int) -> Int {
  if move == 0 { @pool } else { @moves[move - 1].to }
}

pub fn mix(amount: fn(Resource) -> F64) -> Resources {
  Resources {
    cpu: amount(:cpu),
    memory: amount(:memory),
    disk: amount(:disk),
    network: amount(:network),
  }
}

pub fn Unit.given(self, units: fn(Resource) -> Int) -> Resources {
  mix(resource => F64(units(resource)) / F64(@per_whole))
}

pub fn Unit.resources(self, amounts: Mix) -> Resources {
  @given(resource => amounts[Int(resource)])
}

fn DrawnPool.headroom(self, unit: Unit) -> Headroom {
  if not @is_percent { return :fixed(unit.resources(@margin)) }
  :fraction(mix(resource => F64(@percent(resource)) / 100))
}

fn DrawnWorkload.migration(self, at: Int) -> Migration {
  move = @moves[at]
  progress: Progress = match @expected(at) {
    none => :stalled
    some(day) if day == @due(at) => :on_time
    some(day) => :late_until(day)
  }

  var off_hosts = List<Text>()
  for host, is_off in move.is_off {
    if is_off { off_hosts.push("{@source(at)}/{host}") }
  }

  Migration { to: "{move.to}", due: @due(at), off_hosts, progress }
}

pub fn Drawn.plan(self) -> Plan {
  var plan = Plan { pools: [] }
  for at, pool in @pools {
    used = @unit.given(resource => @used(at, resource))
    capacity = @unit.given(resource => @capacity(at, resource))
    plan.pools.push(Pool { name: "{at}", used, capacity, headroom: pool.headroom(@unit) })
    for number, host in pool.hosts {
      plan.decommissions.push(Decommission {
        host: "{at}/{number}",
        pool: "{at}",
        day: host.due(),
        capacity: @unit.resources(host.capacity),
        replacement: @replacement(host).map(arrival => "{arrival}"),
      })
    }
  }

  for at, arrival in @arrivals {
    plan.arrivals.push(Arrival {
      name: "{at}",
      pool: "{arrival.pool}",
      day: arrival.day,
      capacity: @unit.resources(arrival.capacity),
    })
  }

  for at, workload in @workloads {
    migrations = List.filled_by(workload.moves.size, move => workload.migration(move))
    plan.workloads.push(Workload {
      name: "{at}",
      pool: "{workload.pool}",
      load: @unit.resources(workload.load),
      migrations,
    })
  }

  plan
}

pub fn Drawn.forecast(self, pool: Pool, day: Int) -> Forecast {
  at = pool.name.to_int() else panic("a pool is named by its index")
  demand = @unit.given(resource => @demand(at, resource, day))
  Forecast { model: "{pool.name} on day {day}", demand }
}

pub fn workload_index(name: Str) -> Int {
  name.to_int() else panic("a workload is named by its index")
}

pub fn Drawn.workload_forecast(self, workload: Workload, day: Int) -> Forecast? {
  at = workload_index(workload.name)
  Forecast { model: try @model(at, day), demand: @unit.given(resource => @load(at, resource, day)) }
}

// Projects a plan that's made from the drawn one, with just the pools' lookup.
pub fn Drawn.project(self, plan: Plan) -> Projection {
  project(plan, last_day, (pool, day) => @forecast(pool, day))
}

// Projects the drawn plan and any more arrivals, with the workloads' lookup too if it has one.
pub fn Drawn.projection(self, more_arrivals: [Arrival] = []) -> Projection {
  var plan = @plan()
  plan.arrivals.extend(more_arrivals)
  if not @has_workload_lookup { return @project(plan) }
  project(
    plan,
    last_day,
    (pool, day) => @forecast(pool, day),
    (workload, day) => @workload_forecast(workload, day),
  )
}
