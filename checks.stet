// Refuses plans that make no sense, since projecting one could give a false "all clear".

part of headroom

// Why there's no projection. Each case's fields are listed beside it, and the first names the thing
// at fault. A `name` can be that of more than one kind of thing.
pub type Problem =
  | duplicate_name(Text)                // name
  | bad_amount(Text)                    // name
  | bad_headroom(Text)                  // pool
  | bad_forecast(Text, Day)             // pool or workload, the forecast's day
  | unknown_pool(Text, Text)            // name, the pool that it refers to
  | overdue(Text)                       // arrival
  | days_out_of_order(Text)             // workload
  | loads_exceed_use(Text)              // pool
  | unknown_host(Text, Text)            // workload, the host that it migrates off
  | removes_too_much(Text, Day)         // pool, the first such day
  | overflow(Text, Day)                 // pool, the first such day
  | unknown_replacement(Text, Text)     // host, the replacement that it names
  | overdue_replacement(Text, Text)     // arrival, the first host that it replaces
  | overdue_migration(Text, Text, Day)  // workload, the pool that it goes to, the day it was due
  | too_far_apart(Text, Day)            // pool, the first such day

const arrival_advice = "If it hasn't come, give it a new day. If it has, leave it out, "
  + "since it's part of its pool's capacity"

Problem is Shown {
  fn text(self) -> Text {
    match self {
      :duplicate_name(name) => "{name} is in the plan twice"
      :bad_amount(name) => "{name} has an amount that's negative or not finite"
      :bad_headroom(pool) => "{pool} needs a headroom that's an amount, or a fraction from 0 to 1"
      :bad_forecast(name, day) => "the forecast for {name} on day {day} is negative or not finite"
      :unknown_pool(name, pool) => "{name} refers to the pool {pool}, which isn't in the plan"
      :overdue(name) => "{name} was due before today. {arrival_advice}"
      :days_out_of_order(workload) =>
        "{workload} has migrations out of order, or one that's late until before it's due"
      :loads_exceed_use(pool) => "the workloads in {pool} add up to more than it uses"
      :unknown_host(workload, host) =>
        "{workload} migrates off {host}, which isn't decommissioned from the pool that it leaves"
      :removes_too_much(pool, day) =>
        "by day {day}, more capacity is removed from {pool} than it has"
      :overflow(pool, day) => "the totals for {pool} on day {day} are too large for a float"
      :unknown_replacement(host, replacement) =>
        "{host} is replaced by {replacement}, which isn't one of the plan's arrivals"
      :overdue_replacement(arrival, host) =>
        "{arrival}, which replaces {host}, was due before today. {arrival_advice}. Each host that "
          + "it replaces and that's still there then needs a day of 0 and no replacement"
      :overdue_migration(workload, to, due) =>
        "the migration of {workload} to {to}, due on day {due}, should have finished before today. "
          + "If it hasn't, mark it late or stalled. If it has, leave out only that migration and "
          + "any before it, and put {workload} in {to}"
      :too_far_apart(pool, day) =>
        "the figures for {pool} are too far apart in size to tell whether it's short on day {day}"
    }
  }
}

fn Plan.check(self) fails Problem {
  claim succeeds == is_sensible(self)
  claim if succeeds {
    every workload in @workloads {
      every day: Day { is_in_one_pool(@pools, workload, day) }
    }
  }

  pools = @check_pools()
  arrivals = @check_arrivals(pools)
  host_pools = @check_decommissions(pools)
  @check_replacements(arrivals)
  @check_workloads(pools, host_pools)
  @check_loads()
  prove every workload in @workloads {
    every day: Day { is_in_one_pool(@pools, workload, day) }
  } by {
    has_one_pool(@pools, workload, day)
  }
}

// Returns the pools' names.
fn Plan.check_pools(self) -> Set<Text> fails Problem {
  claim succeeds == are_sensible_pools(@pools)
  claim if succeeds { names_pools(result, @pools) }

  var names = Set<Text>()
  for at, pool in @pools {
    invariant are_sensible_pools(@pools[..at]) and names_pools(names, @pools[..at])

    add_name(edit names, pool.name)
    check_amount(pool.name, pool.used)
    check_amount(pool.name, pool.capacity)
    if not pool.headroom.is_valid() { fail :bad_headroom(pool.name) }
  }

  names
}

// Returns the arrivals' names.
fn Plan.check_arrivals(self, pools: Set<Text>) -> Set<Text> fails Problem {
  proved require names_pools(pools, @pools)
  claim succeeds == are_sensible_arrivals(@arrivals, @pools)
  claim if succeeds { names_arrivals(result, @arrivals) }

  var names = Set<Text>()
  for at, arrival in @arrivals {
    invariant are_sensible_arrivals(@arrivals[..at], @pools)
    invariant names_arrivals(names, @arrivals[..at])

    add_name(edit names, arrival.name)
    check_amount(arrival.name, arrival.capacity)
    if not pools.has(arrival.pool) { fail :unknown_pool(arrival.name, arrival.pool) }

    // It has either come, and is in the pool's capacity already, or it hasn't and mustn't count.
    if arrival.day < 0 { fail @overdue_arrival(arrival.name) }
  }

  names
}

// Without its replacement a host goes by its own day, so just leaving that out could keep the host.
fn Plan.overdue_arrival(self, name: Str) -> Problem {
  replaced = @decommissions.first_where(host => host.replacement == name) else return :overdue(name)
  :overdue_replacement(name, replaced.host)
}

// Returns the pool of each host.
fn Plan.check_decommissions(self, pools: Set<Text>) -> Map<Text, Text> fails Problem {
  proved require names_pools(pools, @pools)
  claim succeeds == are_sensible_hosts(@decommissions, @pools)
  claim if succeeds { places_hosts(result, @decommissions) }

  var host_pools = Map<Text, Text>()
  for at, decommission in @decommissions {
    invariant places_hosts(host_pools, @decommissions[..at])

    Decommission { host, pool, capacity, .. } = decommission
    if host_pools.has(host) { fail :duplicate_name(host) }
    check_amount(host, capacity)
    if not pools.has(pool) { fail :unknown_pool(host, pool) }
    host_pools[host] = pool
  }

  host_pools
}

fn Plan.check_replacements(self, arrivals: Set<Text>) fails Problem {
  proved require names_arrivals(arrivals, @arrivals)
  claim succeeds == are_known_replacements(@decommissions, @arrivals)

  for Decommission { host, replacement, .. } in @decommissions {
    if replacement is some(name) and not arrivals.has(name) {
      fail :unknown_replacement(host, name)
    }
  }
}

fn Plan.check_workloads(self, pools: Set<Text>, host_pools: Map<Text, Text>) fails Problem {
  proved require names_pools(pools, @pools), places_hosts(host_pools, @decommissions)
  claim succeeds == are_sensible_workloads(@workloads, @pools, @decommissions)

  var names = Set<Text>()
  for at, workload in @workloads {
    invariant are_sensible_workloads(@workloads[..at], @pools, @decommissions)
    invariant every name: Text {
      names.has(name) == any earlier in @workloads[..at] { earlier.name == name }
    }

    add_name(edit names, workload.name)
    check_amount(workload.name, workload.load)
    if not pools.has(workload.pool) { fail :unknown_pool(workload.name, workload.pool) }
    workload.check_migrations(pools)
    workload.check_hosts(host_pools)
  }
}

fn Plan.check_loads(self) fails Problem {
  claim succeeds == every pool in @pools { loads_fit_use(self, pool) }

  starters = @workloads.group_by(workload => workload.pool)
  for at, pool in @pools {
    invariant every earlier in @pools[..at] { loads_fit_use(self, earlier) }

    own = starters.get(pool.name) else []
    prove identical(own, @workloads.filter(workload => workload.pool == pool.name))
    proof only_starters_have_starting_load(@workloads, pool.name)
    allowance = pool.used.allowance_for(own.size)
    spare = (pool.used - total_load(own)).rounded_to_meet(Resources {}, allowance)
    if not spare.is_amount() { fail :loads_exceed_use(pool.name) }
  }
}

fn total_load(workloads: [Workload]) -> Resources {
  claim every pool: Text {
    if every workload in workloads { workload.pool == pool } {
      identical(result, load_at_start(workloads, pool))
    }
  }

  var load = Resources {}
  for workload in workloads { load += workload.load }
  load
}

fn Workload.check_migrations(self, pools: Set<Text>) fails Problem {
  claim succeeds
    == (has_sensible_days(self) and every migration in @migrations { pools.has(migration.to) })

  if not @migrations.map(migration => migration.due).is_sorted() { fail :days_out_of_order(@name) }
  for migration in @migrations {
    if not pools.has(migration.to) { fail :unknown_pool(@name, migration.to) }
    expected = migration.expected_day() else continue
    if expected < migration.due { fail :days_out_of_order(@name) }

    // Either it has finished, and the pools' use shows that already, or it's late.
    if expected < 0 { fail :overdue_migration(@name, migration.to, migration.due) }
  }
}

// If a misspelled host were let through, the real one wouldn't wait for its migration.
fn Workload.check_hosts(self, host_pools: Map<Text, Text>) fails Problem {
  claim succeeds == every at, migration in @migrations {
    every host in migration.off_hosts { host_pools.get(host) == source(self, at) }
  }

  var from: Str = @pool
  for at, migration in @migrations {
    invariant from == source(self, at)

    for host in migration.off_hosts {
      if host_pools.get(host) != from { fail :unknown_host(@name, host) }
    }

    from = migration.to
  }
}

// Catches what only shows once a day's changes have been added up. An infinite allowance would
// excuse any shortage.
fn Level.check(self, pool: Str, day: Day, allowance: Resources) fails Problem {
  claim succeeds
    == (is_finite_mix(@used) and is_finite_mix(allowance) and is_real_amount(@capacity))

  if not (@used.is_finite() and @capacity.is_finite() and allowance.is_finite()) {
    fail :overflow(pool, day)
  }

  if not @capacity.is_amount() { fail :removes_too_much(pool, day) }
}

fn add_name(edit names: Set<Text>, name: Str) fails Problem {
  if names.has(name) { fail :duplicate_name(name) }
  names.add(name)
}

fn check_amount(name: Str, amount: Resources) fails Problem {
  if not amount.is_amount() { fail :bad_amount(name) }
}

fn Headroom.is_valid(self) -> Bool {
  match self {
    :fixed(amount) => amount.is_amount()
    :fraction(fraction) => Resource.all.all(resource => 0.0 <= fraction.get(resource) <= 1.0)
  }
}
