// Works out what pushed a resource inside its headroom.

part of headroom

// `already_short` means that the pool's current use was enough. The other cases name the growth
// model, the workload that moved in, or the host that was removed.
pub type Cause = already_short | growth(Text) | migration(Text) | decommission(Text)

Cause is Shown {
  fn text(self) -> Text {
    match self {
      :already_short => "its current use"
      :growth(model) => "growth ({model})"
      :migration(workload) => "the migration of {workload}"
      :decommission(host) => "the decommission of {host}"
    }
  }
}

// `level` has to be the first that's short of the resource. A day is taken to go in this order:
// whatever makes room, growth, incoming workloads, and removed hosts. This undoes those steps from
// the last one back, and the step whose undoing ends the shortage is the one that began it.
fn Schedule.cause(self, resource: Resource, day: Day, level: Level, model: Str) -> Cause {
  var earlier = level
  for removal in reverse @removals {
    if removal.day != day { continue }
    earlier = @pool.level(earlier.used, earlier.capacity + removal.decommission.capacity)
    if not earlier.is_short_of(resource) { return :decommission(removal.decommission.host) }
  }

  for workload in reverse @workloads {
    if not workload.enters(@pool.name, day) { continue }
    earlier = @pool.level(earlier.used - workload.load, earlier.capacity)
    if not earlier.is_short_of(resource) { return :migration(workload.name) }
  }

  if day == 0 { :already_short } else { :growth(model) }
}

fn Workload.enters(self, pool: Str, day: Day) -> Bool {
  @pool_on(day) == pool and @pool_on(day - 1) != pool
}
