// Works out what a plan does to one pool on each day.

part of headroom

// The parts of a plan that touch one pool. Each day's figures are worked out afresh from these, and
// not from the day before, so that rounding errors can't build up.
type Schedule { pool: Pool, arrivals: List<Arrival> }

fn Plan.schedule_for(self, pool: Pool) -> Schedule {
  Schedule { pool, arrivals: @arrivals.filter(arrival => arrival.pool == pool.name) }
}

fn Schedule.capacity_on(self, day: Day) -> Resources {
  arrived = @arrivals.filter(arrival => arrival.day <= day)
  @pool.capacity + total(arrived.map(arrival => arrival.capacity))
}
