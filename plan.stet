// What the caller knows and intends: the pools as they are now, and the changes to come.

part of headroom

// A number of days from today, which is day 0.
pub type Day = Int

pub data Plan {
  pools: List<Pool>,
  arrivals: List<Arrival> = [],
  workloads: List<Workload> = [],
  decommissions: List<Decommission> = [],
}

// A pool as it is now, before any of the plan's changes.
pub data Pool { name: Text, used: Resources, capacity: Resources, headroom: Headroom }

// What a pool has to keep free: an amount, or a fraction of each day's capacity, from 0 to 1.
pub type Headroom = fixed(Resources) | fraction(Resources)

// New hardware, which counts from its day onward.
pub data Arrival { name: Text, pool: Text, day: Day, capacity: Resources }

// A part of what `pool` uses now, which can migrate or have a forecast of its own. Any migrations
// happen in order, so each starts where the last one ended, and can't finish before it.
pub data Workload { name: Text, pool: Text, load: Resources, migrations: List<Migration> }

// A move to the pool `to`, which is scheduled to finish on the day `due`.
pub data Migration {
  to: Text,
  due: Day,
  // The decommissioned hosts that have to wait for this move. It has no default, since a host whose
  // migration was overlooked would be removed too early.
  off_hosts: List<Text>,
  progress: Progress = :on_time,
}

// A stalled migration is late with no end in sight, so it never finishes.
pub type Progress = on_time | late_until(Day) | stalled

// An old host, whose capacity leaves its pool on `day`, or once the migrations off it have finished
// if that's later.
pub data Decommission {
  host: Text,
  pool: Text,
  day: Day,
  capacity: Resources,
  // The name of one of the plan's arrivals, in any pool. Its day then takes the place of `day`.
  replacement: Text? = none,
}

// The same percentage of every resource.
pub fn Headroom.percent(percent: F64) -> Headroom {
  claim result is :fraction(part)
    and every resource: Resource { identical(amount_of(part, resource), percent / 100.0) }

  :fraction(Resources { cpu: percent, memory: percent, disk: percent, network: percent } / 100)
}

// The most that a pool of this capacity can use without falling inside its headroom. It can't
// keep more free than it has, so this is never below zero.
fn Headroom.limit(self, capacity: Resources) -> Resources {
  claim is_never_negative(result)

  margin = match self {
    :fixed(amount) => amount
    :fraction(fraction) => capacity * fraction
  }

  capacity.beyond(margin)
}
