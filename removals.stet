// Decides when each decommissioned host leaves its pool.

part of headroom

// The day is the first on which the host's capacity is gone, and may be after the projection's last
// day. It's none if the host is waiting for a stalled migration.
pub data Removal { decommission: Decommission, day: Day? }

fn Removal.is_done_by(self, day: Day) -> Bool { @day is some(removed) and removed <= day }

fn Plan.removals(self) -> List<Removal> {
  @decommissions.map(decommission => Removal { decommission, day: @removal_day(decommission) })
}

fn Plan.removal_day(self, decommission: Decommission) -> Day? {
  var day = max(decommission.day, 0)
  for workload in @workloads { day = max(day, try workload.day_clear_of(decommission.host)) }
  day
}

// The first day, from today on, by which all of a workload's migrations off a host have finished.
fn Workload.day_clear_of(self, host: Str) -> Day? {
  last = @migrations.find_last_where(migration => migration.off_hosts.has(host)) else return 0

  // The migrations before that one can hold it up, though they're off other hosts.
  var day = 0
  for migration in @migrations[..last + 1] { day = max(day, try migration.expected_day()) }
  day
}
