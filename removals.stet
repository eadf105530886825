// Decides when each decommissioned host leaves its pool.

part of headroom

// The day is the first on which the host's capacity is gone, and may be after the projection's last
// day. It's none if the host is waiting for a stalled migration.
pub data Removal { decommission: Decommission, day: Day? }

fn Removal.is_done_by(self, day: Day) -> Bool { @day is some(removed) and removed <= day }

fn Plan.removals(self) -> List<Removal> {
  claim reports_removals(self, result)

  @decommissions.map(decommission => Removal { decommission, day: @removal_day(decommission) })
}

fn Plan.removal_day(self, decommission: Decommission) -> Day? {
  claim every later: Day {
    (result is some(removed) and removed <= later)
      == (later >= 0 and is_gone(self, decommission, later))
  }

  var day = max(decommission.day, 0)
  for workload in @workloads { day = max(day, try workload.day_clear_of(decommission.host)) }
  day
}

// The first day, from today on, by which all of a workload's migrations off a host have finished.
fn Workload.day_clear_of(self, host: Str) -> Day? {
  claim every later: Day {
    (result is some(clear) and clear <= later) == (later >= 0 and has_left_host(self, host, later))
  }

  last = @migrations.find_last_where(migration => migration.off_hosts.has(host)) else return 0
  @finish_day(last)
}

// The day on which a workload's migration number `last` finishes, allowing for those before it.
fn Workload.finish_day(self, last: Size) -> Day? {
  require last < @migrations.size
  claim every later: Day {
    (result is some(finish) and finish <= later) == (later >= 0 and has_finished(self, last, later))
  }

  var day = 0
  for at in 0..last + 1 { day = max(day, try @migrations[at].expected_day()) }
  day
}
