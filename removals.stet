// Decides when each decommissioned host leaves its pool.

part of headroom

// The day is the first on which the host's capacity is gone, and may be after the projection's last
// day. It's none if the host is waiting for a stalled migration.
pub data Removal { decommission: Decommission, day: Day? }

fn Plan.removals(self) -> List<Removal> {
  proved require have_unique_arrival_names(@arrivals)
  claim reports_removals(self, result) and waits_for_replacements(self, result)

  var waits = Waits {}
  for at, workload in @workloads {
    invariant every host: Text {
      every day: Day {
        if day >= 0 {
          is_clear(waits, host, day)
            == every earlier in @workloads[..at] { has_left_host(earlier, host, day) }
        }
      }
    }

    waits.add_migrations(workload)
  }

  arrival_days = @replacement_days()
  @decommissions.map(decommission => Removal {
    decommission,
    day: later_of(max(decommission.due_day(arrival_days), 0), waits.day_clear(decommission.host)),
  })
}

// The arrivals' days by name. A plan that names no replacement doesn't need them.
fn Plan.replacement_days(self) -> Map<Text, Day> {
  proved require have_unique_arrival_names(@arrivals)
  claim every host in @decommissions {
    if host.replacement is some(name) and result.get(name) is some(arrival_day) {
      every day: Day { has_arrived(@arrivals, name, day) == (arrival_day <= day) }
    }
  }

  if @decommissions.all(decommission => decommission.replacement is none) { return Map() }
  Map.of(@arrivals, arrival => (arrival.name, arrival.day))
}

// When a host leaves, if no migration holds it up.
fn Decommission.due_day(self, arrival_days: Map<Text, Day>) -> Day {
  replacement = @replacement else return @day
  arrival_days.get(replacement) else panic("a plan with an unknown replacement is refused")
}

// The day by which the migrations off each host have finished, or none if one of them never does.
type Waits { days: Map<Text, Day?> = Map() }

fn Waits.day_clear(self, host: Str) -> Day? {
  if @days.get(host) is some(day) { day } else { 0 }
}

fn Waits.add_migrations(edit self, workload: Workload) {
  claim every host: Text {
    every day: Day {
      if day >= 0 {
        is_clear(self, host, day)
          == (is_clear(old self, host, day) and has_left_host(workload, host, day))
      }
    }
  }

  for at, finish in workload.finish_days() {
    invariant every host: Text {
      every day: Day {
        if day >= 0 {
          is_clear(self, host, day)
            == (is_clear(old self, host, day) and every earlier in 0..at {
              if workload.migrations[earlier].off_hosts.has(host) {
                has_finished(workload, earlier, day)
              }
            })
        }
      }
    }

    @add(workload.migrations[at].off_hosts, finish)
  }
}

fn Waits.add(edit self, hosts: [Text], until: Day?) {
  claim every host: Text {
    @day_clear(host)
      == if hosts.has(host) {
        later_of((old self).day_clear(host), until)
      } else {
        (old self).day_clear(host)
      }
  }

  for host in hosts { @days[host] = later_of(@day_clear(host), until) }
}
