// Works out when each migration finishes, and so when each workload is in each pool.

part of headroom

// The day on which each migration finishes, or none if it never does. One can't finish before those
// that come before it.
fn Workload.finish_days(self) -> List<Day?> {
  claim are_finish_days(result, self) and result.size == @migrations.size

  var days = List<Day?>()
  days.reserve(@migrations.size)
  for at, migration in @migrations {
    expected = migration.expected_day()
    days.push(if at == 0 { expected } else { later_of(days[at - 1], expected) })
  }

  days
}

// When a migration finishes, if no earlier one holds it up. It's none if it's stalled.
fn Migration.expected_day(self) -> Day? {
  match @progress {
    :on_time => @due
    :late_until(day) => day
    :stalled => none
  }
}

// In these two, a day that's none never comes.
fn later_of(one: Day?, other: Day?) -> Day? { max(try one, try other) }

fn is_by(when: Day?, day: Day) -> Bool { when is some(known) and known <= day }

// From the day on which a workload moves in until the one on which it moves on, which isn't
// counted. A day that's none never comes.
type Stay { from: Day?, until: Day? }

fn Stay.includes(self, day: Day) -> Bool { is_by(@from, day) and not is_by(@until, day) }

// Its stays in each pool that it's ever meant to be in. With these, no pool has to read the
// migrations that go to the others.
fn Workload.stays(self) -> Map<Text, List<Stay>> {
  claim every pool: Text { result.has(pool) == @visits(pool) }
  claim every pool, own in result { are_stays(own, self, pool) }

  var stays = Map<Text, List<Stay>>(), pool: Str = @pool, from: Day? = Int.min_value()
  for at, until in @finish_days() {
    invariant pool == source(self, at)
    invariant every day: Day { has_come(from, day) == has_finished(self, at - 1, day) }
    invariant every name: Text {
      stays.has(name) == any earlier in 0..at { source(self, earlier) == name }
    }

    invariant every name: Text {
      every day: Day {
        is_staying(stays.get(name) else [], day)
          == (is_in(self, name, day) and not has_finished(self, at - 1, day))
      }
    }

    invariant every name: Text { are_apart(stays.get(name) else []) }

    stays.get_or_insert(pool, []).push(Stay { from, until })
    pool = @migrations[at].to
    from = until
  }

  stays.get_or_insert(pool, []).push(Stay { from, until: none })
  stays
}

// The one pool in which a workload's load is counted on a day. This is for callers, since a
// projection only gives each pool's total. They may ask about many days, so it stops at the first
// unfinished migration, and doesn't list the `finish_days`. Both are proved to follow one rule.
pub fn Workload.pool_on(self, day: Day) -> Str {
  claim is_in(self, result, day)
  claim every pool: Text {
    if is_in(self, pool, day) { pool == result }
  }

  finished = @migrations.find_where(migration => not is_by(migration.expected_day(), day))
    else @migrations.size
  if finished == 0 { @pool } else { @migrations[finished - 1].to }
}
