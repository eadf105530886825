// Works out when each workload is in each pool, so that no pool has to read all of its migrations.

part of headroom

// From the day on which a workload moves in until the one on which it moves on, which isn't
// counted. A day that's none never comes.
type Stay { from: Day?, until: Day? }

fn Stay.includes(self, day: Day) -> Bool {
  @from is some(from) and from <= day and not (@until is some(until) and until <= day)
}

// A workload that's ever meant to be in some pool, and its stays there.
type Visitor { workload: read Workload, stays: List<Stay> }

// Its stays in each pool that it's ever meant to be in.
fn Workload.stays(self) -> Map<Text, List<Stay>> {
  claim every pool: Text { result.has(pool) == @visits(pool) }
  claim every pool, own in result { are_stays(own, self, pool) }

  var stays = Map<Text, List<Stay>>(), pool: Str = @pool, from: Day? = Int.min_value()
  for at, migration in @migrations {
    invariant pool == source(self, at)
    invariant every day: Day { has_come(from, day) == has_finished(self, at - 1, day) }
    invariant every name: Text {
      stays.has(name) == any earlier in 0..at { source(self, earlier) == name }
    }

    invariant every name: Text {
      every day: Day {
        is_staying(stays.get(name) else [], day)
          == (is_in(self, name, day) and not has_finished(self, at - 1, day))
      }
    }

    // A migration can't finish before those that come before it.
    until = later_of(from, migration.expected_day())
    stays.get_or_insert(pool, []).push(Stay { from, until })
    pool = migration.to
    from = until
  }

  stays.get_or_insert(pool, []).push(Stay { from, until: none })
  stays
}
