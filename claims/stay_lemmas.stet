// What a workload's finish days and stays, and a host's wait, have to be in terms of the rules.

part of headroom

spec fn are_finish_days(days: [Day?], workload: Workload) -> Bool {
  every at, finish in days {
    every day: Day { has_come(finish, day) == has_finished(workload, at, day) }
  }
}

spec fn is_staying(stays: [Stay], day: Int) -> Bool {
  any stay in stays { has_come(stay.from, day) and not has_come(stay.until, day) }
}

// Whether no day is in two of these stays.
spec fn are_apart(stays: [Stay]) -> Bool {
  every at, stay in stays {
    every day: Day {
      if has_come(stay.from, day) and not has_come(stay.until, day) {
        not is_staying(stays[..at], day)
      }
    }
  }
}

// Whether these stays cover just the days on which a workload is in a pool, once each.
spec fn are_stays(stays: [Stay], workload: Workload, pool: Str) -> Bool {
  opaque

  are_apart(stays) and every day: Day { is_staying(stays, day) == is_in(workload, pool, day) }
}

// Whether the migrations off a host have finished, of those that have been added.
spec fn is_clear(waits: Waits, host: Str, day: Int) -> Bool { has_come(waits.day_clear(host), day) }
