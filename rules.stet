// The rules in SPEC.md, as terms for the claims. They're written apart from the code that they
// judge, and are never compiled.

part of headroom

spec fn exceeds_limit(level: Level) -> Bool {
  level.used.cpu > level.limit.cpu
    or level.used.memory > level.limit.memory
    or level.used.disk > level.limit.disk
    or level.used.network > level.limit.network
}

// The day that's reported is over the limit, and no earlier one is. If there's none, no day is.
spec fn reports_earliest_day(outlook: Outlook) -> Bool {
  days = outlook.days
  match outlook.exhaustion {
    none => every level in days { not exceeds_limit(level) }
    some(Exhaustion { day, .. }) => 0 <= day < days.size
      and exceeds_limit(days[day])
      and every earlier in 0..day { not exceeds_limit(days[earlier]) }
  }
}

spec fn capacity_minus_headroom(pool: Pool, capacity: Resources) -> Resources {
  match pool.headroom {
    :fixed(amount) => (capacity - amount).rounded()
    :fraction(fraction) => (capacity - capacity * fraction).rounded()
  }
}
