// What an exhaustion's shortfalls have to say, as terms for the claims.

part of headroom

spec fn amount_of(mix: Resources, resource: Resource) -> F64 {
  match resource {
    :cpu => mix.cpu
    :memory => mix.memory
    :disk => mix.disk
    :network => mix.network
  }
}

// Each resource that's over its limit is listed once, with its figures, and no other is.
spec fn lists_shortfalls(level: Level, shortfalls: [Shortfall]) -> Bool {
  (every resource: Resource {
    (amount_of(level.used, resource) > amount_of(level.limit, resource))
      == any shortfall in shortfalls { shortfall.resource == resource }
  })
    and every at, shortfall in shortfalls {
      identical(shortfall.used, amount_of(level.used, shortfall.resource))
        and identical(shortfall.limit, amount_of(level.limit, shortfall.resource))
        and every earlier in 0..at { shortfalls[earlier].resource != shortfall.resource }
    }
}

spec fn reports_shortfalls(outlook: Outlook) -> Bool {
  Exhaustion { day, shortfalls } = outlook.exhaustion else return true
  0 <= day < outlook.days.size and lists_shortfalls(outlook.days[day], shortfalls)
}
