// Refuses plans that make no sense, since projecting one could give a false "all clear".

part of headroom

// Why there's no projection. The first Text in each case names the thing at fault.
pub type Problem =
  | duplicate_name(Text)
  | bad_amount(Text)
  | bad_headroom(Text)
  | bad_forecast(Text, Day)
  | unknown_pool(Text, Text)
  | overdue(Text)
  | overflow(Text, Day)

Problem is Shown {
  fn text(self) -> Text {
    match self {
      :duplicate_name(name) => "{name} is in the plan twice"
      :bad_amount(name) => "{name} has an amount that's negative or not finite"
      :bad_headroom(pool) => "{pool} needs a headroom that's an amount, or a fraction from 0 to 1"
      :bad_forecast(pool, day) => "the forecast for {pool} on day {day} is negative or not finite"
      :unknown_pool(name, pool) => "{name} refers to the pool {pool}, which isn't in the plan"
      :overdue(name) => "{name} was due before today, so give it a new day or leave it out"
      :overflow(pool, day) => "the totals for {pool} on day {day} are too large for a float"
    }
  }
}

fn Plan.check(self) fails Problem {
  pools = @check_pools()
  @check_arrivals(pools)
}

// Returns the pools' names.
fn Plan.check_pools(self) -> Set<Text> fails Problem {
  var names = Set<Text>()
  for pool in @pools {
    add_name(edit names, pool.name)
    check_amount(pool.name, pool.used)
    check_amount(pool.name, pool.capacity)
    if not pool.headroom.is_valid() { fail :bad_headroom(pool.name) }
  }

  names
}

fn Plan.check_arrivals(self, pools: Set<Text>) fails Problem {
  var names = Set<Text>()
  for arrival in @arrivals {
    add_name(edit names, arrival.name)
    check_amount(arrival.name, arrival.capacity)
    if not pools.has(arrival.pool) { fail :unknown_pool(arrival.name, arrival.pool) }

    // It has either come, and is in the pool's capacity already, or it hasn't and mustn't count.
    if arrival.day < 0 { fail :overdue(arrival.name) }
  }
}

// Catches what only shows once a day's changes have been added up.
fn Level.check(self, pool: Str, day: Day) fails Problem {
  if not (@used.is_amount() and @capacity.is_amount()) { fail :overflow(pool, day) }
}

fn add_name(edit names: Set<Text>, name: Str) fails Problem {
  if names.has(name) { fail :duplicate_name(name) }
  names.add(name)
}

fn check_amount(name: Str, amount: Resources) fails Problem {
  if not amount.is_amount() { fail :bad_amount(name) }
}

fn Headroom.is_valid(self) -> Bool {
  match self {
    :fixed(amount) => amount.is_amount()
    :fraction(fraction) => Resource.all.all(resource => 0.0 <= fraction.get(resource) <= 1.0)
  }
}
