// Refuses plans that make no sense, since projecting one could give a false "all clear".

part of headroom

// Why there's no projection. The first Text in each case names the thing at fault.
pub type Problem =
  | duplicate_name(Text)
  | bad_amount(Text)
  | bad_headroom(Text)
  | bad_forecast(Text, Day)

Problem is Shown {
  fn text(self) -> Text {
    match self {
      :duplicate_name(name) => "{name} is in the plan twice"
      :bad_amount(name) => "{name} has an amount that's negative or not finite"
      :bad_headroom(pool) => "{pool} needs a headroom that's an amount, or a fraction from 0 to 1"
      :bad_forecast(pool, day) => "the forecast for {pool} on day {day} is negative or not finite"
    }
  }
}

fn Plan.check(self) fails Problem {
  var pools = Set<Text>()
  for pool in @pools {
    add_name(edit pools, pool.name)
    check_amount(pool.name, pool.used)
    check_amount(pool.name, pool.capacity)
    if not pool.headroom.is_valid() { fail :bad_headroom(pool.name) }
  }
}

fn add_name(edit names: Set<Text>, name: Str) fails Problem {
  if names.has(name) { fail :duplicate_name(name) }
  names.add(name)
}

fn check_amount(name: Str, amount: Resources) fails Problem {
  if not amount.is_amount() { fail :bad_amount(name) }
}

fn Headroom.is_valid(self) -> Bool {
  match self {
    :fixed(amount) => amount.is_amount()
    :fraction(fraction) => Resource.all.all(resource => 0.0 <= fraction.get(resource) <= 1.0)
  }
}
