// The four resources, and a mix of them.

part of headroom

pub type Resource = cpu | memory | disk | network

// An amount of each resource. The units are the caller's, and have to be the same across a plan.
pub data Resources { cpu: F64 = 0.0, memory: F64 = 0.0, disk: F64 = 0.0, network: F64 = 0.0 }

pub Resources is vector

pub fn Resources.get(self, resource: Resource) -> F64 {
  match resource {
    :cpu => @cpu
    :memory => @memory
    :disk => @disk
    :network => @network
  }
}

// Multiplies each resource by its own factor. This is what `a * b` does.
pub fn Resources.times(self, factors: Resources) -> Resources {
  claim every resource: Resource {
    identical(amount_of(result, resource), amount_of(self, resource) * amount_of(factors, resource))
  }

  Resources {
    cpu: @cpu * factors.cpu,
    memory: @memory * factors.memory,
    disk: @disk * factors.disk,
    network: @network * factors.network,
  }
}

fn Resources.is_finite(self) -> Bool { Resource.all.all(resource => @get(resource).is_finite()) }

// Whether this could be a real amount, with nothing negative, infinite or NaN.
fn Resources.is_amount(self) -> Bool {
  @is_finite() and Resource.all.all(resource => @get(resource) >= 0.0)
}

// What's left of each resource after `part` is taken out, which is nothing if `part` is larger.
fn Resources.beyond(self, part: Resources) -> Resources {
  claim every resource: Resource {
    left = amount_of(self, resource) - amount_of(part, resource)
    (if left >= 0.0 { amount_of(result, resource) == left })
      and (if left < 0.0 { amount_of(result, resource) == 0.0 })
  }

  claim is_never_negative(result)

  Resources {
    cpu: max(@cpu - part.cpu, 0.0),
    memory: max(@memory - part.memory, 0.0),
    disk: max(@disk - part.disk, 0.0),
    network: max(@network - part.network, 0.0),
  }
}

// The larger amount of each resource.
fn Resources.at_least(self, other: Resources) -> Resources {
  claim every resource: Resource {
    identical(
      amount_of(result, resource),
      max(amount_of(self, resource), amount_of(other, resource)),
    )
  }

  Resources {
    cpu: max(@cpu, other.cpu),
    memory: max(@memory, other.memory),
    disk: max(@disk, other.disk),
    network: max(@network, other.network),
  }
}

// Rounds to six decimal places. Without this, loads of 0.1 and 0.2 would exceed a limit of 0.3.
fn Resources.rounded(self) -> Resources {
  claim every resource: Resource {
    is_close(amount_of(result, resource), amount_of(self, resource))
  }

  claim if is_never_negative(self) { is_never_negative(result) }

  Resources {
    cpu: to_millionths(@cpu),
    memory: to_millionths(@memory),
    disk: to_millionths(@disk),
    network: to_millionths(@network),
  }
}

fn to_millionths(amount: F64) -> F64 {
  claim is_close(result, amount)
  claim if result < 0.0 { amount < 0.0 }

  // A larger float has no finer digits to drop, and scaling it could change a whole number.
  if amount.abs() >= 4e9 { return amount }

  // Adding zero turns the -0 that a tiny negative error rounds to into 0.
  (amount * 1e6).round() / 1e6 + 0.0
}
