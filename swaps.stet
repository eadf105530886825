// Finds the swaps that take none of a resource away, so that their hosts aren't blamed. A swap is
// an arrival, with the hosts that it replaces and that leave its pool on the day that it arrives.

part of headroom

// How closely a swap's hosts are compared with its arrival.
type Precision = six_decimals | unrounded

// A swap's hosts, added up.
type Outgoing { capacity: Resources = Resources {}, hosts: Size = 0 }

// The names of the day's arrivals whose swaps are even in this resource.
fn Schedule.even_swaps(self, resource: Resource, day: Day, precision: Precision) -> Set<Text> {
  claim are_even_swaps(result, self, resource, day, precision)

  outgoing = @outgoing_by_replacement(day)
  var names = Set<Text>()
  for arrival in @arrivals {
    if arrival.day != day { continue }
    hosts = outgoing.get(arrival.name) else Outgoing {}
    if hosts.is_within(arrival.capacity, resource, precision) { names.add(arrival.name) }
  }

  names
}

fn Schedule.outgoing_by_replacement(self, day: Day) -> Map<Text, Outgoing> {
  claim every name: Text {
    is_total(result.get(name) else Outgoing {}, done_with(@removals, name, day))
  }

  var outgoing = Map<Text, Outgoing>()
  for at, removal in @removals {
    invariant every name: Text {
      is_total(outgoing.get(name) else Outgoing {}, done_with(@removals[..at], name, day))
    }

    if removal.day != day { continue }
    replacement = removal.decommission.replacement else continue
    edit total = outgoing.get_or_insert(replacement, Outgoing {})
    total.capacity += removal.decommission.capacity
    total.hosts += 1
  }

  outgoing
}

// Adding up many hosts can be out by more than a millionth, so there's always an allowance.
fn Outgoing.is_within(self, incoming: Resources, resource: Resource, precision: Precision) -> Bool {
  most = incoming + incoming.allowance_for(@hosts)
  @capacity.get(resource) <= most.get(resource)
    or (precision is :six_decimals
      and @capacity.rounded().get(resource) <= most.rounded().get(resource))
}

fn Decommission.is_in_one_of(self, swaps: Set<Text>) -> Bool {
  @replacement is some(name) and swaps.has(name)
}
