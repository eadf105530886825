test "mixes add, subtract and scale resource by resource" {
  host = Resources { cpu: 64, memory: 512, disk: 8, network: 25 }
  spare = Resources { cpu: 1, memory: 2, disk: 3, network: 4 }
  expect host + spare == Resources { cpu: 65, memory: 514, disk: 11, network: 29 }
  expect host - spare * 2 == Resources { cpu: 62, memory: 508, disk: 2, network: 17 }
  expect host * spare == Resources { cpu: 64, memory: 1024, disk: 24, network: 100 }
  expect Resource.all.map(resource => spare.get(resource)) == [1.0, 2.0, 3.0, 4.0]
}

test "an amount is finite and not negative" {
  bad = each(-1.0, F64.infinity(), 0.0 / 0.0)
  expect Resources {}.is_amount()
  expect not Resources { cpu: bad }.is_amount() and not Resources { memory: bad }.is_amount()
  expect not Resources { disk: bad }.is_amount() and not Resources { network: bad }.is_amount()
}

test "rounding drops a float's error and keeps a millionth" {
  noisy = Resources { cpu: 0.1 + 0.2, memory: 0.3 - 0.1 - 0.2, disk: 1.000001, network: 1e300 }
  expect noisy.rounded() == Resources { cpu: 0.3, disk: 1.000001, network: 1e300 }
  expect "{noisy.rounded().memory}" == "0"
}

test "rounding leaves a whole number alone" (whole: Size) {
  expect to_millionths(F64(whole)) == F64(whole)
}

test "a problem's message names what's at fault" {
  expect "{Problem.unknown_host("search", "rack 9")}"
    == "search migrates off rack 9, which isn't decommissioned from the pool that it leaves"
  expect "{Problem.removes_too_much("web", 12)}"
    == "by day 12, more capacity is removed from web than it has"
  expect "{Problem.duplicate_name("web")}" == "web is in the plan twice"
  expect "{Problem.bad_amount("web")}" == "web has an amount that's negative or not finite"
  expect "{Problem.bad_headroom("web")}"
    == "web needs a headroom that's an amount, or a fraction from 0 to 1"
  expect "{Problem.bad_forecast("web", 12)}"
    == "the forecast for web on day 12 is negative or not finite"
  expect "{Problem.unknown_pool("search", "web")}"
    == "search refers to the pool web, which isn't in the plan"
  expect "{Problem.overdue("rack")}"
    == "rack was due before today. If it hasn't come, give it a new day. If it has, leave it out, "
      + "since it's part of its pool's capacity"
  expect "{Problem.days_out_of_order("search")}"
    == "search has migrations out of order, or one that's late until before it's due"
  expect "{Problem.loads_exceed_use("web")}" == "the workloads in web add up to more than it uses"
  expect "{Problem.overflow("web", 12)}" == "the totals for web on day 12 are too large for a float"
  expect "{Problem.unknown_replacement("h", "rack")}"
    == "h is replaced by rack, which isn't one of the plan's arrivals"
  expect "{Problem.too_far_apart("web", 20)}"
    == "the figures for web are too far apart in size to tell whether it's short on day 20"
}
