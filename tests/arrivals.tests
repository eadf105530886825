import headroom { Arrival, Headroom, Plan, Pool }
import ./helpers { arrival, cpu, exhaustion_days, outlooks, pool }

test "hardware counts from the day that it arrives, and only in its own pool" {
  pools: List<Pool> = [pool("a", 8, 10), pool("b", 8, 10)]
  expect exhaustion_days(Plan { pools, arrivals: [arrival("a", 3, 5)] }, growth: 1) == [8, 3]
}

test "hardware that comes a day late doesn't hide the shortage" {
  plan = Plan { pools: [pool("a", 8, 10)], arrivals: [arrival("a", 4, 500)] }
  expect exhaustion_days(plan, growth: 1) == [3]
}

test "arrivals can be in any order, and due today or long after the last day" {
  plan = Plan {
    pools: [pool("a", 0, 1)],
    arrivals: [arrival("a", Int.max_value(), 8), arrival("a", 2, 4), arrival("a", 0, 2)],
  }

  capacities = outlooks(plan)[0].days.map(level => level.capacity.cpu)
  expect capacities == [3.0, 3.0] + List.filled(9, 7.0)
}

test "a percentage of headroom grows with the capacity" {
  plan = Plan {
    pools: [Pool { ..pool("a", 0, 100), headroom: Headroom.percent(20) }],
    arrivals: [arrival("a", 1, 100)],
  }

  days = outlooks(plan)[0].days
  expect days[0].limit == cpu(80) and days[1].limit == cpu(160)
}

fn project_arrivals(arrivals: [Arrival]) {
  _ = outlooks(Plan { pools: [pool("a", 1, 2)], arrivals })
}

test "an arrival that makes no sense is refused" {
  rack = Arrival { name: "rack", pool: "a", day: 3, capacity: cpu(1e308) }
  expect project_arrivals([Arrival { ..rack, pool: "b" }]) fails :unknown_pool("rack", "b")
  expect project_arrivals([Arrival { ..rack, day: -1 }]) fails :overdue("rack")
  expect project_arrivals([Arrival { ..rack, capacity: cpu(-1) }]) fails :bad_amount("rack")
  expect project_arrivals([rack, rack]) fails :duplicate_name("rack")
  expect project_arrivals([rack, Arrival { ..rack, name: "other" }]) fails :overflow("a", 3)
}
