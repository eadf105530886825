import headroom { Forecast, Headroom, Plan, Pool, Resource, Resources, Shortfall, project }
import ./helpers { cpu, exhaustion_days, outlooks, pool, projection }

test "a pool is exhausted when use exceeds the limit, and not when it reaches it" {
  plan = Plan { pools: [pool("web", 70, 100, margin: 20)] }
  [web] = outlooks(plan, growth: 2) else panic("one pool")
  expect web.days[5].used == web.days[5].limit
  expect web.exhaustion?.day == 6
  expect web.exhaustion?.shortfalls
    == [Shortfall { resource: :cpu, used: 82, limit: 80, cause: :growth("linear") }]
}

test "today and the last day both count, and the day after doesn't" {
  plan = Plan { pools: [pool("a", 101, 100), pool("b", 91, 100), pool("c", 90, 100)] }
  expect exhaustion_days(plan, growth: 1) == [0, 10, none]
}

test "a spike of one day in any resource is found, though a later one is larger" {
  resource = each(Resource.all)
  spike = match resource {
    :cpu => Resources { cpu: 1 }
    :memory => Resources { memory: 1 }
    :disk => Resources { disk: 1 }
    :network => Resources { network: 1 }
  }

  result = project(Plan { pools: [pool("web", 0, 0)] }, 9, (_, day) => Forecast {
    model: "seasonal",
    demand: if day == 3 or day == 7 { spike * F64(day) } else { Resources {} },
  })

  exhaustion = result.pools[0].exhaustion else panic("it has no capacity")
  expect exhaustion.day == 3 and exhaustion.shortfalls.map(each => each.resource) == [resource]
}

test "resources that run short on the same day are all reported" {
  used = Resources { cpu: 94, memory: 93, disk: 95 }
  capacity = Resources {} + 100
  plan = Plan { pools: [Pool { name: "db", used, capacity, headroom: Headroom.percent(7) }] }
  exhaustion = outlooks(plan)[0].exhaustion else panic("94 is over 93")
  expect exhaustion.shortfalls.map(each => each.resource) == [:cpu, :disk]
}

test "a float's error doesn't exhaust a pool a day early" {
  expect exhaustion_days(Plan { pools: [pool("web", 0, 0.3)] }, growth: 0.1) == [4]
}

test "the pools that run short are ranked by day, and then in the plan's order" {
  plan = Plan { pools: [pool("z", 5, 9), pool("fine", 0, 99), pool("a", 5, 9), pool("m", 8, 9)] }
  ranked = projection(plan, growth: 1).soonest_first()
  expect ranked.map(((name, exhaustion)) => "{name} {exhaustion.day}") == ["m 2", "z 5", "a 5"]
}

port History {
  peak(pool: Str, day: Int) readonly -> F64?
}

type RecordedPeaks { peaks: List<F64> }

RecordedPeaks is History {
  fn peak(self, _pool: Str, day: Int) -> F64? { try @peaks.get(day) }
}

data NoHistory { day: Int }

fn as_last_year(each_pool: Pool, day: Int) -> Forecast {
  peak = History.peak(each_pool.name, day) else fail NoHistory { day }
  Forecast { model: "as last year", demand: cpu(peak) }
}

test "a model can read history, and its failure reaches the caller"
    with History = RecordedPeaks { peaks: [99, 8, 11] } {
  plan = Plan { pools: [pool("web", 5, 10)] }
  expect project(plan, 2, as_last_year).pools[0].exhaustion?.day == 2
  expect History.peak.calls.map(call => call.args.day) == [1, 2]
  expect project(plan, 3, as_last_year) fails NoHistory { day: 3 }
}

test "no pools, or no days after today, need no forecast"
    with History = RecordedPeaks { peaks: [] } {
  expect project(Plan { pools: [] }, 5, as_last_year).pools.is_empty()
  expect project(Plan { pools: [pool("web", 5, 10)] }, 0, as_last_year).pools[0].days.size == 1
}

test "a bad number in a pool or a forecast is refused" {
  bad = each(-6.0, F64.infinity(), 0.0 / 0.0)
  expect outlooks(Plan { pools: [pool("a", bad, 9)] }) fails :bad_amount("a")
  expect outlooks(Plan { pools: [pool("a", 5, bad)] }) fails :bad_amount("a")
  expect outlooks(Plan { pools: [pool("a", 5, 9, margin: bad)] }) fails :bad_headroom("a")
  expect outlooks(Plan { pools: [pool("a", 5, 9)] }, growth: bad) fails :bad_forecast("a", 1)
}

test "a percentage outside 0 to 100 is refused" {
  margin = Headroom.percent(each(-1.0, 101.0, 0.0 / 0.0))
  plan = Plan { pools: [Pool { ..pool("a", 5, 9), headroom: margin }] }
  expect outlooks(plan) fails :bad_headroom("a")
}

test "two pools can't share a name" {
  expect outlooks(Plan { pools: [pool("a", 1, 2), pool("a", 1, 2)] }) fails :duplicate_name("a")
}

// Rounding the capacity first, and then the limit, put the limit a millionth below the use.
test "a pool that's just at its limit isn't short, even if its capacity has to be rounded" {
  margin = each(Headroom.fixed(cpu(2.0 / 3)), Headroom.percent(50))
  plan = Plan { pools: [Pool { ..pool("a", 2.0 / 3, 4.0 / 3), headroom: margin }] }
  expect exhaustion_days(plan) == [none]
}
