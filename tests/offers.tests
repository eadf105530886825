// What a purchase refuses, in what order, and how it asks the lookups.

import headroom {
  BadOffer, Forecast, Offer, Plan, Pool, Problem, Projection, Purchases, Resource, Resources,
  Workload, plan_purchases, project,
}
import ./helpers { cpu, decommission, move, only, pool, web_forecast, web_plan, workload }
import ./purchase_plans { web_offer, web_purchases }

test "with no offers, the projection is the plain one" {
  expect web_purchases([]).projection == project(web_plan(), 365, web_forecast)
}

test "an offer that makes no sense is refused, naming its pool" {
  good = web_offer()
  expect web_purchases([Offer { ..good, host: cpu(each(0.0, -0.0)) }]) fails BadOffer {
    pool: "web",
    flaw: :empty_host,
  }

  expect web_purchases([Offer { ..good, lead_time: -1 }]) fails BadOffer {
    pool: "web",
    flaw: :bad_lead_time,
  }

  expect web_purchases([Offer { ..good, first_order_day: -1 }]) fails BadOffer {
    pool: "web",
    flaw: :bad_first_order_day,
  }

  expect web_purchases([Offer { ..good, room: -1 }]) fails BadOffer { pool: "web", flaw: :bad_room }
  expect web_purchases([Offer { ..good, pack: 0 }]) fails BadOffer { pool: "web", flaw: :bad_pack }
  expect web_purchases([Offer { ..good, days_between_orders: 0 }]) fails BadOffer {
    pool: "web",
    flaw: :bad_days_between_orders,
  }
}

test "a host with a bad amount of any resource is refused" {
  host = only(each(Resource.all), each(-51.0, F64.infinity(), 0.0 / 0.0)) + 50
  expect web_purchases([Offer { ..web_offer(), host }]) fails BadOffer {
    pool: "web",
    flaw: :bad_amount,
  }
}

test "a second offer for a pool is refused, and so is one for an unknown pool" {
  expect web_purchases([web_offer(), web_offer()]) fails BadOffer { pool: "web", flaw: :duplicate }
  expect web_purchases([web_offer(), Offer { ..web_offer(), pool: "nowhere" }]) fails BadOffer {
    pool: "nowhere",
    flaw: :unknown_pool,
  }
}

test "the least of each term is allowed" {
  least = Offer { pool: "web", host: only(each(Resource.all), 1e-300), lead_time: 0, room: 0 }
  expect web_purchases([least]) succeeds
}

test "a bad offer's message names its pool" {
  expect "{BadOffer { pool: "web", flaw: :bad_pack }}"
    == "the offer for web needs a pack of at least 1"
}

test "removing too much is refused, though the orders would have made up the difference" {
  plan = Plan { ..web_plan(), decommissions: [decommission("h", "web", 200, 1100)] }
  expect web_purchases([web_offer()], plan) fails :removes_too_much("web", 200)
}

test "whatever a projection refuses comes before a bad offer, and in the same order" {
  offers = [Offer { pool: "a", host: cpu(1), lead_time: -1 }]
  var plan = Plan { pools: [pool("a", 1, 1), pool("b", 1, 1)] }
  expect plan_purchases(plan, 9, offers, fails_for_b) fails :bad_forecast("b", 1)
  plan.decommissions.push(decommission("h", "a", 9, 2))
  expect plan_purchases(plan, 9, offers, fails_for_b) fails :removes_too_much("a", 9)
  plan.pools.push(pool("a", 1, 1))
  expect plan_purchases(plan, 9, offers, fails_for_b) fails :duplicate_name("a")
}

fn fails_for_b(each_pool: Pool, _day: Int) -> Forecast {
  Forecast { model: "flat", demand: cpu(if each_pool.name == "b" { -1 } else { 1 }) }
}

// Four flaws, in the order that they're refused.
const refusals: List<Problem> = [
  :bad_forecast("search", 9),
  :bad_forecast("a", 8),
  :removes_too_much("a", 5),
  :bad_forecast("b", 1),
]

// A plan with the last `count` of those flaws.
data Flawed { count: Int }

fn Flawed.has(self, flaw: Problem) -> Bool { refusals.last_items(@count).has(flaw) }

fn Flawed.plan(self) -> Plan {
  Plan {
    pools: [pool("a", 10, 100), pool("b", 10, 100)],
    workloads: [workload("search", "b", 1, [])],
    decommissions: [
      decommission("h", "a", 5, if @has(:removes_too_much("a", 5)) { 101 } else { 1 }),
    ],
  }
}

fn Flawed.forecast(self, name: Str, demand: Resources, day: Int) -> Forecast {
  Forecast { model: "flat", demand: if @has(:bad_forecast(name, day)) { cpu(-1) } else { demand } }
}

fn Flawed.projection(self) -> Projection {
  project(
    @plan(),
    365,
    (each_pool, day) => @forecast(each_pool.name, each_pool.used, day),
    (search, day) => @forecast(search.name, search.load, day),
  )
}

fn Flawed.purchases(self) -> Purchases {
  plan_purchases(
    @plan(),
    365,
    [Offer { pool: "a", host: cpu(1), lead_time: -1 }],
    (each_pool, day) => @forecast(each_pool.name, each_pool.used, day),
    (search, day) => @forecast(search.name, search.load, day),
  )
}

fn Flawed.purchase_problem(self) -> Problem? {
  _ = @purchases() catch Problem(problem) { return problem }
  none
}

test "workloads' forecasts are refused first, then each pool in turn, and then an offer" {
  for mended, refusal in refusals {
    flawed = Flawed { count: refusals.size - mended }
    expect flawed.projection() fails refusal
    expect flawed.purchase_problem() == refusal
  }

  expect Flawed { count: 0 }.projection() succeeds
  expect Flawed { count: 0 }.purchases() fails BadOffer { pool: "a", flaw: :bad_lead_time }
}

port Tool {
  demand(name: Str, day: Int) readonly -> F64?
}

type RisingTool { last_day: Int }

RisingTool is Tool {
  fn demand(self, _name: Str, day: Int) -> F64? {
    if day <= @last_day { F64(day) } else { none }
  }
}

data NoAnswer { name: Text, day: Int }

fn asked(name: Str, day: Int) -> Forecast {
  Forecast { model: "asked", demand: cpu(Tool.demand(name, day) else fail NoAnswer { name, day }) }
}

fn ask_pool(each_pool: Pool, day: Int) -> Forecast { asked(each_pool.name, day) }

fn ask_workload(each_workload: Workload, day: Int) -> Forecast? { asked(each_workload.name, day) }

test "each lookup is asked once for each day, and its failure reaches the caller"
    with Tool = RisingTool { last_day: 2 } {
  plan = Plan {
    pools: [pool("a", 0, 0), pool("b", 0, 0)],
    workloads: [workload("x", "a", 0, [move("b", 2)])],
  }

  offers = ["a", "b"].map(name => Offer { pool: name, host: cpu(1), lead_time: 0 })
  _ = plan_purchases(plan, 2, offers, ask_pool, ask_workload)
  expect Tool.demand.calls.map(call => "{call.args.name} {call.args.day}")
    == ["x 1", "x 2", "a 1", "a 2", "b 1", "b 2"]
  expect plan_purchases(plan, 3, offers, ask_pool) fails NoAnswer { name: "a", day: 3 }
  expect plan_purchases(plan, 3, offers, ask_pool, ask_workload) fails NoAnswer {
    name: "x",
    day: 3,
  }
}
