// What a refusal says about a change that should have happened before today.

import headroom {
  Arrival, Decommission, Headroom, Migration, Plan, Pool, Shortfall, plan_purchases, project,
}
import ./helpers { cpu, decommission, flat, move, pool, workload }

fn projection_refusal(plan: Plan) -> Text? {
  _ = project(plan, 365, flat) catch problem { return "{problem}" }
  none
}

fn purchase_refusal(plan: Plan) -> Text? {
  _ = plan_purchases(plan, 365, [], flat) catch problem { return "{problem}" }
  none
}

fn refusal(plan: Plan) -> Text? {
  expect purchase_refusal(plan) == projection_refusal(plan)
  projection_refusal(plan)
}

// The rack came yesterday, and the host that it replaces still waits for a migration.
fn rack_came() -> Plan {
  Plan {
    pools: [Pool { ..pool("web", 800, 1300), headroom: Headroom.percent(20) }, pool("b", 0, 1000)],
    arrivals: [Arrival { name: "rack", pool: "web", day: -1, capacity: cpu(300) }],
    workloads: [workload("search", "web", 100, [Migration { to: "b", due: 39, off_hosts: ["h"] }])],
    decommissions: [Decommission { ..decommission("h", "web", 399, 500), replacement: "rack" }],
  }
}

const arrival_advice = "was due before today. If it hasn't come, give it a new day. If it has, "
  + "leave it out, since it's part of its pool's capacity"

const host_advice =
  ". Each host that it replaces and that's still there then needs a day of 0 and no replacement"

test "an overdue replacement is refused with advice about its host, which keeps the shortage" {
  expect project(rack_came(), 365, flat) fails :overdue_replacement("rack", "h")
  expect refusal(rack_came()) == "rack, which replaces h, " + arrival_advice + host_advice

  updated = Plan { ..rack_came(), arrivals: [], decommissions: [decommission("h", "web", 0, 500)] }
  projection = project(updated, 365, flat)
  exhaustion = projection.pools[0].exhaustion else panic("web should be short")
  expect projection.removals[0].day == 39 and exhaustion.day == 39
  expect exhaustion.shortfalls
    == [Shortfall { resource: :cpu, used: 700, limit: 640, cause: :decommission("h") }]
}

test "the first host in the plan that an overdue arrival replaces is named" {
  var plan = rack_came()
  plan.arrivals.push(Arrival { name: "shelf", pool: "web", day: 5, capacity: cpu(1) })
  plan.decommissions = [
    decommission("unreplaced", "web", 1, 1),
    Decommission { ..decommission("shelved", "web", 1, 1), replacement: "shelf" },
    Decommission { ..decommission("z", "b", 400, 1), replacement: "rack" },
    plan.decommissions[0],
  ]

  expect refusal(plan) == "rack, which replaces z, " + arrival_advice + host_advice
}

test "an overdue arrival that replaces nothing is refused with no advice about hosts" {
  plan = Plan { ..rack_came(), decommissions: [decommission("h", "web", 399, 500)] }
  expect refusal(plan) == "rack " + arrival_advice
}

const second_move = Migration { to: "c", due: 60, off_hosts: ["h"] }

fn searching(from: Str, migrations: [Migration]) -> Plan {
  Plan {
    pools: [pool("a", 100, 200), pool("b", 100, 400), pool("c", 0, 50)],
    workloads: [workload("search", from, 100, migrations)],
    decommissions: [decommission("h", "b", 10, 100)],
  }
}

const migration_advice =
  "should have finished before today. If it hasn't, mark it late or stalled. "
    + "If it has, leave out only that migration and any before it, and put search in b"

test "an overdue migration is refused with advice that keeps the rest of its workload" {
  expect refusal(searching("a", [move("b", -1), second_move]))
    == "the migration of search to b, due on day -1, " + migration_advice

  projection = project(searching("b", [second_move]), 365, flat)
  exhaustion = projection.pools[2].exhaustion else panic("c should be short")
  expect projection.removals[0].day == 60 and exhaustion.day == 60
  expect exhaustion.shortfalls
    == [Shortfall { resource: :cpu, used: 100, limit: 50, cause: :migration("search") }]
}

test "the first overdue migration is named, by its due day even if it was late" {
  migrations: List<Migration> = [move("b", -5, :late_until(-2)), move("a", -1)]
  expect refusal(searching("a", migrations))
    == "the migration of search to b, due on day -5, " + migration_advice
}
