// Says what to buy for each pool, and when to order it.

part of headroom

pub data Purchases { projection: Projection }

// Takes what `project` does, and asks the lookups just as it does. Whatever `project` refuses
// without the orders is refused in the same way, before any offer is looked at.
pub fn plan_purchases<E>(
  plan: Plan,
  last_day: Size,
  offers: [Offer],
  forecast: readonly fn(Pool, Day) -> Forecast fails E,
  workload_forecast: readonly fn(Workload, Day) -> Forecast? fails E = no_forecast,
) -> Purchases fails Problem | BadOffer | E {
  plan.check()

  answers = answers_for(plan.workloads, last_day, workload_forecast)
  forecasts = checked_forecasts(plan, answers, last_day, forecast)
  _ = check_offers(offers, plan.pools)
  Purchases { projection: project_again(plan, answers, forecasts) }
}

// Returns each pool's forecasts, so that the planning tool needn't be asked again. A pool is
// projected before the next is asked about, so that the first refusal is the one `project` gives.
fn checked_forecasts<E>(
  plan: Plan,
  answers: Answers,
  last_day: Size,
  forecast: readonly fn(Pool, Day) -> Forecast fails E,
) -> List<List<Forecast>> fails Problem | E {
  removals = plan.removals()
  changes = plan.changes(removals)
  var forecasts = List<List<Forecast>>()
  for pool in plan.pools {
    own = forecasts_for(pool, last_day, forecast)
    _ = project_pool(plan, removals, changes.schedule_for(pool, answers, own.size), own)
    forecasts.push(own)
  }

  forecasts
}

// Projects a plan from the answers and the forecasts that the planning tool has already given.
fn project_again(plan: Plan, answers: Answers, forecasts: [List<Forecast>]) -> Projection
    fails Problem {
  removals = plan.removals()
  changes = plan.changes(removals)
  var pools = List<Outlook>()
  for at, pool in plan.pools {
    schedule = changes.schedule_for(pool, answers, forecasts[at].size)
    pools.push(project_pool(plan, removals, schedule, forecasts[at]))
  }

  Projection { pools, removals }
}
