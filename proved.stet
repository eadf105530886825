// A function that takes a closure is only proved for the closures that the package passes to it.
// These may give any answer, give another when they're asked again, or fail.

import ./headroom { Day, Forecast, Offer, Plan, Pool, Projection, Purchases, Workload }

pub port AnyTool {
  forecast(pool: Pool, day: Day) readonly -> Forecast?
  workload_forecast(workload: Workload, day: Day) readonly -> answered(Forecast?) | broken
}

pub data NoForecast {}

pub fn project_with_any_tool(plan: Plan, last_day: Size) -> Projection {
  headroom.project(
    plan,
    last_day,
    (pool, day) => AnyTool.forecast(pool, day) else fail NoForecast {},
    (workload, day) => match AnyTool.workload_forecast(workload, day) {
      :answered(answer) => answer
      :broken => fail NoForecast {}
    },
  )
}

pub fn purchases_with_any_tool(plan: Plan, last_day: Size, offers: [Offer]) -> Purchases {
  headroom.plan_purchases(
    plan,
    last_day,
    offers,
    (pool, day) => AnyTool.forecast(pool, day) else fail NoForecast {},
    (workload, day) => match AnyTool.workload_forecast(workload, day) {
      :answered(answer) => answer
      :broken => fail NoForecast {}
    },
  )
}
