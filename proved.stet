// A function that takes a closure is only proved for the closures that the package passes to it.
// This one may give any answer, give another when it's asked again, or fail.

import ./headroom { Day, Forecast, Plan, Pool, Projection }

pub port AnyTool {
  forecast(pool: Pool, day: Day) readonly -> Forecast?
}

pub data NoForecast {}

pub fn project_with_any_tool(plan: Plan, last_day: Size) -> Projection {
  headroom.project(
    plan,
    last_day,
    (pool, day) => AnyTool.forecast(pool, day) else fail NoForecast {},
  )
}
