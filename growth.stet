// Asks the planning tool how each workload grows, and keeps its answers.

part of headroom

// Each workload's forecasts, by its name and then by day. They're kept because several pools may
// need the same one. A list stops at its last forecast, and a workload that has none isn't listed.
type Answers = Map<Text, List<Forecast?>>

// The lookup for a program that gives none. Every workload keeps the load that it has in the plan.
pub fn no_forecast(_workload: Workload, _day: Day) -> Forecast? { none }

fn answers_for<E>(
  workloads: [Workload],
  last_day: Size,
  forecast: readonly fn(Workload, Day) -> Forecast? fails E,
) -> Answers fails Problem | E {
  var answers = Answers()
  for workload in workloads {
    forecasts = workload_forecasts(workload, last_day, forecast)
    if not forecasts.is_empty() { answers[workload.name] = forecasts }
  }

  answers
}

fn workload_forecasts<E>(
  workload: Workload,
  last_day: Size,
  forecast: readonly fn(Workload, Day) -> Forecast? fails E,
) -> List<Forecast?> fails Problem | E {
  var forecasts = List<Forecast?>()
  for yesterday in 0..last_day {
    day = yesterday + 1
    answer = ask_workload(workload, day, forecast) else continue
    if not answer.demand.is_amount() { fail Problem.bad_forecast(workload.name, day) }
    forecasts.grow_to(day, none)
    forecasts.push(answer)
  }

  forecasts
}

// As with `ask`, the planning tool is only ever asked about a workload through this.
fn ask_workload<E>(
  workload: Workload,
  day: Day,
  forecast: readonly fn(Workload, Day) -> Forecast? fails E,
) -> Forecast? fails E {
  claim if succeeds { identical(result, forecast(workload, day)) }

  forecast(workload, day)
}

// A workload's load on a day, given its own forecasts.
fn Workload.load_on(self, day: Day, forecasts: [Forecast?]) -> Resources {
  if forecasts.get(day) is some(some(forecast)) { forecast.demand } else { @load }
}
