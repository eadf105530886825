// Asks the planning tool's two lookups, one for pools and one for workloads, and keeps the answers.

part of headroom

// The planning tool's answer for one pool or one workload on one day.
pub data Forecast {
  // The name of the growth model, which is reported if this growth exhausts a pool.
  model: Text,
  // The whole demand or load, and not just its increase. A pool's is as if no workload ever
  // migrated.
  demand: Resources,
}

// Returns a forecast for each day from 0 through last_day.
fn forecasts_for<E>(
  pool: Pool,
  last_day: Size,
  forecast: readonly fn(Pool, Day) -> Forecast fails E,
) -> List<Forecast> fails Problem | E {
  claim if succeeds {
    result.size == last_day + 1 and identical(result[0], Forecast { model: "", demand: pool.used })
  }

  claim if succeeds {
    every day in 1..last_day + 1 {
      any ask_pool(asked, when) returned answer {
        identical(asked, pool) and when == day and identical(answer, result[day])
      }
    }
  }

  claim if succeeds {
    every day in 1..last_day + 1 { is_real_amount(result[day].demand) }
  }

  claim if fails {
    (any ask_pool(asked, day) failed _ { identical(asked, pool) and 1 <= day <= last_day })
      or any ask_pool(asked, day) returned answer {
        identical(asked, pool) and 1 <= day <= last_day and not is_real_amount(answer.demand)
      }
  }

  var forecasts: List<Forecast> = [Forecast { model: "", demand: pool.used }]
  forecasts.reserve(last_day)
  for yesterday in 0..last_day {
    day = yesterday + 1
    answer = ask_pool(pool, day, forecast)
    if not answer.demand.is_amount() { fail Problem.bad_forecast(pool.name, day) }
    forecasts.push(answer)
  }

  forecasts
}

// A claim can't name a parameter's calls, so a pool is only ever asked about through this.
fn ask_pool<E>(
  pool: Pool,
  day: Day,
  forecast: readonly fn(Pool, Day) -> Forecast fails E,
) -> Forecast fails E {
  // This can only be said of a `forecast` that uses no ports, since others may change their answer.
  claim if succeeds { identical(result, forecast(pool, day)) }

  forecast(pool, day)
}

// Each workload's growth, by its name. It's kept because several pools may need the same answer. A
// workload that has no forecast on any day isn't listed, so it takes no room.
type Answers = Map<Text, Growth>

type Growth {
  // Indexed by day.
  loads: List<Resources> = [],
  // A model's name for every day would double the memory.
  spells: List<Spell> = [],
}

// Days in a row that have a forecast from the same model.
type Spell { model: Text, first: Day, last: Day }

fn Growth.model_on(self, day: Day) -> Text? {
  @spells.first_where(spell => spell.first <= day <= spell.last)?.model
}

fn Growth.add_model(edit self, day: Day, model: Str) {
  proved require day >= 1 and every spell in @spells { 1 <= spell.first <= spell.last < day }
  claim every spell in @spells { 1 <= spell.first <= spell.last <= day }
  claim identical(@loads, old @loads)
  claim @model_on(day) == model
  claim every earlier in 0..day { @model_on(earlier) == (old self).model_on(earlier) }

  if edit @spells.last() is some(spell) and spell.last == day - 1 and spell.model == model {
    spell.last = day
    return
  }

  @spells.push(Spell { model, first: day, last: day })
}

// The lookup for a program that gives none. Every workload keeps the load that it has in the plan.
pub fn no_forecast(_workload: Workload, _day: Day) -> Forecast? { none }

fn answers_for<E>(
  workloads: [Workload],
  last_day: Size,
  forecast: readonly fn(Workload, Day) -> Forecast? fails E,
) -> Answers fails Problem | E {
  proved require have_unique_workload_names(workloads)
  claim if succeeds {
    every workload in workloads { keeps_answers(result, workload, last_day) }
  }

  claim if fails {
    any workload in workloads { has_bad_answer(workload, last_day) }
  }

  var answers = Answers()
  for at, workload in workloads {
    invariant every earlier in 0..at { keeps_answers(answers, workloads[earlier], last_day) }
    invariant every later in at..workloads.size { not answers.has(workloads[later].name) }

    growth = growth_of(workload, last_day, forecast)
    if not growth.loads.is_empty() { answers[workload.name] = growth }
  }

  answers
}

fn growth_of<E>(
  workload: Workload,
  last_day: Size,
  forecast: readonly fn(Workload, Day) -> Forecast? fails E,
) -> Growth fails Problem | E {
  claim if succeeds { lists_answers(result, workload, last_day) }
  claim if succeeds and result.loads.is_empty() { result.spells.is_empty() }
  claim if fails { has_bad_answer(workload, last_day) }

  var growth = Growth {}
  for yesterday in 0..last_day {
    invariant lists_answers(growth, workload, yesterday)
    invariant every spell in growth.spells { 1 <= spell.first <= spell.last <= yesterday }
    invariant growth.loads.size == last_day + 1
      or (growth.loads.is_empty() and growth.spells.is_empty())
    invariant every later in yesterday + 1..growth.loads.size {
      identical(growth.loads[later], workload.load)
    }

    day = yesterday + 1
    answer = ask_workload(workload, day, forecast) else continue
    if not answer.demand.is_amount() { fail Problem.bad_forecast(workload.name, day) }
    growth.loads.grow_to(last_day + 1, workload.load)
    growth.loads[day] = answer.demand
    growth.add_model(day, answer.model)
  }

  growth
}

// As with `ask_pool`, the planning tool is only ever asked about a workload through this.
fn ask_workload<E>(
  workload: Workload,
  day: Day,
  forecast: readonly fn(Workload, Day) -> Forecast? fails E,
) -> Forecast? fails E {
  claim if succeeds { identical(result, forecast(workload, day)) }

  forecast(workload, day)
}

// A workload's load on a day, given its own loads, of which there are none if it has no forecast.
fn Workload.load_on(self, day: Day, loads: [Resources]) -> Resources { loads.get(day) else @load }
