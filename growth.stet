// Asks the planning tool how each workload grows, and keeps its answers.

part of headroom

// Each workload's growth, by its name. It's kept because several pools may need the same answer. A
// workload that has no forecast on any day isn't listed, so it takes no room.
type Answers = Map<Text, Growth>

type Growth {
  // Indexed by day.
  loads: List<Resources> = [],
  // A model's name for every day would double the memory.
  spells: List<Spell> = [],
}

// Days in a row that have a forecast from the same model.
type Spell { model: Text, first: Day, last: Day }

fn Growth.model_on(self, day: Day) -> Text? {
  @spells.first_where(spell => spell.first <= day <= spell.last)?.model
}

fn Growth.add_model(edit self, day: Day, model: Str) {
  proved require day >= 1 and every spell in @spells { 1 <= spell.first <= spell.last < day }
  claim every spell in @spells { 1 <= spell.first <= spell.last <= day }
  claim identical(@loads, old @loads)
  claim @model_on(day) == model
  claim every earlier in 0..day { @model_on(earlier) == (old self).model_on(earlier) }

  if edit @spells.last() is some(spell) and spell.last == day - 1 and spell.model == model {
    spell.last = day
    return
  }

  @spells.push(Spell { model, first: day, last: day })
}

// The lookup for a program that gives none. Every workload keeps the load that it has in the plan.
pub fn no_forecast(_workload: Workload, _day: Day) -> Forecast? { none }

fn answers_for<E>(
  workloads: [Workload],
  last_day: Size,
  forecast: readonly fn(Workload, Day) -> Forecast? fails E,
) -> Answers fails Problem | E {
  proved require have_unique_names(workloads)
  claim if succeeds {
    every workload in workloads { keeps_answers(result, workload, last_day) }
  }

  claim if fails {
    any workload in workloads { has_bad_answer(workload, last_day) }
  }

  var answers = Answers()
  for at, workload in workloads {
    invariant every earlier in 0..at { keeps_answers(answers, workloads[earlier], last_day) }
    invariant every later in at..workloads.size { not answers.has(workloads[later].name) }

    growth = growth_of(workload, last_day, forecast)
    if not growth.loads.is_empty() { answers[workload.name] = growth }
  }

  answers
}

fn growth_of<E>(
  workload: Workload,
  last_day: Size,
  forecast: readonly fn(Workload, Day) -> Forecast? fails E,
) -> Growth fails Problem | E {
  claim if succeeds { lists_answers(result, workload, last_day) }
  claim if succeeds and result.loads.is_empty() { result.spells.is_empty() }
  claim if fails { has_bad_answer(workload, last_day) }

  var growth = Growth {}
  for yesterday in 0..last_day {
    invariant lists_answers(growth, workload, yesterday)
    invariant every spell in growth.spells { 1 <= spell.first <= spell.last <= yesterday }
    invariant growth.loads.size == last_day + 1
      or (growth.loads.is_empty() and growth.spells.is_empty())
    invariant every later in yesterday + 1..growth.loads.size {
      identical(growth.loads[later], workload.load)
    }

    day = yesterday + 1
    answer = ask_workload(workload, day, forecast) else continue
    if not answer.demand.is_amount() { fail Problem.bad_forecast(workload.name, day) }
    growth.loads.grow_to(last_day + 1, workload.load)
    growth.loads[day] = answer.demand
    growth.add_model(day, answer.model)
  }

  growth
}

// As with `ask`, the planning tool is only ever asked about a workload through this.
fn ask_workload<E>(
  workload: Workload,
  day: Day,
  forecast: readonly fn(Workload, Day) -> Forecast? fails E,
) -> Forecast? fails E {
  claim if succeeds { identical(result, forecast(workload, day)) }

  forecast(workload, day)
}

// A workload's load on a day, given its own loads, of which there are none if it has no forecast.
fn Workload.load_on(self, day: Day, loads: [Resources]) -> Resources { loads.get(day) else @load }
