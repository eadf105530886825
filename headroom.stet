// Projects when each resource pool runs out of headroom, and says what caused it.

pub module

part resources, allowance, plan, checks, lookups, stays, removals, timetable, schedule, outlook
part causes, day_steps, swaps, offers, orders, gaps, purchases

// The claims' terms. The rules say what the answers have to be, and are written apart from the
// code. The lemmas tie the code's own data to them. What they all use is in terms.stet.
part claims/terms, claims/rules, claims/refusal_rules, claims/cause_rules, claims/growth_rules
part claims/order_rules, claims/purchase_rules
part claims/check_lemmas, claims/stay_lemmas, claims/schedule_lemmas, claims/cause_lemmas
part claims/growth_lemmas, claims/order_lemmas

// An outlook for each pool and a removal for each decommission, both in the plan's order.
pub data Projection { pools: List<Outlook>, removals: List<Removal> }

// The pools that run short, soonest first. Those that tie stay in the plan's order.
pub fn Projection.soonest_first(self) -> List<(Text, Exhaustion)> {
  claim every at in 1..result.size { result[at - 1].1.day <= result[at].1.day }
  claim result.size == @pools.count(outlook => outlook.exhaustion is not none)
  claim every outlook in @pools {
    if outlook.exhaustion is some(exhaustion) {
      any listed in result { listed.0 == outlook.pool and identical(listed.1, exhaustion) }
    }
  }

  var exhausted = @pools.filter_map(outlook => (outlook.pool, try outlook.exhaustion))
  exhausted.sort_by(((_, exhaustion)) => exhaustion.day)
  exhausted
}

// Steps each pool from today, which is day 0, through `last_day`. Today's demand is the pool's
// current use, and `forecast` is asked once for each pool on each later day. A workload has the
// plan's load today, and `workload_forecast` is asked once for each workload on each later day. If
// it returns none, the load is the plan's on that day too. If either of them fails, so does this.
pub fn project<E>(
  plan: Plan,
  last_day: Size,
  forecast: readonly fn(Pool, Day) -> Forecast fails E,
  workload_forecast: readonly fn(Workload, Day) -> Forecast? fails E = no_forecast,
) -> Projection fails Problem | E {
  claim if succeeds {
    result.pools.size == plan.pools.size and every at, outlook in result.pools {
      outlook.pool == plan.pools[at].name
        and outlook.days.size == last_day + 1
        and reports_earliest_day(outlook)
        and reports_shortfalls(outlook)
    }
  }

  // So a resource that isn't used is never short.
  claim if succeeds {
    every outlook in result.pools {
      every level in outlook.days { is_never_negative(level.limit) }
    }
  }

  claim if succeeds { reports_removals(plan, result.removals) }
  claim if succeeds { waits_for_replacements(plan, result.removals) }

  // The claims below go by one set of answers about the workloads, which are the planning tool's.
  claim answers_for.calls.size <= 1
  claim if succeeds {
    any answers_for returned answers {
      every workload in plan.workloads { keeps_answers(answers, workload, last_day) }
    }
  }

  claim if succeeds {
    any answers_for returned answers {
      every at, outlook in result.pools {
        follows_capacity(plan, answers, plan.pools[at], outlook.days)
      }
    }
  }

  claim if succeeds {
    any answers_for returned answers {
      every at, outlook in result.pools {
        every day, level in outlook.days {
          follows_lookup(plan, answers, plan.pools[at], day, level)
        }
      }
    }
  }

  claim if succeeds {
    any answers_for returned answers {
      every at, outlook in result.pools {
        if outlook.exhaustion is some(exhaustion) {
          reports_causes(plan, answers, plan.pools[at], exhaustion)
        }
      }
    }
  }

  claim if succeeds {
    any answers_for returned answers {
      every at, outlook in result.pools {
        if outlook.exhaustion is some(exhaustion) {
          reports_risers(plan, answers, plan.pools[at], exhaustion)
        }
      }
    }
  }

  claim if succeeds {
    every workload in plan.workloads {
      every day: Day { is_in_one_pool(plan.pools, workload, day) }
    }
  }

  claim if succeeds {
    is_sensible(plan) and any answers_for returned answers {
      every pool in plan.pools { every_day_adds_up(plan, answers, pool, last_day) }
    }
  }

  claim if fails and is_sensible(plan) {
    (any workload in plan.workloads { has_bad_answer(workload, last_day) })
      or any answers_for returned answers {
        any pool in plan.pools { has_bad_day(plan, answers, pool, last_day) }
      }
  }

  plan.check()

  answers = answers_for(plan.workloads, last_day, workload_forecast)
  timetable = Timetable(plan, answers)
  var pools = List<Outlook>()
  for at, pool in plan.pools {
    // Without this, the proof only just passes.
    invariant every earlier in 0..at {
      every_day_adds_up(plan, answers, plan.pools[earlier], last_day)
    }

    invariant pools.size == at
    invariant every earlier, outlook in pools {
      if outlook.exhaustion is some(exhaustion) {
        reports_causes(plan, answers, plan.pools[earlier], exhaustion)
          and reports_risers(plan, answers, plan.pools[earlier], exhaustion)
      }
    }

    forecasts = forecasts_for(pool, last_day, forecast)
    pools.push(timetable.schedule_for(pool, forecasts).outlook())
  }

  Projection { pools, removals: take timetable.removals }
}
