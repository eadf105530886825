// The code keeps each workload's growth by itself, and looks for what rose most within a pool's
// schedule. The rules go by the whole plan, and these show that the two agree.

part of headroom

// The same as `keeps_answers`, but of one workload's growth.
spec fn lists_answers(growth: Growth, workload: Workload, last_day: Int) -> Bool {
  is_answer(none, workload, workload.load_on(0, growth.loads), growth.model_on(0))
    and every day in 1..last_day + 1 {
      any ask_workload(asked, when) returned answer {
        identical(asked, workload)
          and when == day
          and is_answer(answer, workload, workload.load_on(day, growth.loads), growth.model_on(day))
      }
    }
}

// The same as `rose_most`, but from a schedule's own figures.
spec fn is_scheduled_riser(cause: Cause, schedule: Schedule, resource: Resource, day: Int) -> Bool {
  Schedule { pool, answers, forecasts, .. } = schedule
  workloads = schedule.workloads()
  rises = Rises { answers, pool: pool.name, resource, day }
  0 < day < forecasts.size
    and rose_most(
      cause,
      rises,
      workloads,
      rises.of_pool(workloads, forecasts[day - 1].demand, forecasts[day].demand),
      scheduled_allowance(schedule, day),
    )
}

spec fn is_top_riser(riser: Riser?, rises: Rises, workloads: [Workload]) -> Bool {
  top = rises.top(workloads) else return riser is none
  riser is some(found) and found.name == top.name and identical(found.rise, rises.rounded(top))
}

proof fn only_visitors_rise(rises: Rises, workloads: [Workload]) {
  claim identical(rises.top(workloads_visiting(workloads, rises.pool)), rises.top(workloads))

  if workloads.size > 0 { only_visitors_rise(rises, workloads[..workloads.size - 1]) }
}

proof fn same_riser(cause: Cause, schedule: Schedule, resource: Resource, day: Int) {
  require 0 < day < schedule.forecasts.size
  require is_scheduled_riser(cause, schedule, resource, day)

  spec plan = schedule.plan
  spec pool = schedule.pool
  spec forecasts = schedule.forecasts
  spec rises = Rises { answers: schedule.answers, pool: pool.name, resource, day }
  claim rose_most(
    cause,
    rises,
    plan.workloads,
    rises.of_pool(plan.workloads, forecasts[day - 1].demand, forecasts[day].demand),
    planned_allowance(plan, schedule.answers, pool, day),
  )

  only_visitors_rise(rises, plan.workloads)
  only_visitors_have_starting_load(plan.workloads, schedule.answers, pool.name, day)
  only_visitors_have_starting_load(plan.workloads, schedule.answers, pool.name, day - 1)
  same_allowance(schedule, day)
}
