// Some days go by, and a planner asks again with the pools' new figures and an old list of changes.
// Doing just what each refusal's words say has to give the rest of the first projection.

import headroom { Day, Migration, Plan, Pool, Projection, Workload, project }
import ./helpers { flat }
import ./drawn { Drawn, last_day }

type Wait = Int where 1 <= it <= 7

// `is_behind` has the list say that what's still to come was due already. `was_stalled` has it say
// that a workload's first migration is stalled, though that and the next have finished.
data Story { drawn: Drawn, days: Wait, is_behind: Bool, was_stalled: Bool }

// What really happens. Its figures are whole, so they can be read back from a projection. A
// replaced host's own day is far off, so that it shows if the host ever goes by it.
fn Story.plan(self) -> Plan {
  var plan = Drawn { ..@drawn, unit: :whole }.plan()
  for edit host in plan.decommissions {
    if host.replacement is not none { host.day = 400 }
  }

  plan
}

// The same migration, with its days counted from the new today.
fn Story.recounted(self, migration: Migration) -> Migration {
  var later = Migration { ..migration, due: migration.due - @days }
  if migration.progress is :late_until(day) { later.progress = :late_until(day - @days) }
  later
}

fn is_past(migration: Migration) -> Bool {
  match migration.progress {
    :on_time => migration.due < 0
    :late_until(day) => day < 0
    :stalled => false
  }
}

// One whose day has passed may have been held up by an earlier one.
fn Story.unfinished(self, name: Str) -> List<Migration> {
  workload = @plan().workloads.first_where(each => each.name == name) else panic("it's listed")
  all = workload.migrations.map(migration => @recounted(migration))
  finished = all.find_where(migration => not is_past(migration)) else all.size
  all[finished..].map(each => if is_past(each) {
    Migration { ..each, progress: :late_until(0) }
  } else {
    each
  })
}

fn Story.as_listed(self, workload: Workload) -> Workload {
  var migrations = workload.migrations.map(migration => @recounted(migration))
  for edit migration in migrations {
    if @is_behind and migration.due < 0 { migration.progress = :on_time }
  }

  finished = migrations.size - @unfinished(workload.name).size
  if @was_stalled and finished >= 2 { migrations[0].progress = :stalled }
  Workload { ..workload, migrations }
}

fn Story.old_list(self, first: Projection) -> Plan {
  var plan = @plan()
  for at, edit pool in plan.pools {
    yesterday = first.pools[at].days[@days - 1]
    pool = Pool { ..pool, used: yesterday.used, capacity: yesterday.capacity }
  }

  for edit arrival in plan.arrivals {
    arrival.day = if @is_behind { -1 } else { arrival.day - @days }
  }

  plan.workloads = plan.workloads.map(workload => @as_listed(workload))
  plan.decommissions = first.removals
    .filter(removal => not (removal.day is some(day) and day < @days))
    .map(removal => removal.decommission)
  for edit host in plan.decommissions { host.day -= @days }
  plan
}

fn Story.real_day(self, name: Str) -> Day {
  (@plan().arrivals.first_where(arrival => arrival.name == name)?.day else panic("it's listed"))
    - @days
}

fn Story.settle_arrival(self, advice: Str, edit plan: Plan) {
  at = plan.arrivals.find_where(
    arrival => advice.starts_with("{arrival.name} ") or advice.starts_with("{arrival.name},")
  ) else panic("there's no telling what to do about this: {advice}")
  name = plan.arrivals[at].name
  if @real_day(name) >= 0 {
    expect advice.contains("give it a new day")
    plan.arrivals[at].day = @real_day(name)
    return
  }

  expect advice.contains("leave it out")
  plan.arrivals.remove(at)
  for edit host in plan.decommissions {
    if host.replacement != name { continue }

    // There's nothing left for it to name, whatever the advice says.
    host.replacement = none
    if advice.contains("a day of 0") { host.day = 0 }
  }
}

fn Story.settle_migration(self, advice: Str, edit workload: Workload, at: Int) {
  unfinished = @unfinished(workload.name)
  finished = workload.migrations.size - unfinished.size
  if at >= finished {
    expect advice.contains("mark it late or stalled")
    workload.migrations[at].progress = unfinished[at - finished].progress
    return
  }

  to = workload.migrations[at].to
  expect advice.contains("leave out only that migration")
  if advice.contains("put {workload.name} in {to}") { workload.pool = to }
  workload.migrations.remove_range(if advice.contains("any before it") { 0 } else { at }, at + 1)
}

fn Story.follow(self, advice: Str, edit plan: Plan) {
  for edit workload in plan.workloads {
    at = workload.migrations.find_where(
      each => is_past(each)
        and advice.contains("{workload.name} to {each.to}, due on day {each.due},")
    ) else continue
    @settle_migration(advice, edit workload, at)
    return
  }

  @settle_arrival(advice, edit plan)
}

fn Story.ask_again(self, first: Projection) -> Projection {
  var plan = @old_list(first)
  for _ in 0..=plan.arrivals.size + plan.workloads.sum(workload => workload.migrations.size) {
    return project(plan, last_day - @days, flat) catch problem {
      @follow("{problem}", edit plan)
      continue
    }
  }

  panic("each refusal should settle one change")
}

test "doing as each refusal advises gives the answer for the plan as it stands" (story: Story) {
  first = project(story.plan(), last_day, flat)
  again = story.ask_again(first)
  for at, outlook in again.pools { expect outlook.days == first.pools[at].days[story.days..] }
  for removal in again.removals {
    expect first.removals.any(
      each => each.decommission.host == removal.decommission.host
        and each.day == removal.day.map(day => day + story.days)
    )
  }
}
