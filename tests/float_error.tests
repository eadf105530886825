// A float's error must never be taken for a shortage, or for a flaw in the plan.

import headroom { Headroom, Plan, Pool }
import ./helpers { arrival, decommission, exhaustion_days, move, pool, workload }

// 4,680 GiB is 4.5703125 TiB, which is halfway between two millionths.
test "a pool that's just at its limit isn't short, even if that's a tie to round" {
  full = Pool { ..pool("a", 4680.0 / 1024, 10_400.0 / 1024), headroom: Headroom.percent(55) }
  expect exhaustion_days(Plan { pools: [full] }) == [none]
}

// Adding these up one at a time comes to a few millionths more than multiplying does.
const disk = 16_763.8
const disk_count = 2000
const all_disks = disk * F64(disk_count)

test "a pool of thousands of hosts can be retired" {
  hosts = List.filled_by(disk_count, at => decommission("{at}", "a", 3, disk))
  expect exhaustion_days(Plan { pools: [pool("a", 0, all_disks)], decommissions: hosts }) == [none]
}

test "thousands of workloads can be all that a pool uses, and just fill another" {
  plan = Plan {
    pools: [pool("a", all_disks, all_disks), pool("b", 0, 0)],
    arrivals: [arrival("b", 2, all_disks)],
    workloads: List.filled_by(disk_count, at => workload("{at}", "a", disk, [move("b", 2)])),
  }

  expect exhaustion_days(plan) == [none, none]
}

test "thousands of workloads can just fill a pool, coming from one that has room" {
  plan = Plan {
    pools: [pool("a", 2 * all_disks, 3 * all_disks), pool("b", 0, all_disks)],
    workloads: List.filled_by(disk_count, at => workload("{at}", "a", disk, [move("b", 2)])),
  }

  expect exhaustion_days(plan) == [none, none]
}
