# Reviews

## 2027-01-07, of c5e4860
I found no wrong answer and no panic, and one plan shape that's far too slow.

### What I tried
All of it was from a separate program that imports the package.
- 40,000 random plans, against a model in exact fractions that I wrote for this. They had
  replacements, late and stalled migrations, growing workloads, many changes on one day, offers, units
  from 0.07 to 1e12, and the largest and smallest days and room. Every figure, removal day, cause,
  order, gap and refusal for removing too much agreed, and adding the orders gave an equal projection.
- NaN, infinite and negative amounts, hosts from 1e-320 to 1e308, odd names, an empty plan, and
  README's two programs.
- Time, changing one thing at once. A year with 100,000, 200,000 and 400,000 hosts, each with its own
  replacement, took 0.4, 0.9 and 1.9 seconds. Daily orders for 100 pools took 1.5 seconds for five
  years, and 5 for ten.

### Bugs
**1. The time grows with the square of the number of pools that a workload visits.** This is minor,
since it takes workloads that tour hundreds of pools, such as a canary or a rolling burn-in.
- Input: 1,000 pools named 0 to 999, each using a flat 100 of 1,000 CPU with no headroom, and a last
  day of 1825. Thirty workloads with a load of 1 start in pool 0. Each has 1,000 migrations, where
  number i, from 0, goes to pool (i + 1) % 1000 and is due on day 1 + i * 1824 / 1000.
- Right: about half a second. README.md gives that for five years of 1,000 pools with 30,000 changes,
  and says that the time grows with the plan's size times the number of days.
- Seen: `project` took 32 to 38 seconds, and with 100 such workloads, 265. If the same migrations go
  back and forth between two of the pools, those plans take 0.3 and 0.6 seconds. One workload that
  tours 1,000, 2,000 or 4,000 pools takes 0.8, 3.1 or 15 seconds.

### For the owner to decide
These follow the rules as they're written, but could mislead a planner. In the first two, web uses 700
of 1,000 with a headroom of 20%, and its host h, of 500, has a replacement of 500.
1. **An even swap is blamed for a shortage that it didn't add to.** Growing by 2 a day, web is short on
   day 51, 802 of 800. With the swap on day 50 or 52 the cause is growth, but on day 51 it's "the
   decommission of h". A pool that already uses 900 gets that cause too for a swap today, and so can
   one whose replacement is larger. The ticket asks for this order of the day. Should a host and its
   replacement in the same pool count as one step?
2. **A stalled migration off a replaced host can give an "all clear".** Growing by 0.5 a day, with the
   swap on day 107, web is short on day 201. With a stalled migration off h, both hosts count for
   good, and it's never short. Only `removals` shows why. That's wrong if h has to be pulled to make
   room for its replacement. It's NOTES.md's first open question.
3. **When a workload's forecasts run out, its growth goes back to the pool that it left.** Search, of
   100, grows by 1 a day, and moves on day 30 from old, which is then retired, to new, which has 200.
   Both have an offer of a host of 100, with a lead time of 30, every 90 days. With a year's forecasts
   for search, 3 hosts are ordered for new. If they end on day 90 and old's go on, 4 are ordered for
   old and none for new, with no gap or warning. Should forecasts that stop be refused?
4. **One absurd load hides a later shortage.** Old has 300, and a forecast of 100 + 2 x day. A workload
   of 100 leaves it on day 30, and it's short on day 151. If that workload's forecast is 1e18 on day 40
   alone, old is never short. The pool that it moved to is reported on day 40, so the load is visible.

NOTES.md's other open question did no harm: the swap in it leaves 0.0001 less, and a full pool isn't
short.

### What's called proved
- README.md said that `plan_purchases` is proved to fail only for the reasons that it lists. Its claim
  lets it fail if any plan at all doesn't add up, and not just this one with its orders. In a copy, I
  had it also project the plan without its own arrivals, and all eight of its claims were still
  proved. The committed code doesn't do that.
- A gap's "no room" is only proved to be what's left when no other reason applies.

README.md now says both.
