# Reviews

## 2027-01-07, of c5e4860
I found no wrong answer and no panic, and one plan shape that's far too slow.

### What I tried
All of it was from a separate program that imports the package.
- 40,000 random plans, against a model in exact fractions that I wrote for this. They had
  replacements, late and stalled migrations, growing workloads, many changes on one day, offers, units
  from 0.07 to 1e12, and the largest and smallest days and room. Every figure, removal day, cause,
  order, gap and refusal for removing too much agreed, and adding the orders gave an equal projection.
- NaN, infinite and negative amounts, hosts from 1e-320 to 1e308, odd names, an empty plan, and
  README's two programs.
- Time, changing one thing at once. A year with 100,000, 200,000 and 400,000 hosts, each with its own
  replacement, took 0.4, 0.9 and 1.9 seconds. Daily orders for 100 pools took 1.5 seconds for five
  years, and 5 for ten.

### Bugs
**1. The time grows with the square of the number of pools that a workload visits.** This is minor,
since it takes workloads that tour hundreds of pools, such as a canary or a rolling burn-in.
- Input: 1,000 pools named 0 to 999, each using a flat 100 of 1,000 CPU with no headroom, and a last
  day of 1825. Thirty workloads with a load of 1 start in pool 0. Each has 1,000 migrations, where
  number i, from 0, goes to pool (i + 1) % 1000 and is due on day 1 + i * 1824 / 1000.
- Right: about half a second. README.md gives that for five years of 1,000 pools with 30,000 changes,
  and says that the time grows with the plan's size times the number of days.
- Seen: `project` took 32 to 38 seconds, and with 100 such workloads, 265. If the same migrations go
  back and forth between two of the pools, those plans take 0.3 and 0.6 seconds. One workload that
  tours 1,000, 2,000 or 4,000 pools takes 0.8, 3.1 or 15 seconds.

### For the owner to decide
These follow the rules as they're written, but could mislead a planner. In the first two, web uses 700
of 1,000 with a headroom of 20%, and its host h, of 500, has a replacement of 500.
1. **An even swap is blamed for a shortage that it didn't add to.** Growing by 2 a day, web is short on
   day 51, 802 of 800. With the swap on day 50 or 52 the cause is growth, but on day 51 it's "the
   decommission of h". A pool that already uses 900 gets that cause too for a swap today, and so can
   one whose replacement is larger. The ticket asks for this order of the day. Should a host and its
   replacement in the same pool count as one step?
2. **A stalled migration off a replaced host can give an "all clear".** Growing by 0.5 a day, with the
   swap on day 107, web is short on day 201. With a stalled migration off h, both hosts count for
   good, and it's never short. Only `removals` shows why. That's wrong if h has to be pulled to make
   room for its replacement. It's NOTES.md's first open question.
3. **When a workload's forecasts run out, its growth goes back to the pool that it left.** Search, of
   100, grows by 1 a day, and moves on day 30 from old, which is then retired, to new, which has 200.
   Both have an offer of a host of 100, with a lead time of 30, every 90 days. With a year's forecasts
   for search, 3 hosts are ordered for new. If they end on day 90 and old's go on, 4 are ordered for
   old and none for new, with no gap or warning. Should forecasts that stop be refused?
4. **One absurd load hides a later shortage.** Old has 300, and a forecast of 100 + 2 x day. A workload
   of 100 leaves it on day 30, and it's short on day 151. If that workload's forecast is 1e18 on day 40
   alone, old is never short. The pool that it moved to is reported on day 40, so the load is visible.

NOTES.md's other open question did no harm: the swap in it leaves 0.0001 less, and a full pool isn't
short.

### What's called proved
- README.md said that `plan_purchases` is proved to fail only for the reasons that it lists. Its claim
  lets it fail if any plan at all doesn't add up, and not just this one with its orders. In a copy, I
  had it also project the plan without its own arrivals, and all eight of its claims were still
  proved. The committed code doesn't do that.
- A gap's "no room" is only proved to be what's left when no other reason applies.

README.md now says both.

## 2027-01-07, second review, of bc970ac
I found no new bug. The code hasn't changed since the review above, so its bug is still open.

### What I tried
All of it was from separate programs that import the package.
- 100,000 random plans, with unrounded figures at scales from 0.001 to 1e12, and demand that
  compounds, decays, swings or jumps. I changed one thing and compared the answers: a shorter horizon,
  the lists reversed, replacement days set by hand, and asking again with the orders added and the
  room that's left. All agreed. No order made a day short, each "no room" gap had no room, and each
  pool that was blamed for growth had a remaining demand that rose.
- About 81,000 flawed copies of those, many with several flaws. `project` and `plan_purchases` refused
  each with the same message.
- Lookups that read a file or a port, fail with different types, or call `project` themselves, and 64
  tasks that share a plan. A lookup that writes a file or a variable doesn't compile.
- The tickets' "no slower", against 86b0433, 2764187 and 84a7ed9, on seven shapes of plan. The figures
  that I compared were the same, and none was more than 8% slower.
- Large plans. A purchase for 400,000 workloads with a year's forecasts takes 35 seconds. Forecasts
  whose model's name changes daily take about three times the memory that README.md gives.
- Ties in growth. At 0.1, 1/3 and 1/128 a day they all went to the pool. At 0.1234565, which is halfway
  between two millionths, half went to the workload. That's harmless, as both rose as much.

### For the owner to decide
These follow the rules as they're written, but could mislead a planner. They carry on from the four above.

5. **The day after a replacement arrives, doing what the refusal says can give an "all clear".** Web uses
   700 of 1,000 with a headroom of 20%. Host h, of 500, has a day of 400, a replacement of 300 that
   arrives today, and a migration off it on day 40. So web is short on day 40, and 2 hosts of 50 are
   ordered. Tomorrow web has 1,300, and the plan is refused: "rack was due before today, so give it a
   new day or leave it out". With a new day, the rack counts twice. Left out, it can't be named, and
   without the name h goes back to its own day, now 399, and nothing is ordered. Either way web is
   never short, where it should be on day 39. The planner has to know to set h's day to 0 as well.
   Should README.md say so, or a replacement be allowed to have arrived already?
6. **That refusal names the workload when it's only one migration that's overdue.** Search, of 100, moved
   from a to b yesterday, and moves on day 60 to c, which has 50, off b's host h, due on day 10. The
   message is "search was due before today, so give it a new day or leave it out". With search left
   out, h leaves on day 10 and c is never short. With just its first migration left out, and b as its
   pool, h leaves on day 60 and c is short that day. Should the message name the migration?
7. **Hosts are ordered for a pool that's been retired, for demand that nothing has.** Old uses a flat 100,
   and all its workloads and capacity leave on day 30. Its offer is a host of 50. Neither of these has
   a gap or a warning, and 3 above is a third way to the same end.
   - Its three workloads are listed as 33.33 each. The 0.01 that's left over gets a whole pack, here
     10 hosts. As 33.34 each, the plan is refused.
   - Its one workload, of 100, winds down by 1 a day from day 60, in its new pool. Old's flat forecast
     then leaves a remaining demand that rises, and 2 hosts are ordered for old.
8. **An absurd capacity hides a later shortage, as the load in 4 does, and nothing shows it.** Web, as in
   5 but with no other change, grows by 2 a day and is short on day 51. Add cloud capacity that arrives
   on day 10 and is decommissioned on day 20. At 1e6 the answer is the same. At 1e18, to mean
   "unlimited", web is never short. README.md and NOTES.md only give a load as the example.
