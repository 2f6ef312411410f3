# Reviews

## 2027-01-09, after samples were added
**No bug found.** All of this was run against the built server on Postgres:
- 631 random histories of 90 steps, with lots, tests, samples, fillings, harvests, corrections, undoings and changes of season. Each status, seed listing and plan agreed with a separate model, apart from the number of extra plants, which wasn't modeled.
- Odd names, numbers, dates, ids and page cursors, repeated idempotency keys, a stranger, an old token, a technician on every breeder's route, and README.md's example.
- Samples, fillings and a lot's deletion racing through two copies of the server, and 1,500 retried samples while one copy was killed three times. None was lost or doubled, and none took the reserve.
- 4,000 lines through a season with eight callers at once, with no request refused. A page of ten lines that each have 500 lots and 2,000 sites took 3.7 s.

### For the owner to decide
Each of these follows from NOTES.md, but could hurt a user. The worst is first. Unless it says otherwise, the season is 2027 and a line has no reserve and an assumed germination of 100%.

1. **A promised site can be dropped although no record has changed.** A line with no rate has 200 seeds. It's at a 2028 site of 4 plots of 50 plants, with priority 1, and a 2029 site of 3 plots of 50, with priority 2. The plan drops the first, since it allows a seed a packet for rounding, and promises the second, not at risk. Set the season to 2028, and it packs the first and drops the second. That keeps the priority order, but the breeder was told the opposite of both. README.md said that a promised site gets its packets, and now gives this exception. Should a site that misses only by that allowance be marked?
2. **A harvest that's entered without its `multiplication_id` counts twice.** With 100 seeds, a rate of 20 and five 2028 sites of 3 plots of 200, record the plan's multiplication of 90 plants, and then 1,900 seeds with no id. The plan has `available` 1910 and `incoming` 1800, and promises all five sites, though the seed covers three. The only sign is `unharvested_multiplication_ids`.
3. **Weighing out a sample can take more than is recorded, and so the reserve.** The ticket has the seeds counted, but also gives `grams` to weigh out.
   - Sample 200 seeds (8 g) from a lot of 12 g at 40 g a thousand, with a reserve of 100, and correct the size to 30 g. The listing has 200 seeds left and 100 `available`, but the 4 g that are left are 133 seeds.
   - At 0.1 g a thousand, a sample of 5 seeds is 0.001 g, which is 10 seeds. Twenty of those from 600 seeds are accepted with a reserve of 500, and would leave 400. NOTES.md only warns of this for scoops.
4. **A sample can drop the most important site, and its reply doesn't say so.** With 200 seeds and two 2027 sites of 2 plots of 50, fill the one with priority 2, and then sample one seed. That gets 201, and the site with priority 1 is dropped while the other keeps its packets. The ticket allows it, but the technician isn't told while the seed is still in hand.
5. **An untested harvest is promised, and then counts for nothing,** if the line has no assumed germination. A harvest of 2,000 seeds kept a 2028 site promised and not at risk, but in 2028 it had `too_little_seed`. The plan does list the lot in `untested_lot_ids`.
6. **Seed that's long gone can be put back.** A germination test can be deleted in a later season, unlike a sample or a filling. And a sample that's recorded while the season is mistyped as 2072 keeps that season, so it could still be undone in 2028.
