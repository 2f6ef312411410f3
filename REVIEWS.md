# Reviews

## 2027-01-09, after samples were added
**No bug found.** All of this was run against the built server on Postgres:
- 631 random histories of 90 steps, with lots, tests, samples, fillings, harvests, corrections, undoings and changes of season. Each status, seed listing and plan agreed with a separate model, apart from the number of extra plants, which wasn't modeled.
- Odd names, numbers, dates, ids and page cursors, repeated idempotency keys, a stranger, an old token, a technician on every breeder's route, and README.md's example.
- Samples, fillings and a lot's deletion racing through two copies of the server, and 1,500 retried samples while one copy was killed three times. None was lost or doubled, and none took the reserve.
- 4,000 lines through a season with eight callers at once, with no request refused. A page of ten lines that each have 500 lots and 2,000 sites took 3.7 s.

### For the owner to decide
Each of these follows from NOTES.md, but could hurt a user. The worst is first. Unless it says otherwise, the season is 2027 and a line has no reserve and an assumed germination of 100%.

1. **A promised site can be dropped although no record has changed.** A line with no rate has 200 seeds. It's at a 2028 site of 4 plots of 50 plants, with priority 1, and a 2029 site of 3 plots of 50, with priority 2. The plan drops the first, since it allows a seed a packet for rounding, and promises the second, not at risk. Set the season to 2028, and it packs the first and drops the second. That keeps the priority order, but the breeder was told the opposite of both. README.md said that a promised site gets its packets, and now gives this exception. Should a site that misses only by that allowance be marked?
2. **A harvest that's entered without its `multiplication_id` counts twice.** With 100 seeds, a rate of 20 and five 2028 sites of 3 plots of 200, record the plan's multiplication of 90 plants, and then 1,900 seeds with no id. The plan has `available` 1910 and `incoming` 1800, and promises all five sites, though the seed covers three. The only sign is `unharvested_multiplication_ids`.
3. **Weighing out a sample can take more than is recorded, and so the reserve.** The ticket has the seeds counted, but also gives `grams` to weigh out.
   - Sample 200 seeds (8 g) from a lot of 12 g at 40 g a thousand, with a reserve of 100, and correct the size to 30 g. The listing has 200 seeds left and 100 `available`, but the 4 g that are left are 133 seeds.
   - At 0.1 g a thousand, a sample of 5 seeds is 0.001 g, which is 10 seeds. Twenty of those from 600 seeds are accepted with a reserve of 500, and would leave 400. NOTES.md only warns of this for scoops.
4. **A sample can drop the most important site, and its reply doesn't say so.** With 200 seeds and two 2027 sites of 2 plots of 50, fill the one with priority 2, and then sample one seed. That gets 201, and the site with priority 1 is dropped while the other keeps its packets. The ticket allows it, but the technician isn't told while the seed is still in hand.
5. **An untested harvest is promised, and then counts for nothing,** if the line has no assumed germination. A harvest of 2,000 seeds kept a 2028 site promised and not at risk, but in 2028 it had `too_little_seed`. The plan does list the lot in `untested_lot_ids`.
6. **Seed that's long gone can be put back.** A germination test can be deleted in a later season, unlike a sample or a filling. And a sample that's recorded while the season is mistyped as 2072 keeps that season, so it could still be undone in 2028.

## 2027-01-09, a second look
**One bug found.** This review looked where the last one hadn't, again on the built server and Postgres:
- 6,000 random lines with margins, against a model that tries every number of plants. The extra plants and the sites at risk all agreed. Each plan's packets were then filled in a random order and undone, with none refused and no promise lost.
- Tests that are entered late, several multiplications in one season, odd PATCH bodies and dates, and edits of a trial or a harvest racing with fillings through two copies.
- About 1,300 cuts of the database's connections during 1,800 retried writes. None was lost or doubled.
- An upgrade from the first version with its data, and that version running beside this one.
- 1,500 lines through four seasons, with 24 callers and a breeder editing the trials. None of 60,000 fillings was refused.
- A page of 11 contrived lines, each with 500 lots, about 2,000 sites and a rate of 1.01. It took 8.5 s, and the route may use 10 s of CPU.

Unless it says otherwise below, the season is 2027, and a line has no reserve, an assumed germination of 100% and an assumed rate of 20.

### Bug: a multiplication's living seed ignores a test that's entered after its packet
A germination test takes days, so its result can be entered after a packet has been filled from the lot.

**Input.** A line has one lot of 40 g at 40 g a thousand (1,000 seeds), and a 2028 site of 4 plots of 1,000 plants.
1. On 2027-01-09, record the plan's multiplication, of 159 seeds.
2. Record the lot's only test, which is dated before that: `{"tested_on": "2027-01-02", "tested": 100, "sprouted": 50}`. Get the plan.
3. Record the multiplication that this plan lists.
4. Record harvests of exactly 20 for each living seed sown, which are 1,580 and 480 seeds. Get the plan.

**The right answer.** The lot germinated at 50% when it was packed, so the first packet has 79 living seeds. At step 2, `incoming` should be 1580, and about 109 more plants should be multiplied, which the 370 living seeds on the shelf allow. NOTES.md's rule 6 only promises a site that the seed will cover at the line's rate. After step 4 the rate should be 20.00, since NOTES.md has it "over the living seed sown".

**What the program did.** At step 2 it counted the rest of the lot at 50%, but the packet at 100%. It had `incoming` 3180, listed only 24 more plants, and promised the site, with `at_risk` false. After step 4 the site had `too_little_seed`, with 2,406 of the 4,004 living seeds that it needs, and it was too late to sow. The measured `rate` was 11.25, which later plans go by. A margin of 20 didn't help: `at_risk` was still false after the test.

NOTES.md says that packets stay filled after a later test, but not that they keep their count of living seed. A test that's dated after the filling could fairly be put down to aging, so that isn't counted as part of the bug.

### For the owner to decide
Each of these follows from NOTES.md, but could hurt a user. The worst is first.

1. **One plant can set the rate for the whole field.** With 100 seeds and two 2028 sites of 3 plots of 200, record the 59 plants, set a margin of 2, and record the 1 extra plant. Add four more such sites, and harvest the single plant first, with 65 seeds. The plan has a `rate` of 65.00 and `incoming` 3900, and promises all six sites, none at risk. Once the 59 plants give their 1,180 seeds, four are dropped. If the single plant gives nothing, `incoming` is 0 and every site is dropped until the rest is in. Should a rate wait for all of its season's harvests?
2. **A harvest that comes in two bags can halve the rate.** Multiply 90 plants, and record 900 seeds. A second 900 with the same `multiplication_id` gets 409. Without the id it's accepted, can be packed at once, and leaves the `rate` at 10.00. The way around is to correct the first lot's weight, which neither the reply nor README.md suggests.
3. **Dormant seed stops a line from being multiplied.** A harvest of 800 seeds from 27 plants tests at 0 of 20 when it's fresh, and at 19 of 20 later. The first test sets the `rate` to 0.00, so a 2029 site of 3 plots of 400 is dropped. With the season in `ignored_seasons` it's promised, but that loses the measured rate.
4. **A test with last year's date is accepted, and has no effect on the packets.** A lot tested at 20 of 20 on 2026-03-01. A new test of 5 of 20 is typed as 2026-01-05, for 2027-01-05. The plan goes on packing at 100%, with 260 `available` in place of 65.
5. **An older version still starts on this database, and doesn't see samples.** After a sample of 150 seeds, the first version showed 246 left in a lot that had 96, and listed a site that this version drops. The database refused to record those packets, but by then they'd have been filled. That matters when going back a version, or while copies are being upgraded.
