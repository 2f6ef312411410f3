# Seed Enough for the Trials

An HTTP service, on Postgres, that follows a breeding program's seed from harvest to packets and plots, and decides how much to test now and how much to multiply.

Technicians record harvests, germination tests, the packets that they fill and the samples that they send. The breeder sets each line's reserve, and the trials with their sites' priorities. For each line, the service derives its *living seed*, which is the seed that's expected to sprout, and works backward from future trials through the line's past multiplication rate. The plan has this season's packet list, the multiplication plots, the sites that must be dropped and those that a poor harvest would put at risk. NOTES.md has the open questions and the finer rules.

## Running it
Build it with `stet release`. It needs Postgres 14 or later, and makes its own tables.

    export ADMIN_TOKEN=$(openssl rand -hex 16)    # signs in the first breeder
    DATABASE_URL=postgres://seed@localhost/seed out/main

It listens on 127.0.0.1:8080, unless you set HOST or PORT. In another shell with the same ADMIN_TOKEN:

    api() { curl -sS -X "$1" "127.0.0.1:8080$2" -H "Authorization: Bearer $ADMIN_TOKEN" ${3:+--json} ${3:+"$3"}; echo; }

    api PUT /season '{"season": 2027}'
    api POST /lines '{"name": "B-17", "reserve": 50, "assumed_rate": 20, "harvest_margin_percent": 20, "seeds_per_test": 50}'
    api POST /lines/1/lots '{"grams": 14, "thousand_seed_grams": 40}'
    api POST /lots/1/tests '{"tested_on": "2027-01-05", "tested": 50, "sprouted": 45}'

    api POST /trials '{"name": "Preliminary", "season": 2027, "replicates": 2, "plants_per_plot": 50}'
    api POST /trials/1/sites '{"name": "Home farm", "priority": 1}'
    api POST /trials/1/sites '{"name": "Upland", "priority": 3}'
    api PUT /trials/1/lines/1
    api POST /trials '{"name": "Advanced", "season": 2028, "replicates": 4, "plants_per_plot": 400}'
    api POST /trials/2/sites '{"name": "Home farm", "priority": 2}'
    api PUT /trials/2/lines/1

    api GET /lines/1/plan

The line has 220 living seeds beyond its reserve. The plan lists two packets of 56 seeds for the home farm, multiplies 103 plants for next year's trial, and drops Upland. At the line's rate, 79 plants would do. The other 24 are `extra_plants`, so that the trial isn't at risk even if the harvest is 20% short and 50 of its living seeds go to a test. Record the packets as they're filled, and then the harvest:

    api POST /lines/1/sites/1/packets '{"packets": [{"scoops": [{"lot_id": 1, "seeds": 56}]}, {"scoops": [{"lot_id": 1, "seeds": 56}]}]}'
    api POST /lines/1/multiplications '{"packets": [{"scoops": [{"lot_id": 1, "seeds": 115}]}]}'
    api POST /lines/1/lots '{"multiplication_id": 2, "grams": 80, "thousand_seed_grams": 41}'

That harvest ends the line's sowing for the season, so if it's short, the plan drops the lost sites at once. A winter nursery therefore needs a season number of its own. If a line has several multiplications in the current season, their harvests don't count toward its rate until all of them are recorded and their living seed is known.

While a line has a multiplication in the current season, harvested or not, a new lot has to say which seed it is: a harvest, by its `multiplication_id`, or seed from elsewhere, by `"is_other_seed": true`. With neither, it gets 409 (`which_seed`). With both, it always gets 400. An `is_other_seed` of false is the same as leaving it out.

A multiplication has one lot, so a second bag of its harvest gets 409 (`harvested`), which names that lot. Correct the lot's weight to the total, and don't enter the bag as other seed, which would leave it out of the line's rate:

    api PATCH /lots/2 '{"grams": 95}'

A germination test can be entered after a multiplication's packet. It still counts toward the living seed that was sown, and so toward `incoming` and the line's rate, if it's dated at most 30 days after the packet was recorded, in UTC. A test that's dated later is put down to aging, and only affects what's left of the lot, even if the seed was poor all along.

Dead seed doesn't revive, so a lot's `living_at_harvest`, and with it the line's rate, goes by the lot's best test. What's left of the lot goes by its latest. Dormant seed counts as dead until it's retested.

To send some of a harvest to a lab, record a sample just before you fill the packet. The reply has the `grams` to weigh out, which here is 1.025:

    api POST /lots/2/samples '{"recipient": "Quality lab", "seeds": 25}'

Those seeds leave the lot at once, and the line's past rate stays as it was. A sample can cost a site whose packets aren't filled yet. It gets 409 if the lot has too few seeds (`too_few_seeds`), or if it wouldn't leave the line its reserve (`reserve`).

## Routes
Every route but `GET /healthz` takes a bearer token. Everyone may read everything but the accounts, which only a breeder can list.

| To | Call | Who writes |
|-|-|-|
| List the accounts, add one (`name`, and a `role` of `breeder` or `technician`), or give one a token, which ends its last one | `GET`, `POST /accounts`; `POST /accounts/:id/token` | breeder |
| See or set the current season | `GET`, `PUT /season` | breeder |
| Keep lines | `GET`, `POST /lines`; `GET`, `PATCH /lines/:id` | breeder |
| Keep trials | `GET`, `POST /trials`; `GET`, `PATCH`, `DELETE /trials/:id` | breeder |
| Keep a trial's sites. Priority 1 is dropped last | `POST /trials/:id/sites`; `PATCH`, `DELETE /sites/:id` | breeder |
| Enter a line in a trial, or withdraw it | `PUT`, `DELETE /trials/:id/lines/:line_id` | breeder |
| Record a harvest, or correct it | `POST /lines/:id/lots`; `PATCH`, `DELETE /lots/:id` | anyone |
| Record a germination test | `GET`, `POST /lots/:id/tests`; `DELETE /tests/:id` | anyone |
| See a line's lots and living seed | `GET /lines/:id/seed` | |
| Get the plan of one line, or of all | `GET /lines/:id/plan`, `GET /plans` | |
| Record filled packets, by sending back the plan's `packets` | `POST /lines/:id/sites/:site_id/packets`, `POST /lines/:id/multiplications` | anyone |
| See filled packets, or undo them | `GET /lines/:id/fillings`, `DELETE /fillings/:id` | anyone |
| Record a sample of up to a million `seeds` for a `recipient`, list a line's, or undo one until its season is over | `POST /lots/:id/samples`; `GET /lines/:id/samples`; `DELETE /samples/:id` | anyone |

Account 1 is the admin's, and its only token is ADMIN_TOKEN. To end that one, change the setting and restart.

A plan and a line's seed listing have `available`, the living seed beyond the reserve, and `reserve_shortfall`, the living seed that's missing from it. If a correction leaves a shortfall, this season's packets and samples can still be undone.

A list that goes on has a `next`, to pass as `?after=`. A write that repeats an `idempotency-key` header is only done once, apart from making a token.

Besides its `name` and its `reserve`, in living seeds, a line may have:
- `assumed_germination_percent`, for lots that have no test. Without it they count for nothing.
- `assumed_rate`, the living seeds harvested for each one sown, which is used until the line has a past rate.
- `ignored_seasons`, whose harvests are left out of that rate, as after hail.
- `plants_per_multiplication_plot`, which is 100 by default. One packet holds the seed for all of a multiplication's plots, and the last plot may be short.
- `harvest_margin_percent`, from 0 to 90, which is how far below its rate a harvest may fall, and `seeds_per_test`, from 0 to 1,000, the living seeds that each harvest loses to its germination test. Both are 0 by default.

Those last two say what a *poor harvest* is. They never change which sites are packed, promised or dropped, but the seed that the sites leave idle is multiplied as insurance. A plan's `poor_rate` is its `rate` less the margin. Its multiplication has a `poor_harvest`, and `extra_plants`, which is how many more it has than with both settings at 0. Each of its `later_sites` is `at_risk` if poor harvests wouldn't cover it. `rate`, `incoming`, `expected_harvest` and `outlook` go by the full rate.

A line can have 500 lots, and 2,000 sites over this season and later ones. A site can have 20 plots of 100,000 plants, and a lot can weigh 10 tonnes. A plan gets 500 if its `incoming` would pass 9 × 10¹⁸ seeds, which takes sowing some 100 tonnes of the smallest seed at the highest rate.

## What's proved, and what's tested
A proof covers every input, but only the calls that return, and it can't see what a SQL statement reads or writes.

**Proved of a line's plan,** from the rows that were read to the lot ids and seeds in the reply. It goes by the records at that moment, and a later test or correction doesn't take back packets that are filled. The proofs say that there's seed enough for a promise, but not that later plans keep it. Each season's plan is made afresh, so it can give that seed to another site, even one that had been dropped.
- Its packets, taken together, leave the line's whole reserve and overdraw no lot. That's counted in seeds, and their grams are rounded up to the milligram. A harvest isn't packed or counted toward the reserve until the next season, if it was recorded with its `multiplication_id`.
- Its `reserve_shortfall`, like the seed listing's, is the reserve less the living seed that counts toward it now, or 0 if the reserve is whole. If it's above 0, the plan lists no packets, for sites or for multiplication.
- Each packet is expected to give exactly its plants at its lots' germination, and would fall short with any one seed taken out.
- Each open site is packed now, promised for later or dropped, and only one of those. A site that's packed has a packet for every plot.
- What's held back, multiplied and already in the field covers every site that's promised, if harvests match the rate, seed keeps its germination and no more of it goes to tests or samples. Testing a harvest can therefore cost a promised site, unless `seeds_per_test` allows for it. So can leaving it untested, if the line has no assumed germination, since next season it counts for nothing.
- Once a harvest of one of this season's multiplications is recorded, it lists no multiplication, so no site is promised on the strength of sowing more.
- Its `rate` leaves out all of this season's harvests until each of this season's multiplications has one whose living seed is known.
- It promises, drops and multiplies just as the next two lists say.
- The sites and their packets are worked out from the shelf, the reserve, the field and the full rate, and not from the margin or `seeds_per_test`. With both at 0, no site is at risk and there are no extra plants.
- Its `poor_rate`, `poor_harvest` and each `at_risk` are just as NOTES.md defines them. If every harvest to come is poor, at today's poor rate, there's still seed enough for all of the sites that aren't at risk, taken together. Telling which harvests still have to lose `seeds_per_test` is only tested.

**Proved of how sites are decided.** This only covers sites whose packets haven't been filled. A filled site keeps its seed, even if a test or a sample then drops a more important one.
- Sites are decided in priority order over all seasons, and a tie goes to the sooner season and then the older site. No site is kept while a more important one of its season is dropped.
- A site is `outranked` just when one before it in its season was dropped. It has `too_little_seed` only if the seed won't stretch to it once the kept sites before it have theirs, so it's never dropped for a less important site of any season. That allows one living seed for rounding up each of its own packets, each packet of a later season, and each multiplication. Once this season's harvest is in, only later seasons can stretch the seed by multiplying it.
- At the full rate, nothing is multiplied if the shelf will do, and otherwise no more plants than are needed, with the same allowance.
- A packet takes nothing from a lot while the plan leaves living seed in one before it.

**Proved of the extra plants,** allowing one living seed for rounding up their packet:
- There are none if poor harvests would cover all of the promised sites without them.
- If it isn't too late to sow, and sowing all that's spare would cover those sites, the plan leaves none of them at risk, with no more plants than that takes.
- Otherwise there are only extra plants if the poor harvest is more than the plants sown, and no larger number would gain too, leave the reserve and keep every promise.

Also proved is the arithmetic from weights to seeds, from a lot's tests to its living seed, from a multiplication's scoops and their tests to the living seed sown, and from that and the harvests to the line's rate and to what's expected from the field. The rate goes by the seeds that were harvested, and not by those that are left.

**Proved of the two routes that record packets:** they only save packets that the line's plan lists in the same transaction, and that the technician sent.

**Proved of the route that records a sample,** from the rows that were read. This too is counted in seeds, and not in the grams that are weighed out.
- No sample overdraws its lot, or makes or deepens a `reserve_shortfall`.
- After a sample, the shelf and this season's recorded harvests add up to at least the reserve.
- The check of the seed refuses no other sample, except one from the shelf of a line that's already below its reserve.

**Checked at run time, by the database,** whichever route writes:
- As a filling is recorded, it leaves the line's reserve, and each packet gives exactly its plants, from the line's own lots that were harvested in time. The database counts the living seed for itself.
- After that, its packets can't be changed, other than by undoing all of them.
- As a sample is recorded, it leaves the line's reserve, toward which this season's harvests only count if it's from one of them. After that, it can be undone but not changed.
- At every write, no lot is overdrawn by tests, packets and samples, and a filled site has all of its plots and is only filled once.

Each plan also checks that its lots and sites were read in order of their ids, which the proofs rely on. Each sample checks that its lot was read only once, and that no lot is from a later season.

**Only tested:**
- The SQL that reads a plan's rows, which chooses a lot's best and latest tests and the test that each sown scoop goes by, adds up its used seeds and finds the open sites and each multiplication's harvest, the code that hands those rows on, and the SQL that saves a filling or a sample. src/history.tests takes two lines through generated fillings, samples, undoings, harvests, tests and changes of margin, date and season, and after each step compares their stock, samples and plans with a plain ledger.
- That a sample has the right `grams` and leaves the seeds harvested, and so the past rate, as they were, that undoing it restores the line's seed and plan, and that it can't be undone after its season.
- That a new lot has to say which seed it is while its line has a multiplication this season, and that a second harvest's refusal names the first.
- That packets which the plan lists are accepted, and only once, even with several technicians at once or a lost reply.
- What happens within those allowances for rounding. A plain planner that counts a seed at a time has to agree on every site, packet and plant, including the extra plants. That's also all that checks that a margin never leads to fewer plants.
- That a promised site gets its packets when its season comes, if harvests match the rate, seed keeps its germination, none goes to tests or samples, and later plans have only the promised sites. A site that was narrowly dropped can come back, and take a less important one's seed.
- That filling some packets leaves this season's other listed packets as they were.
- That a site which isn't at risk gets its packets after poor harvests, if later plans have only that site, those decided before it and those of earlier seasons.
- That the two settings are refused outside their ranges, and are 0 for lines that were stored without them.
- A plan's `outlook` and `is_rate_measured`, and its lists of untested lots and unharvested multiplications.
- That a new or changed name, or a sample's recipient, has no white space at either end.
- That a technician can't change what the breeder decides or list the accounts, that the list shows nothing of any token, and that only an account's newest token works.
