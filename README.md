# Seed Enough for the Trials

A plant breeder may have only a handful of seed from a promising line, and every seed that goes into a trial is one that can't be grown for more. This service decides how much of each line to test now, and how much to multiply. You call it over HTTP, and it keeps its records in Postgres.

Technicians record lots of seed, germination tests, the packets that they fill and the samples that they send. The breeder sets each line's reserve, and the trials with their sites' priorities. The service works out the line's *living seed*, which is the seed that's expected to sprout, and its *rate*, which is the living seed harvested for each one sown. It then makes the line's plan: this season's packets, the plants to multiply, the later sites that it can promise, and the sites that must be dropped.

## Making a plan
Start the service from the project's folder. This also starts a Postgres of its own, for trying things out.

    ADMIN_TOKEN=only-for-this-example stet run

Once it's listening, set up a line and two trials from another shell, and ask for the plan. The ids here are those of an empty database.

    api() { curl -sS -X "$1" "127.0.0.1:8080$2" -H "Authorization: Bearer only-for-this-example" ${3:+--json} ${3:+"$3"}; echo; }

    api PUT /season '{"season": 2027}'
    api POST /lines '{"name": "B-17", "reserve": 50, "assumed_rate": 20, "harvest_margin_percent": 20, "seeds_per_test": 50}'
    api POST /lines/1/lots '{"grams": 14, "thousand_seed_grams": 40}'
    api POST /lots/1/tests '{"tested_on": "2027-01-05", "tested": 50, "sprouted": 45}'

    api POST /trials '{"name": "Preliminary", "season": 2027, "replicates": 2, "plants_per_plot": 50}'
    api POST /trials/1/sites '{"name": "Home farm", "priority": 1}'
    api POST /trials/1/sites '{"name": "Upland", "priority": 3}'
    api PUT /trials/1/lines/1
    api POST /trials '{"name": "Advanced", "season": 2028, "replicates": 4, "plants_per_plot": 400}'
    api POST /trials/2/sites '{"name": "Home farm", "priority": 2}'
    api PUT /trials/2/lines/1

    api GET /lines/1/plan

The line has 220 living seeds beyond its reserve. The plan lists two packets of 56 seeds for the home farm, multiplies 103 plants for next year's trial, and drops Upland. At the line's rate, 79 plants would do. The other 24 are `extra_plants`, which cover the trial even if the harvest is 20% short and 50 of its living seeds go to a test.

Record the packets as they're filled. Later, record the harvest, correct its weight when a second bag comes in, and send a sample to a lab:

    api POST /lines/1/sites/1/packets '{"packets": [{"scoops": [{"lot_id": 1, "seeds": 56}]}, {"scoops": [{"lot_id": 1, "seeds": 56}]}]}'
    api POST /lines/1/multiplications '{"packets": [{"scoops": [{"lot_id": 1, "seeds": 115}]}]}'
    api POST /lines/1/lots '{"multiplication_id": 2, "grams": 80, "thousand_seed_grams": 41}'
    api PATCH /lots/2 '{"grams": 95}'
    api POST /lots/2/samples '{"recipient": "Quality lab", "seeds": 25}'

The last reply says to weigh out 1.025 `grams`.

For real use, build it with `stet release`, and run `out/main`. Set DATABASE_URL to a database on Postgres 14 or later, where it makes its own tables, and ADMIN_TOKEN to a secret of at least 16 bytes, which signs in the first breeder. It listens on 127.0.0.1:8080, unless you set HOST or PORT.

## Routes
Every route but `GET /healthz` takes a bearer token. Everyone may read everything but the accounts, which only a breeder can list.

| To | Call | Who writes |
|-|-|-|
| List the accounts, add one (`name`, and a `role` of `breeder` or `technician`), or give one a token, which ends its last one | `GET`, `POST /accounts`; `POST /accounts/:id/token` | breeder |
| See or set the current season | `GET`, `PUT /season` | breeder |
| Keep lines | `GET`, `POST /lines`; `GET`, `PATCH /lines/:id` | breeder |
| Keep trials | `GET`, `POST /trials`; `GET`, `PATCH`, `DELETE /trials/:id` | breeder |
| Keep a trial's sites. Priority 1 is dropped last | `POST /trials/:id/sites`; `PATCH`, `DELETE /sites/:id` | breeder |
| Enter a line in a trial, or withdraw it | `PUT`, `DELETE /trials/:id/lines/:line_id` | breeder |
| Record a lot, or correct it | `POST /lines/:id/lots`; `PATCH`, `DELETE /lots/:id` | anyone |
| Record a germination test | `GET`, `POST /lots/:id/tests`; `DELETE /tests/:id` | anyone |
| See a line's lots and living seed | `GET /lines/:id/seed` | |
| Get the plan of one line, or of all | `GET /lines/:id/plan`, `GET /plans` | |
| Record filled packets, by sending back the plan's `packets` | `POST /lines/:id/sites/:site_id/packets`, `POST /lines/:id/multiplications` | anyone |
| See filled packets, or undo them until their season is over | `GET /lines/:id/fillings`, `DELETE /fillings/:id` | anyone |
| Record a sample of up to a million `seeds` for a `recipient`, list a line's, or undo one until its season is over | `POST /lots/:id/samples`; `GET /lines/:id/samples`; `DELETE /samples/:id` | anyone |

Account 1 is the admin's, and its only token is ADMIN_TOKEN. To end that one, change the setting and restart. A list that goes on has a `next`, to pass as `?after=`. A write that repeats an `idempotency-key` header is only done once, apart from making a token.

A plan and a line's seed listing have `available`, which is the living seed beyond the reserve, and `reserve_shortfall`, which is the living seed that's missing from it.

## A line's settings
Besides its `name` and its `reserve`, in living seeds, a line may have these:
- `assumed_germination_percent` is for lots that have no test. Without it they count for nothing.
- `assumed_rate` is used whenever the line has no past rate.
- `ignored_seasons` leaves those seasons' harvests out of the past rate, as after hail.
- `plants_per_multiplication_plot` is 100 by default. One packet holds the seed for all of a multiplication's plots, and the last plot may be short.
- `harvest_margin_percent`, from 0 to 90, is how far below its rate a harvest may fall. `seeds_per_test`, from 0 to 1,000, is the living seeds that each harvest loses to its germination test. Both are 0 by default.

Those last two say what a *poor harvest* is. They never change which sites are packed, promised or dropped, but the plan multiplies idle seed against a poor harvest, as `extra_plants`, and marks the later sites that are still `at_risk`. Its `poor_rate` and `poor_harvest` allow for them, while `rate`, `incoming`, `expected_harvest` and `outlook` go by the full rate.

## Harvests, tests and samples
NOTES.md has the finer rules, but a technician should know these.
- **Say which seed a new lot is,** while its line has a multiplication this season, harvested or not. Send a harvest's `multiplication_id`, or else `"is_other_seed": true`. With neither, the lot gets 409 (`which_seed`), and with both it always gets 400.
- **A multiplication has one lot.** A second bag gets 409 (`harvested`), which names that lot, so correct its weight to the total. A bag that's entered as other seed is left out of the rate.
- **A harvest ends the line's sowing for the season.** If it's short, the plan drops the lost sites at once. A winter nursery therefore needs a season number of its own. The harvest can be packed, and counts toward the reserve, from the next season on.
- **This season's harvests wait for each other.** They don't count toward the rate until each of this season's multiplications has a harvest whose living seed is known.
- **A test can be entered late.** It counts toward the living seed that was sown, and so toward `incoming` and the rate, if it's dated at most 30 days after the packet was recorded, in UTC. A later one is put down to aging, and only affects what's left of the lot.
- **The rate goes by a harvest's best test,** as its `living_at_harvest` does, and what's left of a lot goes by its latest. Dormant seed counts as dead until it's retested.
- **A sample leaves its lot at once,** so record it just before you weigh it out. It can cost any site whose packets aren't filled, even the most important. It gets 409 if the lot has too few seeds (`too_few_seeds`), or if it wouldn't leave the reserve (`reserve`).

## Limits
- A line can have 500 lots, and 2,000 sites over this season and later ones. A site can have 20 plots of 100,000 plants, and a lot can weigh 10 tonnes.
- A plan gets 500 if its `incoming` would pass 9 × 10¹⁸ seeds, which takes sowing some 100 tonnes of the smallest seed at the highest rate.
- Grams are rounded up to the milligram. Weighing out a sample or a packet can take more than is recorded, if a seed is under a milligram or its size is wrong.
- A test with a mistyped earlier date may not be its lot's latest, and deleting a test puts its seeds back even in a later season.
- A version from before samples still starts on today's database, and doesn't see them.

## What's proved, and what's tested
What's proved holds whatever the records are, but only by the records that were read at that moment. The proofs count seeds, and not the grams that are weighed out.

**These are proved:**
- A plan's packets, taken together, leave the whole reserve, overdraw no lot, and take nothing from a harvest of this season. A line that's below its reserve is told by how much, and gets no packets.
- Each packet is expected to give exactly its plants, with no seed to spare, and older lots are used first.
- Each site that isn't filled yet is packed, promised or dropped, and only one of those. A packed site has a packet for every plot.
- Those sites are decided in priority order. One is only dropped if the seed won't stretch to it, or if one before it in its season was dropped.
- There's seed enough for every promised site, if harvests match the rate, seed keeps its germination and no more of it goes to tests or samples. For the sites that aren't at risk, there's enough even if every harvest to come is poor.
- Sites are decided and packed without regard to the margin or `seeds_per_test`.
- A plan multiplies no more plants than its promises need, apart from the extra plants. It adds none of those if poor harvests would cover its promises anyway, and it multiplies nothing once a harvest of this season is in.
- The sums are right, from weights to seeds, from a test to living seed, and from what was sown and harvested to the rate and to `incoming`. The rate waits for all of this season's harvests.
- Packets are only recorded if they're what the plan lists at that moment, and what the technician sent.
- A sample takes no more than its lot has, and never makes or deepens a shortfall in the reserve.

The proofs that no site is dropped, and no plant sown, without need allow one living seed for rounding up each packet.

A promise means that there's seed enough today, and it doesn't bind a later plan. Each season's plan is made afresh, and can give that seed to another site. Testing a harvest can cost a promised site too, unless `seeds_per_test` allows for it. So can leaving it untested, if the line assumes no germination.

**The database checks these at every write.** No lot is overdrawn. A site is filled once, with all of its plots. When they're recorded, packets and samples leave the reserve, and each packet gives exactly its plants. After that, they can be undone but not changed.

**These are only tested:**
- The right records are read and saved. That includes choosing the test that a lot or a sown packet goes by, adding up the seeds that a lot has given, and finding the sites that aren't filled. The tests take two lines through generated seasons, and compare each answer with a plain ledger.
- Sites and plants are right to the last seed of rounding, and a margin never leads to fewer plants. A slow planner that counts a seed at a time has to agree.
- A promised site gets its packets when its season comes, on the conditions above, if later plans have only the promised sites. So does one that isn't at risk after poor harvests, if later plans have only it and the sites that come before it.
- Listed packets are accepted just once, even from several technicians or after a lost reply, and filling some leaves this season's others as they were.
- A sample has the right `grams` and leaves the rate as it was, and undoing it restores the plan.
- A plan has the right `outlook` and `is_rate_measured`, lists the right untested lots and unharvested multiplications, and takes `seeds_per_test` from the right harvests.
- A technician can't change what the breeder decides or list the accounts, only an account's newest token works, and other bad requests are refused.

To check all of this again, run `stet prove --thorough` and then `stet test --thorough --scripts`.
