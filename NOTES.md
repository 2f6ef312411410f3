# Notes

## Open questions
There are none. The last one that the owner answered was number 15.

## Rules that must always hold
1. A line's protected reserve is never put into packets, and that includes the packet for extra plants, and samples.
2. No seed is used twice: packets, samples and germination tests never take more from a lot than it has.
3. Packets hold whole seeds, rounded up to allow for those that won't sprout. A sample has just the seeds that were asked for.
4. A site gets all of its repeated plots or none.
5. Sites are dropped in the breeder's priority order, and only when the seed won't stretch to them.
6. A future site is only promised if the seed held back and multiplied will cover it, at the line's past rate.
7. Only a breeder changes a reserve, a margin, a line's `seeds_per_test`, a trial or a priority.
8. Only an account's newest token works.
9. A plan's `reserve_shortfall` is above 0 exactly when the line is below its reserve, and such a plan puts no seed into packets.
10. No site is promised on the strength of sowing more in a season whose harvest is in for that line.
11. A margin never costs a site. For the same records, the same sites are packed, promised and dropped, with the same packets, whatever `harvest_margin_percent` and `seeds_per_test` are.
12. A promised site that isn't shown at risk is covered even if every harvest to come is poor. That goes by today's poor rate, and doesn't bind a later season's plan.
13. A sample never changes a line's past rate.
14. Undoing a sample leaves the line's seed and plan as they'd be if it had never been recorded.
15. A test counts toward a multiplication's living seed by its date, even if it's entered later.
16. A line's rate never goes by part of the current season's harvests. Once all of them are known, leaving out one as dead or implausible doesn't stop the others from counting.

## Other rules
- The reserve is counted in living seeds, over all of a line's lots. It isn't used for multiplication either, so a line that is down to its reserve stands still until the breeder lowers it.
- A line's `reserve_shortfall` is its reserve less the living seed that counts toward it now, or 0 if the reserve is whole, whatever the cause. A correction is accepted even if it shows that filled packets took the reserve, and they stay filled.
- A germination test uses up the seeds that it tests. It records what has already happened, so it's accepted even if it takes the line below its reserve. But by rule 2 its lot has to have those seeds left, so if packets have emptied the lot, a late test needs the lot's weight corrected first.
- A lot's germination is that of its test with the latest date, or the later entry of that date. Its `living_at_harvest` goes by its best test, which is the one in which the largest share sprouted. A test can't be dated after tomorrow, in UTC.
- A lot can't be corrected to fewer seeds than have been used, or deleted once any have. That includes its samples.
- A spill or any other loss is recorded by correcting the lot's weight, which also lowers the line's past rate if the lot is a multiplication's harvest.
- A sample's seeds are counted as they come, with no allowance for germination, and it may cost any site whose packets aren't filled. It keeps the `grams` that were weighed out, even if the lot's seed size is corrected. It stays recorded, even if a later test or a higher reserve would have refused it.
- A sample gets 409 unless it leaves the whole reserve. This season's harvest doesn't count toward the reserve yet, but it's what will make up a short one. So a line that's below its reserve can give a sample of that harvest, if the shelf and this season's recorded harvests still add up to the reserve. It gives none from the shelf, even from a lot that's dead or has no known germination. To send one anyway, a breeder lowers the reserve.
- A sample takes its share of a harvest whose germination isn't known. Such a harvest counts for what the rate expected, or for its seeds if those are fewer, so sampling a tenth of its seeds takes a tenth off that, rounded down, in `incoming` and at the poor rate.
- Anyone can undo a sample until its season is over. A sample doesn't stop a breeder from setting the season back.
- A site is dropped for one line. The trial's other lines are still sown there.
- A site's priority is compared across all of a line's trials, so a future site can take seed from a less important one now. Within a season the order is strict: once a site is dropped, so is every site after it, even a smaller one that would fit. But a site that can't be supplied doesn't take other seasons' sites down with it.
- Sites of equal priority go by season, soonest first, and then in the order that they were added.
- A later season's packet is planned at one living seed more than its plants, which is the most that rounding up can cost. That holds even for perfect seed that's already on the shelf, so 30 such seeds aren't promised to 20 single-plant plots next season. Seed isn't expected to lose germination on the shelf.
- Lots are packed in the order that they were recorded, even if a newer one germinates better and would take fewer seeds. No lot is too poor to pack: at 1% germination, a plot of 50 plants gets 5,000 seeds.
- When a lot runs out, the packet is topped up from the line's next lot, so that no site is dropped over leftovers.
- Rounding is done lot by lot, so a site that narrowly misses can come back once the line's multiplication has been filled. The plan may then list a second multiplication, or drop a less important later site that it had promised.
- A scoop's grams are rounded up to the milligram. Seed that's lighter than that has to be counted, since weighing it out takes more than is recorded.
- The season begins at 1, and only changes when a breeder sets it. A trial can't be put in a past season, or more than 20 ahead. A past trial still accepts sites and lines, though no plan lists them.
- Packets are only recorded if they're exactly what the line's plan lists at that moment. Once filled, they stay filled, even if a later test or a higher reserve would have dropped their site. Anyone can undo a filling until its season is over.
- Once a site has packets, its trial's season and plots can't change, the site, the trial and the line's entry can't be deleted, and the current season can't go back before theirs.
- A multiplication's living seed sown is the sum over its scoops, each rounded down. A scoop goes by its lot's latest test that's dated at most 30 days after the day, in UTC, on which the packet was recorded, or else by the germination that the line now assumes. If any scoop has neither, the packet counts as the plants that it was filled for. Its expected harvest, its poor harvest and the past rate all go by that count, but the recorded packet stays as it is.
- A line's past rate is the living seed harvested, by each lot's best test, over the living seed sown, pooled over its multiplications and rounded down to two places. A multiplication is left out if it has no living seed, or over a million living seeds harvested for each. A line with no rate, or a rate of 1 or less, isn't multiplied.
- The current season's harvests only count toward a line's rate once each of its multiplications of that season has a harvest whose living seed is known. That includes one of dead seed, for which a harvest of nothing will do. Until then they still count in `incoming`, and still end the sowing. Earlier seasons' harvests don't wait.
- A multiplication has one harvest, of at most a million seeds for each plant that it was filled for, which can be packed from the next season on. Until then it doesn't count toward the reserve. If it isn't recorded by that season, nothing is expected of it.
- Once a harvest is recorded for any of a line's multiplications of the current season, even a harvest of nothing, the line's sowing is over for that season. Its plan lists no multiplication, and recording one gets 409. Its sites are decided on what's on the shelf, what's harvested or still in the field, and what later seasons can multiply. Deleting the harvest opens the sowing again. A late entry of an earlier season's harvest doesn't end it.
- The poor rate is the line's rate, assumed or measured, less its margin, rounded down to two places. A multiplication's poor harvest is its living seed sown times that, rounded down, less `seeds_per_test`, and never below 0.
- When harvests are taken to be poor, each of this season's recorded multiplications counts as it does in `incoming`, but at the poor rate, less `seeds_per_test` until its harvest has a test, and never below 0. So the margin doesn't cut a harvest whose living seed is known. Each later season holds its spare seed or multiplies it, for one poor harvest, with the usual allowances for rounding.
- A promised site is at risk if, once the plan's packets are filled and with poor harvests, the seed beyond the reserve wouldn't cover it, the promised sites decided before it, and the promised sites of earlier seasons, which get packed first.
- Sites are decided and packed at the full rate. From the seed that they leave, the plan multiplies the fewest plants that leave no site at risk. Failing that, it's the most plants that leave the reserve whole and keep every promise, if their poor harvest is more than the plants sown, and otherwise what it would be with both settings at 0. A line that's below its reserve, or whose harvest is in, multiplies nothing, but still shows its sites at risk.
- A site that isn't at risk has seed enough, if later seasons hold or multiply that seed for it. But each season's plan is made afresh, with its sites decided at the full rate, so it can spend that seed on a less important site: by multiplying for one although a poor harvest would lose seed, or by packing one that had been dropped. That plan shows the first site at risk, before any of its packets are filled.
- Recorded multiplications stay when a setting changes, so raising the margin before the harvest can list another, with a test of its own.
- A lot that has no `multiplication_id` is other seed. It can be packed at once, it doesn't end the sowing, and a multiplication's harvest is still expected on top of it. `is_other_seed` only lets it be recorded, and isn't kept. The id can't be added later, so a harvest that was recorded as other seed has to be deleted and entered again.
- A new or changed name of a line, trial, site or account, or a sample's recipient, gets 400 if it begins or ends with white space, as Unicode defines that, so a no-break space counts. Names that differ in case are different. A record that already has such a name can still be read, planned and corrected, even by a PATCH that repeats the name.
- Only a breeder can list the accounts, and the list shows nothing of any token. An account can't be closed. To shut someone out, a breeder gives their account a new token.
