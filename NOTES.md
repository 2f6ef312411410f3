# Notes

## Open questions
There are none. The last one that the owner answered was number 15.

## Rules that must always hold
1. A line's protected reserve is never put into packets, and that includes the packet for extra plants, and samples.
2. No seed is used twice: packets, samples and germination tests never take more from a lot than it has.
3. Packets hold whole seeds, rounded up to allow for those that won't sprout. A sample has just the seeds that were asked for.
4. A site gets all of its repeated plots or none.
5. Sites are dropped in the breeder's priority order, and only when the seed won't stretch to them.
6. A future site is only promised if the seed held back and multiplied will cover it, at the line's past rate.
7. Only a breeder changes a reserve, a margin, a line's `seeds_per_test`, a trial or a priority.
8. Only an account's newest token works.
9. A plan's `reserve_shortfall` is above 0 exactly when the line is below its reserve, and such a plan puts no seed into packets.
10. No site is promised on the strength of sowing more in a season whose harvest is in for that line.
11. A margin never costs a site. For the same records, the same sites are packed, promised and dropped, with the same packets, whatever `harvest_margin_percent` and `seeds_per_test` are.
12. A promised site that isn't shown at risk is covered even if every harvest to come is poor. That goes by today's poor rate, and doesn't bind a later season's plan.
13. A sample never changes a line's past rate.
14. Undoing a sample leaves the line's seed and plan as they'd be if it had never been recorded.
15. A test counts toward a multiplication's living seed by its date, even if it's entered later.
16. A line's rate never goes by part of the current season's harvests. Once all of them are known, leaving out one as dead or implausible doesn't stop the others from counting.

## Other rules
### Lots and tests
- The reserve is counted over all of a line's lots. It isn't used for multiplication either, so a line that's down to its reserve stands still until the breeder lowers it.
- A test or a correction records what has already happened, so it's accepted even if it takes the line below its reserve. But by rule 2, a lot can't be corrected to fewer seeds than have been used, or deleted once any have, and a late test of an emptied lot needs its weight corrected first. A loss is recorded as a correction, which lowers the past rate if the lot is a harvest.
- Of two tests with the same date, the later entry is the latest. The best is the one in which the largest share sprouted. A test can't be dated after tomorrow, in UTC.
- A lot with no `multiplication_id` is other seed. It can be packed at once, it doesn't end the sowing, and a multiplication's harvest is still expected on top of it. An `is_other_seed` of false is the same as none, and it isn't kept. A harvest that was recorded as other seed has to be deleted and entered again.

### Sites and packets
- The season begins at 1, and only changes when a breeder sets it. A trial can't be put in a past season, or more than 20 ahead. A past trial still accepts sites and lines, though no plan lists them.
- Each line drops its own sites. Priorities are compared across all of its trials, so a future site can take seed from a less important one now, and a tie goes to the sooner season and then the older site. Once a site is dropped, every site after it in that season is `outranked`, even a smaller one that would fit.
- Lots are packed in the order that they were recorded, however poorly they germinate, and a packet is topped up from the next lot when one runs out. Seed isn't expected to lose germination on the shelf.
- A later season's packet is planned at one living seed more than its plants, even for perfect seed, and rounding is done lot by lot. So a site that narrowly misses can come back in its own season, or once the multiplication is filled. The plan may then list a second multiplication, or drop a less important site that it had promised.
- Packets and samples stay recorded, whatever later tests, corrections and settings would have made of them. Once a site has packets, its trial's season and plots can't change, the site, the trial and the line's entry can't be deleted, and the current season can't go back before theirs, though it can go back before a sample's.

### Multiplications and rates
- A multiplication's living seed sown is the sum over its scoops, each rounded down. A scoop goes by its lot's latest test that isn't put down to aging, or else by the germination that the line now assumes. If any scoop has neither, the packet counts as the plants that it was filled for.
- A line's past rate is pooled over its multiplications, and rounded down to two places. One is left out if it had no living seed, or gave over a million living seeds for each. One of dead seed still holds up this season's rate until a harvest, even of nothing, is recorded for it. A line with no rate, or a rate of 1 or less, isn't multiplied.
- A harvest has at most a million seeds for each plant that its packet was filled for. It counts in `incoming` even while the rate waits. Until its germination is known, it counts for what the rate expected, or for its seeds if those are fewer, less the share of it that has been sampled, rounded down. Nothing is expected of a multiplication that isn't harvested by the next season.
- Even a harvest of nothing ends the sowing, and recording a multiplication then gets 409. What's still in the field counts, and so does what later seasons can multiply. Deleting the harvest opens the sowing again, and a late entry of an earlier season's harvest doesn't end it.

### Poor harvests
- The poor rate is the line's rate less its margin, rounded down to two places. A poor harvest is the living seed sown times that, rounded down, less `seeds_per_test`, and never below 0. The margin doesn't cut a harvest whose living seed is known, and `seeds_per_test` doesn't cut one that has a test. Each later season holds its spare seed, or multiplies it for one poor harvest.
- A promised site is at risk if, once the plan's packets are filled and with poor harvests, the seed beyond the reserve wouldn't cover it, the promised sites decided before it, and those of earlier seasons. That's shown even if the line can't multiply. If a later plan spends a safe site's seed on a less important one, it shows the first at risk before any of its packets are filled.
- From the seed that its sites leave, a plan multiplies the fewest plants that leave no site at risk. Failing that, it's the most that leave the reserve whole and keep every promise, if their poor harvest is more than the plants sown, and otherwise there are no extra plants. Raising the margin before the harvest can list a second multiplication, with a test of its own.

### Samples, names and accounts
- A line that's below its reserve gives no sample from the shelf, even of dead or untested seed. It can give one of this season's harvest, if the shelf and this season's recorded harvests still add up to the reserve. A sample keeps its `grams`, even if its lot's seed size is corrected.
- A new or changed name, or a sample's recipient, gets 400 if it begins or ends with white space, as Unicode defines that. A stored one that does can still be sent back in a PATCH. Names that differ in case are different.
- The list of accounts shows nothing of any token. An account can't be closed, so to shut someone out, a breeder gives it a new token.
