// What the breeder gets.
part of plans

pub data LinePlan is Json {
  line_id: Int,
  line: Text,
  season: Season,
  available: Int,  // the living seed beyond the reserve, before any of these packets are filled
  reserve_shortfall: Int,  // the living seed that's missing from the reserve
  incoming: Int,  // what next season can expect from multiplications that are already filled
  rate: Rate?,
  poor_rate: Rate?,  // the rate less the line's margin
  is_rate_measured: Bool,
  packet_list: List<SitePackets>,
  multiplication: PlannedMultiplication?,
  later_sites: List<LaterSite>,
  dropped_sites: List<DroppedSite>,
  outlook: List<LaterSeason>,
  untested_lot_ids: List<Int>,
  unharvested_multiplication_ids: List<Int>,
}

pub data Site is Json, Row {
  site_id: Int,
  site: Text,
  trial_id: Int,
  trial: Text,
  season: Season,
  priority: Int,
  replicates: Replicates,
  plants_per_plot: PlantsPerPlot,
}

pub data Scoop is Json { lot_id: Int, seeds: Seeds, grams: Grams }
pub data Packet is Json { seeds: Int, scoops: List<Scoop> }
pub data SitePackets is Json { site: Flat<Site>, packets: List<Packet> }
pub data LaterSite is Json { site: Flat<Site>, at_risk: Bool }
pub data DroppedSite is Json { site: Flat<Site>, reason: Verdict }

pub data PlannedMultiplication is Json {
  plants: Seeds,
  extra_plants: Int,  // how many of them are only sown against a poor harvest
  plots: Int,
  expected_harvest: Int,
  poor_harvest: Int,  // at the poor rate, and less its germination test
  packets: List<Packet>,
}

// `needed` is the living seed, beyond the reserve, that the season has to start with. That covers
// its own trials, and what it has to hold back or multiply for later ones.
pub data LaterSeason is Json { season: Int, for_trials: Int, needed: Int }
