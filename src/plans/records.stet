// Reads all that a line's plan is made from.
part of plans

// The lots and the sites are in order of their ids.
data Records {
  line: Line,
  now: Season,
  lots: List<stock.Lot>,
  multiplications: List<Multiplication>,
  sites: List<Site>,
}

fn read_records(edit tx: Tx, line: Line, now: Season) -> Records {
  Records {
    line,
    now,
    lots: stock.lots_of(edit tx, line),
    multiplications: multiplications.of_line(edit tx, line),
    sites: open_sites(edit tx, line, now),
  }
}

// The line's sites, in this season and later ones, whose packets haven't been filled.
fn open_sites(edit tx: Tx, line: Line, now: Season) -> List<Site> {
  tx.all<Site>("""
    select site.id as site_id, site.name as site, trial.id as trial_id, trial.name as trial,
      trial.season, site.priority, trial.replicates, trial.plants_per_plot
    from {access.entries()}
      join {access.trials()} on trial.id = entry.trial_id
      join {access.sites()} on site.trial_id = entry.trial_id
    where entry.line_id = {line.id} and trial.season >= {now}
      and not exists (select 1 from {access.fillings()}
        where filling.site_id = site.id and filling.line_id = entry.line_id)
    order by site.id
    """)
}
