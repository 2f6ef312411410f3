// A line's multiplications: the rate that the harvested ones show, and what this season's will add.
import sql { Row }
import server/db { Tx }
import ./access
import ./growth { Crop, Rate }
import ./lines { Line }
import ./season { Season }
import ./seed { Seeds }
import ./stock

// Seed that has been packed for multiplication plots.
pub data Sown is Row { id: Int, season: Season, plants: Seeds, lot_id: Int? }

pub fn of_line(edit tx: Tx, line: Line) -> List<Sown> {
  tx.all<Sown>("""
    select filling.id, filling.season, filling.plants_per_packet as plants, lot.id as lot_id
    from {access.fillings()} left join {access.lots()} on lot.multiplication_id = filling.id
    where filling.line_id = {line.id} and filling.site_id is null order by filling.id
    """)
}

fn Sown.harvest(self, lots: [stock.Lot]) -> stock.Lot? {
  id = try @lot_id
  lots.first_where(lot => lot.id == id) else panic("a harvest is a lot of the same line")
}

// Leaves out those that haven't been harvested, or whose germination isn't known yet.
pub fn past_rate(sown: [Sown], lots: [stock.Lot], ignored: [Season]) -> Rate? {
  growth.past_rate(sown.filter_map(each => {
    if ignored.has(each.season) { return none }
    lot = try each.harvest(lots)
    some(Crop { sown: each.plants, harvested: try lot.living_at_harvest })
  }))
}

// The living seed that next season can expect from this one's multiplications.
pub fn incoming(sown: [Sown], lots: [stock.Lot], now: Season, rate: Rate) -> Int {
  sown.filter(each => each.season == now).sum(each => {
    expected = growth.expected_harvest(each.plants, rate)
    lot = each.harvest(lots) else return expected

    // Between a harvest and its test, all that's known is that it can't have more than its seeds.
    if lot.germination is none { min(expected, lot.seeds_left) } else { lot.living }
  })
}
