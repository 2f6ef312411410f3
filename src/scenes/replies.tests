// What scenes of several subjects read from a plan or a seed listing.
import server/scenarios { Reply }
import ../client { breeder, plan_of, stock_of }

// The names of the sites in one of a plan's lists, as in "A B".
pub fn sites_in(plan: Reply, list: Str) -> Text {
  List.filled_by(plan.int_at("{list}.size"), at => plan.text_at("{list}.{at}.site")).join(" ")
}

// The names of the promised sites that are at risk, as in "A B".
pub fn sites_at_risk(plan: Reply) -> Text {
  List
    .filled_by(plan.int_at("later_sites.size"), at => "later_sites.{at}")
    .filter(site => plan.json_at("{site}.at_risk") == "true")
    .map(site => plan.text_at("{site}.site"))
    .join(" ")
}

pub fn lists_multiplication(plan: Reply) -> Bool { plan.contains(`"multiplication"`) }

// The plan's rate, as in "20.00 assumed".
pub fn rate_in(plan: Reply) -> Text {
  kind = if plan.json_at("is_rate_measured") == "true" { "measured" } else { "assumed" }
  "{plan.json_at("rate")} {kind}"
}

// Of the program's only line, in all three places that show them.
pub fn expect_standing(line: Int, available: Int, shortfall: Int) {
  plans = breeder().get("/plans")
  for (reply, place) in [(plan_of(line), ""), (stock_of(line), ""), (plans, "items.0.")] {
    expect reply.int_at("{place}available") == available
    expect reply.int_at("{place}reserve_shortfall") == shortfall
  }
}
