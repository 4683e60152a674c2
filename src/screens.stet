// What a player reads before and after each storm. `labels` has what to call each district's
// keeper.
import unicode
import ./chart
import ./drains { Seat, above, below, district_name }
import ./orders { Order, clear_main_capacity, clear_outfall_capacity, sandbag_weight }
import ./plans { Report, View }
import ./scores { Score }

// This is given only a `View`, so it can't tell a player anyone else's secret.
pub fn briefing(view: View, labels: [Text]) -> Text {
  district = district_name(view.seat)
  var text = chart.before_storm(view.town, view.seat)
  text.add("Your secret forecast: {view.rain.hill} units on {district} Hill, ")
  text.add("{view.rain.quay} on {district} Quay. Choose one order:\n")
  for order in orders.all {
    mark = if view.order == order { ">" } else { " " }
    wording = order.wording(view.seat, view.town.size)
    text.add("{mark} {wording.pad_end(15)}{effect(order, view, labels)}\n")
  }

  text
}

fn effect(order: Order, view: View, labels: [Text]) -> Text {
  own = view.town[view.seat]
  match order {
    :clear_main(branch) => {
      quay = below(view.seat, branch, view.town.size)
      change = "{own.mains[branch]} -> {clear_main_capacity}"
      "main to {district_name(quay)} Quay ({labels[quay]}): {change}"
    }
    :clear_outfall => "your outfall to the river: {own.outfall} -> {clear_outfall_capacity}"
    :close_gate(branch) => {
      hill = above(view.seat, branch, view.town.size)
      change = "{view.town[hill].mains[branch]} -> 0"
      "main from {district_name(hill)} Hill ({labels[hill]}): {change}"
    }
    :weigh_hill => "your hill's cover: {own.hill_cover} -> {own.hill_cover + sandbag_weight}"
    :weigh_quay => "your quay's cover: {own.quay_cover} -> {own.quay_cover + sandbag_weight}"
  }
}

// `totals` includes this storm.
pub fn aftermath(report: Report, viewer: Seat, labels: [Text], totals: [Score]) -> Text {
  floods = report.floods()
  var rows: List<List<Text>> = [["District", "Player", "Rain", "Order", "Flood", "Points"]]
  for seat, rain in report.rain {
    rows.push([
      district_name(seat),
      labels[seat],
      "{rain.hill}+{rain.quay}",
      report.orders[seat]?.wording(seat, labels.size) else "(none)",
      "{floods[seat]}",
      "{totals[seat].points}",
    ])
  }

  driest = list_districts(labels, seat => scores.is_driest(floods, seat))
  chart.after_storm(report, viewer)
    + columns(rows)
    + flooded_streets(report)
    + ledger(report)
    + "Driest: {driest}.\n"
}

fn flooded_streets(report: Report) -> Text {
  var streets = List<Text>()
  for seat, outcome in report.outcomes {
    for (kind, manhole) in [("Hill", outcome.hill), ("Quay", outcome.quay)] {
      if manhole.has_lifted() {
        streets.push("{district_name(seat)} {kind} {manhole.on_street}")
      }
    }
  }

  if streets.is_empty() { return "Not one cover danced.\n" }
  "Covers danced! Flooded: {streets.chunks(3).map(row => row.join(", ")).join(",\n  ")}.\n"
}

fn ledger(report: Report) -> Text {
  rain = report.rain.sum(fell => fell.hill + fell.quay)
  pipes = report.outcomes.sum(outcome => outcome.hill.in_pipes + outcome.quay.in_pipes)
  streets = report.floods().sum()
  river = report.outcomes.sum(outcome => outcome.outfall)
  "Rain {rain} = {pipes} in the pipes + {streets} on the streets + {river} in the river.\n"
}

pub fn standings(labels: [Text], totals: [Score]) -> Text {
  var rows: List<List<Text>> = [["District", "Player", "Points", "Flooded in all"]]
  for seat, total in totals {
    rows.push([district_name(seat), labels[seat], "{total.points}", "{total.flooded}"])
  }

  columns(rows)
}

pub fn winners(labels: [Text], totals: [Score]) -> Text {
  "The game goes to {list_districts(labels, seat => scores.is_winner(totals, seat))}.\n"
}

fn list_districts(labels: [Text], is_listed: fn(Int) -> Bool) -> Text {
  var listed = List<Text>()
  for seat, label in labels {
    if is_listed(seat) { listed.push("{district_name(seat)} ({label})") }
  }

  listed.join(" and ")
}

fn columns(rows: [List<Text>]) -> Text { unicode.format_table(rows, []) }
