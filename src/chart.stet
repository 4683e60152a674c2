// Draws a town's drains in plain text, at most 80 columns wide. The hills are in a row above the
// quays. The town is a ring, so the last main runs off the right to the quay that's on the left.
import ./drains { Drains, Seat, below, district_name }
import ./orders
import ./plans { Report }
import ./water { Manhole }

// The town before a storm, with what each pipe can carry. The viewer's streets are in capitals.
pub fn before_storm(town: [Drains], viewer: Seat) -> Text {
  labels = town.map(drains => Labels {
    hill: ["cover {drains.hill_cover}"],
    quay: ["cover {drains.quay_cover}"],
    mains: ["{drains.mains[0]}", "{drains.mains[1]}"],
    outfall: "{drains.outfall}",
  })

  draw(labels, viewer, "(pipes show what they can carry)")
}

// The town after a storm, with what each pipe did carry.
pub fn after_storm(report: Report, viewer: Seat) -> Text {
  labels = List.filled_by(report.town.size, seat => {
    drains = report.town[seat]
    outcome = report.outcomes[seat]
    Labels {
      hill: ["cover {drains.hill_cover}", describe(outcome.hill)],
      quay: ["cover {drains.quay_cover}", describe(outcome.quay)],
      mains: List.filled_by(2, branch => {
        is_closed = orders.is_gate_closed(report.orders, seat, branch)
        if is_closed { "X" } else { "{outcome.mains[branch]}" }
      }),
      has_backed_up: outcome.has_backed_up,
      outfall: "{outcome.outfall}",
    }
  })

  draw(labels, viewer, "(pipes show what they carried; X closed gate, ^ backed up)")
}

fn describe(manhole: Manhole) -> Text {
  if manhole.has_lifted() { "~FLOOD {manhole.on_street}~" } else { "holds {manhole.in_pipes}" }
}

// What's written for one district. `hill` and `quay` are the lines under the street's name.
data Labels {
  hill: List<Text>,
  quay: List<Text>,
  mains: List<Text>,
  has_backed_up: [Bool; 2] = [false, false],
  outfall: Text,
}

const column_width = 12
const first_quay_x = 7
const first_hill_x = first_quay_x + column_width / 2

// Each district's hill has a column, with the quay at the foot of its west main.
fn draw(town: [Labels], viewer: Seat, legend: Str) -> Text {
  var rows = List<Text>()
  for hill, labels in town {
    quay = below(hill, 0, town.size)
    hill_x = first_hill_x + column_width * hill
    quay_x = first_quay_x + column_width * hill

    west = if labels.has_backed_up[0] { "^" } else { "/" }
    east = if labels.has_backed_up[1] { "^" } else { "\\" }
    mains = ["{west}   {east}", "{labels.mains[0]}     {labels.mains[1]}", "{west}       {east}"]

    var y = stack(edit rows, hill_x, 0, [street(hill, "Hill", viewer)] + labels.hill)
    y = stack(edit rows, hill_x, y, mains)
    y = stack(edit rows, quay_x, y, [street(quay, "Quay", viewer)] + town[quay].quay)
    _ = stack(edit rows, quay_x, y, ["|", town[quay].outfall])
  }

  quay_names_y = town[0].hill.size + 4
  wrapped = "({district_name(below(0, 0, town.size))})"
  _ = stack(edit rows, first_quay_x + column_width * town.size, quay_names_y, [wrapped])

  bank = "~".repeat(column_width * town.size / 2 - 4)
  "{rows.join("\n")}\n  {bank} river {bank}\n  {legend}\n"
}

fn street(seat: Seat, kind: Str, viewer: Seat) -> Text {
  name = "{district_name(seat)} {kind}"
  if seat == viewer { name.upper_ascii() } else { name }
}

// Adds the lines to the rows from `top` down, centered on `x`, and returns the row after them.
// Each row has to be filled from the left.
fn stack(edit rows: List<Text>, x: Int, top: Int, lines: [Text]) -> Int {
  rows.grow_to(top + lines.size, "")
  for y, line in lines {
    rows[top + y] = rows[top + y].pad_end(x - line.size / 2) + line
  }

  top + lines.size
}
