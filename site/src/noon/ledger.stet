// A table of every hole, each with a chart of its sap from dawn to noon.
import fields
import extra/data_table { column }
import ../rules/hole { Flow }
import ../rules/review { Filling, Report, Review }
import ./bead { Bead, Legend }

const chart_width = 540.0
const chart_height = 30.0

data Line { index: Int, hole: Text, rate: Int, capacity: Int, drunk: Int, spilled: Int }
Line is fields.Fields

fn line_for(index: Int, report: Report) -> Line {
  Line {
    index,
    hole: "{report.letter}, {report.place}",
    rate: report.flow.rate,
    capacity: report.flow.capacity,
    drunk: report.drunk,
    spilled: report.spilled,
  }
}

pub view Ledger(review: Review, noon: Int) {
  live lines = List.filled_by(review.reports.size, index => line_for(index, review.reports[index]))
  live columns = [
    column("hole", "Hole"),
    column("rate", "Rate", numeric: true),
    column("capacity", "Holds", numeric: true),
    column("drunk", "Drunk", numeric: true),
    column("spilled", "Spilled", numeric: true),
    column(
      "chart",
      "Sap from 6:00 to noon, in orange while it spilled",
      sortable: false,
      has_data: false,
    ),
  ]
  live holes = data_table.table(@lines, line => line.hole, @columns)

  <div class="heading"><h3>"Hole by hole"</h3><Legend/></div>
  <data_table.Table table={@holes} label="Every hole" class="ledger figures-abreast">
    view cell(line, field) {
      if field == "chart" {
        <Chart report={review.reports[line.index]} noon={noon}/>
      } else {
        "{@holes.cell_text(line, field)}"
      }
    }
  </data_table.Table>
}

view Chart(report: Report, noon: Int) {
  live per_hop = chart_width / F64(noon)
  live per_drop = chart_height / F64(report.flow.capacity)

  <svg class="chart" viewBox="-8 -38 556 46" role="img" aria-label="Sap in hole {report.letter}">
    <g transform="scale({@per_hop} {-@per_drop})">
      for i, filling in report.fillings(noon) key i {
        spilling = F64(filling.to_hop) - peak_time(filling, report.flow)
        <path class="filling" d={outline(filling, report.flow)}/>
        if spilling > 0.0 {
          <rect
            class="spill"
            x={peak_time(filling, report.flow)}
            width={spilling}
            height={report.flow.capacity}
          />
        }
      }
    </g>
    for visit in report.visits key visit.sip.hop {
      <g transform="translate({F64(visit.sip.hop) * @per_hop} {-F64(visit.sip.drops) * @per_drop})">
        <Bead verdict={visit.verdict}/>
      </g>
    }
  </svg>
}

// When the sap stopped rising, in hops.
fn peak_time(filling: Filling, flow: Flow) -> F64 {
  to_fill = F64(flow.capacity - filling.from_drops) / F64(flow.rate)
  min(F64(filling.to_hop), F64(filling.from_hop) + to_fill)
}

// This is measured in hops across, and drops up.
fn outline(filling: Filling, flow: Flow) -> Text {
  peak = min(flow.capacity, filling.from_drops + flow.rate * (filling.to_hop - filling.from_hop))
  "M{filling.from_hop} 0V{filling.from_drops}L{peak_time(filling, flow).to_fixed(2)} {peak}H{filling.to_hop}V0z"
}
