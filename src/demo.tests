// A team with a realistic register. To take pictures of it, call `demo()` in
// `stet eval src/main.stet`.
import server/scenarios { TestClient, wait }
import ./charts { Details }
import ./helpers { adopt, designer, keeper, propose_all, reviewer, say }
import ./pairs
import ./palette
import ./register { ChartKind }

table Sample | title: Str   | shade: Int | usage: Str {
  revenue    | "Revenue"    | 0x1F77B4   | "Recognized revenue, net of refunds"
  cost       | "Cost"       | 0xFF7F0E   | "Cost of goods sold"
  margin     | "Margin"     | 0x2CA02C   | "Gross margin"
  churn      | "Churn"      | 0xD62728   | "Customers lost in the period"
  forecast   | "Forecast"   | 0x9467BD   | "Any projected figure"
  enterprise | "Enterprise" | 0x17BECF   | ""
  self_serve | "Self-serve" | 0xE377C2   | ""
  baseline   | "Last year"  | 0x7F7F7F   | "The same period a year earlier"
}

const sample_charts: List<(Text, Text, ChartKind, List<Sample>)> = [
  ("Profit by quarter", "Finance", :bars, [:revenue, :cost, :margin]),
  ("Revenue against plan", "Finance", :lines, [:revenue, :forecast, :baseline]),
  ("Customer mix", "Sales", :pie, [:enterprise, :self_serve, :churn]),
  ("Account health", "Customer success", :dots, [:margin, :churn, :revenue]),
]

pub data Demo { ray: TestClient, dee: TestClient, kim: TestClient }

pub fn demo() -> Demo {
  (ray, sam) = (reviewer("Ray"), reviewer("Samira"))
  (dee, kim) = (designer("Deepa"), keeper("Kim"))
  ids = Sample.all.map(it => dee.send(Server.palette.add(it.shade, it.title, it.usage)))
  for (name, dashboard, kind, series) in sample_charts {
    color_ids = series.map(it => ids[Int(it)])
    _ = dee.send(Server.charts.add(Details { name, dashboard, kind, color_ids }))
    if kind == :lines { continue }
    for (a, b) in pairs.among(series) { say(sam, a.shade, b.shade, :distinct) }
  }

  say(
    ray,
    Sample.margin.shade,
    Sample.churn.shade,
    :alike,
    "The dots are all the same muddy brown.",
  )
  lighter = propose_all(dee, [(ids[Int(Sample.baseline)], 0xB8B8B8)], reason: "It should recede.")
  for other in [Sample.revenue, Sample.forecast] { say(ray, 0xB8B8B8, other.shade, :distinct) }
  adopt(kim, lighter)
  wait(20m)
  _ = propose_all(
    dee,
    [(ids[Int(Sample.churn)], 0x7A1230)],
    reason: "Ray can't tell it from Margin.",
  )
  say(ray, 0x7A1230, Sample.margin.shade, :distinct)
  say(dee, 0x7A1230, Sample.revenue.shade, :distinct)
  _ = propose_all(dee, [(ids[Int(Sample.margin)], 0x009E73), (ids[Int(Sample.cost)], 0xE69F00)])
  Demo { ray, dee, kim }
}
