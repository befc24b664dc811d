// Proposals that change several colors.
import server/scenarios { TestClient }
import ../share/shades { Shade }
import ./helpers { add_chart, add_color, blue, designer, green, keeper, preview, red, reviewer }
import ./main { play }
import ./surroundings { Surroundings }

with scenarios

pub const gray = 0x7F7F7F
pub const brown = 0x8C564B
pub const rust = 0xD55E00
pub const teal = 0x009E73

pub data Office {
  ray: TestClient,
  sam: TestClient,
  dee: TestClient,
  kim: TestClient,
  cost: Text,
  revenue: Text,
  tax: Text,
  other: Text,
  spare: Text,
  profit: Text,
  spend: Text,
}

// Profit has red Cost, green Revenue and blue Tax. Spend has Cost and gray Other, and brown Spare
// is in no chart.
pub fn office() -> Office {
  (ray, sam, dee, kim) = (reviewer("ray"), reviewer("sam"), designer("dee"), keeper("kim"))
  colors = [("Cost", red), ("Revenue", green), ("Tax", blue), ("Other", gray), ("Spare", brown)]
  [cost, revenue, tax, other, spare] =
    colors.map(((name, shade)) => add_color(dee, name, shade)) else never
  profit = add_chart(dee, "Profit", [cost, revenue, tax])
  spend = add_chart(dee, "Spend", [cost, other])
  Office { ray, sam, dee, kim, cost, revenue, tax, other, spare, profit, spend }
}

// Most of these tests are about this change, and its four pairs.
pub fn Office.rust_and_teal(self) -> List<(Text, Shade)> { [(@cost, rust), (@revenue, teal)] }
pub const its_pairs: List<(Shade, Shade)> = [(rust, gray), (rust, teal), (rust, blue), (teal, blue)]

fn shades_in(around: Surroundings) -> List<(Shade, Shade)> {
  around.pairs.map(it => (it.first.shade, it.second.shade))
}

// ## Trying

test "shades that are tried together have each pair once, and each chart counts its share" {
  play(() => {
    team = office()
    tried = preview(team.dee, team.rust_and_teal() + [(team.tax, blue), (team.other, gray)])
    expect shades_in(tried) == its_pairs and tried.colors.map(it => it.name) == ["Cost", "Revenue"]
    expect tried.charts.map(
      it => (it.details.name, it.tally.unjudged, it.series.map(color => color.shade))
    ) == [("Profit", 3, [rust, teal, blue]), ("Spend", 1, [rust, gray])]
    expect shades_in(preview(team.dee, [(team.revenue, teal), (team.cost, red)]))
      == [(teal, red), (teal, blue)]
    expect preview(team.dee, [(team.revenue, green), (team.cost, red)]).charts.is_empty()
  })
}
