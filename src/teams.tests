// The three registers that scenes start from. Ray and Sam are reviewers, Dee is a designer and Kim
// is a keeper. Nothing has been judged or proposed yet.
import server/scenarios { TestClient }
import ../share/shades { Shade }
import ./helpers {
  add_chart, add_color, blue, brown, designer, gray, green, keeper, orange, red, reviewer, rust,
  teal,
}
import ./palette

// ## One pair

// Three people, and the ids of two colors and a chart.
pub data SmallTeam {
  ray: TestClient,
  dee: TestClient,
  kim: TestClient,
  cost: Text,
  revenue: Text,
  profit: Text,
}

// Red Cost shares Profit with green Revenue.
pub fn red_and_green() -> SmallTeam {
  (ray, dee, kim) = (reviewer("ray"), designer("dee"), keeper("kim"))
  cost = dee.send(Server.palette.add(red, "Cost", "Cost of goods sold"))
  revenue = add_color(dee, "Revenue", green)
  SmallTeam { ray, dee, kim, cost, revenue, profit: add_chart(dee, "Profit", [cost, revenue]) }
}

// ## A color with two neighbors

// Three people, and the ids of three colors and a chart.
pub data Team {
  ray: TestClient,
  dee: TestClient,
  kim: TestClient,
  revenue: Text,
  cost: Text,
  margin: Text,
  profit: Text,
}

// Blue Revenue shares Profit with orange Cost, which shares Spending with green Margin. So Revenue
// and Margin never meet.
pub fn finance() -> Team {
  (ray, dee, kim) = (reviewer("ray"), designer("dee"), keeper("kim"))
  revenue = add_color(dee, "Revenue", blue)
  cost = add_color(dee, "Cost", orange)
  margin = add_color(dee, "Margin", green)
  profit = add_chart(dee, "Profit", [revenue, cost])
  _ = add_chart(dee, "Spending", [cost, margin])
  Team { ray, dee, kim, revenue, cost, margin, profit }
}

// ## Enough to change several colors at once

// Four people, and the ids of five colors and two charts.
pub data Office {
  ray: TestClient,
  sam: TestClient,
  dee: TestClient,
  kim: TestClient,
  cost: Text,
  revenue: Text,
  tax: Text,
  other: Text,
  spare: Text,
  profit: Text,
  spend: Text,
}

// Profit has red Cost, green Revenue and blue Tax. Spend has Cost and gray Other, and brown Spare
// is in no chart.
pub fn office() -> Office {
  (ray, sam, dee, kim) = (reviewer("ray"), reviewer("sam"), designer("dee"), keeper("kim"))
  colors = [("Cost", red), ("Revenue", green), ("Tax", blue), ("Other", gray), ("Spare", brown)]
  [cost, revenue, tax, other, spare] =
    colors.map(((name, shade)) => add_color(dee, name, shade)) else never
  profit = add_chart(dee, "Profit", [cost, revenue, tax])
  spend = add_chart(dee, "Spend", [cost, other])
  Office { ray, sam, dee, kim, cost, revenue, tax, other, spare, profit, spend }
}

// Most tests of several colors are about this change, and its four pairs.
pub fn Office.rust_and_teal(self) -> List<(Text, Shade)> { [(@cost, rust), (@revenue, teal)] }
pub const its_pairs: List<(Shade, Shade)> = [(rust, gray), (rust, teal), (rust, blue), (teal, blue)]
