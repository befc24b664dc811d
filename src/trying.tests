// Trying shades, before they're proposed.
import calls { Seen }
import test_tabs { BrowserTab, css }
import server/scenarios { TestClient, becomes_true, wait }
import ../share/shades { Shade, hex }
import ../share/simulation
import ./charts
import ./helpers {
  add_chart, add_color, adopt, blue, brown, clear, gray, green, navy, orange, preview, propose,
  propose_all, red, remove_color, rust, say, teal,
}
import ./main { play }
import ./pairs { Swatch }
import ./palette
import ./proposals
import ./review
import ./screens { inks, patches }
import ./surroundings { Surroundings }
import ./teams { Office, SmallTeam, finance, its_pairs, office, red_and_green }

with scenarios

fn add_to(tab: BrowserTab, name: Str) {
  tab.type("Add a color to try", name)
  tab.press_in("Add a color to try", "enter")
}

fn tried(tab: BrowserTab) -> List<Text> { tab.texts(css(".trial strong")) }

fn headings(tab: BrowserTab) -> List<Text> { tab.texts(css(".trial-heading small")) }

// Each proposal's author and changes, with the newest first.
fn proposals_seen_by(person: TestClient) -> List<Text> {
  person.send(Server.proposals.list()).map(card => {
    "{card.author}: {card.plan.changes.map(it => "{it.color.name} {hex(it.shade)}").join(", ")}"
  })
}

// ## What the server says they'd need

test "a tried shade needs only its neighbors' pairs, and keeps what's been said of those shades" {
  play(() => {
    team = finance()
    say(team.ray, blue, orange, :distinct)
    say(team.ray, navy, green, :distinct)
    for_revenue = preview(team.dee, [(team.revenue, navy)])
    expect for_revenue.pairs.map(it => "{it.second.name} {it.standing.name}") == ["Cost unjudged"]
    expect for_revenue.charts.map(it => it.details.name) == ["Profit"]
    for_cost = preview(team.dee, [(team.cost, navy)])
    expect for_cost.pairs.map(it => "{it.second.name} {it.standing.name}")
      == ["Revenue unjudged", "Margin cleared"]
  })
}

fn shades_in(around: Surroundings) -> List<(Shade, Shade)> {
  around.pairs.map(it => (it.first.shade, it.second.shade))
}

test "shades that are tried together have each pair once, and each chart counts its share" {
  play(() => {
    team = office()
    tried = preview(team.dee, team.rust_and_teal() + [(team.tax, blue), (team.other, gray)])
    expect shades_in(tried) == its_pairs and tried.colors.map(it => it.name) == ["Cost", "Revenue"]
    expect tried.charts.map(
      it => (it.details.name, it.tally.unjudged, it.series.map(color => color.shade))
    ) == [("Profit", 3, [rust, teal, blue]), ("Spend", 1, [rust, gray])]
    expect shades_in(preview(team.dee, [(team.revenue, teal), (team.cost, red)]))
      == [(teal, red), (teal, blue)]
    expect preview(team.dee, [(team.revenue, green), (team.cost, red)]).charts.is_empty()
  })
}

test "a color's own shade needs no second person, even on the screen for trying shades" {
  play(() => {
    team = red_and_green()
    say(team.dee, red, green, :distinct)
    expect preview(team.dee, [(team.cost, red)]).pairs[0].standing == :cleared
  })
}

// ## One color

test "a designer tries shades, and proposes one once, whatever the network does" with test_tabs {
  play(() => {
    team = finance()
    say(team.ray, green, orange, :alike)
    tab = team.dee.open_tab("/colors/{team.revenue}")
    tab.click("Propose a shade")
    tab.click("Propose it")
    expect tab.is_visible("Revenue is already #1F77B4.")
    for (shade, standing) in [
      ("#2ca02c", "Too alike"), ("ff7f0e", "Same shade"), ("#0B3C6F", "Needs judgment"),
    ] {
      tab.type("New shade", shade)
      expect tab.texts(css(".pair-list .standing")) == [standing]
    }

    tab.type("Why (optional)", "For print")
    tab.set_network(each(:lost_request(1), :lost_reply(1), :repeat(5s)))
    tab.click("Propose it")
    wait(45s)
    expect tab.is_visible("A new shade for Revenue") and tab.is_visible("For print")
    expect team.ray.send(Server.proposals.list()).map(card => card.plan.changes[0].shade) == [navy]
  })
}

test "a shade that couldn't be checked yet isn't shown as cleared" with test_tabs {
  play(() => {
    team = finance()
    say(team.ray, navy, orange, :distinct)
    tab = team.dee.open_tab("/colors/{team.revenue}/propose")
    tab.type("New shade", hex(navy))
    tab.set_network(:offline)
    tab.type("New shade", "#FF7F0F")
    expect tab.is_visible("Checking #FF7F0F. Until then, these are for #0B3C6F.")
    tab.set_network(:ok)
    wait(30s)
    expect tab.is_visible("These are for #FF7F0F.")
    expect tab.texts(css(".pair-list .standing")) == ["Needs judgment"]
  })
}

test "whenever the network fails, the screen says which shade its standings are for"
    with test_tabs {
  set_time_limit(2m)
  tries = [each(0..4), each(0..4)].map(i => [blue, navy, green, orange][i])
  lost_from = each(0..=2)
  play(() => {
    team = finance()
    say(team.ray, navy, orange, :distinct)
    say(team.ray, green, orange, :alike)
    tab = team.dee.open_tab("/colors/{team.revenue}/propose")
    var checked = blue
    for number, shade in tries {
      if number == lost_from { tab.set_network(:offline) }
      if number < lost_from { checked = shade }
      tab.type("New shade", hex(shade))
      standing = match checked {
        helpers.navy => "Cleared"
        helpers.green => "Too alike"
        helpers.orange => "Same shade"
        else => "Needs judgment"
      }

      expect tab.texts(css(".pair-list .standing")) == [standing]
      expect inks(tab, ".chart-figure g", "fill") == [checked, orange]
      expect tab.screen().contains("hese are for {hex(checked)}.")
      expect tab.screen().contains("Checking {hex(shade)}.") == (shade != checked)
    }
  })
}

test "a suggested shade fills the field, and still needs people's judgment" with test_tabs {
  play(() => {
    team = finance()
    tab = team.dee.open_tab("/colors/{team.margin}/propose")
    tab.click(css(".suggestions button:nth-child(2)"))
    expect tab.value("New shade") == tab.texts(css(".suggestions code"))[0]
    expect tab.texts(css(".pair-list .standing")) == ["Needs judgment"]
  })
}

test "a shade that's tried is drawn in place of the old one, whether it's typed or picked"
    with test_tabs {
  play(() => {
    team = finance()
    tab = team.ray.open_tab("/colors/{team.revenue}/propose")
    for (field, shade) in [("New shade", navy), ("Pick a shade", green)] {
      tab.type(field, hex(shade).lower_ascii())
      expect tab.texts(css(".before-after p")) == ["From #1F77B4", "To {hex(shade)}"]
      expect shades.parse(tab.value("Pick a shade")) == shade
      expect inks(tab, ".chart-figure g", "fill") == [shade, orange]
    }

    tab.type("New shade", "#12")
    expect tab.texts(css(".before-after p")) == ["From #1F77B4", "To #1F77B4"]
    expect tab.is_visible("Only a designer can propose it.") and not tab.is_visible("Propose it")
  })
}

test "the suggestions are for the color's neighbors, and each shows its own shade" with test_tabs {
  set_time_limit(2m)  // Reading a style takes Chromium, which can be slow to start.
  play(() => {
    team = finance()
    alarm = add_color(team.dee, "Red", red)
    _ = add_chart(team.dee, "Alarms", [alarm, team.margin])
    tab = team.dee.open_tab("/colors/{alarm}/propose")
    expect tab.texts(css(".suggestions code")) == ["#850028", "#FF79A7", "#A80041", "#A80000"]
    expect patches(tab, ".suggestions button:last-child") == [0xA80000]
  })
}

// ## Several colors

test "from a color, a chart or the palette, a designer tries two shades and proposes just those"
    with test_tabs {
  play(() => {
    team = office()
    (address, button, to_add): (Text, Str, List<Text>) = each(
      ("/colors/{team.cost}", "Propose a shade", ["Revenue", "Tax", "Other"]),
      ("/charts/{team.profit}", "Try new shades", ["Other"]),
      ("/", "Try new shades", ["Cost", "Revenue", "Tax", "Other"]),
    )
    tab = team.dee.open_tab(address)
    tab.click(button)
    for name in to_add { add_to(tab, name) }
    expect tried(tab) == ["Cost", "Revenue", "Tax", "Other"]
      and tab.is_visible("Nothing is changed yet")
    tab.click("Propose it")
    expect tab.is_visible("Give at least one color a new shade.")

    for (name, shade) in [("Cost", rust), ("Revenue", teal), ("Other", 0)] {
      tab.type("New shade for {name}", hex(shade))
    }

    expect inks(tab, ".chart-card:last-child g", "fill") == [rust, 0]
    tab.click("Drop Other")
    expect tab.is_visible("These are for your 2 new shades.")
    expect headings(tab) == ["From #D62728", "From #2CA02C", "Unchanged"]
    for is_proposed in [false, true] {
      expect tab.texts(css(".pair-list a"))
        == ["Cost and Other", "Cost and Revenue", "Cost and Tax", "Revenue and Tax"]
      expect tab.texts(css(".chart-card .badge")) == ["3 to judge", "1 to judge"]
      expect inks(tab, ".chart-card:last-child g", "fill") == [rust, gray]
      if not is_proposed { tab.click("Propose it") }
    }

    expect proposals_seen_by(team.ray) == ["dee: Cost #D55E00, Revenue #009E73"]
  })
}

test "a mistyped shade stops the proposal, and so does one that's open already" with test_tabs {
  play(() => {
    team = office()
    _ = propose_all(team.kim, team.rust_and_teal().reversed())
    tab = team.dee.open_tab("/charts/{team.profit}/propose")
    tab.type("New shade for Cost", hex(rust))
    for (text, why) in [
      ("#009E7", "Enter a shade such as #1F77B4."),
      ("#009E73", "An open proposal already has exactly these shades."),
    ] {
      tab.type("New shade for Revenue", text)
      tab.click("Propose it")
      expect tab.is_visible(why) and proposals_seen_by(team.ray).size == 1
    }
  })
}

test "what's being tried is still there after a look at a pair, or a reload" with test_tabs {
  play(() => {
    team = office()
    tab = team.dee.open_tab("/colors/{team.cost}/propose")
    tab.type("New shade", "rgb(213, 94, 0)")
    is_alone = each(true, false)
    if not is_alone { add_to(tab, "Spare") }
    if each(true, false) {
      tab.click("Cost and Tax")
      tab.back()
    } else {
      tab.reload()
    }

    expect tried(tab) == if is_alone { ["Cost"] } else { ["Cost", "Spare"] }
    tab.click("Propose it")
    expect proposals_seen_by(team.ray) == ["dee: Cost #D55E00"]
  })
}

test "an address gives each color's first entry, and passes over an id that's no color's"
    with test_tabs {
  play(() => {
    team = finance()
    (cost, revenue) = (team.cost, team.revenue)
    rest = "nobody%3D%23444444%3B{cost}%3D%23555555%3B{revenue}"
    tab = team.dee.open_tab("/propose?picks={cost}%3D%23333333%3B{rest}")
    expect tried(tab) == ["Cost", "Revenue"] and headings(tab) == ["From #FF7F0E", "Unchanged"]
    expect tried(tab).map(name => tab.value("New shade for {name}")) == ["#333333", "#1F77B4"]

    add_to(tab, "Margin")
    expect tab.address()
      == "/propose?picks={cost}%3D%23333333%3Bnobody%3D%23444444%3B{revenue}%3B{team.margin}"
    tab.click("Propose it")
    expect proposals_seen_by(team.ray) == ["dee: Cost #333333"]
  })
}

test "Cancel goes back to where the trying began" with test_tabs {
  play(() => {
    team = finance()
    proposal = propose(team.dee, team.cost, navy)
    for origin in ["", "/colors/{team.cost}", "/charts/{team.profit}", "/proposals/{proposal}"] {
      tab = team.dee.open_tab("{origin}/propose")
      tab.click("Cancel")
      expect tab.address() == if origin == "" { "/" } else { origin }
    }
  })
}

test "the last color that's being tried can be dropped" with test_tabs {
  play(() => {
    team = office()
    tab = team.dee.open_tab("/colors/{team.cost}/propose")
    tab.click("Drop Cost")
    expect tried(tab).is_empty() and tab.is_visible("Nothing is changed yet")
  })
}

test "suggestions go by the other shades that are being tried" with test_tabs {
  play(() => {
    team = office()
    tab = team.dee.open_tab("/charts/{team.profit}/propose")
    tab.click("Suggest shades for Revenue")
    expect simulation.suggestions(green, [red, blue])
      != simulation.suggestions(green, [0x40E090, blue])
    for cost in [red, 0x40E090] {
      tab.type("New shade for Cost", hex(cost))
      expect tab.texts(css(".suggestions code"))
        == simulation.suggestions(green, [cost, blue]).map(hex)
    }

    tab.click(css(".suggestions button:nth-child(2)"))
    expect tab.value("New shade for Revenue") == tab.texts(css(".suggestions code"))[0]
    expect proposals_seen_by(team.ray).is_empty()
  })
}

test "several shades that couldn't be checked yet aren't shown as checked" with test_tabs {
  play(() => {
    team = office()
    tab = team.dee.open_tab("/proposals/{propose_all(team.dee, team.rust_and_teal())}/propose")
    tab.set_network(:offline)
    tab.type("New shade for Cost", "#000000")
    expect tab.is_visible("Checking your 2 new shades. Until then, these are for earlier ones.")
    tab.set_network(:ok)
    expect becomes_true(40s, () => tab.is_visible("These are for your 2 new shades."))
    expect inks(tab, ".chart-card:first-child g", "fill") == [0, teal, blue]
  })
}

test "trying again makes a new proposal, and leaves out a color that has been removed"
    with test_tabs {
  play(() => {
    team = office()
    first = propose_all(team.dee, team.rust_and_teal())
    before = team.ray.send(Server.proposals.one(first))
    tab = team.kim.open_tab("/proposals/{first}")
    tab.click("Try again from this")
    add_to(tab, "Spare")
    tab.type("New shade for Spare", "#000000")
    tab.click("Propose it")
    expect proposals_seen_by(team.ray)
      == ["kim: Cost #D55E00, Revenue #009E73, Spare #000000", "dee: Cost #D55E00, Revenue #009E73"]
    expect tab.count(css(".pair-list > li")) == 4
    expect tab.texts(css(".proposal-list a")) == ["New shades for Cost and Revenue"]
    after = team.ray.send(Server.proposals.one(first))
    expect after.nearby.size == 1 and proposals.ProposalPage { ..after, nearby: [] } == before

    removal = Server.palette.remove(Seen.of(Swatch { id: team.spare, name: "Spare", shade: brown }))
    expect team.kim.send(removal) fails e and e.message.starts_with("Spare can't be removed")
    tab.click("Withdraw")
    tab.click("Withdraw it")
    team.kim.send(removal)
    tab.reload()
    expect tab.texts(css(".recolorings div > span")) == ["Cost", "Revenue", "Spare"]
    tab.click("Try again from this")
    expect tried(tab) == ["Cost", "Revenue"]
    expect (tab.value("New shade for Cost"), tab.value("New shade for Revenue"))
      == ("#D55E00", "#009E73")
  })
}

// ## A color that's left unchanged follows the palette

test "a color that's left alone stays out, even if it's changed or removed meanwhile"
    with test_tabs {
  play(() => {
    team = office()
    tab = team.dee.open_tab("/charts/{team.spend}/propose")
    add_to(tab, "Spare")
    tab.type("New shade for Cost", hex(rust))
    clear(team.ray, [(0, red)])
    adopt(team.kim, propose(team.kim, team.other, 0))
    remove_color(team.kim, team.spare)
    expect becomes_true(20s, () => tried(tab) == ["Cost", "Other"])
    expect tab.value("New shade for Other") == "#000000"
    tab.click("Propose it")
    expect proposals_seen_by(team.ray)[0] == "dee: Cost #D55E00"
  })
}

data Grays { dee: TestClient, kim: TestClient, other: Text, tax: Text, adopted: Text }

// Other and Tax are in no chart. Kim has adopted one proposal of #888888 and #222222 for them.
fn grays() -> Grays {
  SmallTeam { dee, kim, .. } = red_and_green()
  (other, tax) = (add_color(dee, "Other", gray), add_color(dee, "Tax", 0x111111))
  adopted = propose_all(kim, [(other, 0x888888), (tax, 0x222222)])
  adopt(kim, adopted)
  Grays { dee, kim, other, tax, adopted }
}

fn Grays.adopt_for_other(self, shade: Shade) { adopt(@kim, propose(@kim, @other, shade)) }

fn Grays.dees_proposals(self) -> List<Text> {
  proposals_seen_by(@dee).filter(it => it.starts_with("dee:"))
}

const for_other = "New shade for Other"

test "trying again from an adopted proposal doesn't undo a later adoption" with test_tabs {
  play(() => {
    team = grays()
    tab = team.dee.open_tab("/proposals/{team.adopted}")
    tab.click("Try again from this")
    tab.type("New shade for Tax", "#333333")
    team.adopt_for_other(0x999999)
    wait(30s)
    if each(false, true) { tab.reload() }
    expect tab.value(for_other) == "#999999" and headings(tab) == ["Unchanged", "From #222222"]
    goes_back = each(false, true)
    if goes_back { tab.type(for_other, "#888888") }
    tab.click("Propose it")
    expect team.dees_proposals()
      == [if goes_back { "dee: Other #888888, Tax #333333" } else { "dee: Tax #333333" }]
  })
}

// How Other comes to be unchanged.
type Way =
  | from_palette
  | from_color
  | from_chart
  | from_adopted
  | from_open
  | typed_back
  | overtaken

// What Dee's tab does once Kim has adopted another shade for it.
type Afterward = watches | reloads | is_offline | comes_back

// Opens a screen that's trying Other and Tax.
fn Grays.begin(self, way: Way) -> BrowserTab {
  (address, to_add): (Text, List<Text>) = match way {
    :from_palette | :typed_back | :overtaken => ("", ["Other", "Tax"])
    :from_color => ("/colors/{@other}", ["Tax"])
    :from_chart => ("/charts/{add_chart(@dee, "Costs", [@other, @tax])}", [])
    :from_adopted => ("/proposals/{@adopted}", [])
    :from_open => ("/proposals/{propose_all(@kim, [(@other, 0x555555), (@tax, 0)])}", [])
  }

  tab = @dee.open_tab("{address}/propose")
  for name in to_add { add_to(tab, name) }
  if way is :typed_back | :overtaken { tab.type(for_other, "#555555") }
  if way is :typed_back { tab.type(for_other, "#888") }
  if way is :from_open | :overtaken { @adopt_for_other(0x555555) }
  wait(10s)
  tab
}

test "however a color came to be unchanged, it follows the palette and stays out of the proposal"
    with test_tabs {
  set_time_limit(3m)
  (way, afterward) = (Way.all[each(0..Way.all.size)], Afterward.all[each(0..Afterward.all.size)])
  play(() => {
    team = grays()
    say(team.dee, 0x999999, 0x222222, :distinct)  // for when they share a chart
    tab = team.begin(way)
    expect headings(tab)[0] == "Unchanged"
    if afterward is :is_offline { tab.set_network(:offline) }
    if afterward is :comes_back { tab.click(css("nav a[href='/charts']")) }
    team.adopt_for_other(0x999999)
    if afterward is :reloads { tab.reload() }
    if afterward is :comes_back { tab.back() }
    wait(10s)
    expect headings(tab)[0] == "Unchanged"
    if afterward is not :is_offline { expect tab.value(for_other) == "#999999" }
    tab.type("New shade for Tax", "#333333")
    tab.click("Propose it")
    tab.set_network(:ok)
    wait(20s)
    expect team.dees_proposals() == ["dee: Tax #333333"]
  })
}

test "an unchanged color that's tried alone is never proposed, however slow the connection is"
    with test_tabs {
  play(() => {
    team = grays()
    tab = team.dee.open_tab("/colors/{team.other}/propose")
    if each(false, true) { tab.type("New shade", "#888888") }
    tab.set_network(each(:late_request(1.5s), :lost_request(1), :offline), optional: true)
    tab.click("Propose it")
    team.adopt_for_other(0x999999)
    tab.set_network(:ok)
    wait(20s)
    expect team.dees_proposals().is_empty() and tab.value("New shade") == "#999999"
  })
}

test "a shade can be typed though its first digits spell the one that the color has"
    with test_tabs {
  play(() => {
    team = grays()
    tab = team.dee.open_tab("/colors/{team.other}/propose")
    for text in ["#888", "#8881", "#888123"] {
      tab.type("New shade", text)
      wait(1s)
      expect tab.value("New shade") == text
    }

    tab.click("Propose it")
    expect team.dees_proposals() == ["dee: Other #888123"]
  })
}

// ## Whole charts

// Enters a chart of new colors, and returns its id.
fn add_series(team: Office, names: [Text]) -> Text {
  ids = List.filled_by(names.size, i => add_color(team.dee, names[i], 0xC00020 + 0x030C08 * i))
  add_chart(team.dee, "Regions", ids)
}

fn type_new_shades(tab: BrowserTab, names: [Text]) {
  for i, name in names {
    tab.type("New shade for {name}", hex(0x1020F0 + 0x0B08F6 * i))
  }
}

test "a chart's eight colors have 28 pairs, which take one sitting and one press" with test_tabs {
  play(() => {
    (team, names) = (office(), List.filled_by(8, i => "Region {i}"))
    chart = add_series(team, names)
    tab = team.dee.open_tab("/charts/{chart}/propose")
    type_new_shades(tab, names)
    tab.click("Propose it")
    asked = team.ray.send(Server.review.queue()).filter(it => it.is_for_proposal)
    expect tab.count(css(".pair-list > li")) == 28 and asked.size == 28
    clear(team.ray, asked.map(it => (it.first, it.second)))
    team.kim.open_tab(tab.address()).click("Adopt these shades")
    card = team.ray.send(Server.charts.one(chart)).card
    expect card.tally.cleared == 28
    expect card.series.map(it => Int(it.shade)) == List.filled_by(8, i => 0x1020F0 + 0x0B08F6 * i)
  })
}

test "twenty colors with the longest names have 190 pairs, and fit on a phone" with test_tabs {
  set_time_limit(5m)
  play(() => {
    (team, names) = (office(), List.filled_by(20, i => "{i}".pad_start(60, fill: 'W')))
    tab = team.dee.open_tab("/charts/{add_series(team, names)}/propose")
    tab.resize(390, 800)
    type_new_shades(tab, names)
    add_to(tab, "Spare")
    tab.type("New shade for Spare", "#000000")
    expect tab.is_visible("A proposal can change up to 20 colors, and this has 21.")
    tab.click("Drop Spare")
    expect tab.count(css(".pair-list > li")) == 190 and fits(tab)
    tab.click("Propose it")
    expect tab.count(css(".pair-list > li")) == 190 and fits(tab)

    plan = team.ray.send(Server.proposals.list())[0].plan
    asked = team.ray.send(Server.review.queue()).filter(it => it.is_for_proposal)
    clear(team.ray, asked.map(it => (it.first, it.second)))
    tab.reload()
    expect tab.has_text(css(".alert"), "and 184 more pairs.") and fits(tab)
    adopt(team.kim, plan.id)
    for address in [
      "/proposals/{plan.id}",
      "/proposals",
      "/colors/{plan.changes[19].color.id}",
      "/history",
    ] {
      tab.visit(address)
      expect tab.texts(css(".recolorings div > span")) == names and fits(tab)
    }
  })
}

// Nothing that's shown runs off the right of a phone's screen, even where the page would clip it.
fn fits(tab: BrowserTab) -> Bool {
  tab.bounding_boxes(css("main :is(h1, p, a, button, input, li, code, .patch, .badge)"))
      .all(box => box.x + box.width <= 390.0)
    and not tab.overflows_horizontally(css("html"))
}
