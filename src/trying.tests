// Trying several shades together, through the page.
import calls { Seen }
import test_tabs { BrowserTab, css }
import server/scenarios { becomes_true }
import ../share/shades { hex }
import ../share/simulation
import ./charts
import ./helpers {
  add_chart, add_color, adopt, blue, brown, clear, gray, green, propose, propose_all, red, rust,
  teal,
}
import ./main { play }
import ./pairs { Swatch }
import ./palette
import ./proposals
import ./review
import ./screens { inks }
import ./teams { Office, office }

with scenarios

fn add_to(tab: BrowserTab, name: Str) {
  tab.type("Add a color to try", name)
  tab.press_in("Add a color to try", "enter")
}

fn tried(tab: BrowserTab) -> List<Text> { tab.texts(css(".trial strong")) }

// Each proposal's changes, with the newest first.
fn Office.proposed(self) -> List<Text> {
  @ray.send(Server.proposals.list()).map(card => {
    "{card.author}: {card.plan.changes.map(it => "{it.color.name} {hex(it.shade)}").join(", ")}"
  })
}

test "from a color, a chart or the palette, a designer tries two shades and proposes just those"
    with test_tabs {
  play(() => {
    team = office()
    (address, button, to_add): (Text, Str, List<Text>) = each(
      ("/colors/{team.cost}", "Propose a shade", ["Revenue", "Tax", "Other"]),
      ("/charts/{team.profit}", "Try new shades", ["Other"]),
      ("/", "Try new shades", ["Cost", "Revenue", "Tax", "Other"]),
    )
    tab = team.dee.open_tab(address)
    tab.click(button)
    for name in to_add { add_to(tab, name) }
    expect tried(tab) == ["Cost", "Revenue", "Tax", "Other"]
      and tab.is_visible("Nothing is changed yet")
    tab.click("Propose it")
    expect tab.is_visible("Give at least one color a new shade.")

    for (name, shade) in [("Cost", rust), ("Revenue", teal), ("Other", 0)] {
      tab.type("New shade for {name}", hex(shade))
    }

    expect inks(tab, ".chart-card:last-child g", "fill") == [rust, 0]
    tab.click("Drop Other")
    expect tab.is_visible("These are for your 2 new shades.")
    expect tab.texts(css(".trial-heading small")) == ["From #D62728", "From #2CA02C", "Unchanged"]
    for is_proposed in [false, true] {
      expect tab.texts(css(".pair-list a"))
        == ["Cost and Other", "Cost and Revenue", "Cost and Tax", "Revenue and Tax"]
      expect tab.texts(css(".chart-card .badge")) == ["3 to judge", "1 to judge"]
      expect inks(tab, ".chart-card:last-child g", "fill") == [rust, gray]
      if not is_proposed { tab.click("Propose it") }
    }

    expect team.proposed() == ["dee: Cost #D55E00, Revenue #009E73"]
  })
}

test "a mistyped shade stops the proposal, and so does one that's open already" with test_tabs {
  play(() => {
    team = office()
    _ = propose_all(team.kim, team.rust_and_teal().reversed())
    tab = team.dee.open_tab("/charts/{team.profit}/propose")
    tab.type("New shade for Cost", hex(rust))
    for (text, why) in [
      ("#009E7", "Enter a shade such as #1F77B4."),
      ("#009E73", "An open proposal already has exactly these shades."),
    ] {
      tab.type("New shade for Revenue", text)
      tab.click("Propose it")
      expect tab.is_visible(why) and team.proposed().size == 1
    }
  })
}

test "a color that's left alone stays out, even if it's changed or removed meanwhile"
    with test_tabs {
  play(() => {
    team = office()
    tab = team.dee.open_tab("/charts/{team.spend}/propose")
    add_to(tab, "Spare")
    tab.type("New shade for Cost", hex(rust))
    clear(team.ray, [(0, red)])
    adopt(team.kim, propose(team.kim, team.other, 0))
    team.kim.send(Server.palette.remove(Seen.of(Swatch {
      id: team.spare,
      name: "Spare",
      shade: brown,
    })))

    expect becomes_true(20s, () => tried(tab) == ["Cost", "Other"])
    expect tab.value("New shade for Other") == "#000000"
    tab.click("Propose it")
    expect team.proposed()[0] == "dee: Cost #D55E00"
  })
}

test "what's being tried is still there after a look at a pair, or a reload" with test_tabs {
  play(() => {
    team = office()
    tab = team.dee.open_tab("/colors/{team.cost}/propose")
    tab.type("New shade", "rgb(213, 94, 0)")
    is_alone = each(true, false)
    if not is_alone { add_to(tab, "Spare") }
    if each(true, false) {
      tab.click("Cost and Tax")
      tab.back()
    } else {
      tab.reload()
    }

    expect tried(tab) == if is_alone { ["Cost"] } else { ["Cost", "Spare"] }
    tab.click("Propose it")
    expect team.proposed() == ["dee: Cost #D55E00"]
  })
}

test "the last color can be dropped too" with test_tabs {
  play(() => {
    team = office()
    tab = team.dee.open_tab("/colors/{team.cost}/propose")
    tab.click("Drop Cost")
    expect tried(tab).is_empty() and tab.is_visible("Nothing is changed yet")
  })
}

test "suggestions go by the other shades that are being tried" with test_tabs {
  play(() => {
    team = office()
    tab = team.dee.open_tab("/charts/{team.profit}/propose")
    tab.click("Suggest shades for Revenue")
    expect simulation.suggestions(green, [red, blue])
      != simulation.suggestions(green, [0x40E090, blue])
    for cost in [red, 0x40E090] {
      tab.type("New shade for Cost", hex(cost))
      expect tab.texts(css(".suggestions code"))
        == simulation.suggestions(green, [cost, blue]).map(hex)
    }

    tab.click(css(".suggestions button:nth-child(2)"))
    expect tab.value("New shade for Revenue") == tab.texts(css(".suggestions code"))[0]
    expect team.proposed().is_empty()
  })
}

test "several shades that couldn't be checked yet aren't shown as checked" with test_tabs {
  play(() => {
    team = office()
    tab = team.dee.open_tab("/proposals/{propose_all(team.dee, team.rust_and_teal())}/propose")
    tab.set_network(:offline)
    tab.type("New shade for Cost", "#000000")
    expect tab.is_visible("Checking your 2 new shades. Until then, these are for earlier ones.")
    tab.set_network(:ok)
    expect becomes_true(40s, () => tab.is_visible("These are for your 2 new shades."))
    expect inks(tab, ".chart-card:first-child g", "fill") == [0, teal, blue]
  })
}

test "trying again makes a new proposal, and leaves out a color that has been removed"
    with test_tabs {
  play(() => {
    team = office()
    first = propose_all(team.dee, team.rust_and_teal())
    before = team.ray.send(Server.proposals.one(first))
    tab = team.kim.open_tab("/proposals/{first}")
    tab.click("Try again from this")
    add_to(tab, "Spare")
    tab.type("New shade for Spare", "#000000")
    tab.click("Propose it")
    expect team.proposed()
      == ["kim: Cost #D55E00, Revenue #009E73, Spare #000000", "dee: Cost #D55E00, Revenue #009E73"]
    expect tab.count(css(".pair-list > li")) == 4
    expect tab.texts(css(".proposal-list a")) == ["New shades for Cost and Revenue"]
    after = team.ray.send(Server.proposals.one(first))
    expect after.nearby.size == 1 and proposals.ProposalPage { ..after, nearby: [] } == before

    removal = Server.palette.remove(Seen.of(Swatch { id: team.spare, name: "Spare", shade: brown }))
    expect team.kim.send(removal) fails e and e.message.starts_with("Spare can't be removed")
    tab.click("Withdraw")
    tab.click("Withdraw it")
    team.kim.send(removal)
    tab.reload()
    expect tab.texts(css(".recolorings div > span")) == ["Cost", "Revenue", "Spare"]
    tab.click("Try again from this")
    expect tried(tab) == ["Cost", "Revenue"]
    expect (tab.value("New shade for Cost"), tab.value("New shade for Revenue"))
      == ("#D55E00", "#009E73")
  })
}

// ## Whole charts

// Enters a chart of new colors, and returns its id.
fn add_series(team: Office, names: [Text]) -> Text {
  ids = List.filled_by(names.size, i => add_color(team.dee, names[i], 0xC00020 + 0x030C08 * i))
  add_chart(team.dee, "Regions", ids)
}

fn type_new_shades(tab: BrowserTab, names: [Text]) {
  for i, name in names {
    tab.type("New shade for {name}", hex(0x1020F0 + 0x0B08F6 * i))
  }
}

test "a chart's eight colors have 28 pairs, which take one sitting and one press" with test_tabs {
  play(() => {
    (team, names) = (office(), List.filled_by(8, i => "Region {i}"))
    chart = add_series(team, names)
    tab = team.dee.open_tab("/charts/{chart}/propose")
    type_new_shades(tab, names)
    tab.click("Propose it")
    asked = team.ray.send(Server.review.queue()).filter(it => it.is_for_proposal)
    expect tab.count(css(".pair-list > li")) == 28 and asked.size == 28
    clear(team.ray, asked.map(it => (it.first, it.second)))
    team.kim.open_tab(tab.address()).click("Adopt these shades")
    card = team.ray.send(Server.charts.one(chart)).card
    expect card.tally.cleared == 28
    expect card.series.map(it => Int(it.shade)) == List.filled_by(8, i => 0x1020F0 + 0x0B08F6 * i)
  })
}

test "twenty colors with the longest names have 190 pairs, and fit on a phone" with test_tabs {
  set_time_limit(5m)
  play(() => {
    (team, names) = (office(), List.filled_by(20, i => "{i}".pad_start(60, fill: 'W')))
    tab = team.dee.open_tab("/charts/{add_series(team, names)}/propose")
    tab.resize(390, 800)
    type_new_shades(tab, names)
    add_to(tab, "Spare")
    tab.type("New shade for Spare", "#000000")
    expect tab.is_visible("A proposal can change up to 20 colors, and this has 21.")
    tab.click("Drop Spare")
    expect tab.count(css(".pair-list > li")) == 190 and fits(tab)
    tab.click("Propose it")
    expect tab.count(css(".pair-list > li")) == 190 and fits(tab)

    plan = team.ray.send(Server.proposals.list())[0].plan
    asked = team.ray.send(Server.review.queue()).filter(it => it.is_for_proposal)
    clear(team.ray, asked.map(it => (it.first, it.second)))
    tab.reload()
    expect tab.has_text(css(".alert"), "and 184 more pairs.") and fits(tab)
    adopt(team.kim, plan.id)
    for address in [
      "/proposals/{plan.id}",
      "/proposals",
      "/colors/{plan.changes[19].color.id}",
      "/history",
    ] {
      tab.visit(address)
      expect tab.texts(css(".recolorings div > span")) == names and fits(tab)
    }
  })
}

// Nothing that's shown runs off the right of a phone's screen, even where the page would clip it.
fn fits(tab: BrowserTab) -> Bool {
  tab.bounding_boxes(css("main :is(h1, p, a, button, input, li, code, .patch, .badge)"))
      .all(box => box.x + box.width <= 390.0)
    and not tab.overflows_horizontally(css("html"))
}
