import test_tabs { css, role }
import server/scenarios
import ./helpers { add_chart, add_color, blue, green, orange, say }
import ./main { play }
import ./screens { inks, patches }
import ./teams { finance }

with scenarios

test "a chart has every pair of its colors, with the worst first" {
  play(() => {
    team = finance()
    twin = add_color(team.dee, "Twin", blue)
    id = add_chart(team.dee, "All", [team.revenue, team.cost, team.margin, twin])
    say(team.ray, blue, orange, :distinct)
    say(team.ray, green, orange, :alike)
    page = team.ray.send(Server.charts.one(id))
    expect page.card.tally == Tally { cleared: 2, needs_second: 0, unjudged: 2, clashing: 2 }
    expect page.pairs.map(it => "{it.first.name} {it.second.name} {it.standing.name}") == [
      "Revenue Twin same_shade",
      "Cost Margin too_alike",
      "Revenue Margin unjudged",
      "Margin Twin unjudged",
      "Revenue Cost cleared",
      "Cost Twin cleared",
    ]
  })
}

test "a chart can't list a color that isn't in the palette" {
  play(() => {
    team = finance()
    expect add_chart(team.dee, "Odd", [team.revenue, "nothing"]) fails e
      and e.message == "One of those colors is no longer in the palette."
  })
}

test "a chart lists from 2 to 20 different colors" {
  ids = List.filled_by(21, number => Text("{number}"))
  for size in 0..=21 {
    expect (ColorIds.of(ids[..size]) is not none) == (2 <= size <= 20)
  }

  expect ColorIds.of(["a", "b", "a"]) is none
}

test "a chart isn't edited or removed from a screen that's out of date" {
  play(() => {
    team = finance()
    was = team.dee.send(Server.charts.one(team.profit)).card.details
    _ = team.kim.send(Server.charts.update(team.profit, Edit.of(was, Details {
      ..was,
      kind: :pie,
    })))

    renaming = Server.charts.update(team.profit, Edit.of(was, Details { ..was, name: "Loss" }))
    expect team.dee.send(renaming) fails e and e.code == "changed_elsewhere"
    expect team.dee.send(Server.charts.remove(team.profit, Seen.of(was))) fails e
      and e.code == "changed_elsewhere"
  })
}

// ## Through the page

test "a designer lists a chart's colors, edits it and removes it" with test_tabs {
  play(() => {
    tab = finance().dee.open_tab("/charts")
    tab.click("Add a chart")
    tab.type("Name", "Growth")
    tab.type("Dashboard", "Board")
    tab.type("Colors that appear together", "mar")
    tab.click(role(:option, "Margin"))
    tab.click("Save chart")
    expect tab.is_visible("Choose from 2 to 20 different colors.")
    tab.type("Colors that appear together", "rev")
    tab.click(role(:option, "Revenue"))
    tab.click("Save chart")
    expect tab.texts(css(".pair-list a")) == ["Margin and Revenue"]
    expect tab.attribute(css(".chart-figure g:first-child"), "fill") == "#2ca02cff"
    expect tab.attribute(css(".chart-figure g:last-child"), "fill") == "#1f77b4ff"

    tab.click("Edit")
    tab.type("Colors that appear together", "cost")
    tab.click(role(:option, "Cost"))
    tab.type("Drawn as", each("lines", "pie"))
    tab.click("Save chart")
    expect tab.texts(css(".tally .standing")) == ["3 to judge"]
    expect tab.attribute(css(".chart-figure svg > :nth-child(3)"), "stroke") == "#ff7f0eff"

    tab.click("Remove")
    tab.click("Remove it")
    expect tab.texts(css(".chart-card h2")) == ["Profit", "Spending"]
  })
}

test "a reviewer sees how each chart stands and searches them, but has nothing to edit"
    with test_tabs {
  play(() => {
    team = finance()
    say(team.ray, blue, orange, :distinct)
    say(team.ray, green, orange, :alike)
    say(team.dee, green, orange, :distinct)
    tab = team.ray.open_tab("/charts")
    expect tab.texts(css(".chart-card .standing")) == ["All cleared", "1 too alike"]
    expect not tab.is_visible("Add a chart")
    tab.type("Search", "margin")
    expect tab.texts(css(".chart-card h2")) == ["Spending"]
    tab.click("Spending")
    expect tab.is_visible("ray can't tell them apart. dee can tell them apart.")
    expect not tab.is_visible("Edit")
  })
}

test "a chart can be drawn as a colorblind reader may see it" with test_tabs {
  play(() => {
    team = finance()
    id = add_chart(team.dee, "Alarms", [add_color(team.dee, "Red", 0xFF0000), team.cost])
    tab = team.dee.open_tab("/charts/{id}")
    tab.click("Gray")
    expect tab.attribute(css(".chart-figure g:first-child"), "fill") == "#7f7f7fff"
  })
}

test "a chart's screen draws its own kind in its colors, and says who said what" with test_tabs {
  play(() => {
    team = finance()
    (kind, shapes, attribute, marks) = each(
      (ChartKind.bars, "g", "fill", "g > rect"),
      (ChartKind.lines, "polyline", "stroke", "polyline"),
      (ChartKind.dots, "g", "fill", "g > circle"),
      (ChartKind.pie, "circle", "stroke", "svg > circle"),
    )
    color_ids: ColorIds = [team.cost, team.revenue, add_color(team.dee, "Twin", blue)]
    id = team.dee.send(Server.charts.add(Details {
      name: "All",
      dashboard: "Board",
      kind,
      color_ids,
    }))

    for person in [team.ray, team.kim] { say(person, blue, orange, :distinct) }
    tab = team.ray.open_tab("/charts/{id}")
    expect tab.is_visible("On the dashboard Board") and tab.count(css(".chart-figure {marks}")) > 0
    expect inks(tab, ".chart-figure {shapes}", attribute) == [orange, blue, blue]
    expect tab.texts(css(".pair-list small"))
      == ["Both are #1F77B4.", "ray, kim can tell them apart.", "ray, kim can tell them apart."]
  })
}

test "charts are found by name or dashboard, and their legends follow the simulation"
    with test_tabs {
  set_time_limit(2m)  // Reading a style takes Chromium, which can be slow to start.
  play(() => {
    team = finance()
    color_ids: ColorIds = [
      add_color(team.dee, "Red", 0xFF0000),
      add_color(team.dee, "Gray", 0x111111),
    ]
    _ = team.dee.send(Server.charts.add(Details { name: "Alarms", dashboard: "Board", color_ids }))
    tab = team.ray.open_tab("/charts")
    expect tab.texts(css(".chart-card small")) == ["Board", "Finance", "Finance"]
    for word in ["alarm", "board"] {
      tab.type("Search", word)
      expect tab.texts(css(".chart-card h2")) == ["Alarms"]
    }

    for (lens, red) in [("As is", 0xFF0000), ("Protan", 0x6D5F00), ("Deutan", 0xA39000)] {
      tab.click(lens)
      expect inks(tab, ".chart-figure g", "fill") == [red, 0x111111]
      expect patches(tab, "figcaption > :first-child") == [red]
      expect patches(tab, "figcaption > :last-child") == [0x111111]
    }
  })
}

test "charts are listed by dashboard, and each card names its colors and leads to its chart"
    with test_tabs {
  play(() => {
    team = finance()
    details = Details { name: "Taxes", dashboard: "board", color_ids: [team.margin, team.revenue] }
    _ = team.dee.send(Server.charts.add(details))
    tab = team.ray.open_tab("/charts")
    expect tab.texts(css(".chart-card h2")) == ["Taxes", "Profit", "Spending"]
    expect tab.texts(css("figcaption > span"))
      == ["Margin", "Revenue", "Revenue", "Cost", "Cost", "Margin"]
    tab.click("Profit")
    expect tab.address() == "/charts/{team.profit}"
  })
}
