import test_tabs { css, role }
import server/scenarios { becomes_true }
import ./helpers { add_chart, add_color, adopt, blue, designer, navy, orange, propose, say }
import ./main { play }
import ./screens { patches }
import ./teams { finance }

with scenarios

test "a designer enters colors, which are listed by name" with test_tabs {
  play(() => {
    tab = designer("dee").open_tab("/")
    expect tab.is_visible("No colors yet")
    for (name, shade) in [("Revenue", "1f77b4"), ("cost", "#f80")] {
      tab.click("Add a color")
      tab.type("Name", name)
      tab.type("Shade", shade)
      tab.click("Add to the palette")
    }

    expect tab.texts(css(".color-card h2")) == ["cost", "Revenue"]
    expect tab.texts(css(".color-card code")) == ["#FF8800", "#1F77B4"]
  })
}

test "a bad shade or a name that's taken is explained, and what was typed stays" with test_tabs {
  play(() => {
    dee = designer("dee")
    _ = dee.send(Server.palette.add(0x1F77B4, "Revenue", ""))
    tab = dee.open_tab("/")
    tab.click("Add a color")
    tab.type("Name", "REVENUE ")
    tab.type("Shade", "bluish")
    tab.click("Add to the palette")
    expect tab.is_visible("Enter a shade such as #1F77B4.")
    tab.type("Shade", "blue")
    tab.click("Add to the palette")
    expect tab.is_visible("There's already a color called Revenue.")
    expect tab.value("Name") == "REVENUE "
  })
}

test "a color's screen lists each neighbor once, and only the charts that it's in" with test_tabs {
  play(() => {
    team = finance()
    _ = add_chart(team.dee, "Forecast", [team.cost, team.revenue])
    say(team.ray, blue, orange, :distinct)
    tab = team.ray.open_tab("/colors/{team.revenue}")
    expect tab.texts(css(".pair-list a")) == ["Revenue and Cost"]
    expect tab.texts(css(".chart-card h2")) == ["Forecast", "Profit"]
    expect not tab.is_visible("Edit")
    tab.visit("/colors/{team.cost}")
    expect tab.texts(css(".pair-list a")) == ["Cost and Margin", "Cost and Revenue"]
    expect tab.texts(css(".pair-list .standing")) == ["Needs judgment", "Cleared"]
  })
}

test "renaming a color keeps its judgments" with test_tabs {
  play(() => {
    team = finance()
    say(team.ray, blue, orange, :alike)
    tab = team.dee.open_tab("/")
    tab.click("Revenue")
    tab.click("Edit")
    tab.type("Name", "cost")
    tab.click("Save")
    expect tab.is_visible("There's already a color called Cost.")
    tab.type("Name", "Income")
    tab.click("Save")
    expect tab.is_visible("Income and Cost") and tab.is_visible("Too alike")
  })
}

test "only a color that isn't in use can be removed" with test_tabs {
  play(() => {
    team = finance()
    expect not team.dee.open_tab("/colors/{team.cost}").is_visible("Remove")
    cost = Swatch { id: team.cost, name: "Cost", shade: orange }
    expect team.dee.send(Server.palette.remove(Seen.of(cost))) fails e
      and e.message.starts_with("Cost can't be removed")

    tab = team.dee.open_tab("/colors/{add_color(team.dee, "Spare", blue)}")
    tab.click("Remove")
    tab.click("Remove it")
    expect tab.texts(css(".color-card h2")) == ["Cost", "Margin", "Revenue"]
  })
}

test "an export has the shades that are in use, and not those that are proposed" with test_tabs {
  play(() => {
    team = finance()
    _ = propose(team.dee, team.revenue, navy)
    tab = team.ray.open_tab("/")
    tab.click("Export")
    expect tab.has_text(css("dialog"), "--chart-revenue: #1F77B4;")
    tab.click(role(:tab, "JSON"))
    expect tab.has_text(css("dialog"), `"Revenue": "#1F77B4"`)
  })
}

test "adding a color doesn't give its shade to another's variable" with test_tabs {
  play(() => {
    dee = designer("dee")
    _ = add_color(dee, "Margin %", blue)
    tab = dee.open_tab("/")
    tab.click("Export")
    before = tab.texts(css("dialog pre"))[0].words().list()
    line = "{before[2]} #1F77B4;"
    expect tab.has_text(css("dialog"), line)
    _ = add_color(dee, "Margin", orange)
    expect becomes_true(5s, () => tab.has_text(css("dialog"), "#FF7F0E"))
    expect tab.has_text(css("dialog"), line)
  })
}

test "a color has its own shade on its tile, on its screen and in a chart's form" with test_tabs {
  set_time_limit(2m)  // Reading a style takes Chromium, which can be slow to start.
  play(() => {
    team = finance()
    tax = team.dee.send(Server.palette.add(navy, "Tax", "Owed, and not yet paid"))
    _ = add_chart(team.dee, "Taxes", [tax, team.cost, team.margin])
    say(team.ray, navy, orange, :alike)
    tab = team.dee.open_tab("/")
    expect patches(tab, ".color-card:first-child") == [orange]
    expect patches(tab, ".color-card:last-child") == [navy]
    tab.click("Tax")
    expect patches(tab, ".color-header") == [navy]
    expect tab.texts(css(".color-header p")) == ["#0B3C6F Owed, and not yet paid"]
    expect tab.texts(css(".row > .tally .standing")) == ["1 too alike", "1 to judge"]
    tab.visit("/charts")
    tab.click("Add a chart")
    tab.type("Colors that appear together", "tax")
    expect patches(tab, "[role=option] .named-patch") == [navy]
  })
}

test "a designer changes what a color stands for, which the history records" with test_tabs {
  play(() => {
    team = finance()
    tab = team.dee.open_tab("/colors/{team.revenue}")
    tab.click("Edit")
    tab.type("What it stands for (optional)", "Net of refunds")
    tab.click("Save")
    expect tab.texts(css(".color-header p")) == ["#1F77B4 Net of refunds"]
    expect team.ray.send(Server.history.list(none)).entries[0].deed
      == "changed what Revenue stands for"
  })
}

test "a color isn't removed from a screen that shows its old shade" {
  play(() => {
    team = finance()
    spare = Swatch { id: add_color(team.dee, "Spare", blue), name: "Spare", shade: blue }
    adopt(team.kim, propose(team.dee, spare.id, navy))
    expect team.dee.send(Server.palette.remove(Seen.of(spare))) fails e
      and e.code == "changed_elsewhere"
  })
}
