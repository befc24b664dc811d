import test_tabs { css }
import server/scenarios
import ./helpers { designer }
import ./main { play }

with scenarios

test "a designer enters colors, which are listed by name" with test_tabs {
  play(() => {
    tab = designer("dee").open_tab("/")
    expect tab.is_visible("No colors yet")
    for (name, shade) in [("Revenue", "1f77b4"), ("cost", "#f80")] {
      tab.click("Add a color")
      tab.type("Name", name)
      tab.type("Shade", shade)
      tab.click("Add to the palette")
    }

    expect tab.texts(css(".color-card h2")) == ["cost", "Revenue"]
    expect tab.texts(css(".color-card code")) == ["#FF8800", "#1F77B4"]
  })
}

test "a bad shade or a name that's taken is explained, and what was typed stays" with test_tabs {
  play(() => {
    dee = designer("dee")
    _ = dee.send(Server.palette.add(0x1F77B4, "Revenue", ""))
    tab = dee.open_tab("/")
    tab.click("Add a color")
    tab.type("Name", "REVENUE ")
    tab.type("Shade", "bluish")
    tab.click("Add to the palette")
    expect tab.is_visible("Enter a shade such as #1F77B4.")
    tab.type("Shade", "blue")
    tab.click("Add to the palette")
    expect tab.is_visible("There's already a color called Revenue.")
    expect tab.value("Name") == "REVENUE "
  })
}
