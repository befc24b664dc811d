import test_tabs { css, role }
import server/scenarios
import ./helpers { add_chart, add_color, blue, green, orange, say }
import ./main { play }
import ./screens { drawn_pair, patches }
import ./teams { finance }

test "the palette counts each pair once, and leaves out colors that never meet"
    with scenarios, test_tabs {
  play(() => {
    team = finance()
    (tax, _) = (add_color(team.dee, "Tax", 0x777777), add_color(team.dee, "Unused", 0x111111))
    _ = add_chart(team.dee, "Forecast", [tax, team.cost, team.revenue])
    say(team.ray, blue, orange, :distinct)
    say(team.ray, blue, green, :alike)
    say(team.ray, green, orange, :alike)
    for person in [team.dee, team.kim] { say(person, green, orange, :distinct) }

    tab = team.ray.open_tab("/")
    expect tab.texts(css(".stats dd")) == ["4", "1", "2", "1"]
    expect tab.texts(css(".color-card small"))
      == ["3 charts", "1 chart", "2 charts", "1 chart", "0 charts"]
    expect tab.texts(css(".color-card .standing"))
      == ["1 too alike", "1 to judge", "1 too alike", "1 to judge", "2 to judge"]

    tab.click(role(:tab, "Pairs"))
    expect tab.texts(css("tbody a"))
      == ["Cost and Margin", "Cost and Tax", "Revenue and Tax", "Cost and Revenue"]
    expect tab.texts(css("tbody tr:first-child td"))[1..] == ["Too alike", "2", "1", "Spending"]
    expect tab.is_visible("Profit, Forecast")

    say(team.ray, green, orange, :distinct)
    tab.reload()
    expect tab.texts(css(".stats dd")) == ["4", "2", "2", "0"]
  })
}

test "each total and column is under its own heading, and a row leads to its own pair"
    with scenarios, test_tabs {
  set_time_limit(2m)  // Reading a style takes Chromium, which can be slow to start.
  play(() => {
    team = finance()
    for other in [blue, green] { say(team.ray, orange, other, :alike) }
    tab = team.ray.open_tab("/?show=pairs")
    expect tab.texts(css(".stats dt")) == ["Pairs in use", "Cleared", "Need judgment", "Too alike"]
    expect tab.texts(css(".stats dd")) == ["2", "0", "0", "2"]
    expect tab.texts(css("thead th")) == ["Pair", "Standing", "Can tell", "Can't tell", "Charts"]
    expect patches(tab, "tbody tr:first-child .pair-patch") == [orange, blue]
    tab.click("Cost and Revenue")
    expect drawn_pair(tab) == [orange, blue]
  })
}
