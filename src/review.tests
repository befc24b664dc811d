import test_tabs { BrowserTab, css }
import server/scenarios { wait }
import ./helpers {
  add_chart, add_color, blue, finance, green, navy, orange, propose, record_of, say,
}
import ./main { play }
import ./proposing

with scenarios

fn drawn(tab: BrowserTab) -> List<Shade?> {
  [css(".pair-swatches rect:first-child"), css(".pair-swatches rect:last-child")].map(
    swatch => shades.parse(tab.attribute(swatch, "fill") else "")
  )
}

test "the queue has each pair of shades once, with proposals first, and none that they've judged" {
  play(() => {
    team = finance()
    _ = add_chart(team.dee, "Twins", [team.revenue, add_color(team.dee, "Twin", blue), team.cost])
    _ = propose(team.dee, team.cost, navy)
    team.dee.send(Server.proposing.withdraw(propose(team.dee, team.cost, 0x777777)))
    say(team.dee, navy, blue, :distinct)
    say(team.dee, blue, orange, :alike)
    expect team.ray.send(Server.review.queue()).map(it => (it.first, it.second))
      == [(navy, green), (navy, blue), (green, orange), (blue, orange)]
    expect team.dee.send(Server.review.queue()).map(it => (it.first, it.second))
      == [(navy, green), (green, orange)]
  })
}

test "a reviewer skips, answers by key and by button, and undoes a slip" with test_tabs {
  play(() => {
    ray = finance().ray
    tab = ray.open_tab("/review")
    wait(1s)
    expect tab.is_visible("2 pairs left") and tab.texts(css("nav .badge")) == ["2"]
    tab.press("s")
    wait(1s)
    expect drawn(tab) == [green, orange]
    tab.press("y")
    tab.click("Undo")
    expect record_of(ray, green, orange).standing == :unjudged
    wait(1s)
    tab.press("n")
    tab.click("Look at them again")
    wait(1s)
    tab.click("I can tell them apart")
    expect tab.is_visible("You're all caught up") and tab.count(css("nav .badge")) == 0
    expect record_of(ray, green, orange).standing == :too_alike
    expect record_of(ray, blue, orange).standing == :cleared
  })
}

test "an answer goes to the pair that was seen, despite a new proposal or a double click"
    with test_tabs {
  play(() => {
    team = finance()
    tab = team.ray.open_tab("/review")
    wait(1s)
    _ = propose(team.dee, team.revenue, navy)
    wait(20s)
    expect tab.is_visible("3 pairs left") and drawn(tab) == [blue, orange]
    tab.click("I can tell them apart")
    tab.click("I can tell them apart")
    wait(1s)
    expect tab.is_visible("2 pairs left") and drawn(tab) == [navy, orange]
  })
}

test "a reviewer looks back over their own judgments, and adds a note to one" with test_tabs {
  play(() => {
    team = finance()
    say(team.ray, blue, orange, :distinct)
    say(team.dee, blue, green, :distinct)
    wait(1m)
    say(team.ray, orange, green, :alike)
    tab = team.ray.open_tab("/review/mine")
    expect tab.texts(css("tbody a")) == ["#2CA02C and #FF7F0E", "#1F77B4 and #FF7F0E"]
    expect tab.texts(css("tbody td:nth-child(2)"))
      == ["I can't tell them apart", "I can tell them apart"]
    tab.click("#2CA02C and #FF7F0E")
    expect tab.texts(css(".uses li")) == ["Cost and Margin, in Spending"]
    tab.type("Note (optional)", "Both look olive")
    tab.click("Save note")
    ballot = record_of(team.ray, green, orange).ballot
    expect ballot.verdict == :alike and ballot.note == "Both look olive"
  })
}

test "Undo brings back its own pair, even if more urgent ones have come since" with test_tabs {
  play(() => {
    team = finance()
    tab = team.ray.open_tab("/")
    tab.click(css("nav a[href='/review']"))
    wait(1s)
    _ = propose(team.dee, team.revenue, navy)
    tab.press("y")
    wait(1s)
    tab.click("Undo")
    wait(1s)
    expect drawn(tab) == [blue, orange]
    tab.press("n")
    expect record_of(team.ray, blue, orange).standing == :too_alike
  })
}
