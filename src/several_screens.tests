// What the screens show of a proposal for several colors.
import test_tabs { BrowserTab, css }
import server/scenarios { becomes_true }
import ./helpers { adopt, blue, clear, green, propose, propose_all, rust, shade_of, teal }
import ./main { play }
import ./screens { inks, patches }
import ./teams { its_pairs, office }

with scenarios

// Each color's name and shades, in the list that's in this element.
fn changes_in(tab: BrowserTab, parent: Str) -> List<Text> {
  tab.texts(css("{parent} > .recolorings div > *"))
}

const rust_and_teal: List<Text> = ["Cost", "#D62728 to #D55E00", "Revenue", "#2CA02C to #009E73"]

test "its page shows each change, pair and chart, and a keeper adopts it with one press"
    with test_tabs {
  play(() => {
    team = office()
    clear(team.dee, [(rust, teal)])
    tab = team.kim.open_tab("/proposals/{propose_all(team.dee, team.rust_and_teal())}")
    expect tab.texts(css("h1")) == ["New shades for Cost and Revenue"]
    expect changes_in(tab, "main") == rust_and_teal
    expect tab.texts(css(".pair-list a"))
      == ["Cost and Other", "Cost and Tax", "Revenue and Tax", "Cost and Revenue"]
    expect tab.texts(css(".outlook")) == [
      "1 of 4 pairs cleared. It's waiting for reviewers. It needs a second person for Cost and Revenue.",
    ]
    expect tab.texts(css(".chart-card .badge"))
      == ["2 to judge", "1 for a second person", "1 to judge"]
    expect inks(tab, ".chart-card:first-child g", "fill") == [rust, teal, blue]
    expect tab.is_disabled("Adopt these shades")

    clear(team.ray, its_pairs)
    expect becomes_true(20s, () => tab.is_enabled("Adopt these shades"))
    tab.click("Adopt these shades")
    expect changes_in(tab, "main") == rust_and_teal
    expect tab.texts(css(".clearances div > *")) == [
      "Cost, #D55E00 and Revenue, #009E73", "Cleared by ray, dee",
      "Cost, #D55E00 and Tax, #1F77B4", "Cleared by ray",
      "Cost, #D55E00 and Other, #7F7F7F", "Cleared by ray",
      "Revenue, #009E73 and Tax, #1F77B4", "Cleared by ray",
    ]
  })
}

test "its row on each of its colors' pages, and its entries in the history, show every change"
    with test_tabs {
  set_time_limit(2m)  // Reading a style takes Chromium, which can be slow to start.
  play(() => {
    team = office()
    clear(team.ray, its_pairs)
    adopt(team.kim, propose_all(team.dee, team.rust_and_teal()))
    tab = team.ray.open_tab("/colors/{team.tax}")
    expect tab.count(css(".proposal-list")) == 0
    for id in [team.cost, team.revenue] {
      tab.visit("/colors/{id}")
      expect tab.texts(css(".proposal-list a")) == ["New shades for Cost and Revenue"]
      expect changes_in(tab, ".proposal-list > li") == rust_and_teal
    }

    tab.visit("/history")
    expect tab.texts(css(".history p"))[..2]
      == ["kim adopted new shades for 2 colors", "dee proposed new shades for 2 colors"]
    for entry in [".history > li:nth-child(1) > div", ".history > li:nth-child(2) > div"] {
      expect changes_in(tab, entry) == rust_and_teal
      expect patches(tab, "{entry} li:last-child .pair-patch") == [green, teal]
    }
  })
}

test "its page says which colors have their shades already, and stops a press that came too soon"
    with test_tabs {
  play(() => {
    team = office()
    clear(team.ray, its_pairs + [(rust, green)])
    tab = team.kim.open_tab("/proposals/{propose_all(team.dee, team.rust_and_teal())}")
    adopt(team.kim, propose(team.dee, team.cost, rust))
    expect becomes_true(20s, () => tab.is_visible("Cost already has its proposed shade."))
    expect changes_in(tab, "main") == ["Cost", "Already #D55E00", "Revenue", "#2CA02C to #009E73"]
    for shade in [green, teal] {
      tab.click("Adopt these shades")
      expect shade_of(team.ray, team.revenue) == shade
    }
  })
}
