// What the screens show of a proposal.
import test_tabs { BrowserTab, css }
import server/scenarios { becomes_true, wait }
import ./helpers {
  add_chart, add_color, adopt, blue, clear, gray, green, navy, orange, page_of, propose,
  propose_all, rust, say, shade_of, teal,
}
import ./main { play }
import ./screens { drawn_pair, inks, painted, patches }
import ./teams { finance, its_pairs, office, red_and_green }
import ./proposing

with scenarios

test "a proposal's screen sorts its pairs, and draws the charts at stake in the new shade"
    with test_tabs {
  play(() => {
    team = finance()
    _ = add_chart(team.dee, "Taxes", [team.cost, team.margin, add_color(team.dee, "Tax", 0x777777)])
    _ = add_chart(team.dee, "Growth", [team.revenue, team.margin])
    _ = propose(team.dee, team.cost, navy)
    say(team.ray, navy, blue, :alike)
    say(team.ray, navy, green, :distinct)
    tab = team.ray.open_tab("/proposals")
    expect tab.texts(css(".proposal-list .badge")) == ["1 too alike", "1 to judge"]
    tab.click("#0B3C6F for Cost")
    expect tab.texts(css(".before-after p")) == ["From #FF7F0E", "To #0B3C6F"]
    expect tab.texts(css(".pair-group"))
      == ["Too alike (1)", "Needs fresh judgment (1)", "Already cleared (1)"]
    expect tab.texts(css(".pair-list a")) == ["Cost and Revenue", "Cost and Tax", "Cost and Margin"]
    expect tab.is_visible("1 of 3 pairs cleared. It can't be adopted while a pair is too alike.")
    expect tab.texts(css(".chart-card h2")) == ["Profit", "Spending", "Taxes"]
    expect tab.texts(css(".chart-card .badge")) == ["1 too alike", "All cleared", "1 to judge"]
    expect tab.attribute(css(".chart-card:first-child g:last-child"), "fill") == "#0b3c6fff"
    expect not tab.is_visible(each("Adopt this shade", "Decline", "Withdraw"))
  })
}

test "a keeper adopts a shade once it's cleared, and the record stays as it was then"
    with test_tabs {
  play(() => {
    team = finance()
    tab = team.kim.open_tab("/proposals/{propose(team.dee, team.revenue, navy)}")
    expect tab.is_disabled("Adopt this shade")
    say(team.ray, navy, orange, :distinct)
    expect becomes_true(20s, () => tab.is_enabled("Adopt this shade"))
    tab.set_network(each(:ok, :lost_reply(1)))
    tab.click("Adopt this shade")
    wait(45s)
    expect tab.has_text(css(".outlook"), "Adopted by kim")

    say(team.dee, navy, orange, :alike)
    tab.reload()
    expect tab.texts(css(".before-after p")) == ["From #1F77B4", "To #0B3C6F"]
    expect tab.texts(css(".clearances a")) == ["Cost, #FF7F0E"] and tab.is_visible("Cleared by ray")
    tab.visit("/colors/{team.revenue}")
    expect tab.texts(css(".color-header code")) == ["#0B3C6F"]
    expect tab.texts(css(".pair-list .badge")) == ["Too alike"]
    expect tab.texts(css(".proposal-list .badge")) == ["Adopted"]
  })
}

test "a proposal that was ready needs a fresh judgment after its neighbor changes" with test_tabs {
  play(() => {
    team = finance()
    for other in [blue, green] { say(team.ray, 0xAA0000, other, :distinct) }
    say(team.ray, navy, orange, :distinct)
    (redder, _) = (propose(team.dee, team.cost, 0xAA0000), propose(team.dee, team.margin, 0x00AA00))
    tab = team.kim.open_tab("/proposals/{propose(team.dee, team.revenue, navy)}")
    expect tab.is_enabled("Adopt this shade")
    expect tab.texts(css(".proposal-list a")) == ["#AA0000 for Cost"]
    adopt(team.kim, redder)
    expect becomes_true(
      20s,
      () => tab.is_visible("0 of 1 pair cleared. It's waiting for reviewers."),
    )
    expect tab.count(css(".proposal-list a")) == 0
  })
}

test "the keeper is told when a pair rests on the proposer's word alone" with test_tabs {
  play(() => {
    team = finance()
    for other in [blue, green] { say(team.dee, navy, other, :distinct) }
    say(team.ray, navy, green, :distinct)
    tab = team.kim.open_tab("/proposals/{propose(team.dee, team.cost, navy)}")
    expect tab.is_visible("2 of 2 pairs cleared. It needs a second person for Revenue.")
  })
}

test "a proposal and a tried shade say which pairs need a second person, and no chart says it's cleared"
    with test_tabs {
  play(() => {
    team = red_and_green()
    _ = add_chart(team.dee, "Spending", [team.cost, add_color(team.dee, "Other", gray)])
    for other in [green, gray] { say(team.dee, blue, other, :distinct) }
    say(team.ray, blue, gray, :distinct)
    tab = team.dee.open_tab("/colors/{team.cost}/propose")
    tab.type("New shade", "#1F77B4")
    if each(false, true) { tab.click("Propose it") }
    expect tab.texts(css(".pair-group")) == ["Needs a second person (1)", "Already cleared (1)"]
    expect tab.texts(css(".pair-list a")) == ["Cost and Revenue", "Cost and Other"]
    expect tab.texts(css(".pair-list .standing")) == ["Needs a second person", "Cleared"]
    expect tab.texts(css(".chart-card .badge")) == ["1 for a second person", "All cleared"]
  })
}

test "one proposal is withdrawn, and another is declined with a reason" with test_tabs {
  play(() => {
    team = finance()
    dee = team.dee.open_tab("/proposals/{propose(team.dee, team.cost, navy)}")
    dee.click("Withdraw")
    dee.click("Withdraw it")
    kim = team.kim.open_tab("/proposals/{propose(team.dee, team.revenue, navy)}")
    expect not kim.is_visible("Withdraw")
    kim.click("Decline")
    kim.type("Why (optional)", "Off brand")
    kim.click("Decline it")
    expect kim.is_visible("Off brand")
    kim.visit("/proposals")
    expect kim.is_visible("No open proposals")
    expect kim.texts(css(".proposal-list .badge")) == ["Declined", "Withdrawn"]
    _ = propose(team.dee, team.margin, navy)
    kim.reload()
    expect kim.texts(css(".proposal-list .badge")) == ["1 to judge", "Declined", "Withdrawn"]
  })
}

test "a reviewer follows a proposal to its pair, and their answer decides if it's ready"
    with test_tabs {
  set_time_limit(2m)  // Reading a style takes Chromium, which can be slow to start.
  play(() => {
    team = finance()
    tab = team.ray.open_tab("/proposals/{propose(team.dee, team.revenue, navy)}")
    expect painted(tab, ".before-after div:first-child .patch") == blue
    expect painted(tab, ".before-after div:last-child .patch") == navy
    expect painted(tab, ".pair-list .patch:first-child") == navy
    expect painted(tab, ".pair-list .patch:last-child") == orange
    tab.click("Revenue and Cost")
    (answer, status) = each(("can", "Ready to adopt"), ("can't", "1 too alike"))
    tab.click("I {answer} tell them apart")
    tab.visit("/proposals")
    expect tab.texts(css(".proposal-list .badge")) == [status]
  })
}

test "a proposal says who made it and when, and whether it can be adopted" with test_tabs {
  play(() => {
    team = finance()
    id = propose(team.dee, team.cost, navy)
    for other in [blue, green] { say(team.ray, navy, other, :distinct) }
    wait(10m)
    tab = team.kim.open_tab("/proposals")
    expect tab.texts(css(".proposal-list small")) == ["dee · 10 minutes ago"]
    tab.visit("/proposals/{id}")
    expect tab.is_visible("Proposed by dee · 10 minutes ago")
      and tab.is_visible("Charts at stake (2)")
    expect tab.texts(css("main header .badge")) == ["Ready to adopt"]
    expect tab.texts(css(".outlook")) == ["2 of 2 pairs cleared. A keeper can adopt it."]

    say(team.dee, navy, blue, :alike)
    tab.reload()
    expect tab.texts(css("main header .badge")) == ["1 too alike"]
      and tab.is_disabled("Adopt this shade")

    tab.visit("/proposals/{propose(team.dee, add_color(team.dee, "Spare", blue), navy)}")
    expect tab.texts(css(".outlook")) == ["A keeper can adopt it."]
      and tab.is_enabled("Adopt this shade")
  })
}

test "an adopted proposal shows when, and the very pairs and people that cleared it"
    with test_tabs {
  set_time_limit(2m)  // Reading a style takes Chromium, which can be slow to start.
  play(() => {
    team = finance()
    id = propose(team.dee, team.revenue, navy)
    for person in [team.ray, team.dee] { say(person, navy, orange, :distinct) }
    wait(1h, jumps: 10)
    adopt(team.kim, id)
    tab = team.ray.open_tab("/proposals")
    expect patches(tab, ".proposal-list .pair-patch") == [blue, navy]
    tab.click("#0B3C6F for Revenue")
    expect tab.texts(css(".outlook")) == ["Adopted by kim · now"]
    expect tab.is_visible("Cleared by ray, dee")
    expect patches(tab, ".clearances .pair-patch") == [navy, orange]
    tab.click("Cost, #FF7F0E")
    expect drawn_pair(tab) == [navy, orange]
  })
}

// ## Several colors

// Each color's name and shades, in the list that's in this element.
fn changes_in(tab: BrowserTab, parent: Str) -> List<Text> {
  tab.texts(css("{parent} > .recolorings div > *"))
}

const rust_and_teal: List<Text> = ["Cost", "#D62728 to #D55E00", "Revenue", "#2CA02C to #009E73"]

test "a proposal's page shows each change, pair and chart, and a keeper adopts them with one press"
    with test_tabs {
  play(() => {
    team = office()
    clear(team.dee, [(rust, teal)])
    tab = team.kim.open_tab("/proposals/{propose_all(team.dee, team.rust_and_teal())}")
    expect tab.texts(css("h1")) == ["New shades for Cost and Revenue"]
    expect changes_in(tab, "main") == rust_and_teal
    expect tab.texts(css(".pair-list a"))
      == ["Cost and Other", "Cost and Tax", "Revenue and Tax", "Cost and Revenue"]
    expect tab.texts(css(".outlook")) == [
      "1 of 4 pairs cleared. It's waiting for reviewers. It needs a second person for Cost and Revenue.",
    ]
    expect tab.texts(css(".chart-card .badge"))
      == ["2 to judge", "1 for a second person", "1 to judge"]
    expect inks(tab, ".chart-card:first-child g", "fill") == [rust, teal, blue]
    expect tab.is_disabled("Adopt these shades")

    clear(team.ray, its_pairs)
    expect becomes_true(20s, () => tab.is_enabled("Adopt these shades"))
    tab.click("Adopt these shades")
    expect changes_in(tab, "main") == rust_and_teal
    expect tab.texts(css(".clearances div > *")) == [
      "Cost, #D55E00 and Revenue, #009E73", "Cleared by ray, dee",
      "Cost, #D55E00 and Tax, #1F77B4", "Cleared by ray",
      "Cost, #D55E00 and Other, #7F7F7F", "Cleared by ray",
      "Revenue, #009E73 and Tax, #1F77B4", "Cleared by ray",
    ]
  })
}

test "a proposal's row on each of its colors' pages, and its entries in the history, show every change"
    with test_tabs {
  set_time_limit(2m)  // Reading a style takes Chromium, which can be slow to start.
  play(() => {
    team = office()
    clear(team.ray, its_pairs)
    adopt(team.kim, propose_all(team.dee, team.rust_and_teal()))
    tab = team.ray.open_tab("/colors/{team.tax}")
    expect tab.count(css(".proposal-list")) == 0
    for id in [team.cost, team.revenue] {
      tab.visit("/colors/{id}")
      expect tab.texts(css(".proposal-list a")) == ["New shades for Cost and Revenue"]
      expect changes_in(tab, ".proposal-list > li") == rust_and_teal
    }

    tab.visit("/history")
    expect tab.texts(css(".history p"))[..2]
      == ["kim adopted new shades for 2 colors", "dee proposed new shades for 2 colors"]
    for entry in [".history > li:nth-child(1) > div", ".history > li:nth-child(2) > div"] {
      expect changes_in(tab, entry) == rust_and_teal
      expect patches(tab, "{entry} li:last-child .pair-patch") == [green, teal]
    }
  })
}

test "a proposal's page says which colors have their shades already, and stops a press that came too soon"
    with test_tabs {
  play(() => {
    team = office()
    clear(team.ray, its_pairs + [(rust, green)])
    tab = team.kim.open_tab("/proposals/{propose_all(team.dee, team.rust_and_teal())}")
    adopt(team.kim, propose(team.dee, team.cost, rust))
    expect becomes_true(20s, () => tab.is_visible("Cost already has its proposed shade."))
    expect changes_in(tab, "main") == ["Cost", "Already #D55E00", "Revenue", "#2CA02C to #009E73"]
    for shade in [green, teal] {
      tab.click("Adopt these shades")
      expect shade_of(team.ray, team.revenue) == shade
    }
  })
}

test "a proposal lists each other open one for its colors or their neighbors once" {
  play(() => {
    team = office()
    own = propose_all(team.dee, [(team.revenue, 0), (team.spare, 0)])
    for_neighbors = propose_all(team.dee, [(team.cost, 1), (team.tax, 2), (team.revenue, 3)])
    for_own_color = propose(team.dee, team.spare, 1)
    _ = propose(team.dee, team.other, 1)
    team.dee.send(Server.proposing.withdraw(propose(team.dee, team.cost, 2)))
    expect page_of(team.kim, own).nearby.map(it => it.plan.id) == [for_own_color, for_neighbors]
  })
}
