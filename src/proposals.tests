import test_tabs { css }
import server/scenarios { becomes_true, wait }
import ./helpers {
  add_chart, add_color, adopt, blue, choose_vision, green, navy, orange, propose, reviewer, say,
  shade_of, take_back,
}
import ./main { play }
import ./screens { drawn_pair, painted, patches }
import ./teams { finance }

with scenarios

test "a proposal's screen sorts its pairs, and draws the charts at stake in the new shade"
    with test_tabs {
  play(() => {
    team = finance()
    _ = add_chart(team.dee, "Taxes", [team.cost, team.margin, add_color(team.dee, "Tax", 0x777777)])
    _ = add_chart(team.dee, "Growth", [team.revenue, team.margin])
    _ = propose(team.dee, team.cost, navy)
    say(team.ray, navy, blue, :alike)
    say(team.ray, navy, green, :distinct)
    tab = team.ray.open_tab("/proposals")
    expect tab.texts(css(".proposal-list .badge")) == ["1 too alike", "1 to judge"]
    tab.click("#0B3C6F for Cost")
    expect tab.texts(css(".before-after p")) == ["From #FF7F0E", "To #0B3C6F"]
    expect tab.texts(css(".pair-group"))
      == ["Too alike (1)", "Needs fresh judgment (1)", "Already cleared (1)"]
    expect tab.texts(css(".pair-list a")) == ["Cost and Revenue", "Cost and Tax", "Cost and Margin"]
    expect tab.is_visible("1 of 3 pairs cleared. It can't be adopted while a pair is too alike.")
    expect tab.texts(css(".chart-card h2")) == ["Profit", "Spending", "Taxes"]
    expect tab.texts(css(".chart-card .badge")) == ["1 too alike", "All cleared", "1 to judge"]
    expect tab.attribute(css(".chart-card:first-child g:last-child"), "fill") == "#0b3c6fff"
    expect not tab.is_visible(each("Adopt this shade", "Decline", "Withdraw"))
  })
}

test "a keeper adopts a shade once it's cleared, and the record stays as it was then"
    with test_tabs {
  play(() => {
    team = finance()
    tab = team.kim.open_tab("/proposals/{propose(team.dee, team.revenue, navy)}")
    expect tab.is_disabled("Adopt this shade")
    say(team.ray, navy, orange, :distinct)
    expect becomes_true(20s, () => tab.is_enabled("Adopt this shade"))
    tab.set_network(each(:ok, :lost_reply(1)))
    tab.click("Adopt this shade")
    wait(45s)
    expect tab.has_text(css(".outlook"), "Adopted by kim")

    say(team.dee, navy, orange, :alike)
    tab.reload()
    expect tab.texts(css(".before-after p")) == ["From #1F77B4", "To #0B3C6F"]
    expect tab.texts(css(".clearances a")) == ["Cost, #FF7F0E"] and tab.is_visible("Cleared by ray")
    tab.visit("/colors/{team.revenue}")
    expect tab.texts(css(".color-header code")) == ["#0B3C6F"]
    expect tab.texts(css(".pair-list .badge")) == ["Too alike"]
    expect tab.texts(css(".proposal-list .badge")) == ["Adopted"]
  })
}

test "an objection that overtakes the keeper's click stops the adoption" with test_tabs {
  play(() => {
    team = finance()
    say(team.kim, navy, orange, :distinct)
    tab = team.kim.open_tab("/proposals/{propose(team.dee, team.revenue, navy)}")
    tab.set_network(:late_request(2s))
    tab.click("Adopt this shade")
    say(team.ray, navy, orange, :alike)
    expect becomes_true(
      10s,
      () => tab.is_visible("As things stand now, #0B3C6F isn't cleared against Cost."),
    )
    expect shade_of(team.ray, team.revenue) == blue
  })
}

test "a proposal that was ready needs a fresh judgment after its neighbor changes" with test_tabs {
  play(() => {
    team = finance()
    for other in [blue, green] { say(team.ray, 0xAA0000, other, :distinct) }
    say(team.ray, navy, orange, :distinct)
    (redder, _) = (propose(team.dee, team.cost, 0xAA0000), propose(team.dee, team.margin, 0x00AA00))
    tab = team.kim.open_tab("/proposals/{propose(team.dee, team.revenue, navy)}")
    expect tab.is_enabled("Adopt this shade")
    expect tab.texts(css(".proposal-list a")) == ["#AA0000 for Cost"]
    adopt(team.kim, redder)
    expect becomes_true(
      20s,
      () => tab.is_visible("0 of 1 pair cleared. It's waiting for reviewers."),
    )
    expect tab.count(css(".proposal-list a")) == 0
  })
}

test "the keeper is told when a pair rests on the proposer's word alone" with test_tabs {
  play(() => {
    team = finance()
    for other in [blue, green] { say(team.dee, navy, other, :distinct) }
    say(team.ray, navy, green, :distinct)
    tab = team.kim.open_tab("/proposals/{propose(team.dee, team.cost, navy)}")
    expect tab.is_visible("2 of 2 pairs cleared. It needs a second person for Revenue.")
  })
}

test "so an adoption is stopped if the only other person takes back their word during the click"
    with test_tabs {
  play(() => {
    team = finance()
    for person in [team.dee, team.ray] { say(person, navy, orange, :distinct) }
    tab = team.kim.open_tab("/proposals/{propose(team.dee, team.revenue, navy)}")
    tab.set_network(:late_request(1s))
    tab.click("Adopt this shade")
    take_back(team.ray, navy, orange)
    wait(5s)
    expect shade_of(team.ray, team.revenue) == blue
    expect tab.is_visible("1 of 1 pair cleared. It needs a second person for Cost.")
    expect tab.is_disabled("Adopt this shade")
  })
}

// What can happen to a proposal's evidence, and leave it cleared.
type Shift = ray_leaves | sam_leaves | kim_agrees | new_neighbor | neighbors_shade

test "whatever overtakes a keeper's click, they've been shown every warning about what they adopt"
    with test_tabs {
  set_time_limit(2m)
  shifts = Set.of([each(0..5), each(0..5)].map(it => Shift.all[it]))
  play(() => {
    (team, sam) = (finance(), reviewer("sam"))
    choose_vision(team.ray, :deutan, is_shared: true)
    for person in [team.dee, team.ray, sam] { say(person, navy, orange, :distinct) }
    for (a, b) in [(navy, green), (navy, 0), (0, blue), (0, green)] { say(sam, a, b, :distinct) }

    id = propose(team.dee, team.revenue, navy)
    tab = team.kim.open_tab("/proposals/{id}")
    expect tab.count(css(".alert.warning")) == 0
    tab.set_network(:late_request(1s))
    tab.click("Adopt this shade")
    for shift in shifts {
      match shift {
        :ray_leaves => take_back(team.ray, navy, orange)
        :sam_leaves => take_back(sam, navy, orange)
        :kim_agrees => say(team.kim, navy, orange, :distinct)
        :new_neighbor => _ = add_chart(team.dee, "Growth", [team.revenue, team.margin])
        :neighbors_shade => adopt(team.kim, propose(team.dee, team.cost, 0))
      }
    }

    due = team.kim.send(Server.proposals.one(id)).cautions
    expect shade_of(team.ray, team.revenue) == blue
    wait(5s)
    is_adopted = shade_of(team.ray, team.revenue) == navy
    expect due.is_empty() or not is_adopted

    // More evidence is no reason to stop them.
    expect is_adopted or shifts != Set.of([Shift.kim_agrees])
  })
}

test "one proposal is withdrawn, and another is declined with a reason" with test_tabs {
  play(() => {
    team = finance()
    dee = team.dee.open_tab("/proposals/{propose(team.dee, team.cost, navy)}")
    dee.click("Withdraw")
    dee.click("Withdraw it")
    kim = team.kim.open_tab("/proposals/{propose(team.dee, team.revenue, navy)}")
    expect not kim.is_visible("Withdraw")
    kim.click("Decline")
    kim.type("Why (optional)", "Off brand")
    kim.click("Decline it")
    expect kim.is_visible("Off brand")
    kim.visit("/proposals")
    expect kim.is_visible("No open proposals")
    expect kim.texts(css(".proposal-list .badge")) == ["Declined", "Withdrawn"]
    _ = propose(team.dee, team.margin, navy)
    kim.reload()
    expect kim.texts(css(".proposal-list .badge")) == ["1 to judge", "Declined", "Withdrawn"]
  })
}

test "a reviewer follows a proposal to its pair, and their answer decides if it's ready"
    with test_tabs {
  set_time_limit(2m)  // Reading a style takes Chromium, which can be slow to start.
  play(() => {
    team = finance()
    tab = team.ray.open_tab("/proposals/{propose(team.dee, team.revenue, navy)}")
    expect painted(tab, ".before-after div:first-child .patch") == blue
    expect painted(tab, ".before-after div:last-child .patch") == navy
    expect painted(tab, ".pair-list .patch:first-child") == navy
    expect painted(tab, ".pair-list .patch:last-child") == orange
    tab.click("Revenue and Cost")
    (answer, status) = each(("can", "Ready to adopt"), ("can't", "1 too alike"))
    tab.click("I {answer} tell them apart")
    tab.visit("/proposals")
    expect tab.texts(css(".proposal-list .badge")) == [status]
  })
}

test "a proposal says who made it and when, and whether it can be adopted" with test_tabs {
  play(() => {
    team = finance()
    id = propose(team.dee, team.cost, navy)
    for other in [blue, green] { say(team.ray, navy, other, :distinct) }
    wait(10m)
    tab = team.kim.open_tab("/proposals")
    expect tab.texts(css(".proposal-list small")) == ["dee · 10 minutes ago"]
    tab.visit("/proposals/{id}")
    expect tab.is_visible("Proposed by dee · 10 minutes ago")
      and tab.is_visible("Charts at stake (2)")
    expect tab.texts(css("main header .badge")) == ["Ready to adopt"]
    expect tab.texts(css(".outlook")) == ["2 of 2 pairs cleared. A keeper can adopt it."]

    say(team.dee, navy, blue, :alike)
    tab.reload()
    expect tab.texts(css("main header .badge")) == ["1 too alike"]
      and tab.is_disabled("Adopt this shade")

    tab.visit("/proposals/{propose(team.dee, add_color(team.dee, "Spare", blue), navy)}")
    expect tab.texts(css(".outlook")) == ["A keeper can adopt it."]
      and tab.is_enabled("Adopt this shade")
  })
}

test "an adopted proposal shows when, and the very pairs and people that cleared it"
    with test_tabs {
  set_time_limit(2m)  // Reading a style takes Chromium, which can be slow to start.
  play(() => {
    team = finance()
    id = propose(team.dee, team.revenue, navy)
    for person in [team.ray, team.dee] { say(person, navy, orange, :distinct) }
    wait(1h, jumps: 10)
    adopt(team.kim, id)
    tab = team.ray.open_tab("/proposals")
    expect patches(tab, ".proposal-list .pair-patch") == [blue, navy]
    tab.click("#0B3C6F for Revenue")
    expect tab.texts(css(".outlook")) == ["Adopted by kim · now"]
    expect tab.is_visible("Cleared by ray, dee")
    expect patches(tab, ".clearances .pair-patch") == [navy, orange]
    tab.click("Cost, #FF7F0E")
    expect drawn_pair(tab) == [navy, orange]
  })
}
