// A proposal's pairs each need the word of someone other than its proposer.
import test_tabs { css }
import server/scenarios
import ./helpers {
  add_chart, add_color, adopt, blue, brown, gray, green, propose, record_of, red, say, shade_of,
  take_back,
}
import ./main { play }
import ./teams { red_and_green }

with scenarios

test "a keeper can't propose, clear and adopt a shade alone" with test_tabs {
  play(() => {
    team = red_and_green()
    id = propose(team.kim, team.cost, blue)
    say(team.kim, blue, green, :distinct)
    expect record_of(team.kim, blue, green).standing == :cleared
    expect adopt(team.kim, id) fails e
      and e.message == "As things stand now, #1F77B4 needs a second person for Revenue."
    tab = team.kim.open_tab("/proposals")
    expect tab.texts(css(".proposal-list .badge")) == ["1 for a second person"]

    say(team.ray, blue, green, :distinct)
    tab.reload()
    expect tab.texts(css(".proposal-list .badge")) == ["Ready to adopt"]

    take_back(team.ray, blue, green)
    tab.visit("/proposals/{id}")
    expect tab.texts(css(".outlook"))
      == ["1 of 1 pair cleared. It needs a second person for Revenue."]
    expect tab.is_disabled("Adopt this shade") and shade_of(team.ray, team.cost) == red

    say(team.dee, blue, green, :distinct)
    tab.reload()
    tab.click("Adopt this shade")
    expect shade_of(team.ray, team.cost) == blue and tab.is_visible("Cleared by dee, kim")
  })
}

test "a proposal and a tried shade say which pairs need a second person, and no chart says it's cleared"
    with test_tabs {
  play(() => {
    team = red_and_green()
    _ = add_chart(team.dee, "Spending", [team.cost, add_color(team.dee, "Other", gray)])
    for other in [green, gray] { say(team.dee, blue, other, :distinct) }
    say(team.ray, blue, gray, :distinct)
    tab = team.dee.open_tab("/colors/{team.cost}/propose")
    tab.type("New shade", "#1F77B4")
    if each(false, true) { tab.click("Propose it") }
    expect tab.texts(css(".pair-group")) == ["Needs a second person (1)", "Already cleared (1)"]
    expect tab.texts(css(".pair-list a")) == ["Cost and Revenue", "Cost and Other"]
    expect tab.texts(css(".pair-list .standing")) == ["Needs a second person", "Cleared"]
    expect tab.texts(css(".chart-card .badge")) == ["1 for a second person", "All cleared"]
  })
}

test "a color that's in no chart needs nobody else" {
  play(() => {
    team = red_and_green()
    other = add_color(team.dee, "Other", gray)
    adopt(team.kim, propose(team.kim, other, brown))
    expect shade_of(team.ray, other) == brown
  })
}
