// A proposal's pairs each need the word of someone other than its proposer.
import test_tabs { css }
import server/scenarios
import ./helpers {
  adopt, blue, green, propose, record_of, red, red_and_green, say, shade_of, take_back,
}
import ./main { play }
import ./proposals

with scenarios

test "a keeper can't propose, clear and adopt a shade alone" with test_tabs {
  play(() => {
    team = red_and_green()
    id = propose(team.kim, team.cost, blue)
    say(team.kim, blue, green, :distinct)
    expect record_of(team.kim, blue, green).standing == :cleared
    expect adopt(team.kim, id) fails e
      and e.message == "As things stand now, #1F77B4 needs a second person for Revenue."
    tab = team.kim.open_tab("/proposals")
    expect tab.texts(css(".proposal-list .badge")) == ["1 for a second person"]

    say(team.ray, blue, green, :distinct)
    tab.reload()
    expect tab.texts(css(".proposal-list .badge")) == ["Ready to adopt"]

    take_back(team.ray, blue, green)
    tab.visit("/proposals/{id}")
    expect tab.texts(css(".outlook"))
      == ["0 of 1 pair cleared. It needs a second person for Revenue."]
    expect tab.is_disabled("Adopt this shade") and shade_of(team.ray, team.cost) == red

    say(team.dee, blue, green, :distinct)
    tab.reload()
    tab.click("Adopt this shade")
    expect shade_of(team.ray, team.cost) == blue and tab.is_visible("Cleared by kim, dee")
  })
}

test "a color that's in no chart needs nobody else" {
  play(() => {
    team = red_and_green()
    adopt(team.kim, propose(team.kim, team.other, 0x8C564B))
    expect shade_of(team.ray, team.other) == 0x8C564B
  })
}
