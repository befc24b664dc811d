import test_tabs { css }
import server/scenarios { wait }
import ./helpers { green, propose, red, red_and_green, say, shade_of }
import ./main { play }

with scenarios

const rays_warning =
  "ray can't tell #D62728 from #2CA02C, and hasn't judged this similar shade against Revenue."

test "a proposal warns of an objection to a nearby pair, until the objector has judged its own"
    with test_tabs {
  play(() => {
    team = red_and_green()
    say(team.ray, red, green, :alike)
    tabs = [0xD62729, 0xE62728, 0xE72728].map(
      shade => team.kim.open_tab("/proposals/{propose(team.dee, team.cost, shade)}")
    )
    expect tabs.map(tab => tab.texts(css(".alert"))) == [[rays_warning], [rays_warning], []]

    say(team.ray, 0xD62729, green, :distinct)
    say(team.kim, 0xE62728, green, :distinct)
    for tab in tabs { tab.reload() }
    expect tabs.map(tab => tab.is_visible(rays_warning)) == [false, true, false]
    tabs[1].click("Adopt this shade")
    expect shade_of(team.ray, team.cost) == 0xE62728
  })
}

test "a keeper whose screen lacked that warning has to look again" with test_tabs {
  play(() => {
    team = red_and_green()
    say(team.kim, 0xD62729, green, :distinct)
    tab = team.kim.open_tab("/proposals/{propose(team.dee, team.cost, 0xD62729)}")
    tab.set_network(:late_request(1s))
    tab.click("Adopt this shade")
    say(team.ray, red, green, :alike)
    wait(5s)
    expect shade_of(team.ray, team.cost) == red
    expect tab.is_visible("It has a new warning about a similar pair. Look at it again.")
    expect tab.is_visible(rays_warning)
    tab.click("Adopt this shade")
    expect shade_of(team.ray, team.cost) == 0xD62729
  })
}
