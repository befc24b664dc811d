import test_tabs { css }
import server/scenarios { wait }
import ../share/shades { hex }
import ./helpers {
  adopt, adopt_from, clear, green, page_of, propose, propose_all, red, rust, say, shade_of, teal,
}
import ./main { play }
import ./proposals
import ./teams { its_pairs, office, red_and_green }

with scenarios

const rays_warning =
  "ray can't tell #D62728 from #2CA02C, and hasn't judged this similar shade against Revenue."

test "a proposal warns of an objection to a nearby pair, until the objector has judged its own"
    with test_tabs {
  play(() => {
    team = red_and_green()
    say(team.ray, red, green, :alike)
    tabs = [0xD62729, 0xE62728, 0xE72728].map(
      shade => team.kim.open_tab("/proposals/{propose(team.dee, team.cost, shade)}")
    )
    expect tabs.map(tab => tab.texts(css(".alert"))) == [[rays_warning], [rays_warning], []]

    say(team.ray, 0xD62729, green, :distinct)
    say(team.kim, 0xE62728, green, :distinct)
    for tab in tabs { tab.reload() }
    expect tabs.map(tab => tab.is_visible(rays_warning)) == [false, true, false]
    tabs[1].click("Adopt this shade")
    expect shade_of(team.ray, team.cost) == 0xE62728
  })
}

test "a pair is nearby up to 16 away in each channel of each shade, whichever is the lower" {
  play(() => {
    team = red_and_green()
    proposed = each(0x208080, 0xE08080)
    id = propose(team.dee, team.cost, proposed)
    for unit in [1, 0x100, 0x10000, 0x10101] {
      for distance in [-17, -16, 16, 17] {
        shift = unit * distance
        for (a, b) in [
          (proposed + shift, green),
          (proposed, green + shift),
          (proposed + shift, green - shift),
        ] {
          say(team.ray, a, b, :alike)
          warnings = team.kim.send(Server.proposals.one(id)).cautions
          expect warnings.size == if distance.abs() == 16 { 1 } else { 0 }
          expect warnings.all(it => it.starts_with("ray can't tell {hex(a)} from {hex(b)},"))
          say(team.ray, a, b, :distinct)
          wait(1s)
        }
      }
    }
  })
}

test "a keeper whose screen lacked that warning has to look again" with test_tabs {
  play(() => {
    team = red_and_green()
    say(team.kim, 0xD62729, green, :distinct)
    tab = team.kim.open_tab("/proposals/{propose(team.dee, team.cost, 0xD62729)}")
    tab.set_network(:late_request(1s))
    tab.click("Adopt this shade")
    say(team.ray, red, green, :alike)
    wait(5s)
    expect shade_of(team.ray, team.cost) == red
    expect tab.is_visible("It has a new warning about a similar pair. Look at it again.")
    expect tab.is_visible(rays_warning)
    tab.click("Adopt this shade")
    expect shade_of(team.ray, team.cost) == 0xD62729
  })
}

test "a keeper has to look again if someone has since objected to a pair that's near two new shades" {
  play(() => {
    team = office()
    id = propose_all(team.dee, team.rust_and_teal())
    clear(team.ray, its_pairs)
    drawn = page_of(team.kim, id)
    say(team.sam, rust + 1, teal + 1, :alike)
    expect adopt_from(team.kim, drawn) fails e and e.message.starts_with("It has a new warning")
    expect page_of(team.kim, id).cautions == [
      "sam can't tell #D55E01 from #009E74, and hasn't judged the similar shades of Cost and Revenue.",
      "Nobody who has said they're colorblind has judged its shades for Cost and Other; Cost and Revenue; Cost and Tax; Revenue and Tax.",
    ]
    adopt(team.kim, id)
  })
}
