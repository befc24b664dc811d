// A color that's left unchanged, while shades are being tried, follows the palette.
import test_tabs { BrowserTab, css }
import server/scenarios { TestClient, wait }
import ../share/shades { Shade, hex }
import ./helpers { add_chart, add_color, adopt, gray, propose, propose_all, say }
import ./main { play }
import ./proposals
import ./teams { SmallTeam, red_and_green }

with scenarios

data Grays { dee: TestClient, kim: TestClient, other: Text, tax: Text, adopted: Text }

// Other and Tax are in no chart. Kim has adopted one proposal of #888888 and #222222 for them.
fn grays() -> Grays {
  SmallTeam { dee, kim, .. } = red_and_green()
  (other, tax) = (add_color(dee, "Other", gray), add_color(dee, "Tax", 0x111111))
  adopted = propose_all(kim, [(other, 0x888888), (tax, 0x222222)])
  adopt(kim, adopted)
  Grays { dee, kim, other, tax, adopted }
}

fn Grays.adopt_for_other(self, shade: Shade) { adopt(@kim, propose(@kim, @other, shade)) }

// The changes in Dee's proposals.
fn Grays.proposed(self) -> List<Text> {
  cards = @dee.send(Server.proposals.list()).filter(card => card.author == "dee")
  cards.flat_map(card => card.plan.changes.map(it => "{it.color.name} {hex(it.shade)}"))
}

const for_other = "New shade for Other"

fn headings(tab: BrowserTab) -> List<Text> { tab.texts(css(".trial-heading small")) }

test "trying again from an adopted proposal doesn't undo a later adoption" with test_tabs {
  play(() => {
    team = grays()
    tab = team.dee.open_tab("/proposals/{team.adopted}")
    tab.click("Try again from this")
    tab.type("New shade for Tax", "#333333")
    team.adopt_for_other(0x999999)
    wait(30s)
    if each(false, true) { tab.reload() }
    expect tab.value(for_other) == "#999999" and headings(tab) == ["Unchanged", "From #222222"]
    goes_back = each(false, true)
    if goes_back { tab.type(for_other, "#888888") }
    tab.click("Propose it")
    both: List<Text> = ["Other #888888", "Tax #333333"]
    expect team.proposed() == both[if goes_back { 0 } else { 1 }..]
  })
}

// How Other comes to be unchanged.
type Way =
  | from_palette
  | from_color
  | from_chart
  | from_adopted
  | from_open
  | typed_back
  | overtaken

// What Dee's tab does once Kim has adopted another shade for it.
type Afterward = watches | reloads | is_offline | comes_back

// Opens a screen that's trying Other and Tax.
fn Grays.begin(self, way: Way) -> BrowserTab {
  (address, to_add): (Text, List<Text>) = match way {
    :from_palette | :typed_back | :overtaken => ("", ["Other", "Tax"])
    :from_color => ("/colors/{@other}", ["Tax"])
    :from_chart => ("/charts/{add_chart(@dee, "Costs", [@other, @tax])}", [])
    :from_adopted => ("/proposals/{@adopted}", [])
    :from_open => ("/proposals/{propose_all(@kim, [(@other, 0x555555), (@tax, 0)])}", [])
  }

  tab = @dee.open_tab("{address}/propose")
  for name in to_add {
    tab.type("Add a color to try", name)
    tab.press_in("Add a color to try", "enter")
  }

  if way is :typed_back | :overtaken { tab.type(for_other, "#555555") }
  if way is :typed_back { tab.type(for_other, "#888") }
  if way is :from_open | :overtaken { @adopt_for_other(0x555555) }
  wait(10s)
  tab
}

test "however a color came to be unchanged, it follows the palette and stays out of the proposal"
    with test_tabs {
  set_time_limit(3m)
  (way, afterward) = (Way.all[each(0..Way.all.size)], Afterward.all[each(0..Afterward.all.size)])
  play(() => {
    team = grays()
    say(team.dee, 0x999999, 0x222222, :distinct)  // for when they share a chart
    tab = team.begin(way)
    expect headings(tab)[0] == "Unchanged"
    if afterward is :is_offline { tab.set_network(:offline) }
    if afterward is :comes_back { tab.click(css("nav a[href='/charts']")) }
    team.adopt_for_other(0x999999)
    if afterward is :reloads { tab.reload() }
    if afterward is :comes_back { tab.back() }
    wait(10s)
    expect headings(tab)[0] == "Unchanged"
    if afterward is not :is_offline { expect tab.value(for_other) == "#999999" }
    tab.type("New shade for Tax", "#333333")
    tab.click("Propose it")
    tab.set_network(:ok)
    wait(20s)
    expect team.proposed() == ["Tax #333333"]
  })
}

test "nor is one that's tried alone proposed, however slow the connection is" with test_tabs {
  play(() => {
    team = grays()
    tab = team.dee.open_tab("/colors/{team.other}/propose")
    if each(false, true) { tab.type("New shade", "#888888") }
    tab.set_network(each(:late_request(1.5s), :lost_request(1), :offline), optional: true)
    tab.click("Propose it")
    team.adopt_for_other(0x999999)
    tab.set_network(:ok)
    wait(20s)
    expect team.proposed().is_empty() and tab.value("New shade") == "#999999"
  })
}

test "a shade can be typed though its first digits spell the one that the color has"
    with test_tabs {
  play(() => {
    team = grays()
    tab = team.dee.open_tab("/colors/{team.other}/propose")
    for text in ["#888", "#8881", "#888123"] {
      tab.type("New shade", text)
      wait(1s)
      expect tab.value("New shade") == text
    }

    tab.click("Propose it")
    expect team.proposed() == ["Other #888123"]
  })
}
