// A color that's left unchanged, while shades are being tried, follows the palette.
import test_tabs { BrowserTab, css }
import server/scenarios { TestClient, wait }
import ../share/shades { Shade, hex }
import ./helpers { add_color, adopt, designer, keeper, propose, propose_all }
import ./main { play }
import ./proposals

with scenarios

data Grays { dee: TestClient, kim: TestClient, other: Text, tax: Text, adopted: Text }

// Other and Tax are in no chart. Kim has adopted one proposal of #888888 and #222222 for them.
fn grays() -> Grays {
  (dee, kim) = (designer("dee"), keeper("kim"))
  (other, tax) = (add_color(dee, "Other", 0x7F7F7F), add_color(dee, "Tax", 0x111111))
  adopted = propose_all(kim, [(other, 0x888888), (tax, 0x222222)])
  adopt(kim, adopted)
  Grays { dee, kim, other, tax, adopted }
}

fn Grays.adopt_for_other(self, shade: Shade) { adopt(@kim, propose(@kim, @other, shade)) }

// The changes in Dee's proposals.
fn Grays.proposed(self) -> List<Text> {
  cards = @dee.send(Server.proposals.list()).filter(card => card.author == "dee")
  cards.flat_map(card => card.plan.changes.map(it => "{it.color.name} {hex(it.shade)}"))
}

const for_other = "New shade for Other"

fn headings(tab: BrowserTab) -> List<Text> { tab.texts(css(".trial-heading small")) }

test "trying again from an adopted proposal doesn't undo a later adoption" with test_tabs {
  play(() => {
    team = grays()
    tab = team.dee.open_tab("/proposals/{team.adopted}")
    tab.click("Try again from this")
    tab.type("New shade for Tax", "#333333")
    team.adopt_for_other(0x999999)
    wait(30s)
    if each(false, true) { tab.reload() }
    expect tab.value(for_other) == "#999999" and headings(tab) == ["Unchanged", "From #222222"]
    goes_back = each(false, true)
    if goes_back { tab.type(for_other, "#888888") }
    tab.click("Propose it")
    both: List<Text> = ["Other #888888", "Tax #333333"]
    expect team.proposed() == both[if goes_back { 0 } else { 1 }..]
  })
}
