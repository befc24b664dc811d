// Putting a slip right in the queue, on a connection that's slow or down.
import test_server { NetworkMode, every_time }
import test_tabs { BrowserTab, css }
import server/scenarios { TestClient, becomes_true, wait }
import ./helpers { add_chart, add_color, blue, brown, green, propose, purple, say }
import ./history
import ./main { play }
import ./proposals
import ./register { Verdict }
import ./screens { drawn_pair }
import ./teams { finance }

with scenarios

data Sitting { ray: TestClient, tab: BrowserTab, proposal: Text }

// Dee has proposed brown for Cost, and Kim has cleared its three pairs. Ray has his queue open at
// the first, which is with blue. Then come green and purple.
fn sitting() -> Sitting {
  team = finance()
  _ = add_chart(team.dee, "Taxes", [team.cost, add_color(team.dee, "Tax", purple)])
  proposal = propose(team.dee, team.cost, brown)
  for other in [blue, green, purple] { say(team.kim, brown, other, :distinct) }
  tab = team.ray.open_tab("/review")
  wait(1s)
  Sitting { ray: team.ray, tab, proposal }
}

// What Ray has on record of brown beside blue, green and purple.
fn Sitting.verdicts(self) -> List<Verdict?> {
  [blue, green, purple].map(other => helpers.record_of(@ray, brown, other).ballot.verdict)
}

// How many of the proposal's pairs are cleared, and how many are too alike.
fn Sitting.tally(self) -> (Int, Int) {
  :open(tally) = @ray.send(Server.proposals.one(@proposal)).card.status else never
  (tally.cleared, tally.clashing)
}

test "Undo, while a slip is being saved, leaves the objection before it alone" with test_tabs {
  play(() => {
    it = sitting()
    it.tab.press("n")
    wait(1s)
    it.tab.set_network(:late_request(800ms))
    it.tab.press("y")
    wait(500ms)
    it.tab.click("Undo")
    wait(2s)
    expect it.verdicts() == [:alike, :distinct, none] and it.tally() == (2, 1)
    expect it.notices() == [missed("Undo")]
    it.tab.click("Undo")
    expect it.verdicts() == [:alike, none, none] and drawn_pair(it.tab) == [green, brown]
  })
}

// Each is for the next save, or lasts until the network is put back.
const faults: List<NetworkMode> = [
  :ok, :offline, :late_request(1.5s), :late_reply(1.5s), :lost_request(1), :lost_reply(1),
  :lost_request(every_time), :lost_reply(every_time),
]

test "whatever becomes of the latest answer, Undo never takes back the one before it"
    with test_tabs {
  set_time_limit(5m)
  (fault, pause) = (faults[each(0..faults.size)], each(600ms, 3s, 1m))
  play(() => {
    it = sitting()
    it.tab.press("n")
    wait(1s)
    it.tab.set_network(fault)
    it.tab.press("y")
    wait(pause)
    if pause == 1m { it.tab.set_network(:ok) }
    if it.tab.is_visible("Undo") { it.tab.click("Undo") }
    it.tab.set_network(:ok)
    wait(1m)
    expect it.verdicts()[0] == :alike
  })
}

test "nor does it if the latest was given in another window" with test_tabs {
  play(() => {
    it = sitting()
    it.tab.press("n")
    other = it.ray.open_tab(each("/review", "/pairs/8c564b/2ca02c"))
    wait(1s)
    other.click("I can tell them apart")
    wait(each(0s, 30s))
    it.tab.click("Undo")
    expect it.verdicts() == [:alike, :distinct, none]
    expect it.tab.is_visible("That's no longer your latest answer, so it wasn't taken back.")
  })
}

// ## Presses while an answer is being saved

fn Sitting.notices(self) -> List<Text> { @tab.texts(css(".review [role=alert]")) }

fn missed(label: Str) -> Text {
  "Your press of “{label}” didn't count, because an answer was still being saved."
}

const can = "I can tell them apart"
const cannot = "I can't tell them apart"
const saving = "Saving your answer…"

test "a correction that comes while the answer is being saved is said not to have counted"
    with test_tabs {
  play(() => {
    (it, by_keys) = (sitting(), each(false, true))
    it.tab.set_network(each(:late_request(1.5s), :offline))
    if by_keys { it.tab.press("y") } else { it.tab.click(can) }
    wait(1s)
    if by_keys { it.tab.press("n") } else { it.tab.click(cannot) }
    it.tab.set_network(:ok)
    expect becomes_true(20s, () => drawn_pair(it.tab) == [green, brown])
    wait(1m)
    expect it.notices() == [missed(cannot)] and it.verdicts() == [:distinct, none, none]

    it.tab.click("Undo")
    wait(1s)
    expect drawn_pair(it.tab) == [blue, brown] and it.notices().is_empty()
    it.tab.press("n")
    expect it.verdicts() == [:alike, none, none] and it.tally() == (2, 1)
  })
}

test "the queue shows that it's saving, and tells of each press meanwhile that isn't a repeat"
    with test_tabs {
  set_time_limit(5m)
  fault: NetworkMode =
    each(:late_request(1.9s), :late_reply(1.9s), :lost_reply(every_time), :offline)
  (answer, verdict) = each((can, Verdict.distinct), (cannot, Verdict.alike))
  press = each(can, cannot, "Skip", "Undo")
  play(() => {
    it = sitting()
    it.tab.press("n")
    wait(1s)
    it.tab.set_network(fault)
    it.tab.click(answer)
    wait(600ms)
    expect it.tab.is_visible(saving)

    // A repeat neither brings a notice nor takes one away.
    for label in [press, answer] {
      it.tab.click(label)
      wait(600ms)
    }

    told: List<Text> = if press == answer { [] } else { [missed(press)] }
    expect it.notices() == told
    it.tab.set_network(:ok)
    wait(1m)
    expect drawn_pair(it.tab) == [brown, purple]
    expect it.notices() == told and not it.tab.is_visible(saving)
    expect it.verdicts() == [:alike, verdict, none]
    expect it.ray.send(Server.history.list(none)).entries.count(entry => entry.actor == "ray") == 2
  })
}

test "so it does if that answer is itself waiting for a slow Undo" with test_tabs {
  play(() => {
    it = sitting()
    it.tab.press("n")
    wait(1s)
    it.tab.set_network(:late_request(1.9s))
    it.tab.click("Undo")
    wait(600ms)
    it.tab.press("y")
    wait(600ms)
    it.tab.click("Undo")
    wait(5s)
    expect it.notices() == [missed("Undo")] and it.verdicts() == [none, :distinct, none]
  })
}
