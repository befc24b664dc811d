// The queue, and the list of one's own judgments.
import calls { Seen }
import random
import test_server { NetworkMode, every_time }
import test_tabs { BrowserTab, css }
import server/scenarios { TestClient, becomes_true, wait }
import ./helpers {
  add_chart, add_color, blue, brown, green, navy, orange, propose, purple, record_of, reviewer, say,
  take_back,
}
import ./history
import ./judging
import ./main { play }
import ./proposals
import ./proposing
import ./register { Verdict }
import ./screens { drawn_pair, icon_in, patches }
import ./teams { finance }

with scenarios

test "the queue has each pair of shades once, with proposals first, and none that they've judged" {
  play(() => {
    team = finance()
    _ = add_chart(team.dee, "Twins", [team.revenue, add_color(team.dee, "Twin", blue), team.cost])
    _ = propose(team.dee, team.cost, navy)
    team.dee.send(Server.proposing.withdraw(propose(team.dee, team.cost, 0x777777)))
    say(team.dee, navy, blue, :distinct)
    say(team.dee, blue, orange, :alike)
    expect team.ray.send(Server.review.queue()).map(it => (it.first, it.second))
      == [(navy, green), (navy, blue), (green, orange), (blue, orange)]
    expect team.dee.send(Server.review.queue()).map(it => (it.first, it.second))
      == [(navy, green), (green, orange)]
  })
}

test "a reviewer skips, answers by key and by button, and undoes a slip" with test_tabs {
  play(() => {
    ray = finance().ray
    tab = ray.open_tab("/review")
    wait(1s)
    expect tab.is_visible("2 pairs left") and tab.texts(css("nav .badge")) == ["2"]
    tab.press("s")
    wait(1s)
    expect drawn_pair(tab) == [green, orange]
    tab.press("y")
    tab.click("Undo")
    expect record_of(ray, green, orange).standing == :unjudged
    wait(1s)
    tab.press("n")
    tab.click("Look at them again")
    wait(1s)
    tab.click("I can tell them apart")
    expect tab.is_visible("You're all caught up") and tab.count(css("nav .badge")) == 0
    expect record_of(ray, green, orange).standing == :too_alike
    expect record_of(ray, blue, orange).standing == :cleared
  })
}

test "an answer goes to the pair that was seen, despite a new proposal or a double click"
    with test_tabs {
  play(() => {
    team = finance()
    tab = team.ray.open_tab("/review")
    wait(1s)
    _ = propose(team.dee, team.revenue, navy)
    wait(20s)
    expect tab.is_visible("3 pairs left") and drawn_pair(tab) == [blue, orange]
    tab.click("I can tell them apart")
    tab.click("I can tell them apart")
    wait(1s)
    expect tab.is_visible("2 pairs left") and drawn_pair(tab) == [navy, orange]
  })
}

test "a reviewer looks back over their own judgments, and adds a note to one" with test_tabs {
  play(() => {
    team = finance()
    say(team.ray, blue, orange, :distinct)
    say(team.dee, blue, green, :distinct)
    wait(1m)
    say(team.ray, orange, green, :alike)
    tab = team.ray.open_tab("/review/mine")
    expect tab.texts(css("tbody a")) == ["#2CA02C and #FF7F0E", "#1F77B4 and #FF7F0E"]
    expect tab.texts(css("tbody td:nth-child(2)"))
      == ["I can't tell them apart", "I can tell them apart"]
    expect tab.texts(css("tbody time")) == ["now", "1 minute ago"]
    icons = [1, 2].map(row => icon_in(tab, "tr:nth-child({row}) span.named-patch"))
    expect icons[0] != icons[1]
    tab.click("#2CA02C and #FF7F0E")
    expect tab.texts(css(".uses li")) == ["Cost and Margin, in Spending"]
    tab.type("Note (optional)", "Both look olive")
    tab.click("Save note")
    ballot = record_of(team.ray, green, orange).ballot
    expect ballot.verdict == :alike and ballot.note == "Both look olive"
    tab.visit("/review/mine")
    expect tab.texts(css("tbody tr:first-child td:nth-child(3)")) == ["Both look olive"]
  })
}

test "Undo brings back its own pair, even if more urgent ones have come since" with test_tabs {
  play(() => {
    team = finance()
    tab = team.ray.open_tab("/")
    tab.click(css("nav a[href='/review']"))
    wait(1s)
    _ = propose(team.dee, team.revenue, navy)
    tab.press("y")
    wait(1s)
    tab.click("Undo")
    wait(1s)
    expect drawn_pair(tab) == [blue, orange]
    tab.press("n")
    expect record_of(team.ray, blue, orange).standing == :too_alike
  })
}

test "a key that's meant for the next pair doesn't judge the one that a slow Undo brings back"
    with test_tabs {
  play(() => {
    ray = finance().ray
    tab = ray.open_tab("/review")
    wait(1s)
    tab.press("n")
    wait(1s)
    tab.set_network(:late_request(1s))
    tab.click("Undo")
    while drawn_pair(tab) == [green, orange] { wait(50ms) }
    tab.press("y")
    expect drawn_pair(tab) == [blue, orange] and record_of(ray, blue, orange).standing == :unjudged
  })
}

test "the queue still takes answers after an Undo of a pair that's no longer needed"
    with test_tabs {
  play(() => {
    team = finance()
    id = propose(team.dee, team.revenue, navy)
    tab = team.ray.open_tab("/review")
    wait(1s)
    tab.press("y")
    team.dee.send(Server.proposing.withdraw(id))
    wait(1s)
    tab.click("Undo")
    wait(1s)
    tab.press("n")
    expect record_of(team.ray, navy, orange).standing == :unjudged
    expect record_of(team.ray, blue, orange).standing == :too_alike
  })
}

test "each answer is saved for the pair that's drawn, and is shown back" with test_tabs {
  set_time_limit(2m)  // Reading a style takes Chromium, which can be slow to start.
  play(() => {
    team = finance()
    _ = propose(team.dee, team.revenue, navy)
    tab = team.ray.open_tab("/review")
    for (a, b, why, verb) in [
      (navy, orange, "Part of a proposal", "can't"),
      (blue, orange, "In use today", "can"),
      (green, orange, "In use today", "can't"),
    ] {
      wait(1s)
      expect drawn_pair(tab) == [a, b] and tab.texts(css(".review .badge")) == [why]
      tab.click("I {verb} tell them apart")
      expect record_of(team.ray, a, b).standing == if verb == "can" { :cleared } else { :too_alike }
      expect tab.is_visible("You {verb} tell them apart.")
      expect patches(tab, ".last-answer .pair-patch") == [a, b]
    }

    tab.click("Add a note")
    expect drawn_pair(tab) == [green, orange]
  })
}

test "a key that's held down answers one pair, and a skipped pair isn't counted as left"
    with test_tabs {
  play(() => {
    team = finance()
    _ = propose(team.dee, team.revenue, navy)
    tab = team.ray.open_tab("/review")
    wait(1s)
    tab.key_down("y")
    wait(1s)
    tab.key_repeat("y")
    tab.key_up("y")
    expect tab.is_visible("2 pairs left")
    tab.press("s")
    expect tab.is_visible("1 pair left")
  })
}

test "the two answers have different icons, which are the same as on a pair's screen"
    with test_tabs {
  play(() => {
    ray = finance().ray
    icons = [ray.open_tab("/review"), ray.open_tab("/pairs/2ca02c/ff7f0e")].map(tab => {
      [1, 2].map(number => icon_in(tab, ".verdicts button:nth-child({number})"))
    })

    expect icons[0] == icons[1] and icons[0][0] != icons[0][1]
  })
}

type Happening = yes | no | skip | undo | glance | look | slow_request | proposal | withdrawal
type Happenings = List<Happening> where it.size <= 14

test "however the queue changes under them, a reviewer only ever judges the pair that's drawn" (
  happenings: Happenings,
) with test_tabs {
  set_time_limit(2m)
  play(() => {
    team = finance()
    var open: List<Text> = [propose(team.dee, team.cost, navy)], answers = List<Text>()
    tab = team.ray.open_tab("/review")
    wait(1s)
    for number, happening in happenings {
      match happening {
        :yes | :no => if drawn_pair(tab) is [some(a), some(b)] {
          (key, could) = if happening is :yes { ("y", "could") } else { ("n", "couldn't") }
          answers.push("{could} tell {hex(a)} from {hex(b)}")
          tab.press(key)
        }
        :skip => tab.press("s")
        :undo => if tab.is_visible("Undo") and tab.is_enabled("Undo") { tab.click("Undo") }
        :glance => wait(300ms)
        :look => wait(3s)
        :slow_request => tab.set_network(:late_request(2s), optional: true)
        :proposal => open.push(propose(team.dee, team.revenue, number))
        :withdrawal => if open.pop() is some(id) { team.dee.send(Server.proposing.withdraw(id)) }
      }
    }

    wait(10s)
    for entry in team.ray.send(Server.history.list(none)).entries {
      if entry.deed.starts_with("could") { expect answers.has(entry.deed) }
    }
  })
}

type Turn = answer | skip | undo | look_again | proposal | withdrawal

test "whatever brings a pair to the screen, it takes no answer at first, and then it does" (
  seed: u32,
) with test_tabs {
  set_time_limit(5m)
  play(() => {
    team = finance()
    var open: List<Text> = [propose(team.dee, team.revenue, navy)]
    var rng = random.new(seed)
    tab = team.ray.open_tab("/review")
    wait(1s)
    for number in 0..30 {
      before = drawn_pair(tab)

      // A step lingers after a quick save, and would miss the first moments of the next pair.
      tab.set_network(:late_request(1s), optional: true)
      match Turn.all[rng.below(Turn.all.size)] {
        :answer => tab.press("y")
        :skip => tab.press("s")
        :undo => if tab.is_visible("Undo") { tab.click("Undo") }
        :look_again => if tab.is_visible("Look at them again") { tab.click("Look at them again") }
        :proposal => open.push(propose(team.dee, team.revenue, number))
        :withdrawal => if open.pop() is some(id) { team.dee.send(Server.proposing.withdraw(id)) }
      }

      for _ in 0..10 {
        if drawn_pair(tab) == before { wait(150ms) }
      }

      tab.set_network(:ok)
      if drawn_pair(tab) != before and drawn_pair(tab) is [some(a), some(b)] {
        tab.press("n")
        expect record_of(team.ray, a, b).standing == :unjudged
      }

      wait(1s)
    }

    [some(a), some(b)] = drawn_pair(tab) else return
    tab.press("n")
    expect record_of(team.ray, a, b).standing == :too_alike
  })
}

// ## Undo, on a connection that's slow or down

data Sitting { ray: TestClient, tab: BrowserTab, proposal: Text }

// Dee has proposed brown for Cost, and Kim has cleared its three pairs. Ray has his queue open at
// the first, which is with blue. Then come green and purple.
fn sitting() -> Sitting {
  team = finance()
  _ = add_chart(team.dee, "Taxes", [team.cost, add_color(team.dee, "Tax", purple)])
  proposal = propose(team.dee, team.cost, brown)
  for other in [blue, green, purple] { say(team.kim, brown, other, :distinct) }
  tab = team.ray.open_tab("/review")
  wait(1s)
  Sitting { ray: team.ray, tab, proposal }
}

// What Ray has on record of brown beside blue, green and purple.
fn Sitting.verdicts(self) -> List<Verdict?> {
  [blue, green, purple].map(other => record_of(@ray, brown, other).ballot.verdict)
}

// How many of the proposal's pairs are cleared, and how many are too alike.
fn Sitting.tally(self) -> (Int, Int) {
  :open(tally) = @ray.send(Server.proposals.one(@proposal)).card.status else never
  (tally.cleared, tally.clashing)
}

test "Undo, while a slip is being saved, leaves the objection before it alone" with test_tabs {
  play(() => {
    it = sitting()
    it.tab.press("n")
    wait(1s)
    it.tab.set_network(:late_request(800ms))
    it.tab.press("y")
    wait(500ms)
    it.tab.click("Undo")
    wait(2s)
    expect it.verdicts() == [:alike, :distinct, none] and it.tally() == (2, 1)
    expect notices(it.tab) == [missed("Undo")]
    it.tab.click("Undo")
    expect it.verdicts() == [:alike, none, none] and drawn_pair(it.tab) == [green, brown]
  })
}

// Each is for the next save, or lasts until the network is put back.
const faults: List<NetworkMode> = [
  :ok, :offline, :late_request(1.5s), :late_reply(1.5s), :lost_request(1), :lost_reply(1),
  :lost_request(every_time), :lost_reply(every_time),
]

test "whatever becomes of the latest answer, Undo never takes back the one before it"
    with test_tabs {
  set_time_limit(5m)
  (fault, pause) = (faults[each(0..faults.size)], each(600ms, 3s, 1m))
  play(() => {
    it = sitting()
    it.tab.press("n")
    wait(1s)
    it.tab.set_network(fault)
    it.tab.press("y")
    wait(pause)
    if pause == 1m { it.tab.set_network(:ok) }
    if it.tab.is_visible("Undo") { it.tab.click("Undo") }
    it.tab.set_network(:ok)
    wait(1m)
    expect it.verdicts()[0] == :alike
  })
}

test "Undo is refused once a later answer has been given in another window" with test_tabs {
  play(() => {
    it = sitting()
    it.tab.press("n")
    other = it.ray.open_tab(each("/review", "/pairs/8c564b/2ca02c"))
    wait(1s)
    other.click("I can tell them apart")
    wait(each(0s, 30s))
    it.tab.click("Undo")
    expect it.verdicts() == [:alike, :distinct, none]
    expect it.tab.is_visible("That's no longer your latest answer, so it wasn't taken back.")
  })
}

test "Undo is refused after a note on an earlier pair, but the judgment can still be taken back" {
  play(() => {
    ray = reviewer("ray")
    for (a, b, note) in [
      (0x111111, 0x222222, ""), (0x333333, 0x444444, ""), (0x111111, 0x222222, "Only just"),
    ] {
      say(ray, a, b, :distinct, note)
      wait(1s)
    }

    expect ray.send(Server.judging.undo(Seen.of(record_of(ray, 0x333333, 0x444444).ballot))) fails e
      and e.message == "That's no longer your latest answer, so it wasn't taken back."
    take_back(ray, 0x333333, 0x444444)
    expect record_of(ray, 0x333333, 0x444444).standing == :unjudged
  })
}

// ## Presses while an answer is being saved

fn notices(tab: BrowserTab) -> List<Text> { tab.texts(css(".review [role=alert]")) }

fn missed(label: Str) -> Text {
  "Your press of “{label}” didn't count, because an answer was still being saved."
}

const can = "I can tell them apart"
const cannot = "I can't tell them apart"
const saving = "Saving your answer…"

test "a correction that comes while the answer is being saved is said not to have counted"
    with test_tabs {
  play(() => {
    (it, by_keys) = (sitting(), each(false, true))
    it.tab.set_network(each(:late_request(1.5s), :offline))
    if by_keys { it.tab.press("y") } else { it.tab.click(can) }
    wait(1s)
    if by_keys { it.tab.press("n") } else { it.tab.click(cannot) }
    it.tab.set_network(:ok)
    expect becomes_true(20s, () => drawn_pair(it.tab) == [green, brown])
    wait(1m)
    expect notices(it.tab) == [missed(cannot)] and it.verdicts() == [:distinct, none, none]

    it.tab.click("Undo")
    wait(1s)
    expect drawn_pair(it.tab) == [blue, brown] and notices(it.tab).is_empty()
    it.tab.press("n")
    expect it.verdicts() == [:alike, none, none] and it.tally() == (2, 1)
  })
}

test "the queue shows that it's saving, and tells of each press meanwhile that isn't a repeat"
    with test_tabs {
  set_time_limit(5m)
  fault: NetworkMode =
    each(:late_request(1.9s), :late_reply(1.9s), :lost_reply(every_time), :offline)
  (answer, verdict) = each((can, Verdict.distinct), (cannot, Verdict.alike))
  press = each(can, cannot, "Skip", "Undo")
  play(() => {
    it = sitting()
    it.tab.press("n")
    wait(1s)
    it.tab.set_network(fault)
    it.tab.click(answer)
    wait(600ms)
    expect it.tab.is_visible(saving)

    // A repeat neither brings a notice nor takes one away.
    for label in [press, answer] {
      it.tab.click(label)
      wait(600ms)
    }

    told: List<Text> = if press == answer { [] } else { [missed(press)] }
    expect notices(it.tab) == told
    it.tab.set_network(:ok)
    wait(1m)
    expect drawn_pair(it.tab) == [brown, purple]
    expect notices(it.tab) == told and not it.tab.is_visible(saving)
    expect it.verdicts() == [:alike, verdict, none]
    expect it.ray.send(Server.history.list(none)).entries.count(entry => entry.actor == "ray") == 2
  })
}

test "the queue tells of a press that came while an answer was waiting behind a slow Undo"
    with test_tabs {
  play(() => {
    it = sitting()
    it.tab.press("n")
    wait(1s)
    it.tab.set_network(:late_request(1.9s))
    it.tab.click("Undo")
    wait(600ms)
    it.tab.press("y")
    wait(600ms)
    it.tab.click("Undo")
    wait(5s)
    expect notices(it.tab) == [missed("Undo")] and it.verdicts() == [none, :distinct, none]
  })
}

test "the notice of a press that didn't count outlasts a skip, and goes with the next answer"
    with test_tabs {
  play(() => {
    tab = finance().ray.open_tab("/review")
    wait(1s)
    tab.set_network(:late_request(1.5s))
    tab.press("y")
    wait(500ms)
    tab.press("s")
    wait(2s)
    expect notices(tab) == [missed("Skip")] and drawn_pair(tab) == [green, orange]
    tab.press("s")
    expect tab.is_visible("Only skipped pairs are left") and notices(tab) == [missed("Skip")]
    tab.click("Look at them again")
    wait(1s)
    expect notices(tab) == [missed("Skip")]
    tab.press("n")
    expect notices(tab).is_empty() and tab.is_visible("You're all caught up")
  })
}
