import tasks
import test_tabs { css }
import server/scenarios { TestClient, becomes_true, kill, start, wait }
import ./account { signed_in }
import ./helpers { blue, green, keeper, orange, record_of, reviewer, say }
import ./main { play }
import ./people { invited }
import ./review
import ./screens { drawn_pair, icon_in }
import ./teams { finance }
import ./visions { VisionChoice }

with scenarios

type Place = Int where 0 <= it <= 2

test "one reviewer clears a pair, in either order, but only for those exact shades" {
  play(() => {
    ray = reviewer("ray")
    expect record_of(ray, blue, orange).standing == :unjudged
    say(ray, orange, blue, :distinct)
    expect record_of(ray, blue, orange).standing == :cleared
    expect record_of(ray, orange, blue).standing == :cleared
    expect record_of(ray, blue + 1, orange).standing == :unjudged
    expect record_of(ray, blue, green).standing == :unjudged
    expect say(ray, blue, blue, :distinct) fails e and e.message == "Those are the very same shade."
  })
}

test "an objection stands against a majority, an admin, its author's leaving and a restart" {
  play(() => {
    ((ray, ray_id), admin) = (invited("ray"), signed_in("admin"))
    say(ray, green, orange, :alike)
    rays_ballot = Seen.of(record_of(ray, green, orange).ballot)
    for other in [reviewer("sam"), keeper("kim"), copy admin] {
      say(other, orange, green, :distinct)
    }

    expect admin.send(Server.judging.take_back(rays_ballot)) fails e
      and e.code == "changed_elsewhere"
    admin.send(Server.people.set_disabled(ray_id, true))
    kill()
    start([])
    after = record_of(admin, green, orange)
    expect after.standing == :too_alike and after.opinions.size == 4
  })
}

test "a late request doesn't undo what the reviewer has said since" {
  play(() => {
    ray = reviewer("ray")
    late = Server.judging.judge(Seen.of(record_of(ray, green, orange).ballot), :distinct, "")
    say(ray, green, orange, :alike)
    expect ray.send(late) fails e and e.message == judged_elsewhere
    expect record_of(ray, green, orange).standing == :too_alike
  })
}

test "a late request doesn't remove an objection that has since been dropped and made again" {
  play(() => {
    ray = reviewer("ray")
    say(ray, green, orange, :alike)
    late = Server.judging.take_back(Seen.of(record_of(ray, green, orange).ballot))
    for verdict in [Verdict.distinct, Verdict.alike] { say(ray, green, orange, verdict) }
    expect ray.send(late) fails e and e.message == judged_elsewhere
    expect record_of(ray, green, orange).standing == :too_alike
  })
}

// No verdict takes theirs back.
fn answer_with(person: TestClient, ballot: Ballot, verdict: Verdict?) {
  match verdict {
    some(given) => _ = person.send(Server.judging.judge(Seen.of(ballot), given, ""))
    none => person.send(Server.judging.take_back(Seen.of(ballot)))
  }
}

test "a request counts only if its sender's verdict hasn't changed since they saw it, even back" {
  set_time_limit(2m)
  verdicts: List<Verdict?> = [none, :distinct, :alike]
  [seen, second, third, late] =
    [each(0..3), each(0..3), each(0..3), each(0..3)].map(i => verdicts[i]) else never
  play(() => {
    ray = reviewer("ray")
    answer_with(ray, record_of(ray, green, orange).ballot, seen)
    shown = record_of(ray, green, orange).ballot
    for verdict in [second, third] {
      answer_with(ray, record_of(ray, orange, green).ballot, verdict)
    }

    if second == seen and third == seen {
      answer_with(ray, shown, late)
      expect record_of(ray, green, orange).ballot.verdict == late
    } else {
      expect answer_with(ray, shown, late) fails e and e.message == judged_elsewhere
      expect record_of(ray, green, orange).ballot.verdict == third
    }
  })
}

test "reviewers who judge at the same time are all on record" (objector: Place) {
  play(() => {
    team = ["ray", "sam", "tia"].map(name => reviewer(name))
    simulate(only: [], () => {
      _ = tasks.map_index(
        3,
        i => say(team[i], blue, green, if i == objector { :alike } else { :distinct }),
      )
    })

    after = record_of(team[0], blue, green)
    expect after.standing == :too_alike and after.opinions.size == 3
  })
}

test "a reviewer objects, changes their mind and takes it back, while another watches"
    with test_tabs {
  play(() => {
    sam = reviewer("sam")
    say(sam, green, orange, :distinct)
    (tab, watching) =
      (reviewer("ray").open_tab("/pairs/2ca02c/ff7f0e"), sam.open_tab("/pairs/ff7f0e/2ca02c"))
    expect tab.attribute(css(".pair-swatches rect:first-child"), "fill") == "#2ca02cff"
    expect tab.attribute(css(".pair-swatches rect:last-child"), "fill") == "#ff7f0eff"

    tab.type("Note (optional)", "Both look olive")
    tab.click("I can't tell them apart")
    expect becomes_true(20s, () => watching.texts(css("header .standing")) == ["Too alike"])
    expect watching.texts(css(".opinion-line"))
      == ["ray can't tell them apart", "sam can tell them apart"]
    expect watching.is_visible("Both look olive")

    tab.click("I can tell them apart")
    expect tab.texts(css("header .standing")) == ["Cleared"]
    tab.click("Take back my judgment")
    expect tab.texts(css(".opinion-line")) == ["sam can tell them apart"]
    tab.visit("/pairs/2ca02c/nonsense")
    expect tab.is_visible("That isn't a pair of shades.")
  })
}

test "a pair's record says where it's in use, whichever shade comes first" {
  play(() => {
    ray = finance().ray
    for (a, b) in [(blue, orange), (orange, blue)] {
      expect record_of(ray, a, b).places == ["Cost and Revenue, in Profit"]
    }

    expect record_of(ray, blue, green).places.is_empty()
  })
}

// ## The pair's screen

test "a pair's screen draws and judges its own shades, whatever was open before" (
  a: Shade,
  b: Shade,
) with test_tabs {
  set_time_limit(2m)
  if a == b { return }
  play(() => {
    ray = finance().ray
    tab = ray.open_tab("/pairs/{a.hex(6)}/{b.hex(6)}")
    tab.click(css("nav a[href='/charts']"))
    tab.click("Profit")
    tab.click("Revenue and Cost")
    expect drawn_pair(tab) == [blue, orange]
    for _ in 0..3 { tab.back() }
    expect drawn_pair(tab) == [a, b] and tab.texts(css("h1")) == ["{hex(a)} and {hex(b)}"]
    tab.click("I can't tell them apart")
    expect ray.send(Server.review.my_judgments()).map(it => (it.first, it.second, it.verdict))
      == [(min(a, b), max(a, b), Verdict.alike)]
  })
}

test "a pair's screen shows my own answer and note, and when and how each person saw it"
    with test_tabs {
  play(() => {
    (ray, sam) = (reviewer("ray"), reviewer("sam"))
    deutan = VisionChoice { kind: :deutan, is_shared: true }
    ray.send(Server.visions.choose(0, deutan))
    say(sam, green, orange, :distinct, "Easy")
    wait(15m)
    say(ray, green, orange, :alike, "Both look olive")
    wait(5m)
    for (person, note, answer) in [(ray, "Both look olive", "can't"), (sam, "Easy", "can")] {
      tab = person.open_tab("/pairs/2ca02c/ff7f0e")
      expect tab.texts(css(".opinion small")) == ["Deutan · 5 minutes ago", "20 minutes ago"]
      expect tab.texts(css(".opinion q")) == ["Both look olive", "Easy"]
      expect tab.value("Note (optional)") == note
      expect tab.texts(css("[aria-pressed=true]")) == ["I {answer} tell them apart"]
      expect icon_in(tab, ".opinion:first-of-type") == icon_in(tab, ".verdicts button:last-child")
    }
  })
}

test "a note alone never judges a pair, and one shade twice can't be judged" with test_tabs {
  play(() => {
    ray = reviewer("ray")
    tab = ray.open_tab("/pairs/2ca02c/ff7f0e")
    expect not tab.is_visible("Take back my judgment")
    tab.type("Note (optional)", "Hard to say")
    tab.press_in("Note (optional)", "enter")
    expect tab.is_visible("Choose an answer to save your note with.")
    expect record_of(ray, green, orange).standing == :unjudged
    tab.visit("/pairs/2ca02c/2CA02C")
    expect tab.is_visible("These are the very same shade, so there's nothing to judge.")
    expect not tab.is_visible("I can tell them apart")
  })
}

test "cleared, unjudged and too alike each have their own icon" with test_tabs {
  play(() => {
    ray = reviewer("ray")
    say(ray, blue, orange, :distinct)
    say(ray, green, orange, :alike)
    icons = ["1f77b4/ff7f0e", "2ca02c/ff7f0e", "1f77b4/2ca02c"].map(
      pair => icon_in(ray.open_tab("/pairs/{pair}"), "header .standing")
    )
    expect Set.of(icons).size == 3
  })
}
