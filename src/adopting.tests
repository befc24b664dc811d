// When a keeper can adopt a proposal, and what that does.
import calls { Edit, Seen }
import tasks
import test_tabs { css }
import server/scenarios { TestClient, becomes_true, kill, start, wait }
import ../share/shades { Shade, hex }
import ./charts { Details }
import ./helpers {
  add_chart, add_color, adopt, adopt_from, blue, brown, choose_vision, clear, deeds, gray, green,
  navy, orange, page_of, propose, propose_all, queue_of, record_of, red, reviewer, rust, say,
  shade_of, stakes_of, take_back, teal,
}
import ./main { play }
import ./pairs { Tally }
import ./palette
import ./proposals { ProposalPage }
import ./proposing
import ./teams { Office, finance, its_pairs, office, red_and_green }

with scenarios

fn Office.cost_and_revenue(self) -> (Shade, Shade) {
  (shade_of(@ray, @cost), shade_of(@ray, @revenue))
}

fn tally(cleared: Int, unjudged: Int) -> Tally {
  Tally { cleared, needs_second: 0, unjudged, clashing: 0 }
}

// ## One color

test "a keeper adopts a shade only once every one of its pairs is cleared" {
  play(() => {
    team = finance()
    id = propose(team.dee, team.cost, navy)
    expect adopt(team.kim, id) fails e
      and e.message == "As things stand now, #0B3C6F isn't cleared against Revenue, Margin."
    say(team.ray, navy, green, :distinct)
    say(team.ray, navy, blue, :alike)
    say(team.kim, navy, blue, :distinct)
    expect adopt(team.kim, id) fails e and e.message.ends_with("against Revenue.")
    say(team.ray, navy, blue, :distinct)
    expect adopt(team.dee, id) fails e and e.message == "Only a palette keeper can do that."
    adopt(team.kim, id)
    expect shade_of(team.ray, team.cost) == navy
    expect adopt(team.kim, id) fails e and e.message == "This proposal has already been adopted."
  })
}

test "a neighbor that's added after the pairs were cleared has to be cleared too" {
  play(() => {
    team = finance()
    id = propose(team.dee, team.revenue, navy)
    say(team.ray, navy, orange, :distinct)
    _ = add_chart(team.dee, "Growth", [team.margin, team.revenue])
    expect adopt(team.kim, id) fails e and e.message.ends_with("against Margin.")
  })
}

test "of two neighbors' shades that are adopted at once, the second needs a fresh judgment" (
  is_swapped: Bool,
) {
  play(() => {
    team = finance()
    ids = [propose(team.dee, team.revenue, navy), propose(team.dee, team.cost, navy + 1)]
    for (a, b) in [(navy, orange), (navy + 1, blue), (navy + 1, green)] {
      say(team.ray, a, b, :distinct)
    }

    var pages = ids.map(id => team.kim.send(Server.proposals.one(id)))
    if is_swapped { pages.reverse() }
    simulate(only: [], () => {
      replies = tasks.map_index(2, i => {
        team.kim.post_call(
          Server.proposing.adopt(Seen.of(pages[i].card.plan), pages[i].grounds, [])
        )
      })

      expect replies.count(reply => reply.status() == 200) == 1
      expect replies.count(reply => reply.contains("cleared against")) == 1
    })
  })
}

test "a color with no neighbors needs no judgment, but a keeper has to see what they replace" {
  play(() => {
    team = finance()
    spare = add_color(team.dee, "Spare", blue)
    (first, rival) = (propose(team.dee, spare, navy), propose(team.dee, spare, green))
    stale = Seen.of(team.kim.send(Server.proposals.one(rival)).card.plan)
    adopt(team.kim, first)
    expect team.kim.send(Server.proposing.adopt(stale, [], [])) fails e
      and e.code == "changed_elsewhere"
    adopt(team.kim, rival)
    expect shade_of(team.ray, spare) == green
  })
}

test "an adoption is saved whole and once, even if the server crashes or its disk fails" {
  play(() => {
    team = finance()
    id = propose(team.dee, team.revenue, navy)
    say(team.ray, navy, orange, :distinct)
    page = team.kim.send(Server.proposals.one(id))
    adoption = Server.proposing.adopt(Seen.of(page.card.plan), page.grounds, [])
    same_call = team.kim.with_header("idempotency-key", "adoption")
    _ = simulate(() => same_call.post_call(adoption))
    same_call.send(adoption)
    card = team.ray.send(Server.proposals.one(id)).card
    expect card.status is :closed(ending) and ending.outcome == :adopted
    expect card.plan.changes[0].color.shade == blue and shade_of(team.ray, team.revenue) == navy
  })
}

// ## The second person

test "a keeper can't propose, clear and adopt a shade alone" with test_tabs {
  play(() => {
    team = red_and_green()
    id = propose(team.kim, team.cost, blue)
    say(team.kim, blue, green, :distinct)
    expect record_of(team.kim, blue, green).standing == :cleared
    expect adopt(team.kim, id) fails e
      and e.message == "As things stand now, #1F77B4 needs a second person for Revenue."
    tab = team.kim.open_tab("/proposals")
    expect tab.texts(css(".proposal-list .badge")) == ["1 for a second person"]

    say(team.ray, blue, green, :distinct)
    tab.reload()
    expect tab.texts(css(".proposal-list .badge")) == ["Ready to adopt"]

    take_back(team.ray, blue, green)
    tab.visit("/proposals/{id}")
    expect tab.texts(css(".outlook"))
      == ["1 of 1 pair cleared. It needs a second person for Revenue."]
    expect tab.is_disabled("Adopt this shade") and shade_of(team.ray, team.cost) == red

    say(team.dee, blue, green, :distinct)
    tab.reload()
    tab.click("Adopt this shade")
    expect shade_of(team.ray, team.cost) == blue and tab.is_visible("Cleared by dee, kim")
  })
}

test "a shade for a color that's in no chart needs no second person" {
  play(() => {
    team = red_and_green()
    other = add_color(team.dee, "Other", gray)
    adopt(team.kim, propose(team.kim, other, brown))
    expect shade_of(team.ray, other) == brown
  })
}

// ## Several colors

test "two colors change together once each pair has a second person, and the record lasts" {
  play(() => {
    team = office()
    id = propose_all(team.dee, team.rust_and_teal().reversed())
    say(team.ray, rust, green, :alike)
    expect page_of(team.kim, id).cautions.is_empty()
    clear(team.dee, [(rust, teal)])
    expect adopt(team.kim, id) fails e
      and e.message
        == "As things stand now, it isn't cleared for Revenue and Tax; Cost and Tax; Cost and Other, and needs a second person for Cost and Revenue."
    clear(team.ray, its_pairs.filter(it => it != (rust, teal)))
    expect adopt(team.kim, id) fails e
      and e.message == "As things stand now, it needs a second person for Cost and Revenue."
    expect team.cost_and_revenue() == (red, green)

    clear(team.sam, [(rust, teal)])
    entries = deeds(team.ray).size
    adopt(team.kim, id)
    kill()
    start([])
    expect team.ray.send(Server.palette.swatches()).map(it => it.shade)
      == [rust, gray, teal, brown, blue]
    expect deeds(team.ray).size == entries + 1
    page = page_of(team.kim, id)
    expect page.card.plan.changes.map(it => (it.color.name, it.color.shade, it.shade))
      == [("Revenue", green, teal), ("Cost", red, rust)]
    expect page.clearances.map(
      it => "{it.first.name} {hex(it.first.shade)}, {it.second.name} {hex(it.second.shade)}: {it.reviewers.sorted().join(" ")}"
    )
      == [
        "Revenue #009E73, Tax #1F77B4: ray",
        "Cost #D55E00, Revenue #009E73: dee sam",
        "Cost #D55E00, Tax #1F77B4: ray",
        "Cost #D55E00, Other #7F7F7F: ray",
      ]
  })
}

test "a refusal and the warnings name neighbors for one color, and whole pairs for several" {
  play(() => {
    team = finance()
    spare = add_color(team.dee, "Spare", 0x111111)
    say(team.dee, brown, green, :distinct)
    say(team.ray, brown + 1, blue, :alike)
    one = propose(team.dee, team.cost, brown)
    expect adopt(team.kim, one) fails e
      and e.message
        == "As things stand now, #8C564B isn't cleared against Revenue, and needs a second person for Margin."
    expect page_of(team.kim, one).cautions == [
      "ray can't tell #8C564C from #1F77B4, and hasn't judged this similar shade against Revenue.",
      "Nobody who has said they're colorblind has judged it against Margin.",
    ]

    // Spare is in no chart, so the pairs are the same.
    several = propose_all(team.dee, [(team.cost, brown), (spare, 0x222222)])
    expect adopt(team.kim, several) fails e
      and e.message
        == "As things stand now, it isn't cleared for Cost and Revenue, and needs a second person for Cost and Margin."
    expect page_of(team.kim, several).cautions == [
      "ray can't tell #8C564C from #1F77B4, and hasn't judged the similar shades of Cost and Revenue.",
      "Nobody who has said they're colorblind has judged its shades for Cost and Margin.",
    ]
  })
}

test "two neighbors swap shades, and only the new pair needs judgment" {
  play(() => {
    team = office()
    clear(team.ray, queue_of(team.ray))
    id = propose_all(team.dee, [(team.cost, green), (team.revenue, red)])
    expect stakes_of(team.kim, id).tally == tally(3, 1) and queue_of(team.ray) == [(green, gray)]
    clear(team.ray, queue_of(team.ray))
    adopt(team.kim, id)
    expect team.cost_and_revenue() == (green, red)
  })
}

test "two colors can take one shade only if they share no chart" {
  play(() => {
    team = office()
    in_use = queue_of(team.ray).size
    apart = propose_all(team.dee, [(team.revenue, 0), (team.other, 0)])
    expect stakes_of(team.kim, apart).pairs.size == 3 and queue_of(team.ray).size == in_use + 2
    clear(team.ray, [(0, red), (0, blue)])
    expect page_of(team.kim, apart).card.status == :open(tally(3, 0))

    together = propose_all(team.dee, [(team.cost, 0), (team.revenue, 0)])
    clear(team.ray, queue_of(team.ray))
    expect stakes_of(team.kim, together).pairs[0].standing == :same_shade
    expect adopt(team.kim, together) fails e
      and e.message == "As things stand now, it isn't cleared for Cost and Revenue."
    adopt(team.kim, apart)
  })
}

test "nobody sees part of an adoption, even if the server crashes or its disk fails" {
  play(() => {
    team = office()
    id = propose_all(team.dee, team.rust_and_teal())
    clear(team.ray, its_pairs)
    (page, entries) = (page_of(team.kim, id), deeds(team.ray).size)
    adoption = Server.proposing.adopt(Seen.of(page.card.plan), page.grounds, [])
    same_call = team.kim.with_header("idempotency-key", "adoption")
    _ = simulate(() => same_call.post_call(adoption))
    outcome = (team.cost_and_revenue(), page_of(team.kim, id).clearances.size, deeds(team.ray).size)
    expect outcome == ((red, green), 0, entries) or outcome == ((rust, teal), 4, entries + 1)
    same_call.send(adoption)
    expect team.cost_and_revenue() == (rust, teal) and deeds(team.ray).size == entries + 1
  })
}

// ## A keeper's screen that's out of date

test "an objection that overtakes the keeper's click stops the adoption" with test_tabs {
  play(() => {
    team = finance()
    say(team.kim, navy, orange, :distinct)
    tab = team.kim.open_tab("/proposals/{propose(team.dee, team.revenue, navy)}")
    tab.set_network(:late_request(2s))
    tab.click("Adopt this shade")
    say(team.ray, navy, orange, :alike)
    expect becomes_true(
      10s,
      () => tab.is_visible("As things stand now, #0B3C6F isn't cleared against Cost."),
    )
    expect shade_of(team.ray, team.revenue) == blue
  })
}

test "an adoption is stopped if the only other person takes back their word during the click"
    with test_tabs {
  play(() => {
    team = finance()
    for person in [team.dee, team.ray] { say(person, navy, orange, :distinct) }
    tab = team.kim.open_tab("/proposals/{propose(team.dee, team.revenue, navy)}")
    tab.set_network(:late_request(1s))
    tab.click("Adopt this shade")
    take_back(team.ray, navy, orange)
    wait(5s)
    expect shade_of(team.ray, team.revenue) == blue
    expect tab.is_visible("1 of 1 pair cleared. It needs a second person for Cost.")
    expect tab.is_disabled("Adopt this shade")
  })
}

// What can happen to a proposal's evidence, and leave it cleared.
type Shift = ray_leaves | sam_leaves | kim_agrees | new_neighbor | neighbors_shade

test "whatever overtakes a keeper's click, they've been shown every warning about what they adopt"
    with test_tabs {
  set_time_limit(2m)
  shifts = Set.of([each(0..5), each(0..5)].map(it => Shift.all[it]))
  play(() => {
    (team, sam) = (finance(), reviewer("sam"))
    choose_vision(team.ray, :deutan, is_shared: true)
    for person in [team.dee, team.ray, sam] { say(person, navy, orange, :distinct) }
    for (a, b) in [(navy, green), (navy, 0), (0, blue), (0, green)] { say(sam, a, b, :distinct) }

    id = propose(team.dee, team.revenue, navy)
    tab = team.kim.open_tab("/proposals/{id}")
    expect tab.count(css(".alert.warning")) == 0
    tab.set_network(:late_request(1s))
    tab.click("Adopt this shade")
    for shift in shifts {
      match shift {
        :ray_leaves => take_back(team.ray, navy, orange)
        :sam_leaves => take_back(sam, navy, orange)
        :kim_agrees => say(team.kim, navy, orange, :distinct)
        :new_neighbor => _ = add_chart(team.dee, "Growth", [team.revenue, team.margin])
        :neighbors_shade => adopt(team.kim, propose(team.dee, team.cost, 0))
      }
    }

    due = team.kim.send(Server.proposals.one(id)).cautions
    expect shade_of(team.ray, team.revenue) == blue
    wait(5s)
    is_adopted = shade_of(team.ray, team.revenue) == navy
    expect due.is_empty() or not is_adopted

    // More evidence is no reason to stop them.
    expect is_adopted or shifts != Set.of([Shift.kim_agrees])
  })
}

test "a keeper is refused if a chart has gained a color since their screen was drawn" {
  play(() => {
    team = office()
    id = propose_all(team.dee, team.rust_and_teal())
    clear(team.ray, its_pairs)
    drawn = page_of(team.kim, id)
    was = team.dee.send(Server.charts.one(team.profit)).card.details
    now = Details { ..was, color_ids: was.color_ids + [team.spare] }
    _ = team.dee.send(Server.charts.update(team.profit, Edit.of(was, now)))
    expect adopt_from(team.kim, drawn) fails e
      and e.message.ends_with("Cost and Spare; Revenue and Spare.")
    expect team.cost_and_revenue() == (red, green) and stakes_of(team.kim, id).tally == tally(4, 2)
  })
}

test "a keeper is refused if a color has a new shade beside it, even one that's cleared for another" {
  play(() => {
    team = office()
    id = propose_all(team.dee, [(team.revenue, 0), (team.other, 0)])
    clear(team.ray, [(0, red), (0, blue)])
    drawn = page_of(team.kim, id)
    _ = add_chart(team.dee, "Levies", [team.other, team.tax])
    expect adopt_from(team.kim, drawn) fails e
      and e.message.starts_with("Its pairs or their judgments")
    adopt(team.kim, id)
  })
}

// ## Proposals that overlap

test "a proposal keeps its pairs and can be adopted after one of its colors has got its shade" {
  play(() => {
    team = office()
    (both, alone) =
      (propose_all(team.dee, team.rust_and_teal()), propose(team.dee, team.cost, rust))
    clear(team.ray, its_pairs + [(rust, green)])
    drawn = page_of(team.kim, both)
    adopt(team.kim, alone)
    expect adopt_from(team.kim, drawn) fails e and e.code == "changed_elsewhere"
    expect page_of(team.kim, both).card.status == :open(tally(4, 0))
    say(team.sam, rust, gray, :alike)
    expect adopt(team.kim, both) fails e and e.message.ends_with("for Cost and Other.")
    say(team.sam, rust, gray, :distinct)
    adopt(team.kim, both)
    expect team.cost_and_revenue() == (rust, teal)
  })
}

test "a proposal whose colors all have their shades stays open, with nothing left to change"
    with test_tabs {
  play(() => {
    team = office()
    (both, alone) =
      (propose_all(team.dee, team.rust_and_teal()), propose(team.dee, team.cost, rust))
    clear(team.ray, its_pairs + [(red, teal), (red, blue), (red, gray)])
    adopt(team.kim, both)
    expect adopt(team.kim, alone) fails e and e.message.starts_with("Nothing is left to change")
    tab = team.kim.open_tab("/proposals")
    expect tab.texts(css(".proposal-list .badge")) == ["Nothing left to change", "Adopted"]
    tab.visit("/proposals/{alone}")
    expect tab.texts(css(".outlook"))
      == ["Nothing left to change. It can only be declined or withdrawn."]
    expect tab.is_disabled("Adopt this shade") and tab.is_enabled("Decline")

    match each("declined", "withdrawn", "adopted") {
      "declined" => team.kim.send(Server.proposing.decline(alone, ""))
      "withdrawn" => team.dee.send(Server.proposing.withdraw(alone))
      else => {
        adopt(team.kim, propose(team.dee, team.cost, red))
        adopt(team.kim, alone)
      }
    }

    expect page_of(team.kim, alone).card.status is :closed(_)
  })
}
