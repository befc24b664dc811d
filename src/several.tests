// Proposals that change several colors.
import calls { Edit, Seen }
import test_tabs { css }
import server/scenarios { TestClient, kill, start, wait }
import ../share/shades { Shade, hex }
import ./charts { Details }
import ./helpers {
  add_chart, add_color, adopt, blue, brown, clear, gray, green, preview, propose, propose_all, red,
  rust, say, shade_of, teal,
}
import ./history
import ./main { play }
import ./pairs { Tally }
import ./palette
import ./proposals { ProposalPage }
import ./proposing
import ./review
import ./surroundings { Surroundings }
import ./teams { Office, its_pairs, office }

with scenarios

fn Office.page(self, id: Str) -> ProposalPage { @kim.send(Server.proposals.one(id)) }
fn Office.around(self, id: Str) -> Surroundings { @page(id).surroundings else never }

fn Office.cost_and_revenue(self) -> (Shade, Shade) {
  (shade_of(@ray, @cost), shade_of(@ray, @revenue))
}

fn Office.history_size(self) -> Int { @ray.send(Server.history.list(none)).entries.size }

fn Office.queue(self) -> List<(Shade, Shade)> {
  @ray.send(Server.review.queue()).map(it => (it.first, it.second))
}

fn Office.adopt_from(self, page: ProposalPage) {
  @kim.send(Server.proposing.adopt(Seen.of(page.card.plan), page.grounds, page.objections))
}

fn tally(cleared: Int, unjudged: Int) -> Tally {
  Tally { cleared, needs_second: 0, unjudged, clashing: 0 }
}

// ## Proposing

test "a proposal has the pairs and charts that were tried, and the queue asks for no others" {
  play(() => {
    team = office()
    tried = preview(team.dee, team.rust_and_teal())
    expect team.around(propose_all(team.dee, team.rust_and_teal())) == tried
    expect Set.of(team.queue()[..4])
      == Set.of([(teal, rust), (blue, rust), (gray, rust), (teal, blue)])
    expect team.queue()[4..].sorted() == [(blue, green), (blue, red), (green, red), (gray, red)]
  })
}

test "a proposal is refused whole, with the reason" {
  play(() => {
    team = office()
    _ = propose_all(team.dee, team.rust_and_teal())
    more = List.filled_by(16, i => add_color(team.kim, "Extra {i}", i))
    all_21: List<(Text, Shade)> =
      (more + [team.cost, team.revenue, team.tax, team.other, team.spare]).map(id => (id, 0xFFFFFF))
    entries = team.history_size()
    refusals: List<(List<(Text, Shade)>, Text)> = [
      (team.rust_and_teal().reversed(), "An open proposal already has exactly these shades."),
      ([(team.cost, 0), (team.cost, 1)], "Cost is listed more than once."),
      ([(team.cost, 0), (team.tax, blue)], "Tax is already #1F77B4."),
      ([(team.cost, 0), ("gone", 1)], "That color isn't in the palette."),
      ([], "Give at least one color a new shade."),
      (all_21, "A proposal can change up to 20 colors, and this has 21."),
    ]
    for (listed, why) in refusals {
      expect propose_all(team.dee, listed) fails e and e.message == why
    }

    expect team.history_size() == entries and team.ray.send(Server.proposals.list()).size == 1
    _ = propose_all(team.dee, all_21[1..])
  })
}

// ## Adopting

test "two colors change together once each pair has a second person, and the record lasts" {
  play(() => {
    team = office()
    id = propose_all(team.dee, team.rust_and_teal().reversed())
    say(team.ray, rust, green, :alike)
    expect team.page(id).cautions.is_empty()
    clear(team.dee, [(rust, teal)])
    expect adopt(team.kim, id) fails e
      and e.message
        == "As things stand now, it isn't cleared for Revenue and Tax; Cost and Tax; Cost and Other, and needs a second person for Cost and Revenue."
    clear(team.ray, its_pairs.filter(it => it != (rust, teal)))
    expect adopt(team.kim, id) fails e
      and e.message == "As things stand now, it needs a second person for Cost and Revenue."
    expect team.cost_and_revenue() == (red, green)

    clear(team.sam, [(rust, teal)])
    entries = team.history_size()
    adopt(team.kim, id)
    kill()
    start([])
    expect team.ray.send(Server.palette.swatches()).map(it => it.shade)
      == [rust, gray, teal, brown, blue]
    expect team.history_size() == entries + 1
    page = team.page(id)
    expect page.card.plan.changes.map(it => (it.color.name, it.color.shade, it.shade))
      == [("Revenue", green, teal), ("Cost", red, rust)]
    expect page.clearances.map(
      it => "{it.first.name} {hex(it.first.shade)}, {it.second.name} {hex(it.second.shade)}: {it.reviewers.sorted().join(" ")}"
    )
      == [
        "Revenue #009E73, Tax #1F77B4: ray",
        "Cost #D55E00, Revenue #009E73: dee sam",
        "Cost #D55E00, Tax #1F77B4: ray",
        "Cost #D55E00, Other #7F7F7F: ray",
      ]
  })
}

test "two neighbors swap shades, and only the new pair needs judgment" {
  play(() => {
    team = office()
    clear(team.ray, team.queue())
    id = propose_all(team.dee, [(team.cost, green), (team.revenue, red)])
    expect team.around(id).tally == tally(3, 1) and team.queue() == [(green, gray)]
    clear(team.ray, team.queue())
    adopt(team.kim, id)
    expect team.cost_and_revenue() == (green, red)
  })
}

test "two colors can take one shade only if they share no chart" {
  play(() => {
    team = office()
    in_use = team.queue().size
    apart = propose_all(team.dee, [(team.revenue, 0), (team.other, 0)])
    expect team.around(apart).pairs.size == 3 and team.queue().size == in_use + 2
    clear(team.ray, [(0, red), (0, blue)])
    expect team.page(apart).card.status == :open(tally(3, 0))

    together = propose_all(team.dee, [(team.cost, 0), (team.revenue, 0)])
    clear(team.ray, team.queue())
    expect team.around(together).pairs[0].standing == :same_shade
    expect adopt(team.kim, together) fails e
      and e.message == "As things stand now, it isn't cleared for Cost and Revenue."
    adopt(team.kim, apart)
  })
}

test "a keeper is refused if a chart has gained a color since their screen was drawn" {
  play(() => {
    team = office()
    id = propose_all(team.dee, team.rust_and_teal())
    clear(team.ray, its_pairs)
    drawn = team.page(id)
    was = team.dee.send(Server.charts.one(team.profit)).card.details
    now = Details { ..was, color_ids: was.color_ids + [team.spare] }
    _ = team.dee.send(Server.charts.update(team.profit, Edit.of(was, now)))
    expect team.adopt_from(drawn) fails e
      and e.message.ends_with("Cost and Spare; Revenue and Spare.")
    expect team.cost_and_revenue() == (red, green) and team.around(id).tally == tally(4, 2)
  })
}

test "so they are if one color has a new shade beside it, even one that's cleared for another" {
  play(() => {
    team = office()
    id = propose_all(team.dee, [(team.revenue, 0), (team.other, 0)])
    clear(team.ray, [(0, red), (0, blue)])
    drawn = team.page(id)
    _ = add_chart(team.dee, "Levies", [team.other, team.tax])
    expect team.adopt_from(drawn) fails e and e.message.starts_with("Its pairs or their judgments")
    adopt(team.kim, id)
  })
}

test "and if someone has objected to a pair that's near two of its new shades" {
  play(() => {
    team = office()
    id = propose_all(team.dee, team.rust_and_teal())
    clear(team.ray, its_pairs)
    drawn = team.page(id)
    say(team.sam, rust + 1, teal + 1, :alike)
    expect team.adopt_from(drawn) fails e and e.message.starts_with("It has a new warning")
    expect team.page(id).cautions == [
      "sam can't tell #D55E01 from #009E74, and hasn't judged the similar shades of Cost and Revenue.",
      "Nobody who has said they're colorblind has judged its shades for Cost and Other; Cost and Revenue; Cost and Tax; Revenue and Tax.",
    ]
    adopt(team.kim, id)
  })
}

test "nobody sees part of an adoption, even if the server crashes or its disk fails" {
  play(() => {
    team = office()
    id = propose_all(team.dee, team.rust_and_teal())
    clear(team.ray, its_pairs)
    (page, entries) = (team.page(id), team.history_size())
    adoption = Server.proposing.adopt(Seen.of(page.card.plan), page.grounds, [])
    same_call = team.kim.with_header("idempotency-key", "adoption")
    _ = simulate(() => same_call.post_call(adoption))
    outcome = (team.cost_and_revenue(), team.page(id).clearances.size, team.history_size())
    expect outcome == ((red, green), 0, entries) or outcome == ((rust, teal), 4, entries + 1)
    same_call.send(adoption)
    expect team.cost_and_revenue() == (rust, teal) and team.history_size() == entries + 1
  })
}

// ## Overlaps

test "a proposal keeps its pairs and can be adopted after one of its colors has got its shade" {
  play(() => {
    team = office()
    (both, alone) =
      (propose_all(team.dee, team.rust_and_teal()), propose(team.dee, team.cost, rust))
    clear(team.ray, its_pairs + [(rust, green)])
    drawn = team.page(both)
    adopt(team.kim, alone)
    expect team.adopt_from(drawn) fails e and e.code == "changed_elsewhere"
    expect team.page(both).card.status == :open(tally(4, 0))
    say(team.sam, rust, gray, :alike)
    expect adopt(team.kim, both) fails e and e.message.ends_with("for Cost and Other.")
    say(team.sam, rust, gray, :distinct)
    adopt(team.kim, both)
    expect team.cost_and_revenue() == (rust, teal)
  })
}

test "one whose colors all have their shades stays open, with nothing left to change"
    with test_tabs {
  play(() => {
    team = office()
    (both, alone) =
      (propose_all(team.dee, team.rust_and_teal()), propose(team.dee, team.cost, rust))
    clear(team.ray, its_pairs + [(red, teal), (red, blue), (red, gray)])
    adopt(team.kim, both)
    expect adopt(team.kim, alone) fails e and e.message.starts_with("Nothing is left to change")
    tab = team.kim.open_tab("/proposals")
    expect tab.texts(css(".proposal-list .badge")) == ["Nothing left to change", "Adopted"]
    tab.visit("/proposals/{alone}")
    expect tab.texts(css(".outlook"))
      == ["Nothing left to change. It can only be declined or withdrawn."]
    expect tab.is_disabled("Adopt this shade") and tab.is_enabled("Decline")

    match each("declined", "withdrawn", "adopted") {
      "declined" => team.kim.send(Server.proposing.decline(alone, ""))
      "withdrawn" => team.dee.send(Server.proposing.withdraw(alone))
      else => {
        adopt(team.kim, propose(team.dee, team.cost, red))
        adopt(team.kim, alone)
      }
    }

    expect team.page(alone).card.status is :closed(_)
  })
}

test "a proposal lists each other open one for its colors or their neighbors once" {
  play(() => {
    team = office()
    own = propose_all(team.dee, [(team.revenue, 0), (team.spare, 0)])
    for_neighbors = propose_all(team.dee, [(team.cost, 1), (team.tax, 2), (team.revenue, 3)])
    for_own_color = propose(team.dee, team.spare, 1)
    _ = propose(team.dee, team.other, 1)
    team.dee.send(Server.proposing.withdraw(propose(team.dee, team.cost, 2)))
    expect team.page(own).nearby.map(it => it.plan.id) == [for_own_color, for_neighbors]
  })
}
