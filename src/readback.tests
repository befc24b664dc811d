// Works out from the plain model what each query should say, and expects that of the server.
import server/scenarios { TestClient }
import ../share/shades { Shade, hex }
import ./charts { ChartCard }
import ./helpers { preview }
import ./history
import ./judging { Opinion }
import ./model { Chart, Color, Judgment, Model, Person, Proposal, are_close }
import ./overview { ColorCard, Overview, PairRow }
import ./pairs { Pair, Tally }
import ./palette
import ./players { Players, ballot, details, plan, swatch, verdict, vision_choice }
import ./proposals { ProposalCard }
import ./register { NamedShade }
import ./review
import ./surroundings { Surroundings }
import ./visions

pub fn check_every_query(team: Players, model: Model, who: Person) {
  client = team.of(who)
  check_palette(client, model)
  check_charts(client, model)
  check_proposals(team, model, who)
  check_judgments(client, model, who)
  check_queue(client, model, who)
  expect client.send(Server.visions.mine()).choice == vision_choice(model, who)
  entries = client.send(Server.history.list(none)).entries
  expect entries.map(players.as_logged) == model.history.reversed()[..min(model.history.size, 50)]
}

// ## Colors and charts

fn check_palette(client: TestClient, model: Model) {
  colors = by_name(model.colors)
  in_use = pairs_in_use(model)
  expect client.send(Server.palette.swatches()) == colors.map(swatch)
  expect client.send(Server.overview.summary()) == Overview {
    colors: colors.map(color => ColorCard {
      swatch: swatch(color),
      chart_count: model.charts_with([color.id]).size,
      tally: tally(model, beside(color, model.neighbors(color.id))),
    }),
    tally: tally(model, in_use),
  }

  rows = client.send(Server.overview.pair_rows()).sorted_by(row => row.names.lower_ascii())
  expect rows.map(row => (row.names, row.first, row.second, Text(row.standing.name), row.charts))
    == in_use.map(
      ((a, b)) => (
        "{a.name} and {b.name}",
        a.shade,
        b.shade,
        Text(model.standing(a.shade, b.shade)),
        chart_names(model, a, b),
      )
    )
  for row in rows {
    said = model.said_of(row.first, row.second)
    expect row.distinct_count == said.count(it => it.can_tell)
    expect row.alike_count == said.count(it => not it.can_tell)
  }

  for color in colors {
    page = client.send(Server.palette.one(color.id))
    expect page.swatch == swatch(color) and page.may_remove != model.is_used(color.id)
    check_surroundings(page.surroundings, model, [(color.id, color.shade)], proposer: none)
  }
}

fn check_charts(client: TestClient, model: Model) {
  listed = model.charts.sorted_by(chart => chart.name.lower_ascii())
  cards = client.send(Server.charts.list())
  expect cards.size == listed.size
  for i, chart in listed {
    series = chart.color_ids.map(id => model.color(id))
    page = client.send(Server.charts.one(chart.id))
    expect cards[i] == chart_card(chart, series, tally(model, every_two(series)))
    expect page.card == cards[i]
    check_pairs(page.pairs, model, every_two(series))
  }
}

// `shades` has either a color's own shade or some that are proposed.
fn check_surroundings(
  around: Surroundings,
  model: Model,
  shades: [(Text, Shade)],
  proposer: Person?,
) {
  (after, its_pairs) = (model.recolored(shades), by_names(model.pairs(shades)))
  expect around.colors == shades.map(it => swatch(after.color(it.0)))
  check_pairs(around.pairs, model, its_pairs, proposer: proposer)
  expect around.tally == tally(model, its_pairs, proposer: proposer)
  at_stake = model.charts.filter(chart => shades.any(it => chart.color_ids.has(it.0)))
  expect around.charts == at_stake.sorted_by(chart => chart.name.lower_ascii()).map(chart => {
    in_chart = its_pairs.filter(((a, b)) => chart.color_ids.has(a.id) and chart.color_ids.has(b.id))
    chart_card(
      chart,
      chart.color_ids.map(id => after.color(id)),
      tally(model, in_chart, proposer: proposer),
    )
  })
}

fn chart_card(chart: Chart, series: [Color], counts: Tally) -> ChartCard {
  ChartCard {
    id: chart.id,
    details: details(chart.name, chart.color_ids),
    series: series.map(swatch),
    tally: counts,
  }
}

// ## Proposals

fn check_proposals(team: Players, model: Model, who: Person) {
  client = team.of(who)
  newest_first = model.proposals.reversed()
  cards = client.send(Server.proposals.list())
  expect cards.map(card => card.plan) == newest_first.map(it => plan(model, it.id))
  for color in model.colors {
    expect client.send(Server.proposals.for_color(color.id))
      == cards.filter(it => model.proposal(it.plan.id).has(color.id))
  }

  for i, proposal in newest_first {
    page = client.send(Server.proposals.one(proposal.id))
    expect page.card == cards[i] and page.card.author == proposal.author.name
    if proposal.closing is some(closing) {
      expect page.card.status is :closed(ending)
        and (ending.outcome.name, ending.by[..]) == (closing.outcome[..], closing.by.name)
      expect page.clearances
          .map(it => (it.first, it.second, it.reviewers.sorted()))
          .sorted_by(it => (it.0.name, it.1.name))
        == closing.cleared_by
          .map(((a, b, people)) => (named(a), named(b), people.map(it => Text(it.name)).sorted()))
          .sorted_by(it => (it.0.name, it.1.name))
      continue
    }

    counts = tally(model, model.pairs(proposal.shades), proposer: proposal.author)
    expect page.card.status
      == if model.has_nothing_left(proposal.id) { :nothing_left } else { :open(counts) }
    expect page.may_withdraw == (proposal.author == who)
    expect page.cautions.sorted() == cautions(model, proposal).sorted()
    expect Set.of(page.grounds) == Set.of(team.grounds(model, proposal.id))
    expect page.objections == team.objections(model, proposal.id).sorted()
    concerned = proposal.shades.flat_map(((id, _)) => [model.color(id)] + model.neighbors(id))
    expect page.nearby == cards.filter(card => {
      other = model.proposal(card.plan.id)
      other != proposal and other.closing is none and concerned.any(it => other.has(it.id))
    })

    check_surroundings(page.surroundings else never, model, proposal.shades, proposal.author)
    changed = proposal.shades.filter(((id, shade)) => model.color(id).shade != shade)
    if proposal.shades.size == 1 and changed.is_empty() {
      check_surroundings(preview(client, proposal.shades), model, proposal.shades, proposer: none)
    } else {
      check_surroundings(preview(client, proposal.shades), model, changed, who)
    }
  }
}

fn named(color: Color) -> NamedShade { NamedShade { name: color.name, shade: color.shade } }

fn cautions(model: Model, proposal: Proposal) -> List<Text> {
  is_single = proposal.shades.size == 1
  var found = List<Text>()
  for (Judgment { who, a, b, .. }, in_any_order) in model.warnings(proposal.id) {
    against = proposal.shades.flat_map(((id, _)) => in_any_order.filter(it => it.0.id == id))
    (lower, higher) = ordered(a, b)
    (own, other) = if are_close(lower, against[0].0.shade) {
      (lower, higher)
    } else {
      (higher, lower)
    }

    objection = "{who.name} can't tell {hex(own)} from {hex(other)}"
    similar = if is_single { "this similar shade against" } else { "the similar shades of" }
    found.push("{objection}, and hasn't judged {similar} {in_words(against, is_single)}.")
  }

  unseen = by_names(model.pairs(proposal.shades)).filter(((a, b)) => {
    model.standing(a.shade, b.shade) == "cleared"
      and not model.said_of(a.shade, b.shade)
        .any(it => model.visions.get(it.who) == some((:deutan, true)))
  })

  if unseen.size > 0 {
    judged = if is_single { "it against" } else { "its shades for" }
    found.push(
      "Nobody who has said they're colorblind has judged {judged} {in_words(unseen, is_single)}."
    )
  }

  found
}

fn in_words(listed: [(Color, Color)], is_single: Bool) -> Text {
  if is_single { return listed.map(it => it.1.name).join(", ") }
  var parts = listed.map(((a, b)) => "{a.name} and {b.name}")
  parts.truncate(min(listed.size, 6))
  if listed.size == 7 { parts.push("and 1 more pair") }
  if listed.size > 7 { parts.push("and {listed.size - 6} more pairs") }
  parts.join("; ")
}

// ## Judgments

fn check_judgments(client: TestClient, model: Model, who: Person) {
  own = model.judgments.filter(it => it.who == who)
  listed = client.send(Server.review.my_judgments())
  expect listed.map(it => ((it.first, it.second), it.verdict, it.note))
    == own.map(it => (ordered(it.a, it.b), verdict(it.can_tell), it.note)).sorted_by(it => it.0)

  latest = model.judgments.last() else return
  record = client.send(Server.judging.record(hex(latest.b), hex(latest.a)))
  expect record.ballot == ballot(model, who, latest.b, latest.a)
  expect record.standing.name == model.standing(latest.a, latest.b)
  check_opinions(record.opinions, model, latest.a, latest.b)
  meeting =
    pairs_in_use(model).filter(((a, b)) => ordered(a.shade, b.shade) == ordered(latest.a, latest.b))
  expect record.places.sorted()
    == meeting.map(((a, b)) => "{a.name} and {b.name}, in {chart_names(model, a, b)}").sorted()
}

fn check_queue(client: TestClient, model: Model, who: Person) {
  proposed = model.open_proposals()
    .flat_map(it => model.pairs(it.shades).map(((a, b)) => ordered(a.shade, b.shade)))
  var waiting = List<(Shade, Shade)>()
  for (a, b) in proposed + pairs_in_use(model).map(((x, y)) => ordered(x.shade, y.shade)) {
    if a != b and model.said_by(who, a, b) is none and not waiting.has((a, b)) {
      waiting.push((a, b))
    }
  }

  queue = client.send(Server.review.queue())
  expect queue.map(it => (it.first, it.second)).sorted() == waiting.sorted()
  expect queue.all(it => it.is_for_proposal == proposed.has((it.first, it.second)))
  expect queue.all(it => it.revision == ballot(model, who, it.first, it.second).revision)
  expect client.send(Server.review.queue_size()) == waiting.size
  places = queue.map(it => if model.standing(it.first, it.second) == "too_alike" {
    2
  } else if it.is_for_proposal {
    0
  } else {
    1
  })

  expect places == places.sorted()
}

// The worst come first, and otherwise they keep their order.
fn check_pairs(listed: [Pair], model: Model, expected: [(Color, Color)], proposer: Person? = none) {
  in_order = ["same_shade", "too_alike", "unjudged", "needs_second", "cleared"].flat_map(
    standing => {
      expected.filter(((a, b)) => model.standing_for(proposer, a.shade, b.shade) == standing)
    }
  )

  expect listed.map(it => (it.first, it.second)) == in_order.map(((a, b)) => (swatch(a), swatch(b)))
  for pair in listed {
    expect pair.standing.name == model.standing_for(proposer, pair.first.shade, pair.second.shade)
    check_opinions(pair.opinions, model, pair.first.shade, pair.second.shade)
  }
}

fn check_opinions(opinions: [Opinion], model: Model, a: Shade, b: Shade) {
  said = model.said_of(a, b)
  objections_first = said.filter(it => not it.can_tell) + said.filter(it => it.can_tell)
  expect opinions.map(it => (it.reviewer, it.verdict, it.note, it.vision))
    == objections_first.map(it => {
      choice = vision_choice(model, it.who)
      (
        Text(it.who.name),
        verdict(it.can_tell),
        it.note,
        if choice.is_shared { choice.kind } else { none },
      )
    })
}

// ## Pairs, worked out plainly

fn by_name(colors: [Color]) -> List<Color> { colors.sorted_by(it => it.name.lower_ascii()) }

fn by_names(listed: [(Color, Color)]) -> List<(Color, Color)> {
  listed.sorted_by(((a, b)) => (a.name.lower_ascii(), b.name.lower_ascii()))
}

fn ordered(a: Shade, b: Shade) -> (Shade, Shade) {
  if a < b { (a, b) } else { (b, a) }
}

fn beside(color: Color, others: [Color]) -> List<(Color, Color)> { others.map(it => (color, it)) }

fn every_two(colors: [Color]) -> List<(Color, Color)> {
  first = colors.first() else return []
  beside(first, colors[1..]) + every_two(colors[1..])
}

fn pairs_in_use(model: Model) -> List<(Color, Color)> {
  every_two(by_name(model.colors)).filter(((a, b)) => model.neighbors(a.id).has(b))
}

fn chart_names(model: Model, a: Color, b: Color) -> Text {
  model.charts_with([a.id, b.id]).map(chart => chart.name).join(", ")
}

fn tally(model: Model, listed: [(Color, Color)], proposer: Person? = none) -> Tally {
  standings = listed.map(((a, b)) => Text(model.standing_for(proposer, a.shade, b.shade)))
  cleared = standings.count(it => it == "cleared")
  needs_second = standings.count(it => it == "needs_second")
  unjudged = standings.count(it => it == "unjudged")
  Tally {
    cleared,
    needs_second,
    unjudged,
    clashing: listed.size - cleared - needs_second - unjudged,
  }
}
