import server/scenarios
import ./helpers { add_chart, add_color, blue, finance, green, orange, say }
import ./main { play }

with scenarios

test "a chart has every pair of its colors, with the worst first" {
  play(() => {
    team = finance()
    twin = add_color(team.dee, "Twin", blue)
    id = add_chart(team.dee, "All", [team.revenue, team.cost, team.margin, twin])
    say(team.ray, blue, orange, :distinct)
    say(team.ray, green, orange, :alike)
    page = team.ray.send(Server.charts.one(id))
    expect page.card.tally == Tally { cleared: 2, unjudged: 2, clashing: 2 }
    expect page.pairs.map(it => "{it.first.name} {it.second.name} {it.standing.name}") == [
      "Revenue Twin same_shade",
      "Cost Margin too_alike",
      "Revenue Margin unjudged",
      "Margin Twin unjudged",
      "Revenue Cost cleared",
      "Cost Twin cleared",
    ]
  })
}

test "a chart can't list a color that isn't in the palette" {
  play(() => {
    team = finance()
    expect add_chart(team.dee, "Odd", [team.revenue, "nothing"]) fails e
      and e.message == "One of those colors is no longer in the palette."
  })
}

test "a chart isn't edited or removed from a screen that's out of date" {
  play(() => {
    team = finance()
    was = team.dee.send(Server.charts.one(team.profit)).card.details
    _ = team.kim.send(Server.charts.update(team.profit, Edit.of(was, Details {
      ..was,
      kind: :pie,
    })))

    renaming = Server.charts.update(team.profit, Edit.of(was, Details { ..was, name: "Loss" }))
    expect team.dee.send(renaming) fails e and e.code == "changed_elsewhere"
    expect team.dee.send(Server.charts.remove(team.profit, Seen.of(was))) fails e
      and e.code == "changed_elsewhere"
  })
}
