import server/scenarios
import ./helpers { add_color, blue, finance, green, navy, orange, propose, say }
import ./main { play }

with scenarios

test "a proposal needs only its neighbors' pairs, and keeps what's been said of those shades" {
  play(() => {
    team = finance()
    say(team.ray, blue, orange, :distinct)
    say(team.ray, navy, green, :distinct)
    for_revenue = team.dee.send(Server.proposing.preview(team.revenue, navy))
    expect for_revenue.pairs.map(it => "{it.second.name} {it.standing.name}") == ["Cost unjudged"]
    expect for_revenue.charts.map(it => it.details.name) == ["Profit"]
    for_cost = team.dee.send(Server.proposing.preview(team.cost, navy))
    expect for_cost.pairs.map(it => "{it.second.name} {it.standing.name}")
      == ["Revenue unjudged", "Margin cleared"]
  })
}

test "a color's own shade can't be proposed, and nor can one that's already open" {
  play(() => {
    team = finance()
    expect propose(team.dee, team.revenue, blue) fails e
      and e.message == "Revenue is already #1F77B4."
    id = propose(team.dee, team.revenue, navy)
    expect propose(team.kim, team.revenue, navy) fails e
      and e.message == "#0B3C6F has already been proposed for Revenue."
    team.dee.send(Server.proposing.withdraw(id))
    _ = propose(team.kim, team.revenue, navy)
  })
}

test "only its author withdraws a proposal, only a keeper declines it, and it closes once" {
  play(() => {
    team = finance()
    id = propose(team.dee, team.revenue, navy)
    expect team.kim.send(Server.proposing.withdraw(id)) fails e and e.kind is :forbidden
    expect team.dee.send(Server.proposing.decline(id, "")) fails e and e.kind is :forbidden
    team.kim.send(Server.proposing.decline(id, "Off brand"))
    expect team.dee.send(Server.proposing.withdraw(id)) fails e
      and e.message == "This proposal has already been declined."
  })
}

test "a color stays while a proposal for it is open, and a closed one outlives it" {
  play(() => {
    team = finance()
    spare = Swatch { id: add_color(team.dee, "Spare", blue), name: "Spare", shade: blue }
    id = propose(team.dee, spare.id, navy)
    removal = Server.palette.remove(calls.Seen.of(spare))
    expect team.dee.send(removal) fails e and e.message.starts_with("Spare can't be removed")
    team.dee.send(Server.proposing.withdraw(id))
    team.dee.send(removal)
    expect team.ray.send(Server.proposals.one(id)).card.change.color == spare
  })
}
