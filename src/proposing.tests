// Making a proposal, and withdrawing or declining it. adopting.tests has the rest.
import server/scenarios
import ../share/shades { Shade }
import ./helpers {
  add_color, blue, deeds, gray, green, navy, preview, propose, propose_all, queue_of, red, rust,
  stakes_of, teal,
}
import ./main { play }
import ./people
import ./teams { finance, office }

with scenarios

test "a color's own shade can't be proposed, and nor can one that's already open" {
  play(() => {
    team = finance()
    expect propose(team.dee, team.revenue, blue) fails e
      and e.message == "Revenue is already #1F77B4."
    id = propose(team.dee, team.revenue, navy)
    expect propose(team.kim, team.revenue, navy) fails e
      and e.message == "#0B3C6F has already been proposed for Revenue."
    team.dee.send(Server.proposing.withdraw(id))
    _ = propose(team.kim, team.revenue, navy)
  })
}

test "only its author withdraws a proposal, only a keeper declines it, and it closes once" {
  play(() => {
    team = finance()
    id = propose(team.dee, team.revenue, navy)
    expect team.kim.send(Server.proposing.withdraw(id)) fails e and e.kind is :forbidden
    expect team.dee.send(Server.proposing.decline(id, "")) fails e and e.kind is :forbidden
    team.kim.send(Server.proposing.decline(id, "Off brand"))
    expect team.dee.send(Server.proposing.withdraw(id)) fails e
      and e.message == "This proposal has already been declined."
  })
}

test "its author can still withdraw a proposal after they've stopped being a designer" {
  play(() => {
    team = finance()
    id = propose(team.dee, team.revenue, navy)
    team.kim.send(Server.people.set_role(people.id_of(team.kim, "dee"), :reviewer))
    team.dee.send(Server.proposing.withdraw(id))
  })
}

test "a color stays while a proposal for it is open, and a closed one outlives it" {
  play(() => {
    team = finance()
    spare = pairs.Swatch { id: add_color(team.dee, "Spare", blue), name: "Spare", shade: blue }
    id = propose(team.dee, spare.id, navy)
    removal = Server.palette.remove(Seen.of(spare))
    expect team.dee.send(removal) fails e and e.message.starts_with("Spare can't be removed")
    team.dee.send(Server.proposing.withdraw(id))
    team.dee.send(removal)
    expect team.ray.send(Server.proposals.one(id)).card.plan.changes[0].color == spare
  })
}

test "a proposal has the pairs and charts that were tried, and the queue asks for no others" {
  play(() => {
    team = office()
    tried = preview(team.dee, team.rust_and_teal())
    expect stakes_of(team.kim, propose_all(team.dee, team.rust_and_teal())) == tried
    expect Set.of(queue_of(team.ray)[..4])
      == Set.of([(teal, rust), (blue, rust), (gray, rust), (teal, blue)])
    expect queue_of(team.ray)[4..].sorted()
      == [(blue, green), (blue, red), (green, red), (gray, red)]
  })
}

test "a proposal is refused whole, with the reason" {
  play(() => {
    team = office()
    _ = propose_all(team.dee, team.rust_and_teal())
    more = List.filled_by(16, i => add_color(team.kim, "Extra {i}", i))
    all_21: List<(Text, Shade)> =
      (more + [team.cost, team.revenue, team.tax, team.other, team.spare]).map(id => (id, 0xFFFFFF))
    entries = deeds(team.ray).size
    refusals: List<(List<(Text, Shade)>, Text)> = [
      (team.rust_and_teal().reversed(), "An open proposal already has exactly these shades."),
      ([(team.cost, 0), (team.cost, 1)], "Cost is listed more than once."),
      ([(team.cost, 0), (team.tax, blue)], "Tax is already #1F77B4."),
      ([(team.cost, 0), ("gone", 1)], "That color isn't in the palette."),
      ([], "Give at least one color a new shade."),
      (all_21, "A proposal can change up to 20 colors, and this has 21."),
    ]
    for (listed, why) in refusals {
      expect propose_all(team.dee, listed) fails e and e.message == why
    }

    expect deeds(team.ray).size == entries and team.ray.send(Server.proposals.list()).size == 1
    _ = propose_all(team.dee, all_21[1..])
  })
}
