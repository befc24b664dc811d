import tasks
import server/scenarios
import ./helpers { add_chart, add_color, adopt, blue, green, navy, orange, propose, say, shade_of }
import ./main { play }
import ./people
import ./teams { finance }

with scenarios

test "a color's own shade can't be proposed, and nor can one that's already open" {
  play(() => {
    team = finance()
    expect propose(team.dee, team.revenue, blue) fails e
      and e.message == "Revenue is already #1F77B4."
    id = propose(team.dee, team.revenue, navy)
    expect propose(team.kim, team.revenue, navy) fails e
      and e.message == "#0B3C6F has already been proposed for Revenue."
    team.dee.send(Server.proposing.withdraw(id))
    _ = propose(team.kim, team.revenue, navy)
  })
}

test "only its author withdraws a proposal, only a keeper declines it, and it closes once" {
  play(() => {
    team = finance()
    id = propose(team.dee, team.revenue, navy)
    expect team.kim.send(Server.proposing.withdraw(id)) fails e and e.kind is :forbidden
    expect team.dee.send(Server.proposing.decline(id, "")) fails e and e.kind is :forbidden
    team.kim.send(Server.proposing.decline(id, "Off brand"))
    expect team.dee.send(Server.proposing.withdraw(id)) fails e
      and e.message == "This proposal has already been declined."
  })
}

test "its author can still withdraw a proposal after they've stopped being a designer" {
  play(() => {
    team = finance()
    id = propose(team.dee, team.revenue, navy)
    team.kim.send(Server.people.set_role(people.id_of(team.kim, "dee"), :reviewer))
    team.dee.send(Server.proposing.withdraw(id))
  })
}

test "a color stays while a proposal for it is open, and a closed one outlives it" {
  play(() => {
    team = finance()
    spare = pairs.Swatch { id: add_color(team.dee, "Spare", blue), name: "Spare", shade: blue }
    id = propose(team.dee, spare.id, navy)
    removal = Server.palette.remove(Seen.of(spare))
    expect team.dee.send(removal) fails e and e.message.starts_with("Spare can't be removed")
    team.dee.send(Server.proposing.withdraw(id))
    team.dee.send(removal)
    expect team.ray.send(Server.proposals.one(id)).card.plan.changes[0].color == spare
  })
}

// ## Adopting

test "a keeper adopts a shade only once every one of its pairs is cleared" {
  play(() => {
    team = finance()
    id = propose(team.dee, team.cost, navy)
    expect adopt(team.kim, id) fails e
      and e.message == "As things stand now, #0B3C6F isn't cleared against Revenue, Margin."
    say(team.ray, navy, green, :distinct)
    say(team.ray, navy, blue, :alike)
    say(team.kim, navy, blue, :distinct)
    expect adopt(team.kim, id) fails e and e.message.ends_with("against Revenue.")
    say(team.ray, navy, blue, :distinct)
    expect adopt(team.dee, id) fails e and e.message == "Only a palette keeper can do that."
    adopt(team.kim, id)
    expect shade_of(team.ray, team.cost) == navy
    expect adopt(team.kim, id) fails e and e.message == "This proposal has already been adopted."
  })
}

test "a neighbor that's added after the pairs were cleared has to be cleared too" {
  play(() => {
    team = finance()
    id = propose(team.dee, team.revenue, navy)
    say(team.ray, navy, orange, :distinct)
    _ = add_chart(team.dee, "Growth", [team.margin, team.revenue])
    expect adopt(team.kim, id) fails e and e.message.ends_with("against Margin.")
  })
}

test "of two neighbors' shades that are adopted at once, the second needs a fresh judgment" (
  is_swapped: Bool,
) {
  play(() => {
    team = finance()
    ids = [propose(team.dee, team.revenue, navy), propose(team.dee, team.cost, navy + 1)]
    for (a, b) in [(navy, orange), (navy + 1, blue), (navy + 1, green)] {
      say(team.ray, a, b, :distinct)
    }

    var pages = ids.map(id => team.kim.send(Server.proposals.one(id)))
    if is_swapped { pages.reverse() }
    simulate(only: [], () => {
      replies = tasks.map_index(2, i => {
        team.kim.post_call(
          Server.proposing.adopt(Seen.of(pages[i].card.plan), pages[i].grounds, [])
        )
      })

      expect replies.count(reply => reply.status() == 200) == 1
      expect replies.count(reply => reply.contains("cleared against")) == 1
    })
  })
}

test "a color with no neighbors needs no judgment, but a keeper has to see what they replace" {
  play(() => {
    team = finance()
    spare = add_color(team.dee, "Spare", blue)
    (first, rival) = (propose(team.dee, spare, navy), propose(team.dee, spare, green))
    stale = Seen.of(team.kim.send(Server.proposals.one(rival)).card.plan)
    adopt(team.kim, first)
    expect team.kim.send(Server.proposing.adopt(stale, [], [])) fails e
      and e.code == "changed_elsewhere"
    adopt(team.kim, rival)
    expect shade_of(team.ray, spare) == green
  })
}

test "an adoption is saved whole and once, even if the server crashes or its disk fails" {
  play(() => {
    team = finance()
    id = propose(team.dee, team.revenue, navy)
    say(team.ray, navy, orange, :distinct)
    page = team.kim.send(Server.proposals.one(id))
    adoption = Server.proposing.adopt(Seen.of(page.card.plan), page.grounds, [])
    same_call = team.kim.with_header("idempotency-key", "adoption")
    _ = simulate(() => same_call.post_call(adoption))
    same_call.send(adoption)
    card = team.ray.send(Server.proposals.one(id)).card
    expect card.status is :closed(ending) and ending.outcome == :adopted
    expect card.plan.changes[0].color.shade == blue and shade_of(team.ray, team.revenue) == navy
  })
}
