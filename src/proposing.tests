import tasks
import test_tabs { css }
import server/scenarios { wait }
import ./helpers {
  add_chart, add_color, adopt, blue, green, navy, orange, preview, propose, say, shade_of,
}
import ./main { play }
import ./people
import ./screens { inks, patches }
import ./teams { finance }

with scenarios

test "a proposal needs only its neighbors' pairs, and keeps what's been said of those shades" {
  play(() => {
    team = finance()
    say(team.ray, blue, orange, :distinct)
    say(team.ray, navy, green, :distinct)
    for_revenue = preview(team.dee, [(team.revenue, navy)])
    expect for_revenue.pairs.map(it => "{it.second.name} {it.standing.name}") == ["Cost unjudged"]
    expect for_revenue.charts.map(it => it.details.name) == ["Profit"]
    for_cost = preview(team.dee, [(team.cost, navy)])
    expect for_cost.pairs.map(it => "{it.second.name} {it.standing.name}")
      == ["Revenue unjudged", "Margin cleared"]
  })
}

test "a color's own shade can't be proposed, and nor can one that's already open" {
  play(() => {
    team = finance()
    expect propose(team.dee, team.revenue, blue) fails e
      and e.message == "Revenue is already #1F77B4."
    id = propose(team.dee, team.revenue, navy)
    expect propose(team.kim, team.revenue, navy) fails e
      and e.message == "#0B3C6F has already been proposed for Revenue."
    team.dee.send(Server.proposing.withdraw(id))
    _ = propose(team.kim, team.revenue, navy)
  })
}

test "only its author withdraws a proposal, only a keeper declines it, and it closes once" {
  play(() => {
    team = finance()
    id = propose(team.dee, team.revenue, navy)
    expect team.kim.send(Server.proposing.withdraw(id)) fails e and e.kind is :forbidden
    expect team.dee.send(Server.proposing.decline(id, "")) fails e and e.kind is :forbidden
    team.kim.send(Server.proposing.decline(id, "Off brand"))
    expect team.dee.send(Server.proposing.withdraw(id)) fails e
      and e.message == "This proposal has already been declined."
  })
}

test "its author can still withdraw a proposal after they've stopped being a designer" {
  play(() => {
    team = finance()
    id = propose(team.dee, team.revenue, navy)
    team.kim.send(Server.people.set_role(people.id_of(team.kim, "dee"), :reviewer))
    team.dee.send(Server.proposing.withdraw(id))
  })
}

test "a color stays while a proposal for it is open, and a closed one outlives it" {
  play(() => {
    team = finance()
    spare = pairs.Swatch { id: add_color(team.dee, "Spare", blue), name: "Spare", shade: blue }
    id = propose(team.dee, spare.id, navy)
    removal = Server.palette.remove(Seen.of(spare))
    expect team.dee.send(removal) fails e and e.message.starts_with("Spare can't be removed")
    team.dee.send(Server.proposing.withdraw(id))
    team.dee.send(removal)
    expect team.ray.send(Server.proposals.one(id)).card.plan.changes[0].color == spare
  })
}

// ## Adopting

test "a keeper adopts a shade only once every one of its pairs is cleared" {
  play(() => {
    team = finance()
    id = propose(team.dee, team.cost, navy)
    expect adopt(team.kim, id) fails e
      and e.message == "As things stand now, #0B3C6F isn't cleared against Revenue, Margin."
    say(team.ray, navy, green, :distinct)
    say(team.ray, navy, blue, :alike)
    say(team.kim, navy, blue, :distinct)
    expect adopt(team.kim, id) fails e and e.message.ends_with("against Revenue.")
    say(team.ray, navy, blue, :distinct)
    expect adopt(team.dee, id) fails e and e.message == "Only a palette keeper can do that."
    adopt(team.kim, id)
    expect shade_of(team.ray, team.cost) == navy
    expect adopt(team.kim, id) fails e and e.message == "This proposal has already been adopted."
  })
}

test "a neighbor that's added after the pairs were cleared has to be cleared too" {
  play(() => {
    team = finance()
    id = propose(team.dee, team.revenue, navy)
    say(team.ray, navy, orange, :distinct)
    _ = add_chart(team.dee, "Growth", [team.margin, team.revenue])
    expect adopt(team.kim, id) fails e and e.message.ends_with("against Margin.")
  })
}

test "of two neighbors' shades that are adopted at once, the second needs a fresh judgment" (
  is_swapped: Bool,
) {
  play(() => {
    team = finance()
    ids = [propose(team.dee, team.revenue, navy), propose(team.dee, team.cost, navy + 1)]
    for (a, b) in [(navy, orange), (navy + 1, blue), (navy + 1, green)] {
      say(team.ray, a, b, :distinct)
    }

    var pages = ids.map(id => team.kim.send(Server.proposals.one(id)))
    if is_swapped { pages.reverse() }
    simulate(only: [], () => {
      replies = tasks.map_index(2, i => {
        team.kim.post_call(
          Server.proposing.adopt(Seen.of(pages[i].card.plan), pages[i].grounds, [])
        )
      })

      expect replies.count(reply => reply.status() == 200) == 1
      expect replies.count(reply => reply.contains("cleared against")) == 1
    })
  })
}

test "a color with no neighbors needs no judgment, but a keeper has to see what they replace" {
  play(() => {
    team = finance()
    spare = add_color(team.dee, "Spare", blue)
    (first, rival) = (propose(team.dee, spare, navy), propose(team.dee, spare, green))
    stale = Seen.of(team.kim.send(Server.proposals.one(rival)).card.plan)
    adopt(team.kim, first)
    expect team.kim.send(Server.proposing.adopt(stale, [], [])) fails e
      and e.code == "changed_elsewhere"
    adopt(team.kim, rival)
    expect shade_of(team.ray, spare) == green
  })
}

test "an adoption is saved whole and once, even if the server crashes or its disk fails" {
  play(() => {
    team = finance()
    id = propose(team.dee, team.revenue, navy)
    say(team.ray, navy, orange, :distinct)
    page = team.kim.send(Server.proposals.one(id))
    adoption = Server.proposing.adopt(Seen.of(page.card.plan), page.grounds, [])
    same_call = team.kim.with_header("idempotency-key", "adoption")
    _ = simulate(() => same_call.post_call(adoption))
    same_call.send(adoption)
    card = team.ray.send(Server.proposals.one(id)).card
    expect card.status is :closed(ending) and ending.outcome == :adopted
    expect card.plan.changes[0].color.shade == blue and shade_of(team.ray, team.revenue) == navy
  })
}

// ## Through the page

test "a designer tries shades, and proposes one once, whatever the network does" with test_tabs {
  play(() => {
    team = finance()
    say(team.ray, green, orange, :alike)
    tab = team.dee.open_tab("/colors/{team.revenue}")
    tab.click("Propose a shade")
    tab.click("Propose it")
    expect tab.is_visible("Revenue is already #1F77B4.")
    for (shade, standing) in [
      ("#2ca02c", "Too alike"), ("ff7f0e", "Same shade"), ("#0B3C6F", "Needs judgment"),
    ] {
      tab.type("New shade", shade)
      expect tab.texts(css(".pair-list .standing")) == [standing]
    }

    tab.type("Why (optional)", "For print")
    tab.set_network(each(:lost_request(1), :lost_reply(1), :repeat(5s)))
    tab.click("Propose it")
    wait(45s)
    expect tab.is_visible("A new shade for Revenue") and tab.is_visible("For print")
    expect team.ray.send(Server.proposals.list()).map(card => card.plan.changes[0].shade) == [navy]
  })
}

test "a shade that couldn't be checked yet isn't shown as cleared" with test_tabs {
  play(() => {
    team = finance()
    say(team.ray, navy, orange, :distinct)
    tab = team.dee.open_tab("/colors/{team.revenue}/propose")
    tab.type("New shade", hex(navy))
    tab.set_network(:offline)
    tab.type("New shade", "#FF7F0F")
    expect tab.is_visible("Checking #FF7F0F. Until then, these are for #0B3C6F.")
    tab.set_network(:ok)
    wait(30s)
    expect tab.is_visible("These are for #FF7F0F.")
    expect tab.texts(css(".pair-list .standing")) == ["Needs judgment"]
  })
}

test "whenever the network fails, the screen says which shade its standings are for"
    with test_tabs {
  set_time_limit(2m)
  tries = [each(0..4), each(0..4)].map(i => [blue, navy, green, orange][i])
  lost_from = each(0..=2)
  play(() => {
    team = finance()
    say(team.ray, navy, orange, :distinct)
    say(team.ray, green, orange, :alike)
    tab = team.dee.open_tab("/colors/{team.revenue}/propose")
    var checked = blue
    for number, shade in tries {
      if number == lost_from { tab.set_network(:offline) }
      if number < lost_from { checked = shade }
      tab.type("New shade", hex(shade))
      standing = match checked {
        helpers.navy => "Cleared"
        helpers.green => "Too alike"
        helpers.orange => "Same shade"
        else => "Needs judgment"
      }

      expect tab.texts(css(".pair-list .standing")) == [standing]
      expect inks(tab, ".chart-figure g", "fill") == [checked, orange]
      expect tab.screen().contains("hese are for {hex(checked)}.")
      expect tab.screen().contains("Checking {hex(shade)}.") == (shade != checked)
    }
  })
}

test "a suggested shade fills the field, and still needs people's judgment" with test_tabs {
  play(() => {
    team = finance()
    tab = team.dee.open_tab("/colors/{team.margin}/propose")
    tab.click(css(".suggestions button:nth-child(2)"))
    expect tab.value("New shade") == tab.texts(css(".suggestions code"))[0]
    expect tab.texts(css(".pair-list .standing")) == ["Needs judgment"]
  })
}

test "a shade that's tried is drawn in place of the old one, whether it's typed or picked"
    with test_tabs {
  play(() => {
    team = finance()
    tab = team.ray.open_tab("/colors/{team.revenue}/propose")
    for (field, shade) in [("New shade", navy), ("Pick a shade", green)] {
      tab.type(field, hex(shade).lower_ascii())
      expect tab.texts(css(".before-after p")) == ["From #1F77B4", "To {hex(shade)}"]
      expect shades.parse(tab.value("Pick a shade")) == shade
      expect inks(tab, ".chart-figure g", "fill") == [shade, orange]
    }

    tab.type("New shade", "#12")
    expect tab.texts(css(".before-after p")) == ["From #1F77B4", "To #1F77B4"]
    expect tab.is_visible("Only a designer can propose it.") and not tab.is_visible("Propose it")
  })
}

test "the suggestions are for the color's neighbors, and each shows its own shade" with test_tabs {
  set_time_limit(2m)  // Reading a style takes Chromium, which can be slow to start.
  play(() => {
    team = finance()
    red = add_color(team.dee, "Red", 0xD62728)
    _ = add_chart(team.dee, "Alarms", [red, team.margin])
    tab = team.dee.open_tab("/colors/{red}/propose")
    expect tab.texts(css(".suggestions code")) == ["#850028", "#FF79A7", "#A80041", "#A80000"]
    expect patches(tab, ".suggestions button:last-child") == [0xA80000]
  })
}
