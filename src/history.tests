import calls { Edit, Seen }
import test_tabs { css }
import server/scenarios { wait }
import ./charts { Details }
import ./helpers { add_color, adopt, designer, green, navy, propose, record_of, say }
import ./judging
import ./main { play }
import ./screens { patches }
import ./teams { finance }

with scenarios

test "the history has what was done, newest first, and nothing that was refused" with test_tabs {
  play(() => {
    team = finance()
    was = team.dee.send(Server.charts.one(team.profit)).card.details
    swapped = Details { ..was, color_ids: [team.revenue, team.margin] }
    for to in [was, swapped] {
      _ = team.dee.send(Server.charts.update(team.profit, Edit.of(was, to)))
    }

    id = propose(team.dee, team.revenue, navy)
    expect adopt(team.kim, id) fails _
    say(team.ray, navy, green, :distinct)
    adopt(team.kim, id)
    say(team.ray, navy, green, :alike)
    team.ray.send(Server.judging.take_back(Seen.of(record_of(team.ray, navy, green).ballot)))
    expect team.ray.open_tab("/history").texts(css(".history p"))[..9] == [
      "ray took back their judgment of #0B3C6F and #2CA02C",
      "ray couldn't tell #0B3C6F from #2CA02C",
      "kim adopted #0B3C6F for Revenue",
      "ray could tell #0B3C6F from #2CA02C",
      "dee proposed #0B3C6F for Revenue",
      "dee edited the chart Profit, which has Revenue, Margin",
      "dee added the chart Spending, which has Cost, Margin",
      "dee added the chart Profit, which has Revenue, Cost",
      "dee added the color Margin, #2CA02C",
    ]
  })
}

test "the history's second page starts where the first one ends" with test_tabs {
  play(() => {
    dee = designer("dee")
    for number in 1..=51 {
      _ = add_color(dee, "{number}", 0)
      wait(50ms)  // to stay within the limit on saves
    }

    tab = dee.open_tab("/history")
    expect tab.count(css(".history li")) == 50
    tab.click("Older")
    expect tab.texts(css(".history p")) == ["dee added the color 1, #000000"]
  })
}

test "each entry in the history shows its own time and shades" with test_tabs {
  set_time_limit(2m)  // Reading a style takes Chromium, which can be slow to start.
  play(() => {
    dee = designer("dee")
    id = add_color(dee, "Margin", green)
    wait(10m)
    _ = propose(dee, id, navy)
    tab = dee.open_tab("/history")
    expect tab.texts(css(".history time")) == ["now", "10 minutes ago"]
    expect patches(tab, ".history li:first-child .history-shades") == [green, navy]
    expect patches(tab, ".history li:last-child .history-shades") == [green]
  })
}
