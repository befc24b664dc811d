// A name is judged by what a reader sees of it, wherever it's entered.
import calls { Edit }
import json
import test_tabs
import server/scenarios { Reply, anonymous, checkpoint, wait }
import ./account { mailed_code }
import ./charts { Details }
import ./helpers { add_color, is_refused, navy }
import ./importing
import ./main { play }
import ./palette { Label }
import ./people
import ./teams { finance }

with scenarios

// These take no room: a soft hyphen, a zero-width space, a word joiner and a direction mark.
const unseen: [Str] = ["\u{AD}", "\u{200B}", "\u{2060}", "\u{200E}"]

// These are drawn as a gap.
const gaps: [Str] = [" ", "  ", "\u{A0}", "\t", "\n", "\u{2003}", "\u{2800}", "\u{3164}"]

test "no color can be added or renamed so that it reads as another" {
  play(() => {
    team = finance()
    _ = add_color(team.dee, "Net profit", navy)
    cost = Label { name: "Cost", usage: "" }
    for gap in gaps {
      for mark in unseen {
        for name in ["net{gap}pro{mark}fit", "{mark}{gap}Net {mark} profit{gap}"] {
          renaming = Server.palette.relabel(team.cost, Edit.of(cost, Label { ..cost, name }))
          expect is_refused(team.dee.post_call(renaming), "already a color")
          expect is_refused(team.dee.post_call(Server.palette.add(0, name, "")), "already a color")
          wait(100ms)  // to stay within the limit on saves
        }
      }
    }

    expect is_refused(
      team.dee.post_call(Server.palette.add(0, "Net-profit", "")),
      "already a color",
    )
    for name in ["Net profit %", "Netprofit", "Net profits", "Nét profit", "净利润", "👍", "👎"] {
      _ = add_color(team.dee, name, navy)
    }
  })
}

test "no color, chart, dashboard or person can be given a name that shows nothing" {
  play(() => {
    (team, since) = (finance(), checkpoint())
    (cost, ids) = (Label { name: "Cost", usage: "" }, [team.revenue, team.cost])
    profit = Details { name: "Profit", dashboard: "Finance", color_ids: ids }
    anonymous().send(Server.account.join("New", "new@example.com", "a-password", none))
    code = mailed_code("new", since)
    for name in ["\u{2800}", "\u{3164}", "\u{1}", "\u{AD} \u{2800}", "\u{200E}\u{3164}"] {
      replies = [
        team.dee.post_call(Server.palette.add(0, name, "")),
        team.dee.post_call(Server.palette.relabel(team.cost, Edit.of(cost, Label {
          ..cost,
          name,
        }))),
        team.dee.post_call(Server.importing.paste("\{{json.encode(name)}: \"red\"}")),
        team.dee.post_call(Server.charts.add(Details { ..profit, name })),
        team.dee.post_call(Server.charts.update(team.profit, Edit.of(profit, Details {
          ..profit,
          dashboard: name,
        }))),
        team.ray.post_call(Server.account.rename(Edit.of("ray", name))),
        team.kim.post_call(Server.people.invite(name, "zed@example.com", :reviewer)),
        anonymous().post_call(Server.account.join(name, "new@example.com", "a-password", code)),
      ]
      expect replies.map(reply => is_refused(reply, "can be seen")) == replies.map(_ => true)
    }
  })
}

test "each form says why it refuses a name that shows nothing" with test_tabs {
  play(() => {
    team = finance()
    (address, opener, field, button) = each(
      ("/account", "", "What your teammates call you", "Save name"),
      ("/colors/{team.cost}", "Edit", "Name", "Save"),
      ("/charts/{team.profit}", "Edit", "Dashboard", "Save chart"),
    )
    tab = team.dee.open_tab(address)
    if opener != "" { tab.click(opener) }
    tab.type(field, "\u{2800}")
    tab.click(button)
    expect tab.is_visible("Enter a name that can be seen.")
  })
}
