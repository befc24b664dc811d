import calls { Edit, Seen }
import test_tabs
import server/access_test { Customer }
import server/scenarios { TestClient, anonymous, becomes_true, wait }
import server/two_worlds
import ./account { joined, signed_in }
import ./charts { Details }
import ./helpers {
  add_chart, add_color, adopt, blue, green, navy, new_shades, orange, preview, propose, propose_all,
  red, say, take_back,
}
import ./importing
import ./judging { Ballot }
import ./main { play }
import ./people { invited }

// The team shares one register, so this tests its roles. It finds each export by itself.
test "each route refuses the roles that may not use it" with scenarios {
  set_time_limit(5m)
  access_test.run(play, set_up_team, [:shared("/*")])
}

// This plays a scene twice, changing only a secret, and fails if any route then sends an outsider
// something different.
test "only keepers can tell what a member's email address is" with scenarios {
  set_time_limit(5m)
  two_worlds.run(play, worlds => {
    (admin, (bo, _)) = (signed_in("admin"), invited("bo"))
    _ = worlds.secretly_either(
      owner: admin,
      outsiders: [bo, anonymous()],
      () => admin.post_call(Server.people.invite("Ann", "ann@example.com", :reviewer)),
      () => admin.post_call(Server.people.invite("Ann", "amy@example.com", :reviewer)),
    )

    try_awkward_mutations([bo, anonymous()])
  })
}

// privacy.stet proves this of the exports. This also covers the server around them.
test "someone who hasn't been let in can't tell whether the register has anything in it"
    with scenarios {
  set_time_limit(5m)
  two_worlds.run(play, worlds => {
    (admin, newcomer) = (signed_in("admin"), joined("new"))
    _ = invited("bo")  // This shows the test how a mailed link is used.
    _ = worlds.secretly(owner: admin, outsiders: [newcomer, anonymous()], () => {
      ids = [add_color(admin, "Revenue", blue), add_color(admin, "Cost", orange)]
      _ = add_chart(admin, "Profit", ids)
      say(admin, navy, orange, :distinct)
      admin.post_call(Server.proposing.propose(new_shades([(ids[0], navy)]), ""))
    })

    try_awkward_mutations([newcomer, anonymous()])
  })
}

test "the open page of someone who hasn't been let in gets none of the register"
    with scenarios, test_tabs {
  play(() => {
    (admin, tab) = (signed_in("admin"), joined("new").open_tab("/"))
    _ = add_color(admin, "Revenue", blue)
    wait(30s)
    expect not tab.received_text().contains("Revenue")
    admin.send(Server.people.set_role(people.id_of(admin, "new"), :reviewer))
    expect becomes_true(20s, () => tab.received_text().contains("Revenue"))
  })
}

// two_worlds can't make up a valid chart, import, proposal or ballot by itself.
fn try_awkward_mutations(outsiders: [TestClient]) {
  chart = Details { name: "Profit", dashboard: "Finance", color_ids: ["a", "b"] }
  ballot = Ballot { first: navy, second: orange, revision: 0 }
  for outsider in outsiders {
    _ = outsider.post_call(Server.charts.add(chart))
    _ = outsider.post_call(Server.charts.update("id", Edit.of(chart, chart)))
    _ = outsider.post_call(Server.charts.remove("id", Seen.of(chart)))
    _ = outsider.post_call(Server.importing.paste(`{"Revenue": "#0B3C6F"}`))
    _ = outsider.post_call(Server.proposing.propose(new_shades([("a", navy)]), ""))
    _ = outsider.post_call(Server.judging.take_back(Seen.of(ballot)))
    _ = outsider.post_call(Server.judging.undo(Seen.of(ballot)))
    _ = outsider.post_call(Server.judging.judge(Seen.of(ballot), :alike, ""))
  }
}

// Each of these lists what a role may use after `except`, so a route that's added later has to be
// listed here, or else refuse them.
const beyond_waiting = """
  /_calls/* except /_calls/account/* /_calls/visions/* /_calls/reset/*
  /_calls/session /_calls/sign_out
  """

const beyond_reviewers = """
  {beyond_waiting} /_calls/judging/* /_calls/review/* /_calls/overview/* /_calls/proposals/*
  /_calls/palette/swatches /_calls/palette/one /_calls/charts/list /_calls/charts/one
  /_calls/history/list /_calls/proposing/preview /_calls/proposing/withdraw
  """

// This is called twice, on one server.
fn set_up_team(name: Str) -> Customer {
  (newcomer, admin) = (joined("new-{name}"), signed_in("admin"))
  (reviewer, _) = invited("reviewer-{name}")
  (designer, _) = invited(name, :designer)
  (keeper, _) = invited("keeper-{name}", :keeper)
  (leaver, leaver_id) = invited("left-{name}", :keeper)
  admin.send(Server.people.set_disabled(leaver_id, true))
  signed_out = signed_in(name)
  expect signed_out.post("/_calls/sign_out", "").status() == 204
  say(reviewer, blue, orange, :distinct)
  (first, second) = (add_color(designer, "{name} 1", blue), add_color(designer, "{name} 2", orange))
  _ = add_color(designer, "{name} unused", blue)
  _ = add_chart(designer, name, [first, second])
  _ = propose(designer, first, navy)
  say(reviewer, navy, orange, :distinct)
  _ = preview(reviewer, [(first, navy), (second, blue)])
  adopt_a_swap(name, designer, reviewer, keeper)
  Customer {
    people: [copy designer],
    staff: [admin, keeper],
    staff_only: ["/_calls/people/*"],
    refused: [
      (copy signed_out, "/_calls/account/me"),
      (signed_out, beyond_waiting),
      (leaver, beyond_waiting),
      (newcomer, beyond_waiting),
      (reviewer, beyond_reviewers),
      (designer, "/_calls/proposing/adopt /_calls/proposing/decline"),
    ],
  }
}

// This has several colors, grounds and warnings. It leaves no judgment for the next team to meet.
fn adopt_a_swap(name: Str, designer: TestClient, reviewer: TestClient, keeper: TestClient) {
  ids = [add_color(designer, "{name} 3", red), add_color(designer, "{name} 4", green)]
  _ = add_chart(designer, "{name} swapped", ids)
  say(reviewer, red, green, :distinct)
  for near in [red + 1, red + 2] { say(keeper, near, green, :alike) }
  adopt(keeper, propose_all(designer, [(ids[0], green), (ids[1], red)]))
  take_back(reviewer, red, green)
  for near in [red + 1, red + 2] { take_back(keeper, near, green) }
}
