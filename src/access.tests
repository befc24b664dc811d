import calls { Edit, Seen }
import server/access_test { Customer }
import server/scenarios { anonymous }
import server/two_worlds
import ./account { joined, signed_in }
import ./charts { Details }
import ./helpers { add_chart, add_color, blue, navy, orange, propose, say }
import ./main { play }
import ./people { invited }

// The team shares one register, so this tests its roles. It finds each export by itself.
test "each route refuses the roles that may not use it" with scenarios {
  set_time_limit(5m)
  access_test.run(play, set_up_team, [:shared("/*")])
}

// This plays a scene twice, changing only a secret, and fails if any route then sends an outsider
// something different.
test "only keepers can tell what a member's email address is" with scenarios {
  set_time_limit(5m)
  two_worlds.run(play, worlds => {
    (admin, (bo, _)) = (signed_in("admin"), invited("bo"))
    _ = worlds.secretly_either(
      owner: admin,
      outsiders: [bo, anonymous()],
      () => admin.post_call(Server.people.invite("Ann", "ann@example.com", :reviewer)),
      () => admin.post_call(Server.people.invite("Ann", "amy@example.com", :reviewer)),
    )

    // The test can't make up a valid chart by itself.
    chart = Details { name: "Profit", dashboard: "Finance", color_ids: ["a", "b"] }
    for outsider in [bo, anonymous()] {
      _ = outsider.post_call(Server.charts.add(chart))
      _ = outsider.post_call(Server.charts.update("id", Edit.of(chart, chart)))
      _ = outsider.post_call(Server.charts.remove("id", Seen.of(chart)))
    }
  })
}

// Each of these lists what a role may use after `except`, so a route that's added later has to be
// listed here, or else refuse them.
const beyond_waiting = """
  /_calls/* except /_calls/account/* /_calls/visions/* /_calls/reset/*
  /_calls/session /_calls/sign_out
  """

const beyond_reviewers = """
  {beyond_waiting} /_calls/judging/* /_calls/review/* /_calls/overview/* /_calls/proposals/*
  /_calls/palette/swatches /_calls/palette/one /_calls/charts/list /_calls/charts/one
  /_calls/history/list /_calls/proposing/preview /_calls/proposing/withdraw
  """

// This is called twice, on one server.
fn set_up_team(name: Str) -> Customer {
  (newcomer, admin) = (joined("new-{name}"), signed_in("admin"))
  (reviewer, _) = invited("reviewer-{name}")
  (designer, _) = invited(name, :designer)
  (keeper, _) = invited("keeper-{name}", :keeper)
  (leaver, leaver_id) = invited("left-{name}", :keeper)
  admin.send(Server.people.set_disabled(leaver_id, true))
  signed_out = signed_in(name)
  expect signed_out.post("/_calls/sign_out", "").status() == 204
  say(reviewer, blue, orange, :distinct)
  (first, second) = (add_color(designer, "{name} 1", blue), add_color(designer, "{name} 2", orange))
  _ = add_color(designer, "{name} unused", blue)
  _ = add_chart(designer, name, [first, second])
  _ = propose(designer, first, navy)
  say(reviewer, navy, orange, :distinct)
  Customer {
    people: [copy designer],
    staff: [admin, keeper],
    staff_only: ["/_calls/people/*"],
    refused: [
      (copy signed_out, "/_calls/account/me"),
      (signed_out, beyond_waiting),
      (leaver, beyond_waiting),
      (newcomer, beyond_waiting),
      (reviewer, beyond_reviewers),
      (designer, "/_calls/proposing/adopt /_calls/proposing/decline"),
    ],
  }
}
