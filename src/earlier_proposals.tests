import ./helpers { blue, navy, orange }

const revenue = Color { name: "Revenue", usage: "Net", shade: blue, proposal_id: "first" }

const darker = ProposalV1 {
  color_id: "revenue",
  shade: navy,
  reason: "For print",
  author_id: "dee",
  at: Moment.epoch(),
}

test "an open proposal that an earlier release saved has its one shade" {
  expect darker.upgraded() == Proposal {
    shades: one_shade("revenue", navy),
    reason: "For print",
    author_id: "dee",
    at: Moment.epoch(),
  }
}

test "an earlier release's closed proposal keeps its color, its neighbors and who cleared them" {
  (outcome, at) = (Outcome.all[each(0..3)], Moment.epoch() + 1h)
  clearances: List<ClearanceV1> = [
    ClearanceV1 { name: "Cost", shade: orange, reviewer_ids: ["ray", "sam"] },
  ]
  closing = ClosingV1 { outcome, by_id: "kim", at, note: "Good", color: revenue, clearances }
  expect ProposalV1 { ..darker, closing }.upgraded().closing == Closing {
    outcome,
    by_id: "kim",
    at,
    note: "Good",
    colors: Map.of(["revenue"], id => (Text(id), revenue)),
    clearances: [
      Clearance {
        first: NamedShade { name: "Revenue", shade: navy },
        second: NamedShade { name: "Cost", shade: orange },
        reviewer_ids: ["ray", "sam"],
      },
    ],
  }
}
