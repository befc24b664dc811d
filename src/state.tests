// These tests break each rule on purpose. The mutations never do, so nothing else would notice if
// one were weakened.
import ./helpers { blue, green, navy, orange }
import ./register {
  Chart, Closing, Color, ColorIds, Event, Judgment, Outcome, Verdict, judgment_key,
}

// Revenue and Cost share a chart, and Ray can't tell green from orange. Dee has proposed navy for
// Revenue, and withdrawn an earlier proposal.
fn sample() -> State {
  var register = Register {}
  register.colors.put("revenue", Color { name: "Revenue", usage: "", shade: blue })
  register.colors.put("cost", Color { name: "Cost", usage: "", shade: orange })
  register.charts.put("profit", chart_of(["revenue", "cost"]))
  put_judgment(edit register, "ray", green, orange, :alike)
  register.proposals.put("darker", dees_proposal("revenue", navy))
  register.proposals.put("earlier", dees_proposal("revenue", green))
  force_close(edit register, "earlier", :withdrawn, "dee")
  register.history.put("1", dees_event("added a color"))
  State { register }
}

fn chart_of(color_ids: ColorIds) -> Chart {
  Chart { name: "Profit", dashboard: "Finance", kind: :bars, color_ids }
}

fn dees_proposal(color_id: Str, shade: Int) -> Proposal {
  Proposal { color_id, shade, reason: "", author_id: "dee", at: Moment.epoch() }
}

fn dees_event(deed: Str) -> Event {
  Event { actor_id: "dee", deed, shades: [], at: Moment.epoch() }
}

fn force_close(edit register: Register, id: Str, outcome: Outcome, by_id: Str) {
  proposal = register.proposals.get(id) else never
  color = register.colors.get(proposal.color_id) else never
  closing = Closing { outcome, by_id, at: Moment.epoch(), note: "", color }
  register.proposals.put(id, Proposal { ..proposal, closing })
}

fn put_judgment(edit register: Register, reviewer_id: Str, a: Int, b: Int, verdict: Verdict) {
  judgment = Judgment { reviewer_id, verdict, note: "", at: Moment.epoch() }
  register.judgments.put(judgment_key(a, b, reviewer_id), judgment)
}

fn is_allowed(user_id: Str, role: Role, make_edit: fn(edit State)) -> Bool {
  before = sample()
  var after = copy before, tx = saved_state.fake_tx(user_id, Moment.epoch(), role.rank())
  make_edit(edit after)
  saved_state.run_rules(before, after, edit tx)
  tx.broken_rule is none
}

test "only a keeper can set someone else's name" {
  expect is_allowed("ann", :waiting, db => db.names.put("ann", "Ann"))
  expect not is_allowed("bo", :designer, db => db.names.put("ann", "Ann"))
  expect is_allowed("bo", :keeper, db => db.names.put("ann", "Ann"))
}

test "only its author can change or remove a judgment" {
  (who, role) = each(("ray", Role.reviewer), ("sam", Role.reviewer), ("ada", Role.admin))
  rays = judgment_key(green, orange, "ray")
  expect is_allowed(who, role, db => db.register.judgments.remove(rays)) == (who == "ray")
  expect is_allowed(
    who,
    role,
    db => put_judgment(edit db.register, "ray", green, each(orange, blue), :distinct),
  ) == (who == "ray")
}

test "someone who is waiting can't judge" {
  expect not is_allowed(
    "new",
    :waiting,
    db => put_judgment(edit db.register, "new", blue, orange, :alike),
  )
}

test "only a designer adds a color" {
  (role, margin) =
    (each(Role.reviewer, Role.designer), Color { name: "Margin", usage: "", shade: green })
  expect is_allowed("dee", role, db => db.register.colors.put("margin", margin))
    == (role == :designer)
}

test "only a designer changes a chart, and its colors have to exist" {
  expect is_allowed("dee", :designer, db => db.register.charts.remove("profit"))
  expect not is_allowed("ray", :reviewer, db => db.register.charts.remove("profit"))
  expect not is_allowed("dee", :designer, db => db.register.charts.put("odd", chart_of([
    "cost", "nothing",
  ])))
}

test "a color that's in use isn't removed" {
  expect not is_allowed("dee", :designer, db => db.register.colors.remove("cost"))
}

test "only a designer proposes, in their own name, for a color that exists" {
  proposal = dees_proposal("cost", navy)
  expect is_allowed("dee", :designer, db => db.register.proposals.put("new", proposal))
  expect not is_allowed("dee", :reviewer, db => db.register.proposals.put("new", proposal))
  expect not is_allowed("kim", :keeper, db => db.register.proposals.put("new", proposal))
  expect not is_allowed(
    "dee",
    :designer,
    db => db.register.proposals.put("new", dees_proposal("nothing", navy)),
  )
}

test "a proposal can't be edited or removed, and only the right person closes it" {
  expect not is_allowed(
    "dee",
    :admin,
    db => db.register.proposals.put("darker", dees_proposal("revenue", green)),
  )
  expect not is_allowed("dee", :admin, db => db.register.proposals.remove("darker"))
  outcome = each(Outcome.withdrawn, Outcome.declined)
  expect is_allowed("dee", :designer, db => force_close(edit db.register, "darker", outcome, "dee"))
    == (outcome == :withdrawn)
  expect is_allowed("kim", :keeper, db => force_close(edit db.register, "darker", outcome, "kim"))
    == (outcome == :declined)
}

// Kim gives Revenue a shade in the name of Dee's proposal, without any of the mutation's checks.
fn force_adoption(edit register: Register, shade: Int, outcome: Outcome?, kims_verdict: Verdict?) {
  if kims_verdict is some(verdict) { put_judgment(edit register, "kim", shade, orange, verdict) }
  if outcome is some(ending) { force_close(edit register, "darker", ending, "kim") }
  register.colors.put("revenue", Color { name: "Revenue", usage: "", shade, proposal_id: "darker" })
}

test "a shade changes only to the one proposed, by adopting it, once it's cleared" {
  outcomes: List<Outcome?> = [none, :declined, :adopted]
  verdicts: List<Verdict?> = [none, :alike, :distinct]
  (shade, outcome, verdict) = (each(navy, navy + 1), outcomes[each(0..3)], verdicts[each(0..3)])
  expect is_allowed("kim", :keeper, db => force_adoption(edit db.register, shade, outcome, verdict))
    == (shade == navy and outcome == :adopted and verdict == :distinct)
}

test "nobody sets or shares another's color vision" {
  rays = Private("ray", VisionProfile { kind: :deutan, is_shared: true })
  expect is_allowed("ray", :reviewer, db => db.visions.put("ray", rays))
  expect not is_allowed("ada", :admin, db => db.visions.put("ray", rays))
}

test "a closed proposal can't be reopened, or closed another way" {
  expect not is_allowed(
    "dee",
    :admin,
    db => db.register.proposals.put("earlier", dees_proposal("revenue", green)),
  )
  expect not is_allowed(
    "dee",
    :admin,
    db => force_close(edit db.register, "earlier", :declined, "dee"),
  )
}

test "the history can only grow" {
  event = dees_event("did something else")
  expect is_allowed("dee", :designer, db => db.register.history.put("2", event))
  expect not is_allowed("dee", :admin, db => db.register.history.put("1", event))
  expect not is_allowed("dee", :admin, db => db.register.history.remove("1"))
}
