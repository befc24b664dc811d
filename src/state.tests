// These tests break each rule on purpose. The mutations never do, so nothing else would notice if
// one were weakened. Each names the rule that it expects, so that another can't stand in for it.
import ../share/shades { Shade }
import ./helpers { blue, green, navy, orange }
import ./register {
  Chart, Clearance, Closing, Color, ColorIds, Event, Judgment, Name, NamedShade, Outcome, Verdict,
  judgment_key, one_shade,
}

// Revenue and Cost share a chart, and Spare is in none. Ray can't tell green from orange. Dee has
// proposed navy for Revenue, and withdrawn an earlier proposal.
fn sample() -> State {
  var register = Register {}
  register.colors.put("revenue", Color { name: "Revenue", usage: "", shade: blue })
  register.colors.put("cost", Color { name: "Cost", usage: "", shade: orange })
  register.colors.put("spare", Color { name: "Spare", usage: "", shade: navy })
  register.charts.put("profit", chart_of(["revenue", "cost"]))
  put_judgment(edit register, "ray", green, orange, :alike)
  register.proposals.put("darker", dees_proposal("revenue", navy))
  register.proposals.put("earlier", dees_proposal("revenue", green))
  force_close(edit register, "earlier", :withdrawn, "dee")
  register.history.put("1", dees_event("added a color"))
  State { register }
}

fn chart_of(color_ids: ColorIds) -> Chart {
  Chart { name: "Profit", dashboard: "Finance", kind: :bars, color_ids }
}

fn dees_proposal(color_id: Str, shade: Int) -> Proposal {
  Proposal { shades: one_shade(color_id, shade), reason: "", author_id: "dee", at: Moment.epoch() }
}

fn dees_event(deed: Str) -> Event {
  Event { actor_id: "dee", deed, shades: [], at: Moment.epoch() }
}

fn force_close(edit register: Register, id: Str, outcome: Outcome, by_id: Str) {
  proposal = register.proposals.get(id) else never
  colors = Map.of(proposal.shades.keys(), it => (it, register.colors.get(it) else never))
  closing = Closing { outcome, by_id, at: Moment.epoch(), note: "", colors }
  register.proposals.put(id, Proposal { ..proposal, closing })
}

fn put_judgment(edit register: Register, reviewer_id: Str, a: Int, b: Int, verdict: Verdict) {
  judgment = Judgment { reviewer_id, verdict, note: "", at: Moment.epoch() }
  register.judgments.put(judgment_key(a, b, reviewer_id), judgment)
}

// The name of the first rule that the edit breaks, or `allowed`.
fn ruling(user_id: Str, role: Role, make_edit: fn(edit State)) -> Text {
  ruling_on(sample(), user_id, role, make_edit)
}

// Unless the caller is waiting, the edit comes with an entry that will do for any of the shades.
fn ruling_on(before: State, user_id: Str, role: Role, make_edit: fn(edit State)) -> Text {
  bare_ruling(before, user_id, role, db => {
    make_edit(edit db)
    shades: List<Shade> = [blue, navy, orange, green, 0, 0xFFFFFF]
    entry = Event { ..dees_event("did this"), actor_id: user_id, shades }
    if role != :waiting { db.register.history.put("latest", entry) }
  })
}

fn bare_ruling(before: State, user_id: Str, role: Role, make_edit: fn(edit State)) -> Text {
  var after = copy before, tx = saved_state.fake_tx(user_id, Moment.epoch(), role.rank())
  make_edit(edit after)
  saved_state.run_rules(before, after, edit tx)
  tx.broken_rule?.text() else allowed
}

const allowed = "allowed"
const own_judgments = "only a teammate judges, and only in their own name"
const in_order = "a judgment is filed under its lower shade, its higher one and its reviewer"
const designers_only = "only a designer changes colors and charts"
const unpassed = "only a keeper gives a color a name that another in the palette has had"
const remembered = "a color's former names are kept while it's in the palette"
const closed_once = "a proposal is closed once, by a keeper or its author, and is never edited"
const by_adoption = "a shade changes only by adopting an open proposal for it"
const fitting = "a new shade is cleared against every neighbor"
const in_effect = "an adopted proposal is cleared, and its colors take its shades"
const seconded = "someone other than its proposer can tell an adopted shade from each neighbor"

const purposeful = "a proposal with nothing left to change isn't adopted"

const true_record =
  "a closed proposal records its colors, its pairs and who cleared them as they stood"

const fixed_history = "the history is never rewritten"
const signed = "an entry in the history has its own author and time"
const recorded = "each change to the register has an entry in the history"
const real_colors = "charts and open proposals name colors that are in the palette"
const kept_colors = "a color that's in use isn't removed"

// ## People

// people.tests has a keeper name someone whom they invite, since this has no accounts.
test "nobody sets the name of someone who isn't being invited" {
  expect ruling("ann", :waiting, db => db.names.put("ann", "Ann")) == allowed
  expect ruling(
    "bo",
    each(Role.designer, Role.keeper, Role.admin),
    db => db.names.put("ann", "Ann"),
  ) == "only you can set your name, once you've joined"
}

test "nobody sets or shares another's color vision" {
  rays = Private("ray", VisionProfile { kind: :deutan, is_shared: true })
  expect ruling("ray", :reviewer, db => db.visions.put("ray", rays)) == allowed
  expect ruling("ada", :admin, db => db.visions.put("ray", rays))
    == "nobody sets or shares another's color vision"
}

// ## Judgments

test "only its author can change or remove a judgment" {
  (who, role) = each(("ray", Role.reviewer), ("sam", Role.reviewer), ("ada", Role.admin))
  expected = if who == "ray" { allowed } else { own_judgments }
  rays = judgment_key(green, orange, "ray")
  expect ruling(who, role, db => db.register.judgments.remove(rays)) == expected
  expect ruling(
    who,
    role,
    db => put_judgment(edit db.register, "ray", green, each(orange, blue), :distinct),
  ) == expected
}

test "nobody signs their own judgment with another's name" {
  forged = Judgment { reviewer_id: "ray", verdict: :distinct, note: "", at: Moment.epoch() }
  key = judgment_key(blue, orange, "sam")
  expect ruling("sam", :admin, db => db.register.judgments.put(key, forged)) == own_judgments
}

test "a judgment can't be saved where clearing wouldn't find it" {
  objection = Judgment { reviewer_id: "ray", verdict: :alike, note: "", at: Moment.epoch() }
  (a, b, expected) = each(
    (blue, orange, allowed),
    (0, 0xFFFFFF, allowed),
    (orange, blue, in_order),
    (blue, blue, in_order),
  )
  expect ruling("ray", :reviewer, db => db.register.judgments.put((a, b, "ray"), objection))
    == expected
}

// No entry in the history could show these, but a start has only the invariants to go by.
test "a saved judgment has to be of real shades, and under its own reviewer" {
  (before, objection) =
    (Register {}, Judgment { reviewer_id: "ray", verdict: :alike, note: "", at: Moment.epoch() })
  var after = copy before
  after.judgments.put(
    each((-1, blue, "ray"), (blue, 0x1000000, "ray"), (blue, orange, "sam")),
    objection,
  )
  expect not rules.files_judgments_in_order(before, after)
}

test "someone who is waiting can't judge" {
  expect ruling("new", :waiting, db => put_judgment(edit db.register, "new", blue, orange, :alike))
    == own_judgments
}

// ## Colors and charts

test "only a designer adds a color" {
  margin = Color { name: "Margin", usage: "", shade: green }
  expect ruling("dee", :designer, db => db.register.colors.put("margin", margin)) == allowed
  expect ruling("dee", :reviewer, db => db.register.colors.put("margin", margin)) == designers_only
}

fn force_rename(edit register: Register, id: Str, name: Name) {
  was = register.colors.get(id) else never
  register.former_names.put((id, was.name), was.name)
  register.colors.put(id, Color { ..was, name })
}

test "only a keeper passes a name from one color to another, in one change or in two" {
  (role, expected) = each((Role.designer, unpassed), (Role.keeper, allowed), (Role.admin, allowed))
  var renamed = sample()
  force_rename(edit renamed.register, "cost", "Old cost")
  names: List<Name> = ["COST", "Old-cost"]
  for name in names {
    new_color = Color { name, usage: "", shade: green }
    expect ruling_on(renamed, "dee", role, db => db.register.colors.put("new", new_color))
      == expected
    expect ruling_on(renamed, "dee", role, db => force_rename(edit db.register, "spare", name))
      == expected
  }

  expect ruling("dee", role, db => {
    force_rename(edit db.register, "cost", "Old cost")
    force_rename(edit db.register, "spare", "Cost")
  }) == expected

  expect ruling_on(renamed, "dee", role, db => force_rename(edit db.register, "cost", "Cost"))
    == allowed
}

test "a name that's given up isn't forgotten until its color goes" {
  spend = Color { name: "Spend", usage: "", shade: orange }
  expect ruling("ada", :admin, db => db.register.colors.put("cost", spend)) == remembered
  var renamed = sample()
  force_rename(edit renamed.register, "spare", "Extra")
  (is_removed, expected) = each((false, remembered), (true, allowed))
  expect ruling_on(renamed, "ada", :admin, db => {
    db.register.former_names.remove(("spare", "Spare"))
    if is_removed { db.register.colors.remove("spare") }
  }) == expected

  expect ruling_on(
    renamed,
    "ada",
    :admin,
    db => db.register.former_names.put(("spare", "Spare"), "Tax"),
  ) == remembered
}

test "only a designer changes a chart, and its colors have to exist" {
  expect ruling("dee", :designer, db => db.register.charts.remove("profit")) == allowed
  expect ruling("ray", :reviewer, db => db.register.charts.remove("profit")) == designers_only
  odd = chart_of(["cost", "nothing"])
  expect ruling("dee", :designer, db => db.register.charts.put(each("odd", "profit"), odd))
    == real_colors
}

test "a color isn't removed while a chart or an open proposal uses it" {
  expect ruling("dee", :designer, db => db.register.colors.remove("cost")) == kept_colors
  (id, expected) = each(("cost", allowed), ("revenue", kept_colors))
  expect ruling("dee", :designer, db => {
    db.register.charts.remove("profit")
    db.register.colors.remove(id)
  }) == expected
}

// ## Proposals

test "only a designer proposes, in their own name, for a color that exists" {
  proposal = dees_proposal("cost", navy)
  expect ruling("dee", :designer, db => db.register.proposals.put("new", proposal)) == allowed
  expect ruling("dee", :reviewer, db => db.register.proposals.put("new", proposal)) == closed_once
  expect ruling("kim", :keeper, db => db.register.proposals.put("new", proposal)) == closed_once
  for_nothing = dees_proposal("nothing", navy)
  expect ruling("dee", :designer, db => db.register.proposals.put("new", for_nothing))
    == real_colors
}

test "a proposal can't be made already closed, edited or removed" {
  expect ruling("dee", :admin, db => {
    db.register.proposals.put("new", dees_proposal("cost", navy))
    force_close(edit db.register, "new", :withdrawn, "dee")
  }) == closed_once

  edited = each(dees_proposal("revenue", green), dees_proposal("cost", navy))
  is_closed_too = each(false, true)
  expect ruling("dee", :admin, db => {
    db.register.proposals.put("darker", edited)
    if is_closed_too { force_close(edit db.register, "darker", :withdrawn, "dee") }
  }) == closed_once

  expect ruling("dee", :admin, db => db.register.proposals.remove("darker")) == closed_once
}

test "only the right person closes a proposal, and in their own name" {
  (who, role, outcome, by_id, expected) = each(
    ("dee", Role.designer, Outcome.withdrawn, "dee", allowed),
    ("dee", Role.designer, Outcome.declined, "dee", closed_once),
    ("dee", Role.designer, Outcome.adopted, "dee", closed_once),
    ("kim", Role.keeper, Outcome.withdrawn, "kim", closed_once),
    ("kim", Role.keeper, Outcome.declined, "kim", allowed),
    ("kim", Role.keeper, Outcome.declined, "ada", closed_once),
  )
  expect ruling(who, role, db => force_close(edit db.register, "darker", outcome, by_id))
    == expected
}

test "a closed proposal can't be reopened, or closed another way" {
  reopened = dees_proposal("revenue", green)
  expect ruling("dee", :admin, db => db.register.proposals.put("earlier", reopened)) == closed_once
  expect ruling("dee", :admin, db => force_close(edit db.register, "earlier", :declined, "dee"))
    == closed_once
}

// ## Adoptions

// Sam and Tia have given this verdict on the shade and Cost's orange.
fn judged(shade: Int, verdict: Verdict?) -> State {
  var db = sample()
  if verdict is some(said) {
    for who in ["sam", "tia"] { put_judgment(edit db.register, who, shade, orange, said) }
  }

  db
}

fn named(name: Str, shade: Shade) -> NamedShade { NamedShade { name, shade } }

const against_cost = Clearance {
  first: named("Revenue", navy),
  second: named("Cost", orange),
  reviewer_ids: ["sam", "tia"],
}

// Kim gives Revenue a shade in the name of Dee's proposal, without any of the mutation's checks.
fn force_adoption(edit register: Register, shade: Int, outcome: Outcome?) {
  if outcome is some(ending) {
    force_close(edit register, "darker", ending, "kim")
    edit_closing(edit register, closing => { closing.clearances = [against_cost] })
  }

  register.colors.put("revenue", Color { name: "Revenue", usage: "", shade, proposal_id: "darker" })
}

fn edit_closing(edit register: Register, change: fn(edit Closing)) {
  var proposal = register.proposals.get("darker") else never
  if edit proposal.closing is some(closing) { change(edit closing) }
  register.proposals.put("darker", proposal)
}

test "a shade changes only to the one proposed, by adopting it, once it's cleared" {
  outcomes: List<Outcome?> = [none, :declined, :adopted]
  verdicts: List<Verdict?> = [none, :alike, :distinct]
  (shade, outcome, verdict) = (each(navy, navy + 1), outcomes[each(0..3)], verdicts[each(0..3)])
  expected = if shade != navy or outcome != :adopted {
    by_adoption
  } else if verdict != :distinct {
    fitting
  } else {
    allowed
  }

  before = judged(shade, verdict)
  expect ruling_on(before, "kim", :keeper, db => force_adoption(edit db.register, shade, outcome))
    == expected
}

test "not even an admin changes a shade with no proposal" {
  proposal_ids: List<Text?> = [none, "nothing"]
  recolored = Color {
    name: "Spare",
    usage: "",
    shade: green,
    proposal_id: proposal_ids[each(0..2)],
  }

  expect ruling("ada", :admin, db => db.register.colors.put("spare", recolored)) == by_adoption
}

test "a proposal isn't recorded as adopted while its color keeps its shade" {
  expect ruling_on(judged(navy, :distinct), "kim", :keeper, db => {
    force_adoption(edit db.register, blue, :adopted)
  }) == in_effect
}

test "a proposal isn't recorded as adopted while it's uncleared, even if its color has that shade" {
  verdicts: List<Verdict?> = [none, :alike]
  var before = judged(navy, verdicts[each(0..2)])
  before.register.colors.put("revenue", Color { name: "Revenue", usage: "", shade: navy })
  expect ruling_on(before, "kim", :keeper, db => force_adoption(edit db.register, navy, :adopted))
    == in_effect
}

test "a cleared proposal isn't recorded as adopted if there's nothing left to change" {
  var before = judged(navy, :distinct)
  before.register.colors.put("revenue", Color { name: "Revenue", usage: "", shade: navy })
  expect ruling_on(before, "kim", :keeper, db => force_adoption(edit db.register, navy, :adopted))
    == purposeful
}

test "an adoption can't get past an unjudged pair by dropping its chart, or by judging it too" {
  drops_chart = each(false, true)
  expect ruling("kim", :keeper, db => {
    force_adoption(edit db.register, navy, :adopted)
    by_nobody = Clearance { ..against_cost, reviewer_ids: [] }
    edit_closing(edit db.register, closing => { closing.clearances = [by_nobody] })
    if drops_chart {
      db.register.charts.remove("profit")
    } else {
      put_judgment(edit db.register, "kim", navy, orange, :distinct)
    }
  }) == in_effect
}

test "an adoption can't rest on its proposer's word, even if the change itself adds another's" {
  (judges, keeper_joins, expected): (List<Text>, Bool, Str) = each(
    (["dee"], false, seconded),
    (["dee"], true, seconded),
    (["dee", "sam"], false, allowed),
    (["kim"], false, allowed),
  )
  var before = sample()
  for who in judges {
    put_judgment(edit before.register, who, navy, orange, :distinct)
  }

  expect ruling_on(before, "kim", :keeper, db => {
    force_adoption(edit db.register, navy, :adopted)
    by_judges = Clearance { ..against_cost, reviewer_ids: judges }
    edit_closing(edit db.register, closing => { closing.clearances = [by_judges] })
    if keeper_joins {
      put_judgment(edit db.register, "kim", navy, orange, :distinct)
    }
  }) == expected
}

test "one change of a shade can't adopt two proposals" {
  var before = judged(navy, :distinct)
  before.register.proposals.put("rival", dees_proposal("revenue", navy))
  expect ruling_on(before, "kim", :keeper, db => {
    force_adoption(edit db.register, navy, :adopted)
    force_close(edit db.register, "rival", :adopted, "kim")
  }) == in_effect
}

test "a proposal that was adopted long ago can't bring its shade back" {
  var before = judged(navy, :distinct)
  force_close(edit before.register, "darker", :adopted, "kim")
  expect ruling_on(before, "kim", :keeper, db => force_adoption(edit db.register, navy, none))
    == by_adoption
}

test "one neighbor's clearance can't stand in for another's" {
  var before = judged(navy, :distinct)
  before.register.colors.put("spare", Color { name: "Spare", usage: "", shade: green })
  before.register.charts.put("profit", chart_of(["revenue", "cost", "spare"]))
  put_judgment(edit before.register, "sam", navy, green, :distinct)
  against_spare = Clearance { ..against_cost, second: named("Spare", green), reviewer_ids: ["sam"] }
  (second, expected) = each((against_spare, allowed), (against_cost, true_record))
  expect ruling_on(before, "kim", :keeper, db => {
    force_adoption(edit db.register, navy, :adopted)
    edit_closing(edit db.register, closing => closing.clearances.push(second))
  }) == expected
}

test "an adoption can't leave out, make up or misdescribe a clearance" {
  false_lists: List<List<Clearance>> = [
    [],
    [against_cost, against_cost],
    [against_cost, Clearance { ..against_cost, second: named("Margin", orange) }],
    [Clearance { ..against_cost, second: named("Margin", orange) }],
    [Clearance { ..against_cost, first: named("Margin", navy) }],
    [Clearance { ..against_cost, first: named("Revenue", blue) }],
    [Clearance { ..against_cost, second: named("Cost", green) }],
    [Clearance { ..against_cost, reviewer_ids: ["sam"] }],
    [Clearance { ..against_cost, reviewer_ids: ["ray", "sam", "tia"] }],
  ]
  clearances = false_lists[each(0..false_lists.size)]
  expect ruling_on(judged(navy, :distinct), "kim", :keeper, db => {
    force_adoption(edit db.register, navy, :adopted)
    edit_closing(edit db.register, closing => { closing.clearances = clearances })
  }) == true_record
}

test "a declined proposal has its true time and color, and no clearances" {
  lie = each("time", "shade", "name", "missing", "extra", "clearance")
  revenue = Color { name: "Revenue", usage: "", shade: blue }
  expect ruling_on(judged(navy, :distinct), "kim", :keeper, db => {
    force_close(edit db.register, "darker", :declined, "kim")
    edit_closing(edit db.register, closing => match lie {
      "time" => closing.at = Moment.epoch() + 1s
      "shade" => closing.colors["revenue"] = Color { ..revenue, shade: green }
      "name" => closing.colors["revenue"] = Color { ..revenue, name: "Income" }
      "missing" => closing.colors.clear()
      "extra" => closing.colors["cost"] = revenue
      else => closing.clearances = [against_cost]
    })
  }) == true_record
}

test "adopting a shade for one color doesn't change another" {
  expect ruling("kim", :keeper, db => {
    force_close(edit db.register, "darker", :adopted, "kim")
    put_judgment(edit db.register, "kim", navy, blue, :distinct)
    _ = db.register.colors.update("cost", cost => {
      cost.shade = navy
      cost.proposal_id = "darker"
    })
  }) == by_adoption
}

// Dee's proposal swaps Revenue's blue with Cost's orange, and these people can tell those apart.
fn swap_cleared_by(judges: [Text]) -> State {
  var db = sample(), swap = dees_proposal("revenue", orange)
  swap.shades["cost"] = blue
  db.register.proposals.put("darker", swap)
  for who in judges { put_judgment(edit db.register, who, blue, orange, :distinct) }
  db
}

// Kim records the swap as adopted, and gives these colors their shades.
fn ruling_on_swap(before: State, color_ids: [Text], judges: List<Text>) -> Text {
  ruling_on(before, "kim", :keeper, db => {
    force_close(edit db.register, "darker", :adopted, "kim")
    pair = Clearance {
      first: named("Cost", blue),
      second: named("Revenue", orange),
      reviewer_ids: judges,
    }

    edit_closing(edit db.register, closing => { closing.clearances = [pair] })
    for id in color_ids {
      _ = db.register.colors.update(id, color => {
        color.shade = if id == "cost" { blue } else { orange }
        color.proposal_id = "darker"
      })
    }
  })
}

test "two colors that change together need their own pair cleared, by a second person" {
  (judges, expected): (List<Text>, Str) =
    each((["sam"], allowed), (["dee"], seconded), ([], fitting))
  expect ruling_on_swap(swap_cleared_by(judges), ["revenue", "cost"], judges) == expected
}

test "an adoption can't leave one of its colors as it was, or change another" {
  var before = swap_cleared_by(["sam"])
  before.register.charts.remove("profit")
  expect ruling_on_swap(before, [each("revenue", "cost")], []) == in_effect
  expect ruling_on_swap(before, ["revenue", "cost", "spare"], []) == by_adoption
}

test "none of an open proposal's colors is removed" {
  expect ruling_on(swap_cleared_by([]), "dee", :designer, db => {
    db.register.charts.remove("profit")
    db.register.colors.remove(each("revenue", "cost"))
  }) == kept_colors
}

// ## The history

test "the history can only grow" {
  event = dees_event("did something else")
  expect ruling("dee", :designer, db => db.register.history.put("2", event)) == allowed
  expect ruling("dee", :admin, db => db.register.history.put("1", event)) == fixed_history
  expect ruling("dee", :admin, db => db.register.history.remove("1")) == fixed_history
}

test "nobody adds an entry in another's name, or backdates one" {
  event = dees_event("did something else")
  expect ruling("ada", :admin, db => db.register.history.put("2", event)) == signed
  expect ruling("dee", :waiting, db => db.register.history.put("2", event)) == signed
  earlier = Event { ..event, at: Moment.epoch() - 1s }
  expect ruling("dee", :admin, db => db.register.history.put("2", earlier)) == signed
}

// A change to one row, and the shades that its entry has to show.
table Deed   | shades: List<Shade> {
  judge      | [blue, navy]
  reverse_it | [green, orange]
  take_back  | [green, orange]
  add        | [green]
  rename     | [orange]
  remove     | [navy]
  propose    | [green]
  decline    | [navy]
  edit_chart | []
  drop_chart | []
}

fn Deed.do_as_ray(self, edit register: Register) {
  match self {
    :judge => put_judgment(edit register, "ray", blue, navy, :distinct)
    :reverse_it => put_judgment(edit register, "ray", green, orange, :distinct)
    :take_back => register.judgments.remove(judgment_key(green, orange, "ray"))
    :add => register.colors.put("margin", Color { name: "Margin", usage: "", shade: green })
    :rename => force_rename(edit register, "cost", "Spend")
    :remove => register.colors.remove("spare")
    :propose =>
      register.proposals.put("new", Proposal { ..dees_proposal("cost", green), author_id: "ray" })
    :decline => force_close(edit register, "darker", :declined, "ray")
    :edit_chart => register.charts.put("profit", chart_of(["cost", "spare"]))
    :drop_chart => register.charts.remove("profit")
  }
}

// What the rules say if Ray does the deed, and adds an entry that shows these shades, or adds none.
fn ruling_with_entry(deed: Deed, shown: List<Shade>?) -> Text {
  bare_ruling(sample(), "ray", :keeper, db => {
    deed.do_as_ray(edit db.register)
    shades = shown else return
    db.register.history.put("2", Event { ..dees_event(deed.name), actor_id: "ray", shades })
  })
}

test "each change needs an entry, which shows its shades" {
  for deed in Deed.all {
    expect ruling_with_entry(deed, deed.shades) == allowed
    expect ruling_with_entry(deed, none) == recorded
    for left_out in deed.shades {
      expect ruling_with_entry(deed, deed.shades.filter(it => it != left_out)) == recorded
    }
  }
}

test "a judgment's note changes with no entry" {
  expect bare_ruling(sample(), "ray", :reviewer, db => {
    _ = db.register.judgments.update(judgment_key(green, orange, "ray"), it => {
      it.note = "Olive"
    })
  }) == allowed
}
