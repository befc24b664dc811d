// A plain model of the register, written from SPEC.md and NOTES.md. It calls none of the server's
// code, so that one slip can't be in both. walks.tests and races.tests compare the two.
import ../share/shades { Shade, hex }
import ../share/vision { Vision }

pub table Person | may_design: Bool | may_keep: Bool {
  ray            | false            | false
  sam            | false            | false
  dee            | true             | false
  kim            | true             | true
}

pub type Step =
  | add_color(name: Text, shade: Shade)
  | import_colors(entries: List<(Text, Shade)>)
  | rename(color_id: Text, name: Text)
  | remove_color(color_id: Text)
  | add_chart(name: Text, color_ids: List<Text>)
  | edit_chart(chart_id: Text, color_ids: List<Text>)
  | remove_chart(chart_id: Text)
  | judge(a: Shade, b: Shade, can_tell: Bool, note: Text)
  | take_back(a: Shade, b: Shade)
  | undo(a: Shade, b: Shade)
  | propose(shades: List<(Text, Shade)>)
  | withdraw(proposal_id: Text)
  | decline(proposal_id: Text)
  | adopt(proposal_id: Text)
  | set_vision(kind: Vision, is_shared: Bool)

pub data Color { id: Text, name: Text, shade: Shade }
pub data Chart { id: Text, name: Text, color_ids: List<Text> }
pub data Judgment { who: Person, a: Shade, b: Shade, can_tell: Bool, note: Text }

pub data Closing {
  outcome: Text,
  by: Person,
  colors: List<Color>,
  cleared_by: List<(Color, Color, List<Person>)>,
}

pub data Proposal {
  id: Text,
  shades: List<(Text, Shade)>,
  author: Person,
  closing: Closing? = none,
}

pub fn Proposal.has(self, color_id: Str) -> Bool { @shades.any(it => it.0 == color_id) }

// Each list has its oldest item first.
pub data Model {
  colors: List<Color> = [],
  earlier_colors: List<Color> = [],  // as they were before each rename
  charts: List<Chart> = [],
  judgments: List<Judgment> = [],
  proposals: List<Proposal> = [],
  visions: Map<Person, (Vision, Bool)> = Map(),
  vision_choices: List<Person> = [],
  history: List<(Text, List<Shade>)> = [],
}

// ## Questions

pub fn Model.color(self, id: Str) -> Color { @colors.first_where(it => it.id == id) else never }
pub fn Model.chart(self, id: Str) -> Chart { @charts.first_where(it => it.id == id) else never }

pub fn Model.proposal(self, id: Str) -> Proposal {
  @proposals.first_where(it => it.id == id) else never
}

pub fn Model.open_proposals(self) -> List<Proposal> { @proposals.filter(it => it.closing is none) }

pub fn Model.charts_with(self, color_ids: [Text]) -> List<Chart> {
  @charts.filter(chart => color_ids.all(id => chart.color_ids.has(id)))
}

pub fn Model.neighbors(self, id: Str) -> List<Color> {
  @colors.filter(other => other.id != id and not @charts_with([id, other.id]).is_empty())
}

pub fn Model.is_used(self, id: Str) -> Bool {
  not @charts_with([id]).is_empty() or @open_proposals().any(it => it.has(id))
}

pub fn Model.said_of(self, a: Shade, b: Shade) -> List<Judgment> {
  @judgments.filter(it => (it.a, it.b) == (a, b) or (it.a, it.b) == (b, a))
}

pub fn Model.said_by(self, who: Person, a: Shade, b: Shade) -> Judgment? {
  @said_of(a, b).first_where(it => it.who == who)
}

pub fn Model.standing(self, a: Shade, b: Shade) -> Str {
  said = @said_of(a, b)
  if a == b { return "same_shade" }
  if said.is_empty() { return "unjudged" }
  if said.all(it => it.can_tell) { "cleared" } else { "too_alike" }
}

// A pair's standing, as part of a shade that `proposer` proposes.
pub fn Model.standing_for(self, proposer: Person?, a: Shade, b: Shade) -> Str {
  is_own_word = @said_of(a, b).all(it => it.who == proposer)
  if @standing(a, b) == "cleared" and is_own_word { "needs_second" } else { @standing(a, b) }
}

pub fn Model.has_nothing_left(self, proposal_id: Str) -> Bool {
  @proposal(proposal_id).shades.all(((id, shade)) => @color(id).shade == shade)
}

// The register as it would be with these shades.
pub fn Model.recolored(self, shades: [(Text, Shade)]) -> Model {
  colors = @colors.map(color => Color {
    ..color,
    shade: shades.first_where(it => it.0 == color.id)?.1 else color.shade,
  })

  Model { ..self, colors }
}

// Every two colors that share a chart, where at least one is among these, as they would be then.
pub fn Model.pairs(self, shades: [(Text, Shade)]) -> List<(Color, Color)> {
  colors = @recolored(shades).colors
  var found = List<(Color, Color)>()
  for i, older in colors {
    for newer in colors[i + 1..] {
      if @charts_with([older.id, newer.id]).is_empty() { continue }
      if shades.any(it => it.0 == older.id) {
        found.push((older, newer))
      } else if shades.any(it => it.0 == newer.id) {
        found.push((newer, older))
      }
    }
  }

  found
}

// Each of a proposal's colors, with each shade beside it and each person who has judged those.
pub fn Model.grounds(self, proposal_id: Str) -> List<(Text, Shade, Person)> {
  shades = @proposal(proposal_id).shades
  shades.flat_map(((id, shade)) => @recolored(shades).neighbors(id).flat_map(other => {
    @said_of(shade, other.shade).map(it => (id, other.shade, it.who))
  }))
}

// The objections that a proposal warns of, each with the pairs that it bears on.
pub fn Model.warnings(self, proposal_id: Str) -> List<(Judgment, List<(Color, Color)>)> {
  its_pairs = @pairs(@proposal(proposal_id).shades)
  @judgments.filter(it => not it.can_tell).filter_map(objection => {
    Judgment { who, a, b, .. } = objection
    against = its_pairs.filter(((one, other)) => {
      [(a, b), (b, a)].any(((x, y)) => are_close(x, one.shade) and are_close(y, other.shade))
        and @said_by(who, one.shade, other.shade) is none
    })

    if against.is_empty() { none } else { (objection, against) }
  })
}

pub fn are_close(a: Shade, b: Shade) -> Bool {
  [1, 3, 5].all(at => (channel(a, at) - channel(b, at)).abs() <= 16)
}

fn channel(shade: Shade, at: Int) -> Int { hex(shade)[at..at + 2].parse_digits(16) else never }

// ## Steps

pub fn Model.allows(self, who: Person, step: Step) -> Bool {
  match step {
    :add_color(name, _) => who.may_design and @may_name(who, "", name)
    :import_colors(entries) => (who.may_design and 1 <= entries.size <= 200)
      and Set.of(entries.map(it => it.0.lower_ascii())).size == entries.size
      and entries.all(((name, shade)) => @has_already(name, shade) or @may_name(who, "", name))
    :rename(id, name) =>
      who.may_design and @has_colors([id]) and (name == @color(id).name or @may_name(who, id, name))
    :remove_color(id) => who.may_design and @has_colors([id]) and not @is_used(id)
    :add_chart(_, ids) => who.may_design and @has_colors(ids)
    :edit_chart(id, ids) => who.may_design and @charts.any(it => it.id == id) and @has_colors(ids)
    :remove_chart(id) => who.may_design and @charts.any(it => it.id == id)
    :judge(a, b, _, _) => a != b
    :take_back(_, _) | :set_vision(_, _) => true
    :undo(a, b) => [none, @judgments.last_where(it => it.who == who)].has(@said_by(who, a, b))
    :propose(shades) => (who.may_design and 1 <= shades.size <= 20)
      and shades.all(((id, _)) => shades.count(it => it.0 == id) == 1)
      and shades.all(((id, shade)) => @has_colors([id]) and @color(id).shade != shade)
      and not @open_proposals().any(it => it.shades.sorted() == shades.sorted())
    :withdraw(id) => @proposal(id).closing is none and @proposal(id).author == who
    :decline(id) => @proposal(id).closing is none and who.may_keep
    :adopt(id) => {
      Proposal { shades, author, closing, .. } = @proposal(id)
      (closing is none and who.may_keep and not @has_nothing_left(id))
        and @pairs(shades).all(((a, b)) => @standing_for(author, a.shade, b.shade) == "cleared")
    }
  }
}

fn Model.has_colors(self, ids: [Text]) -> Bool { ids.all(id => @colors.any(it => it.id == id)) }

fn Model.has_already(self, name: Str, shade: Shade) -> Bool {
  @colors.any(it => it.name.lower_ascii() == name.lower_ascii() and it.shade == shade)
}

fn Model.may_name(self, who: Person, id: Str, name: Str) -> Bool {
  earlier = @earlier_colors.filter(it => not who.may_keep and @has_colors([it.id]))
  (@colors + earlier).all(it => it.id == id or it.name.lower_ascii() != name.lower_ascii())
}

// Takes a step that's allowed. `new_id` is for whatever it adds.
pub fn Model.apply(edit self, who: Person, step: Step, new_id: Str) {
  match step {
    :add_color(name, shade) => {
      @colors.push(Color { id: new_id, name, shade })
      @log(who, "added the color {name}, {hex(shade)}", [shade])
    }
    :import_colors(entries) => for (name, shade) in entries {
      if not @has_already(name, shade) { @apply(who, :add_color(name, shade), "{new_id} {name}") }
    }
    :rename(id, name) => {
      was = @color(id)
      @earlier_colors.push(was)
      for edit color in @colors {
        if color.id == id { color.name = name }
      }

      if name != was.name { @log(who, "renamed {was.name} to {name}", [was.shade]) }
    }
    :remove_color(id) => {
      was = @color(id)
      @colors.retain(it => it.id != id)
      @log(who, "removed the color {was.name}", [was.shade])
    }
    :add_chart(name, color_ids) => {
      @charts.push(Chart { id: new_id, name, color_ids })
      @log_chart(who, "added", new_id)
    }
    :edit_chart(id, color_ids) => if @chart(id).color_ids != color_ids {
      for edit chart in @charts {
        if chart.id == id { chart.color_ids = color_ids }
      }

      @log_chart(who, "edited", id)
    }
    :remove_chart(id) => {
      was = @chart(id)
      @charts.retain(it => it.id != id)
      @log(who, "removed the chart {was.name}", [])
    }
    :judge(a, b, can_tell, note) => {
      was = @forget(who, a, b)
      @judgments.push(Judgment { who, a, b, can_tell, note })
      could = if can_tell { "could" } else { "couldn't" }
      if was?.can_tell != can_tell { @log(who, "{could} tell {hex(a)} from {hex(b)}", [a, b]) }
    }
    :take_back(a, b) | :undo(a, b) => if @forget(who, a, b) is not none {
      @log(who, "took back their judgment of {hex(a)} and {hex(b)}", [a, b])
    }
    :propose(shades) => {
      @proposals.push(Proposal { id: new_id, shades, author: who })
      @log_proposal(who, "proposed", shades)
    }
    :withdraw(id) => @close(who, id, "withdrawn")
    :decline(id) => @close(who, id, "declined")
    :adopt(id) => @close(who, id, "adopted")
    :set_vision(kind, is_shared) => {
      @visions[who] = (kind, is_shared)
      @vision_choices.push(who)
    }
  }
}

fn Model.forget(edit self, who: Person, a: Shade, b: Shade) -> Judgment? {
  was = @said_by(who, a, b)
  @judgments.retain(it => it != was)
  was
}

fn Model.close(edit self, who: Person, id: Str, outcome: Str) {
  shades = copy @proposal(id).shades
  @log_proposal(who, outcome, shades)
  var closing = Closing { outcome, by: who, colors: shades.map(it => @color(it.0)), cleared_by: [] }
  if outcome == "adopted" {
    closing.cleared_by =
      @pairs(shades).map(((a, b)) => (a, b, @said_of(a.shade, b.shade).map(it => it.who)))
    @colors = @recolored(shades).colors
  }

  for edit proposal in @proposals {
    if proposal.id == id { proposal.closing = closing }
  }
}

fn Model.log_proposal(edit self, who: Person, verb: Str, shades: [(Text, Shade)]) {
  names = shades.map(it => @color(it.0).name).join(", ")
  deed = if shades.size == 1 {
    "{verb} {hex(shades[0].1)} for {names}"
  } else {
    "{verb} new shades for {shades.size} colors: {names}"
  }

  @log(who, deed, shades.flat_map(((id, shade)) => [@color(id).shade, shade]))
}

fn Model.log_chart(edit self, who: Person, verb: Str, id: Str) {
  chart = @chart(id)
  series = chart.color_ids.map(it => @color(it))
  names = series.map(it => it.name).join(", ")
  @log(who, "{verb} the chart {chart.name}, which has {names}", series.map(it => it.shade))
}

fn Model.log(edit self, who: Person, deed: Str, shades: [Shade]) {
  @history.push(("{who.name} {deed}", shades))
}
