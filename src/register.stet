// The register: what the team has saved about its palette.
import unicode
import server/store
import ../share/naming
import ../share/shades { Shade }
import ./earlier_proposals { ProposalV1 }

// A form shows the message that follows each `where`.
pub type Name = Text
  where not unicode.trim(it).is_empty() and it.char_count() <= 60,
    "Enter a name of up to 60 characters."

// The same message, for code that reads a name itself. A `where` can't name a constant.
pub const bad_name = "Enter a name of up to 60 characters."

pub type Remark = Text where it.char_count() <= 300, "Keep this to 300 characters."

// `proposal_id` is the last adopted proposal that it was in, or none while it has its first.
pub data Color { name: Name, usage: Remark, shade: Shade, proposal_id: Text? = none }

fn add_name(edit index: store.Index<Text>, name: Str) {
  claim every key: Text {
    index.has(key) == ((old index).has(key) or naming.has_key(name, key))
  }

  keys = naming.keys(name)
  for at, key in keys {
    invariant every it: Text { index.has(it) == ((old index).has(it) or keys[..at].has(it)) }

    index.add(key)
  }
}

// `name` has each color's spelling, and `as_read` has all of its name's keys. That can't be unique,
// since an earlier release may have saved two names that read alike. names.stet searches both.
pub data ColorIndexes { name: store.Index<Text>, as_read: store.Index<Text> }

pub ColorIndexes is store.Indexes<Text, Color> {
  fn add_keys(edit self, _id: Text, color: Color) {
    @name.add_unique(naming.spelling_key(color.name))
    add_name(edit @as_read, color.name)
  }
}

pub data FormerNameIndexes { as_read: store.Index<Text> }

pub FormerNameIndexes is store.Indexes<(Text, Text), Name> {
  fn add_keys(edit self, _key: (Text, Text), name: Name) { add_name(edit @as_read, name) }
}

pub type ChartKind = bars | lines | dots | pie

// Twenty colors already make 190 pairs for people to judge.
pub type ColorIds = List<Text>
  where 2 <= it.size <= 20 and Set.of(it).size == it.size, "Choose from 2 to 20 different colors."

pub data Chart { name: Name, dashboard: Name, kind: ChartKind, color_ids: ColorIds }

// Whether someone can tell two shades apart.
pub type Verdict = distinct | alike

pub data Judgment { reviewer_id: Text, verdict: Verdict, note: Remark, at: Moment }

// The lower shade, the higher one and the reviewer's id. So a pair's judgments are next to each
// other, and each person has just one.
pub type JudgmentKey = (Int, Int, Text)

pub fn judgment_key(a: Shade, b: Shade, reviewer_id: Str) -> JudgmentKey {
  (min(a, b), max(a, b), reviewer_id)
}

// The shade that each of some colors would take, by the color's id.
pub type NewShades = Map<Text, Shade>

pub fn one_shade(color_id: Str, shade: Shade) -> NewShades {
  var shades = NewShades()
  shades[color_id] = shade
  shades
}

pub const max_new_shades = 20

pub type Outcome = adopted | declined | withdrawn

pub data NamedShade { name: Text, shade: Shade }

// A pair as an adoption left it, and who could tell its shades apart.
pub data Clearance { first: NamedShade, second: NamedShade, reviewer_ids: List<Text> }

// `colors` has copies of the proposal's colors from just before it closed, by their ids, so that
// the record still makes sense after they have changed or gone.
pub data Closing {
  outcome: Outcome,
  by_id: Text,
  at: Moment,
  note: Remark,
  colors: Map<Text, Color>,
  clearances: List<Clearance> = [],
}

pub data Proposal {
  shades: NewShades,
  reason: Remark,
  author_id: Text,
  at: Moment,
  closing: Closing? = none,
} where 1 <= shades.size <= max_new_shades

pub Proposal is store.Row {
  version = 2
  fn upgrade(take old: ProposalV1) -> Proposal { old.upgraded() }
}

pub fn Proposal.is_open(self) -> Bool { @closing is none }

pub data ProposalIndexes { color: store.Index<Text> }

pub ProposalIndexes is store.Indexes<Text, Proposal> {
  fn add_keys(edit self, _id: Text, proposal: Proposal) {
    for color_id, _ in proposal.shades { @color.add(color_id) }
  }
}

pub data Recoloring { name: Text, before: Shade, after: Shade }

// `deed` follows the person's name, as in "adopted #0B3C6F for Revenue". An entry about a proposal
// for several colors has `recolorings` in place of `shades`.
pub data Event {
  actor_id: Text,
  deed: Text,
  shades: List<Shade>,
  at: Moment,
  recolorings: List<Recoloring> = [],
}

// This has the entries that show just two shades, under their author and that pair.
pub data EventIndexes { pair: store.Index<JudgmentKey> }

pub EventIndexes is store.Indexes<Text, Event> {
  fn add_keys(edit self, _id: Text, event: Event) {
    if event.shades is [a, b] { @pair.add(judgment_key(a, b, event.actor_id)) }
  }
}

pub data Register {
  colors: store.Table<Text, Color, store.InMemory, ColorIndexes> = store.Table(),

  // The names that the palette's colors have given up. A key is the color's id, and then a new id
  // that only keeps its rows apart, since it may give up one name twice. An earlier release put the
  // name's slug there, so nothing may read that part.
  former_names: store.Table<(Text, Text), Name, store.InMemory, FormerNameIndexes> = store.Table(),
  charts: store.Table<Text, Chart> = store.Table(),
  proposals: store.Table<Text, Proposal, store.InMemory, ProposalIndexes> = store.Table(),
  judgments: store.Table<JudgmentKey, Judgment> = store.Table(),
  history: store.Table<Text, Event, store.InMemory, EventIndexes> = store.Table(),
}

pub Register is store.Tables

// `State.invariants` proves this of every register that's saved.
pub spec fn Register.is_filed_in_order(self) -> Bool {
  every key: JudgmentKey {
    if @judgments.row(key) is some(judgment) { key.0 < key.1 and judgment.reviewer_id == key.2 }
  }
}

// This grows whenever someone's verdict on a pair changes, since that adds an entry to the history.
// So does any other entry of theirs with just those shades, which only has them look again.
pub fn Register.revision_of(self, a: Shade, b: Shade, reviewer_id: Str) -> Int {
  @history.count_by(it => it.pair, judgment_key(a, b, reviewer_id))
}

pub fn Register.color_in_use(self, id: Str) -> Color {
  @colors.get(id) else panic("a color that's in use is never removed")
}

pub fn Register.chart_lists(self, chart_id: Str, color_id: Str) -> Bool {
  @charts.read(chart_id, chart => chart.color_ids.has(color_id)) else false
}

pub fn Register.uses_color(self, id: Str) -> Bool {
  // The code and a rule both call this, so only this claim would notice a mistake in it.
  claim result == any row_id: Text {
    (@charts.row(row_id) is some(chart) and chart.color_ids.has(id))
      or (@proposals.row(row_id) is some(proposal)
        and proposal.closing is none
        and proposal.shades.has(id))
  }

  @charts.all().values().any(chart => chart.color_ids.has(id))
    or @proposals.all().values().any(proposal => proposal.is_open() and proposal.shades.has(id))
}
