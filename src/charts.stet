// The charts, which say what colors appear together.
import calls { Edit, Seen }
import unicode
import server/backend { Tx, User }
import ./clearing
import ./history
import ./names
import ./pairs { Pair, Swatch, Tally }
import ./register { Chart, ChartKind, ColorIds, Name, NewShades, Register }
import ./state { State }

pub data Details { name: Name, dashboard: Name, kind: ChartKind = :bars, color_ids: ColorIds }
pub data ChartCard { key id: Text, details: Details, series: List<Swatch>, tally: Tally }
pub data ChartPage { card: ChartCard, pairs: List<Pair> }

export query list(user: User, db: State) -> List<ChartCard> {
  register = db.register_for(user)
  in_order(register.charts.all().to_list().map(((id, chart)) => card_of(register, id, chart)))
}

export query one(user: User, db: State, id: Text) -> ChartPage {
  register = db.register_for(user)
  card = card_of(register, id, find(register, id))
  listed = pairs.pairs_of(db, register, pairs.among(card.series), proposer_id: none)
  ChartPage { card, pairs: listed.sorted_by(pair => Int(pair.standing)) }
}

// The charts that use any of these colors, drawn with these shades. Each one's tally is of just
// those colors' pairs.
pub fn cards_with(register: Register, shades: NewShades, proposer_id: Str?) -> List<ChartCard> {
  var cards = List<ChartCard>()
  for (id, chart) in register.charts.all().to_list() {
    if not chart.color_ids.any(it => shades.has(it)) { continue }
    series = chart.color_ids.map(it => pairs.swatch_after(register, shades, it))
    (changed, others) =
      (series.filter(it => shades.has(it.id)), series.filter(it => not shades.has(it.id)))
    at_stake = pairs.among(changed) + changed.flat_map(color => others.map(it => (color, it)))
    tally = pairs.tally_of(register, at_stake, proposer_id)
    cards.push(ChartCard { id, details: details_of(chart), series, tally })
  }

  in_order(cards)
}

fn in_order(cards: [ChartCard]) -> List<ChartCard> {
  cards.sorted_by(
    card => (unicode.name_key(card.details.dashboard), unicode.name_key(card.details.name))
  )
}

fn card_of(register: Register, id: Str, chart: Chart) -> ChartCard {
  series = chart.color_ids.map(color_id => pairs.swatch_of(register, color_id))
  standings = pairs.among(series).map(((a, b)) => clearing.standing(register, a.shade, b.shade))
  ChartCard { id, details: details_of(chart), series, tally: pairs.tally(standings) }
}

fn details_of(chart: Chart) -> Details {
  Chart { name, dashboard, kind, color_ids } = chart
  Details { name, dashboard, kind, color_ids }
}

fn find(register: Register, id: Str) -> Chart {
  register.charts.get(id) else fail calls.not_found("That chart isn't in the register.")
}

export mutation add(edit db: State, edit tx: Tx, details: Details) -> Text {
  edit register = db.register_to(:design, tx)
  id = tx.new_id()
  save(edit register, edit tx, id, details, verb: "added")
  id
}

export mutation update(edit db: State, edit tx: Tx, id: Text, change: Edit<Details>) -> Details {
  edit register = db.register_to(:design, tx)
  saved = details_of(find(register, id))
  details = change.over(saved)
  if details != saved { save(edit register, edit tx, id, details, verb: "edited") }
  details
}

export mutation remove(edit db: State, edit tx: Tx, id: Text, seen: Seen<Details>) {
  edit register = db.register_to(:design, tx)
  seen.check_unchanged(details_of(find(register, id)))
  register.charts.remove(id)
  history.record(edit register, edit tx, "removed the chart {seen.value.name}", [])
}

fn save(edit register: Register, edit tx: Tx, id: Str, details: Details, verb: Str) {
  Details { name, dashboard, kind, color_ids } = details
  names.check_chart(name, dashboard)
  if not color_ids.all(color_id => register.colors.has(color_id)) {
    fail calls.invalid("One of those colors is no longer in the palette.")
  }

  register.charts.put(id, Chart { name, dashboard, kind, color_ids })
  series = color_ids.map(color_id => pairs.swatch_of(register, color_id))
  deed = "{verb} the chart {name}, which has {series.map(it => it.name).join(", ")}"
  history.record(edit register, edit tx, deed, series.map(it => it.shade))
}
