// How the whole palette stands.
import fields
import server/backend { User }
import ../share/shades { Shade }
import ./clearing { Standing }
import ./pairs { Swatch, Tally }
import ./palette
import ./state { State }

pub data ColorCard { swatch: Swatch, chart_count: Int, tally: Tally }

pub data PairRow {
  id: Text,
  names: Text,
  first: Shade,
  second: Shade,
  standing: Standing,
  distinct_count: Int,
  alike_count: Int,
  charts: Text,
}

pub PairRow is fields.Fields

// Two colors make one pair in `tally`, however many charts they share.
pub data Overview { colors: List<ColorCard>, tally: Tally }

export query summary(user: User, db: State) -> Overview {
  register = db.register_for(user)
  var standings = List<Standing>(), by_color = Map<Text, List<Standing>>()
  for meeting in pairs.meetings(register) {
    standing = clearing.standing(register, meeting.first.shade, meeting.second.shade)
    standings.push(standing)
    by_color.get_or_insert(meeting.first.id, []).push(standing)
    by_color.get_or_insert(meeting.second.id, []).push(standing)
  }

  charts = register.charts.all().values()
  colors = palette.swatches(user, db).map(swatch => ColorCard {
    swatch,
    chart_count: charts.count(chart => chart.color_ids.has(swatch.id)),
    tally: pairs.tally(by_color.get(swatch.id) else []),
  })

  Overview { colors, tally: pairs.tally(standings) }
}

export query pair_rows(user: User, db: State) -> List<PairRow> {
  register = db.register_for(user)
  pairs.meetings(register).map(meeting => {
    pairs.Meeting { first, second, chart_names } = meeting
    judgments = clearing.judgments_of(register, first.shade, second.shade)
    PairRow {
      id: "{first.id} {second.id}",
      names: "{first.name} and {second.name}",
      first: first.shade,
      second: second.shade,
      standing: clearing.standing(register, first.shade, second.shade),
      distinct_count: judgments.count(it => it.verdict == :distinct),
      alike_count: judgments.count(it => it.verdict == :alike),
      charts: chart_names.join(", "),
    }
  })
}
