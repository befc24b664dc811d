// Pairs of named colors, as the screens list them.
import unicode
import ../share/shades { Shade }
import ./clearing { Standing }
import ./judging { Opinion }
import ./register { Color, NewShades, Register }
import ./state { State }

pub data Swatch { key id: Text, name: Text, shade: Shade }

pub fn Swatch.of(id: Str, color: Color) -> Swatch {
  Swatch { id, name: color.name, shade: color.shade }
}

pub fn swatch_of(register: Register, color_id: Str) -> Swatch {
  Swatch.of(color_id, register.color_in_use(color_id))
}

// A color as it would be if these shades were adopted.
pub fn swatch_after(register: Register, shades: NewShades, color_id: Str) -> Swatch {
  claim result.id == color_id and clearing.shade_left(register, shades, color_id) == result.shade

  now = swatch_of(register, color_id)
  Swatch { ..now, shade: shades.get(color_id) else now.shade }
}

// The pairs that these shades put at stake, as they would be after an adoption.
pub fn at_stake(register: Register, shades: NewShades) -> List<(Swatch, Swatch)> {
  claim every pair in result {
    clearing.would_meet(register, shades, pair.0.shade, pair.1.shade)
  }

  claim every a: Shade {
    every b: Shade {
      if clearing.would_meet(register, shades, a, b) {
        result.any(
          it => (it.0.shade == a and it.1.shade == b) or (it.0.shade == b and it.1.shade == a)
        )
      }
    }
  }

  ids = clearing.pair_ids(register, shades)
  found =
    ids.map(((a, b)) => (swatch_after(register, shades, a), swatch_after(register, shades, b)))
  prove every a: Text {
    every b: Text {
      if ids.has((a, b)) {
        found.any(
          it => clearing.shade_left(register, shades, a) == it.0.shade
            and clearing.shade_left(register, shades, b) == it.1.shade
        )
      }
    }
  }

  prove every a: Text {
    every b: Text {
      if register.colors.row(a) is not none
          and shades.has(a)
          and clearing.share_a_chart(register, a, b) {
        ids.has((a, b)) or ids.has((b, a))
      }
    }
  }

  found
}

pub data Pair { first: Swatch, second: Swatch, standing: Standing, opinions: List<Opinion> }

pub fn pairs_of(
  db: State,
  register: Register,
  listed: [(Swatch, Swatch)],
  proposer_id: Str?,
) -> List<Pair> {
  listed.map(((first, second)) => Pair {
    first,
    second,
    standing: clearing.standing_for(register, first.shade, second.shade, proposer_id),
    opinions: judging.opinions_of(db, register, first.shade, second.shade),
  })
}

// Two colors that appear together, and where.
pub data Meeting { first: Swatch, second: Swatch, chart_names: List<Text> = [] }

pub fn meetings(register: Register) -> List<Meeting> {
  var found = Map<(Text, Text), Meeting>()
  for chart in register.charts.all().values() {
    // Names are unique, so this puts two colors in the same order in every chart.
    series =
      chart.color_ids.map(id => swatch_of(register, id)).sorted_by(it => unicode.name_key(it.name))
    for (first, second) in among(series) {
      edit meeting = found.get_or_insert((first.id, second.id), Meeting { first, second })
      meeting.chart_names.push(chart.name)
    }
  }

  found.values()
}

// Every way to choose two of the items.
pub fn among<T: Copy + Owned>(items: [T]) -> List<(T, T)> {
  var found = List<(T, T)>()
  for i, first in items {
    for second in items[i + 1..] { found.push((first, second)) }
  }

  found
}

expect among([1, 2, 3]) == [(1, 2), (1, 3), (2, 3)]

// How some pairs stand. One clashes if it's too alike, or has the same shade twice.
pub data Tally { cleared: Int, needs_second: Int, unjudged: Int, clashing: Int }

pub fn tally(standings: [Standing]) -> Tally {
  // The screens say "All cleared" and "Ready to adopt" when nothing is left to settle.
  spec left = result.needs_second + result.unjudged + result.clashing
  claim (left == 0) == standings.all(it => it is :cleared)
  claim result.cleared + left == standings.size
  claim (result.clashing > 0) == (standings.has(:too_alike) or standings.has(:same_shade))

  Tally {
    cleared: standings.count(it => it is :cleared),
    needs_second: standings.count(it => it is :needs_second),
    unjudged: standings.count(it => it is :unjudged),
    clashing: standings.count(it => it is :too_alike | :same_shade),
  }
}

pub fn tally_of(register: Register, listed: [(Swatch, Swatch)], proposer_id: Str?) -> Tally {
  claim (result.needs_second + result.unjudged + result.clashing == 0) == every pair in listed {
    clearing.standing_for(register, pair.0.shade, pair.1.shade, proposer_id) == :cleared
  }

  tally(listed.map(((a, b)) => clearing.standing_for(register, a.shade, b.shade, proposer_id)))
}
