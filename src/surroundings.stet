// What some colors appear beside, either in their own shades or in those proposed for them.
import unicode
import server/backend { User }
import ./charts { ChartCard }
import ./pairs { Pair, Swatch, Tally }
import ./register { NewShades }
import ./state { State }

// Each pair has one of `colors` first, and the worst pairs come first.
pub data Surroundings {
  colors: List<Swatch>,
  pairs: List<Pair>,
  tally: Tally,
  charts: List<ChartCard>,
}

// `proposer_id` is none for a color's own shade.
pub fn around(db: State, user: User, shades: NewShades, proposer_id: Str?) -> Surroundings {
  register = db.register_for(user)
  listed = pairs.pairs_of(db, register, pairs.at_stake(register, shades), proposer_id)
  Surroundings {
    colors: shades.keys().map(id => pairs.swatch_after(register, shades, id)),
    pairs: listed.sorted_by(pair => {
      (Int(pair.standing), unicode.name_key(pair.first.name), unicode.name_key(pair.second.name))
    }),
    tally: pairs.tally(listed.map(pair => pair.standing)),
    charts: charts.cards_with(register, shades, proposer_id),
  }
}
