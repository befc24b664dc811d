// What a color appears beside, either in its own shade or in one that's proposed for it.
import unicode
import server/backend { User }
import ./charts { ChartCard }
import ./clearing
import ./pairs { Pair, Swatch, Tally }
import ./state { State }

// Each pair has the color first and a neighbor second, and the worst pairs come first.
pub data Surroundings { pairs: List<Pair>, tally: Tally, charts: List<ChartCard> }

// `proposer_id` is none for the color's own shade.
pub fn around(db: State, user: User, color: Swatch, proposer_id: Str?) -> Surroundings {
  register = db.register_for(user)
  neighbors = clearing.neighbors_of(register, color.id).map(id => pairs.swatch_of(register, id))
  listed = pairs.pairs_of(db, register, neighbors.map(neighbor => (color, neighbor)), proposer_id)
  Surroundings {
    pairs: listed.sorted_by(pair => (Int(pair.standing), unicode.name_key(pair.second.name))),
    tally: pairs.tally(listed.map(pair => pair.standing)),
    charts: charts.cards_with(register, color, proposer_id),
  }
}
