// Turns the package's values into the slow models' own, so that the two can be compared.

import ../runtime/network { Move }
import ../runtime/route { Route }
import ./plain { PlainMove }
import ./plain_search { PlainRoute }

pub fn as_plain_moves(moves: [Move], is_blocked: fn(Int) -> Bool) -> List<PlainMove> {
  List.filled_by(moves.size, id => {
    Move { from, to, cost } = moves[id]
    PlainMove { from, to, cost, is_blocked: is_blocked(id) }
  })
}

pub fn as_plain_route(found: Route) -> PlainRoute {
  PlainRoute { cost: found.cost, poses: found.poses(), moves: found.moves() }
}
