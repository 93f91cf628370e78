// Evens out a machine's routes, by moving one at a time.

part of machine

pub type MoveLimit = Int where it >= 0

// Goes through the routes from the lowest number, and places again each one that's misplaced, until
// none is or it has made limit moves. It returns the number of moves. It never tries a chain of
// moves, in which one route makes way for another.
pub simd fn Machine.balance_routes(edit self, limit: MoveLimit = Int.max_value()) -> Int {
  claim never allocates

  if @routes.is_empty() { return 0 }

  var moves = 0
  loop {
    earlier_moves = moves
    for number in 0..@routes.room() {
      if moves == limit { return moves }
      if @move_if_misplaced(number) { moves += 1 }
    }

    if moves == earlier_moves { return moves }
  }
}

// The route is taken off, and goes back to its own core unless another is strictly quieter. It
// returns whether the route moved.
inline fn Machine.move_if_misplaced(edit self, number: Int) -> Bool {
  route = @route(number) else return false
  own = route.place else return false
  @interrupts.release(@layout, own)
  usable = route.allowed.intersection(@online)
  place = @interrupts.assign(@layout, usable, on_a_tie: CoreSet.only(own))
  if place == own { return false }
  @routes.put(number, Route { ..route, place })
  true
}
