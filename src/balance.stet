// Evens out a machine's routes, by moving one at a time.

part of machine

pub type MoveLimit = Int where it >= 0

// Whether, with this route taken off, an allowed, online core would be quieter than its own.
pub spec fn Machine.is_misplaced(self, number: Int) -> Bool {
  route = @route(number) else return false
  own = route.place else return false
  any core in 0..max_cores {
    route.allowed.has(core)
      and @online.has(core)
      and @summed_load(core, less_one_on: own) < @summed_load(own, less_one_on: own)
  }
}

// Balancing reaches the numbers in this order: up from where it starts, and then round from 0.
spec fn Machine.scan_position(self, number: Int) -> Int {
  if number < @balance_start { number + @route_room() } else { number }
}

// Whether this is the first misplaced route in that order.
spec fn Machine.is_next_misplaced(self, number: Int) -> Bool {
  @is_misplaced(number) and every other in 0..@route_room() {
    if @scan_position(other) < @scan_position(number) { not @is_misplaced(other) }
  }
}

// Goes round the routes, and places again each one that's misplaced, until none is or it has made
// limit moves. It returns the number of moves. It starts from the lowest number, unless the last
// call stopped at its limit, and then it goes on from there. It never tries a chain of moves, in
// which one route makes way for another.
pub simd fn Machine.balance_routes(edit self, limit: MoveLimit = Int.max_value()) -> Int {
  claim never allocates
  claim never panics except [Tally.increment]
  claim terminates
  claim @online == old @online
  claim every number: Int { @route(number)?.allowed == (old self).route(number)?.allowed }
  claim 0 <= result <= limit
  claim if result < limit {
    every number: Int { not @is_misplaced(number) }
  }

  // It makes no move unless a route is misplaced, and if it returns 0, no route has moved.
  claim if result > 0 {
    any number in 0..@route_room() { (old self).is_misplaced(number) }
  }

  claim if result == 0 {
    every number: Int { @route(number) == (old self).route(number) }
  }

  // A step of one moves just the next misplaced route, and the step after it starts above that.
  claim if limit == 1 and result == 1 {
    any moved in 0..@route_room() {
      @is_step_from(old self, moved) and @balance_start == moved + 1
    }
  }

  claim if result < limit { @balance_start == 0 }
  claim if limit == 0 { identical(self, old self) }

  var moves = 0
  while moves < limit {
    // Every move evens the counts, so balancing ends without the help of a limit.
    decreases (@unevenness().0, @unevenness().1, @unevenness().2, @unevenness().3)

    // Only places change, within the limit.
    invariant 0 <= moves <= limit and @is_rebalanced_from(old self, moves)

    moved = @move_next_misplaced() else {
      // The job is finished, so the next call begins a new one.
      @balance_start = 0
      break
    }

    @balance_start = moved + 1
    moves += 1
  }

  moves
}

// Whether this route was the next that was misplaced, and no other has moved.
spec fn Machine.is_step_from(self, before: Machine, number: Int) -> Bool {
  before.is_next_misplaced(number)
    and every other: Int { (@route(other) != before.route(other)) == (other == number) }
}

// Moves the first misplaced route from where balancing starts, and returns its number. It returns
// none if no route is misplaced.
inline fn Machine.move_next_misplaced(edit self) -> Int? {
  claim @is_rebalanced_from(old self, Int(result is not none))
  claim if result is some(moved) {
    @is_step_from(old self, moved) and @unevenness() < (old self).unevenness()
  } else {
    every number: Int { not @is_misplaced(number) }
  }

  if @routes.is_empty() { return none }

  (start, room) = (@balance_start, @routes.room())
  for position in start..start + room {
    invariant @is_rebalanced_from(old self, 0) and @unevenness() == (old self).unevenness()
    invariant every done in 0..room {
      if @scan_position(done) < position { not @is_misplaced(done) }
    }

    number = if position < room { position } else { position - room }
    if @move_if_misplaced(number) { return number }
  }

  none
}

// The route is taken off, and goes back to its own core unless another is strictly quieter. It
// returns whether the route moved.
inline fn Machine.move_if_misplaced(edit self, number: Int) -> Bool {
  claim @online == old @online
  claim result == (old self).is_misplaced(number)
  claim every other: Int { @route(other)?.allowed == (old self).route(other)?.allowed }
  claim every other: Int {
    (@route(other) != (old self).route(other)) == (result and other == number)
  }

  claim if result {
    @unevenness() < (old self).unevenness()
  } else {
    @unevenness() == (old self).unevenness()
      and identical(@routes, old @routes)
      and every other: Int { @is_misplaced(other) == (old self).is_misplaced(other) }
  }

  route = @route(number) else return false
  own = route.place else return false
  spec before = @interrupts
  @interrupts.release(@layout, own)
  spec off = @interrupts
  usable = route.allowed.intersection(@online)
  place = @interrupts.assign(@layout, usable, on_a_tie: CoreSet.only(own))
  proof {
    chosen = place else own
    stored_load_is_summed(old self, off, own)
    totals_gain_one(off, before, own)
    totals_gain_one(off, @interrupts, chosen)
    squares_grow(off, before, @layout, own)
    squares_grow(off, @interrupts, @layout, chosen)
  }

  if place == own { return false }
  @routes.put(number, Route { ..route, place })
  true
}
