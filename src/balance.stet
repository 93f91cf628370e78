// Evens out a machine's routes, by moving one at a time.

part of machine

pub type MoveLimit = Int where it >= 0

// The counts that assigning compares for a core, with one interrupt taken off own.
pub spec fn Machine.load_without(self, own: Core, core: Core) -> (Int, Int, Int, Int) {
  (siblings, group, cache) =
    (@layout.siblings_of(core), @layout.memory_group_of(core), @layout.cache_of(core))
  (
    @interrupts_on(core) - Int(core == own),
    @interrupts_in(siblings) - Int(siblings.has(own)),
    @interrupts_in(group) - Int(group.has(own)),
    @interrupts_in(cache) - Int(cache.has(own)),
  )
}

// Whether, with this route taken off, an allowed, online core would be quieter than its own.
pub spec fn Machine.is_misplaced(self, number: Int) -> Bool {
  route = @route(number) else return false
  own = route.place else return false
  any core in 0..max_cores {
    route.allowed.has(core)
      and @online.has(core)
      and @load_without(own, core) < @load_without(own, own)
  }
}

// Goes through the routes from the lowest number, and places again each one that's misplaced, until
// none is or it has made limit moves. It returns the number of moves. It never tries a chain of
// moves, in which one route makes way for another.
pub simd fn Machine.balance_routes(edit self, limit: MoveLimit = Int.max_value()) -> Int {
  claim never allocates
  claim never panics except [Tally.increment]
  claim terminates
  claim @online == old @online
  claim every number: Int { @route(number)?.allowed == (old self).route(number)?.allowed }
  claim 0 <= result <= limit
  claim if result < limit {
    every number: Int { not @is_misplaced(number) }
  }

  // It makes no move unless a route is misplaced, and if it returns 0, no route has moved.
  claim if result > 0 {
    any number in 0..@route_room() { (old self).is_misplaced(number) }
  }

  claim if result == 0 {
    every number: Int { @route(number) == (old self).route(number) }
  }

  if @routes.is_empty() { return 0 }

  var moves = 0
  loop {
    decreases (@unevenness().0, @unevenness().1, @unevenness().2, @unevenness().3)
    invariant 0 <= moves <= limit and @is_rebalanced_from(old self, moves)

    earlier_moves = moves
    spec earlier = self
    for number in 0..@routes.room() {
      // Only places change, within the limit.
      invariant earlier_moves <= moves <= limit and @is_rebalanced_from(old self, moves)

      // A pass that moves nothing finds nothing misplaced, and any other evens the counts.
      invariant if moves == earlier_moves {
        @unevenness() == earlier.unevenness()
          and every done in 0..number { not @is_misplaced(done) }
      } else {
        @unevenness() < earlier.unevenness()
      }

      if moves == limit { return moves }
      if @move_if_misplaced(number) { moves += 1 }
    }

    if moves == earlier_moves { return moves }
  }
}

// The route is taken off, and goes back to its own core unless another is strictly quieter. It
// returns whether the route moved.
inline fn Machine.move_if_misplaced(edit self, number: Int) -> Bool {
  claim @online == old @online
  claim result == (old self).is_misplaced(number)
  claim every other: Int { @route(other)?.allowed == (old self).route(other)?.allowed }
  claim if result {
    @unevenness() < (old self).unevenness()
  } else {
    @unevenness() == (old self).unevenness()
      and identical(@routes, old @routes)
      and every other: Int { @is_misplaced(other) == (old self).is_misplaced(other) }
  }

  route = @route(number) else return false
  own = route.place else return false
  spec before = @interrupts
  @interrupts.release(@layout, own)
  spec off = @interrupts
  usable = route.allowed.intersection(@online)
  place = @interrupts.assign(@layout, usable, on_a_tie: CoreSet.only(own))
  proof {
    chosen = place else own
    loads_are_totals(off, @layout)
    totals_gain_one(off, before, own)
    totals_gain_one(off, @interrupts, chosen)
    squares_grow(off, before, @layout, own)
    squares_grow(off, @interrupts, @layout, chosen)
    prove every core in 0..max_cores {
      (old self).load_without(own, core) == off.totals(@layout, core)
    }
  }

  if place == own { return false }
  @routes.put(number, Route { ..route, place })
  true
}
