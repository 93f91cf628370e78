// Why balancing ends, and what it leaves alone.

part of machine

// The square of a set's total, at its first core, and 0 at its others.
spec fn InterruptCounts.square_at(self, layout: Layout, level: Level, core: Int) -> Int {
  opaque

  claim result >= 0

  if not (0 <= core < max_cores) { return 0 }
  cores = level.around(layout, core)
  if cores.first() == core { @total(cores) * @total(cores) } else { 0 }
}

spec fn InterruptCounts.squares(self, layout: Layout, level: Level) -> Int {
  opaque

  claim result >= 0

  range_list(0, max_cores).sum(core => @square_at(layout, level, core))
}

// Every move lowers this. At the first level where the route's new core is quieter, the sum of the
// squares falls, and at the levels before that it stays the same.
spec fn Machine.unevenness(self) -> (Int, Int, Int, Int) {
  (
    @interrupts.squares(@layout, :core),
    @interrupts.squares(@layout, :siblings),
    @interrupts.squares(@layout, :memory_group),
    @interrupts.squares(@layout, :cache),
  )
}

proof fn square_grows(
  off: InterruptCounts,
  on: InterruptCounts,
  layout: Layout,
  level: Level,
  core: Core,
  at: Core,
) {
  spec cores = level.around(layout, core)

  require on.has_one_more(off, core)

  claim on.square_at(layout, level, at) - off.square_at(layout, level, at)
    == if cores.first() == at { 2 * off.total(cores) + 1 } else { 0 }

  total_changes(off, on, level.around(layout, at), core)
  level_is_mutual(layout, level, core, at)
}

proof fn squares_grow(off: InterruptCounts, on: InterruptCounts, layout: Layout, core: Core) {
  require on.has_one_more(off, core)
  claim every level: Level {
    on.squares(layout, level)
      == off.squares(layout, level) + 2 * off.total(level.around(layout, core)) + 1
  } by {
    level_grows(off, on, layout, level, core)
  }
}

proof fn level_grows(
  off: InterruptCounts,
  on: InterruptCounts,
  layout: Layout,
  level: Level,
  core: Core,
) {
  spec cores = level.around(layout, core)

  require on.has_one_more(off, core)

  claim on.squares(layout, level) == off.squares(layout, level) + 2 * off.total(cores) + 1

  spec first = cores.first() else core
  prove every at in 0..max_cores {
    on.square_at(layout, level, at) - off.square_at(layout, level, at)
      == if at == first { 2 * off.total(cores) + 1 } else { 0 }
  } by {
    square_grows(off, on, layout, level, core, at)
  }

  sum_differs_at(
    range_list(0, max_cores),
    first,
    at => off.square_at(layout, level, at),
    at => on.square_at(layout, level, at),
  )
}

// What balancing keeps true as it goes.
spec fn Machine.is_rebalanced_from(self, start: Machine, moves: Int) -> Bool {
  identical(@layout, start.layout)
    and @online == start.online
    and only_places_differ(start.routes, start.interrupts, @routes, @interrupts)
    and if moves == 0 {
      identical(@routes, start.routes)
        and every number: Int { @is_misplaced(number) == start.is_misplaced(number) }
    } else {
      any number in 0..start.route_room() { start.is_misplaced(number) }
    }
}
