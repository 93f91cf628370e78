// Times each choice on a machine of 256 cores, beside a loop that looks at every core.

import coresets { Core, CoreSet, Layout, Machine, max_cores }
import random
import extra/timing

data Query { from: Core, allowed: CoreSet, idle: CoreSet }
data FavoringQuery { query: Query, favored: CoreSet }

fn random_set(edit rng: random.Rng, percent: Int) -> CoreSet {
  var set = CoreSet.empty()
  for core in 0..max_cores {
    if rng.below(100) < percent { set.add(core) }
  }

  set
}

// There are too many for the processor to learn which way their branches go.
fn queries(idle_percent: Int) -> List<Query> {
  var rng = random.new(1)
  List.filled_by(20_000, _ => Query {
    from: rng.below(max_cores),
    allowed: random_set(edit rng, 75),
    idle: random_set(edit rng, idle_percent),
  })
}

// The wholly idle physical cores are favored.
fn with_favored(layout: Layout, query: Query) -> FavoringQuery {
  whole = query.idle.cores().filter(core => query.idle.has_all(layout.siblings_of(core)))
  FavoringQuery { query, favored: CoreSet.of(whole) }
}

fn nearest_idle_by_loop(machine: Machine, query: Query) -> Core? {
  var best: Core? = none, best_rank = Int.max_value()
  for core in 0..max_cores {
    if query.idle.has(core) and query.allowed.has(core) and machine.online.has(core) {
      rank = machine.layout.distance(query.from, core).rank
      if rank < best_rank { (best, best_rank) = (core, rank) }
    }
  }

  best
}

fn main() {
  var machine = Machine.new(Layout.regular(4, 4, 8, 2))
  machine.take_offline(CoreSet.parse("3,70-77,200"))
  for _ in 0..1000 { _ = machine.assign_interrupt() }

  loads = [2, 30, 95].map(percent => {
    plain = queries(percent)
    favoring = plain.map(query => with_favored(machine.layout, query))
    (percent, timing.inputs(plain), timing.inputs(favoring))
  })

  some_load = timing.inputs(queries(30))
  lists = timing.inputs(List.filled_by(100, seed => {
    var rng = random.new(seed)
    "{random_set(edit rng, 50)}"
  }))

  report = timing.run((edit bench) => {
    for (percent, load, favoring_load) in loads {
      bench.time("nearest_idle, {percent}% idle", load, query => {
        machine.nearest_idle(query.from, query.allowed, query.idle)
      })

      bench.time("  with favored cores, {percent}% idle", favoring_load, favoring => {
        query = favoring.query
        machine.nearest_idle(query.from, query.allowed, query.idle, favoring.favored)
      })

      bench.time(
        "  by a loop, {percent}% idle",
        load,
        query => nearest_idle_by_loop(machine, query),
      )
    }

    bench.time("assign and release an interrupt", some_load, query => {
      chosen = machine.assign_interrupt(query.allowed)
      if chosen is some(core) { machine.release_interrupt(core) }
      chosen
    })

    bench.time("remap, about 3 cores lost", some_load, query => machine.remap(query.idle))
    bench.time("remap, about 77 lost", some_load, query => {
      machine.remap(query.idle, query.idle.complement())
    })

    bench.time("print about 64 runs", some_load, query => "{query.idle.toggled(query.allowed)}")
    bench.time("parse about 64 runs", lists, list => CoreSet.parse(list))
  })

  Console.print(report.text())
}
