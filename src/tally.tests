import ./core_set { Core, CoreSet, max_cores }

type Step = increment(CoreSet) | decrement(CoreSet)

test "a tally agrees with a plain list of counts" (steps: List<Step>, among: CoreSet) {
  var tally = Tally.new(), counts = List.filled(max_cores, 0)
  for step in steps {
    match step {
      :increment(cores) => {
        tally.increment(cores)
        for core in cores.cores() { counts[core] += 1 }
      }
      :decrement(cores) => {
        counted = cores.cores().filter(core => counts[core] > 0)
        tally.decrement(CoreSet.of(counted))
        for core in counted { counts[core] -= 1 }
      }
    }
  }

  for core in 0..max_cores { expect tally.get(core) == counts[core] }
  least = among.cores().map(core => counts[core]).min()
  expect tally.lowest(among).cores().list() == among.cores().filter(core => counts[core] == least)
}

// No generated test counts this high, so it starts just short of the last plane.
test "a count carries into the last plane and back" {
  var tally = Tally.new()
  for k in 0..62 { tally.planes[k] = plane_of(CoreSet.of([200])) }
  tally.depth = 62
  tally.increment(CoreSet.of([3, 200]))
  expect tally.get(200) == 1 << 62 and tally.get(3) == 1
  expect tally.lowest(CoreSet.of([3, 200])) == CoreSet.of([3])
  tally.decrement(CoreSet.of([200]))
  expect tally.get(200) == (1 << 62) - 1 and tally.depth == 62
}
