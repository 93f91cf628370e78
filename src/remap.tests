import random
import ./core_set { Core, CoreSet, max_cores }
import ./helpers { any_machine, set, small_machine }
import ./layout { Layout }
import ./machine { Machine }
import ./plain { Plain, some_cores }

test "a lost core is replaced by the nearest one that the set doesn't have" {
  var machine = small_machine()
  expect machine.remap(set("5,9")) == set("5,9")
  machine.take_offline(set("5"))
  expect machine.remap(set("5,9")) == set("4,9")
  expect machine.remap(set("4-5")) == set("4,6")
  expect machine.remap(set("4-7")) == set("0,4,6-7")
  expect machine.remap(set("0-7")) == set("0-4,6-8")
  expect machine.remap(set("5"), allowed: set("3,12")) == set("3")
}

test "a set shrinks when there's nothing to spare, and an empty one is reported" {
  var machine = small_machine()
  machine.take_offline(set("2-15"))
  expect machine.remap(set("4-9")) == set("0-1")
  expect machine.remap(set("0,200")) == set("0")
  expect machine.remap(set(each("", "200"))) is none
  expect machine.remap(set("0-3"), allowed: set("2-3")) is none
}

test "a remapped set is the one that a plain search finds" (seed: u32) {
  var rng = random.new(seed)
  (machine, model) = any_machine(edit rng)
  (cores, allowed) = (some_cores(edit rng), some_cores(edit rng))
  expected = model.remap(cores, allowed)
  remapped = machine.remap(CoreSet.of(cores), CoreSet.of(allowed))
  expect remapped == if expected.is_empty() { none } else { CoreSet.of(expected) }
}

// The union of a few ranges, since remap replaces cores in a row together.
fn some_runs(edit rng: random.Rng, end: Int) -> CoreSet {
  var runs = CoreSet.empty()
  for _ in 0..1 + rng.below(4) {
    first = rng.below(end)
    last = min(first + rng.below(1 + end / 2), max_cores - 1)
    runs = runs.union(CoreSet.range(first, last))
  }

  runs
}

test "runs of lost cores are replaced as they would be one at a time" (seed: u32) {
  var rng = random.new(seed)
  var model = Plain.orderly(edit rng)
  var machine = Machine.new(model.layout())
  count = model.online.size
  offline = some_runs(edit rng, count)
  machine.take_offline(offline)
  model.online.retain(core => not offline.has(core))
  for _ in 0..4 {
    cores = some_runs(edit rng, count).intersection(offline.union(some_runs(edit rng, count)))
    allowed = if rng.below(2) == 0 { CoreSet.all() } else { some_runs(edit rng, count) }
    expected = model.remap(cores.cores().list(), allowed.cores().list())
    expect (machine.remap(cores, allowed) else CoreSet.empty()) == CoreSet.of(expected)
  }
}

test "whole words of cores are replaced together" {
  var machine = Machine.new(Layout.regular(4, 4, 8, 2))
  machine.take_offline(set("64-127,130"))
  expect machine.remap(set("64-127")) == set("128-129,131-192")
  machine.take_offline(set("192-255"))
  expect machine.remap(set("192-255")) == set("0-63")
}

test "a lost core stays in a cache that spans memory groups, though the one before it couldn't" {
  caches = [set("0"), set("1,5"), set("2-4")]
  var machine = Machine.new(Layout.new([], caches, [set("0-1"), set("2-5")]))
  machine.take_offline(set("0-1"))
  expect machine.remap(set("0-1")) == set("2,5")
}
