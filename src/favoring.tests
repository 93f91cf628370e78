// Choosing an idle core when some are favored.

import random
import ./core_set { Core, CoreSet, max_cores }
import ./helpers { any_machine, set, small_machine }
import ./layout { Layout }
import ./machine { Machine }
import ./plain { Plain, some_cores }

// Where a task that's allowed anywhere goes.
fn wake(machine: Machine, from: Core, idle: Str, favored: Str) -> Core? {
  machine.nearest_idle(from, CoreSet.all(), set(idle), set(favored))
}

test "a task that has to move prefers a favored core, even to its sibling" {
  machine = small_machine()
  expect wake(machine, 0, idle: "1-3", favored: "2-3") == 2
  expect machine.nearest_idle(0, CoreSet.all(), set("1-3")) == 1
  expect wake(machine, 0, idle: "4,6-7", favored: "6-7") == 6
  expect wake(machine, 0, idle: "9,12-13", favored: "12-13") == 12
}

test "a task stays on its own idle core, favored or not" {
  expect wake(small_machine(), 0, idle: "0,2-3", favored: each("2-3", "0,2-3")) == 0
}

test "the nearest favored core wins, and a tie goes to the next one up" {
  expect wake(small_machine(), 2, idle: "0-1,3", favored: "0-1") == 0
  expect wake(small_machine(), 2, idle: "0-1,3", favored: "1,3") == 3
  expect wake(small_machine(), 5, idle: "0-3,8-15", favored: "2-3,8") == 2

  // Core n's sibling is n + 128.
  large = Machine.new(Plain.numbered(256, 8, 32, core => core % 128).layout())
  expect large.layout.cache_of(3) == set("0-7,128-135")
  expect large.layout.memory_group_of(3) == set("0-31,128-159")
  expect wake(large, 3, idle: "5-6,131,134", favored: "6,134") == 6
  expect wake(large, 7, idle: "2,130,135", favored: "2,130") == 130
}

test "a favored core is passed over if it's offline or not allowed" {
  var machine = small_machine()
  expect machine.nearest_idle(0, set("0-1,3"), set("1-3"), favored: set("2-3")) == 3
  machine.take_offline(set("3"))
  expect machine.nearest_idle(0, set("0-1,3"), set("1-3"), favored: set("2-3")) == 1
  expect machine.nearest_idle(0, set("0-3"), set("4-7"), favored: set("4-7")) is none
}

test "favoring no core, every core, a busy one or a missing one changes nothing" {
  favored = each("", "0-15", "0-255", "6", "200")
  expect wake(small_machine(), 5, idle: "1,7,12-15", favored: favored) == 7
}

test "a task doesn't leave its cache for a favored core while a core there could run it" {
  var machine = small_machine()
  expect wake(machine, 0, idle: "1,4-5", favored: "4-5") == 1
  expect wake(machine, 0, idle: "3,8-9", favored: "8-9") == 3
  expect machine.nearest_idle(0, set("0,2-15"), set("1,4,6"), favored: set("6")) == 6
  machine.take_offline(set("1"))
  expect wake(machine, 0, idle: "1,4,6", favored: "6") == 6
}

test "a task leaves its memory group for a favored core, unless that would cost it its cache" {
  expect wake(small_machine(), 0, idle: "4,8-9", favored: "8-9") == 8

  // The first cache spans the memory groups.
  spanning = Machine.new(Layout.new([], [set("0-1,4"), set("2-3,5")], [set("0-3"), set("4-5")]))
  expect wake(spanning, 0, idle: "1-2,4", favored: "2,4") == 4
  expect wake(spanning, 0, idle: "2,4", favored: "2") == 4
}

test "a task from a core that's offline or missing prefers a favored core too" {
  var machine = small_machine()
  machine.take_offline(set("0"))
  expect wake(machine, 0, idle: "0-3", favored: "0,2-3") == 2
  expect wake(machine, 200, idle: "1,9,200", favored: "9") == 9
}

test "with favored cores, a task goes where a plain search sends it" (seed: u32) {
  var rng = random.new(seed)
  (machine, model) = any_machine(edit rng)
  for _ in 0..10 {
    from = Core(rng.below([16, max_cores][rng.below(2)]))
    (allowed, idle, favored) = (some_cores(edit rng), some_cores(edit rng), some_cores(edit rng))
    expect machine.nearest_idle(from, CoreSet.of(allowed), CoreSet.of(idle), CoreSet.of(favored))
      == model.nearest_favoring(from, allowed.filter(core => idle.has(core)), favored)
  }
}
