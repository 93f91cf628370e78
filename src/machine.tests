// Choosing the nearest core, and which cores are online.

import random
import ./core_set { Core, CoreSet, max_cores }
import ./helpers { any_machine, four_cores, refusal, set, small_machine }
import ./plain { Plain, some_cores }

test "a task goes to its own core, a sibling, its cache, its memory group, and then anywhere" {
  machine = small_machine()
  idle_sets = ["0-15", "0-4,6-15", "0-3,7-15", "3,8-15", "8-15"]
  chosen = idle_sets.map(idle => machine.nearest_idle(5, CoreSet.all(), set(idle)))
  expect chosen == [5, 4, 7, 3, 8]
}

test "a nearer idle core is passed over if it's offline or not allowed" {
  var machine = small_machine()
  machine.take_offline(set("4-5"))
  expect machine.nearest_idle(5, set("0-5,7"), CoreSet.all()) == 7
  machine.bring_online(set("4"))
  expect machine.nearest_idle(5, set("0-5,7"), CoreSet.all()) == 4
}

test "an empty choice is reported" {
  var machine = small_machine()
  machine.take_offline(set("2-3"))
  expect machine.nearest(0, set(each("", "2-3", "16-255"))) is none
  expect machine.nearest_idle(0, set("0-3"), set("2-15")) is none
  machine.take_offline(CoreSet.all())
  expect machine.nearest(0, CoreSet.all()) is none
}

test "a core that the machine doesn't have can't come online" {
  var machine = small_machine()
  machine.take_offline(set("15"))
  expect machine.bring_online(set("15-16")) fails NoSuchCore { core: 16 }
  expect machine.online == set("0-14")
}

test "a refusal to bring a core online says why" {
  var machine = four_cores(room: 8)
  expect refusal(() => machine.bring_online(set("9"))) == "the machine has no core 9"
}

test "the nearest core is the one that a plain search finds" (seed: u32) {
  var rng = random.new(seed)
  (machine, model) = any_machine(edit rng)
  for _ in 0..10 {
    from = Core(rng.below([16, max_cores][rng.below(2)]))
    (allowed, idle) = (some_cores(edit rng), some_cores(edit rng))
    expect machine.nearest(from, CoreSet.of(allowed)) == model.nearest(from, allowed)
    expect machine.nearest_idle(from, CoreSet.of(allowed), CoreSet.of(idle))
      == model.nearest(from, allowed.filter(core => idle.has(core)))
  }
}

test "the distance between two cores is the plain one" (seed: u32) {
  var rng = random.new(seed)
  (machine, model) = any_machine(edit rng)
  for from in [rng.choice(model.online) else 0, Core(rng.below(max_cores))] {
    for to in 0..max_cores {
      expect machine.layout.distance(from, to).rank == model.distance(from, to)
    }
  }
}

test "from every core, a task goes through the others in the plain order" {
  set_time_limit(120s)
  model = match each(0..8) {
    0 => Plain.numbered(256, 8, 32, core => core % 128)  // Every memory group can be folded.
    1 => Plain.numbered(256, 8, 64, core => core % 128)  // Only the caches can.
    2 => Plain.numbered(192, 6, 24, core => core % 96)   // Some siblings can't.
    3 => Plain.numbered(64, 16, 8, core => core / 2)     // Caches span memory groups.
    4 => Plain.numbered(16, 2, 4, core => core % 8)      // It fits in lanes.
    5 => Plain.numbered(11, 1, 2, core => core / 3)      // It doesn't fill them.
    6 => Plain.numbered(16, 4, 2, core => core % 8)      // It would, but caches span memory groups.
    else => Plain.numbered(17, 2, 4, core => core / 2)   // It has one core too many.
  }

  machine = Machine.new(model.layout())
  for from in 0..max_cores {
    var left = CoreSet.all()
    for core in model.online.sorted_by(core => model.preference(from, core)) {
      expect machine.nearest(from, left) == core
      left.remove(core)
    }

    expect machine.nearest(from, left) is none
  }
}
