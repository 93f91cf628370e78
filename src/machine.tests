import random
import ./core_set { Core, CoreSet, max_cores }
import ./layout { Layout }
import ./plain { Plain, some_cores }

fn set(list: Str) -> CoreSet { CoreSet.parse(list) }

// Siblings are pairs. The caches are 0-3, 4-7, 8-11 and 12-15, and the memory groups 0-7 and 8-15.
fn small_machine() -> Machine { Machine.new(Layout.regular(2, 2, 2, 2)) }

// A generated machine with some cores offline, and its plain twin.
fn any_machine(edit rng: random.Rng) -> (Machine, Plain) {
  var model = Plain.generate(edit rng)
  var machine = Machine.new(model.layout())
  offline = some_cores(edit rng).filter(core => core % 4 != 0)
  machine.take_offline(CoreSet.of(offline))
  model.online.retain(core => not offline.has(core))
  (machine, model)
}

test "a task goes to its own core, a sibling, its cache, its memory group, and then anywhere" {
  machine = small_machine()
  idle_sets = ["0-15", "0-4,6-15", "0-3,7-15", "3,8-15", "8-15"]
  chosen = idle_sets.map(idle => machine.nearest_idle(5, CoreSet.all(), set(idle)))
  expect chosen == [5, 4, 7, 3, 8]
}

test "a nearer idle core is passed over if it's offline or not allowed" {
  var machine = small_machine()
  machine.take_offline(set("4-5"))
  expect machine.nearest_idle(5, set("0-5,7"), CoreSet.all()) == 7
  machine.bring_online(set("4"))
  expect machine.nearest_idle(5, set("0-5,7"), CoreSet.all()) == 4
}

test "an empty choice is reported" {
  var machine = small_machine()
  machine.take_offline(set("2-3"))
  expect machine.nearest(0, set(each("", "2-3", "16-255"))) is none
  expect machine.nearest_idle(0, set("0-3"), set("2-15")) is none
  machine.take_offline(CoreSet.all())
  expect machine.nearest(0, CoreSet.all()) is none
}

test "a core that the machine doesn't have can't come online" {
  var machine = small_machine()
  machine.take_offline(set("15"))
  expect machine.bring_online(set("15-16")) fails NoSuchCore { core: 16 }
  expect machine.online == set("0-14")
}

test "the nearest core is the one that a plain search finds" (seed: u32) {
  var rng = random.new(seed)
  (machine, model) = any_machine(edit rng)
  for _ in 0..10 {
    from = Core(rng.below([16, max_cores][rng.below(2)]))
    (allowed, idle) = (some_cores(edit rng), some_cores(edit rng))
    expect machine.nearest(from, CoreSet.of(allowed)) == model.nearest(from, allowed)
    expect machine.nearest_idle(from, CoreSet.of(allowed), CoreSet.of(idle))
      == model.nearest(from, allowed.filter(core => idle.has(core)))
  }
}

test "the distance between two cores is the plain one" (seed: u32) {
  var rng = random.new(seed)
  (machine, model) = any_machine(edit rng)
  for from in [rng.choice(model.online) else 0, Core(rng.below(max_cores))] {
    for to in 0..max_cores {
      expect machine.layout.distance(from, to).rank == model.distance(from, to)
    }
  }
}

test "from every core, a task goes through the others in the plain order" {
  set_time_limit(120s)
  model = match each(0..8) {
    0 => Plain.numbered(256, 8, 32, core => core % 128)  // Every memory group can be folded.
    1 => Plain.numbered(256, 8, 64, core => core % 128)  // Only the caches can.
    2 => Plain.numbered(192, 6, 24, core => core % 96)   // Some siblings can't.
    3 => Plain.numbered(64, 16, 8, core => core / 2)     // Caches span memory groups.
    4 => Plain.numbered(16, 2, 4, core => core % 8)      // It fits in lanes.
    5 => Plain.numbered(11, 1, 2, core => core / 3)      // It doesn't fill them.
    6 => Plain.numbered(16, 4, 2, core => core % 8)      // It would, but caches span memory groups.
    else => Plain.numbered(17, 2, 4, core => core / 2)   // It has one core too many.
  }

  machine = Machine.new(model.layout())
  for from in 0..max_cores {
    var left = CoreSet.all()
    for core in model.online.sorted_by(core => model.preference(from, core)) {
      expect machine.nearest(from, left) == core
      left.remove(core)
    }

    expect machine.nearest(from, left) is none
  }
}

// Where a task that's allowed anywhere goes.
fn wake(machine: Machine, from: Core, idle: Str, favored: Str) -> Core? {
  machine.nearest_idle(from, CoreSet.all(), set(idle), set(favored))
}

test "a task that has to move prefers a favored core, even to its sibling" {
  machine = small_machine()
  expect wake(machine, 0, idle: "1-3", favored: "2-3") == 2
  expect machine.nearest_idle(0, CoreSet.all(), set("1-3")) == 1
  expect wake(machine, 0, idle: "4,6-7", favored: "6-7") == 6
  expect wake(machine, 0, idle: "9,12-13", favored: "12-13") == 12
}

test "a task stays on its own idle core, favored or not" {
  expect wake(small_machine(), 0, idle: "0,2-3", favored: each("2-3", "0,2-3")) == 0
}

test "the nearest favored core wins, and a tie goes to the next one up" {
  expect wake(small_machine(), 2, idle: "0-1,3", favored: "0-1") == 0
  expect wake(small_machine(), 2, idle: "0-1,3", favored: "1,3") == 3
  expect wake(small_machine(), 5, idle: "0-3,8-15", favored: "2-3,8") == 2

  // Core n's sibling is n + 128.
  large = Machine.new(Plain.numbered(256, 8, 32, core => core % 128).layout())
  expect large.layout.cache_of(3) == set("0-7,128-135")
  expect large.layout.memory_group_of(3) == set("0-31,128-159")
  expect wake(large, 3, idle: "5-6,131,134", favored: "6,134") == 6
  expect wake(large, 7, idle: "2,130,135", favored: "2,130") == 130
}

test "a favored core is passed over if it's offline or not allowed" {
  var machine = small_machine()
  expect machine.nearest_idle(0, set("0-1,3"), set("1-3"), favored: set("2-3")) == 3
  machine.take_offline(set("3"))
  expect machine.nearest_idle(0, set("0-1,3"), set("1-3"), favored: set("2-3")) == 1
  expect machine.nearest_idle(0, set("0-3"), set("4-7"), favored: set("4-7")) is none
}

test "favoring no core, every core, a busy one or a missing one changes nothing" {
  favored = each("", "0-15", "0-255", "6", "200")
  expect wake(small_machine(), 5, idle: "1,7,12-15", favored: favored) == 7
}

test "a task doesn't leave its cache for a favored core while a core there could run it" {
  var machine = small_machine()
  expect wake(machine, 0, idle: "1,4-5", favored: "4-5") == 1
  expect wake(machine, 0, idle: "3,8-9", favored: "8-9") == 3
  expect machine.nearest_idle(0, set("0,2-15"), set("1,4,6"), favored: set("6")) == 6
  machine.take_offline(set("1"))
  expect wake(machine, 0, idle: "1,4,6", favored: "6") == 6
}

test "a task leaves its memory group for a favored core, unless that would cost it its cache" {
  expect wake(small_machine(), 0, idle: "4,8-9", favored: "8-9") == 8

  // The first cache spans the memory groups.
  spanning = Machine.new(Layout.new([], [set("0-1,4"), set("2-3,5")], [set("0-3"), set("4-5")]))
  expect wake(spanning, 0, idle: "1-2,4", favored: "2,4") == 4
  expect wake(spanning, 0, idle: "2,4", favored: "2") == 4
}

test "a task from a core that's offline or missing prefers a favored core too" {
  var machine = small_machine()
  machine.take_offline(set("0"))
  expect wake(machine, 0, idle: "0-3", favored: "0,2-3") == 2
  expect wake(machine, 200, idle: "1,9,200", favored: "9") == 9
}

test "with favored cores, a task goes where a plain search sends it" (seed: u32) {
  var rng = random.new(seed)
  (machine, model) = any_machine(edit rng)
  for _ in 0..10 {
    from = Core(rng.below([16, max_cores][rng.below(2)]))
    (allowed, idle, favored) = (some_cores(edit rng), some_cores(edit rng), some_cores(edit rng))
    expect machine.nearest_idle(from, CoreSet.of(allowed), CoreSet.of(idle), CoreSet.of(favored))
      == model.nearest_favoring(from, allowed.filter(core => idle.has(core)), favored)
  }
}

test "a lost core is replaced by the nearest one that the set doesn't have" {
  var machine = small_machine()
  expect machine.remap(set("5,9")) == set("5,9")
  machine.take_offline(set("5"))
  expect machine.remap(set("5,9")) == set("4,9")
  expect machine.remap(set("4-5")) == set("4,6")
  expect machine.remap(set("4-7")) == set("0,4,6-7")
  expect machine.remap(set("0-7")) == set("0-4,6-8")
  expect machine.remap(set("5"), allowed: set("3,12")) == set("3")
}

test "a set shrinks when there's nothing to spare, and an empty one is reported" {
  var machine = small_machine()
  machine.take_offline(set("2-15"))
  expect machine.remap(set("4-9")) == set("0-1")
  expect machine.remap(set("0,200")) == set("0")
  expect machine.remap(set(each("", "200"))) is none
  expect machine.remap(set("0-3"), allowed: set("2-3")) is none
}

test "a remapped set is the one that a plain search finds" (seed: u32) {
  var rng = random.new(seed)
  (machine, model) = any_machine(edit rng)
  (cores, allowed) = (some_cores(edit rng), some_cores(edit rng))
  expected = model.remap(cores, allowed)
  remapped = machine.remap(CoreSet.of(cores), CoreSet.of(allowed))
  expect remapped == if expected.is_empty() { none } else { CoreSet.of(expected) }
}

// The union of a few ranges, since remap replaces cores in a row together.
fn some_runs(edit rng: random.Rng, end: Int) -> CoreSet {
  var runs = CoreSet.empty()
  for _ in 0..1 + rng.below(4) {
    first = rng.below(end)
    last = min(first + rng.below(1 + end / 2), max_cores - 1)
    runs = runs.union(CoreSet.range(first, last))
  }

  runs
}

test "runs of lost cores are replaced as they would be one at a time" (seed: u32) {
  var rng = random.new(seed)
  var model = Plain.orderly(edit rng)
  var machine = Machine.new(model.layout())
  count = model.online.size
  offline = some_runs(edit rng, count)
  machine.take_offline(offline)
  model.online.retain(core => not offline.has(core))
  for _ in 0..4 {
    cores = some_runs(edit rng, count).intersection(offline.union(some_runs(edit rng, count)))
    allowed = if rng.below(2) == 0 { CoreSet.all() } else { some_runs(edit rng, count) }
    expected = model.remap(cores.cores().list(), allowed.cores().list())
    expect (machine.remap(cores, allowed) else CoreSet.empty()) == CoreSet.of(expected)
  }
}

test "whole words of cores are replaced together" {
  var machine = Machine.new(Layout.regular(4, 4, 8, 2))
  machine.take_offline(set("64-127,130"))
  expect machine.remap(set("64-127")) == set("128-129,131-192")
  machine.take_offline(set("192-255"))
  expect machine.remap(set("192-255")) == set("0-63")
}

test "a lost core stays in a cache that spans memory groups, though the one before it couldn't" {
  caches = [set("0"), set("1,5"), set("2-4")]
  var machine = Machine.new(Layout.new([], caches, [set("0-1"), set("2-5")]))
  machine.take_offline(set("0-1"))
  expect machine.remap(set("0-1")) == set("2,5")
}

fn assign(edit machine: Machine, count: Int, allowed: CoreSet = CoreSet.all()) -> List<Core> {
  var chosen = List<Core>()
  for _ in 0..count {
    chosen.push(machine.assign_interrupt(allowed) else panic("a core is online"))
  }

  chosen
}

test "interrupts alternate between memory groups and caches, and use siblings last" {
  var machine = small_machine()
  expect assign(edit machine, 17) == [0, 8, 4, 12, 2, 10, 6, 14, 1, 9, 5, 13, 3, 11, 7, 15, 0]
}

test "on a regular machine, every level stays within one interrupt of even" {
  (groups, caches, physical, siblings) =
    each((4, 4, 8, 2), (3, 5, 2, 7), (2, 3, 3, 3), (5, 1, 3, 1))
  var machine = Machine.new(Layout.regular(groups, caches, physical, siblings))
  var counts = List.filled(groups * caches * physical * siblings, 0)
  for core in assign(edit machine, 600) {
    counts[core] += 1
    for size in [1, siblings, physical * siblings, caches * physical * siblings] {
      totals = counts.chunks(size).map(chunk => chunk.sum())
      expect totals.max() is some(most) and totals.all(total => total >= most - 1)
    }
  }
}

test "free interrupts avoid a core that pinned ones have loaded" {
  var machine = small_machine()
  expect assign(edit machine, 3, set("0")) == [0, 0, 0]
  expect not assign(edit machine, 45).has(0)
  for core in 0..16 { expect machine.interrupts_on(core) == 3 }
}

test "interrupts move off an offline core, and new ones fill it when it's back" {
  var machine = small_machine()
  _ = assign(edit machine, 32)
  machine.take_offline(set("5"))
  for _ in 0..2 { machine.release_interrupt(5) }
  expect machine.release_interrupt(5) fails NoInterrupt { core: 5 }
  expect machine.assign_interrupt(set(each("", "5", "16"))) is none
  expect not assign(edit machine, 2).has(5)
  machine.bring_online(set("5"))
  expect assign(edit machine, 2) == [5, 5]
}

test "an offline core's interrupts count toward its memory group until they're released" {
  var machine = Machine.new(Layout.regular(2, 1, 2, 1), route_room: 8)
  expect machine.assign_interrupt(set("0")) == 0
  machine.take_offline(set("0"))
  expect machine.assign_interrupt() == 2
  for core in [0, 2] { machine.release_interrupt(core) }
  expect machine.assign_interrupt() == 1
}

test "a small machine has no interrupts on the numbers where it keeps its other counts" {
  var machine = Machine.new(Layout.regular(2, 2, each(2, 8), 2))
  _ = assign(edit machine, 100)
  for core in machine.layout.cores.complement().cores() {
    expect machine.interrupts_on(core) == 0
    expect machine.release_interrupt(core) fails NoInterrupt { .. }
  }
}

test "each interrupt goes where a plain search sends it, as cores come and go" (seed: u32) {
  var rng = random.new(seed), assigned = List<Core>()
  var (machine, model) = any_machine(edit rng)
  allowed_sets = [some_cores(edit rng), copy some_cores(edit rng).first_items(6)]
  for _ in 0..50 {
    match rng.below(8) {
      0 | 1 => if not assigned.is_empty() {
        machine.release_interrupt(assigned.swap_remove(rng.below(assigned.size)))
      }
      2 => if rng.choice(assigned) is some(core) {
        if model.online.has(core) {
          machine.take_offline(CoreSet.only(core))
          model.online.retain(other => other != core)
        } else {
          machine.bring_online(CoreSet.only(core))
          model.online.push(core)
        }
      }
      else => {
        allowed = allowed_sets[rng.below(2)]
        chosen = machine.assign_interrupt(CoreSet.of(allowed))
        expect chosen == model.quietest(assigned, allowed)
        if chosen is some(core) { assigned.push(core) }
      }
    }
  }

  for core in 0..max_cores {
    expect machine.interrupts_on(core) == assigned.count(other => other == core)
  }
}
