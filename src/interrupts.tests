// Unnamed interrupts. The numbered ones are in routes.tests.

import random
import ./core_set { Core, CoreSet, max_cores }
import ./helpers { any_machine, four_cores, refusal, set, small_machine }
import ./layout { Layout }
import ./machine { Machine, NoInterrupt }
import ./plain { Plain, some_cores }

fn assign(edit machine: Machine, count: Int, allowed: CoreSet = CoreSet.all()) -> List<Core> {
  var chosen = List<Core>()
  for _ in 0..count {
    chosen.push(machine.assign_interrupt(allowed) else panic("a core is online"))
  }

  chosen
}

test "interrupts alternate between memory groups and caches, and use siblings last" {
  var machine = small_machine()
  expect assign(edit machine, 17) == [0, 8, 4, 12, 2, 10, 6, 14, 1, 9, 5, 13, 3, 11, 7, 15, 0]
}

test "on a regular machine, every level stays within one interrupt of even" {
  (groups, caches, physical, siblings) =
    each((4, 4, 8, 2), (3, 5, 2, 7), (2, 3, 3, 3), (5, 1, 3, 1))
  var machine = Machine.new(Layout.regular(groups, caches, physical, siblings))
  var counts = List.filled(groups * caches * physical * siblings, 0)
  for core in assign(edit machine, 600) {
    counts[core] += 1
    for size in [1, siblings, physical * siblings, caches * physical * siblings] {
      totals = counts.chunks(size).map(chunk => chunk.sum())
      expect totals.max() is some(most) and totals.all(total => total >= most - 1)
    }
  }
}

test "free interrupts avoid a core that pinned ones have loaded" {
  var machine = small_machine()
  expect assign(edit machine, 3, set("0")) == [0, 0, 0]
  expect not assign(edit machine, 45).has(0)
  for core in 0..16 { expect machine.interrupts_on(core) == 3 }
}

test "interrupts move off an offline core, and new ones fill it when it's back" {
  var machine = small_machine()
  _ = assign(edit machine, 32)
  machine.take_offline(set("5"))
  for _ in 0..2 { machine.release_interrupt(5) }
  expect machine.release_interrupt(5) fails NoInterrupt { core: 5 }
  expect machine.assign_interrupt(set(each("", "5", "16"))) is none
  expect not assign(edit machine, 2).has(5)
  machine.bring_online(set("5"))
  expect assign(edit machine, 2) == [5, 5]
}

test "a refusal to release an interrupt says why" {
  var machine = four_cores(room: 8)
  expect refusal(() => machine.release_interrupt(2)) == "core 2 has no interrupt to release"
}

test "an offline core's interrupts count toward its memory group until they're released" {
  var machine = Machine.new(Layout.regular(2, 1, 2, 1), route_room: 8)
  expect machine.assign_interrupt(set("0")) == 0
  machine.take_offline(set("0"))
  expect machine.assign_interrupt() == 2
  for core in [0, 2] { machine.release_interrupt(core) }
  expect machine.assign_interrupt() == 1
}

test "a small machine has no interrupts on the numbers where it keeps its other counts" {
  var machine = Machine.new(Layout.regular(2, 2, each(2, 8), 2))
  _ = assign(edit machine, 100)
  for core in machine.layout.cores.complement().cores() {
    expect machine.interrupts_on(core) == 0
    expect machine.release_interrupt(core) fails NoInterrupt { .. }
  }
}

test "each interrupt goes where a plain search sends it, as cores come and go" (seed: u32) {
  var rng = random.new(seed), assigned = List<Core>()
  var (machine, model) = any_machine(edit rng)
  allowed_sets = [some_cores(edit rng), copy some_cores(edit rng).first_items(6)]
  for _ in 0..50 {
    match rng.below(8) {
      0 | 1 => if not assigned.is_empty() {
        machine.release_interrupt(assigned.swap_remove(rng.below(assigned.size)))
      }
      2 => if rng.choice(assigned) is some(core) {
        if model.online.has(core) {
          machine.take_offline(CoreSet.only(core))
          model.online.retain(other => other != core)
        } else {
          machine.bring_online(CoreSet.only(core))
          model.online.push(core)
        }
      }
      else => {
        allowed = allowed_sets[rng.below(2)]
        chosen = machine.assign_interrupt(CoreSet.of(allowed))
        expect chosen == model.quietest(assigned, allowed)
        if chosen is some(core) { assigned.push(core) }
      }
    }
  }

  for core in 0..max_cores {
    expect machine.interrupts_on(core) == assigned.count(other => other == core)
  }
}
