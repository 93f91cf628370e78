// A few moments in the life of a kernel, on an invented machine of 16 cores.

import coresets { Core, CoreSet, Layout, Machine }

fn sets(lists: Str) -> List<CoreSet> { lists.words().map(list => CoreSet.parse(list)) }

// Prefers an idle core, and otherwise queues the task on the nearest busy one.
fn wake_task(machine: Machine, last_core: Core, allowed: CoreSet, idle: CoreSet) {
  outcome = if machine.nearest_idle(last_core, allowed, idle) is some(core) {
    "runs on {core} ({machine.layout.distance(last_core, core).name})"
  } else if machine.nearest(last_core, allowed) is some(core) {
    "waits for {core}"
  } else {
    "has nowhere to go"
  }

  Console.print("A task from core {last_core}, allowed on {allowed}, with {idle} idle, {outcome}")
}

fn assign_interrupt(edit machine: Machine, device: Str) -> Core? {
  chosen = machine.assign_interrupt()
  match chosen {
    some(core) => Console.print("The {device} interrupts core {core}")
    none => Console.print("No core can take the {device}")
  }

  chosen
}

fn main() {
  // As on many real machines, the sibling of core n is n + 8.
  layout = Layout.new(
    siblings: sets("0,8 1,9 2,10 3,11 4,12 5,13 6,14 7,15"),
    caches: sets("0-1,8-9 2-3,10-11 4-5,12-13 6-7,14-15"),
    memory_groups: sets("0-3,8-11 4-7,12-15"),
  )

  var machine = Machine.new(layout)
  for idle in sets("3-4,8-9 3-4,9 3-4 4") { wake_task(machine, 0, layout.cores, idle) }
  wake_task(machine, 0, CoreSet.parse("2-3"), CoreSet.parse("4"))

  var routes = Map<Text, Core?>()
  for device in ["timer", "disk", "network card", "keyboard"] {
    routes[device] = assign_interrupt(edit machine, device)
  }

  unplugged = CoreSet.parse("4,12")
  machine.take_offline(unplugged)
  Console.print("Cores {unplugged} go offline, which leaves {machine.online}")
  wake_task(machine, 4, unplugged, layout.cores)

  pinned = CoreSet.parse("0,4,12")
  if machine.remap(pinned) is some(remapped) {
    Console.print("The set {pinned} becomes {remapped}")
  }

  for device, edit route in routes {
    if route is some(core) and unplugged.has(core) {
      machine.release_interrupt(core)
      route = assign_interrupt(edit machine, device)
    }
  }
}
