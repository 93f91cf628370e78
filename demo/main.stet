// A few moments in the life of a kernel, on an invented machine of 16 cores.

import coresets { Core, CoreSet, Layout, Machine }

// A device's position in this table is the number of its route.
table Device | allowed: Str {
  timer      | "0-15"
  disk       | "0-15"
  network    | "0-15"
  keyboard   | "0-15"
  camera     | "4,12"
}

fn sets(lists: Str) -> List<CoreSet> { lists.words().map(list => CoreSet.parse(list)) }

// Prefers an idle core, and otherwise queues the task on the nearest busy one.
fn wake_task(machine: Machine, last_core: Core, allowed: CoreSet, idle: CoreSet) {
  outcome = if machine.nearest_idle(last_core, allowed, idle) is some(core) {
    "runs on {core} ({machine.layout.distance(last_core, core).name})"
  } else if machine.nearest(last_core, allowed) is some(core) {
    "waits for {core}"
  } else {
    "has nowhere to go"
  }

  Console.print("A task from core {last_core}, allowed on {allowed}, with {idle} idle, {outcome}")
}

// The idle cores, and those of them whose siblings are all idle too. An offline core slows no
// sibling, so it should be marked idle.
type IdleCores { all: CoreSet = CoreSet.empty(), whole: CoreSet = CoreSet.empty() }

fn IdleCores.mark_idle(edit self, layout: Layout, core: Core) {
  @all.add(core)
  physical_core = layout.siblings_of(core)  // This includes the core itself.
  if @all.has_all(physical_core) { @whole = @whole.union(physical_core) }
}

fn IdleCores.mark_busy(edit self, layout: Layout, core: Core) {
  @all.remove(core)
  @whole = @whole.without(layout.siblings_of(core))
}

// Wakes a few tasks from core 0, and favors the wholly idle physical cores.
fn wake_favoring_whole_cores(machine: Machine, cores: CoreSet) {
  var idle = IdleCores {}
  for core in cores.cores() { idle.mark_idle(machine.layout, core) }
  for _ in 0..4 {
    core = machine.nearest_idle(0, CoreSet.all(), idle.all, favored: idle.whole) else return
    Console.print("With {idle.all} idle and {idle.whole} favored, a task from 0 runs on {core}")
    idle.mark_busy(machine.layout, core)
  }
}

fn describe(place: Core?) -> Text {
  match place {
    some(core) => "core {core}"
    none => "no core"
  }
}

// A real kernel would write each change to its interrupt controller.
fn reprogram(edit machine: Machine) {
  while machine.fetch_route_change() is some(change) {
    device = Device.all[change.number]
    Console.print(
      "The {device.name} moves from {describe(change.told)} to {describe(change.place)}"
    )
  }
}

fn main() {
  // As on many real machines, the sibling of core n is n + 8.
  layout = Layout.new(
    siblings: sets("0,8 1,9 2,10 3,11 4,12 5,13 6,14 7,15"),
    caches: sets("0-1,8-9 2-3,10-11 4-5,12-13 6-7,14-15"),
    memory_groups: sets("0-3,8-11 4-7,12-15"),
  )

  var machine = Machine.new(layout, route_room: Device.all.size)
  for idle in sets("3-4,8-9 3-4,9 3-4 4") { wake_task(machine, 0, layout.cores, idle) }
  wake_task(machine, 0, CoreSet.parse("2-3"), CoreSet.parse("4"))
  wake_favoring_whole_cores(machine, CoreSet.parse("1-3,8-9,11"))

  for number, device in Device.all {
    place = machine.add_route(number, CoreSet.parse(device.allowed))
    Console.print("The {device.name} interrupts {describe(place)}")
  }

  unplugged = CoreSet.parse("4,12")
  machine.take_offline(unplugged)
  Console.print("Cores {unplugged} go offline, which leaves {machine.online}")
  reprogram(edit machine)
  wake_task(machine, 4, unplugged, layout.cores)

  pinned = CoreSet.parse("0,4,12")
  if machine.remap(pinned) is some(remapped) {
    Console.print("The set {pinned} becomes {remapped}")
  }

  machine.take_offline(layout.memory_group_of(4))
  Console.print("The rest of their memory group follows, which leaves {machine.online}")
  reprogram(edit machine)

  machine.bring_online(layout.cores)
  Console.print("They all come back")
  reprogram(edit machine)

  Console.print("Balancing makes {machine.balance_routes().with_noun("move", "moves")}")
  reprogram(edit machine)
}
