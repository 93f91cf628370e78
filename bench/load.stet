// A busy kernel's calls: wake-ups, interrupts, and cores that go offline and come back. It prints a
// checksum of every answer, so that two builds can be compared, and logs the times.
//
// Usage: load CORES [ROUNDS] [scattered|sticky]

import coresets { Core, CoreSet, Layout, Machine }
import random

const wakeups_per_round = 1_000_000
const wakeups_per_hotplug = 50_000
const wakeups_per_interrupt = 100
const task_count = 2000
const interrupt_count = 1000
const printed_count = 200

// Scattered tasks wake from any core, and no choice depends on the one before. Sticky tasks wake
// from their last core, and can't have the core that was just chosen, so each choice has to wait.
type Style = scattered | sticky

data Task { asked_for: CoreSet, allowed: CoreSet, last_core: Core }
data Interrupt { allowed: CoreSet, core: Core? }

// The dice are rolled beforehand, so that the time is the package's.
data Wakeup { task: u16, from: u8, toggled: u8 }

data Kernel {
  machine: Machine,
  tasks: List<Task>,
  interrupts: List<Interrupt>,
  idle: CoreSet = CoreSet.empty(),
  just_chosen: Core = 0,
  unplugged: CoreSet? = none,
  checksum: u64 = 0,
}

// Divides the cores evenly, with core n and core n + cores / 2 always together.
fn divided(cores: Int, parts: Int) -> List<CoreSet> {
  (half, width) = (cores / 2, cores / 2 / parts)
  List.filled_by(parts, part => {
    (first, last) = (part * width, part * width + width - 1)
    CoreSet.range(first, last).union(CoreSet.range(half + first, half + last))
  })
}

fn layout_of(cores: Int) -> Layout {
  (caches, groups) = if cores > 64 { (16, 4) } else { (4, 2) }
  Layout.new(divided(cores, cores / 2), divided(cores, caches), divided(cores, groups))
}

fn any_core(layout: Layout, edit rng: random.Rng) -> Core { rng.below(layout.cores.count()) }

fn any_affinity(layout: Layout, edit rng: random.Rng) -> CoreSet {
  match rng.below(10) {
    0 => layout.memory_group_of(any_core(layout, edit rng))
    1 => layout.cache_of(any_core(layout, edit rng))
    2 => CoreSet.of(List.filled_by(3, _ => any_core(layout, edit rng)))
    else => layout.cores
  }
}

// Before each wake-up one core turns idle or busy, so that the idle share drifts from 2% to 95%.
fn any_wakeups(layout: Layout, edit rng: random.Rng) -> List<Wakeup> {
  var idle = CoreSet.empty()
  List.filled_by(wakeups_per_round, at => {
    percent = 2 + 94 * at / wakeups_per_round
    needs_more = idle.count() * 100 < percent * layout.cores.count()
    var core = any_core(layout, edit rng)
    while idle.has(core) == needs_more { core = any_core(layout, edit rng) }
    if needs_more { idle.add(core) } else { idle.remove(core) }
    (task, from) = (rng.below(task_count), any_core(layout, edit rng))
    Wakeup { task: u16(task), from: u8(from), toggled: u8(core) }
  })
}

fn Kernel.new(take layout: Layout, edit rng: random.Rng) -> Kernel {
  tasks = List.filled_by(task_count, _ => {
    allowed = any_affinity(layout, edit rng)
    Task { asked_for: allowed, allowed, last_core: any_core(layout, edit rng) }
  })

  var machine = Machine.new(layout), interrupts = List<Interrupt>()
  for _ in 0..interrupt_count {
    allowed = any_affinity(machine.layout, edit rng)
    interrupts.push(Interrupt { allowed, core: machine.assign_interrupt(allowed) })
  }

  Kernel { machine, tasks, interrupts }
}

inline fn Kernel.record(edit self, answer: u64) { @checksum = @checksum.rotate_left(5) +% answer }

inline fn Kernel.wake(edit self, wakeup: Wakeup, style: Style) {
  @idle = @idle.toggled(CoreSet.only(wakeup.toggled))
  edit task = @tasks[wakeup.task]
  from: Core = if style is :sticky { task.last_core } else { wakeup.from }
  idle = if style is :sticky { @idle.without(CoreSet.only(@just_chosen)) } else { @idle }
  core = @machine.nearest_idle(from, task.allowed, idle)
    else @machine.nearest(from, task.allowed)
    else return
  if style is :sticky { (task.last_core, @just_chosen) = (core, core) }
  @record(u64(core))
}

fn Kernel.wake_all(edit self, wakeups: [Wakeup], style: Style) {
  match style {
    :scattered => for wakeup in wakeups { @wake(wakeup, :scattered) }
    :sticky => for wakeup in wakeups { @wake(wakeup, :sticky) }
  }
}

fn Kernel.reassign(edit self, index: Int) {
  edit interrupt = @interrupts[index]
  if interrupt.core is some(core) { @machine.release_interrupt(core) }
  interrupt.core = @machine.assign_interrupt(interrupt.allowed) else @machine.assign_interrupt()
  @record(u64(interrupt.core else 0))
}

fn Kernel.hotplug(edit self, edit rng: random.Rng) {
  if @unplugged.take() is some(cores) {
    @machine.bring_online(cores)
  } else {
    core = any_core(@machine.layout, edit rng)
    cores = match rng.below(3) {
      0 => CoreSet.only(core)
      1 => @machine.layout.cache_of(core)
      else => @machine.layout.memory_group_of(core)
    }

    @machine.take_offline(cores)
    @unplugged = cores
    for index in 0..interrupt_count {
      if @interrupts[index].core is some(was) and cores.has(was) { @reassign(index) }
    }
  }
}

fn Kernel.remap_tasks(edit self) {
  for index in 0..task_count {
    set = @machine.remap(@tasks[index].asked_for) else @machine.online
    @tasks[index].allowed = set
    @record(set.word0 ^ (set.word1 *% 3) ^ (set.word2 *% 5) ^ (set.word3 *% 7))
  }
}

fn Kernel.print_tasks(edit self) {
  for index in 0..printed_count {
    text = "{@tasks[index].allowed}"
    if CoreSet.parse(text) != @tasks[index].allowed { panic("a printed set parses back") }
    @record(u64(text.size))
  }
}

fn main() {
  args = Env.args()
  cores = args.get(0)?.to_int() else 256
  rounds = args.get(1)?.to_int() else 200
  style: Style = if args.get(2) is some(name) and name == "sticky" { :sticky } else { :scattered }

  var rng = random.new(1)
  var kernel = Kernel.new(layout_of(cores), edit rng)
  wakeups = any_wakeups(kernel.machine.layout, edit rng)

  var running = 0s, plugging = 0s, remapping = 0s, printing = 0s
  for _ in 0..rounds {
    kernel.idle = CoreSet.empty()
    for period in wakeups.chunks(wakeups_per_hotplug) {
      start = Clock.monotonic()
      for burst in period.chunks(wakeups_per_interrupt) {
        kernel.wake_all(burst, style)
        kernel.reassign(rng.below(interrupt_count))
      }

      ran = Clock.monotonic()
      kernel.hotplug(edit rng)
      plugged = Clock.monotonic()
      kernel.remap_tasks()
      remapped = Clock.monotonic()
      kernel.print_tasks()
      printing += Clock.monotonic() - remapped
      remapping += remapped - plugged
      plugging += plugged - ran
      running += ran - start
    }
  }

  Console.print(kernel.checksum.hex(16))
  parts = [running, plugging, remapping, printing].map(time => (time / rounds).micros())
  Log.line("{parts.sum()} us a round, of which running, hotplug, remap and text take {parts}")
}
