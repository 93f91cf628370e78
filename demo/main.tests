import coresets { CoreSet, Layout }
import system { FakeLog, FakeStdout }

test "the demo's tasks and interrupts go where they should" {
  var stdout = FakeStdout.new()
  code = with Console = edit stdout, Log = FakeLog.new() { main() }
  expect code == 0
  expect stdout.out.utf8_lossy().lines() == [
    "A task from core 0, allowed on 0-15, with 3-4,8-9 idle, runs on 8 (sibling)",
    "A task from core 0, allowed on 0-15, with 3-4,9 idle, runs on 9 (cache)",
    "A task from core 0, allowed on 0-15, with 3-4 idle, runs on 3 (memory_group)",
    "A task from core 0, allowed on 0-15, with 4 idle, runs on 4 (remote)",
    "A task from core 0, allowed on 2-3, with 4 idle, waits for 2",
    "With 1-3,8-9,11 idle and 1,3,9,11 favored, a task from 0 runs on 1",
    "With 2-3,8-9,11 idle and 3,11 favored, a task from 0 runs on 8",
    "With 2-3,9,11 idle and 3,11 favored, a task from 0 runs on 9",
    "With 2-3,11 idle and 3,11 favored, a task from 0 runs on 3",
    "The timer interrupts core 0",
    "The disk interrupts core 4",
    "The network interrupts core 2",
    "The keyboard interrupts core 6",
    "The camera interrupts core 12",
    "Cores 4,12 go offline, which leaves 0-3,5-11,13-15",
    "The disk moves from core 4 to core 5",
    "The camera moves from core 12 to no core",
    "A task from core 4, allowed on 4,12, with 0-15 idle, has nowhere to go",
    "The set 0,4,12 becomes 0,5,13",
    "The rest of their memory group follows, which leaves 0-3,8-11",
    "The disk moves from core 5 to core 1",
    "The keyboard moves from core 6 to core 3",
    "They all come back",
    "The camera moves from no core to core 4",
    "Balancing makes 1 move",
    "The timer moves from core 0 to core 6",
  ]
}

type SmallCore = Int where 0 <= it < 6

test "the wholly idle physical cores are kept as cores turn idle and busy" (
  marks: List<(SmallCore, Bool)>,
) {
  // The physical cores have three siblings, two, and just one.
  physical_cores = sets("0,2,4 1,3 5")
  layout = Layout.new(physical_cores[..2], sets("0-5"), sets("0-5"))
  var idle = IdleCores {}, is_idle = [false; 6]
  for (core, turns_idle) in marks {
    if turns_idle { idle.mark_idle(layout, core) } else { idle.mark_busy(layout, core) }
    is_idle[core] = turns_idle
    for physical_core in physical_cores {
      is_whole = physical_core.cores().all(sibling => is_idle[sibling])
      for sibling in physical_core.cores() {
        expect idle.all.has(sibling) == is_idle[sibling] and idle.whole.has(sibling) == is_whole
      }
    }
  }
}
