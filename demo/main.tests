import system { FakeLog, FakeStdout }

test "the demo's tasks and interrupts go where they should" {
  var stdout = FakeStdout.new()
  code = with Console = edit stdout, Log = FakeLog.new() { main() }
  expect code == 0
  expect stdout.out.utf8_lossy().lines() == [
    "A task from core 0, allowed on 0-15, with 3-4,8-9 idle, runs on 8 (sibling)",
    "A task from core 0, allowed on 0-15, with 3-4,9 idle, runs on 9 (cache)",
    "A task from core 0, allowed on 0-15, with 3-4 idle, runs on 3 (memory_group)",
    "A task from core 0, allowed on 0-15, with 4 idle, runs on 4 (remote)",
    "A task from core 0, allowed on 2-3, with 4 idle, waits for 2",
    "The timer interrupts core 0",
    "The disk interrupts core 4",
    "The network interrupts core 2",
    "The keyboard interrupts core 6",
    "The camera interrupts core 12",
    "Cores 4,12 go offline, which leaves 0-3,5-11,13-15",
    "The disk moves from core 4 to core 5",
    "The camera moves from core 12 to no core",
    "A task from core 4, allowed on 4,12, with 0-15 idle, has nowhere to go",
    "The set 0,4,12 becomes 0,5,13",
    "The rest of their memory group follows, which leaves 0-3,8-11",
    "The disk moves from core 5 to core 1",
    "The keyboard moves from core 6 to core 3",
    "They all come back",
    "The camera moves from no core to core 4",
    "Balancing makes 1 move",
    "The timer moves from core 0 to core 6",
  ]
}
