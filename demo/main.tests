import system { FakeLog, FakeStdout }

test "the demo's tasks and interrupts go where they should" {
  var stdout = FakeStdout.new()
  code = with Console = edit stdout, Log = FakeLog.new() { main() }
  expect code == 0
  expect stdout.out.utf8_lossy().lines() == [
    "A task from core 0, allowed on 0-15, with 3-4,8-9 idle, runs on 8 (sibling)",
    "A task from core 0, allowed on 0-15, with 3-4,9 idle, runs on 9 (cache)",
    "A task from core 0, allowed on 0-15, with 3-4 idle, runs on 3 (memory_group)",
    "A task from core 0, allowed on 0-15, with 4 idle, runs on 4 (remote)",
    "A task from core 0, allowed on 2-3, with 4 idle, waits for 2",
    "The timer interrupts core 0",
    "The disk interrupts core 4",
    "The network card interrupts core 2",
    "The keyboard interrupts core 6",
    "Cores 4,12 go offline, which leaves 0-3,5-11,13-15",
    "A task from core 4, allowed on 4,12, with 0-15 idle, has nowhere to go",
    "The set 0,4,12 becomes 0,5,13",
    "The disk interrupts core 5",
  ]
}
