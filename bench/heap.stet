// Builds machines for heap.c, which counts the memory that they take.

import coresets { Layout, Machine }

export fn build_regular(
  groups: Int,
  caches: Int,
  cores: Int,
  siblings: Int,
  room: Size,
) -> Machine {
  layout = Layout.regular(groups, caches, cores, siblings) catch _ { panic("the counts are valid") }
  Machine.new(layout, room)
}
