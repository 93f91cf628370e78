// Builds machines for heap.c, which counts the memory that they take.

import coresets { CoreSet, Layout, Machine }

export fn build_regular(
  groups: Int,
  caches: Int,
  cores: Int,
  siblings: Int,
  room: Size,
) -> Machine {
  layout = Layout.regular(groups, caches, cores, siblings) catch _ { panic("the counts are valid") }
  Machine.new(layout, room)
}

export fn build_listed(
  siblings: [CoreSet],
  caches: [CoreSet],
  groups: [CoreSet],
  room: Size,
) -> Machine {
  layout = Layout.new(siblings, caches, groups) catch _ { panic("the lists are valid") }
  Machine.new(layout, room)
}
