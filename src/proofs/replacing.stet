// Why replacing a run of cores together is the same as replacing them one by one.

part of machine

spec fn Machine.can_replace(self, lost: CoreSet, spare: CoreSet) -> Bool {
  every core in 0..max_cores {
    if spare.has(core) { @online.has(core) and not lost.has(core) }
  }
}

proof fn left_over_is_counted(machine: Machine, lost: CoreSet, spare: CoreSet) {
  spec left = machine.left_over(lost, spare)

  require machine.online.has_all(spare)
  decreases lost.count()

  claim spare.has_all(left) and left.count() == max(spare.count() - lost.count(), 0)
  claim if lost.is_empty() { left == spare }

  unfold machine.left_over(lost, spare)
  core_set.only_empty_counts_zero(lost)
  core_set.only_empty_counts_zero(spare)
  if lost.first() is some(from) and machine.nearest(from, spare) is some(to) {
    core_set.one_core_counts_once(lost, from)
    core_set.one_core_counts_once(spare, to)
    left_over_is_counted(machine, lost.without(CoreSet.only(from)), spare.without(CoreSet.only(to)))
  }
}

proof fn remapped_is_counted(wanted: CoreSet, usable: CoreSet, spare: CoreSet, left: CoreSet) {
  require every core in 0..max_cores { spare.has(core) == usable.without(wanted).has(core) }
  require spare.has_all(left)
  require left.count() == max(spare.count() - wanted.without(usable).count(), 0)
  claim usable.without(left).count() == min(wanted.count(), usable.count())
  claim usable.without(left).is_empty() == (wanted.is_empty() or usable.is_empty())

  core_set.same_cores_are_equal(spare, usable.without(wanted))
  core_set.same_cores_are_equal(wanted.intersection(usable), usable.intersection(wanted))
  core_set.same_cores_are_equal(usable.intersection(left), left)
  core_set.set_splits(wanted, usable)
  core_set.set_splits(usable, wanted)
  core_set.set_splits(usable, left)
  core_set.only_empty_counts_zero(wanted)
  core_set.only_empty_counts_zero(usable)
  core_set.only_empty_counts_zero(usable.without(left))
}

// Whether each spare core is in the same ring around both a and b.
spec fn see_alike(layout: Layout, a: Core, b: Core, spare: CoreSet) -> Bool {
  opaque

  every core in 0..max_cores {
    not spare.has(core) or layout.ring(a, core) == layout.ring(b, core)
  }
}

proof fn neighbors_see_alike(layout: Layout, from: Core, to: Core, other: Core, spare: CoreSet) {
  require layout.is_nearest(from, spare, to), not layout.cache_of(from).has(to)
  require layout.memory_group_of(from).has(other)
  require layout.cache_of(from).has(other)
    or layout.are_caches_nested and layout.ring(from, to) == 4
  claim see_alike(layout, from, other, spare)

  sharing_is_mutual(layout, from, other)
}

// Whether the lost cores after from are placed like it, and the spare ones after to are as near.
spec fn go_together(
  layout: Layout,
  lost: CoreSet,
  spare: CoreSet,
  from: Core,
  to: Core,
  length: Int,
) -> Bool {
  from % 64 + length <= 64
    and to % 64 + length <= 64
    and (every core in 0..max_cores {
      if from < core < from + length { lost.has(core) and see_alike(layout, from, core, spare) }
    })
    and every core in 0..max_cores {
      if to < core < to + length {
        spare.has(core) and layout.ring(from, core) <= layout.ring(from, to)
      }
    }
}

// Once some of the run has been replaced, the next lost core's nearest is the next spare one.
proof fn next_takes_next(
  layout: Layout,
  lost: CoreSet,
  spare: CoreSet,
  from: Core,
  to: Core,
  next_from: Core,
  next_to: Core,
  rival: Core,
) {
  spec done = next_from - from

  require done > 0, next_to == to + done, go_together(layout, lost, spare, from, to, done + 1)
  require lost.has(from), lost.intersection(spare).is_empty(), layout.is_nearest(from, spare, to)
  require spare.has(rival), not to <= rival <= next_to

  claim layout.turn(next_from, next_to) < layout.turn(next_from, rival)

  unfold see_alike(layout, from, next_from, spare)

  // The rival came after to, and no spare core is among the lost ones that have been passed since.
  prove layout.turn(from, to) <= layout.turn(from, rival) and not from <= rival <= next_from
}

proof fn run_is_replaced(
  machine: Machine,
  lost: CoreSet,
  spare: CoreSet,
  from: Core,
  to: Core,
  length: core_set.RunLength,
) {
  spec lost_after = lost.without(core_set.run_of(from, length))
  spec spare_after = spare.without(core_set.run_of(to, length))

  require machine.can_replace(lost, spare),
    go_together(machine.layout, lost, spare, from, to, length)
  require lost.first() == some(from), machine.nearest(from, spare) == some(to)
  decreases length

  claim machine.left_over(lost_after, spare_after) == machine.left_over(lost, spare)

  if length == 1 {
    one_is_replaced(machine, lost, spare, from, to, lost_after, spare_after)
  } else {
    spec done = length - 1
    spec lost_now = lost.without(core_set.run_of(from, done))
    spec spare_now = spare.without(core_set.run_of(to, done))
    run_is_replaced(machine, lost, spare, from, to, done)
    prove lost_now.has(from + done) and spare_now.has(to + done)
    if machine.nearest(from + done, spare_now) is some(rival) and rival != to + done {
      next_takes_next(machine.layout, lost, spare, from, to, from + done, to + done, rival)
    }

    one_is_replaced(machine, lost_now, spare_now, from + done, to + done, lost_after, spare_after)
  }
}

proof fn one_is_replaced(
  machine: Machine,
  lost: CoreSet,
  spare: CoreSet,
  from: Core,
  to: Core,
  lost_after: CoreSet,
  spare_after: CoreSet,
) {
  require lost.first() == some(from), machine.nearest(from, spare) == some(to)
  require every core in 0..max_cores { lost_after.has(core) == (lost.has(core) and core != from) }
  require every core in 0..max_cores { spare_after.has(core) == (spare.has(core) and core != to) }
  claim machine.left_over(lost_after, spare_after) == machine.left_over(lost, spare)

  core_set.same_cores_are_equal(lost_after, lost.without(CoreSet.only(from)))
  core_set.same_cores_are_equal(spare_after, spare.without(CoreSet.only(to)))
}
