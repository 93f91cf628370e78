// Why a choice in the folded word is the nearest core.

part of window

// The bit that a core lands on.
spec fn place(core: Int) -> Int {
  if 64 <= core < 192 { (core + 32) % 64 } else { core % 64 }
}

// The core of this word that lands on this bit.
spec fn core_at(word: Int, bit: Int) -> Int { 64 * word + place(64 * word + bit) }

spec fn unfolded(key: u64, bit: Int) -> Int {
  require 0 <= bit < 64

  u8.wrap((key >> (bit & 32)) ^ u64(bit))
}

spec fn unfolds(key: u64, reach: CoreSet) -> Bool {
  opaque

  every core in 0..max_cores { not reach.has(core) or unfolded(key, place(core)) == core }
}

// Whether the word has the set's cores, as far as they're in reach.
spec fn is_folded(bits: u64, set: CoreSet, reach: CoreSet) -> Bool {
  every core in 0..max_cores {
    not reach.has(core) or has_bit(bits, place(core)) == set.has(core)
  }
}

spec fn is_reach(reach: CoreSet, layout: Layout, from: Core) -> Bool {
  (cache, group) = (layout.cache_of(from), layout.memory_group_of(from))
  reach == CoreSet.only(from)
    or reach == layout.siblings_of(from)
    or reach == cache.intersection(group)
    or reach == if group.has_all(cache) { group } else { cache }
}

pub spec fn Window.is_around(self, layout: Layout, from: Int) -> Bool {
  opaque

  0 <= from < max_cores
    and is_reach(@reach, layout, from)
    and unfolds(@unfold, @reach)
    and is_folded(@siblings, layout.siblings_of(from), @reach)
    and is_folded(@cache, layout.cache_of(from).intersection(layout.memory_group_of(from)), @reach)
    and @upward == u64.max_value() <<% place(from)
}

pub spec fn Window.leaves_only_remote(self, layout: Layout, from: Int) -> Bool {
  0 <= from < max_cores and @reach == layout.cache_of(from).union(layout.memory_group_of(from))
}

proof fn one_core_can_fold(core: Core) { claim can_fold(CoreSet.only(core)) }

proof fn fold_keeps_cores_apart(set: CoreSet, reach: CoreSet, key: u64) {
  spec bits = fold(set.intersection(reach))

  require unfolds(key, reach)

  claim is_folded(bits, set, reach)
  claim every bit in 0..64 {
    if has_bit(bits, bit) {
      reach.has(unfolded(key, bit)) and place(unfolded(key, bit)) == bit
    }
  }

  unfold unfolds(key, reach)
}

// How far up one bit is from another, going round the word.
spec fn bits_up(from: Int, to: Int) -> Int {
  if from <= to { to - from } else { to + 64 - from }
}

// Going round the word meets the cores in the same order as going round the machine.
proof fn fold_keeps_order(key: u64, from: Core, a: Core, b: Core) {
  require unfolded(key, place(from)) == from
  require unfolded(key, place(a)) == a, unfolded(key, place(b)) == b
  claim (bits_up(place(from), place(a)) <= bits_up(place(from), place(b)))
    == (steps_up(from, a) <= steps_up(from, b))

  one_block_in_each_half(key, from, a)
  one_block_in_each_half(key, from, b)
  one_block_in_each_half(key, a, b)
}

proof fn one_block_in_each_half(key: u64, a: Core, b: Core) {
  require unfolded(key, place(a)) == a, unfolded(key, place(b)) == b
  claim (place(a) / 32 == place(b) / 32) == (a / 32 == b / 32)
}

// The order in which a window tries its bits.
spec fn Window.turn(self, from: Int, bit: Int) -> Int {
  256 * Int(not has_bit(@cache, bit)) + 64 * Int(not has_bit(@siblings, bit)) + bits_up(from, bit)
}

proof fn first_bit_is_first(window: Window, from: Int, near: u64) {
  spec first = window.first_bit(near)

  require 0 <= from < 64, window.upward == u64.max_value() <<% from, near != 0

  claim 0 <= first < 64 and has_bit(near, first)
  claim every bit in 0..64 {
    if has_bit(near, bit) { window.turn(from, first) <= window.turn(from, bit) }
  }

  core_set.lowest_bit_is_first(
    prefer_bits(prefer_bits(prefer_bits(near, window.cache), window.siblings), window.upward)
  )
}

// A core in reach comes before every core that's out of reach, and every core with a later bit.
proof fn window_keeps_order(window: Window, layout: Layout, from: Core, a: Core, b: Core) {
  require window.is_around(layout, from), window.reach.has(a)
  require not window.reach.has(b)
    or window.turn(place(from), place(a)) <= window.turn(place(from), place(b))
  claim layout.turn(from, a) <= layout.turn(from, b)

  unfold window.is_around(layout, from)
  if window.reach.has(b) {
    unfold unfolds(window.unfold, window.reach)
    fold_keeps_order(window.unfold, from, a, b)
  }
}

pub proof fn window_finds_nearest(window: Window, layout: Layout, from: Core, usable: CoreSet) {
  require window.is_around(layout, from)
  claim if window.nearest(usable) is some(chosen) {
    layout.is_nearest(from, usable, chosen)
  } else {
    usable.intersection(window.reach).is_empty()
  }

  fold_keeps_cores_apart(usable, window.reach, window.unfold)
  spec near = fold(usable.intersection(window.reach))
  if window.nearest(usable) is some(chosen) {
    first_bit_is_first(window, place(from), near)
    prove chosen == unfolded(window.unfold, window.first_bit(near))

    // Unfolding the first bit gives the usable core that was folded there.
    prove window.reach.has(chosen)
      and usable.has(chosen)
      and place(chosen) == window.first_bit(near)
    prove every core in 0..max_cores {
      if usable.has(core) { layout.turn(from, chosen) <= layout.turn(from, core) }
    } by {
      window_keeps_order(window, layout, from, chosen, core)
    }
  }
}
