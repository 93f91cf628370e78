// Why the lowest bit in the lanes is the nearest core.

part of lanes

spec fn fits_in_lanes(layout: Layout) -> Bool {
  layout.are_caches_nested and every core in lane_width..max_cores { not layout.cores.has(core) }
}

// Whether a search order has this bit.
spec fn is_tried(layout: Layout, from: Core, bit: Int) -> Bool {
  if bit < from { return false }
  core = bit % lane_width
  if bit < from + lane_width { return layout.siblings_of(from).has(core) }
  if bit < from + 2 * lane_width { return layout.cache_of(from).has(core) }
  if bit < from + 3 * lane_width { return layout.memory_group_of(from).has(core) }
  layout.cores.has(core)
}

// The lowest bit that a core is tried at. It's 64 or more if the end of the word cuts it off.
spec fn first_try(layout: Layout, from: Core, core: Core) -> Int {
  ring = layout.ring(from, core)
  lane = if ring <= 1 { ring } else { ring - 1 }
  core + lane_width * (lane + Int(core < from))
}

proof fn lanes_are_copies(cores: u64, bits: u64) {
  require cores < 1 << lane_width
  claim every bit in 0..64 {
    has_bit((cores *% one_in_each_lane) & bits, bit)
      == (has_bit(cores, bit % lane_width) and has_bit(bits, bit))
  }

  // No lane carries into the next.
  prove cores *% one_in_each_lane == cores | (cores <<% 16) | (cores <<% 32) | (cores <<% 48)
}

pub proof fn order_finds_nearest(order: SearchOrder, layout: Layout, from: Core, usable: CoreSet) {
  require order.is_from(layout, from), layout.cores.has_all(usable)
  claim layout.is_nearest(from, usable, order.nearest(usable))

  unfold order.is_from(layout, from)
  spec found = (usable.word0 *% one_in_each_lane) & order.bits
  prove every core in lane_width..max_cores { not usable.has(core) }
  prove every core in 0..64 { has_bit(usable.word0, core) == usable.has(core) }
  lanes_are_copies(usable.word0, order.bits)
  prove every core in 0..lane_width { layout.ring(from, core) != 2 }
  prove every bit in 0..64 {
    if has_bit(found, bit) {
      usable.has(bit % lane_width) and first_try(layout, from, bit % lane_width) <= bit
    }
  }

  prove every core in 0..lane_width {
    if usable.has(core) and first_try(layout, from, core) < 64 {
      has_bit(found, first_try(layout, from, core))
    }
  }

  if order.nearest(usable) is some(chosen) {
    core_set.lowest_bit_is_first(found)
    core_set.lowest_bit_is_first(usable.word0)
    prove usable.has(chosen)
    if found == 0 {
      prove every core in 0..lane_width {
        if usable.has(core) { first_try(layout, from, core) == 64 + core }
      }
    } else {
      prove first_try(layout, from, chosen) <= found.trailing_zeros()
    }

    prove every core in 0..lane_width {
      if usable.has(core) {
        first_try(layout, from, chosen) <= first_try(layout, from, core)
      }
    }
  }
}
