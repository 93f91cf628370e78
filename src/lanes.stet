// On a machine of up to 16 cores, a set fits in 16 bits, so a word has four lanes with a set in
// each.

part proofs/lane_order

import ./core_set { Core, CoreSet, max_cores }
import ./layout { Layout }

const lane_width = 16

const one_in_each_lane: u64 = 0x0001_0001_0001_0001

// Bit k stands for core k % 16. The 16 bits from a core's own have its siblings, in the order that
// they're tried. The next have its cache, then its memory group, and what's left has every core.
pub type SearchOrder { bits: u64 }

pub spec fn SearchOrder.is_from(self, layout: Layout, from: Int) -> Bool {
  opaque

  0 <= from < lane_width
    and fits_in_lanes(layout)
    and every bit in 0..64 { has_bit(@bits, bit) == is_tried(layout, from, bit) }
}

// One for each number below 16, or none at all if the machine doesn't fit in lanes. A cache that
// spans memory groups would need a fifth lane.
pub fn search_orders(layout: Layout) -> List<SearchOrder> {
  claim every from, order in result { order.is_from(layout, from) }

  if not CoreSet.range(0, lane_width - 1).has_all(layout.cores) { return [] }
  if not layout.are_caches_nested { return [] }

  var orders = List<SearchOrder>()
  for from in 0..lane_width {
    (cache, group) = (layout.cache_of(from), layout.memory_group_of(from))
    rings = [layout.siblings_of(from), cache, group, layout.cores]
    var bits: u64 = 0
    for bit in from..64 {
      invariant every k in 0..64 { has_bit(bits, k) == (k < bit and is_tried(layout, from, k)) }

      if rings[(bit - from) / lane_width].has(bit % lane_width) { bits |= u64(1) << bit }
    }

    orders.push(SearchOrder { bits })
  }

  orders
}

// The usable cores have to be among the machine's.
pub inline fn SearchOrder.nearest(self, usable: CoreSet) -> Core? {
  cores = usable.word0
  if cores == 0 { return none }

  // The end of the word cuts off the remote cores below this one, so those are what's left.
  found = (cores *% one_in_each_lane) & @bits
  (if found == 0 { cores } else { found }).trailing_zeros() % lane_width
}
