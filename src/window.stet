// The cores near one core, folded into a single word, where choosing among them takes a few
// instructions and no branch.

part proofs/folding

import ./core_set { Core, CoreSet, max_cores, prefer_bits, steps_up }
import ./layout { Layout }

// It's kept to 64 bytes, the size of a cache line.
pub type Window {
  // The core's memory group, or else the widest ring around the core that can be folded.
  pub readonly reach: CoreSet,
  siblings: u64,
  cache: u64,   // Only the part that's in the core's memory group.
  upward: u64,  // The core's own bit, and those above it.
  // The lowest byte of each half of this word turns a bit in that half back into its core, by xor.
  unfold: u64,
}

pub fn Window.around(layout: Layout, core: Core) -> Window {
  claim result.is_around(layout, core)

  (cache, group) = (layout.cache_of(core), layout.memory_group_of(core))
  (siblings, near_cache) = (layout.siblings_of(core), cache.intersection(group))

  // A cache that spans memory groups is nearer than the rest of this group.
  widest = if group.has_all(cache) { group } else { cache }
  var reach = CoreSet.only(core)
  for ring in [siblings, near_cache, widest] {
    if can_fold(ring) { reach = ring }
  }

  proof one_core_can_fold(core)
  window = Window {
    reach,
    siblings: fold(siblings.intersection(reach)),
    cache: fold(near_cache.intersection(reach)),
    upward: u64.max_value() <<% bit_of(core),
    unfold: unfolding(reach),
  }

  proof {
    fold_keeps_cores_apart(siblings, reach, window.unfold)
    fold_keeps_cores_apart(near_cache, reach, window.unfold)
  }

  window
}

fn unfolding(reach: CoreSet) -> u64 {
  proved require can_fold(reach)
  claim unfolds(result, reach)

  var unfold: u64 = 0
  starts = block_starts(reach)
  for first in 0..max_cores by 32 {
    if not starts.has(first) { continue }
    bit = bit_of(first)
    unfold |= u64(first ^ bit) <<% (bit & 32)
  }

  unfold
}

// The nearest of the usable cores, or none if they're all out of reach.
pub inline fn Window.nearest(self, usable: CoreSet) -> Core? {
  near = fold(usable.intersection(@reach))
  if near == 0 { return none }
  bit = @first_bit(near)
  u8.wrap((@unfold >> (bit & 32)) ^ u64(bit))
}

inline fn Window.first_bit(self, near: u64) -> Int {
  nearest = prefer_bits(prefer_bits(near, @cache), @siblings)
  prefer_bits(nearest, @upward).trailing_zeros()
}

// A set is eight blocks of 32 cores, and each lands in one half of the word. Two blocks land apart
// if their numbers differ in one bit, so siblings may be adjacent, or 32, 64 or 128 apart.
inline fn fold(set: CoreSet) -> u64 {
  claim every bit in 0..64 {
    has_bit(result, bit) == any word in 0..4 { set.has(core_at(word, bit)) }
  }

  set.word0 | set.word3 | (set.word1 | set.word2).rotate_left(32)
}

fn bit_of(core: Core) -> Int {
  claim result == place(core)

  fold(CoreSet.only(core)).trailing_zeros() % 64
}

// Whether no two of the set's blocks land in the same half.
fn can_fold(set: CoreSet) -> Bool {
  starts = block_starts(set)
  fold(starts).count_ones() == starts.count()
}

// The first number of each block that the set has a core in.
fn block_starts(set: CoreSet) -> CoreSet {
  claim every core in 0..max_cores { not set.has(core) or result.has(core - core % 32) }

  CoreSet {
    word0: half_starts(set.word0),
    word1: half_starts(set.word1),
    word2: half_starts(set.word2),
    word3: half_starts(set.word3),
  }
}

fn half_starts(word: u64) -> u64 {
  u64(Int(u32.wrap(word) != 0)) | (u64(Int(word >> 32 != 0)) << 32)
}
