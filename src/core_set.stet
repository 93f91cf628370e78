// A set of cores in four words. Core n is bit n % 64 of word n / 64.

part range_list, proofs/counting

pub const max_cores = 256

pub type Core = Int where 0 <= it < max_cores

pub data CoreSet { words: [u64; 4] }

pub fn CoreSet.empty() -> CoreSet {
  claim every core in 0..max_cores { not result.has(core) }

  CoreSet { words: [0; 4] }
}

// Every core number, whether or not a machine has that core.
pub fn CoreSet.all() -> CoreSet {
  claim every core in 0..max_cores { result.has(core) }

  CoreSet { words: [u64.max_value(); 4] }
}

pub fn CoreSet.only(core: Core) -> CoreSet {
  claim every other in 0..max_cores { result.has(other) == (other == core) }

  var set = CoreSet.empty()
  set.add(core)
  set
}

pub fn CoreSet.of(cores: [Core]) -> CoreSet {
  claim every core in 0..max_cores { result.has(core) == cores.has(core) }

  var set = CoreSet.empty()
  for core in cores { set.add(core) }
  set
}

// The cores from first to last, including both. It's empty if last is below first.
pub fn CoreSet.range(first: Core, last: Core) -> CoreSet {
  claim every core in 0..max_cores { result.has(core) == (first <= core <= last) }

  below(last + 1).without(below(first))
}

inline fn below(end: Int) -> CoreSet {
  require 0 <= end <= max_cores
  claim every core in 0..max_cores { result.has(core) == (core < end) }

  CoreSet { words: [low_bits(end), low_bits(end - 64), low_bits(end - 128), low_bits(end - 192)] }
}

inline fn low_bits(count: Int) -> u64 {
  claim every bit in 0..64 { has_bit(result, bit) == (bit < count) }

  if count <= 0 { 0 } else if count >= 64 { u64.max_value() } else { (u64(1) << count) - 1 }
}

pub fn CoreSet.has(self, core: Core) -> Bool {
  claim result == has_bit(@words[core / 64], core % 64)

  (@words[core / 64] >> (core % 64)) & 1 == 1
}

pub fn CoreSet.add(edit self, core: Core) {
  claim every other in 0..max_cores { @has(other) == (other == core or (old self).has(other)) }
  claim @count() == (old self).count() + Int(not (old self).has(core))

  proof one_bit_counts_once(@words[core / 64], core % 64)
  @words[core / 64] |= u64(1) << (core % 64)
}

pub fn CoreSet.remove(edit self, core: Core) {
  claim every other in 0..max_cores { @has(other) == (other != core and (old self).has(other)) }
  claim @count() == (old self).count() - Int((old self).has(core))

  proof one_bit_counts_once(@words[core / 64], core % 64)
  @words[core / 64] &= ~(u64(1) << (core % 64))
}

pub fn CoreSet.union(self, other: CoreSet) -> CoreSet {
  claim every core in 0..max_cores { result.has(core) == (@has(core) or other.has(core)) }

  @combine(other, (a, b) => a | b)
}

pub fn CoreSet.intersection(self, other: CoreSet) -> CoreSet {
  claim every core in 0..max_cores { result.has(core) == (@has(core) and other.has(core)) }

  @combine(other, (a, b) => a & b)
}

pub fn CoreSet.without(self, other: CoreSet) -> CoreSet {
  claim every core in 0..max_cores { result.has(core) == (@has(core) and not other.has(core)) }

  @combine(other, (a, b) => a & ~b)
}

// The cores that are in just one of the two sets.
pub fn CoreSet.toggled(self, other: CoreSet) -> CoreSet {
  claim every core in 0..max_cores { result.has(core) == (@has(core) != other.has(core)) }

  @combine(other, (a, b) => a ^ b)
}

// Every core number that isn't in the set.
pub fn CoreSet.complement(self) -> CoreSet {
  claim every core in 0..max_cores { result.has(core) != @has(core) }

  CoreSet.all().without(self)
}

// The cores that are also in preferred, or the whole set if there are none.
pub fn CoreSet.prefer(self, preferred: CoreSet) -> CoreSet {
  both = @intersection(preferred)
  if both.is_empty() { self } else { both }
}

inline fn CoreSet.combine(self, other: CoreSet, operation: fn(u64, u64) -> u64) -> CoreSet {
  CoreSet {
    words: [
      operation(@words[0], other.words[0]),
      operation(@words[1], other.words[1]),
      operation(@words[2], other.words[2]),
      operation(@words[3], other.words[3]),
    ],
  }
}

pub fn CoreSet.is_empty(self) -> Bool {
  claim result == every core in 0..max_cores { not @has(core) }

  (@words[0] | @words[1] | @words[2] | @words[3]) == 0
}

pub fn CoreSet.has_all(self, other: CoreSet) -> Bool {
  claim result == every core in 0..max_cores { @has(core) or not other.has(core) }

  other.without(self).is_empty()
}

pub fn CoreSet.count(self) -> Int {
  @words[0].count_ones() + @words[1].count_ones() + @words[2].count_ones() + @words[3].count_ones()
}

// The lowest core, or none if the set is empty.
pub fn CoreSet.first(self) -> Core? {
  claim if result is some(found) {
    @has(found) and every core in 0..found { not @has(core) }
  } else {
    every core in 0..max_cores { not @has(core) }
  }

  if @words[0] != 0 { return @words[0].trailing_zeros() }
  if @words[1] != 0 { return 64 + @words[1].trailing_zeros() }
  if @words[2] != 0 { return 128 + @words[2].trailing_zeros() }
  if @words[3] != 0 { return 192 + @words[3].trailing_zeros() }
  none
}

// The first core that's met going up from start, and then round from 0. That may be start itself.
pub fn CoreSet.first_around(self, start: Core) -> Core? {
  claim if result is some(found) { @has(found) } else { @is_empty() }
  claim if @has(start) { result == some(start) }

  @without(below(start)).first() else @first()
}

// For a loop over the set's cores, lowest first.
pub fn CoreSet.cores(self) -> Cores { Cores { left: self } }

pub type Cores { left: CoreSet }

pub Cores is Iterator {
  fn next(edit self) -> Core? {
    core = try @left.first()
    @left.remove(core)
    core
  }
}
