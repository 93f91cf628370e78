// A set of cores in four words. Core n is bit n % 64 of word n / 64.

part runs
part range_list/format, range_list/parse, range_list/print, range_list/digits, range_list/plain_text
part proofs/counting, proofs/parsing, proofs/printing

pub const max_cores = 256

pub type Core = Int where 0 <= it < max_cores

// The words are fields, since an array is passed through memory and fields stay in registers.
pub data CoreSet { word0: u64, word1: u64, word2: u64, word3: u64 }

type WordIndex = Int where 0 <= it < 4

inline fn from_words(word: fn(WordIndex) -> u64) -> CoreSet {
  CoreSet { word0: word(0), word1: word(1), word2: word(2), word3: word(3) }
}

inline fn CoreSet.word(self, index: WordIndex) -> u64 { [@word0, @word1, @word2, @word3][index] }

pub fn CoreSet.empty() -> CoreSet {
  claim every core in 0..max_cores { not result.has(core) }

  from_words(_ => 0)
}

// Every core number, whether or not a machine has that core.
pub fn CoreSet.all() -> CoreSet {
  claim every core in 0..max_cores { result.has(core) }

  from_words(_ => u64.max_value())
}

pub fn CoreSet.only(core: Core) -> CoreSet {
  claim every other in 0..max_cores { result.has(other) == (other == core) }
  claim result == plain_only(core)

  proof lone_cores_are_right()
  lone_cores[core]
}

// With this table, adding a core to a set takes one instruction for each word.
const lone_cores: [CoreSet; max_cores] = each_core_alone()

fn each_core_alone() -> [CoreSet; max_cores] {
  var sets = [CoreSet.empty(); max_cores]
  for core in 0..max_cores { sets[core] = plain_only(core) }
  sets
}

// The build checks the table, since a proof can't work out a loop that long.
const are_lone_cores_right: Bool = has_each_core_alone(lone_cores)

fn has_each_core_alone(sets: [CoreSet; max_cores]) -> Bool {
  claim result == every core in 0..max_cores { sets[core] == plain_only(core) }

  for core in 0..max_cores {
    if sets[core] != plain_only(core) { return false }
  }

  true
}

proof fn lone_cores_are_right() {
  claim are_lone_cores_right
  claim every core in 0..max_cores { lone_cores[core] == plain_only(core) }
}

fn plain_only(core: Core) -> CoreSet {
  claim every other in 0..max_cores { result.has(other) == (other == core) }

  from_words(index => ones_if(index == core / 64) & (u64(1) << (core % 64)))
}

pub fn CoreSet.of(cores: [Core]) -> CoreSet {
  claim every core in 0..max_cores { result.has(core) == cores.has(core) }

  var set = CoreSet.empty()
  for core in cores { set.add(core) }
  set
}

// The cores from first to last, including both. It's empty if last is below first.
pub fn CoreSet.range(first: Core, last: Core) -> CoreSet {
  claim every core in 0..max_cores { result.has(core) == (first <= core <= last) }

  below(last + 1).without(below(first))
}

inline fn below(end: Int) -> CoreSet {
  require 0 <= end <= max_cores
  claim every core in 0..max_cores { result.has(core) == (core < end) }

  from_words(index => word_below(end, index))
}

inline fn word_below(end: Int, index: WordIndex) -> u64 {
  require 0 <= end <= max_cores
  claim every bit in 0..64 { has_bit(result, bit) == (64 * index + bit < end) }

  partial = (u64(1) << (end % 64)) - 1
  ones_if(index < end / 64) | (ones_if(index == end / 64) & partial)
}

inline fn ones_if(condition: Bool) -> u64 { 0 -% u64(Int(condition)) }

pub fn CoreSet.has(self, core: Core) -> Bool {
  claim result == has_bit(@word(core / 64), core % 64)

  (@word(core / 64) >> (core % 64)) & 1 == 1
}

pub fn CoreSet.add(edit self, core: Core) {
  claim every other in 0..max_cores { @has(other) == (other == core or (old self).has(other)) }
  claim @count() == (old self).count() + Int(not (old self).has(core))

  proof one_core_counts_once(self, core)
  self = @union(CoreSet.only(core))
}

pub fn CoreSet.remove(edit self, core: Core) {
  claim every other in 0..max_cores { @has(other) == (other != core and (old self).has(other)) }
  claim @count() == (old self).count() - Int((old self).has(core))

  proof one_core_counts_once(self, core)
  self = @without(CoreSet.only(core))
}

pub fn CoreSet.union(self, other: CoreSet) -> CoreSet {
  claim every core in 0..max_cores { result.has(core) == (@has(core) or other.has(core)) }

  @combine(other, (a, b) => a | b)
}

pub fn CoreSet.intersection(self, other: CoreSet) -> CoreSet {
  claim every core in 0..max_cores { result.has(core) == (@has(core) and other.has(core)) }

  @combine(other, (a, b) => a & b)
}

pub fn CoreSet.without(self, other: CoreSet) -> CoreSet {
  claim every core in 0..max_cores { result.has(core) == (@has(core) and not other.has(core)) }

  @combine(other, (a, b) => a & ~b)
}

// The cores that are in just one of the two sets.
pub fn CoreSet.toggled(self, other: CoreSet) -> CoreSet {
  claim every core in 0..max_cores { result.has(core) == (@has(core) != other.has(core)) }

  @combine(other, (a, b) => a ^ b)
}

// Every core number that isn't in the set.
pub fn CoreSet.complement(self) -> CoreSet {
  claim every core in 0..max_cores { result.has(core) != @has(core) }

  CoreSet.all().without(self)
}

// The cores that are also in preferred, or the whole set if there are none.
pub fn CoreSet.prefer(self, preferred: CoreSet) -> CoreSet {
  spec overlaps = any core in 0..max_cores { @has(core) and preferred.has(core) }
  claim every core in 0..max_cores {
    result.has(core) == (@has(core) and (preferred.has(core) or not overlaps))
  }

  both = @intersection(preferred)
  if both.is_empty() { self } else { both }
}

// The same for one word.
pub inline fn prefer_bits(bits: u64, preferred: u64) -> u64 {
  both = bits & preferred
  if both == 0 { bits } else { both }
}

inline fn CoreSet.combine(self, other: CoreSet, operation: fn(u64, u64) -> u64) -> CoreSet {
  from_words(index => operation(@word(index), other.word(index)))
}

pub fn CoreSet.is_empty(self) -> Bool {
  claim result == every core in 0..max_cores { not @has(core) }

  (@word0 | @word1 | @word2 | @word3) == 0
}

pub fn CoreSet.has_all(self, other: CoreSet) -> Bool {
  claim result == every core in 0..max_cores { @has(core) or not other.has(core) }

  other.without(self).is_empty()
}

pub fn CoreSet.count(self) -> Int {
  @word0.count_ones() + @word1.count_ones() + @word2.count_ones() + @word3.count_ones()
}

// The lowest core, or none if the set is empty.
pub inline fn CoreSet.first(self) -> Core? {
  claim if result is some(found) {
    @has(found) and every core in 0..found { not @has(core) }
  } else {
    every core in 0..max_cores { not @has(core) }
  }

  // The empty words are counted, since a branch on each would be hard to predict.
  low = @word0 | @word1
  index = Int(@word0 == 0) + Int(low == 0) + Int(low | @word2 == 0)
  word = @word(index)
  if word == 0 { return none }
  64 * index + zeros_before_first(word)
}

inline fn zeros_before_first(word: u64) -> Int {
  claim 0 <= result <= 64 and (result == 64) == (word == 0)
  claim result == 64 or has_bit(word, result)
  claim every bit in 0..result { not has_bit(word, bit) }

  word.trailing_zeros()
}

// How far up one core is from another, going round from the highest number to 0.
pub spec fn steps_up(from: Int, to: Int) -> Int {
  if from <= to { to - from } else { to + max_cores - from }
}

// The first core that's met going up from start, and then round from 0. That may be start itself.
pub inline fn CoreSet.first_around(self, start: Core) -> Core? {
  claim if result is some(found) { @has(found) } else { @is_empty() }
  claim if @has(start) { result == some(start) }
  claim if result is some(found) {
    every core in 0..max_cores {
      if @has(core) { steps_up(start, found) <= steps_up(start, core) }
    }
  }

  if @is_empty() { return none }

  // The scan may come all the way round to the word that it started in.
  words = [@word0, @word1, @word2, @word3, @word0, @word1, @word2, @word3]
  own = start / 64
  above = words[own] & (u64.max_value() <<% (start % 64))
  two = above | words[own + 1]
  three = two | words[own + 2]
  four = three | words[own + 3]
  index = own + Int(above == 0) + Int(two == 0) + Int(three == 0) + Int(four == 0)
  whole = words[index]
  (64 * index + zeros_before_first(if above == 0 { whole } else { above })) % max_cores
}

// For a loop over the set's cores, lowest first.
pub fn CoreSet.cores(self) -> Cores {
  claim result.left == self

  Cores { left: self }
}

pub type Cores { left: CoreSet }

pub Cores is Iterator {
  fn next(edit self) -> Core? {
    claim result == (old @left).first()
    claim every core in 0..max_cores {
      @left.has(core) == ((old @left).has(core) and result != some(core))
    }

    core = try @left.first()
    @left.remove(core)
    core
  }
}
