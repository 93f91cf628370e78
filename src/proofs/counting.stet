// How the size of a set changes, worked out a word at a time.

part of core_set

proof fn one_bit_counts_once(word: u64, bit: Int) {
  require 0 <= bit < 64
  claim (word | (u64(1) <<% bit)).count_ones()
    == word.count_ones() + Int(not has_bit(word, bit)) by bits
  claim (word & ~(u64(1) <<% bit)).count_ones()
    == word.count_ones() - Int(has_bit(word, bit)) by bits
}

pub proof fn one_core_counts_once(set: CoreSet, core: Core) {
  claim set.union(CoreSet.only(core)).count() == set.count() + Int(not set.has(core))
  claim set.without(CoreSet.only(core)).count() == set.count() - Int(set.has(core))

  spec only = CoreSet.only(core)
  one_bit_counts_once(set.word(core / 64), core % 64)
  prove every index in 0..4 {
    only.word(index) == if index == core / 64 { u64(1) <<% (core % 64) } else { 0 }
  }

  prove every index in 0..4 {
    index == core / 64
      or set.without(only).word(index) == set.word(index)
        and set.union(only).word(index) == set.word(index)
  }
}

proof fn word_splits(word: u64, mask: u64) {
  claim (word & mask).count_ones() + (word & ~mask).count_ones() == word.count_ones() by bits
}

pub proof fn set_splits(set: CoreSet, mask: CoreSet) {
  claim set.intersection(mask).count() + set.without(mask).count() == set.count()

  word_splits(set.word0, mask.word0)
  word_splits(set.word1, mask.word1)
  word_splits(set.word2, mask.word2)
  word_splits(set.word3, mask.word3)
}

pub proof fn same_cores_are_equal(a: CoreSet, b: CoreSet) {
  require a.has_all(b), b.has_all(a)
  claim a == b
}

pub proof fn lowest_bit_is_first(word: u64) {
  spec lowest = word.trailing_zeros()
  claim 0 <= lowest <= 64 and (lowest == 64) == (word == 0)
  claim word == 0 or has_bit(word, lowest)
  claim every bit in 0..lowest { not has_bit(word, bit) }
}

proof fn lowest_bit_is_cleared(word: u64) {
  require word != 0
  claim (word & (word - 1)).count_ones() == word.count_ones() - 1 by bits
  claim every bit in 0..64 {
    has_bit(word & (word - 1), bit) == (has_bit(word, bit) and bit != word.trailing_zeros())
  } by bits
}

proof fn ones_follow(word: u64, first: Int) {
  spec last = first + (~(word >> first >> 1)).trailing_zeros()

  require 0 <= first < 64

  claim last < 64 and every bit in 0..64 { not first < bit <= last or has_bit(word, bit) } by {
    cases first
  }
}

proof fn product_is_a_shift(word: u64, bit: Int) {
  require 0 <= bit < 64
  claim (u64(1) <<% bit) *% word == word <<% bit
}

proof fn product_is_a_run(first: Core, length: RunLength) {
  spec ones = u64.max_value() >> (64 - length)
  spec run = ones <<% (first % 64)
  claim every index in 0..4 {
    CoreSet.only(first).word(index) *% ones == if index == first / 64 { run } else { 0 }
  }

  claim every bit in 0..64 {
    has_bit(run, bit) == (first % 64 <= bit < first % 64 + length)
  }

  product_is_a_shift(ones, first % 64)
  prove every index in 0..4 {
    CoreSet.only(first).word(index) == if index == first / 64 { u64(1) <<% (first % 64) } else { 0 }
  }
}

pub proof fn only_empty_counts_zero(set: CoreSet) {
  claim set.count() >= 0 and (set.count() == 0) == set.is_empty()

  only_zero_has_no_ones(set.word0)
  only_zero_has_no_ones(set.word1)
  only_zero_has_no_ones(set.word2)
  only_zero_has_no_ones(set.word3)
}

proof fn only_zero_has_no_ones(word: u64) { claim (word.count_ones() == 0) == (word == 0) by bits }
