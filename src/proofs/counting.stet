// How the size of a set changes, worked out a word at a time.

part of core_set

proof fn one_bit_counts_once(word: u64, bit: Int) {
  require 0 <= bit < 64
  claim (word | (u64(1) <<% bit)).count_ones()
    == word.count_ones() + Int(not has_bit(word, bit)) by bits
  claim (word & ~(u64(1) <<% bit)).count_ones()
    == word.count_ones() - Int(has_bit(word, bit)) by bits
}

proof fn word_splits(word: u64, mask: u64) {
  claim (word & mask).count_ones() + (word & ~mask).count_ones() == word.count_ones() by bits
}

pub proof fn set_splits(set: CoreSet, mask: CoreSet) {
  claim set.intersection(mask).count() + set.without(mask).count() == set.count()

  word_splits(set.words[0], mask.words[0])
  word_splits(set.words[1], mask.words[1])
  word_splits(set.words[2], mask.words[2])
  word_splits(set.words[3], mask.words[3])
}

pub proof fn same_cores_are_equal(a: CoreSet, b: CoreSet) {
  require a.has_all(b), b.has_all(a)
  claim a == b

  prove a.without(b).is_empty() and b.without(a).is_empty()
  prove a.words[0] == b.words[0]
    and a.words[1] == b.words[1]
    and a.words[2] == b.words[2]
    and a.words[3] == b.words[3]
}

pub proof fn subset_is_no_larger(subset: CoreSet, set: CoreSet) {
  require set.has_all(subset)
  claim subset.count() <= set.count()

  set_splits(set, subset)
  same_cores_are_equal(set.intersection(subset), subset)
}
