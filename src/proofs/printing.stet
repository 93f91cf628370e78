// Why a printed set parses back to the same bits.

part of core_set

spec fn is_printed(list: [u8]) -> Bool {
  list.size > 0 and '0' <= list[0] <= '9' and every item in list.parts(',') { is_range(item) }
}

spec fn run_text(first: Core, last: Core) -> [u8] {
  if first == last { decimal(first) } else { decimal(first) + ['-'] + decimal(last) }
}

spec fn with_run(list: [u8], first: Core, last: Core) -> [u8] {
  if list.size == 0 { run_text(first, last) } else { list + [','] + run_text(first, last) }
}

proof fn core_reads_back(core: Core) {
  claim number_in(decimal(core)) == core
  claim decimal(core).size > 0 and every byte in decimal(core) { '0' <= byte <= '9' }
}

proof fn run_reads_back(first: Core, last: Core) {
  spec item = run_text(first, last)
  claim low_end(item) == first and high_end(item) == last
  claim item.size > 0 and '0' <= item[0] <= '9' and not item.has(',')

  core_reads_back(first)
  core_reads_back(last)
}

proof fn run_is_added(list: [u8], first: Core, last: Core) {
  require list.size == 0 or is_printed(list), first <= last
  claim is_printed(with_run(list, first, last))
  claim every core in 0..max_cores {
    names(with_run(list, first, last), core)
      == (first <= core <= last or list.size > 0 and names(list, core))
  }

  run_reads_back(first, last)
  parts_join(list, ',', run_text(first, last))  // The new range is one more item of the list.
}

proof fn digits_are_right(core: Core) {
  claim is_digit_table_right
  claim decimal(core).is_prefix_of(digits_of[core].le_bytes())
  claim decimal(core).size == 1 + Int(core > 9) + Int(core > 99)
}

// How many cores the set has in this word and those above it.
spec fn CoreSet.count_from(self, index: Int) -> Int {
  (if index <= 0 { @word0.count_ones() } else { 0 })
    + (if index <= 1 { @word1.count_ones() } else { 0 })
    + (if index <= 2 { @word2.count_ones() } else { 0 })
    + (if index <= 3 { @word3.count_ones() } else { 0 })
}

proof fn no_pieces_between(set: CoreSet, start: Int, end: Int) {
  require 0 <= start <= end <= max_cores
  require every core in start..end { not set.starts_run(core) and not set.ends_run(core) }
  decreases end
  claim set.pieces_below(end) == set.pieces_below(start)

  if start < end { no_pieces_between(set, start, end - 1) }
}

proof fn pieces_are_ascii(set: CoreSet, end: Int) {
  decreases end
  claim every byte in set.pieces_below(end) { byte < 128 }

  if end > 0 { pieces_are_ascii(set, end - 1) }
}

proof fn listing_is_ascii(set: CoreSet) {
  claim is_utf8(set.listing())

  pieces_are_ascii(set, max_cores)
}

// Whether rest has the set's cores from this number up, which isn't in the middle of a run.
spec fn CoreSet.is_rest(self, rest: CoreSet, start: Int) -> Bool {
  (start == 0 or 0 < start <= max_cores and @ends_run(start - 1))
    and every core in 0..max_cores { rest.has(core) == (start <= core and @has(core)) }
}

// Whether the list is the pieces below this number, without their last comma.
spec fn CoreSet.is_listed_below(self, list: [u8], end: Int) -> Bool {
  @pieces_below(end) == if list.size == 0 { list } else { list + [','] }
}

proof fn run_is_listed(set: CoreSet, list: [u8], start: Int, first: Core, last: Core) {
  require 0 <= start <= first <= last, set.is_listed_below(list, start)
  require set.starts_run(first), set.ends_run(last)
  require every core in start..=last { set.has(core) == (first <= core) }
  claim set.is_listed_below(with_run(list, first, last), last + 1)

  no_pieces_between(set, start, first)
  if first < last { no_pieces_between(set, first + 1, last) }
}

proof fn listing_is_complete(set: CoreSet, list: [u8], end: Int) {
  require 0 <= end <= max_cores, set.is_listed_below(list, end)
  require every core in end..max_cores { not set.has(core) }
  claim list == set.listing()

  no_pieces_between(set, end, max_cores)
}

spec fn comma_before(rest: CoreSet) -> [u8] {
  if rest.is_empty() { [] } else { [','] }
}

// Whether this is what write has sent once it has dealt with the numbers below end.
spec fn CoreSet.is_written(self, rest: CoreSet, end: Int, sent: [u8]) -> Bool {
  sent == if rest.is_empty() { @listing() } else { @pieces_below(end) }
}

proof fn run_is_written(
  set: CoreSet,
  start: Int,
  sent: [u8],
  first: Core,
  last: Core,
  rest: CoreSet,
) {
  require 0 <= start <= first <= last, sent == set.pieces_below(start)
  require set.starts_run(first), set.is_rest(rest, last + 1)
  require every core in start..=last { set.has(core) == (first <= core) }
  claim set.is_written(rest, last + 1, sent + run_text(first, last) + comma_before(rest))

  no_pieces_between(set, start, first)
  if first < last { no_pieces_between(set, first + 1, last) }
  if rest.is_empty() {
    listing_is_complete(set, sent + run_text(first, last), last + 1)
  }
}

// Goes on from a list of the runs below start, and adds one run at a time.
proof fn rest_is_named(set: CoreSet, list: [u8], start: Int) {
  spec rest = set.without(below(start))

  require 0 <= start <= max_cores, start == 0 or set.ends_run(start - 1)
  require set.is_listed_below(list, start), list.size == 0 or is_printed(list)
  require every core in 0..max_cores { names(list, core) == (core < start and set.has(core)) }
  decreases max_cores - start

  claim is_range_list(set.listing())
  claim every core in 0..max_cores { names(set.listing(), core) == set.has(core) }

  if rest.first() is some(first) {
    end = set.complement().without(below(first)).first() else max_cores
    run_is_listed(set, list, start, first, end - 1)
    run_is_added(list, first, end - 1)
    rest_is_named(set, with_run(list, first, end - 1), end)
  } else {
    listing_is_complete(set, list, start)
  }
}

pub proof fn listing_reads_back(set: CoreSet, list: [u8]) {
  require list == set.listing()
  claim CoreSet.parse(list) == set

  rest_is_named(set, [], 0)
  same_cores_are_equal(CoreSet.parse(list), set)
}
