// Reads a range list. A quick parser takes tidy lists, and a plain one takes all the rest.

part of core_set

// This counts leading zeros, so that a hex mask such as 00000000,00000030 isn't taken for a list.
const max_digits = 3

// Each case holds the position, in bytes, of the number or range that's wrong.
pub type ParseError =
  | not_a_number(Int)
  | core_too_high(Int)
  | backwards_range(Int)
  | too_many_digits(Int)

pub ParseError is Shown {
  fn text(self) -> Text {
    match self {
      :not_a_number(at) => "expected a core's number at byte {at}"
      :core_too_high(at) => "the core at byte {at} is above {max_cores - 1}"
      :backwards_range(at) => "the range at byte {at} ends before it starts"
      :too_many_digits(at) => "the number at byte {at} has too many digits"
    }
  }
}

// Reads cores and ranges that are separated by commas. They may overlap, come in any order and have
// whitespace around them. A number has at most three digits. A blank list is the empty set.
pub fn CoreSet.parse(list: [u8]) -> CoreSet fails ParseError {
  claim never allocates
  claim never panics
  claim succeeds == is_range_list(list)
  claim if succeeds {
    every core in 0..max_cores { result.has(core) == names(list, core) }
  }

  claim same as plain_parse

  proof if parse_tidy(list) is some(set) { plain_parse_agrees(list, set) }
  parse_tidy(list) else plain_parse(list)
}

// Reads a list as it's usually written, in one pass. It gives up at anything else, such as
// whitespace before the end, or a mistake.
inline fn parse_tidy(list: [u8]) -> CoreSet? {
  claim if result is some(set) { is_list_of(list, set) }

  var set = CoreSet.empty(), at: Size = 0
  loop {
    decreases list.size - at

    // The set is what the list would mean if it stopped at the last comma.
    invariant is_read_before(list, at, set)

    spec start = at
    first = try read_core(list, edit at)
    spec dash = at
    var last = first
    if at < list.size and list[at] == '-' {
      at += 1
      last = try read_core(list, edit at)
      if last < first { return none }
    }

    proof range_is_read(list, start, dash, at, set, first, last)
    set = set.union(CoreSet.range(first, last))
    if at >= list.size { return set }
    if list[at] != ',' {
      return if list[at..].trim().is_empty() { set } else { none }
    }

    at += 1
  }
}

// Reads from one to three digits, and moves past them.
inline fn read_core(list: [u8], edit at: Size) -> Core? {
  claim if result is some(core) { old at < at <= list.size and spells(list[old at..at], core) }

  var number = try digit_at(list, at)
  at += 1
  for _ in 1..max_digits {
    number = 10 * number + (digit_at(list, at) else break)
    at += 1
  }

  Core.of(number)
}

inline fn digit_at(list: [u8], at: Size) -> Int? {
  if at < list.size and list[at].is_digit() { Int(list[at]) - '0' } else { none }
}

// This has two jobs. It's the reference that parse is proved to agree with. It also runs for real
// on each list that parse_tidy gives up on, so every ParseError comes from here, and it mustn't
// allocate.
fn plain_parse(list: [u8]) -> CoreSet fails ParseError {
  claim never allocates
  claim succeeds == is_range_list(list)
  claim if succeeds {
    every core in 0..max_cores { result.has(core) == names(list, core) }
  }

  var set = CoreSet.empty(), at = 0
  if list.trim().is_empty() { return set }
  for item in list.split(',') {
    set = set.union(parse_range(item, at))
    at += item.size + 1
  }

  set
}

fn parse_range(item: [u8], at: Size) -> CoreSet {
  claim succeeds == is_range(item)
  claim if succeeds {
    every core in 0..max_cores { result.has(core) == covers(item, core) }
  }

  (before, after) = item.cut('-')
  start = at + leading_spaces(before)
  first = parse_core(before, start)
  last = if after is some(field) {
    parse_core(field, at + before.size + 1 + leading_spaces(field))
  } else {
    first
  }

  if last < first { fail ParseError.backwards_range(start) }
  CoreSet.range(first, last)
}

fn leading_spaces(field: [u8]) -> Size { field.size - field.trim_start().size }

fn parse_core(field: [u8], at: Int) -> Core {
  claim succeeds == (0 <= number_in(field) < max_cores)
  claim if succeeds { result == number_in(field) }

  digits = field.trim()
  if digits.is_empty() or not digits.all(byte => byte.is_digit()) {
    fail ParseError.not_a_number(at)
  }

  core = digits.parse_digits_max(10, max_cores - 1) else fail ParseError.core_too_high(at)
  if digits.size > max_digits { fail ParseError.too_many_digits(at) }
  core
}
