// The text form of a set, such as "0-3,8,10-11".

part of core_set

// Each case holds the position, in bytes, of the number or range that's wrong.
pub type ParseError = not_a_number(Int) | core_too_high(Int) | backwards_range(Int)

pub ParseError is Shown {
  fn text(self) -> Text {
    match self {
      :not_a_number(at) => "expected a core's number at byte {at}"
      :core_too_high(at) => "the core at byte {at} is above {max_cores - 1}"
      :backwards_range(at) => "the range at byte {at} ends before it starts"
    }
  }
}

// Reads cores and ranges that are separated by commas. They may overlap, come in any order and have
// whitespace around them. A blank list is the empty set.
pub fn CoreSet.parse(list: [u8]) -> CoreSet fails ParseError {
  claim never allocates

  var set = CoreSet.empty(), at = 0
  if list.trim().is_empty() { return set }
  for item in list.split(',') {
    set = set.union(parse_range(item, at))
    at += item.size + 1
  }

  set
}

fn parse_range(item: [u8], at: Size) -> CoreSet {
  (before, after) = item.cut('-')
  first = parse_core(before, at)
  last = if after is some(field) { parse_core(field, at + before.size + 1) } else { first }
  if last < first { fail ParseError.backwards_range(at) }
  CoreSet.range(first, last)
}

fn parse_core(field: [u8], at: Int) -> Core {
  digits = field.trim()
  if digits.is_empty() or not digits.all(byte => byte.is_digit()) {
    fail ParseError.not_a_number(at)
  }

  digits.parse_digits_max(10, max_cores - 1) else fail ParseError.core_too_high(at)
}

// Prints the set a character at a time, for callers that have no heap. Each run of cores is one
// range, lowest first, and the empty set prints nothing.
pub fn CoreSet.write(self, push: fn(Ascii)) {
  var left = self
  while left.first_run() is some((first, last)) {
    if left != self { push(',') }
    first.write_digits(10, push)
    if last > first {
      push('-')
      last.write_digits(10, push)
    }

    left = left.without(below(last + 1))
  }
}

// The two ends of the lowest run of consecutive cores.
fn CoreSet.first_run(self) -> (Core, Core)? {
  first = try @first()
  gaps = @complement().without(below(first))
  (first, (gaps.first() else max_cores) - 1)
}

pub CoreSet is Shown {
  fn text(self) -> Text {
    var list = ""
    @write(character => list.push(character))
    list
  }
}
