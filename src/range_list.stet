// The text form of a set, such as "0-3,8,10-11".

part of core_set

// Each case holds the position, in bytes, of the number or range that's wrong.
pub type ParseError =
  | not_a_number(Int)
  | core_too_high(Int)
  | backwards_range(Int)
  | too_many_digits(Int)

// This counts leading zeros, so that a hex mask such as 00000000,00000030 isn't taken for a list.
const max_digits = 3

pub ParseError is Shown {
  fn text(self) -> Text {
    match self {
      :not_a_number(at) => "expected a core's number at byte {at}"
      :core_too_high(at) => "the core at byte {at} is above {max_cores - 1}"
      :backwards_range(at) => "the range at byte {at} ends before it starts"
      :too_many_digits(at) => "the number at byte {at} has too many digits"
    }
  }
}

// The format, as the claims below use it. A field that isn't a number of one to three digits counts
// as -1.
spec fn number_in(field: [u8]) -> Int {
  if field.trim().size > 3 { -1 } else { field.trim().parse_digits(10) else -1 }
}

spec fn low_end(item: [u8]) -> Int { number_in(item.cut('-').0) }

spec fn high_end(item: [u8]) -> Int { number_in(item.cut('-').1 else item) }

spec fn is_range(item: [u8]) -> Bool { 0 <= low_end(item) <= high_end(item) < max_cores }

spec fn covers(item: [u8], core: Int) -> Bool { low_end(item) <= core <= high_end(item) }

pub spec fn is_range_list(list: [u8]) -> Bool {
  list.trim().size == 0 or every item in list.parts(',') { is_range(item) }
}

pub spec fn names(list: [u8], core: Int) -> Bool {
  list.trim().size > 0 and any item in list.parts(',') { covers(item, core) }
}

// Reads cores and ranges that are separated by commas. They may overlap, come in any order and have
// whitespace around them. A number has at most three digits. A blank list is the empty set.
pub fn CoreSet.parse(list: [u8]) -> CoreSet fails ParseError {
  claim never allocates
  claim never panics
  claim succeeds == is_range_list(list)
  claim if succeeds {
    every core in 0..max_cores { result.has(core) == names(list, core) }
  }

  claim same as plain_parse

  proof if parse_tidy(list) is some(set) { plain_parse_agrees(list, set) }
  parse_tidy(list) else plain_parse(list)
}

// Reads a list as it's usually written, in one pass. It gives up at anything else, such as
// whitespace before the end, or a mistake.
inline fn parse_tidy(list: [u8]) -> CoreSet? {
  claim if result is some(set) { is_list_of(list, set) }

  var set = CoreSet.empty(), at: Size = 0
  loop {
    decreases list.size - at

    // The set is what the list would mean if it stopped at the last comma.
    invariant is_read_before(list, at, set)

    spec start = at
    first = try read_core(list, edit at)
    spec dash = at
    var last = first
    if at < list.size and list[at] == '-' {
      at += 1
      last = try read_core(list, edit at)
      if last < first { return none }
    }

    proof range_is_read(list, start, dash, at, set, first, last)
    set = set.union(CoreSet.range(first, last))
    if at >= list.size { return set }
    if list[at] != ',' {
      return if list[at..].trim().is_empty() { set } else { none }
    }

    at += 1
  }
}

// Reads from one to three digits, and moves past them.
inline fn read_core(list: [u8], edit at: Size) -> Core? {
  claim if result is some(core) { old at < at <= list.size and spells(list[old at..at], core) }

  var number = try digit_at(list, at)
  at += 1
  for _ in 1..max_digits {
    number = 10 * number + (digit_at(list, at) else break)
    at += 1
  }

  Core.of(number)
}

inline fn digit_at(list: [u8], at: Size) -> Int? {
  if at < list.size and list[at].is_digit() { Int(list[at]) - '0' } else { none }
}

fn plain_parse(list: [u8]) -> CoreSet fails ParseError {
  claim never allocates
  claim succeeds == is_range_list(list)
  claim if succeeds {
    every core in 0..max_cores { result.has(core) == names(list, core) }
  }

  var set = CoreSet.empty(), at = 0
  if list.trim().is_empty() { return set }
  for item in list.split(',') {
    set = set.union(parse_range(item, at))
    at += item.size + 1
  }

  set
}

fn parse_range(item: [u8], at: Size) -> CoreSet {
  claim succeeds == is_range(item)
  claim if succeeds {
    every core in 0..max_cores { result.has(core) == covers(item, core) }
  }

  (before, after) = item.cut('-')
  start = at + leading_spaces(before)
  first = parse_core(before, start)
  last = if after is some(field) {
    parse_core(field, at + before.size + 1 + leading_spaces(field))
  } else {
    first
  }

  if last < first { fail ParseError.backwards_range(start) }
  CoreSet.range(first, last)
}

fn leading_spaces(field: [u8]) -> Size { field.size - field.trim_start().size }

fn parse_core(field: [u8], at: Int) -> Core {
  claim succeeds == (0 <= number_in(field) < max_cores)
  claim if succeeds { result == number_in(field) }

  digits = field.trim()
  if digits.is_empty() or not digits.all(byte => byte.is_digit()) {
    fail ParseError.not_a_number(at)
  }

  core = digits.parse_digits_max(10, max_cores - 1) else fail ParseError.core_too_high(at)
  if digits.size > max_digits { fail ParseError.too_many_digits(at) }
  core
}

// What's printed for one core: its number if it starts or ends a run, and then a dash or a comma.
spec fn CoreSet.piece(self, core: Core) -> [u8] {
  if @ends_run(core) { return decimal(core) + [','] }
  if @starts_run(core) { decimal(core) + ['-'] } else { [] }
}

spec fn CoreSet.pieces_below(self, end: Int) -> [u8] {
  decreases end

  if 0 < end <= max_cores { @pieces_below(end - 1) + @piece(end - 1) } else { [] }
}

// A set's text, which is all of its pieces without the last comma.
pub spec fn CoreSet.listing(self) -> [u8] {
  opaque

  pieces = @pieces_below(max_cores)
  pieces[..max(pieces.size - 1, 0)]
}

// Each run of cores is one range, lowest first, and the empty set is an empty text.
pub CoreSet is Shown {
  fn text(self) -> Text {
    claim terminates
    claim never panics
    claim result == @listing()
    claim same as CoreSet.plain_text

    ends = @without(@shifted_down())
    printed = ends.union(@without(@shifted_up()))
    var list = List.filled(4 * printed.count(), u8(0)), size: Size = 0
    for index in 0..4 {
      invariant size + 4 * printed.count_from(index) <= list.size
      invariant list[..size] == @pieces_below(64 * index)

      @put_word(index, printed.word(index), ends.word(index), edit list, edit size)
    }

    list.truncate(max(size - 1, 0))
    proof listing_is_ascii(self)
    prove list == @listing()
    list.into_text() else panic("a range list is ASCII")
  }
}

// Adds the pieces for one word, given its cores that start or end a run, and those that end one.
inline fn CoreSet.put_word(
  self,
  index: WordIndex,
  printed: u64,
  ends: u64,
  edit list: [u8],
  edit size: Size,
) {
  proved require every bit in 0..64 {
    has_bit(ends, bit) == @ends_run(64 * index + bit)
      and has_bit(printed, bit) == (has_bit(ends, bit) or @starts_run(64 * index + bit))
  }

  proved require size + 4 * printed.count_ones() <= list.size
  proved require list[..size] == @pieces_below(64 * index)
  claim never panics
  claim size <= old size + 4 * printed.count_ones()
  claim list[..size] == @pieces_below(64 * index + 64)

  var left = printed
  spec var done = 0
  while left != 0 {
    decreases left
    invariant 0 <= done <= 64 and every bit in 0..64 {
      has_bit(left, bit) == (done <= bit and has_bit(printed, bit))
    }

    invariant size + 4 * left.count_ones() <= old size + 4 * printed.count_ones()
    invariant list[..size] == @pieces_below(64 * index + done)

    bit = left.trailing_zeros()
    proof lowest_bit_is_first(left)
    proof no_pieces_between(self, 64 * index + done, 64 * index + bit)
    separator = '-' - u8((ends >> bit) & 1)  // A comma is one below a dash.
    prove @piece(64 * index + bit) == decimal(64 * index + bit) + [separator]
    put_number(64 * index + bit, separator, edit list, edit size)
    proof lowest_bit_is_cleared(left)
    left &= left - 1
    spec done = bit + 1
  }

  proof no_pieces_between(self, 64 * index + done, 64 * index + 64)
}

inline fn put_number(core: Core, separator: u8, edit list: [u8], edit size: Size) {
  proved require size + 4 <= list.size
  claim never panics
  claim size <= old size + 4
  claim list[..size] == (old list)[..old size] + decimal(core) + [separator]

  if size > list.size - 4 { panic("there are four bytes for each number") }
  proof digits_are_right(core)
  list.store_le32(size, digits_of[core])
  size += 2 + Int(core > 9) + Int(core > 99)
  list[size - 1] = separator
}

// Each core's number as text, from the lowest byte up.
const digits_of: [u32; max_cores] = digits_of_each_core()

fn digits_of_each_core() -> [u32; max_cores] {
  var digits = [u32(0); max_cores]
  for core in 0..max_cores {
    digits[core] = "{core}".pad_end(4).bytes.le32(0) else panic("it's padded to four bytes")
  }

  digits
}

// The build checks the table, for the proof of text.
const is_digit_table_right: Bool = has_digits_of_each_core(digits_of)

fn has_digits_of_each_core(digits: [u32; max_cores]) -> Bool {
  claim if result {
    every core in 0..max_cores { decimal(core).is_prefix_of(digits[core].le_bytes()) }
  }

  for core in 0..max_cores {
    if not digits[core].le_bytes().starts_with("{core}") { return false }
  }

  true
}

fn CoreSet.plain_text(self) -> Text {
  claim terminates
  claim is_range_list(result)
  claim every core in 0..max_cores { names(result, core) == @has(core) }
  claim result == @listing()

  var list = "", left = self
  spec var done = 0
  while left.take_run() is some((first, last)) {
    decreases max_cores - (left.first() else max_cores)
    invariant every core in 0..max_cores {
      @has(core) == (left.has(core) or list.size > 0 and names(list, core))
    }

    invariant @is_rest(left, done) and @is_listed_below(list, done)

    spec before = list.bytes
    proof run_is_listed(self, before, done, first, last)
    spec done = last + 1
    if not list.is_empty() { list.push(',') }
    if first == last { list.add("{first}") } else { list.add("{first}-{last}") }
    proof run_is_added(before, first, last)
  }

  proof listing_is_complete(self, list, done)
  list
}

// Prints the same text a character at a time, for callers that have no heap.
pub fn CoreSet.write(self, push: fn(Ascii)) {
  claim terminates

  var left = self
  var sent: Sent = proof_only([])
  spec var done = 0
  proof if @is_empty() { listing_is_complete(self, sent, done) }
  while left.take_run() is some((first, last)) {
    decreases max_cores - (left.first() else max_cores)
    invariant @is_rest(left, done) and @is_written(left, done, sent)

    proof run_is_written(self, done, sent, first, last, left)
    send_number(first, push, edit sent)
    if last > first {
      send('-', push, edit sent)
      send_number(last, push, edit sent)
    }

    if not left.is_empty() { send(',', push, edit sent) }
    spec done = last + 1
  }

  prove sent == @listing()
}

// All that write has pushed so far. Only its proof keeps this.
type Sent = ProofOnly<List<u8>>

inline fn send(character: Ascii, push: fn(Ascii), edit sent: Sent) {
  push(character)
  sent = proof_only(sent + [character])
}

// It has no loop, so that a proof can follow what each digit does to the caller's buffer.
inline fn send_number(core: Core, push: fn(Ascii), edit sent: Sent) {
  claim sent == old sent + decimal(core)

  if core > 99 { send(Ascii('0' + core / 100), push, edit sent) }
  if core > 9 { send(Ascii('0' + core / 10 % 10), push, edit sent) }
  send(Ascii('0' + core % 10), push, edit sent)
}
