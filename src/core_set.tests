import ./helpers { refusal }

fn listed(set: CoreSet) -> List<Core> { set.cores().list() }

fn plain_list(is_in: fn(Core) -> Bool) -> List<Core> {
  var cores = List<Core>()
  for core in 0..max_cores {
    if is_in(core) { cores.push(core) }
  }

  cores
}

test "each core has its own bit" {
  expect CoreSet.of([0, 63, 64, 130, 255])
    == CoreSet { word0: (1 << 63) + 1, word1: 1, word2: 4, word3: 1 << 63 }
  expect CoreSet.all().count() == 256 and CoreSet.empty().count() == 0
}

test "an empty set has no first core" {
  expect CoreSet.empty().first() is none
  expect CoreSet.empty().first_around(each(0, 100, 255)) is none
}

test "a range has both of its ends, wherever the words divide it" {
  first = each(0, 1, 63, 64, 127, 128, 191, 192, 255)
  last = each(0, 62, 63, 64, 127, 128, 191, 192, 254, 255)
  expect listed(CoreSet.range(first, last)) == plain_list(core => first <= core <= last)
}

test "sets combine as lists do" (a: List<Core>, b: List<Core>) {
  (left, right) = (CoreSet.of(a), CoreSet.of(b))
  expect listed(left.union(right)) == plain_list(core => a.has(core) or b.has(core))
  expect listed(left.intersection(right)) == plain_list(core => a.has(core) and b.has(core))
  expect listed(left.without(right)) == plain_list(core => a.has(core) and not b.has(core))
  expect listed(left.toggled(right)) == plain_list(core => a.has(core) != b.has(core))
  expect listed(left.complement()) == plain_list(core => not a.has(core))
  expect left.has_all(right) == b.all(core => a.has(core))
  expect left.is_empty() == a.is_empty()
}

test "preferring keeps the preferred cores, or the whole set if it has none of them" {
  set = CoreSet.parse("1-3,70")
  expect set.prefer(CoreSet.parse("3,70,200")) == CoreSet.parse("3,70")
  expect set.prefer(CoreSet.only(200)) == set
  expect CoreSet.empty().prefer(CoreSet.only(200)).is_empty()
}

test "a set counts and lists the cores that it has" (set: CoreSet) {
  cores = plain_list(core => set.has(core))
  expect listed(set) == cores and set.count() == cores.size
}

test "a scan goes up from its start, and then wraps round" (cores: List<Core>, start: Core) {
  expected = cores.filter(core => core >= start).min() else cores.min()
  expect CoreSet.of(cores).first_around(start) == expected
}

test "every core is found alone, from every start" {
  for core in 0..max_cores {
    expect listed(CoreSet.only(core)) == [core]
    for start in 0..max_cores { expect CoreSet.only(core).first_around(start) == core }
  }
}

expect CoreSet.parse("0-3,8,10-11") == CoreSet.of([0, 1, 2, 3, 8, 10, 11])
expect CoreSet.parse("9, 2 - 4 ,3-3,007\n") == CoreSet.of([2, 3, 4, 7, 9])
expect CoreSet.parse("009, 064-065") == CoreSet.of([9, 64, 65])
expect CoreSet.parse("007,010-012") == CoreSet.of([7, 10, 11, 12])
expect CoreSet.parse("30") == CoreSet.only(30)
expect CoreSet.parse("1,3-4\n") == CoreSet.of([1, 3, 4])
expect CoreSet.parse("0-255") == CoreSet.all()
expect CoreSet.parse("").is_empty() and CoreSet.parse(" \n").is_empty()

test "a bad list is refused, with the place of its fault" {
  expect CoreSet.parse(each(",", "-1", "+1", "x", "1 2", "0x1", "1.0")) fails :not_a_number(0)
  expect CoreSet.parse(each("1,", "1,,2", "1-", "1--2", "1-2-3")) fails :not_a_number(2)
  expect CoreSet.parse(each("0,256", "0-256", "0,99999999999999999999")) fails :core_too_high(2)
  expect CoreSet.parse("0-3,9-8") fails :backwards_range(4)
}

test "a refused list says why" {
  expect refusal(() => CoreSet.parse("1,x")) == "expected a core's number at byte 2"
  expect refusal(() => CoreSet.parse("0,256")) == "the core at byte 2 is above 255"
  expect refusal(() => CoreSet.parse("0-3,9-8")) == "the range at byte 4 ends before it starts"
}

test "a hex mask isn't read as a list" {
  expect CoreSet.parse("00000000,00000030") fails :too_many_digits(0)
  expect CoreSet.parse("00000000,00000300") fails :too_many_digits(0)
  expect CoreSet.parse("00000300") fails :core_too_high(0)
  expect CoreSet.parse("0000000f") fails :not_a_number(0)
}

test "a number has at most three digits, counting leading zeros" {
  expect CoreSet.parse(each("0007", "0000", "0255", "0009,064-0065")) fails :too_many_digits(0)
  expect CoreSet.parse("1, 2-0003") fails :too_many_digits(5)
  expect CoreSet.parse(each("1000", "0256")) fails :core_too_high(0)
  expect "{ParseError.too_many_digits(5)}" == "the number at byte 5 has too many digits"
}

test "a long number is only reported if nothing before it is wrong" {
  expect CoreSet.parse("300-0007") fails :core_too_high(0)
  expect CoreSet.parse("9-8,0007") fails :backwards_range(0)
  expect CoreSet.parse("0007-300,x") fails :too_many_digits(0)
  expect CoreSet.parse("9-0003") fails :too_many_digits(2)
}

test "no mask of a single core is read as a list" {
  core = each(0..max_cores)
  groups = List.filled_by(8, group => if core / 32 == 7 - group { 1 << (core % 32) } else { 0 })
  expect CoreSet.parse(groups.map(bits => bits.hex(8)).join(",")) fails _
}

test "a fault's place is its number, and not the whitespace before it" {
  expect CoreSet.parse("0, 256") fails :core_too_high(3)
  expect CoreSet.parse("1 -   300") fails :core_too_high(6)
  expect CoreSet.parse("0-3,\n  9-8") fails :backwards_range(7)
  expect CoreSet.parse("  x") fails :not_a_number(2)
}

fn error_in(list: Str) -> ParseError? {
  _ = CoreSet.parse(list) catch error { return error }
  none
}

fn whitespace(pick: u8) -> Str { ["", " ", "\t", "\r\n", "\n   "][pick % 5] }

test "an error points at the fault that was planted" (items: List<(u8, Core)>, gaps: [u8; 3]) {
  good = items.map(((gap, core)) => "{whitespace(gap)}{core}{whitespace(gap / 5)},").join("")
  before_item = "{good}{whitespace(gaps[0])}"
  dash = "{whitespace(gaps[1])}-{whitespace(gaps[2])}"
  expect error_in("{before_item}90{dash}8") == :backwards_range(before_item.size)

  for before in [before_item, "{before_item}17{dash}"] {
    expect error_in("{before}256 ,1") == :core_too_high(before.size)
    expect error_in("{before}0099 ,1") == :too_many_digits(before.size)
    for field in ["x", "2x ", "2 3", ""] {
      expect error_in("{before}{field},1") == :not_a_number(before.size)
    }
  }
}

expect "{CoreSet.of([0, 1, 2, 3, 8, 10, 11])}" == "0-3,8,10-11"
expect "{CoreSet.of([63, 64, 127, 129, 255])}" == "63-64,127,129,255"
expect "{CoreSet.all()}" == "0-255" and "{CoreSet.empty()}" == ""

test "a printed set parses back to the same bits" (set: CoreSet) {
  expect CoreSet.parse("{set}") == set
}

test "every range, and everything outside it, prints and parses back" {
  first = each(0..max_cores)
  for last in first..max_cores {
    range = CoreSet.range(first, last)
    expect "{range}" == if first == last { "{first}" } else { "{first}-{last}" }
    for set in [range, CoreSet.all().without(range)] { expect CoreSet.parse("{set}") == set }
  }
}

test "any bytes are refused, or else give a set that prints and parses back" (bytes: List<u8>) {
  set = CoreSet.parse(bytes) catch _ { return }
  expect CoreSet.parse("{set}") == set
}

// Each call is compared with the plain parser, down to the position of an error.
test "a nearly tidy list is read as the plain parser reads it" (picks: List<u8>) {
  pieces = ["0", "7", "25", "63", "064", "255", "256", "0009", "-", "-", ",", ",", ",", " ", "x"]
  list = picks.first_items(7).map(pick => pieces[pick % pieces.size]).join("")
  set = CoreSet.parse(list) catch error {
    expect plain_parse(list) fails _
    _ = plain_parse(list) catch plain_error { expect error == plain_error }
    return
  }

  expect set == plain_parse(list)
}

test "writing a character at a time gives the same text" (set: CoreSet) {
  var written = ""
  set.write(character => written.push(character))
  expect written == "{set}"
}
