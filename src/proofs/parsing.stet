// Why one pass over a tidy list reads it as the format says.

part of core_set

spec fn spells(digits: [u8], number: Int) -> Bool {
  0 < digits.size <= max_digits
    and (every byte in digits { '0' <= byte <= '9' })
    and value_of_digits(digits, 10) == number
}

spec fn is_blank(bytes: [u8]) -> Bool {
  every byte in bytes { byte.is_space() }
}

// Whether a list that starts with a digit names just these cores.
spec fn is_list_of(list: [u8], set: CoreSet) -> Bool {
  opaque

  is_printed(list) and every core in 0..max_cores { set.has(core) == names(list, core) }
}

// Whether an item starts here, and the ones before it name just these cores.
spec fn is_read_before(list: [u8], at: Int, set: CoreSet) -> Bool {
  if at == 0 { return set.is_empty() }
  0 < at <= list.size and list[at - 1] == ',' and is_list_of(list[..at - 1], set)
}

proof fn number_is_read(digits: [u8], blank: [u8], core: Core) {
  require spells(digits, core), is_blank(blank)
  claim number_in(digits + blank) == core
  claim not (digits + blank).has(',') and not (digits + blank).has('-')
}

proof fn item_is_added(list: [u8], start: Int, set: CoreSet, first: Core, last: Core) {
  require 0 <= start < list.size, is_read_before(list, start, set), first <= last
  require '0' <= list[start] <= '9', not list[start..].has(',')
  require low_end(list[start..]) == first, high_end(list[start..]) == last
  claim is_list_of(list, set.union(CoreSet.range(first, last)))

  if start == 0 {
    // The range is the list's only item.
    parts_one(list, ',')
  } else {
    unfold is_list_of(list[..start - 1], set)

    // The range is one more item of the list.
    parts_join(list[..start - 1], ',', list[start..])
  }
}

// The first number ends at dash, and there's a second one unless the range ends there too.
spec fn is_range_at(list: [u8], start: Int, dash: Int, end: Int, first: Int, last: Int) -> Bool {
  0 <= start < dash <= end <= list.size
    and spells(list[start..dash], first)
    and if dash == end {
      last == first
    } else {
      list[dash] == '-' and spells(list[dash + 1..end], last) and first <= last
    }
}

proof fn last_range_is_read(
  list: [u8],
  start: Int,
  dash: Int,
  end: Int,
  set: CoreSet,
  first: Core,
  last: Core,
) {
  require is_range_at(list, start, dash, end, first, last), is_blank(list[end..])
  require is_read_before(list, start, set)
  claim is_list_of(list, set.union(CoreSet.range(first, last)))

  // Whitespace at the end doesn't change the last number.
  if dash == end { number_is_read(list[start..end], list[end..], first) }

  item_is_added(list, start, set, first, last)
}

proof fn range_is_read(
  list: [u8],
  start: Int,
  dash: Int,
  end: Int,
  set: CoreSet,
  first: Core,
  last: Core,
) {
  spec larger = set.union(CoreSet.range(first, last))

  require is_range_at(list, start, dash, end, first, last), is_read_before(list, start, set)

  claim is_list_of(list[..end], larger)
  claim if end == list.size or list[end..].trim().size == 0 { is_list_of(list, larger) }

  last_range_is_read(list[..end], start, dash, end, set, first, last)
  if list[end..].trim().size == 0 { last_range_is_read(list, start, dash, end, set, first, last) }
}

proof fn plain_parse_agrees(list: [u8], set: CoreSet) {
  require is_list_of(list, set)
  claim plain_parse(list) == set

  same_cores_are_equal(plain_parse(list), set)
}
