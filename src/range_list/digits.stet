// Puts a core's number in a buffer with one store, from a table of digits.

part of core_set

inline fn put_number(core: Core, separator: u8, edit list: [u8], edit size: Size) {
  proved require size + 4 <= list.size
  claim never panics
  claim size <= old size + 4
  claim list[..size] == (old list)[..old size] + decimal(core) + [separator]

  if size > list.size - 4 { panic("there are four bytes for each number") }
  proof digits_are_right(core)
  list.store_le32(size, digits_of[core])
  size += 2 + Int(core > 9) + Int(core > 99)
  list[size - 1] = separator
}

// Each core's number as text, from the lowest byte up.
const digits_of: [u32; max_cores] = digits_of_each_core()

fn digits_of_each_core() -> [u32; max_cores] {
  var digits = [u32(0); max_cores]
  for core in 0..max_cores {
    digits[core] = "{core}".pad_end(4).bytes.le32(0) else panic("it's padded to four bytes")
  }

  digits
}

// The build checks the table, for the proof of text.
const is_digit_table_right: Bool = has_digits_of_each_core(digits_of)

fn has_digits_of_each_core(digits: [u32; max_cores]) -> Bool {
  claim if result {
    every core in 0..max_cores { decimal(core).is_prefix_of(digits[core].le_bytes()) }
  }

  for core in 0..max_cores {
    if not digits[core].le_bytes().starts_with("{core}") { return false }
  }

  true
}
