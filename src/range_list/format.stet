// The text form of a set, such as "0-3,8,10-11": which lists there are, what they name, and which
// one a set prints as. None of this runs. The parsers and printers are proved against it.

part of core_set

// A field that isn't a number of one to three digits counts as -1. The 3 is deliberately not the
// parsers' max_digits, so that a wrong value there breaks their proofs and can't change the format.
spec fn number_in(field: [u8]) -> Int {
  if field.trim().size > 3 { -1 } else { field.trim().parse_digits(10) else -1 }
}

spec fn low_end(item: [u8]) -> Int { number_in(item.cut('-').0) }

spec fn high_end(item: [u8]) -> Int { number_in(item.cut('-').1 else item) }

spec fn is_range(item: [u8]) -> Bool { 0 <= low_end(item) <= high_end(item) < max_cores }

spec fn covers(item: [u8], core: Int) -> Bool { low_end(item) <= core <= high_end(item) }

pub spec fn is_range_list(list: [u8]) -> Bool {
  list.trim().size == 0 or every item in list.parts(',') { is_range(item) }
}

pub spec fn names(list: [u8], core: Int) -> Bool {
  list.trim().size > 0 and any item in list.parts(',') { covers(item, core) }
}

// What's printed for one core: its number if it starts or ends a run, and then a dash or a comma.
spec fn CoreSet.piece(self, core: Core) -> [u8] {
  if @ends_run(core) { return decimal(core) + [','] }
  if @starts_run(core) { decimal(core) + ['-'] } else { [] }
}

spec fn CoreSet.pieces_below(self, end: Int) -> [u8] {
  decreases end

  if 0 < end <= max_cores { @pieces_below(end - 1) + @piece(end - 1) } else { [] }
}

// A set's text, which is all of its pieces without the last comma.
pub spec fn CoreSet.listing(self) -> [u8] {
  opaque

  pieces = @pieces_below(max_cores)
  pieces[..max(pieces.size - 1, 0)]
}
