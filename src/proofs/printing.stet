// Why a printed set parses back to the same bits.

part of core_set

spec fn is_printed(list: [u8]) -> Bool {
  list.size > 0 and '0' <= list[0] <= '9' and every item in list.parts(',') { is_range(item) }
}

spec fn run_text(first: Core, last: Core) -> [u8] {
  if first == last { decimal(first) } else { decimal(first) + ['-'] + decimal(last) }
}

spec fn with_run(list: [u8], first: Core, last: Core) -> [u8] {
  if list.size == 0 { run_text(first, last) } else { list + [','] + run_text(first, last) }
}

proof fn core_reads_back(core: Core) {
  claim number_in(decimal(core)) == core
  claim decimal(core).size > 0 and every byte in decimal(core) { '0' <= byte <= '9' }
}

proof fn run_reads_back(first: Core, last: Core) {
  spec item = run_text(first, last)
  claim low_end(item) == first and high_end(item) == last
  claim item.size > 0 and '0' <= item[0] <= '9' and not item.has(',')

  core_reads_back(first)
  core_reads_back(last)
}

proof fn run_is_added(list: [u8], first: Core, last: Core) {
  require list.size == 0 or is_printed(list), first <= last
  claim is_printed(with_run(list, first, last))
  claim every core in 0..max_cores {
    names(with_run(list, first, last), core)
      == (first <= core <= last or list.size > 0 and names(list, core))
  }

  run_reads_back(first, last)
  parts_join(list, ',', run_text(first, last))  // The new range is one more item of the list.
}

// The round trip, for the plain printer and parser that the quick ones are tested against.
pub fn plainly_reads_back(set: CoreSet) -> Bool {
  claim succeeds and result

  parsed = plain_parse(set.plain_text())
  proof same_cores_are_equal(parsed, set)
  parsed == set
}
