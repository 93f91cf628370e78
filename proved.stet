// Rules about more than one call. This file is only here for its proofs, and users can't import it.

import ./src/core_set { CoreSet }

// Printing any set and parsing it back gives the same bits.
pub fn reads_back(set: CoreSet) -> Bool {
  claim succeeds and result

  text = "{set}"
  proof core_set.listing_reads_back(set, text)
  CoreSet.parse(text) == set
}

// The characters that write pushes are the same text, and parse back too.
pub fn written_reads_back(set: CoreSet) -> Bool {
  claim succeeds and result

  list = written(set)
  proof core_set.listing_reads_back(set, list)
  list == "{set}".bytes and CoreSet.parse(list) == set
}

fn written(set: CoreSet) -> List<u8> {
  claim never panics
  claim result == set.listing()

  var list = List<u8>()
  set.write(character => list.push(character))
  list
}

// Printing allocates nothing, as long as the caller's closure doesn't.
pub fn print_to_stack(set: CoreSet) -> [u8; 1024] {
  claim never allocates

  var buffer = [u8(0); 1024], size = 0
  set.write(character => {
    buffer[size] = character
    size += 1
  })

  buffer
}
