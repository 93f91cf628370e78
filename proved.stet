// Rules about more than one call. This file is only here for its proofs, and users can't import it.

import ./src/core_set { CoreSet }

// Printing any set and parsing it back gives the same bits.
pub fn reads_back(set: CoreSet) -> Bool {
  claim succeeds and result

  text = "{set}"
  proof core_set.listing_reads_back(set, text)
  CoreSet.parse(text) == set
}

// Printing allocates nothing, as long as the caller's closure doesn't.
pub fn print_to_stack(set: CoreSet) -> [u8; 1024] {
  claim never allocates

  var buffer = [u8(0); 1024], size = 0
  set.write(character => {
    buffer[size] = character
    size += 1
  })

  buffer
}
