// Rules about more than one call. This file is only here for its proofs, and users can't import it.

import ./src/core_set { CoreSet }

// Printing any set and parsing it back gives the same bits.
pub fn reads_back(set: CoreSet) -> Bool {
  claim succeeds and result

  parsed = CoreSet.parse(set.text())
  proof core_set.same_cores_are_equal(parsed, set)
  parsed == set
}
