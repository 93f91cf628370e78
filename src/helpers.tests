// Helpers that several files of tests share.

import random
import ./core_set { CoreSet }
import ./layout { Layout }
import ./machine { Machine }
import ./plain { Plain, some_cores }

pub fn set(list: Str) -> CoreSet { CoreSet.parse(list) }

// Siblings are pairs. The caches are 0-3, 4-7, 8-11 and 12-15, and the memory groups 0-7 and 8-15.
pub fn small_machine() -> Machine { Machine.new(Layout.regular(2, 2, 2, 2)) }

// Cores 0 to 3 share a cache and a memory group, and have no siblings.
pub fn four_cores(room: Size = 16) -> Machine { Machine.new(Layout.regular(1, 1, 4, 1), room) }

// A generated machine with some cores offline, and its plain twin.
pub fn any_machine(edit rng: random.Rng) -> (Machine, Plain) {
  var model = Plain.generate(edit rng)
  var machine = Machine.new(model.layout())
  offline = some_cores(edit rng).filter(core => core % 4 != 0)
  machine.take_offline(CoreSet.of(offline))
  model.online.retain(core => not offline.has(core))
  (machine, model)
}

// The words that a call is refused with, or none if it succeeds.
pub fn refusal<T, E: Shown>(call: fn() -> T fails E) -> Text? {
  _ = call() catch error { return "{error}" }
  none
}
