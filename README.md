# coresets
Sets of processor cores for a kernel, and quick ways to choose among them. A set is four words, for
cores 0 to 255. Tell the package which cores are siblings, share a cache or share a memory group,
and it finds the nearest idle core, spreads interrupts, and mends sets when cores go offline.

Add it to your program with `stet add PATH/TO/coresets kernel/coresets`.

```stet
import kernel/coresets { CoreSet, Layout, Machine }

fn main() {
  // Two memory groups, each with two caches, each with two pairs of siblings.
  var machine = Machine.new(Layout.regular(2, 2, 2, 2))
  allowed = CoreSet.parse("0-11")
  idle = CoreSet.parse("1,7,12-15")

  // This task last ran on core 5, which shares a cache with 7.
  match machine.nearest_idle(5, allowed, idle) {
    some(core) => Console.print("run on {core}")  // run on 7
    none => Console.print("no allowed core is idle")
  }

  for device in ["disk", "network"] {
    if machine.assign_interrupt(allowed) is some(core) {
      Console.print("{device} on {core}")  // disk on 0, and then network on 8
    }
  }

  machine.take_offline(CoreSet.parse("4-5"))
  if machine.remap(CoreSet.parse("0,4-5")) is some(set) { Console.print("{set}") }  // 0,6-7
}
```

demo/main.stet goes further, with a layout that's written out by hand.

## Calls
| On a Machine | What it does |
|-|-|
| `nearest_idle(from, allowed, idle)` | Tries `from`, its siblings, its cache, its memory group and then the rest, among the cores that are allowed, online and idle. |
| `nearest(from, allowed)` | The same, idle or not, for when every core is busy. |
| `assign_interrupt(allowed)` | Chooses the allowed, online core with the fewest interrupts, and counts one more there. |
| `release_interrupt(core)`, `interrupts_on(core)` | Takes one off a core, and reads its count. |
| `take_offline(cores)`, `bring_online(cores)` | Changes `online`. Move an offline core's interrupts yourself, by releasing each one and assigning it again. |
| `remap(set, allowed)` | Keeps the set's allowed, online cores, and replaces each other one with the nearest spare core. |

A choice returns none if there's no core to choose. `assign_interrupt` and `remap` allow every core
unless you say otherwise.

- **Layout:** `Layout.new(siblings, caches, memory_groups)` takes three lists of sets, and
  `Layout.regular` takes four counts. It has `cores`, `siblings_of`, `cache_of`, `memory_group_of`
  and `distance`.
- **CoreSet:** make one with `empty`, `all`, `only`, `of`, `range` or `parse`. It has `has`,
  `has_all`, `is_empty`, `count`, `add`, `remove`, `union`, `intersection`, `without`, `toggled`,
  `complement`, `prefer`, `first`, `first_around`, and `cores` for a loop. Print it with `"{set}"`,
  or with `write`, which needs no heap.

A Layout and a Machine keep about 30 KB between them for 256 cores, and 4 KB for 16. Up to 2 KB of
that is in the value itself, and the rest is allocated as they're built. After that only `"{set}"`
and error messages use the heap. The package also has 9 KB of constant tables. A Machine has no lock
of its own, so guard it as you would your run queues. Assigning and releasing interrupts use vector
registers, as parsing may. Check a core's number from outside with `Core.of(n)`, since one above 255
panics.

## Speed
`nearest` and `nearest_idle` have no loop, and are compiled into their callers.
- On a machine of up to 16 cores, one multiplication and one bit scan make the choice.
- On a larger one, the task's memory group is folded into one word, and the other words are only
  scanned if it has no core to offer. That takes a group that lies in one or two aligned blocks of
  32 cores, as it does if siblings are adjacent, or 32, 64 or 128 apart. Otherwise just the cache or
  the siblings are folded, and a choice beyond them takes up to about twice as long.

Interrupt counts are stored a bit at a time across all the cores, so a choice takes one step for
each bit of the counts. `remap` makes at most one choice for each core that was lost, and replaces
cores in a row together once their cache has none to spare.

These times are for 256 cores on a shared 2.1 GHz Xeon, and are the best from
`stet build bench/main.stet -o tmp/bench && tmp/bench`.

| Call | Time |
|-|-|
| `nearest_idle` | 7 to 13 ns, against 330 to 2,300 ns for a loop over the cores |
| Assigning an interrupt and releasing it straight away, with 1,000 in place | 110 ns |
| `remap` | 67 ns with 3 scattered cores lost, and 1.2 µs with 77 |
| Printing a list of 64 ranges | 250 ns |
| Parsing one | 840 ns |

bench/load.stet plays a busy kernel: a million wake-ups, among which interrupts move, cores go
offline and sets are remapped and printed. That takes about 17 ms on 256 cores, and 8 ms on 16.

## What's proved
- `nearest` and `nearest_idle` can't panic, and `remap` always ends.
- Assigning or releasing an interrupt changes that core's count by one, and no other core's.
  Releasing fails exactly when the core has none.
- If `Layout.new` accepts your lists, each core has the siblings, cache and memory group that you
  listed for it.
- Sets that you make with `only`, `of` or `range`, add to, remove from or combine have the cores
  that they should, and `first` finds the lowest.

The compiler also checks that choosing, remapping, parsing and `write` never allocate.

Three jobs have a plain version that's proved, and a quick one that callers get. That the two agree
is **only tested**, so these rules aren't yet proved of the calls that you make:
- A task's core is allowed and online, and no other such core is nearer. The answer is none exactly
  when there's no such core.
- `parse` accepts exactly the well-formed lists, and returns the cores that they name.
- `"{set}"` parses back to the same bits, for every set.

These rules are stated as claims, which the tests check on their calls:
- `nearest_idle`'s core is idle too, and shares the task's cache if any core that could run it does.
- An interrupt goes to an allowed, online core that has the fewest, or to none if there's no such
  core.
- A remapped set has only allowed, online cores, and keeps all of those that it had. It has as many
  cores as it had on this machine, or else every allowed, online core.

These are only tested too, mostly against a plain model on generated machines: how ties are broken,
which includes spreading interrupts over caches and memory groups; that `remap` takes the nearest
replacements; which layouts are accepted, and the one that `Layout.regular` builds; the positions in
parse errors; and that `write` prints the same text as `"{set}"`. test/load.sh checks that an
optimized build gives the same answers on the busy kernel's load as it did before it was tuned. That
choosing doesn't loop over cores is neither proved nor tested, but the benchmark would show it.

Some things are checked as the code runs: that an interrupt count fits in an Int and doesn't go
below 0, and that a printed set fits its buffer and is valid text.
