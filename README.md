# coresets
Sets of processor cores for a kernel, and quick ways to choose among them. A set is four words, for
cores 0 to 255. Tell the package which cores are siblings, share a cache or share a memory group,
and it finds the nearest idle core, spreads interrupts, and mends sets when cores go offline.

Add it to your program with `stet add PATH/TO/coresets kernel/coresets`.

```stet
import kernel/coresets { CoreSet, Layout, Machine }

fn main() {
  // Two memory groups, each with two caches, each with two pairs of siblings.
  var machine = Machine.new(Layout.regular(2, 2, 2, 2))
  allowed = CoreSet.parse("0-11")
  idle = CoreSet.parse("1,7,12-15")

  // This task last ran on core 5, which shares a cache with 7.
  match machine.nearest_idle(5, allowed, idle) {
    some(core) => Console.print("run on {core}")  // run on 7
    none => Console.print("no allowed core is idle")
  }

  for device in ["disk", "network"] {
    if machine.assign_interrupt(allowed) is some(core) {
      Console.print("{device} on {core}")  // disk on 0, and then network on 8
    }
  }

  machine.take_offline(CoreSet.parse("4-5"))
  if machine.remap(CoreSet.parse("0,4-5")) is some(set) { Console.print("{set}") }  // 0,6-7
}
```

demo/main.stet goes further, with a layout that's written out by hand.

## Calls
| On a Machine | What it does |
|-|-|
| `nearest_idle(from, allowed, idle)` | Tries `from`, its siblings, its cache, its memory group and then the rest, among the cores that are allowed, online and idle. |
| `nearest(from, allowed)` | The same, idle or not, for when every core is busy. |
| `assign_interrupt(allowed)` | Chooses the allowed, online core with the fewest interrupts, and counts one more there. |
| `release_interrupt(core)`, `interrupts_on(core)` | Takes one off a core, and reads its count. |
| `take_offline(cores)`, `bring_online(cores)` | Changes `online`. Move an offline core's interrupts yourself, by releasing each one and assigning it again. |
| `remap(set, allowed)` | Keeps the set's allowed, online cores, and replaces each other one with the nearest spare core. |

A choice returns none if there's no core to choose. `assign_interrupt` and `remap` allow every core
unless you say otherwise.

- **Layout:** `Layout.new(siblings, caches, memory_groups)` takes three lists of sets, and
  `Layout.regular` takes four counts. It has `cores`, `siblings_of`, `cache_of`, `memory_group_of`
  and `distance`.
- **CoreSet:** make one with `empty`, `all`, `only`, `of`, `range` or `parse`. It has `has`,
  `has_all`, `is_empty`, `count`, `add`, `remove`, `union`, `intersection`, `without`, `toggled`,
  `complement`, `prefer`, `first`, `first_around`, and `cores` for a loop. Print it with `"{set}"`,
  or with `write`, which needs no heap.

Building a Layout and a Machine allocates about 32 KB, which they keep. After that only `"{set}"`
and error messages use the heap. A Machine has no lock of its own, so guard it as you would your run
queues. Check a core's number from outside with `Core.of(n)`, since one above 255 panics.

## Speed
`nearest` and `nearest_idle` have no loop. Interrupt counts are stored a bit at a time across all
the cores, so a choice takes one step for each bit of the counts. `remap` makes one choice for each
core that was lost. These times are for 256 cores on a 2.7 GHz Xeon, from
`stet build bench/main.stet -o tmp/bench && tmp/bench`.

| Call | Time |
|-|-|
| `nearest_idle` | 11 to 15 ns, against 250 to 1,400 ns for a loop over the cores |
| Assigning and releasing an interrupt, with 1,000 in place | 86 ns |
| `remap` | 82 ns with 3 cores lost, and 2.3 µs with 120 |
| Parsing or printing a list of 64 ranges | 1.6 µs |

## What's proved
- A core that's chosen for a task or an interrupt is allowed and online, and `nearest_idle`'s is
  idle too. The answer is none exactly when there's no such core.
- No other such core is nearer to the task than the one chosen. If one shares the task's cache, so
  does the chosen one. Neither of the two calls can panic.
- An interrupt goes to a core that has the fewest among those that could take it. Assigning or
  releasing one changes that core's count by one, and no other core's.
- A remapped set has only allowed, online cores, and keeps all of those that it had. It has as many
  cores as it had on this machine, or else every allowed, online core.
- `"{set}"` parses back to the same bits, for every set. `parse` accepts exactly the well-formed
  lists, and returns the cores that they name.
- If `Layout.new` accepts your lists, each core has the siblings, cache and memory group that you
  listed for it.

The compiler also checks that choosing, remapping, parsing and `write` never allocate.

These are only tested, mostly against a plain model on generated, irregular machines: how ties are
broken, which includes spreading interrupts over caches and memory groups; that `remap` takes the
nearest replacements; which layouts are accepted, and the one that `Layout.regular` builds; the
positions in parse errors; and that `write` prints the same text as `"{set}"`. That choosing doesn't
loop over cores is neither proved nor tested, but the benchmark would show it. Two things are
checked as the code runs: that an interrupt count fits in an Int, and that none goes below 0.
