# coresets
Sets of processor cores for a kernel, and quick ways to choose among them. A set is four words, for
cores 0 to 255. Tell the package which cores are siblings, share a cache or share a memory group,
and it finds the nearest idle core, spreads interrupts, and moves them and mends sets when cores go
offline.

Add it to your program with `stet add PATH/TO/coresets kernel/coresets`.

```stet
import kernel/coresets { CoreSet, Layout, Machine }

fn main() {
  // Two memory groups, each with two caches, each with two pairs of siblings.
  var machine = Machine.new(Layout.regular(2, 2, 2, 2))
  allowed = CoreSet.parse("0-11")
  idle = CoreSet.parse("1,7,12-15")

  // This task last ran on core 5, which shares a cache with 7.
  match machine.nearest_idle(5, allowed, idle) {
    some(core) => Console.print("run on {core}")  // run on 7
    none => Console.print("no allowed core is idle")
  }

  for device in ["disk", "network"] {
    if machine.assign_interrupt(allowed) is some(core) {
      Console.print("{device} on {core}")  // disk on 0, and then network on 8
    }
  }

  machine.take_offline(CoreSet.parse("4-5"))
  if machine.remap(CoreSet.parse("0,4-5")) is some(set) { Console.print("{set}") }  // 0,6-7
}
```

demo/main.stet goes further, with a layout that's written out by hand.

## Calls
| On a Machine | What it does |
|-|-|
| `nearest_idle(from, allowed, idle)` | Tries `from`, its siblings, its cache, its memory group and then the rest, among the cores that are allowed, online and idle. |
| `nearest_idle(from, allowed, idle, favored)` | The same, but a task that has to move prefers a [favored core](#favored-cores). |
| `nearest(from, allowed)` | The nearest allowed, online core, idle or not, for when every core is busy. |
| `assign_interrupt(allowed)` | Chooses the allowed, online core with the fewest interrupts, and counts one more there. This interrupt is unnamed, and never moves. |
| `release_interrupt(core)`, `interrupts_on(core)` | Takes an unnamed one off a core, and reads its count, which includes its routes. |
| `take_offline(cores)`, `bring_online(cores)` | Changes `online`, and places the routes that lose their core or were waiting for one. |
| `remap(set, allowed)` | Keeps the set's allowed, online cores, and replaces each other one with the nearest spare core. |

A choice returns none if there's no core to choose. `assign_interrupt` and `remap` allow every core
unless you say otherwise.

- **Layout:** `Layout.new(siblings, caches, memory_groups)` takes three lists of sets, and
  `Layout.regular` takes four counts. It has `cores`, `siblings_of`, `cache_of`, `memory_group_of`
  and `distance`.
- **CoreSet:** make one with `empty`, `all`, `only`, `of`, `range` or `parse`. It has `has`,
  `has_all`, `is_empty`, `count`, `add`, `remove`, `union`, `intersection`, `without`, `toggled`,
  `complement`, `prefer`, `first`, `first_around`, and `cores` for a loop. Print it with `"{set}"`,
  or with `write`, which needs no heap.

**`parse` reads range lists such as `0-3,8`, and doesn't read hex masks.** A number has at most
three digits, counting leading zeros, so a mask such as `00000000,00000030` is refused. But a short
one such as `30` can't be told from a list, and gives core 30.

A Machine has no lock of its own, so guard it as you would your run queues. Check a core's number
from outside with `Core.of(n)`, since one that isn't from 0 to 255 panics.

**Any call may use vector registers,** so save a task's before you make one. Assigning and releasing
interrupts ask for them, and the compiler also uses them unasked, as in `bring_online` and `write`.

## Favored cores
Give `nearest_idle` a set of cores to favor, such as your fast ones, or those whose siblings are all
idle. Among the cores that are allowed, online and idle, the task goes to the first of these that
there is:
1. Its own core, favored or not.
2. The nearest favored core in its cache.
3. The nearest other core in its cache.
4. The nearest favored core anywhere, even in another memory group.
5. The nearest other core.

So **favoring never takes a task out of its cache while a core there could run it.** Ties go as they
do without it. Favoring a core that's busy, offline, not allowed or not on the machine does nothing.

This keeps the set of wholly idle physical cores as cores go idle and busy, with no loop.

```stet
import kernel/coresets { Core, CoreSet, Layout, Machine }

// The idle cores, and those of them whose siblings are all idle too.
type IdleCores { all: CoreSet = CoreSet.empty(), whole: CoreSet = CoreSet.empty() }

fn IdleCores.mark_idle(edit self, layout: Layout, core: Core) {
  @all.add(core)
  physical_core = layout.siblings_of(core)  // This includes the core itself.
  if @all.has_all(physical_core) { @whole = @whole.union(physical_core) }
}

fn IdleCores.mark_busy(edit self, layout: Layout, core: Core) {
  @all.remove(core)
  @whole = @whole.without(layout.siblings_of(core))
}

fn main() {
  machine = Machine.new(Layout.regular(2, 2, 2, 2))
  var idle = IdleCores {}
  for core in 1..=3 { idle.mark_idle(machine.layout, core) }

  // Core 1 is nearer, but its sibling is busy.
  if machine.nearest_idle(0, CoreSet.all(), idle.all, favored: idle.whole) is some(core) {
    Console.print("run on {core}")  // run on 2
    idle.mark_busy(machine.layout, core)
  }
}
```

Mark a core idle when it goes offline, so that its siblings can still count as wholly idle. It won't
be chosen until it's back online.

## Routes
A route is a numbered interrupt that the machine keeps placed for you. Its place is a core, or none
while it waits for an allowed core to come online.

```stet
import kernel/coresets { CoreSet, Layout, Machine }

fn main() {
  // Four cores, with room for routes 0 to 15.
  var machine = Machine.new(Layout.regular(1, 1, 4, 1), route_room: 16)
  for number in 0..8 {
    if machine.add_route(number) is some(core) { Console.print("send {number} to {core}") }
  }

  machine.take_offline(CoreSet.parse("2-3"))  // The counts are now 4, 4, 0, 0.
  reprogram(edit machine)

  machine.bring_online(CoreSet.parse("2-3"))
  _ = machine.balance_routes()  // They're 2, 2, 2, 2 again.
  reprogram(edit machine)
}

fn reprogram(edit machine: Machine) {
  while machine.fetch_route_change() is some(change) {
    match change.place {
      some(core) => Console.print("send {change.number} to {core}")
      none => Console.print("mask {change.number}")
    }
  }
}
```

| On a Machine | What it does |
|-|-|
| `add_route(number, allowed)` | Places a new route as `assign_interrupt` would, and returns its place. It allows every core unless you say otherwise. |
| `route(number)` | Returns its `place`, and its `allowed` set as you gave it, or none if there's no such route. |
| `change_route(number, allowed)` | Changes its allowed set. It stays if its core is still allowed, and is otherwise placed again. |
| `remove_route(number)` | Removes it, and frees its number. |
| `balance_routes(limit)` | Moves misplaced routes until there are none, or it has made `limit` moves, and returns how many it made. There's no limit unless you give one, and a negative one panics. |
| `fetch_route_change()` | Returns the lowest-numbered route that isn't where you were last told: its `number`, the place that you were `told`, and its `place` now. It returns none if there's no change. Only this and `add_route` count as telling you. |

Adding, changing and removing fail with a `RouteError`, and change nothing, if the number is
`outside_room`, is `in_use` or has `no_such_route`, or if the set has `no_allowed_core` that the
machine has.

A route is misplaced if, with it taken off, an allowed, online core would be strictly quieter than
its own, by the counts that assigning compares. **Balancing never tries a chain of moves,** so it
can stop short of the most even spread. Say that core 0 has two routes, of which one may also use
core 1, and core 1 has a route that may also use core 2. Neither is misplaced, so the counts stay at
2, 1, 0, though moving both would give 1, 1, 1.

To release your lock as you balance, give a limit, and call again until it makes fewer moves than
that. **A limit bounds the moves, not the time,** since one call may still look at every route.
- After a call that made as many moves as its limit, the next starts just above the last route
  moved, whether or not that route still exists, and wraps round from the highest number to 0.
- The first call starts from 0, and so does one after a call that made fewer moves than its limit,
  or had none.
- A limit of 0 changes nothing, and no other kind of call changes where balancing starts.

So if nothing else changes in between, the steps make the same moves as one call without a limit, in
the same order, and take about as long in all.

## Memory
A Layout and the Machine that's built from it take at most this much between them, even while
they're being built. A KB is 1,000 bytes. Add whatever your allocator spends on each block.

| Machine | Memory | If your heap never reuses what's freed |
|-|-|-|
| Cores numbered below 16 | 7 KB | 10 KB |
| Up to 16 caches and 16 memory groups | 36 KB | 63 KB |
| Any other | 56 KB | 124 KB |

Up to 2 KB of that is in the value itself, and the rest is allocated as they're built. After that
only `"{set}"`, error messages and copies use the heap. `Machine.new` copies the layout if you go on
using yours, so read `machine.layout` instead. The package also has under 10 KB of constant tables.

Room for routes takes another 2,048 bytes, and 57 bytes for each. In a development build or a test,
allow 72 bytes for each.

## Speed
`nearest` and `nearest_idle` have no loop, and are compiled into their callers.
- If the cores are all numbered below 16, and no cache spans memory groups, one multiplication and
  one bit scan make the choice.
- On other machines, the task's memory group is folded into one word, and the other words are only
  scanned if it has no core to offer. That takes a group that lies in one or two aligned blocks of
  32 cores, as it does if siblings are adjacent, or 32, 64 or 128 apart. Otherwise just the cache or
  the siblings are folded, and a choice beyond them takes up to about twice as long.
- Favored cores narrow the idle set first, four words at a time. That's compiled away in a call that
  leaves them out.

Interrupt counts are stored a bit at a time across all the cores, so a choice takes one step for
each bit of the counts. `remap` makes at most one choice for each core that was lost, and replaces
cores in a row together once their cache has none to spare.

These times are for 256 cores on a shared 2.1 GHz Xeon, and are the best from
`stet build bench/main.stet -o tmp/bench && tmp/bench`.

| Call | Time |
|-|-|
| `nearest_idle` | 7 to 13 ns, against 330 to 2,300 ns for a loop over the cores |
| `nearest_idle`, favoring the wholly idle physical cores | 13 to 15 ns |
| Assigning an interrupt and releasing it straight away, with 1,000 in place | 110 ns |
| `remap` | 67 ns with 3 scattered cores lost, and 1.2 µs with 77 |
| Printing a list of 64 ranges | 250 ns |
| Parsing one | 840 ns |

bench/load.stet plays a busy kernel: a million wake-ups, among which interrupts move, cores go
offline and sets are remapped and printed. That takes about 17 ms on 256 cores, and 8 ms on 16.

Hotplug goes through the room for routes, unless there are no routes, so give no more room than you
need. Fetching every change goes through it once at most. Balancing goes round it until it has been
all the way round without a move. These times are for 1,000 routes that may go anywhere on the same
256 cores, and are the best from `stet build bench/routes.stet -o tmp/routes && tmp/routes`.

| With 1,000 routes | Time |
|-|-|
| Adding them all | 78 µs |
| Changing all their sets to one memory group | 106 µs |
| Removing them all | 29 µs |
| Taking one core offline, or 64 | 3 µs, or 32 µs |
| Fetching all of those changes | 1 to 2 µs |
| Bringing the cores back | 1 µs |
| Balancing after that | 115 µs, or 145 µs |
| Balancing with nothing to move | 110 µs |
| Balancing when they're all on one core, in one call | 280 µs |
| The same in steps of one move, in all | 285 µs |

Narrow sets that overlap take more passes. With each route allowed on two neighboring cores, we've
seen balancing take 1 ms for 1,000 routes, and 6 s for 100,000. A call goes round at most once for
each move that its limit allows.

## What's proved
These hold of the calls that you make, for every layout and every set.
- **Tasks.** `nearest` returns a core that's allowed and online, and no other such core is nearer.
  Without favored cores, `nearest_idle` does the same among the idle ones, so a task keeps its cache
  if any core there could run it. The answer is none exactly when there's no such core. A tie goes
  to the task's own memory group, and then to the next core up.
- **Favored cores.** With these, `nearest_idle` follows the five steps above, with the same ties.
  Whatever you favor, the core is allowed, online and idle, the answer is none exactly when there's
  no such core, and a task keeps its cache if any core there could run it. If no favored core is
  allowed, online and idle, the answer is the one that you'd get without them.
- **Interrupts.** One goes to an allowed, online core that has the fewest, or to none exactly when
  there's no such core. A tie goes to the core whose siblings have the fewest between them, then its
  memory group, then its cache, and then to the lowest number. Assigning or releasing one changes
  that core's count by one and no other core's. A core's count is its routes plus its unnamed
  interrupts. Only assigning and releasing change the unnamed ones, so they stay on a core that goes
  offline. Releasing fails exactly when the core has no unnamed interrupt.
- **Routes.** After every call, each route is on an allowed, online core, or is waiting exactly
  because there's none. A new one goes where an interrupt would. Adding, changing and removing fail
  exactly in the cases under [Routes](#routes), and then change nothing. They never touch another
  route. A route whose core is still allowed and online stays there, unless you balance. Its allowed
  set is the one that you last gave.
- **Changes.** A fetch gives the lowest-numbered route that isn't where you were last told, with
  both places. When it gives none, every route is where you were told.
- **Balancing.** It always ends, and never reports more moves than its limit. If it reports fewer,
  no route is misplaced. If none was misplaced to begin with, no route moves. With a limit of 1,
  it moves just the first misplaced route from where it starts, and the next call starts just above
  that one. The first call starts from 0, and so does one after a call that reported fewer moves
  than its limit. A limit of 0 changes nothing, and no other call changes where balancing starts.
  With a higher limit, it's only tested that it makes as many moves as it reports, and where the
  next call starts if it reaches that limit.
- **Remapping.** A remapped set has only allowed, online cores, and keeps all of those that it had.
  It has as many of this machine's cores as before, or every allowed, online core if there are too
  few for that. The answer is none exactly when the set would be empty. Its new cores are those that
  the lost ones would get by taking turns, lowest first, to choose the nearest spare one.
- **Text.** `parse` accepts exactly a blank list, or cores and upward ranges from 0 to 255 with
  commas between them, such as `0-3, 8`, in which no number has more than three digits. It returns
  the cores that the list names. `"{set}"` and `write` print the same text, and it parses back to
  the same bits. The proof for `write` is in proved.stet, for a closure that adds each character to
  a list.
- **Layouts.** `Layout.new` accepts your lists exactly when there's a core, each is in one cache,
  one memory group and at most one set of siblings, and siblings share their cache and memory group.
  Each core then has the siblings, cache and memory group that you listed for it.
- **Sets.** Those that you make with `only`, `of` or `range`, add to, remove from or combine have
  the cores that they should. `first` finds the lowest, and `first_around` the next one round.
  Each step of `cores` gives the lowest core that it hasn't yet given.
- **Panics.** Passing a core outside 0 to 255, or a negative limit or room, panics. Apart from that,
  `nearest`, `nearest_idle`, `remap`, `release_interrupt` and `parse` can't panic, and nor can
  looking up or removing a route or fetching a change. Printing only panics if the closure that you
  give `write` does. `assign_interrupt` and the calls that place routes only panic if a count
  outgrows an Int. `remap` and printing always end.

The compiler also checks that choosing, remapping, parsing, `write`, hotplug and the calls on routes
never allocate.

## What's only tested
- **That choosing never goes through the cores one by one.** test/choosing_work.py counts the work of each
  call, on six layouts with sparse and dense sets, and fails if there's room in it for such a loop.
  `remap` is only counted where it loses one core or one whole cache, and the calls on routes where
  there's one route or none.
- The figures for the heap and the value under [Memory](#memory). test/memory.py reads them from
  this page, and checks them on every regular layout and 2,000 others.
- Which core a route gets when it's placed again, and the order in which the routes are taken by
  hotplug, or by a call to balance that makes several moves.
- That balancing in steps makes the same moves as one call. test/balancing_work.py checks that it
  does at most a tenth more work.
- That each level of a regular machine stays within one interrupt of even, over a long run of
  interrupts that may go anywhere and aren't released. The proof is about where each one goes.
- That `IdleCores` keeps the wholly idle physical cores. The demo has a copy of it, which is tested.
- The reason that's given for refusing a layout, a list or a call on a route, and the position in a
  parse error.
- Which counts `Layout.regular` accepts, the layout that it builds, and what `distance` returns.
- That an optimized build gives the same answers on the busy kernel's load as it did before it was
  tuned, which test/load.sh checks. test/many_routes.sh runs 100,000 routes through one.

The tests also compare every kind of choice, and runs of calls on routes, with a plain model, on
generated machines.
