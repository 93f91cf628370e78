# coresets
This package helps a kernel decide which processor core a task or an interrupt should go to. You
tell it which cores are siblings, share a cache or share a memory group. It then finds the nearest
idle core, spreads interrupts evenly, and moves them and mends your sets of cores when some go
offline. A choice takes a few bit scans, and allocates nothing.

## A first program
Add the package with `stet add PATH/TO/coresets kernel/coresets`. Then describe your cores in a
`Layout`, build a `Machine` from it, and ask that where each task or interrupt should go.

```stet
import kernel/coresets { CoreSet, Layout, Machine }

fn main() {
  // Two memory groups, each with two caches, each with two pairs of siblings.
  var machine = Machine.new(Layout.regular(2, 2, 2, 2))
  allowed = CoreSet.parse("0-11")
  idle = CoreSet.parse("1,7,12-15")

  // This task last ran on core 5, which shares a cache with 7.
  match machine.nearest_idle(5, allowed, idle) {
    some(core) => Console.print("run on {core}")
    none => Console.print("no allowed core is idle")
  }

  for device in ["disk", "network"] {
    if machine.assign_interrupt(allowed) is some(core) { Console.print("{device} on {core}") }
  }

  machine.take_offline(CoreSet.parse("4-5"))
  if machine.remap(CoreSet.parse("0,4-5")) is some(set) { Console.print("0,4-5 becomes {set}") }
}
```

It prints:

```text
run on 7
disk on 0
network on 8
0,4-5 becomes 0,6-7
```

demo/main.stet goes further, with a layout that's written out by hand.

## Before you put it in a kernel
- **Any call may use vector registers,** so save a task's before you make one.
- **A Machine has no lock of its own,** so guard it as you would your run queues.
- **Building a layout and a machine needs a heap.** [Memory](#memory) says how much to allow.
- **Cores are numbered from 0 to 255, and any other number panics.** Check one from outside with
  `Core.of(n)`. A negative room for routes, or a negative limit on balancing, panics too.
- **An interrupt from `assign_interrupt` never moves,** even if its core goes offline. Use a
  [route](#routes) for one that the machine should move for you.
- **`parse` reads range lists such as `0-3,8`, and doesn't read hex masks.** A number has at most
  three digits, counting leading zeros, so a mask such as `00000000,00000030` is refused. But a
  short one such as `30` can't be told from a list, and gives core 30.

## Calls
A `CoreSet` is always four 64-bit words. Make one with `empty`, `all`, `only`, `of`, `range` or
`parse`. It has `has`, `has_all`, `is_empty`, `count`, `add`, `remove`, `union`, `intersection`,
`without`, `toggled`, `complement`, `prefer`, `first`, `first_around`, and `cores` for a loop. Print
it with `"{set}"`, or with `write`, which needs no heap.

`Layout.regular` takes four counts, as above, and `Layout.new(siblings, caches, memory_groups)`
takes three lists of sets. Each core has to be in one cache, one memory group and at most one set of
siblings, and siblings have to share their cache and memory group. A cache may span memory groups.
A layout has `cores`, `siblings_of`, `cache_of`, `memory_group_of` and `distance`.

| On a Machine | What it does |
|-|-|
| `nearest_idle(from, allowed, idle)` | Tries `from`, its siblings, its cache, its memory group and then the rest, among the cores that are allowed, online and idle. A tie goes to its own memory group, and then to the next core up, wrapping round to 0. |
| `nearest(from, allowed)` | Does the same among all the allowed, online cores, for when every core is busy. |
| `assign_interrupt(allowed)` | Counts an unnamed interrupt on the quietest allowed, online core. That's the one with the fewest, then the one whose siblings have the fewest between them, then its memory group, then its cache, and then the lowest number. |
| `release_interrupt(core)` | Takes an unnamed interrupt off a core, and fails if it has none. |
| `interrupts_on(core)` | Returns a core's count, which is its unnamed interrupts plus its routes. |
| `take_offline(cores)`, `bring_online(cores)` | Changes `online`, and places the routes that lose their core or were waiting for one. |
| `remap(set, allowed)` | Keeps the set's allowed, online cores, and replaces each other one, lowest first, with the nearest spare core. |

A choice returns none if there's no core to choose. `assign_interrupt`, `remap` and `add_route`
allow every core unless you say otherwise.

### Favored cores
`nearest_idle(from, allowed, idle, favored)` takes a set of cores to favor, such as your fast ones.
Among the cores that are allowed, online and idle, the task goes to the first of these that there
is, with the usual ties:
1. Its own core, favored or not.
2. The nearest favored core in its cache.
3. The nearest other core in its cache.
4. The nearest favored core anywhere, even in another memory group.
5. The nearest other core.

So **favoring never takes a task out of its cache while a core there could run it.**

To favor the cores whose siblings are all idle, copy `IdleCores` from demo/main.stet, which keeps
that set with no loop. Mark a core idle there when it goes offline, so that its siblings can still
count as wholly idle. It won't be chosen until it's back online.

## Routes
A route is a numbered interrupt that the machine keeps placed for you. Its place is a core, or none
while it waits for an allowed core to come online. A machine has no room for routes unless you give
it some.

```stet
import kernel/coresets { CoreSet, Layout, Machine }

fn main() {
  // Four cores, with room for routes 0 to 15.
  var machine = Machine.new(Layout.regular(1, 1, 4, 1), route_room: 16)
  for number in 0..8 {
    if machine.add_route(number) is some(core) { Console.print("send {number} to {core}") }
  }

  machine.take_offline(CoreSet.parse("2-3"))  // The counts are now 4, 4, 0, 0.
  reprogram(edit machine)

  machine.bring_online(CoreSet.parse("2-3"))
  _ = machine.balance_routes()  // They're 2, 2, 2, 2 again.
  reprogram(edit machine)
}

fn reprogram(edit machine: Machine) {
  while machine.fetch_route_change() is some(change) {
    match change.place {
      some(core) => Console.print("send {change.number} to {core}")
      none => Console.print("mask {change.number}")
    }
  }
}
```

| On a Machine | What it does |
|-|-|
| `add_route(number, allowed)` | Places a new route where `assign_interrupt` would, and returns its place. |
| `route(number)` | Returns its `place`, and its `allowed` set as you gave it, or none if there's no such route. |
| `change_route(number, allowed)` | Changes its allowed set. It stays if its core is still allowed, and is otherwise placed again. |
| `remove_route(number)` | Removes it, and frees its number. |
| `balance_routes(limit)` | Moves misplaced routes until there are none, or it has made `limit` moves, and returns how many it made. There's no limit unless you give one. |
| `fetch_route_change()` | Returns the lowest-numbered route that isn't where you were last told, with its `number`, the place that you were `told` and its `place` now, or else none. Only this and `add_route` count as telling you. |

Adding, changing and removing fail with a `RouteError`, and change nothing, if the number is
`outside_room`, is `in_use` or has `no_such_route`, or if the set has `no_allowed_core` that the
machine has.

### Balancing
A route is misplaced if, with it taken off, an allowed, online core would be strictly quieter than
its own, by the four counts that assigning compares. Balancing goes up through the numbers, wrapping
round, and places again each route that's misplaced when it's reached.

**It never tries a chain of moves,** so it can stop short of the most even spread. Say that core 0
has two routes, of which one may also use core 1, and core 1 has a route that may also use core 2.
Neither is misplaced, so the counts stay at 2, 1, 0, though moving both would give 1, 1, 1.

To release your lock as you balance, give a limit, and call again until it makes fewer moves than
that. After a call that reached its limit, the next starts just above the last route moved. So if
nothing else changes in between, the steps make the same moves as one call without a limit, in the
same order, and take about as long in all. But **a limit bounds the moves, not the time,** since one
call may still look at every route.

## What's proved
These hold for every layout and every set.
- **Tasks.** `nearest` and `nearest_idle` choose exactly as described above, with or without favored
  cores. So the core is allowed and online, and idle if you asked for that, and a task keeps its
  cache if a core there could run it. The answer is none exactly when there's no such core.
- **Interrupts.** One goes to the quietest allowed, online core, or to none exactly when there's no
  such core. Assigning or releasing one changes that core's count by one, and no other core's. No
  other call changes the unnamed interrupts, and releasing fails exactly when the core has none.
- **Routes.** After every call, each route is on an allowed, online core, or is waiting exactly
  because there's none. A new one goes where an interrupt would. Adding, changing and removing fail
  exactly in the cases above, and then change nothing. They never touch another route. A route keeps
  the allowed set that you last gave, and stays on a core that's still allowed and online unless you
  balance.
- **Changes.** A fetch gives the lowest-numbered route that isn't where you were last told, with
  both places. When it gives none, every route is where you were told.
- **Balancing.** It always ends, and never reports more moves than its limit. If it reports fewer,
  no route is misplaced. If none was misplaced to begin with, no route moves. With a limit of 1, it
  moves just the first misplaced route from where it starts, and the next call starts just above
  that one. The first call starts from 0, and so does one after a call that fell short of its limit.
  A limit of 0 changes nothing, and no other kind of call changes where balancing starts.
- **Remapping.** A remapped set has only allowed, online cores, and keeps all of those that it had.
  It has as many of this machine's cores as before, or every allowed, online core if there are too
  few for that. Its new cores are those that the lost ones would get by taking turns, lowest first,
  to choose the nearest spare one. The answer is none exactly when the set would be empty.
- **Text.** `parse` accepts exactly a blank list, or cores and upward ranges from 0 to 255 with
  commas between them, in which no number has more than three digits. It returns the cores that the
  list names. `"{set}"` prints a text that parses back to the same bits. So does `write`, given a
  closure that adds each character to a list, and the two texts are the same.
- **Layouts.** `Layout.new` accepts your lists exactly when there's a core and they follow the rules
  above. Each core then has the siblings, cache and memory group that you listed for it.
- **Sets.** Those that you make with `only`, `of` or `range`, add to, remove from or combine have
  the cores that they should. `first` finds the lowest, `first_around` the next one round, and each
  step of `cores` the lowest that it hasn't yet given.
- **Panics.** Given cores from 0 to 255, `nearest`, `nearest_idle`, `remap`, `release_interrupt` and
  `parse` can't panic, and nor can looking up or removing a route or fetching a change. Printing
  only panics if the closure that you give `write` does. `assign_interrupt` and the calls that place
  routes only panic if a count outgrows an Int, or a limit is negative. `remap` and printing always
  end.

The compiler also checks that choosing, remapping, parsing, `write`, taking cores offline, bringing
them online and the calls on routes never allocate.

## What's only tested
- Choosing never goes through the cores one by one. test/choosing_work.py limits each call's work on
  six layouts. It only counts `remap` where one core or one whole cache is lost, and the calls on
  routes where there's one route or none.
- Fetching every change goes through the room once at most. test/fetching_work.py checks that twice
  the routes take twice the work.
- A route that's placed again gets the quietest core. Routes are placed lowest number first when
  cores go offline or come online, and in the order above when one call balances several.
- With a limit above 1, balancing makes as many moves as it reports, and if it reaches that limit,
  the next call starts just above the last route moved.
- Balancing in steps makes the same moves as one call. test/balancing_work.py checks that it does at
  most a tenth more work.
- Each level of a regular machine stays within one interrupt of even, if the interrupts may go
  anywhere and aren't released.
- A refusal gives the right reason, and a parse error gives the right position.
- `Layout.regular` accepts the right counts and builds the right layout, `distance` gives the right
  answer, and the demo's `IdleCores` keeps the right set.
- The figures below for the heap and the value are enough. test/memory.py reads them from this page,
  and checks them on every regular layout and 2,000 others.
- An optimized build gives the expected answers for a busy kernel's calls, and for 100,000 routes.

The tests also compare every kind of choice, and runs of calls on routes, with a plain model on
generated machines.

## Memory
A Layout and the Machine that's built from it take at most this much between them, even while
they're being built. A KB is 1,000 bytes. Add whatever your allocator spends on each block.

| Machine | Memory | If your heap never reuses what's freed |
|-|-|-|
| Cores numbered below 16 | 7 KB | 10 KB |
| Up to 16 caches and 16 memory groups | 36 KB | 63 KB |
| Any other | 56 KB | 124 KB |

Up to 2 KB of that is in the value itself, and the rest is allocated as they're built. After that
only `"{set}"`, error messages and copies use the heap. `Machine.new` copies the layout if you go on
using yours, so read `machine.layout` instead. The package also has under 10 KB of constant tables.

Room for routes takes another 2,048 bytes, and 57 bytes for each. In a development build or a test,
allow 72 bytes for each.

Since building allocates, a C library that builds a machine can't use `--freestanding`.

## Speed
These are the best times for 256 cores on a shared 2.1 GHz Xeon. To take your own, run
`stet build bench/main.stet -o tmp/bench && tmp/bench`, and the same for bench/routes.stet and
bench/load.stet.

| Call | Time |
|-|-|
| `nearest_idle` | 7 to 13 ns, against 330 to 2,300 ns for a loop over the cores |
| The same with favored cores | 13 to 15 ns |
| Assigning and releasing an interrupt, with 1,000 in place | 110 ns |
| `remap` | 67 ns with 3 scattered cores lost, and 1.2 µs with 77 |
| Printing a list of 64 ranges, or parsing it | 250 ns, or 840 ns |
| A busy kernel's million wake-ups, with the calls among them | 17 ms, or 8 ms on 16 cores |
| Adding, changing or removing 1,000 routes | 78 µs, 106 µs or 29 µs |
| Taking one core offline with those routes, or 64 | 3 µs, or 32 µs |
| Fetching all of those changes, or bringing the cores back | 1 to 2 µs |
| Balancing them after that, or with nothing to move | 110 to 145 µs |
| Balancing them from one core, in one call or in steps of one | 280 to 285 µs |

Some things take longer.
- Choosing is quickest if each memory group lies in one or two aligned blocks of 32 cores, as it
  does if siblings are adjacent, or 32, 64 or 128 apart. Otherwise it takes up to about twice as
  long.
- Placing an interrupt takes one step for each bit of the counts, and `remap` makes up to one choice
  for each core that was lost.
- If there are any routes, taking cores offline or bringing them online goes through the whole room,
  so **give no more room than you need.** Fetching every change goes through it once at most.
- Balancing goes round the room until it has been all the way round without a move, and at most once
  for each move that its limit allows. **Narrow sets that overlap take many rounds.** With each
  route allowed on two neighboring cores, it can take 1 ms for 1,000 routes, and 6 s for 100,000.
