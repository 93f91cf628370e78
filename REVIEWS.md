# Reviews

## 2027-01-08, at 5f7431b
**No bug found.**

### What was tried
- An outside program that imports the package, against a separate model written from README.md and
  NOTES.md: 2.9 million mixed calls on 4,500 machines, in an optimized build and a development one.
  Every choice, count, route, fetched change, number of moves and error message agreed.
- Those machines had from 1 to 256 cores, with sizes around 16, 32, 64 and 128. They had gaps,
  shuffled numbers, distant or missing siblings, and caches that span memory groups. The calls had
  tasks from offline and missing cores, every core offline, and route numbers at the ends of an Int.
- Range lists with stray bytes, long runs of zeros or nines, and 10 MB of text. Layouts that
  contradict themselves, and counts that overflow. The README's three programs, and both benchmarks
  that it quotes.
- Balancing up to 100,000 routes with sets chosen to make it slow. The worst took 1.2 ms for 1,000
  routes, 77 ms for 10,000 and 10 s for 100,000, which is close to what the README warns of.

### For the owner to decide
README.md or NOTES.md names each of these, and the program does as they say.
1. **A favored core doesn't draw a task out of its cache while a core there is idle.** This is the
   open question in NOTES.md. It matters most for the ticket's "fast cores", if they have a cache of
   their own. On `Layout.regular(1, 2, 4, 1)`, a task from core 0, with 1,4-7 idle and 4-7 favored,
   goes to slow core 1 while all four fast ones are idle. The ticket's words give 4, and SPEC.md's
   give 1.
2. **An unnamed interrupt stays on a core that goes offline, and nothing reports it.** After
   `assign_interrupt` gives core 0 and 0 is taken offline, `interrupts_on(0)` is still 1 and a fetch
   gives none. A kernel that doesn't move it itself would stop getting that interrupt. Routes do
   move.
3. **Balancing can stop short of even.** With one route pinned to core 0, one on 0 that allows 0-1
   and one on 1 that allows 1-2, it makes no move and leaves 2, 1, 0, though 1, 1, 1 is possible.
4. **A number out of range panics, which in a kernel is a crash.** `nearest(256, …)`,
   `nearest(-1, …)`, `balance_routes(-1)` and a room of -1 all do. A route's number is refused with
   an error instead.

## 2027-01-08, second review, at 7706959
**One small bug, in a size that README.md gives. No wrong choice was found.**

### Bug
1. **Room for a route takes 57 bytes, and README.md says 48.**
   - Input: `Machine.new(Layout.regular(4, 4, 8, 2), route_room: 1000)`, on x86-64, with an
     allocator that counts what's asked of it.
   - Right answer: about 50 KB more than with no room, since README.md says "Room for routes takes
     another 2 KB, and 48 bytes for each". A kernel may size its boot heap by that.
   - What it did: it took 59,048 bytes more. Room for 100,000 took 5.7 MB and not 4.8, and a release
     build with room for 4 million mapped 228 MB and not 192.

### What was tried
This looked where the first review didn't.
- Memory and stack, from C, through a small wrapper. The README's other memory sizes are about
  right. Nothing leaked, and no call on a built machine touched the heap, even one that failed. The
  compiler puts the stack at 2.7 KB to build a machine, and under 1 KB for each other call.
- The package as a user gets it, by `stet add`. `stet release` passes for it, and for a caller that
  says `must only panic explicitly`, `never allocates` and `never frees`.
- Every call on a set, and both ways of printing one, against lists of Bools: 40,000 pairs, many
  with runs that end at a word's edge.
- Up to 2^18 interrupts on a core, around powers of two and back to 0, against a plain model.
- Copying a machine in mid-run, and then running both. Neither affects the other.
- Those last three, with mixed calls on odd machines, gave the same answers in plain, `--min`,
  development, Wasm and JavaScript builds, and in the code for processors without AVX2. Builds for
  arm64 and RISC-V compile, but weren't run.
- All 14,038 regular layouts. Sampled distances are right, and every level stays within one of even
  as routes are added, and is so again after hotplug, removals and balancing.
- Choosing on layouts whose memory groups can't be folded took at most 24 ns, as README.md suggests.

### For the owner to decide
The first review's four still stand. The program does as README.md and NOTES.md say in these too.
1. **A limit on balancing hardly shortens the longest call, and makes the whole job much slower.**
   That matters if you use it to hold a lock briefly. Each call starts again from route 0. With
   every route on core 0 of 256, and the other cores just brought online:

   | Routes | Limit | Longest call | Until balanced |
   |-|-|-|-|
   | 1,000 | none | 0.4 ms | 0.4 ms |
   | 1,000 | 1 | 0.25 ms | 110 ms |
   | 10,000 | none | 5 ms | 5 ms |
   | 10,000 | 1 | 3 ms | 15 s |
   | 100,000 | none | 66 ms | 66 ms |
   | 100,000 | 100 | 58 ms | 18 s |

2. **A hex mask can be read as a list, with no error.** `00000000,00000030` is how Linux writes a
   mask of cores 4-5, and `parse` gives 0,30, since leading zeros are allowed. A mask with a letter
   in it is refused.
3. **A C library that builds a machine can't be built with `--freestanding`,** because building one
   allocates, and having a heap at boot doesn't help. So a kernel in C has to supply what Stet's
   runtime needs from a C library. README.md only shows callers in Stet.
