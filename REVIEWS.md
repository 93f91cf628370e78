# Reviews

## 2027-01-08, at 5f7431b
**No bug found.**

### What was tried
- An outside program that imports the package, against a separate model written from README.md and
  NOTES.md: 2.9 million mixed calls on 4,500 machines, in an optimized build and a development one.
  Every choice, count, route, fetched change, number of moves and error message agreed.
- Those machines had from 1 to 256 cores, with sizes around 16, 32, 64 and 128. They had gaps,
  shuffled numbers, distant or missing siblings, and caches that span memory groups. The calls had
  tasks from offline and missing cores, every core offline, and route numbers at the ends of an Int.
- Range lists with stray bytes, long runs of zeros or nines, and 10 MB of text. Layouts that
  contradict themselves, and counts that overflow. The README's three programs, and both benchmarks
  that it quotes.
- Balancing up to 100,000 routes with sets chosen to make it slow. The worst took 1.2 ms for 1,000
  routes, 77 ms for 10,000 and 10 s for 100,000, which is close to what the README warns of.

### For the owner to decide
README.md or NOTES.md names each of these, and the program does as they say.
1. **A favored core doesn't draw a task out of its cache while a core there is idle.** This is the
   open question in NOTES.md. It matters most for the ticket's "fast cores", if they have a cache of
   their own. On `Layout.regular(1, 2, 4, 1)`, a task from core 0, with 1,4-7 idle and 4-7 favored,
   goes to slow core 1 while all four fast ones are idle. The ticket's words give 4, and SPEC.md's
   give 1.
2. **An unnamed interrupt stays on a core that goes offline, and nothing reports it.** After
   `assign_interrupt` gives core 0 and 0 is taken offline, `interrupts_on(0)` is still 1 and a fetch
   gives none. A kernel that doesn't move it itself would stop getting that interrupt. Routes do
   move.
3. **Balancing can stop short of even.** With one route pinned to core 0, one on 0 that allows 0-1
   and one on 1 that allows 1-2, it makes no move and leaves 2, 1, 0, though 1, 1, 1 is possible.
4. **A number out of range panics, which in a kernel is a crash.** `nearest(256, …)`,
   `nearest(-1, …)`, `balance_routes(-1)` and a room of -1 all do. A route's number is refused with
   an error instead.
