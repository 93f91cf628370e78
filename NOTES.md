# Notes

## Open questions
None.

## Rules that must always hold
1. My task or interrupt is never sent to a core that's offline, or that I didn't allow.
2. I'm told that there's no core exactly when there's none to choose, whichever cores I favor.
3. My task never goes to a busy core when I ask for an idle one, and never leaves its cache while an
   allowed, online core there is idle, whichever cores I favor. A favored core may draw it out of
   its memory group. If no favored core is allowed, online and idle, it gets the nearest idle core.
4. No core is given an interrupt while another that could take it has fewer.
5. A remapped set keeps every core that it can, and only shrinks when there are no cores to spare.
6. A set that I print and parse back has the same bits.
7. Choosing a core never allocates, and never goes through the cores one by one. `remap` may make
   one choice for each core that was lost, and hotplug and balancing may go through the routes.
8. After every call, each route is on a core that it allows and that's online, or is waiting exactly
   because there's none. A core's count is its routes plus its unnamed interrupts.
9. Once I've fetched every change, what I've been told is where every route is.
10. Balancing always ends, and unless my limit stopped it, leaves no route misplaced.
11. Once a machine is built, nothing that's done with its routes allocates.
12. A layout and a machine take no more memory than README.md tells me to allow.
13. A list with a number of more than three digits is refused.
14. With nothing else changed in between, balancing in steps makes the same moves, in the same
    order, as one call without a limit, and looks at about as many routes in all.

## Other rules
- Every set has four 64-bit words, however small the machine, so cores are numbered 0 to 255.
- The kernel saves vector registers before every call, and has a heap while it builds a layout and a
  machine.
- An idle sibling is nearer than another idle core of the same cache. All other memory groups are
  equally far.
- Among equally near cores, a task goes to one in its own memory group if it can, and then to the
  next one above its last core, wrapping round to 0.
- Among cores with equally few interrupts, the one whose siblings have the fewest wins, then the one
  whose memory group does, then its cache, and then the lowest number.
- Unnamed interrupts never move. An offline core's count toward its siblings, cache and memory group
  until they're released. Releasing one fails if the core has none, even if it has routes.
- A machine has room for routes 0 to N-1, and for none by default. A route is placed as an interrupt
  is assigned, and counts on its core, or nowhere while it waits.
- A route keeps its allowed set as it was given, even with cores that the machine doesn't have. When
  the set changes, the route stays if its core is still allowed, and is otherwise placed again.
- Adding, changing or removing a route fails and changes nothing for a number outside the room,
  adding a number in use, changing or removing one that isn't, or an allowed set with none of the
  machine's cores. If both the number and the set are wrong, the failure is about the number.
- Taking cores offline takes all their routes off, and then places those, lowest number first.
  Bringing cores online places the waiting routes, lowest number first. No other route moves.
- A route is misplaced if, with it taken off, an allowed, online core would be strictly quieter than
  its own, by the four counts that assigning compares. Balancing goes up through the numbers,
  wrapping round, and places again each route that's misplaced when reached, until none is or it has
  made as many moves as its limit. A route that moves twice counts as two moves.
- A fetch gives the lowest-numbered route whose place isn't what the kernel was last told, by adding
  it or by a fetch. So a route that moved and came back isn't reported, and nor is a removed one.
- A negative room, or a negative limit on moves, is the caller's mistake and panics.
- Every core starts online, and all of them may go offline. Bringing a core that the machine doesn't
  have online fails and changes nothing, while taking one offline does nothing.
- A task may come from a core that's offline or that the machine doesn't have. From the latter,
  every core is equally far.
- `remap` replaces each lost core with a near one, lowest first, and doesn't renumber the others. It
  drops numbers that the machine doesn't have. It doesn't remember the original set, so keep that if
  you want it back when the cores return.
- Each core of a layout is in one cache and one memory group, and siblings share both. A core
  needn't have a sibling, core numbers may have gaps, and a cache may span memory groups.
- A range list may have overlaps, any order, leading zeros, and whitespace around its numbers. A
  blank list is the empty set. An empty item, a backwards range or a core above 255 is refused.
- A number of more than three digits, counting leading zeros, is refused as above 255 if it is, and
  otherwise for having too many digits. A range's numbers are checked before its direction, so
  `9-0003` has too many digits at byte 2.
- A parse error gives the byte, counted from 0, where the first wrong number or range starts, after
  any whitespace. If a number is missing, it gives the comma, dash or end that came instead.
- A set prints in ascending order, with each run of two or more cores as a range. The empty set
  prints as nothing.
