# Notes

## Open questions
- **What does it mean to remap a set?** It could mean renumbering a set by position, or replacing
  the cores that it lost. Here each lost core is replaced by a near one, and the others stay put,
  since that keeps tasks beside their caches.
- **Are some memory groups farther apart than others?** The spec gives no distances, so all other
  groups count as equally far.
- **Is an idle sibling nearer than another idle core of the same cache?** Here it is, although it
  shares its execution units with the task's last core.
- **Does "up to four words" ask for smaller sets on smaller machines?** Here every set has four
  64-bit words, so there's one type of set, and cores are numbered 0 to 255.
- **Does "avoid looping over individual cores" cover `remap`?** Here it covers each choice of a
  core. `remap` may make one such choice for each core that was lost, and none for those that it
  keeps. Replacing 127 cores inside one cache takes about 5 µs. The alternative is to replace a
  cache's lost cores all at once, which would change which of the equally near cores they get.
- **Can the kernel save vector registers before every call, and give a heap to `Layout.new` and
  `Machine.new`?** Here it has to. Fixed arrays could do without the heap, at the largest machine's
  size. We know of no way to have the compiler leave vector registers alone.
- **Does "spreads interrupts evenly" ask to move those already placed?** Here only new ones are
  spread. After releases, or when a core comes back, the counts stay uneven until the kernel assigns
  more, or releases some and assigns them again. The alternative is a call that says which to move.

## Rules that must always hold
1. My task or interrupt is never sent to a core that's offline, or that I didn't allow.
2. I'm told that there's no core exactly when there's none to choose.
3. My task gets the nearest idle core, so it never leaves its cache while an allowed, online core
   there is idle.
4. No core is given an interrupt while another that could take it has fewer.
5. A remapped set keeps every core that it can, and only shrinks when there are no cores to spare.
6. A set that I print and parse back has the same bits.
7. Choosing a core never allocates, and never goes through the cores one by one.

## Other rules
- Among equally near cores, a task goes to one in its own memory group if it can, and then to the
  next one above its last core, wrapping round to 0.
- Among cores with equally few interrupts, the one whose siblings have the fewest wins, then the one
  whose memory group does, then its cache, and then the lowest number.
- An offline core's interrupts count toward its siblings, cache and memory group until they're
  released. Releasing one from a core that has none fails.
- Every core starts online, and all of them may go offline. Bringing a core that the machine doesn't
  have online fails and changes nothing, while taking one offline does nothing.
- A task may come from a core that's offline or that the machine doesn't have. From the latter,
  every core is equally far.
- `remap` replaces lost cores lowest first, and drops numbers that the machine doesn't have. It
  doesn't remember the original set, so keep that if you want it back when the cores return.
- Each core of a layout is in one cache and one memory group, and siblings share both. A core
  needn't have a sibling, core numbers may have gaps, and a cache may span memory groups.
- A range list may have overlaps, any order, leading zeros, and whitespace around its numbers. A
  blank list is the empty set. An empty item, a backwards range or a core above 255 is refused.
- A parse error gives the byte, counted from 0, where the first wrong number or range starts, after
  any whitespace. If a number is missing, it gives the comma, dash or end that came instead.
- A set prints in ascending order, with each run of two or more cores as a range. The empty set
  prints as nothing.
