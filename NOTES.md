# Notes

## Open questions
- **What does it mean to remap a set?** It could mean renumbering a set by position, or replacing
  the cores that it lost. Here each lost core is replaced by a near one, and the others stay put,
  since that keeps tasks beside their caches.
- **Are some memory groups farther apart than others?** The spec gives no distances, so all other
  groups count as equally far.
- **Is an idle sibling nearer than another idle core of the same cache?** Here it is, although it
  shares its execution units with the task's last core.
- **Does "up to four words" ask for smaller sets on smaller machines?** Here every set has four
  64-bit words, so there's one type of set, and cores are numbered 0 to 255.

## Rules that must always hold
1. My task or interrupt is never sent to a core that's offline, or that I didn't allow.
2. I'm told that there's no core exactly when there's none to choose.
3. My task gets the nearest idle core, so it never leaves its cache while an allowed, online core
   there is idle.
4. No core is given an interrupt while another that could take it has fewer.
5. A remapped set keeps every core that it can, and only shrinks when there are no cores to spare.
6. A set that I print and parse back has the same bits.
7. Choosing a core never allocates, and never goes through the cores one by one.
