# Notes

## Open questions
None.

## Rules that must always hold
1. My task, interrupt or route is never sent to a core that's offline, or that I didn't allow. I'm
   told that there's no core, or my route waits, exactly when there's none to choose, whichever
   cores I favor. For a route, both are still so after every later call.
2. My task never goes to a busy core when I ask for an idle one, and never leaves its cache while an
   allowed, online core there is idle, whichever cores I favor. If no favored core is allowed,
   online and idle, it gets the nearest idle core.
3. A core's count is always its routes plus its unnamed interrupts, and no core is given an
   interrupt while another that could take it has fewer.
4. Once I've fetched every change, what I've been told is where every route is.
5. Balancing always ends, and unless my limit stopped it, leaves no route misplaced. With nothing
   else changed in between, balancing in steps makes the same moves, in the same order, as one call
   without a limit, and looks at about as many routes in all.
6. A remapped set keeps every core that it can, and only shrinks when there are no cores to spare.
7. A set that I print and parse back has the same bits.
8. A list with a number of more than three digits is refused.
9. Once a machine is built, neither choosing a core nor anything that's done with routes allocates.
10. Choosing a core never goes through the cores one by one. `remap` may make one choice for each
    core that was lost, and hotplug and balancing may go through the routes.
11. A layout and a machine take no more memory than README.md tells me to allow.

## Other rules
These are the ones that neither SPEC.md nor README.md gives.

- Core numbers may have gaps.
- All other memory groups are equally far from a task. It may come from a core that's offline, or
  from one that the machine doesn't have, and from the latter every core is equally far.
- Every core starts online, and all of them may go offline. Bringing a core that the machine doesn't
  have online fails and changes nothing, while taking one offline does nothing.
- An offline core's unnamed interrupts count toward its siblings, cache and memory group until
  they're released. A waiting route counts nowhere.
- Taking cores offline takes all their routes off, and then places those, lowest number first.
  Bringing cores online places the waiting routes, lowest number first.
- A route's allowed set may include cores that the machine doesn't have.
- If both a route's number and its set are wrong, the failure is about the number.
- A route that moves twice in one call to balance counts as two moves.
- After a call without a limit, balancing starts from 0. After one that reached its limit, it starts
  just above the last route moved even if that route has been removed.
- A route that moved and came back isn't fetched as a change, and nor is a removed one.
- `remap` drops numbers that the machine doesn't have. It doesn't remember the original set, so keep
  that if you want it back when the cores return.
- A range list may have overlaps, any order, and whitespace around its numbers. A blank list is the
  empty set.
- A number of more than three digits is refused as above 255 if it is, and otherwise for having too
  many digits. A range's numbers are checked before its direction, so `9-0003` has too many digits
  at byte 2.
- A parse error gives the byte, counted from 0, where the first wrong number or range starts, after
  any whitespace. If a number is missing, it gives the comma, dash or end that came instead.
- A set prints in ascending order, with each run of two or more cores as a range. The empty set
  prints as nothing.
