// The obvious way to print a set. It's only a reference: CoreSet.text is proved to give the same
// answer, and no call of the package runs it.

part of core_set

fn CoreSet.plain_text(self) -> Text {
  claim terminates
  claim is_range_list(result)
  claim every core in 0..max_cores { names(result, core) == @has(core) }
  claim result == @listing()

  var list = "", left = self
  spec var done = 0
  while left.take_run() is some((first, last)) {
    decreases max_cores - (left.first() else max_cores)
    invariant every core in 0..max_cores {
      @has(core) == (left.has(core) or list.size > 0 and names(list, core))
    }

    invariant @is_rest(left, done) and @is_listed_below(list, done)

    spec before = list.bytes
    proof run_is_listed(self, before, done, first, last)
    spec done = last + 1
    if not list.is_empty() { list.push(',') }
    if first == last { list.add("{first}") } else { list.add("{first}-{last}") }
    proof run_is_added(before, first, last)
  }

  proof listing_is_complete(self, list, done)
  list
}
