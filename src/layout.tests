import ./core_set { CoreSet, max_cores }
import ./helpers { refusal }

fn sets(lists: Str) -> List<CoreSet> { lists.words().map(list => CoreSet.parse(list)) }

fn layout_of(siblings: Str, caches: Str, memory_groups: Str) -> Layout {
  Layout.new(sets(siblings), sets(caches), sets(memory_groups))
}

test "a regular layout numbers its cores in order" {
  layout = Layout.regular(2, 2, 3, 2)
  expect "{layout.cores}" == "0-23" and "{layout.siblings_of(9)}" == "8-9"
  expect "{layout.cache_of(9)}" == "6-11" and "{layout.memory_group_of(9)}" == "0-11"
  expect [9, 8, 6, 0, 12].map(core => layout.distance(9, core)) == Distance.all
}

type Count = Int where 1 <= it <= 4

test "a regular layout's sets are equal blocks of cores" (counts: (Count, Count, Count, Count)) {
  (groups, caches, physical, siblings) = counts
  layout = Layout.regular(groups, caches, physical, siblings)
  expect layout.cores == block_around(0, groups * caches * physical * siblings)
  for core in layout.cores.cores() {
    expect layout.siblings_of(core) == block_around(core, siblings)
    expect layout.cache_of(core) == block_around(core, physical * siblings)
    expect layout.memory_group_of(core) == block_around(core, caches * physical * siblings)
  }
}

fn block_around(core: Int, size: Int) -> CoreSet {
  first = core - core % size
  CoreSet.range(first, first + size - 1)
}

test "a regular layout has from 1 to 256 cores" {
  expect "{Layout.regular(1, 1, 1, 1).cores}" == "0"
  expect Layout.regular(each(0, -2), 1, each(1, -2), 1) fails :no_cores
  expect Layout.regular(4, 4, 8, 2).cores == CoreSet.all()
  expect Layout.regular(256, 1, 1, 1).cores == CoreSet.all()
  expect Layout.regular(1, 1, 257, 1) fails :too_many_cores
  expect Layout.regular(each(2, Int.max_value()), 1, 1, each(129, 1 << 62)) fails :too_many_cores
}

test "a regular layout with no memory groups has no cores, however large each would be" {
  expect Layout.regular(0, 8, 32, 2) fails :no_cores
}

test "a regular layout is refused for the true reason, whatever the order of its counts" {
  counts = List.filled_by(4, _ => each(Int.min_value(), 0, 1, 16, 257, Int.max_value()))
  [groups, caches, physical, siblings] = counts else panic("there are four")
  total = F64(groups) * F64(caches) * F64(physical) * F64(siblings)  // An Int would overflow.
  if counts.any(count => count < 1) {
    expect Layout.regular(groups, caches, physical, siblings) fails :no_cores
  } else if total > 256.0 {
    expect Layout.regular(groups, caches, physical, siblings) fails :too_many_cores
  } else {
    expect F64(Layout.regular(groups, caches, physical, siblings).cores.count()) == total
  }
}

test "a layout can have gaps, distant siblings and cores with no sibling" {
  layout = layout_of("0,128 1,129", "0-1,128-129 200-203", "0-1,128-129,200-203")
  expect "{layout.cores}" == "0-1,128-129,200-203" and "{layout.siblings_of(200)}" == "200"
  expect layout.distance(0, 128) == :sibling and layout.distance(0, 1) == :cache
  expect layout.distance(0, 200) == :memory_group and layout.distance(0, 2) == :remote
}

test "every core may have a set of its own, among any number of empty ones" {
  count = each(255, 256)
  var caches = List.filled(300, CoreSet.empty())
  for core in reverse 0..count { caches.push(CoreSet.only(core)) }
  layout = Layout.new([], caches, [CoreSet.range(0, count - 1)])
  for core in 0..max_cores {
    expect layout.cache_of(core) == CoreSet.only(core)
    expect layout.siblings_of(core) == CoreSet.only(core)
  }
}

test "a cache may span memory groups" {
  expect layout_of("", "0-3", "0-1 2-3").distance(0, 3) == :cache
}

test "a layout that contradicts itself is refused" {
  expect layout_of("", "", "") fails :no_cores
  expect layout_of("0-1 1-2", "0-3", "0-3") fails :listed_twice(1)
  expect layout_of("", "0-2 2-3", "0-3") fails :listed_twice(2)
  expect layout_of("", "0-3", "0-3 3") fails :listed_twice(3)
  expect layout_of("", "0-2", "0-3") fails :no_cache(3)
  expect layout_of("3-4", "0-3", "0-3") fails :no_cache(4)
  expect layout_of("", "0-3", "1-3") fails :no_memory_group(0)
  expect layout_of("1-2", "0-1 2-3", "0-3") fails :split_siblings(1)
  expect layout_of("1-2", "0-3", "0-1 2-3") fails :split_siblings(1)
}

test "a refused layout says why" {
  expect refusal(() => Layout.new([], [], [])) == "the layout has no cores"
  expect refusal(() => Layout.regular(1, 1, 257, 1)) == "the layout has more than 256 cores"
  expect refusal(() => layout_of("", "0-2 2-3", "0-3")) == "core 2 is in two sets of the same list"
  expect refusal(() => layout_of("", "0-2", "0-3")) == "core 3 isn't in any cache"
  expect refusal(() => layout_of("", "0-3", "1-3")) == "core 0 isn't in any memory group"
  expect refusal(() => layout_of("1-2", "0-1 2-3", "0-3"))
    == "core 1's siblings don't all share its cache and memory group"
}
