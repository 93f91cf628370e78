// A plain model of a machine, which looks at one core at a time, and generators of machines.

import random
import ./core_set { Core, CoreSet, max_cores }
import ./layout { Layout }

// Cores are siblings if all three labels agree.
pub data Place { memory_group: Int, cache: Int, physical: Int }

// A core that the machine doesn't have has no place.
pub data Plain { places: List<Place?>, online: List<Core> }

// Picks cores at one of several densities, from nearly none to all.
pub fn some_cores(edit rng: random.Rng) -> List<Core> {
  density = [2, 8, 32, 128, 240, 256][rng.below(6)]
  var cores = List<Core>()
  for core in 0..max_cores {
    if rng.below(256) < density { cores.push(core) }
  }

  cores
}

pub fn Plain.generate(edit rng: random.Rng) -> Plain {
  if rng.below(2) == 0 { Plain.scattered(edit rng) } else { Plain.orderly(edit rng) }
}

// The cores are scattered, the sets differ in size, and on some machines caches span memory groups.
fn Plain.scattered(edit rng: random.Rng) -> Plain {
  var cores = some_cores(edit rng), places = List<Place?>.filled(max_cores, none)
  end = [16, max_cores, max_cores][rng.below(3)]
  cores.retain(core => core < end)
  cores.push_unique(Core(rng.below(end)))
  (groups, caches, is_nested) = (1 + rng.below(5), 1 + rng.below(6), rng.below(4) > 0)
  for core in cores {
    memory_group = rng.below(groups)
    cache = rng.below(caches) + if is_nested { memory_group * caches } else { 0 }
    places[core] = Place { memory_group, cache, physical: rng.below(6) }
  }

  Plain { places, online: cores }
}

// The cores are numbered in order, as real ones are, with sets of round and of odd sizes.
pub fn Plain.orderly(edit rng: random.Rng) -> Plain {
  count = [4, 16, 24, 64, 96, 128, 192, 256][rng.below(8)]
  threads = [1, 2, 2, 4][rng.below(4)]
  (cache, group) = ([1, 2, 6, 8, 32][rng.below(5)], [4, 12, 16, 32, 64][rng.below(5)])
  if rng.below(2) == 0 {
    Plain.numbered(count, cache, group, core => core / threads)
  } else {
    Plain.numbered(count, cache, group, core => core % (count / threads))
  }
}

// The sizes of the caches and memory groups are in physical cores.
pub fn Plain.numbered(count: Int, cache: Int, group: Int, physical_of: fn(Int) -> Int) -> Plain {
  var places = List<Place?>.filled(max_cores, none), online = List<Core>()
  for core in 0..count {
    at = physical_of(core)
    places[core] = Place { memory_group: at / group, cache: at / cache, physical: at % cache }
    online.push(core)
  }

  Plain { places, online }
}

pub fn Plain.layout(self) -> Layout {
  Layout.new(
    @sets_by(place => place.memory_group * 1_000_000 + place.cache * 1000 + place.physical),
    @sets_by(place => place.cache),
    @sets_by(place => place.memory_group),
  )
}

fn Plain.sets_by(self, label: fn(Place) -> Int) -> List<CoreSet> {
  var sets = Map<Int, CoreSet>()
  for core in 0..max_cores {
    if @places[core] is some(place) { sets.get_or_insert(label(place), CoreSet.empty()).add(core) }
  }

  sets.values()
}

pub fn Plain.usable(self, allowed: [Core]) -> List<Core> {
  @online.filter(core => allowed.has(core)).sorted()
}

pub fn Plain.distance(self, from: Core, to: Core) -> Int {
  if from == to { return 0 }
  a = @places[from] else return 4
  b = @places[to] else return 4
  if a == b { return 1 }
  if a.cache == b.cache { return 2 }
  if a.memory_group == b.memory_group { 3 } else { 4 }
}

pub fn Plain.nearest(self, from: Core, allowed: [Core]) -> Core? {
  @usable(allowed).min_by(core => @preference(from, core))
}

// Staying put comes first, then keeping the cache, then being favored, and then nearness.
pub fn Plain.nearest_favoring(self, from: Core, allowed: [Core], favored: [Core]) -> Core? {
  @usable(allowed).min_by(core => {
    leaves_cache = @places[core]?.cache != @places[from]?.cache
    (core != from, leaves_cache, not favored.has(core), @preference(from, core))
  })
}

// The lowest is the best.
pub fn Plain.preference(self, from: Core, to: Core) -> (Int, Bool, Int) {
  (@distance(from, to), @is_in_other_group(from, to), (to - from).floor_mod(max_cores))
}

fn Plain.is_in_other_group(self, from: Core, to: Core) -> Bool {
  @places[from]?.memory_group != @places[to]?.memory_group
}

// The lost cores take turns, lowest first.
pub fn Plain.remap(self, cores: [Core], allowed: [Core]) -> List<Core> {
  usable = @usable(allowed)
  var remapped = cores.filter(core => usable.has(core))
  for core in cores.sorted() {
    if @places[core] is none or usable.has(core) { continue }
    remapped.push(@nearest(core, usable.filter(other => not remapped.has(other))) else break)
  }

  remapped
}

// The core for one more interrupt, given the core of each interrupt so far.
pub fn Plain.quietest(self, assigned: [Core], allowed: [Core]) -> Core? {
  @usable(allowed).min_by(core => (@load(assigned, core), core))
}

// The interrupts of a core, its siblings, its memory group and its cache.
pub fn Plain.load(self, assigned: [Core], core: Core) -> (Int, Int, Int, Int) {
  place = @places[core]
  (
    assigned.count(other => other == core),
    assigned.count(other => @places[other] == place),
    assigned.count(other => @places[other]?.memory_group == place?.memory_group),
    assigned.count(other => @places[other]?.cache == place?.cache),
  )
}
