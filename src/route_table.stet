// A machine's routes by number. This only keeps the records, and routes.stet decides their places.

import ./core_set { Core, CoreSet, max_cores }

// A route that's waiting for an allowed core to come online has no place.
pub data Route { allowed: CoreSet, place: Core? }

// The place that the caller was last told of a route, and the different one that it has now.
pub data RouteChange { number: Int, told: Core?, place: Core? }

pub type RouteTable {
  routes: List<Route?>,
  told: List<Core?>,   // For each route, the place that the caller was last told.
  counts: List<Size>,  // How many routes each core has. It's empty if there's no room.
  used: Size,
  // Every change that hasn't been fetched is between these numbers. So a fetch starts where the one
  // before it stopped, and fetching them all goes through the routes only once.
  changes_start: Size,
  changes_end: Size,
}
  where counts.size == if routes.is_empty() { 0 } else { max_cores },
    told.size == routes.size and changes_end <= routes.size
  claim every number, route in @routes {
    if route is some(found) and found.place != @told[number] {
      @changes_start <= number < @changes_end
    }
  }
  claim every core, count in @counts { count == @routes.count(route => is_on(route, core)) }
  claim @used == @routes.count(route => route is not none)
  claim every method { @room() == (old self).room() }

pub spec fn is_on(route: Route?, core: Int) -> Bool {
  route is some(found) and found.place is some(place) and place == core
}

pub fn RouteTable.new(room: Size) -> RouteTable {
  claim result.room() == room
  claim every number: Int { result.get(number) is none }
  claim every core in 0..max_cores { result.count_on(core) == 0 }

  RouteTable {
    routes: List<Route?>.filled(room, none),
    told: List<Core?>.filled(room, none),
    counts: List<Size>.filled(if room == 0 { 0 } else { max_cores }, 0),
    used: 0,
    changes_start: room,
    changes_end: 0,
  }
}

pub inline fn RouteTable.room(self) -> Size { @routes.size }

pub inline fn RouteTable.get(self, number: Int) -> Route? { try @routes.get(number) }

pub spec fn RouteTable.told_of(self, number: Int) -> Core? { try @told.get(number) }

// Whether there's a route with this number, and it isn't where the caller was told.
pub spec fn RouteTable.has_moved(self, number: Int) -> Bool {
  @get(number) is some(route) and route.place != @told_of(number)
}

pub inline fn RouteTable.is_empty(self) -> Bool {
  claim result == every number in 0..@room() { @get(number) is none }

  @used == 0
}

pub inline fn RouteTable.count_on(self, core: Core) -> Int {
  claim result == @routes.count(route => is_on(route, core))

  if @counts.is_empty() { 0 } else { @counts[core] }
}

// Adds or replaces a route, or with none, removes it.
pub inline fn RouteTable.put(edit self, number: Int, route: Route?) {
  proved require 0 <= number < @room()
  claim every other: Int {
    @get(other) == if other == number { route } else { (old self).get(other) }
  }

  claim every other: Int { @told_of(other) == (old self).told_of(other) }
  claim every core in 0..max_cores {
    @count_on(core) - (old self).count_on(core)
      == Int(is_on(route, core)) - Int(is_on((old self).get(number), core))
  }

  if @routes[number]?.place is some(core) { @counts[core] -= 1 }
  if route?.place is some(core) { @counts[core] += 1 }
  @used += Int(route is not none) - Int(@routes[number] is not none)
  @routes[number] = route
  (@changes_start, @changes_end) = (min(@changes_start, number), max(@changes_end, number + 1))
}

// Records that the caller has been told this route's place.
pub fn RouteTable.mark_told(edit self, number: Int) {
  proved require 0 <= number < @room()
  claim @routes == old @routes
  claim every other: Int {
    @told_of(other) == if other == number { @get(number)?.place } else { (old self).told_of(other) }
  }

  @told[number] = @get(number)?.place
}

pub fn RouteTable.fetch_change(edit self) -> RouteChange? {
  claim @routes == old @routes

  for number in @changes_start..@changes_end {
    invariant every lower in 0..number { not @has_moved(lower) }

    route = @get(number) else continue
    told = @told[number]
    if route.place != told {
      @mark_told(number)
      @changes_start = number + 1
      return RouteChange { number, told, place: route.place }
    }
  }

  (@changes_start, @changes_end) = (@room(), 0)
  none
}
