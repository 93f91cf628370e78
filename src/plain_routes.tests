// A plain model of routes, written from their rules. It keeps no counts, and works each one out.

import ./core_set { Core }
import ./plain { Plain }

pub data PlainRoute { allowed: List<Core>, place: Core?, told: Core? }

pub data PlainRoutes {
  machine: Plain,
  routes: List<PlainRoute?>,
  unnamed: List<Core> = [],
  stopped_after: Int? = none,  // The last route moved, if balancing then stopped at its limit.
}

// The core of every interrupt, named or not.
pub fn PlainRoutes.assigned(self) -> List<Core> {
  @unnamed + @routes.filter_map(route => route?.place)
}

pub fn PlainRoutes.assign(edit self, allowed: [Core]) -> Core? {
  core = try @machine.quietest(@assigned(), allowed)
  @unnamed.push(core)
  core
}

// This and the other calls that return a Bool return false if they're refused.
pub fn PlainRoutes.release(edit self, core: Core) -> Bool {
  _ = @unnamed.remove(@unnamed.find(core) else return false)
  true
}

pub fn PlainRoutes.get(self, number: Int) -> PlainRoute? { try @routes.get(number) }

fn PlainRoutes.has_any(self, cores: [Core]) -> Bool {
  cores.any(core => @machine.places[core] is not none)
}

fn PlainRoutes.take_off(edit self, number: Int) {
  if edit @routes[number] is some(route) { route.place = none }
}

fn PlainRoutes.place(edit self, number: Int) {
  assigned = @assigned()
  if edit @routes[number] is some(route) {
    route.place = @machine.quietest(assigned, route.allowed)
  }
}

fn PlainRoutes.tell(edit self, number: Int) {
  if edit @routes[number] is some(route) { route.told = route.place }
}

pub fn PlainRoutes.add(edit self, number: Int, allowed: [Core]) -> Bool {
  if not (0 <= number < @routes.size) or @get(number) is not none { return false }
  if not @has_any(allowed) { return false }
  @routes[number] = PlainRoute { allowed, place: none, told: none }
  @place(number)
  @tell(number)
  true
}

pub fn PlainRoutes.change(edit self, number: Int, allowed: [Core]) -> Bool {
  route = @get(number) else return false
  if not @has_any(allowed) { return false }
  @routes[number] = PlainRoute { ..route, allowed }
  if route.place is some(core) and allowed.has(core) { return true }
  @take_off(number)
  @place(number)
  true
}

pub fn PlainRoutes.remove(edit self, number: Int) -> Bool {
  if @get(number) is none { return false }
  @routes[number] = none
  true
}

fn PlainRoutes.numbers_where(self, is_wanted: fn(PlainRoute) -> Bool) -> List<Int> {
  List
    .filled_by(@routes.size, number => number)
    .filter(number => @get(number) is some(route) and is_wanted(route))
}

pub fn PlainRoutes.take_offline(edit self, cores: [Core]) {
  @machine.online.retain(core => not cores.has(core))
  lost = @numbers_where(route => route.place is some(core) and cores.has(core))
  for number in lost { @take_off(number) }
  for number in lost { @place(number) }
}

pub fn PlainRoutes.bring_online(edit self, cores: [Core]) -> Bool {
  if cores.any(core => @machine.places[core] is none) { return false }
  for core in cores { @machine.online.push_unique(core) }
  for number in @numbers_where(route => route.place is none) { @place(number) }
  true
}

// The route's number, the place that was told, and its place now.
pub fn PlainRoutes.fetch(edit self) -> (Int, Core?, Core?)? {
  number = try @numbers_where(route => route.place != route.told).first()
  route = try @get(number)
  @tell(number)
  (number, route.told, route.place)
}

fn PlainRoutes.is_misplaced(self, route: PlainRoute) -> Bool {
  own = route.place else return false
  var others = @assigned()
  _ = others.remove(others.find(own) else panic("a placed route is among the interrupts"))
  own_load = @machine.load(others, own)
  @machine.usable(route.allowed).any(core => @machine.load(others, core) < own_load)
}

pub fn PlainRoutes.balance(edit self, limit: Int?) -> Int {
  var moves = 0
  while limit != moves {
    misplaced = @numbers_where(route => @is_misplaced(route))
    above = misplaced.filter(number => @stopped_after is some(last) and number > last)
    @stopped_after = above.first() else misplaced.first()
    number = @stopped_after else break
    @take_off(number)
    @place(number)
    moves += 1
  }

  moves
}
