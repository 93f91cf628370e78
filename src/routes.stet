// Numbered interrupts, which the machine keeps on cores that they allow.

part of machine

pub type RouteError = outside_room(Int) | in_use(Int) | no_such_route(Int) | no_allowed_core

pub RouteError is Shown {
  fn text(self) -> Text {
    match self {
      :outside_room(number) => "the machine has no room for a route numbered {number}"
      :in_use(number) => "there's already a route {number}"
      :no_such_route(number) => "there's no route {number}"
      :no_allowed_core => "the allowed set has none of the machine's cores"
    }
  }
}

// A route's place, and its allowed set as it was given. It returns none if there's no such route.
pub fn Machine.route(self, number: Int) -> Route? {
  claim never allocates

  @routes.get(number)
}

// Places a new route as assign_interrupt would, and returns its core, or none if it has to wait.
pub fn Machine.add_route(edit self, number: Int, allowed: CoreSet = CoreSet.all()) -> Core?
    fails RouteError {
  claim never allocates

  @check_room(number)
  if @route(number) is not none { fail :in_use(number) }
  @check_allowed(allowed)

  place = @assign_interrupt(allowed)
  @routes.put(number, Route { allowed, place })
  @routes.mark_told(number)
  place
}

// The route stays if its core is still allowed, and is otherwise taken off and placed again.
pub fn Machine.change_route(edit self, number: Int, allowed: CoreSet) fails RouteError {
  claim never allocates

  var place = @existing_route(number).place
  @check_allowed(allowed)

  if place is some(core) and not allowed.has(core) {
    @interrupts.release(@layout, core)
    place = none
  }

  if place is none {
    place = @interrupts.assign(@layout, allowed.intersection(@online))
  }

  @routes.put(number, Route { allowed, place })
}

pub fn Machine.remove_route(edit self, number: Int) fails RouteError {
  claim never allocates

  route = @existing_route(number)
  if route.place is some(core) { @interrupts.release(@layout, core) }
  @routes.put(number, none)
}

// The lowest-numbered route whose place isn't the one that add_route or this call last gave for it.
// It returns none if there's no such route.
pub fn Machine.fetch_route_change(edit self) -> RouteChange? {
  claim never allocates

  @routes.fetch_change()
}

fn Machine.existing_route(self, number: Int) -> Route fails RouteError {
  @check_room(number)
  @route(number) else fail :no_such_route(number)
}

fn Machine.check_room(self, number: Int) fails RouteError {
  if not (0 <= number < @routes.room()) { fail :outside_room(number) }
}

fn Machine.check_allowed(self, allowed: CoreSet) fails RouteError {
  if allowed.intersection(@layout.cores).is_empty() { fail :no_allowed_core }
}

// Leaves the routes of these cores waiting. This and place_waiting_routes take a machine's parts,
// since its routes aren't as it promises until both have run.
fn take_routes_off(
  edit routes: RouteTable,
  edit counts: InterruptCounts,
  layout: Layout,
  cores: CoreSet,
) {
  for number in 0..routes.room() {
    route = routes.get(number) else continue
    if route.place is some(core) and cores.has(core) {
      counts.release(layout, core)
      routes.put(number, Route { ..route, place: none })
    }
  }
}

fn place_waiting_routes(
  edit routes: RouteTable,
  edit counts: InterruptCounts,
  layout: Layout,
  online: CoreSet,
) {
  for number in 0..routes.room() {
    route = routes.get(number) else continue
    if route.place is none {
      place = counts.assign(layout, route.allowed.intersection(online))
      routes.put(number, Route { ..route, place })
    }
  }
}
