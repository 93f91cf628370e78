// Sets of processor cores for a kernel, and quick ways to choose among them.

pub module

must only panic explicitly

import ./src/core_set
import ./src/layout
import ./src/machine
import ./src/route_table

pub const max_cores = core_set.max_cores

pub type Core = core_set.Core
pub type CoreSet = core_set.CoreSet
pub type Cores = core_set.Cores
pub type ParseError = core_set.ParseError

pub type Layout = layout.Layout
pub type LayoutError = layout.LayoutError
pub type Distance = layout.Distance

pub type Machine = machine.Machine
pub type NoSuchCore = machine.NoSuchCore
pub type NoInterrupt = machine.NoInterrupt

pub type Route = route_table.Route
pub type RouteChange = route_table.RouteChange
pub type RouteError = machine.RouteError
pub type MoveLimit = machine.MoveLimit
