// Sets of processor cores for a kernel, and quick ways to choose among them.

pub module

must only panic explicitly

import ./src/core_set

pub type Cores = core_set.Cores

pub const max_cores = core_set.max_cores

pub type Core = core_set.Core
pub type CoreSet = core_set.CoreSet
pub type ParseError = core_set.ParseError
