// Works out which remembered query results a write has made stale.

pub module

import ./value

pub type Value = value.Value
pub trait ToValue = value.ToValue
pub const null: Value = value.null
