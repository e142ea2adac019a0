// Works out which remembered query results a write has made stale.

pub module

import ./answer
import ./cache
import ./query
import ./record
import ./reply
import ./value
import ./write

pub type Value = value.Value
pub trait ToValue = value.ToValue
pub const null: Value = value.null
pub type Record = record.Record
pub type Query = query.Query
pub type Condition = query.Condition
pub type Comparison = query.Comparison
pub type SortKey = query.SortKey
pub type Write = write.Write
pub type Answer = answer.Answer
pub type Outcome = answer.Outcome
pub type BadReply = reply.BadReply
pub type Cache = cache.Cache
pub type Fetch = cache.Fetch
pub type FetchEnded = cache.FetchEnded
pub type Notice = cache.Notice
pub type PendingWrite = cache.PendingWrite
pub type Arrival = cache.Arrival
