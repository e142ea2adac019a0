// Remembers what queries returned, and compares each write with them, to keep, patch or discard
// each result. A result that the Cache still holds is what its query returns after all the writes
// that were reported. README.md shows how to use it.

pub module

import ./answer
import ./cache
import ./pending
import ./query
import ./record
import ./reply
import ./value
import ./write

// Describing data.
pub type Value = value.Value
pub trait ToValue = value.ToValue
pub const null: Value = value.null
pub type Record = record.Record
pub type Write = write.Write

// Describing queries, and what they return.
pub type Query = query.Query
pub type Condition = query.Condition
pub type Comparison = query.Comparison
pub type SortKey = query.SortKey
pub type Answer = answer.Answer

// Remembering results.
pub type Cache = cache.Cache
pub type Fetch = cache.Fetch
pub type PendingWrite = pending.PendingWrite
pub type Notice = cache.Notice
pub type Outcome = answer.Outcome
pub type Arrival = cache.Arrival

// The ways that `Cache.finish_fetch` fails.
pub type BadReply = reply.BadReply
pub type FetchEnded = cache.FetchEnded
