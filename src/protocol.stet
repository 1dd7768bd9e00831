// The calls and replies that cross the wire, each as one line of JSON.
import format
import json { Json }
import ./condition { Conditions }
import ./conflict { Conflict }
import ./explanation { Explanation }
import ./pairing { Pairing }
import ./section { Names, Player }
import ./shortage { Shortage }

pub type SectionName = Text where 1 <= it.size <= 200
pub type DeadlineMs = Int where 0 <= it <= 3_600_000

const default_deadline_ms = 30_000

pub data PairCall {
  section: SectionName,
  players: List<Player>,
  conditions: Conditions = [],
  deadline_ms: DeadlineMs = default_deadline_ms,
}

pub data WhatIfCall {
  section: SectionName,
  players: List<Player>,
  pair: Names,
  conditions: Conditions = [],
  deadline_ms: DeadlineMs = default_deadline_ms,
}

pub type Call = pair(PairCall) | what_if(WhatIfCall)
pub Call is Json { tag = :member("call") }

pub const max_batch_size = 100

pub type Calls = List<Call> where 1 <= it.size <= max_batch_size, "must have 1 to 100 calls"
pub data BatchCall { calls: Calls }

// All that a line may say. It's not a Call, so that a batch can't have a batch in it.
pub type Incoming = pair(PairCall) | what_if(WhatIfCall) | batch(BatchCall)
pub Incoming is Json { tag = :member("call") }

pub type ErrorCode = bad_call | bad_section | too_long | too_large | busy | shutting_down
pub data Refusal { code: ErrorCode, message: Text }

pub type Stage = any_pairing | best_pairing | any_forced_pairing | best_forced_pairing | conflict

// `placed` counts up to `players` in each stage.
pub data Progress { stage: Stage, placed: Int, players: Int, elapsed_ms: Int = 0 }

pub data OutOfTime { stage: Stage, best_so_far: Pairing? }

// A call gets any number of progress reports, and then one of the others.
pub type Reply =
  | progress(Progress)
  | paired(Pairing)
  | explained(Explanation)
  | impossible(Shortage)
  | conflict(Conflict)
  | out_of_time(OutOfTime)
  | error(Refusal)

pub Reply is Json { tag = :member("status") }

data Envelope is Json { index: Size?, section: SectionName?, reply: format.Flat<Reply> }
data Done is Json { status: Text, calls: Size }

pub fn error(code: ErrorCode, message: Str) -> Reply { :error(Refusal { code, message }) }

// `section` is none if no call could be read, and `index` is none unless the call is in a batch.
pub fn Reply.line(self, section: SectionName? = none, index: Size? = none) -> Text {
  "{json.encode(Envelope { index, section, reply: format.Flat(self) })}\n"
}

pub fn done_line(calls: Size) -> Text { "{json.encode(Done { status: "done", calls })}\n" }
