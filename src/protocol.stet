// The calls and replies that cross the wire, each as one line of JSON.
import format
import json { Json }
import ./section { Player, PlayerId }

pub type SectionName = Text where 1 <= it.size <= 200

pub data PairCall { section: SectionName, players: List<Player> }

pub type Call = pair(PairCall)
pub Call is Json { tag = :member("call") }

pub type ErrorCode = bad_call | bad_section | too_long | busy | shutting_down | internal_error
pub data Refusal { code: ErrorCode, message: Text }

pub data Ranking { players: List<PlayerId> }

pub type Reply = ranked(Ranking) | error(Refusal)
pub Reply is Json { tag = :member("status") }

data Envelope is Json { section: SectionName?, reply: format.Flat<Reply> }

pub fn error(code: ErrorCode, message: Str) -> Reply { :error(Refusal { code, message }) }

// `section` is none if no call could be read.
pub fn Reply.line(self, section: SectionName? = none) -> Text {
  "{json.encode(Envelope { section, reply: format.Flat(self) })}\n"
}
