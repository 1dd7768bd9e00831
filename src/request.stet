// A call that has been read and checked.
import json
import ./protocol { Call, SectionName }
import ./section { Mistake, Section }

pub data Request { name: SectionName, section: Frozen<Section>, deadline: Duration }

pub type Fault = bad_call(Text) | bad_section(SectionName, Mistake)

pub fn Fault.line(self) -> Text {
  match self {
    :bad_call(why) => protocol.error(:bad_call, why).line()
    :bad_section(name, mistake) => protocol.error(:bad_section, "{mistake}").line(name)
  }
}

pub fn Request.decode(line: [u8]) -> Request fails Fault {
  :pair(call) = json.decode_strict<Call>(line) catch why { fail Fault.bad_call("{why}") }
  ranked = Section(call.players) catch mistake { fail Fault.bad_section(call.section, mistake) }
  Request {
    name: call.section,
    section: Frozen.of(ranked),
    deadline: Duration.from_ms(call.deadline_ms),
  }
}

// In bytes: a cost for every two players, and as much again to work in.
pub fn Request.memory_needed(self) -> Int { 16 * @section.players.size.pow(2) }
