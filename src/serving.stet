// Turns one call into the lines of its replies, without knowing how they're sent.
import tasks
import ./desk
import ./job { Interruption, Job, Pace }
import ./memory { Memory }
import ./protocol { Progress, Reply }
import ./request { Checked, Request }
import ./timer { Deadline }

// Gives each line of progress to `report`, and returns the line that ends the call. `index` is the
// call's position in its batch, if it's in one.
pub fn final_line<E>(
  call: Checked,
  index: Size?,
  arrived: MonotonicTime,
  report: fn(Text) fails E,
) -> Text {
  // Every line has this index. The one that's returned is the only one that isn't progress.
  claim before protocol.Reply.line(_, _, at) {
    at == index and every protocol.Reply.line(earlier) returned _ { earlier is :progress(_) }
  }

  claim if succeeds {
    any protocol.Reply.line(sent) returned line { line == result and sent is not :progress(_) }
  }

  claim before answer_line(asked) { call is :sound(own) and identical(asked, own) }
  claim before protocol.error(code) {
    if call is :unsound(_) {
      code is :bad_section
    } else {
      code is :too_large and Memory.join failed :too_large
    }
  }

  match call {
    :unsound(bad) => protocol.error(:bad_section, "{bad.mistake}").line(bad.name, index)
    :sound(asked) => answer_line(asked, index, arrived, report) catch memory.NoRoom(why) {
      if why is :full { fail Interruption.overloaded }
      message = "the server's memory limit is too low for this call"
      protocol.error(:too_large, message).line(asked.name, index)
    }
  }
}

fn answer_line<E>(
  asked: Request,
  index: Size?,
  arrived: MonotonicTime,
  report: fn(Text) fails E,
) -> Text {
  // What's written out is progress, or the desk's own answer to this call.
  claim before protocol.Reply.line(sent, name) {
    name == asked.name and (sent is :progress(_) or desk.answer(asked, _, _) returned sent)
  }

  reply = answer_with_memory(asked, arrived, Pace {}, progress => {
    report(Reply.progress(progress).line(asked.name, index))
  })

  reply.line(asked.name, index)
}

// The job ends here, and gives back its memory before the reply is sent, since the arbiter may be
// slow to read it.
fn answer_with_memory<E>(
  asked: Request,
  arrived: MonotonicTime,
  pace: Pace,
  report: fn(Progress) fails E,
) -> Reply {
  players = asked.section.players.size
  reservation = Memory.join(asked.memory_needed(), tasks.current_unit())
  var job = Job(Deadline(arrived, asked.deadline), players, reservation, pace)

  // If the deadline passes during this wait, the desk says so without starting a search.
  _ = job.wait_for_memory(Progress { stage: :any_pairing, placed: 0, players }, report)
  desk.answer(asked, edit job, report)
}
